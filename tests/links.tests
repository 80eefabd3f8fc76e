// Records that link to one another.

import basket { Action, Basket, Link, Name, NameTaken, NoRecord, Record, Stale, StillLinked }
import ../helpers {
  fields, lines, lost_with, needs_of, office_records, office_with, record, selected_ids, try_adding,
  with_changes,
}

fn started_from(records: [Record]) -> Basket {
  Basket.new(records, unique_fields: ["desk"], link_fields: ["team", "manager", "desk"])
}

// Two teams, a desk and two people. Ann is her own manager, and Bo has the desk.
fn org_with(actions: [Action]) -> Basket {
  basket = started_from([
    record("ops"),
    record("dev"),
    record("d1"),
    record("ann team=ops manager=ann"),
    record("bo team=ops desk=d1"),
  ])

  with_changes(basket, actions)
}

fn team_renamed() -> Basket {
  org_with([
    :rename("ops", "infra"),
    :create("cy", fields("team=infra")),
    :set_field("ann", "team", "dev"),
  ])
}

fn team_created() -> Basket {
  org_with([
    :create("sec", fields("")),
    :set_field("bo", "team", "sec"),
    :create("cy", fields("team=sec manager=cy")),
  ])
}

fn key_reused() -> Basket {
  org_with([:rename("ops", "old"), :create("ops", fields("")), :set_field("bo", "team", "ops")])
}

fn team_emptied() -> Basket {
  org_with([
    :set_field("ann", "team", "dev"),
    :delete("bo"),
    :set_field("dev", "color", "red"),
    :delete("ops"),
  ])
}

// Looking up a link

test "a link that names no record is refused" {
  basket = org_with([])
  expect try_adding(basket, :set_field("bo", "team", "nope")) == "no record has the key nope"
  expect try_adding(basket, :create("cy", fields("team=nope"))) == "no record has the key nope"
  expect try_adding(basket, :set_field("bo", "team", "")) == `no record has the key ""`
  expect try_adding(basket, :set_field("bo", "role", "nope")) == "accepted"
  expect started_from([record("bo team=ops")]) fails NoRecord { key: "ops" }
}

test "a link is looked up in the draft" {
  basket = org_with([:rename("ops", "infra"), :delete("dev"), :create("", fields(""))])
  expect try_adding(basket, :set_field("bo", "team", "ops")) == "no record has the key ops"
  expect try_adding(basket, :set_field("bo", "team", "dev")) == "no record has the key dev"
  expect try_adding(basket, :set_field("bo", "team", each("infra", ""))) == "accepted"
}

test "an unknown key is reported before a name that's taken" {
  basket = org_with([])
  expect try_adding(basket, :set_field("cy", "team", "nope")) == "no record has the key cy"
  expect try_adding(basket, :create("bo", fields("manager=x team=y"))) == "no record has the key x"
  expect try_adding(basket, :create("bo", fields("manager=bo"))) == "another record has the key bo"
  expect started_from([record("bo team=ops"), record("bo")]) fails NameTaken { .. }
}

// A link stays with its record

test "a rename changes every link to its record, as one change" {
  basket = team_renamed()
  expect basket.draft.get("bo") == record("bo team=infra desk=d1")
  expect basket.base.get("bo") == record("bo team=ops desk=d1")
  expect lines(basket.pending())
    == ["rename ops to infra", "create cy", "edit ann: team infra -> dev"]
}

test "a rename can be applied after the changes that link to its record" {
  var basket = team_renamed()
  basket.tick([2, 3])
  expect basket.pending()[0].mark == :unticked

  preview = basket.preview()
  expect preview.records.get("cy") == record("cy team=ops")
  expect preview.records.get("bo") == record("bo team=ops desk=d1")
  expect preview.applied[0].action == :create("cy", fields("team=ops"))
  expect "{preview.applied[1]}" == "edit ann: team ops -> dev"

  basket.apply(preview)
  basket.tick_all()
  basket.apply(basket.preview())
  expect basket.base.get("cy") == record("cy team=infra")
  expect basket.base.get("bo") == record("bo team=infra desk=d1")
}

test "a rename can be applied before the changes that link to its record" {
  var basket =
    org_with([:set_field("bo", "team", "dev"), :rename("dev", "web"), :rename("ops", "dev")])
  basket.tick([3])
  basket.apply(basket.preview())
  expect lines(basket.pending()) == ["edit bo: team dev -> web"]
}

test "discarding a rename restates the links to its record" {
  var basket = team_renamed()
  expect lost_with(basket, 1).is_empty()
  basket.discard(basket.losses([1]))
  expect basket.pending()[0].action == :create("cy", fields("team=ops"))
  expect basket.pending()[1].before == record("ann team=ops manager=ann")
}

test "a record's links to itself follow it, from its creation on" {
  basket =
    org_with([:create("cy", fields("team=dev manager=cy")), :rename("cy", "di"), :delete("di")])
  expect basket.pending()[0].action is :create("cy", given) and given.keys() == ["team", "manager"]
  expect basket.pending().map(change => change.before)
    == [none, some(record("cy team=dev manager=cy")), some(record("di team=dev manager=di"))]
}

test "a link never passes to another record that has its key" {
  basket = key_reused()
  expect "{basket.pending()[2]}" == "edit bo: team old -> ops"
  expect lost_with(basket, 1) == [2, 3]
}

// A change that sets a link

test "a change that sets a link needs the creation of the linked record" {
  var basket = team_created()
  expect needs_of(basket, each(2, 3)) == ["1: it creates the linked record"]
  basket.tick([2])
  expect selected_ids(basket) == [1, 2]
  basket.untick([1])
  expect selected_ids(basket).is_empty()
}

test "a link to a new record needs whatever that record needs" {
  var basket = key_reused()
  basket.tick([3])
  expect selected_ids(basket) == [1, 2, 3]
  expect basket.preview().records.get("ann") == record("ann team=old manager=ann")
  expect basket.preview().records.get("bo") == record("bo team=ops desk=d1")
}

test "an edit or a whole creation is lost if its linked record is never created" {
  expect lost_with(team_created(), 1) == [2, 3]
}

// Deleting a record that's linked to

test "links may form a circle, whose records then can't be deleted" {
  basket = started_from([record("ann manager=bo"), record("bo manager=ann")])
  expect try_adding(basket, :delete("ann"))
    == "ann is still linked to by the field manager of bo (1 link in all)"
  expect try_adding(basket, :delete("bo"))
    == "bo is still linked to by the field manager of ann (1 link in all)"
}

test "the records of a circle can be deleted once one of its links is removed" {
  var basket = office_with([
    :create("x", fields("")),
    :create("y", fields("team=x")),
    :set_field("x", "team", "y"),
  ])
  expect try_adding(basket, :delete("x"))
    == "x is still linked to by the field team of y (1 link in all)"

  basket = with_changes(basket, [:set_field("y", "team", none), :delete("x"), :delete("y")])
  expect needs_of(basket, 6) == [
    "2: it creates the record",
    "4: it would be overwritten",
    "5: it removes a link to the record",
  ]

  basket.tick([6])
  expect selected_ids(basket) == [1, 2, 3, 4, 5, 6]
  expect basket.preview().records.list() == office_with([]).base.list()
  expect lost_with(basket, 4) == [5, 6]
}

test "a deletion is refused with every other record's link, under the keys in the draft" {
  var basket = org_with([])
  expect basket.add(:delete("ops")) fails StillLinked {
    key: "ops",
    links: [Link { key: "ann", field: "team" }, Link { key: "bo", field: "team" }],
  }

  expect try_adding(basket, :delete("ann")) == "accepted"  // She's her own manager.

  basket.add(:rename("bo", "al"))
  basket.add(:rename("ops", "infra"))
  expect try_adding(basket, :delete("infra"))
    == "infra is still linked to by the field team of al (2 links in all)"
}

test "a deletion needs the changes that take away links to its record" {
  var basket = team_emptied()
  expect needs_of(basket, 4)
    == ["1: it removes a link to the record", "2: it removes a link to the record"]
  basket.tick([4])
  expect selected_ids(basket) == [1, 2, 4]
  basket.untick([2])
  expect selected_ids(basket).is_empty()
}

test "a link field that's listed twice still counts each link once" {
  var basket = Basket.new(office_records(), ["mail", "desk"], ["team", "desk", "team"])
  expect try_adding(basket, :delete("ops"))
    == "ops is still linked to by the field team of ann (2 links in all)"

  basket.add(:set_field("ann", "team", "dev"))
  expect try_adding(basket, :delete("ops"))
    == "ops is still linked to by the field team of bo (1 link in all)"

  basket.add(:set_field("bo", "team", "dev"))
  basket.add(:delete("ops"))
  expect basket.prerequisites(3).map(need => need.change.id) == [1, 2]
}

test "a link is taken away even if its holder keeps another, but not by being set again" {
  basket = org_with([
    :create("cy", fields("team=dev manager=dev")),
    :set_field("cy", "team", "dev"),
    :set_field("cy", "team", none),
    :set_field("cy", "manager", none),
    :delete("dev"),
  ])

  expect basket.prerequisites(5).map(need => need.change.id) == [3, 4]
}

test "a record's links to itself give the older reasons" {
  basket = org_with([
    :create("cy", fields("")),
    :set_field("cy", "manager", "cy"),
    :set_field("ann", "manager", none),
    :delete("ann"),
  ])

  expect needs_of(basket, 2) == ["1: it creates the record"]
  expect needs_of(basket, 4) == ["3: it would be overwritten"]
}

test "a deletion is lost if its record would still be linked to in its turn" {
  var basket = team_emptied()
  expect lost_with(basket, 1) == [4]
  basket.add(:delete("ann"))
  expect lost_with(basket, 1) == [4]
}

test "after a discard, a deletion needs whichever change takes the link away now" {
  var basket = org_with([
    :set_field("ann", "team", "dev"),
    :set_field("ann", "team", none),
    :delete("bo"),
    :delete("ops"),
  ])

  expect basket.prerequisites(4).map(need => need.change.id) == [1, 3]
  expect lost_with(basket, 1).is_empty()
  basket.discard(basket.losses([1]))
  expect basket.prerequisites(4).map(need => need.change.id) == [2, 3]
}

// Unique links

test "no two records link to the same one by a unique field, whatever it's called" {
  basket = org_with([:rename("d1", "d2"), :create("d1", fields("desk=d1"))])
  expect try_adding(basket, :set_field("ann", "desk", "d2")) == "another record has the desk d2"
  expect try_adding(basket, :set_field("ann", "desk", "d1")) == "another record has the desk d1"
  expect try_adding(basket, :set_field("ann", "team", "d2")) == "accepted"
  expect started_from([record("a desk=b"), record("b desk=b")]) fails NameTaken {
    name: Name { slot: :field("desk"), value: "b" },
  }
}

test "a unique link needs the change that frees it, and not the rename of its record" {
  rename = Action.rename("d1", "d2")
  leave = Action.set_field("bo", "desk", none)
  (first, second, freeing) = each((rename, leave, 2), (leave, rename, 1))
  var basket = org_with([first, second, :set_field("ann", "desk", "d2")])
  expect needs_of(basket, 3) == ["{freeing}: it frees the desk d2"]

  basket.tick([3])
  expect selected_ids(basket) == [freeing, 3]
  expect lines(basket.preview().applied)
    == ["edit bo: desk d1 -> (none)", "edit ann: desk (none) -> d1"]
}

// What goes stale

test "a list of losses is stale once a link in it would be shown by another key" {
  var basket = team_renamed()
  losses = basket.losses([2])
  basket.discard(basket.losses([1]))
  expect basket.discard(losses) fails Stale {}
}

test "a preview isn't stale for a link that has come and gone" {
  var basket = org_with([])
  shown = basket.preview()
  basket.add(:set_field("bo", "team", "dev"))
  basket.add(:set_field("bo", "team", "ops"))
  basket.tick_all()
  basket.apply(basket.preview())
  expect basket.apply(shown) succeeds
}
