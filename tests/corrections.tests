// Correcting a text in a pending change.

import basket { Action, CreatedLater, Name, NameTakenUntil, NotSet, Slot, Stale }
import ../helpers {
  fields, lines, lost_with, needs_of, office_with, record, selected_ids, try_adding, try_correcting,
}

const mail = Slot.field("mail")
const team = Slot.field("team")
const desk = Slot.field("desk")

// What's replaced, and what's restated

test "a creation's key is corrected, along with the links to its record" {
  var basket = office_with([
    :create("sce", fields("")),
    :set_field("bo", "team", "sce"),
    :set_field("ann", "team", "sce"),
  ])

  basket.tick([2])
  basket.correct(1, :key, "sec")
  expect lines(basket.pending())
    == ["create sec", "edit bo: team ops -> sec", "edit ann: team ops -> sec"]
  expect basket.pending().map(change => change.mark) == [:needed, :ticked, :unticked]
  expect basket.draft.get("sec") == record("sec") and basket.draft.get("sce") is none
  expect basket.base.list() == office_with([]).base.list()

  preview = basket.preview()
  expect preview.records.get("bo") == record("bo team=sec mail=b@x")
  expect preview.records.get("ann") == record("ann team=ops mail=a@x")
}

test "a creation's value is corrected, and the old one was never taken" {
  var basket =
    office_with([:create("cy", fields("mail=c@z team=ops")), :set_field("cy", "role", "editor")])
  basket.correct(1, mail, "c@x")
  expect basket.pending()[0].action == :create("cy", fields("mail=c@x team=ops"))
  expect basket.pending()[0].action is :create(_, given) and given.keys() == ["mail", "team"]
  expect basket.pending()[1].before == record("cy mail=c@x team=ops")
  expect basket.add(:set_field("bo", "mail", "c@z")) == 3
  expect needs_of(basket, 3).is_empty()
}

test "a link is looked up in the draft, and shown by its record's key in its own turn" {
  var basket =
    office_with([:create("cy", fields("team=ops")), :rename("cy", "di"), :rename("dev", "cy")])

  basket.correct(1, team, "cy")
  expect basket.pending()[0].action == :create("cy", fields("team=dev"))

  basket.correct(1, team, "di")
  expect basket.pending()[0].action == :create("cy", fields("team=cy"))

  basket.correct(1, :key, "cyd")
  expect basket.pending()[0].action == :create("cyd", fields("team=cyd"))
  expect basket.draft.get("di") == record("di team=di")
}

test "plain text that repeats the typo is left alone" {
  var basket = office_with([:create("sce", fields("name=sce")), :rename("sce", "sce")])
  basket.correct(1, :key, "sec")
  expect basket.pending()[0].action == :create("sec", fields("name=sce"))
  expect "{basket.pending()[1]}" == "rename sec to sce"
}

// What a corrected change needs

test "a corrected link no longer needs the creation of its old record" {
  var basket = office_with([:create("sec", fields("")), :set_field("bo", "team", "sec")])
  basket.tick([2])
  expect basket.pending()[0].mark == :needed

  basket.correct(2, team, "dev")
  expect basket.pending().map(change => change.mark) == [:unticked, :ticked]
  expect basket.losses([1]).also_lost.is_empty()
}

test "a corrected value needs the change that frees it" {
  var basket = office_with([:set_field("ann", "mail", "n@x"), :set_field("bo", "mail", "a@z")])
  basket.tick([2])
  expect needs_of(basket, 2).is_empty()

  basket.correct(2, mail, "a@x")
  expect basket.pending().map(change => change.mark) == [:needed, :ticked]
  expect needs_of(basket, 2) == ["1: it frees the mail a@x"]
}

test "a deletion no longer needs the change that took away a link that's been corrected" {
  var basket = office_with([
    :create("sec", fields("")),
    :set_field("bo", "team", "sec"),
    :set_field("bo", "team", "dev"),
    :delete("sec"),
  ])

  expect basket.prerequisites(4).map(need => need.change.id) == [1, 3]
  basket.tick([4])
  expect selected_ids(basket) == [1, 2, 3, 4]

  basket.correct(2, team, "ops")
  expect basket.prerequisites(4).map(need => need.change.id) == [1]
  expect basket.pending().map(change => change.mark) == [:needed, :unticked, :unticked, :ticked]
}

// What goes stale

test "a rename's new key is corrected, and an earlier preview goes stale" {
  var basket = office_with([
    :rename("bo", "bbo"),
    :set_field("bbo", "role", "editor"),
    :create("bo", fields("")),
  ])

  basket.tick([3])
  shown = basket.preview()
  basket.correct(1, :key, "bob")
  expect basket.apply(shown) fails Stale {}
  expect needs_of(basket, 3) == ["1: it frees the key bo"]

  preview = basket.preview()
  expect lines(preview.applied) == ["rename bo to bob", "create bo"]
  expect lines(preview.remaining()) == ["edit bob: role (none) -> editor"]
}

test "a preview or a list of losses only goes stale if something in it would differ" {
  var basket = office_with([:rename("bo", "bbo"), :set_field("ann", "mail", "n@x")])
  shown = basket.preview()
  (of_rename, of_edit) = (basket.losses([1]), basket.losses([2]))
  basket.correct(1, :key, "bob")
  expect basket.apply(shown) fails Stale {}
  expect basket.discard(of_rename) fails Stale {}

  var other = copy basket
  expect other.discard(of_edit) succeeds

  basket.correct(1, :key, "bbo")
  basket.correct(2, mail, "n@x")
  expect basket.apply(shown) succeeds
}

test "a list of losses goes stale if a correction makes other changes depend on it" {
  var basket =
    office_with([:delete("dev"), :create("dve", fields("")), :set_field("bo", "team", "dve")])
  losses = basket.losses([1])
  expect losses.also_lost.is_empty()

  basket.correct(2, :key, "dev")
  expect basket.discard(losses) fails Stale {}
  expect lost_with(basket, 1) == [2, 3]
}

// Which texts can be corrected

test "only a text that a pending change sets can be corrected" {
  var basket = office_with([
    :set_field("bo", "mail", none),
    :create("cy", fields("")),
    :delete("dev"),
    :set_field("ann", "role", "x"),
    :rename("ann", "anna"),
  ])

  id = each(1..=5)
  expect try_correcting(basket, id, mail, "a@x")
    == "change {id} doesn't set a value in the field mail"
  expect basket.correct(id, team, "nope") fails NotSet { id, slot: team }
  expect try_correcting(basket, 3, :key, "x") == "change 3 doesn't set a key"
  expect try_correcting(basket, 4, :key, "x") == "change 4 doesn't set a key"
  expect try_correcting(basket, 9, :key, "x") == "change 9 isn't pending"
  expect try_correcting(basket, 2, :field("key"), "x")
    == "change 2 doesn't set a value in the field key"
  expect try_correcting(basket, 2, :field("e mail"), "x")
    == `change 2 doesn't set a value in the field "e mail"`
}

// Checking the new text against the draft

test "the new text is checked against the draft" {
  var basket = office_with([
    :rename("ops", "infra"),
    :set_field("bo", "mail", "n@x"),
    :set_field("bo", "team", "dev"),
  ])

  expect try_correcting(basket, 1, :key, "dev") == "another record has the key dev"
  expect try_correcting(basket, 2, mail, "a@x") == "another record has the mail a@x"
  expect try_correcting(basket, 3, team, "ops") == "no record has the key ops"

  shown = basket.preview()
  expect basket.correct(1, :key, "dev") fails
  expect basket.correct(2, mail, "a@x") fails
  expect basket.correct(3, team, "ops") fails
  expect basket.apply(shown) succeeds
}

test "the same text is checked again, and the change's other texts aren't" {
  basket = office_with([
    :create("cy", fields("mail=c@x team=dev role=x")),
    :delete("cy"),
    :delete("dev"),
    :create("cy", fields("mail=c@x")),
  ])

  expect try_correcting(basket, 1, :key, "cy") == "another record has the key cy"
  expect try_correcting(basket, 1, mail, "c@x") == "another record has the mail c@x"
  expect try_correcting(basket, 1, team, "dev") == "no record has the key dev"
  expect try_correcting(basket, 1, :field("role"), "y") == "accepted"
  expect try_correcting(basket, 4, mail, "c@x") == "accepted"
}

test "a fault in the draft is reported before one on the way there" {
  basket = office_with([:set_field("bo", "desk", "ops"), :create("d1", fields("desk=d1"))])
  expect try_correcting(basket, 1, desk, "d1") == "another record has the desk d1"
}

// A link to a record that's only created later

test "a link is refused if its record is only created later, even if another has that key then" {
  basket = office_with([
    :set_field("bo", "team", "ops"),
    :create("sec", fields("")),
    :delete("dev"),
    :create("dev", fields("desk=dev")),
  ])

  expect try_correcting(basket, 1, team, "sec") == "sec is only created later, by change 2"
  expect try_correcting(basket, 1, team, "dev") == "dev is only created later, by change 4"
}

test "a link to a record that's created later names its creation, and not its rename" {
  basket = office_with([
    :create("cy", fields("team=ops")),
    :create("sce", fields("")),
    :rename("sce", "sec"),
  ])

  expect try_correcting(basket, 1, team, "sec") == "sec is only created later, by change 2"
  expect try_correcting(basket, 1, team, "sce") == "no record has the key sce"
}

test "a link to a record that's created later can be set once that creation has been applied" {
  var basket = office_with([:create("cy", fields("team=ops")), :create("sec", fields(""))])
  basket.tick([2])
  basket.apply(basket.preview())
  basket.correct(1, team, "sec")
  expect needs_of(basket, 1).is_empty()
  expect try_adding(basket, :delete("sec"))
    == "sec is still linked to by the field team of cy (1 link in all)"
}

// A name that's only freed later

test "a name is refused if it's only freed after the change's turn" {
  basket = office_with([
    :create("sce", fields("mail=s@x")),
    :rename("ops", "infra"),
    :set_field("ann", "mail", none),
  ])

  expect try_correcting(basket, 1, :key, "ops") == "another record has the key ops until change 2"
  expect try_correcting(basket, 1, mail, "a@x") == "another record has the mail a@x until change 3"
}

test "a name that's freed later says until when, and one that's in the draft doesn't" {
  basket = office_with([:create("di", fields("mail=d@x")), :delete("bo")])
  expect try_correcting(basket, 1, mail, "b@x") == "another record has the mail b@x until change 2"
  expect try_correcting(basket, 1, :key, "bo") == "another record has the key bo until change 2"
  expect try_correcting(basket, 1, mail, "a@x") == "another record has the mail a@x"
}

test "a name is refused if a later change takes it for a while, unless it's been given up by then" {
  var actions: List<Action> = [
    :set_field("ann", "mail", "n@x"),
    :set_field("bo", "mail", "a@x"),
    :set_field("bo", "mail", "z@x"),
  ]

  expect try_correcting(office_with(actions), 1, mail, "a@x")
    == "another record has the mail a@x until change 3"

  actions.insert(1, :set_field("ann", "mail", none))
  var basket = office_with(actions)
  basket.correct(1, mail, "a@x")
  expect needs_of(basket, 3) == ["2: it frees the mail a@x"]
}

test "a name is accepted if the two records never have it at once" {
  basket = office_with([
    :create("cy", fields("mail=c@x")),
    :set_field("cy", "mail", "d@x"),
    :set_field("ann", "mail", "m@x"),
    :set_field("ann", "mail", none),
  ])

  expect try_correcting(basket, 1, mail, "m@x") == "accepted"
}

test "of several clashes, the first is reported, with the change that really ends it" {
  basket = office_with([
    :create("cy", fields("mail=c@x")),
    :set_field("ann", "mail", "a@x"),
    :set_field("ann", "mail", "n@x"),
    :set_field("bo", "mail", "a@x"),
    :set_field("bo", "mail", none),
  ])

  expect try_correcting(basket, 1, mail, "a@x") == "another record has the mail a@x until change 3"
}

test "a unique link that clashes on the way is named as it was given, and not by its key then" {
  basket = office_with([
    :set_field("bo", "desk", "dev"),
    :set_field("ann", "desk", "ops"),
    :set_field("bo", "desk", none),
    :rename("dev", "web"),
  ])

  expect try_correcting(basket, 2, desk, "web") == "another record has the desk web until change 3"
}

test "a unique link stays taken while its record is renamed" {
  basket = office_with([
    :create("cy", fields("desk=dev")),
    :set_field("bo", "desk", "ops"),
    :rename("ops", "infra"),
    :set_field("bo", "desk", none),
  ])

  expect try_correcting(basket, 1, desk, "infra")
    == "another record has the desk infra until change 4"
}

test "a name that's freed later can be taken once that change has been applied" {
  var basket = office_with([:create("di", fields("mail=d@x")), :delete("bo")])
  expect try_correcting(basket, 1, mail, "b@x") == "another record has the mail b@x until change 2"

  basket.tick([2])
  basket.apply(basket.preview())
  basket.correct(1, mail, "b@x")
  expect needs_of(basket, 1).is_empty()
  expect try_correcting(basket, 2, :key, "x") == "change 2 isn't pending"
}

test "a rename can be corrected to its old key once the record that took it is discarded" {
  var basket = office_with([:rename("bo", "bob"), :create("bo", fields(""))])
  expect try_correcting(basket, 1, :key, "bo") == "another record has the key bo"

  basket.add(:delete("bo"))
  expect try_correcting(basket, 1, :key, "bo") == "another record has the key bo until change 3"
  expect lost_with(basket, 2) == [3]

  basket.discard(basket.losses([2]))
  basket.correct(1, :key, "bo")
  expect lines(basket.pending()) == ["rename bo to bo"]
}

// What those two refusals hold

test "a refusal gives the other change's number and not its position, and quotes the text" {
  var basket = office_with([
    :create("x", fields("")),
    :create("cy", fields("team=ops")),
    :create("a b", fields("")),
    :rename("a b", "c d"),
  ])

  basket.discard(basket.losses([1]))
  expect try_correcting(basket, 2, team, "c d") == `"c d" is only created later, by change 3`
  expect try_correcting(basket, 2, :key, "a b") == `another record has the key "a b" until change 4`
}

test "a program can tell these refusals from those of the draft" {
  var basket =
    office_with([:create("cy", fields("team=ops")), :create("sec", fields("")), :delete("bo")])
  expect basket.correct(1, team, "sec") fails CreatedLater { key: "sec", by: 2 }
  expect basket.correct(1, :key, "bo") fails NameTakenUntil {
    name: Name { slot: :key, value: "bo" },
    until: 3,
  }
}
