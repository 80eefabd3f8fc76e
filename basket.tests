// Adding, choosing, applying and discarding, for records without links.

import ./helpers { fields, lines, record, selected_ids, staff_with }

// Returns what's selected when only the last of these changes is ticked.
fn selected_by_last(actions: [Action]) -> List<ChangeId> {
  var basket = staff_with(actions)
  basket.tick([actions.size])
  selected_ids(basket)
}

// Ann and Bo swap keys, with an unrelated edit in the middle.
fn swapping() -> Basket {
  staff_with([
    :rename("ann", "spare"),
    :rename("bo", "ann"),
    :set_field("ann", "role", "editor"),
    :rename("spare", "bo"),
  ])
}

// Adding a change

test "changes show in the draft, and leave the base alone" {
  var basket = staff_with([])
  expect basket.add(:create("cy", fields("mail=c"))) == 1
  expect basket.add(:rename("bo", "bob")) == 2
  basket.add(:set_field("bob", "role", "editor"))
  basket.add(:set_field("cy", "mail", none))
  basket.add(:delete("ann"))

  expect basket.base.list() == staff_with([]).base.list()
  expect basket.draft.list() == [record("bob role=editor mail=b"), record("cy")]
  expect basket.pending()[4].before == record("ann role=admin mail=a")
  expect lines(basket.pending()) == [
    "create cy",
    "rename bo to bob",
    "edit bob: role viewer -> editor",
    "edit cy: mail c -> (none)",
    "delete ann",
  ]
}

test "a change that can't be made to the draft is refused, and leaves no trace" {
  var basket = staff_with([])
  basket.add(:rename("bo", "bob"))
  before = copy basket

  expect basket.add(:delete("bo")) fails NoRecord { key: "bo" }
  expect basket.add(:rename("bo", "cy")) fails NoRecord { key: "bo" }
  expect basket.add(:set_field("bo", "role", "x")) fails NoRecord { key: "bo" }
  expect basket.add(:create("bob", fields(""))) fails NameTaken {
    name: Name { slot: :key, value: "bob" },
  }

  expect basket.add(:create("cy", fields("mail=a"))) fails NameTaken {
    name: Name { slot: :field("mail"), value: "a" },
  }

  expect basket.add(:rename("ann", "bob")) fails NameTaken {
    name: Name { slot: :key, value: "bob" },
  }

  expect basket.add(:set_field("ann", "mail", "b")) fails NameTaken {
    name: Name { slot: :field("mail"), value: "b" },
  }

  expect basket == before
}

test "a change that alters nothing is still recorded" {
  var basket = staff_with([])
  basket.add(:rename("ann", "ann"))
  basket.add(:set_field("ann", "mail", "a"))
  basket.add(:set_field("ann", "team", none))
  expect basket.pending().size == 3 and basket.draft.list() == basket.base.list()
}

test "a record that's created and deleted again leaves all its changes pending" {
  basket =
    staff_with([:create("cy", fields("team=ops")), :set_field("cy", "role", "x"), :delete("cy")])
  expect lines(basket.pending()) == ["create cy", "edit cy: role (none) -> x", "delete cy"]
  expect basket.pending()[2].before?.fields.keys() == ["role", "team"]
}

// What counts as a name

test "an empty value is a name like any other, and a missing one isn't" {
  var basket = staff_with([:set_field("ann", "mail", "")])
  expect basket.add(:set_field("bo", "mail", "")) fails NameTaken {
    name: Name { slot: :field("mail"), value: "" },
  }

  basket.add(:set_field("ann", "mail", none))
  basket.add(:set_field("bo", "mail", none))
  expect basket.prerequisites(3).is_empty()

  basket.add(:set_field("bo", "mail", ""))
  expect basket.prerequisites(4).map(need => need.change.id) == [2, 3]
}

test "names are compared byte for byte" {
  var basket = Basket.new([], ["mail"])
  for name in ["", " ", "e", "E", "e ", "\u{e9}", "e\u{301}"] {
    basket.add(:create(name, Map.of_pairs([("mail", name)])))
  }

  expect basket.draft.size() == 7
}

test "a unique field may be listed twice, and one that's called key isn't the key" {
  var basket = Basket.new([record("a key=b"), record("b key=a")], ["key", "key"])
  basket.add(:rename("a", "c"))
  basket.add(:set_field("b", "key", none))
  basket.add(:set_field("c", "key", "a"))
  expect basket.prerequisites(3).map(need => need.change.id) == [2]
}

// What a change needs

test "a change needs the creation of its record" {
  later = each(Action.set_field("cy", "role", "x"), Action.rename("cy", "di"), Action.delete("cy"))
  expect selected_by_last([:create("cy", fields("")), later]) == [1, 2]
}

test "a change needs whatever frees a key or a unique value that it takes" {
  frees_key = each(Action.delete("bo"), Action.rename("bo", "bob"))
  takes_key = each(Action.create("bo", fields("")), Action.rename("ann", "bo"))
  expect selected_by_last([frees_key, takes_key]) == [1, 2]

  frees_mail = each(Action.delete("bo"), Action.set_field("bo", "mail", none))
  takes_mail = each(Action.create("cy", fields("mail=b")), Action.set_field("ann", "mail", "b"))
  expect selected_by_last([frees_mail, takes_mail]) == [1, 2]
}

test "a change needs the ones that it overwrites" {
  promote = Action.set_field("bo", "role", "editor")
  expect selected_by_last([promote, :set_field("bo", "role", "admin")]) == [1, 2]
  expect selected_by_last([:rename("bo", "bob"), :rename("bob", "rob")]) == [1, 2]
  expect selected_by_last([promote, :rename("bo", "bob"), :delete("bob")]) == [1, 2, 3]
}

test "different parts of a record, and values that aren't unique, are independent" {
  demote = Action.set_field("ann", "role", "viewer")
  expect selected_by_last([demote, :set_field("ann", "team", "ops")]) == [2]
  expect selected_by_last([demote, :rename("ann", "anna")]) == [2]
  expect selected_by_last([:rename("ann", "anna"), :set_field("anna", "role", "x")]) == [2]
  expect selected_by_last([demote, :set_field("bo", "role", "admin")]) == [2]
}

test "prerequisites are listed with their reasons" {
  var basket = swapping()
  basket.add(:create("cy", fields("")))
  basket.add(:delete("cy"))
  expect basket.prerequisites(3).is_empty()
  expect (basket.prerequisites(4) + basket.prerequisites(6)).map(
    need => "{need.change}: {need.reason}"
  )
    == [
      "rename ann to spare: it would be overwritten",
      "rename bo to ann: it frees the key bo",
      "create cy: it creates the record",
    ]
}

test "a prerequisite with two reasons is listed once, for the name that it frees" {
  basket = staff_with([:rename("bo", "bob"), :rename("bob", "bo")])
  expect basket.prerequisites(2).map(need => "{need.reason}") == ["it frees the key bo"]
}

// Unticking

test "unticking releases what was only needed, and keeps what was ticked" {
  var basket = swapping()
  basket.tick([1, 4])
  expect basket.pending().map(change => change.mark) == [:ticked, :needed, :unticked, :ticked]
  basket.untick([4])
  expect selected_ids(basket) == [1]
}

test "unticking a prerequisite unticks all that need it" {
  var basket = swapping()
  basket.tick_all()
  basket.untick([1])
  expect selected_ids(basket) == [3]
  basket.untick_all()
  expect selected_ids(basket).is_empty()
}

// Previewing and applying

test "a preview shows the result, and changes nothing" {
  var basket = swapping()
  basket.tick([2])
  preview = basket.preview()
  expect lines(preview.applied) == ["rename ann to spare", "rename bo to ann"]
  expect preview.records.list()
    == [record("ann role=viewer mail=b"), record("spare role=admin mail=a")]

  expect lines(preview.remaining()) == ["edit ann: role viewer -> editor", "rename spare to bo"]
  expect basket.base.list() == staff_with([]).base.list() and basket.pending().size == 4
}

test "an edit that's applied ahead of a rename goes to its own record, under the old key" {
  var basket = swapping()
  basket.tick([3])
  preview = basket.preview()
  expect lines(preview.applied) == ["edit bo: role viewer -> editor"]

  basket.apply(preview)
  expect basket.base.list() == [record("ann role=admin mail=a"), record("bo role=editor mail=b")]
  expect basket.pending() == preview.remaining()
  expect basket.pending()[1].before == record("bo role=editor mail=b")
}

test "an edit that's left behind by a rename is restated under the new key" {
  var basket = staff_with([:set_field("bo", "role", "editor"), :rename("bo", "bob")])
  basket.tick([2])
  basket.apply(basket.preview())
  expect lines(basket.pending()) == ["edit bob: role viewer -> editor"]
  expect basket.pending()[0].id == 1 and selected_ids(basket).is_empty()
}

test "applying a selection and then the rest is the same as applying everything" {
  var basket = swapping()
  basket.tick([each(1..=4)])
  basket.apply(basket.preview())
  basket.tick_all()
  basket.apply(basket.preview())
  expect basket.pending().is_empty()
  expect basket.base.list() == [record("ann role=editor mail=b"), record("bo role=admin mail=a")]
}

test "applying nothing changes nothing" {
  var basket = swapping()
  basket.apply(basket.preview())
  expect basket == swapping()
}

// Applying on a copy, while a database is written to

test "a copy that's dropped when its transaction fails leaves the original ready to try again" {
  var basket = staff_with([:set_field("bo", "role", "editor"), :delete("ann")])
  basket.tick([1])
  preview = basket.preview()
  var dropped = copy basket
  dropped.apply(preview)

  expect basket.base == staff_with([]).base and selected_ids(basket) == [1]
  basket.apply(preview)
  expect basket == dropped
}

// This is why README.md has other calls wait for the transaction.
test "a copy doesn't get a change that's added to the original, and gives out its id again" {
  var basket = staff_with([:set_field("bo", "role", "editor")])
  basket.tick_all()
  var kept = copy basket
  kept.apply(kept.preview())

  meanwhile = basket.add(:set_field("ann", "role", "viewer"))
  expect kept.pending().is_empty() and kept.add(:delete("bo")) == meanwhile
}

// Discarding

test "discarding first lists all that would be lost, however indirectly" {
  var basket = swapping()
  losses = basket.losses([1])
  expect lines(losses.chosen) == ["rename ann to spare"]
  expect lines(losses.also_lost) == ["rename bo to ann", "rename spare to bo"]
  expect basket == swapping()

  basket.discard(losses)
  expect lines(basket.pending()) == ["edit bo: role viewer -> editor"]
  expect basket.base.list() == staff_with([]).base.list()
  expect basket.draft.list() == [record("ann role=admin mail=a"), record("bo role=editor mail=b")]
}

test "a lost record's changes don't pass to the record that keeps its key" {
  var basket = staff_with([:delete("bo"), :create("bo", fields("")), :set_field("bo", "role", "x")])
  basket.discard(basket.losses([1]))
  expect basket.pending().is_empty() and basket.draft.list() == staff_with([]).base.list()
}

test "a change outlives one that it only overwrites" {
  var basket = staff_with([
    :set_field("bo", "role", "editor"),
    :set_field("bo", "role", "admin"),
    :rename("ann", "anna"),
    :delete("anna"),
  ])

  losses = basket.losses([3, 1])
  expect losses.also_lost.is_empty()
  basket.discard(losses)
  expect lines(basket.pending()) == ["edit bo: role viewer -> admin", "delete ann"]
}

test "a change is lost if the name that it takes would only be freed after its turn" {
  basket = staff_with([:rename("bo", "bob"), :create("bo", fields("")), :delete("bob")])
  expect lines(basket.losses([1]).also_lost) == ["create bo"]
}

test "after a discard, a ticked change selects what it needs now" {
  var basket = staff_with([:rename("bo", "bob"), :rename("bob", "rob"), :create("bo", fields(""))])
  basket.tick([3])
  expect selected_ids(basket) == [1, 3]
  basket.discard(basket.losses([1]))
  expect basket.pending().map(change => change.mark) == [:needed, :ticked]
  expect lines(basket.preview().applied) == ["rename bo to rob", "create bo"]
}

test "the ids to discard may be repeated, out of order or none at all" {
  var basket = swapping()
  expect basket.losses([3, 1, 3]) == basket.losses([1, 3])
  basket.discard(basket.losses([]))
  expect basket == swapping()
}

// A preview or a list of losses that has gone stale

test "a preview can't be applied once the basket has moved on" {
  var basket = swapping()
  basket.tick([1])
  shown = basket.preview()
  match each(0..4) {
    0 => basket.tick([3])
    1 => basket.untick([1])
    2 => basket.add(:delete("bo"))
    else => basket.apply(shown)
  }

  before = copy basket
  expect basket.apply(shown) fails Stale {}
  expect basket == before
}

test "a preview is stale if only a mark has changed, and good again once that's undone" {
  var basket = swapping()
  basket.tick([2])
  shown = basket.preview()
  basket.tick([1])
  expect selected_ids(basket) == [1, 2]
  expect basket.apply(shown) fails Stale {}

  basket.untick_all()
  basket.tick([2])
  expect basket.apply(shown) succeeds
}

test "a preview of another basket's records is refused" {
  var other = Basket.new([record("zed")])
  expect other.apply(staff_with([]).preview()) fails Stale {}
}

test "a discard is refused if it would now lose something that wasn't listed" {
  var basket = staff_with([:create("cy", fields(""))])
  losses = basket.losses([1])
  basket.add(:set_field("cy", "role", "viewer"))
  expect basket.discard(losses) fails Stale {}
  expect basket.pending().size == 2
}

test "a list of losses is stale if a mark in it has changed, but not for a change outside it" {
  var basket = swapping()
  losses = basket.losses([2])
  basket.tick([each(2, 4)])
  before = copy basket
  expect basket.discard(losses) fails Stale {}
  expect basket == before

  basket.untick_all()
  basket.tick([3])
  basket.add(:create("cy", fields("")))
  basket.discard(losses)
  expect basket.pending().map(change => change.id) == [1, 3, 5] and selected_ids(basket) == [3]
}

// Ids that aren't pending

test "an id that isn't pending is refused, along with the rest of its list" {
  var basket = swapping()
  basket.tick([3])
  expect basket.tick([1, 9]) fails NotPending { id: 9 }
  expect basket.untick([3, 0]) fails NotPending { id: 0 }
  expect basket.losses([2, 8, 9]) fails NotPending { id: 8 }
  expect basket.prerequisites(-1) fails NotPending { id: -1 }
  expect selected_ids(basket) == [3]
}

test "an applied change is gone, and its id isn't used again" {
  var basket = staff_with([:delete("bo")])
  basket.tick_all()
  basket.apply(basket.preview())
  expect basket.add(:delete("ann")) == 2
  expect basket.tick([1]) fails NotPending { id: 1 }
}

test "a discarded change is gone, and its id isn't used again" {
  var basket = staff_with([:delete("bo")])
  losses = basket.losses([1])
  basket.discard(losses)
  expect basket.add(:delete("bo")) == 2
  expect basket.discard(losses) fails Stale {}
  expect basket.losses([1]) fails NotPending { id: 1 }
}
