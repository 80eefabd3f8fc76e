import ./helpers { fields, lines, record }

fn staff() -> Basket {
  Basket.new([record("ann role=admin mail=a"), record("bo role=viewer mail=b")], ["mail"])
}

test "changes show in the draft, and leave the base alone" {
  var basket = staff()
  expect basket.add(:create("cy", fields("mail=c"))) == 1
  expect basket.add(:rename("bo", "bob")) == 2
  basket.add(:set_field("bob", "role", "editor"))
  basket.add(:set_field("cy", "mail", none))
  basket.add(:delete("ann"))

  expect basket.base.list() == staff().base.list()
  expect basket.draft.list() == [record("bob role=editor mail=b"), record("cy")]
  expect basket.pending()[4].before == record("ann role=admin mail=a")
  expect lines(basket.pending()) == [
    "create cy",
    "rename bo to bob",
    "edit bob: role viewer -> editor",
    "edit cy: mail c -> (none)",
    "delete ann",
  ]
}

test "a change that can't be made to the draft is refused, and leaves no trace" {
  var basket = staff()
  basket.add(:rename("bo", "bob"))
  before = copy basket

  expect basket.add(:delete("bo")) fails NoRecord { key: "bo" }
  expect basket.add(:rename("bo", "cy")) fails NoRecord { key: "bo" }
  expect basket.add(:set_field("bo", "role", "x")) fails NoRecord { key: "bo" }
  expect basket.add(:create("bob", fields(""))) fails NameTaken { .. }
  expect basket.add(:create("cy", fields("mail=a"))) fails NameTaken { .. }
  expect basket.add(:rename("ann", "bob")) fails NameTaken { .. }
  expect basket.add(:set_field("ann", "mail", "b")) fails NameTaken { .. }
  expect basket == before
}

test "a change that alters nothing is still recorded" {
  var basket = staff()
  basket.add(:rename("ann", "ann"))
  basket.add(:set_field("ann", "mail", "a"))
  basket.add(:set_field("ann", "team", none))
  expect basket.pending().size == 3 and basket.draft.list() == basket.base.list()
}

test "a refusal says what's wrong" {
  expect "{NoRecord { key: "bo" }}" == "no record has the key bo"
  expect "{NameTaken { name: Name { slot: :key, value: "bo" } }}" == "another record has the key bo"
  expect "{Name { slot: :field("mail"), value: "a" }}" == "the mail a"
}
