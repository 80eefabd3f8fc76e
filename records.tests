import ./helpers { record }

test "records are found by key, and listed in order of key and field" {
  all = Records.new([record("bo team=ops role=admin"), record("ann")])
  expect all.size() == 2
  expect all.get("bo") == record("bo role=admin team=ops")
  expect all.get("Bo") is none
  expect all.list().map(each_record => each_record.key) == ["ann", "bo"]
  expect all.list()[1].fields.keys() == ["role", "team"]
  expect all.get("bo")?.fields.keys() == ["role", "team"]
}

test "two records can't share a key or a unique value" {
  expect Records.new([record("ann"), record("ann")]) fails NameTaken {
    name: Name { slot: :key, value: "ann" },
  }

  twins = [record("ann mail=a"), record("bo mail=a")]
  expect Records.new(twins).size() == 2
  expect Records.new(twins, ["mail"]) fails NameTaken {
    name: Name { slot: :field("mail"), value: "a" },
  }
}

test "each unique field has its own names, and may be left out" {
  all = [record("a mail=b badge=b"), record("b mail=a"), record("c")]
  expect Records.new(all, ["mail", "badge"]).size() == 3
}

test "replacing or removing a record frees its names, and a refusal changes nothing" {
  var all = Records.new([record("ann mail=a"), record("bo mail=b")], ["mail"])
  expect all.put(1, record("cy mail=a")) fails NameTaken { .. }
  expect all.get("bo") == record("bo mail=b") and all.get("cy") is none

  all.put(0, record("di mail=d"))
  all.put(1, record("ann mail=a"))
  all.put(0, none)
  all.put(2, record("di mail=d x=1"))
  expect all.list() == [record("ann mail=a"), record("di mail=d x=1")]
}
