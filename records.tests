import ./helpers { record }

fn Records.put_text(edit self, id: RecordId, text: Str) {
  given = record(text)
  @put(id, @resolve(id, given.key, given.fields))
}

test "records are found by key, and listed in order of key and field" {
  all = Records.new([record("bo team=ops role=admin"), record("ann")])
  expect all.size() == 2
  expect all.get("bo") == record("bo role=admin team=ops")
  expect all.get("Bo") is none
  expect all.list().map(each_record => each_record.key) == ["ann", "bo"]
  expect all.list()[1].fields.keys() == ["role", "team"]
  expect all.get("bo")?.fields.keys() == ["role", "team"]
}

test "two records can't share a key or a unique value" {
  expect Records.new([record("ann"), record("ann")]) fails NameTaken {
    name: Name { slot: :key, value: "ann" },
  }

  twins = [record("ann mail=a"), record("bo mail=a")]
  expect Records.new(twins).size() == 2
  expect Records.new(twins, ["mail"]) fails NameTaken {
    name: Name { slot: :field("mail"), value: "a" },
  }
}

test "each unique field has its own names, and may be left out" {
  all = [record("a mail=b badge=b"), record("b mail=a"), record("c")]
  expect Records.new(all, ["mail", "badge"]).size() == 3
}

test "replacing or removing a record frees its names, and a refusal changes nothing" {
  var all = Records.new([record("ann mail=a"), record("bo mail=b")], ["mail"])
  expect all.put_text(1, "cy mail=a") fails NameTaken { .. }
  expect all.get("bo") == record("bo mail=b") and all.get("cy") is none

  all.put_text(0, "di mail=d")
  all.put_text(1, "ann mail=a")
  all.remove(0)
  all.put_text(2, "di mail=d x=1")
  expect all.list() == [record("ann mail=a"), record("di mail=d x=1")]
}

test "a link may name a later record or its own, and is shown by that record's present key" {
  var all = Records.new([record("ann boss=bo pal=bo"), record("bo boss=bo")], [], ["boss"])
  all.put_text(1, "bob boss=bob")
  all.put_text(2, "bo")
  expect all.list() == [record("ann boss=bob pal=bo"), record("bo"), record("bob boss=bob")]
}

test "a record can't be removed until the other records' links to it have gone" {
  start = [record("ops lead=ops"), record("bo team=ops lead=ops"), record("ann team=ops")]
  var all = Records.new(start, link_fields: ["team", "lead"])
  expect all.remove(0) fails StillLinked {
    key: "ops",
    links: [
      Link { key: "ann", field: "team" },
      Link { key: "bo", field: "lead" },
      Link { key: "bo", field: "team" },
    ],
  }

  all.remove(1)
  all.put_text(2, "ann")
  all.remove(0)
  expect all.list() == [record("ann")]
}
