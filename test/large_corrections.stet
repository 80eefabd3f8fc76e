// Corrects the first change in a large basket: a team is created with a typo, and 20,000 of 100,000
// users are moved into it.

import basket { Basket, NameTakenUntil, Record }

const user_count = 100_000
const moved = 20_000

fn main() {
  users = List.filled_by(user_count, n => Record {
    key: "user{n}",
    fields: Map.of_pairs([("team", "ops")]),
  })

  var basket = Basket.new(users + [Record { key: "ops", fields: Map() }], link_fields: ["team"])
  creation = basket.add(:create("sce", Map()))
  for n in 0..moved { basket.add(:set_field("user{n}", "team", "sce")) }

  // The key spare is free in the draft, and only clashes at the very end of the way there.
  basket.add(:create("spare", Map()))
  deletion = basket.add(:delete("spare"))
  var until: Int? = none
  basket.correct(creation, :key, "spare") catch NameTakenUntil(refusal) { until = refusal.until }
  if until != deletion {
    panic("two records would share the key spare until it's deleted")
  }

  basket.tick([creation + moved])
  basket.correct(creation, :key, "sec")
  if basket.pending().count(change => "{change}".ends_with("ops -> sec")) != moved {
    panic("every move is restated")
  }

  applied = basket.preview().applied.map(change => "{change}")
  if applied != ["create sec", "edit user{moved - 1}: team ops -> sec"] {
    panic("the ticked move needs the corrected creation")
  }
}
