// Runs a basket far larger than a person would fill: 100,000 records, and a chain of 20,000 renames
// in which each takes the key that the one before it freed.

import basket { Basket, Record }

const record_count = 100_000
const chain = 20_000

fn main() {
  records = List.filled_by(record_count, n => Record {
    key: "user{n}",
    fields: Map.of_pairs([("mail", "{n}@example.com"), ("role", "viewer")]),
  })

  var basket = Basket.new(records, ["mail"])
  for n in 0..chain { basket.add(:rename("user{n}", "user{n - 1}")) }
  everything = basket.draft.list()

  if basket.losses([1]).also_lost.size != chain - 1 { panic("the whole chain needs its start") }
  if basket.prerequisites(chain).size != 1 { panic("each link directly needs just the last one") }

  var shortened = copy basket
  shortened.tick_all()
  shortened.untick([chain / 4 + 1])
  shortened.discard(shortened.losses([chain / 2 + 1]))
  left = shortened.pending()
  if left.size != chain / 2 { panic("only the second half is discarded") }
  if left.count(change => change.is_selected()) != chain / 4 { panic("a quarter stays ticked") }

  basket.tick([chain / 2])
  basket.apply(basket.preview())
  if basket.pending().size != chain / 2 { panic("only the first half is applied") }

  basket.tick([chain])
  basket.apply(basket.preview())
  if basket.base.list() != everything { panic("the two halves make the whole") }
}
