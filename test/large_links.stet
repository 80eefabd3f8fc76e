// Runs a large basket with links: 50 teams, and 100,000 users who each link to one. All but the
// last team are renamed, and the last one is emptied and deleted.

import basket { Basket, Record, StillLinked }

const team_count = 50
const user_count = 100_000
const last_team = team_count - 1
const members = user_count / team_count

fn main() {
  users = List.filled_by(user_count, n => Record {
    key: "user{n}",
    fields: Map.of_pairs([("team", "team{n % team_count}")]),
  })

  teams = List.filled_by(team_count, n => Record { key: "team{n}", fields: Map() })
  var basket = Basket.new(users + teams, link_fields: ["team"])
  for n in 0..last_team { basket.add(:rename("team{n}", "squad{n}")) }

  var in_the_way = 0
  _ = basket.add(:delete("team{last_team}")) catch StillLinked(refusal) {
    in_the_way = refusal.links.size
  }

  if in_the_way != members { panic("each member's link is in the way of the deletion") }

  var moves = List<Int>()
  for n in last_team..user_count by team_count {
    moves.push(basket.add(:set_field("user{n}", "team", "squad{n % last_team}")))
  }

  deletion = basket.add(:delete("team{last_team}"))
  everything = basket.draft.list()
  if basket.prerequisites(deletion).size != members { panic("the deletion needs every move") }
  if basket.losses([moves[0]]).also_lost.size != 1 { panic("the deletion is lost with any move") }

  basket.tick([deletion])
  preview = basket.preview()
  if preview.applied.map(change => change.id) != moves + [deletion] {
    panic("the deletion selects the moves and no rename")
  }

  basket.apply(preview)
  basket.tick_all()
  basket.apply(basket.preview())
  if basket.base.list() != everything { panic("the two parts make the whole") }
}
