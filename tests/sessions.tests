// Runs whole sessions on a basket and on the model, and checks the rules after every command.

import basket { Action, Basket, Change, Record, Slot, StillLinked }
import random
import ../helpers { fields, record }
import ./model { Model, link_fields, records_of, rows_of, unique_fields }

// A basket and a model that have been given the same commands.
type Pair { real: Basket, model: Model }

fn Pair.new() -> Pair {
  start = [record("a mail=a role=x"), record("b mail=b badge=a")]
  Pair { real: Basket.new(start, unique_fields), model: Model { base: rows_of(start) } }
}

fn Pair.with_links() -> Pair {
  start = [record("a boss=b desk=a"), record("b")]
  Pair {
    real: Basket.new(start, unique_fields, link_fields),
    model: Model { base: rows_of(start) },
  }
}

fn Pair.ids(self) -> List<Int> { @real.pending().map(change => change.id) }

fn Pair.add(edit self, action: Action) -> ignorable Bool {
  var is_accepted = true
  _ = @real.add(action) catch e {
    is_accepted = false
    if e is StillLinked(refusal) { expect refusal.links == @model.links_to(action.key()) }
  }

  expect is_accepted == @model.add(action)
  is_accepted
}

fn Pair.correct(edit self, id: Int, slot: Slot, text: Str) -> ignorable Bool {
  var refusal: Text? = none
  @real.correct(id, slot, text) catch e { refusal = "{e}" }
  expect refusal == @model.correct(id, slot, text)
  refusal is none
}

fn Pair.tick(edit self, ids: [Int]) {
  @real.tick(ids)
  @model.tick(ids)
}

fn Pair.untick(edit self, ids: [Int]) {
  @real.untick(ids)
  @model.untick(ids)
  expect @real.pending().all(change => not (ids.has(change.id) and change.is_selected()))
}

fn Pair.apply(edit self) {
  everything = @real.draft.list()
  selected = @real.pending().filter(change => change.is_selected())
  preview = @real.preview()
  expect preview.applied.map(change => change.id) == selected.map(change => change.id)
  expect carried_out(@real.base.list(), preview.applied) == preview.records.list()

  @real.apply(preview)
  @model.apply()
  expect @real.base.list() == preview.records.list() and @real.pending() == preview.remaining()

  var finished = copy @real
  finished.tick_all()
  finished.apply(finished.preview())

  // As text, so that even the order has to match.
  expect "{finished.base.list()}" == "{everything}"
}

fn Pair.discard(edit self, ids: [Int]) {
  // Unticking follows prerequisites, so what it leaves selected doesn't depend on these changes.
  var independent = copy @real
  independent.tick_all()
  independent.untick(ids)

  losses = @real.losses(ids)
  @real.discard(losses)
  expect losses.also_lost.map(change => change.id) == @model.discard(ids)
  expect independent.preview().applied.all(change => @ids().has(change.id))
}

fn Pair.expect_agreement(self) {
  pending = @real.pending()
  expect @ids() == @model.entries.map(entry => entry.id)
  expect pending.map(change => change.mark) == @model.marks()
  expect @real.base.list() == records_of(@model.base)
  expect @real.draft.list() == records_of(@model.after(pending.size))
  expect carried_out(@real.base.list(), pending) == @real.draft.list()
  for later, change in pending {
    var needed = List<Int>()
    for earlier in 0..later {
      if @model.needs(later, earlier) { needed.push(pending[earlier].id) }
    }

    expect @real.prerequisites(change.id).map(need => need.change.id) == needed
  }
}

// Makes changes by key, one at a time, as a caller would to a database with unique indexes and
// foreign keys.
fn carried_out(start: [Record], changes: [Change]) -> List<Record> {
  var database = Model { base: rows_of(start) }
  for change in changes {
    rows = database.after(database.entries.size)
    expect change.before == rows.first_where(row => row.record.key == change.action.key())?.record
    expect database.add(change.action)
  }

  records_of(database.after(changes.size))
}

// Every action on a few names, which are so few that changes often compete for them.
fn actions_on(keys: [Text]) -> List<Action> {
  var actions = List<Action>()
  for key in keys {
    for values in ["", "mail=a badge=a"] { actions.push(:create(key, fields(values))) }
    for mail in ["a", "b"] { actions.push(:set_field(key, "mail", mail)) }
    for field in ["mail", "badge"] { actions.push(:set_field(key, field, none)) }
    actions.push(:set_field(key, "role", key))
    for new_key in keys { actions.push(:rename(key, new_key)) }
    actions.push(:delete(key))
  }

  actions
}

// Every action that involves links among a few keys. The link field `desk` is unique.
fn link_actions_on(keys: [Text]) -> List<Action> {
  var actions = List<Action>()
  for key in keys {
    actions.push(:create(key, fields("")))
    actions.push(:delete(key))
    for field in link_fields { actions.push(:set_field(key, field, none)) }
    for other in keys {
      actions.push(:create(key, fields("boss={other} desk={other}")))
      actions.push(:rename(key, other))
      for field in link_fields { actions.push(:set_field(key, field, other)) }
    }
  }

  actions
}

fn baskets_of_three(start: Pair, actions: [Action]) -> List<Pair> {
  var pairs: List<Pair> = [start]
  for _ in 0..3 {
    pairs = pairs.flat_map(pair => actions.filter_map(action => {
      var longer = copy pair
      if longer.add(action) { longer } else { none }
    }))
  }

  expect pairs.size > 2_000
  pairs
}

fn try_every_portion(start: Pair, actions: [Action]) {
  for pair in baskets_of_three(start, actions) {
    for portion in 1..8 {
      ids = pair.ids().filter(id => ((portion >> (id - 1)) & 1) == 1)
      var applying = copy pair, discarding = copy pair
      applying.tick(ids)
      applying.apply()
      applying.expect_agreement()
      discarding.discard(ids)
      discarding.expect_agreement()
    }
  }
}

fn try_every_correction(start: Pair, actions: [Action], places: [Slot]) {
  for pair in baskets_of_three(start, actions) {
    for id in 1..=3 {
      for slot in places {
        for text in ["a", "b", "c"] {
          var corrected = copy pair
          corrected.tick([3])
          if corrected.correct(id, slot, text) { corrected.expect_agreement() }
        }
      }
    }
  }
}

const slots: List<Slot> = [
  :key,
  :field("mail"),
  :field("badge"),
  :field("role"),
  :field("boss"),
  :field("desk"),
]

const texts: List<Text> = ["a", "b", "c", "d"]

fn run_session(take start: Pair, actions: [Action], seed: u32) {
  var pair = start, rng = random.new(seed)
  for _ in 0..6 {
    for _ in 0..rng.below(24) { pair.add(actions[rng.below(actions.size)]) }
    for _ in 0..3 {
      for id in pair.ids().filter(_ => rng.below(2) == 0) {
        pair.correct(id, slots[rng.below(slots.size)], texts[rng.below(texts.size)])
      }

      ids = pair.ids().filter(_ => rng.below(6) == 0)
      match rng.below(5) {
        0 | 1 => pair.tick(ids)
        2 => pair.untick(ids)
        3 => pair.discard(ids)
        else => pair.apply()
      }

      pair.expect_agreement()
    }
  }
}

test "every portion of every basket of three changes can be applied or discarded" {
  set_time_limit(120s)
  try_every_portion(Pair.new(), actions_on(["a", "b", "c"]))
}

test "with links too, every portion of every basket of three changes can be applied or discarded" {
  set_time_limit(120s)
  try_every_portion(Pair.with_links(), link_actions_on(["a", "b", "c"]))
}

test "every correction to every basket of three changes agrees with the model" {
  set_time_limit(120s)
  try_every_correction(Pair.new(), actions_on(["a", "b", "c"]), [:key, :field("mail")])
}

test "with links too, every correction to every basket of three changes agrees with the model" {
  set_time_limit(120s)
  slot = each(Slot.key, Slot.field("boss"), Slot.field("desk"))
  try_every_correction(Pair.with_links(), link_actions_on(["a", "b", "c"]), [slot])
}

test "a long session agrees with the model" (seed: u32) {
  set_time_limit(120s)
  run_session(Pair.new(), actions_on(["a", "b", "c", "d"]), seed)
}

test "a long session with links agrees with the model" (seed: u32) {
  set_time_limit(120s)
  keys: List<Text> = ["a", "b", "c", "d"]
  run_session(Pair.with_links(), actions_on(keys) + link_actions_on(keys), seed)
}
