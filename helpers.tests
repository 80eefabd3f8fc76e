// What several test files share: short ways to write records, start a basket and read it back.

import ./basket { Action, Basket, Change, ChangeId, Fields, Record, Slot }

// Reads fields such as "role=admin team=ops".
pub fn fields(text: Str) -> Fields {
  var found = Fields()
  for word in text.words() {
    (field, value) = word.cut('=')
    found[field] = value else panic("a field is written as name=value")
  }

  found
}

// Reads a record such as "ann role=admin team=ops".
pub fn record(text: Str) -> Record {
  (key, rest) = text.cut(' ')
  Record { key, fields: fields(rest else "") }
}

// Writes changes as a console would show them.
pub fn lines(changes: [Change]) -> List<Text> { changes.map(change => "{change}") }

pub fn with_changes(start: Basket, actions: [Action]) -> Basket {
  var basket = copy start
  for action in actions { basket.add(action) }
  basket
}

// Two people with a unique mail address, and no links.
pub fn staff_with(actions: [Action]) -> Basket {
  records = [record("ann role=admin mail=a"), record("bo role=viewer mail=b")]
  with_changes(Basket.new(records, ["mail"]), actions)
}

pub fn office_records() -> List<Record> {
  [record("ops"), record("dev"), record("ann team=ops mail=a@x"), record("bo team=ops mail=b@x")]
}

// Two teams and two people. The field mail is unique, team is a link, and desk is both.
pub fn office_with(actions: [Action]) -> Basket {
  with_changes(Basket.new(office_records(), ["mail", "desk"], ["team", "desk"]), actions)
}

pub fn selected_ids(basket: Basket) -> List<ChangeId> {
  basket.pending().filter(change => change.is_selected()).map(change => change.id)
}

// Writes each change that this one needs directly as its id and the reason.
pub fn needs_of(basket: Basket, id: ChangeId) -> List<Text> {
  basket.prerequisites(id).map(need => "{need.change.id}: {need.reason}")
}

// Returns the other changes that discarding this one would lose.
pub fn lost_with(basket: Basket, id: ChangeId) -> List<ChangeId> {
  basket.losses([id]).also_lost.map(change => change.id)
}

// Tries a change on a copy, and returns "accepted" or the line of a refusal that left no trace.
pub fn try_adding(start: Basket, action: Action) -> Text {
  var basket = copy start
  _ = basket.add(action) catch e {
    expect_no_trace(basket, start)
    return "{e}"
  }

  "accepted"
}

// Tries a correction on a copy, and returns "accepted" or the line of a refusal that left no trace.
pub fn try_correcting(start: Basket, id: ChangeId, slot: Slot, text: Str) -> Text {
  var basket = copy start
  basket.correct(id, slot, text) catch e {
    expect_no_trace(basket, start)
    return "{e}"
  }

  "accepted"
}

fn expect_no_trace(take basket: Basket, start: Basket) {
  expect basket.draft.list() == start.draft.list() and basket.pending() == start.pending()

  // As text, so that even the order of the fields has to match.
  expect "{basket.draft.list()}" == "{start.draft.list()}"

  // An earlier preview hasn't gone stale.
  expect basket.apply(start.preview()) succeeds
}
