// The four kinds of change, and what each does to the records. Every change is made by `make`.

part promises/changes, proofs/changes

must only panic explicitly

import ./records {
  Fields, NameTaken, NoRecord, Record, RecordId, Records, Row, Slot, StillLinked, StoredName, Value,
  as_text, is_link, is_readable, is_unique, names_are_unique, read_alike, suits, text_in, value_in,
}
import ./wording { word, word_or_none }

// A basket numbers its changes from 1, and never uses a number twice.
pub type ChangeId = Int

pub type Action =
  | create(key: Text, fields: Fields)
  | set_field(key: Text, field: Text, value: Text?)  // A value of none removes the field.
  | rename(key: Text, new_key: Text)
  | delete(key: Text)

// Returns the key of the record that the action is about.
pub fn Action.key(self) -> Str {
  match self {
    :create(key, _) | :set_field(key, _, _) | :rename(key, _) | :delete(key) => key
  }
}

// Returns the text that the action puts in a slot of its record, if it puts any.
internal fn Action.given(self, slot: Slot) -> Text? {
  match (self, slot) {
    (:create(key, _), :key) | (:rename(_, key), :key) => key
    (:create(_, fields), :field(field)) => fields.get(field)
    (:set_field(_, edited, value), :field(field)) if edited == field => value
    else => none
  }
}

// A change is `needed` if it isn't ticked itself, but a ticked one can't be applied without it.
pub type Mark = unticked | ticked | needed

// A change as it's stated in some list. The action and `before` name each record, a linked one too,
// as the earlier changes in that list leave it. `before` is none for a creation.
pub data Change { id: ChangeId, action: Action, before: Record?, mark: Mark = :unticked }

pub fn Change.is_selected(self) -> Bool {
  claim result == (@mark == :ticked or @mark == :needed)

  @mark is not :unticked
}

Change is Shown {
  fn text(self) -> Text {
    match @action {
      :create(key, _) => "create {word(key)}"
      :set_field(key, field, value) => {
        previous = @before?.fields.get(field)
        "edit {word(key)}: {word(field)} {word_or_none(previous)} -> {word_or_none(value)}"
      }
      :rename(key, new_key) => "rename {word(key)} to {word(new_key)}"
      :delete(key) => "delete {word(key)}"
    }
  }
}

// What an action does to its record, without the keys that another change can alter.
internal type Operation =
  | create(Row)
  | set_field(field: Text, value: Value?)
  | rename(new_key: Text)
  | delete

// A pending change as the basket stores it. Its record and its id never change, and only a
// correction replaces its operation. Apart from its mark, the rest follows from those and from the
// earlier steps, and is worked out again whenever it's restated.
internal data Step {
  record: RecordId,
  operation: Operation,
  change: Change,
  // The unique names that its record gains, and those that it gives up.
  takes: List<StoredName>,
  frees: List<StoredName>,
  // The other records that it takes a link away from.
  unlinks: List<RecordId>,
}

// Makes a change to a record, and states it in terms of what the record was just before. A refusal
// changes nothing.
internal fn make(
  edit records: Records,
  id: ChangeId,
  record: RecordId,
  take operation: Operation,
) -> Step fails NameTaken | StillLinked {
  proved require finds_all(records, record, operation) and is_suited(records.link_fields, operation)

  claim fails == refuses_operation(old records, record, operation)
  claim if fails { identical(records, old records) }
  claim if fails NameTaken(refusal) { records.is_in_use(refusal.name) }
  claim if fails StillLinked(refusal) {
    operation is :delete
      and records.is_linked_to(record)
      and records.key(record) == refusal.key
      and records.are_links_to(refusal.links, record)
  }

  claim records.unique_fields == (old records).unique_fields
  claim records.link_fields == (old records).link_fields
  claim if succeeds {
    result.change.id == id and result.change.mark == :unticked and result.record == record
  }

  claim if succeeds { identical(result.operation, operation) }
  claim if succeeds { step_leads_to(result, old records, records) }
  claim if succeeds { describes(result, old records, records) }

  before = records.record(record)
  after = effect(operation, records.row(record))
  proof effect_can_be_stored(records, record, operation, after)
  held = records.names(records.row(record))
  holds = records.names(after)
  unlinks = records.unlinked_by(record, after)
  if take after is some(row) { records.put(record, row) } else { records.remove(record) }
  proof all_slots_are_readable(records, record)

  Step {
    change: Change { id, action: stated(operation, before, records), before },
    record,
    operation,
    takes: holds.filter(name => not held.has(name)),
    frees: held.filter(name => not holds.has(name)),
    unlinks,
  }
}

// Returns the record that an operation leaves.
fn effect(operation: Operation, before: Row?) -> Row? {
  claim if operation is :create(_) or before is not none {
    every slot: Slot {
      value_in(result, slot) == written(operation, slot, value_in(before, slot))
    }
  }

  match operation {
    :create(row) => row
    :set_field(field, value) => {
      var row = try before
      if value is some(kept) { row.fields[field] = kept } else { row.fields.swap_remove(field) }
      row
    }
    :rename(new_key) => Row { ..try before, key: new_key }
    :delete => none
  }
}

// Returns an operation as an action. Its links are shown by the records that it leads to, since a
// creation may link to itself.
fn stated(operation: Operation, before: Record?, after: Records) -> Action {
  proved require operation is :create(_) or before is not none
  proved require every slot: Slot {
    written(operation, slot, none) is none
      or after.reading(written(operation, slot, none)) is not none
  }

  claim is_same_kind(result, operation) and (operation is :create(_) or before?.key == result.key())
  claim every slot: Slot {
    result.given(slot) == after.reading(written(operation, slot, none))
  }

  match (operation, before) {
    (:create(row), _) => {
      var fields = Fields()
      for field, value in row.fields {
        prove written(operation, :field(field), none) == value
        fields[field] = after.show(value)
      }

      :create(row.key, fields)
    }
    (:set_field(field, value), some(record)) => {
      prove written(operation, :field(field), none) == value
      :set_field(record.key, field, value.map(kept => after.show(kept)))
    }
    (:rename(new_key), some(record)) => :rename(record.key, new_key)
    (:delete, some(record)) => :delete(record.key)
    (_, none) => panic("only a creation has no record before it")
  }
}

// A step's record, or one that it links to, isn't there in its turn.
internal data Missing {}

// Makes a step again, to records that may have changed since, and keeps its id and its mark.
// Fails, and changes nothing, if it can no longer be made.
internal fn restate(edit records: Records, step: Step) -> Step
    fails Missing | NameTaken | StillLinked {
  proved require is_suited(records.link_fields, step.operation)

  claim fails == refuses_operation(old records, step.record, step.operation)
  claim if fails StillLinked(_) {
    step.operation is :delete and records.is_linked_to(step.record)
  }

  claim records.unique_fields == (old records).unique_fields
  claim records.link_fields == (old records).link_fields
  claim if succeeds {
    is_same_change(result, step)
      and result.change.mark == step.change.mark
      and describes(result, old records, records)
      and step_leads_to(step, old records, records)
  } else {
    identical(records, old records)
  }

  if step.operation is not :create(_) and not records.has(step.record) { fail Missing {} }
  if step.linked().any(target => target != step.record and not records.has(target)) {
    fail Missing {}
  }

  var restated = make(edit records, step.change.id, step.record, step.operation)
  restated.change.mark = step.change.mark
  restated
}

// Returns the records that a step sets links to.
internal fn Step.linked(self) -> List<RecordId> {
  claim every target: RecordId { result.has(target) == sets_link(self, target) }

  var targets = List<RecordId>()
  match @operation {
    :create(row) => {
      for field, value in row.fields {
        invariant every done: Text, target: RecordId {
          if not _rest.has(done) and row.fields.get(done) == Value.link(target) {
            targets.has(target)
          }
        }

        prove written(@operation, :field(field), none) == value
        if value is :link(target) { targets.push(target) }
      }
    }
    :set_field(field, some(:link(target))) => {
      prove written(@operation, :field(field), none) == Value.link(target)
      targets.push(target)
    }
    else => {}
  }

  targets
}

// Some steps as they're stated against a base, and the records that they lead to.
internal data Replayed { steps: List<Step>, records: Records }

// Restates each step in turn, when they're known to fit.
internal fn replay(base: Records, steps: [Step]) -> Replayed {
  proved require can_be_made(base, steps)

  claim never panics
  claim are_same_changes(result.steps, steps) and leads_to(base, steps, result.records)
  claim every at, step in result.steps { step.change.mark == steps[at].change.mark }
  claim can_be_made(base, result.steps) and are_up_to_date(base, result.steps)

  var records = copy base, restated = List<Step>()
  for at, step in steps {
    invariant are_same_changes(restated, steps[..at]) and leads_to(base, steps[..at], records)
    invariant leads_to(base, restated, records) and are_up_to_date(base, restated)

    spec before = records
    proof each_one_fits(base, steps, at)
    proof refused_unless_it_fits(base, steps[..at], step, records)
    made = restate(edit records, step) catch _ {
      panic("a change can be made once its prerequisites have been")
    }

    proof stays_up_to_date(base, restated, made, before, records)
    restated.push(made)
  }

  proof can_be_made_again(base, restated, steps)
  Replayed { steps: restated, records }
}

// Looks up the links in an action on this record. Fails if one of them names no record.
internal fn resolve(records: Records, record: RecordId, action: Action) -> Operation
    fails NoRecord {
  claim fails == names_no_record(records, action)
  claim if fails NoRecord(refusal) { records.id_of(refusal.key) is none }
  claim if succeeds { is_resolved(records, record, action, result) }

  match action {
    :create(key, fields) => :create(records.resolve(record, key, fields))
    :set_field(_, field, some(text)) => :set_field(field, records.resolve_field(field, text))
    :set_field(_, field, none) => :set_field(field, none)
    :rename(_, new_key) => :rename(new_key)
    :delete(_) => :delete
  }
}

// Returns the operation with another value in one of the slots that it sets.
internal fn corrected(operation: Operation, slot: Slot, value: Value) -> Operation {
  proved require written(operation, slot, none) is not none
    and if slot == :key { value is :text(_) }

  claim never panics
  claim is_replaced(operation, result, slot, value)

  match (operation, slot, value) {
    (:create(row), :key, :text(key)) => :create(Row { ..row, key })
    (:create(row), :field(field), _) => {
      var fields = copy row.fields
      fields[field] = value
      :create(Row { key: row.key, fields })
    }
    (:set_field(field, _), _, _) => :set_field(field, value)
    (:rename(_), _, :text(new_key)) => :rename(new_key)
    else => panic("a deletion sets nothing, and a key is never a link")
  }
}
