// The four kinds of change, and what each does to the records.

part proofs/changes

must only panic explicitly

import ./records {
  Fields, StoredName, NameTaken, NoRecord, Record, RecordId, Records, Row, Slot, StillLinked, Value,
  as_text, is_link, is_readable, is_unique, names_are_unique, read_alike, suits, text_in, value_in,
}
import ./wording { word, word_or_none }

// A basket numbers its changes from 1, and never uses a number twice.
pub type ChangeId = Int

pub type Action =
  | create(key: Text, fields: Fields)
  | set_field(key: Text, field: Text, value: Text?)  // A value of none removes the field.
  | rename(key: Text, new_key: Text)
  | delete(key: Text)

// A change is `needed` if it isn't ticked itself, but a ticked one can't be applied without it.
pub type Mark = unticked | ticked | needed

// A change as it's stated in some list. The action and `before` name each record, a linked one too,
// as the earlier changes in that list leave it. `before` is none for a creation.
pub data Change { id: ChangeId, action: Action, before: Record?, mark: Mark = :unticked }

pub fn Change.is_selected(self) -> Bool {
  claim result == (@mark == :ticked or @mark == :needed)

  @mark is not :unticked
}

Change is Shown {
  fn text(self) -> Text {
    match @action {
      :create(key, _) => "create {word(key)}"
      :set_field(key, field, value) => {
        previous = @before?.fields.get(field)
        "edit {word(key)}: {word(field)} {word_or_none(previous)} -> {word_or_none(value)}"
      }
      :rename(key, new_key) => "rename {word(key)} to {word(new_key)}"
      :delete(key) => "delete {word(key)}"
    }
  }
}

// What an action does to its record, without the keys that another change can alter.
internal type Operation =
  | create(Row)
  | set_field(field: Text, value: Value?)
  | rename(new_key: Text)
  | delete

// A pending change as the basket stores it. Its record and its id never change, and only a
// correction replaces its operation. Apart from its mark, the rest follows from those and from the
// earlier steps, and is worked out again whenever it's restated.
internal data Step {
  record: RecordId,
  operation: Operation,
  change: Change,
  // The unique names that its record gains, and those that it gives up.
  takes: List<StoredName>,
  frees: List<StoredName>,
  // The other records that it takes a link away from.
  unlinks: List<RecordId>,
}

// Returns the key of the record that the action is about.
pub fn Action.key(self) -> Str {
  match self {
    :create(key, _) | :set_field(key, _, _) | :rename(key, _) | :delete(key) => key
  }
}

// Returns the text that the action puts in a slot of its record, if it puts any.
internal fn Action.given(self, slot: Slot) -> Text? {
  match (self, slot) {
    (:create(key, _), :key) | (:rename(_, key), :key) => key
    (:create(_, fields), :field(field)) => fields.get(field)
    (:set_field(_, edited, value), :field(field)) if edited == field => value
    else => none
  }
}

// Returns the text that an action puts in a slot. It stays apart from `Action.given`, because an
// importer's `must not panic` can't rely on a `proved require` that calls ordinary code.
internal spec fn text_given(action: Action, slot: Slot) -> Text? {
  match action {
    :create(key, fields) => text_in(Record { key, fields }, slot)
    :set_field(_, field, value) if slot == :field(field) => value
    :rename(_, new_key) if slot == :key => new_key
    else => none
  }
}

// Returns what a slot of the operation's own record holds afterward, given what it held before.
internal spec fn written(operation: Operation, slot: Slot, before: Value?) -> Value? {
  match operation {
    :create(row) => value_in(row, slot)
    :set_field(field, value) => if slot == :field(field) { value } else { before }
    :rename(new_key) => if slot == :key { :text(new_key) } else { before }
    :delete => none
  }
}

// Returns what a slot of any record holds after a step, given what it held before.
internal spec fn value_after(step: Step, record: RecordId, slot: Slot, before: Value?) -> Value? {
  if step.record == record { written(step.operation, slot, before) } else { before }
}

// Returns what a slot holds after a list of steps, given what it held at the start.
internal spec fn outcome(steps: [Step], record: RecordId, slot: Slot, start: Value?) -> Value? {
  last = steps.last() else return start
  value_after(last, record, slot, outcome(steps[..steps.size - 1], record, slot, start))
}

// Returns what a slot holds once these steps have been made to the base.
internal spec fn value_at(base: Records, steps: [Step], record: RecordId, slot: Slot) -> Value? {
  outcome(steps, record, slot, base.value(record, slot))
}

internal spec fn key_at(base: Records, steps: [Step], record: RecordId) -> Text? {
  as_text(value_at(base, steps, record, :key))
}

// Returns what a caller sees of a value after these steps. For a link, that's its record's key.
internal spec fn reading_at(base: Records, steps: [Step], value: Value?) -> Text? {
  if value is some(:link(target)) { key_at(base, steps, target) } else { as_text(value) }
}

internal spec fn text_at(base: Records, steps: [Step], record: RecordId, slot: Slot) -> Text? {
  reading_at(base, steps, value_at(base, steps, record, slot))
}

// After these steps, every link has its record. Link fields hold only links, and other slots none.
internal spec fn links_hold(base: Records, steps: [Step]) -> Bool {
  every record: RecordId, slot: Slot {
    value = value_at(base, steps, record, slot)
    suits(base.link_fields, slot, value)
      and if value is some(:link(target)) { value_at(base, steps, target, :key) is not none }
  }
}

internal spec fn has_name(
  base: Records,
  steps: [Step],
  record: RecordId,
  name: StoredName,
) -> Bool {
  is_unique(base.unique_fields, name.slot)
    and value_at(base, steps, record, name.slot) == name.value
}

// No record has had this id yet.
internal spec fn is_new(base: Records, steps: [Step], record: RecordId) -> Bool {
  base.value(record, :key) is none and every step in steps { step.record != record }
}

internal spec fn has_record(base: Records, earlier: [Step], step: Step) -> Bool {
  if step.operation is :create(_) {
    is_new(base, earlier, step.record)
  } else {
    value_at(base, earlier, step.record, :key) is not none
  }
}

// A step can be made after the earlier ones: it finds its record, or creates a new one, leaves no
// link broken, and leaves its record with no name that another one has.
internal spec fn fits(base: Records, earlier: [Step], step: Step) -> Bool {
  opaque

  has_record(base, earlier, step)
    and links_hold(base, earlier + [step])
    and every other: RecordId, name: StoredName {
      if other != step.record and has_name(base, earlier, other, name) {
        not has_name(base, earlier + [step], step.record, name)
      }
    }
}

internal spec fn can_be_made(base: Records, steps: [Step]) -> Bool {
  last = steps.last() else return true
  earlier = steps[..steps.size - 1]
  can_be_made(base, earlier) and fits(base, earlier, last)
}

// None of the steps at these positions frees the name.
internal spec fn none_frees(steps: [Step], from: Int, to: Int, name: StoredName) -> Bool {
  every at in max(from, 0)..min(to, steps.size) { not steps[at].frees.has(name) }
}

// None of the steps at these positions takes the name.
internal spec fn none_takes(steps: [Step], from: Int, to: Int, name: StoredName) -> Bool {
  every at in max(from, 0)..min(to, steps.size) { not steps[at].takes.has(name) }
}

// Of the changes to a step's record, none comes before its creation or after its deletion.
internal spec fn is_within_life(earlier: [Step], step: Step) -> Bool {
  every other in earlier {
    if other.record == step.record {
      other.operation is not :delete and step.operation is not :create(_)
    }
  }
}

// The step's action has a value for each name that it takes, and says just that if it isn't a link.
internal spec fn gives_its_names(step: Step) -> Bool {
  every name in step.takes {
    text_given(step.change.action, name.slot) is some(given)
      and if name.value is :text(text) { given == text }
  }
}

// The action is what the step does, and names each record by the key that it has in that turn.
internal spec fn is_stated(base: Records, earlier: [Step], step: Step, action: Action) -> Bool {
  is_same_kind(action, step.operation)
    and (action is :create(_, _) or key_at(base, earlier, step.record) == action.key())
    and every slot: Slot {
      action.given(slot) == reading_at(base, earlier + [step], written(step.operation, slot, none))
    }
}

// The slot of the step's record linked to another record, and the step ends that.
internal spec fn takes_link_away(step: Step, target: RecordId, slot: Slot, before: Value?) -> Bool {
  target != step.record
    and before == Value.link(target)
    and written(step.operation, slot, before) != before
}

// A step's action, its `before` record, and the names and links that it moves are right for the
// point that the earlier steps have reached.
internal spec fn is_up_to_date(base: Records, earlier: [Step], step: Step) -> Bool {
  opaque

  is_stated(base, earlier, step, step.change.action)
    and (every slot: Slot {
      text_in(step.change.before, slot) == text_at(base, earlier, step.record, slot)
    })
    and (every target: RecordId {
      step.unlinks.has(target) == any slot: Slot {
        takes_link_away(step, target, slot, value_at(base, earlier, step.record, slot))
      }
    })
    and every name: StoredName {
      had = has_name(base, earlier, step.record, name)
      has = has_name(base, earlier + [step], step.record, name)
      step.takes.has(name) == (has and not had) and step.frees.has(name) == (had and not has)
    }
}

internal spec fn are_up_to_date(base: Records, steps: [Step]) -> Bool {
  last = steps.last() else return true
  earlier = steps[..steps.size - 1]
  are_up_to_date(base, earlier) and is_up_to_date(base, earlier, last)
}

internal spec fn leads_to(base: Records, steps: [Step], after: Records) -> Bool {
  after.unique_fields == base.unique_fields
    and after.link_fields == base.link_fields
    and every record: RecordId, slot: Slot {
      after.value(record, slot) == outcome(steps, record, slot, base.value(record, slot))
    }
}

// Both are renames, deletions, edits of one field, or creations with the same fields in order.
spec fn is_same_kind(action: Action, operation: Operation) -> Bool {
  match (action, operation) {
    (:set_field(_, field, _), :set_field(other_field, _)) => field == other_field
    (:create(_, fields), :create(row)) => fields.keys() == row.fields.keys()
    (:rename(_, _), :rename(_)) | (:delete(_), :delete) => true
    else => false
  }
}

internal spec fn is_same_change(a: Step, b: Step) -> Bool {
  a.change.id == b.change.id and a.record == b.record and identical(a.operation, b.operation)
}

internal spec fn are_same_changes(a: [Step], b: [Step]) -> Bool {
  a.size == b.size and every at in 0..a.size { is_same_change(a[at], b[at]) }
}

// A caller's list has each step's change, with its id and its mark. Other claims are about steps,
// which a caller never sees, so this is what carries them over.
internal spec fn are_shown(list: [Change], steps: [Step]) -> Bool {
  list.size == steps.size and every at, step in steps { identical(list[at], step.change) }
}

internal spec fn is_pending(steps: [Step], id: ChangeId) -> Bool {
  any step in steps { step.change.id == id }
}

// The ids rise from each step to the next, and are all below a limit.
internal spec fn are_numbered(steps: [Step], limit: Int) -> Bool {
  opaque

  (every step in steps { step.change.id < limit })
    and every later in 0..steps.size, earlier in 0..later {
      steps[earlier].change.id < steps[later].change.id
    }
}

internal spec fn only_marks_differ(a: [Step], b: [Step]) -> Bool {
  a.size == b.size and every at in 0..a.size {
    identical(a[at], Step { ..b[at], change: Change { ..b[at].change, mark: a[at].change.mark } })
  }
}

// Making the step to `before` gives `after`.
spec fn step_leads_to(step: Step, before: Records, after: Records) -> Bool {
  every record: RecordId, slot: Slot {
    after.value(record, slot) == value_after(step, record, slot, before.value(record, slot))
  }
}

// The step says what its record was in `before`, and what it has gained or lost in `after`.
internal spec fn describes(step: Step, before: Records, after: Records) -> Bool {
  action = step.change.action
  is_same_kind(action, step.operation)
    and (action is :create(_, _) or before.key(step.record) == action.key())
    and (every slot: Slot {
      action.given(slot) == after.reading(written(step.operation, slot, none))
    })
    and before.shows(step.record, step.change.before)
    and (every target: RecordId {
      step.unlinks.has(target) == any slot: Slot {
        takes_link_away(step, target, slot, before.value(step.record, slot))
      }
    })
    and every name: StoredName {
      had = before.has_name(step.record, name)
      has = after.has_name(step.record, name)
      step.takes.has(name) == (has and not had) and step.frees.has(name) == (had and not has)
    }
}

// The operation would give a record a name that another one has.
internal spec fn clashes(records: Records, record: RecordId, operation: Operation) -> Bool {
  any other: RecordId, name: StoredName {
    other != record
      and records.has_name(other, name)
      and written(operation, name.slot, records.value(record, name.slot)) == name.value
  }
}

// The operation writes links just in link fields.
internal spec fn is_suited(link_fields: [Text], operation: Operation) -> Bool {
  every slot: Slot { suits(link_fields, slot, written(operation, slot, none)) }
}

// The operation's own record is there, unless it creates it, and so is each one that it links to.
internal spec fn finds_all(records: Records, record: RecordId, operation: Operation) -> Bool {
  (operation is :create(_) or records.value(record, :key) is not none)
    and every slot: Slot { records.finds(record, written(operation, slot, none)) }
}

// The records rule out an operation, judged by the ids and the values that they store.
internal spec fn refuses_operation(
  records: Records,
  record: RecordId,
  operation: Operation,
) -> Bool {
  not finds_all(records, record, operation)
    or clashes(records, record, operation)
    or (operation is :delete and records.is_linked_to(record))
}

// The records rule out an action on a record that's there, judged by the keys and the text that a
// caller sees.
internal spec fn refuses_action(records: Records, record: RecordId, action: Action) -> Bool {
  names_no_record(records, action)
    or takes_a_name(records, record, action)
    or (action is :delete(_) and records.is_linked_to(record))
}

spec fn names_no_record(records: Records, action: Action) -> Bool {
  any field in records.link_fields {
    action.given(:field(field)) is some(key)
      and records.id_of(key) is none
      and not (action is :create(own_key, _) and own_key == key)
  }
}

spec fn takes_a_name(records: Records, record: RecordId, action: Action) -> Bool {
  any other: RecordId, slot: Slot {
    other != record
      and is_unique(records.unique_fields, slot)
      and action.given(slot) is not none
      and action.given(slot) == records.text(other, slot)
  }
}

// The operation does what the action says. Each link is to the record that has its key now, or to
// the new record if that's its key.
internal spec fn is_resolved(
  records: Records,
  record: RecordId,
  action: Action,
  operation: Operation,
) -> Bool {
  is_same_kind(action, operation) and every slot: Slot {
    value = written(operation, slot, none)
    if action is :create(key, _)
        and is_link(records.link_fields, slot)
        and action.given(slot) == key {
      value == Value.link(record)
    } else {
      records.stands_for(value, slot, action.given(slot))
    }
  }
}

// Looks up the links in an action on this record. Fails if one of them names no record.
internal fn resolve(records: Records, record: RecordId, action: Action) -> Operation
    fails NoRecord {
  claim fails == names_no_record(records, action)
  claim if fails NoRecord(refusal) { records.id_of(refusal.key) is none }
  claim if succeeds { is_resolved(records, record, action, result) }

  match action {
    :create(key, fields) => :create(records.resolve(record, key, fields))
    :set_field(_, field, some(text)) => :set_field(field, records.resolve_field(field, text))
    :set_field(_, field, none) => :set_field(field, none)
    :rename(_, new_key) => :rename(new_key)
    :delete(_) => :delete
  }
}

// The two operations do the same, except that the second puts this value in this slot.
internal spec fn is_replaced(
  before: Operation,
  after: Operation,
  slot: Slot,
  value: Value,
) -> Bool {
  is_alike = match (before, after) {
    (:create(row), :create(other)) => row.fields.keys() == other.fields.keys()
    (:set_field(field, _), :set_field(other, _)) => field == other
    (:rename(_), :rename(_)) => true
    else => false
  }

  is_alike and every other: Slot {
    written(after, other, none)
      == if other == slot { some(value) } else { written(before, other, none) }
  }
}

// Returns the operation with another value in one of the slots that it sets.
internal fn corrected(operation: Operation, slot: Slot, value: Value) -> Operation {
  proved require written(operation, slot, none) is not none
    and if slot == :key { value is :text(_) }

  claim never panics
  claim is_replaced(operation, result, slot, value)

  match (operation, slot, value) {
    (:create(row), :key, :text(key)) => :create(Row { ..row, key })
    (:create(row), :field(field), _) => {
      var fields = copy row.fields
      fields[field] = value
      :create(Row { key: row.key, fields })
    }
    (:set_field(field, _), _, _) => :set_field(field, value)
    (:rename(_), _, :text(new_key)) => :rename(new_key)
    else => panic("a deletion sets nothing, and a key is never a link")
  }
}

// Makes a change to a record, and states it in terms of what the record was just before. A refusal
// changes nothing.
internal fn make(
  edit records: Records,
  id: ChangeId,
  record: RecordId,
  take operation: Operation,
) -> Step fails NameTaken | StillLinked {
  proved require finds_all(records, record, operation) and is_suited(records.link_fields, operation)

  claim fails == refuses_operation(old records, record, operation)
  claim if fails { identical(records, old records) }
  claim if fails NameTaken(refusal) { records.is_in_use(refusal.name) }
  claim if fails StillLinked(refusal) {
    operation is :delete
      and records.is_linked_to(record)
      and records.key(record) == refusal.key
      and records.are_links_to(refusal.links, record)
  }

  claim records.unique_fields == (old records).unique_fields
  claim records.link_fields == (old records).link_fields
  claim if succeeds {
    result.change.id == id and result.change.mark == :unticked and result.record == record
  }

  claim if succeeds { identical(result.operation, operation) }
  claim if succeeds { step_leads_to(result, old records, records) }
  claim if succeeds { describes(result, old records, records) }

  before = records.record(record)
  after = effect(operation, records.row(record))
  prove every slot: Slot {
    value_in(after, slot) == written(operation, slot, records.value(record, slot))
  }

  prove every slot: Slot {
    suits(records.link_fields, slot, value_in(after, slot))
      and records.finds(record, value_in(after, slot))
  } by {
    is_readable(records, record, slot)
  }

  held = records.names(records.row(record))
  holds = records.names(after)
  unlinks = records.unlinked_by(record, after)
  if take after is some(row) { records.put(record, row) } else { records.remove(record) }
  prove every slot: Slot {
    written(operation, slot, none) is none
      or records.reading(written(operation, slot, none)) is not none
  } by {
    is_readable(records, record, slot)
  }

  Step {
    change: Change { id, action: stated(operation, before, records), before },
    record,
    operation,
    takes: holds.filter(name => not held.has(name)),
    frees: held.filter(name => not holds.has(name)),
    unlinks,
  }
}

// A step's record, or one that it links to, isn't there in its turn.
internal data Missing {}

// Makes a step again, to records that may have changed since, and keeps its id and its mark.
// Fails, and changes nothing, if it can no longer be made.
internal fn restate(edit records: Records, step: Step) -> Step
    fails Missing | NameTaken | StillLinked {
  proved require is_suited(records.link_fields, step.operation)

  claim fails == refuses_operation(old records, step.record, step.operation)
  claim if fails StillLinked(_) {
    step.operation is :delete and records.is_linked_to(step.record)
  }

  claim records.unique_fields == (old records).unique_fields
  claim records.link_fields == (old records).link_fields
  claim if succeeds {
    is_same_change(result, step)
      and result.change.mark == step.change.mark
      and describes(result, old records, records)
      and step_leads_to(step, old records, records)
  } else {
    identical(records, old records)
  }

  if step.operation is not :create(_) and not records.has(step.record) { fail Missing {} }
  if step.linked().any(target => target != step.record and not records.has(target)) {
    fail Missing {}
  }

  var restated = make(edit records, step.change.id, step.record, step.operation)
  restated.change.mark = step.change.mark
  restated
}

internal spec fn Step.creates(self, record: RecordId) -> Bool {
  @record == record and @operation is :create(_)
}

// Returns the records that a step sets links to.
internal fn Step.linked(self) -> List<RecordId> {
  claim every target: RecordId { result.has(target) == sets_link(self, target) }

  var targets = List<RecordId>()
  match @operation {
    :create(row) => {
      for field, value in row.fields {
        invariant every done: Text, target: RecordId {
          if not _rest.has(done) and row.fields.get(done) == Value.link(target) {
            targets.has(target)
          }
        }

        prove written(@operation, :field(field), none) == value
        if value is :link(target) { targets.push(target) }
      }
    }
    :set_field(field, some(:link(target))) => {
      prove written(@operation, :field(field), none) == Value.link(target)
      targets.push(target)
    }
    else => {}
  }

  targets
}

internal spec fn sets_link(step: Step, target: RecordId) -> Bool {
  any slot: Slot { written(step.operation, slot, none) == Value.link(target) }
}

// Some steps as they're stated against a base, and the records that they lead to.
internal data Replayed { steps: List<Step>, records: Records }

// Restates each step in turn, when they're known to fit.
internal fn replay(base: Records, steps: [Step]) -> Replayed {
  proved require can_be_made(base, steps)

  claim never panics
  claim are_same_changes(result.steps, steps) and leads_to(base, steps, result.records)
  claim every at, step in result.steps { step.change.mark == steps[at].change.mark }
  claim can_be_made(base, result.steps) and are_up_to_date(base, result.steps)

  var records = copy base, restated = List<Step>()
  for at, step in steps {
    invariant are_same_changes(restated, steps[..at]) and leads_to(base, steps[..at], records)
    invariant leads_to(base, restated, records) and are_up_to_date(base, restated)

    spec before = records
    proof each_one_fits(base, steps, at)
    proof refused_unless_it_fits(base, steps[..at], step, records)
    made = restate(edit records, step) catch _ {
      panic("a change can be made once its prerequisites have been")
    }

    proof stays_up_to_date(base, restated, made, before, records)
    restated.push(made)
  }

  proof can_be_made_again(base, restated, steps)
  Replayed { steps: restated, records }
}

// Returns the record that an operation leaves.
fn effect(operation: Operation, before: Row?) -> Row? {
  match operation {
    :create(row) => row
    :set_field(field, value) => {
      var row = try before
      if value is some(kept) { row.fields[field] = kept } else { row.fields.swap_remove(field) }
      row
    }
    :rename(new_key) => Row { ..try before, key: new_key }
    :delete => none
  }
}

// Returns an operation as an action. Its links are shown by the records that it leads to, since a
// creation may link to itself.
fn stated(operation: Operation, before: Record?, after: Records) -> Action {
  proved require operation is :create(_) or before is not none
  proved require every slot: Slot {
    written(operation, slot, none) is none
      or after.reading(written(operation, slot, none)) is not none
  }

  claim is_same_kind(result, operation) and (operation is :create(_) or before?.key == result.key())
  claim every slot: Slot {
    result.given(slot) == after.reading(written(operation, slot, none))
  }

  match (operation, before) {
    (:create(row), _) => {
      var fields = Fields()
      for field, value in row.fields {
        prove written(operation, :field(field), none) == value
        fields[field] = after.show(value)
      }

      :create(row.key, fields)
    }
    (:set_field(field, value), some(record)) => {
      prove written(operation, :field(field), none) == value
      :set_field(record.key, field, value.map(kept => after.show(kept)))
    }
    (:rename(new_key), some(record)) => :rename(record.key, new_key)
    (:delete, some(record)) => :delete(record.key)
    (_, none) => panic("only a creation has no record before it")
  }
}
