// The terms that claims use for steps: what a list of them does to some records, when each can be
// made, and when it's stated rightly.

part of changes

// Returns the text that an action puts in a slot. It stays apart from `Action.given`, because an
// importer's `must not panic` can't rely on a `proved require` that calls ordinary code.
internal spec fn text_given(action: Action, slot: Slot) -> Text? {
  match action {
    :create(key, fields) => text_in(Record { key, fields }, slot)
    :set_field(_, field, value) if slot == :field(field) => value
    :rename(_, new_key) if slot == :key => new_key
    else => none
  }
}

// Returns what a slot of the operation's own record holds afterward, given what it held before.
internal spec fn written(operation: Operation, slot: Slot, before: Value?) -> Value? {
  match operation {
    :create(row) => value_in(row, slot)
    :set_field(field, value) => if slot == :field(field) { value } else { before }
    :rename(new_key) => if slot == :key { :text(new_key) } else { before }
    :delete => none
  }
}

// Returns what a slot of any record holds after a step, given what it held before.
internal spec fn value_after(step: Step, record: RecordId, slot: Slot, before: Value?) -> Value? {
  if step.record == record { written(step.operation, slot, before) } else { before }
}

// Returns what a slot holds after a list of steps, given what it held at the start.
internal spec fn outcome(steps: [Step], record: RecordId, slot: Slot, start: Value?) -> Value? {
  last = steps.last() else return start
  value_after(last, record, slot, outcome(steps[..steps.size - 1], record, slot, start))
}

// Returns what a slot holds once these steps have been made to the base.
internal spec fn value_at(base: Records, steps: [Step], record: RecordId, slot: Slot) -> Value? {
  outcome(steps, record, slot, base.value(record, slot))
}

internal spec fn key_at(base: Records, steps: [Step], record: RecordId) -> Text? {
  as_text(value_at(base, steps, record, :key))
}

// Returns what a caller sees of a value after these steps. For a link, that's its record's key.
internal spec fn reading_at(base: Records, steps: [Step], value: Value?) -> Text? {
  if value is some(:link(target)) { key_at(base, steps, target) } else { as_text(value) }
}

internal spec fn text_at(base: Records, steps: [Step], record: RecordId, slot: Slot) -> Text? {
  reading_at(base, steps, value_at(base, steps, record, slot))
}

// After these steps, every link has its record. Link fields hold only links, and other slots none.
internal spec fn links_hold(base: Records, steps: [Step]) -> Bool {
  every record: RecordId, slot: Slot {
    value = value_at(base, steps, record, slot)
    suits(base.link_fields, slot, value)
      and if value is some(:link(target)) { value_at(base, steps, target, :key) is not none }
  }
}

internal spec fn has_name(
  base: Records,
  steps: [Step],
  record: RecordId,
  name: StoredName,
) -> Bool {
  is_unique(base.unique_fields, name.slot)
    and value_at(base, steps, record, name.slot) == name.value
}

// No record has had this id yet.
internal spec fn is_new(base: Records, steps: [Step], record: RecordId) -> Bool {
  base.value(record, :key) is none and every step in steps { step.record != record }
}

internal spec fn has_record(base: Records, earlier: [Step], step: Step) -> Bool {
  if step.operation is :create(_) {
    is_new(base, earlier, step.record)
  } else {
    value_at(base, earlier, step.record, :key) is not none
  }
}

// A step can be made after the earlier ones: it finds its record, or creates a new one, leaves no
// link broken, and leaves its record with no name that another one has.
internal spec fn fits(base: Records, earlier: [Step], step: Step) -> Bool {
  opaque

  has_record(base, earlier, step)
    and links_hold(base, earlier + [step])
    and every other: RecordId, name: StoredName {
      if other != step.record and has_name(base, earlier, other, name) {
        not has_name(base, earlier + [step], step.record, name)
      }
    }
}

internal spec fn can_be_made(base: Records, steps: [Step]) -> Bool {
  last = steps.last() else return true
  earlier = steps[..steps.size - 1]
  can_be_made(base, earlier) and fits(base, earlier, last)
}

// Of the changes to a step's record, none comes before its creation or after its deletion.
internal spec fn is_within_life(earlier: [Step], step: Step) -> Bool {
  every other in earlier {
    if other.record == step.record {
      other.operation is not :delete and step.operation is not :create(_)
    }
  }
}

// The step's action has a value for each name that it takes, and says just that if it isn't a link.
internal spec fn gives_its_names(step: Step) -> Bool {
  every name in step.takes {
    text_given(step.change.action, name.slot) is some(given)
      and if name.value is :text(text) { given == text }
  }
}

// The action is what the step does, and names each record by the key that it has in that turn.
internal spec fn is_stated(base: Records, earlier: [Step], step: Step, action: Action) -> Bool {
  is_same_kind(action, step.operation)
    and (action is :create(_, _) or key_at(base, earlier, step.record) == action.key())
    and every slot: Slot {
      action.given(slot) == reading_at(base, earlier + [step], written(step.operation, slot, none))
    }
}

// The slot of the step's record linked to another record, and the step ends that.
internal spec fn takes_link_away(step: Step, target: RecordId, slot: Slot, before: Value?) -> Bool {
  target != step.record
    and before == Value.link(target)
    and written(step.operation, slot, before) != before
}

// A step's action, its `before` record, and the names and links that it moves are right for the
// point that the earlier steps have reached.
internal spec fn is_up_to_date(base: Records, earlier: [Step], step: Step) -> Bool {
  opaque

  is_stated(base, earlier, step, step.change.action)
    and (every slot: Slot {
      text_in(step.change.before, slot) == text_at(base, earlier, step.record, slot)
    })
    and (every target: RecordId {
      step.unlinks.has(target) == any slot: Slot {
        takes_link_away(step, target, slot, value_at(base, earlier, step.record, slot))
      }
    })
    and every name: StoredName {
      had = has_name(base, earlier, step.record, name)
      has = has_name(base, earlier + [step], step.record, name)
      step.takes.has(name) == (has and not had) and step.frees.has(name) == (had and not has)
    }
}

internal spec fn are_up_to_date(base: Records, steps: [Step]) -> Bool {
  last = steps.last() else return true
  earlier = steps[..steps.size - 1]
  are_up_to_date(base, earlier) and is_up_to_date(base, earlier, last)
}

internal spec fn leads_to(base: Records, steps: [Step], after: Records) -> Bool {
  after.unique_fields == base.unique_fields
    and after.link_fields == base.link_fields
    and every record: RecordId, slot: Slot {
      after.value(record, slot) == outcome(steps, record, slot, base.value(record, slot))
    }
}

// Both are renames, deletions, edits of one field, or creations with the same fields in order.
spec fn is_same_kind(action: Action, operation: Operation) -> Bool {
  match (action, operation) {
    (:set_field(_, field, _), :set_field(other_field, _)) => field == other_field
    (:create(_, fields), :create(row)) => fields.keys() == row.fields.keys()
    (:rename(_, _), :rename(_)) | (:delete(_), :delete) => true
    else => false
  }
}

internal spec fn is_same_change(a: Step, b: Step) -> Bool {
  a.change.id == b.change.id and a.record == b.record and identical(a.operation, b.operation)
}

internal spec fn are_same_changes(a: [Step], b: [Step]) -> Bool {
  a.size == b.size and every at in 0..a.size { is_same_change(a[at], b[at]) }
}

// A caller's list has each step's change, with its id and its mark. Other claims are about steps,
// which a caller never sees, so this is what carries them over.
internal spec fn are_shown(list: [Change], steps: [Step]) -> Bool {
  list.size == steps.size and every at, step in steps { identical(list[at], step.change) }
}

internal spec fn is_pending(steps: [Step], id: ChangeId) -> Bool {
  any step in steps { step.change.id == id }
}

// The ids rise from each step to the next, and are all below a limit.
internal spec fn are_numbered(steps: [Step], limit: Int) -> Bool {
  opaque

  (every step in steps { step.change.id < limit })
    and every later in 0..steps.size, earlier in 0..later {
      steps[earlier].change.id < steps[later].change.id
    }
}

internal spec fn only_marks_differ(a: [Step], b: [Step]) -> Bool {
  a.size == b.size and every at in 0..a.size {
    identical(a[at], Step { ..b[at], change: Change { ..b[at].change, mark: a[at].change.mark } })
  }
}

// Making the step to `before` gives `after`.
spec fn step_leads_to(step: Step, before: Records, after: Records) -> Bool {
  every record: RecordId, slot: Slot {
    after.value(record, slot) == value_after(step, record, slot, before.value(record, slot))
  }
}

// The step says what its record was in `before`, and what it has gained or lost in `after`.
internal spec fn describes(step: Step, before: Records, after: Records) -> Bool {
  action = step.change.action
  is_same_kind(action, step.operation)
    and (action is :create(_, _) or before.key(step.record) == action.key())
    and (every slot: Slot {
      action.given(slot) == after.reading(written(step.operation, slot, none))
    })
    and before.shows(step.record, step.change.before)
    and (every target: RecordId {
      step.unlinks.has(target) == any slot: Slot {
        takes_link_away(step, target, slot, before.value(step.record, slot))
      }
    })
    and every name: StoredName {
      had = before.has_name(step.record, name)
      has = after.has_name(step.record, name)
      step.takes.has(name) == (has and not had) and step.frees.has(name) == (had and not has)
    }
}

// The operation would give a record a name that another one has.
internal spec fn clashes(records: Records, record: RecordId, operation: Operation) -> Bool {
  any other: RecordId, name: StoredName {
    other != record
      and records.has_name(other, name)
      and written(operation, name.slot, records.value(record, name.slot)) == name.value
  }
}

// The operation writes links just in link fields.
internal spec fn is_suited(link_fields: [Text], operation: Operation) -> Bool {
  every slot: Slot { suits(link_fields, slot, written(operation, slot, none)) }
}

// The operation's own record is there, unless it creates it, and so is each one that it links to.
internal spec fn finds_all(records: Records, record: RecordId, operation: Operation) -> Bool {
  (operation is :create(_) or records.value(record, :key) is not none)
    and every slot: Slot { records.finds(record, written(operation, slot, none)) }
}

// The records rule out an operation, judged by the ids and the values that they store.
internal spec fn refuses_operation(
  records: Records,
  record: RecordId,
  operation: Operation,
) -> Bool {
  not finds_all(records, record, operation)
    or clashes(records, record, operation)
    or (operation is :delete and records.is_linked_to(record))
}

// The records rule out an action on a record that's there, judged by the keys and the text that a
// caller sees.
internal spec fn refuses_action(records: Records, record: RecordId, action: Action) -> Bool {
  names_no_record(records, action)
    or takes_a_name(records, record, action)
    or (action is :delete(_) and records.is_linked_to(record))
}

spec fn names_no_record(records: Records, action: Action) -> Bool {
  any field in records.link_fields {
    action.given(:field(field)) is some(key)
      and records.id_of(key) is none
      and not (action is :create(own_key, _) and own_key == key)
  }
}

spec fn takes_a_name(records: Records, record: RecordId, action: Action) -> Bool {
  any other: RecordId, slot: Slot {
    other != record
      and is_unique(records.unique_fields, slot)
      and action.given(slot) is not none
      and action.given(slot) == records.text(other, slot)
  }
}

// The operation does what the action says. Each link is to the record that has its key now, or to
// the new record if that's its key.
internal spec fn is_resolved(
  records: Records,
  record: RecordId,
  action: Action,
  operation: Operation,
) -> Bool {
  is_same_kind(action, operation) and every slot: Slot {
    value = written(operation, slot, none)
    if action is :create(key, _)
        and is_link(records.link_fields, slot)
        and action.given(slot) == key {
      value == Value.link(record)
    } else {
      records.stands_for(value, slot, action.given(slot))
    }
  }
}

// The two operations do the same, except that the second puts this value in this slot.
internal spec fn is_replaced(
  before: Operation,
  after: Operation,
  slot: Slot,
  value: Value,
) -> Bool {
  is_alike = match (before, after) {
    (:create(row), :create(other)) => row.fields.keys() == other.fields.keys()
    (:set_field(field, _), :set_field(other, _)) => field == other
    (:rename(_), :rename(_)) => true
    else => false
  }

  is_alike and every other: Slot {
    written(after, other, none)
      == if other == slot { some(value) } else { written(before, other, none) }
  }
}

internal spec fn Step.creates(self, record: RecordId) -> Bool {
  @record == record and @operation is :create(_)
}

internal spec fn sets_link(step: Step, target: RecordId) -> Bool {
  any slot: Slot { written(step.operation, slot, none) == Value.link(target) }
}
