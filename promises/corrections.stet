// The terms that claims use for what a correction does to a list of steps, and what's in its way.

part of corrections

// Returns the correction that a caller asks for. It's none if the change isn't pending or doesn't
// set that text, or if the draft rules the new one out.
internal spec fn asked_for(
  steps: [Step],
  draft: Records,
  id: ChangeId,
  slot: Slot,
  text: Text,
) -> Correction? {
  at = try steps.find_where(step => step.change.id == id)
  if changes.text_given(steps[at].change.action, slot) is none { return none }
  if draft.refuses_text(steps[at].record, slot, text) { return none }
  Correction { at, slot, value: try draft.value_for(slot, text) }
}

// The step does set that slot, and the new value is of the slot's kind.
spec fn is_apt(fix: Correction, base: Records, steps: [Step]) -> Bool {
  steps.get(fix.at) is some(step)
    and written(step.operation, fix.slot, none) is not none
    and suits(base.link_fields, fix.slot, fix.value)
}

spec fn name_of(fix: Correction) -> StoredName { StoredName { slot: fix.slot, value: fix.value } }

// After all the steps, a link's record is there, and no other record has the value as a name.
spec fn suits_the_draft(fix: Correction, base: Records, steps: [Step]) -> Bool {
  steps.get(fix.at) is some(step)
    and (if fix.value is :link(target) { value_at(base, steps, target, :key) is not none })
    and every other: RecordId {
      other == step.record or not has_name(base, steps, other, name_of(fix))
    }
}

// The value is a link, and its record is created after the corrected step.
spec fn is_created_later(fix: Correction, steps: [Step]) -> Bool {
  fix.value is :link(target)
    and any later in max(fix.at + 1, 0)..steps.size { steps[later].creates(target) }
}

// These are the same changes to the same records, in the same order, but for that one value.
internal spec fn is_corrected(fix: Correction, before: [Step], after: [Step]) -> Bool {
  after.size == before.size and every at in 0..before.size {
    after[at].change.id == before[at].change.id
      and after[at].record == before[at].record
      and if at == fix.at {
        is_replaced(before[at].operation, after[at].operation, fix.slot, fix.value)
      } else {
        identical(after[at].operation, before[at].operation)
      }
  }
}

// Once `count` steps have been made, this record holds the corrected value, since its step is one
// of them and none of the others has overwritten it.
internal spec fn is_held(fix: Correction, steps: [Step], count: Int, record: RecordId) -> Bool {
  0 <= fix.at < count <= steps.size
    and steps[fix.at].record == record
    and every later in fix.at + 1..count { not needs.writes(steps[later], record, fix.slot) }
}

// Once `count` steps have been made, the corrected value would be a link to a missing record, or a
// name that another record has.
spec fn is_in_the_way(fix: Correction, base: Records, steps: [Step], count: Int) -> Bool {
  step = steps.get(fix.at) else return false
  name = StoredName { slot: fix.slot, value: fix.value }
  is_held(fix, steps, count, step.record)
    and ((fix.value is :link(target) and value_at(base, steps[..count], target, :key) is none)
      or any other: RecordId {
        other != step.record and has_name(base, steps[..count], other, name)
      })
}

// Something is in the way of the corrected value, somewhere in the first `count` steps.
internal spec fn is_blocked(fix: Correction, base: Records, steps: [Step], count: Int) -> Bool {
  count > 0 and (is_blocked(fix, base, steps, count - 1) or is_in_the_way(fix, base, steps, count))
}

// The value is a link, and its record is created after the corrected step, by this change.
internal spec fn is_created_by(fix: Correction, steps: [Step], id: ChangeId) -> Bool {
  fix.value is :link(target) and any later in max(fix.at + 1, 0)..steps.size {
    steps[later].change.id == id and steps[later].creates(target)
  }
}

// The first thing in the way is that another record has the name after `first` steps. It keeps the
// name until the step at `end` takes it away.
spec fn is_shared_until(
  fix: Correction,
  base: Records,
  steps: [Step],
  first: Int,
  end: Int,
) -> Bool {
  name = StoredName { slot: fix.slot, value: fix.value }
  0 <= fix.at < first <= end < steps.size
    and not is_blocked(fix, base, steps, first - 1)
    and is_held(fix, steps, first, steps[fix.at].record)
    and steps[end].record != steps[fix.at].record
    and (every count in first..=end { has_name(base, steps[..count], steps[end].record, name) })
    and not has_name(base, steps[..end + 1], steps[end].record, name)
}

// The corrected value would be shared with another record, and this change ends the first clash.
internal spec fn is_taken_until(
  fix: Correction,
  base: Records,
  steps: [Step],
  id: ChangeId,
) -> Bool {
  any end in 0..steps.size, first in 0..=end {
    steps[end].change.id == id and is_shared_until(fix, base, steps, first, end)
  }
}

// The two sets of records differ in nothing but the corrected value, and only if it lasts.
internal spec fn is_only_difference(
  fix: Correction,
  steps: [Step],
  before: Records,
  after: Records,
) -> Bool {
  every record: RecordId, slot: Slot {
    after.value(record, slot)
      == if slot == fix.slot and is_held(fix, steps, steps.size, record) {
        some(fix.value)
      } else {
        before.value(record, slot)
      }
  }
}
