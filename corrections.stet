// Replaces one value in a pending change, and finds what would be in the way of that.

part proofs/corrections

must only panic explicitly

import ./changes {
  ChangeId, Step, are_up_to_date, can_be_made, fits, has_name, has_no_clash, is_replaced,
  links_hold, value_at, written,
}
import ./needs
import ./records { StoredName, RecordId, Records, Slot, Value, suits }

// The step at position `at` now puts `value` in `slot`.
internal data Correction { at: Int, slot: Slot, value: Value }

// If the value is a link to a record that a later change creates, returns that change.
internal fn Correction.created_later_by(self, base: Records, steps: [Step]) -> ChangeId? {
  proved require can_be_made(base, steps) and is_apt(self, base, steps)

  claim never panics
  claim if result is some(id) {
    is_created_by(self, steps, id) and is_blocked(self, base, steps, steps.size)
  } else {
    not is_created_later(self, steps)
  }

  :link(target) = @value else return none
  proof blocked_if_created_later(self, base, steps)
  later = steps[@at + 1..]
  later.first_where(step => step.record == target and step.operation is :create(_))?.change.id
}

// If another record would share the value as a name on the way to the draft, returns the change
// that takes it from the first such record.
internal fn Correction.taken_until(self, base: Records, steps: [Step]) -> ChangeId? {
  // An importer's `must not panic` can't rely on a `proved require` that calls ordinary code, as
  // this does. So it's a condition of the claims.
  spec is_current = are_up_to_date(base, steps)

  proved require can_be_made(base, steps)
  proved require suits_the_draft(self, base, steps) and not is_created_later(self, steps)

  claim never panics
  claim if is_current {
    (result is not none) == is_blocked(self, base, steps, steps.size)
  }

  claim if is_current and result is some(id) { is_taken_until(self, base, steps, id) }

  record = steps[@at].record
  name = StoredName { slot: @slot, value: @value }
  later = steps[@at + 1..]

  // No other record has the name in the draft, so any that has it on the way frees it. Only the
  // first to do so matters, since the corrected value is never held again once it's overwritten.
  proof if is_current and is_blocked(self, base, steps, steps.size) {
    first_to_free_ends_it(self, base, steps)
  }

  end = try later.find_where(step => step.frees.has(name))
  start = later[..end].find_last_where(step => step.takes.has(name)) else 0
  proof if is_current {
    blocked_unless_overwritten(self, base, steps, @at + 1 + start, @at + 1 + end)
  }

  // That record has the name from `start` until `end`.
  is_overwritten_first = later[..start].any(step => needs.overwrites(step, record, @slot))
  if later[end].record == record or is_overwritten_first { none } else { later[end].change.id }
}

// Replaces the value, once nothing is in its way, and restates the steps and the draft.
internal fn Correction.make(self, base: Records, edit steps: List<Step>, edit draft: Records) {
  proved require can_be_made(base, steps) and changes.leads_to(base, steps, draft)
  proved require is_apt(self, base, steps) and not is_blocked(self, base, steps, steps.size)

  claim never panics
  claim is_corrected(self, old steps, steps)
    and is_only_difference(self, old steps, old draft, draft)
  claim every at, step in old steps {
    (steps[at].change.mark == :ticked) == (step.change.mark == :ticked)
  }

  claim changes.leads_to(base, steps, draft)
  claim can_be_made(base, steps) and are_up_to_date(base, steps)
  claim needs.is_closed(steps) and needs.is_minimal(steps)

  steps[@at].operation = changes.corrected(steps[@at].operation, @slot, @value)
  proof made_unless_blocked(self, base, old steps, steps, steps.size)
  replayed = changes.replay(base, steps)
  proof draft_follows(self, base, old steps, steps, draft, replayed.records)
  proof changes.same_outcome(replayed.steps, steps)
  spec restated = replayed.steps
  draft = replayed.records
  steps = replayed.steps
  needs.mark_needed(edit steps)
  proof changes.marks_dont_matter(base, steps, restated)
}

// Returns the correction that a caller asks for. It's none if the change isn't pending or doesn't
// set that text, or if the draft rules the new one out.
internal spec fn asked_for(
  steps: [Step],
  draft: Records,
  id: ChangeId,
  slot: Slot,
  text: Text,
) -> Correction? {
  at = try steps.find_where(step => step.change.id == id)
  if changes.text_given(steps[at].change.action, slot) is none { return none }
  if draft.refuses_text(steps[at].record, slot, text) { return none }
  Correction { at, slot, value: try draft.value_for(slot, text) }
}

// The step does set that slot, and the new value is of the slot's kind.
spec fn is_apt(fix: Correction, base: Records, steps: [Step]) -> Bool {
  steps.get(fix.at) is some(step)
    and written(step.operation, fix.slot, none) is not none
    and suits(base.link_fields, fix.slot, fix.value)
}

spec fn name_of(fix: Correction) -> StoredName { StoredName { slot: fix.slot, value: fix.value } }

// After all the steps, a link's record is there, and no other record has the value as a name.
spec fn suits_the_draft(fix: Correction, base: Records, steps: [Step]) -> Bool {
  steps.get(fix.at) is some(step)
    and (if fix.value is :link(target) { value_at(base, steps, target, :key) is not none })
    and every other: RecordId {
      other == step.record or not has_name(base, steps, other, name_of(fix))
    }
}

// The value is a link, and its record is created after the corrected step.
spec fn is_created_later(fix: Correction, steps: [Step]) -> Bool {
  fix.value is :link(target)
    and any later in max(fix.at + 1, 0)..steps.size { steps[later].creates(target) }
}

// These are the same changes to the same records, in the same order, but for that one value.
internal spec fn is_corrected(fix: Correction, before: [Step], after: [Step]) -> Bool {
  after.size == before.size and every at in 0..before.size {
    after[at].change.id == before[at].change.id
      and after[at].record == before[at].record
      and if at == fix.at {
        is_replaced(before[at].operation, after[at].operation, fix.slot, fix.value)
      } else {
        identical(after[at].operation, before[at].operation)
      }
  }
}

// Once `count` steps have been made, this record holds the corrected value, since its step is one
// of them and none of the others has overwritten it.
internal spec fn is_held(fix: Correction, steps: [Step], count: Int, record: RecordId) -> Bool {
  0 <= fix.at < count <= steps.size
    and steps[fix.at].record == record
    and every later in fix.at + 1..count { not needs.writes(steps[later], record, fix.slot) }
}

// Once `count` steps have been made, the corrected value would be a link to a missing record, or a
// name that another record has.
spec fn is_in_the_way(fix: Correction, base: Records, steps: [Step], count: Int) -> Bool {
  step = steps.get(fix.at) else return false
  name = StoredName { slot: fix.slot, value: fix.value }
  is_held(fix, steps, count, step.record)
    and ((fix.value is :link(target) and value_at(base, steps[..count], target, :key) is none)
      or any other: RecordId {
        other != step.record and has_name(base, steps[..count], other, name)
      })
}

// Something is in the way of the corrected value, somewhere in the first `count` steps.
internal spec fn is_blocked(fix: Correction, base: Records, steps: [Step], count: Int) -> Bool {
  count > 0 and (is_blocked(fix, base, steps, count - 1) or is_in_the_way(fix, base, steps, count))
}

// The value is a link, and its record is created after the corrected step, by this change.
internal spec fn is_created_by(fix: Correction, steps: [Step], id: ChangeId) -> Bool {
  fix.value is :link(target) and any later in max(fix.at + 1, 0)..steps.size {
    steps[later].change.id == id and steps[later].creates(target)
  }
}

// The first thing in the way is that another record has the name after `first` steps. It keeps the
// name until the step at `end` takes it away.
spec fn is_shared_until(
  fix: Correction,
  base: Records,
  steps: [Step],
  first: Int,
  end: Int,
) -> Bool {
  name = StoredName { slot: fix.slot, value: fix.value }
  0 <= fix.at < first <= end < steps.size
    and not is_blocked(fix, base, steps, first - 1)
    and is_held(fix, steps, first, steps[fix.at].record)
    and steps[end].record != steps[fix.at].record
    and (every count in first..=end { has_name(base, steps[..count], steps[end].record, name) })
    and not has_name(base, steps[..end + 1], steps[end].record, name)
}

// The corrected value would be shared with another record, and this change ends the first clash.
internal spec fn is_taken_until(
  fix: Correction,
  base: Records,
  steps: [Step],
  id: ChangeId,
) -> Bool {
  any end in 0..steps.size, first in 0..=end {
    steps[end].change.id == id and is_shared_until(fix, base, steps, first, end)
  }
}

// The two sets of records differ in nothing but the corrected value, and only if it lasts.
internal spec fn is_only_difference(
  fix: Correction,
  steps: [Step],
  before: Records,
  after: Records,
) -> Bool {
  every record: RecordId, slot: Slot {
    after.value(record, slot)
      == if slot == fix.slot and is_held(fix, steps, steps.size, record) {
        some(fix.value)
      } else {
        before.value(record, slot)
      }
  }
}
