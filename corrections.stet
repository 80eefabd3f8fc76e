// Replaces one value in a pending change, and finds what would be in the way of that.

part promises/corrections, proofs/corrections

must only panic explicitly

import ./changes {
  ChangeId, Step, are_up_to_date, can_be_made, fits, has_name, has_no_clash, is_replaced,
  links_hold, value_at, written,
}
import ./needs
import ./records { RecordId, Records, Slot, StoredName, Value, suits }

// The step at position `at` now puts `value` in `slot`.
internal data Correction { at: Int, slot: Slot, value: Value }

// If the value is a link to a record that a later change creates, returns that change.
internal fn Correction.created_later_by(self, base: Records, steps: [Step]) -> ChangeId? {
  proved require can_be_made(base, steps) and is_apt(self, base, steps)

  claim never panics
  claim if result is some(id) {
    is_created_by(self, steps, id) and is_blocked(self, base, steps, steps.size)
  } else {
    not is_created_later(self, steps)
  }

  :link(target) = @value else return none
  proof blocked_if_created_later(self, base, steps)
  later = steps[@at + 1..]
  later.first_where(step => step.record == target and step.operation is :create(_))?.change.id
}

// If another record would share the value as a name on the way to the draft, returns the change
// that takes it from the first such record.
internal fn Correction.taken_until(self, base: Records, steps: [Step]) -> ChangeId? {
  // An importer's `must not panic` can't rely on a `proved require` that calls ordinary code, as
  // this does. So it's a condition of the claims.
  spec is_current = are_up_to_date(base, steps)

  proved require can_be_made(base, steps)
  proved require suits_the_draft(self, base, steps) and not is_created_later(self, steps)

  claim never panics
  claim if is_current {
    (result is not none) == is_blocked(self, base, steps, steps.size)
  }

  claim if is_current and result is some(id) { is_taken_until(self, base, steps, id) }

  record = steps[@at].record
  name = StoredName { slot: @slot, value: @value }
  later = steps[@at + 1..]

  // No other record has the name in the draft, so any that has it on the way frees it. Only the
  // first to do so matters, since the corrected value is never held again once it's overwritten.
  proof if is_current and is_blocked(self, base, steps, steps.size) {
    first_to_free_ends_it(self, base, steps)
  }

  end = try later.find_where(step => step.frees.has(name))
  start = later[..end].find_last_where(step => step.takes.has(name)) else 0
  proof if is_current {
    blocked_unless_overwritten(self, base, steps, @at + 1 + start, @at + 1 + end)
  }

  // That record has the name from `start` until `end`.
  is_overwritten_first = later[..start].any(step => needs.overwrites(step, record, @slot))
  if later[end].record == record or is_overwritten_first { none } else { later[end].change.id }
}

// Replaces the value, once nothing is in its way, and restates the steps and the draft.
internal fn Correction.make(self, base: Records, edit steps: List<Step>, edit draft: Records) {
  proved require can_be_made(base, steps) and changes.leads_to(base, steps, draft)
  proved require is_apt(self, base, steps) and not is_blocked(self, base, steps, steps.size)

  claim never panics
  claim is_corrected(self, old steps, steps)
    and is_only_difference(self, old steps, old draft, draft)
  claim every at, step in old steps {
    (steps[at].change.mark == :ticked) == (step.change.mark == :ticked)
  }

  claim changes.leads_to(base, steps, draft)
  claim can_be_made(base, steps) and are_up_to_date(base, steps)
  claim needs.is_closed(steps) and needs.is_minimal(steps)

  steps[@at].operation = changes.corrected(steps[@at].operation, @slot, @value)
  proof made_unless_blocked(self, base, old steps, steps, steps.size)
  replayed = changes.replay(base, steps)
  proof draft_follows(self, base, old steps, steps, draft, replayed.records)
  spec restated = replayed.steps
  draft = replayed.records
  steps = replayed.steps
  needs.mark_needed(edit steps)
  proof changes.marks_dont_matter(base, steps, restated)
}
