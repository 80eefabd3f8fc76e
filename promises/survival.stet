// Which changes outlive a discard, and which are lost.

import ../changes { Change, ChangeId, Step, fits, is_pending }
import ../needs
import ../records { Records }

// Of the first `count` steps, those that aren't chosen and can still be made in their turn.
pub spec fn kept(base: Records, steps: [Step], ids: Set<ChangeId>, count: Int) -> [Step] {
  step = steps.get(count - 1) else return []
  earlier = kept(base, steps, ids, count - 1)
  if not ids.has(step.change.id) and fits(base, earlier, step) { earlier + [step] } else { earlier }
}

// Of the first `count` changes, those that aren't chosen but can no longer be made.
pub spec fn lost(base: Records, steps: [Step], ids: Set<ChangeId>, count: Int) -> [Change] {
  step = steps.get(count - 1) else return []
  earlier = lost(base, steps, ids, count - 1)
  is_lost = not ids.has(step.change.id) and not fits(base, kept(base, steps, ids, count - 1), step)
  if is_lost { earlier + [step.change] } else { earlier }
}

pub spec fn chosen(steps: [Step], ids: Set<ChangeId>) -> [Change] {
  steps.filter(step => ids.has(step.change.id)).map(step => step.change)
}

pub spec fn lists_change(list: [Change], id: ChangeId) -> Bool {
  any change in list { change.id == id }
}

// Each listed change needs one of these, directly or not.
pub spec fn all_rest_on(list: [Change], steps: [Step], ids: Set<ChangeId>) -> Bool {
  every at, step in steps {
    if lists_change(list, step.change.id) { needs.rests_on(steps, at, ids) }
  }
}

pub spec fn are_gone(list: [Change], steps: [Step]) -> Bool {
  every change in list { not is_pending(steps, change.id) }
}
