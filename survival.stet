// Which changes outlive a discard, and which are lost. Only claims use this.

import ./changes { Change, ChangeId, Step, fits }
import ./records { Records }

// Of the first `count` steps, those that aren't chosen and can be made after the others that are
// kept.
internal spec fn kept(base: Records, steps: [Step], ids: Set<ChangeId>, count: Int) -> [Step] {
  step = steps.get(count - 1) else return []
  earlier = kept(base, steps, ids, count - 1)
  if not ids.has(step.change.id) and fits(base, earlier, step) { earlier + [step] } else { earlier }
}

// Of the first `count` changes, those that aren't chosen but can no longer be made.
internal spec fn lost(base: Records, steps: [Step], ids: Set<ChangeId>, count: Int) -> [Change] {
  step = steps.get(count - 1) else return []
  earlier = lost(base, steps, ids, count - 1)
  is_lost = not ids.has(step.change.id) and not fits(base, kept(base, steps, ids, count - 1), step)
  if is_lost { earlier + [step.change] } else { earlier }
}

internal spec fn chosen(steps: [Step], ids: Set<ChangeId>) -> [Change] {
  steps.filter(step => ids.has(step.change.id)).map(step => step.change)
}
