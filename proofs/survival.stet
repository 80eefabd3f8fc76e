// Why a discard loses just what it lists, and nothing that's independent of the chosen changes.

import ../changes { ChangeId, Step, are_up_to_date, can_be_made, fits, is_pending }
import ../needs
import ../promises/survival { all_rest_on, are_gone, chosen, kept, lists_change, lost }
import ../records { Records }

spec fn survives(base: Records, steps: [Step], ids: Set<ChangeId>, at: Int) -> Bool {
  step = steps.get(at) else return false
  not ids.has(step.change.id) and fits(base, kept(base, steps, ids, at), step)
}

spec fn dropped(base: Records, steps: [Step], ids: Set<ChangeId>, count: Int) -> [Step] {
  step = steps.get(count - 1) else return []
  earlier = dropped(base, steps, ids, count - 1)
  if survives(base, steps, ids, count - 1) { earlier } else { earlier + [step] }
}

// A step that needs none of those that were dropped still fits, just as it would in a selection.
proof fn only_dependents_go(base: Records, steps: [Step], ids: Set<ChangeId>, count: Int) {
  require 0 <= count <= steps.size
  require can_be_made(base, steps[..count]) and are_up_to_date(base, steps[..count])

  claim can_be_made(base, kept(base, steps, ids, count))
  claim needs.differs_by(
    base,
    steps[..count],
    kept(base, steps, ids, count),
    dropped(base, steps, ids, count),
  )
  claim every step in dropped(base, steps, ids, count) {
    any at in 0..count {
      identical(step, steps[at]) and needs.rests_on(steps, at, ids)
    }
  }

  claim every at in 0..count {
    survives(base, steps, ids, at) or needs.rests_on(steps, at, ids)
  }

  if count == 0 { return }
  spec last = count - 1
  spec step = steps[last]
  spec made = kept(base, steps, ids, last)
  spec left_out = dropped(base, steps, ids, last)
  only_dependents_go(base, steps, ids, last)
  if not needs.rests_on(steps, last, ids) {
    // Each dropped step rests on a chosen one, and so would any step that needed it.
    prove every other in left_out { not needs.directly_needs(step, other) }
    needs.prerequisites_are_enough(base, steps[..last], made, left_out, step)
  }

  if survives(base, steps, ids, last) {
    needs.making_one(base, steps[..last], made, left_out, step, step)
  } else {
    needs.leaving_one_out(base, steps[..last], made, left_out, step)
  }
}

proof fn where_each_id_goes(
  base: Records,
  steps: [Step],
  ids: Set<ChangeId>,
  count: Int,
  id: ChangeId,
) {
  require 0 <= count <= steps.size

  claim is_pending(kept(base, steps, ids, count), id)
    == any at in 0..count { steps[at].change.id == id and survives(base, steps, ids, at) }
  claim lists_change(lost(base, steps, ids, count), id) == any at in 0..count {
    steps[at].change.id == id and not ids.has(id) and not survives(base, steps, ids, at)
  }

  if count > 0 { where_each_id_goes(base, steps, ids, count - 1, id) }
}

pub proof fn does_no_harm(base: Records, steps: [Step], ids: Set<ChangeId>, limit: Int) {
  require can_be_made(base, steps) and are_up_to_date(base, steps)
  require changes.are_numbered(steps, limit)

  spec also_lost = lost(base, steps, ids, steps.size)
  claim all_rest_on(also_lost, steps, ids)
  claim are_gone(chosen(steps, ids), kept(base, steps, ids, steps.size))
  claim are_gone(also_lost, kept(base, steps, ids, steps.size))

  prove every at in 0..steps.size {
    survives(base, steps, ids, at) or needs.rests_on(steps, at, ids)
  } by {
    only_dependents_go(base, steps, ids, steps.size)
  }

  prove every at in 0..steps.size {
    if lists_change(also_lost, steps[at].change.id) { not survives(base, steps, ids, at) }
  } by {
    where_each_id_goes(base, steps, ids, steps.size, steps[at].change.id)
  }

  prove every id: ChangeId {
    if is_pending(kept(base, steps, ids, steps.size), id) {
      not ids.has(id) and not lists_change(also_lost, id)
    }
  } by {
    where_each_id_goes(base, steps, ids, steps.size, id)
  }
}

// The ids that are read back from a list of losses give that list again.
pub proof fn listed_again(base: Records, steps: [Step], ids: Set<ChangeId>, again: Set<ChangeId>) {
  require every id: ChangeId { again.has(id) == lists_change(chosen(steps, ids), id) }

  claim identical(chosen(steps, again), chosen(steps, ids))
  claim identical(lost(base, steps, again, steps.size), lost(base, steps, ids, steps.size))

  filter_same(steps, step => again.has(step.change.id), step => ids.has(step.change.id))
}
