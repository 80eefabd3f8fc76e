// Why a corrected list of steps can be made, unless something is in the way of its new value.

part of corrections

// The step does set that slot, and the new value is of the slot's kind.
spec fn is_apt(fix: Correction, base: Records, steps: [Step]) -> Bool {
  steps.get(fix.at) is some(step)
    and written(step.operation, fix.slot, none) is not none
    and suits(base.link_fields, fix.slot, fix.value)
}

proof fn one_value_differs(
  fix: Correction,
  base: Records,
  before: [Step],
  after: [Step],
  count: Int,
) {
  require is_made(fix, before, after) and is_apt(fix, base, before) and 0 <= count <= before.size

  claim every record: RecordId, slot: Slot {
    if slot == fix.slot and is_held(fix, before, count, record) {
      value_at(base, after[..count], record, slot) == fix.value
        and value_at(base, before[..count], record, slot) is not none
    } else {
      value_at(base, after[..count], record, slot) == value_at(base, before[..count], record, slot)
    }
  }

  if count > 0 { one_value_differs(fix, base, before, after, count - 1) }
}

proof fn sound_unless_in_the_way(
  fix: Correction,
  base: Records,
  before: [Step],
  after: [Step],
  count: Int,
) {
  require is_made(fix, before, after) and is_apt(fix, base, before) and 0 <= count <= before.size
  require can_be_made(base, before[..count])

  claim (links_hold(base, after[..count]) and has_no_clash(base, after[..count]))
    == not is_in_the_way(fix, base, before, count)

  one_value_differs(fix, base, before, after, count)
  changes.links_stay_whole(base, before[..count])
  changes.names_stay_unique(base, before[..count])
}

proof fn made_unless_blocked(
  fix: Correction,
  base: Records,
  before: [Step],
  after: [Step],
  count: Int,
) {
  require is_made(fix, before, after) and is_apt(fix, base, before) and 0 <= count <= before.size
  require can_be_made(base, before[..count])

  claim can_be_made(base, after[..count]) == not is_blocked(fix, base, before, count)

  if count == 0 { return }
  spec last = count - 1
  made_unless_blocked(fix, base, before, after, last)
  sound_unless_in_the_way(fix, base, before, after, count)
  if can_be_made(base, after[..last]) {
    prove changes.has_record(base, after[..last], after[last]) by {
      one_value_differs(fix, base, before, after, last)
    }

    changes.fits_if_sound(base, after[..last], after[last])
  }
}

// A link's new record is in the draft, so no step deletes it.
proof fn deletion_is_clear(fix: Correction, base: Records, before: [Step], after: [Step], at: Int) {
  require is_made(fix, before, after) and is_apt(fix, base, before) and can_be_made(base, before)
  require if fix.value is :link(target) { value_at(base, before, target, :key) is not none }
  require 0 <= at < before.size

  claim not changes.is_still_linked(base, after[..at], after[at])

  one_value_differs(fix, base, before, after, at)
  changes.each_one_fits(base, before, at)
  prove not changes.is_still_linked(base, before[..at], before[at])
  if fix.value is :link(target) { changes.stays_deleted(base, before, target) }
}

// All that `correct` needs to know before it replays the steps.
internal proof fn can_be_tried(fix: Correction, base: Records, before: [Step], after: [Step]) {
  require is_made(fix, before, after) and is_apt(fix, base, before) and can_be_made(base, before)
  require if fix.value is :link(target) { value_at(base, before, target, :key) is not none }

  claim changes.are_well_formed(base, after)
  claim can_be_made(base, after) == not is_blocked(fix, base, before, before.size)
  claim every at, step in after { not changes.is_still_linked(base, after[..at], step) }

  made_unless_blocked(fix, base, before, after, before.size)
  prove every at, step in after { not changes.is_still_linked(base, after[..at], step) } by {
    deletion_is_clear(fix, base, before, after, at)
  }

  prove every at, step in after { changes.is_well_formed(base, after[..at], step) } by {
    changes.each_one_fits(base, before, at)
  }
}

internal proof fn draft_follows(
  fix: Correction,
  base: Records,
  before: [Step],
  after: [Step],
  old_draft: Records,
  draft: Records,
) {
  require is_made(fix, before, after) and is_apt(fix, base, before)
  require changes.leads_to(base, before, old_draft) and changes.leads_to(base, after, draft)

  claim is_only_difference(fix, before, old_draft, draft)

  one_value_differs(fix, base, before, after, before.size)
}
