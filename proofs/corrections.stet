// Why a corrected list of steps can be made, unless something is in the way of its new value.

part of corrections

// The step does set that slot, and the new value is of the slot's kind.
spec fn is_apt(fix: Correction, base: Records, steps: [Step]) -> Bool {
  steps.get(fix.at) is some(step)
    and written(step.operation, fix.slot, none) is not none
    and suits(base.link_fields, fix.slot, fix.value)
}

proof fn one_value_differs(
  fix: Correction,
  base: Records,
  before: [Step],
  after: [Step],
  count: Int,
) {
  require is_corrected(fix, before, after)
    and is_apt(fix, base, before)
    and 0 <= count <= before.size

  claim every record: RecordId, slot: Slot {
    if slot == fix.slot and is_held(fix, before, count, record) {
      value_at(base, after[..count], record, slot) == fix.value
        and value_at(base, before[..count], record, slot) is not none
    } else {
      value_at(base, after[..count], record, slot) == value_at(base, before[..count], record, slot)
    }
  }

  if count > 0 { one_value_differs(fix, base, before, after, count - 1) }
}

proof fn sound_unless_in_the_way(
  fix: Correction,
  base: Records,
  before: [Step],
  after: [Step],
  count: Int,
) {
  require is_corrected(fix, before, after)
    and is_apt(fix, base, before)
    and 0 <= count <= before.size
  require can_be_made(base, before[..count])

  claim (links_hold(base, after[..count]) and has_no_clash(base, after[..count]))
    == not is_in_the_way(fix, base, before, count)

  one_value_differs(fix, base, before, after, count)
  changes.links_stay_whole(base, before[..count])
  changes.names_stay_unique(base, before[..count])
}

proof fn made_unless_blocked(
  fix: Correction,
  base: Records,
  before: [Step],
  after: [Step],
  count: Int,
) {
  require is_corrected(fix, before, after)
    and is_apt(fix, base, before)
    and 0 <= count <= before.size
  require can_be_made(base, before[..count])

  claim can_be_made(base, after[..count]) == not is_blocked(fix, base, before, count)

  if count == 0 { return }
  spec last = count - 1
  made_unless_blocked(fix, base, before, after, last)
  sound_unless_in_the_way(fix, base, before, after, count)
  if can_be_made(base, after[..last]) {
    prove changes.has_record(base, after[..last], after[last]) by {
      one_value_differs(fix, base, before, after, last)
    }

    changes.fits_if_sound(base, after[..last], after[last])
  }
}

// A link's new record is in the draft, so no step deletes it.
proof fn deletion_is_clear(fix: Correction, base: Records, before: [Step], after: [Step], at: Int) {
  require is_corrected(fix, before, after)
    and is_apt(fix, base, before)
    and can_be_made(base, before)
  require if fix.value is :link(target) { value_at(base, before, target, :key) is not none }
  require 0 <= at < before.size

  claim not changes.is_still_linked(base, after[..at], after[at])

  one_value_differs(fix, base, before, after, at)
  changes.each_one_fits(base, before, at)
  prove not changes.is_still_linked(base, before[..at], before[at])
  if fix.value is :link(target) { changes.stays_deleted(base, before, target) }
}

// All that `correct` needs to know before it replays the steps.
internal proof fn can_be_tried(fix: Correction, base: Records, before: [Step], after: [Step]) {
  require is_corrected(fix, before, after)
    and is_apt(fix, base, before)
    and can_be_made(base, before)
  require if fix.value is :link(target) { value_at(base, before, target, :key) is not none }

  claim changes.are_well_formed(base, after)
  claim can_be_made(base, after) == not is_blocked(fix, base, before, before.size)
  claim every at, step in after { not changes.is_still_linked(base, after[..at], step) }

  made_unless_blocked(fix, base, before, after, before.size)
  prove every at, step in after { not changes.is_still_linked(base, after[..at], step) } by {
    deletion_is_clear(fix, base, before, after, at)
  }

  prove every at, step in after { changes.is_well_formed(base, after[..at], step) } by {
    changes.each_one_fits(base, before, at)
  }
}

internal proof fn draft_follows(
  fix: Correction,
  base: Records,
  before: [Step],
  after: [Step],
  old_draft: Records,
  draft: Records,
) {
  require is_corrected(fix, before, after) and is_apt(fix, base, before)
  require changes.leads_to(base, before, old_draft) and changes.leads_to(base, after, draft)

  claim is_only_difference(fix, before, old_draft, draft)

  one_value_differs(fix, base, before, after, before.size)
}

spec fn name_of(fix: Correction) -> StoredName { StoredName { slot: fix.slot, value: fix.value } }

// While the record holds its new value and nothing is in the way, nobody else has it to free.
proof fn not_freed_while_clear(fix: Correction, base: Records, steps: [Step], count: Int) {
  require are_up_to_date(base, steps) and 0 <= fix.at < count <= steps.size
  require is_held(fix, steps, count, steps[fix.at].record)
  require not is_blocked(fix, base, steps, count - 1)

  claim changes.none_frees(steps, fix.at + 1, count, name_of(fix))

  spec last = count - 1
  if last == fix.at { return }
  not_freed_while_clear(fix, base, steps, last)
  changes.frees_what_is_lost(base, steps, last, name_of(fix))
}

// Another record has the name after `count` steps, and nothing is in the way before that.
spec fn is_first_shared(fix: Correction, base: Records, steps: [Step], count: Int) -> Bool {
  0 <= fix.at < count <= steps.size
    and not is_blocked(fix, base, steps, count - 1)
    and is_held(fix, steps, count, steps[fix.at].record)
    and any other: RecordId {
      other != steps[fix.at].record and has_name(base, steps[..count], other, name_of(fix))
    }
}

proof fn shared_until_freed(fix: Correction, base: Records, steps: [Step], first: Int, end: Int) {
  require can_be_made(base, steps) and are_up_to_date(base, steps)
  require is_first_shared(fix, base, steps, first) and fix.at < end < steps.size
  require steps[end].frees.has(name_of(fix))
  require changes.none_frees(steps, fix.at + 1, end, name_of(fix))

  claim is_taken_until(fix, base, steps, steps[end].change.id)

  not_freed_while_clear(fix, base, steps, first)

  // So the step that frees the name comes after the first clash.
  prove first <= end
  changes.kept_until_freed(base, steps, first, end, name_of(fix))
  changes.frees_what_is_lost(base, steps, end, name_of(fix))
  changes.names_stay_unique(base, steps[..end])

  // The other record still has the name then, and only one can, so that step is one of its own.
  prove every other: RecordId {
    if has_name(base, steps[..first], other, name_of(fix)) { other == steps[end].record }
  } by {
    prove has_name(base, steps[..end], other, name_of(fix))
  }
}

// If no link is broken, what's first in the way is a name that's shared.
proof fn only_a_name_blocks(fix: Correction, base: Records, steps: [Step], count: Int) {
  require can_be_made(base, steps) and 0 <= count <= steps.size
  require is_blocked(fix, base, steps, count) and has_its_target(fix, base, steps)

  claim any first in 0..=count { is_first_shared(fix, base, steps, first) }

  if is_blocked(fix, base, steps, count - 1) {
    only_a_name_blocks(fix, base, steps, count - 1)
  } else {
    changes.created_in_between(base, steps, count)
  }
}

// If the value is a link, its record is there at the end, and no later step creates it.
spec fn has_its_target(fix: Correction, base: Records, steps: [Step]) -> Bool {
  if fix.value is :link(target) {
    value_at(base, steps, target, :key) is not none
      and every later in max(fix.at + 1, 0)..steps.size { not steps[later].creates(target) }
  }
}

// If only a name is in the way, a later step frees it, and the first to do so ends the first clash.
internal proof fn first_to_free_ends_it(
  fix: Correction,
  base: Records,
  steps: [Step],
  draft: Records,
) {
  require can_be_made(base, steps) and are_up_to_date(base, steps) and 0 <= fix.at < steps.size
  require is_blocked(fix, base, steps, steps.size) and has_its_target(fix, base, steps)
  require changes.leads_to(base, steps, draft)
  require every other: RecordId {
    other == steps[fix.at].record or not draft.has_name(other, name_of(fix))
  }

  claim not changes.none_frees(steps, fix.at + 1, steps.size, name_of(fix))
  claim every end in fix.at + 1..steps.size {
    if steps[end].frees.has(name_of(fix))
        and changes.none_frees(steps, fix.at + 1, end, name_of(fix)) {
      is_taken_until(fix, base, steps, steps[end].change.id)
    }
  }

  only_a_name_blocks(fix, base, steps, steps.size)
  prove every first in 0..=steps.size {
    if is_first_shared(fix, base, steps, first) {
      not changes.none_frees(steps, fix.at + 1, steps.size, name_of(fix))
    }
  } by {
    changes.kept_until_freed(base, steps, first, steps.size, name_of(fix))
  }

  prove every first in 0..=steps.size, end in fix.at + 1..steps.size {
    if is_first_shared(fix, base, steps, first)
        and steps[end].frees.has(name_of(fix))
        and changes.none_frees(steps, fix.at + 1, end, name_of(fix)) {
      is_taken_until(fix, base, steps, steps[end].change.id)
    }
  } by {
    shared_until_freed(fix, base, steps, first, end)
  }
}
