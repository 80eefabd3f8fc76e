// Why a corrected list of steps can be made, unless something is in the way of its new value.

part of corrections

proof fn one_value_differs(
  fix: Correction,
  base: Records,
  before: [Step],
  after: [Step],
  count: Int,
) {
  require is_corrected(fix, before, after)
    and is_apt(fix, base, before)
    and 0 <= count <= before.size

  claim every record: RecordId, slot: Slot {
    if slot == fix.slot and is_held(fix, before, count, record) {
      value_at(base, after[..count], record, slot) == fix.value
        and value_at(base, before[..count], record, slot) is not none
    } else {
      value_at(base, after[..count], record, slot) == value_at(base, before[..count], record, slot)
    }
  }

  if count > 0 { one_value_differs(fix, base, before, after, count - 1) }
}

proof fn sound_unless_in_the_way(
  fix: Correction,
  base: Records,
  before: [Step],
  after: [Step],
  count: Int,
) {
  require is_corrected(fix, before, after)
    and is_apt(fix, base, before)
    and 0 <= count <= before.size
  require can_be_made(base, before[..count])

  claim (links_hold(base, after[..count]) and has_no_clash(base, after[..count]))
    == not is_in_the_way(fix, base, before, count)

  one_value_differs(fix, base, before, after, count)
  changes.links_stay_whole(base, before[..count])
  changes.names_stay_unique(base, before[..count])
}

proof fn made_unless_blocked(
  fix: Correction,
  base: Records,
  before: [Step],
  after: [Step],
  count: Int,
) {
  require is_corrected(fix, before, after)
    and is_apt(fix, base, before)
    and 0 <= count <= before.size
  require can_be_made(base, before[..count])

  claim can_be_made(base, after[..count]) == not is_blocked(fix, base, before, count)

  if count == 0 { return }
  spec last = count - 1
  made_unless_blocked(fix, base, before, after, last)
  sound_unless_in_the_way(fix, base, before, after, count)
  if can_be_made(base, after[..last]) {
    prove changes.has_record(base, after[..last], after[last]) by {
      one_value_differs(fix, base, before, after, last)
    }

    changes.fits_if_sound(base, after[..last], after[last])
  }
}

proof fn draft_follows(
  fix: Correction,
  base: Records,
  before: [Step],
  after: [Step],
  old_draft: Records,
  draft: Records,
) {
  require is_corrected(fix, before, after) and is_apt(fix, base, before)
  require changes.leads_to(base, before, old_draft) and changes.leads_to(base, after, draft)

  claim is_only_difference(fix, before, old_draft, draft)

  one_value_differs(fix, base, before, after, before.size)
}

// While the record holds its new value and nothing is in the way, nobody else has it to free.
proof fn not_freed_while_clear(fix: Correction, base: Records, steps: [Step], count: Int) {
  require are_up_to_date(base, steps) and 0 <= fix.at < count <= steps.size
  require is_held(fix, steps, count, steps[fix.at].record)
  require not is_blocked(fix, base, steps, count - 1)

  claim changes.none_frees(steps, fix.at + 1, count, name_of(fix))

  spec last = count - 1
  if last == fix.at { return }
  not_freed_while_clear(fix, base, steps, last)
  changes.frees_what_is_lost(base, steps, last, name_of(fix))
}

// Another record has the name after `count` steps, and nothing is in the way before that.
spec fn is_first_shared(fix: Correction, base: Records, steps: [Step], count: Int) -> Bool {
  0 <= fix.at < count <= steps.size
    and not is_blocked(fix, base, steps, count - 1)
    and is_held(fix, steps, count, steps[fix.at].record)
    and any other: RecordId {
      other != steps[fix.at].record and has_name(base, steps[..count], other, name_of(fix))
    }
}

proof fn shared_until_freed(fix: Correction, base: Records, steps: [Step], first: Int, end: Int) {
  require can_be_made(base, steps) and are_up_to_date(base, steps)
  require is_first_shared(fix, base, steps, first) and fix.at < end < steps.size
  require steps[end].frees.has(name_of(fix))
  require changes.none_frees(steps, fix.at + 1, end, name_of(fix))

  claim is_shared_until(fix, base, steps, first, end)
  claim is_taken_until(fix, base, steps, steps[end].change.id)

  not_freed_while_clear(fix, base, steps, first)

  // So the step that frees the name comes after the first clash.
  prove first <= end
  changes.kept_until_freed(base, steps, first, end, name_of(fix))
  changes.frees_what_is_lost(base, steps, end, name_of(fix))
  changes.names_stay_unique(base, steps[..end])

  // The other record still has the name then, and only one can, so that step is one of its own.
  prove every other: RecordId {
    if has_name(base, steps[..first], other, name_of(fix)) { other == steps[end].record }
  }
}

// If no link is broken, what's first in the way is a name that's shared.
proof fn only_a_name_blocks(fix: Correction, base: Records, steps: [Step], count: Int) {
  require can_be_made(base, steps) and 0 <= count <= steps.size
  require is_blocked(fix, base, steps, count)
  require suits_the_draft(fix, base, steps) and not is_created_later(fix, steps)

  claim any first in 0..=count { is_first_shared(fix, base, steps, first) }

  if is_blocked(fix, base, steps, count - 1) {
    only_a_name_blocks(fix, base, steps, count - 1)
  } else {
    changes.created_in_between(base, steps, count)
  }
}

// If only a name is in the way, a later step frees it, and the first to do so ends the first clash.
proof fn first_to_free_ends_it(fix: Correction, base: Records, steps: [Step]) {
  require can_be_made(base, steps) and are_up_to_date(base, steps)
  require is_blocked(fix, base, steps, steps.size)
  require suits_the_draft(fix, base, steps) and not is_created_later(fix, steps)

  claim not changes.none_frees(steps, fix.at + 1, steps.size, name_of(fix))
  claim every end in fix.at + 1..steps.size {
    if steps[end].frees.has(name_of(fix))
        and changes.none_frees(steps, fix.at + 1, end, name_of(fix)) {
      is_taken_until(fix, base, steps, steps[end].change.id)
    }
  }

  only_a_name_blocks(fix, base, steps, steps.size)
  prove every first in 0..=steps.size {
    if is_first_shared(fix, base, steps, first) {
      not changes.none_frees(steps, fix.at + 1, steps.size, name_of(fix))
    }
  } by {
    changes.kept_until_freed(base, steps, first, steps.size, name_of(fix))
  }

  prove every first in 0..=steps.size, end in fix.at + 1..steps.size {
    if is_first_shared(fix, base, steps, first)
        and steps[end].frees.has(name_of(fix))
        and changes.none_frees(steps, fix.at + 1, end, name_of(fix)) {
      is_taken_until(fix, base, steps, steps[end].change.id)
    }
  } by {
    shared_until_freed(fix, base, steps, first, end)
  }
}

proof fn stays_blocked(fix: Correction, base: Records, steps: [Step], count: Int, to: Int) {
  require is_in_the_way(fix, base, steps, count) and count <= to

  claim is_blocked(fix, base, steps, to)

  if count < to { stays_blocked(fix, base, steps, count, to - 1) }
}

// A record that's created later is missing just after the corrected step.
proof fn blocked_if_created_later(fix: Correction, base: Records, steps: [Step]) {
  require can_be_made(base, steps) and 0 <= fix.at < steps.size

  claim if is_created_later(fix, steps) { is_blocked(fix, base, steps, steps.size) }

  if fix.value is :link(target) and is_created_later(fix, steps) {
    prove every later in fix.at + 1..steps.size {
      if steps[later].creates(target) { changes.is_new(base, steps[..fix.at + 1], target) }
    } by {
      changes.each_one_fits(base, steps, later)
    }

    changes.others_stay_absent(base, steps[..fix.at + 1])
    stays_blocked(fix, base, steps, fix.at + 1, steps.size)
  }
}

// After the corrected step, the one at `end` is the first to free the name. The one at `start` took
// it, unless that's the very next step and the name was in use already.
spec fn is_first_holding(fix: Correction, steps: [Step], start: Int, end: Int) -> Bool {
  0 <= fix.at < start <= end < steps.size
    and steps[end].frees.has(name_of(fix))
    and changes.none_frees(steps, fix.at + 1, end, name_of(fix))
    and changes.none_takes(steps, start + 1, end, name_of(fix))
    and (start == fix.at + 1 or (start < end and steps[start].takes.has(name_of(fix))))
}

// Another record that gets the name while the corrected value is still held is in its way.
proof fn blocked_while_held(fix: Correction, base: Records, steps: [Step], start: Int, end: Int) {
  require can_be_made(base, steps) and are_up_to_date(base, steps)
  require is_first_holding(fix, steps, start, end)
  require steps[end].record != steps[fix.at].record
    and is_held(fix, steps, start, steps[fix.at].record)

  claim is_blocked(fix, base, steps, steps.size)

  spec name = name_of(fix)
  changes.frees_what_is_lost(base, steps, end, name)
  if start < end and steps[start].takes.has(name) {
    changes.held_since_taken(base, steps, start + 1, end, name)
    changes.takes_what_is_gained(base, steps, start, name)
    changes.names_stay_unique(base, steps[..start + 1])

    // Only one record can have the name, so the one that takes it is the one that frees it.
    prove steps[start].record == steps[end].record
    stays_blocked(fix, base, steps, start + 1, steps.size)
  } else {
    changes.held_since_taken(base, steps, start, end, name)
    stays_blocked(fix, base, steps, start, steps.size)
  }
}

// The first clash comes after the other record has taken the name.
proof fn taken_before_shared(
  fix: Correction,
  base: Records,
  steps: [Step],
  first: Int,
  start: Int,
  end: Int,
) {
  require can_be_made(base, steps) and are_up_to_date(base, steps)
  require is_first_holding(fix, steps, start, end) and is_first_shared(fix, base, steps, first)

  claim steps[end].record != steps[fix.at].record
    and is_held(fix, steps, start, steps[fix.at].record)

  shared_until_freed(fix, base, steps, first, end)
  if first < start {
    spec name = name_of(fix)
    changes.takes_what_is_gained(base, steps, start, name)
    changes.names_stay_unique(base, steps[..start + 1])

    // The other record would then take a name that it has already, which no step does.
    prove steps[start].record == steps[end].record
  }
}

// The first record to free the name settles whether anything is in the way.
proof fn blocked_unless_overwritten(
  fix: Correction,
  base: Records,
  steps: [Step],
  start: Int,
  end: Int,
) {
  require can_be_made(base, steps) and are_up_to_date(base, steps)
  require suits_the_draft(fix, base, steps) and not is_created_later(fix, steps)
  require is_first_holding(fix, steps, start, end)

  spec record = steps[fix.at].record
  claim is_blocked(fix, base, steps, steps.size)
    == (steps[end].record != record and is_held(fix, steps, start, record))

  if steps[end].record != record and is_held(fix, steps, start, record) {
    blocked_while_held(fix, base, steps, start, end)
  } else if is_blocked(fix, base, steps, steps.size) {
    only_a_name_blocks(fix, base, steps, steps.size)
    prove every first in 0..=steps.size { not is_first_shared(fix, base, steps, first) } by {
      taken_before_shared(fix, base, steps, first, start, end)
    }
  }
}
