// Why the prerequisites are enough.
//
// Suppose that some steps are made and the others are left out. Whatever then differs from making
// them all can be blamed on a step that was left out. A step that needs none of those meets no
// difference that matters to it, so it still fits.

part of needs

// The selected steps can go ahead of the others, since any two that write one slot keep their
// order.
proof fn selected_can_go_first(steps: [Step], record: RecordId, slot: Slot, start: Value?) {
  require is_closed(steps)

  claim outcome(remainder(steps), record, slot, outcome(selection(steps), record, slot, start))
    == outcome(steps, record, slot, start)

  last = steps.last() else return
  selected_can_go_first(steps[..steps.size - 1], record, slot, start)
  if last.change.is_selected() and writes(last, record, slot) {
    prove every step in remainder(steps) { not writes(step, record, slot) }
    left_alone(remainder(steps), record, slot, outcome(selection(steps), record, slot, start))
  }
}

// Making the selection and then the remainder gives the same records as making all the steps.
internal proof fn parts_make_the_whole(
  base: Records,
  steps: [Step],
  applied: Records,
  in_parts: Records,
  whole: Records,
) {
  require is_closed(steps) and changes.leads_to(base, steps, whole)
  require changes.leads_to(base, selection(steps), applied)
  require changes.leads_to(applied, remainder(steps), in_parts)

  claim every record: RecordId, slot: Slot {
    in_parts.value(record, slot) == whole.value(record, slot)
  } by {
    selected_can_go_first(steps, record, slot, base.value(record, slot))
  }
}

proof fn left_alone(steps: [Step], record: RecordId, slot: Slot, start: Value?) {
  require every step in steps { not writes(step, record, slot) }

  claim outcome(steps, record, slot, start) == start
}

spec fn creates_or_deletes(step: Step, record: RecordId) -> Bool {
  step.record == record and only_slot(step) is none
}

// How the records can differ if, of all the `steps`, only those in `made` are made.
internal spec fn differs_by(base: Records, steps: [Step], made: [Step], left_out: [Step]) -> Bool {
  opaque

  // A value only differs if a step that writes it was left out.
  values = every record: RecordId, slot: Slot {
    value_at(base, made, record, slot) == value_at(base, steps, record, slot)
      or any step in left_out { writes(step, record, slot) }
  }

  // A name is only still in use if a step that frees it was left out.
  names = every record: RecordId, name: StoredName {
    if has_name(base, made, record, name) and not has_name(base, steps, record, name) {
      any step in left_out { step.frees.has(name) }
    }
  }

  // A record is only missing if a step that creates it was left out.
  existence = every record: RecordId {
    if value_at(base, made, record, :key) is none
        and value_at(base, steps, record, :key) is not none {
      any step in left_out { step.record == record and step.operation is :create(_) }
    }
  }

  // A link to another record is only still there if a step that takes it away was left out.
  links = every record: RecordId, slot: Slot, target: RecordId {
    if record != target
        and value_at(base, made, record, slot) == Value.link(target)
        and value_at(base, steps, record, slot) != Value.link(target) {
      any step in left_out { step.unlinks.has(target) }
    }
  }

  values and names and existence and links and every record: RecordId {
    if is_new(base, steps, record) { is_new(base, made, record) }
  }
}

internal proof fn making_one(
  base: Records,
  steps: [Step],
  made: [Step],
  left_out: [Step],
  step: Step,
  restated: Step,
) {
  require differs_by(base, steps, made, left_out) and changes.is_same_change(restated, step)

  claim differs_by(base, steps + [step], made + [restated], left_out)
}

internal proof fn leaving_one_out(
  base: Records,
  steps: [Step],
  made: [Step],
  left_out: [Step],
  step: Step,
) {
  require differs_by(base, steps, made, left_out)
  require fits(base, steps, step) and is_up_to_date(base, steps, step)

  claim differs_by(base, steps + [step], made, left_out + [step])

  prove every record: RecordId, slot: Slot {
    writes(step, record, slot)
      or value_at(base, steps + [step], record, slot) == value_at(base, steps, record, slot)
  }
}

proof fn breaks_no_link(base: Records, steps: [Step], made: [Step], left_out: [Step], step: Step) {
  require differs_by(base, steps, made, left_out) and can_be_made(base, made)
  require fits(base, steps, step)
  require every other in left_out { not directly_needs(step, other) }

  claim changes.links_hold(base, made + [step])

  changes.links_stay_whole(base, made)
  prove changes.links_hold(base, steps + [step])
  prove every record: RecordId, slot: Slot {
    value = value_at(base, made + [step], record, slot)
    suits(base.link_fields, slot, value)
      and if value is some(:link(target)) {
        value_at(base, made + [step], target, :key) is not none
      }
  } by {
    spec value = value_at(base, made + [step], record, slot)
    if writes(step, record, slot) {
      prove value == value_at(base, steps + [step], record, slot)
      if value is some(:link(target)) {
        // The step sets this link, so the creation of its record wasn't left out.
        prove changes.written(step.operation, slot, none) == Value.link(target)
        prove changes.sets_link(step, target)
      }
    } else {
      prove value == value_at(base, made, record, slot)
      if value is some(:link(target)) and target == step.record and step.operation is :delete {
        // The step deletes this link's record, so whatever took the link away wasn't left out.
        prove value_at(base, steps + [step], record, slot) != value

        // Yet the link is still there, so such a step was.
        prove any missing in left_out { missing.unlinks.has(target) }
      }
    }
  }
}

// A step can be made, whatever else is left out, once those that it directly needs have been.
internal proof fn prerequisites_are_enough(
  base: Records,
  steps: [Step],
  made: [Step],
  left_out: [Step],
  step: Step,
) {
  require differs_by(base, steps, made, left_out) and can_be_made(base, made)
  require fits(base, steps, step) and is_up_to_date(base, steps, step)
  require every other in left_out { not directly_needs(step, other) }

  claim fits(base, made, step)

  breaks_no_link(base, steps, made, left_out, step)
  changes.names_stay_unique(base, made)
  prove every other: RecordId, name: StoredName {
    if other != step.record and has_name(base, made, other, name) {
      not has_name(base, made + [step], step.record, name)
    }
  } by {
    if writes(step, step.record, name.slot) and has_name(base, made + [step], step.record, name) {
      // Suppose that there were a clash. This slot is as it would be with nothing left out.
      prove every missing in left_out { not writes(missing, step.record, name.slot) }

      // So the step takes the name, and with nothing left out the other record had lost it.
      prove step.takes.has(name) and not has_name(base, steps, other, name)

      // Then a step that frees it was left out, though this one needs it.
      prove any missing in left_out { missing.frees.has(name) }
    }
  }
}

// After all of the front steps, the selected ones at the back can be made.
internal proof fn selection_can_be_made(base: Records, front: [Step], back: [Step]) {
  require can_be_made(base, front + back) and are_up_to_date(base, front + back) and is_closed(back)

  claim can_be_made(base, front + selection(back))
  claim differs_by(base, front + back, front + selection(back), remainder(back))

  last = back.last() else return
  spec earlier = back[..back.size - 1]
  spec steps = front + earlier
  spec made = front + selection(earlier)
  selection_can_be_made(base, front, earlier)
  if last.change.is_selected() {
    // The selection is closed, so it leaves out nothing that this step needs.
    prove every other in remainder(earlier) { not directly_needs(last, other) }
    prerequisites_are_enough(base, steps, made, remainder(earlier), last)
    making_one(base, steps, made, remainder(earlier), last, last)
  } else {
    leaving_one_out(base, steps, made, remainder(earlier), last)
  }
}

// Partway through the remainder, the records are as if the front had simply been selected too.
proof fn partway(front: [Step], back: [Step], record: RecordId, slot: Slot, start: Value?) {
  require is_closed(front + back)

  claim outcome(
    remainder(front),
    record,
    slot,
    outcome(selection(front + back), record, slot, start),
  ) == outcome(front + selection(back), record, slot, start)

  if back.last() is some(last) {
    spec earlier = back[..back.size - 1]
    prove identical(front + back, (front + earlier) + [last])
    partway(front, earlier, record, slot, start)
    if last.change.is_selected() {
      prove identical(selection(front + back), selection(front + earlier) + [last])
      prove identical(front + selection(back), (front + selection(earlier)) + [last])
      if writes(last, record, slot) {
        // An earlier step that writes this slot is needed, so it isn't in the remainder.
        closed_in_parts(front, back)
        left_alone(
          remainder(front),
          record,
          slot,
          outcome(selection(front + back), record, slot, start),
        )
      }
    }
  } else {
    selected_can_go_first(front, record, slot, start)
  }
}

proof fn closed_in_parts(front: [Step], back: [Step]) {
  require is_closed(front + back)

  claim is_closed(front) and is_closed(back)
  claim every later in back, earlier in front {
    if later.change.is_selected() and directly_needs(later, earlier) {
      earlier.change.is_selected()
    }
  }
}

proof fn still_exists(base: Records, front: [Step], back: [Step], record: RecordId) {
  require value_at(base, front, record, :key) is not none
  require every step in back { not creates_or_deletes(step, record) }

  claim value_at(base, front + back, record, :key) is not none

  if back.size > 0 { still_exists(base, front, back[..back.size - 1], record) }
}

// Once the whole selection has been applied, the remainder of the front steps can be made.
internal proof fn remainder_can_be_made(
  base: Records,
  applied: Records,
  front: [Step],
  back: [Step],
) {
  require can_be_made(base, front + back) and are_up_to_date(base, front + back)
  require is_closed(front + back) and changes.leads_to(base, selection(front + back), applied)

  claim can_be_made(applied, remainder(front))

  step = front.last() else return
  spec earlier = front[..front.size - 1]
  prove identical(earlier + [step], front) and identical(earlier + ([step] + back), front + back)
  remainder_can_be_made(base, applied, earlier, [step] + back)
  if step.change.is_selected() {
    prove identical(remainder(front), remainder(earlier))
  } else {
    prove identical(remainder(front), remainder(earlier) + [step])
    finds_its_record(base, applied, earlier, step, back)
    sound_partway(base, applied, front, back)
    prove every other: RecordId, name: StoredName {
      if other != step.record and has_name(applied, remainder(earlier), other, name) {
        not has_name(applied, remainder(earlier) + [step], step.record, name)
      }
    } by {
      prove has_name(applied, remainder(front), other, name)
    }

    prove fits(applied, remainder(earlier), step)
  }
}

proof fn sound_partway(base: Records, applied: Records, front: [Step], back: [Step]) {
  require can_be_made(base, front + back) and are_up_to_date(base, front + back)
  require is_closed(front + back) and changes.leads_to(base, selection(front + back), applied)

  claim changes.has_no_clash(applied, remainder(front))
  claim changes.links_hold(applied, remainder(front))

  selection_can_be_made(base, front, back)
  changes.names_stay_unique(base, front + selection(back))
  changes.links_stay_whole(base, front + selection(back))
  prove every record: RecordId, slot: Slot {
    value_at(applied, remainder(front), record, slot)
      == value_at(base, front + selection(back), record, slot)
  } by {
    partway(front, back, record, slot, base.value(record, slot))
  }
}

// No selected step has deleted the record of one that's left, or used one that it has yet to
// create.
proof fn finds_its_record(
  base: Records,
  applied: Records,
  earlier: [Step],
  step: Step,
  back: [Step],
) {
  spec steps = earlier + [step] + back

  require can_be_made(base, steps) and is_closed(steps) and not step.change.is_selected()
  require changes.leads_to(base, selection(steps), applied)

  claim if step.operation is :create(_) {
    is_new(applied, remainder(earlier), step.record)
  } else {
    value_at(applied, remainder(earlier), step.record, :key) is not none
  }

  changes.each_one_fits(base, steps, earlier.size)
  if step.operation is :create(_) {
    prove is_new(base, selection(steps), step.record)
    changes.others_stay_absent(base, selection(steps))
  } else {
    still_exists(base, earlier, selection(back), step.record)
    partway(earlier, [step] + back, step.record, :key, base.value(step.record, :key))
  }
}
