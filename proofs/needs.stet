// Why following resources gives the right prerequisites, and why those are enough.

part of needs

// The selected steps can go ahead of the others, since any two that write one slot keep their
// order.
internal proof fn selected_can_go_first(steps: [Step], record: RecordId, slot: Slot, start: Text?) {
  require is_closed(steps)

  spec selected = steps.filter(step => step.change.is_selected())
  spec rest = steps.filter(step => not step.change.is_selected())
  claim outcome(rest, record, slot, outcome(selected, record, slot, start))
    == outcome(steps, record, slot, start)

  last = steps.last() else return
  selected_can_go_first(steps[..steps.size - 1], record, slot, start)
  if last.change.is_selected() and writes(last, record, slot) {
    prove every step in rest { not writes(step, record, slot) }
    left_alone(rest, record, slot, outcome(selected, record, slot, start))
  }
}

spec fn writes(step: Step, record: RecordId, slot: Slot) -> Bool {
  step.record == record and (only_slot(step) is none or only_slot(step) == slot)
}

proof fn left_alone(steps: [Step], record: RecordId, slot: Slot, start: Text?) {
  require every step in steps { not writes(step, record, slot) }

  claim outcome(steps, record, slot, start) == start
}

spec fn provides(step: Step, resource: Resource) -> Bool {
  match resource {
    :existence(record) => record == step.record and only_slot(step) is none
    :contents(record) => record == step.record
    :slot(record, slot) => record == step.record and only_slot(step) == slot
    :name(name) => step.frees.has(name)
  }
}

spec fn makes_use_of(step: Step, resource: Resource) -> Bool {
  match resource {
    :existence(record) => record == step.record
    :contents(record) => record == step.record and only_slot(step) is none
    :slot(record, slot) => record == step.record and only_slot(step) == slot
    :name(name) => step.takes.has(name)
  }
}

proof fn needs_by_resources(later: Step, earlier: Step) {
  about directly_needs(later, earlier)
  claim directly_needs(later, earlier) == any resource: Resource {
    makes_use_of(later, resource) and provides(earlier, resource)
  }

  prove every name in later.takes {
    makes_use_of(later, :name(name)) and provides(earlier, :name(name)) == earlier.frees.has(name)
  }

  prove makes_use_of(later, :existence(later.record))
    and provides(earlier, :contents(earlier.record))
  if only_slot(later) is some(slot) { prove makes_use_of(later, :slot(later.record, slot)) }
}
