// Why following resources gives the right prerequisites.

part of needs

proof fn needs_by_resources(later: Step, earlier: Step) {
  about directly_needs(later, earlier)
  claim directly_needs(later, earlier) == any resource: Resource {
    makes_use_of(later, resource) and provides(earlier, resource)
  }

  prove every name in later.takes {
    makes_use_of(later, :name(name)) and provides(earlier, :name(name)) == earlier.frees.has(name)
  }

  prove makes_use_of(later, :existence(later.record))
    and provides(earlier, :contents(earlier.record))
  prove makes_use_of(later, :link_target(earlier.record))
    == changes.sets_link(later, earlier.record)
  prove provides(earlier, :link_removal(later.record)) == earlier.unlinks.has(later.record)
  if only_slot(later) is some(slot) { prove makes_use_of(later, :slot(later.record, slot)) }
}

internal proof fn remainder_stays_numbered(steps: [Step], limit: Int) {
  require changes.are_numbered(steps, limit)

  claim changes.are_numbered(remainder(steps), limit)

  if steps.last() is some(last) {
    remainder_stays_numbered(steps[..steps.size - 1], last.change.id)
  }
}

// Only a step that rests on the same changes could select one that does.
proof fn stay_deselected(after: [Step], before: [Step], ids: Set<ChangeId>, from: Int) {
  require only_marks_differ(after, before) and is_minimal(after) and 0 <= from <= before.size
  require every at in 0..before.size {
    if rests_on(before, at, ids) { after[at].change.mark != :ticked }
  }

  decreases before.size - from

  claim every at in from..before.size {
    if rests_on(before, at, ids) { after[at].change.mark == :unticked }
  }

  if from == before.size { return }
  stay_deselected(after, before, ids, from + 1)
}
