// The terms that claims use for which steps need which, and for what's selected.

part of needs

// The rule for when one step needs another. Resources are a faster way to follow it.
internal spec fn directly_needs(later: Step, earlier: Step) -> Bool {
  overlaps = match (earlier.operation, later.operation) {
    (:create(_) | :delete, _) | (_, :create(_) | :delete) => true
    (:set_field(first, _), :set_field(second, _)) => first == second
    (:rename(_), :rename(_)) => true
    else => false
  }

  (later.record == earlier.record and overlaps)
    or (earlier.operation is :create(_) and changes.sets_link(later, earlier.record))
    or (later.operation is :delete and earlier.unlinks.has(later.record))
    or any name in later.takes { earlier.frees.has(name) }
}

spec fn is_reason(reason: Reason, later: Step, earlier: Step) -> Bool {
  match reason {
    :creates_record => later.record == earlier.record and earlier.operation is :create(_)
    :frees_name(name) => {
      later.change.action.given(name.slot) == name.value
        and any taken in later.takes { taken.slot == name.slot and earlier.frees.has(taken) }
    }
    :is_overwritten => {
      later.record == earlier.record and match (earlier.operation, later.operation) {
        (_, :delete) | (:rename(_), :rename(_)) => true
        (:set_field(first, _), :set_field(second, _)) => first == second
        else => false
      }
    }
    :creates_linked_record =>
      earlier.operation is :create(_) and changes.sets_link(later, earlier.record)
    :removes_link => later.operation is :delete and earlier.unlinks.has(later.record)
  }
}

// The list has just the earlier steps that this one directly needs, each with a true reason.
internal spec fn are_prerequisites(list: [Prerequisite], step: Step, earlier: [Step]) -> Bool {
  needed = earlier.filter(other => directly_needs(step, other))
  list.size == needed.size and every at in 0..list.size {
    identical(list[at].change, needed[at].change) and is_reason(list[at].reason, step, needed[at])
  }
}

internal spec fn selection(steps: [Step]) -> [Step] {
  steps.filter(step => step.change.is_selected())
}

internal spec fn remainder(steps: [Step]) -> [Step] {
  steps.filter(step => not step.change.is_selected())
}

// Whatever a selected step needs is selected too.
internal spec fn is_closed(steps: [Step]) -> Bool {
  every later in 0..steps.size, earlier in 0..later {
    if steps[later].change.mark != :unticked and directly_needs(steps[later], steps[earlier]) {
      steps[earlier].change.mark != :unticked
    }
  }
}

// A step is only marked as needed if a selected one needs it.
internal spec fn is_minimal(steps: [Step]) -> Bool {
  every at in 0..steps.size {
    if steps[at].change.mark == :needed { is_wanted(steps, steps[at], at + 1) }
  }
}

// Some selected step, at `from` or later, needs this one.
spec fn is_wanted(steps: [Step], step: Step, from: Int) -> Bool {
  any later in max(from, 0)..steps.size {
    steps[later].change.mark != :unticked and directly_needs(steps[later], step)
  }
}

// The step at this position is one of these changes, or needs one, however indirectly.
internal spec fn rests_on(steps: [Step], at: Int, ids: Set<ChangeId>) -> Bool {
  decreases at

  0 <= at < steps.size
    and (ids.has(steps[at].change.id) or any earlier in 0..at {
      directly_needs(steps[at], steps[earlier]) and rests_on(steps, earlier, ids)
    })
}

// Whatever rests on these changes is deselected, and the other ticks are as they were.
internal spec fn are_unticked(after: [Step], before: [Step], ids: Set<ChangeId>) -> Bool {
  after.size == before.size and every at in 0..before.size {
    if rests_on(before, at, ids) {
      after[at].change.mark == :unticked
    } else {
      (after[at].change.mark == :ticked) == (before[at].change.mark == :ticked)
    }
  }
}

spec fn provides(step: Step, resource: Resource) -> Bool {
  match resource {
    :existence(record) => record == step.record and only_slot(step) is none
    :contents(record) => record == step.record
    :slot(record, slot) => record == step.record and only_slot(step) == slot
    :name(name) => step.frees.has(name)
    :link_target(record) => record == step.record and step.operation is :create(_)
    :link_removal(record) => step.unlinks.has(record)
  }
}

spec fn makes_use_of(step: Step, resource: Resource) -> Bool {
  match resource {
    :existence(record) => record == step.record
    :contents(record) => record == step.record and only_slot(step) is none
    :slot(record, slot) => record == step.record and only_slot(step) == slot
    :name(name) => step.takes.has(name)
    :link_target(record) => changes.sets_link(step, record)
    :link_removal(record) => record == step.record and step.operation is :delete
  }
}

// The step replaces or removes what this slot of a record holds.
internal spec fn writes(step: Step, record: RecordId, slot: Slot) -> Bool {
  step.record == record and match step.operation {
    :create(_) | :delete => true
    :set_field(field, _) => slot == :field(field)
    :rename(_) => slot == :key
  }
}
