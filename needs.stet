// Works out which changes need which.
//
// Each change provides some resources and uses others, and it needs every earlier change that
// provides one that it uses. Needs only point backward, so one pass finds all the indirect ones.

part promises/needs, proofs/needs, proofs/enough

must only panic explicitly

import ./changes {
  Change, ChangeId, Mark, Step, are_up_to_date, can_be_made, fits, has_name, is_new, is_up_to_date,
  only_marks_differ, outcome, value_at,
}
import ./records { Name, RecordId, Records, Slot, StoredName, Value, suits }

// What an earlier change does that makes a later one need it.
pub type Reason =
  | creates_record
  | frees_name(Name)
  // If the earlier change were left for afterward, it would undo the later one or find no record.
  | is_overwritten
  | creates_linked_record
  | removes_link

Reason is Shown {
  fn text(self) -> Text {
    match self {
      :creates_record => "it creates the record"
      :frees_name(name) => "it frees {name}"
      :is_overwritten => "it would be overwritten"
      :creates_linked_record => "it creates the linked record"
      :removes_link => "it removes a link to the record"
    }
  }
}

pub data Prerequisite { change: Change, reason: Reason }

// Something that one step provides and a later one uses, so that the later one needs it.
type Resource =
  // Whether the record is there. Every step on it uses this, and its creation provides it. So does
  // its deletion. That adds no need, since no step on a record follows its deletion, but it lets
  // the proofs rely on a rule with no exception: any two steps that write one slot keep their
  // order.
  | existence(RecordId)
  // All that the record holds. Every step on it provides this. Its deletion uses it, and so needs
  // them all. Its creation uses it too, but no step on the record comes before that.
  | contents(RecordId)
  // The record's key or one of its fields. A rename or an edit both uses and provides the one that
  // it writes, so it needs those that it overwrites.
  | slot(RecordId, Slot)
  // A key or a unique value. The step that frees it provides it, and one that takes it uses it.
  | name(StoredName)
  // The record as something to link to. Its creation provides this, and setting a link uses it.
  | link_target(RecordId)
  // The end of a link to the record. Taking one away provides this, and its deletion uses it.
  | link_removal(RecordId)

// Returns the one slot that a step writes, or none if it writes the whole record.
fn only_slot(step: Step) -> Slot? {
  match step.operation {
    :set_field(field, _) => :field(field)
    :rename(_) => :key
    :create(_) | :delete => none
  }
}

// Says whether a step replaces or removes what this slot of a record holds.
internal fn overwrites(step: Step, record: RecordId, slot: Slot) -> Bool {
  claim result == writes(step, record, slot)

  step.record == record and (only_slot(step) is none or only_slot(step) == slot)
}

fn provided(step: Step) -> List<Resource> {
  claim every resource: Resource { result.has(resource) == provides(step, resource) }

  var resources = step.frees.map(name => Resource.name(name))
  resources.push(:contents(step.record))
  resources.push(match only_slot(step) {
    some(slot) => :slot(step.record, slot)
    none => :existence(step.record)
  })

  if step.operation is :create(_) { resources.push(:link_target(step.record)) }
  for target in step.unlinks { resources.push(:link_removal(target)) }
  resources
}

fn used(step: Step) -> List<Resource> {
  claim every resource: Resource { result.has(resource) == makes_use_of(step, resource) }

  var resources: List<Resource> = [:existence(step.record)]
  resources.append(step.takes.map(name => Resource.name(name)))
  resources.push(match only_slot(step) {
    some(slot) => :slot(step.record, slot)
    none => :contents(step.record)
  })

  // These come last, since the first resource that two steps share gives the reason.
  for target in step.linked() { resources.push(:link_target(target)) }
  if step.operation is :delete { resources.push(:link_removal(step.record)) }
  resources
}

// Returns the steps in `earlier` that a step needs directly, each with its first reason.
internal fn prerequisites(step: Step, earlier: [Step]) -> List<Prerequisite> {
  proved require changes.is_within_life(earlier, step) and changes.gives_its_names(step)

  claim are_prerequisites(result, step, earlier)

  wanted = used(step)
  var found = List<Prerequisite>()
  for at, candidate in earlier {
    invariant are_prerequisites(found, step, earlier[..at])

    offered = provided(candidate)
    shared = wanted.first_where(resource => offered.has(resource))
    prove (shared is not none) == directly_needs(step, candidate)
    resource = shared else continue
    reason: Reason = match resource {
      :existence(_) => :creates_record
      :name(name) => {
        // A linked record may have had another key when it was freed, so this is the taker's word.
        value = step.change.action.given(name.slot) else panic("a change gives the names it takes")
        :frees_name(Name { slot: name.slot, value })
      }
      :contents(_) | :slot(_, _) => :is_overwritten
      :link_target(_) => :creates_linked_record
      :link_removal(_) => :removes_link
    }

    found.push(Prerequisite { change: candidate.change, reason })
  }

  found
}

// Marks the steps that the ticked ones need, directly or not, and clears that mark from the rest.
internal fn mark_needed(edit steps: List<Step>) {
  claim is_closed(steps) and is_minimal(steps)
  claim only_marks_differ(steps, old steps)
  claim every at in 0..steps.size {
    (steps[at].change.mark == :ticked) == ((old steps)[at].change.mark == :ticked)
  }

  var wanted = Set<Resource>()
  for at in reverse 0..steps.size {
    invariant every resource: Resource {
      wanted.has(resource) == any later in at..steps.size {
        steps[later].change.mark != :unticked and makes_use_of(steps[later], resource)
      }
    }

    invariant every later in at..steps.size, earlier in at..later {
      if steps[later].change.mark != :unticked and directly_needs(steps[later], steps[earlier]) {
        steps[earlier].change.mark != :unticked
      }
    }

    invariant every i in at..steps.size {
      if steps[i].change.mark == :needed { is_wanted(steps, steps[i], i + 1) }
    }

    if steps[at].change.mark is not :ticked {
      is_needed = provided(steps[at]).any(resource => wanted.has(resource))
      steps[at].change.mark = if is_needed { :needed } else { :unticked }
    }

    if steps[at].change.is_selected() { wanted.extend(used(steps[at])) }
  }
}

// Unticks these changes and all that need them, since those would only select them again.
internal fn untick(edit steps: List<Step>, ids: Set<ChangeId>) {
  claim is_closed(steps) and is_minimal(steps) and only_marks_differ(steps, old steps)
  claim are_unticked(steps, old steps, ids)

  var withdrawn = Set<Resource>()
  for at, edit step in steps {
    invariant only_marks_differ(steps, old steps)
    invariant every resource: Resource {
      withdrawn.has(resource) == any earlier in 0..at {
        rests_on(old steps, earlier, ids) and provides((old steps)[earlier], resource)
      }
    }

    invariant every i in 0..steps.size {
      steps[i].change.mark
        == if i < at and rests_on(old steps, i, ids) {
          Mark.unticked
        } else {
          (old steps)[i].change.mark
        }
    }

    prove every resource: Resource {
      makes_use_of(step, resource) == makes_use_of((old steps)[at], resource)
        and provides(step, resource) == provides((old steps)[at], resource)
    }

    prove rests_on(old steps, at, ids)
      == (ids.has(step.change.id)
        or any resource: Resource { makes_use_of(step, resource) and withdrawn.has(resource) })

    if ids.has(step.change.id) or used(step).any(resource => withdrawn.has(resource)) {
      step.change.mark = :unticked
      withdrawn.extend(provided(step))
    }
  }

  mark_needed(edit steps)
  proof stay_deselected(steps, old steps, ids, 0)
}
