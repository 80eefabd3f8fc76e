// Works out which changes need which.
//
// Each change provides some resources and uses others, and it needs every earlier change that
// provides one that it uses. Needs only point backward, so one pass finds all the indirect ones.

must only panic explicitly

import ./changes { Change, ChangeId, Step }
import ./records { Name, RecordId, Slot }

// What an earlier change does that makes a later one need it.
pub type Reason =
  | creates_record
  | frees_name(Name)
  // If the earlier change were left for afterward, it would undo the later one or find no record.
  | is_overwritten

Reason is Shown {
  fn text(self) -> Text {
    match self {
      :creates_record => "it creates the record"
      :frees_name(name) => "it frees {name}"
      :is_overwritten => "it would be overwritten"
    }
  }
}

pub data Prerequisite { change: Change, reason: Reason }

type Resource = existence(RecordId) | contents(RecordId) | slot(RecordId, Slot) | name(Name)

// Returns the one slot that a step writes, or none if it writes the whole record.
fn only_slot(step: Step) -> Slot? {
  match step.change.action {
    :set_field(_, field, _) => :field(field)
    :rename(_, _) => :key
    :create(_, _) | :delete(_) => none
  }
}

fn provided(step: Step) -> List<Resource> {
  var resources = step.frees.map(name => Resource.name(name))
  resources.push(:contents(step.record))
  resources.push(match only_slot(step) {
    some(slot) => :slot(step.record, slot)
    none => :existence(step.record)
  })

  resources
}

fn used(step: Step) -> List<Resource> {
  var resources: List<Resource> = [:existence(step.record)]
  resources.append(step.takes.map(name => Resource.name(name)))
  resources.push(match only_slot(step) {
    some(slot) => :slot(step.record, slot)
    none => :contents(step.record)
  })

  resources
}

// Returns the steps in `earlier` that a step needs directly, each with its first reason.
internal fn prerequisites(step: Step, earlier: [Step]) -> List<Prerequisite> {
  wanted = used(step)
  earlier.filter_map(candidate => {
    offered = provided(candidate)
    reason: Reason = match try wanted.first_where(resource => offered.has(resource)) {
      :existence(_) => :creates_record
      :name(name) => :frees_name(name)
      :contents(_) | :slot(_, _) => :is_overwritten
    }

    Prerequisite { change: candidate.change, reason }
  })
}

// Marks the steps that the ticked ones need, directly or not, and clears that mark from the rest.
internal fn mark_needed(edit steps: List<Step>) {
  var wanted = Set<Resource>()
  for at in reverse 0..steps.size {
    if steps[at].change.mark is not :ticked {
      is_needed = provided(steps[at]).any(resource => wanted.has(resource))
      steps[at].change.mark = if is_needed { :needed } else { :unticked }
    }

    if steps[at].change.is_selected() { wanted.extend(used(steps[at])) }
  }
}

// Unticks these changes and all that need them, since those would only select them again.
internal fn untick(edit steps: List<Step>, ids: Set<ChangeId>) {
  var withdrawn = Set<Resource>()
  for edit step in steps {
    if ids.has(step.change.id) or used(step).any(resource => withdrawn.has(resource)) {
      step.change.mark = :unticked
      withdrawn.extend(provided(step))
    }
  }

  mark_needed(edit steps)
}
