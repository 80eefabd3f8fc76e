// A basket of pending changes to keyed records, any portion of which can be applied or discarded.

pub module

part promises/basket

must only panic explicitly

import ./changes { Step }
import ./corrections { Correction }
import ./needs
import ./promises/database
import ./promises/survival
import ./proofs/database as database_proofs
import ./proofs/survival as survival_proofs
import ./records { RecordId }
import ./wording { word }

pub type Action = changes.Action
pub type Change = changes.Change
pub type ChangeId = changes.ChangeId
pub type Fields = records.Fields
pub type Link = records.Link
pub type Mark = changes.Mark
pub type Name = records.Name
pub type NameTaken = records.NameTaken
pub type NoRecord = records.NoRecord
pub type Prerequisite = needs.Prerequisite
pub type Reason = needs.Reason
pub type Record = records.Record
pub type Records = records.Records
pub type Slot = records.Slot
pub type StillLinked = records.StillLinked

pub data NotPending { id: ChangeId }

NotPending is Shown {
  fn text(self) -> Text { "change {@id} isn't pending" }
}

// The change puts no text in that slot, so there's none to correct.
pub data NotSet { id: ChangeId, slot: Slot }

NotSet is Shown {
  fn text(self) -> Text {
    match @slot {
      :key => "change {@id} doesn't set a key"
      :field(field) => "change {@id} doesn't set a value in the field {word(field)}"
    }
  }
}

// A corrected link names a record in the draft, but it's a later change that creates it.
pub data CreatedLater { key: Text, by: ChangeId }

CreatedLater is Shown {
  fn text(self) -> Text { "{word(@key)} is only created later, by change {@by}" }
}

// No other record has a corrected name in the draft, but one would share it on the way there.
// `until` is the change that takes it from the first such record.
pub data NameTakenUntil { name: Name, until: ChangeId }

NameTakenUntil is Shown {
  fn text(self) -> Text { "another record has {@name} until change {@until}" }
}

// The basket has changed since a preview or a list of losses was made, so it needs another look.
pub data Stale {}

Stale is Shown {
  fn text(self) -> Text { "the basket has changed since this was shown" }
}

// What applying the selected changes would do.
pub type Preview {
  // The selected changes. Making them to the present base, in this order, gives `records`.
  pub readonly applied: List<Change>,
  pub readonly records: Records,
  rest: List<Step>,
}

// Returns the changes that would stay pending, restated against the preview's records.
pub fn Preview.remaining(self) -> List<Change> {
  claim changes.are_shown(result, @rest)

  @rest.map(step => step.change)
}

// What discarding some changes would cost. Only `losses` makes one, so it comes before any discard.
pub type Losses {
  pub readonly chosen: List<Change>,
  // The other changes that couldn't be made without the chosen ones, oldest first.
  pub readonly also_lost: List<Change>,
}

fn Losses.chosen_ids(self) -> Set<ChangeId> { Set.of(@chosen.map(change => change.id)) }

pub type Basket {
  // The records with only the applied changes.
  pub readonly base: Records,
  // The records as they would be with every pending change too.
  pub readonly draft: Records,
  steps: List<Step>,
  next_change: ChangeId,
  next_record: RecordId,
}
  // The draft is always what the pending changes make of the base, and has the same kinds of field.
  claim changes.leads_to(@base, @steps, @draft)

  // No two changes get the same id, even once the first has been applied or discarded.
  claim changes.are_numbered(@steps, @next_change)
  claim every method { @next_change >= old @next_change }

  // Only `apply` touches the base, and only these three calls alter what everything leads to.
  claim every method except [apply] { identical(@base, old @base) }
  claim every method except [add, correct, discard] { identical(@draft, old @draft) }

  // Ticking and unticking alter nothing about the changes but their marks.
  claim every method except [add, apply, correct, discard] {
    changes.only_marks_differ(@steps, old @steps)
  }

  // A creation always gets a record of its own.
  claim every record: RecordId {
    if record >= @next_record { changes.is_new(@base, @steps, record) }
  }

  // Each change can be made after those before it, and is stated as they leave its record.
  claim changes.can_be_made(@base, @steps) and changes.are_up_to_date(@base, @steps)

  // The selection is always the ticked changes, all that they need, and nothing else.
  claim needs.is_closed(@steps) and needs.is_minimal(@steps)

// Starts an empty basket. A link field holds the key of a record. Fails if two of the records share
// a key or a value in one of the unique fields, or if a link names none of them.
pub fn Basket.new(base: [Record], unique_fields: [Text] = [], link_fields: [Text] = []) -> Basket
    fails NameTaken | NoRecord {
  claim fails
    == (records.have_a_clash(base, unique_fields) or records.have_a_broken_link(base, link_fields))
  claim if succeeds {
    result.base.are_just(base)
      and result.base.unique_fields == unique_fields
      and result.base.link_fields == link_fields
      and result.steps.is_empty()
  }

  start = Records.new(base, unique_fields, link_fields)
  Basket { base: start, draft: start, steps: [], next_change: 1, next_record: base.size }
}

// Adds a pending change. Its key and its links are looked up in the draft, so it sees the changes
// before it. A refusal leaves the basket as it was.
pub fn Basket.add(edit self, action: Action) -> ignorable ChangeId
    fails NoRecord | NameTaken | StillLinked {
  // A change is only refused if its key or a link is unknown, if it would take another record's
  // name, or if it would delete a record that another one links to.
  claim if action is :create(_, _) {
    fails == changes.refuses_action(old @draft, old @next_record, action)
  } else if (old @draft).id_of(action.key()) is some(found) {
    fails == changes.refuses_action(old @draft, found, action)
  } else {
    fails NoRecord
  }

  // A refusal never says that a key is unknown, or that a name is taken, unless the draft agrees.
  claim if fails NoRecord(refusal) { @draft.id_of(refusal.key) is none }
  claim if fails NameTaken(refusal) { @draft.is_in_use(refusal.name) }
  claim if fails StillLinked(refusal) {
    action is :delete(key)
      and refusal.key == key
      and @draft.id_of(key) is some(target)
      and @draft.are_links_to(refusal.links, target)
  }

  claim if fails { identical(self, old self) }
  claim if succeeds {
    @steps.last() is some(step)
      and identical(@steps, old @steps + [step])
      and step.change.id == result
      and result == old @next_change
      and step.change.mark == :unticked
      and step.change.action == action
      and changes.is_resolved(old @draft, step.record, action, step.operation)
      and (action is :create(_, _) or (old @draft).key(step.record) == action.key())
  }

  record = if action is :create(_, _) {
    @next_record
  } else {
    @draft.id_of(action.key()) else fail NoRecord { key: action.key() }
  }

  proof changes.others_stay_absent(@base, @steps)
  id = @next_change
  operation = changes.resolve(@draft, record, action)
  proof changes.refused_as_shown(@draft, record, action, operation)
  @steps.push(changes.make(edit @draft, id, record, operation))
  proof changes.stated_as_given(old @draft, @draft, action, @steps[@steps.size - 1])
  proof changes.stays_up_to_date(@base, old @steps, @steps[@steps.size - 1], old @draft, @draft)
  proof changes.refused_unless_it_fits(@base, old @steps, @steps[@steps.size - 1], old @draft)
  @next_change += 1
  if record == @next_record { @next_record += 1 }
  id
}

// Replaces one text in a pending change: the key that a creation or a rename gives, or the value
// that a creation or an edit gives a field. The change keeps its id, its place and its record, and
// the later ones are restated. A refusal leaves the basket as it was.
pub fn Basket.correct(edit self, id: ChangeId, slot: Slot, text: Str)
    fails NotPending | NotSet | NoRecord | NameTaken | CreatedLater | NameTakenUntil {
  spec asked = corrections.asked_for(old @steps, old @draft, id, slot, text)

  claim never panics
  claim if fails { identical(self, old self) }
  claim (fails NotPending) == not changes.is_pending(old @steps, id)

  // A refusal never says that a key is unknown, or that a name is taken, unless the draft agrees.
  claim if fails NoRecord(refusal) { @draft.id_of(refusal.key) is none }
  claim if fails NameTaken(refusal) { @draft.is_in_use(refusal.name) }

  // A correction that suits the draft is refused just if something is in its way.
  claim if asked is some(fix) {
    fails == corrections.is_blocked(fix, @base, old @steps, (old @steps).size)
  } else {
    fails
  }

  // Such a refusal repeats the text as it was given, and gives the change that's in the way.
  claim if fails CreatedLater(refusal) {
    refusal.key == text
      and asked is some(fix)
      and corrections.is_created_by(fix, @steps, refusal.by)
  }

  claim if fails NameTakenUntil(refusal) {
    refusal.name == Name { slot, value: text }
      and asked is some(fix)
      and corrections.is_taken_until(fix, @base, @steps, refusal.until)
  }

  // Nothing but that text is replaced, in the changes or in the draft, and the ticks are kept.
  claim if succeeds {
    asked is some(fix)
      and corrections.is_corrected(fix, old @steps, @steps)
      and corrections.is_only_difference(fix, old @steps, old @draft, @draft)
  }

  claim @steps.size == (old @steps).size and every at, step in old @steps {
    (@steps[at].change.mark == :ticked) == (step.change.mark == :ticked)
  }

  at = @steps.find_where(step => step.change.id == id) else fail NotPending { id }
  if @steps[at].change.action.given(slot) is none { fail NotSet { id, slot } }
  fix = Correction { at, slot, value: @draft.admit(@steps[at].record, slot, text) }
  proof changes.sets_what_it_gives(@base, @steps, at, slot)

  // What suits the draft may not suit the way there.
  if fix.created_later_by(@base, @steps) is some(by) { fail CreatedLater { key: text, by } }
  if fix.taken_until(@base, @steps) is some(until) {
    fail NameTakenUntil { name: Name { slot, value: text }, until }
  }

  fix.make(@base, edit @steps, edit @draft)
}

// Returns the pending changes, oldest first. Making them to the base in that order gives the draft.
pub fn Basket.pending(self) -> List<Change> {
  claim changes.are_shown(result, @steps)
  claim database.arrives_at(@base, result, @draft)

  proof database_proofs.keeps_in_step(@base, @steps, @draft)
  @steps.map(step => step.change)
}

// Returns the changes that this one needs directly, oldest first, and why it needs each.
pub fn Basket.prerequisites(self, id: ChangeId) -> List<Prerequisite> fails NotPending {
  claim never panics
  claim fails == not changes.is_pending(@steps, id)
  claim if succeeds {
    every i, step in @steps {
      if step.change.id == id { needs.are_prerequisites(result, step, @steps[..i]) }
    }
  }

  at = @steps.find_where(step => step.change.id == id) else fail NotPending { id }
  proof changes.within_one_life(@base, @steps, at)
  proof changes.names_are_given(@base, @steps, at)
  needs.prerequisites(@steps[at], @steps[..at])
}

// Selects these changes and all that they need.
pub fn Basket.tick(edit self, ids: [ChangeId]) fails NotPending {
  claim fails == not are_pending(old @steps, ids)
  claim if fails { identical(self, old self) }
  claim if succeeds {
    every at, step in old @steps {
      (@steps[at].change.mark == :ticked)
        == (step.change.mark == :ticked or ids.has(step.change.id))
    }
  }

  chosen = @pending_set(ids)
  for edit step in @steps {
    if chosen.has(step.change.id) { step.change.mark = :ticked }
  }

  needs.mark_needed(edit @steps)
  proof changes.marks_dont_matter(@base, @steps, old @steps)
}

pub fn Basket.tick_all(edit self) {
  claim every step in @steps { step.change.mark == :ticked }

  for edit step in @steps { step.change.mark = :ticked }
  proof changes.marks_dont_matter(@base, @steps, old @steps)
}

// Deselects these changes, all that need them, and any that were selected only for their sake.
pub fn Basket.untick(edit self, ids: [ChangeId]) fails NotPending {
  claim fails == not are_pending(old @steps, ids)
  claim if fails { identical(self, old self) }
  claim if succeeds { needs.are_unticked(@steps, old @steps, Set.of(ids)) }

  // A change that I've just unticked is never applied.
  claim if succeeds {
    every step in @steps {
      if ids.has(step.change.id) { step.change.mark == :unticked }
    }
  }

  needs.untick(edit @steps, @pending_set(ids))
  proof changes.marks_dont_matter(@base, @steps, old @steps)
}

pub fn Basket.untick_all(edit self) {
  claim every step in @steps { step.change.mark == :unticked }

  for edit step in @steps { step.change.mark = :unticked }
  proof changes.marks_dont_matter(@base, @steps, old @steps)
}

// Shows what applying the selected changes would do, without doing it.
pub fn Basket.preview(self) -> Preview {
  spec selection = needs.selection(@steps)
  spec remainder = needs.remainder(@steps)

  // The prerequisites are enough: neither replay meets a missing record or a name that's in use.
  claim never panics

  // A caller that makes these changes by key gets the records shown, and then the draft.
  claim database.arrives_at(@base, result.applied, result.records)
  claim database.arrives_at(result.records, result.remaining(), @draft)

  // Just the selection is applied, and it's stated against the base.
  claim result.applied.map(change => change.id) == selection.map(step => step.change.id)
  claim changes.leads_to(@base, selection, result.records)
  claim every at, step in selection {
    result.applied.get(at) is some(change)
      and changes.is_stated(@base, selection[..at], step, change.action)
      and change.mark == step.change.mark
  }

  // The whole remainder is kept, and it's restated against the new records.
  claim changes.are_same_changes(result.rest, remainder)
  claim every step in result.rest { step.change.mark == :unticked }
  claim changes.are_numbered(result.rest, @next_change)
  claim changes.leads_to(result.records, result.rest, @draft)
  claim changes.can_be_made(result.records, result.rest)
  claim changes.are_up_to_date(result.records, result.rest)

  proof needs.selection_can_be_made(@base, [], @steps)
  applied = changes.replay(@base, @steps.filter(step => step.change.is_selected()))
  proof needs.remainder_can_be_made(@base, applied.records, @steps, [])
  rest = changes.replay(applied.records, @steps.filter(step => not step.change.is_selected()))

  proof changes.same_outcome(rest.steps, remainder)
  proof needs.parts_make_the_whole(@base, @steps, applied.records, rest.records, @draft)
  proof needs.remainder_stays_numbered(@steps, @next_change)
  proof changes.same_outcome(applied.steps, selection)
  proof changes.each_is_stated(@base, applied.steps, selection)
  proof database_proofs.keeps_in_step(@base, applied.steps, applied.records)
  proof database_proofs.keeps_in_step(applied.records, rest.steps, @draft)
  Preview { applied: into_changes(applied.steps), records: applied.records, rest: rest.steps }
}

// Moves each change out of its step, where `map` would copy it.
fn into_changes(take steps: List<Step>) -> List<Change> {
  claim identical(result, (old steps).map(step => step.change))

  var list = List<Change>()
  for step in take steps { list.push(step.change) }
  list
}

// Applies the selected changes to the base, and restates the others against it. Fails and does
// nothing unless the result would be just what the preview showed.
pub fn Basket.apply(edit self, shown: Preview) fails Stale {
  claim fails == ((old self).preview() != shown)
  claim if succeeds {
    @base == shown.records and @steps == shown.rest
  } else {
    identical(self, old self)
  }

  claim identical(@draft, old @draft)
  claim if succeeds and every step in old @steps { step.change.is_selected() } { @steps.is_empty() }

  current = @preview()
  if current != shown { fail Stale {} }

  proof changes.others_stay_absent(@base, needs.selection(@steps))

  // The draft stays as it is, since the order of independent changes makes no difference to it.
  @base = current.records
  @steps = current.rest
}

// Lists what would be lost if these changes were discarded.
pub fn Basket.losses(self, ids: [ChangeId]) -> Losses fails NotPending {
  claim fails == not are_pending(@steps, ids)
  claim if succeeds { are_losses(result, @base, @steps, Set.of(ids)) }
  claim if succeeds { are_losses(result, @base, @steps, result.chosen_ids()) }

  // I never lose a change that's independent of those I chose.
  claim if succeeds { survival.all_rest_on(result.also_lost, @steps, Set.of(ids)) }

  proof survival_proofs.does_no_harm(@base, @steps, Set.of(ids), @next_change)
  losses = @without(@pending_set(ids)).losses
  proof survival_proofs.listed_again(@base, @steps, Set.of(ids), losses.chosen_ids())
  losses
}

// Drops the listed changes, and restates the others, which keep their ticks. Fails and does nothing
// unless just those would be lost.
pub fn Basket.discard(edit self, shown: Losses) fails Stale {
  spec ids = shown.chosen_ids()
  spec kept = survival.kept(old @base, old @steps, ids, (old @steps).size)

  claim fails == not are_losses(shown, old @base, old @steps, ids)
  claim if succeeds {
    changes.are_same_changes(@steps, kept) and every at, step in kept {
      (@steps[at].change.mark == :ticked) == (step.change.mark == :ticked)
    }
  }

  claim if succeeds {
    is_accounted_for(old @steps, @steps, shown)
  } else {
    identical(self, old self)
  }

  // A change that I was told would go can never be applied.
  claim if succeeds {
    survival.are_gone(shown.chosen, @steps) and survival.are_gone(shown.also_lost, @steps)
  }

  left = @without(shown.chosen_ids())
  if left.losses != shown { fail Stale {} }

  proof survival_proofs.does_no_harm(@base, @steps, ids, @next_change)
  spec survivors = left.steps
  @draft = left.draft
  @steps = left.steps
  needs.mark_needed(edit @steps)
  proof changes.marks_dont_matter(@base, @steps, survivors)
}

type Survivors { steps: List<Step>, draft: Records, losses: Losses }

// Tries the other changes on the base, in order. Following prerequisites would lose too many, since
// a change can do without one that it only overwrites.
fn Basket.without(self, ids: Set<ChangeId>) -> Survivors {
  spec kept = survival.kept(@base, @steps, ids, @steps.size)

  claim changes.are_same_changes(result.steps, kept)
  claim every at, step in kept { result.steps[at].change.mark == step.change.mark }
  claim identical(result.losses.chosen, survival.chosen(@steps, ids))
  claim identical(result.losses.also_lost, survival.lost(@base, @steps, ids, @steps.size))

  claim changes.leads_to(@base, result.steps, result.draft)
  claim changes.can_be_made(@base, result.steps) and changes.are_up_to_date(@base, result.steps)
  claim is_accounted_for(@steps, result.steps, result.losses)
  claim every step in result.steps { step.record < @next_record }
  claim changes.are_numbered(result.steps, @next_change)

  var draft = copy @base, steps = List<Step>()
  var chosen = List<Change>(), also_lost = List<Change>()
  for at, step in @steps {
    invariant changes.are_same_changes(steps, survival.kept(@base, @steps, ids, at))
    invariant every i, other in survival.kept(@base, @steps, ids, at) {
      steps[i].change.mark == other.change.mark
    }

    invariant identical(chosen, survival.chosen(@steps[..at], ids))
    invariant identical(also_lost, survival.lost(@base, @steps, ids, at))
    invariant changes.leads_to(@base, steps, draft) and changes.are_up_to_date(@base, steps)
    invariant changes.can_be_made(@base, steps)
    invariant changes.are_numbered(steps, @steps.get(at)?.change.id else @next_change)
    invariant every record: RecordId {
      if changes.is_new(@base, @steps[..at], record) { changes.is_new(@base, steps, record) }
    }

    proof changes.each_one_fits(@base, @steps, at)
    proof changes.refused_unless_it_fits(@base, steps, step, draft)
    proof changes.same_fit(@base, steps, survival.kept(@base, @steps, ids, at), step, step)

    if ids.has(step.change.id) {
      chosen.push(step.change)
      continue
    }

    spec before = draft
    restated = changes.restate(edit draft, step) catch _ {
      also_lost.push(step.change)
      continue
    }

    proof changes.stays_up_to_date(@base, steps, restated, before, draft)
    proof changes.refused_unless_it_fits(@base, steps, restated, before)
    steps.push(restated)
  }

  Survivors { steps, draft, losses: Losses { chosen, also_lost } }
}

fn Basket.pending_set(self, ids: [ChangeId]) -> Set<ChangeId> fails NotPending {
  claim fails == not are_pending(@steps, ids)
  claim if succeeds { identical(result, Set.of(ids)) }

  known = Set.of(@steps.map(step => step.change.id))
  if ids.first_where(id => not known.has(id)) is some(id) { fail NotPending { id } }
  Set.of(ids)
}
