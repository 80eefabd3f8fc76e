// Why a list of steps stays true to its base as it's added to, restated and marked.

part of changes

internal proof fn same_outcome(a: [Step], b: [Step]) {
  require are_same_changes(a, b)

  claim every record: RecordId, slot: Slot, start: Value? {
    outcome(a, record, slot, start) == outcome(b, record, slot, start)
  }

  if a.size > 0 { same_outcome(a[..a.size - 1], b[..b.size - 1]) }
}

internal proof fn marks_dont_matter(base: Records, a: [Step], b: [Step]) {
  require only_marks_differ(a, b) and can_be_made(base, b) and are_up_to_date(base, b)

  claim can_be_made(base, a) and are_up_to_date(base, a)
  claim every record: RecordId, slot: Slot, start: Value? {
    outcome(a, record, slot, start) == outcome(b, record, slot, start)
  }

  can_be_made_again(base, a, b)
  if a.size > 0 {
    marks_dont_matter(base, a[..a.size - 1], b[..b.size - 1])
    mark_doesnt_matter(base, a[..a.size - 1], b[..b.size - 1], a[a.size - 1], b[b.size - 1])
  }
}

proof fn mark_doesnt_matter(base: Records, a: [Step], b: [Step], one: Step, other: Step) {
  require are_same_changes(a, b) and is_up_to_date(base, b, other)
  require identical(one, Step { ..other, change: Change { ..other.change, mark: one.change.mark } })

  claim is_up_to_date(base, a, one)

  same_statement(base, a, b, one, other)
  same_outcome(a, b)
  same_outcome(a + [one], b + [other])
}

internal proof fn same_statement(base: Records, a: [Step], b: [Step], one: Step, other: Step) {
  require are_same_changes(a, b) and is_same_change(one, other)

  claim is_stated(base, a, one, one.change.action) == is_stated(base, b, other, one.change.action)

  same_outcome(a + [one], b + [other])
}

// Restated steps say what the steps that they came from do.
internal proof fn each_is_stated(base: Records, restated: [Step], steps: [Step]) {
  require are_same_changes(restated, steps) and are_up_to_date(base, restated)

  claim every at, step in steps {
    is_stated(base, steps[..at], step, restated[at].change.action)
  }

  if steps.size == 0 { return }
  spec last = steps.size - 1
  each_is_stated(base, restated[..last], steps[..last])
  same_statement(base, restated[..last], steps[..last], restated[last], steps[last])
}

internal proof fn stays_up_to_date(
  base: Records,
  earlier: [Step],
  step: Step,
  before: Records,
  after: Records,
) {
  require are_up_to_date(base, earlier) and describes(step, before, after)
  require leads_to(base, earlier, before) and leads_to(base, earlier + [step], after)

  claim are_up_to_date(base, earlier + [step])
}

// Steps make no record but their own.
internal proof fn others_stay_absent(base: Records, steps: [Step]) {
  claim every record: RecordId {
    if is_new(base, steps, record) { value_at(base, steps, record, :key) is none }
  }

  if steps.size > 0 { others_stay_absent(base, steps[..steps.size - 1]) }
}

// The row that an operation leaves has links just in its link fields, and none is broken.
proof fn effect_can_be_stored(
  records: Records,
  record: RecordId,
  operation: Operation,
  after: Row?,
) {
  require finds_all(records, record, operation) and is_suited(records.link_fields, operation)
  require every slot: Slot {
    value_in(after, slot) == written(operation, slot, records.value(record, slot))
  }

  claim every slot: Slot {
    suits(records.link_fields, slot, value_in(after, slot))
      and records.finds(record, value_in(after, slot))
  }
}

proof fn all_slots_are_readable(records: Records, record: RecordId) {
  claim every slot: Slot {
    records.value(record, slot) is none or records.reading(records.value(record, slot)) is not none
  }
}

// `make` accepts just the steps that fit.
internal proof fn refused_unless_it_fits(
  base: Records,
  earlier: [Step],
  step: Step,
  records: Records,
) {
  require leads_to(base, earlier, records) and is_suited(base.link_fields, step.operation)
  require if step.operation is :create(_) { is_new(base, earlier, step.record) }

  claim refuses_operation(records, step.record, step.operation) == not fits(base, earlier, step)

  spec steps = earlier + [step]
  if finds_all(records, step.record, step.operation)
      and not (step.operation is :delete and records.is_linked_to(step.record)) {
    prove every record: RecordId, slot: Slot {
      value = value_at(base, steps, record, slot)
      suits(base.link_fields, slot, value)
        and if value is some(:link(target)) { value_at(base, steps, target, :key) is not none }
    } by {
      is_readable(records, record, slot)
    }

    prove links_hold(base, steps)
  } else if step.operation is :create(_) or records.value(step.record, :key) is not none {
    prove every record: RecordId, slot: Slot {
      value_at(base, steps, record, slot)
        == value_after(step, record, slot, records.value(record, slot))
    }

    prove not links_hold(base, steps)
  }
}

internal proof fn same_fit(base: Records, a: [Step], b: [Step], one: Step, other: Step) {
  require are_same_changes(a, b) and is_same_change(one, other)

  claim fits(base, a, one) == fits(base, b, other)

  same_outcome(a, b)
  same_outcome(a + [one], b + [other])
}

internal proof fn can_be_made_again(base: Records, a: [Step], b: [Step]) {
  require are_same_changes(a, b) and can_be_made(base, b)

  claim can_be_made(base, a)

  if a.size > 0 {
    can_be_made_again(base, a[..a.size - 1], b[..b.size - 1])
    same_fit(base, a[..a.size - 1], b[..b.size - 1], a[a.size - 1], b[b.size - 1])
  }
}

internal proof fn each_one_fits(base: Records, steps: [Step], at: Int) {
  require can_be_made(base, steps) and 0 <= at < steps.size

  claim fits(base, steps[..at], steps[at]) and is_suited(base.link_fields, steps[at].operation)

  if at < steps.size - 1 { each_one_fits(base, steps[..steps.size - 1], at) }
}

// No link is broken, even partway through a list.
internal proof fn links_stay_whole(base: Records, steps: [Step]) {
  require can_be_made(base, steps)

  claim links_hold(base, steps)
}

// Once an action's links have been looked up, its operation is refused just when it should be.
internal proof fn refused_as_shown(
  records: Records,
  record: RecordId,
  action: Action,
  operation: Operation,
) {
  require is_resolved(records, record, action, operation)
  require (action is :create(_, _)) == (records.value(record, :key) is none)

  claim finds_all(records, record, operation) and is_suited(records.link_fields, operation)
  claim clashes(records, record, operation) == takes_a_name(records, record, action)

  prove every other: RecordId, slot: Slot {
    if other != record
        and is_unique(records.unique_fields, slot)
        and action.given(slot) is not none
        and action.given(slot) == records.text(other, slot) {
      clashes(records, record, operation)
    }
  } by {
    is_readable(records, other, slot)
    spec value = records.value(other, slot) else Value.text("")
    if action is :create(key, _) and action.given(slot) == key and value is :link(target) {
      // A creation that links to a key that's in use already clashes on that key.
      prove records.has_name(target, StoredName { slot: :key, value: :text(key) })
    } else {
      read_alike(records, slot, value, written(operation, slot, none))
      prove records.has_name(other, StoredName { slot, value })
    }
  }
}

// A new change is stated just as it was given.
internal proof fn stated_as_given(before: Records, after: Records, action: Action, step: Step) {
  require is_resolved(before, step.record, action, step.operation)
  require describes(step, before, after) and step_leads_to(step, before, after)
  require if action is :create(_, _) {
    before.key(step.record) is none
  } else {
    before.key(step.record) == action.key()
  }

  claim step.change.action == action

  prove every slot: Slot { step.change.action.given(slot) == action.given(slot) } by {
    if written(step.operation, slot, none) is some(:link(target)) {
      prove after.value(target, :key) == value_after(step, target, :key, before.value(target, :key))
    }
  }

  prove step.change.action.given(:key) == action.given(:key)

  match (step.change.action, action) {
    (:create(_, shown), :create(_, given)) => {
      prove every field: Text { shown.get(field) == given.get(field) } by {
        prove step.change.action.given(:field(field)) == action.given(:field(field))
      }
    }
    (_, :set_field(_, field, _)) => {
      prove step.change.action.given(:field(field)) == action.given(:field(field))
    }
    else => {}
  }
}

internal spec fn has_no_clash(base: Records, steps: [Step]) -> Bool {
  every a: RecordId, b: RecordId, name: StoredName {
    if a != b and has_name(base, steps, a, name) { not has_name(base, steps, b, name) }
  }
}

internal proof fn names_stay_unique(base: Records, steps: [Step]) {
  require can_be_made(base, steps)

  claim has_no_clash(base, steps)

  if steps.last() is some(last) {
    spec earlier = steps[..steps.size - 1]
    names_stay_unique(base, earlier)
  }
}

// While no names are shared, a step fits just if it finds its record and leaves the records sound.
internal proof fn fits_if_sound(base: Records, earlier: [Step], step: Step) {
  require can_be_made(base, earlier) and has_record(base, earlier, step)

  claim fits(base, earlier, step)
    == (links_hold(base, earlier + [step]) and has_no_clash(base, earlier + [step]))

  names_stay_unique(base, earlier)

  // The step leaves the other records' names alone, so any clash is with its own record.
  prove every other: RecordId, name: StoredName {
    if other != step.record {
      has_name(base, earlier + [step], other, name) == has_name(base, earlier, other, name)
    }
  }
}

internal proof fn stays_deleted(base: Records, steps: [Step], record: RecordId) {
  require can_be_made(base, steps) and value_at(base, steps, record, :key) is not none

  claim every step in steps { step.record != record or step.operation is not :delete }

  last = steps.last() else return
  spec earlier = steps[..steps.size - 1]
  prove fits(base, earlier, last)
  if value_at(base, earlier, record, :key) is not none {
    stays_deleted(base, earlier, record)
  } else {
    prove is_new(base, earlier, record)
  }
}

internal proof fn within_one_life(base: Records, steps: [Step], at: Int) {
  require can_be_made(base, steps) and 0 <= at < steps.size

  claim is_within_life(steps[..at], steps[at])

  if at < steps.size - 1 {
    within_one_life(base, steps[..steps.size - 1], at)
  } else if steps[at].operation is not :create(_) {
    stays_deleted(base, steps[..at], steps[at].record)
  }
}

internal proof fn names_are_given(base: Records, steps: [Step], at: Int) {
  require can_be_made(base, steps) and are_up_to_date(base, steps) and 0 <= at < steps.size

  claim gives_its_names(steps[at])

  if at < steps.size - 1 { names_are_given(base, steps[..steps.size - 1], at) }
}

internal proof fn sets_what_it_gives(base: Records, steps: [Step], at: Int, slot: Slot) {
  require are_up_to_date(base, steps) and 0 <= at < steps.size
  require steps[at].change.action.given(slot) is not none

  claim written(steps[at].operation, slot, none) is not none

  if at < steps.size - 1 { sets_what_it_gives(base, steps[..steps.size - 1], at, slot) }
}

// A record that's missing at some point, and there at the end, is created in between.
internal proof fn created_in_between(base: Records, steps: [Step], count: Int) {
  require can_be_made(base, steps) and 0 <= count <= steps.size

  claim every record: RecordId {
    if value_at(base, steps[..count], record, :key) is none
        and value_at(base, steps, record, :key) is not none {
      any later in count..steps.size { steps[later].creates(record) }
    }
  }

  if count == steps.size { return }
  created_in_between(base, steps[..steps.size - 1], count)
}

// None of the steps at these positions frees the name.
internal spec fn none_frees(steps: [Step], from: Int, to: Int, name: StoredName) -> Bool {
  every at in max(from, 0)..min(to, steps.size) { not steps[at].frees.has(name) }
}

// None of the steps at these positions takes the name.
internal spec fn none_takes(steps: [Step], from: Int, to: Int, name: StoredName) -> Bool {
  every at in max(from, 0)..min(to, steps.size) { not steps[at].takes.has(name) }
}

// A step frees a name just if some record loses it there, and that can only be the step's own.
internal proof fn frees_what_is_lost(base: Records, steps: [Step], at: Int, name: StoredName) {
  require are_up_to_date(base, steps) and 0 <= at < steps.size

  claim steps[at].frees.has(name)
    == (has_name(base, steps[..at], steps[at].record, name)
      and not has_name(base, steps[..at + 1], steps[at].record, name))
  claim every other: RecordId {
    if other != steps[at].record {
      has_name(base, steps[..at + 1], other, name) == has_name(base, steps[..at], other, name)
    }
  }

  if at < steps.size - 1 { frees_what_is_lost(base, steps[..steps.size - 1], at, name) }
}

internal proof fn kept_until_freed(
  base: Records,
  steps: [Step],
  from: Int,
  to: Int,
  name: StoredName,
) {
  require are_up_to_date(base, steps) and 0 <= from <= to <= steps.size
  require none_frees(steps, from, to, name)

  claim every count in from..=to, record: RecordId {
    if has_name(base, steps[..from], record, name) { has_name(base, steps[..count], record, name) }
  }

  if from == to { return }
  kept_until_freed(base, steps, from, to - 1, name)
  frees_what_is_lost(base, steps, to - 1, name)
}

// A step takes a name just if its own record gains it there.
internal proof fn takes_what_is_gained(base: Records, steps: [Step], at: Int, name: StoredName) {
  require are_up_to_date(base, steps) and 0 <= at < steps.size

  claim steps[at].takes.has(name)
    == (has_name(base, steps[..at + 1], steps[at].record, name)
      and not has_name(base, steps[..at], steps[at].record, name))

  if at < steps.size - 1 {
    takes_what_is_gained(base, steps[..steps.size - 1], at, name)
  }
}

internal proof fn held_since_taken(
  base: Records,
  steps: [Step],
  from: Int,
  to: Int,
  name: StoredName,
) {
  require are_up_to_date(base, steps) and 0 <= from <= to <= steps.size
  require none_takes(steps, from, to, name)

  claim every record: RecordId {
    if has_name(base, steps[..to], record, name) { has_name(base, steps[..from], record, name) }
  }

  if from == to { return }
  held_since_taken(base, steps, from, to - 1, name)
  takes_what_is_gained(base, steps, to - 1, name)
}
