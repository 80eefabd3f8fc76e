// Why a list of steps stays true to its base as it's added to, restated and marked.

part of changes

internal proof fn same_outcome(a: [Step], b: [Step]) {
  require are_same_changes(a, b)

  claim every record: RecordId, slot: Slot, start: Value? {
    outcome(a, record, slot, start) == outcome(b, record, slot, start)
  }

  if a.size > 0 { same_outcome(a[..a.size - 1], b[..b.size - 1]) }
}

internal proof fn marks_dont_matter(base: Records, a: [Step], b: [Step]) {
  require only_marks_differ(a, b) and can_be_made(base, b) and are_up_to_date(base, b)

  claim can_be_made(base, a) and are_up_to_date(base, a)
  claim every record: RecordId, slot: Slot, start: Value? {
    outcome(a, record, slot, start) == outcome(b, record, slot, start)
  }

  can_be_made_again(base, a, b)
  if a.size > 0 { marks_dont_matter(base, a[..a.size - 1], b[..b.size - 1]) }
}

internal proof fn stays_up_to_date(
  base: Records,
  earlier: [Step],
  step: Step,
  before: Records,
  after: Records,
) {
  require are_up_to_date(base, earlier) and describes(step, before, after)
  require leads_to(base, earlier, before) and leads_to(base, earlier + [step], after)

  claim are_up_to_date(base, earlier + [step])
}

// Steps make no record but their own.
internal proof fn others_stay_absent(base: Records, steps: [Step]) {
  claim every record: RecordId {
    if is_new(base, steps, record) { value_at(base, steps, record, :key) is none }
  }

  if steps.size > 0 { others_stay_absent(base, steps[..steps.size - 1]) }
}

// `make` accepts just the steps that fit.
internal proof fn refused_unless_it_fits(
  base: Records,
  earlier: [Step],
  step: Step,
  records: Records,
) {
  require leads_to(base, earlier, records)
  require if step.operation is :create(_) { is_new(base, earlier, step.record) }

  claim is_refused(records, step.record, step.operation) == not fits(base, earlier, step)
}

internal proof fn same_fit(base: Records, a: [Step], b: [Step], one: Step, other: Step) {
  require are_same_changes(a, b) and is_same_change(one, other)

  claim fits(base, a, one) == fits(base, b, other)

  same_outcome(a, b)
  same_outcome(a + [one], b + [other])
}

internal proof fn can_be_made_again(base: Records, a: [Step], b: [Step]) {
  require are_same_changes(a, b) and can_be_made(base, b)

  claim can_be_made(base, a)

  if a.size > 0 {
    can_be_made_again(base, a[..a.size - 1], b[..b.size - 1])
    same_fit(base, a[..a.size - 1], b[..b.size - 1], a[a.size - 1], b[b.size - 1])
  }
}

internal proof fn each_one_fits(base: Records, steps: [Step], at: Int) {
  require can_be_made(base, steps) and 0 <= at < steps.size

  claim fits(base, steps[..at], steps[at])

  if at < steps.size - 1 { each_one_fits(base, steps[..steps.size - 1], at) }
}

internal spec fn has_no_clash(base: Records, steps: [Step]) -> Bool {
  every a: RecordId, b: RecordId, name: NameId {
    if a != b and has_name(base, steps, a, name) { not has_name(base, steps, b, name) }
  }
}

internal proof fn names_stay_unique(base: Records, steps: [Step]) {
  require can_be_made(base, steps)

  claim has_no_clash(base, steps)

  if steps.last() is some(last) {
    spec earlier = steps[..steps.size - 1]
    names_stay_unique(base, earlier)
  }
}

proof fn stays_deleted(base: Records, steps: [Step], record: RecordId) {
  require can_be_made(base, steps) and value_at(base, steps, record, :key) is not none

  claim every step in steps { step.record != record or step.operation is not :delete }

  last = steps.last() else return
  spec earlier = steps[..steps.size - 1]
  prove fits(base, earlier, last)
  if value_at(base, earlier, record, :key) is not none {
    stays_deleted(base, earlier, record)
  } else {
    prove is_new(base, earlier, record)
  }
}

internal proof fn within_one_life(base: Records, steps: [Step], at: Int) {
  require can_be_made(base, steps) and 0 <= at < steps.size

  claim is_within_life(steps[..at], steps[at])

  if at < steps.size - 1 {
    within_one_life(base, steps[..steps.size - 1], at)
  } else if steps[at].operation is not :create(_) {
    stays_deleted(base, steps[..at], steps[at].record)
  }
}
