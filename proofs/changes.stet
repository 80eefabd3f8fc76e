// Why a list of steps stays true to its base as it's added to, restated and marked.

part of changes

internal proof fn same_outcome(a: [Step], b: [Step]) {
  require are_same_changes(a, b)

  claim every record: RecordId, slot: Slot, start: Text? {
    outcome(a, record, slot, start) == outcome(b, record, slot, start)
  }

  if a.size > 0 { same_outcome(a[..a.size - 1], b[..b.size - 1]) }
}

internal proof fn marks_dont_matter(base: Records, a: [Step], b: [Step]) {
  require only_marks_differ(a, b) and are_up_to_date(base, b)

  claim are_up_to_date(base, a)
  claim every record: RecordId, slot: Slot, start: Text? {
    outcome(a, record, slot, start) == outcome(b, record, slot, start)
  }

  same_outcome(a, b)
  if a.size > 0 { marks_dont_matter(base, a[..a.size - 1], b[..b.size - 1]) }
}

internal proof fn stays_up_to_date(
  base: Records,
  earlier: [Step],
  step: Step,
  before: Records,
  after: Records,
) {
  require are_up_to_date(base, earlier) and describes(step, before, after)
  require leads_to(base, earlier, before) and leads_to(base, earlier + [step], after)

  claim are_up_to_date(base, earlier + [step])

  prove is_up_to_date(base, earlier, step)
}

// Steps make no record but their own.
internal proof fn others_stay_absent(base: Records, steps: [Step]) {
  claim every record: RecordId {
    if is_new(base, steps, record) { value_at(base, steps, record, :key) is none }
  }

  if steps.size > 0 { others_stay_absent(base, steps[..steps.size - 1]) }
}
