// Why making changes by key does the same as making their steps by record id.

part of database

spec fn listed(steps: [Step]) -> [Change] { steps.map(step => step.change) }

// The database has each record under its key, and nothing under any other key.
spec fn mirrors(base: Records, steps: [Step]) -> Bool {
  opaque

  (every key: Text, slot: Slot, record: RecordId {
    if key_at(base, steps, record) == key {
      stored(base, listed(steps), key, slot) == text_at(base, steps, record, slot)
    }
  })
    and every key: Text, slot: Slot {
      stored(base, listed(steps), key, slot) is none
        or any record: RecordId { key_at(base, steps, record) == key }
    }
}

proof fn keys_are_unique(base: Records, steps: [Step]) {
  require can_be_made(base, steps)

  claim every a: RecordId, b: RecordId, key: Text {
    if key_at(base, steps, a) == key and key_at(base, steps, b) == key { a == b }
  } by {
    // A key is a name like any other.
    changes.names_stay_unique(base, steps)
    prove changes.has_name(base, steps, a, NameId { slot: :key, value: :text(key) })
  }
}

proof fn still_mirrors(base: Records, earlier: [Step], step: Step) {
  require mirrors(base, earlier) and can_be_made(base, earlier)
  require fits(base, earlier, step) and is_up_to_date(base, earlier, step)

  claim mirrors(base, earlier + [step])

  spec steps = earlier + [step]
  keys_are_unique(base, earlier)
  keys_are_unique(base, steps)
  changes.others_stay_absent(base, earlier)
  prove identical(listed(steps), listed(earlier) + [step.change])
  prove every key: Text, slot: Slot, record: RecordId {
    if key_at(base, steps, record) == key {
      stored(base, listed(steps), key, slot) == text_at(base, steps, record, slot)
    }
  } by {
    if record != step.record {
      prove stored(base, listed(steps), key, slot) == stored(base, listed(earlier), key, slot)
    }
  }

  prove every key: Text, slot: Slot {
    if stored(base, listed(steps), key, slot) is not none {
      any record: RecordId { key_at(base, steps, record) == key }
    }
  } by {
    if key_at(base, steps, step.record) != key {
      prove stored(base, listed(earlier), key, slot) is not none
    }
  }
}

proof fn no_index_breaks(base: Records, steps: [Step]) {
  require mirrors(base, steps) and changes.has_no_clash(base, steps)

  claim indexes_hold(base, listed(steps))
}

proof fn one_is_accepted(base: Records, earlier: [Step], step: Step) {
  require mirrors(base, earlier) and can_be_made(base, earlier)
  require fits(base, earlier, step) and is_up_to_date(base, earlier, step)

  claim is_accepted(base, listed(earlier), step.change)

  prove indexes_hold(base, listed(earlier) + [step.change]) by {
    still_mirrors(base, earlier, step)
    changes.names_stay_unique(base, earlier + [step])
    no_index_breaks(base, earlier + [step])
    prove identical(listed(earlier + [step]), listed(earlier) + [step.change])
  }

  changes.others_stay_absent(base, earlier)
  if key_at(base, earlier + [step], step.record) is some(key) {
    prove changes.has_name(base, earlier + [step], step.record, NameId {
      slot: :key,
      value: :text(key),
    })

    prove every other: RecordId {
      if other != step.record { key_at(base, earlier, other) != key }
    }
  }
}

proof fn all_are_accepted(base: Records, steps: [Step]) {
  require can_be_made(base, steps) and are_up_to_date(base, steps)

  claim mirrors(base, steps) and are_accepted(base, listed(steps))

  last = steps.last() else return
  spec earlier = steps[..steps.size - 1]
  all_are_accepted(base, earlier)
  still_mirrors(base, earlier, last)
  one_is_accepted(base, earlier, last)
}

internal proof fn keeps_in_step(base: Records, steps: [Step], end: Records) {
  require can_be_made(base, steps) and are_up_to_date(base, steps)
  require changes.leads_to(base, steps, end)

  claim arrives_at(base, steps.map(step => step.change), end)

  all_are_accepted(base, steps)
  prove every record: RecordId, slot: Slot {
    end.value(record, slot) == value_at(base, steps, record, slot)
  }

  prove every key: Text, slot: Slot {
    stored(base, listed(steps), key, slot) == end.text_by_key(key, slot)
  }
}
