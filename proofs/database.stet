// Why making changes by key does the same as making their steps by record id.
//
// Keep each limit from `for_importers`, though the gate may pass without it. A user's release may
// not, as proofs/for_importers.stet explains.

import ../changes {
  Action, Change, Step, are_up_to_date, can_be_made, fits, is_up_to_date, key_at, text_at, value_at,
}
import ../promises/database {
  are_accepted, arrives_at, foreign_keys_hold, indexes_hold, is_accepted, stored,
}
import ../records {
  Name, RecordId, Records, Slot, StoredName, Value, is_link, is_unique, suits, text_in,
}
import ./for_importers

spec fn listed(steps: [Step]) -> [Change] { steps.map(step => step.change) }

// The database has each record under its key, and nothing under any other key.
spec fn mirrors(base: Records, steps: [Step]) -> Bool {
  opaque

  (every key: Text, slot: Slot, record: RecordId {
    if key_at(base, steps, record) == key {
      stored(base, listed(steps), key, slot) == text_at(base, steps, record, slot)
    }
  })
    and every key: Text, slot: Slot {
      stored(base, listed(steps), key, slot) is none
        or any record: RecordId { key_at(base, steps, record) == key }
    }
}

// The step can follow the earlier ones in a real list, and is stated rightly there.
spec fn comes_next(base: Records, earlier: [Step], step: Step) -> Bool {
  for_importers.size_is_in_range(earlier.size + 1)
    and can_be_made(base, earlier)
    and fits(base, earlier, step)
    and is_up_to_date(base, earlier, step)
}

proof fn keys_are_unique(base: Records, steps: [Step], a: RecordId, b: RecordId) {
  require can_be_made(base, steps)
  require for_importers.id_is_in_range(a) and for_importers.id_is_in_range(b)

  claim a == b or key_at(base, steps, a) is none or key_at(base, steps, a) != key_at(base, steps, b)

  // A key is a name like any other.
  changes.names_stay_unique(base, steps)
  prove every value: Value {
    if value_at(base, steps, a, :key) == value and value_at(base, steps, b, :key) == value {
      a == b
    }
  } by {
    prove changes.has_name(base, steps, a, StoredName { slot: :key, value })
  }
}

// What a slot shows is of its kind, and a link shows the key of a record that's there.
proof fn what_is_shown(base: Records, steps: [Step], record: RecordId, slot: Slot) {
  require changes.links_hold(base, steps)
  require for_importers.id_is_in_range(record)

  claim (text_at(base, steps, record, slot) is none)
    == (value_at(base, steps, record, slot) is none)
  claim text_at(base, steps, record, :key) == key_at(base, steps, record)
  claim (key_at(base, steps, record) is none) == (value_at(base, steps, record, :key) is none)
  claim suits(base.link_fields, slot, value_at(base, steps, record, slot))
  claim every target: RecordId {
    if value_at(base, steps, record, slot) == Value.link(target) {
      key_at(base, steps, target) is not none
    }
  }
}

// What a slot of one record shows after an action, if the database changes it as `stored` says.
spec fn shown_after(
  link_fields: [Text],
  action: Action,
  is_own: Bool,
  slot: Slot,
  before: Text?,
) -> Text? {
  match action {
    :create(_, _) | :delete(_) if is_own => action.given(slot)
    :set_field(_, field, value) if is_own and slot == :field(field) => value
    :rename(_, new_key) if is_own and slot == :key => new_key
    :rename(key, new_key) if is_link(link_fields, slot) and before == key => new_key
    else => before
  }
}

proof fn one_slot_follows(
  base: Records,
  earlier: [Step],
  step: Step,
  record: RecordId,
  slot: Slot,
) {
  require comes_next(base, earlier, step)
  require for_importers.id_is_in_range(record)

  claim text_at(base, earlier + [step], record, slot) == shown_after(
    base.link_fields,
    step.change.action,
    record == step.record,
    slot,
    text_at(base, earlier, record, slot),
  )

  spec steps = earlier + [step]
  spec before = value_at(base, earlier, record, slot)
  what_is_shown(base, earlier, record, slot)
  what_is_shown(base, steps, record, slot)
  prove changes.is_stated(base, earlier, step, step.change.action)
  prove value_at(base, steps, record, slot) == changes.value_after(step, record, slot, before)
  prove step.change.action.given(slot)
    == changes.reading_at(base, steps, changes.written(step.operation, slot, none))
  prove step.change.action.given(:key)
    == changes.reading_at(base, steps, changes.written(step.operation, :key, none))
  if before is some(:link(target)) {
    keys_are_unique(base, earlier, target, step.record)
    changes.others_stay_absent(base, earlier)
    prove value_at(base, steps, target, :key)
      == changes.value_after(step, target, :key, value_at(base, earlier, target, :key))
  }
}

proof fn one_key_follows(base: Records, earlier: [Step], step: Step, record: RecordId) {
  require comes_next(base, earlier, step)
  require for_importers.id_is_in_range(record)

  claim key_at(base, earlier + [step], record) == shown_after(
    base.link_fields,
    step.change.action,
    record == step.record,
    :key,
    key_at(base, earlier, record),
  )
}

// The action's key is its own record's, and no other record has that or the one that it's given.
proof fn keys_are_its_own(base: Records, earlier: [Step], step: Step, other: RecordId) {
  require comes_next(base, earlier, step)
  require for_importers.id_is_in_range(other)

  spec action = step.change.action
  claim if action is :create(_, _) {
    key_at(base, earlier, step.record) is none
  } else {
    key_at(base, earlier, step.record) == action.key()
  }

  claim if other != step.record and key_at(base, earlier, other) is some(key) {
    key != action.key() and action.given(:key) != key
  }

  changes.others_stay_absent(base, earlier)
  keys_are_unique(base, earlier, other, step.record)
  keys_are_unique(base, earlier + [step], other, step.record)
}

proof fn still_mirrors(base: Records, earlier: [Step], step: Step) {
  require mirrors(base, earlier) and comes_next(base, earlier, step)

  claim mirrors(base, earlier + [step])

  spec steps = earlier + [step]
  prove identical(listed(steps), listed(earlier) + [step.change])
  prove every key: Text, slot: Slot, record: RecordId {
    if key_at(base, steps, record) == key {
      stored(base, listed(steps), key, slot) == text_at(base, steps, record, slot)
    }
  } by {
    one_slot_follows(base, earlier, step, record, slot)
    one_key_follows(base, earlier, step, record)
    keys_are_its_own(base, earlier, step, record)
  }

  prove every key: Text, slot: Slot {
    if stored(base, listed(steps), key, slot) is not none {
      any record: RecordId { key_at(base, steps, record) == key }
    }
  } by {
    keys_are_its_own(base, earlier, step, step.record)
    if key_at(base, steps, step.record) != key {
      prove every record: RecordId {
        if key_at(base, earlier, record) == key { key_at(base, steps, record) == key }
      }
    }
  }
}

proof fn no_index_breaks(base: Records, steps: [Step]) {
  require mirrors(base, steps) and can_be_made(base, steps)

  claim indexes_hold(base, listed(steps))

  changes.names_stay_unique(base, steps)
  changes.links_stay_whole(base, steps)
  prove every a: RecordId, b: RecordId, name: Name {
    if is_unique(base.unique_fields, name.slot)
        and text_at(base, steps, a, name.slot) == name.value
        and text_at(base, steps, b, name.slot) == name.value {
      a == b
    }
  } by {
    if value_at(base, steps, a, name.slot) is some(value) {
      if value is :link(one) and value_at(base, steps, b, name.slot) is some(:link(other)) {
        keys_are_unique(base, steps, one, other)
      }

      prove changes.has_name(base, steps, a, StoredName { slot: name.slot, value })
    }
  }
}

proof fn no_foreign_key_breaks(base: Records, steps: [Step]) {
  require mirrors(base, steps) and can_be_made(base, steps)

  claim foreign_keys_hold(base, listed(steps))

  prove every record: RecordId, slot: Slot, linked: Text {
    if is_link(base.link_fields, slot) and text_at(base, steps, record, slot) == linked {
      stored(base, listed(steps), linked, :key) == linked
    }
  }
}

proof fn one_is_accepted(base: Records, earlier: [Step], step: Step) {
  require mirrors(base, earlier) and comes_next(base, earlier, step)

  claim is_accepted(base, listed(earlier), step.change)

  spec list = listed(earlier) + [step.change]
  spec action = step.change.action
  prove indexes_hold(base, list) and foreign_keys_hold(base, list) by {
    still_mirrors(base, earlier, step)
    no_index_breaks(base, earlier + [step])
    no_foreign_key_breaks(base, earlier + [step])
  }

  keys_are_its_own(base, earlier, step, step.record)
  prove every other: RecordId {
    if other != step.record and key_at(base, earlier, other) is some(key) {
      key != action.key() and action.given(:key) != key
    }
  } by {
    keys_are_its_own(base, earlier, step, other)
  }

  what_is_shown(base, earlier, step.record, :key)
  prove every slot: Slot {
    text_in(step.change.before, slot) == stored(base, listed(earlier), action.key(), slot)
  }
}

proof fn all_are_accepted(base: Records, steps: [Step]) {
  require can_be_made(base, steps) and are_up_to_date(base, steps)
  require for_importers.size_is_in_range(steps.size)

  claim mirrors(base, steps) and are_accepted(base, listed(steps))

  last = steps.last() else return
  spec earlier = steps[..steps.size - 1]
  all_are_accepted(base, earlier)
  still_mirrors(base, earlier, last)
  one_is_accepted(base, earlier, last)
}

pub proof fn keeps_in_step(base: Records, steps: [Step], end: Records) {
  require can_be_made(base, steps) and are_up_to_date(base, steps)
  require changes.leads_to(base, steps, end)
  require for_importers.size_is_in_range(steps.size)

  claim arrives_at(base, steps.map(step => step.change), end)

  all_are_accepted(base, steps)
  prove every record: RecordId, slot: Slot {
    end.value(record, slot) == value_at(base, steps, record, slot)
  }

  prove every record: RecordId { end.key(record) == key_at(base, steps, record) }
  prove every record: RecordId, slot: Slot {
    end.text(record, slot) == text_at(base, steps, record, slot)
  }

  prove every key: Text, slot: Slot {
    stored(base, listed(steps), key, slot) == end.text_by_key(key, slot)
  }
}
