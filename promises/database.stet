// What a list of changes does to a caller's database, which knows its records only by their keys.
// It says afresh what each action does, so as not to share a slip.

import ../changes { Change }
import ../records { Name, Record, Records, Slot, is_link, is_unique, text_in }

// Returns what the record with this key has in a slot, once the changes have been made in order.
pub spec fn stored(start: Records, list: [Change], key: Text, slot: Slot) -> Text? {
  last = list.last() else return start.text_by_key(key, slot)
  earlier = list[..list.size - 1]
  match last.action {
    :create(target, fields) if target == key => text_in(Record { key, fields }, slot)
    :set_field(target, field, value) if target == key and slot == :field(field) => value
    :rename(_, new_key) if new_key == key and slot == :key => key
    :rename(target, new_key) if new_key == key or target != key => {
      // The record moves to its new key, and every link to the old one is updated along with it.
      held = stored(start, earlier, if new_key == key { target } else { key }, slot)
      if is_link(start.link_fields, slot) and held == target { new_key } else { held }
    }
    :rename(target, _) | :delete(target) if target == key => none
    else => stored(start, earlier, key, slot)
  }
}

// The change finds its `before` record under its key, overwrites no other record, and breaks no
// unique index and no foreign key.
pub spec fn is_accepted(start: Records, earlier: [Change], change: Change) -> Bool {
  opaque

  keys_are_right = match change.action {
    :create(key, _) => stored(start, earlier, key, :key) is none
    :set_field(key, _, _) | :delete(key) => stored(start, earlier, key, :key) == key
    :rename(key, new_key) => {
      stored(start, earlier, key, :key) == key
        and (new_key == key or stored(start, earlier, new_key, :key) is none)
    }
  }

  keys_are_right
    and indexes_hold(start, earlier + [change])
    and foreign_keys_hold(start, earlier + [change])
    and every slot: Slot {
      text_in(change.before, slot) == stored(start, earlier, change.action.key(), slot)
    }
}

spec fn is_indexed(start: Records, list: [Change], key: Text, name: Name) -> Bool {
  is_unique(start.unique_fields, name.slot) and stored(start, list, key, name.slot) == name.value
}

pub spec fn indexes_hold(start: Records, list: [Change]) -> Bool {
  every a: Text, b: Text, name: Name {
    if is_indexed(start, list, a, name) and is_indexed(start, list, b, name) { a == b }
  }
}

pub spec fn foreign_keys_hold(start: Records, list: [Change]) -> Bool {
  every key: Text, slot: Slot, linked: Text {
    if is_link(start.link_fields, slot) and stored(start, list, key, slot) == linked {
      stored(start, list, linked, :key) == linked
    }
  }
}

pub spec fn are_accepted(start: Records, list: [Change]) -> Bool {
  last = list.last() else return true
  earlier = list[..list.size - 1]
  are_accepted(start, earlier) and is_accepted(start, earlier, last)
}

// A database that holds `start` accepts each change in turn, and then holds just `end`.
pub spec fn arrives_at(start: Records, list: [Change], end: Records) -> Bool {
  opaque

  are_accepted(start, list)
    and every key: Text, slot: Slot { stored(start, list, key, slot) == end.text_by_key(key, slot) }
}
