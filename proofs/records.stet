// Why records that store their links as ids behave as they would with keys.
//
// Keep each limit from `for_importers`, though the gate may pass without it. A user's release may
// not, as proofs/for_importers.stet explains.

part of records

// A link is shown by a key, and no two records have the same one.
internal proof fn read_alike(all: Records, slot: Slot, a: Value?, b: Value?) {
  require suits(all.link_fields, slot, a) and suits(all.link_fields, slot, b)
  require all.reading(a) is not none

  claim (all.reading(a) == all.reading(b)) == (a == b)

  if a is some(:link(target)) and all.key(target) is some(key) {
    prove all.holders.get(StoredName { slot: :key, value: :text(key) }) == target
  }
}

proof fn keys_name_one_record(all: Records) {
  claim every a: RecordId, b: RecordId {
    if a != b and all.key(a) is not none { all.key(a) != all.key(b) }
  } by {
    names_are_unique(all, a, b, :key)
  }
}

// Whatever is stored can be shown, and is of its slot's kind.
internal proof fn is_readable(all: Records, id: RecordId, slot: Slot) {
  claim (all.text(id, slot) is none) == (all.value(id, slot) is none)
  claim suits(all.link_fields, slot, all.value(id, slot))
  claim all.value(id, slot) is none or all.key(id) is not none
  claim if all.value(id, slot) is some(:link(target)) { all.key(target) is not none }
}

// These are the listed records, except that only the first `linked` of them have their links.
spec fn Records.are_loaded(self, records: [Record], linked: Int) -> Bool {
  every id: RecordId, slot: Slot {
    @text(id, slot)
      == if id >= linked and is_link(@link_fields, slot) {
        none
      } else {
        text_in(records.get(id), slot)
      }
  }
}

// A record that clashes with those loaded so far clashes with one in the list.
proof fn clash_is_listed(all: Records, records: [Record], id: RecordId, row: Row) {
  require 0 <= id < records.size
  require every other: RecordId, slot: Slot {
    all.text(other, slot) is none or all.text(other, slot) == text_in(records.get(other), slot)
  }

  require every slot: Slot {
    value_in(row, slot) is none or all.reading(value_in(row, slot)) == text_in(records[id], slot)
  }

  claim if all.would_clash(id, row) { have_a_clash(records, all.unique_fields) }
}

// A list that could be loaded has nothing wrong with it.
proof fn has_no_fault(all: Records, records: [Record]) {
  require all.are_just(records)
  require for_importers.size_is_in_range(records.size)

  claim not have_a_clash(records, all.unique_fields)
  claim not have_a_broken_link(records, all.link_fields)

  prove every later in 0..records.size, earlier in 0..later, slot: Slot {
    if is_unique(all.unique_fields, slot) and text_in(records[later], slot) is not none {
      text_in(records[later], slot) != text_in(records[earlier], slot)
    }
  } by {
    prove all.shows(later, records.get(later)) and all.shows(earlier, records.get(earlier))
    names_are_unique(all, later, earlier, slot)
  }

  prove every id, holder in records, field in all.link_fields {
    if holder.fields.get(field) is some(key) {
      any record in records { record.key == key }
    }
  } by {
    is_readable(all, id, :field(field))
  }
}

spec fn is_put(before: Records, after: Records, id: RecordId, row: Row) -> Bool {
  after.link_fields == before.link_fields and every other: RecordId, slot: Slot {
    after.value(other, slot)
      == if other == id { value_in(row, slot) } else { before.value(other, slot) }
  }
}

proof fn one_more_loaded(
  before: Records,
  after: Records,
  records: [Record],
  id: RecordId,
  row: Row,
) {
  require 0 <= id < records.size
    and before.are_loaded(records[..id], 0)
    and is_put(before, after, id, row)
  require row.key == records[id].key and every field: Text {
    row.fields.get(field)
      == if before.link_fields.has(field) { none } else { as_value(records[id].fields.get(field)) }
  }

  claim after.are_loaded(records[..id + 1], 0)

  prove every other: RecordId, slot: Slot {
    if other != id { after.text(other, slot) == before.text(other, slot) }
  }
}

proof fn keys_are_loaded(all: Records, records: [Record], linked: Int) {
  require all.are_loaded(records, linked)
  require for_importers.size_is_in_range(records.size)

  claim every id, record in records { all.key(id) == record.key }

  claim every key: Text {
    if all.id_of(key) is none {
      not any record in records { record.key == key }
    }
  }
}

proof fn one_more_linked(
  before: Records,
  after: Records,
  records: [Record],
  id: RecordId,
  row: Row,
) {
  require 0 <= id < records.size
    and before.are_loaded(records, id)
    and is_put(before, after, id, row)
  require every slot: Slot {
    before.reading(value_in(row, slot)) == text_in(records[id], slot)
  }

  claim after.are_loaded(records, id + 1)

  prove every value: Value? { after.reading(value) == before.reading(value) }
}

internal proof fn links_lead_somewhere(all: Records, key: Text, field: Text) {
  claim if all.link_fields.has(field) and all.text_by_key(key, :field(field)) is not none {
    any target: RecordId { all.key(target) == all.text_by_key(key, :field(field)) }
  }
}

proof fn links_are_in_link_fields(all: Records, id: RecordId) {
  claim every target: RecordId, slot: Slot {
    if all.value(id, slot) == Value.link(target) {
      slot is :field(field)
        and all.link_fields.has(field)
        and links_by(all.rows.get(id), field, target)
    }
  }

  claim every target: RecordId, field: Text {
    links_by(all.rows.get(id), field, target)
      == (all.value(id, :field(field)) == Value.link(target))
  }
}

proof fn index_has_just_the_links(all: Records, target: RecordId) {
  require for_importers.id_is_in_range(target)

  claim every holder: RecordId, slot: Slot {
    if holder != target and all.value(holder, slot) == Value.link(target) {
      slot is :field(field) and lists_link(all.incoming, target, StoredLink { holder, field })
    }
  }

  claim if all.incoming.get(target) is some(incoming) {
    every link in incoming.keys() {
      link.holder != target and all.value(link.holder, :field(link.field)) == Value.link(target)
    }
  }
}

// Different links still differ when each holder is shown by its key.
proof fn shown_links_differ(all: Records, stored: [StoredLink], shown: [Link]) {
  require every later in 0..stored.size, earlier in 0..later { stored[earlier] != stored[later] }
  require shown.size == stored.size and every at, link in stored {
    all.key(link.holder) == shown[at].key and link.field == shown[at].field
  }

  claim shown.all_distinct(link => link)

  prove every later in 0..shown.size, earlier in 0..later { shown[earlier] != shown[later] } by {
    spec (a, b) = (stored[earlier], stored[later])
    if a.holder != b.holder { names_are_unique(all, a.holder, b.holder, :key) }
  }
}
