// The terms that claims use for a set of records, and the promise that no two share a name.

part of records

// Returns what a record stores in a slot. A record that doesn't exist has nothing in any.
internal spec fn value_in(row: Row?, slot: Slot) -> Value? {
  held = try row
  match slot {
    :key => :text(held.key)
    :field(field) => held.fields.get(field)
  }
}

// Returns the text in a slot of a record as a caller sees it, or none if there's no record.
internal spec fn text_in(record: Record?, slot: Slot) -> Text? {
  held = try record
  match slot {
    :key => held.key
    :field(field) => held.fields.get(field)
  }
}

internal spec fn as_text(value: Value?) -> Text? {
  if value is some(:text(text)) { text } else { none }
}

spec fn as_value(text: Text?) -> Value? { :text(try text) }

internal spec fn Records.value(self, id: RecordId, slot: Slot) -> Value? {
  value_in(@rows.get(id), slot)
}

internal spec fn Records.key(self, id: RecordId) -> Text? { as_text(@value(id, :key)) }

// Returns what a caller sees of a value. For a link, that's the key that its record has now.
internal spec fn Records.reading(self, value: Value?) -> Text? {
  if value is some(:link(target)) { @key(target) } else { as_text(value) }
}

internal spec fn Records.text(self, id: RecordId, slot: Slot) -> Text? {
  @reading(@value(id, slot))
}

// Returns what the record with this key shows in a slot, or none if there's no such record.
internal spec fn Records.text_by_key(self, key: Text, slot: Slot) -> Text? {
  claim every id: RecordId {
    if @key(id) == key { result == @text(id, slot) }
  }

  claim result is none or any id: RecordId { @key(id) == key }

  proof keys_name_one_record(self)

  @text(try @rows.keys().first_where(id => @key(id) == key), slot)
}

// The record is the one with this id, as a caller should see it.
internal spec fn Records.shows(self, id: RecordId, record: Record?) -> Bool {
  every slot: Slot { text_in(record, slot) == @text(id, slot) }
}

internal spec fn Records.has_name(self, id: RecordId, name: StoredName) -> Bool {
  holds(@unique_fields, @rows.get(id), name)
}

// Some record has this name, in the keys and the text that a caller sees.
internal spec fn Records.is_in_use(self, name: Name) -> Bool {
  is_unique(@unique_fields, name.slot) and any id: RecordId { @text(id, name.slot) == name.value }
}

internal spec fn is_unique(unique_fields: [Text], slot: Slot) -> Bool {
  match slot {
    :key => true
    :field(field) => unique_fields.has(field)
  }
}

internal spec fn is_link(link_fields: [Text], slot: Slot) -> Bool {
  slot is :field(field) and link_fields.has(field)
}

// The value is of the kind that the slot holds.
internal spec fn suits(link_fields: [Text], slot: Slot, value: Value?) -> Bool {
  value is none or (value is some(:link(_))) == is_link(link_fields, slot)
}

// If the value is a link, it's to one of these records or to its own holder.
internal spec fn Records.finds(self, holder: RecordId, value: Value?) -> Bool {
  if value is some(:link(target)) { target == holder or @value(target, :key) is not none }
}

// Another record links to this one.
internal spec fn Records.is_linked_to(self, target: RecordId) -> Bool {
  any holder: RecordId, slot: Slot {
    holder != target and @value(holder, slot) == Value.link(target)
  }
}

// The list has just the other records' links to this one, sorted by key and then by field.
internal spec fn Records.are_links_to(self, links: [Link], target: RecordId) -> Bool {
  (every link in links {
    any holder: RecordId {
      holder != target
        and @key(holder) == link.key
        and @value(holder, :field(link.field)) == Value.link(target)
    }
  })
    and (every holder: RecordId, field: Text {
      if holder != target and @value(holder, :field(field)) == Value.link(target) {
        any link in links { @key(holder) == link.key and link.field == field }
      }
    })
    and every at in 1..links.size {
      (links[at - 1].key, links[at - 1].field) < (links[at].key, links[at].field)
    }
}

// The row has a name that a record other than this one holds.
spec fn Records.would_clash(self, id: RecordId, row: Row) -> Bool {
  any other: RecordId, name: StoredName {
    other != id and holds(@unique_fields, row, name) and @has_name(other, name)
  }
}

spec fn holds(unique_fields: [Text], row: Row?, name: StoredName) -> Bool {
  is_unique(unique_fields, name.slot) and value_in(row, name.slot) == name.value
}

spec fn links_by(row: Row?, field: Text, target: RecordId) -> Bool {
  value_in(row, :field(field)) == Value.link(target)
}

// The index has this link among those to the target.
spec fn lists_link(incoming: Incoming, target: RecordId, link: StoredLink) -> Bool {
  incoming.get(target) is some(links) and links.has(link)
}

// Two of the records share a key, or a value in a unique field.
internal spec fn have_a_clash(records: [Record], unique_fields: [Text]) -> Bool {
  any later in 0..records.size, earlier in 0..later, slot: Slot {
    is_unique(unique_fields, slot)
      and text_in(records[later], slot) is not none
      and text_in(records[later], slot) == text_in(records[earlier], slot)
  }
}

// One of the records has a link that names none of them.
internal spec fn have_a_broken_link(records: [Record], link_fields: [Text]) -> Bool {
  any holder in records, field in link_fields {
    holder.fields.get(field) is some(key) and not any record in records { record.key == key }
  }
}

// These are just the listed records, and each one's id is its position.
internal spec fn Records.are_just(self, records: [Record]) -> Bool {
  every id: RecordId { @shows(id, records.get(id)) }
}

// No two records share a key, or a value in a unique field.
pub proof fn names_are_unique(all: Records, a: RecordId, b: RecordId, slot: Slot) {
  require a != b and all.value(a, slot) is not none
  require if slot is :field(field) { all.unique_fields.has(field) }

  claim all.value(a, slot) != all.value(b, slot) and all.text(a, slot) != all.text(b, slot)

  if all.value(a, slot) is some(value) { prove all.holders.get(StoredName { slot, value }) == a }
  read_alike(all, slot, all.value(a, slot), all.value(b, slot))
}

// The value is what this slot would store for the text.
internal spec fn Records.stands_for(self, value: Value?, slot: Slot, text: Text?) -> Bool {
  (value is none) == (text is none) and @reading(value) == text and suits(@link_fields, slot, value)
}

// Returns what a slot would store for a text, or none if it's a link that names no record.
internal spec fn Records.value_for(self, slot: Slot, text: Text) -> Value? {
  if is_link(@link_fields, slot) { :link(try @id_of(text)) } else { :text(text) }
}

// The records rule out a text for one slot of this record, since it's a link that names no record,
// or a name that another record has.
internal spec fn Records.refuses_text(self, id: RecordId, slot: Slot, text: Text) -> Bool {
  (is_link(@link_fields, slot) and @id_of(text) is none)
    or (is_unique(@unique_fields, slot)
      and any other: RecordId { other != id and @text(other, slot) == text })
}
