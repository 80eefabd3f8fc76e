// A set of keyed records, in which no two share a unique name.

must only panic explicitly

import ./wording { word }

pub type Fields = Map<Text, Text>
pub data Record { key: Text, fields: Fields }

// A place in a record that holds one value.
pub type Slot = key | field(Text)

// A value that only one record may have in that slot: a key, or the value of a unique field.
pub data Name { slot: Slot, value: Text }

Name is Shown {
  fn text(self) -> Text {
    match @slot {
      :key => "the key {word(@value)}"
      :field("key") => "the field key {word(@value)}"  // This isn't the record's key.
      :field(field) => "the {word(field)} {word(@value)}"
    }
  }
}

pub data NameTaken { name: Name }

NameTaken is Shown {
  fn text(self) -> Text { "another record has {@name}" }
}

// Identifies a record for its whole life, whereas its key can change and then be reused.
internal type RecordId = Int

pub type Records {
  internal readonly unique_fields: List<Text>,
  rows: Map<RecordId, Record> = Map(),
  holders: Map<Name, RecordId> = Map(),
}
  // The index says exactly who holds each name.
  claim every id: RecordId, name: Name {
    (@holders.get(name) == id) == holds(@unique_fields, @rows.get(id), name)
  }

// Returns what a record has in a slot. A record that doesn't exist has nothing in any.
internal spec fn value_in(record: Record?, slot: Slot) -> Text? {
  held = try record
  match slot {
    :key => held.key
    :field(field) => held.fields.get(field)
  }
}

spec fn is_same_record(a: Record, b: Record) -> Bool {
  a.key == b.key and every field: Text { a.fields.get(field) == b.fields.get(field) }
}

internal spec fn Records.value(self, id: RecordId, slot: Slot) -> Text? {
  value_in(@rows.get(id), slot)
}

// Returns what the record with this key has in a slot, or none if there's no such record.
internal spec fn Records.value_by_key(self, key: Text, slot: Slot) -> Text? {
  claim every id: RecordId {
    if @value(id, :key) == key { result == @value(id, slot) }
  }

  claim result is none or any id: RecordId { @value(id, :key) == key }

  @value(try @holders.get(Name { slot: :key, value: key }), slot)
}

internal spec fn Records.has_name(self, id: RecordId, name: Name) -> Bool {
  holds(@unique_fields, @rows.get(id), name)
}

internal spec fn is_unique(unique_fields: [Text], slot: Slot) -> Bool {
  match slot {
    :key => true
    :field(field) => unique_fields.has(field)
  }
}

spec fn holds(unique_fields: [Text], record: Record?, name: Name) -> Bool {
  is_unique(unique_fields, name.slot) and value_in(record, name.slot) == name.value
}

// Two of the records share a key, or a value in a unique field.
internal spec fn have_a_clash(records: [Record], unique_fields: [Text]) -> Bool {
  any later in 0..records.size, earlier in 0..later, name: Name {
    holds(unique_fields, records[later], name) and holds(unique_fields, records[earlier], name)
  }
}

// These are just the listed records, and each one's id is its position.
internal spec fn Records.are_just(self, records: [Record]) -> Bool {
  every id: RecordId, slot: Slot { @value(id, slot) == value_in(records.get(id), slot) }
}

// No two records share a key, or a value in a unique field.
pub proof fn names_are_unique(all: Records, a: RecordId, b: RecordId, slot: Slot) {
  require a != b and all.value(a, slot) is not none
  require if slot is :field(field) { all.unique_fields.has(field) }

  claim all.value(a, slot) != all.value(b, slot)

  if all.value(a, slot) is some(value) { prove all.holders.get(Name { slot, value }) == a }
}

// Fails if two of the records share a key, or a value in one of the unique fields.
internal fn Records.new(records: [Record], unique_fields: [Text] = []) -> Records fails NameTaken {
  claim fails == have_a_clash(records, unique_fields)
  claim if succeeds {
    result.are_just(records) and result.unique_fields == unique_fields
  }

  var all = Records { unique_fields }
  for id, record in records {
    invariant all.are_just(records[..id]) and all.unique_fields == unique_fields

    all.put(id, record)
  }

  all
}

pub fn Records.size(self) -> Int { @rows.size }

pub fn Records.get(self, key: Str) -> Record? {
  claim if result is some(record) {
    record.key == key and any id: RecordId { @value(id, :key) == key }
  }

  claim every id: RecordId, slot: Slot {
    if @value(id, :key) == key { value_in(result, slot) == @value(id, slot) }
  }

  claim every slot: Slot { value_in(result, slot) == @value_by_key(key, slot) }

  @row(try @id_of(key))
}

// Returns the records in the order of their keys.
pub fn Records.list(self) -> List<Record> {
  claim result.size == @size()
  claim every at in 1..result.size { result[at - 1].key <= result[at].key }
  claim every _, row in @rows {
    any record in result { is_same_record(record, row) }
  }

  claim every record in result {
    any _, row in @rows { is_same_record(record, row) }
  }

  var records = @rows.values().map(in_field_order)
  records.sort_by(record => record.key[..])
  records
}

internal fn Records.id_of(self, key: Str) -> RecordId? {
  claim every id: RecordId { (result == id) == (@value(id, :key) == key) }

  @holders.get(Name { slot: :key, value: key })
}

internal fn Records.has(self, id: RecordId) -> Bool { @rows.has(id) }

internal fn Records.row(self, id: RecordId) -> Record? {
  claim every slot: Slot { value_in(result, slot) == @value(id, slot) }

  in_field_order(try @rows.get(id))
}

// Returns the unique names that a record holds.
internal fn Records.names(self, record: Record?) -> List<Name> {
  claim every name: Name { result.has(name) == holds(@unique_fields, record, name) }

  held = record else return []
  var names: List<Name> = [Name { slot: :key, value: held.key }]
  for field in @unique_fields {
    if held.fields.get(field) is some(value) { names.push(Name { slot: :field(field), value }) }
  }

  names
}

// Adds or replaces a record, or removes it if it's none. A refusal changes nothing.
internal fn Records.put(edit self, id: RecordId, record: Record?) fails NameTaken {
  claim fails == any other: RecordId, name: Name {
    other != id
      and holds(@unique_fields, record, name)
      and holds(@unique_fields, (old @rows).get(other), name)
  }

  claim if fails { identical(self, old self) }
  claim @unique_fields == old @unique_fields
  claim if succeeds {
    every other: RecordId, slot: Slot {
      @value(other, slot)
        == if other == id { value_in(record, slot) } else { (old self).value(other, slot) }
    }
  }

  wanted = @names(record)
  for name in wanted {
    if @holders.get(name) is some(holder) and holder != id {
      prove holds(@unique_fields, record, name) and holds(@unique_fields, @rows.get(holder), name)
      fail NameTaken { name }
    }
  }

  hand_over(edit @holders, id, @names(@rows.get(id)), wanted)
  if record is some(kept) { @rows[id] = kept } else { @rows.swap_remove(id) }
}

// Frees the names that a record held, and gives it the ones that it wants.
fn hand_over(edit holders: Map<Name, RecordId>, id: RecordId, held: [Name], wanted: [Name]) {
  claim every name: Name {
    holders.get(name)
      == if wanted.has(name) {
        some(id)
      } else if held.has(name) {
        none
      } else {
        (old holders).get(name)
      }
  }

  for name in held { holders.swap_remove(name) }
  for name in wanted { holders[name] = id }
}

// A Map's order depends on its history. Sorting keeps that from showing which edit came first.
fn in_field_order(record: Record) -> Record {
  claim is_same_record(result, record)

  var fields = Fields()
  for field in record.fields.keys().sorted() { fields[field] = record.fields[field] }
  Record { key: record.key, fields }
}
