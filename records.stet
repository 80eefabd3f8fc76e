// A set of keyed records, in which no two share a unique name.

must only panic explicitly

pub type Fields = Map<Text, Text>
pub data Record { key: Text, fields: Fields }

// A place in a record that holds one value.
pub type Slot = key | field(Text)

// A value that only one record may have in that slot: a key, or the value of a unique field.
pub data Name { slot: Slot, value: Text }

Name is Shown {
  fn text(self) -> Text {
    match @slot {
      :key => "the key {@value}"
      :field(field) => "the {field} {@value}"
    }
  }
}

pub data NameTaken { name: Name }

NameTaken is Shown {
  fn text(self) -> Text { "another record has {@name}" }
}

// Identifies a record for its whole life, whereas its key can change and then be reused.
internal type RecordId = Int

pub type Records {
  unique_fields: List<Text>,
  rows: Map<RecordId, Record> = Map(),
  holders: Map<Name, RecordId> = Map(),
}

// Fails if two of the records share a key, or a value in one of the unique fields.
internal fn Records.new(records: [Record], unique_fields: [Text] = []) -> Records fails NameTaken {
  var all = Records { unique_fields }
  for id, record in records { all.put(id, record) }
  all
}

pub fn Records.size(self) -> Int { @rows.size }

pub fn Records.get(self, key: Str) -> Record? { @row(try @id_of(key)) }

// Returns the records in the order of their keys.
pub fn Records.list(self) -> List<Record> {
  var records = @rows.values().map(in_field_order)
  records.sort_by(record => record.key[..])
  records
}

internal fn Records.id_of(self, key: Str) -> RecordId? {
  @holders.get(Name { slot: :key, value: key })
}

internal fn Records.row(self, id: RecordId) -> Record? { in_field_order(try @rows.get(id)) }

// Returns the unique names that a record holds.
internal fn Records.names(self, record: Record?) -> List<Name> {
  held = record else return []
  var names: List<Name> = [Name { slot: :key, value: held.key }]
  for field in @unique_fields {
    if held.fields.get(field) is some(value) { names.push(Name { slot: :field(field), value }) }
  }

  names
}

// Adds or replaces a record, or removes it if it's none. A refusal changes nothing.
internal fn Records.put(edit self, id: RecordId, record: Record?) fails NameTaken {
  wanted = @names(record)
  for name in wanted {
    if @holders.get(name) is some(holder) and holder != id { fail NameTaken { name } }
  }

  for name in @names(@rows.get(id)) { @holders.swap_remove(name) }
  for name in wanted { @holders[name] = id }
  if record is some(kept) { @rows[id] = kept } else { @rows.swap_remove(id) }
}

// A Map's order depends on its history. Sorting keeps that from showing which edit came first.
fn in_field_order(record: Record) -> Record {
  var pairs = record.fields.map((field, value) => (copy field, copy value))
  pairs.sort()
  Record { key: record.key, fields: Map.of_pairs(pairs) }
}
