// A set of keyed records, in which no two share a unique name and no link is broken.

part promises/records, proofs/records

must only panic explicitly

import ./proofs/for_importers
import ./wording { word }

pub type Fields = Map<Text, Text>
pub data Record { key: Text, fields: Fields }

// A place in a record that holds one value.
pub type Slot = key | field(Text)

// A value that only one record may have in that slot: a key, or the value of a unique field.
pub data Name { slot: Slot, value: Text }

Name is Shown {
  fn text(self) -> Text {
    match @slot {
      :key => "the key {word(@value)}"
      :field("key") => "the field key {word(@value)}"  // This isn't the record's key.
      :field(field) => "the {word(field)} {word(@value)}"
    }
  }
}

pub data NameTaken { name: Name }

NameTaken is Shown {
  fn text(self) -> Text { "another record has {@name}" }
}

pub data NoRecord { key: Text }

NoRecord is Shown {
  fn text(self) -> Text { "no record has the key {word(@key)}" }
}

// Where a link is: the key of the record that holds it, and its field there.
pub data Link { key: Text, field: Text }

// The record can't be deleted while other records have these links to it. They're sorted by key
// and then by field.
pub data StillLinked { key: Text, links: List<Link> } where links.size > 0

StillLinked is Shown {
  fn text(self) -> Text {
    first = "the field {word(@links[0].field)} of {word(@links[0].key)}"
    "{word(@key)} is still linked to by {first} ({@links.size.with_noun("link")} in all)"
  }
}

// Identifies a record for its whole life, whereas its key can change and then be reused.
internal type RecordId = Int

// What a slot stores. A link holds its record's id, and only gets a key when it's shown, so a
// rename has nothing else to update.
internal type Value = text(Text) | link(RecordId)

// A Record, a Name and a Link as they're stored.
internal data Row { key: Text, fields: Map<Text, Value> }
internal data StoredName { slot: Slot, value: Value }
data StoredLink { holder: RecordId, field: Text }

// For each record that others link to, where those links are.
type Incoming = Map<RecordId, Set<StoredLink>>

pub type Records {
  internal readonly unique_fields: List<Text>,
  internal readonly link_fields: List<Text>,
  rows: Map<RecordId, Row> = Map(),
  holders: Map<StoredName, RecordId> = Map(),
  incoming: Incoming = Map(),
}
  // No link points at a missing record. Link fields hold only links, and other slots hold none.
  claim every id: RecordId, slot: Slot {
    value = value_in(@rows.get(id), slot)
    suits(@link_fields, slot, value) and if value is some(:link(target)) { @rows.has(target) }
  }

  // The indexes say exactly who holds each name, and who else links to each record.
  claim every id: RecordId, name: StoredName {
    (@holders.get(name) == id) == holds(@unique_fields, @rows.get(id), name)
  }

  claim every target: RecordId, link: StoredLink {
    lists_link(@incoming, target, link)
      == (link.holder != target and links_by(@rows.get(link.holder), link.field, target))
  }

// Fails if two of the records share a key or a value in one of the unique fields, or if a link
// names none of them.
internal fn Records.new(
  records: [Record],
  unique_fields: [Text] = [],
  link_fields: [Text] = [],
) -> Records fails NameTaken | NoRecord {
  claim fails == (have_a_clash(records, unique_fields) or have_a_broken_link(records, link_fields))
  claim if succeeds {
    result.are_just(records)
      and result.unique_fields == unique_fields
      and result.link_fields == link_fields
  }

  // A link may name a later record, so they all go in without their links first.
  var all = Records { unique_fields, link_fields }
  for id, record in records {
    invariant all.are_loaded(records[..id], 0)

    row = without_links(record, link_fields)
    proof clash_is_listed(all, records, id, row)
    spec before = all
    spec added = row
    all.put(id, row)
    proof one_more_loaded(before, all, records, id, added)
  }

  if not link_fields.is_empty() {
    for id, record in records {
      invariant all.are_loaded(records, id)

      proof keys_are_loaded(all, records, id)
      row = all.resolve(id, record.key, record.fields)
      prove every slot: Slot {
        all.reading(value_in(row, slot)) == text_in(record, slot)
          and suits(link_fields, slot, value_in(row, slot))
          and all.finds(id, value_in(row, slot))
      }

      proof clash_is_listed(all, records, id, row)
      spec before = all
      spec added = row
      all.put(id, row)
      proof one_more_linked(before, all, records, id, added)
    }
  }

  proof has_no_fault(all, records)
  all
}

fn without_links(record: Record, link_fields: [Text]) -> Row {
  claim result.key == record.key
  claim every field: Text {
    result.fields.get(field)
      == if link_fields.has(field) { none } else { as_value(record.fields.get(field)) }
  }

  var fields = Map<Text, Value>()
  for field, text in record.fields {
    if not link_fields.has(field) { fields[field] = :text(text) }
  }

  Row { key: record.key, fields }
}

pub fn Records.size(self) -> Int { @rows.size }

pub fn Records.get(self, key: Str) -> Record? {
  claim if result is some(record) {
    record.key == key and any id: RecordId { @key(id) == key }
  }

  claim every id: RecordId {
    if @key(id) == key { @shows(id, result) }
  }

  claim every slot: Slot { text_in(result, slot) == @text_by_key(key, slot) }

  @record(try @id_of(key))
}

// Returns the records in the order of their keys.
pub fn Records.list(self) -> List<Record> {
  claim result.size == @size()
  claim every at in 1..result.size { result[at - 1].key <= result[at].key }
  claim every id, _ in @rows {
    any record in result { @shows(id, record) }
  }

  claim every record in result {
    any id, _ in @rows { @shows(id, record) }
  }

  var records = @rows.keys().map(id => @in_field_order(id))
  records.sort_by(record => record.key[..])
  records
}

internal fn Records.id_of(self, key: Str) -> RecordId? {
  claim every id: RecordId { (result == id) == (@key(id) == key) }

  @holders.get(StoredName { slot: :key, value: :text(key) })
}

internal fn Records.has(self, id: RecordId) -> Bool {
  claim result == (@value(id, :key) is not none)

  @rows.has(id)
}

internal fn Records.row(self, id: RecordId) -> read Row? {
  claim every slot: Slot { value_in(result, slot) == @value(id, slot) }

  @rows.get(id)
}

internal fn Records.record(self, id: RecordId) -> Record? {
  claim @shows(id, result)

  if @rows.has(id) { @in_field_order(id) } else { none }
}

// A Map's order depends on its history. Sorting keeps that from showing which edit came first.
fn Records.in_field_order(self, id: RecordId) -> Record {
  proved require @rows.has(id)

  claim @shows(id, result)

  row = @rows[id]
  var fields = Fields()
  names = row.fields.keys().sorted()
  prove every field: Text { names.has(field) == row.fields.has(field) }
  for at, field in names {
    invariant every other: Text {
      fields.get(other) == if names[..at].has(other) { @text(id, :field(other)) } else { none }
    }

    proof is_readable(self, id, :field(field))
    fields[field] = @show(row.fields[field])
  }

  Record { key: row.key, fields }
}

internal fn Records.show(self, value: Value) -> Text {
  proved require @reading(value) is not none

  claim result == @reading(value)

  match value {
    :text(text) => text
    :link(target) => @rows[target].key
  }
}

// Returns what to store for a text in this field. Fails if it's a link that names no record.
internal fn Records.resolve_field(self, field: Str, text: Str) -> Value fails NoRecord {
  claim fails == (@link_fields.has(field) and @id_of(text) is none)
  claim if fails NoRecord(refusal) { refusal.key == text }
  claim if succeeds { @stands_for(result, :field(field), text) }

  if not @link_fields.has(field) { return :text(text) }
  :link(@id_of(text) else fail NoRecord { key: text })
}

// Returns what to store for a text in one slot of this record. Fails if it's a link that names no
// record, or a name that another record has.
internal fn Records.admit(self, id: RecordId, slot: Slot, text: Str) -> Value
    fails NoRecord | NameTaken {
  claim fails == @refuses_text(id, slot, text)
  claim if fails NoRecord(refusal) { refusal.key == text and @id_of(text) is none }
  claim if fails NameTaken(refusal) {
    refusal.name.slot == slot and refusal.name.value == text and @is_in_use(refusal.name)
  }

  claim if succeeds {
    result == @value_for(slot, text) and @stands_for(result, slot, text)
  }

  claim if succeeds {
    every other: RecordId {
      other == id or not @has_name(other, StoredName { slot, value: result })
    }
  }

  value: Value = if slot is :field(field) { @resolve_field(field, text) } else { :text(text) }
  if @holders.get(StoredName { slot, value }) is some(holder) and holder != id {
    prove holds(@unique_fields, @rows.get(holder), StoredName { slot, value })
    fail NameTaken { name: Name { slot, value: text } }
  }

  value
}

// Returns what to store for a whole record, which may link to its own key.
internal fn Records.resolve(self, id: RecordId, key: Str, fields: Fields) -> Row fails NoRecord {
  claim fails == any field in @link_fields {
    fields.get(field) is some(text) and text != key and @id_of(text) is none
  }

  claim if fails NoRecord(refusal) { @id_of(refusal.key) is none }
  claim if succeeds { result.key == key and result.fields.keys() == fields.keys() }
  claim if succeeds {
    every field: Text {
      if @link_fields.has(field) and fields.get(field) == key {
        result.fields.get(field) == Value.link(id)
      } else {
        @stands_for(result.fields.get(field), :field(field), fields.get(field))
      }
    }
  }

  var values = Map<Text, Value>()
  for field, text in fields {
    is_own = @link_fields.has(field) and text == key
    values[field] = if is_own { :link(id) } else { @resolve_field(field, text) }
  }

  Row { key, fields: values }
}

// Returns the unique names that a record holds.
internal fn Records.names(self, row: Row?) -> List<StoredName> {
  claim every name: StoredName { result.has(name) == holds(@unique_fields, row, name) }

  held = row else return []
  var names: List<StoredName> = [StoredName { slot: :key, value: :text(held.key) }]
  for field in @unique_fields {
    if held.fields.get(field) is some(value) {
      names.push(StoredName { slot: :field(field), value })
    }
  }

  names
}

// Returns the other records that this one would lose a link to, if it were replaced by `row`.
internal fn Records.unlinked_by(self, id: RecordId, row: Row?) -> List<RecordId> {
  claim every target: RecordId {
    result.has(target) == any slot: Slot {
      target != id
        and @value(id, slot) == Value.link(target)
        and value_in(row, slot) != Value.link(target)
    }
  }

  var targets = List<RecordId>()
  for at, field in @link_fields {
    invariant every target: RecordId {
      targets.has(target) == any other in @link_fields[..at] {
        target != id and links_by(@rows.get(id), other, target) and not links_by(row, other, target)
      }
    }

    some(:link(target)) = @rows.get(id)?.fields.get(field) else continue
    if target != id and row?.fields.get(field) != Value.link(target) { targets.push(target) }
  }

  proof links_are_in_link_fields(self, id)
  targets
}

// Adds or replaces a record. A refusal changes nothing.
internal fn Records.put(edit self, id: RecordId, take row: Row) fails NameTaken {
  proved require every slot: Slot {
    suits(@link_fields, slot, value_in(row, slot)) and @finds(id, value_in(row, slot))
  }

  claim fails == (old self).would_clash(id, row)
  claim if fails NameTaken(refusal) { @is_in_use(refusal.name) }
  claim if fails { identical(self, old self) }
  claim @unique_fields == old @unique_fields and @link_fields == old @link_fields
  claim if succeeds {
    every other: RecordId, slot: Slot {
      @value(other, slot)
        == if other == id { value_in(row, slot) } else { (old self).value(other, slot) }
    }
  }

  wanted = @names(row)
  for name in wanted {
    if @holders.get(name) is some(holder) and holder != id {
      prove holds(@unique_fields, row, name) and holds(@unique_fields, @rows.get(holder), name)
      fail NameTaken { name: Name { slot: name.slot, value: @show(name.value) } }
    }
  }

  held = @names(@rows.get(id))
  if held != wanted { hand_over(edit @holders, id, held, wanted) }
  if @rows.get(id) is some(previous) { unlist_links(edit @incoming, id, previous, @link_fields) }
  list_links(edit @incoming, id, row, @link_fields)
  @rows[id] = row
}

// Removes a record, unless another one links to it. A refusal changes nothing.
internal fn Records.remove(edit self, id: RecordId) fails StillLinked {
  claim fails == (old self).is_linked_to(id)
  claim if fails StillLinked(refusal) {
    @key(id) == refusal.key and @are_links_to(refusal.links, id)
  }

  claim if fails { identical(self, old self) }
  claim @unique_fields == old @unique_fields and @link_fields == old @link_fields
  claim if succeeds {
    every other: RecordId, slot: Slot {
      @value(other, slot) == if other == id { none } else { (old self).value(other, slot) }
    }
  }

  row = @rows.get(id) else return
  links = @links_to(id)
  if not links.is_empty() { fail StillLinked { key: row.key, links } }

  hand_over(edit @holders, id, @names(row), [])
  unlist_links(edit @incoming, id, row, @link_fields)
  @rows.swap_remove(id)
}

fn Records.links_to(self, target: RecordId) -> List<Link> {
  claim result.is_empty() == not @is_linked_to(target)
  claim @are_links_to(result, target)

  proof index_has_just_the_links(self, target)
  incoming = @incoming.get(target) else return []
  var links = incoming.keys().map(link => Link { key: @rows[link.holder].key, field: link.field })
  proof shown_links_differ(self, incoming.keys(), links)
  links.sort_by(link => (link.key[..], link.field[..]))
  prove links.all_distinct(link => link)
  links
}

// Frees the names that a record held, and gives it the ones that it wants.
fn hand_over(
  edit holders: Map<StoredName, RecordId>,
  id: RecordId,
  held: [StoredName],
  wanted: [StoredName],
) {
  claim every name: StoredName {
    holders.get(name)
      == if wanted.has(name) {
        some(id)
      } else if held.has(name) {
        none
      } else {
        (old holders).get(name)
      }
  }

  for name in held { holders.swap_remove(name) }
  for name in wanted { holders[name] = id }
}

// Adds a record's links to the index, except for those to itself.
fn list_links(edit incoming: Incoming, holder: RecordId, row: Row, link_fields: [Text]) {
  claim every target: RecordId, link: StoredLink {
    lists_link(incoming, target, link)
      == (lists_link(old incoming, target, link)
        or (link.holder == holder
          and holder != target
          and link_fields.has(link.field)
          and links_by(row, link.field, target)))
  }

  for field in link_fields {
    if row.fields.get(field) is some(:link(target)) and target != holder {
      incoming.get_or_insert(target, Set()).add(StoredLink { holder, field })
    }
  }
}

// Takes a record's links out of the index.
fn unlist_links(edit incoming: Incoming, holder: RecordId, row: Row, link_fields: [Text]) {
  claim every target: RecordId, link: StoredLink {
    lists_link(incoming, target, link)
      == (lists_link(old incoming, target, link)
        and not (link.holder == holder
          and link_fields.has(link.field)
          and links_by(row, link.field, target)))
  }

  for field in link_fields {
    some(:link(target)) = row.fields.get(field) else continue
    edit links = incoming.get(target) else continue
    links.swap_remove(StoredLink { holder, field })

    // An empty entry would make the same records compare as different, and a preview as stale.
    if links.is_empty() { incoming.swap_remove(target) }
  }
}
