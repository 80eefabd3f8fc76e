// A set of keyed records, in which no two share a unique name and no link is broken.

part proofs/records

must only panic explicitly

import ./proofs/for_importers
import ./wording { word }

pub type Fields = Map<Text, Text>
pub data Record { key: Text, fields: Fields }

// A place in a record that holds one value.
pub type Slot = key | field(Text)

// A value that only one record may have in that slot: a key, or the value of a unique field.
pub data Name { slot: Slot, value: Text }

Name is Shown {
  fn text(self) -> Text {
    match @slot {
      :key => "the key {word(@value)}"
      :field("key") => "the field key {word(@value)}"  // This isn't the record's key.
      :field(field) => "the {word(field)} {word(@value)}"
    }
  }
}

pub data NameTaken { name: Name }

NameTaken is Shown {
  fn text(self) -> Text { "another record has {@name}" }
}

pub data NoRecord { key: Text }

NoRecord is Shown {
  fn text(self) -> Text { "no record has the key {word(@key)}" }
}

// Where a link is: the key of the record that holds it, and its field there.
pub data Link { key: Text, field: Text }

// The record can't be deleted while other records have these links to it. They're sorted by key
// and then by field.
pub data StillLinked { key: Text, links: List<Link> } where links.size > 0

StillLinked is Shown {
  fn text(self) -> Text {
    first = "the field {word(@links[0].field)} of {word(@links[0].key)}"
    "{word(@key)} is still linked to by {first} ({@links.size.with_noun("link")} in all)"
  }
}

// Identifies a record for its whole life, whereas its key can change and then be reused.
internal type RecordId = Int

// What a slot stores. A link holds its record's id, and only gets a key when it's shown, so a
// rename has nothing else to update.
internal type Value = text(Text) | link(RecordId)

// A Record, a Name and a Link as they're stored.
internal data Row { key: Text, fields: Map<Text, Value> }
internal data StoredName { slot: Slot, value: Value }
data StoredLink { holder: RecordId, field: Text }

// For each record that others link to, where those links are.
type Incoming = Map<RecordId, Set<StoredLink>>

pub type Records {
  internal readonly unique_fields: List<Text>,
  internal readonly link_fields: List<Text>,
  rows: Map<RecordId, Row> = Map(),
  holders: Map<StoredName, RecordId> = Map(),
  incoming: Incoming = Map(),
}
  // No link points at a missing record. Link fields hold only links, and other slots hold none.
  claim every id: RecordId, slot: Slot {
    value = value_in(@rows.get(id), slot)
    suits(@link_fields, slot, value) and if value is some(:link(target)) { @rows.has(target) }
  }

  // The indexes say exactly who holds each name, and who else links to each record.
  claim every id: RecordId, name: StoredName {
    (@holders.get(name) == id) == holds(@unique_fields, @rows.get(id), name)
  }

  claim every target: RecordId, link: StoredLink {
    lists_link(@incoming, target, link)
      == (link.holder != target and links_by(@rows.get(link.holder), link.field, target))
  }

// Returns what a record stores in a slot. A record that doesn't exist has nothing in any.
internal spec fn value_in(row: Row?, slot: Slot) -> Value? {
  held = try row
  match slot {
    :key => :text(held.key)
    :field(field) => held.fields.get(field)
  }
}

// Returns the text in a slot of a record as a caller sees it, or none if there's no record.
internal spec fn text_in(record: Record?, slot: Slot) -> Text? {
  held = try record
  match slot {
    :key => held.key
    :field(field) => held.fields.get(field)
  }
}

internal spec fn as_text(value: Value?) -> Text? {
  if value is some(:text(text)) { text } else { none }
}

spec fn as_value(text: Text?) -> Value? { :text(try text) }

internal spec fn Records.value(self, id: RecordId, slot: Slot) -> Value? {
  value_in(@rows.get(id), slot)
}

internal spec fn Records.key(self, id: RecordId) -> Text? { as_text(@value(id, :key)) }

// Returns what a caller sees of a value. For a link, that's the key that its record has now.
internal spec fn Records.reading(self, value: Value?) -> Text? {
  if value is some(:link(target)) { @key(target) } else { as_text(value) }
}

internal spec fn Records.text(self, id: RecordId, slot: Slot) -> Text? {
  @reading(@value(id, slot))
}

// Returns what the record with this key shows in a slot, or none if there's no such record.
internal spec fn Records.text_by_key(self, key: Text, slot: Slot) -> Text? {
  claim every id: RecordId {
    if @key(id) == key { result == @text(id, slot) }
  }

  claim result is none or any id: RecordId { @key(id) == key }

  proof keys_name_one_record(self)

  @text(try @rows.keys().first_where(id => @key(id) == key), slot)
}

// The record is the one with this id, as a caller should see it.
internal spec fn Records.shows(self, id: RecordId, record: Record?) -> Bool {
  every slot: Slot { text_in(record, slot) == @text(id, slot) }
}

internal spec fn Records.has_name(self, id: RecordId, name: StoredName) -> Bool {
  holds(@unique_fields, @rows.get(id), name)
}

// Some record has this name, in the keys and the text that a caller sees.
internal spec fn Records.is_in_use(self, name: Name) -> Bool {
  is_unique(@unique_fields, name.slot) and any id: RecordId { @text(id, name.slot) == name.value }
}

internal spec fn is_unique(unique_fields: [Text], slot: Slot) -> Bool {
  match slot {
    :key => true
    :field(field) => unique_fields.has(field)
  }
}

internal spec fn is_link(link_fields: [Text], slot: Slot) -> Bool {
  slot is :field(field) and link_fields.has(field)
}

// The value is of the kind that the slot holds.
internal spec fn suits(link_fields: [Text], slot: Slot, value: Value?) -> Bool {
  value is none or (value is some(:link(_))) == is_link(link_fields, slot)
}

// If the value is a link, it's to one of these records or to its own holder.
internal spec fn Records.finds(self, holder: RecordId, value: Value?) -> Bool {
  if value is some(:link(target)) { target == holder or @value(target, :key) is not none }
}

// Another record links to this one.
internal spec fn Records.is_linked_to(self, target: RecordId) -> Bool {
  any holder: RecordId, slot: Slot {
    holder != target and @value(holder, slot) == Value.link(target)
  }
}

// The list has just the other records' links to this one, sorted by key and then by field.
internal spec fn Records.are_links_to(self, links: [Link], target: RecordId) -> Bool {
  (every link in links {
    any holder: RecordId {
      holder != target
        and @key(holder) == link.key
        and @value(holder, :field(link.field)) == Value.link(target)
    }
  })
    and (every holder: RecordId, field: Text {
      if holder != target and @value(holder, :field(field)) == Value.link(target) {
        any link in links { @key(holder) == link.key and link.field == field }
      }
    })
    and every at in 1..links.size {
      (links[at - 1].key, links[at - 1].field) < (links[at].key, links[at].field)
    }
}

// The row has a name that a record other than this one holds.
spec fn Records.would_clash(self, id: RecordId, row: Row) -> Bool {
  any other: RecordId, name: StoredName {
    other != id and holds(@unique_fields, row, name) and @has_name(other, name)
  }
}

spec fn holds(unique_fields: [Text], row: Row?, name: StoredName) -> Bool {
  is_unique(unique_fields, name.slot) and value_in(row, name.slot) == name.value
}

spec fn links_by(row: Row?, field: Text, target: RecordId) -> Bool {
  value_in(row, :field(field)) == Value.link(target)
}

// The index has this link among those to the target.
spec fn lists_link(incoming: Incoming, target: RecordId, link: StoredLink) -> Bool {
  incoming.get(target) is some(links) and links.has(link)
}

// Two of the records share a key, or a value in a unique field.
internal spec fn have_a_clash(records: [Record], unique_fields: [Text]) -> Bool {
  any later in 0..records.size, earlier in 0..later, slot: Slot {
    is_unique(unique_fields, slot)
      and text_in(records[later], slot) is not none
      and text_in(records[later], slot) == text_in(records[earlier], slot)
  }
}

// One of the records has a link that names none of them.
internal spec fn have_a_broken_link(records: [Record], link_fields: [Text]) -> Bool {
  any holder in records, field in link_fields {
    holder.fields.get(field) is some(key) and not any record in records { record.key == key }
  }
}

// These are just the listed records, and each one's id is its position.
internal spec fn Records.are_just(self, records: [Record]) -> Bool {
  every id: RecordId { @shows(id, records.get(id)) }
}

// No two records share a key, or a value in a unique field.
pub proof fn names_are_unique(all: Records, a: RecordId, b: RecordId, slot: Slot) {
  require a != b and all.value(a, slot) is not none
  require if slot is :field(field) { all.unique_fields.has(field) }

  claim all.value(a, slot) != all.value(b, slot) and all.text(a, slot) != all.text(b, slot)

  if all.value(a, slot) is some(value) { prove all.holders.get(StoredName { slot, value }) == a }
  read_alike(all, slot, all.value(a, slot), all.value(b, slot))
}

// Fails if two of the records share a key or a value in one of the unique fields, or if a link
// names none of them.
internal fn Records.new(
  records: [Record],
  unique_fields: [Text] = [],
  link_fields: [Text] = [],
) -> Records fails NameTaken | NoRecord {
  claim fails == (have_a_clash(records, unique_fields) or have_a_broken_link(records, link_fields))
  claim if succeeds {
    result.are_just(records)
      and result.unique_fields == unique_fields
      and result.link_fields == link_fields
  }

  // A link may name a later record, so they all go in without their links first.
  var all = Records { unique_fields, link_fields }
  for id, record in records {
    invariant all.are_loaded(records[..id], 0)

    row = without_links(record, link_fields)
    proof clash_is_listed(all, records, id, row)
    spec before = all
    spec added = row
    all.put(id, row)
    proof one_more_loaded(before, all, records, id, added)
  }

  if not link_fields.is_empty() {
    for id, record in records {
      invariant all.are_loaded(records, id)

      proof keys_are_loaded(all, records, id)
      row = all.resolve(id, record.key, record.fields)
      prove every slot: Slot {
        all.reading(value_in(row, slot)) == text_in(record, slot)
          and suits(link_fields, slot, value_in(row, slot))
          and all.finds(id, value_in(row, slot))
      }

      proof clash_is_listed(all, records, id, row)
      spec before = all
      spec added = row
      all.put(id, row)
      proof one_more_linked(before, all, records, id, added)
    }
  }

  proof has_no_fault(all, records)
  all
}

fn without_links(record: Record, link_fields: [Text]) -> Row {
  claim result.key == record.key
  claim every field: Text {
    result.fields.get(field)
      == if link_fields.has(field) { none } else { as_value(record.fields.get(field)) }
  }

  var fields = Map<Text, Value>()
  for field, text in record.fields {
    if not link_fields.has(field) { fields[field] = :text(text) }
  }

  Row { key: record.key, fields }
}

pub fn Records.size(self) -> Int { @rows.size }

pub fn Records.get(self, key: Str) -> Record? {
  claim if result is some(record) {
    record.key == key and any id: RecordId { @key(id) == key }
  }

  claim every id: RecordId {
    if @key(id) == key { @shows(id, result) }
  }

  claim every slot: Slot { text_in(result, slot) == @text_by_key(key, slot) }

  @record(try @id_of(key))
}

// Returns the records in the order of their keys.
pub fn Records.list(self) -> List<Record> {
  claim result.size == @size()
  claim every at in 1..result.size { result[at - 1].key <= result[at].key }
  claim every id, _ in @rows {
    any record in result { @shows(id, record) }
  }

  claim every record in result {
    any id, _ in @rows { @shows(id, record) }
  }

  var records = @rows.keys().map(id => @in_field_order(id))
  records.sort_by(record => record.key[..])
  records
}

internal fn Records.id_of(self, key: Str) -> RecordId? {
  claim every id: RecordId { (result == id) == (@key(id) == key) }

  @holders.get(StoredName { slot: :key, value: :text(key) })
}

internal fn Records.has(self, id: RecordId) -> Bool {
  claim result == (@value(id, :key) is not none)

  @rows.has(id)
}

internal fn Records.row(self, id: RecordId) -> read Row? {
  claim every slot: Slot { value_in(result, slot) == @value(id, slot) }

  @rows.get(id)
}

internal fn Records.record(self, id: RecordId) -> Record? {
  claim @shows(id, result)

  if @rows.has(id) { @in_field_order(id) } else { none }
}

// A Map's order depends on its history. Sorting keeps that from showing which edit came first.
fn Records.in_field_order(self, id: RecordId) -> Record {
  proved require @rows.has(id)

  claim @shows(id, result)

  row = @rows[id]
  var fields = Fields()
  names = row.fields.keys().sorted()
  prove every field: Text { names.has(field) == row.fields.has(field) }
  for at, field in names {
    invariant every other: Text {
      fields.get(other) == if names[..at].has(other) { @text(id, :field(other)) } else { none }
    }

    proof is_readable(self, id, :field(field))
    fields[field] = @show(row.fields[field])
  }

  Record { key: row.key, fields }
}

internal fn Records.show(self, value: Value) -> Text {
  proved require @reading(value) is not none

  claim result == @reading(value)

  match value {
    :text(text) => text
    :link(target) => @rows[target].key
  }
}

// The value is what this slot would store for the text.
internal spec fn Records.stands_for(self, value: Value?, slot: Slot, text: Text?) -> Bool {
  (value is none) == (text is none) and @reading(value) == text and suits(@link_fields, slot, value)
}

// Returns what to store for a text in this field. Fails if it's a link that names no record.
internal fn Records.resolve_field(self, field: Str, text: Str) -> Value fails NoRecord {
  claim fails == (@link_fields.has(field) and @id_of(text) is none)
  claim if fails NoRecord(refusal) { refusal.key == text }
  claim if succeeds { @stands_for(result, :field(field), text) }

  if not @link_fields.has(field) { return :text(text) }
  :link(@id_of(text) else fail NoRecord { key: text })
}

// Returns what a slot would store for a text, or none if it's a link that names no record.
internal spec fn Records.value_for(self, slot: Slot, text: Text) -> Value? {
  if is_link(@link_fields, slot) { :link(try @id_of(text)) } else { :text(text) }
}

// The records rule out a text for one slot of this record, since it's a link that names no record,
// or a name that another record has.
internal spec fn Records.refuses_text(self, id: RecordId, slot: Slot, text: Text) -> Bool {
  (is_link(@link_fields, slot) and @id_of(text) is none)
    or (is_unique(@unique_fields, slot)
      and any other: RecordId { other != id and @text(other, slot) == text })
}

// Returns what to store for a text in one slot of this record. Fails if it's a link that names no
// record, or a name that another record has.
internal fn Records.admit(self, id: RecordId, slot: Slot, text: Str) -> Value
    fails NoRecord | NameTaken {
  claim fails == @refuses_text(id, slot, text)
  claim if fails NoRecord(refusal) { refusal.key == text and @id_of(text) is none }
  claim if fails NameTaken(refusal) {
    refusal.name.slot == slot and refusal.name.value == text and @is_in_use(refusal.name)
  }

  claim if succeeds {
    result == @value_for(slot, text) and @stands_for(result, slot, text)
  }

  claim if succeeds {
    every other: RecordId {
      other == id or not @has_name(other, StoredName { slot, value: result })
    }
  }

  value: Value = if slot is :field(field) { @resolve_field(field, text) } else { :text(text) }
  if @holders.get(StoredName { slot, value }) is some(holder) and holder != id {
    prove holds(@unique_fields, @rows.get(holder), StoredName { slot, value })
    fail NameTaken { name: Name { slot, value: text } }
  }

  value
}

// Returns what to store for a whole record, which may link to its own key.
internal fn Records.resolve(self, id: RecordId, key: Str, fields: Fields) -> Row fails NoRecord {
  claim fails == any field in @link_fields {
    fields.get(field) is some(text) and text != key and @id_of(text) is none
  }

  claim if fails NoRecord(refusal) { @id_of(refusal.key) is none }
  claim if succeeds { result.key == key and result.fields.keys() == fields.keys() }
  claim if succeeds {
    every field: Text {
      if @link_fields.has(field) and fields.get(field) == key {
        result.fields.get(field) == Value.link(id)
      } else {
        @stands_for(result.fields.get(field), :field(field), fields.get(field))
      }
    }
  }

  var values = Map<Text, Value>()
  for field, text in fields {
    is_own = @link_fields.has(field) and text == key
    values[field] = if is_own { :link(id) } else { @resolve_field(field, text) }
  }

  Row { key, fields: values }
}

// Returns the unique names that a record holds.
internal fn Records.names(self, row: Row?) -> List<StoredName> {
  claim every name: StoredName { result.has(name) == holds(@unique_fields, row, name) }

  held = row else return []
  var names: List<StoredName> = [StoredName { slot: :key, value: :text(held.key) }]
  for field in @unique_fields {
    if held.fields.get(field) is some(value) {
      names.push(StoredName { slot: :field(field), value })
    }
  }

  names
}

// Returns the other records that this one would lose a link to, if it were replaced by `row`.
internal fn Records.unlinked_by(self, id: RecordId, row: Row?) -> List<RecordId> {
  claim every target: RecordId {
    result.has(target) == any slot: Slot {
      target != id
        and @value(id, slot) == Value.link(target)
        and value_in(row, slot) != Value.link(target)
    }
  }

  var targets = List<RecordId>()
  for at, field in @link_fields {
    invariant every target: RecordId {
      targets.has(target) == any other in @link_fields[..at] {
        target != id and links_by(@rows.get(id), other, target) and not links_by(row, other, target)
      }
    }

    some(:link(target)) = @rows.get(id)?.fields.get(field) else continue
    if target != id and row?.fields.get(field) != Value.link(target) { targets.push(target) }
  }

  prove every target: RecordId, slot: Slot {
    if target != id
        and @value(id, slot) == Value.link(target)
        and value_in(row, slot) != Value.link(target) {
      targets.has(target)
    }
  } by {
    is_readable(self, id, slot)
  }

  prove every target: RecordId, field: Text {
    links_by(@rows.get(id), field, target) == (@value(id, :field(field)) == Value.link(target))
  }

  targets
}

// Adds or replaces a record. A refusal changes nothing.
internal fn Records.put(edit self, id: RecordId, take row: Row) fails NameTaken {
  proved require every slot: Slot {
    suits(@link_fields, slot, value_in(row, slot)) and @finds(id, value_in(row, slot))
  }

  claim fails == (old self).would_clash(id, row)
  claim if fails NameTaken(refusal) { @is_in_use(refusal.name) }
  claim if fails { identical(self, old self) }
  claim @unique_fields == old @unique_fields and @link_fields == old @link_fields
  claim if succeeds {
    every other: RecordId, slot: Slot {
      @value(other, slot)
        == if other == id { value_in(row, slot) } else { (old self).value(other, slot) }
    }
  }

  wanted = @names(row)
  for name in wanted {
    if @holders.get(name) is some(holder) and holder != id {
      prove holds(@unique_fields, row, name) and holds(@unique_fields, @rows.get(holder), name)
      fail NameTaken { name: Name { slot: name.slot, value: @show(name.value) } }
    }
  }

  held = @names(@rows.get(id))
  if held != wanted { hand_over(edit @holders, id, held, wanted) }
  if @rows.get(id) is some(previous) { unlist_links(edit @incoming, id, previous, @link_fields) }
  list_links(edit @incoming, id, row, @link_fields)
  @rows[id] = row
}

// Removes a record, unless another one links to it. A refusal changes nothing.
internal fn Records.remove(edit self, id: RecordId) fails StillLinked {
  claim fails == (old self).is_linked_to(id)
  claim if fails StillLinked(refusal) {
    @key(id) == refusal.key and @are_links_to(refusal.links, id)
  }

  claim if fails { identical(self, old self) }
  claim @unique_fields == old @unique_fields and @link_fields == old @link_fields
  claim if succeeds {
    every other: RecordId, slot: Slot {
      @value(other, slot) == if other == id { none } else { (old self).value(other, slot) }
    }
  }

  row = @rows.get(id) else return
  links = @links_to(id)
  if not links.is_empty() { fail StillLinked { key: row.key, links } }

  hand_over(edit @holders, id, @names(row), [])
  unlist_links(edit @incoming, id, row, @link_fields)
  @rows.swap_remove(id)
}

fn Records.links_to(self, target: RecordId) -> List<Link> {
  claim result.is_empty() == not @is_linked_to(target)
  claim @are_links_to(result, target)

  prove every holder: RecordId, slot: Slot {
    if holder != target and @value(holder, slot) == Value.link(target) {
      slot is :field(field) and lists_link(@incoming, target, StoredLink { holder, field })
    }
  }

  incoming = @incoming.get(target) else return []
  prove every link in incoming.keys() {
    link.holder != target and @value(link.holder, :field(link.field)) == Value.link(target)
  } by {
    prove lists_link(@incoming, target, link)
  }

  var links = incoming.keys().map(link => Link { key: @rows[link.holder].key, field: link.field })
  prove every later in 0..links.size, earlier in 0..later { links[earlier] != links[later] } by {
    spec (a, b) = (incoming.keys()[earlier], incoming.keys()[later])
    prove a != b
    if a.holder != b.holder { names_are_unique(self, a.holder, b.holder, :key) }
  }

  prove links.all_distinct(link => link)
  links.sort_by(link => (link.key[..], link.field[..]))
  prove links.all_distinct(link => link)
  links
}

// Frees the names that a record held, and gives it the ones that it wants.
fn hand_over(
  edit holders: Map<StoredName, RecordId>,
  id: RecordId,
  held: [StoredName],
  wanted: [StoredName],
) {
  claim every name: StoredName {
    holders.get(name)
      == if wanted.has(name) {
        some(id)
      } else if held.has(name) {
        none
      } else {
        (old holders).get(name)
      }
  }

  for name in held { holders.swap_remove(name) }
  for name in wanted { holders[name] = id }
}

// Adds a record's links to the index, except for those to itself.
fn list_links(edit incoming: Incoming, holder: RecordId, row: Row, link_fields: [Text]) {
  claim every target: RecordId, link: StoredLink {
    lists_link(incoming, target, link)
      == (lists_link(old incoming, target, link)
        or (link.holder == holder
          and holder != target
          and link_fields.has(link.field)
          and links_by(row, link.field, target)))
  }

  for field in link_fields {
    if row.fields.get(field) is some(:link(target)) and target != holder {
      incoming.get_or_insert(target, Set()).add(StoredLink { holder, field })
    }
  }
}

// Takes a record's links out of the index.
fn unlist_links(edit incoming: Incoming, holder: RecordId, row: Row, link_fields: [Text]) {
  claim every target: RecordId, link: StoredLink {
    lists_link(incoming, target, link)
      == (lists_link(old incoming, target, link)
        and not (link.holder == holder
          and link_fields.has(link.field)
          and links_by(row, link.field, target)))
  }

  for field in link_fields {
    some(:link(target)) = row.fields.get(field) else continue
    edit links = incoming.get(target) else continue
    links.swap_remove(StoredLink { holder, field })

    // An empty entry would make the same records compare as different, and a preview as stale.
    if links.is_empty() { incoming.swap_remove(target) }
  }
}
