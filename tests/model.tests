// A slow, plain basket, written from the spec. It shares only data types with the package.

import basket { Action, Link, Mark, Record, Slot }

// The model tells records apart by `born`: the id of the change that created one, or a negative
// number for one that was there at the start. A row holds its links as keys, as a database would,
// and an entry remembers which record was chosen for each link that it sets.
pub data Row { born: Int, record: Record }

pub data Entry {
  id: Int,
  born: Int,
  action: Action,
  chosen: Map<Text, Int>,
  is_ticked: Bool = false,
}

pub data Model { base: List<Row>, entries: List<Entry> = [], added: Int = 0 }

pub const unique_fields: List<Text> = ["mail", "badge", "desk"]
pub const link_fields: List<Text> = ["boss", "desk"]

pub fn rows_of(records: [Record]) -> List<Row> {
  List.filled_by(records.size, at => Row { born: -1 - at, record: records[at] })
}

pub fn records_of(rows: [Row]) -> List<Record> {
  rows.map(row => row.record).sorted_by(record => record.key[..])
}

fn born_with(rows: [Row], key: Str) -> Int? { rows.first_where(row => row.record.key == key)?.born }

// Returns the record that a field of one record links to.
fn linked(rows: [Row], born: Int, field: Str) -> Int? {
  holder = try rows.first_where(row => row.born == born)
  born_with(rows, try holder.record.fields.get(field))
}

// Lists every unique name in use, once for each record that has it. A link counts as its record.
fn names(rows: [Row]) -> List<Text> {
  var found = rows.map(row => "key {row.record.key}")
  for row in rows {
    for field, value in row.record.fields {
      if not unique_fields.has(field) { continue }
      if link_fields.has(field) and born_with(rows, value) is some(born) {
        found.push("{field} {born}")
      } else {
        found.push("{field} {value}")
      }
    }
  }

  found
}

// Returns none if a change finds no record, breaks a link or leaves two with the same name.
pub fn run(start: [Row], entries: [Entry]) -> List<Row>? {
  var rows = copy start
  for entry in entries {
    at = rows.find_where(row => row.born == entry.born)
    match entry.action {
      :create(key, fields) => rows.push(Row { born: entry.born, record: Record { key, fields } })
      :set_field(_, field, some(value)) => rows[try at].record.fields[field] = value
      :set_field(_, field, none) => rows[try at].record.fields.swap_remove(field)
      :rename(_, new_key) => rename(edit rows, try at, new_key)
      :delete(_) => _ = rows.remove(try at)
    }

    for field, born in entry.chosen {
      key = copy (try rows.first_where(row => row.born == born)).record.key
      rows[try rows.find_where(row => row.born == entry.born)].record.fields[field] = key
    }

    in_use = names(rows)
    if has_broken_link(rows) or Set.of(in_use).size < in_use.size { return none }
  }

  rows
}

fn rename(edit rows: List<Row>, at: Int, new_key: Str) {
  old_key = replace(edit rows[at].record.key, new_key)
  for edit row in rows {
    for field in link_fields {
      if row.record.fields.get(field) == old_key { row.record.fields[field] = new_key }
    }
  }
}

fn has_broken_link(rows: [Row]) -> Bool {
  rows.any(row => link_fields.any(field => {
    row.record.fields.get(field) is some(key) and born_with(rows, key) is none
  }))
}

// Returns the rows after the first `count` pending changes.
pub fn Model.after(self, count: Int) -> List<Row> {
  run(@base, @entries[..count]) else panic("the pending changes can be made in order")
}

// Returns the other records' links to this key in the draft, by key and then by field.
pub fn Model.links_to(self, key: Str) -> List<Link> {
  var links = List<Link>()
  for record in records_of(@after(@entries.size)) {
    for field in link_fields.sorted() {
      if record.key != key and record.fields.get(field) == key {
        links.push(Link { key: record.key, field })
      }
    }
  }

  links
}

// Returns whether the change was accepted.
pub fn Model.add(edit self, action: Action) -> Bool {
  id = @added + 1
  draft = @after(@entries.size)
  born = match action {
    :create(_, _) => id
    :set_field(key, _, _) | :rename(key, _) | :delete(key) => {
      born_with(draft, key) else return false
    }
  }

  var chosen = Map<Text, Int>()
  for field in link_fields {
    match action {
      :create(own_key, fields) if fields.get(field) is some(key) => {
        chosen[field] = if key == own_key { id } else { born_with(draft, key) else return false }
      }
      :set_field(_, edited, some(key)) if edited == field => {
        chosen[field] = born_with(draft, key) else return false
      }
      else => {}
    }
  }

  entries = @entries + [Entry { id, born, action, chosen }]
  if run(@base, entries) is none { return false }
  @entries = entries
  @added = id
  true
}

// Returns the refusal's line, or none if the correction was accepted. Every text is a single word.
pub fn Model.correct(edit self, id: Int, slot: Slot, text: Str) -> Text? {
  at = @entries.find_where(entry => entry.id == id) else return "change {id} isn't pending"
  var entries = copy @entries
  entries[at].action = with_text(entries[at].action, slot, text) else {
    what = if slot is :field(field) { "a value in the field {field}" } else { "a key" }
    return "change {id} doesn't set {what}"
  }

  draft = @after(entries.size)
  place: Text = if slot is :field(field) { field } else { "key" }
  if link_fields.has(place) {
    entries[at].chosen[place] = born_with(draft, text) else return "no record has the key {text}"
  }

  for other in draft.filter(row => row.born != entries[at].born) {
    is_taken = match slot {
      :key => other.record.key == text
      :field(field) => unique_fields.has(field) and other.record.fields.get(field) == text
    }

    if is_taken { return "another record has the {place} {text}" }
  }

  // No link may be broken and no name shared on the way to the draft, either.
  target = entries[at].chosen.get(place)
  for later in entries[at + 1..] {
    if later.action is :create(_, _) and later.born == target {
      return "{text} is only created later, by change {later.id}"
    }
  }

  for turn in at..entries.size {
    if run(@base, entries[..turn + 1]) is not none { continue }
    other = holder(@after(turn + 1), slot, text, target) else panic("the name is shared")
    var end = turn + 1
    while holder(@after(end + 1), slot, text, target) == other { end += 1 }
    return "another record has the {place} {text} until change {entries[end].id}"
  }

  @entries = entries
  none
}

// Returns the record that has this text in a slot, or that links to `target` there.
fn holder(rows: [Row], slot: Slot, text: Str, target: Int?) -> Int? {
  :field(field) = slot else return born_with(rows, text)
  rows.first_where(row => if target is none {
    row.record.fields.get(field) == text
  } else {
    linked(rows, row.born, field) == target
  })?.born
}

fn with_text(action: Action, slot: Slot, text: Str) -> Action? {
  match (action, slot) {
    (:create(_, fields), :key) => :create(text, fields)
    (:create(key, fields), :field(field)) if fields.has(field) => {
      var replaced = copy fields
      replaced[field] = text
      :create(key, replaced)
    }
    (:rename(key, _), :key) => :rename(key, text)
    (:set_field(key, edited, some(_)), :field(field)) if edited == field => {
      :set_field(key, field, text)
    }
    else => none
  }
}

// Says whether the change at one position directly needs the one at an earlier position.
pub fn Model.needs(self, later: Int, earlier: Int) -> Bool {
  if @entries[later].born == @entries[earlier].born {
    match (@entries[earlier].action, @entries[later].action) {
      (:create(_, _), _) | (_, :delete(_)) | (:rename(_, _), :rename(_, _)) => return true
      (:set_field(_, a, _), :set_field(_, b, _)) if a == b => return true
      else => {}
    }
  }

  (first, second) = (@entries[earlier], @entries[later])
  if first.action is :create(_, _) and second.chosen.values().has(first.born) { return true }
  if second.action is :delete(_) {
    (before, after) = (@after(earlier), @after(earlier + 1))
    for field in link_fields {
      was_linked = linked(before, first.born, field) == second.born
      if was_linked and linked(after, first.born, field) != second.born { return true }
    }
  }

  freed = Set.of(names(@after(earlier))).difference(Set.of(names(@after(earlier + 1))))
  taken = Set.of(names(@after(later + 1))).difference(Set.of(names(@after(later))))
  freed.has_any(taken)
}

pub fn Model.marks(self) -> List<Mark> {
  var marks: List<Mark> =
    @entries.map(entry => if entry.is_ticked { Mark.ticked } else { :unticked })
  for later in reverse 0..marks.size {
    if marks[later] is :unticked { continue }
    for earlier in 0..later {
      if marks[earlier] is :unticked and @needs(later, earlier) { marks[earlier] = :needed }
    }
  }

  marks
}

pub fn Model.tick(edit self, ids: [Int]) {
  for edit entry in @entries { entry.is_ticked = entry.is_ticked or ids.has(entry.id) }
}

// Unticks each change that would select one of these if it were the only one ticked.
pub fn Model.untick(edit self, ids: [Int]) {
  for at in 0..@entries.size {
    var alone = copy self
    for other, edit entry in alone.entries { entry.is_ticked = other == at }
    for other, mark in alone.marks() {
      if mark is not :unticked and ids.has(@entries[other].id) { @entries[at].is_ticked = false }
    }
  }
}

pub fn Model.apply(edit self) {
  var selected = List<Entry>(), rest = List<Entry>()
  for at, mark in @marks() {
    if mark is :unticked { rest.push(@entries[at]) } else { selected.push(@entries[at]) }
  }

  @base = run(@base, selected) else panic("a selection can be applied")
  @entries = rest
}

// Returns the ids of the other changes that were lost.
pub fn Model.discard(edit self, ids: [Int]) -> List<Int> {
  var kept = List<Entry>(), lost = List<Int>()
  for entry in @entries.filter(entry => not ids.has(entry.id)) {
    if run(@base, kept + [entry]) is none { lost.push(entry.id) } else { kept.push(entry) }
  }

  @entries = kept
  lost
}
