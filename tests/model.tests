// A slow, plain basket, written from the spec. It shares only data types with the package.

import basket { Action, Mark, Record }

// The model tells records apart by `born`: the id of the change that created one, or a negative
// number for one that was there at the start.
pub data Row { born: Int, record: Record }
pub data Entry { id: Int, born: Int, action: Action, is_ticked: Bool = false }
pub data Model { base: List<Row>, entries: List<Entry> = [], added: Int = 0 }

pub const unique_fields: List<Text> = ["mail", "badge"]

pub fn rows_of(records: [Record]) -> List<Row> {
  List.filled_by(records.size, at => Row { born: -1 - at, record: records[at] })
}

pub fn records_of(rows: [Row]) -> List<Record> {
  rows.map(row => row.record).sorted_by(record => record.key[..])
}

// Lists every unique name in use, once for each record that has it.
fn names(rows: [Row]) -> List<Text> {
  var found = rows.map(row => "key {row.record.key}")
  for row in rows {
    for field, value in row.record.fields {
      if unique_fields.has(field) { found.push("{field} {value}") }
    }
  }

  found
}

// Returns none if a change finds no record, or leaves two with the same name.
pub fn run(start: [Row], entries: [Entry]) -> List<Row>? {
  var rows = copy start
  for entry in entries {
    at = rows.find_where(row => row.born == entry.born)
    match entry.action {
      :create(key, fields) => rows.push(Row { born: entry.born, record: Record { key, fields } })
      :set_field(_, field, some(value)) => rows[try at].record.fields[field] = value
      :set_field(_, field, none) => rows[try at].record.fields.swap_remove(field)
      :rename(_, new_key) => rows[try at].record.key = new_key
      :delete(_) => _ = rows.remove(try at)
    }

    if Set.of(names(rows)).size < names(rows).size { return none }
  }

  rows
}

// Returns the rows after the first `count` pending changes.
pub fn Model.after(self, count: Int) -> List<Row> {
  run(@base, @entries[..count]) else panic("the pending changes can be made in order")
}

// Returns whether the change was accepted.
pub fn Model.add(edit self, action: Action) -> Bool {
  id = @added + 1
  born = match action {
    :create(_, _) => id
    :set_field(key, _, _) | :rename(key, _) | :delete(key) => {
      @after(@entries.size).first_where(row => row.record.key == key)?.born else return false
    }
  }

  entries = @entries + [Entry { id, born, action }]
  if run(@base, entries) is none { return false }
  @entries = entries
  @added = id
  true
}

// Says whether the change at one position directly needs the one at an earlier position.
pub fn Model.needs(self, later: Int, earlier: Int) -> Bool {
  if @entries[later].born == @entries[earlier].born {
    match (@entries[earlier].action, @entries[later].action) {
      (:create(_, _), _) | (_, :delete(_)) | (:rename(_, _), :rename(_, _)) => return true
      (:set_field(_, a, _), :set_field(_, b, _)) if a == b => return true
      else => {}
    }
  }

  freed = Set.of(names(@after(earlier))).difference(Set.of(names(@after(earlier + 1))))
  taken = Set.of(names(@after(later + 1))).difference(Set.of(names(@after(later))))
  freed.has_any(taken)
}

pub fn Model.marks(self) -> List<Mark> {
  var marks: List<Mark> =
    @entries.map(entry => if entry.is_ticked { Mark.ticked } else { :unticked })
  for later in reverse 0..marks.size {
    if marks[later] is :unticked { continue }
    for earlier in 0..later {
      if marks[earlier] is :unticked and @needs(later, earlier) { marks[earlier] = :needed }
    }
  }

  marks
}

pub fn Model.tick(edit self, ids: [Int]) {
  for edit entry in @entries { entry.is_ticked = entry.is_ticked or ids.has(entry.id) }
}

// Unticks each change that would select one of these if it were the only one ticked.
pub fn Model.untick(edit self, ids: [Int]) {
  for at in 0..@entries.size {
    var alone = copy self
    for other, edit entry in alone.entries { entry.is_ticked = other == at }
    for other, mark in alone.marks() {
      if mark is not :unticked and ids.has(@entries[other].id) { @entries[at].is_ticked = false }
    }
  }
}

pub fn Model.apply(edit self) {
  var selected = List<Entry>(), rest = List<Entry>()
  for at, mark in @marks() {
    if mark is :unticked { rest.push(@entries[at]) } else { selected.push(@entries[at]) }
  }

  @base = run(@base, selected) else panic("a selection can be applied")
  @entries = rest
}

// Returns the ids of the other changes that were lost.
pub fn Model.discard(edit self, ids: [Int]) -> List<Int> {
  var kept = List<Entry>(), lost = List<Int>()
  for entry in @entries.filter(entry => not ids.has(entry.id)) {
    if run(@base, kept + [entry]) is none { lost.push(entry.id) } else { kept.push(entry) }
  }

  @entries = kept
  lost
}
