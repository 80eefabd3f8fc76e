// Keys, fields and values can be any text, and what's shown of them mustn't mislead.

import basket {
  Action, Basket, Change, CreatedLater, Link, Name, NameTaken, NameTakenUntil, NoRecord, NotPending,
  NotSet, Reason, Record, Stale, StillLinked,
}
import ../helpers { lines, record, staff_with }

// Each text that's one or two of these pieces, which resemble the wording itself and its escapes.
fn awkward_texts() -> List<Text> {
  pieces: List<Text> = [
    "",
    "a",
    " ",
    ": ",
    " to ",
    " -> ",
    "(none)",
    "key",
    `"`,
    `" "`,
    `\`,
    "\n",
    `\u{a}`,
  ]
  Set.of(pieces.flat_map(first => pieces.map(second => first + second))).keys()
}

fn change(action: Action) -> Change { Change { id: 1, action, before: none } }

fn field_edit(key: Str, field: Str, previous: Text?, value: Text?) -> Change {
  var record = Record { key, fields: Map() }
  if previous is some(text) { record.fields[field] = text }
  Change { id: 1, action: :set_field(key, field, value), before: record }
}

// Puts two texts side by side in each place where a change's line has some.
fn changes_with(a: Text, b: Text) -> List<Change> {
  [
    change(:create(a, Map())),
    change(:rename(a, b)),
    change(:delete(a)),
    field_edit(a, b, none, none),
    field_edit("a", a, b, none),
    field_edit("a", a, none, b),
    field_edit("a", "a", a, b),
  ]
}

fn names_with(a: Text, b: Text) -> List<Name> {
  [Name { slot: :key, value: a }, Name { slot: :field(a), value: b }]
}

fn refusals_with(a: Text, b: Text) -> List<StillLinked> {
  [
    StillLinked { key: a, links: [Link { key: "a", field: b }] },
    StillLinked { key: "a", links: [Link { key: a, field: b }] },
  ]
}

// Every kind of change, reason and refusal that shows a text, with this one in each of its places.
fn lines_with(text: Text) -> List<Text> {
  var shown = lines(changes_with(text, text))
  shown.push("{NoRecord { key: text }}")
  shown.push("{NotSet { id: 1, slot: :field(text) }}")
  shown.push("{CreatedLater { key: text, by: 2 }}")
  for refusal in refusals_with(text, text) { shown.push("{refusal}") }
  for name in names_with(text, text) {
    shown.push("{NameTaken { name }}")
    shown.push("{NameTakenUntil { name, until: 2 }}")
    shown.push("{Reason.frees_name(name)}")
  }

  shown
}

// Default_Ignorable_Code_Point, as Unicode lists it in DerivedCoreProperties.txt.
fn is_ignorable(c: Char) -> Bool {
  Int(c) is 0xad | 0x34f | 0x61c | 0x115f..=0x1160 | 0x17b4..=0x17b5 | 0x180b..=0x180f
    | 0x200b..=0x200f | 0x202a..=0x202e | 0x2060..=0x206f | 0x3164 | 0xfe00..=0xfe0f | 0xfeff
    | 0xffa0 | 0xfff0..=0xfff8 | 0x1bca0..=0x1bca3 | 0x1d173..=0x1d17a | 0xe0000..=0xe0fff
}

fn every_char() -> List<Char> {
  List.filled_by(0x110000, code => Char.of(u32(code))).filter_map(c => c)
}

// Plain text

test "a refusal says what's wrong" {
  expect "{NoRecord { key: "bo" }}" == "no record has the key bo"
  expect "{NameTaken { name: Name { slot: :key, value: "bo" } }}" == "another record has the key bo"
  expect "{Name { slot: :field("mail"), value: "a" }}" == "the mail a"
  expect "{Name { slot: :field("key"), value: "a" }}" == "the field key a"
  expect "{NotPending { id: 7 }}" == "change 7 isn't pending"
  expect "{Stale {}}" == "the basket has changed since this was shown"
}

test "any other character that's safe to print is shown as it is" {
  for c in every_char() {
    if is_ignorable(c) or c.is_unsafe_to_print() or c == '"' { continue }
    key = if c == '(' or c.is_space() { "\"{c}\"" } else { "{c}" }
    expect "{change(:delete("{c}"))}" == "delete {key}"
  }
}

// Text that resembles the wording around it

test "a value can't pass for a removal, or for another change in the list" {
  basket = staff_with([
    :set_field("bo", "role", "(none)"),
    :set_field("bo", "role", "viewer\ndelete ann"),
    :set_field("bo", "role", ""),
    :rename("bo", "bo to bob"),
  ])

  expect lines(basket.pending()) == [
    `edit bo: role viewer -> "(none)"`,
    `edit bo: role "(none)" -> "viewer\u{a}delete ann"`,
    `edit bo: role "viewer\u{a}delete ann" -> ""`,
    `rename bo to "bo to bob"`,
  ]
}

test "changes that differ in a key, a field or a value never read alike" {
  var meanings = Map<Text, Change>()
  texts = awkward_texts()
  for a in texts {
    for b in texts {
      for meant in changes_with(a, b) { expect meanings.get_or_insert("{meant}", meant) == meant }
    }
  }
}

test "different names never read alike" {
  var meanings = Map<Text, Name>()
  texts = awkward_texts()
  for a in texts {
    for b in texts {
      for meant in names_with(a, b) { expect meanings.get_or_insert("{meant}", meant) == meant }
    }
  }
}

test "refusals to delete that name different records or links never read alike" {
  var meanings = Map<Text, StillLinked>()
  texts = awkward_texts()
  for a in texts {
    for b in texts {
      for meant in refusals_with(a, b) { expect meanings.get_or_insert("{meant}", meant) == meant }
    }
  }
}

// Control characters and invisible ones

test "no text can start a line, move the cursor or turn the line around" (a: Text, b: Text) {
  text = a + each("", "\n", "\r", "\u{1b}[2K", "\u{9b}", "\u{2028}", "\u{202e}") + b
  for line in lines_with(text) { expect not line.chars.any(c => c.is_unsafe_to_print()) }
}

test "a name with an invisible character doesn't print like the one without" {
  var basket = Basket.new([record("bo")])
  basket.add(:create("sec", Map()))
  basket.add(:create("sec\u{200b}", Map()))
  var refusal = ""
  _ = basket.add(:create("sec\u{200b}", Map())) catch e { refusal = "{e}" }
  basket.add(:set_field("bo", "role", "ad\u{ad}min"))
  basket.add(:create("田中", Map()))

  expect refusal == `another record has the key "sec\u{200b}"`
  expect lines(basket.pending()) == [
    "create sec",
    `create "sec\u{200b}"`,
    `edit bo: role (none) -> "ad\u{ad}min"`,
    "create 田中",
  ]
}

test "a joiner is escaped even inside an emoji or a word" {
  expect "{change(:delete("👩\u{200d}💻"))}" == `delete "👩\u{200d}💻"`
  expect "{change(:delete("auf\u{200c}lage"))}" == `delete "auf\u{200c}lage"`
}

test "no line hides a default ignorable character" {
  (before, after) = each(("", ""), ("a", "b"), ("a b", ""))
  for c in every_char().filter(is_ignorable) {
    quoted = "\"{before}\\u\{{Int(c).to_radix(16, 1)}\}{after}\""
    for line in lines_with("{before}{c}{after}") {
      expect line.contains(quoted) and not line.chars.any(is_ignorable)
    }
  }
}
