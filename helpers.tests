// Short ways to write records and changes in tests.

import ./changes { Change }
import ./records { Fields, Record }

// Reads fields such as "role=admin team=ops".
pub fn fields(text: Str) -> Fields {
  var found = Fields()
  for word in text.words() {
    (field, value) = word.cut('=')
    found[field] = value else panic("a field is written as name=value")
  }

  found
}

// Reads a record such as "ann role=admin team=ops".
pub fn record(text: Str) -> Record {
  (key, rest) = text.cut(' ')
  Record { key, fields: fields(rest else "") }
}

// Writes changes as a console would show them.
pub fn lines(changes: [Change]) -> List<Text> { changes.map(change => "{change}") }
