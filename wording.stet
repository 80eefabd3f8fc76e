// How a key, a field's name or a value is written for a person to read.

must only panic explicitly

import unicode

// Returns a single word as it is, and any other text in quotes, so that it can't pass for the words
// around it or start another line.
internal fn word(text: Str) -> Text {
  is_word = not text.is_empty() and not text.chars.any(needs_quotes)
  if is_word { text } else { quoted(text) }
}

// Returns a value as `word` writes it, or (none) if it's missing.
internal fn word_or_none(value: Str?) -> Text {
  if value is some(text) { word(text) } else { "(none)" }
}

// A parenthesis is quoted so that no value can read as (none).
fn needs_quotes(c: Char) -> Bool { c is '"' | '(' or c.is_space() or needs_escape(c) }

// A default ignorable character is invisible, so it would let two texts look alike.
fn needs_escape(c: Char) -> Bool { c.is_unsafe_to_print() or unicode.is_default_ignorable(c) }

fn quoted(text: Str) -> Text {
  var escaped = ""
  for c in text.chars {
    if needs_escape(c) {
      escaped.add("\\u\{{Int(c).to_radix(16, 1)}\}")
    } else {
      if c is '"' | '\\' { escaped.push('\\') }
      escaped.push_char(c)
    }
  }

  "\"{escaped}\""
}
