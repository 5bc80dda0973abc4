// Writes the parties' names for their stones, sets and treatments so that they can't mislead.
import unicode { graphemes, is_default_ignorable, is_printable, nfc }
import ./direction { isolated }

// Returns an ordinary name as it is. Any other is quoted, with what a reader couldn't see spelled
// out. Either is isolated if it has right-to-left letters or digits.
pub fn shown(name: Str) -> Text {
  spelled = spelled_out(name)

  // Commas and colons are the statement's own separators.
  is_ordinary = spelled == name and name.trim() == name and not name.has(',') and not name.has(':')
  isolated(if is_ordinary { spelled } else { "\"{spelled}\"" })
}

fn spelled_out(name: Str) -> Text {
  uncomposed = uncomposed_places(name)
  var spelled = "", at = 0
  for char in name.chars {
    is_column_gap = char == ' ' and spelled.ends_with(" ")
    if is_column_gap or is_invisible(char) or uncomposed.has(at) {
      spelled.add("\\u\{{Int(char).hex(1)}}")
    } else {
      if char is '"' | '\\' { spelled.push('\\') }
      spelled.push_char(char)
    }

    at += 1
  }

  spelled
}

const blank_braille_pattern: Char = '\u{2800}'

fn is_invisible(char: Char) -> Bool {
  not is_printable(char) or is_default_ignorable(char) or char == blank_braille_pattern
}

// The places, counted in characters, at which a name differs from its composed form (NFC).
fn uncomposed_places(name: Str) -> Set<Int> {
  var places = Set<Int>(), offset = 0
  if is_composed(name) { return places }

  for grapheme in graphemes(name) {
    (written, composed) = (grapheme.char_list(), nfc(grapheme).char_list())

    // Composing may leave characters alone at either end. The ones in between are what it changes.
    unchanged_at_start = shared_start(written, composed)
    unchanged_at_end = shared_start(written.reversed(), composed.reversed())
    for i in unchanged_at_start..written.size - unchanged_at_end {
      // The letter that bears the accents stays readable, unless it stands for another.
      if i > 0 or not is_composed("{written[0]}") { places.add(offset + i) }
    }

    offset += written.size
  }

  places
}

fn is_composed(text: Str) -> Bool { text.is_ascii() or nfc(text) == text }

// How many characters the two have in common before they differ.
fn shared_start(one: [Char], other: [Char]) -> Int {
  for i, char in one {
    if other.get(i) != char { return i }
  }

  one.size
}
