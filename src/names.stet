// Writes the parties' names for their stones, sets and treatments so that they can't mislead.
import unicode { is_default_ignorable, is_printable }
import ./direction { isolated }

// Returns an ordinary name as it is. Any other is quoted, with what a reader couldn't see spelled
// out. Either is isolated if it has right-to-left letters or digits.
pub fn shown(name: Str) -> Text {
  spelled = spelled_out(name)

  // Commas and colons are the statement's own separators.
  is_ordinary = spelled == name and name.trim() == name and not name.has(',') and not name.has(':')
  isolated(if is_ordinary { spelled } else { "\"{spelled}\"" })
}

fn spelled_out(name: Str) -> Text {
  var spelled = ""
  for char in name.chars {
    is_column_gap = char == ' ' and spelled.ends_with(" ")
    if is_column_gap or not is_printable(char) or is_default_ignorable(char) {
      spelled.add("\\u\{{Int(char).hex(1)}}")
    } else {
      if char is '"' | '\\' { spelled.push('\\') }
      spelled.push_char(char)
    }
  }

  spelled
}
