// Lays a line out by Unicode's bidirectional rules, whose numbers in UAX 9 are given below. It goes
// by a character's script, and has no rules for accents, signs, brackets or nested isolates.
import unicode

// How a viewer picks a line's direction.
pub type Page = left_to_right | by_first_letter

type Class = left | right | arabic | digit | arabic_digit | separator | neutral

// A character, or a whole isolate that's already laid out.
data Piece { text: Text, class: Class }

// Returns what's seen, from the left edge to the right.
pub fn Page.lay_out(self, line: Str) -> Text {
  var pieces = pieces_of(line)

  // P2 and P3.
  first_letter = pieces.first_where(piece => piece.class is :left | :right | :arabic)?.class
  is_reversed = self is :by_first_letter and (first_letter else :left) is not :left
  base: Class = if is_reversed { :right } else { :left }
  levels = levels_of(with_numbers_resolved(pieces.map(piece => piece.class), base), base)

  // L2.
  for level in reverse 1..3 {
    var start = 0
    for end in 0..=pieces.size {
      if end < pieces.size and levels[end] >= level { continue }
      pieces[start..end].reverse()
      start = end + 1
    }
  }

  pieces.map(piece => piece.text).join("")
}

fn pieces_of(line: Str) -> List<Piece> {
  var pieces = List<Piece>(), isolated = "", is_isolating = false
  for char in line.chars {
    if char == '\u{2068}' {
      is_isolating = true
    } else if char == '\u{2069}' {
      pieces.push(Piece { text: Page.by_first_letter.lay_out(isolated), class: :neutral })
      isolated = ""
      is_isolating = false
    } else if is_isolating {
      isolated.push_char(char)
    } else {
      text: Text = if char == '\u{200e}' { "" } else { "{char}" }
      pieces.push(Piece { text, class: class_of(char) })
    }
  }

  pieces
}

fn class_of(char: Char) -> Class {
  match char {
    '0'..='9' | '\u{6f0}'..='\u{6f9}' => :digit
    '\u{660}'..='\u{669}' => :arabic_digit
    ',' | '.' | ':' => :separator
    '\u{200e}' => :left
    else => class_of_script(unicode.script(char).label)
  }
}

const scripts_like_arabic = "Arab Rohg Sogd Syrc Thaa"
const scripts_like_hebrew = """
  Adlm Armi Avst Chrs Cprt Elym Gara Hatr Hebr Hung Khar Lydi Mand Mani Mend Merc
  Mero Narb Nbat Nkoo Orkh Ougr Palm Phli Phlp Phnx Prti Samr Sarb Sidt Sogo Yezi
  """

fn class_of_script(label: Str) -> Class {
  if label == "Zyyy" { return :neutral }
  if scripts_like_arabic.contains(label) { return :arabic }
  if scripts_like_hebrew.contains(label) { :right } else { :left }
}

// W2 to W7, which leave no Arabic letter and no separator.
fn with_numbers_resolved(classes: [Class], base: Class) -> List<Class> {
  var resolved = copy classes, letter = base
  for edit class in resolved {
    if class is :left | :right | :arabic { letter = class }
    if class is :digit and letter is :arabic { class = :arabic_digit }
    if class is :arabic { class = :right }
  }

  for i in 0..resolved.size {
    if resolved[i] is not :separator { continue }
    before = resolved.get(i - 1) else :neutral
    joins_a_number = before is :digit | :arabic_digit and resolved.get(i + 1) == before
    resolved[i] = if joins_a_number { before } else { :neutral }
  }

  letter = base
  for edit class in resolved {
    if class is :left | :right { letter = class }
    if class is :digit and letter is :left { class = :left }
  }

  resolved
}

// N1, N2, I1 and I2.
fn levels_of(classes: [Class], base: Class) -> List<Int> {
  sides: List<Class> = classes.map(class => if class is :left | :neutral { class } else { :right })
  List.filled_by(classes.size, i => {
    before = sides[..=i].last_where(side => side is not :neutral) else base
    after = sides[i..].first_where(side => side is not :neutral) else base
    side = if before == after { before } else { base }
    if classes[i] is :digit | :arabic_digit or side is :left and base is :right {
      2
    } else {
      Int(side is :right)
    }
  })
}

// These answers are FriBidi's.
test "a line is laid out as a real viewer does it" {
  expect Page.left_to_right.lay_out("to \u{5d0}\u{5d1} 9.00: 7,004.13")
    == "to 7,004.13 :9.00 \u{5d1}\u{5d0}"
  expect Page.left_to_right.lay_out("\u{663}\u{664}  \u{632}\u{648}  1.240 ct")
    == "1.240  \u{648}\u{632}  \u{663}\u{664} ct"
  expect Page.by_first_letter.lay_out("  \u{5d0}\u{5d1}  goes back")
    == "goes back  \u{5d1}\u{5d0}  "
  expect Page.by_first_letter.lay_out("\u{200e}\u{2068}\u{5d0} A!\u{2069} 1") == "!A \u{5d0} 1"
}
