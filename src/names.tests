// Tries awkward names in each place that the statement prints one, and looks at it as a reader
// would.
import random
import regrade { settle_with_offers }
import unicode
import ./deal { Deal, MatchedSet }
import ./grid { Band }
import ./matching { Terms }
import ./replacements { Offer }
import ./statement
import ./stones { Finding, Findings, Name, Stone }
import ./viewer { Page }

test shown {
  "GIA 2141-438"  => "GIA 2141-438"
  "Türkis 青玉"   => "Türkis 青玉"
  "S1 "           => `"S1 "`
  "S1\u{200f}"    => `"S1\u{200f}"`
  "lot 4: ovals"  => `"lot 4: ovals"`
  "heated,  oil"  => `"heated, \u{20}oil"`
  `the "Star" \2` => `"the \"Star\" \\2"`
}

test "only what keeps a name from being composed is spelled out" {
  expect shown("\u{e9}te\u{301} x\u{301}") == "\"\u{e9}te\\u\{301} x\u{301}\""
  expect shown("Vie\u{323}\u{302}t") == `"Vie\u{323}\u{302}t"`
  expect shown("q\u{301}\u{323}") == `"q\u{301}\u{323}"`
  expect shown("5 \u{212b}") == `"5 \u{212b}"`
  expect shown("\u{1100}\u{1161}\u{11a8}") == "\"\u{1100}\\u\{1161}\\u\{11a8}\""
  expect shown("\u{95b}\u{94d}\u{92f}") == "\"\\u\{95b}\u{94d}\u{92f}\""
}

test "only a name with right-to-left letters or digits gets direction marks, outside any quotes" {
  expect shown("\u{5d0} 1") == "\u{200e}\u{2068}\u{5d0} 1\u{2069}\u{200e}"
  expect shown("\u{663}\u{2069}") == "\u{200e}\u{2068}\"\u{663}\\u\{2069}\"\u{2069}\u{200e}"
  expect shown("S\u{6f1}\u{60c}\u{6f2}") == "S\u{6f1}\u{60c}\u{6f2}"
}

type Role = single | set | member | treatment | replaced | new_stone | new_treatment

const pieces: List<Text> = [
  "",
  "A",
  "Total",
  " ",
  ", ",
  ": ",
  "\"",
  "\\",
  `u{a}`,
  "\n",
  "\u{a0}",
  "\u{200f}",
  "\u{3164}",
  "\u{fffd}",
  "\u{2800}",
  "\u{301}",
  "\u{c1}",
]

fn awkward_names() -> List<Name> {
  pairs = pieces.flat_map(first => pieces.map(second => first + second))
  Set.of(pairs.flat_map(pair => [pair, "A{pair}", "{pair}A", "A{pair}A", "\"A{pair}\""]))
    .filter_map(text => Name.of(text))
}

fn statement_naming(role: Role, name: Name, partners: Size = 1) -> Text {
  var names: List<Name> = Role.all.map(each => Name(each.name))
  names[Int(role)] = name
  statement_with(names, partners)
}

// Every stone loses half its weight. One is replaced and the rest go back, so that each part of the
// statement has names.
fn statement_with(names: [Name], partners: Size = 1) -> Text {
  [single, set, member, treatment, replaced, new_stone, new_treatment] =
    names else panic("there's a name for each role")

  stones = [single, member].map(id => Stone { id, weight: 2, treatment })
    + List.filled_by(partners, i => Stone { id: "partner {i}", weight: 2, treatment: "plain" })
  old_stone = Stone { id: replaced, weight: 2, treatment: "plain" }
  var agreed = Deal { price: 9, weight_tolerance: 0, max_loss_percent: 0, grid: Map() }
  for listed in stones.map(stone => stone.treatment) + [new_treatment] {
    agreed.grid[listed] = [Band { from: 0, per_carat: 1 }]
  }

  agreed.singles = [stones[0], old_stone]
  agreed.sets = [
    MatchedSet {
      name: set,
      premium_percent: 0,
      terms: Terms { max_spread: 0, same_treatment: false },
      stones: stones[1..],
    },
  ]

  findings: Findings = Map.of(stones + [old_stone], stone => (stone.id, Finding { weight: 1 }))
  offers =
    Map.of_pairs([("{replaced}", Offer { id: new_stone, weight: 2, treatment: new_treatment })])
  statement.write(settle_with_offers(agreed, findings, offers), Set.of([single, set]))
}

// A reader sees no invisible character, takes any blank for a plain space, and can't count a gap or
// tell an accented letter from a letter with an accent.
fn cells_seen(line: Str) -> List<Text> {
  var seen = ""
  for char in unicode.nfc(line).chars {
    if not unicode.is_default_ignorable(char) {
      seen.push_char(if char.is_space() or char == '\u{2800}' { ' ' } else { char })
    }
  }

  seen.split_text("  ").map(cell => "{cell.trim()}").filter(cell => not cell.is_empty())
}

// What a reader finds their way by: how many cells a line has, and its first word if that's at the
// margin.
fn outline(printed: Str) -> List<(Str, Int)> {
  printed.lines().map(line => (line.cut(' ').0, cells_seen(line).size))
}

test "no name adds a line or a column, or is written at the margin" {
  role = each(Role.all)
  usual = statement_naming(role, "usual")
  for name in awkward_names() {
    expect (name, outline(statement_naming(role, name))) == (name, outline(usual))
  }
}

test "no two names look the same on any line that has them" {
  role = each(Role.all)
  names = awkward_names()
  statements = names.map(name => statement_naming(role, name).lines().map(cells_seen))
  for at, usual in statement_naming(role, "usual").lines() {
    if usual.contains("usual") {
      expect Set.of(statements.map(lines => lines[at])).size == names.size
    }
  }
}

test "no name passes for a second lot or an amount in the line about a return" {
  role = each(Role.single, :set)
  for name in awkward_names() {
    line = statement_naming(role, name).lines().last() else panic("a statement has lines")
    parts = line.replace(`\\`, "").replace(`\"`, "").split('"').list()
    unquoted = List.filled_by((parts.size + 1) / 2, i => parts[2 * i]).join("")
    expect (name, unquoted.count(","), unquoted.count(":")) == (name, 1, 1)
  }
}

// The most is four times, for the treatment: two stones have it, both as described and as counted.
test "a long name is written a few times at most, however many stones there are" {
  role = each(Role.all)

  // An accent that combines with the letter before it takes up bytes but no width.
  tail = each("x", "\u{301}").repeat(1000)
  sizes = ["A", "A{tail}"].map(name => statement_naming(role, name, partners: 100).size)

  // The first accent would compose with the A, so it's spelled out, and the name is quoted.
  added = tail.size + if tail.is_ascii() { 0 } else { `"\u{301}"`.size - "\u{301}".size }
  expect added <= sizes[1] - sizes[0] <= 4 * added
}

// A Latin letter for each role. The statement's own words have none of them.
const stand_ins: List<Text> = ["B", "E", "F", "G", "H", "J", "K"]

// Expects each line to be seen as it is with Latin names of the same widths, and each name in it to
// be seen as it would be on a line of its own.
fn expect_layout_as_in_latin(names: [Name], page: Page) {
  printed = names.map(name => Page.by_first_letter.lay_out(without_invisibles(shown(name))))
  latin = List.filled_by(names.size, i => Name(stand_ins[i].repeat(printed[i].char_count())))
  var expected = statement_with(latin)
  for i, stand_in in latin { expected = expected.replace(stand_in, printed[i]) }
  expect statement_with(names).lines().map(line => page.lay_out(line))
    == expected.lines().map(line => copy line)
}

fn without_invisibles(text: Str) -> Text {
  text.char_list()
    .filter(char => not unicode.is_default_ignorable(char))
    .map(char => "{char}")
    .join("")
}

// Hebrew, Arabic and Adlam letters, Arabic and Persian digits, and what might be found beside them.
const mixed_pieces: List<Text> = [
  "\u{5d0}\u{5d1}",
  "\u{632}\u{648}",
  "\u{1e900}",
  "\u{663}\u{664}",
  "\u{6f3}",
  "ab",
  "900.00",
  " ",
  "!",
  ":",
  "\u{200f}",
  "\u{202e}",
  "\u{2069}",
]

test "names in any direction are laid out as Latin ones are" (seed: u32, page: Page) {
  var rng = random.new(seed), names = List<Name>()
  while names.size < Role.all.size {
    parts = List.filled_by(rng.between(1, 4), _ => mixed_pieces[rng.below(mixed_pieces.size)])
    if Name.of(parts.join("")) is some(name) { names.push_unique(name) }
  }

  expect_layout_as_in_latin(names, page)
}

test "direction marks don't count toward the 200 bytes that a column makes room for" {
  var names: List<Name> = Role.all.map(each => Name(each.name))
  names[Int(Role.set)] = "\u{5d0}".repeat(100)
  expect_layout_as_in_latin(names, :left_to_right)
}

test "no letter or digit of any script moves the figures beside it" {
  for code in 0x80..0x20000 {
    char = Char.of(u32(code)) else continue
    if not unicode.is_letter(char) and not unicode.is_digit(char) { continue }
    line = "{shown("{char}")}  1.00  2.00"
    expect (code, Page.by_first_letter.lay_out(line).ends_with("  1.00  2.00")) == (code, true)
  }
}

// Undoes the quotes and escapes, as a reader would to find what to pass to --return.
fn read_back(printed: Str) -> Text {
  visible = without_invisibles(printed)
  quoted = visible.strip_prefix("\"")?.strip_suffix("\"") else return visible
  var name = ""
  for i, part in quoted.split_text(`\u{`).list() {
    if i == 0 {
      name.add(part)
      continue
    }

    (digits, rest) = part.cut('}')
    code = digits.parse_digits(16) else panic("an escape is in hexadecimal")
    name.push_char(Char.of(u32(code)) else panic("an escape is of a character"))
    name.add(rest else panic("an escape ends with a brace"))
  }

  name
}

// Two composed texts never differ just in how they're composed. So if each name is printed as
// one, and can be read back from it, then no two spellings look the same.
fn expect_one_spelling(name: Str) {
  printed = shown(name)
  expect unicode.nfc(printed) == printed
  expect read_back(printed) == name
  expect (name, without_invisibles(printed) == name) == (name, unicode.nfc(name) == name)
}

test "no character looks like its parts, or like the one that it stands for" {
  for code in 0x80..0x30000 {
    name = "{Char.of(u32(code)) else continue}"
    parts = unicode.nfd(name)
    if parts == name or parts.trim() != unicode.trim(parts) { continue }
    expect_one_spelling(name)
    expect_one_spelling(parts)
  }
}

// Latin, Hebrew, Devanagari and Korean letters and marks that compose, split or change places.
const combining_chars = "eq\u{e9}\u{212b}\u{301}\u{302}\u{323}\u{344}\u{5e9}\u{5b8}\u{5c1}\u{fb2a}"
  + "\u{928}\u{93c}\u{93f}\u{94d}\u{958}\u{1100}\u{1161}\u{11a8}\u{ac00}"

test "no mix of letters and marks looks like another spelling of itself" (seed: u32) {
  chars = combining_chars.char_list()
  var rng = random.new(seed)
  for _ in 0..100 {
    parts = List.filled_by(rng.between(1, 6), _ => "{chars[rng.below(chars.size)]}")
    expect_one_spelling(parts.join(""))
  }
}
