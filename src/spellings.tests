// Tests that the spellings of a name, composed (NFC) or not, never look the same in the statement.
import random
import unicode
import server/scenarios { run_command }
import ./main { ending, refusal, with_small_deal }
import ./names { shown }
import ./roles { without_invisibles }
import ./stones { Name }

// Latin, Hebrew, Devanagari and Korean letters and marks that compose, split or change places.
const combining_chars = "eq\u{e9}\u{212b}\u{301}\u{302}\u{323}\u{344}\u{5e9}\u{5b8}\u{5c1}\u{fb2a}"
  + "\u{928}\u{93c}\u{93f}\u{94d}\u{958}\u{1100}\u{1161}\u{11a8}\u{ac00}"

// Undoes the quotes and escapes, as a reader would to find what to pass to --return.
fn read_back(printed: Str) -> Text {
  visible = without_invisibles(printed)
  quoted = visible.strip_prefix("\"")?.strip_suffix("\"") else return visible
  var name = ""
  for i, part in quoted.split_text(`\u{`).list() {
    if i == 0 {
      name.add(part)
      continue
    }

    (digits, rest) = part.cut('}')
    code = digits.parse_digits(16) else panic("an escape is in hexadecimal")
    name.push_char(Char.of(u32(code)) else panic("an escape is of a character"))
    name.add(rest else panic("an escape ends with a brace"))
  }

  name
}

// Two composed texts never differ just in how they're composed. So if each name is printed as
// one, and can be read back from it, then no two spellings look the same.
fn expect_one_spelling(name: Str) {
  printed = shown(name)
  expect unicode.nfc(printed) == printed
  expect read_back(printed) == name
  expect (name, without_invisibles(printed) == name) == (name, unicode.nfc(name) == name)
}

test "only what keeps a name from being composed is spelled out" {
  expect shown("\u{e9}te\u{301} x\u{301}") == "\"\u{e9}te\\u\{301} x\u{301}\""
  expect shown("Vie\u{323}\u{302}t") == `"Vie\u{323}\u{302}t"`
  expect shown("q\u{301}\u{323}") == `"q\u{301}\u{323}"`
  expect shown("5 \u{212b}") == `"5 \u{212b}"`
  expect shown("\u{1100}\u{1161}\u{11a8}") == "\"\u{1100}\\u\{1161}\\u\{11a8}\""
  expect shown("\u{95b}\u{94d}\u{92f}") == "\"\\u\{95b}\u{94d}\u{92f}\""
}

test "no character looks like its parts, or like the one that it stands for" {
  for code in 0x80..0x30000 {
    name = "{Char.of(u32(code)) else continue}"
    parts = unicode.nfd(name)
    if parts == name or parts.trim() != unicode.trim(parts) { continue }
    expect_one_spelling(name)
    expect_one_spelling(parts)
  }
}

test "no mix of letters and marks looks like another spelling of itself" (seed: u32) {
  chars = combining_chars.char_list()
  var rng = random.new(seed)
  for _ in 0..100 {
    parts = List.filled_by(rng.between(1, 6), _ => "{chars[rng.below(chars.size)]}")
    expect_one_spelling(parts.join(""))
  }
}

test "stones whose ids would look the same are told apart" with scenarios {
  twins: List<Name> = ["S1", "S1\u{2800}", "Caf\u{e9}", "Cafe\u{301}"]
  with_small_deal(0, ids: twins, () => {
    run = run_command("deal findings")
    expect run.stdout.lines()[1..5].map(line => line.trim().cut(' ').0)
      == ["S1", `"S1\u{2800}"`, "Caf\u{e9}", `"Cafe\u{301}"`]
    expect ending(run) == ["Refund if every stone is kept: 375.00"]
    expect ending(run_command("deal findings --return Cafe\u{301}")).last()
      == `Refund on returning "Cafe\u{301}": 750.00`
    expect run_command("deal findings --return Caf\u{e9}")
      == refusal(1, "\"Caf\u{e9}\" isn't a returnable stone or set")
  })
}
