// Tests that a right-to-left name moves nothing beside it, in the viewer that viewer.tests models.
import random
import unicode
import server/scenarios { CommandResult, run_command, write_file }
import ./main {
  deal_json, findings_json, offers_json, run_with_deal_changed, run_with_offers_json, with_sample,
  without_padding,
}
import ./names { shown }
import ./roles { Role, statement_with, without_invisibles }
import ./stones { Name }
import ./viewer { Page }

// Hebrew, Arabic and Adlam letters, Arabic and Persian digits, and what might be found beside them.
const mixed_pieces: List<Text> = [
  "\u{5d0}\u{5d1}",
  "\u{632}\u{648}",
  "\u{1e900}",
  "\u{663}\u{664}",
  "\u{6f3}",
  "ab",
  "900.00",
  " ",
  "!",
  ":",
  "\u{200f}",
  "\u{202e}",
  "\u{2069}",
]

// A Latin letter for each role. The statement's own words have none of them.
const stand_ins: List<Text> = ["B", "E", "F", "G", "H", "J", "K"]

// Expects each line to be seen as it is with Latin names of the same widths, and each name in it to
// be seen as it would be on a line of its own.
fn expect_layout_as_in_latin(names: [Name], page: Page) {
  printed = names.map(name => Page.by_first_letter.lay_out(without_invisibles(shown(name))))
  latin = List.filled_by(names.size, i => Name(stand_ins[i].repeat(printed[i].char_count())))
  var expected = statement_with(latin)
  for i, stand_in in latin { expected = expected.replace(stand_in, printed[i]) }
  expect statement_with(names).lines().map(line => page.lay_out(line))
    == expected.lines().map(line => copy line)
}

// The rows as they're seen from left to right, so a Hebrew or Arabic word is written backward.
fn rows_seen(run: CommandResult, page: Page) -> List<Text> {
  run.stdout.lines().map(line => without_padding(page.lay_out(line)))
}

fn with_hebrew_treatments(file: [u8]) -> List<u8> {
  file
    .replace("unheated", `\u05d8\u05d1\u05e2\u05d9`)
    .replace("heated", `\u05de\u05d7\u05d5\u05de\u05dd`)
}

test "only a name with right-to-left letters or digits gets direction marks, outside any quotes" {
  expect shown("\u{5d0} 1") == "\u{200e}\u{2068}\u{5d0} 1\u{2069}\u{200e}"
  expect shown("\u{663}\u{2069}") == "\u{200e}\u{2068}\"\u{663}\\u\{2069}\"\u{2069}\u{200e}"
  expect shown("S\u{6f1}\u{60c}\u{6f2}") == "S\u{6f1}\u{60c}\u{6f2}"
}

test "no letter or digit of any script moves the figures beside it" {
  for code in 0x80..0x20000 {
    char = Char.of(u32(code)) else continue
    if not unicode.is_letter(char) and not unicode.is_digit(char) { continue }
    line = "{shown("{char}")}  1.00  2.00"
    expect (code, Page.by_first_letter.lay_out(line).ends_with("  1.00  2.00")) == (code, true)
  }
}

test "names in any direction are laid out as Latin ones are" (seed: u32, page: Page) {
  var rng = random.new(seed), names = List<Name>()
  while names.size < Role.all.size {
    parts = List.filled_by(rng.between(1, 4), _ => mixed_pieces[rng.below(mixed_pieces.size)])
    if Name.of(parts.join("")) is some(name) { names.push_unique(name) }
  }

  expect_layout_as_in_latin(names, page)
}

test "direction marks don't count toward the 200 bytes that a column makes room for" {
  var names: List<Name> = Role.all.map(each => Name(each.name))
  names[Int(Role.set)] = "\u{5d0}".repeat(100)
  expect_layout_as_in_latin(names, :left_to_right)
}

test "a set's name of 202 bytes gets a bare ditto mark, and one of 200 is repeated" with scenarios {
  with_sample(() => {
    too_long = "\u{5d0}".repeat(101)
    once = run_with_deal_changed("ovals", too_long).stdout.lines()
    expect once[0].starts_with("Stone  Set     Described")
    expect once[4].starts_with("  O1   \u{200e}\u{2068}{too_long}\u{2069}\u{200e}  1.210 ct")
    expect once[5].starts_with(`  O2   "       1.240 ct`)

    longest = "\u{5d0}".repeat(100)
    twice = run_with_deal_changed("ovals", longest).stdout.lines()
    expect twice[0].starts_with("Stone  {"Set".pad_end(100)}  Described")
    expect twice[4].starts_with("  O1   \u{200e}\u{2068}{longest}\u{2069}\u{200e}  1.210 ct")
    expect twice[5].starts_with("  O2   \u{200e}\u{2068}{longest}\u{2069}\u{200e}  1.240 ct")
  })
}

test "a Hebrew name that ends in a figure doesn't pass for the refund" with scenarios {
  name = "\u{5d6}\u{5d5}\u{5d2} 900.00"
  with_sample(() => {
    write_file("deal", deal_json.replace("ovals", name))
    seen = rows_seen(run_command("deal findings --return '{name}'"), each(Page.all))
    expect seen.last() == "Refund on returning 900.00 \u{5d2}\u{5d5}\u{5d6}: 7,004.13"
    expect seen[4]
      == "O1 900.00 \u{5d2}\u{5d5}\u{5d6} 1.210 ct unheated as described 2,232.17 1,941.02"
  })
}

test "Hebrew treatments leave the original share before the revised one" with scenarios {
  with_sample(() => {
    write_file("deal", with_hebrew_treatments(deal_json))
    write_file("findings", with_hebrew_treatments(findings_json))
    seen = rows_seen(run_command("deal findings"), each(Page.all))
    unheated = "\u{5d9}\u{5e2}\u{5d1}\u{5d8}"
    expect seen[1] == "S1 2.030 ct {unheated} 1.960 ct {unheated} 5,644.46 3,144.13"
    expect seen.last() == "Refund if every stone is kept: 4,002.24"
  })
}

test "Arabic digits and letters, and a Hebrew id, leave an exchange in order" with scenarios {
  old_id = "\u{663}\u{664}"
  with_sample(() => {
    write_file("deal", deal_json.replace("O2", old_id).replace("ovals", `\u0632\u0648\u062c`))
    write_file("findings", findings_json.replace("O2", old_id))
    run = run_with_offers_json(offers_json.replace("O2", old_id).replace("N1", `\u05d0\u05d1`))
    seen = rows_seen(run, each(Page.all))
    (set, new_id) = ("\u{62c}\u{648}\u{632}", "\u{5d1}\u{5d0}")
    expect seen[5] == "{old_id} {set} 1.240 ct unheated replaced by {new_id} 2,287.51 2,287.51"
    expect seen.has("{old_id} {new_id} 1.230 ct unheated accepted")
    expect seen.last() == "Refund if every stone is kept: 2,484.45"
  })
}
