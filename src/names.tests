// Tests the quoting of awkward names, so that none passes for another or for a part of the
// statement. Right-to-left names are in direction.tests, and accents in spellings.tests.
import unicode
import server/scenarios { run_command, write_file }
import ./main { deal_json, findings_json, run_with_deal_changed, sample_statement, with_sample }
import ./roles { Role, statement_naming }
import ./stones { Name }

const pieces: List<Text> = [
  "",
  "A",
  "Total",
  " ",
  ", ",
  ": ",
  "\"",
  "\\",
  `u{a}`,
  "\n",
  "\u{a0}",
  "\u{200f}",
  "\u{3164}",
  "\u{fffd}",
  "\u{2800}",
  "\u{301}",
  "\u{c1}",
]

fn awkward_names() -> List<Name> {
  pairs = pieces.flat_map(first => pieces.map(second => first + second))
  Set.of(pairs.flat_map(pair => [pair, "A{pair}", "{pair}A", "A{pair}A", "\"A{pair}\""]))
    .filter_map(text => Name.of(text))
}

// A reader sees no invisible character, takes any blank for a plain space, and can't count a gap or
// tell an accented letter from a letter with an accent.
fn cells_seen(line: Str) -> List<Text> {
  var seen = ""
  for char in unicode.nfc(line).chars {
    if not unicode.is_default_ignorable(char) {
      seen.push_char(if char.is_space() or char == '\u{2800}' { ' ' } else { char })
    }
  }

  seen.split_text("  ").map(cell => "{cell.trim()}").filter(cell => not cell.is_empty())
}

// What a reader finds their way by: how many cells a line has, and its first word if that's at the
// margin.
fn outline(printed: Str) -> List<(Str, Int)> {
  printed.lines().map(line => (line.cut(' ').0, cells_seen(line).size))
}

test shown {
  "GIA 2141-438"  => "GIA 2141-438"
  "Türkis 青玉"   => "Türkis 青玉"
  "S1 "           => `"S1 "`
  "S1\u{200f}"    => `"S1\u{200f}"`
  "lot 4: ovals"  => `"lot 4: ovals"`
  "heated,  oil"  => `"heated, \u{20}oil"`
  `the "Star" \2` => `"the \"Star\" \\2"`
}

test "no name adds a line or a column, or is written at the margin" {
  role = each(Role.all)
  usual = statement_naming(role, "usual")
  for name in awkward_names() {
    expect (name, outline(statement_naming(role, name))) == (name, outline(usual))
  }
}

test "no two names look the same on any line that has them" {
  role = each(Role.all)
  names = awkward_names()
  statements = names.map(name => statement_naming(role, name).lines().map(cells_seen))
  for at, usual in statement_naming(role, "usual").lines() {
    if usual.contains("usual") {
      expect Set.of(statements.map(lines => lines[at])).size == names.size
    }
  }
}

test "no name passes for a second lot or an amount in the line about a return" {
  role = each(Role.single, :set)
  for name in awkward_names() {
    line = statement_naming(role, name).lines().last() else panic("a statement has lines")
    parts = line.replace(`\\`, "").replace(`\"`, "").split('"').list()
    unquoted = List.filled_by((parts.size + 1) / 2, i => parts[2 * i]).join("")
    expect (name, unquoted.count(","), unquoted.count(":")) == (name, 1, 1)
  }
}

test "a stone's id can't forge a line of the statement" with scenarios {
  with_sample(() => {
    printed = run_with_deal_changed("S3", `S3\nRefund: 9.99`).stdout
    expect printed.lines().count(line => line.starts_with("Refund")) == 1
  })
}

test "a name can't forge a line from the set, return or refund lines, or a refusal" with scenarios {
  with_sample(() => {
    write_file("deal", deal_json.replace("ovals", `ov\nals`).replace("O1", `O\n1`))
    write_file("findings", findings_json.replace("O1", `O\n1`))
    printed = run_command("deal findings --return 'ov\nals'").stdout
    expect printed.lines().size == sample_statement.utf8_lossy().lines().size + 1
    expect run_command("deal findings --return O2").stderr.lines().size == 1
  })
}

test "a stone's id can't pass for the total or the refund" with scenarios {
  with_sample(() => {
    with_total = run_with_deal_changed("S3", "Total").stdout
    expect with_total.lines().count(line => line.starts_with("Total")) == 1
    with_refund = run_with_deal_changed("S3", "Refund if every stone is kept: 0.00").stdout
    expect with_refund.lines().count(line => line.starts_with("Refund")) == 1
  })
}

test "a stone that stays can't pass for one that's returnable" with scenarios {
  with_sample(() => {
    for id in ["S1 ", `S1\u200f`] {
      printed = run_with_deal_changed("S3", id).stdout
      expect printed.lines().count(line => line.trim().starts_with("S1 ") and line.contains(" ct "))
        == 1
    }
  })
}
