// Writes a settlement out for the two dealers to read. Every name goes through `shown`, and none is
// written at the margin, so that a name can't pass for a total, a refund or another name.
import regrade {
  LabFees, Money, Replacement, ReturnableLot, RevaluedLot, RevaluedStone, Settlement, Stone,
}
import unicode { Align, display_width, pad_end, pad_start }
import ./direction { size_without_marks }
import ./names { shown }

// In bytes. A longer cell is written whole, but other rows neither make room for it nor repeat it,
// or one name could be multiplied by the number of stones.
const longest_ordinary_cell = 200

pub fn write(settled: Settlement, returned: Set<Text>) -> Text {
  stone_table(settled)
    + section("Sets", settled.lots.filter_map(set_row))
    + replacements_section(settled)
    + section("Returnable", settled.returnable.flat_map(returnable_rows))
    + "\n"
    + fees_line(settled.fees)
    + line_without_replacements(settled)
    + refund_line("if every stone is kept", settled.refund, settled.fees_left_out)
    + return_line(settled, returned)
}

// Unlike the other sections, this one is left out if it's empty.
fn replacements_section(settled: Settlement) -> Text {
  if settled.replacements.is_empty() { return "" }
  section("Replacements", settled.replacements.map(replacement_row))
}

fn fees_line(fees: LabFees) -> Text {
  if fees.per_stone == 0 { return "" }
  "Laboratory fees ({fees.failed_stones} failed): {money(fees.total)}\n"
}

fn line_without_replacements(settled: Settlement) -> Text {
  if settled.replacements.is_empty() { return "" }
  refund_line(
    "without the replacements",
    settled.refund_without_replacements,
    settled.fees_left_out_without_replacements,
  )
}

fn return_line(settled: Settlement, returned: Set<Text>) -> Text {
  if returned.is_empty() { return "" }
  refund_line(
    "on returning {returned.map(name => shown(name)).join(", ")}",
    settled.refund_after_returning(returned),
    settled.fees_left_out_after_returning(returned),
  )
}

fn refund_line(condition: Str, refund: Money, fees_left_out: Money) -> Text {
  line = "Refund {condition}: {money(refund)}"
  if fees_left_out == 0 { return "{line}\n" }
  "{line} (stops at the price, leaving out {money(fees_left_out)} of the fees)\n"
}

fn stone_table(settled: Settlement) -> Text {
  var rows: List<List<Text>> = [["Stone", "Set", "Described", "Counted", "Share", "Revised"]]
  for lot in settled.lots {
    set_name: Text = if lot.standing is :single { "" } else { shown(lot.name) }
    ditto: Text = if is_very_long(set_name) { "\"" } else { set_name }
    for i, stone in lot.stones {
      rows.push([
        row_label(stone.described.id),
        if i == 0 { set_name } else { ditto },
        grade(stone.described),
        counted_grade(stone),
        money(stone.share),
        money(stone.revised_share),
      ])
    }
  }

  rows.push(["Total", "", "", "", money(settled.price), money(settled.revised_total)])
  columns(rows, [:left, :left, :left, :left, :right, :right])
}

fn counted_grade(stone: RevaluedStone) -> Text {
  if stone.replaced_by is some(new_id) { return "replaced by {shown(new_id)}" }
  if not stone.is_tested { return "not tested" }
  if stone.is_confirmed() { return "as described" }

  var differences = List<Text>()
  if stone.regraded != stone.described { differences.push(grade(stone.regraded)) }
  if stone.is_rejected { differences.push("doesn't match its set") }
  differences.join(", ")
}

fn set_row(lot: RevaluedLot) -> List<Text>? {
  match lot.standing {
    :single => none
    :matched => [row_label(lot.name), "keeps its premium"]
    :broken(breach) => [row_label(lot.name), "loses its premium: {breach.message}"]
  }
}

// The weight is the laboratory's own, even if it's within the tolerance.
fn replacement_row(replacement: Replacement) -> List<Text> {
  offer = replacement.offer
  [
    row_label(replacement.old_id),
    shown(offer.id),
    grade(Stone { id: offer.id, weight: offer.weight, treatment: offer.treatment }),
    match replacement.verdict {
      :accepted => "accepted"
      :declined(objection) => "declined: {objection.message}"
    },
  ]
}

fn returnable_rows(lot: ReturnableLot) -> List<List<Text>> {
  lot.stones.map(stone => [row_label(stone.id), "{stone.ground.message}"])
}

fn section(title: Str, rows: [List<Text>]) -> Text {
  if rows.is_empty() { return "\n{title}: none\n" }
  "\n{title}:\n{columns(rows, List.filled(rows[0].size, Align.left))}"
}

fn columns(rows: [List<Text>], alignments: [Align]) -> Text {
  var widths = List.filled(alignments.size, 0)
  for row in rows {
    for i, cell in row {
      if not is_very_long(cell) { widths[i] = max(widths[i], display_width(cell)) }
    }
  }

  var text = ""
  for row in rows {
    cells = List.filled_by(row.size, i => match alignments[i] {
      :left => pad_end(row[i], widths[i])
      :right => pad_start(row[i], widths[i])
    })

    text.add("{cells.join("  ").trim_end()}\n")
  }

  text
}

// Direction marks don't count. The first test is only for speed: it spares nearly every cell the
// search for them.
fn is_very_long(cell: Str) -> Bool {
  cell.size > longest_ordinary_cell and size_without_marks(cell) > longest_ordinary_cell
}

fn row_label(name: Str) -> Text { "  {shown(name)}" }
fn grade(stone: Stone) -> Text { "{stone.weight} ct {shown(stone.treatment)}" }
fn money(amount: Money) -> Text { amount.text().with_commas() }
