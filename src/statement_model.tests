// The statement that a model's outcome should print as. It has its own wording, digits and columns,
// so that a slip in any of the real ones shows. It only takes ordinary names, in ASCII.
import ./amounts { Money }
import ./matching { Breach }
import ./model { Outcome }
import ./replacements { Verdict }
import ./returns { Ground }
import ./revaluation { RevaluedStone }
import ./samples { Parcel }
import ./stones { Stone }

pub fn expected_statement(parcel: Parcel, outcome: Outcome, returned: [Text]) -> Text {
  var stones: List<List<Text>> = [["Stone", "Set", "Described", "Counted", "Share", "Revised"]]
  var sets = List<List<Text>>()
  for lot in outcome.lots {
    set_name: Text = if lot.stones.size > 1 { lot.name } else { "" }
    stones.append(lot.stones.map(stone => stone_row(parcel, stone, set_name)))
    if lot.standing is :matched { sets.push(["  {lot.name}", "keeps its premium"]) }
    if lot.standing is :broken(breach) {
      sets.push(["  {lot.name}", "loses its premium: {breach_words(breach)}"])
    }
  }

  stones.push(["Total", "", "", "", money(parcel.deal.price), money(outcome.revised_total)])

  var returnable = List<List<Text>>()
  for lot in outcome.returnable {
    for stone in lot.stones {
      returnable.push(["  {stone.id}", "{ground_words(stone.ground)}"])
    }
  }

  offers: List<List<Text>> = outcome.replacements.map(each => [
    "  {each.old_id}",
    each.offer.id,
    grade(Stone { id: each.offer.id, weight: each.offer.weight, treatment: each.offer.treatment }),
    verdict_words(each.verdict),
  ])

  var text = columns(stones, left_aligned: 4)
  text += if sets.is_empty() { "\nSets: none\n" } else { "\nSets:\n" }
  text += columns(sets, left_aligned: 2)
  if not parcel.offers.is_empty() {
    text += "\nReplacements:\n" + columns(offers, left_aligned: 4)
  }

  text += if returnable.is_empty() { "\nReturnable: none\n" } else { "\nReturnable:\n" }
  text += columns(returnable, left_aligned: 2)
  text += "\n"
  if parcel.deal.lab_fee > 0 {
    text += "Laboratory fees ({outcome.fees.failed_stones} failed): {money(outcome.fees.total)}\n"
  }

  if not parcel.offers.is_empty() {
    text += "Refund without the replacements: {money(outcome.refund_without_replacements)}"
    text += line_end(outcome.fees_left_out_without_replacements)
  }

  text += "Refund if every stone is kept: {money(outcome.refund)}" + line_end(outcome.fees_left_out)
  if not returned.is_empty() {
    refund = outcome.refund_after_returning(returned)
    text += "Refund on returning {returned.join(", ")}: {money(refund)}"
    text += line_end(outcome.fees_left_out_after_returning(returned))
  }

  text
}

fn line_end(left_out: Money) -> Text {
  if left_out > 0 {
    " (stops at the price, leaving out {money(left_out)} of the fees)\n"
  } else {
    "\n"
  }
}

fn stone_row(parcel: Parcel, stone: RevaluedStone, set_name: Str) -> List<Text> {
  sold = grade(stone.described)
  var counted = grade(stone.regraded)
  if parcel.findings.get(stone.described.id)?.matches_set == false {
    verdict = "doesn't match its set"
    counted = if counted == sold { verdict } else { "{counted}, {verdict}" }
  }

  if counted == sold { counted = "as described" }
  if not parcel.findings.has(stone.described.id) { counted = "not tested" }
  if stone.replaced_by is some(id) { counted = "replaced by {id}" }
  [
    "  {stone.described.id}",
    set_name,
    sold,
    counted,
    money(stone.share),
    money(stone.revised_share),
  ]
}

table breach_words(breach: Breach) -> Str {
  :lab_verdict      => "the laboratory says that a member doesn't match"
  :wrong_treatment  => "a member doesn't have the required treatment"
  :mixed_treatments => "the members' treatments differ"
  :too_light        => "a member is too light"
  :too_far_apart    => "the members' weights are too far apart"
}

table verdict_words(verdict: Verdict) -> Str {
  :accepted                        => "accepted"
  :declined(:nothing_to_put_right) => "declined: nothing to put right"
  :declined(:takes_a_sound_stone)  => "declined: takes away a sound stone"
  :declined(:set_would_not_match)  => "declined: the set would not match"
  :declined(:would_be_returnable)  => "declined: would be returnable"
}

table ground_words(ground: Ground) -> Str {
  :worse_treatment => "has a worse treatment than described"
  :lost_value      => "lost more of its value than agreed"
  :with_its_set    => "goes back with its set"
}

fn grade(stone: Stone) -> Text {
  thousandths = stone.weight.units
  "{thousandths / 1000}.{(thousandths % 1000).zero_pad(3)} ct {stone.treatment}"
}

fn money(amount: Money) -> Text {
  var whole = amount.units / 100, tail = ".{(amount.units % 100).zero_pad(2)}"
  while whole >= 1000 {
    tail = ",{(whole % 1000).zero_pad(3)}{tail}"
    whole /= 1000
  }

  "{whole}{tail}"
}

fn columns(rows: [List<Text>], left_aligned: Int) -> Text {
  var text = ""
  for row in rows {
    cells = List.filled_by(row.size, i => {
      width = rows.map(other => other[i].size).max() else panic("this row is one")
      if i < left_aligned { row[i].pad_end(width) } else { row[i].pad_start(width) }
    })

    text.add("{cells.join("  ").trim_end()}\n")
  }

  text
}
