// Compares `settle` with a slow model, written from README.md and NOTES.md. The model fills in the
// library's records, so that answers are compared whole, but calls none of its functions.
import regrade { Settlement, settle, settle_with_offers }
import ./amounts { Money, Percent, Value }
import ./deal { MatchedSet }
import ./draws { drawn_parcels }
import ./fees { LabFees }
import ./matching { Breach }
import ./replacements { Objection, Replacement, Verdict }
import ./returns { Ground, ReturnableLot, ReturnableStone }
import ./revaluation { RevaluedLot, RevaluedStone, Standing }
import ./samples { Parcel }
import ./stones { Finding, Stone }
import ./worlds { World }

pub data Outcome {
  price: Money,
  lots: List<RevaluedLot>,
  revised_total: Money,
  fees: LabFees,
  refund: Money,
  fees_left_out: Money,
  returnable: List<ReturnableLot>,
  replacements: List<Replacement>,
  refund_without_replacements: Money,
  fees_left_out_without_replacements: Money,
}

data Group { name: Text, stones: List<Stone>, standing: Standing = :single, premium: Percent = 0 }

// Tries each lot's offers on their own, and then settles the parcel with those that were accepted.
pub fn expected_outcome(parcel: Parcel) -> Outcome {
  without = lots_after(parcel, [])
  var replacements = List<Replacement>()
  for at, lot in without {
    ids = lot.stones.map(stone => "{stone.described.id}").filter(id => parcel.offers.has(id))
    for id in ids {
      verdict = expected_verdict(parcel, lot, lots_after(parcel, ids)[at])
      replacements.push(Replacement { old_id: id, offer: parcel.offers[id], verdict })
    }
  }

  accepted = replacements.filter(each => each.verdict is :accepted).map(each => each.old_id)
  lots = lots_after(parcel, accepted)
  fees = expected_fees(parcel)
  Outcome {
    price: parcel.deal.price,
    lots,
    revised_total: lots.flat_map(lot => lot.stones).sum(stone => stone.revised_share),
    fees,
    refund: min(net_loss(lots) + fees.total, parcel.deal.price),
    fees_left_out: max(net_loss(lots) + fees.total - parcel.deal.price, 0),
    returnable: lots.filter_map(lot => returnable(parcel, lot)),
    replacements,
    refund_without_replacements: min(net_loss(without) + fees.total, parcel.deal.price),
    fees_left_out_without_replacements: max(net_loss(without) + fees.total - parcel.deal.price, 0),
  }
}

// Goes by each stone's own finding, and looks at no lot and no offer.
fn expected_fees(parcel: Parcel) -> LabFees {
  var failed = Set<Text>()
  for sold in parcel.deal.singles + parcel.deal.sets.flat_map(set => set.stones) {
    finding = parcel.findings.get(sold.id) else continue
    if finding.weight is some(weight) and sold.weight - weight > parcel.deal.weight_tolerance {
      failed.add(sold.id)
    }

    found = counted(parcel, sold)
    if rate(parcel, found) < rate(parcel, Stone { ..sold, weight: found.weight }) {
      failed.add(sold.id)
    }

    if not finding.matches_set { failed.add(sold.id) }
  }

  per_stone = parcel.deal.lab_fee
  LabFees { per_stone, failed_stones: failed.size, total: per_stone * failed.size }
}

fn net_loss(lots: [RevaluedLot]) -> Money {
  max(lots.flat_map(lot => lot.stones).sum(stone => stone.share - stone.revised_share), 0)
}

fn expected_verdict(parcel: Parcel, without: RevaluedLot, after: RevaluedLot) -> Verdict {
  is_set = without.stones.size > 1
  var reasons = List<Objection>()
  if returnable(parcel, without) is none and (not is_set or without.standing is :matched) {
    reasons.push(:nothing_to_put_right)
  }

  for stone in without.stones {
    sold = stone.described
    is_rejected = parcel.findings.get(sold.id)?.matches_set == false
    if parcel.offers.has(sold.id) and counted(parcel, sold) == sold and not is_rejected {
      reasons.push(:takes_a_sound_stone)
    }
  }

  if is_set and after.standing is not :matched { reasons.push(:set_would_not_match) }
  if returnable(parcel, after) is not none { reasons.push(:would_be_returnable) }
  if reasons.is_empty() { :accepted } else { :declined(reasons[0]) }
}

// The lots once the stones with these ids have been exchanged.
fn lots_after(parcel: Parcel, ids: [Text]) -> List<RevaluedLot> {
  var changed = copy parcel
  for id in ids {
    report = parcel.offers[id]
    changed.findings[id] = Finding {
      weight: report.weight,
      treatment: report.treatment,
      matches_set: report.matches_set,
    }
  }

  var lots = lots_as_found(changed)
  for edit lot in lots {
    for edit stone in lot.stones {
      if not ids.has(stone.described.id) { continue }
      stone.replaced_by = parcel.offers[stone.described.id].id
      if stone.regraded_value > stone.described_value { stone.revised_share = stone.share }
    }
  }

  lots
}

fn lots_as_found(parcel: Parcel) -> List<RevaluedLot> {
  var groups = parcel.deal.singles.map(stone => Group { name: stone.id, stones: [stone] })
  for set in parcel.deal.sets {
    standing: Standing = if breach(parcel, set) is some(found) { :broken(found) } else { :matched }
    groups.push(Group {
      name: set.name,
      stones: set.stones,
      standing,
      premium: set.premium_percent,
    })
  }

  values = groups.map(group => group.stones.sum(stone => value(parcel, stone, group.premium)))
  cents = deal_out(parcel.deal.price.units, values)
  List.filled_by(groups.size, i => revalued(parcel, groups[i], cents[i]))
}

fn counted(parcel: Parcel, sold: Stone) -> Stone {
  finding = parcel.findings.get(sold.id) else return sold
  var stone = sold
  if finding.treatment is some(treatment) { stone.treatment = treatment }
  if finding.weight is some(weight) {
    if max(weight, sold.weight) - min(weight, sold.weight) > parcel.deal.weight_tolerance {
      stone.weight = weight
    }
  }

  stone
}

fn rate(parcel: Parcel, stone: Stone) -> Int {
  var cents = 0
  for band in parcel.deal.grid.get(stone.treatment) else panic("the grid lists it") {
    if stone.weight >= band.from { cents = band.per_carat.units }
  }

  cents
}

fn value(parcel: Parcel, stone: Stone, premium: Percent) -> Int {
  plain = stone.weight.units * rate(parcel, stone)
  plain * 100_00 + plain * premium.units
}

// Lists every reason that holds, for every pair of members, and gives the one that ranks first.
fn breach(parcel: Parcel, set: MatchedSet) -> Breach? {
  members = set.stones.map(stone => counted(parcel, stone))
  var reasons = List<Breach>()
  for a in members {
    if parcel.findings.get(a.id)?.matches_set == false { reasons.push(:lab_verdict) }
    if a.weight < set.terms.min_weight { reasons.push(:too_light) }
    if set.terms.treatment is some(required) and a.treatment != required {
      reasons.push(:wrong_treatment)
    }

    for b in members {
      if a.weight > b.weight + set.terms.max_spread { reasons.push(:too_far_apart) }
      if set.terms.same_treatment and a.treatment != b.treatment { reasons.push(:mixed_treatments) }
    }
  }

  ranking: List<Breach> = [
    :lab_verdict,
    :wrong_treatment,
    :mixed_treatments,
    :too_light,
    :too_far_apart,
  ]
  ranking.first_where(reason => reasons.has(reason))
}

// Rounds each share down, and then hands out the odd cents one at a time to whoever is owed most.
fn deal_out(cents: Int, values: [Int]) -> List<Int> {
  total = i128(values.sum())
  var shares = values.map(worth => Int(i128(cents) * worth / total))
  while shares.sum() < cents {
    owed = List.filled_by(values.size, i => i128(cents) * values[i] - total * shares[i])
    var neediest = 0
    for i, amount in owed {
      if amount > owed[neediest] { neediest = i }
    }

    shares[neediest] += 1
  }

  shares
}

// To the nearest cent, and half a cent to the even one.
fn scaled(cents: Int, before: Int, after: Int) -> Int {
  exact = i128(cents) * after
  below = Int(exact / before)
  twice_the_rest = exact % before * 2
  if twice_the_rest > before or (twice_the_rest == before and below % 2 == 1) {
    below + 1
  } else {
    below
  }
}

fn revalued(parcel: Parcel, group: Group, cents: Int) -> RevaluedLot {
  kept_premium: Percent = if group.standing is :broken(_) { 0 } else { group.premium }
  before = group.stones.map(stone => value(parcel, stone, group.premium))
  after = group.stones.map(stone => value(parcel, counted(parcel, stone), kept_premium))
  shares = deal_out(cents, before)
  stones = List.filled_by(shares.size, i => RevaluedStone {
    described: group.stones[i],
    regraded: counted(parcel, group.stones[i]),
    is_tested: parcel.findings.keys().has(group.stones[i].id),
    is_rejected: parcel.findings.get(group.stones[i].id)?.matches_set == false,
    described_value: Value.units(before[i]),
    regraded_value: Value.units(after[i]),
    share: Money.units(shares[i]),
    revised_share: Money.units(scaled(shares[i], before[i], after[i])),
  })

  RevaluedLot { name: group.name, standing: group.standing, stones }
}

fn ground(parcel: Parcel, stone: RevaluedStone) -> Ground {
  promised = Stone { ..stone.described, weight: stone.regraded.weight }
  if rate(parcel, stone.regraded) < rate(parcel, promised) { return :worse_treatment }

  // In hundredths of a percent, rounded up, so that any excess over the limit shows.
  before = stone.described_value.units
  loss = (i128(max(before - stone.regraded_value.units, 0)) * 100_00 + before - 1) / before
  if loss > parcel.deal.max_loss_percent.units { :lost_value } else { :with_its_set }
}

fn returnable(parcel: Parcel, lot: RevaluedLot) -> ReturnableLot? {
  stones = lot.stones.map(stone => ReturnableStone {
    id: stone.described.id,
    ground: ground(parcel, stone),
    share: stone.share,
  })

  if stones.all(stone => stone.ground is :with_its_set) { return none }
  ReturnableLot { name: lot.name, stones }
}

pub fn Outcome.refund_after_returning(self, names: [Text]) -> Money {
  min(@owed_after_returning(names), @price)
}

pub fn Outcome.fees_left_out_after_returning(self, names: [Text]) -> Money {
  max(@owed_after_returning(names) - @price, 0)
}

// What's sent back brings its original share, and the rest brings its net loss, if it has one.
// The fees come on top.
fn Outcome.owed_after_returning(self, names: [Text]) -> Money {
  var returned: Money = 0, loss: Money = 0
  for lot in @lots {
    for stone in lot.stones {
      if names.has(lot.name) {
        returned += stone.share
      } else {
        loss += stone.share - stone.revised_share
      }
    }
  }

  returned + max(loss, 0) + @fees.total
}

// Each bit of `choice` says whether one of the returnable lots goes back.
pub fn Outcome.chosen_returns(self, choice: u8) -> List<Text> {
  var names = List<Text>()
  for i, lot in @returnable {
    if (choice >> i) % 2 == 1 { names.push(lot.name) }
  }

  names
}

fn actual_outcome(parcel: Parcel) -> Outcome { outcome_of(settle(parcel.deal, parcel.findings)) }

fn outcome_of(settled: Settlement) -> Outcome {
  Outcome {
    price: settled.price,
    lots: settled.lots,
    revised_total: settled.revised_total,
    fees: settled.fees,
    refund: settled.refund,
    fees_left_out: settled.fees_left_out,
    returnable: settled.returnable,
    replacements: settled.replacements,
    refund_without_replacements: settled.refund_without_replacements,
    fees_left_out_without_replacements: settled.fees_left_out_without_replacements,
  }
}

test "every figure and every reason of a coarse parcel matches the model" (world: World) {
  parcel = world.parcel()
  if world.singles.is_empty() and world.suites.is_empty() {
    expect actual_outcome(parcel) fails :no_stones
  } else {
    expect actual_outcome(parcel) == expected_outcome(parcel)
  }
}

test "every figure and every reason of a varied parcel matches the model" (seed: u32) {
  for parcel in drawn_parcels(seed, 50) {
    // The parcel is on both sides so that a failure prints it.
    expect (parcel, actual_outcome(parcel)) == (parcel, expected_outcome(parcel))
  }
}

test "any choice of returnable lots is refunded as in the model" (seed: u32, choice: u8) {
  for parcel in drawn_parcels(seed, 10) {
    expected = expected_outcome(parcel)
    names = expected.chosen_returns(choice)
    expect settle(parcel.deal, parcel.findings).refund_after_returning(Set.of(names))
      == expected.refund_after_returning(names)
  }
}

test "every figure, verdict and return of a parcel with offers matches the model" (
  seed: u32,
  choice: u8,
) {
  for parcel in drawn_parcels(seed, 25, with_offers: true) {
    settled = settle_with_offers(parcel.deal, parcel.findings, parcel.offers)
    expected = expected_outcome(parcel)
    expect (parcel, outcome_of(settled)) == (parcel, expected)

    names = expected.chosen_returns(choice)
    expect settled.refund_after_returning(Set.of(names)) == expected.refund_after_returning(names)
    expect settled.fees_left_out_after_returning(Set.of(names))
      == expected.fees_left_out_after_returning(names)
  }
}

// Without this, a slip in the draws could leave the tests above with nothing hard to compare.
test "the varied parcels reach every reason, and the edges of the rules" {
  var seen = Set<Text>()
  for parcel in drawn_parcels(1, 1000) {
    outcome = expected_outcome(parcel)
    if outcome.revised_total > parcel.deal.price { seen.add("net gain") }
    for lot in outcome.lots {
      seen.add("{lot.standing}")
      for stone in lot.stones { seen.extend(edges(parcel, stone)) }
    }

    for lot in outcome.returnable { seen.extend(lot.stones.map(stone => "{stone.ground.name}")) }
  }

  standings = Breach.all.map(reason => "broken({reason.name})") + ["single", "matched"]
  expect seen == Set.of(
    standings + Ground.all.map(reason => "{reason.name}") + [
      "net gain",
      "found worthless",
      "half a cent",
      "loss at the limit",
      "weight at the tolerance",
    ]
  )
}

test "the varied offers reach every verdict, and every kind of exchange" {
  var seen = Set<Text>()
  for parcel in drawn_parcels(1, 1000, with_offers: true) {
    outcome = expected_outcome(parcel)
    seen.extend(outcome.replacements.map(each => "{each.verdict}"))
    for lot in outcome.lots {
      replaced = lot.stones.filter(stone => stone.replaced_by is not none)
      if replaced.size > 1 { seen.add("several members") }
      if 0 < replaced.size < lot.stones.size { seen.add("part of a set") }
      for stone in replaced {
        if stone.regraded_value > stone.described_value { seen.add("better") }
        if stone.revised_share < stone.share { seen.add("lesser") }
        if stone.regraded.weight != parcel.offers[stone.described.id].weight {
          seen.add("tolerated")
        }
      }
    }
  }

  expect seen == Set.of(
    Objection.all.map(reason => "declined({reason.name})")
      + ["accepted", "several members", "part of a set", "better", "lesser", "tolerated"]
  )
}

test "the varied fees reach every way of counting toward a refund" {
  var seen = Set<Text>()
  for parcel in drawn_parcels(1, 1000, with_offers: true) {
    outcome = expected_outcome(parcel)
    if outcome.fees.per_stone == 0 {
      seen.add("no fee")
    } else if outcome.fees.failed_stones == 0 {
      seen.add("none failed")
    } else if net_loss(outcome.lots) + outcome.fees.total > outcome.price {
      seen.add("above the price")
    } else if outcome.revised_total > outcome.price {
      seen.add("with a net gain")
    } else if outcome.refund < outcome.refund_without_replacements {
      seen.add("with an exchange")
    }
  }

  expect seen
    == Set.of(["no fee", "none failed", "above the price", "with a net gain", "with an exchange"])
}

fn edges(parcel: Parcel, stone: RevaluedStone) -> List<Text> {
  before = i128(stone.described_value.units)
  after = i128(stone.regraded_value.units)
  found = parcel.findings.get(stone.described.id)?.weight else stone.described.weight
  var reached = List<Text>()
  if after == 0 { reached.push("found worthless") }
  if after * stone.share.units % before * 2 == before { reached.push("half a cent") }
  if 0 < after < before
      and (before - after) * 100_00 == before * parcel.deal.max_loss_percent.units {
    reached.push("loss at the limit")
  }

  if 0 < (found - stone.described.weight).abs() == parcel.deal.weight_tolerance {
    reached.push("weight at the tolerance")
  }

  reached
}
