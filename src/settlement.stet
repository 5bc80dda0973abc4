// The library's entry point: settles a deal against the laboratory's findings.
import ./amounts { Money, Price }
import ./deal { Deal, Lot }
import ./problems { Problem }
import ./returns { ReturnableLot, is_returnable, lists_returnable_lots, returnable_lots }
import ./revaluation { RevaluedLot, revalue }
import ./shares { are_fair_shares, parcel_value, spread_price }
import ./stones { Findings }

pub type Settlement {
  pub readonly price: Price,
  pub readonly lots: List<RevaluedLot>,  // These are in the order of `Deal.lots`.
  pub readonly revised_total: Money,
  pub readonly refund: Money,  // What the seller owes if the buyer keeps every stone.
  pub readonly returnable: List<ReturnableLot>,
}
  claim total_share(@lots) == @price.units
  claim total_revised_share(@lots) == @revised_total.units
  claim @refund == max(@price - @revised_total, 0)
  claim every lot in @lots { lot.has_no_negative_share() }

  // The buyer never gets back more than was paid, and is never asked for more.
  claim 0 <= @refund <= @price

pub fn settle(deal: Deal, findings: Findings) -> Settlement {
  claim if succeeds { result.price == deal.price }
  claim if succeeds { have_fair_shares(result.lots, deal.lots(), deal) }
  claim if succeeds { are_revaluations(result.lots, deal.lots(), deal, findings) }
  claim if succeeds { lists_returnable_lots(result.returnable, deal, result.lots) }

  // Differences within the tolerance cost nobody anything, in one lot or in the whole parcel.
  claim if succeeds {
    every lot in result.lots {
      if lot.is_as_described(deal, findings) { is_left_alone(deal, lot) }
    }
  }

  claim if succeeds and result.lots.all(lot => lot.is_as_described(deal, findings)) {
    result.refund == 0 and result.returnable.is_empty()
  }

  deal.validate()
  lots = deal.lots()
  validate_findings(findings, lots)

  revalued = revalue_all(deal, findings, lots)
  prove every i in 0..lots.size {
    if revalued[i].is_as_described(deal, findings) { is_left_alone(deal, revalued[i]) }
  } by {
    lot_as_described_is_left_alone(deal, findings, lots[i], revalued[i])
  }

  revised_total = add_revised_shares(revalued)
  Settlement {
    price: deal.price,
    lots: revalued,
    revised_total,
    // Gains offset losses, but the agreed price is the most that the buyer pays.
    refund: max(deal.price - revised_total, 0),
    returnable: returnable_lots(deal, revalued),
  }
}

// Returns all that the seller owes if the buyer sends back these singles and sets. They are
// refunded their original shares, and what's kept is settled as a smaller parcel would be.
pub fn Settlement.refund_after_returning(self, names: Set<Text>) -> Money {
  claim succeeds == every name in names { @returnable.any(lot => lot.name == name) }
  claim if succeeds {
    kept = @lots.filter(lot => not names.has(lot.name))
    returned = @lots.filter(lot => names.has(lot.name))
    result.units == total_share(returned) + max(total_share(kept) - total_revised_share(kept), 0)
  }

  // Returning stones never costs the buyer, and never brings back more than was paid.
  claim if succeeds { @refund <= result <= @price }

  returnable_names = Set.of(@returnable.map(lot => lot.name))
  for name in names {
    if not returnable_names.has(name) { fail @refusal_to_take_back(name) }
  }

  var kept_share: Money = 0, kept_revised_share: Money = 0
  for i, lot in @lots {
    invariant kept_share.units == total_share(@lots[..i].filter(each => not names.has(each.name)))
    invariant kept_revised_share.units
      == total_revised_share(@lots[..i].filter(each => not names.has(each.name)))
    invariant kept_share.units + total_share(@lots[..i].filter(each => names.has(each.name)))
      == total_share(@lots[..i])
    invariant 0 <= kept_share.units <= total_share(@lots[..i])
    invariant 0 <= kept_revised_share.units <= total_revised_share(@lots[..i])

    if names.has(lot.name) { continue }
    kept_share += lot.stones.sum(stone => stone.share)
    kept_revised_share += lot.stones.sum(stone => stone.revised_share)
  }

  @price - min(kept_share, kept_revised_share)
}

fn Settlement.refusal_to_take_back(self, name: Str) -> Problem {
  set = @returnable.first_where(lot => lot.stones.any(stone => stone.id == name))
    else return :not_returnable(name)
  :part_of_a_set(name, set.name)
}

// A finding that fits no stone was probably meant for one that would then pass as described.
fn validate_findings(findings: Findings, lots: [Lot]) {
  var is_member_by_id = Map<Text, Bool>()
  for lot in lots {
    for stone in lot.stones { is_member_by_id[stone.id] = lot.terms is not none }
  }

  for id, finding in findings {
    is_member = is_member_by_id.get(id) else fail Problem.unknown_stone(id)
    if not is_member and not finding.matches_set { fail Problem.not_in_a_set(id) }
  }
}

fn revalue_all(deal: Deal, findings: Findings, lots: [Lot]) -> List<RevaluedLot> {
  claim if succeeds { total_share(result) == deal.price.units }
  claim if succeeds {
    every lot in result { lot.has_no_negative_share() }
  }

  claim if succeeds { have_fair_shares(result, lots, deal) }
  claim if succeeds { are_revaluations(result, lots, deal, findings) }

  shares = spread_price(deal.price, deal.grid, lots)
  var revalued = List<RevaluedLot>()
  for i, lot in lots {
    invariant total_share(revalued) == shares[..i].sum(of_lot => of_lot.sum()).units
    invariant are_revaluations(revalued, lots[..i], deal, findings)
    invariant every done in 0..i {
      revalued[done].stones.map(stone => stone.share) == shares[done]
    }

    revalued.push(revalue(deal, findings, lot, shares[i]))
  }

  revalued
}

fn add_revised_shares(lots: [RevaluedLot]) -> Money {
  claim if succeeds { result.units == total_revised_share(lots) }

  var total: Money = 0
  for lot in lots {
    for stone in lot.stones {
      total = total.checked_add(stone.revised_share) else fail Problem.total_too_large
    }
  }

  total
}

// These two totals are in cents.
spec fn total_share(lots: [RevaluedLot]) -> Int {
  lots.sum(lot => lot.stones.sum(stone => stone.share.units))
}

spec fn total_revised_share(lots: [RevaluedLot]) -> Int {
  lots.sum(lot => lot.stones.sum(stone => stone.revised_share.units))
}

// Every original share is in proportion to the grid's value of the stone as it was described.
spec fn have_fair_shares(revalued: [RevaluedLot], lots: [Lot], deal: Deal) -> Bool {
  revalued.size == lots.size and every i, lot in lots {
    shares = revalued[i].stones.map(stone => stone.share)
    are_fair_shares(shares, lot, deal.price, deal.grid, parcel_value(deal.grid, lots))
  }
}

spec fn are_revaluations(
  revalued: [RevaluedLot],
  lots: [Lot],
  deal: Deal,
  findings: Findings,
) -> Bool {
  revalued.size == lots.size
    and every i, lot in lots { revalued[i].is_revaluation_of(lot, deal, findings) }
}

spec fn is_left_alone(deal: Deal, lot: RevaluedLot) -> Bool {
  lot.standing is not :broken(_)
    and not is_returnable(deal, lot)
    and every stone in lot.stones { stone.is_unchanged() }
}

proof fn lot_as_described_is_left_alone(
  deal: Deal,
  findings: Findings,
  lot: Lot,
  revalued: RevaluedLot,
) {
  require lot.is_sound(), revalued.is_revaluation_of(lot, deal, findings)

  claim if revalued.is_as_described(deal, findings) { is_left_alone(deal, revalued) }
}
