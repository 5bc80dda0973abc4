// Checks the findings against the whole parcel, and revalues each of its lots.
import ./amounts { Money, fits }
import ./deal { Deal, Lot, are_told_apart }
import ./problems { Problem }
import ./revaluation {
  RevaluedLot, can_be_revalued, has_gains_that_fit, has_listed_treatments, most_growth, revalue,
  total_revised_share, total_share,
}
import ./shares { are_fair_shares, is_worth_something, lot_value, parcel_value, spread_price }
import ./stones { Findings }

// A finding that fits no stone was probably meant for one that would then pass as described.
pub fn validate_findings(findings: Findings, lots: [Lot]) {
  proved require are_told_apart(lots)

  claim succeeds == are_for_these_stones(findings, lots)

  var is_member_by_id = Map<Text, Bool>()
  for i, lot in lots {
    invariant every done in lots[..i] {
      every stone in done.stones { is_member_by_id.get(stone.id) == (done.terms is not none) }
    }

    invariant every id, _ in is_member_by_id {
      any done in lots[..i] {
        any stone in done.stones { stone.id == id }
      }
    }

    for stone in lot.stones { is_member_by_id[stone.id] = lot.terms is not none }
  }

  for id, finding in findings {
    is_in_a_set = is_member_by_id.get(id) else fail Problem.unknown_stone(id)
    if not is_in_a_set and not finding.matches_set { fail Problem.not_in_a_set(id) }
  }
}

pub fn revalue_all(deal: Deal, findings: Findings, lots: [Lot]) -> List<RevaluedLot> {
  proved require lots.size > 0 and every lot in lots { lot.stones.size > 0 }

  claim never panics
  claim if are_on_the_grid(lots, deal, findings) and are_within_limits(lots, deal, findings) {
    succeeds and fits(total_revised_share(result))
  }

  claim if succeeds { are_on_the_grid(lots, deal, findings) }
  claim if succeeds { total_share(result) == deal.price.units }
  claim if succeeds {
    every lot in result { lot.has_no_negative_share() }
  }

  claim if succeeds { have_fair_shares(result, lots, deal) }
  claim if succeeds { are_revaluations(result, lots, deal, findings) }
  claim if succeeds {
    spread_price(deal.price, deal.grid, lots) returns spread and have_shares(result, spread)
  }

  shares = spread_price(deal.price, deal.grid, lots)
  spec should_succeed =
    are_on_the_grid(lots, deal, findings) and are_within_limits(lots, deal, findings)
  var revalued = List<RevaluedLot>()
  for i, lot in lots {
    invariant total_share(revalued) == shares[..i].sum(of_lot => of_lot.sum()).units
    invariant are_revaluations(revalued, lots[..i], deal, findings)
    invariant every done in 0..i {
      revalued[done].stones.map(stone => stone.share) == shares[done]
    }

    invariant every done in lots[..i] { has_listed_treatments(deal, findings, done) }
    invariant if should_succeed {
      total_revised_share(revalued) <= most_growth(deal) * total_share(revalued)
    }

    prove every of_lot in shares { of_lot.sum() >= 0 }
    prove shares[i].sum() <= deal.price
    prove every share in shares[i] { share <= shares[i].sum() }
    prove if should_succeed { can_be_revalued(deal, findings, lot) }
    revalued.push(revalue(deal, findings, lot, shares[i]))
  }

  revalued
}

pub fn add_revised_shares(lots: [RevaluedLot]) -> Money {
  proved require every lot in lots { lot.has_no_negative_share() }

  claim succeeds == fits(total_revised_share(lots))
  claim if succeeds { result >= 0 and result.units == total_revised_share(lots) }

  var total: Money = 0
  for lot in lots {
    for stone in lot.stones {
      total = total.checked_add(stone.revised_share) else fail Problem.total_too_large
    }
  }

  total
}

// Each finding is for a stone of the parcel, and only a set's member is found not to match.
pub spec fn are_for_these_stones(findings: Findings, lots: [Lot]) -> Bool {
  every id, finding in findings {
    any lot in lots {
      (finding.matches_set or lot.terms is not none) and any stone in lot.stones { stone.id == id }
    }
  }
}

pub spec fn are_on_the_grid(lots: [Lot], deal: Deal, findings: Findings) -> Bool {
  every lot in lots {
    is_worth_something(deal.grid, lot) and has_listed_treatments(deal, findings, lot)
  }
}

pub spec fn are_within_limits(lots: [Lot], deal: Deal, findings: Findings) -> Bool {
  every lot in lots {
    fits(lot_value(deal.grid, lot)) and has_gains_that_fit(deal, findings, lot)
  }
}

// Every original share is in proportion to the grid's value of the stone as it was described.
pub spec fn have_fair_shares(revalued: [RevaluedLot], lots: [Lot], deal: Deal) -> Bool {
  revalued.size == lots.size and every i, lot in lots {
    shares = revalued[i].stones.map(stone => stone.share)
    are_fair_shares(shares, lot, deal.price, deal.grid, parcel_value(deal.grid, lots))
  }
}

pub spec fn have_shares(lots: [RevaluedLot], shares: [List<Money>]) -> Bool {
  lots.size == shares.size
    and every i, lot in lots { lot.stones.map(stone => stone.share) == shares[i] }
}

pub spec fn are_revaluations(
  revalued: [RevaluedLot],
  lots: [Lot],
  deal: Deal,
  findings: Findings,
) -> Bool {
  revalued.size == lots.size
    and every i, lot in lots { revalued[i].is_revaluation_of(lot, deal, findings) }
}

pub spec fn is_member(lots: [RevaluedLot], id: Text) -> Bool {
  any lot in lots {
    lot.standing is not :single and any stone in lot.stones { stone.described.id == id }
  }
}

pub proof fn no_lot_is_named_as_a_member(deal: Deal, findings: Findings, revalued: [RevaluedLot]) {
  require are_told_apart(deal.lots()), are_revaluations(revalued, deal.lots(), deal, findings)

  claim every lot in revalued { not is_member(revalued, lot.name) }
}

pub proof fn unchanged_stones_keep_the_total(lots: [RevaluedLot]) {
  claim if every lot in lots {
    every stone in lot.stones { stone.is_unchanged() }
  } {
    total_revised_share(lots) == total_share(lots)
  }
}
