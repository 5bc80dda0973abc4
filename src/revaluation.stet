// Revalues one lot in the light of the laboratory's findings.
import ./amounts { Money, Percent, Value, fits }
import ./deal { Deal, Lot }
import ./grid { Grid, appraise, appraise_as_described, listed_value }
import ./matching { Breach }
import ./problems { Problem }
import ./stones { Finding, Findings, Name, Stone }

pub type Standing = single | matched | broken(Breach)

pub data RevaluedLot { name: Text, standing: Standing, stones: List<RevaluedStone> }

pub data RevaluedStone {
  described: Stone,
  regraded: Stone,
  is_tested: Bool,
  is_rejected: Bool,  // The laboratory says that it doesn't match its set.
  described_value: Value,
  regraded_value: Value,
  share: Money,
  revised_share: Money,
  replaced_by: Name? = none,  // The stone now in its place, whose report is the one that counts.
}

// True if the stone was tested, and its report bears out all that the seller said of it.
pub fn RevaluedStone.is_confirmed(self) -> Bool {
  @is_tested and not @is_rejected and @regraded == @described
}

pub fn revalue(deal: Deal, findings: Findings, lot: Lot, shares: [Money]) -> RevaluedLot {
  require shares.size == lot.stones.size, every share in shares { share >= 0 }

  // The bound on the revised shares is what lets a caller add them up without overflow.
  spec should_succeed = can_be_revalued(deal, findings, lot)
    and every share in shares { share <= deal.price }
  claim if should_succeed {
    succeeds and result.revised_cents() <= most_growth(deal) * shares.sum().units
  }

  claim if succeeds { has_listed_treatments(deal, findings, lot) }
  claim if succeeds { result.stones.map(stone => stone.share) == shares }
  claim if succeeds { result.has_no_negative_share() }
  claim if succeeds { result.is_revaluation_of(lot, deal, findings) }

  regraded =
    lot.stones.map(stone => stone.regraded(finding_for(stone, findings), deal.weight_tolerance))
  standing = standing_of(lot, regraded, findings)
  kept_premium: Percent = if standing is :matched { lot.premium } else { 0 }

  var revalued = List<RevaluedStone>()
  for i, described in lot.stones {
    invariant revalued.map(stone => stone.regraded) == regraded[..i]
    invariant revalued.map(stone => stone.described) == lot.stones[..i]
    invariant every stone in revalued { stone.is_true_to_its_report(deal, findings) }
    invariant every stone in revalued { stone.is_scaled(deal.grid, lot.premium, kept_premium) }
    invariant every stone in revalued {
      if stone.regraded == stone.described and kept_premium == lot.premium { stone.is_unchanged() }
    }

    invariant every stone in revalued { deal.grid.has(stone.regraded.treatment) }
    invariant if should_succeed {
      revalued.sum(stone => stone.revised_share.units)
        <= most_growth(deal) * shares[..i].sum().units
    }

    described_value = appraise_as_described(deal.grid, described, lot.premium)
    regraded_value = appraise(deal.grid, regraded[i], kept_premium)

    prove if should_succeed {
      regraded_value.units <= most_growth(deal) * described_value.units
    }

    proof scaled_share_fits(deal, shares[i].units, described_value.units, regraded_value.units)

    // Scaling the share keeps whatever discount or markup the parcel's price had on the grid.
    revised_share = shares[i].mul_div_decimal(regraded_value, described_value, :half_even)
      else fail Problem.too_large(described.id)

    prove if should_succeed { revised_share.units <= most_growth(deal) * shares[i].units } by {
      rounding_keeps_the_bound(
        revised_share.units,
        most_growth(deal) * shares[i].units,
        described_value.units,
        shares[i].units * regraded_value.units,
      )
    }

    prove shares[..i + 1].sum().units == shares[..i].sum().units + shares[i].units

    revalued.push(RevaluedStone {
      described,
      regraded: regraded[i],
      is_tested: findings.has(described.id),
      is_rejected: not finding_for(described, findings).matches_set,
      described_value,
      regraded_value,
      share: shares[i],
      revised_share,
    })
  }

  RevaluedLot { name: lot.name, standing, stones: revalued }
}

fn finding_for(stone: Stone, findings: Findings) -> Finding {
  findings.get(stone.id) else Finding {}
}

fn standing_of(lot: Lot, regraded: [Stone], findings: Findings) -> Standing {
  terms = lot.terms else return :single
  if lot.stones.any(stone => not finding_for(stone, findings).matches_set) {
    return :broken(:lab_verdict)
  }

  if terms.breach(regraded) is some(breach) { :broken(breach) } else { :matched }
}

// The grid has prices for whatever treatment each stone turns out to have.
pub spec fn has_listed_treatments(deal: Deal, findings: Findings, lot: Lot) -> Bool {
  every stone in lot.stones {
    deal.grid.has(findings.get(stone.id)?.treatment else stone.treatment)
  }
}

// No stone is found to be worth more than a Value holds, or to have gained beyond `most_growth`.
pub spec fn has_gains_that_fit(deal: Deal, findings: Findings, lot: Lot) -> Bool {
  every stone in lot.stones {
    regraded = stone.regraded(findings.get(stone.id) else Finding {}, deal.weight_tolerance)
    found = listed_value(deal.grid, regraded, lot.premium)
    fits(found) and found <= most_growth(deal) * listed_value(deal.grid, stone, lot.premium)
  }
}

// How many times over Money could hold the price. For a price of a million, it's 92 billion.
pub spec fn most_growth(deal: Deal) -> Int { Int.max_value() / max(deal.price.units, 1) }

pub spec fn can_be_revalued(deal: Deal, findings: Findings, lot: Lot) -> Bool {
  has_listed_treatments(deal, findings, lot)
    and has_gains_that_fit(deal, findings, lot)
    and every stone in lot.stones {
      described = listed_value(deal.grid, stone, lot.premium)
      described > 0 and fits(described)
    }
}

pub spec fn RevaluedLot.revised_cents(self) -> Int {
  @stones.sum(stone => stone.revised_share.units)
}

// These two are in cents.
pub spec fn total_share(lots: [RevaluedLot]) -> Int {
  lots.sum(lot => lot.stones.sum(stone => stone.share.units))
}

pub spec fn total_revised_share(lots: [RevaluedLot]) -> Int {
  lots.sum(lot => lot.stones.sum(stone => stone.revised_share.units))
}

pub spec fn RevaluedLot.has_no_negative_share(self) -> Bool {
  every stone in @stones { stone.share >= 0 and stone.revised_share >= 0 }
}

pub spec fn RevaluedLot.is_as_described(self, deal: Deal, findings: Findings) -> Bool {
  every stone in @stones {
    stone.described.is_as_described(findings, deal.weight_tolerance)
  }
}

pub spec fn RevaluedLot.is_revaluation_of(self, lot: Lot, deal: Deal, findings: Findings) -> Bool {
  @name == lot.name
    and @stones.map(stone => stone.described) == lot.stones
    and @is_regraded_by(deal, findings)
    and @stones.all(stone => stone.is_true_to_its_report(deal, findings))
    and @has_earned_its_standing(lot, findings)
    and @has_a_true_reason(lot, findings)
    and @is_priced_by_its_standing(lot, deal.grid)
    and @spares_stones_as_described(deal, findings, lot)
}

// Each stone is regraded by its own report, and one with no report stands as described.
spec fn RevaluedLot.is_regraded_by(self, deal: Deal, findings: Findings) -> Bool {
  every stone in @stones {
    if findings.get(stone.described.id) is some(finding) {
      stone.regraded.is_regrading_of(stone.described, finding, deal.weight_tolerance)
    } else {
      stone.regraded == stone.described
    }
  }
}

// A set is matched exactly while its members meet the terms and the laboratory rejects none.
spec fn RevaluedLot.has_earned_its_standing(self, lot: Lot, findings: Findings) -> Bool {
  terms = lot.terms else return @standing is :single
  is_matched = terms.are_met_by(@stones.map(stone => stone.regraded))
    and every stone in lot.stones { findings.get(stone.id)?.matches_set != false }
  if is_matched { @standing is :matched } else { @standing is :broken(_) }
}

// A set is never said to be broken by something that didn't happen.
spec fn RevaluedLot.has_a_true_reason(self, lot: Lot, findings: Findings) -> Bool {
  :broken(breach) = @standing else return true
  terms = lot.terms else return false
  if breach is :lab_verdict {
    any stone in lot.stones { findings.get(stone.id)?.matches_set == false }
  } else {
    terms.are_broken_by(@stones.map(stone => stone.regraded), breach)
  }
}

// Every member's revised share has the premium while the set is matched, and none has it otherwise.
spec fn RevaluedLot.is_priced_by_its_standing(self, lot: Lot, grid: Grid) -> Bool {
  every stone in @stones {
    stone.is_scaled(grid, lot.premium, if @standing is :matched { lot.premium } else { 0 })
  }
}

// A stone that's as described keeps its share, unless its own set loses a premium.
spec fn RevaluedLot.spares_stones_as_described(
  self,
  deal: Deal,
  findings: Findings,
  lot: Lot,
) -> Bool {
  every stone in @stones {
    if stone.described.is_as_described(findings, deal.weight_tolerance)
        and (@standing is :matched or lot.premium == 0) {
      stone.is_unchanged()
    }
  }
}

// No stone passes for confirmed unless it has a report, and nothing in it goes against the seller.
pub spec fn RevaluedStone.is_true_to_its_report(self, deal: Deal, findings: Findings) -> Bool {
  @replaced_by is none
    and @is_tested == findings.has(@described.id)
    and @is_rejected == (findings.get(@described.id)?.matches_set == false)
    and @is_confirmed()
      == (@is_tested and @described.is_as_described(findings, deal.weight_tolerance))
}

// The share has moved in proportion to the stone's value on the grid, to the nearest cent.
spec fn RevaluedStone.is_scaled(self, grid: Grid, premium: Percent, kept_premium: Percent) -> Bool {
  error = @revised_share.units * @described_value.units - @share.units * @regraded_value.units
  @described_value.units == listed_value(grid, @described, premium)
    and @regraded_value.units == listed_value(grid, @regraded, kept_premium)
    and @described_value > 0
    and 2 * error.abs() <= @described_value.units
}

pub spec fn RevaluedStone.is_unchanged(self) -> Bool {
  @regraded == @described and @regraded_value == @described_value and @revised_share == @share
}

proof fn scaled_share_fits(deal: Deal, share: Int, before: Int, after: Int) {
  claim if 0 <= share <= deal.price.units and before > 0 and after <= most_growth(deal) * before {
    share * after <= most_growth(deal) * share * before
      and fits(most_growth(deal) * share)
      and share * after <= Int.max_value() * before
  }
}

proof fn rounding_keeps_the_bound(rounded: Int, bound: Int, divisor: Int, exact: Int) {
  require divisor > 0, exact <= bound * divisor, 2 * (rounded * divisor - exact) <= divisor

  claim rounded <= bound
}
