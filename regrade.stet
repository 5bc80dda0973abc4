// The library: settles a deal against the laboratory's findings. Everything in this file is
// public. The types come first, and then the functions, each with the claims that are proved of it.
pub module

part settlement

import ./src/amounts { fits }
import ./src/deal { lots_are_told_apart }
import ./src/fees { count_differing, count_failures, failures_follow_the_findings }
import ./src/grid
import ./src/matching
import ./src/parcel {
  are_for_these_stones, are_on_the_grid, are_revaluations, are_within_limits, have_fair_shares,
  have_shares, is_member, no_lot_is_named_as_a_member, revalue_all, unchanged_stones_keep_the_total,
  validate_findings,
}
import ./src/problems
import ./src/replacements {
  are_outcomes, has_an_offer, have_new_ids, is_a_fair_exchange, is_in_place_of, lists_the_offers,
  make_exchanges, offered_ids, outcome_is_fair, same_lots_either_way, same_parcel, validate_new_ids,
  with_offered_reports,
}
import ./src/return_prices { LotShares, are_returnable_shares, owed_for_stones }
import ./src/returns {
  has_rates, is_all_or_none, is_left_alone, is_returnable, lists_returnable_lots,
  lot_as_described_is_left_alone, no_set_is_split, revaluations_have_rates,
}
import ./src/revaluation { total_revised_share, total_share }
import ./src/shares { spread_price }
import ./src/stones

// What a caller passes in.
pub type Deal = deal.Deal
pub type MatchedSet = deal.MatchedSet
pub type Members = deal.Members
pub type Lot = deal.Lot
pub type Terms = matching.Terms
pub type Grid = grid.Grid
pub type Bands = grid.Bands
pub type Band = grid.Band
pub type Stone = stones.Stone
pub type Name = stones.Name
pub type Findings = stones.Findings
pub type Finding = stones.Finding
pub type Offers = replacements.Offers
pub type Offer = replacements.Offer

// What it gets back, in a Settlement or as a failure.
pub type RevaluedLot = revaluation.RevaluedLot
pub type RevaluedStone = revaluation.RevaluedStone
pub type Standing = revaluation.Standing
pub type Breach = matching.Breach
pub type ReturnableLot = returns.ReturnableLot
pub type ReturnableStone = returns.ReturnableStone
pub type Ground = returns.Ground
pub type Replacement = replacements.Replacement
pub type Verdict = replacements.Verdict
pub type Objection = replacements.Objection
pub type LabFees = fees.LabFees
pub type Problem = problems.Problem
pub type OfferProblem = problems.OfferProblem

// The quantities in both.
pub type Money = amounts.Money
pub type Price = amounts.Price
pub type Value = amounts.Value
pub type Carats = amounts.Carats
pub type Weight = amounts.Weight
pub type WeightLimit = amounts.WeightLimit
pub type Percentage = amounts.Percentage
pub type Percent = amounts.Percent
pub type LossPercent = deal.LossPercent

// What the findings come to: each stone's shares, the refund, and what the buyer may send back.
pub type Settlement {
  pub readonly price: Price,
  pub readonly lots: List<RevaluedLot>,  // These are in the order of `Deal.lots`.
  pub readonly revised_total: Money,
  pub readonly fees: LabFees,         // These count toward every refund, as far as the price.
  pub readonly refund: Money,         // What the seller owes if the buyer keeps every stone.
  pub readonly fees_left_out: Money,  // What `refund` loses by stopping at the price.
  pub readonly returnable: List<ReturnableLot>,
  // Every offer, in the order of the stones in `lots`.
  pub readonly replacements: List<Replacement>,
  pub readonly refund_without_replacements: Money,
  pub readonly fees_left_out_without_replacements: Money,
  // Sorted by name, so that pricing a return needn't go through the parcel. With a Map here,
  // callers couldn't use a Settlement as a key.
  returnable_shares: List<LotShares>,
}
  claim total_share(@lots) == @price.units
  claim total_revised_share(@lots) == @revised_total.units
  claim @refund.units
    == min(max(@price - @revised_total, 0).units + @fees.total.units, @price.units)
  claim every lot in @lots { lot.has_no_negative_share() }

  // Each cent of the fees is either in the refund or said to be left out.
  claim @refund.units + @fees_left_out.units
    == max(@price - @revised_total, 0).units + @fees.total.units

  // Returns are chosen by name, so a name has to stand for one whole lot, and never for a member.
  claim @lots.all_distinct(lot => lot.name)
  claim every lot in @lots { not is_member(@lots, lot.name) }
  claim every listed in @returnable {
    any lot in @lots { listed.is_all_of(lot) }
  }

  claim are_returnable_shares(@returnable_shares, @lots, @returnable)

  // The buyer never gets back more than was paid, and is never asked for more.
  claim 0 <= @refund <= @price

// Callers can only compare a record that has a private field if it says this.
pub Settlement is Equal

// Spreads the price over the stones, revalues them by the findings, and works out the refund and
// the returns. It fails if it refuses the deal or a finding.
pub fn settle(deal: Deal, findings: Findings) -> Settlement fails Problem {
  // What's valid is settled, unless it's too large to work out, and nothing else is.
  spec is_valid = deal.is_valid()
    and are_for_these_stones(findings, deal.lots())
    and are_on_the_grid(deal.lots(), deal, findings)
  spec failures = count_failures(deal.lots(), deal, findings)
  spec figures_fit =
    are_within_limits(deal.lots(), deal, findings) and fits(deal.lab_fee.units * failures)
  claim if is_valid and figures_fit { succeeds }
  claim if succeeds { is_valid }
  claim never panics

  claim if succeeds { result.price == deal.price }
  claim if succeeds { have_fair_shares(result.lots, deal.lots(), deal) }
  claim if succeeds { are_revaluations(result.lots, deal.lots(), deal, findings) }
  claim if succeeds { lists_returnable_lots(result.returnable, deal, result.lots) }
  claim if succeeds {
    result.replacements.is_empty()
      and result.refund_without_replacements == result.refund
      and result.fees_left_out_without_replacements == result.fees_left_out
  }

  claim if succeeds { result.fees.are_for(failures, deal) }

  // A stone that's untested or as described never costs the seller a fee.
  claim if succeeds {
    result.fees.total.units <= deal.lab_fee.units * count_differing(deal.lots(), deal, findings)
  }

  // Neither the findings nor the fee has any say in the original shares.
  claim if succeeds {
    spread_price(deal.price, deal.grid, deal.lots()) returns shares
      and have_shares(result.lots, shares)
  }

  // No member of a set is ever listed without all the others, or under any name but the set's.
  claim if succeeds {
    every set in deal.sets {
      every listed in result.returnable { is_all_or_none(listed, set) }
    }
  }

  // Differences within the tolerance cost nobody anything, in one lot or in the whole parcel.
  claim if succeeds {
    every lot in result.lots {
      if lot.is_as_described(deal, findings) { is_left_alone(deal, lot) }
    }
  }

  claim if succeeds and result.lots.all(lot => lot.is_as_described(deal, findings)) {
    result.refund == 0 and result.returnable.is_empty()
  }

  deal.validate()
  lots = deal.lots()
  proof lots_are_told_apart(deal)
  validate_findings(findings, lots)

  revalued = revalue_all(deal, findings, lots)
  prove every i in 0..lots.size {
    if revalued[i].is_as_described(deal, findings) { is_left_alone(deal, revalued[i]) }
  } by {
    lot_as_described_is_left_alone(deal, findings, lots[i], revalued[i])
  }

  // Without this, the claim that a parcel as described has no refund takes a long search.
  proof unchanged_stones_keep_the_total(revalued)

  proof no_lot_is_named_as_a_member(deal, findings, revalued)

  proof revaluations_have_rates(deal, findings, revalued)
  proof failures_follow_the_findings(deal, findings, lots, revalued)
  settled = settlement_of(deal, revalued)

  // Without this, the claim that a parcel as described has nothing to return takes a long search.
  prove if every lot in settled.lots { not is_returnable(deal, lot) } {
    settled.returnable.is_empty()
  }

  prove every at, set in deal.sets {
    every listed in settled.returnable { is_all_or_none(listed, set) }
  } by {
    no_set_is_split(deal, findings, settled.lots, listed, at)
  }

  settled
}

// Settles the parcel as it is after the exchanges that are accepted. Declining isn't a failure.
pub fn settle_with_offers(deal: Deal, findings: Findings, offers: Offers) -> Settlement
    fails Problem | OfferProblem {
  claim never panics

  // Offers are refused if an id is taken or their reports would be refused, and otherwise only if
  // the revised shares can't be added up.
  spec reports = with_offered_reports(findings, offers)
  spec without_fee = Deal { ..deal, lab_fee: 0 }
  claim if succeeds {
    settle(deal, findings) returns _ and have_new_ids(offers, deal.lots())
  }

  claim if succeeds and not offers.is_empty() { settle(without_fee, reports) returns _ }
  claim if settle(deal, findings) returns before and settle(without_fee, reports) returns after {
    if have_new_ids(offers, deal.lots())
        and fits(before.revised_total.units + after.revised_total.units) {
      succeeds
    }
  }

  claim if succeeds and settle(deal, findings) returns before {
    result.price == before.price
      and result.fees == before.fees
      and result.refund_without_replacements == before.refund
      and result.fees_left_out_without_replacements == before.fees_left_out
      and if offers.is_empty() { result == before }
  }

  claim if succeeds { lists_returnable_lots(result.returnable, deal, result.lots) }
  claim if succeeds
      and settle(deal, findings) returns before
      and settle(without_fee, reports) returns after {
    are_outcomes(result.lots, deal, offers, before.lots, after.lots)
      and lists_the_offers(result.replacements, deal, offers, before.lots, after.lots)
  }

  // Whatever the verdicts, the original shares stay, and a lot changes only by a fair exchange.
  claim if succeeds and settle(deal, findings) returns before {
    result.lots.size == before.lots.size and every i, lot in result.lots {
      is_in_place_of(lot, before.lots[i])
        and (lot == before.lots[i] or is_a_fair_exchange(lot, deal, findings))
        and (lot == before.lots[i] or has_an_offer(before.lots[i], offers))
    }
  }

  found = settle(deal, findings)
  prove if offers.is_empty() {
    every lot in found.lots { offered_ids(lot, offers).is_empty() }
  }

  prove if offers.is_empty() {
    found.lots.flat_map(lot => offered_ids(lot, offers)).is_empty()
  }

  if offers.is_empty() { return found }

  // No lot's revaluation depends on another's, so one trial serves for all the offers. It also
  // refuses whatever would be refused in the findings, even in an offer that would be declined.
  // It leaves out the fee, which is never due on an offered stone.
  tried = settle(
    Deal { ..deal, lab_fee: 0 },
    with_offered_reports(findings, offers),
  ) catch problem {
    fail OfferProblem.refused_as_a_finding(problem)
  }

  validate_new_ids(offers, deal.lots())

  proof same_lots_either_way(deal, findings, reports, found.lots, tried.lots)
  proof revaluations_have_rates(deal, findings, found.lots)
  proof revaluations_have_rates(without_fee, reports, tried.lots)
  prove every lot in tried.lots { has_rates(deal, lot) }
  (lots, judged) = make_exchanges(deal, offers, found.lots, tried.lots)
  prove every i, lot in lots {
    is_in_place_of(lot, found.lots[i])
      and lot.has_no_negative_share()
      and has_rates(deal, lot)
      and (lot == found.lots[i] or is_a_fair_exchange(lot, deal, findings))
  } by {
    outcome_is_fair(deal, findings, offers, lot, found.lots[i], tried.lots[i])
  }

  proof same_parcel(lots, found.lots)

  prove total_revised_share(lots) <= found.revised_total.units + tried.revised_total.units
  settlement_of(deal, lots, without_offers: found, replacements: judged)
}

// Returns all that the seller owes if the buyer sends back these singles and sets. They are
// refunded their original shares, and what's kept is settled as a smaller parcel would be. The fees
// are the same whatever goes back.
pub fn Settlement.refund_after_returning(self, names: Set<Text>) -> Money fails Problem {
  claim never panics
  claim succeeds == every name in names { @returnable.any(lot => lot.name == name) }
  claim if succeeds {
    result.units == min(owed_for_stones(@lots, names) + @fees.total.units, @price.units)
  }

  // Only a lot that was listed goes back, and then all of it. Naming a set's member is refused.
  claim if succeeds {
    every lot in @lots {
      if names.has(lot.name) {
        any listed in @returnable { listed.is_all_of(lot) }
      }
    }
  }

  claim every name in names {
    if is_member(@lots, name) { fails }
  }

  // Returning stones never costs the buyer, and never brings back more than was paid.
  claim if succeeds { @refund <= result <= @price }

  @refund_on_returning(names).amount
}

// Returns what `refund_after_returning` loses by stopping at the price.
pub fn Settlement.fees_left_out_after_returning(self, names: Set<Text>) -> Money fails Problem {
  claim never panics
  claim succeeds == every name in names { @returnable.any(lot => lot.name == name) }

  // Each cent of the fees is either in the refund or said to be left out.
  claim if succeeds and @refund_after_returning(names) returns refund {
    refund.units + result.units == owed_for_stones(@lots, names) + @fees.total.units
  }

  // Only fees are ever left out, and only from a refund of the whole price.
  claim if succeeds and @refund_after_returning(names) returns refund {
    0 <= result <= @fees.total and (result == 0 or refund == @price)
  }

  @refund_on_returning(names).fees_left_out
}

// The fee changes no share, no verdict on an offer and no right of return.
pub proof fn fee_changes_only_refunds(deal: Deal, findings: Findings, offers: Offers, fee: Price) {
  claim if settle_with_offers(deal, findings, offers) returns one
      and settle_with_offers(Deal { ..deal, lab_fee: fee }, findings, offers) returns other {
    one.lots == other.lots
      and one.replacements == other.replacements
      and one.returnable == other.returnable
  }
}
