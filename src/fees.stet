// Works out the laboratory's fees that the seller bears, and what they add to a refund.
//
// Three functions say whether a stone fails, and each checks the one before it. They're kept apart
// so that one slip can't change the code and its claims together.
// - `has_failed` is the code that runs, on a revalued stone.
// - `shows_a_failure` is the rule for a revalued stone, which `fees_due` is proved to follow.
// - `fails_its_test` is the rule for the laboratory's own finding, which `settle` promises.
// `failures_follow_the_findings` proves that the last two count the same number of stones.
import ./amounts { Money, Price, fits }
import ./deal { Deal, Lot }
import ./grid { listed_rate }
import ./problems { Problem }
import ./returns { has_rates, has_worse_treatment, is_worse_treated }
import ./revaluation { RevaluedLot, RevaluedStone }
import ./stones { Finding, Findings, Stone }

pub data LabFees { per_stone: Price, failed_stones: Int, total: Price }

// What the seller pays, fees included, and the part of the fees that the price left no room for.
pub data Refund { amount: Money, fees_left_out: Money }

// The lots have to be as they were found, before any exchange.
pub fn fees_due(deal: Deal, found: [RevaluedLot]) -> LabFees {
  spec failures = count_shown_failures(deal, found)
  claim never panics
  claim if every lot in found { has_rates(deal, lot) } {
    succeeds == fits(deal.lab_fee.units * failures)
  }

  claim if succeeds { result.are_for(failures, deal) }

  // Only the list's size is used. The prover knows that a size can't overflow, but couldn't show
  // that of a counter over lists within a list.
  var failed = List<Str>()
  for i, lot in found {
    invariant failed.size == count_shown_failures(deal, found[..i])

    for j, stone in lot.stones {
      invariant failed.size
        == count_shown_failures(deal, found[..i])
          + lot.stones[..j].count(done => shows_a_failure(deal, done))

      if has_failed(deal, stone) { failed.push(stone.described.id) }
    }
  }

  cents = deal.lab_fee.units.checked_mul(failed.size) else fail Problem.too_large("lab_fee")
  LabFees { per_stone: deal.lab_fee, failed_stones: failed.size, total: Money.units(cents) }
}

fn has_failed(deal: Deal, stone: RevaluedStone) -> Bool {
  stone.regraded.weight < stone.described.weight
    or stone.is_rejected
    or is_worse_treated(deal, stone)
}

// Every refund is made here, from what's owed for the stones. The two methods that it pairs are
// public, as LabFees is.
pub fn refund_with_fees(owed: Money, fees: LabFees, price: Price) -> Refund {
  proved require 0 <= owed <= price

  Refund { amount: fees.added_to(owed, price), fees_left_out: fees.left_out_of(owed, price) }
}

// Even with the fees, the buyer never gets back more than the price.
pub fn LabFees.added_to(self, refund: Money, price: Price) -> Money {
  proved require 0 <= refund <= price

  claim never panics
  claim result.units == min(refund.units + @total.units, price.units)

  refund + min(@total, price - refund)
}

// The part of the fees that the price leaves no room for, on top of this refund.
pub fn LabFees.left_out_of(self, refund: Money, price: Price) -> Money {
  proved require 0 <= refund <= price

  claim never panics
  claim result.units == max(refund.units + @total.units - price.units, 0)

  max(@total - (price - refund), 0)
}

pub spec fn LabFees.are_for(self, failures: Int, deal: Deal) -> Bool {
  @per_stone == deal.lab_fee
    and @failed_stones == failures
    and @total.units == deal.lab_fee.units * failures
}

// How many stones fail, going by the findings alone.
pub spec fn count_failures(lots: [Lot], deal: Deal, findings: Findings) -> Int {
  lots.sum(lot => lot.stones.count(stone => fails_its_test(stone, deal, findings)))
}

// This reads the stone's own finding, and nothing that was worked out from it but the weight.
spec fn fails_its_test(sold: Stone, deal: Deal, findings: Findings) -> Bool {
  claim if sold.is_as_described(findings, deal.weight_tolerance) { not result }

  finding = findings.get(sold.id) else return false
  weight = sold.regraded(finding, deal.weight_tolerance).weight
  (finding.weight else sold.weight) < sold.weight - deal.weight_tolerance
    or listed_rate(deal.grid, finding.treatment else sold.treatment, weight)
      < listed_rate(deal.grid, sold.treatment, weight)
    or not finding.matches_set
}

// How many stones were tested, and found to differ from their descriptions in any way.
pub spec fn count_differing(lots: [Lot], deal: Deal, findings: Findings) -> Int {
  lots.sum(lot => {
    lot.stones.count(stone => not stone.is_as_described(findings, deal.weight_tolerance))
  })
}

// How many of the revalued stones show a failure.
pub spec fn count_shown_failures(deal: Deal, found: [RevaluedLot]) -> Int {
  found.sum(lot => lot.stones.count(stone => shows_a_failure(deal, stone)))
}

spec fn shows_a_failure(deal: Deal, stone: RevaluedStone) -> Bool {
  stone.regraded.weight < stone.described.weight
    or stone.is_rejected
    or has_worse_treatment(deal, stone)
}

pub proof fn failures_follow_the_findings(
  deal: Deal,
  findings: Findings,
  lots: [Lot],
  found: [RevaluedLot],
) {
  require found.size == lots.size
  require every i, lot in lots { found[i].is_revaluation_of(lot, deal, findings) }

  claim count_shown_failures(deal, found) == count_failures(lots, deal, findings)
  claim 0 <= count_failures(lots, deal, findings) <= count_differing(lots, deal, findings)
  claim if found.all(lot => lot.is_as_described(deal, findings)) {
    count_shown_failures(deal, found) == 0
  }
}
