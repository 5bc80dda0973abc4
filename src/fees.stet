// Works out the laboratory's fees that the seller bears, and what they add to a refund.
import ./amounts { Money, Price }
import ./deal { Deal }
import ./problems { Problem }
import ./returns { is_worse_treated }
import ./revaluation { RevaluedLot, RevaluedStone }

pub data LabFees { per_stone: Price, failed_stones: Int, total: Price }

// The lots have to be as they were found, before any exchange.
pub fn fees_due(deal: Deal, found: [RevaluedLot]) -> LabFees {
  var failed_stones = 0
  for lot in found {
    for stone in lot.stones {
      if has_failed(deal, stone) { failed_stones += 1 }
    }
  }

  cents = deal.lab_fee.units.checked_mul(failed_stones) else fail Problem.too_large("lab_fee")
  LabFees { per_stone: deal.lab_fee, failed_stones, total: Money.units(cents) }
}

fn has_failed(deal: Deal, stone: RevaluedStone) -> Bool {
  stone.regraded.weight < stone.described.weight
    or stone.is_rejected
    or is_worse_treated(deal, stone)
}

// Even with the fees, the buyer never gets back more than the price.
pub fn LabFees.added_to(self, refund: Money, price: Price) -> Money {
  refund + min(@total, price - refund)
}
