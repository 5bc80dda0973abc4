// Builds a Settlement, and prices its returns. This is a part of the public module because it needs
// the Settlement's private field.
part of regrade

import ./src/fees { Refund, count_shown_failures, fees_due, refund_with_fees }
import ./src/parcel { add_revised_shares }
import ./src/return_prices {
  kept_is_part_of_the_parcel, look_up, lots_kept, one_more_goes_back, owed_goes_by_what_is_kept,
  shares_by_name,
}
import ./src/returns { returnable_lots }

// Works out all that follows from the revalued lots. If there were offers, the lots are those after
// the exchanges, and the fees are carried over from the settlement without them.
fn settlement_of(
  deal: Deal,
  take lots: List<RevaluedLot>,
  without_offers: read Settlement? = none,
  take replacements: List<Replacement> = [],
) -> Settlement {
  proved require total_share(lots) == deal.price.units and lots.all_distinct(lot => lot.name)
  proved require every lot in lots {
    lot.has_no_negative_share() and has_rates(deal, lot) and not is_member(lots, lot.name)
  }

  spec failures = count_shown_failures(deal, old lots)
  claim never panics
  claim succeeds
    == (fits(total_revised_share(old lots))
      and (without_offers is not none or fits(deal.lab_fee.units * failures)))
  claim if succeeds {
    result.price == deal.price
      and identical(result.lots, old lots)
      and identical(result.replacements, old replacements)
      and lists_returnable_lots(result.returnable, deal, result.lots)
  }

  claim if succeeds and without_offers is none {
    result.fees.are_for(failures, deal)
      and result.refund_without_replacements == result.refund
      and result.fees_left_out_without_replacements == result.fees_left_out
  }

  claim if succeeds and without_offers is some(before) {
    result.fees == before.fees
      and result.refund_without_replacements == before.refund
      and result.fees_left_out_without_replacements == before.fees_left_out
  }

  // If both are too large, the refusal is for the total and not for the fees.
  revised_total = add_revised_shares(lots)
  lab_fees = without_offers?.fees else fees_due(deal, lots)
  refund = refund_with_fees(net_loss(deal.price, revised_total), lab_fees, deal.price)
  returnable = returnable_lots(deal, lots)
  returnable_shares = shares_by_name(lots, returnable)
  Settlement {
    price: deal.price,
    lots,
    revised_total,
    fees: lab_fees,
    refund: refund.amount,
    fees_left_out: refund.fees_left_out,
    returnable,
    replacements,
    refund_without_replacements: without_offers?.refund else refund.amount,
    fees_left_out_without_replacements: without_offers?.fees_left_out else refund.fees_left_out,
    returnable_shares,
  }
}

// Gains offset losses, but never the fees, and the agreed price is the most that the buyer pays.
fn net_loss(price: Price, revised_total: Money) -> Money {
  proved require revised_total >= 0

  max(price - revised_total, 0)
}

fn Settlement.refund_on_returning(self, names: Set<Text>) -> Refund {
  refund_with_fees(@refund_before_fees(names), @fees, @price)
}

// The original shares of what's sent back, plus any net loss on the rest. The rest's totals are
// found by taking each returned lot off the parcel's, so no other lot is visited.
fn Settlement.refund_before_fees(self, names: Set<Text>) -> Money {
  claim never panics
  claim succeeds == every name in names { @returnable.any(lot => lot.name == name) }
  claim if succeeds { result.units == owed_for_stones(@lots, names) }
  claim if succeeds { max(@price - @revised_total, 0) <= result <= @price }

  var kept_share: Money = @price, kept_revised_share = @revised_total
  spec var sent: [Text] = []
  for name in names {
    invariant every each: Text { sent.has(each) == (names.has(each) and not _rest.has(each)) }
    invariant kept_share.units == total_share(lots_kept(@lots, sent))
    invariant kept_revised_share.units == total_revised_share(lots_kept(@lots, sent))

    prove @returnable_shares.any(one => one.name == name)
      == @returnable.any(lot => lot.name == name)
    returned = look_up(@returnable_shares, name) else fail @refusal_to_take_back(name)
    proof one_more_goes_back(@lots, sent, returned)
    spec sent = sent + [name]
    proof kept_is_part_of_the_parcel(@lots, sent)
    kept_share -= returned.original
    kept_revised_share -= returned.revised
  }

  proof kept_is_part_of_the_parcel(@lots, sent)
  proof owed_goes_by_what_is_kept(@lots, sent, names)
  returned_share = @price - kept_share
  returned_share + net_loss(kept_share, kept_revised_share)
}

fn Settlement.refusal_to_take_back(self, name: Str) -> Problem {
  set = @returnable.first_where(lot => lot.stones.any(stone => stone.id == name))
    else return :not_returnable(name)
  :part_of_a_set(name, set.name)
}
