// Decides whether the stones that the seller offers in exchange will do, and how they count.
import json { Json }
import ./amounts { Weight }
import ./deal { Deal, Lot }
import ./parcel { are_revaluations, is_member }
import ./problems { OfferProblem }
import ./returns { as_returnable, has_rates, is_returnable }
import ./revaluation { RevaluedLot, RevaluedStone, total_revised_share, total_share }
import ./stones { Finding, Findings, Name }

// A new stone, as the laboratory reports it.
pub data Offer { id: Name, weight: Weight, treatment: Name, matches_set: Bool = true }

Offer is Json

// The seller's offers, by the id of the stone to be replaced.
pub type Offers = Map<Text, Offer>

pub table Objection    | message: Str {
  nothing_to_put_right | "nothing to put right"
  takes_a_sound_stone  | "takes away a sound stone"
  set_would_not_match  | "the set would not match"
  would_be_returnable  | "would be returnable"
}

pub type Verdict = accepted | declined(Objection)

// An offer, and what came of it.
pub data Replacement { old_id: Text, offer: Offer, verdict: Verdict }

// Even a declined stone is named in the statement, so no id may stand for anything else.
pub fn validate_new_ids(offers: Offers, lots: [Lot]) fails OfferProblem {
  claim succeeds == have_new_ids(offers, lots)

  var names = Set<Text>()
  for i, lot in lots {
    invariant every name: Text { names.has(name) == is_taken(name, lots[..i]) }

    names.add(lot.name)
    for j, stone in lot.stones {
      invariant every name: Text {
        names.has(name)
          == (is_taken(name, lots[..i])
            or name == lot.name
            or any done in lot.stones[..j] { done.id == name })
      }

      names.add(stone.id)
    }
  }

  for old_id, offer in offers {
    invariant every name: Text {
      if is_taken(name, lots) { names.has(name) }
    }

    invariant every name in names {
      is_taken(name, lots) or any id, done in offers { not _rest.has(id) and done.id == name }
    }

    invariant every id, done in offers {
      if not _rest.has(id) {
        names.has(done.id) and not is_taken(done.id, lots) and every other_id, other in offers {
          _rest.has(other_id) or other_id == id or other.id != done.id
        }
      }
    }

    if not names.add(offer.id) { fail :repeated_id(old_id, offer.id) }
  }
}

// Returns the findings as they would be if every offer were accepted.
pub fn with_offered_reports(findings: Findings, offers: Offers) -> Findings {
  claim every id: Text {
    if offers.get(id) is some(offer) {
      result.get(id) is some(report)
        and report.weight == offer.weight
        and report.treatment == offer.treatment
        and report.matches_set == offer.matches_set
    } else {
      result.get(id) == findings.get(id)
    }
  }

  var reports = findings
  for old_id, offer in offers {
    reports[old_id] = Finding {
      weight: offer.weight,
      treatment: offer.treatment,
      matches_set: offer.matches_set,
    }
  }

  reports
}

// Returns the lots after the accepted exchanges, and every offer with its verdict. `found` has the
// lots without the offers, and `tried` has the same lots with all of them.
pub fn make_exchanges(
  deal: Deal,
  offers: Offers,
  found: [RevaluedLot],
  tried: [RevaluedLot],
) -> (List<RevaluedLot>, List<Replacement>) {
  proved require found.size == tried.size
  proved require every i, lot in found {
    lot.has_no_negative_share() and tried[i].has_no_negative_share()
  }

  claim never panics
  claim if every i, lot in found { has_rates(deal, lot) and has_rates(deal, tried[i]) } { succeeds }
  claim if succeeds { are_outcomes(result.0, deal, offers, found, tried) }
  claim if succeeds { lists_the_offers(result.1, deal, offers, found, tried) }
  claim if succeeds {
    total_revised_share(result.0) <= total_revised_share(found) + total_revised_share(tried)
  }

  var lots = List<RevaluedLot>(), judged = List<Replacement>()
  for i, lot in found {
    invariant are_outcomes(lots, deal, offers, found[..i], tried[..i])
    invariant total_revised_share(lots)
      <= total_revised_share(found[..i]) + total_revised_share(tried[..i])

    prove lot.revised_cents() >= 0 and tried[i].revised_cents() >= 0

    if not lot.stones.any(stone => offers.has(stone.described.id)) {
      lots.push(lot)
      continue
    }

    verdict = judge(deal, offers, lot, tried[i])
    lots.push(if verdict is :accepted { exchanged(tried[i], offers) } else { lot })
    judged.append(replacements_in(lot, offers, verdict))
  }

  (lots, judged)
}

// Judges all of one lot's offers together.
fn judge(deal: Deal, offers: Offers, found: RevaluedLot, tried: RevaluedLot) -> Verdict {
  claim if has_rates(deal, found) and has_rates(deal, tried) { succeeds }
  claim if succeeds { result == due_verdict(deal, offers, found, tried) }

  if found.standing is not :broken(_) and as_returnable(deal, found) is none {
    return :declined(:nothing_to_put_right)
  }

  if found.stones.any(stone => offers.has(stone.described.id) and has_nothing_against_it(stone)) {
    return :declined(:takes_a_sound_stone)
  }

  if tried.standing is :broken(_) { return :declined(:set_would_not_match) }
  if as_returnable(deal, tried) is not none { return :declined(:would_be_returnable) }
  :accepted
}

// This is what the statement calls a sound stone.
fn has_nothing_against_it(stone: RevaluedStone) -> Bool {
  not stone.is_tested or stone.is_confirmed()
}

fn replacements_in(lot: RevaluedLot, offers: Offers, verdict: Verdict) -> List<Replacement> {
  claim every listed in result { listed.verdict == verdict and listed.is_for(lot, offers) }
  claim result.map(listed => listed.old_id) == offered_ids(lot, offers)

  lot.stones.filter_map(stone => {
    offer = try offers.get(stone.described.id)
    Replacement { old_id: stone.described.id, offer, verdict }
  })
}

// Records each new stone's id, and stops its revised share at the original, so that a bigger stone
// can't wipe out other losses.
fn exchanged(tried: RevaluedLot, offers: Offers) -> RevaluedLot {
  claim is_exchange_of(result, tried, offers)
  claim result.revised_cents() <= tried.revised_cents()

  stones = tried.stones.map(stone => {
    offer = offers.get(stone.described.id) else return stone
    RevaluedStone {
      ..stone,
      replaced_by: offer.id,
      revised_share: min(stone.revised_share, stone.share),
    }
  })

  RevaluedLot { name: tried.name, standing: tried.standing, stones }
}

// No offered stone has the name of a stone, a set or another offered stone.
pub spec fn have_new_ids(offers: Offers, lots: [Lot]) -> Bool {
  every old_id, offer in offers {
    not is_taken(offer.id, lots)
      and every other_id, other in offers { other_id == old_id or other.id != offer.id }
  }
}

spec fn is_taken(name: Text, lots: [Lot]) -> Bool {
  any lot in lots {
    lot.name == name or any stone in lot.stones { stone.id == name }
  }
}

// A lot is exchanged if it has offers that are due to be accepted, and is otherwise as it was
// found.
pub spec fn are_outcomes(
  lots: [RevaluedLot],
  deal: Deal,
  offers: Offers,
  found: [RevaluedLot],
  tried: [RevaluedLot],
) -> Bool {
  lots.size == found.size == tried.size and every i, lot in lots {
    if has_an_offer(found[i], offers)
        and due_verdict(deal, offers, found[i], tried[i]) is :accepted {
      is_exchange_of(lot, tried[i], offers)
    } else {
      lot == found[i]
    }
  }
}

pub spec fn has_an_offer(lot: RevaluedLot, offers: Offers) -> Bool {
  any stone in lot.stones { offers.has(stone.described.id) }
}

spec fn due_verdict(deal: Deal, offers: Offers, found: RevaluedLot, tried: RevaluedLot) -> Verdict {
  takes_a_sound_stone = any stone in found.stones {
    offers.has(stone.described.id) and (not stone.is_tested or stone.is_confirmed())
  }

  if not (is_returnable(deal, found) or found.standing is :broken(_)) {
    :declined(:nothing_to_put_right)
  } else if takes_a_sound_stone {
    :declined(:takes_a_sound_stone)
  } else if tried.standing is not :single | :matched {
    :declined(:set_would_not_match)
  } else if is_returnable(deal, tried) {
    :declined(:would_be_returnable)
  } else {
    :accepted
  }
}

// The lot is as it was tried, except that each new stone has its id in `replaced_by`, and stops at
// its original share.
spec fn is_exchange_of(lot: RevaluedLot, tried: RevaluedLot, offers: Offers) -> Bool {
  lot.name == tried.name
    and lot.standing == tried.standing
    and lot.stones.size == tried.stones.size
    and every i, stone in tried.stones {
      if offers.get(stone.described.id) is some(offer) {
        revised_share = if stone.revised_share > stone.share {
          stone.share
        } else {
          stone.revised_share
        }

        lot.stones[i] == RevaluedStone { ..stone, replaced_by: offer.id, revised_share }
      } else {
        lot.stones[i] == stone
      }
    }
}

pub spec fn offered_ids(lot: RevaluedLot, offers: Offers) -> [Text] {
  lot.stones.filter(stone => offers.has(stone.described.id)).map(stone => stone.described.id)
}

spec fn Replacement.is_for(self, lot: RevaluedLot, offers: Offers) -> Bool {
  offers.get(@old_id) == @offer and any stone in lot.stones { stone.described.id == @old_id }
}

// Each offer is listed once, in the order of the stones, with the verdict that's due to its lot.
pub spec fn lists_the_offers(
  judged: [Replacement],
  deal: Deal,
  offers: Offers,
  found: [RevaluedLot],
  tried: [RevaluedLot],
) -> Bool {
  judged.map(listed => listed.old_id) == found.flat_map(lot => offered_ids(lot, offers))
    and every listed in judged { listed.has_its_due_verdict(deal, offers, found, tried) }
}

spec fn Replacement.has_its_due_verdict(
  self,
  deal: Deal,
  offers: Offers,
  found: [RevaluedLot],
  tried: [RevaluedLot],
) -> Bool {
  found.size == tried.size and any i, lot in found {
    @is_for(lot, offers) and @verdict == due_verdict(deal, offers, lot, tried[i])
  }
}

// It's the same single or the same whole set, with the same descriptions and original shares.
pub spec fn is_in_place_of(lot: RevaluedLot, other: RevaluedLot) -> Bool {
  lot.name == other.name
    and (lot.standing is :single) == (other.standing is :single)
    and lot.stones.size == other.stones.size
    and every i, stone in lot.stones {
      stone.described == other.stones[i].described and stone.share == other.stones[i].share
    }
}

// The lot has been put right, no sound stone has left it, and no new one counts for more than was
// paid.
pub spec fn is_a_fair_exchange(lot: RevaluedLot, deal: Deal, findings: Findings) -> Bool {
  not is_returnable(deal, lot) and lot.standing is not :broken(_) and every stone in lot.stones {
    if stone.replaced_by is not none {
      stone.revised_share <= stone.share
        and not stone.described.is_as_described(findings, deal.weight_tolerance)
    }
  }
}

pub proof fn outcome_is_fair(
  deal: Deal,
  findings: Findings,
  offers: Offers,
  lot: RevaluedLot,
  found: RevaluedLot,
  tried: RevaluedLot,
) {
  require is_in_place_of(tried, found), has_rates(deal, found), has_rates(deal, tried)
  require found.has_no_negative_share(), tried.has_no_negative_share()
  require every stone in found.stones { stone.is_true_to_its_report(deal, findings) }
  require every stone in tried.stones { stone.replaced_by is none }
  require lot == found
    or (due_verdict(deal, offers, found, tried) is :accepted and is_exchange_of(lot, tried, offers))

  claim is_in_place_of(lot, found) and lot.has_no_negative_share() and has_rates(deal, lot)
  claim lot == found or is_a_fair_exchange(lot, deal, findings)
}

pub proof fn same_lots_either_way(
  deal: Deal,
  findings: Findings,
  reports: Findings,
  found: [RevaluedLot],
  tried: [RevaluedLot],
) {
  require are_revaluations(found, deal.lots(), deal, findings),
    are_revaluations(tried, deal.lots(), deal, reports)
  require every i, lot in found {
    lot.stones.map(stone => stone.share) == tried[i].stones.map(stone => stone.share)
  }

  claim every i, lot in found { is_in_place_of(tried[i], lot) }
}

pub proof fn same_parcel(lots: [RevaluedLot], others: [RevaluedLot]) {
  require lots.size == others.size, every i, lot in lots { is_in_place_of(lot, others[i]) }

  claim total_share(lots) == total_share(others)
  claim if others.all_distinct(lot => lot.name) { lots.all_distinct(lot => lot.name) }
  claim every id: Text {
    if is_member(lots, id) { is_member(others, id) }
  }
}
