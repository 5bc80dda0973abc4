// Decides whether the stones that the seller offers in exchange will do, and how they count.
import json { Json }
import ./amounts { Weight }
import ./deal { Deal, Lot }
import ./problems { OfferProblem }
import ./returns { as_returnable }
import ./revaluation { RevaluedLot, RevaluedStone }
import ./stones { Finding, Findings, Name }

// A new stone, as the laboratory reports it.
pub data Offer { id: Name, weight: Weight, treatment: Name, matches_set: Bool = true }

Offer is Json

// The seller's offers, by the id of the stone to be replaced.
pub type Offers = Map<Text, Offer>

pub table Objection    | message: Str {
  nothing_to_put_right | "nothing to put right"
  takes_a_sound_stone  | "takes away a sound stone"
  set_would_not_match  | "the set would not match"
  would_be_returnable  | "would be returnable"
}

pub type Verdict = accepted | declined(Objection)

// An offer, and what came of it.
pub data Replacement { old_id: Text, offer: Offer, verdict: Verdict }

// Even a declined stone is named in the statement, so no id may stand for anything else.
pub fn validate_new_ids(offers: Offers, lots: [Lot]) fails OfferProblem {
  var names = Set<Text>()
  for lot in lots {
    names.add(lot.name)
    for stone in lot.stones { names.add(stone.id) }
  }

  for old_id, offer in offers {
    if not names.add(offer.id) { fail :repeated_id(old_id, offer.id) }
  }
}

// Returns the findings as they would be if every offer were accepted.
pub fn with_offered_reports(findings: Findings, offers: Offers) -> Findings {
  var reports = findings
  for old_id, offer in offers {
    reports[old_id] = Finding {
      weight: offer.weight,
      treatment: offer.treatment,
      matches_set: offer.matches_set,
    }
  }

  reports
}

// Judges all of one lot's offers together. `found` is the lot without them, and `tried` is the lot
// with them.
pub fn judge(deal: Deal, offers: Offers, found: RevaluedLot, tried: RevaluedLot) -> Verdict {
  if found.standing is not :broken(_) and as_returnable(deal, found) is none {
    return :declined(:nothing_to_put_right)
  }

  if found.stones.any(stone => offers.has(stone.described.id) and is_sound(stone)) {
    return :declined(:takes_a_sound_stone)
  }

  if tried.standing is :broken(_) { return :declined(:set_would_not_match) }
  if as_returnable(deal, tried) is not none { return :declined(:would_be_returnable) }
  :accepted
}

fn is_sound(stone: RevaluedStone) -> Bool { not stone.is_tested or stone.is_confirmed() }

pub fn replacements_in(lot: RevaluedLot, offers: Offers, verdict: Verdict) -> List<Replacement> {
  lot.stones.filter_map(stone => {
    offer = try offers.get(stone.described.id)
    Replacement { old_id: stone.described.id, offer, verdict }
  })
}

// Marks the new stones, and stops each one's revised share at the original, so that a bigger stone
// can't wipe out other losses.
pub fn exchanged(tried: RevaluedLot, offers: Offers) -> RevaluedLot {
  stones = tried.stones.map(stone => {
    offer = offers.get(stone.described.id) else return stone
    RevaluedStone {
      ..stone,
      replaced_by: offer.id,
      revised_share: min(stone.revised_share, stone.share),
    }
  })

  RevaluedLot { name: tried.name, standing: tried.standing, stones }
}
