// Keeps each returnable lot's shares by name, so that pricing a return needn't go through the
// parcel, and says what a return is worth.
import ./amounts { Money, fits }
import ./returns { ReturnableLot }
import ./revaluation { RevaluedLot, total_revised_share, total_share }

pub data LotShares { name: Text, original: Money, revised: Money }

pub fn shares_by_name(lots: [RevaluedLot], returnable: [ReturnableLot]) -> List<LotShares> {
  proved require lots.all_distinct(lot => lot.name)
  proved require every listed in returnable {
    any lot in lots { listed.name == lot.name }
  }

  proved require every lot in lots { lot.has_no_negative_share() }
  proved require fits(total_share(lots)) and fits(total_revised_share(lots))

  claim never panics
  claim are_returnable_shares(result, lots, returnable)

  returnable_names = Set.of(returnable.map(lot => lot.name[..]))
  var shares = List<LotShares>()
  for i, lot in lots {
    invariant every one in shares {
      returnable_names.has(one.name) and any done in lots[..i] { one.are_of(done) }
    }

    invariant every done in lots[..i] {
      if returnable_names.has(done.name) {
        any one in shares { one.name == done.name }
      }
    }

    if not returnable_names.has(lot.name) { continue }
    shares.push(LotShares {
      name: lot.name,
      original: lot.stones.sum(stone => stone.share),
      revised: lot.stones.sum(stone => stone.revised_share),
    })
  }

  shares.sort_by(each => each.name[..])
  shares
}

pub fn look_up(shares: [LotShares], name: Str) -> read LotShares? {
  proved require are_in_order(shares)

  claim (result is not none) == shares.any(one => one.name == name)
  claim if result is some(one) { one.name == name and shares.has(one) }

  found = try shares.get(shares.partition_point(each => each.name < name))
  if found.name == name { found } else { none }
}

pub spec fn are_returnable_shares(
  shares: [LotShares],
  lots: [RevaluedLot],
  returnable: [ReturnableLot],
) -> Bool {
  are_in_order(shares)
    and (every name: Text {
      shares.any(one => one.name == name) == returnable.any(lot => lot.name == name)
    })
    and every one in shares {
      any lot in lots { one.are_of(lot) }
    }
}

spec fn are_in_order(shares: [LotShares]) -> Bool {
  every i in 0..shares.size {
    every j in i..shares.size { shares[i].name <= shares[j].name }
  }
}

spec fn LotShares.are_of(self, lot: RevaluedLot) -> Bool {
  @name == lot.name
    and @original.units == lot.stones.sum(stone => stone.share.units)
    and @revised.units == lot.revised_cents()
}

// The original shares of what's sent back, plus any net loss on the rest, in cents.
pub spec fn owed_for_stones(lots: [RevaluedLot], names: Set<Text>) -> Int {
  kept = lots.filter(lot => not names.has(lot.name))
  returned = lots.filter(lot => names.has(lot.name))
  total_share(returned) + max(total_share(kept) - total_revised_share(kept), 0)
}

// The lots that the buyer keeps, if these names are sent back.
pub spec fn lots_kept(lots: [RevaluedLot], names: [Text]) -> [RevaluedLot] {
  lots.filter(lot => not names.has(lot.name))
}

pub proof fn one_more_goes_back(lots: [RevaluedLot], sent: [Text], shares: LotShares) {
  require lots.all_distinct(lot => lot.name), not sent.has(shares.name)
  require any lot in lots { shares.are_of(lot) }

  spec before = lots_kept(lots, sent)
  spec after = lots_kept(lots, sent + [shares.name])
  claim total_share(after) == total_share(before) - shares.original.units
  claim total_revised_share(after) == total_revised_share(before) - shares.revised.units
}

pub proof fn kept_is_part_of_the_parcel(lots: [RevaluedLot], sent: [Text]) {
  require every lot in lots { lot.has_no_negative_share() }

  claim 0 <= total_share(lots_kept(lots, sent)) <= total_share(lots)
  claim 0 <= total_revised_share(lots_kept(lots, sent)) <= total_revised_share(lots)
}

pub proof fn owed_goes_by_what_is_kept(lots: [RevaluedLot], sent: [Text], names: Set<Text>) {
  require every name: Text { sent.has(name) == names.has(name) }

  spec kept = lots_kept(lots, sent)
  claim owed_for_stones(lots, names)
    == total_share(lots) - min(total_share(kept), total_revised_share(kept))
}
