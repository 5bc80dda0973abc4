// Decides which stones the buyer may send back.
import ./amounts { Money }
import ./deal { Deal, Lot, MatchedSet, are_told_apart }
import ./grid { listed_rate, rate }
import ./parcel { are_on_the_grid, are_revaluations }
import ./revaluation { RevaluedLot, RevaluedStone }
import ./stones { Findings, Stone }

pub table Ground  | message: Str {
  worse_treatment | "has a worse treatment than described"
  lost_value      | "lost more of its value than agreed"
  with_its_set    | "goes back with its set"
}

// A single stone or a whole set.
pub data ReturnableLot { name: Text, stones: List<ReturnableStone> }
pub data ReturnableStone { id: Text, ground: Ground, share: Money }

pub fn returnable_lots(deal: Deal, lots: [RevaluedLot]) -> List<ReturnableLot> {
  claim if every lot in lots { has_rates(deal, lot) } { succeeds }
  claim if succeeds { lists_returnable_lots(result, deal, lots) }

  var returnable = List<ReturnableLot>()
  for lot in lots {
    if as_returnable(deal, lot) is some(found) { returnable.push(found) }
  }

  returnable
}

pub fn as_returnable(deal: Deal, lot: RevaluedLot) -> ReturnableLot? {
  claim if has_rates(deal, lot) { succeeds }
  claim if succeeds { (result is not none) == is_returnable(deal, lot) }
  claim if succeeds and result is some(returnable) {
    returnable.is_all_of(lot) and returnable.has_true_grounds(deal, lot)
  }

  if lot.stones.all(stone => own_ground(deal, stone) is none) { return none }

  ReturnableLot {
    name: lot.name,
    stones: lot.stones.map(stone => ReturnableStone {
      id: stone.described.id,
      ground: own_ground(deal, stone) else :with_its_set,
      share: stone.share,
    }),
  }
}

fn own_ground(deal: Deal, stone: RevaluedStone) -> Ground? {
  claim if succeeds { (result is not none) == has_ground(deal, stone) }
  claim if succeeds { is_true_of(result else :with_its_set, deal, stone) }

  if is_worse_treated(deal, stone) { return :worse_treatment }

  described = i128(stone.described_value.units)
  loss = described - stone.regraded_value.units
  if loss * 100_00 > described * deal.max_loss_percent.units { :lost_value } else { none }
}

// Both treatments are priced at one weight, so that a heavier stone can't hide a worse treatment.
pub fn is_worse_treated(deal: Deal, stone: RevaluedStone) -> Bool {
  as_promised = Stone { ..stone.regraded, treatment: stone.described.treatment }
  rate(deal.grid, stone.regraded) < rate(deal.grid, as_promised)
}

pub spec fn has_rates(deal: Deal, lot: RevaluedLot) -> Bool {
  every stone in lot.stones {
    deal.grid.has(stone.described.treatment) and deal.grid.has(stone.regraded.treatment)
  }
}

// The list has exactly the lots in which some stone has a ground, in order, and each of them whole.
pub spec fn lists_returnable_lots(
  returnable: [ReturnableLot],
  deal: Deal,
  lots: [RevaluedLot],
) -> Bool {
  expected = lots.filter(lot => is_returnable(deal, lot))
  returnable.size == expected.size and every i, lot in expected {
    returnable[i].is_all_of(lot) and returnable[i].has_true_grounds(deal, lot)
  }
}

pub spec fn ReturnableLot.is_all_of(self, lot: RevaluedLot) -> Bool {
  @name == lot.name and @stones.size == lot.stones.size and every i, stone in lot.stones {
    @stones[i].id == stone.described.id and @stones[i].share == stone.share
  }
}

spec fn ReturnableLot.has_true_grounds(self, deal: Deal, lot: RevaluedLot) -> Bool {
  @stones.size == lot.stones.size
    and every i, stone in lot.stones { is_true_of(@stones[i].ground, deal, stone) }
}

spec fn is_true_of(ground: Ground, deal: Deal, stone: RevaluedStone) -> Bool {
  match ground {
    :worse_treatment => has_worse_treatment(deal, stone)
    :lost_value => has_lost_too_much(deal, stone) and not has_worse_treatment(deal, stone)
    :with_its_set => not has_ground(deal, stone)
  }
}

pub spec fn is_returnable(deal: Deal, lot: RevaluedLot) -> Bool {
  any stone in lot.stones { has_ground(deal, stone) }
}

spec fn has_ground(deal: Deal, stone: RevaluedStone) -> Bool {
  has_worse_treatment(deal, stone) or has_lost_too_much(deal, stone)
}

pub spec fn has_worse_treatment(deal: Deal, stone: RevaluedStone) -> Bool {
  found_rate = listed_rate(deal.grid, stone.regraded.treatment, stone.regraded.weight)
  promised_rate = listed_rate(deal.grid, stone.described.treatment, stone.regraded.weight)
  found_rate < promised_rate
}

spec fn has_lost_too_much(deal: Deal, stone: RevaluedStone) -> Bool {
  least_kept = stone.described_value.units * (100_00 - deal.max_loss_percent.units)
  stone.regraded_value.units * 100_00 < least_kept
}

pub spec fn is_left_alone(deal: Deal, lot: RevaluedLot) -> Bool {
  lot.standing is not :broken(_)
    and not is_returnable(deal, lot)
    and every stone in lot.stones { stone.is_unchanged() }
}

pub spec fn is_all_or_none(listed: ReturnableLot, set: MatchedSet) -> Bool {
  ids = listed.stones.map(stone => stone.id)
  if any member in set.stones { ids.has(member.id) } {
    listed.name == set.name and ids == set.stones.map(member => member.id)
  }
}

pub proof fn lot_as_described_is_left_alone(
  deal: Deal,
  findings: Findings,
  lot: Lot,
  revalued: RevaluedLot,
) {
  require lot.is_sound(), revalued.is_revaluation_of(lot, deal, findings)

  claim if revalued.is_as_described(deal, findings) { is_left_alone(deal, revalued) }
}

pub proof fn no_set_is_split(
  deal: Deal,
  findings: Findings,
  revalued: [RevaluedLot],
  listed: ReturnableLot,
  set_at: Int,
) {
  require are_told_apart(deal.lots()), are_revaluations(revalued, deal.lots(), deal, findings)
  require 0 <= set_at < deal.sets.size, any lot in revalued { listed.is_all_of(lot) }

  claim is_all_or_none(listed, deal.sets[set_at])

  lots = deal.lots()
  if revalued.find_where(lot => listed.is_all_of(lot)) is some(at) {
    prove listed.stones.map(stone => stone.id) == lots[at].stones.map(stone => stone.id)
  }
}

pub proof fn revaluations_have_rates(deal: Deal, findings: Findings, revalued: [RevaluedLot]) {
  require are_revaluations(revalued, deal.lots(), deal, findings)
  require are_on_the_grid(deal.lots(), deal, findings)

  claim every lot in revalued { has_rates(deal, lot) }
}
