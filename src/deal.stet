// What the parties agreed before the stones went to the laboratory.
import json { Json }
import ./amounts { Percent, Price, WeightLimit }
import ./grid { Grid }
import ./matching { Terms }
import ./problems { Problem }
import ./stones { Name, Stone }

// A set holds its members, so no stone can be in two sets.
pub data Deal {
  price: Price,
  weight_tolerance: WeightLimit,
  max_loss_percent: LossPercent,  // A stone that loses more of its value than this is returnable.
  grid: Grid,
  singles: List<Stone> = [],
  sets: List<MatchedSet> = [],
  lab_fee: Price = 0,  // The laboratory's charge for one stone. The seller bears it if that fails.
}

Deal is Json

pub type LossPercent = Percent where it <= 100, "can't be above 100"

pub data MatchedSet { name: Name, premium_percent: Percent, terms: Terms, stones: Members }
pub type Members = List<Stone> where it.size >= 2, "must have at least two stones"

// A single stone or a whole set: the stones that stay or go back together.
pub data Lot { name: Name, stones: List<Stone>, premium: Percent, terms: Terms? }

// True of a valid lot: only a set has a premium, and it meets its terms as the seller describes it.
// It says nothing about the findings. Callers can use it in their own claims.
pub spec fn Lot.is_sound(self) -> Bool {
  if @terms is some(terms) { terms.are_met_by(@stones) } else { @premium == 0 }
}

// No name stands for two lots, no stone is in two, and a member's id names no lot at all.
pub spec fn are_told_apart(lots: [Lot]) -> Bool {
  every i, lot in lots {
    every j, other in lots {
      (i == j or lot.name != other.name) and every stone in lot.stones {
        (lot.terms is none or stone.id != other.name)
          and (i == j or every each in other.stones { each.id != stone.id })
      }
    }
  }
}

// The singles come first, and then the sets.
pub fn Deal.lots(self) -> List<Lot> {
  claim result.size == @singles.size + @sets.size
  claim every i, stone in @singles {
    result[i].name == stone.id
      and result[i].stones == [stone]
      and result[i].terms is none
      and result[i].premium == 0
  }

  claim every i in @singles.size..result.size {
    set = @sets[i - @singles.size]
    result[i].name == set.name
      and result[i].stones == set.stones
      and result[i].terms == set.terms
      and result[i].premium == set.premium_percent
  }

  @singles.map(stone => Lot { name: stone.id, stones: [stone], premium: 0, terms: none })
    + @sets.map(set => Lot {
      name: set.name,
      stones: set.stones,
      premium: set.premium_percent,
      terms: set.terms,
    })
}

// Every name in the deal: the singles' ids, and each set's name and its members' ids.
pub spec fn Deal.names(self) -> [Text] { ids(@singles) + set_names(@sets) }

spec fn ids(stones: [Stone]) -> [Text] { stones.map(stone => stone.id) }

spec fn set_names(sets: [MatchedSet]) -> [Text] {
  sets.flat_map(set => [set.name] + ids(set.stones))
}

pub spec fn Deal.is_valid(self) -> Bool {
  @singles.size + @sets.size > 0
    and @names().all_distinct(name => name)
    and every set in @sets { set.terms.are_met_by(set.stones) }
}

pub fn Deal.validate(self) fails Problem {
  claim succeeds == @is_valid()

  if @singles.is_empty() and @sets.is_empty() { fail Problem.no_stones }

  var names = Set<Text>()
  for i, stone in @singles {
    invariant has_each_once(names, ids(@singles[..i]))

    prove @names()[i] == stone.id and ids(@singles[..i]) == @names()[..i]
    reserve(edit names, stone.id)
  }

  for i, set in @sets {
    invariant has_each_once(names, ids(@singles) + set_names(@sets[..i]))

    spec before = ids(@singles) + set_names(@sets[..i])
    proof names_around(@sets, i)
    prove @names() == before + [set.name] + ids(set.stones) + set_names(@sets[i + 1..])
    prove @names()[before.size] == set.name and @names()[..before.size] == before
    reserve(edit names, set.name)
    for j, stone in set.stones {
      invariant has_each_once(names, before + [set.name] + ids(set.stones[..j]))

      prove @names()[before.size + 1 + j] == stone.id
      prove @names()[..before.size + 1 + j] == before + [set.name] + ids(set.stones[..j])
      reserve(edit names, stone.id)
    }
  }

  // Such a set would lose its premium though the laboratory agreed with every word of the seller's.
  for set in @sets {
    if set.terms.breach(set.stones) is some(breach) {
      fail Problem.unmatched_as_described(set.name, breach)
    }
  }
}

fn reserve(edit names: Set<Text>, name: Str) {
  if not names.add(name) { fail Problem.repeated_name(name) }
}

spec fn has_each_once(names: Set<Text>, listed: [Text]) -> Bool {
  listed.all_distinct(name => name) and every name: Text { names.has(name) == listed.has(name) }
}

proof fn names_around(sets: [MatchedSet], at: Int) {
  require 0 <= at < sets.size

  claim set_names(sets[..at + 1]) == set_names(sets[..at]) + [sets[at].name] + ids(sets[at].stones)
  claim set_names(sets) == set_names(sets[..at + 1]) + set_names(sets[at + 1..])
}

// Where a set's name is among the deal's names. Its members' ids follow it.
spec fn Deal.place_of_set(self, at: Int) -> Int {
  @singles.size + set_names(@sets.first_items(at)).size
}

proof fn set_is_in_place(deal: Deal, at: Int) {
  require 0 <= at < deal.sets.size

  spec place = deal.place_of_set(at)
  claim deal.singles.size <= place and place + deal.sets[at].stones.size < deal.names().size
  claim deal.names()[place] == deal.sets[at].name
  claim every i, stone in deal.sets[at].stones { deal.names()[place + 1 + i] == stone.id }
  claim every later in at + 1..deal.sets.size {
    place + deal.sets[at].stones.size < deal.place_of_set(later)
  }

  names_around(deal.sets, at)
  prove every later in at + 1..deal.sets.size {
    place + deal.sets[at].stones.size < deal.place_of_set(later)
  } by {
    names_around(deal.sets[..later], at)
  }
}

pub proof fn lots_are_told_apart(deal: Deal) {
  require deal.is_valid()

  claim are_told_apart(deal.lots())

  prove every at, set in deal.sets {
    place = deal.place_of_set(at)
    deal.singles.size <= place
      and place + set.stones.size < deal.names().size
      and deal.names()[place] == set.name
      and (every i, stone in set.stones { deal.names()[place + 1 + i] == stone.id })
      and every later in at + 1..deal.sets.size {
        place + set.stones.size < deal.place_of_set(later)
      }
  } by {
    set_is_in_place(deal, at)
  }
}
