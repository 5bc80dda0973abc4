// What the parties agreed before the stones went to the laboratory.
import json { Json }
import ./amounts { Percent, Price, WeightLimit }
import ./grid { Grid }
import ./matching { Terms }
import ./problems { Problem }
import ./stones { Name, Stone }

// A set holds its members, so no stone can be in two sets.
pub data Deal {
  price: Price,
  weight_tolerance: WeightLimit,
  max_loss_percent: LossPercent,  // A stone that loses more of its value than this is returnable.
  grid: Grid,
  singles: List<Stone> = [],
  sets: List<MatchedSet> = [],
}

Deal is Json

pub type LossPercent = Percent where it <= 100, "can't be above 100"

pub data MatchedSet { name: Name, premium_percent: Percent, terms: Terms, stones: Members }
pub type Members = List<Stone> where it.size >= 2, "must have at least two stones"

// A single stone or a whole set: the stones that stay or go back together.
pub data Lot { name: Name, stones: List<Stone>, premium: Percent, terms: Terms? }

// Only a set has a premium, and it meets its terms as the seller describes it.
pub spec fn Lot.is_sound(self) -> Bool {
  if @terms is some(terms) { terms.are_met_by(@stones) } else { @premium == 0 }
}

// The singles come first, and then the sets.
pub fn Deal.lots(self) -> List<Lot> {
  claim result.size == @singles.size + @sets.size
  claim every i, stone in @singles {
    result[i].stones == [stone] and result[i].terms is none and result[i].premium == 0
  }

  claim every i in @singles.size..result.size {
    set = @sets[i - @singles.size]
    result[i].stones == set.stones
      and result[i].terms == set.terms
      and result[i].premium == set.premium_percent
  }

  @singles.map(stone => Lot { name: stone.id, stones: [stone], premium: 0, terms: none })
    + @sets.map(set => Lot {
      name: set.name,
      stones: set.stones,
      premium: set.premium_percent,
      terms: set.terms,
    })
}

pub fn Deal.validate(self) {
  claim if succeeds {
    every set in @sets { set.terms.are_met_by(set.stones) }
  }

  if @singles.is_empty() and @sets.is_empty() { fail Problem.no_stones }

  var names = Set<Text>()
  for stone in @singles { reserve(edit names, stone.id) }
  for set in @sets {
    reserve(edit names, set.name)
    for stone in set.stones { reserve(edit names, stone.id) }
  }

  // Such a set would lose its premium though the laboratory agreed with every word of the seller's.
  for set in @sets {
    if set.terms.breach(set.stones) is some(breach) {
      fail Problem.unmatched_as_described(set.name, breach)
    }
  }
}

fn reserve(edit names: Set<Text>, name: Str) {
  if not names.add(name) { fail Problem.repeated_name(name) }
}
