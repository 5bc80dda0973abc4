// The parties' price grid, in which the value per carat jumps at certain weights.
import ./amounts { Percent, Price, Value, Weight, WeightLimit, fits }
import ./problems { Problem }
import ./stones { Stone }

// A band starts at its own weight, and ends just below the next band's.
pub data Band { from: WeightLimit, per_carat: Price }

// Starting at 0 gives a price to a stone that turns out lighter than anyone expected.
pub type Bands = List<Band>
  where starts_at_zero_and_rises(it), "must start from 0 carats and rise in weight"

fn starts_at_zero_and_rises(bands: [Band]) -> Bool {
  bands.size > 0
    and bands[0].from == 0
    and every i in 1..bands.size { bands[i - 1].from < bands[i].from }
}

// The bands for each treatment, under whatever name the parties give it.
pub type Grid = Map<Text, Bands>

fn per_carat(bands: Bands, weight: Weight) -> Price {
  // The rate is that of the band that the weight falls in.
  claim any i in 0..bands.size {
    result == bands[i].per_carat
      and bands[i].from <= weight
      and (i + 1 == bands.size or weight < bands[i + 1].from)
  }

  bands[bands.partition_point(band => band.from <= weight) - 1].per_carat
}

// The rate in cents, found as a person would: in the last band that the stone's weight reaches.
pub spec fn listed_rate(grid: Grid, treatment: Str, weight: Weight) -> Int {
  bands = grid.get(treatment) else return 0
  reached = bands.find_last_where(band => band.from <= weight) else return 0
  bands[reached].per_carat.units
}

// This is in a Value's units.
pub spec fn listed_value(grid: Grid, stone: Stone, premium: Percent) -> Int {
  stone.weight.units * listed_rate(grid, stone.treatment, stone.weight) * (100_00 + premium.units)
}

pub fn rate(grid: Grid, stone: Stone) -> Price {
  claim succeeds == grid.has(stone.treatment)
  claim if succeeds {
    result.units == listed_rate(grid, stone.treatment, stone.weight)
  }

  bands = grid.get(stone.treatment) else fail Problem.unknown_treatment(stone.id, stone.treatment)
  per_carat(bands, stone.weight)
}

// The whole weight is priced at its band's rate, and the premium goes on top.
pub fn appraise(grid: Grid, stone: Stone, premium: Percent) -> Value {
  claim succeeds
    == (grid.has(stone.treatment)
      and fits(listed_value(grid, stone, premium))
      and fits(100_00 + premium.units))
  claim if succeeds {
    result >= 0 and result.units == listed_value(grid, stone, premium)
  }

  exact_value(stone.weight, rate(grid, stone), premium) else fail Problem.too_large(stone.id)
}

// Shares are in proportion to this value, and are later divided by it, so it can't be 0.
pub fn appraise_as_described(grid: Grid, stone: Stone, premium: Percent) -> Value {
  spec listed = listed_value(grid, stone, premium)
  claim succeeds == (listed > 0 and fits(listed))
  claim if succeeds { result.units == listed and fits(100_00 + premium.units) }

  value = appraise(grid, stone, premium)
  if value == 0 { fail Problem.worthless_as_described(stone.id) }
  value
}

fn exact_value(weight: Weight, rate_per_carat: Price, premium: Percent) -> Value? {
  plain_units = try weight.units.checked_mul(rate_per_carat.units)
  percent = try premium.checked_add(100)
  Value.units(try plain_units.checked_mul(percent.units))
}
