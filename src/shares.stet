// Spreads the agreed price over the stones, by their value as the seller described them.
import ./amounts { Money, Price, Value, fits }
import ./deal { Lot }
import ./grid { Grid, appraise_as_described, listed_value }
import ./problems { Problem }

// Returns a list of shares for each lot. The price is split among the lots first, so that rounding
// can't pile up in a large set.
pub fn spread_price(price: Price, grid: Grid, lots: [Lot]) -> List<List<Money>> {
  proved require lots.size > 0 and every lot in lots { lot.stones.size > 0 }

  claim never panics
  claim succeeds
    == every lot in lots { is_worth_something(grid, lot) and fits(lot_value(grid, lot)) }
  claim if succeeds { result.sum(shares => shares.sum()) == price }
  claim if succeeds {
    result.size == lots.size and every i, shares in result {
      shares.size == lots[i].stones.size and every share in shares { share >= 0 }
    }
  }

  claim if succeeds {
    every i, lot in lots {
      are_fair_shares(result[i], lot, price, grid, parcel_value(grid, lots))
    }
  }

  values = lots.map(lot => stone_values(grid, lot))
  totals = List.filled_by(lots.size, i => total(lots[i].name, values[i]))
  lot_shares = split(price, totals)

  prove every i, lot in lots { totals[i].units == lot_value(grid, lot) }
  prove totals.sum(value => value.units) == parcel_value(grid, lots)

  var shares = List<List<Money>>()
  for i, lot_share in lot_shares {
    invariant every done in 0..i {
      are_fair_shares(shares[done], lots[done], price, grid, parcel_value(grid, lots))
    }

    invariant shares.size == i and every done in 0..i { shares[done].size == values[done].size }

    of_lot = split(lot_share, values[i])
    spec whole = parcel_value(grid, lots)
    prove is_within(1, lot_share.units, price.units, lot_value(grid, lots[i]), whole)
    prove every j, stone in lots[i].stones {
      is_within(2, of_lot[j].units, price.units, listed_value(grid, stone, lots[i].premium), whole)
    } by {
      two_roundings(
        price.units,
        whole,
        lot_share.units,
        lot_value(grid, lots[i]),
        of_lot[j].units,
        values[i][j].units,
      )
    }

    shares.push(of_lot)
  }

  shares
}

fn stone_values(grid: Grid, lot: Lot) -> List<Value> {
  claim succeeds == every stone in lot.stones {
    listed_value(grid, stone, lot.premium) > 0 and fits(listed_value(grid, stone, lot.premium))
  }

  claim if succeeds {
    result.size == lot.stones.size and every i, stone in lot.stones {
      result[i] > 0 and result[i].units == listed_value(grid, stone, lot.premium)
    }
  }

  claim if succeeds { result.sum(value => value.units) == lot_value(grid, lot) }

  lot.stones.map(stone => appraise_as_described(grid, stone, lot.premium))
}

fn total(lot_name: Str, values: [Value]) -> Value {
  proved require every value in values { value >= 0 }

  claim succeeds == fits(values.sum(value => value.units))
  claim if succeeds { result.units == values.sum(value => value.units) }

  var sum: Value = 0
  for value in values {
    sum = sum.checked_add(value) else fail Problem.too_large(lot_name)
  }

  sum
}

fn split(amount: Price, values: [Value]) -> List<Money> {
  proved require values.size > 0 and every value in values { value > 0 }

  claim never panics
  claim result.size == values.size and result.sum() == amount
  claim every share in result { share >= 0 }
  claim every i, value in values {
    is_within(1, result[i].units, amount.units, value.units, values.sum(each => each.units))
  }

  amount.split_by_weights(values.map(value => value.units))
    else panic("a valid deal has stones, and each has a value")
}

pub spec fn is_worth_something(grid: Grid, lot: Lot) -> Bool {
  every stone in lot.stones { listed_value(grid, stone, lot.premium) > 0 }
}

// These two are what the grid makes of the seller's descriptions, in a Value's units.
pub spec fn lot_value(grid: Grid, lot: Lot) -> Int {
  lot.stones.sum(stone => listed_value(grid, stone, lot.premium))
}

pub spec fn parcel_value(grid: Grid, lots: [Lot]) -> Int { lots.sum(lot => lot_value(grid, lot)) }

// A single or a whole set pays its exact part of the price, give or take less than a cent. A
// member's share is rounded twice, so it's less than two cents off.
pub spec fn are_fair_shares(
  shares: [Money],
  lot: Lot,
  price: Price,
  grid: Grid,
  whole: Int,
) -> Bool {
  shares.size == lot.stones.size
    and is_within(1, shares.sum(share => share.units), price.units, lot_value(grid, lot), whole)
    and every i, stone in lot.stones {
      is_within(2, shares[i].units, price.units, listed_value(grid, stone, lot.premium), whole)
    }
}

// True if `share` is less than `cents` away from `amount * part / whole`.
spec fn is_within(cents: Int, share: Int, amount: Int, part: Int, whole: Int) -> Bool {
  -cents * whole < share * whole - amount * part < cents * whole
}

proof fn two_roundings(price: Int, whole: Int, lot_share: Int, lot: Int, share: Int, stone: Int) {
  require 0 < stone <= lot
  require is_within(1, lot_share, price, lot, whole), is_within(1, share, lot_share, stone, lot)

  claim is_within(2, share, price, stone, whole)
}
