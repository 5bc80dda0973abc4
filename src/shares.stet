// Spreads the agreed price over the stones, by their value as the seller described them.
import ./amounts { Money, Price, Value }
import ./deal { Lot }
import ./grid { Grid, appraise_as_described }
import ./problems { Problem }

// Returns a list of shares for each lot. The price is split among the lots first, so that rounding
// can't pile up in a large set.
pub fn spread_price(price: Price, grid: Grid, lots: [Lot]) -> List<List<Money>> {
  claim if succeeds { result.sum(shares => shares.sum()) == price }
  claim if succeeds {
    result.size == lots.size and every i, shares in result {
      shares.size == lots[i].stones.size and every share in shares { share >= 0 }
    }
  }

  values = lots.map(lot => stone_values(grid, lot))
  lot_shares = split(price, List.filled_by(lots.size, i => total(lots[i].name, values[i])))

  var shares = List<List<Money>>()
  for i, lot_share in lot_shares {
    invariant shares.size == i and every done in 0..i { shares[done].size == values[done].size }

    shares.push(split(lot_share, values[i]))
  }

  shares
}

fn stone_values(grid: Grid, lot: Lot) -> List<Value> {
  claim if succeeds { result.size == lot.stones.size }

  lot.stones.map(stone => appraise_as_described(grid, stone, lot.premium))
}

fn total(lot_name: Str, values: [Value]) -> Value {
  var sum: Value = 0
  for value in values {
    sum = sum.checked_add(value) else fail Problem.too_large(lot_name)
  }

  sum
}

fn split(amount: Price, values: [Value]) -> List<Money> {
  claim result.size == values.size and result.sum() == amount
  claim every share in result { share >= 0 }

  amount.split_by_weights(values.map(value => value.units))
    else panic("a valid deal has stones, and each has a value")
}
