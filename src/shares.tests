import ./deal { Deal }
import ./samples { sample_deal, stone }
import ./stones { Stone }

fn shares_of(deal: Deal) -> Text { "{spread_price(deal.price, deal.grid, deal.lots())}" }

fn three_alike(price: Price) -> Deal {
  Deal { ..sample_deal(price), singles: [stone("A", 1), stone("B", 1), stone("C", 1)], sets: [] }
}

test "shares follow the grid's values, premiums included" {
  expect shares_of(sample_deal(8000)) == "[[3200.00], [720.00], [2160.00], [960.00, 960.00]]"
}

test "odd cents go to the shares that rounding cut most, and then to the earliest" {
  expect shares_of(sample_deal(0.11)) == "[[0.04], [0.01], [0.03], [0.02, 0.01]]"
  expect shares_of(three_alike(100)) == "[[33.34], [33.33], [33.33]]"
  expect shares_of(three_alike(0)) == "[[0.00], [0.00], [0.00]]"
}

test "the largest price can be spread" {
  expect shares_of(three_alike(92_233_720_368_547_758.07))
    == "[[30744573456182586.03], [30744573456182586.02], [30744573456182586.02]]"
}

test "a stone that's sold as worthless is refused" {
  expect shares_of(Deal {
    ..sample_deal(),
    singles: [stone("A", 1, "synthetic")],
  }) fails :worthless_as_described("A")
}

test "a parcel may be worth more than a Value holds, but a set may not" {
  var deal = sample_deal()
  giants: List<Stone> = [stone("X", 3_000_000), stone("Y", 3_000_000)]
  expect shares_of(Deal { ..deal, singles: giants, sets: [] }) == "[[4000.00], [4000.00]]"

  deal.sets[0].stones = giants
  expect shares_of(deal) fails :too_large("pair")
}
