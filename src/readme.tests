// The example in README.md.
import regrade { Band, Deal, Finding, Grid, Stone, settle }

test "a stone falls below the two-carat jump" {
  var prices: Grid = Map()
  prices["unheated"] = [Band { from: 0, per_carat: 1000 }, Band { from: 2, per_carat: 2000 }]
  agreed = Deal {
    price: 3000,
    weight_tolerance: 0.02,
    max_loss_percent: 20,
    grid: prices,
    singles: [Stone { id: "A", weight: 2, treatment: "unheated" }],
  }

  settled = settle(agreed, Map.of_pairs([("A", Finding { weight: 1.9 })]))
  expect settled.refund == 1575
  expect settled.returnable[0].name == "A"
  expect settled.refund_after_returning(Set.of(["A"])) == 3000
}
