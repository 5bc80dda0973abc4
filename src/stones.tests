fn described() -> Stone { Stone { id: "A", weight: 2, treatment: "unheated" } }

fn weight_after(found: Weight, tolerance: WeightLimit) -> Weight {
  described().regraded(Finding { weight: found }, tolerance).weight
}

test "the tolerance includes its limit, in both directions" {
  expect weight_after(1.98, tolerance: 0.02) == 2
  expect weight_after(2.02, tolerance: 0.02) == 2
}

test "beyond the tolerance, the whole difference counts" {
  expect weight_after(1.979, tolerance: 0.02) == 1.979
  expect weight_after(2.021, tolerance: 0.02) == 2.021
  expect weight_after(1.999, tolerance: 0) == 1.999
}

test "an empty report changes nothing" { expect described().regraded(Finding {}, 0) == described() }

test "a new treatment doesn't cancel the tolerance on weight" {
  expect described().regraded(Finding { weight: 1.99, treatment: "heated" }, 0.02)
    == Stone { id: "A", weight: 2, treatment: "heated" }
}
