import ./samples { sample_grid, stone }

fn bands_from(weights: [WeightLimit]) -> Bands? {
  Bands.of(weights.map(from => Band { from, per_carat: 100 }))
}

test "the rate jumps exactly at a band's weight" {
  bands: Bands = [
    Band { from: 0, per_carat: 500 },
    Band { from: 1, per_carat: 1000 },
    Band { from: 2, per_carat: 2000 },
  ]
  expect per_carat(bands, 0.001) == 500
  expect per_carat(bands, 0.999) == 500
  expect per_carat(bands, 1) == 1000
  expect per_carat(bands, 1.999) == 1000
  expect per_carat(bands, 2) == 2000
  expect per_carat(bands, 500) == 2000
}

test "bands give every weight exactly one rate" {
  expect bands_from([0]) is not none
  expect bands_from([0, 0.001]) is not none
  expect bands_from([]) is none
  expect bands_from([0.5, 1]) is none
  expect bands_from([0, 1, 1]) is none
  expect bands_from([0, 2, 1]) is none
}

test "a value is the weight times the rate, plus the premium, with no rounding" {
  expect appraise(sample_grid(), stone("A", 2.5), premium: 0) == 5000
  expect appraise(sample_grid(), stone("A", 2.5, "heated"), premium: 0) == 1500
  expect appraise(sample_grid(), stone("A", 0.001), premium: 0.01) == 0.50005
}

test "a stone that can't be valued is refused" {
  expect appraise(sample_grid(), stone("A", 1, "Heated"), 0) fails :unknown_treatment("A", "Heated")
  expect appraise(sample_grid(), stone("A", 4_600_000), 0) == 9_200_000_000
  expect appraise(sample_grid(), stone("A", 4_700_000), 0) fails :too_large("A")
}
