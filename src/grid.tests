fn bands_from(weights: [WeightLimit]) -> Bands? {
  Bands.of(weights.map(from => Band { from, per_carat: 100 }))
}

test "the rate jumps exactly at a band's weight" {
  bands: Bands = [
    Band { from: 0, per_carat: 500 },
    Band { from: 1, per_carat: 1000 },
    Band { from: 2, per_carat: 2000 },
  ]
  expect per_carat(bands, 0.001) == 500
  expect per_carat(bands, 0.999) == 500
  expect per_carat(bands, 1) == 1000
  expect per_carat(bands, 1.999) == 1000
  expect per_carat(bands, 2) == 2000
  expect per_carat(bands, 500) == 2000
}

test "bands give every weight exactly one rate" {
  expect bands_from([0]) is not none
  expect bands_from([0, 0.001]) is not none
  expect bands_from([]) is none
  expect bands_from([0.5, 1]) is none
  expect bands_from([0, 1, 1]) is none
  expect bands_from([0, 2, 1]) is none
}
