import ./samples { sample_deal, stone }

test "each single and each set is a lot" {
  expect sample_deal().lots().map(lot => "{lot.name} {lot.stones.size} {lot.premium}")
    == ["A 1 0.00", "B 1 0.00", "C 1 0.00", "pair 2 20.00"]
}

test "a parcel needs a single or a set" {
  Deal { ..sample_deal(), singles: [] }.validate()
  Deal { ..sample_deal(), sets: [] }.validate()
  expect Deal { ..sample_deal(), singles: [], sets: [] }.validate() fails :no_stones
}

test "a name is used once, among singles, members and sets" {
  name: Name = each("A", "R", "pair")
  var deal = sample_deal()
  deal.singles.push(stone(name, 1))
  expect deal.validate() fails :repeated_name(_)
}

test "a set has to match as it's described" {
  var deal = sample_deal()
  deal.sets[0].stones[1].weight = 1.031
  expect deal.validate() fails :unmatched_as_described("pair", :too_far_apart)
}
