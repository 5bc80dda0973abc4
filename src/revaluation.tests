import ./samples { sample_deal }

// A is a single, sold as 2 ct and unheated.
fn single_after(finding: Finding, share: Money = 3200) -> RevaluedStone {
  deal = sample_deal()
  revalue(deal, Map.of_pairs([("A", finding)]), deal.lots()[0], [share]).stones[0]
}

// L and R are a pair, sold as 1 ct each and unheated, with a premium of 20%.
fn pair_after(left: Finding, right: Finding = Finding {}) -> RevaluedLot {
  deal = sample_deal()
  revalue(deal, Map.of_pairs([("L", left), ("R", right)]), deal.lots()[3], [960, 960])
}

fn RevaluedLot.revised_shares(self) -> List<Money> { @stones.map(stone => stone.revised_share) }

test "a share follows the weight within a band, and drops below a price jump" {
  expect single_after(Finding { weight: 2.1 }).revised_share == 3360
  expect single_after(Finding { weight: 1.979 }).revised_share == 1583.20
}

test "a weight within the tolerance doesn't cross a price jump" {
  expect single_after(Finding { weight: 1.98 }).revised_share == 3200
}

test "a stone is priced by the treatment that was found" {
  expect single_after(Finding { treatment: "heated" }).revised_share == 960
  expect single_after(Finding { treatment: "synthetic" }).revised_share == 0
  expect single_after(Finding { treatment: "dyed" }) fails :unknown_treatment("A", "dyed")
}

test "half a cent is rounded to the even cent" {
  expect single_after(Finding { weight: 3 }, share: 0.01).revised_share == 0.02
  expect single_after(Finding { weight: 3 }, share: 0.03).revised_share == 0.04
}

test "a share that grows beyond what Money holds is refused" {
  expect single_after(Finding { weight: 3 }, share: 90_000_000_000_000_000) fails :too_large("A")
}

test "weights within the tolerance don't break a set" {
  pair = pair_after(Finding { weight: 0.98 }, Finding { weight: 1.02 })
  expect pair.standing == :matched and pair.revised_shares() == [960, 960]
}

test "a set is matched on the weights that count, even if the laboratory's are close enough" {
  pair = pair_after(Finding { weight: 1.02 }, Finding { weight: 1.04 })
  expect pair.standing == :broken(:too_far_apart)
}

test "a set that still matches has its premium on the new values" {
  pair = pair_after(Finding { weight: 1.03 })
  expect pair.standing == :matched and pair.revised_shares() == [988.80, 960]
}

test "one member's breach takes the premium from all" {
  pair = pair_after(Finding { weight: 1.031 })
  expect pair.standing == :broken(:too_far_apart) and pair.revised_shares() == [824.80, 800]
}

test "the laboratory's verdict alone breaks a set" {
  pair = pair_after(Finding {}, Finding { matches_set: false })
  expect pair.standing == :broken(:lab_verdict) and pair.revised_shares() == [800, 800]
}

test "a stone that's sold as worthless is refused for that reason" {
  deal = sample_deal()
  var lot = copy deal.lots()[0]
  lot.stones[0].treatment = "synthetic"
  expect revalue(deal, Map(), lot, [100]) fails :worthless_as_described("A")
}
