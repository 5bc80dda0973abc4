import ./src/samples { flat_rate_deal, heated, offer, sample_deal, settled, stone }
import ./src/stones { Finding }

test "nothing is refunded for stones that are untested or within the tolerance" {
  expect settled([]).refund == 0
  expect settled([("A", Finding { weight: 1.98 }), ("L", Finding { weight: 0.98 })]).refund == 0
}

test "the refund adds up the losses of singles and sets" {
  settlement = settled([("A", heated()), ("L", Finding { matches_set: false })])
  expect settlement.refund == 2240 + 160 + 160
}

test "a gain offsets a loss" {
  expect settled([("A", heated()), ("B", Finding { treatment: "unheated" })]).refund == 2240 - 480
}

test "a parcel that's better than described costs no more" {
  settlement = settled([("B", Finding { treatment: "unheated" })])
  expect settlement.revised_total == 8480 and settlement.refund == 0
}

test "a parcel of fakes is refunded in full" {
  ids: List<Text> = ["A", "B", "C", "L", "R"]
  findings = ids.map(id => (id, Finding { treatment: "synthetic" }))
  expect settled(findings, deal: sample_deal(price: 1234.57)).refund == 1234.57
}

test "a finding that fits no stone is refused" {
  expect settled([("a", Finding {})]) fails :unknown_stone("a")
  expect settled([("pair", Finding { matches_set: false })]) fails :unknown_stone("pair")
  expect settled([("A", Finding { matches_set: false })]) fails :not_in_a_set("A")
}

test "the largest price is settled if no stone gains" {
  agreed = sample_deal(price: 92_233_720_368_547_758.07)
  settlement = settled([("A", Finding { treatment: "synthetic" })], deal: agreed)
  expect settlement.refund == 36_893_488_147_419_103.23
  expect settlement.refund_after_returning(Set.of(["A"])) == settlement.refund
}

test "a revised total beyond what Money holds is refused" {
  agreed = sample_deal(price: 90_000_000_000_000_000)
  expect settled([("A", Finding { weight: 3 })], deal: agreed) fails :total_too_large
}

// A loses 2,240 and the pair 320, so both are returnable. B gains 480.
fn refund_after(returned: [Text]) -> Money {
  settlement = settled([
    ("A", heated()),
    ("B", Finding { treatment: "unheated" }),
    ("L", Finding { matches_set: false }),
  ])
  settlement.refund_after_returning(Set.of(returned))
}

test "a returned lot brings back its original share, in place of its loss" {
  expect refund_after([]) == 2240 + 320 - 480
  expect refund_after(["pair"]) == 1920 + 2240 - 480
  expect refund_after(["pair", "pair"]) == refund_after(["pair"])
}

test "gains on the stones that are kept aren't taken out of a returned share" {
  expect refund_after(["A"]) == 3200
  expect refund_after(["A", "pair"]) == 3200 + 1920
}

test "only a returnable single or a whole returnable set can go back" {
  expect refund_after(["A", "B"]) fails :not_returnable("B")
  expect refund_after(["Z"]) fails :not_returnable("Z")
  expect refund_after(["L"]) fails :part_of_a_set("L", "pair")
}

test "returns are listed in the deal's order and found by name, however the names sort" {
  agreed = flat_rate_deal([stone("z", 1), stone("B", 2), stone("a9", 3), stone("a10", 4)])
  settlement = settled([("z", heated()), ("a9", heated()), ("a10", heated())], deal: agreed)
  expect settlement.returnable.map(lot => lot.name) == ["z", "a9", "a10"]
  expect settlement.refund == 1200
  expect settlement.refund_after_returning(Set.of(["z"])) == 1350
  expect settlement.refund_after_returning(Set.of(["a9"])) == 1650
  expect settlement.refund_after_returning(Set.of(["a10"])) == 1800
  expect settlement.refund_after_returning(Set.of(["B"])) fails :not_returnable("B")
}

// This runs out of time if pricing one return goes through the whole parcel.
test "each of 40,000 returns is priced in turn" {
  agreed = flat_rate_deal(List.filled_by(40_000, i => stone("S{i}", 1)), price: 4_000_000)
  findings: Findings = Map.of(agreed.singles, sold => (sold.id, heated()))

  settlement = settle(agreed, findings)
  expect settlement.refund == 2_000_000 and settlement.returnable.size == 40_000
  for lot in settlement.returnable {
    expect settlement.refund_after_returning(Set.of([lot.name])) == 2_000_050
  }
}

// This runs out of time if any amount for a return goes through the sets or the offers.
test "each return is priced in turn beside a huge set and many offers" {
  var agreed = sample_deal(price: 4_000_000)
  pair = copy agreed.sets[0]
  agreed.singles = List.filled_by(20_000, i => stone("S{i}", 1))
  agreed.sets = List.filled_by(20_000, i => MatchedSet {
    ..pair,
    name: "pair {i}",
    stones: [stone("L{i}", 1), stone("R{i}", 1)],
  })

  agreed.sets.push(MatchedSet { ..pair, stones: List.filled_by(40_000, i => stone("M{i}", 1)) })
  failing = agreed.singles + agreed.sets.map(set => set.stones[0])
  findings: Findings = Map.of(failing, sold => (sold.id, heated()))
  offers: Offers = Map.of(agreed.singles, sold => (sold.id, offer("new {sold.id}", 1)))

  settlement = settle_with_offers(agreed, findings, offers)
  expect settlement.returnable.size == 20_001
  for lot in settlement.returnable {
    expect settlement.refund_after_returning(Set.of([lot.name])) > settlement.refund
    expect settlement.fees_left_out_after_returning(Set.of([lot.name])) == 0
  }
}
