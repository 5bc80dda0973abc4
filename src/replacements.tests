import regrade { Settlement, settle }
import ./samples { heated, offer, sample_deal, settled }

fn Settlement.verdicts(self) -> List<Verdict> { @replacements.map(each => each.verdict) }

test "a replacement takes the old stone's place, and brings the premium back" {
  settlement = settled([("R", heated())], [("R", offer("N", 0.98))])
  expect settlement.replacements
    == [Replacement { old_id: "R", offer: offer("N", 0.98), verdict: :accepted }]
  expect settlement.lots[3].stones.map(stone => stone.replaced_by) == [none, "N"]
  expect settlement.lots[3].standing == :matched and settlement.returnable.is_empty()
  expect settlement.refund_without_replacements == 160 + 480 and settlement.refund == 0
}

test "a lesser replacement is revalued as usual" {
  expect settled([("C", Finding { weight: 3 })], [("C", offer("N", 4.05, "heated"))]).refund == 216
}

test "a better replacement doesn't offset another stone's loss" {
  settlement = settled([("A", heated()), ("C", Finding { weight: 3 })], [("A", offer("N", 9))])
  expect settlement.lots[0].stones[0].revised_share == 3200 and settlement.refund == 720
}

test "a better member that isn't replaced keeps its gain" {
  findings: List<(Text, Finding)> = [("L", Finding { weight: 1.03 }), ("R", heated())]
  pair = settled(findings, [("R", offer("N", 1.03))]).lots[3]
  expect pair.stones.map(stone => stone.revised_share) == [988.80, 960]
}

test "nothing of the old stone's report is left" {
  rejected = Finding { weight: 0.5, treatment: "heated", matches_set: false }
  expect settled([("R", rejected)], [("R", offer("N", 1))]).refund == 0
}

test "offers are declined for the first reason that applies" {
  fake = offer("N", 1, "synthetic")
  expect settled([], [("L", fake)]).verdicts() == [:declined(:nothing_to_put_right)]
  expect settled([("R", heated())], [("L", fake)]).verdicts() == [:declined(:takes_a_sound_stone)]
  expect settled([("R", heated())], [("R", fake)]).verdicts() == [:declined(:set_would_not_match)]
  expect settled([("A", heated())], [("A", fake)]).verdicts() == [:declined(:would_be_returnable)]
}

test "a loss that gives no right of return is nothing to put right" {
  expect settled([("B", Finding { weight: 1.35 })], [("B", offer("N", 1.5, "heated"))]).verdicts()
    == [:declined(:nothing_to_put_right)]
}

test "a broken set has something to put right even if its premium is 0%" {
  var deal = copy sample_deal()
  deal.sets[0].premium_percent = 0
  expect settled([("R", Finding { matches_set: false })], [("R", offer("N", 1))], deal).verdicts()
    == [:accepted]
}

test "one lot's offers stand or fall together, and a stone within the tolerance is sound" {
  both: List<(Text, Offer)> = [("L", offer("M", 1)), ("R", offer("N", 1))]
  expect settled([("L", Finding { weight: 1.02 }), ("R", heated())], both).verdicts()
    == [:declined(:takes_a_sound_stone), :declined(:takes_a_sound_stone)]
  expect settled([("L", Finding { weight: 1.021 }), ("R", heated())], both).verdicts()
    == [:accepted, :accepted]
}

test "a declined offer changes nothing" {
  without = settle(sample_deal(), Map.of_pairs([("A", heated())]))
  declined = settled([("A", heated())], [("A", offer("N", 1.9))])
  expect (declined.lots, declined.returnable, declined.refund)
    == (without.lots, without.returnable, without.refund)
}

test "returns go by the parcel after the exchanges" {
  settlement = settled([("A", heated()), ("R", heated())], [("R", offer("N", 1))])
  expect settlement.refund_after_returning(Set.of(["A"])) == 3200
  expect settlement.refund_after_returning(Set.of(["pair"])) fails :not_returnable("pair")
  expect settlement.refund_after_returning(Set.of(["N"])) fails :not_returnable("N")
}

test "the limits on size apply before a replacement's share is stopped at the original" {
  deal = sample_deal(price: 90_000_000_000_000_000)
  expect settled([("A", heated())], [("A", offer("N", 2))], deal).refund == 0
  expect settled([("A", heated())], [("A", offer("N", 3))], deal) fails :refused_as_a_finding(
    :total_too_large
  )
}
