import ./amounts { Weight }
import ./draws { drawn_parcels }
import ./grid { Band }
import ./replacements { Offer }
import ./samples { heated, offer, sample_deal, settled }
import ./stones { Finding }

const most_money: Price = 92_233_720_368_547_758.07

fn deal_with_fee(lab_fee: Price = 50) -> Deal { Deal { ..sample_deal(), lab_fee } }

fn failures(id: Text, finding: Finding, deal: Deal = deal_with_fee()) -> Int {
  settled([(id, finding)], deal: deal).fees.failed_stones
}

fn weighing(weight: Weight) -> Finding { Finding { weight } }

test "a stone fails once if it's lighter, worse treated or rejected" {
  expect failures("A", weighing(1.979)) == 1
  expect failures("A", Finding { weight: 9, treatment: "heated" }) == 1
  expect failures("L", Finding { matches_set: false }) == 1
  expect failures("L", Finding { weight: 0.5, treatment: "heated", matches_set: false }) == 1
}

test "a stone that's untested, as described or better doesn't fail" {
  expect settled([], deal: deal_with_fee()).fees
    == LabFees { per_stone: 50, failed_stones: 0, total: 0 }
  expect failures("A", Finding {}) == 0
  expect failures("A", weighing(1.98)) == 0
  expect failures("A", weighing(3)) == 0
  expect failures("B", Finding { treatment: "unheated" }) == 0
}

test "a member that breaks its set by being heavier doesn't fail, and nor does its partner" {
  settlement = settled([("L", weighing(1.1)), ("R", Finding {})], deal: deal_with_fee())
  expect settlement.lots[3].standing == :broken(:too_far_apart)
  expect settlement.fees.failed_stones == 0
}

test "treatments are compared at the weight that counts" {
  var deal = deal_with_fee()
  deal.grid["oiled"] = [Band { from: 0, per_carat: 1 }, Band { from: 2, per_carat: 2000 }]
  expect failures("A", Finding { weight: 1.98, treatment: "oiled" }, deal) == 0
  expect failures("B", Finding { weight: 1.5, treatment: "oiled" }, deal) == 1
  expect failures("B", Finding { weight: 2, treatment: "oiled" }, deal) == 0
}

test "a lighter stone fails even if it's worth more, and its gain doesn't eat up the fee" {
  lighter = Finding { weight: 1.4, treatment: "unheated" }
  settlement = settled([("B", lighter)], deal: deal_with_fee())
  expect settlement.revised_total > settlement.price and settlement.refund == 50
}

test "a failed stone counts when it's replaced or sent back, and an offered one never does" {
  findings: List<(Text, Finding)> = [("A", heated()), ("C", weighing(3))]
  settlement = settled(findings, [("C", offer("N", 4.05, "heated"))], deal_with_fee())
  expect settlement.fees == LabFees { per_stone: 50, failed_stones: 2, total: 100 }
  expect settlement.refund_without_replacements == 2240 + 720 + 100
  expect settlement.refund == 2240 + 216 + 100
  expect settlement.refund_after_returning(Set.of(["A"])) == 3200 + 216 + 100
  expect settled([], [("A", offer("N", 1, "synthetic"))], deal_with_fee()).refund == 0
}

test "the fees never take a refund above the price" {
  expect settled([("A", heated())], deal: deal_with_fee(5759.99)).refund == 7999.99
  expect settled([("A", heated())], deal: deal_with_fee(5760.01)).refund == 8000

  findings: List<(Text, Finding)> = [
    ("A", heated()),
    ("B", weighing(1)),
    ("C", weighing(3)),
    ("L", heated()),
  ]
  settlement = settled(findings, deal: deal_with_fee())
  expect settlement.refund_after_returning(Set.of(["A", "B", "C", "pair"])) == 8000
}

test "the fees that are left out start one cent beyond the price" {
  expect settled([("A", heated())], deal: deal_with_fee(5760)).fees_left_out == 0
  expect settled([("A", heated())], deal: deal_with_fee(5760.01)).fees_left_out == 0.01
}

test "the fees that a return leaves out are refused if the return is" {
  settlement = settled([], deal: deal_with_fee())
  expect settlement.fees_left_out_after_returning(Set.of(["A"])) fails :not_returnable("A")
}

test "the largest fee is settled for one failed stone, and refused for two" {
  deal = Deal { ..sample_deal(price: most_money), lab_fee: most_money }
  settlement = settled([("A", heated())], deal: deal)
  expect settlement.fees.total == most_money and settlement.refund == most_money
  expect settlement.refund_after_returning(Set.of(["A"])) == most_money
  expect settlement.fees_left_out == most_money - settlement.revised_total
  expect settlement.fees_left_out_after_returning(Set.of(["A"]))
    == settlement.lots[0].stones[0].share
  expect settled([("A", heated()), ("B", weighing(1))], deal: deal) fails :too_large("lab_fee")
}

test "a revised total that's too large is reported before fees that are" {
  deal = Deal { ..sample_deal(price: most_money), lab_fee: most_money }
  findings: List<(Text, Finding)> = [("A", weighing(3)), ("B", weighing(1)), ("C", weighing(4))]
  expect settled(findings, deal: deal) fails :total_too_large
}

test "offered stones don't count toward the limit on the fees" {
  offers: List<(Text, Offer)> = [("A", offer("M", 1)), ("B", offer("N", 1))]
  expect settled([], offers, deal_with_fee(most_money)).refund == 0
}

test "the fee changes no share, no verdict and no right of return" (seed: u32) {
  for parcel in drawn_parcels(seed, 10, with_offers: true) {
    charged = parcel.settled()
    free = parcel.with_fee(0).settled()
    expect (charged.lots, charged.replacements, charged.returnable)
      == (free.lots, free.replacements, free.returnable)
  }
}
