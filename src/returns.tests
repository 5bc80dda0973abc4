import ./samples { heated, sample_deal, settled, stone }
import ./stones { Finding }

fn returnable(findings: [(Text, Finding)], deal: Deal = sample_deal()) -> Text {
  lots = settled(findings, deal: deal).returnable
  lots.flat_map(lot => lot.stones.map(each => "{each.id} {each.ground.name}")).join(", ")
}

test "a stone that's as described, or better, stays" {
  expect returnable([("A", Finding { weight: 1.98 }), ("B", Finding { treatment: "unheated" })])
    == ""
}

test "a loss has to be more than the agreed percentage" {
  expect returnable([("B", Finding { weight: 1.35 })]) == ""
  expect returnable([("B", Finding { weight: 1.349 })]) == "B lost_value"
}

test "a worse treatment is a ground even if the stone is worth more" {
  deal = Deal { ..sample_deal(), singles: [stone("A", 0.95)] }
  expect returnable([("A", Finding { weight: 1, treatment: "heated" })], deal)
    == "A worse_treatment"
}

test "one member's ground sends back its whole set, and nothing else" {
  deal = Deal { ..sample_deal(), max_loss_percent: 20 }
  expect returnable([("R", heated())], deal) == "L with_its_set, R worse_treatment"
}

test "a lost premium counts as lost value" {
  unmatched: List<(Text, Finding)> = [("R", Finding { matches_set: false })]
  expect returnable(unmatched, Deal { ..sample_deal(), max_loss_percent: 16.66 })
    == "L lost_value, R lost_value"
  expect returnable(unmatched, Deal { ..sample_deal(), max_loss_percent: 16.67 }) == ""
}

test "a member that's better than described can make its set returnable" {
  var deal = copy sample_deal()
  for edit member in deal.sets[0].stones { member.treatment = "heated" }
  expect returnable([("L", Finding { treatment: "unheated" })], deal)
    == "L with_its_set, R lost_value"
}

test "a ground doesn't depend on how a share was rounded" {
  expect returnable([("B", Finding { weight: 1 })], sample_deal(price: 0.01)) == "B lost_value"
}
