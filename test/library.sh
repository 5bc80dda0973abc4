#!/bin/sh
# Adds the library to another project, as its users would, and uses it there: to price and refuse
# returns, to exchange stones, to charge fees and to compare settlements.
set -eu

library=$(cd "$(dirname "$0")/.." && pwd)

stet new user tool empty
cd user
stet add "$library" dealer/regrade

cp "$library/sample/deal.json" "$library/sample/findings.json" "$library/sample/offers.json" src/
cat > src/main.stet <<'END'
import dealer/regrade {
  Deal, Findings, OfferProblem, Offers, Price, Problem, Settlement, settle, settle_with_offers,
}
import json

const deal_json: [u8] = embed "deal.json"
const findings_json: [u8] = embed "findings.json"
const offers_json: [u8] = embed "offers.json"

fn sample_deal() -> Deal { json.decode_strict<Deal>(deal_json) }
fn sample_findings() -> Findings { json.decode_strict<Findings>(findings_json) }

fn settled_with_fee(lab_fee: Price) -> Settlement {
  settle(Deal { ..sample_deal(), lab_fee }, sample_findings())
}

// A caller may list every case, so a new one would stop its program from compiling.
fn stage(problem: Problem) -> Str {
  match problem {
    :no_stones | :repeated_name(_) | :unmatched_as_described(_, _) => "deal"
    :worthless_as_described(_) | :too_large(_) | :total_too_large => "value"
    :unknown_treatment(_, _) | :unknown_stone(_) | :not_in_a_set(_) => "finding"
    :not_returnable(_) | :part_of_a_set(_, _) => "return"
  }
}

fn price_returns() {
  settled = settle(sample_deal(), sample_findings())
  Console.print("refund {settled.refund}")
  for lot in settled.returnable {
    Console.print("{lot.name} {settled.refund_after_returning(Set.of([lot.name]))}")
  }

  _ = settled.refund_after_returning(Set.of(["O1"])) catch Problem(problem) {
    Console.print(problem.text())
    Console.print(stage(problem))
  }
}

fn exchange(offers: [u8]) {
  settled = settle_with_offers(sample_deal(), sample_findings(), json.decode_strict<Offers>(offers))
  Console.print("refund {settled.refund_without_replacements}, then {settled.refund}")
  for each in settled.replacements { Console.print("{each.old_id} {each.offer.id} {each.verdict}") }
}

fn charge_fees() {
  settled = settled_with_fee(85)
  Console.print("{settled.fees.failed_stones} failed, {settled.fees.total} of {settled.refund}")

  costly = settled_with_fee(6000)
  on_return = costly.fees_left_out_after_returning(Set.of(["S1"]))
  Console.print("left out {costly.fees_left_out}, or {on_return}")

  // The public methods of the types that the library exports are part of it too.
  Console.print("{settled.fees.added_to(900, 1000)} without {settled.fees.left_out_of(900, 1000)}")
}

// A Settlement has a private field, which could stop callers from doing either of these.
fn compare_settlements() {
  (cheap, costly) = (settled_with_fee(85), settled_with_fee(6000))
  Console.print("the same settlement: {costly == cheap}")
  Console.print("{Set.of([costly, cheap, costly]).size} settlements")
}

fn main() {
  price_returns()
  exchange(offers_json)
  exchange(offers_json.replace("N1", "S3")) catch OfferProblem(problem) {
    Console.print(problem.text())
  }

  charge_fees()
  compare_settlements()
}
END

stet run src/main.stet > printed
diff - printed <<END
refund 4002.24
S1 7146.37
ovals 7004.13
"O1" can only go back with its whole set, "ovals"
return
refund 4002.24, then 2484.45
S1 N2 declined(would_be_returnable)
O2 N1 accepted
the stone offered for "O2" is called "S3", as another stone or a set is
2 failed, 170.00 of 4172.24
left out 1002.24, or 4146.37
1000.00 without 70.00
the same settlement: false
2 settlements
END
