#!/bin/sh
# Adds the library to another project, as its users would, and settles a deal there.
set -eu

library=$(cd "$(dirname "$0")/.." && pwd)

stet new user tool empty
cd user
stet add "$library" dealer/regrade

cp "$library/sample/deal.json" "$library/sample/findings.json" src/
cat > src/main.stet <<'END'
import dealer/regrade { Deal, Findings, Problem, settle }
import json

const deal_json: [u8] = embed "deal.json"
const findings_json: [u8] = embed "findings.json"

fn main() {
  settled = settle(json.decode_strict<Deal>(deal_json), json.decode_strict<Findings>(findings_json))
  Console.print("refund {settled.refund}")
  for lot in settled.returnable {
    Console.print("{lot.name} {settled.refund_after_returning(Set.of([lot.name]))}")
  }

  _ = settled.refund_after_returning(Set.of(["O1"])) catch Problem(problem) {
    Console.print(problem.text())
  }
}
END

stet run src/main.stet > printed
diff - printed <<END
refund 4002.24
S1 7146.37
ovals 7004.13
"O1" can only go back with its whole set, "ovals"
END
