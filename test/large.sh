#!/bin/sh
# Settles 100,000 singles and one set of 100,000, where any work that's quadratic would show.
set -eu

awk 'function stones(prefix,  i) {
  for (i = 1; i <= 100000; i++)
    printf "%s{\"id\": \"%s%d\", \"weight\": 1, \"treatment\": \"none\"}\n", (i > 1 ? "," : ""), prefix, i
}
BEGIN {
  print "{\"price\": 22500000, \"weight_tolerance\": 0.01, \"max_loss_percent\": 5,"
  print "\"grid\": {\"none\": [{\"from\": 0, \"per_carat\": 100}]}, \"singles\": ["
  stones("S")
  print "], \"sets\": [{\"name\": \"suite\", \"premium_percent\": 25,"
  print "\"terms\": {\"max_spread\": 0}, \"stones\": ["
  stones("M")
  print "]}]}"
}' > deal

awk 'BEGIN {
  print "{\"M100000\": {\"matches_set\": false}"
  for (i = 1; i <= 100000; i++) printf ",\"S%d\": {\"weight\": 0.9}\n", i
  print "}"
}' > findings

# Each single loses 10 of its 100, and each member the premium of 25 on its 100.
"$PROGRAM" deal findings --return suite > out
tail -n 2 out > refunds
diff - refunds <<END
Refund if every stone is kept: 3,500,000.00
Refund on returning suite: 13,500,000.00
END
test "$(grep -c 'lost more of its value' out)" = 200000

# A reader that stops early ends the command quietly, but not as a success.
{ "$PROGRAM" deal findings 2> err || echo $? > code; } | head -n 1 > /dev/null
test "$(cat code err)" = 141

# Every stone is found too light, and has an offer of one that's as it was described.
for_each_stone() {
  awk -v entry="$1" 'BEGIN {
    for (i = 1; i <= 200000; i++) {
      id = i <= 100000 ? "S" i : "M" (i - 100000)
      printf "%s\"%s\": " entry "\n", (i == 1 ? "{" : ","), id, id
    }
    print "}"
  }'
}

for_each_stone '{"weight": 0.9}' > findings
for_each_stone '{"id": "new %s", "weight": 1, "treatment": "none"}' > offers

"$PROGRAM" deal findings --replacements offers > out
tail -n 2 out > refunds
diff - refunds <<END
Refund without the replacements: 2,250,000.00
Refund if every stone is kept: 0.00
END
test "$(grep -c 'replaced by new' out)" = 200000
test "$(grep -c 'accepted$' out)" = 200000

# Every stone failed, so each costs the seller a fee though it's replaced.
sed '1s/{/{"lab_fee": 8.50, /' deal > deal_with_fee
"$PROGRAM" deal_with_fee findings --replacements offers > out
tail -n 3 out > refunds
diff - refunds <<END
Laboratory fees (200000 failed): 1,700,000.00
Refund without the replacements: 3,950,000.00
Refund if every stone is kept: 1,700,000.00
END

# Every single's id has a Hebrew letter and a combining accent, and the fees go beyond the price.
rename='s/"S\([0-9]\)/"\\u05d0e\\u0301\1/'
sed "$rename; 1s/{/{\"lab_fee\": 100, /" deal > renamed_deal
sed "$rename" findings > renamed_findings
"$PROGRAM" renamed_deal renamed_findings --return suite > out
tail -n 3 out > refunds
diff - refunds <<END
Laboratory fees (200000 failed): 20,000,000.00
Refund if every stone is kept: 22,250,000.00
Refund on returning suite: 22,500,000.00 (stops at the price, leaving out 11,000,000.00 of the fees)
END
test "$(grep -cF 'e\u{301}' out)" = 200000
