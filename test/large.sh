#!/bin/sh
# Runs the built command on 100,000 singles and one set of 100,000, where any work that's quadratic
# would show. The runs are listed at the end: a return, a closed pipe, an offer for every stone
# without and with a fee, and awkward names with fees beyond the price.
set -eu

# Every stone is sold as 1 ct, at 100 a carat. The set's premium is 25%.
write_deal() {
  awk 'function stones(prefix,  i) {
    for (i = 1; i <= 100000; i++)
      printf "%s{\"id\": \"%s%d\", \"weight\": 1, \"treatment\": \"none\"}\n", (i > 1 ? "," : ""), prefix, i
  }
  BEGIN {
    print "{\"price\": 22500000, \"weight_tolerance\": 0.01, \"max_loss_percent\": 5,"
    print "\"grid\": {\"none\": [{\"from\": 0, \"per_carat\": 100}]}, \"singles\": ["
    stones("S")
    print "], \"sets\": [{\"name\": \"suite\", \"premium_percent\": 25,"
    print "\"terms\": {\"max_spread\": 0}, \"stones\": ["
    stones("M")
    print "]}]}"
  }'
}

# Every single is found too light, and the set's last member doesn't match.
write_mixed_findings() {
  awk 'BEGIN {
    print "{\"M100000\": {\"matches_set\": false}"
    for (i = 1; i <= 100000; i++) printf ",\"S%d\": {\"weight\": 0.9}\n", i
    print "}"
  }'
}

# Writes an object with this entry for every stone. A %s in the entry stands for the stone's id.
for_each_stone() {
  awk -v entry="$1" 'BEGIN {
    for (i = 1; i <= 200000; i++) {
      id = i <= 100000 ? "S" i : "M" (i - 100000)
      printf "%s\"%s\": " entry "\n", (i == 1 ? "{" : ","), id, id
    }
    print "}"
  }'
}

deal_with_fee() {
  sed "1s/{/{\"lab_fee\": $1, /" deal
}

# Compares the last lines of the file `out` with the arguments.
expect_ending() {
  tail -n $# out > ending
  printf '%s\n' "$@" | diff - ending
}

# Each single loses 10 of its 100, and each member the premium of 25 on its 100.
return_the_set() {
  "$PROGRAM" deal mixed_findings --return suite > out
  expect_ending \
    'Refund if every stone is kept: 3,500,000.00' \
    'Refund on returning suite: 13,500,000.00'
  test "$(grep -c 'lost more of its value' out)" = 200000
}

# A reader that stops early ends the command quietly, but not as a success.
close_the_pipe() {
  { "$PROGRAM" deal mixed_findings 2> err || echo $? > code; } | head -n 1 > /dev/null
  test "$(cat code err)" = 141
}

# Every stone is found too light, and has an offer of one that's as it was described.
replace_every_stone() {
  "$PROGRAM" deal light_findings --replacements offers > out
  expect_ending \
    'Refund without the replacements: 2,250,000.00' \
    'Refund if every stone is kept: 0.00'
  test "$(grep -c 'replaced by new' out)" = 200000
  test "$(grep -c 'accepted$' out)" = 200000
}

# Every stone failed, so each costs the seller a fee though it's replaced.
charge_for_replaced_stones() {
  deal_with_fee 8.50 > charged_deal
  "$PROGRAM" charged_deal light_findings --replacements offers > out
  expect_ending \
    'Laboratory fees (200000 failed): 1,700,000.00' \
    'Refund without the replacements: 3,950,000.00' \
    'Refund if every stone is kept: 1,700,000.00'
}

# Every single's id has a Hebrew letter and a combining accent, and the fees go beyond the price.
use_awkward_names() {
  rename='s/"S\([0-9]\)/"\\u05d0e\\u0301\1/'
  deal_with_fee 100 | sed "$rename" > renamed_deal
  sed "$rename" light_findings > renamed_findings
  "$PROGRAM" renamed_deal renamed_findings --return suite > out
  expect_ending \
    'Laboratory fees (200000 failed): 20,000,000.00' \
    'Refund if every stone is kept: 22,250,000.00' \
    'Refund on returning suite: 22,500,000.00 (stops at the price, leaving out 11,000,000.00 of the fees)'
  test "$(grep -cF 'e\u{301}' out)" = 200000
}

write_deal > deal
write_mixed_findings > mixed_findings
for_each_stone '{"weight": 0.9}' > light_findings
for_each_stone '{"id": "new %s", "weight": 1, "treatment": "none"}' > offers

return_the_set
close_the_pipe
replace_every_stone
charge_for_replaced_stones
use_awkward_names
