# Reviews

## 2027-01-08, after the laboratory's fee (4f87ef1)

**No bug found.**

### What was tried
- 40,000 random parcels through the built command, against a separate model in exact fractions. They
  had price jumps, ties, weights at the edge of the tolerance, fees, offers and returns. About 38,000
  were settled, and every word and figure of those statements agreed. The rest were refused, for a
  stone that's worthless as described or for figures that are too large.
- Odd numbers as the fee and as the price; repeated, misspelled and null fields; files that are cut
  short, doubled or swapped; odd names and `--return` arguments; a full disk.
- 200,000 stones as singles, pairs and one set, with offers, 50,000 bands, 200,000 treatments or
  50,000 returns. Each took about 2 s or less, and a million stones took 6 s.
- The library from another project, changing only the fee or the price.

### For the owner to decide
README.md or NOTES.md gives the rule behind each of these, but each could hurt a user. Except in the
last two, the price is 3,000, the fee 85, the tolerance 0.02 ct and the greatest loss 20%. Unheated
is 2,000 a carat and heated 1,000. A pair is two unheated 1.00 ct stones, with a 30% premium and a
spread of 0.03.

1. **The buyer can lose the fees.** The only stone, sold as unheated, is found heated and sent back.
   The statement says `Laboratory fees (1 failed): 85.00` and refunds 3,000.00, with no word that the
   fee was left out. The ticket counts the fees toward every refund, which would make 3,085.00. This
   is the open question in NOTES.md.
2. **The tolerance can break a set that matches, and pass one that doesn't.** A pair found at 1.02
   and 1.04 is 0.02 apart, but "the members' weights are too far apart": it's returnable, and the
   refund is 646.15. One found at 0.98 and 1.02 is 0.04 apart, and keeps its premium.
3. **A member that breaks its set by being heavier costs the seller no fee.** With one of a pair found
   at 1.10, the set is returnable and the refund is 576.92, but 0 failed. The buyer may well read the
   ticket's "doesn't match its set" as covering that stone.
4. **A treatment that the grid lacks stops the whole settlement.** With the sample deal, S1 found
   `glass filled` exits 1. The buyer has no figure and no list of returns until a rate is agreed.
5. **A seller can take back a better stone, and the buyer can't decline.** With the sample deal, R2
   found unheated breaks `rounds`. An offer of a 0.82 ct heated stone for it is accepted.

The other named gaps behave as described. One small thing: the blank Braille pattern (U+2800) isn't
treated as an invisible character, so `S1` and `S1` followed by it look alike in the statement.
