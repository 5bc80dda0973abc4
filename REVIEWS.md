# Reviews

## 2027-01-08, after the laboratory's fee (4f87ef1)

**No bug found.**

### What was tried
- 40,000 random parcels through the built command, against a separate model in exact fractions. They
  had price jumps, ties, weights at the edge of the tolerance, fees, offers and returns. About 38,000
  were settled, and every word and figure of those statements agreed. The rest were refused, for a
  stone that's worthless as described or for figures that are too large.
- Odd numbers as the fee and as the price; repeated, misspelled and null fields; files that are cut
  short, doubled or swapped; odd names and `--return` arguments; a full disk.
- 200,000 stones as singles, pairs and one set, with offers, 50,000 bands, 200,000 treatments or
  50,000 returns. Each took about 2 s or less, and a million stones took 6 s.
- The library from another project, changing only the fee or the price.

### For the owner to decide
README.md or NOTES.md gives the rule behind each of these, but each could hurt a user. Except in the
last two, the price is 3,000, the fee 85, the tolerance 0.02 ct and the greatest loss 20%. Unheated
is 2,000 a carat and heated 1,000. A pair is two unheated 1.00 ct stones, with a 30% premium and a
spread of 0.03.

1. **The buyer can lose the fees.** The only stone, sold as unheated, is found heated and sent back.
   The statement says `Laboratory fees (1 failed): 85.00` and refunds 3,000.00, with no word that the
   fee was left out. The ticket counts the fees toward every refund, which would make 3,085.00. This
   is the open question in NOTES.md.
2. **The tolerance can break a set that matches, and pass one that doesn't.** A pair found at 1.02
   and 1.04 is 0.02 apart, but "the members' weights are too far apart": it's returnable, and the
   refund is 646.15. One found at 0.98 and 1.02 is 0.04 apart, and keeps its premium.
3. **A member that breaks its set by being heavier costs the seller no fee.** With one of a pair found
   at 1.10, the set is returnable and the refund is 576.92, but 0 failed. The buyer may well read the
   ticket's "doesn't match its set" as covering that stone.
4. **A treatment that the grid lacks stops the whole settlement.** With the sample deal, S1 found
   `glass filled` exits 1. The buyer has no figure and no list of returns until a rate is agreed.
5. **A seller can take back a better stone, and the buyer can't decline.** With the sample deal, R2
   found unheated breaks `rounds`. An offer of a 0.82 ct heated stone for it is accepted.

The other named gaps behave as described. One small thing: the blank Braille pattern (U+2800) isn't
treated as an invisible character, so `S1` and `S1` followed by it look alike in the statement.

## 2027-01-08, a second look at the same code (1e10bda)

**One bug found,** in how the statement reads. No figure was worked out wrongly.

### Bug: a Hebrew or Arabic name moves the figures beside it
The bytes are in the right order. It shows wherever text is laid out by Unicode's bidirectional rules,
and not in a terminal that ignores them. FriBidi and a picture drawn by Pango both showed it, with the
page set left to right. Below, `<name>` stands for the Hebrew letters, so that this file shows what a
reader sees.

**A name passes for the refund.** In the sample deal, rename `ovals` to `"\u05d6\u05d5\u05d2 900.00"`.
Use the sample findings, and `--return` that set. The refund is 7,004.13, and that should be the figure
after the colon: rule 10 in NOTES.md says that no name can pass for a refund. The last line reads:

    Refund on returning 7,004.13 :900.00 <name>

**Ordinary names scramble the table.** In the sample deal and findings, write both treatments in Hebrew:
`"\u05d8\u05d1\u05e2\u05d9"` for `unheated`, and `"\u05de\u05d7\u05d5\u05de\u05dd"` for `heated`.
S1 should show 1.960 ct under Counted, and its revised share of 3,144.13 under Revised. Instead, in
each row whose weight or treatment changed, the revised share comes before the original one, and a
treatment stands under Revised:

    Stone  Set     Described       Counted             Share    Revised
      S1           2.030 ct 1.960 <name> ct 3,144.13   5,644.46  <name>

An Arabic treatment, or a replacement's Hebrew id, moves the shares in the same way. A set's Hebrew
name changes places with its members' described weights.

### What was tried
- Pipes, a slow writer, links, a loop of links, a folder, closed streams and a file name that isn't
  UTF-8. Files with a byte-order mark, CRLF or UTF-16. Keys repeated through `\u` escapes, half a
  surrogate pair, control characters in error messages, and a million nested brackets.
- Names in Hebrew, Arabic, Thai, Sinhala, Burmese, Devanagari and Chinese, and one with a leading dash.
- 3,000 random parcels with offers, each compared with variations of itself. Nothing changed when the
  files' keys were shuffled or the grid was quoted in thousands. Dropping the declined offers changed
  no share or refund, and a lot's shares didn't depend on the other lots' offers. Sending back one more
  lot never lowered the refund.
- 200,000 stones with tied, rising, falling and alternating weights, with each value near the limit,
  and with ids that share 500 bytes. Names of three million spaces, accents or flags. None took 4 s.
- The library from another project: the sample deal and findings through JSON and back, and one call
  of `refund_after_returning` for each returnable lot.

### For the owner to decide
1. **Rounding adds up over many equal stones.** Each revised share is rounded by itself, as NOTES.md
   says. Take 20,000 equal singles bought for 15,000, all found heated and so worth half. Each share of
   0.75 becomes 0.38, and the refund is 7,400.00 where half the price is 7,500.00. At a price of 14,600
   it's 7,400.00 too, which is 100.00 against the seller. The error is at most half a cent a stone.
2. **Pricing each return separately is slow in a huge parcel.** A library caller that asks
   `refund_after_returning` about each returnable lot in turn, as test/library.sh does, takes 1 s for
   5,000 lots and 17 s for 20,000. The command asks only once.
3. **Two spellings of one accented name are two stones.** `"Caf\u00e9"` and `"Cafe\u0301"` may both be
   in a parcel, and look the same in the statement. NOTES.md says that names are compared exactly, but
   its example of a likeness is two different letters.
