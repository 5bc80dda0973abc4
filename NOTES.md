# Notes

## Rules that must always hold
1. The stones' original shares add up exactly to the parcel price.
2. A difference within the agreed tolerance changes nothing.
3. A matched set keeps its premium only while every member meets the matching terms.
4. A returnable set goes back whole.
5. The buyer never gets back more than was paid, even with the fees, and is never asked for more. The
   statement says whenever that leaves out any of the fees.
6. A stone that is as described keeps its share, unless its own set breaks.
7. The original shares are in proportion to the grid's values as described, apart from rounding.
8. A name stands for one stone or one set, since returns are chosen by name.
9. A valid deal is settled, unless it's too large to work out exactly.
10. No name, in any script, moves a figure in the statement or passes for one, and no stone reads
    "as described" against its report.
11. A replacement never counts for more than was paid for the stone that it replaces, and no offer
    changes an original share.
12. An accepted exchange leaves a lot that isn't returnable and, if it's a set, is whole and keeps
    its premium. It never takes away an untested or as-described stone.
13. A declined offer changes no figure and no right of return, and no offer changes another lot's
    shares or right of return.
14. The laboratory's fee changes no share, no verdict on an offer and no right of return.
15. A stone that's untested or as described never costs the seller a fee.

## Other rules
- A stone is returnable if the laboratory finds a treatment that the grid prices below the described
  one, or if it loses more than the agreed percentage of its value. A lost premium counts toward
  that percentage, but a broken match is no ground by itself.
- A stone that's better than described offsets the other stones' losses, unless it's a replacement.
- The tolerance holds across a price jump or a matching term. With 0.02 ct agreed, a stone sold as
  2.00 ct and found at 1.98 ct is still priced and matched as 2.00 ct.
- A set is matched on the weights that count: as described within the tolerance, and as found beyond
  it. So with 0.02 ct agreed and a spread of 0.03, a pair sold as 1.00 and 1.00 and found at 1.02 and
  1.04 counts as 1.00 and 1.04, and breaks.
- Loss is measured on each stone, so a set may go back though it's worth more than described. If one
  of a heated pair is found unheated, the other's lost premium can make both returnable.
- Each set has its own matching terms: a greatest spread of weights, and optionally a least weight
  and a required treatment. Members share one treatment unless the terms waive that. The laboratory
  can also report that a member doesn't match, as it would for color or cut.
- A band starts at exactly its `from` weight, and its rate applies to the stone's whole weight.
- The price is split among singles and sets, and then within each set. Odd cents go to the shares
  that rounding cut most, and on a tie to the earliest, with singles before sets.
- A revised share is rounded to the nearest cent, and half a cent to the even one.
- Beyond the tolerance, the whole difference in weight counts. A treatment has no tolerance.
- A treatment is worse if the grid gives it a lower rate than the described one, at the weight that
  counts. A loss is measured on exact grid values, so rounding never decides a return.
- A set that breaks in several ways is given the first of these reasons: the laboratory's verdict,
  the required treatment, mixed treatments, the least weight, the spread. A stone with both grounds
  for return is given the worse treatment.
- In the statement's "Counted" column, a member that the laboratory rejects reads "doesn't match its
  set". A stone reads "as described" if it has a report, even an empty one, with nothing against it.
- Names and treatments are compared exactly, and no two stones or sets may share a name.
- The statement indents each row that starts with a name. It quotes a name that has a comma, a colon,
  a quote, a backslash, a stray space or an invisible character, and spells the last two out where
  needed, as in `"S1\u{200f}"`. `--return` takes the name itself. Letters that only look alike, such
  as a Latin and a Cyrillic O, are printed as they are. The blank Braille pattern counts as invisible.
- A name that isn't in Unicode's composed form (NFC) is quoted too, and the characters that composing
  would change are spelled out, but not the letter that bears the accents: `"Cafe\u{301}"`, `"\u{212b}"`.
- A name with right-to-left letters or digits is printed between invisible marks, outside any quotes:
  U+200E U+2068 before it, and U+2069 U+200E after. The line then runs from left to right, and the name
  in the direction of its own first letter. Persian digits alone move nothing, and get no marks.
- A name may have any length. A cell of over 200 bytes, not counting those marks, doesn't widen its
  column, and a set's name that long is written beside its first member only, with a ditto mark (")
  beside the others.
- A deal is refused if it has no stones, a stone that the grid values at 0 as described, or a set
  that breaks its own terms as described. A stone may be *found* worthless, by a rate of 0.
- A treatment that the grid doesn't list is refused, whether described or found.
- A finding is refused if it names no stone of the parcel, or says that a single doesn't match its
  set. So is an unknown or repeated field in any file.
- A single or a set that the grid values above about 9.2 billion is refused as too large to work out
  exactly, and so is a stone that's found to be worth that much. Only the grid's ratios matter, so a
  grid in dong or rupiah can be quoted in thousands. Revised shares above about 92 quadrillion are
  refused too.

### Replacements
- A replacement takes the old stone's place, description and original share. Its report stands
  in for the whole of the old stone's, tolerance included, and its set is matched afresh on the
  weights and treatments that count. Its revised share stops at the original share.
- All the offers for one single or set stand or fall together. They're declined for the first of
  these that applies: `nothing to put right`, `takes away a sound stone`, `the set would not match`,
  `would be returnable`. Declining isn't a failure, and one member of a set may be exchanged alone.
- A broken set has something to put right even if its premium is 0%. A stone that's better than
  described isn't sound, so it may be exchanged if its lot has something to put right.
- The shares, sets, returnable list, refund and `--return` go by the parcel after the accepted
  exchanges. A new stone's id is never a name to return.
- An offer is refused if it's keyed by anything but a stone of the parcel, or if a stone, a set or
  another offer has its new id. That holds even if it would be declined.
- The offers are also refused if their reports, all put in place of the old ones, would be refused
  as findings. So the limits on size apply before a replacement's share is stopped at the original.
  The findings have to be acceptable by themselves too, even for a stone that's replaced.
- A replaced stone's Counted column reads `replaced by` and the new id. If there's any offer, even a
  declined one, the statement lists each in the table's order, with the laboratory's own weight, and
  gives the refund without the replacements.

### Laboratory fees
- The seller bears `lab_fee` once for each stone whose own finding shows it lighter beyond the
  tolerance, worse treated, or not matching its set, even if it's then replaced or sent back.
- Only `"matches_set": false` counts as not matching. A member that breaks its set's terms by being
  heavier or better treated doesn't fail. A lighter stone fails even if it's worth more than described.
- The fees are added to each refund after gains have offset losses, as far as the price (rule 5).
- With a fee above 0, the statement gives the number of failed stones and their fees just above the
  first refund line, even if none failed.
- Fees that add up to more than about 92 quadrillion are refused as too large to work out exactly.
  An offered stone never counts, not even toward that limit.
