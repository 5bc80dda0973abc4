# Notes

## Rules that must always hold
1. The stones' original shares add up exactly to the parcel price. They're in proportion to the grid's
   values as described, apart from rounding, and no offer changes them.
2. A difference within the agreed tolerance changes nothing.
3. A matched set keeps its premium only while every member meets the matching terms.
4. A returnable set goes back whole.
5. A name stands for one stone or one set, since returns are chosen by name.
6. The buyer never gets back more than was paid, even with the fees, and is never asked for more. The
   statement says whenever that leaves out any of the fees.
7. A stone that's untested or as described keeps its share, unless its own set breaks. It never costs
   the seller a fee, and is never taken away in an exchange.
8. An accepted exchange leaves a lot that isn't returnable and, if it's a set, is whole and keeps its
   premium. A replacement never counts for more than was paid for the stone that it replaces.
9. A declined offer changes no figure and no right of return, and no offer changes another lot's
   shares or right of return.
10. The laboratory's fee changes no share, no verdict on an offer and no right of return.
11. A valid deal is settled, unless it's too large to work out exactly.
12. No name, in any script, moves a figure in the statement or passes for one, and no stone reads
    "as described" against its report.

## Other rules
SPEC.md and README.md give the rest.

### Values and shares
- A band starts at exactly its `from` weight, and its rate applies to the stone's whole weight.
- The price is split among singles and sets, and then within each set. Odd cents go to the shares
  that rounding cut most, and on a tie to the earliest, with singles before sets.
- Half a cent of a revised share is rounded to the even cent.
- A stone may be *found* worthless, by a rate of 0.
- A lot that the grid values above about 9.2 billion is always refused, and so is a stone that's found
  to be worth that much. So are revised shares, or fees, that add up to more than about 92 quadrillion.
  Only the grid's ratios matter, so a grid in dong or rupiah can be quoted in thousands.

### Sets and returns
- A set that breaks in several ways is given the first of these reasons: the laboratory's verdict,
  the required treatment, mixed treatments, the least weight, the spread.
- A treatment has no tolerance, and the two treatments' rates are compared at the weight that counts.
  A stone with both grounds for return is given the worse treatment.
- Loss is measured on each stone's exact value on the grid, so rounding never decides a return.
- A broken match is no ground by itself, but a lost premium counts as lost value. So a set may go back
  though it's worth more than described, as when one of a heated pair is found unheated.
- The returnable list is in the deal's order, with singles before sets. A new stone's id is never a
  name to return.
- A name that's given twice to `--return` counts once, in the place where it was first given. If
  several names can't go back, the refusal is for the first.

### Offers and fees
- A broken set has something to put right even if its premium is 0%. A stone that's better than
  described isn't sound, so it may be exchanged if its lot has something to put right.
- An offer is checked even if it would be declined, and the limits on size apply before its share is
  stopped at the original. A fault in the findings is reported first, then one in the offers' reports,
  and then a new id that's taken.
- A lighter stone fails even if it's worth more than described. A member that breaks its set's terms
  by being heavier or better treated doesn't fail.

### Files and the statement
- An unknown or repeated field is refused in any file.
- Names and treatments are compared exactly. Letters that only look alike, such as a Latin and a
  Cyrillic O, are printed as they are.
- In the "Counted" column, a member that the laboratory rejects reads "doesn't match its set". A stone
  reads "as described" if it has a report, even an empty one, with nothing against it.
- If there's any offer, even a declined one, the statement lists each with the laboratory's own weight,
  and gives the refund without the replacements. With a fee above 0, the fee line comes just above
  the first refund line, even if no stone failed.
- Each row that starts with a name is indented. A name is also quoted if it has a comma, a colon, a
  quote, a backslash or a stray space, which is spelled out where needed. The blank Braille pattern
  counts as invisible.
- In a name that isn't composed, the characters that composing would change are spelled out, as in
  `"\u{212b}"`, but not the letter that bears the accents.
- The direction marks go around any name with right-to-left letters or digits, outside its quotes:
  U+200E U+2068 before it, and U+2069 U+200E after. The line then runs from left to right, and the name
  in the direction of its own first letter. Persian digits alone move nothing, and get no marks.
- A name may have any length. A cell of over 200 bytes, not counting those marks, doesn't widen its
  column, and a set's name that long is written beside its first member only, with a ditto mark (")
  beside the others.
