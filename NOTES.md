# Notes

## Open questions for the owner
SPEC.md leaves these open. Each says what the program does today.

- **What makes a stone returnable?** Either the laboratory finds a treatment that the grid prices
  below the described one, or the stone loses more than an agreed percentage of its value. A lost
  premium counts toward that percentage, but a broken match is no ground by itself.
- **Who gains when a stone is better than described?** Its gain offsets the other stones' losses,
  but the buyer is never asked for more than the agreed price.
- **Does the tolerance hold across a price jump or a matching term?** Yes, since it "changes
  nothing". With 0.02 ct agreed, a stone sold as 2.00 ct and found at 1.98 ct is still priced and
  matched as 2.00 ct, though the market would pay much less for it.
- **What are the matching terms?** Each set has its own: a greatest spread of weights, and optionally
  a least weight and a required treatment. Members share one treatment unless the terms waive that.
  The laboratory can also report that a member doesn't match, as it would for color or cut.

## Rules that must always hold
1. The stones' original shares add up exactly to the parcel price.
2. A difference within the agreed tolerance changes nothing.
3. A matched set keeps its premium only while every member meets the matching terms.
4. A returnable set goes back whole.
5. The buyer never gets back more than was paid, and is never asked for more.
6. A stone that is as described keeps its share, unless its own set breaks.
