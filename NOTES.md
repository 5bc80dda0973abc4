# Notes

## Open questions for the owner
SPEC.md leaves these open. Each says what the program does today.

- **What makes a stone returnable?** Either the laboratory finds a treatment that the grid prices
  below the described one, or the stone loses more than an agreed percentage of its value. A lost
  premium counts toward that percentage, but a broken match is no ground by itself.
- **Who gains when a stone is better than described?** Its gain offsets the other stones' losses,
  but the buyer is never asked for more than the agreed price.
- **Does the tolerance hold across a price jump or a matching term?** Yes, since it "changes
  nothing". With 0.02 ct agreed, a stone sold as 2.00 ct and found at 1.98 ct is still priced and
  matched as 2.00 ct, though the market would pay much less for it.
- **Should a set be matched on the laboratory's weights?** Today each member counts as described if
  it's within the tolerance, and as found if not. So with 0.02 ct agreed and a spread of 0.03, a pair
  sold as 1.00 and 1.00 and found at 1.02 and 1.04 counts as 1.00 and 1.04, and breaks, though it
  really is matched. Using the found weights would let a tolerated difference decide the premium.
- **May a set go back though it's worth more than described?** Today it may. If one of a heated pair
  is found unheated, the set breaks, and the other's lost premium can make both returnable. The
  alternative is to measure the loss on the whole set.
- **Is about 9.2 billion enough for one stone or set?** In a currency such as the dong or the rupiah,
  a fine sapphire can pass it, and the deal is refused until the grid is quoted in thousands. Wider
  arithmetic would lift the limit.
- **What are the matching terms?** Each set has its own: a greatest spread of weights, and optionally
  a least weight and a required treatment. Members share one treatment unless the terms waive that.
  The laboratory can also report that a member doesn't match, as it would for color or cut.

## Rules that must always hold
1. The stones' original shares add up exactly to the parcel price.
2. A difference within the agreed tolerance changes nothing.
3. A matched set keeps its premium only while every member meets the matching terms.
4. A returnable set goes back whole.
5. The buyer never gets back more than was paid, and is never asked for more.
6. A stone that is as described keeps its share, unless its own set breaks.
7. The original shares are in proportion to the grid's values as described, apart from rounding.
8. A name stands for one stone or one set, since returns are chosen by name.
9. A valid deal is settled, unless it's too large to work out exactly.
10. No name can pass for a total or a refund in the statement, and no stone reads "as described"
    against its report.

## Other rules
- A band starts at exactly its `from` weight, and its rate applies to the stone's whole weight.
- The price is split among singles and sets, and then within each set. Odd cents go to the shares
  that rounding cut most, and on a tie to the earliest, with singles before sets.
- A revised share is rounded to the nearest cent, and half a cent to the even one.
- Beyond the tolerance, the whole difference in weight counts. A treatment has no tolerance.
- A treatment is worse if the grid gives it a lower rate than the described one, at the weight that
  counts. A loss is measured on exact grid values, so rounding never decides a return.
- A set that breaks in several ways is given the first of these reasons: the laboratory's verdict,
  the required treatment, mixed treatments, the least weight, the spread. A stone with both grounds
  for return is given the worse treatment.
- In the statement's "Counted" column, a member that the laboratory rejects reads "doesn't match its
  set". A stone reads "as described" if it has a report, even an empty one, with nothing against it.
- Names and treatments are compared exactly, and no two stones or sets may share a name.
- The statement indents each row that starts with a name. It quotes a name that has a comma, a colon,
  a quote, a backslash, a stray space or an invisible character, and spells the last two out where
  needed, as in `"S1\u{200f}"`. `--return` takes the name itself. Letters that only look alike, such
  as a Latin and a Cyrillic O, are printed as they are.
- A name may have any length. A cell of over 200 bytes doesn't widen its column, and a set's name that
  long is written beside its first member only, with a ditto mark (") beside the others.
- A deal is refused if it has no stones, a stone that the grid values at 0 as described, or a set
  that breaks its own terms as described. A stone may be *found* worthless, by a rate of 0.
- A treatment that the grid doesn't list is refused, whether described or found.
- A finding is refused if it names no stone of the parcel, or says that a single doesn't match its
  set. So is an unknown or repeated field in either file.
- A single or a set that the grid values above about 9.2 billion is refused as too large to work out
  exactly, and so is a stone that's found to be worth that much. Only the grid's ratios matter, so
  such a grid can be quoted in thousands. Revised shares above about 92 quadrillion are refused too.
