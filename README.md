# Gem Parcel Regraded

A library, with a small command, that adjusts the one price paid for a parcel of gems once the
laboratory has reported. The buyer gets a refund figure and a list of returnable stones.

1. The price is spread over the stones by their value on the parties' grid, as described.
2. A stone that turns out different has its share scaled by the change in that value.
3. A set that no longer meets its matching terms loses its premium, on every member.
4. The refund is the price less the revised shares, and is never below 0.
5. A stone is returnable if it has a treatment that the grid prices lower, or has lost more than
   the agreed percentage of its value. If it's in a set, the whole set is returnable.

## The command

    stet build
    tmp/main sample/deal.json sample/findings.json
    tmp/main sample/deal.json sample/findings.json --return S1 --return ovals

The first run prints [sample/statement.txt](sample/statement.txt). The second adds the whole refund
for sending back the stone S1 and the set `ovals`: their original shares, plus any net loss on the
rest. The exit code is 1 if the deal, a finding or a return is refused, 2 if a file or the command
line can't be read, and 3 if the output was lost. A closed pipe, as with `| head`, ends it quietly
with 141.

Weights are in carats, with up to three places. Money and percentages have up to two.

| [The deal](sample/deal.json) | |
|-|-|
| `price` | What was paid for the whole parcel |
| `weight_tolerance` | A weight that's off by this much or less counts as described |
| `max_loss_percent` | A stone that loses more of its value than this is returnable |
| `grid` | For each treatment, bands of `from` and `per_carat`, rising from 0 carats |
| `singles` | The stones that aren't in a set, each with `id`, `weight` and `treatment` |
| `sets` | Each has `name`, `premium_percent`, `terms` and two or more `stones` |
| a set's `terms` | `max_spread` between its weights, and optionally `min_weight`, a required `treatment`, and `"same_treatment": false` to allow a mix |

[The findings](sample/findings.json) are keyed by stone id. Each may have a `weight`, a `treatment`,
and `"matches_set": false`. Whatever is left out, even a whole stone, stands as described.

## The library

Add it to a Stet project with `stet add DIR dealer/regrade`, where DIR is this folder and `dealer` is
any scope that you choose. [regrade.stet](regrade.stet) is its one public module. `settle` takes the
same data as Stet values, and fails with a `Problem` if it refuses them.

```stet
import dealer/regrade { Band, Deal, Finding, Grid, Stone, settle }

test "a stone falls below the two-carat jump" {
  var prices: Grid = Map()
  prices["unheated"] = [Band { from: 0, per_carat: 1000 }, Band { from: 2, per_carat: 2000 }]
  agreed = Deal {
    price: 3000,
    weight_tolerance: 0.02,
    max_loss_percent: 20,
    grid: prices,
    singles: [Stone { id: "A", weight: 2, treatment: "unheated" }],
  }

  settled = settle(agreed, Map.of_pairs([("A", Finding { weight: 1.9 })]))
  expect settled.refund == 1575
  expect settled.returnable[0].name == "A"
  expect settled.refund_after_returning(Set.of(["A"])) == 3000
}
```

## What's proved

The proofs start at the `Deal` and the findings that `settle` is given, and stop at the `Settlement`
that it returns and that settlement's `refund_after_returning`. Neither call ever panics, short of
running out of memory.

**Which deals are settled.** A deal is refused unless all of these hold:

- It has a stone, and no two stones or sets share a name.
- As described, each set meets its terms, and the grid values each stone above 0.
- Each finding is for a stone of the parcel, gives no treatment that the grid lacks, and doesn't say
  that a single fails to match a set.

If they do hold, it's settled, provided that the figures fit. They fit if no single or set as
described, and no stone as found (with its set's premium), is valued above about 9.2 billion, and no
stone's value is multiplied by more than the whole number of times that the price goes into about 92
quadrillion. Beyond that, a deal may be refused as too large, but what follows holds for any that isn't.

**Every settlement.**

- The stones' original shares add up exactly to the parcel price, and none is negative.
- They're in proportion to the grid's values as described, premiums included. A single or a whole
  set is less than one cent from its exact part of the price, and a set's member less than two.
- A weight within the tolerance counts as the described weight, for pricing, matching and returns.
  A single or a set with no other difference keeps its shares and isn't returnable, and a parcel
  with no other difference has no refund.
- A stone is marked as tested exactly if it has a report, as rejected exactly if that says it doesn't
  match its set, and as confirmed exactly if nothing in it differs, beyond the tolerance.
- A stone that's as described keeps its share, unless its own set loses a premium.
- A set keeps its premium exactly while its members meet the terms and the laboratory rejects none.
  The reason given for a broken set is true. Both go by the weights that count, which aren't always
  the laboratory's.
- Each revised share follows the stone's value on the grid to the nearest cent, and the refund is
  as in step 4.
- The returnable list has exactly the singles and sets of step 5, each under its own name, and the
  ground given for each stone is true. No member of a set is listed without all the others.
- A return is accepted exactly if every name in it is on that list. A name stands for one whole
  single or set, and naming a set's member is refused. The buyer gets the original shares of what
  goes back, plus any net loss on the rest.
- The refund is from 0 to the price. Sending stones back never lowers it, or takes it above the price.

## What's only tested

- Who gets the odd cents, and which way half a cent is rounded.
- Which reason is given for a set that breaks in several ways.
- Which problem a refusal names, and its wording.
- All of the command: reading the files, printing the statement, the exit codes, and that it doesn't
  panic. A number's range, such as a weight's being above 0, is checked as the file is read.

Whole settlements, returns and printed statements are compared with a slow model (src/model.tests
and src/statement_model.tests) on generated parcels. Those have up to four treatments, several price
jumps, rates of 0, weights in thousandths and percentages in hundredths, but only ordinary names.
Awkward and very long names are tried in each place that the statement prints one (src/names.tests).
One script settles a parcel of 200,000 stones, and another uses the library from a separate project.

NOTES.md has the choices made where the specification is silent.
