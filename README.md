# Gem Parcel Regraded

A library, with a small command, that adjusts the one price paid for a parcel of gems once the
laboratory has reported. The buyer gets a refund figure and a list of returnable stones.

1. The price is spread over the stones by their value on the parties' grid, as described.
2. A stone that turns out different has its share scaled by the change in that value.
3. A set that no longer meets its matching terms loses its premium, on every member.
4. The refund is the price less the revised shares, and is never below 0.
5. A stone is returnable if it has a treatment that the grid prices lower, or has lost more than
   the agreed percentage of its value. If it's in a set, the whole set is returnable.

## The command

    stet build
    tmp/main sample/deal.json sample/findings.json
    tmp/main sample/deal.json sample/findings.json --return S1 --return ovals

The first run prints [sample/statement.txt](sample/statement.txt). The second adds the whole refund
for sending back the stone S1 and the set `ovals`: their original shares, plus any net loss on the
rest. The exit code is 1 if the deal, a finding or a return is refused, 2 if a file or the command
line can't be read, and 3 if the output was lost.

Weights are in carats, with up to three places. Money and percentages have up to two.

| [The deal](sample/deal.json) | |
|-|-|
| `price` | What was paid for the whole parcel |
| `weight_tolerance` | A weight that's off by this much or less counts as described |
| `max_loss_percent` | A stone that loses more of its value than this is returnable |
| `grid` | For each treatment, bands of `from` and `per_carat`, rising from 0 carats |
| `singles` | The stones that aren't in a set, each with `id`, `weight` and `treatment` |
| `sets` | Each has `name`, `premium_percent`, `terms` and two or more `stones` |
| a set's `terms` | `max_spread` between its weights, and optionally `min_weight`, a required `treatment`, and `"same_treatment": false` to allow a mix |

[The findings](sample/findings.json) are keyed by stone id. Each may have a `weight`, a `treatment`,
and `"matches_set": false`. Whatever is left out, even a whole stone, stands as described.

## The library

`settle` takes the same data as Stet values, and fails with a `Problem` if it refuses them. From a
module in src/:

```stet
import ./deal { Deal }
import ./grid { Band, Grid }
import ./settlement { settle }
import ./stones { Finding, Stone }

test "a stone falls below the two-carat jump" {
  var prices: Grid = Map()
  prices["unheated"] = [Band { from: 0, per_carat: 1000 }, Band { from: 2, per_carat: 2000 }]
  agreed = Deal {
    price: 3000,
    weight_tolerance: 0.02,
    max_loss_percent: 20,
    grid: prices,
    singles: [Stone { id: "A", weight: 2, treatment: "unheated" }],
  }

  settled = settle(agreed, Map.of_pairs([("A", Finding { weight: 1.9 })]))
  expect settled.refund == 1575
  expect settled.returnable[0].name == "A"
  expect settled.refund_after_returning(Set.of(["A"])) == 3000
}
```

## What's proved

These hold for every settlement that the library returns:

- The stones' original shares add up exactly to the parcel price, and none is negative.
- A weight within the tolerance counts as the described weight, for pricing, matching and returns.
  A single or a set with no other difference keeps its shares and isn't returnable, and a parcel
  with no other difference has no refund.
- A stone that's as described keeps its share, unless its own set loses a premium.
- A set keeps its premium exactly while its members meet the terms and the laboratory rejects none.
- Each revised share follows the stone's value on the grid to the nearest cent, and the refund is
  as in step 4.
- The returnable list has exactly the singles and sets of step 5, and each set in it is whole.
- The refund is from 0 to the price. Sending stones back never lowers it, or takes it above the price.

## What's only tested

That the original shares are in proportion to the grid, and who gets the odd cents; which deals and
findings are accepted, including that no name is used twice; which reason is given for a broken set
or a return; that nothing panics; and reading the files and printing the statement. The figures are
compared with a slow model on generated parcels, and a script settles one of 200,000 stones.

NOTES.md has the choices made where the specification is silent.
