# Gem Parcel Regraded

A library, with a small command, that adjusts the one price paid for a parcel of gems once the
laboratory has reported. The buyer gets a refund figure and a list of returnable stones.

1. The price is spread over the stones by their value on the parties' grid, as described.
2. A stone that turns out different has its share scaled by the change in that value.
3. A set that no longer meets its matching terms loses its premium, on every member.
4. The refund is the price less the revised shares, and is never below 0.
5. A stone is returnable if it has a treatment that the grid prices lower, or has lost more than
   the agreed percentage of its value. If it's in a set, the whole set is returnable.
6. The seller may offer other stones in exchange. If they put a single or a set right, they take the
   old stones' places, and all of the above goes by the parcel after the exchange.
7. If the deal gives the laboratory's fee, each refund also has that fee for every stone that failed
   its test. No refund goes above the price.

## The command

    stet build
    tmp/main sample/deal.json sample/findings.json
    tmp/main sample/deal.json sample/findings.json --return S1 --return ovals

The first run prints [sample/statement.txt](sample/statement.txt). The second adds the whole refund
for sending back the stone S1 and the set `ovals`: their original shares, plus any net loss on the
rest. The exit code is 1 if the deal, a finding, an offer or a return is refused, 2 if a file or the
command line can't be read, and 3 if the output was lost. A closed pipe, as with `| head`, ends it
quietly with 141.

Weights are in carats, with up to three places. Money and percentages have up to two. Each stone's
revised share is rounded to the cent, and that can move a refund by up to half a cent a stone.

Names may be in any script. A Hebrew or Arabic one is printed between invisible direction marks, so
that it moves nothing beside it. One that has an invisible character, or isn't in Unicode's composed
form (NFC), is quoted with the difference spelled out, as in `"Cafe\u{301}"`. `--return` takes the
name itself, without the marks or the quotes.

| [The deal](sample/deal.json) | |
|-|-|
| `price` | What was paid for the whole parcel |
| `weight_tolerance` | A weight that's off by this much or less counts as described |
| `max_loss_percent` | A stone that loses more of its value than this is returnable |
| `lab_fee` | Optional: the laboratory's charge for one stone, written as the price is |
| `grid` | For each treatment, bands of `from` and `per_carat`, rising from 0 carats |
| `singles` | The stones that aren't in a set, each with `id`, `weight` and `treatment` |
| `sets` | Each has `name`, `premium_percent`, `terms` and two or more `stones` |
| a set's `terms` | `max_spread` between its weights, and optionally `min_weight`, a required `treatment`, and `"same_treatment": false` to allow a mix |

[The findings](sample/findings.json) are keyed by stone id. Each may have a `weight`, a `treatment`,
and `"matches_set": false`. Whatever is left out, even a whole stone, stands as described.

## An exchange

[The offers](sample/offers.json) are keyed by the id of the stone to be replaced. Each gives the new
stone's `id`, and the laboratory's `weight` and `treatment` for it, and may add `"matches_set": false`.

    {
      "O2": {"id": "N1", "weight": 1.23, "treatment": "unheated"},
      "S1": {"id": "N2", "weight": 1.99, "treatment": "unheated"}
    }

`--replacements` is given at most once, with or without `--return`.

    tmp/main sample/deal.json sample/findings.json --replacements sample/offers.json

That prints [sample/exchange.txt](sample/exchange.txt), in which O2's row reads `replaced by N1`. It ends:

    Sets:
      ovals   keeps its premium
      rounds  keeps its premium

    Replacements:
      S1  N2  1.990 ct unheated  declined: would be returnable
      O2  N1  1.230 ct unheated  accepted

    Returnable:
      S1  lost more of its value than agreed

    Refund without the replacements: 4,002.24
    Refund if every stone is kept: 2,484.45

A replacement takes the old stone's description and original share, and its report stands in for the
old stone's, tolerance included. A lesser one is revalued as usual, and a better one counts for no
more than the original share. All the offers for one single or set stand or fall together. They're
accepted unless one of these applies, and the first that does is the reason given:

| Declined | |
|-|-|
| `nothing to put right` | Without them, it's neither returnable nor a set that has lost its premium |
| `takes away a sound stone` | One is for a stone that's untested or as described |
| `the set would not match` | With them, the set wouldn't keep its premium |
| `would be returnable` | With them, the single or the set would be returnable |

Declining isn't a failure. An offer is refused, with exit code 1, if it's for no stone of the parcel,
if its new id is taken, or if its report would be refused as a finding.

## The laboratory's fee

The buyer pays the laboratory, and the seller bears the deal's `lab_fee` for each stone that fails.
A stone fails, once at most and whether or not it's returnable, if its own report shows any of these:

- It's lighter than described, beyond the tolerance.
- It has a worse treatment, as that's judged for returns.
- It doesn't match its set (`"matches_set": false`).

Being heavier or better treated is no failure, and nor is losing a premium through another member.
Only the findings count: a failed stone still does when it's replaced or sent back, and an offered
stone never does. With `"lab_fee": 85` in the sample deal, S1 and O2 fail, and the statement ends:

    Laboratory fees (2 failed): 170.00
    Refund if every stone is kept: 4,172.24

The fees are added to every refund figure after gains have offset losses, so a better stone doesn't
eat them up. **A refund still stops at the price,** though the fee line gives the fees in full. So a
buyer who sends back the whole parcel gets the price, and no fees on top. Each refund line says when
the price cut it short, and by how much:

    Refund on returning A: 3,000.00 (stops at the price, leaving out 85.00 of the fees)

A refund that only just reaches the price has no such note. With no `lab_fee`, or one of 0, there's
no fee line.

## The library

Add it to a Stet project with `stet add DIR dealer/regrade`, where DIR is this folder and `dealer` is
any scope that you choose. [regrade.stet](regrade.stet) is its one public module. `settle` takes the
same data as Stet values, and fails with a `Problem` if it refuses them.

```stet
import dealer/regrade { Band, Deal, Finding, Grid, Stone, settle }

test "a stone falls below the two-carat jump" {
  var prices: Grid = Map()
  prices["unheated"] = [Band { from: 0, per_carat: 1000 }, Band { from: 2, per_carat: 2000 }]
  agreed = Deal {
    price: 3000,
    weight_tolerance: 0.02,
    max_loss_percent: 20,
    grid: prices,
    singles: [Stone { id: "A", weight: 2, treatment: "unheated" }],
  }

  settled = settle(agreed, Map.of_pairs([("A", Finding { weight: 1.9 })]))
  expect settled.refund == 1575
  expect settled.returnable[0].name == "A"
  expect settled.refund_after_returning(Set.of(["A"])) == 3000
}
```

`settle_with_offers(deal, findings, offers)` returns the `Settlement` after the accepted exchanges.
Its `replacements` has each offer and its verdict, `refund_without_replacements` is what `settle`
would give, and a replaced stone has `replaced_by`. It fails with an `OfferProblem` if it refuses the
offers, and otherwise as `settle` does.

A `Deal`'s `lab_fee` is 0 unless it's given. A `Settlement`'s `fees` has that fee as `per_stone`, the
number of `failed_stones` and their `total`, which its refunds already include as far as the price.
What each refund leaves out is in `fees_left_out`, `fees_left_out_without_replacements` and
`fees_left_out_after_returning(names)`.

## What's proved

The proofs start at the `Deal`, findings and offers that `settle` or `settle_with_offers` is given,
and stop at the `Settlement` that it returns and that settlement's `refund_after_returning` and
`fees_left_out_after_returning`. None of the four ever panics, short of running out of memory.

They take for granted what the types require: weights above 0, no negative amount, a greatest loss of
100% at most, no blank name, bands that rise from 0 carats, and two or more stones in a set. The
command checks those as it reads a file. **A library caller has to check them itself:** building a
value that breaks one, such as a `Finding` with a weight of 0, panics and gives no `Problem`.

Below, a *lot* is a single stone or a whole set. The *weight that counts* is the described one if the
laboratory's is within the tolerance of it, and otherwise the laboratory's.

**Which deals are settled.** A deal is refused unless all of these hold:

- It has a stone, and no two stones or sets share a name.
- As described, each set meets its terms, and the grid values each stone above 0.
- Each finding is for a stone of the parcel, gives no treatment that the grid lacks, and doesn't say
  that a single fails to match a set.

If they do hold, it's settled, provided that it's within these limits:

- The grid values no lot as described, and no stone as found, above about 9.2 billion. Both values
  include the set's premium.
- The price, times the most that any stone's value is multiplied by (rounded up to a whole number),
  is no more than about 92 quadrillion. So is the total of the fees.

Beyond them, a deal may be refused as too large, but what follows holds for any that isn't.

**Every settlement without offers.**

- The stones' original shares add up exactly to the parcel price, and none is negative.
- They're in proportion to the grid's values as described, premiums included. A single or a whole
  set is less than one cent from its exact part of the price, and a set's member less than two.
- Pricing, matching and returns all go by the weights that count. A lot whose only differences are
  within the tolerance keeps its shares and isn't returnable, and a parcel of such lots has no refund.
- Each stone's marks are true to its report: tested if it has one, rejected if that says it doesn't
  match its set, and confirmed if that shows no difference beyond the tolerance.
- A stone that's as described keeps its share, unless its own set loses a premium.
- A set keeps its premium exactly while its members meet the terms and the laboratory rejects none.
  The reason given for a broken set is true. Both go by the weights that count, so the laboratory's
  own weights could give the opposite answer.
- Each revised share is the original one scaled by the change in the stone's value on the grid, to
  the nearest cent. The refund is the parcel's net loss, if any, plus the fees, as far as the price.
- The returnable list has exactly the lots in which a stone has a worse treatment or has lost more
  than the agreed percentage. Each is listed whole, under its own name, with a true ground for
  each stone.
- A return is accepted exactly if every name in it is on that list. A name stands for one whole
  single or set, and naming a set's member is refused. The buyer gets the original shares of what
  goes back, plus any net loss on the rest, plus the fees, as far as the price.
- The refund is from 0 to the price. Sending stones back never lowers it, or takes it above the price.

**With offers.**

- Offers are refused unless the deal and findings would be settled without them, no new id is a
  stone's, a set's or another offer's, and their reports would be accepted as findings if there
  were no fee.
- Otherwise they're settled, within one more limit: the revised total with no offer, plus the revised
  total with every offer's report, is no more than about 92 quadrillion.
- The refund without the replacements is the one that `settle` gives. With no offers, so is the whole
  settlement.
- Each offer is listed once, in the stones' order, with the verdict that the table under "An exchange"
  gives its lot.
- No offer changes a description, an original share or the members of a set.
- A single or a set with no offer, or whose offers are declined, is exactly as it is without offers.
- One whose offers are accepted is as `settle` revalues it with the new reports in place of the old,
  except that each new stone is marked, and its revised share stops at the original share.
- An accepted exchange leaves a lot that isn't returnable and, if it's a set, keeps its premium. It
  never takes away a stone that's untested or as described.
- The rules above on the refund, the returnable list and returns hold for the parcel after the exchanges.

**The fee.**

- The number of failed stones is exactly the number whose own findings show one of the three
  failures, and the fees are that many times `lab_fee`. No offer changes either figure.
- A stone that's untested or as described never costs the seller a fee.
- For each of the three refunds, the amount left out is exactly what the fees would take it above the
  price by. Printing that amount is only tested.
- Two settlements that differ only in the fee have the same shares, verdicts and rights of return.

## What's only tested

- Who gets the odd cents, and which way half a cent is rounded.
- Which reason is given for a set that breaks in several ways.
- That an accepted lot's figures are the same to the last cent whatever is offered for other lots.
- That the time to price an accepted return goes by what's sent back, and not by the parcel's size,
  apart from a binary search for each name.
- Which problem a refusal names, and its wording.
- All of the command: reading the files, printing the statement, the exit codes, and that it doesn't
  panic.

Whole settlements, returns and printed statements are compared with a slow model (src/model.tests
and src/statement_model.tests) on generated parcels, with and without offers and a fee. Those have up
to four treatments, several price jumps, rates of 0, weights in thousandths and percentages in
hundredths, but only ordinary names.
Awkward and very long names are tried in each place that the statement prints one (src/names.tests).
So are right-to-left names, through a simplified model of Unicode's bidirectional rules
(src/viewer.tests), and every letter or mark that has another spelling is tried by itself. Two tests price
each return of a large parcel in turn. One script settles a parcel of 200,000 stones, also with an offer and
a fee for each, and another uses the library from a separate project.

NOTES.md has the choices made where the specification is silent.
