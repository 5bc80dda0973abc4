# Gem Parcel Regraded

Dealers often buy a parcel of gems for one price, and send the stones to a laboratory afterward. If
some turn out to be lighter than described, treated differently or no longer a matched set, the price
has to be adjusted. This library, written in Stet, works out the buyer's refund and lists the stones
that may be sent back. It comes with a small command that prints those as a statement.

## Run it

The command reads two JSON files: the deal that the parties agreed, and the laboratory's findings.
To try it on the samples, run this in the project's folder:

    stet build
    tmp/main sample/deal.json sample/findings.json

The second command prints:

    Stone  Set     Described          Counted                Share    Revised
      S1           2.030 ct unheated  1.960 ct unheated   5,644.46   3,144.13
      S2           2.000 ct heated    as described        2,780.52   2,780.52
      S3           1.400 ct heated    not tested          1,197.76   1,197.76
      O1   ovals   1.210 ct unheated  as described        2,232.17   1,941.02
      O2   ovals   1.240 ct unheated  1.240 ct heated     2,287.51   1,060.87
      R1   rounds  0.800 ct heated    as described          423.50     423.50
      R2   rounds  0.820 ct heated    0.850 ct heated       434.08     449.96
    Total                                                15,000.00  10,997.76

    Sets:
      ovals   loses its premium: a member doesn't have the required treatment
      rounds  keeps its premium

    Returnable:
      S1  lost more of its value than agreed
      O1  goes back with its set
      O2  has a worse treatment than described

    Refund if every stone is kept: 4,002.24

S1 was sold as 2.03 ct and found at 1.96 ct, just below a jump in the price per carat. O2 was found
to be heated, so the pair `ovals` no longer matches. To see the whole refund for sending both back,
name them:

    tmp/main sample/deal.json sample/findings.json --return S1 --return ovals

That prints the same statement with one more line:

    Refund on returning S1, ovals: 10,164.14

The exit code is 1 if the deal, a finding, an offer or a return is refused, 2 if a file or the command
line can't be read, and 3 if the output was lost. A closed pipe, as with `| head`, ends the command
quietly with 141.

## How a parcel is settled

A few words have a set meaning here.

- The *grid* is the parties' price list. For each treatment, it gives a price per carat that jumps at
  certain weights.
- A *set* is two or more stones that are sold as matching, with a *premium* on top of the grid's
  prices. Its *terms* say how alike they have to be. Any other stone is a *single*.
- A *lot* is a single or a whole set.
- A *share* is the part of the parcel's price that was paid for one stone.
- The *weight that counts* is the described one if the laboratory's is within the agreed tolerance of
  it, and otherwise the laboratory's. Pricing, matching and returns all go by it.

These are the rules.

1. The price is spread over the stones in proportion to their values on the grid as described,
   premiums included. That gives each its original share.
2. A set keeps its premium exactly while its members meet the terms and the laboratory rejects none.
   Otherwise every member loses it.
3. Each share is scaled by the change in the stone's value on the grid, to the nearest cent. That
   gives its revised share.
4. The refund is the price less the revised shares, so gains offset losses. It's never below 0. Any
   [fees](#the-laboratorys-fee) are added to this refund and to the one in rule 6.
5. A lot is returnable if one of its stones has a treatment that the grid prices below the described
   one, or has lost more than the agreed percentage of its value.
6. The buyer may send back any returnable lots, by name, but never a set's member alone. The refund is
   then their original shares, plus any net loss on the rest.

Rounding each revised share can move a refund by up to half a cent a stone.

The weight that counts can give a different answer from the laboratory's own. With a tolerance of
0.02 ct, a stone sold as 2.00 ct and found at 1.98 ct is still priced as 2.00 ct. A pair sold as
1.00 ct each and found at 1.02 and 1.04 counts as 1.00 and 1.04, so it's 0.04 ct apart.

## The files

Weights are in carats, with up to three decimal places. Money and percentages have up to two.

| [The deal](sample/deal.json) | |
|-|-|
| `price` | What was paid for the whole parcel |
| `weight_tolerance` | A weight that's off by this much or less counts as described |
| `max_loss_percent` | A stone that loses more of its value than this is returnable |
| `lab_fee` | Optional: the laboratory's charge for one stone, written as the price is |
| `grid` | For each treatment, bands of `from` and `per_carat`, rising from 0 carats |
| `singles` | The stones that aren't in a set, each with `id`, `weight` and `treatment` |
| `sets` | Each has `name`, `premium_percent`, `terms` and two or more `stones` |
| a set's `terms` | `max_spread` between its weights, and optionally `min_weight`, a required `treatment`, and `"same_treatment": false` to allow a mix |

[The findings](sample/findings.json) are keyed by stone id. Each may have a `weight`, a `treatment`,
and `"matches_set": false`. Whatever is left out, even a whole stone, stands as described.

### What's refused

A deal is refused unless all of these hold:

- It has a stone, and no two stones or sets share a name.
- As described, each set meets its terms, and the grid lists each stone's treatment and values the
  stone above 0.
- Each finding is for a stone of the parcel, gives no treatment that the grid lacks, and doesn't say
  that a single fails to match a set.

It may also be refused as too large to work out exactly, but only beyond these limits:

- The grid values no lot as described, and no stone as found, above about 9.2 billion. Both values
  include the set's premium.
- The price, times the most that any stone's value is multiplied by (rounded up to a whole number),
  is no more than about 92 quadrillion. So is the total of the fees.

### Names

Names may be in any script. **The statement** prints a Hebrew or Arabic name between invisible
direction marks, so that it moves nothing beside it. It quotes a name that has an invisible character,
or isn't in Unicode's composed form (NFC), and spells the difference out, as in `"Cafe\u{301}"`.
`--return` takes the name itself, without the marks or the quotes.

**A refusal** doesn't treat names that way. It only escapes control characters, such as a line break,
so two spellings of Café look alike there.

## An exchange

The seller may offer other stones in exchange. If they put a lot right, they take the old stones'
places, and rules 4 to 6 go by the parcel after the exchange.

[The offers](sample/offers.json) are keyed by the id of the stone to be replaced. Each gives the new
stone's `id`, and the laboratory's `weight` and `treatment` for it, and may add `"matches_set": false`.

    {
      "O2": {"id": "N1", "weight": 1.23, "treatment": "unheated"},
      "S1": {"id": "N2", "weight": 1.99, "treatment": "unheated"}
    }

`--replacements` is given at most once, with or without `--return`.

    tmp/main sample/deal.json sample/findings.json --replacements sample/offers.json

That prints [sample/exchange.txt](sample/exchange.txt), in which O2's row reads `replaced by N1`. It ends:

    Sets:
      ovals   keeps its premium
      rounds  keeps its premium

    Replacements:
      S1  N2  1.990 ct unheated  declined: would be returnable
      O2  N1  1.230 ct unheated  accepted

    Returnable:
      S1  lost more of its value than agreed

    Refund without the replacements: 4,002.24
    Refund if every stone is kept: 2,484.45

A replacement takes the old stone's description and original share, and its report stands in for the
old stone's, tolerance included. A lesser one is revalued as usual, and a better one counts for no
more than the original share. All the offers for one single or set stand or fall together. They're
accepted unless one of these applies, and the first that does is the reason given:

| Declined | |
|-|-|
| `nothing to put right` | Without them, it's neither returnable nor a set that has lost its premium |
| `takes away a sound stone` | One is for a stone that's untested or as described |
| `the set would not match` | With them, the set wouldn't keep its premium |
| `would be returnable` | With them, the single or the set would be returnable |

Declining isn't a failure. The offers are refused, with exit code 1, if one is for no stone of the
parcel, if a stone, a set or another offer has its new id, or if their reports would be refused as
findings in a deal with no fee. The findings have to be acceptable without them too.

## The laboratory's fee

The buyer pays the laboratory, and the seller bears the deal's `lab_fee` for each stone that fails.
A stone fails, once at most and whether or not it's returnable, if its own report shows any of these:

- It's lighter than described, beyond the tolerance.
- It has a worse treatment, as that's judged for returns.
- It doesn't match its set (`"matches_set": false`).

Being heavier or better treated is no failure, and nor is losing a premium through another member.
Only the findings count: a failed stone still does when it's replaced or sent back, and an offered
stone never does. With `"lab_fee": 85` in the sample deal, S1 and O2 fail, and the statement ends:

    Laboratory fees (2 failed): 170.00
    Refund if every stone is kept: 4,172.24

The fees are added to every refund figure after gains have offset losses, so a better stone doesn't
eat them up. **A refund still stops at the price,** though the fee line gives the fees in full. So a
buyer who sends back the whole parcel gets the price, and no fees on top. Each refund line says when
the price cut it short, and by how much:

    Refund on returning A: 3,000.00 (stops at the price, leaving out 85.00 of the fees)

A refund that only just reaches the price has no such note. With no `lab_fee`, or one of 0, there's
no fee line.

## The library

Add it to a Stet project with `stet add DIR dealer/regrade`, where DIR is this folder and `dealer` is
any scope that you choose. [regrade.stet](regrade.stet) is its one public module. `settle` takes the
same data as Stet values, and fails with a `Problem` if it refuses them.

```stet
import dealer/regrade { Band, Deal, Finding, Grid, Stone, settle }

test "a stone falls below the two-carat jump" {
  var prices: Grid = Map()
  prices["unheated"] = [Band { from: 0, per_carat: 1000 }, Band { from: 2, per_carat: 2000 }]
  agreed = Deal {
    price: 3000,
    weight_tolerance: 0.02,
    max_loss_percent: 20,
    grid: prices,
    singles: [Stone { id: "A", weight: 2, treatment: "unheated" }],
  }

  settled = settle(agreed, Map.of_pairs([("A", Finding { weight: 1.9 })]))
  expect settled.refund == 1575
  expect settled.returnable[0].name == "A"
  expect settled.refund_after_returning(Set.of(["A"])) == 3000
}
```

`settle_with_offers(deal, findings, offers)` returns the `Settlement` after the accepted exchanges.
Its `replacements` has each offer and its verdict, `refund_without_replacements` is what `settle`
would give, and a replaced stone has `replaced_by`. It fails with an `OfferProblem` if it refuses the
offers, and otherwise as `settle` does.

A `Deal`'s `lab_fee` is 0 unless it's given. A `Settlement`'s `fees` has that fee as `per_stone`, the
number of `failed_stones` and their `total`, which its refunds already include as far as the price.
What each refund leaves out is in `fees_left_out`, `fees_left_out_without_replacements` and
`fees_left_out_after_returning(names)`.

## What's proved

Stet proves the following for every input to `settle` and `settle_with_offers`, and for a settlement's
`refund_after_returning` and `fees_left_out_after_returning`. The claims are in
[regrade.stet](regrade.stet). They cover the library's answers, and not how the command prints them.

**The rules above are followed.**

| Section | What's proved of it |
|-|-|
| [How a parcel is settled](#how-a-parcel-is-settled) | All six rules hold, and the returnable list has exactly the lots of rule 5. The original shares add up exactly to the price, and none is negative. A lot's is less than one cent from its exact part of the price, and a member's less than two. |
| [What's refused](#whats-refused) | A deal that breaks a condition is refused, and any other is settled if it's within the limits. |
| [An exchange](#an-exchange) | Offers are refused, judged and revalued as it says, and each is listed once, in the stones' order. They have one more limit: they may be refused if the revised totals with no offer and with every offer's report add up to more than about 92 quadrillion. |
| [The laboratory's fee](#the-laboratorys-fee) | The number of failed stones, the fees, each refund and the amount that it leaves out are exact. |

**These guarantees hold as well.**

- A refund is never below 0 or above the price, and sending stones back never lowers it.
- A lot whose only differences are within the tolerance keeps its shares and isn't returnable. A parcel
  of such lots has no refund.
- A stone that's untested or as described keeps its share, unless its own set loses a premium. It never
  costs the seller a fee, and no exchange takes it away.
- A set is never listed or sent back in part, and a name stands for just one lot.
- No false reason is given for a broken set or a returnable stone. A stone is recorded as tested,
  rejected or confirmed exactly if its report says so.
- No offer changes a description, an original share or the members of a set. A lot with no accepted
  offer is exactly as it is without offers.
- The refund without the replacements is the one that `settle` gives. With no offers at all, so is the
  whole settlement.
- The fee changes no share, no verdict on an offer and no right of return.
- None of the four functions panics, short of running out of memory.

The proofs take for granted what the types require: weights above 0, no negative amount, a greatest
loss of 100% at most, no blank name, bands that rise from 0 carats, and two or more stones in a set. The
command checks those as it reads a file. **A library caller has to check them itself:** building a
value that breaks one, such as a `Finding` with a weight of 0, panics and gives no `Problem`.

## What's only tested

These things are tested, and not proved:

- Who gets the odd cents, and which way half a cent is rounded.
- Which reason is given for a set that breaks in several ways.
- That an accepted lot's figures are the same to the last cent whatever is offered for other lots.
- That the time to price an accepted return goes by what's sent back, and not by the parcel's size,
  apart from a binary search for each name.
- Which problem a refusal names, and its wording.
- All of the command: reading the files, printing the statement, the exit codes, and that it doesn't
  panic.

The tests compare whole settlements, returns and printed statements with a slow model (src/model.tests
and src/statement_model.tests) on generated parcels, with and without offers and a fee. Those have up
to four treatments, several price jumps, rates of 0, weights in thousandths and percentages in
hundredths, but only ordinary names.

Other tests put awkward, very long and right-to-left names in each place that the statement prints one.
They use a simplified model of Unicode's bidirectional rules (src/viewer.tests), and they try every
letter or mark that has another spelling.

Two tests price each return of a large parcel in turn. One script settles a parcel of 200,000 stones,
also with an offer and a fee for each, and another uses the library from a separate project.

To run all the checks, use `stet prove --thorough` and `stet test --thorough --scripts`.
[NOTES.md](NOTES.md) has the rules that must always hold, and the finer ones that aren't given here.
