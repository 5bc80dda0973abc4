import server/scenarios
import ./draws { drawn_parcels }
import ./main { run_with_deal_changed, sample_statement, with_sample }
import ./model { expected_outcome }
import ./roles { Role, statement_naming }
import ./samples { sample_deal, settled }
import ./statement_model { expected_statement }

// The amounts on each refund line, in cents: the refund, and then any in a note.
fn refund_figures(printed: Str) -> List<List<Int>> {
  printed.lines().filter(line => line.starts_with("Refund")).map(line => {
    after_colon = line.cut(':').1 else panic("a refund follows a colon")
    after_colon.words().filter_map(word => word.replace(",", "").replace(".", "").to_int())
  })
}

test "the whole statement is the model's, with and without offers" (seed: u32, choice: u8) {
  for parcel in drawn_parcels(seed, 10) + drawn_parcels(seed, 10, with_offers: true) {
    outcome = expected_outcome(parcel)
    returned = outcome.chosen_returns(choice)
    expect write(parcel.settled(), Set.of(returned))
      == expected_statement(parcel, outcome, returned)
  }
}

test "each refund line accounts for every cent of the fees" (seed: u32, choice: u8) {
  for parcel in drawn_parcels(seed, 10, with_offers: true) {
    charged = parcel.settled()
    free = parcel.with_fee(0).settled()
    returned = Set.of(expected_outcome(parcel).chosen_returns(choice))
    without_fees = refund_figures(write(free, returned))
    for i, figures in refund_figures(write(charged, returned)) {
      expect figures.sum() == without_fees[i][0] + charged.fees.total.units
      expect figures[0] <= parcel.deal.price.units
      if figures.size > 1 {
        expect figures[0] == parcel.deal.price.units and figures[1] > 0
      }
    }
  }
}

test "columns line up by what's seen, and don't make room for a very long cell" {
  long = "x".repeat(201)
  expect columns([["青玉", "1"], ["Ru\u{308}b", "22"], [long, "3"]], [:left, :right])
    == "青玉   1\nRu\u{308}b   22\n{long}   3\n"
}

test "a set's very long name is written beside its first member only" {
  var agreed = copy sample_deal()
  agreed.sets[0].name = "x".repeat(201)
  lines = write(settled([], deal: agreed), Set()).lines()
  expect lines[4].starts_with("  L    {agreed.sets[0].name}  1.000 ct")
  expect lines[5].starts_with("  R    \"    1.000 ct")
}

// The most is four times, for the treatment: two stones have it, both as described and as counted.
test "a long name is written a few times at most, however many stones there are" {
  role = each(Role.all)

  // An accent that combines with the letter before it takes up bytes but no width.
  tail = each("x", "\u{301}").repeat(1000)
  sizes = ["A", "A{tail}"].map(name => statement_naming(role, name, partners: 100).size)

  // The first accent would compose with the A, so it's spelled out, and the name is quoted.
  added = tail.size + if tail.is_ascii() { 0 } else { `"\u{301}"`.size - "\u{301}".size }
  expect added <= sizes[1] - sizes[0] <= 4 * added
}

test "one very long id doesn't make a huge statement" with scenarios {
  with_sample(() => {
    printed = run_with_deal_changed("S3", "x".repeat(10_000)).stdout
    expect 10_000 < printed.size < 10_000 + 2 * sample_statement.size
  })
}
