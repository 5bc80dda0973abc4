import ./draws { drawn_parcels }
import ./model { expected_outcome }
import ./settlement { settle }
import ./statement_model { expected_statement }

test "the whole statement of a varied parcel is the model's" (seed: u32, choice: u8) {
  for parcel in drawn_parcels(seed, 10) {
    outcome = expected_outcome(parcel)
    returned = outcome.chosen_returns(choice)
    expect write(settle(parcel.deal, parcel.findings), Set.of(returned))
      == expected_statement(parcel, outcome, returned)
  }
}
