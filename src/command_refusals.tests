// What the command says of a deal or findings that it refuses (exit code 1) or can't read (2).
import server/scenarios { run_command, write_file }
import ./main {
  deal_json, findings_json, refusal, run_with_deal_changed, run_with_findings, with_sample,
}

test "files that contradict themselves or each other exit with 1" with scenarios {
  with_sample(() => {
    expect run_with_findings(`{"S9": {}}`)
      == refusal(1, `there is a finding for "S9", but no such stone in the parcel`)
    expect run_with_findings(`{"S1": {"treatment": "dyed"}}`)
      == refusal(1, `the grid has no prices for "dyed", the treatment of "S1"`)
    expect run_with_deal_changed("S3", "O1")
      == refusal(1, `more than one stone or set is called "O1"`)
  })
}

test "each other refusal of a deal says what's wrong" with scenarios {
  with_sample(() => {
    expect run_with_findings(`{"S1": {"matches_set": false}}`)
      == refusal(1, `"S1" is found not to match its set, but it isn't in one`)
    write_file("findings", findings_json)
    expect run_with_deal_changed("0.75", "0.81") == refusal(
      1,
      `the set "rounds" doesn't match even as the seller describes it: a member is too light`,
    )
    expect run_with_deal_changed("450", "0")
      == refusal(1, `the grid gives "R1" no value as described, so it has no share to adjust`)
    expect run_with_deal_changed("2.03", "4000000")
      == refusal(1, `the value of "S1" is too large to work out exactly`)

    write_file("deal", `{"price": 1, "weight_tolerance": 0, "max_loss_percent": 0, "grid": {}}`)
    expect run_with_findings(`{}`) == refusal(1, "the parcel has no stones")

    write_file("deal", deal_json.replace("15000.00", "90000000000000000"))
    expect run_with_findings(`{"S1": {"weight": 3}}`)
      == refusal(1, "the revised shares are too large to add up")
  })
}

test "findings that are missing, misspelled, repeated or out of range exit with 2" with scenarios {
  with_sample(() => {
    expect run_command("deal x") == refusal(2, "x: no such file or folder")
    expect run_with_findings(`{"S1": {"treatmnet": "heated"}}`) == refusal(
      2,
      "findings: S1.treatmnet: line 1: treatmnet isn't allowed here. Did you mean treatment?",
    )
    expect run_with_findings(`{"S1": {"weight": 1}, "S1": {}}`)
      == refusal(2, "findings: S1: appears twice")
    expect run_with_findings(`{"S1": {"weight": 0}}`)
      == refusal(2, "findings: S1.weight: must be above 0")
    expect run_with_findings(`{"S1": {"weight": 1.9999}}`)
      == refusal(2, "findings: S1.weight: must have at most 3 digits after the point")
  })
}

test "a deal with a number out of range exits with 2" with scenarios {
  with_sample(() => {
    expect run_with_deal_changed("15000.00", "-1") == refusal(2, "deal: price: can't be negative")
    expect run_with_deal_changed(": 20,", ": 101,")
      == refusal(2, "deal: max_loss_percent: can't be above 100")
    expect run_with_deal_changed(`"from": 2`, `"from": 1`)
      == refusal(2, "deal: grid.unheated: must start from 0 carats and rise in weight")
  })
}

// The claims take these rules for granted, so loosening one would leave them all true.
test "a deal is refused just outside each rule of its types" with scenarios {
  with_sample(() => {
    expect run_with_deal_changed(": 0.02,", ": -0.001,")
      == refusal(2, "deal: weight_tolerance: can't be negative")
    expect run_with_deal_changed(": 15,", ": -0.01,")
      == refusal(2, "deal: sets[0].premium_percent: can't be negative")
    expect run_with_deal_changed("S3", " ") == refusal(2, "deal: singles[2].id: can't be blank")
    expect run_with_deal_changed(`"from": 0,`, `"from": 0.001,`)
      == refusal(2, "deal: grid.unheated: must start from 0 carats and rise in weight")
    expect run_with_deal_changed(`{"id": "R1", "weight": 0.80, "treatment": "heated"},`, "")
      == refusal(2, "deal: sets[1].stones: must have at least two stones")
  })
}
