// These tests run the real main on a simulated machine.
import server/scenarios { CommandResult, run_command, write_file }

const deal_json: [u8] = embed "../sample/deal.json"
const findings_json: [u8] = embed "../sample/findings.json"
const sample_statement: [u8] = embed "../sample/statement.txt"

fn with_sample(scene: fn()) {
  scenarios.run(main, autostart: false, () => {
    write_file("deal", deal_json)
    write_file("findings", findings_json)
    scene()
  })
}

fn run_with_deal_changed(from: Str, to: Str) -> CommandResult {
  write_file("deal", deal_json.replace(from, to))
  run_command("deal findings")
}

fn run_with_findings(findings: Str) -> CommandResult {
  write_file("findings", findings)
  run_command("deal findings")
}

fn refusal(exit_code: u8, message: Str) -> CommandResult {
  CommandResult { exit_code, stderr: "regrade: {message}\n" }
}

test "the sample's statement" with scenarios {
  with_sample(() => {
    expect run_command("deal findings") == CommandResult { stdout: sample_statement.utf8_lossy() }
  })
}

test "with no findings, nothing is owed" with scenarios {
  with_sample(() => {
    expect run_with_findings(`{}`).stdout
      .ends_with("\nReturnable: none\n\nRefund if every stone is kept: 0.00\n")
  })
}

test "--return adds the refund for sending back singles and whole sets" with scenarios {
  with_sample(() => {
    last_line = "Refund on returning S1, ovals: 10,164.14\n"
    expect run_command("deal findings --return S1 --return ovals")
      == CommandResult { stdout: sample_statement.utf8_lossy() + last_line }
    expect run_command("deal findings --return O2")
      == refusal(1, `"O2" can only go back with its whole set, "ovals"`)
    expect run_command("deal findings --return rounds")
      == refusal(1, `"rounds" isn't a returnable stone or set`)
  })
}

test "files that contradict themselves or each other exit with 1" with scenarios {
  with_sample(() => {
    expect run_with_findings(`{"S9": {}}`)
      == refusal(1, `there is a finding for "S9", but no such stone in the parcel`)
    expect run_with_findings(`{"S1": {"treatment": "dyed"}}`)
      == refusal(1, `the grid has no prices for "dyed", the treatment of "S1"`)
    expect run_with_deal_changed("S3", "O1")
      == refusal(1, `more than one stone or set is called "O1"`)
  })
}

test "findings that are missing, misspelled, repeated or out of range exit with 2" with scenarios {
  with_sample(() => {
    expect run_command("deal x") == refusal(2, "x: no such file or folder")
    expect run_with_findings(`{"S1": {"treatmnet": "heated"}}`) == refusal(
      2,
      "findings: S1.treatmnet: line 1: treatmnet isn't allowed here. Did you mean treatment?",
    )
    expect run_with_findings(`{"S1": {"weight": 1}, "S1": {}}`)
      == refusal(2, "findings: S1: appears twice")
    expect run_with_findings(`{"S1": {"weight": 0}}`)
      == refusal(2, "findings: S1.weight: must be above 0")
    expect run_with_findings(`{"S1": {"weight": 1.9999}}`)
      == refusal(2, "findings: S1.weight: must have at most 3 digits after the point")
  })
}

test "a deal with a number out of range exits with 2" with scenarios {
  with_sample(() => {
    expect run_with_deal_changed("15000.00", "-1") == refusal(2, "deal: price: can't be negative")
    expect run_with_deal_changed(": 20,", ": 101,")
      == refusal(2, "deal: max_loss_percent: can't be above 100")
    expect run_with_deal_changed(`"from": 2`, `"from": 1`)
      == refusal(2, "deal: grid.unheated: must start from 0 carats and rise in weight")
  })
}

test "a stone's id can't forge a line of the statement" with scenarios {
  with_sample(() => {
    printed = run_with_deal_changed("S3", `S3\nRefund: 9.99`).stdout
    expect printed.lines().count(line => line.starts_with("Refund")) == 1
  })
}
