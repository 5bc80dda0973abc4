// Runs the real main on a simulated machine. The helpers come first, and then the tests of the
// statement and of --return. The command_*.tests files and the tests of names use the helpers too.
import regrade { Name, Offer, Price }
import server/scenarios { CommandResult, run_command, write_file }
import ./draws { drawn_parcels }
import ./model { expected_outcome }
import ./samples { flat_rate_deal, heated, stone }
import ./statement_model { expected_statement }

pub const deal_json: [u8] = embed "../sample/deal.json"
pub const findings_json: [u8] = embed "../sample/findings.json"
pub const sample_statement: [u8] = embed "../sample/statement.txt"
pub const offers_json: [u8] = embed "../sample/offers.json"
pub const sample_exchange: [u8] = embed "../sample/exchange.txt"

// Runs a scene on a machine that has the files `deal` and `findings`.
pub fn with_files(deal: [u8], findings: [u8], scene: fn()) {
  scenarios.run(main, autostart: false, () => {
    write_file("deal", deal)
    write_file("findings", findings)
    scene()
  })
}

pub fn with_sample(scene: fn()) { with_files(deal_json, findings_json, scene) }

pub fn with_lab_fee(fee: Str, scene: fn()) {
  with_files(deal_json.replace(`"grid"`, "\"lab_fee\": {fee}, \"grid\""), findings_json, scene)
}

// Each stone is sold as 1.00 ct unheated. The last is found heated, and so is worth half.
pub fn with_small_deal(lab_fee: Price, scene: fn(), ids: [Name] = ["A"]) {
  agreed = Deal { ..flat_rate_deal(ids.map(id => stone(id, 1))), lab_fee }
  findings: Findings = Map.of(ids.last_items(1), id => (id, heated()))
  with_files(json.encode(agreed), json.encode(findings), scene)
}

// Each of these writes one file anew, and it stays that way for the rest of the scene.
pub fn run_with_deal_changed(from: Str, to: Str) -> CommandResult {
  write_file("deal", deal_json.replace(from, to))
  run_command("deal findings")
}

pub fn run_with_findings(findings: Str) -> CommandResult {
  write_file("findings", findings)
  run_command("deal findings")
}

pub fn run_with_offers_json(offers: [u8], options: Str = "") -> CommandResult {
  write_file("offers", offers)
  run_command("deal findings --replacements offers {options}")
}

pub fn run_with_offers(offers: [(Text, Offer)], options: Str = "") -> CommandResult {
  run_with_offers_json(json.encode(Map.of_pairs(offers)), options)
}

pub fn refusal(exit_code: u8, message: Str) -> CommandResult {
  CommandResult { exit_code, stderr: "regrade: {message}\n" }
}

// For finding a row of a table: the lines, without the padding that lines up the columns.
pub fn rows(run: CommandResult) -> List<Text> { run.stdout.lines().map(without_padding) }

pub fn without_padding(line: Str) -> Text { line.words().list().join(" ") }

// For checking the figures: the exact lines of the last paragraph, or of the last few.
pub fn ending(run: CommandResult, paragraphs: Size = 1) -> List<Text> {
  printed = run.stdout.strip_suffix("\n") else panic("a statement ends with a line break")
  last = printed.split_text("\n\n").list().last_items(paragraphs).join("\n\n")
  last.split('\n').map(line => copy line)
}

test "the sample's statement" with scenarios {
  with_sample(() => {
    expect run_command("deal findings") == CommandResult { stdout: sample_statement.utf8_lossy() }
  })
}

test "the command prints the model's statement for a varied parcel" (seed: u32, choice: u8)
    with scenarios {
  parcel = drawn_parcels(seed, 1)[0]
  outcome = expected_outcome(parcel)
  returned = outcome.chosen_returns(choice)
  with_files(json.encode(parcel.deal), json.encode(parcel.findings), () => {
    expect run_command("deal findings" + returned.map(name => " --return '{name}'").join(""))
      == CommandResult { stdout: expected_statement(parcel, outcome, returned) }
  })
}

// The price is the grid's total, so each figure can be checked by hand.
test "a statement with a mixed set, a fake, a gain and a weight in thousandths" with scenarios {
  deal = """
    \{"price": 1852.50, "weight_tolerance": 0.005, "max_loss_percent": 12.5,
     "grid": \{"none": [\{"from": 0, "per_carat": 400}], "oil": [\{"from": 0, "per_carat": 100}],
              "glass": [\{"from": 0, "per_carat": 0}]},
     "singles": [\{"id": "fake", "weight": 1, "treatment": "none"},
                 \{"id": "edge", "weight": 1, "treatment": "none"},
                 \{"id": "gain", "weight": 0.4, "treatment": "oil"}],
     "sets": [\{"name": "duo", "premium_percent": 1.25,
               "terms": \{"max_spread": 1, "min_weight": 2, "same_treatment": false},
               "stones": [\{"id": "D1", "weight": 2, "treatment": "none"},
                          \{"id": "D2", "weight": 2, "treatment": "oil"}]}]}
    """
  findings = """
    \{"fake": \{"treatment": "glass"}, "edge": \{"weight": 0.875}, "gain": \{"treatment": "none"},
     "D1": \{"weight": 1.995}, "D2": \{"weight": 1.994}}
    """
  with_files(deal, findings, () => {
    expect run_command("deal findings --return fake") == CommandResult {
      stdout: """
        Stone   Set  Described      Counted            Share   Revised
          fake       1.000 ct none  1.000 ct glass    400.00      0.00
          edge       1.000 ct none  0.875 ct none     400.00    350.00
          gain       0.400 ct oil   0.400 ct none      40.00    160.00
          D1    duo  2.000 ct none  as described      810.00    800.00
          D2    duo  2.000 ct oil   1.994 ct oil      202.50    199.40
        Total                                       1,852.50  1,509.40

        Sets:
          duo  loses its premium: a member is too light

        Returnable:
          fake  has a worse treatment than described

        Refund if every stone is kept: 343.10
        Refund on returning fake: 400.00

        """,
    }
  })
}

test "the statement says which member the laboratory rejected" with scenarios {
  with_sample(() => {
    printed = run_with_findings(`{"R1": {"matches_set": false}, "R2": {}}`).stdout
    expect printed.contains("0.800 ct heated    doesn't match its set")
    expect printed.contains("0.820 ct heated    as described")
    expect run_with_findings(`{"R1": {"weight": 0.85, "matches_set": false}}`).stdout
      .contains("0.800 ct heated    0.850 ct heated, doesn't match its set")
  })
}

test "with no findings, nothing is owed" with scenarios {
  with_sample(() => {
    expect ending(run_with_findings(`{}`), paragraphs: 2)
      == ["Returnable: none", "", "Refund if every stone is kept: 0.00"]
  })
}

test "a set whose terms give no least weight has none" with scenarios {
  with_sample(() => {
    expect run_with_findings(`{"O1": {"weight": 0.001}, "O2": {"weight": 0.001}}`).stdout
      .contains("ovals   keeps its premium")
  })
}

test "--return adds the refund for sending back singles and whole sets" with scenarios {
  with_sample(() => {
    last_line = "Refund on returning S1, ovals: 10,164.14\n"
    expect run_command("deal findings --return S1 --return ovals")
      == CommandResult { stdout: sample_statement.utf8_lossy() + last_line }
    expect run_command("deal findings --return O2")
      == refusal(1, `"O2" can only go back with its whole set, "ovals"`)
    expect run_command("deal findings --return rounds")
      == refusal(1, `"rounds" isn't a returnable stone or set`)
  })
}

test "each returned name is given once, in the order first asked for" with scenarios {
  with_sample(() => {
    expect ending(run_command("deal findings --return ovals --return S1 --return ovals")).last()
      == "Refund on returning ovals, S1: 10,164.14"
  })
}

test "the first name that can't go back is the one that's refused" with scenarios {
  with_sample(() => {
    expect run_command("deal findings --return S1 --return R1 --return O2")
      == refusal(1, `"R1" isn't a returnable stone or set`)
    expect run_command("deal findings --return S1 --return O2 --return R1")
      == refusal(1, `"O2" can only go back with its whole set, "ovals"`)
  })
}
