// These tests run the real main on a simulated machine.
import regrade { Name, Offer, Price }
import server/scenarios { CommandResult, run_command, write_file }
import ./draws { drawn_parcels }
import ./model { expected_outcome }
import ./samples { flat_rate_deal, heated, offer, stone }
import ./statement_model { expected_statement }
import ./viewer { Page }

const deal_json: [u8] = embed "../sample/deal.json"
const findings_json: [u8] = embed "../sample/findings.json"
const sample_statement: [u8] = embed "../sample/statement.txt"
const offers_json: [u8] = embed "../sample/offers.json"
const sample_exchange: [u8] = embed "../sample/exchange.txt"

// Runs a scene on a machine that has the files `deal` and `findings`.
fn with_files(deal: [u8], findings: [u8], scene: fn()) {
  scenarios.run(main, autostart: false, () => {
    write_file("deal", deal)
    write_file("findings", findings)
    scene()
  })
}

fn with_sample(scene: fn()) { with_files(deal_json, findings_json, scene) }

fn with_lab_fee(fee: Str, scene: fn()) {
  with_files(deal_json.replace(`"grid"`, "\"lab_fee\": {fee}, \"grid\""), findings_json, scene)
}

// Each stone is sold as 1.00 ct unheated. The last is found heated, and so is worth half.
fn with_small_deal(lab_fee: Price, scene: fn(), ids: [Name] = ["A"]) {
  agreed = Deal { ..flat_rate_deal(ids.map(id => stone(id, 1))), lab_fee }
  findings: Findings = Map.of(ids.last_items(1), id => (id, heated()))
  with_files(json.encode(agreed), json.encode(findings), scene)
}

// Each of these writes one file anew, and it stays that way for the rest of the scene.
fn run_with_deal_changed(from: Str, to: Str) -> CommandResult {
  write_file("deal", deal_json.replace(from, to))
  run_command("deal findings")
}

fn run_with_findings(findings: Str) -> CommandResult {
  write_file("findings", findings)
  run_command("deal findings")
}

fn run_with_offers_json(offers: [u8], options: Str = "") -> CommandResult {
  write_file("offers", offers)
  run_command("deal findings --replacements offers {options}")
}

fn run_with_offers(offers: [(Text, Offer)], options: Str = "") -> CommandResult {
  run_with_offers_json(json.encode(Map.of_pairs(offers)), options)
}

fn refusal(exit_code: u8, message: Str) -> CommandResult {
  CommandResult { exit_code, stderr: "regrade: {message}\n" }
}

// For finding a row of a table: the lines, without the padding that lines up the columns.
fn rows(run: CommandResult) -> List<Text> { run.stdout.lines().map(without_padding) }

fn without_padding(line: Str) -> Text { line.words().list().join(" ") }

// For checking the figures: the exact lines of the last paragraph, or of the last few.
fn ending(run: CommandResult, paragraphs: Size = 1) -> List<Text> {
  printed = run.stdout.strip_suffix("\n") else panic("a statement ends with a line break")
  last = printed.split_text("\n\n").list().last_items(paragraphs).join("\n\n")
  last.split('\n').map(line => copy line)
}

test "the sample's statement" with scenarios {
  with_sample(() => {
    expect run_command("deal findings") == CommandResult { stdout: sample_statement.utf8_lossy() }
  })
}

test "the command prints the model's statement for a varied parcel" (seed: u32, choice: u8)
    with scenarios {
  parcel = drawn_parcels(seed, 1)[0]
  outcome = expected_outcome(parcel)
  returned = outcome.chosen_returns(choice)
  with_files(json.encode(parcel.deal), json.encode(parcel.findings), () => {
    expect run_command("deal findings" + returned.map(name => " --return '{name}'").join(""))
      == CommandResult { stdout: expected_statement(parcel, outcome, returned) }
  })
}

// The price is the grid's total, so each figure can be checked by hand.
test "a statement with a mixed set, a fake, a gain and a weight in thousandths" with scenarios {
  deal = """
    \{"price": 1852.50, "weight_tolerance": 0.005, "max_loss_percent": 12.5,
     "grid": \{"none": [\{"from": 0, "per_carat": 400}], "oil": [\{"from": 0, "per_carat": 100}],
              "glass": [\{"from": 0, "per_carat": 0}]},
     "singles": [\{"id": "fake", "weight": 1, "treatment": "none"},
                 \{"id": "edge", "weight": 1, "treatment": "none"},
                 \{"id": "gain", "weight": 0.4, "treatment": "oil"}],
     "sets": [\{"name": "duo", "premium_percent": 1.25,
               "terms": \{"max_spread": 1, "min_weight": 2, "same_treatment": false},
               "stones": [\{"id": "D1", "weight": 2, "treatment": "none"},
                          \{"id": "D2", "weight": 2, "treatment": "oil"}]}]}
    """
  findings = """
    \{"fake": \{"treatment": "glass"}, "edge": \{"weight": 0.875}, "gain": \{"treatment": "none"},
     "D1": \{"weight": 1.995}, "D2": \{"weight": 1.994}}
    """
  with_files(deal, findings, () => {
    expect run_command("deal findings --return fake") == CommandResult {
      stdout: """
        Stone   Set  Described      Counted            Share   Revised
          fake       1.000 ct none  1.000 ct glass    400.00      0.00
          edge       1.000 ct none  0.875 ct none     400.00    350.00
          gain       0.400 ct oil   0.400 ct none      40.00    160.00
          D1    duo  2.000 ct none  as described      810.00    800.00
          D2    duo  2.000 ct oil   1.994 ct oil      202.50    199.40
        Total                                       1,852.50  1,509.40

        Sets:
          duo  loses its premium: a member is too light

        Returnable:
          fake  has a worse treatment than described

        Refund if every stone is kept: 343.10
        Refund on returning fake: 400.00

        """,
    }
  })
}

test "the statement says which member the laboratory rejected" with scenarios {
  with_sample(() => {
    printed = run_with_findings(`{"R1": {"matches_set": false}, "R2": {}}`).stdout
    expect printed.contains("0.800 ct heated    doesn't match its set")
    expect printed.contains("0.820 ct heated    as described")
    expect run_with_findings(`{"R1": {"weight": 0.85, "matches_set": false}}`).stdout
      .contains("0.800 ct heated    0.850 ct heated, doesn't match its set")
  })
}

test "with no findings, nothing is owed" with scenarios {
  with_sample(() => {
    expect ending(run_with_findings(`{}`), paragraphs: 2)
      == ["Returnable: none", "", "Refund if every stone is kept: 0.00"]
  })
}

test "--return adds the refund for sending back singles and whole sets" with scenarios {
  with_sample(() => {
    last_line = "Refund on returning S1, ovals: 10,164.14\n"
    expect run_command("deal findings --return S1 --return ovals")
      == CommandResult { stdout: sample_statement.utf8_lossy() + last_line }
    expect run_command("deal findings --return O2")
      == refusal(1, `"O2" can only go back with its whole set, "ovals"`)
    expect run_command("deal findings --return rounds")
      == refusal(1, `"rounds" isn't a returnable stone or set`)
  })
}

test "files that contradict themselves or each other exit with 1" with scenarios {
  with_sample(() => {
    expect run_with_findings(`{"S9": {}}`)
      == refusal(1, `there is a finding for "S9", but no such stone in the parcel`)
    expect run_with_findings(`{"S1": {"treatment": "dyed"}}`)
      == refusal(1, `the grid has no prices for "dyed", the treatment of "S1"`)
    expect run_with_deal_changed("S3", "O1")
      == refusal(1, `more than one stone or set is called "O1"`)
  })
}

test "each other refusal of a deal says what's wrong" with scenarios {
  with_sample(() => {
    expect run_with_findings(`{"S1": {"matches_set": false}}`)
      == refusal(1, `"S1" is found not to match its set, but it isn't in one`)
    write_file("findings", findings_json)
    expect run_with_deal_changed("0.75", "0.81") == refusal(
      1,
      `the set "rounds" doesn't match even as the seller describes it: a member is too light`,
    )
    expect run_with_deal_changed("450", "0")
      == refusal(1, `the grid gives "R1" no value as described, so it has no share to adjust`)
    expect run_with_deal_changed("2.03", "4000000")
      == refusal(1, `the value of "S1" is too large to work out exactly`)

    write_file("deal", `{"price": 1, "weight_tolerance": 0, "max_loss_percent": 0, "grid": {}}`)
    expect run_with_findings(`{}`) == refusal(1, "the parcel has no stones")

    write_file("deal", deal_json.replace("15000.00", "90000000000000000"))
    expect run_with_findings(`{"S1": {"weight": 3}}`)
      == refusal(1, "the revised shares are too large to add up")
  })
}

test "findings that are missing, misspelled, repeated or out of range exit with 2" with scenarios {
  with_sample(() => {
    expect run_command("deal x") == refusal(2, "x: no such file or folder")
    expect run_with_findings(`{"S1": {"treatmnet": "heated"}}`) == refusal(
      2,
      "findings: S1.treatmnet: line 1: treatmnet isn't allowed here. Did you mean treatment?",
    )
    expect run_with_findings(`{"S1": {"weight": 1}, "S1": {}}`)
      == refusal(2, "findings: S1: appears twice")
    expect run_with_findings(`{"S1": {"weight": 0}}`)
      == refusal(2, "findings: S1.weight: must be above 0")
    expect run_with_findings(`{"S1": {"weight": 1.9999}}`)
      == refusal(2, "findings: S1.weight: must have at most 3 digits after the point")
  })
}

test "a deal with a number out of range exits with 2" with scenarios {
  with_sample(() => {
    expect run_with_deal_changed("15000.00", "-1") == refusal(2, "deal: price: can't be negative")
    expect run_with_deal_changed(": 20,", ": 101,")
      == refusal(2, "deal: max_loss_percent: can't be above 100")
    expect run_with_deal_changed(`"from": 2`, `"from": 1`)
      == refusal(2, "deal: grid.unheated: must start from 0 carats and rise in weight")
  })
}

// The claims take these rules for granted, so loosening one would leave them all true.
test "a deal is refused just outside each rule of its types" with scenarios {
  with_sample(() => {
    expect run_with_deal_changed(": 0.02,", ": -0.001,")
      == refusal(2, "deal: weight_tolerance: can't be negative")
    expect run_with_deal_changed(": 15,", ": -0.01,")
      == refusal(2, "deal: sets[0].premium_percent: can't be negative")
    expect run_with_deal_changed("S3", " ") == refusal(2, "deal: singles[2].id: can't be blank")
    expect run_with_deal_changed(`"from": 0,`, `"from": 0.001,`)
      == refusal(2, "deal: grid.unheated: must start from 0 carats and rise in weight")
    expect run_with_deal_changed(`{"id": "R1", "weight": 0.80, "treatment": "heated"},`, "")
      == refusal(2, "deal: sets[1].stones: must have at least two stones")
  })
}

test "a set whose terms give no least weight has none" with scenarios {
  with_sample(() => {
    expect run_with_findings(`{"O1": {"weight": 0.001}, "O2": {"weight": 0.001}}`).stdout
      .contains("ovals   keeps its premium")
  })
}

test "a stone's id can't forge a line of the statement" with scenarios {
  with_sample(() => {
    printed = run_with_deal_changed("S3", `S3\nRefund: 9.99`).stdout
    expect printed.lines().count(line => line.starts_with("Refund")) == 1
  })
}

test "a name can't forge a line from the set, return or refund lines, or a refusal" with scenarios {
  with_sample(() => {
    write_file("deal", deal_json.replace("ovals", `ov\nals`).replace("O1", `O\n1`))
    write_file("findings", findings_json.replace("O1", `O\n1`))
    printed = run_command("deal findings --return 'ov\nals'").stdout
    expect printed.lines().size == sample_statement.utf8_lossy().lines().size + 1
    expect run_command("deal findings --return O2").stderr.lines().size == 1
  })
}

test "a stone's id can't pass for the total or the refund" with scenarios {
  with_sample(() => {
    with_total = run_with_deal_changed("S3", "Total").stdout
    expect with_total.lines().count(line => line.starts_with("Total")) == 1
    with_refund = run_with_deal_changed("S3", "Refund if every stone is kept: 0.00").stdout
    expect with_refund.lines().count(line => line.starts_with("Refund")) == 1
  })
}

test "a stone that stays can't pass for one that's returnable" with scenarios {
  with_sample(() => {
    for id in ["S1 ", `S1\u200f`] {
      printed = run_with_deal_changed("S3", id).stdout
      expect printed.lines().count(line => line.trim().starts_with("S1 ") and line.contains(" ct "))
        == 1
    }
  })
}

test "one very long id doesn't make a huge statement" with scenarios {
  with_sample(() => {
    printed = run_with_deal_changed("S3", "x".repeat(10_000)).stdout
    expect 10_000 < printed.size < 10_000 + 2 * sample_statement.size
  })
}

test "the sample's exchange" with scenarios {
  with_sample(() => {
    expect run_with_offers_json(offers_json)
      == CommandResult { stdout: sample_exchange.utf8_lossy() }
  })
}

test "with an empty file of offers, the statement is as with none" with scenarios {
  with_sample(() => {
    expect run_with_offers_json(`{}`) == CommandResult { stdout: sample_statement.utf8_lossy() }
  })
}

test "one member is exchanged alone, and its set's premium comes back" with scenarios {
  with_sample(() => {
    offers: List<(Text, Offer)> = [("O2", offer("N1", 1.23))]
    run = run_with_offers(offers)
    expect rows(run).has("O1 ovals 1.210 ct unheated as described 2,232.17 2,232.17")
    expect rows(run).has("O2 ovals 1.240 ct unheated replaced by N1 2,287.51 2,287.51")
    expect rows(run).has("ovals keeps its premium")
    expect rows(run).has("O2 N1 1.230 ct unheated accepted")
    expect ending(run, paragraphs: 2) == [
      "Returnable:",
      "  S1  lost more of its value than agreed",
      "",
      "Refund without the replacements: 4,002.24",
      "Refund if every stone is kept: 2,484.45",
    ]
    expect run_with_offers(offers, "--return S1").stdout
      == run.stdout + "Refund on returning S1: 5,644.46\n"
    expect run_with_offers(offers, "--return ovals")
      == refusal(1, `"ovals" isn't a returnable stone or set`)
    expect run_with_offers(offers, "--return N1")
      == refusal(1, `"N1" isn't a returnable stone or set`)
  })
}

test "a bigger stone counts for no more than was paid" with scenarios {
  with_sample(() => {
    run = run_with_offers([("S1", offer("N2", 2.50))])
    expect rows(run).has("S1 2.030 ct unheated replaced by N2 5,644.46 5,644.46")
    expect rows(run).has("O1 goes back with its set")
    expect ending(run)
      == ["Refund without the replacements: 4,002.24", "Refund if every stone is kept: 1,501.91"]
  })
}

test "two lesser stones are accepted and revalued" with scenarios {
  with_sample(() => {
    run = run_with_offers([("S1", offer("N2", 2.00)), ("O2", offer("N1", 1.20))])
    expect rows(run).has("S1 2.030 ct unheated replaced by N2 5,644.46 5,561.04")
    expect rows(run).has("O2 ovals 1.240 ct unheated replaced by N1 2,287.51 2,213.72")
    expect ending(run, paragraphs: 2) == [
      "Returnable: none",
      "",
      "Refund without the replacements: 4,002.24",
      "Refund if every stone is kept: 141.33",
    ]
  })
}

test "declined offers are listed, and leave the rest of the statement alone" with scenarios {
  with_sample(() => {
    offers: List<(Text, Offer)> = [
      ("R2", offer("N3", 0.82, "heated")),
      ("O2", offer("N1", 1.30)),
      ("S1", offer("N2", 1.99)),
    ]
    listed = """
      Replacements:
        S1  N2  1.990 ct unheated  declined: would be returnable
        O2  N1  1.300 ct unheated  declined: the set would not match
        R2  N3  0.820 ct heated    declined: nothing to put right

      Returnable:
      """
    expected = sample_statement.utf8_lossy()
      .replace("Returnable:", listed)
      .replace("Refund if", "Refund without the replacements: 4,002.24\nRefund if")
    expect run_with_offers(offers) == CommandResult { stdout: expected }
    expect run_with_offers(offers, "--return ovals").stdout
      == expected + "Refund on returning ovals: 7,004.13\n"
  })
}

test "an offer for a sound member brings down its set's other offer, and no more" with scenarios {
  with_sample(() => {
    run = run_with_offers([
      ("S1", offer("N2", 2.03)),
      ("O1", offer("N4", 1.21)),
      ("O2", offer("N1", 1.24)),
    ])
    expect rows(run).has("S1 N2 2.030 ct unheated accepted")
    expect rows(run).has("O1 N4 1.210 ct unheated declined: takes away a sound stone")
    expect rows(run).has("O2 N1 1.240 ct unheated declined: takes away a sound stone")
    expect ending(run)
      == ["Refund without the replacements: 4,002.24", "Refund if every stone is kept: 1,501.91"]
  })
}

test "a set that has only lost its premium can be put right" with scenarios {
  with_sample(() => {
    write_file("findings", `{"R1": {"matches_set": false}}`)
    matching = run_with_offers_json(`{"R1": {"id": "N5", "weight": 0.80, "treatment": "heated"}}`)
    expect rows(matching).has("R1 N5 0.800 ct heated accepted")
    expect ending(matching)
      == ["Refund without the replacements: 77.96", "Refund if every stone is kept: 0.00"]

    rejected = run_with_offers_json(
      `{"R1": {"id": "N5", "weight": 0.80, "treatment": "heated", "matches_set": false}}`
    )
    expect rows(rejected).has("R1 N5 0.800 ct heated declined: the set would not match")
    expect ending(rejected, paragraphs: 2) == [
      "Returnable: none",
      "",
      "Refund without the replacements: 77.96",
      "Refund if every stone is kept: 77.96",
    ]
  })
}

test "a whole set is exchanged for a heavier pair, but not a lighter one" with scenarios {
  with_sample(() => {
    write_file(
      "findings",
      `{"O1": {"weight": 1.10}, "O2": {"weight": 1.10, "treatment": "heated"}}`,
    )
    heavier = run_with_offers([("O1", offer("N4", 1.30)), ("O2", offer("N1", 1.32))])
    expect rows(heavier).has("O1 ovals 1.210 ct unheated replaced by N4 2,232.17 2,232.17")
    expect rows(heavier).has("O2 ovals 1.240 ct unheated replaced by N1 2,287.51 2,287.51")
    expect ending(heavier)
      == ["Refund without the replacements: 1,814.02", "Refund if every stone is kept: 0.00"]

    expect rows(run_with_offers([("O2", offer("N1", 1.32))]))
      .has("O2 N1 1.320 ct unheated declined: the set would not match")

    lighter = run_with_offers([("O1", offer("N4", 0.95)), ("O2", offer("N1", 0.97))])
    expect rows(lighter).has("O1 N4 0.950 ct unheated declined: would be returnable")
    expect rows(lighter).has("O2 N1 0.970 ct unheated declined: would be returnable")
  })
}

test "offers that contradict the deal or each other exit with 1" with scenarios {
  with_sample(() => {
    for key in ["ovals", "X9"] {
      expect run_with_offers([(key, offer("N1", 1))])
        == refusal(1, "there is an offer for \"{key}\", but no such stone in the parcel")
    }

    expect run_with_offers([("S1", offer("S3", 2))])
      == refusal(1, `the stone offered for "S1" is called "S3", as another stone or a set is`)
    expect run_with_offers([("S1", offer("rounds", 2))])
      == refusal(1, `the stone offered for "S1" is called "rounds", as another stone or a set is`)
    expect run_with_offers([("S1", offer("S1", 2))])
      == refusal(1, `the stone offered for "S1" is called "S1", as another stone or a set is`)
    expect run_with_offers([("S1", offer("N1", 2)), ("O2", offer("N1", 1.24))])
      == refusal(1, `the stone offered for "O2" is called "N1", as another stone or a set is`)
    expect run_with_offers([("S3", offer("N1", 1.4, "glass"))]) == refusal(
      1,
      `with the offered replacements, the grid has no prices for "glass", the treatment of "S3"`,
    )
    expect run_with_offers([("S1", Offer { ..offer("N1", 2), matches_set: false })]) == refusal(
      1,
      `with the offered replacements, "S1" is found not to match its set, but it isn't in one`,
    )
    expect run_with_offers([("S3", offer("N1", 4_000_000))]) == refusal(
      1,
      `with the offered replacements, the value of "S3" is too large to work out exactly`,
    )
  })
}

test "offers that are missing, incomplete, repeated or out of range exit with 2" with scenarios {
  with_sample(() => {
    expect run_command("deal findings --replacements x") == refusal(2, "x: no such file or folder")
    expect run_with_offers([], "--replacements offers")
      == refusal(2, "--replacements was given twice (see --help)")
    expect run_with_offers_json(`{"S1": {"id": "N1", "treatment": "heated"}}`)
      == refusal(2, "offers: S1.weight: is needed")
    expect run_with_offers_json(`{"S1": {"id": "N1", "weight": 2}}`)
      == refusal(2, "offers: S1.treatment: is needed")
    expect run_with_offers_json(`{"S1": {"weight": 2, "treatment": "heated"}}`)
      == refusal(2, "offers: S1.id: is needed")
    expect run_with_offers_json(offers_json.replace("S1", "O2"))
      == refusal(2, "offers: O2: appears twice")
    expect run_with_offers_json(offers_json.replace("N1", " "))
      == refusal(2, "offers: O2.id: can't be blank")
    expect run_with_offers_json(offers_json.replace("1.23", "0"))
      == refusal(2, "offers: O2.weight: must be above 0")
    expect run_with_offers_json(offers_json.replace("1.23", `1.23, "match_set": false`)) == refusal(
      2,
      "offers: O2.match_set: line 2: match_set isn't allowed here. Did you mean matches_set?",
    )
  })
}

test "the fees for the sample's two failed stones change nothing but the refunds" with scenarios {
  with_lab_fee("85", () => {
    expected = sample_statement.utf8_lossy()
      .replace("Refund if", "Laboratory fees (2 failed): 170.00\nRefund if")
      .replace("4,002.24", "4,172.24")
    expect run_command("deal findings") == CommandResult { stdout: expected }
    expect run_command("deal findings --return ovals").stdout
      == expected + "Refund on returning ovals: 7,174.13\n"
  })
}

test "the fees are the same after an exchange, and count toward each refund" with scenarios {
  with_lab_fee("85", () => {
    expected = sample_exchange.utf8_lossy()
      .replace("Refund without", "Laboratory fees (2 failed): 170.00\nRefund without")
      .replace("4,002.24", "4,172.24")
      .replace("2,484.45", "2,654.45")
    expect run_with_offers_json(offers_json) == CommandResult { stdout: expected }
    expect run_with_offers_json(offers_json, "--return S1").stdout
      == expected + "Refund on returning S1: 5,814.46\n"
  })
}

test "a stone fails just beyond the tolerance, though it isn't returnable" with scenarios {
  with_lab_fee("85", () => {
    expect ending(run_with_findings(`{"S3": {"weight": 1.38}}`))
      == ["Laboratory fees (0 failed): 0.00", "Refund if every stone is kept: 0.00"]
    expect ending(run_with_findings(`{"S3": {"weight": 1.379}}`), paragraphs: 2) == [
      "Returnable: none",
      "",
      "Laboratory fees (1 failed): 85.00",
      "Refund if every stone is kept: 102.97",
    ]
  })
}

test "a better stone doesn't eat up another's fee" with scenarios {
  with_lab_fee("85", () => {
    run = run_with_findings(`{"S2": {"treatment": "unheated"}, "S3": {"weight": 1.30}}`)
    expect ending(run)
      == ["Laboratory fees (1 failed): 85.00", "Refund if every stone is kept: 85.00"]
  })
}

test "a rejected member fails, and its partner doesn't" with scenarios {
  with_lab_fee("85", () => {
    expect ending(run_with_findings(`{"R1": {"matches_set": false}, "R2": {}}`))
      == ["Laboratory fees (1 failed): 85.00", "Refund if every stone is kept: 162.96"]
  })
}

test "a stone that's both lighter and worse treated fails once" with scenarios {
  with_lab_fee("85", () => {
    expect ending(run_with_findings(`{"S1": {"weight": 1.96, "treatment": "heated"}}`))
      == ["Laboratory fees (1 failed): 85.00", "Refund if every stone is kept: 4,052.59"]
  })
}

test "with a fee of 0, the statement is as with none" with scenarios {
  with_lab_fee("0", () => {
    expect run_command("deal findings") == CommandResult { stdout: sample_statement.utf8_lossy() }
  })
}

test "the fees are given in full when the refund stops at the price" with scenarios {
  with_lab_fee("6000", () => {
    expect ending(run_command("deal findings")) == [
      "Laboratory fees (2 failed): 12,000.00",
      "Refund if every stone is kept: 15,000.00 (stops at the price, leaving out 1,002.24 of the fees)",
    ]
  })
}

test "fees that are too large to add up exit with 1" with scenarios {
  with_lab_fee("90000000000000000", () => {
    expect run_command("deal findings")
      == refusal(1, `the value of "lab_fee" is too large to work out exactly`)
  })
}

test "a fee is unreadable wherever a price would be" with scenarios {
  amount = each("-1", "85.001", "null", "true", `"free"`, "100000000000000000")
  with_lab_fee(amount, () => {
    as_fee = run_command("deal findings")
    as_price = run_with_deal_changed("15000.00", amount)
    expect as_fee
      == CommandResult { exit_code: 2, stderr: as_price.stderr.replace("price", "lab_fee") }
  })
}

// The rows as they're seen from left to right, so a Hebrew or Arabic word is written backward.
fn rows_seen(run: CommandResult, page: Page) -> List<Text> {
  run.stdout.lines().map(line => without_padding(page.lay_out(line)))
}

test "a Hebrew name that ends in a figure doesn't pass for the refund" with scenarios {
  name = "\u{5d6}\u{5d5}\u{5d2} 900.00"
  with_sample(() => {
    write_file("deal", deal_json.replace("ovals", name))
    seen = rows_seen(run_command("deal findings --return '{name}'"), each(Page.all))
    expect seen.last() == "Refund on returning 900.00 \u{5d2}\u{5d5}\u{5d6}: 7,004.13"
    expect seen[4]
      == "O1 900.00 \u{5d2}\u{5d5}\u{5d6} 1.210 ct unheated as described 2,232.17 1,941.02"
  })
}

fn with_hebrew_treatments(file: [u8]) -> List<u8> {
  file
    .replace("unheated", `\u05d8\u05d1\u05e2\u05d9`)
    .replace("heated", `\u05de\u05d7\u05d5\u05de\u05dd`)
}

test "Hebrew treatments leave the original share before the revised one" with scenarios {
  with_sample(() => {
    write_file("deal", with_hebrew_treatments(deal_json))
    write_file("findings", with_hebrew_treatments(findings_json))
    seen = rows_seen(run_command("deal findings"), each(Page.all))
    unheated = "\u{5d9}\u{5e2}\u{5d1}\u{5d8}"
    expect seen[1] == "S1 2.030 ct {unheated} 1.960 ct {unheated} 5,644.46 3,144.13"
    expect seen.last() == "Refund if every stone is kept: 4,002.24"
  })
}

test "Arabic digits and letters, and a Hebrew id, leave an exchange in order" with scenarios {
  old_id = "\u{663}\u{664}"
  with_sample(() => {
    write_file("deal", deal_json.replace("O2", old_id).replace("ovals", `\u0632\u0648\u062c`))
    write_file("findings", findings_json.replace("O2", old_id))
    run = run_with_offers_json(offers_json.replace("O2", old_id).replace("N1", `\u05d0\u05d1`))
    seen = rows_seen(run, each(Page.all))
    (set, new_id) = ("\u{62c}\u{648}\u{632}", "\u{5d1}\u{5d0}")
    expect seen[5] == "{old_id} {set} 1.240 ct unheated replaced by {new_id} 2,287.51 2,287.51"
    expect seen.has("{old_id} {new_id} 1.230 ct unheated accepted")
    expect seen.last() == "Refund if every stone is kept: 2,484.45"
  })
}

test "a return that stops at the price says how much of the fees it leaves out" with scenarios {
  with_small_deal(85, () => {
    expect ending(run_command("deal findings --return A")) == [
      "Laboratory fees (1 failed): 85.00",
      "Refund if every stone is kept: 1,585.00",
      "Refund on returning A: 3,000.00 (stops at the price, leaving out 85.00 of the fees)",
    ]
  })
}

test "with no fee, a return of the whole parcel has no note" with scenarios {
  with_small_deal(0, () => {
    expect ending(run_command("deal findings --return A")).last()
      == "Refund on returning A: 3,000.00"
  })
}

test "a refund that only just reaches the price has no note" with scenarios {
  with_small_deal(1500, () => {
    expect ending(run_command("deal findings")).last() == "Refund if every stone is kept: 3,000.00"
  })
}

test "each refund leaves out its own part of the fees" with scenarios {
  with_small_deal(1600, () => {
    expect ending(run_command("deal findings --return A")) == [
      "Laboratory fees (1 failed): 1,600.00",
      "Refund if every stone is kept: 3,000.00 (stops at the price, leaving out 100.00 of the fees)",
      "Refund on returning A: 3,000.00 (stops at the price, leaving out 1,600.00 of the fees)",
    ]
    expect ending(run_with_offers([("A", offer("N", 1))])) == [
      "Laboratory fees (1 failed): 1,600.00",
      "Refund without the replacements: 3,000.00 (stops at the price, leaving out 100.00 of the fees)",
      "Refund if every stone is kept: 1,600.00",
    ]
  })
}

const twins: List<Name> = ["S1", "S1\u{2800}", "Caf\u{e9}", "Cafe\u{301}"]

test "stones whose ids would look the same are told apart" with scenarios {
  with_small_deal(0, ids: twins, () => {
    run = run_command("deal findings")
    expect run.stdout.lines()[1..5].map(line => line.trim().cut(' ').0)
      == ["S1", `"S1\u{2800}"`, "Caf\u{e9}", `"Cafe\u{301}"`]
    expect ending(run) == ["Refund if every stone is kept: 375.00"]
    expect ending(run_command("deal findings --return Cafe\u{301}")).last()
      == `Refund on returning "Cafe\u{301}": 750.00`
    expect run_command("deal findings --return Caf\u{e9}")
      == refusal(1, "\"Caf\u{e9}\" isn't a returnable stone or set")
  })
}
