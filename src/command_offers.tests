// What the command prints with --replacements, and which offers it refuses.
import regrade { Offer }
import server/scenarios { CommandResult, run_command, write_file }
import ./main {
  ending, findings_json, offers_json, refusal, rows, run_with_offers, run_with_offers_json,
  sample_exchange, sample_statement, with_sample,
}
import ./samples { offer }

test "the sample's exchange" with scenarios {
  with_sample(() => {
    expect run_with_offers_json(offers_json)
      == CommandResult { stdout: sample_exchange.utf8_lossy() }
  })
}

test "with an empty file of offers, the statement is as with none" with scenarios {
  with_sample(() => {
    expect run_with_offers_json(`{}`) == CommandResult { stdout: sample_statement.utf8_lossy() }
  })
}

test "one member is exchanged alone, and its set's premium comes back" with scenarios {
  with_sample(() => {
    offers: List<(Text, Offer)> = [("O2", offer("N1", 1.23))]
    run = run_with_offers(offers)
    expect rows(run).has("O1 ovals 1.210 ct unheated as described 2,232.17 2,232.17")
    expect rows(run).has("O2 ovals 1.240 ct unheated replaced by N1 2,287.51 2,287.51")
    expect rows(run).has("ovals keeps its premium")
    expect rows(run).has("O2 N1 1.230 ct unheated accepted")
    expect ending(run, paragraphs: 2) == [
      "Returnable:",
      "  S1  lost more of its value than agreed",
      "",
      "Refund without the replacements: 4,002.24",
      "Refund if every stone is kept: 2,484.45",
    ]
    expect run_with_offers(offers, "--return S1").stdout
      == run.stdout + "Refund on returning S1: 5,644.46\n"
    expect run_with_offers(offers, "--return ovals")
      == refusal(1, `"ovals" isn't a returnable stone or set`)
    expect run_with_offers(offers, "--return N1")
      == refusal(1, `"N1" isn't a returnable stone or set`)
  })
}

test "a bigger stone counts for no more than was paid" with scenarios {
  with_sample(() => {
    run = run_with_offers([("S1", offer("N2", 2.50))])
    expect rows(run).has("S1 2.030 ct unheated replaced by N2 5,644.46 5,644.46")
    expect rows(run).has("O1 goes back with its set")
    expect ending(run)
      == ["Refund without the replacements: 4,002.24", "Refund if every stone is kept: 1,501.91"]
  })
}

test "two lesser stones are accepted and revalued" with scenarios {
  with_sample(() => {
    run = run_with_offers([("S1", offer("N2", 2.00)), ("O2", offer("N1", 1.20))])
    expect rows(run).has("S1 2.030 ct unheated replaced by N2 5,644.46 5,561.04")
    expect rows(run).has("O2 ovals 1.240 ct unheated replaced by N1 2,287.51 2,213.72")
    expect ending(run, paragraphs: 2) == [
      "Returnable: none",
      "",
      "Refund without the replacements: 4,002.24",
      "Refund if every stone is kept: 141.33",
    ]
  })
}

test "declined offers are listed, and leave the rest of the statement alone" with scenarios {
  with_sample(() => {
    offers: List<(Text, Offer)> = [
      ("R2", offer("N3", 0.82, "heated")),
      ("O2", offer("N1", 1.30)),
      ("S1", offer("N2", 1.99)),
    ]
    listed = """
      Replacements:
        S1  N2  1.990 ct unheated  declined: would be returnable
        O2  N1  1.300 ct unheated  declined: the set would not match
        R2  N3  0.820 ct heated    declined: nothing to put right

      Returnable:
      """
    expected = sample_statement.utf8_lossy()
      .replace("Returnable:", listed)
      .replace("Refund if", "Refund without the replacements: 4,002.24\nRefund if")
    expect run_with_offers(offers) == CommandResult { stdout: expected }
    expect run_with_offers(offers, "--return ovals").stdout
      == expected + "Refund on returning ovals: 7,004.13\n"
  })
}

test "an offer for a sound member brings down its set's other offer, and no more" with scenarios {
  with_sample(() => {
    run = run_with_offers([
      ("S1", offer("N2", 2.03)),
      ("O1", offer("N4", 1.21)),
      ("O2", offer("N1", 1.24)),
    ])
    expect rows(run).has("S1 N2 2.030 ct unheated accepted")
    expect rows(run).has("O1 N4 1.210 ct unheated declined: takes away a sound stone")
    expect rows(run).has("O2 N1 1.240 ct unheated declined: takes away a sound stone")
    expect ending(run)
      == ["Refund without the replacements: 4,002.24", "Refund if every stone is kept: 1,501.91"]
  })
}

test "a set that has only lost its premium can be put right" with scenarios {
  with_sample(() => {
    write_file("findings", `{"R1": {"matches_set": false}}`)
    matching = run_with_offers_json(`{"R1": {"id": "N5", "weight": 0.80, "treatment": "heated"}}`)
    expect rows(matching).has("R1 N5 0.800 ct heated accepted")
    expect ending(matching)
      == ["Refund without the replacements: 77.96", "Refund if every stone is kept: 0.00"]

    rejected = run_with_offers_json(
      `{"R1": {"id": "N5", "weight": 0.80, "treatment": "heated", "matches_set": false}}`
    )
    expect rows(rejected).has("R1 N5 0.800 ct heated declined: the set would not match")
    expect ending(rejected, paragraphs: 2) == [
      "Returnable: none",
      "",
      "Refund without the replacements: 77.96",
      "Refund if every stone is kept: 77.96",
    ]
  })
}

test "a whole set is exchanged for a heavier pair, but not a lighter one" with scenarios {
  with_sample(() => {
    write_file(
      "findings",
      `{"O1": {"weight": 1.10}, "O2": {"weight": 1.10, "treatment": "heated"}}`,
    )
    heavier = run_with_offers([("O1", offer("N4", 1.30)), ("O2", offer("N1", 1.32))])
    expect rows(heavier).has("O1 ovals 1.210 ct unheated replaced by N4 2,232.17 2,232.17")
    expect rows(heavier).has("O2 ovals 1.240 ct unheated replaced by N1 2,287.51 2,287.51")
    expect ending(heavier)
      == ["Refund without the replacements: 1,814.02", "Refund if every stone is kept: 0.00"]

    expect rows(run_with_offers([("O2", offer("N1", 1.32))]))
      .has("O2 N1 1.320 ct unheated declined: the set would not match")

    lighter = run_with_offers([("O1", offer("N4", 0.95)), ("O2", offer("N1", 0.97))])
    expect rows(lighter).has("O1 N4 0.950 ct unheated declined: would be returnable")
    expect rows(lighter).has("O2 N1 0.970 ct unheated declined: would be returnable")
  })
}

test "offers that contradict the deal or each other exit with 1" with scenarios {
  with_sample(() => {
    for key in ["ovals", "X9"] {
      expect run_with_offers([(key, offer("N1", 1))])
        == refusal(1, "there is an offer for \"{key}\", but no such stone in the parcel")
    }

    expect run_with_offers([("S1", offer("S3", 2))])
      == refusal(1, `the stone offered for "S1" is called "S3", as another stone or a set is`)
    expect run_with_offers([("S1", offer("rounds", 2))])
      == refusal(1, `the stone offered for "S1" is called "rounds", as another stone or a set is`)
    expect run_with_offers([("S1", offer("S1", 2))])
      == refusal(1, `the stone offered for "S1" is called "S1", as another stone or a set is`)
    expect run_with_offers([("S1", offer("N1", 2)), ("O2", offer("N1", 1.24))])
      == refusal(1, `the stone offered for "O2" is called "N1", as another stone or a set is`)
    expect run_with_offers([("S3", offer("N1", 1.4, "glass"))]) == refusal(
      1,
      `with the offered replacements, the grid has no prices for "glass", the treatment of "S3"`,
    )
    expect run_with_offers([("S1", Offer { ..offer("N1", 2), matches_set: false })]) == refusal(
      1,
      `with the offered replacements, "S1" is found not to match its set, but it isn't in one`,
    )
    expect run_with_offers([("S3", offer("N1", 4_000_000))]) == refusal(
      1,
      `with the offered replacements, the value of "S3" is too large to work out exactly`,
    )
  })
}

test "faults are reported in the findings first, then in reports, ids and returns" with scenarios {
  with_sample(() => {
    glass: List<(Text, Offer)> = [("S1", offer("S3", 2, "glass"))]
    expect run_with_offers(glass, "--return rounds") == refusal(
      1,
      `with the offered replacements, the grid has no prices for "glass", the treatment of "S1"`,
    )
    expect run_with_offers([("S1", offer("S3", 2))], "--return rounds")
      == refusal(1, `the stone offered for "S1" is called "S3", as another stone or a set is`)

    write_file("findings", findings_json.replace(`"S2"`, `"S9": {}, "S2"`))
    expect run_with_offers(glass, "--return rounds")
      == refusal(1, `there is a finding for "S9", but no such stone in the parcel`)
  })
}

test "offers that are missing, incomplete, repeated or out of range exit with 2" with scenarios {
  with_sample(() => {
    expect run_command("deal findings --replacements x") == refusal(2, "x: no such file or folder")
    expect run_with_offers([], "--replacements offers")
      == refusal(2, "--replacements was given twice (see --help)")
    expect run_with_offers_json(`{"S1": {"id": "N1", "treatment": "heated"}}`)
      == refusal(2, "offers: S1.weight: is needed")
    expect run_with_offers_json(`{"S1": {"id": "N1", "weight": 2}}`)
      == refusal(2, "offers: S1.treatment: is needed")
    expect run_with_offers_json(`{"S1": {"weight": 2, "treatment": "heated"}}`)
      == refusal(2, "offers: S1.id: is needed")
    expect run_with_offers_json(offers_json.replace("S1", "O2"))
      == refusal(2, "offers: O2: appears twice")
    expect run_with_offers_json(offers_json.replace("N1", " "))
      == refusal(2, "offers: O2.id: can't be blank")
    expect run_with_offers_json(offers_json.replace("1.23", "0"))
      == refusal(2, "offers: O2.weight: must be above 0")
    expect run_with_offers_json(offers_json.replace("1.23", `1.23, "match_set": false`)) == refusal(
      2,
      "offers: O2.match_set: line 2: match_set isn't allowed here. Did you mean matches_set?",
    )
  })
}
