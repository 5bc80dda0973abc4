// What the command prints of the laboratory's fees: which stones fail, where a refund stops at the
// price, and which fees it refuses.
import server/scenarios { CommandResult, run_command, write_file }
import ./main {
  deal_json, ending, offers_json, refusal, rows, run_with_deal_changed, run_with_findings,
  run_with_offers, run_with_offers_json, sample_exchange, sample_statement, with_lab_fee,
  with_sample, with_small_deal,
}
import ./samples { offer }

test "the fees for the sample's two failed stones change nothing but the refunds" with scenarios {
  with_lab_fee("85", () => {
    expected = sample_statement.utf8_lossy()
      .replace("Refund if", "Laboratory fees (2 failed): 170.00\nRefund if")
      .replace("4,002.24", "4,172.24")
    expect run_command("deal findings") == CommandResult { stdout: expected }
    expect run_command("deal findings --return ovals").stdout
      == expected + "Refund on returning ovals: 7,174.13\n"
  })
}

test "the fees are the same after an exchange, and count toward each refund" with scenarios {
  with_lab_fee("85", () => {
    expected = sample_exchange.utf8_lossy()
      .replace("Refund without", "Laboratory fees (2 failed): 170.00\nRefund without")
      .replace("4,002.24", "4,172.24")
      .replace("2,484.45", "2,654.45")
    expect run_with_offers_json(offers_json) == CommandResult { stdout: expected }
    expect run_with_offers_json(offers_json, "--return S1").stdout
      == expected + "Refund on returning S1: 5,814.46\n"
  })
}

test "with a fee of 0, the statement is as with none" with scenarios {
  with_lab_fee("0", () => {
    expect run_command("deal findings") == CommandResult { stdout: sample_statement.utf8_lossy() }
  })
}

test "a stone fails just beyond the tolerance, though it isn't returnable" with scenarios {
  with_lab_fee("85", () => {
    expect ending(run_with_findings(`{"S3": {"weight": 1.38}}`))
      == ["Laboratory fees (0 failed): 0.00", "Refund if every stone is kept: 0.00"]
    expect ending(run_with_findings(`{"S3": {"weight": 1.379}}`), paragraphs: 2) == [
      "Returnable: none",
      "",
      "Laboratory fees (1 failed): 85.00",
      "Refund if every stone is kept: 102.97",
    ]
  })
}

test "a better stone doesn't eat up another's fee" with scenarios {
  with_lab_fee("85", () => {
    run = run_with_findings(`{"S2": {"treatment": "unheated"}, "S3": {"weight": 1.30}}`)
    expect ending(run)
      == ["Laboratory fees (1 failed): 85.00", "Refund if every stone is kept: 85.00"]
  })
}

test "a rejected member fails, and its partner doesn't" with scenarios {
  with_lab_fee("85", () => {
    expect ending(run_with_findings(`{"R1": {"matches_set": false}, "R2": {}}`))
      == ["Laboratory fees (1 failed): 85.00", "Refund if every stone is kept: 162.96"]
  })
}

test "a stone that's both lighter and worse treated fails once" with scenarios {
  with_lab_fee("85", () => {
    expect ending(run_with_findings(`{"S1": {"weight": 1.96, "treatment": "heated"}}`))
      == ["Laboratory fees (1 failed): 85.00", "Refund if every stone is kept: 4,052.59"]
  })
}

test "the fees are given in full when the refund stops at the price" with scenarios {
  with_lab_fee("6000", () => {
    expect ending(run_command("deal findings")) == [
      "Laboratory fees (2 failed): 12,000.00",
      "Refund if every stone is kept: 15,000.00 (stops at the price, leaving out 1,002.24 of the fees)",
    ]
  })
}

test "a return that stops at the price says how much of the fees it leaves out" with scenarios {
  with_small_deal(85, () => {
    expect ending(run_command("deal findings --return A")) == [
      "Laboratory fees (1 failed): 85.00",
      "Refund if every stone is kept: 1,585.00",
      "Refund on returning A: 3,000.00 (stops at the price, leaving out 85.00 of the fees)",
    ]
  })
}

test "with no fee, a return of the whole parcel has no note" with scenarios {
  with_small_deal(0, () => {
    expect ending(run_command("deal findings --return A")).last()
      == "Refund on returning A: 3,000.00"
  })
}

test "a refund that only just reaches the price has no note" with scenarios {
  with_small_deal(1500, () => {
    expect ending(run_command("deal findings")).last() == "Refund if every stone is kept: 3,000.00"
  })
}

test "each refund leaves out its own part of the fees" with scenarios {
  with_small_deal(1600, () => {
    expect ending(run_command("deal findings --return A")) == [
      "Laboratory fees (1 failed): 1,600.00",
      "Refund if every stone is kept: 3,000.00 (stops at the price, leaving out 100.00 of the fees)",
      "Refund on returning A: 3,000.00 (stops at the price, leaving out 1,600.00 of the fees)",
    ]
    expect ending(run_with_offers([("A", offer("N", 1))])) == [
      "Laboratory fees (1 failed): 1,600.00",
      "Refund without the replacements: 3,000.00 (stops at the price, leaving out 100.00 of the fees)",
      "Refund if every stone is kept: 1,600.00",
    ]
  })
}

test "all three refunds can stop at the price" with scenarios {
  with_lab_fee("7000", () => {
    expect ending(run_with_offers_json(offers_json, "--return S1")) == [
      "Laboratory fees (2 failed): 14,000.00",
      "Refund without the replacements: 15,000.00 (stops at the price, leaving out 3,002.24 of the fees)",
      "Refund if every stone is kept: 15,000.00 (stops at the price, leaving out 1,484.45 of the fees)",
      "Refund on returning S1: 15,000.00 (stops at the price, leaving out 4,644.46 of the fees)",
    ]
  })
}

test "a price of 0 leaves out all the fees, and the same stones are returnable" with scenarios {
  with_sample(() => {
    write_file("deal", deal_json.replace("15000.00", `0, "lab_fee": 85`))
    run = run_command("deal findings --return ovals")
    expect rows(run)[1..=8].all(row => row.ends_with(" 0.00 0.00"))
    expect ending(run, paragraphs: 2) == [
      "Returnable:",
      "  S1  lost more of its value than agreed",
      "  O1  goes back with its set",
      "  O2  has a worse treatment than described",
      "",
      "Laboratory fees (2 failed): 170.00",
      "Refund if every stone is kept: 0.00 (stops at the price, leaving out 170.00 of the fees)",
      "Refund on returning ovals: 0.00 (stops at the price, leaving out 170.00 of the fees)",
    ]
  })
}

test "fees that are too large to add up exit with 1" with scenarios {
  with_lab_fee("90000000000000000", () => {
    expect run_command("deal findings")
      == refusal(1, `the value of "lab_fee" is too large to work out exactly`)
  })
}

test "a fee is unreadable wherever a price would be" with scenarios {
  amount = each("-1", "85.001", "null", "true", `"free"`, "100000000000000000")
  with_lab_fee(amount, () => {
    as_fee = run_command("deal findings")
    as_price = run_with_deal_changed("15000.00", amount)
    expect as_fee
      == CommandResult { exit_code: 2, stderr: as_price.stderr.replace("price", "lab_fee") }
  })
}
