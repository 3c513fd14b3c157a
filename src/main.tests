// These tests run the real main on a simulated machine, which has the files in examples/.
import json
import server/scenarios { CommandResult, run_command, start_command, write_file }

const standard: Str = embed "../examples/standard.json"
const plus: Str = embed "../examples/plus.json"
const claims: Str = embed "../examples/claims.jsonl"

fn with_examples(scene: fn()) {
  scenarios.run(
    main,
    autostart: false,
    files: [("standard", standard), ("plus", plus), ("claims", claims)],
    scene,
  )
}

fn refusal(message: Str) -> CommandResult {
  CommandResult { exit_code: 1, stderr: "coverage: {message}\n" }
}

test "policy shows the clauses in force, and those removed" with scenarios {
  expected = """
    Policy: Standard + Plus

    Clause        From      Meaning
    buildings     Standard  covers any peril, to dwelling
    contents      Standard  covers fire or wind or theft or sewer_backup, to contents
    water         Standard  excludes (anti-concurrent) flood or sewer_backup
    rain          Standard  excludes rain
    rain-opening  Standard  lifts rain for any peril, after wind or hail
    wear          Standard  excludes wear or rot
    freezing      Plus      excludes freezing, when not heated
    backup        Plus      lifts water for sewer_backup

    Removed     By
    quake       Plus
    quake-fire  Plus

    """
  with_examples(() => {
    expect run_command("policy --wording standard --endorsement plus")
      == CommandResult { stdout: expected }
  })
}

test "a policy that can't be read or assembled is refused" with scenarios {
  with_examples(() => {
    expect run_command("policy --wording standard --endorsement plus --endorsement plus")
      == refusal("Plus: clause backup has an id that's already been used")

    write_file("bad", standard.replace(`["rain"]`, "[]"))
    expect run_command("policy --wording bad")
      == refusal(`bad: "clauses[5].perils": can't be empty`)
    expect run_command("policy --wording x")
      == CommandResult { exit_code: 2, stderr: "coverage: \"x\": no such file or folder\n" }
  })
}

test "decide gives each item's verdict, and why" with scenarios {
  expected = """
    Policy: Standard
    Rule: proximate

    Claim   Item        Amount  Verdict   Why
    storm   roof      8,000.00  covered   wind is covered [buildings]
    storm   floor     2,450.75  covered   wind is covered [buildings]
    tremor  wall     12,000.00  excluded  earthquake is excluded [quake]
    tremor  kitchen   9,000.00  covered   earthquake is set aside [quake-fire]; fire is covered [buildings]
    drain   sofa        900.00  excluded  sewer is excluded [water]
    river   cellar    6,000.00  excluded  flood is excluded [water]; sewer is excluded [water]
    gale    porch     3,000.00  disputed  wind is covered [buildings]; rot is excluded [wear]
    frost   ceiling   1,800.00  covered   cold is covered [buildings]

    Total        Amount
    covered   21,250.75
    excluded  18,900.00
    disputed   3,000.00
    claimed   43,150.75

    Perils that the policy never names: burst_pipe

    """
  with_examples(() => {
    expect run_command("decide claims --wording standard --rule proximate")
      == CommandResult { stdout: expected }
  })
}

fn decide_input(input: Str, options: Str = "--rule proximate") -> CommandResult {
  run_command("decide - --wording standard {options}", input: input)
}

test "decide shows an item's shares, and an exclusion that the rule outweighs" with scenarios {
  gale = claims.lines()[4]
  with_examples(() => {
    expect decide_input(gale, "--rule apportioned").stdout
      .contains("porch (wind share)  2,000.00  covered")
    expect decide_input(gale, "--rule concurrent").stdout.contains("[buildings]; outweighs [wear]")
    expect decide_input(gale, "--rule anti-concurrent").stdout
      .contains("excluded  rot is excluded [wear]")
    expect decide_input(gale, "").exit_code == 2
  })
}

test "an earthquake that lets the rain in doesn't win the claim" with scenarios {
  tremor = `{"id": "tremor", "causes": [{"id": "earthquake", "peril": "earthquake"}, `
    + `{"id": "rain", "peril": "rain", "caused_by": ["earthquake"]}, `
    + `{"id": "fire", "peril": "fire", "caused_by": ["rain"]}], "items": [`
    + `{"id": "kitchen", "property": ["dwelling"], "amount": 9000, "caused_by": ["fire"]}]}`
  rule = each("proximate", "apportioned")
  with_examples(() => {
    expect decide_input(tremor, "--rule {rule}").stdout.lines()[4]
      == "tremor  kitchen  9,000.00  excluded  rain is excluded [rain]"
  })
}

test "one bad claim stops the whole report, and its line is named" with scenarios {
  storm = claims.lines()[0]
  with_examples(() => {
    expect decide_input("{storm}\n\n{storm}")
      == refusal("line 3 of the claims: storm: an earlier claim has the same id")
    expect decide_input(storm.replace(`["rain"]`, `["hail"]`))
      == refusal("line 1 of the claims: storm: no cause has the id hail")
    expect decide_input(storm.replace("8000", "-1"))
      == refusal(`line 1 of the claims: "items[0].amount": can't be negative`)
    expect decide_input(storm.replace("8000", "0.001")).exit_code == 1
    expect decide_input(claims.replace("8000", "92233720368540000")) == refusal(
      "line 2 of the claims: tremor: the amounts add up to more than 92233720368547758.07"
    )
  })
}

const compare_standard =
  "compare claims --rule proximate --old-wording standard --new-wording standard"

test "compare shows the clauses, verdicts and totals that differ" with scenarios {
  expected = """
    Old: Standard
    New: Standard + Plus
    Rule: proximate

    Clause      Difference
    quake       removed
    quake-fire  removed
    freezing    changed
    backup      added

    Claim   Item        Amount  Verdict       Why
    tremor  wall     12,000.00  was excluded  earthquake is excluded [quake]
                                now covered   earthquake is covered [buildings]
    drain   sofa        900.00  was excluded  sewer is excluded [water]
                                now covered   sewer is covered [contents, backup]
    frost   ceiling   1,800.00  was covered   cold is covered [buildings]
                                now disputed  cold is covered [buildings]; cold is excluded [freezing]; unknown: heated

    Total           Old        New      Change
    covered   21,250.75  32,350.75  +11,100.00
    excluded  18,900.00   6,000.00  -12,900.00
    disputed   3,000.00   4,800.00   +1,800.00
    claimed   43,150.75  43,150.75        0.00

    Perils that the old policy never names: burst_pipe
    Perils that the new policy never names: burst_pipe, earthquake

    """
  with_examples(() => {
    expect run_command("{compare_standard} --new-endorsement plus")
      == CommandResult { stdout: expected }
    expect run_command("{compare_standard} --old-endorsement plus").stdout.contains("-11,100.00")
    expect run_command(compare_standard).stdout.contains("No verdict changes.")
  })
}

fn json_from(arguments: Str) -> json.Doc { json.parse(run_command("{arguments} --json").stdout) }

test "policy prints JSON" with scenarios {
  with_examples(() => {
    report = json_from("policy --wording standard --endorsement plus")
    expect report.at("clauses").item(7).at("to").text() == "water"
    expect report.at("sources").at("freezing").text() == "Plus"
    expect report.at("removals").item(1).json() == `{"clause":"quake-fire","endorsement":"Plus"}`
  })
}

test "decide prints JSON" with scenarios {
  with_examples(() => {
    report = json_from("decide claims --wording standard --rule apportioned")
    expect report.at("summary").at("totals").json()
      == `{"claimed":43150.75,"covered":23250.75,"excluded":19900.00,"disputed":0.00}`
    expect report.at("claims").item(4).at("parts").item(0).json()
      == `{"item":"porch","share":"rot","amount":1000.00,"verdict":"excluded",`
        + `"reason":"excluded_cause","grounds":[{"cause":"rot","status":"excluded",`
        + `"clauses":["wear"]}],"outweighed":[],"unknown_facts":[]}`
  })
}

test "compare prints JSON" with scenarios {
  with_examples(() => {
    report = json_from("{compare_standard} --new-endorsement plus")
    expect report.at("before").at("totals").at("covered").json() == "21250.75"
    expect report.at("after").at("totals").at("covered").json() == "32350.75"
    expect report.at("clauses").item(0).json() == `{"clause":"quake","revision":"removed"}`

    frost = report.at("changes").item(2)
    expect frost.at("before").at("verdict").text() == "covered"
    expect frost.at("after").at("unknown_facts").json() == `["heated"]`
  })
}

test "a reader that goes away ends the tool with 141" with scenarios {
  with_examples(() => {
    process = start_command("policy --wording standard")
    process.close_output()
    expect process.wait_for_exit(1m) == 141
  })
}
