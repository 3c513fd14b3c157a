// The reports of the `compare` command.
import json
import server/scenarios { run_command, write_file }
import ../main { printed, with_files }
import ./claims {
  burnt_kitchen, claim_of, leak_claim, lines_of, lost, standard_claims, standard_claims_called,
}
import ./files { endorsement, plus, quake, rainy, sewer, standard, wording }

const compare_standard =
  "compare claims --rule proximate --old-wording standard --new-wording standard"

test "compare shows the clauses, verdicts and totals that differ" with scenarios {
  expected = """
    Old: Standard
    New: Standard + Plus
    Rule: proximate

    Clause      Difference
    quake       removed
    quake-fire  removed
    freezing    changed
    backup      added

    Claim   Item        Amount  Verdict       Why
    tremor  wall     12,000.00  was excluded  earthquake is excluded [quake]
                                now covered   earthquake is covered [buildings]
    drain   sofa        900.00  was excluded  sewer is excluded [water]
                                now covered   sewer is covered [contents, backup]
    frost   ceiling   1,800.00  was covered   cold is covered [buildings]
                                now disputed  cold is covered [buildings]; cold is excluded [freezing]; unknown: heated

    Total           Old        New      Change
    covered   21,250.75  32,350.75  +11,100.00
    excluded  18,900.00   6,000.00  -12,900.00
    disputed   3,000.00   4,800.00   +1,800.00
    claimed   43,150.75  43,150.75        0.00

    Perils that the old policy never names: burst_pipe
    Perils that the new policy never names: burst_pipe, earthquake

    """
  with_files([standard, plus, standard_claims], () => {
    expect run_command("{compare_standard} --new-endorsement plus") == printed(expected)
    expect run_command("{compare_standard} --old-endorsement plus").stdout.contains("-11,100.00")
    expect run_command(compare_standard).stdout.contains("No verdict changes.")
  })
}

test "compare goes by each side's wording, and by the rule that's chosen" with scenarios {
  (rule, was) = each(
    ("proximate", "porch  3,000.00  was disputed"),
    ("anti-concurrent", "porch  3,000.00  was excluded"),
    ("apportioned", "porch (rot share)  1,000.00  was excluded"),
    ("concurrent", "No verdict changes."),
  )
  command = "compare - --rule {rule} --old-wording standard --new-wording rotproof"
  with_files([standard], () => {
    write_file("rotproof", standard.text.replace(`["wear", "rot"]`, `["wear"]`))
    expect run_command(command, input: standard_claims_called("gale")).stdout.contains(was)
  })
}

test "compare lists no part that keeps its verdict on different grounds" with scenarios {
  before = [
    `{"id": "buildings", "kind": "grant", "property": ["dwelling"], `
      + `"text": "We insure the dwelling."}`,
    `{"id": "wear", "kind": "exclusion", "perils": ["rot", "wear"]}`,
    `{"id": "rain", "kind": "exclusion", "perils": ["rain"]}`,
  ]
  after = [
    `{"id": "buildings", "kind": "grant", "property": ["dwelling"], `
      + `"text": "We insure your home."}`,
    `{"id": "wear", "kind": "exclusion", "perils": ["wear", "rot"]}`,
    `{"id": "wet", "kind": "exclusion", "perils": ["rain"]}`,
  ]
  input = lines_of([leak_claim])
  expected = """
    Old: Old
    New: New
    Rule: proximate

    Clause     Difference
    buildings  reworded
    rain       removed
    wet        added

    No verdict changes.

    Total        Old     New  Change
    covered     0.00    0.00    0.00
    excluded  800.00  800.00    0.00
    disputed    0.00    0.00    0.00
    claimed   800.00  800.00    0.00

    """
  with_files([wording("old", before, name: "Old"), wording("new", after, name: "New")], () => {
    expect run_command("compare - --rule proximate --old-wording old --new-wording new", input)
      == printed(expected)
  })
}

test "compare credits the exception that won a claim" with scenarios {
  command =
    "compare - --rule concurrent --old-wording sewer --old-endorsement Dry --new-wording sewer"
  floor = lost("floor", "dwelling", 900, "wind sewer")
  input = lines_of([claim_of("both", [floor], facts: `{"vacant": true}`)])
  expected = """
    Old: Home + Dry
    New: Home
    Rule: concurrent

    Clause  Difference
    backup  added

    Claim  Item   Amount  Verdict       Why
    both   floor  900.00  was excluded  sewer is excluded [water]
                          now covered   wind is covered [buildings]; sewer has an exception [backup]; outweighs [vacancy]

    Total        Old     New   Change
    covered     0.00  900.00  +900.00
    excluded  900.00    0.00  -900.00
    disputed    0.00    0.00     0.00
    claimed   900.00  900.00     0.00

    """
  with_files([sewer, endorsement("Dry", [`{"remove": "backup"}`])], () => {
    expect run_command(command, input) == printed(expected)
  })
}

test "adding an ensuing exception doesn't win a claim that rain loses" with scenarios {
  command =
    "compare - --rule proximate --old-wording quake --old-endorsement NoFire --new-wording quake"
  input = lines_of([
    claim_of("tremor", [burnt_kitchen(9000)], "earthquake>rain>fire"),
    claim_of("blaze", [burnt_kitchen(4000)], "earthquake>fire"),
  ])
  expected = """
    Old: Home + NoFire
    New: Home
    Rule: proximate

    Clause      Difference
    quake-fire  added

    Claim  Item       Amount  Verdict       Why
    blaze  kitchen  4,000.00  was excluded  earthquake is excluded [quake]
                              now covered   earthquake is set aside [quake-fire]; fire is covered [buildings]

    Total           Old        New     Change
    covered        0.00   4,000.00  +4,000.00
    excluded  13,000.00   9,000.00  -4,000.00
    disputed       0.00       0.00       0.00
    claimed   13,000.00  13,000.00       0.00

    Perils that the old policy never names: fire

    """
  with_files([quake, endorsement("NoFire", [`{"remove": "quake-fire"}`])], () => {
    expect run_command(command, input) == printed(expected)
  })
}

test "compare prints JSON" with scenarios {
  with_files([standard, plus, standard_claims], () => {
    report = json.parse(run_command("{compare_standard} --new-endorsement plus --json").stdout)
    expect report.at("before").at("totals").at("covered").json() == "21250.75"
    expect report.at("after").at("totals").at("covered").json() == "32350.75"
    expect report.at("clauses").item(0).json() == `{"clause":"quake","revision":"removed"}`

    frost = report.at("changes").item(2)
    expect frost.at("before").at("verdict").text() == "covered"
    expect frost.at("after").at("unknown_facts").json() == `["heated"]`
  })
}

test "JSON has both sides of a change, and each clause that was removed" with scenarios {
  command = "compare - --rule proximate --old-wording rainy --new-wording rainy"
  input = lines_of([leak_claim])
  expected = `{"rule":"proximate","before":{"documents":["Home"],"totals":{"claimed":800.00,`
    + `"covered":0.00,"excluded":800.00,"disputed":0.00},"unnamed":{"perils":[],`
    + `"property":[]}},"after":{"documents":["Home","Wet"],"totals":{"claimed":800.00,`
    + `"covered":800.00,"excluded":0.00,"disputed":0.00},"unnamed":{"perils":["rain"],`
    + `"property":[]}},"clauses":[{"clause":"rain","revision":"removed"},`
    + `{"clause":"opening","revision":"removed"}],"changes":[{"claim_id":"leak",`
    + `"before":{"item":"floor","amount":800.00,"verdict":"excluded",`
    + `"reason":"excluded_cause","grounds":[{"cause":"rain","status":"excluded",`
    + `"clauses":["rain"]}],"outweighed":[],"unknown_facts":[]},"after":{"item":"floor",`
    + `"amount":800.00,"verdict":"covered","reason":"covered_cause",`
    + `"grounds":[{"cause":"rain","status":"covered","clauses":["buildings"]}],`
    + `"outweighed":[],"unknown_facts":[]}}]}`
  with_files([rainy, endorsement("Wet", [`{"remove": "rain"}`])], () => {
    expect run_command("{command} --new-endorsement Wet --json", input) == printed(expected + "\n")
  })
}
