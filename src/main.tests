// These tests run the real main on a simulated machine, which has the files in examples/.
import json
import server/scenarios { CommandResult, run_command, start_command, write_file }
import ./coverage/amounts { Money }
import ./coverage/loss { Claim, Facts, Item }
import ./coverage/names { Id, Term }
import ./coverage/samples { causes, floor }

pub data File { name: Text, text: Text }

// Plays the scene on a machine that has just these files. There `run_command` runs the real main.
// Call this once in a test, since a thorough run only damages the input of the first scene.
pub fn with_files(files: [File], scene: fn()) {
  on_disk = files.map(file => (file.name[..], file.text.bytes))
  scenarios.run(main, autostart: false, files: on_disk, scene)
}

pub fn printed(stdout: Str) -> CommandResult { CommandResult { stdout } }

pub fn refusal(message: Str) -> CommandResult {
  CommandResult { exit_code: 1, stderr: "coverage: {message}\n" }
}

const standard: Str = embed "../examples/standard.json"
const plus: Str = embed "../examples/plus.json"
const claims: Str = embed "../examples/claims.jsonl"

fn with_examples(scene: fn()) {
  scenarios.run(
    main,
    autostart: false,
    files: [("standard", standard), ("plus", plus), ("claims", claims)],
    scene,
  )
}

fn decide_input(input: Str, options: Str = "--rule proximate") -> CommandResult {
  run_command("decide - --wording standard {options}", input: input)
}

const compare_standard =
  "compare claims --rule proximate --old-wording standard --new-wording standard"

test "decide and compare apply every endorsement, in the order given" with scenarios {
  drain = claims.lines()[2]
  with_examples(() => {
    write_file("minus", `{"name": "Minus", "amendments": [{"remove": "backup"}]}`)
    expect decide_input(drain, "--rule proximate --endorsement plus").stdout.lines()[4]
      == "drain  sofa  900.00  covered  sewer is covered [contents, backup]"
    expect decide_input(drain, "--rule proximate --endorsement plus --endorsement minus").stdout
        .lines()[4]
      == "drain  sofa  900.00  excluded  sewer is excluded [water]"

    expect run_command(
      each(
        "decide claims --rule proximate --wording standard --endorsement minus --endorsement plus",
        "{compare_standard} --old-endorsement minus --old-endorsement plus",
        "{compare_standard} --new-endorsement minus --new-endorsement plus",
      )
    ) == refusal("Minus: clause backup can't be amended, since it isn't in force")
  })
}

test "a reader that goes away ends the tool with 141" with scenarios {
  with_examples(() => {
    process = start_command("policy --wording standard")
    process.close_output()
    expect process.wait_for_exit(1m) == 141
  })
}

// Writes it to a file that has its name.
fn write_endorsement(name: Str, amendments: [Str]) {
  write_file(name, `{"name": "` + name + `", "amendments": [` + amendments.join(", ") + "]\}")
}

const capped_home: Str = embed "../examples/home.json"
const capped_plus: Str = embed "../examples/home-plus.json"
const capped_claims: Str = embed "../examples/home-claims.jsonl"

const lock = `{"name": "Lock", "amendments": [{"add": {"id": "no-alarm", "kind": "limit", `
  + `"amount": 0, "perils": ["theft"], "when": {"alarmed": false}}}]}`

fn with_capped_home(scene: fn()) {
  scenarios.run(
    main,
    autostart: false,
    files: [("home", capped_home), ("plus", capped_plus), ("lock", lock)],
    scene,
  )
}

// The lines of examples/home-claims.jsonl that have these ids, in this order.
fn claims_called(ids: Str) -> Text {
  lines = capped_claims.lines()
  ids.words()
    .map(
      id => lines.first_where(line => line.starts_with(`{"id": "` + id + `"`))
        else panic("no such claim")
    )
    .join("\n")
}

fn expect_on_capped_home(arguments: Str, claim_ids: Str, expected: Str) {
  with_capped_home(() => {
    expect run_command(arguments, input: claims_called(claim_ids))
      == CommandResult { stdout: expected }
  })
}

const price_home = "price - --rule proximate --old-wording home --new-wording home"

test "price shows the clauses, payments and totals that differ" with scenarios {
  expected = """
    Old: Home
    New: Home + Plus
    Rule: proximate

    Clause      Difference
    storm       removed
    jewels      changed
    backup      added
    backup-cap  added

    Claim  Policy   Covered  Deductible  Over limit      Paid  At stake  Why
    ring   old     9,000.00      500.00    7,000.00  1,500.00      0.00  deductible [excess]; limited by [jewels]
           new     9,000.00      500.00    5,500.00  3,000.00      0.00  deductible [excess]; limited by [jewels]
    gale   old     2,450.75    2,000.00        0.00    450.75      0.00  deductible [storm]
           new     2,450.75      500.00        0.00  1,950.75      0.00  deductible [excess]
    drain  old         0.00        0.00        0.00      0.00      0.00
           new     6,900.00      500.00    1,400.00  5,000.00      0.00  deductible [excess]; limited by [backup-cap]
    eaves  old         0.00        0.00        0.00      0.00  1,000.00
           new         0.00        0.00        0.00      0.00  2,500.00

    Total             Old        New     Change
    covered     41,571.25  48,471.25  +6,900.00
    deductible   4,620.50   2,120.50  -2,500.00
    over limit  15,000.00  16,400.00  +1,400.00
    paid        21,950.75  29,950.75  +8,000.00
    at stake     1,000.00   2,500.00  +1,500.00

    Perils that the old policy never names: fire, rain
    Perils that the new policy never names: fire, rain, wind

    """
  expect_on_capped_home(
    "{price_home} --new-endorsement plus",
    "ring small gale drain river eaves tornado",
    expected,
  )
}

test "price prints JSON" with scenarios {
  expected = `{"rule":"concurrent","before":{"documents":["Home"],"totals":{"covered":9000.00,`
    + `"deductible":500.00,"over_limit":7000.00,"paid":1500.00,"at_stake":0.00},`
    + `"unnamed":{"perils":[],"property":[]}},"after":{"documents":["Home","Plus"],`
    + `"totals":{"covered":9000.00,"deductible":500.00,"over_limit":5500.00,"paid":3000.00,`
    + `"at_stake":0.00},"unnamed":{"perils":[],"property":[]}},`
    + `"clauses":[{"clause":"storm","revision":"removed"},{"clause":"jewels",`
    + `"revision":"changed"},{"clause":"backup","revision":"added"},{"clause":"backup-cap",`
    + `"revision":"added"}],"changes":[{"claim_id":"ring",`
    + `"before":{"totals":{"covered":9000.00,"deductible":500.00,"over_limit":7000.00,`
    + `"paid":1500.00,"at_stake":0.00},"deductibles":["excess"],"waived":[],"limits":["jewels"],`
    + `"unknown_facts":[]},"after":{"totals":{"covered":9000.00,"deductible":500.00,`
    + `"over_limit":5500.00,"paid":3000.00,"at_stake":0.00},"deductibles":["excess"],`
    + `"waived":[],"limits":["jewels"],"unknown_facts":[]}}]}`
  expect_on_capped_home(
    "price - --rule concurrent --old-wording home --new-wording home --new-endorsement plus --json",
    "ring river",
    expected + "\n",
  )
}

test "price lists no claim whose deductible alone changes, but counts it" with scenarios {
  expected = """
    Old: Home + Plus
    New: Home
    Rule: proximate

    Clause      Difference
    jewels      changed
    backup      removed
    backup-cap  removed
    storm       added

    No payment changes.

    Total             Old        New     Change
    covered     30,000.00  30,000.00       0.00
    deductible     500.00   2,000.00  +1,500.00
    over limit   9,500.00   8,000.00  -1,500.00
    paid        20,000.00  20,000.00       0.00
    at stake         0.00       0.00       0.00

    Perils that the old policy never names: wind

    """
  expect_on_capped_home("{price_home} --old-endorsement plus", "tornado", expected)
}

const roomy_home = `{"name": "Home", "clauses": [{"id": "all", "kind": "grant"}, `
  + `{"id": "wear", "kind": "exclusion", "perils": ["rot"]}, `
  + `{"id": "excess", "kind": "deductible", "amount": 500}, `
  + `{"id": "storm", "kind": "deductible", "amount": 2000, "perils": ["wind"]}, `
  + `{"id": "vacancy", "kind": "deductible", "amount": 1000, "perils": ["theft"], `
  + `"when": {"vacant": true}, "waived_above": null}, `
  + `{"id": "house", "kind": "limit", "amount": 200000, "property": ["dwelling"]}, `
  + `{"id": "goods", "kind": "limit", "amount": 80000, "property": ["contents"]}]}`

const waive_excess =
  `{"replace": {"id": "excess", "kind": "deductible", "amount": 500, "waived_above": 10000}}`

fn with_waivers(scene: fn()) {
  scenarios.run(main, autostart: false, files: [("home", roomy_home)], () => {
    write_endorsement("Large", [waive_excess])
    write_endorsement("Wide", [
      `{"replace": {"id": "storm", "kind": "deductible", "amount": 2000, "perils": ["wind"], `
        + `"waived_above": 25000}}`,
      `{"replace": {"id": "vacancy", "kind": "deductible", "amount": 1000, "perils": ["theft"], `
        + `"when": {"vacant": true}, "waived_above": 5000}}`,
    ])
    scene()
  })
}

fn expect_with_waivers(arguments: Str, filed: [Claim], expected: Str) {
  with_waivers(() => expect_report(arguments, filed, expected))
}

fn lost(id: Id, property: Term, amount: Money, caused_by: Str) -> Item {
  Item { ..floor(caused_by, amount), id, property: [property] }
}

// Each of the items' causes is named for its peril.
fn claim_for(id: Id, items: [Item]) -> Claim {
  Claim { id, causes: causes(items.flat_map(item => item.caused_by).join(" ")), items }
}

fn kitchen(amount: Money) -> Item { lost("kitchen", "dwelling", amount, "fire") }

fn roof(amount: Money) -> Item { lost("roof", "dwelling", amount, "wind") }

const pan_claim = claim_for("pan", [lost("hob", "contents", 3000, "fire")])
const both_claim = claim_for("both", [kitchen(7000), lost("sofa", "contents", 4000, "fire")])
const gale_claim = claim_for("gale", [roof(15_000)])
const porch_claim = claim_for("porch", [kitchen(9000), lost("porch", "dwelling", 3000, "fire rot")])

test "price shows what a waiver adds to what's paid, and to what's at stake" with scenarios {
  filed = [pan_claim, both_claim, gale_claim, porch_claim]
  expected = """
    Old: Home
    New: Home + Large
    Rule: proximate

    Clause  Difference
    excess  changed

    Claim  Policy    Covered  Deductible  Over limit       Paid  At stake  Why
    both   old     11,000.00      500.00        0.00  10,500.00      0.00  deductible [excess]
           new     11,000.00        0.00        0.00  11,000.00      0.00  waived [excess]
    porch  old      9,000.00      500.00        0.00   8,500.00  3,000.00  deductible [excess]
           new      9,000.00      500.00        0.00   8,500.00  3,500.00  deductible [excess]

    Total             Old        New   Change
    covered     38,000.00  38,000.00     0.00
    deductible   3,500.00   3,000.00  -500.00
    over limit       0.00       0.00     0.00
    paid        34,500.00  35,000.00  +500.00
    at stake     3,000.00   3,500.00  +500.00

    Perils that the old policy never names: fire
    Perils that the new policy never names: fire

    """
  expect_with_waivers("{price_home} --new-endorsement Large", filed, expected)
}

// The file "home" is a wording with these clauses.
fn with_wording(clauses: [Str], scene: fn()) {
  wording = `{"name": "Home", "clauses": [` + clauses.join(", ") + "]}"
  scenarios.run(main, autostart: false, files: [("home", wording)], scene)
}

fn expect_report(arguments: Str, filed: [Claim], expected: Str) {
  input = filed.map(one => json.encode(one)).join("\n")
  expect run_command(arguments, input: input) == CommandResult { stdout: expected }
}

const five_perils =
  `{"id": "all", "kind": "grant", "perils": ["fire", "wind", "mold", "theft", "rain"]}`

const five_perils_to_dwelling = five_perils.replace("]}", `], "property": ["dwelling"]}`)
const mold_cap = `{"id": "mold-cap", "kind": "limit", "amount": 1000, "perils": ["mold"]}`

// A claim for one item of the dwelling, which the causes in `direct` damaged.
fn dwelling_claim(
  id: Id,
  chains: Str,
  item: Id,
  amount: Money,
  direct: Str,
  dominant: Id? = none,
) -> Claim {
  Claim {
    id,
    causes: causes(chains),
    items: [Item { ..floor(direct, amount), id: item, dominant }],
  }
}

const blaze_claim = dwelling_claim("blaze", "fire>mold", "house", 200_000, "fire mold", "fire")

test "capped cover for mold doesn't cap a fire that's dominant and direct" with scenarios {
  clauses = [five_perils_to_dwelling, `{"id": "mold", "kind": "exclusion", "perils": ["mold"]}`]
  filed = [
    blaze_claim,
    dwelling_claim("damp", "fire>mold", "wall", 8000, "mold", "fire"),
    dwelling_claim("unsaid", "fire>mold", "wall", 8000, "fire mold"),
    dwelling_claim("spores", "mold", "wall", 3000, "mold"),
  ]
  expected = """
    Old: Home
    New: Home + Capped
    Rule: proximate

    Clause    Difference
    mold      removed
    mold-cap  added

    Claim   Policy   Covered  Deductible  Over limit      Paid  At stake  Why
    damp    old     8,000.00        0.00        0.00  8,000.00      0.00
            new     8,000.00        0.00    7,000.00  1,000.00      0.00  limited by [mold-cap]
    unsaid  old     8,000.00        0.00        0.00  8,000.00      0.00
            new     8,000.00        0.00    7,000.00  1,000.00      0.00  limited by [mold-cap]
    spores  old         0.00        0.00        0.00      0.00      0.00
            new     3,000.00        0.00    2,000.00  1,000.00      0.00  limited by [mold-cap]

    Total              Old         New      Change
    covered     216,000.00  219,000.00   +3,000.00
    deductible        0.00        0.00        0.00
    over limit        0.00   16,000.00  +16,000.00
    paid        216,000.00  203,000.00  -13,000.00
    at stake          0.00        0.00        0.00

    """
  capped = [`{"remove": "mold"}`, `{"add": ` + mold_cap + "}"]
  with_wording(clauses, () => {
    write_endorsement("Capped", capped)
    expect_report("{price_home} --new-endorsement Capped", filed, expected)
  })
}

const contents_grant = `{"id": "all", "kind": "grant", "property": ["contents"]}`

const vacancy =
  `{"id": "vacancy", "kind": "exclusion", "perils": ["theft"], "when": {"vacant": true}}`

const stolen_tv = lost("tv", "contents", 9000, "theft")

fn theft_claim(id: Id, facts: Str = "\{}") -> Claim {
  Claim { ..claim_for(id, [stolen_tv]), facts: json.decode<Facts>(facts) }
}

test "price names the misspelled fact that puts money at stake" with scenarios {
  filed = [
    theft_claim("lived", `{"vacant": false}`),
    theft_claim("empty", `{"vacant": true}`),
    theft_claim("unsaid"),
  ]
  expected = """
    Old: Home
    New: Home + Typo
    Rule: proximate

    Clause   Difference
    vacancy  changed

    Claim  Policy   Covered  Deductible  Over limit      Paid  At stake  Why
    lived  old     9,000.00        0.00        0.00  9,000.00      0.00
           new         0.00        0.00        0.00      0.00  9,000.00  unknown: vacnat
    empty  old         0.00        0.00        0.00      0.00      0.00
           new         0.00        0.00        0.00      0.00  9,000.00  unknown: vacnat

    Total            Old        New      Change
    covered     9,000.00       0.00   -9,000.00
    deductible      0.00       0.00        0.00
    over limit      0.00       0.00        0.00
    paid        9,000.00       0.00   -9,000.00
    at stake    9,000.00  27,000.00  +18,000.00

    """
  with_wording([contents_grant, vacancy], () => {
    write_endorsement("Typo", [`{"replace": ` + vacancy.replace("vacant", "vacnat") + "}"])
    expect_report("{price_home} --new-endorsement Typo", filed, expected)
  })
}
