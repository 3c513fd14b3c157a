// The reports of the `price` command.
import server/scenarios { run_command }
import ../main { printed, with_files }
import ./claims {
  blaze_claim, both_claim, claim_of, gale_claim, home_claims_called, lines_of, lost, pan_claim,
  porch_claim, stolen_tv,
}
import ./files {
  contents_grant, endorsement, five_perils_to_dwelling, home, home_plus, mold_cap, roomy, vacancy,
  waive_excess, wording,
}

// The arguments that put this wording on both sides.
fn price_on(file: Str, rule: Str = "proximate") -> Text {
  "price - --rule {rule} --old-wording {file} --new-wording {file}"
}

test "price shows the clauses, payments and totals that differ" with scenarios {
  input = home_claims_called("ring small gale drain river eaves tornado")
  expected = """
    Old: Home
    New: Home + Plus
    Rule: proximate

    Clause      Difference
    storm       removed
    jewels      changed
    backup      added
    backup-cap  added

    Claim  Policy   Covered  Deductible  Over limit      Paid  At stake  Why
    ring   old     9,000.00      500.00    7,000.00  1,500.00      0.00  deductible [excess]; limited by [jewels]
           new     9,000.00      500.00    5,500.00  3,000.00      0.00  deductible [excess]; limited by [jewels]
    gale   old     2,450.75    2,000.00        0.00    450.75      0.00  deductible [storm]
           new     2,450.75      500.00        0.00  1,950.75      0.00  deductible [excess]
    drain  old         0.00        0.00        0.00      0.00      0.00
           new     6,900.00      500.00    1,400.00  5,000.00      0.00  deductible [excess]; limited by [backup-cap]
    eaves  old         0.00        0.00        0.00      0.00  1,000.00
           new         0.00        0.00        0.00      0.00  2,500.00

    Total             Old        New     Change
    covered     41,571.25  48,471.25  +6,900.00
    deductible   4,620.50   2,120.50  -2,500.00
    over limit  15,000.00  16,400.00  +1,400.00
    paid        21,950.75  29,950.75  +8,000.00
    at stake     1,000.00   2,500.00  +1,500.00

    Perils that the old policy never names: fire, rain
    Perils that the new policy never names: fire, rain, wind

    """
  with_files([home, home_plus], () => {
    expect run_command("{price_on("home")} --new-endorsement home-plus", input) == printed(expected)
  })
}

test "price lists no claim whose deductible alone changes, but counts it" with scenarios {
  input = home_claims_called("tornado")
  expected = """
    Old: Home + Plus
    New: Home
    Rule: proximate

    Clause      Difference
    jewels      changed
    backup      removed
    backup-cap  removed
    storm       added

    No payment changes.

    Total             Old        New     Change
    covered     30,000.00  30,000.00       0.00
    deductible     500.00   2,000.00  +1,500.00
    over limit   9,500.00   8,000.00  -1,500.00
    paid        20,000.00  20,000.00       0.00
    at stake         0.00       0.00       0.00

    Perils that the old policy never names: wind

    """
  with_files([home, home_plus], () => {
    expect run_command("{price_on("home")} --old-endorsement home-plus", input) == printed(expected)
  })
}

test "price shows what a waiver adds to what's paid, and to what's at stake" with scenarios {
  input = lines_of([pan_claim, both_claim, gale_claim, porch_claim])
  expected = """
    Old: Home
    New: Home + Large
    Rule: proximate

    Clause  Difference
    excess  changed

    Claim  Policy    Covered  Deductible  Over limit       Paid  At stake  Why
    both   old     11,000.00      500.00        0.00  10,500.00      0.00  deductible [excess]
           new     11,000.00        0.00        0.00  11,000.00      0.00  waived [excess]
    porch  old      9,000.00      500.00        0.00   8,500.00  3,000.00  deductible [excess]
           new      9,000.00      500.00        0.00   8,500.00  3,500.00  deductible [excess]

    Total             Old        New   Change
    covered     38,000.00  38,000.00     0.00
    deductible   3,500.00   3,000.00  -500.00
    over limit       0.00       0.00     0.00
    paid        34,500.00  35,000.00  +500.00
    at stake     3,000.00   3,500.00  +500.00

    Perils that the old policy never names: fire
    Perils that the new policy never names: fire

    """
  with_files([roomy, waive_excess], () => {
    expect run_command("{price_on("roomy")} --new-endorsement Large", input) == printed(expected)
  })
}

test "price lists no claim on which a limit takes all that a waiver saves" with scenarios {
  fire_only = wording("fire-only", [
    `{"id": "all", "kind": "grant", "perils": ["fire"]}`,
    `{"id": "excess", "kind": "deductible", "amount": 500}`,
    `{"id": "house", "kind": "limit", "amount": 200000, "property": ["dwelling"]}`,
  ])
  input = lines_of([claim_of("ruin", [lost("house", "dwelling", 250_000, "fire")])])
  expected = """
    Old: Home
    New: Home + Large
    Rule: proximate

    Clause  Difference
    excess  changed

    No payment changes.

    Total              Old         New   Change
    covered     250,000.00  250,000.00     0.00
    deductible      500.00        0.00  -500.00
    over limit   49,500.00   50,000.00  +500.00
    paid        200,000.00  200,000.00     0.00
    at stake          0.00        0.00     0.00

    """
  with_files([fire_only, waive_excess], () => {
    expect run_command("{price_on("fire-only")} --new-endorsement Large", input)
      == printed(expected)
  })
}

test "capped cover for mold doesn't cap a fire that's dominant and direct" with scenarios {
  excluding = wording("mold-excluded", [
    five_perils_to_dwelling,
    `{"id": "mold", "kind": "exclusion", "perils": ["mold"]}`,
  ])
  capped = endorsement("Capped", [`{"remove": "mold"}`, `{"add": ` + mold_cap + "}"])
  input = lines_of([
    blaze_claim,
    claim_of("damp", [lost("wall", "dwelling", 8000, "mold", dominant: "fire")], "fire>mold"),
    claim_of("unsaid", [lost("wall", "dwelling", 8000, "fire mold")], "fire>mold"),
    claim_of("spores", [lost("wall", "dwelling", 3000, "mold")]),
  ])
  expected = """
    Old: Home
    New: Home + Capped
    Rule: proximate

    Clause    Difference
    mold      removed
    mold-cap  added

    Claim   Policy   Covered  Deductible  Over limit      Paid  At stake  Why
    damp    old     8,000.00        0.00        0.00  8,000.00      0.00
            new     8,000.00        0.00    7,000.00  1,000.00      0.00  limited by [mold-cap]
    unsaid  old     8,000.00        0.00        0.00  8,000.00      0.00
            new     8,000.00        0.00    7,000.00  1,000.00      0.00  limited by [mold-cap]
    spores  old         0.00        0.00        0.00      0.00      0.00
            new     3,000.00        0.00    2,000.00  1,000.00      0.00  limited by [mold-cap]

    Total              Old         New      Change
    covered     216,000.00  219,000.00   +3,000.00
    deductible        0.00        0.00        0.00
    over limit        0.00   16,000.00  +16,000.00
    paid        216,000.00  203,000.00  -13,000.00
    at stake          0.00        0.00        0.00

    """
  with_files([excluding, capped], () => {
    expect run_command("{price_on("mold-excluded")} --new-endorsement Capped", input)
      == printed(expected)
  })
}

test "price names the misspelled fact that puts money at stake" with scenarios {
  typo = endorsement("Typo", [`{"replace": ` + vacancy.replace("vacant", "vacnat") + "}"])
  input = lines_of([
    claim_of("lived", [stolen_tv], facts: `{"vacant": false}`),
    claim_of("empty", [stolen_tv], facts: `{"vacant": true}`),
    claim_of("unsaid", [stolen_tv]),
  ])
  expected = """
    Old: Home
    New: Home + Typo
    Rule: proximate

    Clause   Difference
    vacancy  changed

    Claim  Policy   Covered  Deductible  Over limit      Paid  At stake  Why
    lived  old     9,000.00        0.00        0.00  9,000.00      0.00
           new         0.00        0.00        0.00      0.00  9,000.00  unknown: vacnat
    empty  old         0.00        0.00        0.00      0.00      0.00
           new         0.00        0.00        0.00      0.00  9,000.00  unknown: vacnat

    Total            Old        New      Change
    covered     9,000.00       0.00   -9,000.00
    deductible      0.00       0.00        0.00
    over limit      0.00       0.00        0.00
    paid        9,000.00       0.00   -9,000.00
    at stake    9,000.00  27,000.00  +18,000.00

    """
  with_files([wording("theft", [contents_grant, vacancy]), typo], () => {
    expect run_command("{price_on("theft")} --new-endorsement Typo", input) == printed(expected)
  })
}

test "price prints JSON" with scenarios {
  input = home_claims_called("ring river")
  expected = `{"rule":"concurrent","before":{"documents":["Home"],"totals":{"covered":9000.00,`
    + `"deductible":500.00,"over_limit":7000.00,"paid":1500.00,"at_stake":0.00},`
    + `"unnamed":{"perils":[],"property":[]}},"after":{"documents":["Home","Plus"],`
    + `"totals":{"covered":9000.00,"deductible":500.00,"over_limit":5500.00,"paid":3000.00,`
    + `"at_stake":0.00},"unnamed":{"perils":[],"property":[]}},`
    + `"clauses":[{"clause":"storm","revision":"removed"},{"clause":"jewels",`
    + `"revision":"changed"},{"clause":"backup","revision":"added"},{"clause":"backup-cap",`
    + `"revision":"added"}],"changes":[{"claim_id":"ring",`
    + `"before":{"totals":{"covered":9000.00,"deductible":500.00,"over_limit":7000.00,`
    + `"paid":1500.00,"at_stake":0.00},"deductibles":["excess"],"waived":[],"limits":["jewels"],`
    + `"unknown_facts":[]},"after":{"totals":{"covered":9000.00,"deductible":500.00,`
    + `"over_limit":5500.00,"paid":3000.00,"at_stake":0.00},"deductibles":["excess"],`
    + `"waived":[],"limits":["jewels"],"unknown_facts":[]}}]}`
  with_files([home, home_plus], () => {
    expect run_command("{price_on("home", "concurrent")} --new-endorsement home-plus --json", input)
      == printed(expected + "\n")
  })
}
