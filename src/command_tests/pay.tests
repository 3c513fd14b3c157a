// The reports of the `pay` command.
import server/scenarios { run_command }
import ../coverage/amounts { Money }
import ../coverage/loss { Claim, Item }
import ../coverage/names { Id }
import ../main { printed, with_files }
import ./claims {
  blaze_claim, both_claim, burnt_kitchen, claim_of, gale_claim, home_claims_called, lines_of, lost,
  pan_claim, porch_claim, stolen_tv, torn_roof,
}
import ./files {
  contents_grant, five_perils_to_dwelling, home, home_plus, lock, mold_cap, roomy, vacancy,
  waive_excess, waive_others, wording,
}

// The report

test "pay gives each claim's payment, and why" with scenarios {
  input = home_claims_called("ring burglary small gale twig haul river")
  expected = """
    Policy: Home
    Rule: proximate

    Claim       Covered  Deductible  Over limit      Paid  At stake  Why
    ring       9,000.00      500.00    7,000.00  1,500.00      0.00  deductible [excess]; limited by [jewels]
    burglary   3,700.00      500.00        0.00  3,200.00      0.00  deductible [excess]
    small        120.50      120.50        0.00      0.00      0.00  deductible [excess]
    gale       2,450.75    2,000.00        0.00    450.75      0.00  deductible [storm]
    twig       3,500.00      500.00        0.00  3,000.00      0.00  deductible [excess]
    haul      17,000.00      500.00    8,500.00  8,000.00      0.00  deductible [excess]; limited by [article, jewels]
    river          0.00        0.00        0.00      0.00      0.00

    Total          Amount
    covered     35,771.25
    deductible   4,120.50
    over limit  15,500.00
    paid        16,150.75
    at stake         0.00

    Perils that the policy never names: fire, rain

    """
  with_files([home], () => {
    expect run_command("pay - --rule proximate --wording home", input) == printed(expected)
  })
}

test "pay shows limits that overlap, and what's at stake" with scenarios {
  input = home_claims_called("drain cross away porch full")
  expected = """
    Policy: Home + Plus
    Rule: proximate

    Claim    Covered  Deductible  Over limit       Paid  At stake  Why
    drain   6,900.00      500.00    1,400.00   5,000.00      0.00  deductible [excess]; limited by [backup-cap]
    cross  27,000.00      500.00    2,500.00  24,000.00      0.00  deductible [excess]; limited by [backup-cap, house]
    away    3,000.00    1,000.00        0.00   2,000.00    500.00  deductible [vacancy]; unknown: vacant
    porch       0.00        0.00        0.00       0.00  2,500.00
    full   19,000.00      500.00        0.00  18,500.00  1,500.00  deductible [excess]

    Total          Amount
    covered     55,900.00
    deductible   2,500.00
    over limit   3,900.00
    paid        49,500.00
    at stake     4,500.00

    Perils that the policy never names: fire

    """
  with_files([home, home_plus], () => {
    expect run_command("pay - --rule proximate --wording home --endorsement home-plus", input)
      == printed(expected)
  })
}

test "pay prints JSON, and counts an item's shares together" with scenarios {
  input = home_claims_called("studio away")
  expected = `{"rule":"apportioned","summary":{"documents":["Home","Lock"],`
    + `"totals":{"covered":10500.01,"deductible":3000.00,"over_limit":3500.00,`
    + `"paid":4000.01,"at_stake":2500.00},"unnamed":{"perils":["fire"],"property":[]}},`
    + `"claims":[{"claim_id":"studio","totals":{"covered":7500.01,"deductible":2000.00,`
    + `"over_limit":1500.00,"paid":4000.01,"at_stake":0.00},"deductibles":["storm"],`
    + `"waived":[],"limits":["article"],"unknown_facts":[]},{"claim_id":"away",`
    + `"totals":{"covered":3000.00,"deductible":1000.00,"over_limit":2000.00,"paid":0.00,`
    + `"at_stake":2500.00},"deductibles":["vacancy"],"waived":[],"limits":["no-alarm"],`
    + `"unknown_facts":["alarmed","vacant"]}]}`
  with_files([home, lock], () => {
    expect run_command("pay - --rule apportioned --wording home --endorsement Lock --json", input)
      == printed(expected + "\n")
  })
}

test "pay names the facts behind disputes, deductibles and limits in one list" with scenarios {
  doubtful = wording("doubtful", [
    contents_grant,
    vacancy,
    `{"id": "wear", "kind": "exclusion", "perils": ["rot"]}`,
    `{"id": "excess", "kind": "deductible", "amount": 500, "when": {"insured": true}}`,
    `{"id": "fire-cap", "kind": "limit", "amount": 2000, "perils": ["fire"], `
      + `"when": {"alarmed": false, "vacant": true}}`,
  ])
  command = "pay - --rule proximate --wording doubtful"
  theft = claim_of("theft", [stolen_tv])
  input = lines_of([
    claim_of("both", [stolen_tv, lost("sofa", "contents", 3000, "fire")]),
    theft,
    claim_of("rotten", [lost("sofa", "contents", 1500, "rot fire")]),
    claim_of("known", [stolen_tv], facts: `{"vacant": false, "insured": true}`),
  ])
  expected = """
    Policy: Home
    Rule: proximate

    Claim    Covered  Deductible  Over limit      Paid   At stake  Why
    both    3,000.00      500.00      500.00  2,000.00  10,000.00  deductible [excess]; limited by [fire-cap]; unknown: alarmed, insured, vacant
    theft       0.00        0.00        0.00      0.00   9,000.00  unknown: vacant
    rotten      0.00        0.00        0.00      0.00   1,500.00
    known   9,000.00      500.00        0.00  8,500.00       0.00  deductible [excess]

    Total          Amount
    covered     12,000.00
    deductible   1,000.00
    over limit     500.00
    paid        10,500.00
    at stake    20,500.00

    """
  with_files([doubtful], () => {
    expect run_command(command, input) == printed(expected)
    expect run_command("{command} --json", input: lines_of([theft])).stdout
      .contains(`"unknown_facts":["vacant"]`)
  })
}

// Deductibles and limits

const five_perils =
  `{"id": "all", "kind": "grant", "perils": ["fire", "wind", "mold", "theft", "rain"]}`

const jewel_limit = `{"id": "jewels", "kind": "limit", "amount": 1500, "property": ["jewelry"]}`

fn burnt_roof(amount: Money) -> Item { lost("roof", "dwelling", amount, "fire") }

fn ring(amount: Money) -> Item { lost("ring", "jewelry", amount, "fire") }

test "a ring that's over its limit doesn't absorb the roof's deductible" with scenarios {
  building = wording("building", [
    five_perils,
    `{"id": "building", "kind": "deductible", "amount": 2000, "property": ["dwelling"]}`,
    `{"id": "storm", "kind": "deductible", "amount": 3000, "perils": ["wind"]}`,
    `{"id": "house", "kind": "limit", "amount": 20000, "property": ["dwelling"]}`,
    jewel_limit,
  ])
  input = lines_of([
    claim_of("roof", [burnt_roof(5000)]),
    claim_of("ring", [ring(9000)]),
    claim_of("both", [burnt_roof(5000), ring(9000)]),
    claim_of("gutted", [burnt_roof(20_500), ring(9000)]),
    claim_of("razed", [burnt_roof(30_000), ring(9000)]),
    claim_of("shared", [torn_roof(15_000), lost("wall", "dwelling", 10_000, "fire")]),
  ])
  expected = """
    Policy: Home
    Rule: proximate

    Claim     Covered  Deductible  Over limit       Paid  At stake  Why
    roof     5,000.00    2,000.00        0.00   3,000.00      0.00  deductible [building]
    ring     9,000.00        0.00    7,500.00   1,500.00      0.00  limited by [jewels]
    both    14,000.00    2,000.00    7,500.00   4,500.00      0.00  deductible [building]; limited by [jewels]
    gutted  29,500.00    2,000.00    7,500.00  20,000.00      0.00  deductible [building]; limited by [house, jewels]
    razed   39,000.00    2,000.00   15,500.00  21,500.00      0.00  deductible [building]; limited by [house, jewels]
    shared  25,000.00    3,000.00    2,000.00  20,000.00      0.00  deductible [storm]; limited by [house]

    Total           Amount
    covered     121,500.00
    deductible   11,000.00
    over limit   40,000.00
    paid         70,500.00
    at stake          0.00

    """
  with_files([building], () => {
    expect run_command("pay - --rule proximate --wording building", input) == printed(expected)
  })
}

test "the deductible that leaves least is taken, though another would take more" with scenarios {
  valuables = wording("valuables", [
    five_perils,
    `{"id": "building", "kind": "deductible", "amount": 500, "property": ["dwelling"]}`,
    `{"id": "valuables", "kind": "deductible", "amount": 2000, "property": ["jewelry"]}`,
    jewel_limit,
  ])
  input = lines_of([
    claim_of("ring", [ring(9000)]),
    claim_of("both", [burnt_roof(5000), ring(9000)]),
    claim_of("tie", [burnt_roof(5000), ring(3000)]),
    claim_of("small", [burnt_roof(5000), ring(2500)]),
  ])
  expected = """
    Policy: Home
    Rule: proximate

    Claim    Covered  Deductible  Over limit      Paid  At stake  Why
    ring    9,000.00    2,000.00    5,500.00  1,500.00      0.00  deductible [valuables]; limited by [jewels]
    both   14,000.00      500.00    7,500.00  6,000.00      0.00  deductible [building]; limited by [jewels]
    tie     8,000.00    2,000.00        0.00  6,000.00      0.00  deductible [valuables]
    small   7,500.00    2,000.00        0.00  5,500.00      0.00  deductible [valuables]

    Total          Amount
    covered     38,500.00
    deductible   6,500.00
    over limit  13,000.00
    paid        19,000.00
    at stake         0.00

    """
  with_files([valuables], () => {
    expect run_command("pay - --rule proximate --wording valuables", input) == printed(expected)
  })
}

test "where three exceeded limits overlap, the items' ids decide what's paid" with scenarios {
  overlapping = wording("overlapping", [
    `{"id": "all", "kind": "grant", "perils": ["fire"]}`,
    `{"id": "art", "kind": "limit", "amount": 1000, "property": ["art"]}`,
    `{"id": "away", "kind": "limit", "amount": 1000, "property": ["away"]}`,
    `{"id": "work", "kind": "limit", "amount": 1500, "property": ["work"]}`,
  ])
  a = Item { id: "a", property: ["art", "away"], amount: 1000, caused_by: ["fire"] }
  b = Item { ..a, id: "b", property: ["art", "work"] }
  c = Item { ..a, id: "c", property: ["away", "work"] }
  input = lines_of([claim_of("first", [a, b, c]), claim_of("last", [Item { ..a, id: "z" }, b, c])])
  expected = """
    Policy: Home
    Rule: proximate

    Claim   Covered  Deductible  Over limit      Paid  At stake  Why
    first  3,000.00        0.00    2,000.00  1,000.00      0.00  limited by [art, away]
    last   3,000.00        0.00    1,500.00  1,500.00      0.00  limited by [art, work]

    Total         Amount
    covered     6,000.00
    deductible      0.00
    over limit  3,500.00
    paid        2,500.00
    at stake        0.00

    """
  with_files([overlapping], () => {
    expect run_command("pay - --rule proximate --wording overlapping", input) == printed(expected)
  })
}

test "deductibles and limits go by a direct dominant cause, and all that led to it" with scenarios {
  capped = wording("mold-capped", [
    five_perils_to_dwelling,
    `{"id": "excess", "kind": "deductible", "amount": 500}`,
    `{"id": "storm", "kind": "deductible", "amount": 2000, "perils": ["wind"]}`,
    mold_cap,
  ])
  var split = Claim { ..blaze_claim, id: "split" }
  split.items[0].shares = Map.of_pairs([("fire", 9), ("mold", 1)])
  roof = lost("roof", "dwelling", 9000, "fire wind", dominant: "fire")
  input = lines_of([
    blaze_claim,
    split,
    claim_of("gust", [roof]),
    claim_of("sparks", [roof], "wind>fire"),
    claim_of("moldy", [lost("wall", "dwelling", 8000, "fire mold", dominant: "mold")], "fire>mold"),
  ])
  expected = """
    Policy: Home
    Rule: apportioned

    Claim      Covered  Deductible  Over limit        Paid  At stake  Why
    blaze   200,000.00      500.00        0.00  199,500.00      0.00  deductible [excess]
    split   200,000.00      500.00   18,500.00  181,000.00      0.00  deductible [excess]; limited by [mold-cap]
    gust      9,000.00      500.00        0.00    8,500.00      0.00  deductible [excess]
    sparks    9,000.00    2,000.00        0.00    7,000.00      0.00  deductible [storm]
    moldy     8,000.00      500.00    6,500.00    1,000.00      0.00  deductible [excess]; limited by [mold-cap]

    Total           Amount
    covered     426,000.00
    deductible    4,000.00
    over limit   25,000.00
    paid        397,000.00
    at stake          0.00

    """
  with_files([capped], () => {
    expect run_command("pay - --rule apportioned --wording mold-capped", input) == printed(expected)
  })
}

// Waivers

const pay_large = "pay - --wording roomy --endorsement Large"

test "pay waives a deductible if the covered parts come to more than its threshold" with scenarios {
  input = lines_of([
    pan_claim,
    claim_of("even", [burnt_kitchen(10_000)]),
    claim_of("over", [burnt_kitchen(10_000.01)]),
    both_claim,
    claim_of("rotten", [burnt_kitchen(7000), lost("sill", "dwelling", 4000, "rot")]),
    gale_claim,
    porch_claim,
  ])
  expected = """
    Policy: Home + Large
    Rule: proximate

    Claim     Covered  Deductible  Over limit       Paid  At stake  Why
    pan      3,000.00      500.00        0.00   2,500.00      0.00  deductible [excess]
    even    10,000.00      500.00        0.00   9,500.00      0.00  deductible [excess]
    over    10,000.01        0.00        0.00  10,000.01      0.00  waived [excess]
    both    11,000.00        0.00        0.00  11,000.00      0.00  waived [excess]
    rotten   7,000.00      500.00        0.00   6,500.00      0.00  deductible [excess]
    gale    15,000.00    2,000.00        0.00  13,000.00      0.00  deductible [storm]; waived [excess]
    porch    9,000.00      500.00        0.00   8,500.00  3,500.00  deductible [excess]

    Total          Amount
    covered     65,000.01
    deductible   4,000.00
    over limit       0.00
    paid        61,000.01
    at stake     3,500.00

    Perils that the policy never names: fire

    """
  with_files([roomy, waive_excess], () => {
    expect run_command("{pay_large} --rule proximate", input) == printed(expected)
  })
}

test "pay waives each deductible by its own parts, even one that's in doubt" with scenarios {
  input = lines_of([
    claim_of("tornado", [torn_roof(30_000)]),
    claim_of("mixed", [torn_roof(20_000), burnt_kitchen(10_000)]),
    claim_of("twig", [lost("gate", "dwelling", 300, "wind"), burnt_kitchen(12_000)]),
    claim_of("away", [lost("piano", "contents", 6000, "theft")]),
    claim_of("empty", [lost("tv", "contents", 3000, "theft")], facts: `{"vacant": true}`),
  ])
  expected = """
    Policy: Home + Large + Wide
    Rule: proximate

    Claim      Covered  Deductible  Over limit       Paid  At stake  Why
    tornado  30,000.00        0.00        0.00  30,000.00      0.00  waived [excess, storm]
    mixed    30,000.00    2,000.00        0.00  28,000.00      0.00  deductible [storm]; waived [excess]
    twig     12,300.00      300.00        0.00  12,000.00      0.00  deductible [storm]; waived [excess]
    away      6,000.00      500.00        0.00   5,500.00      0.00  deductible [excess]; waived [vacancy]; unknown: vacant
    empty     3,000.00    1,000.00        0.00   2,000.00      0.00  deductible [vacancy]

    Total          Amount
    covered     81,300.00
    deductible   3,800.00
    over limit       0.00
    paid        77,500.00
    at stake         0.00

    Perils that the policy never names: fire

    """
  with_files([roomy, waive_excess, waive_others], () => {
    expect run_command("{pay_large} --endorsement Wide --rule proximate", input)
      == printed(expected)
  })
}

fn partly_rotten(id: Id, amount: Money, fire_share: Size) -> Item {
  var item = lost(id, "dwelling", amount, "fire rot")
  item.shares["fire"] = fire_share
  item.shares["rot"] = 1
  item
}

test "pay lists what's waived in JSON, and counts only an item's covered shares" with scenarios {
  input = lines_of([
    claim_of("beam", [partly_rotten("beam", 15_000, 2)]),
    claim_of("joist", [partly_rotten("joist", 16_000, 3)]),
  ])
  expected = `{"rule":"apportioned","summary":{"documents":["Home","Large"],`
    + `"totals":{"covered":22000.00,"deductible":500.00,"over_limit":0.00,"paid":21500.00,`
    + `"at_stake":0.00},"unnamed":{"perils":["fire"],"property":[]}},`
    + `"claims":[{"claim_id":"beam","totals":{"covered":10000.00,"deductible":500.00,`
    + `"over_limit":0.00,"paid":9500.00,"at_stake":0.00},"deductibles":["excess"],`
    + `"waived":[],"limits":[],"unknown_facts":[]},{"claim_id":"joist",`
    + `"totals":{"covered":12000.00,"deductible":0.00,"over_limit":0.00,"paid":12000.00,`
    + `"at_stake":0.00},"deductibles":[],"waived":["excess"],"limits":[],`
    + `"unknown_facts":[]}]}`
  with_files([roomy, waive_excess], () => {
    expect run_command("{pay_large} --rule apportioned --json", input) == printed(expected + "\n")
  })
}

test "pay names what's waived after the deductible, and before the limits" with scenarios {
  input = lines_of([claim_of("ruin", [torn_roof(250_000), lost("tv", "contents", 100, "theft")])])
  with_files([roomy, waive_excess], () => {
    expect run_command("{pay_large} --rule proximate", input).stdout.lines()[4]
      == "ruin   250,100.00      100.00   50,000.00  200,000.00    100.00  "
        + "deductible [vacancy]; waived [excess]; limited by [house]; unknown: vacant"
  })
}
