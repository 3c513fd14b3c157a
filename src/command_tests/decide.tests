// The reports of the `decide` command.
import json
import server/scenarios { run_command }
import ../coverage/loss { Item }
import ../main { File, printed, with_files }
import ./claims {
  burnt_kitchen, claim_of, home_claims_called, leak_claim, lines_of, lost, standard_claims,
  standard_claims_called,
}
import ./files { home, lock, quake, quake_fire, rainy, sewer, standard, wording }

// The report

test "decide gives each item's verdict, and why" with scenarios {
  expected = """
    Policy: Standard
    Rule: proximate

    Claim   Item        Amount  Verdict   Why
    storm   roof      8,000.00  covered   wind is covered [buildings]
    storm   floor     2,450.75  covered   wind is covered [buildings]
    tremor  wall     12,000.00  excluded  earthquake is excluded [quake]
    tremor  kitchen   9,000.00  covered   earthquake is set aside [quake-fire]; fire is covered [buildings]
    drain   sofa        900.00  excluded  sewer is excluded [water]
    river   cellar    6,000.00  excluded  flood is excluded [water]; sewer is excluded [water]
    gale    porch     3,000.00  disputed  wind is covered [buildings]; rot is excluded [wear]
    frost   ceiling   1,800.00  covered   cold is covered [buildings]

    Total        Amount
    covered   21,250.75
    excluded  18,900.00
    disputed   3,000.00
    claimed   43,150.75

    Perils that the policy never names: burst_pipe

    """
  with_files([standard, standard_claims], () => {
    expect run_command("decide claims --wording standard --rule proximate") == printed(expected)
  })
}

test "decide shows an item's shares, and an exclusion that the rule outweighs" with scenarios {
  command = "decide - --wording standard"
  gale = standard_claims_called("gale")
  with_files([standard], () => {
    expect run_command("{command} --rule apportioned", input: gale).stdout
      .contains("porch (wind share)  2,000.00  covered")
    expect run_command("{command} --rule concurrent", input: gale).stdout
      .contains("[buildings]; outweighs [wear]")
    expect run_command("{command} --rule anti-concurrent", input: gale).stdout
      .contains("excluded  rot is excluded [wear]")
    expect run_command(command, input: gale).exit_code == 2
  })
}

test "under the anti-concurrent rule, an excluded cause beats a dominant one" with scenarios {
  porch = lost("porch", "dwelling", 3000, "wind rot", dominant: "wind")
  input = lines_of([
    claim_of("storm", [lost("floor", "dwelling", 2450.75, "rain")], "wind>rain"),
    leak_claim,
    claim_of("gale", [porch, lost("shed", "outbuilding", 600, "wind")]),
  ])
  expected = """
    Policy: Home
    Rule: anti_concurrent

    Claim  Item     Amount  Verdict   Why
    storm  floor  2,450.75  covered   wind is covered [buildings]; rain is covered [buildings, opening]
    leak   floor    800.00  excluded  rain is excluded [rain]
    gale   porch  3,000.00  excluded  rot is excluded [wear]
    gale   shed     600.00  excluded  wind has no grant

    Total       Amount
    covered   2,450.75
    excluded  4,400.00
    disputed      0.00
    claimed   6,850.75

    Property that the policy never names: outbuilding

    """
  with_files([rainy, File { name: "leaks", text: input }], () => {
    expect run_command("decide leaks --rule anti-concurrent --wording rainy") == printed(expected)
  })
}

test "each share has a row, even one of 0, and one of them gets the odd cent" with scenarios {
  porch = Item {
    ..lost("porch", "dwelling", 100.01, "wind rot rain"),
    shares: Map.of_pairs([("wind", 1), ("rot", 1), ("rain", 0)]),
  }

  input = lines_of([claim_of("gale", [porch])])
  expected = """
    Policy: Home
    Rule: apportioned

    Claim  Item                Amount  Verdict   Why
    gale   porch (rain share)    0.00  excluded  rain is excluded [rain]
    gale   porch (rot share)    50.01  excluded  rot is excluded [wear]
    gale   porch (wind share)   50.00  covered   wind is covered [buildings]

    Total     Amount
    covered    50.00
    excluded   50.01
    disputed    0.00
    claimed   100.01

    """
  with_files([rainy], () => {
    expect run_command("decide - --rule apportioned --wording rainy", input) == printed(expected)
  })
}

test "a misspelled kind of property is pointed out" with scenarios {
  drain = standard_claims_called("drain").replace("contents", "content")
  with_files([standard], () => {
    expect run_command("decide - --wording standard --rule proximate", input: drain).stdout
      .ends_with("\n\nProperty that the policy never names: content\n")
  })
}

test "decide pays no heed to a deductible or a limit, even one that's in doubt" with scenarios {
  input = home_claims_called("ring away")
  expected = """
    Policy: Home + Lock
    Rule: proximate

    Claim  Item    Amount  Verdict  Why
    ring   ring  9,000.00  covered  theft is covered [all]
    away   tv    3,000.00  covered  theft is covered [all]

    Total        Amount
    covered   12,000.00
    excluded       0.00
    disputed       0.00
    claimed   12,000.00

    """
  with_files([home, lock], () => {
    expect run_command("decide - --rule proximate --wording home --endorsement Lock", input)
      == printed(expected)
  })
}

test "decide prints JSON" with scenarios {
  command = "decide claims --wording standard --rule apportioned --json"
  with_files([standard, standard_claims], () => {
    report = json.parse(run_command(command).stdout)
    expect report.at("summary").at("totals").json()
      == `{"claimed":43150.75,"covered":23250.75,"excluded":19900.00,"disputed":0.00}`
    expect report.at("claims").item(4).at("parts").item(0).json()
      == `{"item":"porch","share":"rot","amount":1000.00,"verdict":"excluded",`
        + `"reason":"excluded_cause","grounds":[{"cause":"rot","status":"excluded",`
        + `"clauses":["wear"]}],"outweighed":[],"unknown_facts":[]}`
  })
}

// Exceptions

test "an exception is never said to exclude a cause" with scenarios {
  floor = lost("floor", "dwelling", 900, "sewer")
  input = lines_of([
    claim_of("storm", [floor], "wind>sewer", `{"vacant": true}`),
    claim_of("both", [lost("floor", "dwelling", 900, "wind sewer")], facts: `{"vacant": true}`),
    claim_of("drain", [floor], "wind sewer", `{"vacant": true}`),
    claim_of("lived", [floor], "wind sewer", `{"vacant": false}`),
  ])
  expected = """
    Policy: Home
    Rule: proximate

    Claim  Item   Amount  Verdict   Why
    storm  floor  900.00  covered   wind is covered [buildings]; sewer has an exception [backup]; outweighs [vacancy]
    both   floor  900.00  disputed  wind is covered [buildings]; sewer has an exception [backup]; sewer is excluded [vacancy]
    drain  floor  900.00  excluded  sewer is excluded [vacancy]
    lived  floor  900.00  covered   sewer is covered [buildings, backup]

    Total       Amount
    covered   1,800.00
    excluded    900.00
    disputed    900.00
    claimed   3,600.00

    """
  with_files([sewer], () => {
    expect run_command("decide - --rule proximate --wording sewer", input) == printed(expected)
  })
}

test "a cause with no grant has its exception in an entry of its own, once" with scenarios {
  sofa = lost("sofa", "contents", 900, "wind sewer")
  input = lines_of([
    claim_of("storm", [lost("sofa", "contents", 900, "sewer")], "wind>sewer", `{"vacant": false}`),
    claim_of("both", [sofa], facts: `{"vacant": false}`),
    claim_of("unsaid", [sofa]),
  ])
  expected = """
    Policy: Home
    Rule: proximate

    Claim   Item  Amount  Verdict   Why
    storm   sofa  900.00  covered   wind is covered [contents]; sewer has an exception [backup]; sewer has no grant
    both    sofa  900.00  disputed  wind is covered [contents]; sewer has an exception [backup]; sewer has no grant
    unsaid  sofa  900.00  disputed  wind is covered [contents]; sewer has an exception [backup]; sewer has no grant; sewer is excluded [vacancy]; unknown: vacant

    Total       Amount
    covered     900.00
    excluded      0.00
    disputed  1,800.00
    claimed   2,700.00

    """
  with_files([sewer], () => {
    expect run_command("decide - --rule proximate --wording sewer", input) == printed(expected)
  })
}

test "JSON gives an exception a ground with the status has_exception" with scenarios {
  floor = lost("floor", "dwelling", 900, "wind sewer")
  input = lines_of([claim_of("both", [floor], facts: `{"vacant": true}`)])
  expected = `{"rule":"proximate","summary":{"documents":["Home"],`
    + `"totals":{"claimed":900.00,"covered":0.00,"excluded":0.00,"disputed":900.00},`
    + `"unnamed":{"perils":[],"property":[]}},"claims":[{"claim_id":"both",`
    + `"totals":{"claimed":900.00,"covered":0.00,"excluded":0.00,"disputed":900.00},`
    + `"parts":[{"item":"floor","amount":900.00,"verdict":"disputed","reason":"competing_causes",`
    + `"grounds":[{"cause":"wind","status":"covered","clauses":["buildings"]},`
    + `{"cause":"sewer","status":"has_exception","clauses":["backup"]},`
    + `{"cause":"sewer","status":"excluded","clauses":["vacancy"]}],`
    + `"outweighed":[],"unknown_facts":[]}]}]}`
  with_files([sewer], () => {
    expect run_command("decide - --rule proximate --wording sewer --json", input)
      == printed(expected + "\n")
  })
}

test "an excepted backup, or an ensuing fire, outweighs the mold that follows" with scenarios {
  wall = lost("wall", "dwelling", 5000, "mold")
  input = lines_of([
    claim_of("drain", [wall], "sewer>mold"),
    claim_of("damp", [wall], "earthquake>fire>mold"),
  ])
  expected = """
    Policy: Home
    Rule: proximate

    Claim  Item    Amount  Verdict  Why
    drain  wall  5,000.00  covered  sewer is covered [buildings, backup]; outweighs [mold]
    damp   wall  5,000.00  covered  earthquake is set aside [quake-fire]; fire is covered [buildings]; outweighs [mold]

    Total        Amount
    covered   10,000.00
    excluded       0.00
    disputed       0.00
    claimed   10,000.00

    """
  with_files([quake], () => {
    expect run_command("decide - --wording quake --rule proximate", input) == printed(expected)
  })
}

// Causes that are set aside

test "a fire after an earthquake needs a grant of its own" with scenarios {
  input = lines_of([
    claim_of("blaze", [burnt_kitchen(9000)], "earthquake>fire"),
    claim_of("crack", [lost("wall", "dwelling", 12_000, "earthquake")]),
    claim_of("blaze2", [lost("sofa", "contents", 900, "fire")], "earthquake>fire"),
  ])
  expected = """
    Policy: Home
    Rule: proximate

    Claim   Item        Amount  Verdict   Why
    blaze   kitchen   9,000.00  covered   earthquake is set aside [quake-fire]; fire is covered [buildings]
    crack   wall     12,000.00  excluded  earthquake is excluded [quake]
    blaze2  sofa        900.00  excluded  earthquake is set aside [quake]; fire has no grant

    Total        Amount
    covered    9,000.00
    excluded  12,900.00
    disputed       0.00
    claimed   21,900.00

    """
  with_files([quake], () => {
    expect run_command("decide - --wording quake --rule proximate", input) == printed(expected)
  })
}

test "an earthquake that lets the rain in doesn't win the claim" with scenarios {
  input = lines_of([claim_of("tremor", [burnt_kitchen(9000)], "earthquake>rain>fire")])
  rule = each("proximate", "apportioned")
  with_files([standard], () => {
    expect run_command("decide - --wording standard --rule {rule}", input).stdout.lines()[4]
      == "tremor  kitchen  9,000.00  excluded  rain is excluded [rain]"
  })
}

test "an item with an excluded cause doesn't cite one that's set aside" with scenarios {
  input = lines_of([
    claim_of("leak", [burnt_kitchen(9000)], "rain>fire"),
    claim_of("tremor", [burnt_kitchen(9000)], "earthquake>rain>fire"),
  ])
  expected = """
    Policy: Home
    Rule: proximate

    Claim   Item       Amount  Verdict   Why
    leak    kitchen  9,000.00  excluded  rain is excluded [rain]
    tremor  kitchen  9,000.00  excluded  rain is excluded [rain]

    Total        Amount
    covered        0.00
    excluded  18,000.00
    disputed       0.00
    claimed   18,000.00

    """
  with_files([quake], () => {
    expect run_command("decide - --wording quake --rule proximate", input) == printed(expected)
  })
}

test "under the concurrent rule, the fire's own grant outweighs the rain" with scenarios {
  input = lines_of([claim_of("tremor", [burnt_kitchen(9000)], "earthquake>rain>fire")])
  expected = """
    Policy: Home
    Rule: concurrent

    Claim   Item       Amount  Verdict  Why
    tremor  kitchen  9,000.00  covered  earthquake is set aside [quake-fire]; fire is covered [buildings]; outweighs [rain]

    Total       Amount
    covered   9,000.00
    excluded      0.00
    disputed      0.00
    claimed   9,000.00

    """
  with_files([quake], () => {
    expect run_command("decide - --wording quake --rule concurrent", input) == printed(expected)
  })
}

test "a cause that's set aside is passed over even if it's dominant" with scenarios {
  kitchen = Item {
    ..lost("kitchen", "dwelling", 9000, "fire wind", dominant: "earthquake"),
    shares: Map.of_pairs([("fire", 2), ("wind", 1)]),
  }

  input = lines_of([claim_of("tremor", [kitchen], "earthquake>rain>fire")])
  expected = """
    Policy: Home
    Rule: apportioned

    Claim   Item                    Amount  Verdict   Why
    tremor  kitchen (fire share)  6,000.00  excluded  rain is excluded [rain]
    tremor  kitchen (wind share)  3,000.00  covered   wind is covered [buildings]

    Total       Amount
    covered   3,000.00
    excluded  6,000.00
    disputed      0.00
    claimed   9,000.00

    """
  with_files([quake], () => {
    expect run_command("decide - --wording quake --rule apportioned", input) == printed(expected)
  })
}

test "what an earthquake does before the fire is set aside with it" with scenarios {
  collapse = wording("collapse", [
    `{"id": "buildings", "kind": "grant", "property": ["dwelling"]}`,
    `{"id": "contents", "kind": "grant", "property": ["contents"], "perils": ["collapse", "wind"]}`,
    `{"id": "quake", "kind": "exclusion", "perils": ["earthquake"], "anti_concurrent": true}`,
    quake_fire,
    `{"id": "rain", "kind": "exclusion", "perils": ["rain"]}`,
  ])
  soaking = "earthquake>collapse>rain>fire"
  burnt = [burnt_kitchen(9000), lost("sofa", "contents", 900, "fire")]
  crushed = [lost("wall", "dwelling", 5000, "collapse"), lost("desk", "contents", 400, "collapse")]
  input = lines_of([
    claim_of("soaked", [burnt_kitchen(9000)], soaking),
    claim_of("blaze", burnt, "earthquake>collapse>fire"),
    claim_of("ruled", [lost("kitchen", "dwelling", 9000, "fire", dominant: "collapse")], soaking),
    claim_of("later", crushed, "earthquake>fire>collapse"),
  ])
  expected = """
    Policy: Home
    Rule: proximate

    Claim   Item       Amount  Verdict   Why
    soaked  kitchen  9,000.00  excluded  rain is excluded [rain]
    blaze   kitchen  9,000.00  covered   earthquake is set aside [quake-fire]; collapse is set aside [quake-fire]; fire is covered [buildings]
    blaze   sofa       900.00  excluded  collapse is set aside [quake]; fire has no grant
    ruled   kitchen  9,000.00  covered   earthquake is set aside [quake-fire]; collapse is covered [buildings]; outweighs [rain]
    later   wall     5,000.00  covered   earthquake is set aside [quake-fire]; fire is covered [buildings]
    later   desk       400.00  covered   earthquake is set aside [quake-fire]; collapse is covered [contents]

    Total        Amount
    covered   23,400.00
    excluded   9,900.00
    disputed       0.00
    claimed   33,300.00

    """
  with_files([collapse], () => {
    expect run_command("decide - --rule proximate --wording collapse", input) == printed(expected)
  })
}

test "JSON gives a cause the status set_aside" with scenarios {
  input = lines_of([claim_of("blaze", [burnt_kitchen(9000)], "earthquake>fire")])
  expected = `{"rule":"proximate","summary":{"documents":["Home"],`
    + `"totals":{"claimed":9000.00,"covered":9000.00,"excluded":0.00,"disputed":0.00},`
    + `"unnamed":{"perils":[],"property":[]}},"claims":[{"claim_id":"blaze",`
    + `"totals":{"claimed":9000.00,"covered":9000.00,"excluded":0.00,"disputed":0.00},`
    + `"parts":[{"item":"kitchen","amount":9000.00,"verdict":"covered","reason":"covered_cause",`
    + `"grounds":[{"cause":"earthquake","status":"set_aside","clauses":["quake-fire"]},`
    + `{"cause":"fire","status":"covered","clauses":["buildings"]}],`
    + `"outweighed":[],"unknown_facts":[]}]}]}`
  with_files([quake], () => {
    expect run_command("decide - --wording quake --rule proximate --json", input)
      == printed(expected + "\n")
  })
}

test "an item with no grant names the exclusion that set its granted cause aside" with scenarios {
  fireless = wording("fireless", [
    `{"id": "contents", "kind": "grant", "property": ["contents"], `
      + `"perils": ["earthquake", "wind"]}`,
    `{"id": "art", "kind": "grant", "property": ["art"], "perils": ["wind"]}`,
    `{"id": "quake", "kind": "exclusion", "perils": ["earthquake"]}`,
    quake_fire,
  ])
  items = [lost("sofa", "contents", 900, "fire"), lost("vase", "art", 300, "fire")]
  input = lines_of([claim_of("blaze", items, "earthquake>fire")])
  expected = `{"rule":"concurrent","summary":{"documents":["Home"],"totals":{"claimed":1200.00,`
    + `"covered":0.00,"excluded":1200.00,"disputed":0.00},"unnamed":{"perils":[],`
    + `"property":[]}},"claims":[{"claim_id":"blaze","totals":{"claimed":1200.00,`
    + `"covered":0.00,"excluded":1200.00,"disputed":0.00},"parts":[{"item":"sofa",`
    + `"amount":900.00,"verdict":"excluded","reason":"no_grant",`
    + `"grounds":[{"cause":"earthquake","status":"set_aside","clauses":["quake"]},`
    + `{"cause":"fire","status":"unaddressed","clauses":[]}],"outweighed":[],`
    + `"unknown_facts":[]},{"item":"vase","amount":300.00,"verdict":"excluded",`
    + `"reason":"no_grant","grounds":[{"cause":"fire","status":"unaddressed","clauses":[]}],`
    + `"outweighed":[],"unknown_facts":[]}]}]}`
  with_files([fireless], () => {
    expect run_command("decide - --rule concurrent --wording fireless --json", input)
      == printed(expected + "\n")
  })
}
