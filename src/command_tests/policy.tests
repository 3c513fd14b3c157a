// The reports of the `policy` command.
import json
import server/scenarios { run_command }
import ../main { printed, with_files }
import ./files {
  add_backup, base, endorsement, home, home_plus, plus, roomy, sewer, standard, waive_excess,
  waive_others,
}

test "policy shows the clauses in force, and those removed" with scenarios {
  expected = """
    Policy: Standard + Plus

    Clause        From      Meaning
    buildings     Standard  covers any peril, to dwelling
    contents      Standard  covers fire or wind or theft or sewer_backup, to contents
    water         Standard  excludes (anti-concurrent) flood or sewer_backup
    rain          Standard  excludes rain
    rain-opening  Standard  lifts rain for any peril, after wind or hail
    wear          Standard  excludes wear or rot
    freezing      Plus      excludes freezing, when not heated
    backup        Plus      lifts water for sewer_backup

    Removed     By
    quake       Plus
    quake-fire  Plus

    """
  with_files([standard, plus], () => {
    expect run_command("policy --wording standard --endorsement plus") == printed(expected)
  })
}

test "policy says which exceptions are ensuing" with scenarios {
  with_files([standard], () => {
    expect run_command("policy --wording standard").stdout.lines()[7]
      == "quake-fire    Standard  lifts quake (ensuing) for fire"
  })
}

test "policy shows deductibles and limits, as endorsed" with scenarios {
  expected = """
    Policy: Home + Plus

    Clause      From  Meaning
    all         Home  covers any peril
    water       Home  excludes (anti-concurrent) flood or sewer
    wear        Home  excludes rot
    excess      Home  deducts 500.00 for any peril
    vacancy     Home  deducts 1,000.00 for theft, when vacant
    house       Home  pays at most 20,000.00 for any peril, to dwelling
    goods       Home  pays at most 10,000.00 for any peril, to contents
    jewels      Plus  pays at most 3,000.00 for theft, to jewelry
    article     Home  pays at most 2,500.00 per item for any peril, to art
    backup      Plus  lifts water for sewer
    backup-cap  Plus  pays at most 5,000.00 for sewer

    Removed  By
    storm    Plus

    """
  with_files([home, home_plus], () => {
    expect run_command("policy --wording home --endorsement home-plus") == printed(expected)
  })
}

test "policy ends a deductible's meaning with its waiver" with scenarios {
  files = [roomy, waive_excess, waive_others]
  expected = """
    Policy: Home + Large + Wide

    Clause   From   Meaning
    all      Home   covers any peril
    wear     Home   excludes rot
    excess   Large  deducts 500.00 for any peril, waived above 10,000.00
    storm    Wide   deducts 2,000.00 for wind, waived above 25,000.00
    vacancy  Wide   deducts 1,000.00 for theft, when vacant, waived above 5,000.00
    house    Home   pays at most 200,000.00 for any peril, to dwelling
    goods    Home   pays at most 80,000.00 for any peril, to contents

    """
  with_files(files, () => {
    expect run_command("policy --wording roomy --endorsement Large --endorsement Wide")
      == printed(expected)
  })
}

test "removing an exclusion takes along an exception that was added earlier" with scenarios {
  files = [base, add_backup, endorsement("Wet", [`{"remove": "water"}`])]
  expected = """
    Policy: Base + Plus + Wet

    Clause     From  Meaning
    buildings  Base  covers any peril, to dwelling

    Removed  By
    water    Wet
    backup   Wet

    """
  with_files(files, () => {
    expect run_command("policy --wording base --endorsement Plus --endorsement Wet")
      == printed(expected)
  })
}

test "an endorsement that reissues an exclusion can turn its exceptions to it" with scenarios {
  reissue = endorsement("Reissue", [
    `{"remove": "water"}`,
    `{"add": {"id": "water2", "kind": "exclusion", "perils": ["flood", "sewer"], `
      + `"anti_concurrent": true}}`,
    `{"replace": {"id": "backup", "kind": "exception", "to": "water2", "perils": ["sewer"]}}`,
  ])
  expected = """
    Policy: Home + Reissue

    Clause     From     Meaning
    buildings  Home     covers any peril, to dwelling
    contents   Home     covers wind, to contents
    backup     Reissue  lifts water2 for sewer
    vacancy    Home     excludes sewer, when vacant
    water2     Reissue  excludes (anti-concurrent) flood or sewer

    Removed  By
    water    Reissue

    """
  with_files([sewer, reissue], () => {
    expect run_command("policy --wording sewer --endorsement Reissue") == printed(expected)
  })
}

// JSON

test "policy prints JSON" with scenarios {
  with_files([standard, plus], () => {
    report = json.parse(run_command("policy --wording standard --endorsement plus --json").stdout)
    expect report.at("clauses").item(7).at("to").text() == "water"
    expect report.at("sources").at("freezing").text() == "Plus"
    expect report.at("removals").item(1).json() == `{"clause":"quake-fire","endorsement":"Plus"}`
  })
}

test "policy gives the amounts of deductibles and limits in JSON" with scenarios {
  with_files([home], () => {
    report = json.parse(run_command("policy --wording home --json").stdout)
    expect report.at("clauses").item(3).json()
      == `{"kind":"deductible","id":"excess","when":{},"amount":500.00}`
    expect report.at("clauses").item(9).at("per_item").bool()
  })
}

test "policy gives a waiver in JSON, only for a clause that has one" with scenarios {
  expected = `{"documents":["Home","Large"],"clauses":[{"kind":"grant","id":"all",`
    + `"when":{}},{"kind":"exclusion","id":"wear","perils":["rot"],"when":{},`
    + `"anti_concurrent":false},{"kind":"deductible","id":"excess","when":{},`
    + `"amount":500.00,"waived_above":10000.00},{"kind":"deductible","id":"storm",`
    + `"perils":["wind"],"when":{},"amount":2000.00},{"kind":"deductible","id":"vacancy",`
    + `"perils":["theft"],"when":{"vacant":true},"amount":1000.00},{"kind":"limit",`
    + `"id":"house","property":["dwelling"],"when":{},"amount":200000.00,`
    + `"per_item":false},{"kind":"limit","id":"goods","property":["contents"],"when":{},`
    + `"amount":80000.00,"per_item":false}],"sources":{"all":"Home","wear":"Home",`
    + `"excess":"Large","storm":"Home","vacancy":"Home","house":"Home","goods":"Home"},`
    + `"removals":[]}`
  with_files([roomy, waive_excess], () => {
    expect run_command("policy --wording roomy --endorsement Large --json")
      == printed(expected + "\n")
  })
}
