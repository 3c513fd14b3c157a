// What the commands refuse to read, and how they say so.
import server/scenarios { CommandResult, run_command, write_file }
import ../main { refusal, with_files }
import ./claims {
  claim_of, home_claims_called, leak_claim, lines_of, lost, standard_claims, standard_claims_called,
}
import ./files { add_backup, base, endorsement, home, plus, roomy, sewer, standard }

const decide_standard = "decide - --rule proximate --wording standard"

// Files

test "a policy that can't be read or assembled is refused" with scenarios {
  with_files([standard, plus], () => {
    expect run_command("policy --wording standard --endorsement plus --endorsement plus")
      == refusal("Plus: clause backup has an id that's already been used")

    write_file("bad", standard.text.replace(`["rain"]`, "[]"))
    expect run_command("policy --wording bad")
      == refusal(`bad: "clauses[5].perils": can't be empty`)
    expect run_command("policy --wording x")
      == CommandResult { exit_code: 2, stderr: "coverage: \"x\": no such file or folder\n" }
  })
}

test "a wording that's missing is named, though the claims are sound" with scenarios {
  with_files([], () => {
    expect run_command("pay - --rule proximate --wording missing.json", lines_of([leak_claim]))
      == CommandResult {
        exit_code: 2,
        stderr: "coverage: \"missing.json\": no such file or folder\n",
      }
  })
}

// If the last one won, the order in which they're written would change a verdict or an amount.
test "a fact, a share or a condition that's written twice is refused" with scenarios {
  two_facts = standard_claims.text.replace(`"vacant": false`, `"vacant": false, "vacant": true`)
  two_shares = standard_claims.text.replace(`"rot": 1`, `"rot": 1, "rot": 9`)
  with_files([standard], () => {
    expect run_command(decide_standard, input: two_facts)
      == refusal(`line 6 of the claims: "facts.*": appears twice`)
    expect run_command(decide_standard, input: two_shares)
      == refusal(`line 5 of the claims: "items[0].shares.*": appears twice`)

    write_file("bad", standard.text.replace(`"vacant": true`, `"vacant": true, "vacant": false`))
    expect run_command("policy --wording bad")
      == refusal(`bad: "clauses[8].when.*, line 19": appears twice`)
  })
}

test "a misspelled field is refused in a claim, a wording or an endorsement" with scenarios {
  with_files([standard], () => {
    expect run_command(decide_standard, input: standard_claims.text.replace(`"facts"`, `"fact"`))
      == refusal("line 6 of the claims: fact isn't allowed here. Did you mean facts?")

    write_file("bad", standard.text.replace(`"when"`, `"if"`))
    expect run_command("policy --wording bad")
      == refusal(`bad: "clauses[8]": line 19: the name at column 69 isn't allowed here`)

    write_file("bad", plus.text.replace(`"when"`, `"if"`))
    expect run_command("policy --wording standard --endorsement bad")
      == refusal(`bad: "amendments[2].replace": line 7: the name at column 18 isn't allowed here`)
  })
}

// Endorsements

const reissue_water = `{"remove": "water"}, {"add": `
  + `{"id": "water2", "kind": "exclusion", "perils": ["flood", "sewer"], "anti_concurrent": true}}`

test "every command refuses an exception to a clause that was removed earlier" with scenarios {
  command = each(
    "policy --wording base --endorsement Reissue --endorsement Plus",
    "decide - --rule proximate --wording base --endorsement Reissue --endorsement Plus",
    "compare - --rule proximate --old-wording base --new-wording base "
      + "--old-endorsement Reissue --old-endorsement Plus",
    "compare - --rule proximate --old-wording base --new-wording base "
      + "--new-endorsement Reissue --new-endorsement Plus",
  )
  floor = lost("floor", "dwelling", 900, "sewer")
  filed = [claim_of("lived", [floor], "wind sewer", `{"vacant": false}`)]
  with_files([base, endorsement("Reissue", [reissue_water]), add_backup], () => {
    expect run_command(command, input: lines_of(filed))
      == refusal("Plus: clause backup is an exception to water, which has already been removed")
  })
}

test "an endorsement can't write an exception to a clause that it has removed" with scenarios {
  rewrite = `{"replace": {"id": "backup", "kind": "exception", "to": "water", "perils": ["sewer"]}}`
  with_files([sewer, endorsement("Reissue", [reissue_water, rewrite])], () => {
    expect run_command("policy --wording sewer --endorsement Reissue")
      == refusal("Reissue: clause backup is an exception to water, which has already been removed")
  })
}

test "an exception that went with its exclusion can't come back to win a claim" with scenarios {
  river = standard_claims_called("river")
  later = endorsement("Later", [
    `{"replace": {"id": "quake-fire", "kind": "exception", "to": "water", "ensuing": true}}`,
  ])
  with_files([standard, plus, later], () => {
    expect run_command("{decide_standard} --endorsement plus --endorsement Later", input: river)
      == refusal("Later: clause quake-fire can't be amended, since it isn't in force")
  })
}

test "an exception to a deductible or a limit is refused" with scenarios {
  to = each("jewels", "excess")
  command = each("policy", "pay - --rule proximate")
  safe = endorsement("Safe", [
    `{"add": {"id": "in-safe", "kind": "exception", "to": "`
      + to
      + `", "when": {"in_safe": true}}}`,
  ])
  ring = home_claims_called("ring")
  with_files([home, safe], () => {
    expect run_command("{command} --wording home --endorsement Safe", input: ring)
      == refusal("Safe: clause in-safe is an exception to something that isn't an exclusion")
  })
}

test "a waiver on a limit is refused, and so is a negative one" with scenarios {
  command = each("policy", "pay - --rule proximate")
  (amendment, problem): (Text, Str) = each(
    (
      `{"replace": {"id": "house", "kind": "limit", "amount": 200000, "property": ["dwelling"], `
        + `"waived_above": 10000}}`,
      `"amendments[0].replace": line 1: the name at column 121 isn't allowed here`,
    ),
    (
      `{"replace": {"id": "excess", "kind": "deductible", "amount": 500, "waived_above": -1}}`,
      `"amendments[0].replace.waived_above": can't be negative`,
    ),
  )
  with_files([roomy, endorsement("Bad", [amendment])], () => {
    expect run_command("{command} --wording roomy --endorsement Bad") == refusal("Bad: {problem}")
  })
}

// Claims

test "one bad claim stops the whole report, and its line is named" with scenarios {
  storm = standard_claims_called("storm")
  too_large = standard_claims.text.replace("8000", "92233720368540000")
  with_files([standard], () => {
    expect run_command(decide_standard, input: "{storm}\n\n{storm}")
      == refusal("line 3 of the claims: storm: an earlier claim has the same id")
    expect run_command(decide_standard, input: storm.replace(`["rain"]`, `["hail"]`))
      == refusal("line 1 of the claims: storm: no cause has the id hail")
    expect run_command(decide_standard, input: storm.replace("8000", "-1"))
      == refusal(`line 1 of the claims: "items[0].amount": can't be negative`)
    expect run_command(decide_standard, input: storm.replace("8000", "0.001")).exit_code == 1
    expect run_command(decide_standard, input: too_large) == refusal(
      "line 2 of the claims: tremor: the amounts add up to more than 92233720368547758.07"
    )
  })
}

test "a claim whose links don't fit is refused, with the reason" with scenarios {
  gale = standard_claims_called("gale")
  another_porch = `{"id": "porch", "property": ["dwelling"], "amount": 1, "caused_by": ["rot"]}, `
  (written, miswritten, message) = each(
    (`"id": "rot"`, `"id": "wind"`, "two causes have the id wind"),
    (`"items": [`, `"items": [` + another_porch, "two items have the id porch"),
    (`"peril": "rot"`, `"peril": "rot", "caused_by": ["rot"]`, "cause rot leads back to itself"),
    (`["wind", "rot"]`, "[]", "item porch has no cause"),
    (
      `"shares"`,
      `"dominant": "hail", "shares"`,
      "item porch has a dominant cause that didn't lead to it",
    ),
    (`, "rot": 1`, "", "item porch has shares that are all 0, or don't match its caused_by"),
  )
  with_files([standard], () => {
    expect run_command(decide_standard, input: gale.replace(written, miswritten))
      == refusal("line 1 of the claims: gale: {message}")
  })
}

test "a refusal names the line that was damaged, and no other" (place: u16) with scenarios {
  gale = standard_claims_called("gale")
  at = Int(place) % gale.size
  with_files([standard], () => {
    result = run_command(decide_standard, input: "\n\n{gale[..at]}z{gale[at..]}")
    if result.exit_code == 0 { return }  // The letter only changed a name.
    expect result.stderr.starts_with("coverage: line 3 of the claims: ")
    expect result.stderr.count("line ") == 1
  })
}

test "a peril that only looks like an excluded one is refused, and not covered" with scenarios {
  lookalike = each("flood\u{a0}", "\u{feff}flood", "flo\u{ad}od", "Éboulement", "e\u{301}boulement")
  river = standard_claims_called("river")
    .replace(`"sewer_backup"`, `"mud"`)
    .replace(`"peril": "flood"`, "\"peril\": \"{lookalike}\"")
  with_files([], () => {
    write_file("landslide", standard.text.replace(`"flood"`, `"flood", "éboulement"`))
    result = run_command("decide - --rule proximate --wording landslide", input: river)
    expect result.exit_code == 1 and result.stdout.is_empty()
    expect result.stderr.starts_with(`coverage: line 1 of the claims: "causes[0].peril": must be `)
  })
}

test "a claim isn't counted again for an unseen space after its id" with scenarios {
  storm = standard_claims_called("storm")
  twice = storm + "\n" + storm.replace("storm", "storm\u{a0}")
  with_files([standard], () => {
    expect run_command(decide_standard, input: twice) == refusal(
      `line 2 of the claims: "id": must be one line of text, with no space at either end`
    )
  })
}

test "pay and price refuse what decide does, even a total that's mostly excluded" with scenarios {
  input = each(
    home_claims_called("ring gale ring"),
    home_claims_called("ring gale").replace(`["rain"]`, `["hail"]`),
    home_claims_called("ring river").replace("6000", "92233720368547758"),
  )
  with_files([home], () => {
    refused = run_command("decide - --rule proximate --wording home", input: input)
    expect refused.exit_code == 1
    expect run_command("pay - --rule proximate --wording home", input: input) == refused
    expect run_command(
      "price - --rule proximate --old-wording home --new-wording home",
      input: input,
    ) == refused
  })
}
