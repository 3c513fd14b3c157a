// What the commands have in common, apart from what they refuse.
import server/scenarios { run_command, start_command }
import ../main { refusal, with_files }
import ./claims { standard_claims, standard_claims_called }
import ./files { endorsement, plus, standard }

test "decide and compare apply every endorsement, in the order given" with scenarios {
  decide = "decide - --rule proximate --wording standard"
  compare = "compare claims --rule proximate --old-wording standard --new-wording standard"
  drain = standard_claims_called("drain")
  minus = endorsement("Minus", [`{"remove": "backup"}`])
  with_files([standard, plus, minus, standard_claims], () => {
    expect run_command("{decide} --endorsement plus", input: drain).stdout.lines()[4]
      == "drain  sofa  900.00  covered  sewer is covered [contents, backup]"
    expect run_command("{decide} --endorsement plus --endorsement Minus", input: drain).stdout
        .lines()[4]
      == "drain  sofa  900.00  excluded  sewer is excluded [water]"

    expect run_command(
      each(
        "decide claims --rule proximate --wording standard --endorsement Minus --endorsement plus",
        "{compare} --old-endorsement Minus --old-endorsement plus",
        "{compare} --new-endorsement Minus --new-endorsement plus",
      )
    ) == refusal("Minus: clause backup can't be amended, since it isn't in force")
  })
}

test "a reader that goes away ends the tool with 141" with scenarios {
  with_files([standard], () => {
    process = start_command("policy --wording standard")
    process.close_output()
    expect process.wait_for_exit(1m) == 141
  })
}
