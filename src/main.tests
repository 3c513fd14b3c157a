// These tests run the real main on a simulated machine, which has the files in examples/.
import server/scenarios { CommandResult, run_command, start_command, write_file }

const standard: Str = embed "../examples/standard.json"
const plus: Str = embed "../examples/plus.json"

fn with_examples(scene: fn()) {
  scenarios.run(main, autostart: false, files: [("standard", standard), ("plus", plus)], scene)
}

fn refusal(message: Str) -> CommandResult {
  CommandResult { exit_code: 1, stderr: "coverage: {message}\n" }
}

test "policy shows the clauses in force, and those removed" with scenarios {
  expected = """
    Policy: Standard + Plus

    Clause        From      Meaning
    buildings     Standard  covers any peril, to dwelling
    contents      Standard  covers fire or wind or theft or sewer_backup, to contents
    water         Standard  excludes (anti-concurrent) flood or sewer_backup
    rain          Standard  excludes rain
    rain-opening  Standard  lifts rain for any peril, after wind or hail
    wear          Standard  excludes wear or rot
    freezing      Plus      excludes freezing, when not heated
    backup        Plus      lifts water for sewer_backup

    Removed     By
    quake       Plus
    quake-fire  Plus

    """
  with_examples(() => {
    expect run_command("policy --wording standard --endorsement plus")
      == CommandResult { stdout: expected }
  })
}

test "a policy that can't be read or assembled is refused" with scenarios {
  with_examples(() => {
    expect run_command("policy --wording standard --endorsement plus --endorsement plus")
      == refusal("Plus: clause backup has an id that's already been used")

    write_file("bad", standard.replace(`["rain"]`, "[]"))
    expect run_command("policy --wording bad")
      == refusal(`bad: "clauses[5].perils": can't be empty`)
    expect run_command("policy --wording x")
      == CommandResult { exit_code: 2, stderr: "coverage: \"x\": no such file or folder\n" }
  })
}

test "a reader that goes away ends the tool with 141" with scenarios {
  with_examples(() => {
    process = start_command("policy --wording standard")
    process.close_output()
    expect process.wait_for_exit(1m) == 141
  })
}
