// The whole reports that README.md shows are what its commands print.
import server/scenarios { run_command }
import ../main { File, with_files }
import ./files { example }

const readme: Str = embed "../../README.md"

// The arguments of the first command line in README.md that runs this command.
fn arguments_shown_for(command: Str) -> Text {
  prefix = "    tmp/main "
  line = readme.replace("\\\n", "").lines().first_where(each => each.starts_with(prefix + command))
    else panic("README.md doesn't run {command}")
  line.trim_prefix(prefix)
}

test "README.md shows all that its examples print" with scenarios {
  arguments = arguments_shown_for(each("compare", "price"))
  files = arguments.words()
    .filter_map(word => File { name: word, text: example(try word.strip_prefix("examples/")) })
  with_files(files, () => {
    result = run_command(arguments)
    expect result.exit_code == 0 and result.stderr.is_empty()
    block = result.stdout.lines().map(line => if line.is_empty() { "" } else { "    {line}" })
    expect readme.contains(":\n\n{block.join("\n")}\n\n")
  })
}
