// Reads the command's files, and says where each mistake is.
import cli
import io
import json { Json }
import ./coverage/loss { Claim, Loss }
import ./coverage/policy { Endorsement, Policy }
import ./coverage/portfolio { Portfolio }
import ./coverage/totals { TooLarge }
import ./coverage/wording { Wording }

pub data BadInput { message: Text }

pub fn read_policy(wording_file: cli.File, endorsement_files: [cli.File]) -> Policy {
  wording = read_document<Wording>(wording_file)
  endorsements = endorsement_files.map(file => read_document<Endorsement>(file))
  Policy.assemble(wording, endorsements) catch e { fail BadInput { message: "{e}" } }
}

// Reads one claim from each line that isn't blank.
pub fn read_claims(file: cli.FileOrDash, handle: fn(Loss) fails TooLarge) -> Portfolio {
  var portfolio = Portfolio(), line_number = 0
  io.reader_or_stdin(file.path()).each_line(line => {
    line_number += 1
    if line.trim().is_empty() { return }
    filed = json.decode_strict<Claim>(line) catch e {
      // The JSON reader sees one line at a time, so any line that it names is its first.
      problem = "{e}".replace("line 1: ", "")
      fail BadInput { message: "line {line_number} of the claims: {problem}" }
    }

    handle(portfolio.admit(filed)) catch e {
      fail BadInput { message: "line {line_number} of the claims: {filed.id}: {e}" }
    }
  })

  portfolio
}

// Unknown fields are refused, since a misspelled condition would widen its clause.
fn read_document<T: Json + Owned>(file: cli.File) -> T {
  source = io.read(file.path())
  json.decode_strict<T>(source) catch e { fail BadInput { message: "{file}: {e}" } }
}
