// Reads the command's files, and says where each mistake is.
import cli
import io
import json { Json }
import ./coverage/policy { Endorsement, Policy }
import ./coverage/wording { Wording }

pub data BadInput { message: Text }

pub fn read_policy(wording_file: cli.File, endorsement_files: [cli.File]) -> Policy {
  wording = read_document<Wording>(wording_file)
  endorsements = endorsement_files.map(file => read_document<Endorsement>(file))
  Policy.assemble(wording, endorsements) catch e { fail BadInput { message: "{e}" } }
}

// Unknown fields are refused, since a misspelled condition would widen its clause.
fn read_document<T: Json + Owned>(file: cli.File) -> T {
  source = io.read(file.path())
  json.decode_strict<T>(source) catch e { fail BadInput { message: "{file}: {e}" } }
}
