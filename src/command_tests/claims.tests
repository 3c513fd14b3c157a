// Claims for the command to read. They come from examples/, or from `claim_of`.
import json
import ../coverage/amounts { Money }
import ../coverage/loss { Claim, Facts, Item }
import ../coverage/names { Id, Term }
import ../coverage/samples { causes, ids }
import ../main { File }
import ./files { example }

// The claims that go with the standard wording.
pub const standard_claims = File { name: "claims", text: example("claims.jsonl") }

// The claims in examples/claims.jsonl that have these ids, in this order.
pub fn standard_claims_called(names: Str) -> Text { lines_called(names, standard_claims.text) }

// The same for examples/home-claims.jsonl, which goes with the home wording.
pub fn home_claims_called(names: Str) -> Text { lines_called(names, example("home-claims.jsonl")) }

fn lines_called(names: Str, file: Str) -> Text {
  lines = file.lines()
  names.words()
    .map(
      id => lines.first_where(line => line.starts_with(`{"id": "` + id + `"`))
        else panic("no such claim")
    )
    .join("\n")
}

// Each cause is named for its peril. Those of the items stand alone, unless `chains` links them, as
// in "wind>rain flood". The facts are in JSON.
pub fn claim_of(id: Id, items: [Item], chains: Str = "", facts: Str = "\{}") -> Claim {
  direct = items.flat_map(item => item.caused_by).join(" ")
  Claim { id, causes: causes("{chains} {direct}"), items, facts: json.decode<Facts>(facts) }
}

// An item, which the causes in `caused_by` damaged directly.
pub fn lost(id: Id, property: Term, amount: Money, caused_by: Str, dominant: Id? = none) -> Item {
  Item { id, property: [property], amount, caused_by: ids(caused_by), dominant }
}

pub fn burnt_kitchen(amount: Money) -> Item { lost("kitchen", "dwelling", amount, "fire") }

pub fn torn_roof(amount: Money) -> Item { lost("roof", "dwelling", amount, "wind") }

pub const stolen_tv = lost("tv", "contents", 9000, "theft")

// The claims as the command reads them, with one on each line.
pub fn lines_of(claims: [Claim]) -> Text { claims.map(filed => json.encode(filed)).join("\n") }

pub const leak_claim = claim_of("leak", [lost("floor", "dwelling", 800, "rain")])

// These four fall on either side of a waiver above 10,000. The porch itself is disputed.
pub const pan_claim = claim_of("pan", [lost("hob", "contents", 3000, "fire")])

pub const both_claim =
  claim_of("both", [burnt_kitchen(7000), lost("sofa", "contents", 4000, "fire")])

pub const gale_claim = claim_of("gale", [torn_roof(15_000)])

pub const porch_claim =
  claim_of("porch", [burnt_kitchen(9000), lost("porch", "dwelling", 3000, "fire rot")])

// A dominant fire and the mold that it causes both damage the house.
pub const blaze_claim = claim_of(
  "blaze",
  [lost("house", "dwelling", 200_000, "fire mold", dominant: "fire")],
  "fire>mold",
)
