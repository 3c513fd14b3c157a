// The example of the library in README.md.
import json
import ./coverage/decision { Decision, decide }
import ./coverage/loss { Claim, Loss }
import ./coverage/policy { Endorsement, Policy }
import ./coverage/wording { Wording }

fn try_claim(wording: Str, endorsement: Str, filed: Str) -> Decision {
  endorsements = [json.decode_strict<Endorsement>(endorsement)]
  policy = Policy.assemble(json.decode_strict<Wording>(wording), endorsements)
  decide(policy, :proximate, Loss.of(json.decode_strict<Claim>(filed)))
}

const standard: Str = embed "../examples/standard.json"
const plus: Str = embed "../examples/plus.json"
const claims: Str = embed "../examples/claims.jsonl"

test "wind breaks a roof, rain ruins a floor, and both are covered" {
  expect try_claim(standard, plus, claims.lines()[0]).totals.covered == 10_450.75
}
