fn read_clause(source: Str) -> Clause {
  json.decode_strict<Wording>(`{"name": "form", "clauses": [` + source + "]}").clauses[0]
}

test "a clause with no conditions describes every cause" {
  expect read_clause(`{"id": "G", "kind": "grant"}`).describes("meteor", [], ["shed"])
}

test "a clause needs one term from each of its conditions" {
  clause = read_clause(
    `{"id": "E", "kind": "exception", "to": "X", "perils": ["rain", "snow"],`
      + `"after": ["wind", "hail"], "property": ["interior"]}`
  )
  expect clause.is_exception_to("X") and not clause.is_exception_to("Y")
  expect clause.describes("rain", ["opening", "hail"], ["dwelling", "interior"])
  expect not clause.describes("flood", ["wind"], ["interior"])
  expect not clause.describes("rain", [], ["interior"])
  expect not clause.describes("rain", ["wind"], ["dwelling"])
}

test "a clause that could be misread is refused" {
  source = each(
    `{"id": "E", "kind": "exception"}`,
    `{"id": "G", "kind": "grant", "to": "X"}`,
    `{"id": "X", "kind": "exclusion", "ensuing": true}`,
    `{"id": "X", "kind": "exclusion", "peril": ["flood"]}`,
    `{"id": "X", "kind": "exclusion", "perils": []}`,
    `{"id": "X", "kind": "exclusion", "perils": ["Flood"]}`,
    `{"id": "G", "kind": "grant", "amount": 5}`,
    `{"id": "D", "kind": "deductible"}`,
    `{"id": "D", "kind": "deductible", "amount": -1}`,
    `{"id": "D", "kind": "deductible", "amount": 5, "per_item": true}`,
    `{"id": "D", "kind": "deductible", "waived_above": 5}`,
    `{"id": "D", "kind": "deductible", "amount": 5, "waived_above": -0.01}`,
    `{"id": "D", "kind": "deductible", "amount": 5, "waived_above": 0.001}`,
    `{"id": "D", "kind": "deductible", "amount": 5, "waived_above": 92233720368547758.08}`,
    `{"id": "L", "kind": "limit", "per_item": true}`,
    `{"id": "L", "kind": "limit", "amount": null}`,
    `{"id": "L", "kind": "limit", "amount": 0.001}`,
    `{"id": "L", "kind": "limit", "amount": 92233720368547758.08}`,
  )
  expect read_clause(source) fails json.Error { .. }
}

test "an amount is read exactly, even before the clause's kind" {
  clause = read_clause(`{"amount": 92233720368547758.07, "id": "L", "kind": "limit"}`)
  expect clause.effect.value is :limit(limit) and limit.amount.units == Int.max_value()
}

test "a waiver is read exactly, and one that's null is left out" {
  (written, waived_above): (Str, Money?) =
    each(("0", 0), ("92233720368547758.07", 92233720368547758.07), ("null", none))
  clause =
    read_clause(`{"waived_above": ` + written + `, "id": "D", "kind": "deductible", "amount": 5}`)
  expect clause.effect.value == :deductible(Deductible { amount: 5, waived_above })
}

test "only a deductible can have a waiver, even a null one" {
  kind = each(`"grant"`, `"exclusion"`, `"exception", "to": "X"`, `"limit", "amount": 5`)
  start = `{"id": "C", "kind": ` + kind
  expect read_clause(start + "}").id == "C"
  expect read_clause(start + `, "waived_above": ` + each("9", "null") + "}") fails json.Error { .. }
}
