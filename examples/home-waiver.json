{
  "name": "Waiver",
  "amendments": [
    {"replace": {"id": "excess", "kind": "deductible", "amount": 500, "waived_above": 10000}}
  ]
}
