{
  "name": "Home",
  "clauses": [
    {"id": "all", "kind": "grant"},
    {"id": "water", "kind": "exclusion", "perils": ["flood", "sewer"], "anti_concurrent": true},
    {"id": "wear", "kind": "exclusion", "perils": ["rot"]},

    {"id": "excess", "kind": "deductible", "amount": 500},
    {"id": "storm", "kind": "deductible", "amount": 2000, "perils": ["wind"]},
    {"id": "vacancy", "kind": "deductible", "amount": 1000, "perils": ["theft"],
     "when": {"vacant": true}},

    {"id": "house", "kind": "limit", "amount": 20000, "property": ["dwelling"]},
    {"id": "goods", "kind": "limit", "amount": 10000, "property": ["contents"]},
    {"id": "jewels", "kind": "limit", "amount": 1500, "perils": ["theft"], "property": ["jewelry"]},
    {"id": "article", "kind": "limit", "amount": 2500, "property": ["art"], "per_item": true}
  ]
}
