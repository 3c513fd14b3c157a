{
  "name": "Plus",
  "amendments": [
    {"add": {"id": "backup", "kind": "exception", "to": "water", "perils": ["sewer"]}},
    {"add": {"id": "backup-cap", "kind": "limit", "amount": 5000, "perils": ["sewer"]}},
    {"replace": {"id": "jewels", "kind": "limit", "amount": 3000, "perils": ["theft"],
                 "property": ["jewelry"]}},
    {"remove": "storm"}
  ]
}
