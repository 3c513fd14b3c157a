{
  "name": "Plus",
  "amendments": [
    {"add": {"id": "backup", "kind": "exception", "to": "water", "perils": ["sewer_backup"]}},
    {"remove": "quake"},
    {"replace": {"id": "freezing", "kind": "exclusion", "perils": ["freezing"],
                 "when": {"heated": false}}}
  ]
}
