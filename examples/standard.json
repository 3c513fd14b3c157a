{
  "name": "Standard",
  "clauses": [
    {"id": "buildings", "kind": "grant", "property": ["dwelling"],
     "text": "We insure the dwelling against direct physical loss."},
    {"id": "contents", "kind": "grant", "property": ["contents"],
     "perils": ["fire", "wind", "theft", "sewer_backup"],
     "text": "We insure your belongings against the perils named here."},

    {"id": "water", "kind": "exclusion", "perils": ["flood", "sewer_backup"], "anti_concurrent": true,
     "text": "We do not insure flood or sewer backup, regardless of any other cause."},
    {"id": "quake", "kind": "exclusion", "perils": ["earthquake"], "anti_concurrent": true},
    {"id": "quake-fire", "kind": "exception", "to": "quake", "perils": ["fire"], "ensuing": true,
     "text": "This does not apply to a fire that follows."},
    {"id": "rain", "kind": "exclusion", "perils": ["rain"]},
    {"id": "rain-opening", "kind": "exception", "to": "rain", "after": ["wind", "hail"],
     "text": "This does not apply if wind or hail first made an opening."},
    {"id": "wear", "kind": "exclusion", "perils": ["wear", "rot"]},
    {"id": "freezing", "kind": "exclusion", "perils": ["freezing"], "when": {"vacant": true}}
  ]
}
