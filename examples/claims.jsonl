{"id": "storm", "causes": [{"id": "wind", "peril": "wind"}, {"id": "rain", "peril": "rain", "caused_by": ["wind"]}], "items": [{"id": "roof", "property": ["dwelling"], "amount": 8000, "caused_by": ["wind"]}, {"id": "floor", "property": ["dwelling"], "amount": 2450.75, "caused_by": ["rain"]}]}
{"id": "tremor", "causes": [{"id": "earthquake", "peril": "earthquake"}, {"id": "fire", "peril": "fire", "caused_by": ["earthquake"]}], "items": [{"id": "wall", "property": ["dwelling"], "amount": 12000, "caused_by": ["earthquake"]}, {"id": "kitchen", "property": ["dwelling"], "amount": 9000, "caused_by": ["fire"]}]}
{"id": "drain", "causes": [{"id": "sewer", "peril": "sewer_backup"}], "items": [{"id": "sofa", "property": ["contents"], "amount": 900, "caused_by": ["sewer"]}]}
{"id": "river", "causes": [{"id": "flood", "peril": "flood"}, {"id": "sewer", "peril": "sewer_backup", "caused_by": ["flood"]}], "items": [{"id": "cellar", "property": ["dwelling"], "amount": 6000, "caused_by": ["sewer"]}]}
{"id": "gale", "causes": [{"id": "wind", "peril": "wind"}, {"id": "rot", "peril": "rot"}], "items": [{"id": "porch", "property": ["dwelling"], "amount": 3000, "caused_by": ["wind", "rot"], "shares": {"wind": 2, "rot": 1}}]}
{"id": "frost", "facts": {"vacant": false}, "causes": [{"id": "cold", "peril": "freezing"}, {"id": "pipe", "peril": "burst_pipe", "caused_by": ["cold"]}], "items": [{"id": "ceiling", "property": ["dwelling"], "amount": 1800, "caused_by": ["pipe"]}]}
