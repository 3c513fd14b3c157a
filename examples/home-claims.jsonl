{"id": "ring", "facts": {"vacant": false}, "causes": [{"id": "theft", "peril": "theft"}], "items": [{"id": "ring", "property": ["contents", "jewelry"], "amount": 9000, "caused_by": ["theft"]}]}
{"id": "burglary", "facts": {"vacant": false}, "causes": [{"id": "theft", "peril": "theft"}], "items": [{"id": "tv", "property": ["contents"], "amount": 2000, "caused_by": ["theft"]}, {"id": "watch", "property": ["contents", "jewelry"], "amount": 900, "caused_by": ["theft"]}, {"id": "chain", "property": ["contents", "jewelry"], "amount": 800, "caused_by": ["theft"]}]}
{"id": "small", "causes": [{"id": "fire", "peril": "fire"}, {"id": "rot", "peril": "rot"}], "items": [{"id": "mat", "property": ["contents"], "amount": 120.5, "caused_by": ["fire"]}, {"id": "sill", "property": ["dwelling"], "amount": 4000, "caused_by": ["rot"]}]}
{"id": "gale", "causes": [{"id": "wind", "peril": "wind"}, {"id": "rain", "peril": "rain", "caused_by": ["wind"]}], "items": [{"id": "floor", "property": ["dwelling"], "amount": 2450.75, "caused_by": ["rain"]}]}
{"id": "twig", "causes": [{"id": "wind", "peril": "wind"}, {"id": "fire", "peril": "fire"}], "items": [{"id": "gate", "property": ["dwelling"], "amount": 500, "caused_by": ["wind"]}, {"id": "shed", "property": ["dwelling"], "amount": 3000, "caused_by": ["fire"]}]}
{"id": "haul", "facts": {"vacant": false}, "causes": [{"id": "theft", "peril": "theft"}], "items": [{"id": "ring", "property": ["contents", "jewelry"], "amount": 9000, "caused_by": ["theft"]}, {"id": "sofa", "property": ["contents"], "amount": 2000, "caused_by": ["theft"]}, {"id": "oil", "property": ["contents", "art"], "amount": 4000, "caused_by": ["theft"]}, {"id": "print", "property": ["contents", "art"], "amount": 2000, "caused_by": ["theft"]}]}
{"id": "river", "causes": [{"id": "flood", "peril": "flood"}], "items": [{"id": "cellar", "property": ["dwelling"], "amount": 6000, "caused_by": ["flood"]}]}
{"id": "drain", "causes": [{"id": "sewer", "peril": "sewer"}], "items": [{"id": "floor", "property": ["dwelling"], "amount": 6000, "caused_by": ["sewer"]}, {"id": "sofa", "property": ["contents"], "amount": 900, "caused_by": ["sewer"]}]}
{"id": "cross", "causes": [{"id": "sewer", "peril": "sewer"}, {"id": "fire", "peril": "fire"}], "items": [{"id": "cellar", "property": ["dwelling"], "amount": 4000, "caused_by": ["sewer"]}, {"id": "roof", "property": ["dwelling"], "amount": 19000, "caused_by": ["fire"]}, {"id": "sofa", "property": ["contents"], "amount": 4000, "caused_by": ["sewer"]}]}
{"id": "away", "causes": [{"id": "theft", "peril": "theft"}], "items": [{"id": "tv", "property": ["contents"], "amount": 3000, "caused_by": ["theft"]}]}
{"id": "porch", "causes": [{"id": "fire", "peril": "fire"}, {"id": "rot", "peril": "rot"}], "items": [{"id": "porch", "property": ["dwelling"], "amount": 3000, "caused_by": ["fire", "rot"]}]}
{"id": "full", "causes": [{"id": "fire", "peril": "fire"}, {"id": "rot", "peril": "rot"}], "items": [{"id": "roof", "property": ["dwelling"], "amount": 19000, "caused_by": ["fire"]}, {"id": "porch", "property": ["dwelling"], "amount": 3000, "caused_by": ["fire", "rot"]}]}
{"id": "studio", "causes": [{"id": "fire", "peril": "fire"}, {"id": "wind", "peril": "wind"}, {"id": "rot", "peril": "rot"}], "items": [{"id": "oil", "property": ["contents", "art"], "amount": 9000, "caused_by": ["fire", "wind", "rot"], "shares": {"fire": 1, "wind": 1, "rot": 1}}, {"id": "bust", "property": ["contents", "art"], "amount": 3000.01, "caused_by": ["fire", "rot"], "shares": {"fire": 1, "rot": 1}}]}
{"id": "eaves", "causes": [{"id": "wind", "peril": "wind"}, {"id": "rot", "peril": "rot"}], "items": [{"id": "eaves", "property": ["dwelling"], "amount": 3000, "caused_by": ["wind", "rot"]}]}
{"id": "tornado", "causes": [{"id": "wind", "peril": "wind"}], "items": [{"id": "house", "property": ["dwelling"], "amount": 30000, "caused_by": ["wind"]}]}
