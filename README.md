# Picking Teams at the Zoo

A drafting game for two to four captains, played line by line over TCP. SPEC.md describes it.
