# Notes

## Open questions about the spec
- **May a cause that an exception rescued outweigh an exclusion on another cause?** Say a sewer
  backup, excepted from the water exclusion, leads to mold, which is excluded. We leave the mold
  exclusion standing, and let the chosen rule weigh the two causes, as if the backup had never
  been excluded.
- **Which rules for multiple causes are wanted?** The spec names none. We offer proximate cause,
  concurrent causation, anti-concurrent causation and apportionment.
- **What makes a loss disputed?** We take it to be causes that the rule can't choose between, or a
  fact that a clause turns on and the claim doesn't record.

## Rules that must always hold
1. An exception to one exclusion never cancels a different exclusion.
2. An exception never creates coverage by itself: nothing is covered without a grant.
3. A clause removed by an endorsement never decides a claim.
4. Covered, excluded and disputed amounts sum exactly to the loss claimed.
5. Nothing is called covered or excluded if a fact that the claim leaves out could change that.
6. A comparison lists every loss whose verdict the new wording changes, and no other.
7. The order in which clauses or causes are written never changes a verdict or an amount.
