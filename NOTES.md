# Notes

## Open questions about the spec
- Should a deductible ever cost more than it takes? Where three or more exceeded limits overlap, the
  parts outside it may take their turns in a worse order by themselves. Say that `art`, `away` and
  `silver` are limited to 1,000 and `work` to 1,500. Items of 1,000 are `a` (art, away, silver), `b`
  (art, work) and `c` (away, work), and `d` (silver) is worth 1. The limits allow 1,501, but a
  deductible of 1 on `d` leaves 1,000, and even one of 0 leaves 1,001. The rule is kept as written.

## Rules that must always hold
1. An exception to one exclusion never cancels a different exclusion.
2. An exception never creates coverage by itself: nothing is covered without a grant.
3. A clause removed by an endorsement never decides a claim.
4. Covered, excluded and disputed amounts sum exactly to the loss claimed.
5. Nothing is called covered or excluded if a fact that the claim leaves out could change that.
6. `compare` lists every loss whose verdict the new wording changes, and no other.
7. The order in which clauses, causes or items are written never changes a verdict or an amount.
8. An ensuing exception never makes an earlier, excluded cause into the reason that damage is
   covered.
9. A cause is only ever said to be excluded by exclusions that apply to it.
10. No policy is assembled from an endorsement that writes an exception to a clause that's already
    gone.
11. Only covered parts are paid for, and the parts under a limit are never paid more than that
    limit.
12. Paid, deductible and over limit sum exactly to the covered amount, and none is negative.
13. A deductible or a limit never changes a verdict or its explanation.
14. `price` lists every claim whose paid or at-stake amount the new wording changes, and no other.
15. Giving a deductible a waiver never lowers what a claim is paid.
16. A claim on which nothing is waived is paid exactly as it would be without the waivers.
17. Loss over a limit that applies to none of a deductible's parts never absorbs that deductible.
18. Every fact that `decide` names for a dispute, `pay` names too.
19. Adding an exception never makes a verdict worse for the household.

## Other rules
- Damage that no grant reaches counts as excluded, with the reason `no_grant` and no clause.
- An ensuing exception lifts its exclusion from an earlier cause only if every chain from that cause
  to the item passes through a cause that has such an exception and isn't itself excluded.
- One exclusion that only a later cause lifts is enough to set a cause aside, even if its others
  have exceptions that apply to the cause itself.
- In setting a covered cause aside with an earlier one, every chain to it counts, even one that was
  won or lost on the way, or rule 19 would break. The cause is reported as if those exclusions
  applied to it, so it cites the ensuing exceptions that come after it.
- A report cites the exceptions for a cause that's set aside where it would for one with no grant,
  and names no grant there. So an excluded item never cites them, and under `concurrent`, a covered
  one needn't, unless the exclusion is anti-concurrent.
- An item with no grant names only those exclusions of a set-aside cause that apply on the recorded
  facts, and that no exception might lift at that cause itself. A cause that no chain reaches, as
  before a dominant one, isn't passed over, and so isn't named. A dispute has no such entry.
- A part never shows the same entry twice. The first one stays.
- "Has an exception" is followed by "has no grant" if that's so of the cause, even for a covered
  item. It's followed by "is excluded" only if there's an exclusion to cite.
- A cause that's rescued by exceptions of its own is weighed like any covered cause, so an excepted
  sewer backup may outweigh the mold that follows. A wording prevents that with `anti_concurrent`.
- A loss is disputed if the rule can't choose between its causes, or if it turns on a fact that the
  claim doesn't record.
- A covered item lists any exclusions that stand against its causes as outweighed.
- An anti-concurrent exclusion beats a dominant cause.
- `concurrent` and `anti-concurrent` ignore a dominant cause, and so does a share that it didn't
  lead to.
- Shares have to name exactly an item's direct causes. An odd cent goes to the share that lost most
  in rounding, and in a tie, to the cause whose id sorts first.
- A share of 0 is still a part, with a verdict of its own and an amount of 0.
- A clause's `perils`, `after` or `property` that's null counts as left out, and so is always met.
- A fact that's null is unknown.
- The endorsement that removes an exclusion can still amend its exceptions, and a later one can't.
  Until it does, they count as gone, so it can't write an exception to one of them.
- An exception to a clause that's gone is refused even if a later amendment would mend it. That's
  the mistake that's reported, even if the exception's own id is taken or isn't in force.
- A removed clause's id can't be used again. Amending a clause that isn't in force is refused, and
  so is an exception to a clause that's unknown, or in force but not an exclusion.
- An exception to a deductible or a limit is refused as one to a grant is, once the last endorsement
  has been applied. So it isn't refused if it's been mended by then, or has gone with its target.
- Perils, property and facts are matched by their exact spelling, so they can't have capitals,
  special spaces, invisible characters other than the two joiners, or text that isn't in NFC form.
  A report lists the claims' perils and property that no clause names, so that misspellings show.
  A deductible or a limit names them as any other clause does.
- No name can begin or end with a space or an invisible character.
- A comparison pairs clauses by id, and calls one reworded if only its prose differs. It leaves out
  a part that keeps its verdict on different grounds.
- Amounts are in one currency, with at most two decimal places. A deductible or a limit may be 0,
  and so may `waived_above`, which needn't be as large as its deductible.
- `waived_above` is refused on a clause that isn't a deductible, even if it's null.
- A part counts towards a waiver at its whole covered amount, before any limit.
- A payment lists a deductible as waived by its covered parts alone. One that only disputed parts
  would waive isn't listed, though it may raise what's at stake.
- Ids and facts sort by their code points, so `Z` comes before `a`, and `item10` before `item2`.
- A payment names the unknown facts of every deductible and limit that's in doubt for a covered
  part, even if that part is worth 0, or the clause takes nothing.
- A per-item limit is named in a payment if it's exceeded and has no room left for any one item.
- If `--rule` or a wording is given twice, the last one counts.
- One bad claim stops the run, and no report is printed. That includes an unknown field, a repeated
  id, fact or share, causes that lead back to themselves, and a total above
  92,233,720,368,547,758.07. That's the total claimed, even for `pay` and `price`.
