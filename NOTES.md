# Notes

## Rules that must always hold
1. An exception to one exclusion never cancels a different exclusion.
2. An exception never creates coverage by itself. Nothing is covered without a grant, and an ensuing
   exception never makes an earlier, excluded cause into the reason that damage is covered.
3. Adding an exception never makes a verdict worse for the household.
4. A clause removed by an endorsement never decides a claim, and no policy is assembled from an
   endorsement that writes an exception to a clause that's already gone.
5. A cause is only ever said to be excluded by exclusions that apply to it.
6. Nothing is called covered or excluded if a fact that the claim leaves out could change that.
7. Every fact that `decide` names for a dispute, `pay` names too.
8. The order in which clauses, causes or items are written never changes a verdict or an amount.
9. Covered, excluded and disputed amounts sum exactly to the loss claimed.
10. Paid, deductible and over limit sum exactly to the covered amount, and none is negative.
11. Only covered parts are paid for, and the parts under a limit are never paid more than that
    limit.
12. A deductible or a limit never changes a verdict or its explanation.
13. Loss over a limit that applies to none of a deductible's parts never absorbs that deductible.
14. Giving a deductible a waiver never lowers what a claim is paid, and changes nothing that's paid
    on a claim where nothing is waived.
15. `compare` lists every loss whose verdict the new wording changes, and `price` every claim whose
    paid or at-stake amount it changes. Neither lists any other.

## Other rules
These are the ones that neither SPEC.md nor README.md gives.

### Verdicts
- **Setting a cause aside.** An ensuing exception lifts its exclusion from an earlier cause only if
  every chain from that cause to the item passes through a cause that has such an exception and
  isn't itself excluded. One exclusion that's lifted only in that way sets the cause aside, even if
  its others have exceptions that apply to the cause itself. In setting a covered cause aside with
  an earlier one, every chain to it counts, even one that was won or lost on the way, or rule 3
  would break.
- **Dominant causes.** `concurrent` and `anti-concurrent` ignore a dominant cause, and so does a
  share that it didn't lead to.
- **Shares** have to name exactly an item's direct causes. A share of 0 is a part too, with its own
  verdict and an amount of 0. An odd cent goes to the share that lost most in rounding, and in a
  tie, to the cause whose id sorts first.

### Explanations
- **A cause that's set aside** cites its exceptions where a cause with no grant would, and names no
  grant. So an excluded item never cites them, and under `concurrent`, a covered one needn't, unless
  the exclusion is anti-concurrent. If it's set aside with an earlier cause, it's reported as if
  those exclusions applied to it, so it cites the ensuing exceptions that come after it. An item
  with no grant cites exclusions instead, and a dispute never does. They're just those that apply on
  the recorded facts, and that no exception might lift at that cause itself. It leaves out a cause
  that no chain reaches, as before a dominant one.
- **"Has an exception"** is followed by "has no grant" if that's so of the cause, even for a covered
  item. It's followed by "is excluded" only if there's an exclusion to cite.
- **Repeats.** A part never shows the same entry twice. The first one stays.
- **Outweighed.** A covered item lists any exclusions that stand against its causes as outweighed.
- **A comparison** pairs clauses by id, and calls one reworded if only its prose differs.

### Payments
- **Waivers.** A part counts towards a waiver at its whole covered amount, before any limit. A
  deductible that only disputed parts would waive isn't listed as waived.
- **Unknown facts.** A payment names those of a deductible or a limit that's in doubt even if its
  part is worth 0, or the clause takes nothing.
- **A per-item limit** is named in a payment if it's exceeded and has no room left for any one item.

### Input
- **Ids of clauses.** A removed clause's id can't be used again, and amending a clause that isn't in
  force is refused.
- **Exceptions to a clause that's gone.** Writing one is refused even if a later amendment would
  mend it, and that's the mistake that's reported, even if the exception's own id is taken or isn't
  in force. The endorsement that removes an exclusion can still amend its exceptions, and a later
  one can't. Until it does, they count as gone too.
- **Other misdirected exceptions.** One to a clause that's unknown, or in force but not an
  exclusion, is refused once the last endorsement has been applied. So it isn't refused if it's been
  mended by then, or has gone with its target.
- **Nulls.** A clause's `perils`, `after` or `property` that's null counts as left out, and so is
  always met. A fact that's null is unknown. `waived_above` is refused on a clause that isn't a
  deductible, even if it's null.
- **Spelling.** No name can begin or end with a space or an invisible character. Perils, property
  and facts are matched by their exact spelling, so they can't have capitals, special spaces,
  invisible characters other than the two joiners, or text that isn't in NFC form. A report lists
  the claims' perils and property that no clause of any kind names, so that misspellings show.
- **Sorting.** Ids and facts sort by their code points, so `Z` comes before `a`, and `item10` before
  `item2`.
- **Amounts** are in one currency, with at most two decimal places. A deductible or a limit may be
  0, and so may `waived_above`, which needn't be as large as its deductible.
- **Options.** If `--rule` or a wording is given twice, the last one counts.
- **Bad claims.** One bad claim stops the run, and no report is printed. That includes an unknown
  field, a repeated id, fact or share, causes that lead back to themselves, and a total claimed
  above 92,233,720,368,547,758.07.
