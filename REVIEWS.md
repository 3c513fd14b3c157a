# Reviews

## 2027-01-08, at 193d6a9
**No bug found.**

### What was tried
- 120,000 random claims under random wordings and all four rules, with ensuing exceptions, unknown
  facts, shares, limits and waivers. The JSON of `decide`, `compare`, `pay` and `price` matched a
  separate Python model on every verdict, amount and payment list. A verdict's explanation wasn't
  compared.
- A waiver at its threshold and a cent above it. The largest amounts and shares. Negative, quoted,
  repeated and misplaced fields. Endorsements that remove, replace or repeat a clause.
- Claims that were empty, cut short, repeated, in the wrong encoding, or had a BOM or CRLF. A folder
  as the claims, a closed input, a full disk, and a report piped back in.
- A million claims (6 to 11 s, at most 1.4 GB). One claim with 200,000 items, 50,000 shares or a
  chain of 3,000 perils (each under 1 s). `price` on 10,000 claims and 2,000 clauses (17 s).
- README.md's example of calling the library.

### For the owner to decide
Each of these follows the written rules, but could mislead someone who's pricing a wording. The
wordings have a grant for everything, and the rule is `proximate`.

1. **Should raising a limit ever lower a payment?** The limits on `art`, `away`, `work` and `silver`
   are 1,000, 1,000, 1,500 and 100. Three items of 1,000 are `a` (art, away, silver), `b` (art, work)
   and `c` (away, work). The claim is paid 1,500. Raise `silver` to 1,000, and `price` shows it
   falling to 1,000. Rename `a` to `z`, and it's 1,500 again. README.md warns that another order
   might allow more where three exceeded limits overlap, but no report marks such a claim.
2. **Should an exception bring in damage that another exclusion names?** `sewer` and `mold` are both
   excluded, and a sewer backup causes mold that ruins a wall worth 4,000. Add an exception for the
   backup, and the wall is covered: "sewer is covered [all, backup]; outweighs [mold]". That's so
   under `concurrent` too. NOTES.md allows it unless the mold exclusion is anti-concurrent, but
   SPEC.md's "never cancels a different exclusion" could be read against it.
3. **Should more be at stake than any answer could pay?** One limit is 1,000 when the home is vacant,
   and another 5,000 when it isn't. A loss of 20,000 that doesn't say which is paid 1,000, with
   19,000 at stake, since both limits are dropped. The most that it could gain is 4,000.
4. **Should a report list the terms that no claim uses?** A deductible of 500 names `jewelry`, and a
   limit of 1,500 misspells it `jewlery`. A ring worth 9,000 is paid 8,500 with no warning, since
   the list of unnamed property only catches a term that no clause at all names.
5. **Should loss over one limit absorb a deductible on something else?** The dwelling has a
   deductible of 2,000, and jewelry a limit of 1,500. A roof worth 5,000 is paid 3,000, and a ring
   worth 9,000 is paid 1,500. On one claim they're paid 6,500, not 4,500, and the row still shows a
   deductible of 2,000.
6. **Should a waiver pay past a limit?** This is NOTES.md's open question, and its figures are
   right: with a limit of 200,000, waiving 500 adds 500 to a loss of 200,000, 300 to one of 200,200,
   and nothing to one of 250,000.
7. **Should claim ids that look the same count as a repeat?** Two copies of a claim are both counted
   if one id has `é` as one character and the other as two, or if one has a zero-width space inside
   it. Perils, property and facts refuse such spellings.

## 2027-01-08, at b54eddc
**No bug found.** This second review looked where the first didn't.

### What was tried
- The explanations of 204,000 random parts, under all four rules. Each reason and list of what's
  outweighed matched a separate Python model that lists every chain. Each cited clause bore on its
  cause, each dispute showed both sides, and the text of `decide` said what its JSON did.
- 20,000 random wordings with up to three endorsements. The clauses, sources, removals and refusals
  matched another model. The clauses in `policy --json`, used as a wording, compared as unchanged.
- The owner's cases, on the built program. Only the two that turns.jsonl replaces differ.
- Amounts with exponents or very many digits, repeated and escaped keys, deep nesting, two
  amendments in one object, two documents in one file, and ids with quotes or in other scripts.
- Options that are empty, misplaced or short of a value, and files that are pipes.
- Removing 2,000 exclusions with their exceptions (0.1 s). 1,000 claims under 300 ensuing exceptions
  (3 s). `pay` on 3,000 items behind one chain of 3,000 causes (4 s), and on a line with 1.5 million
  items (7 s).
- In the library, writing the examples' wordings, an endorsement and claims as JSON and reading them
  back. `Totals` that don't add up are refused.

### For the owner to decide
These go on from the seven above. Each follows the written rules, but could mislead. The rule is
`proximate`, and unless a question names its grants, there's one for everything.

8. **Should capped cover ever pay less than an exclusion?** A fire causes mold, and both damage a
   house worth 200,000, with the fire dominant. With mold excluded, it's paid 200,000. Swap that
   exclusion for a limit of 1,000 on mold, and it's paid 1,000, since a limit on any one cause caps
   the whole part. So `price` shows a wording that adds mold cover as saving 199,000.
9. **Should `pay` and `price` name the fact behind a dispute?** An exclusion needs `vacant`, and the
   new wording misspells it `vacnat`. A theft of 9,000 that records `"vacant": false` goes from
   9,000 paid to 9,000 at stake, with nothing under "Why". The misspelling is nowhere in the text or
   the JSON, since the lists of unnamed terms leave out facts. `decide` does name it.
10. **Should an excluded item name the exclusion that set its cause aside?** The only grant is for
    earthquake and wind. `quake` excludes earthquake, with an ensuing exception for fire. A sofa
    that burns after an earthquake is excluded with only "fire has no grant", yet removing `quake`
    covers it. Anyone who counts claims by the clause that excludes them misses this one.
11. **Should a covered item say "has no grant" of a grant that's in doubt?** Wind has a grant, and
    sewer has one when `rider` is true. Sewer has an anti-concurrent exclusion, and the exception
    `backup`. Wind backs up the sewer, and the claim doesn't record `rider`. It's rightly covered,
    but the report ends "sewer has no grant" and names no unknown fact. With `"rider": true` it says
    "sewer is covered". A cause may be called "set aside" in the same way.
12. **Should a peril that only looks like `flood` be refused?** With a zero-width joiner inside it,
    or a Cyrillic `о`, it slips past the standard wording's `water`, and a dwelling is covered. The
    report lists it as a peril that the policy never names, but there it looks just like `flood`.
