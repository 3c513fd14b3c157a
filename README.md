# Home Claim Coverage

This program is for an insurer's actuaries, who want to know what a new policy wording would have
done to past household claims. They give it the policy's clauses, the endorsements that amend those
clauses, and claims that are described as linked causes, such as wind breaking a roof and rain
ruining a floor.

It follows each damaged item's chains of causes through the clauses, calls the item covered,
excluded or disputed, and names the clauses that decided it. An item is disputed if the chosen rule
can't pick between its causes, or if it turns on a fact that the claim doesn't record. The program
also works out what each claim would be paid after deductibles and limits. It's a library, in
src/coverage/, with a small command that drives it.

## See what a new wording changes
The examples have [six past claims](examples/claims.jsonl), a
[standard wording](examples/standard.json), and an [endorsement called Plus](examples/plus.json).
Plus covers earthquake and sewer backup, and excludes freezing in a home that isn't heated. To see
what it would change, build the command and run `compare`, from this folder:

    stet build
    tmp/main compare examples/claims.jsonl --rule proximate --old-wording examples/standard.json \
      --new-wording examples/standard.json --new-endorsement examples/plus.json

`--rule` chooses how to weigh an item that has several causes, and [Claims](#claims) describes the
four choices. This is all that `compare` prints:

    Old: Standard
    New: Standard + Plus
    Rule: proximate

    Clause      Difference
    quake       removed
    quake-fire  removed
    freezing    changed
    backup      added

    Claim   Item        Amount  Verdict       Why
    tremor  wall     12,000.00  was excluded  earthquake is excluded [quake]
                                now covered   earthquake is covered [buildings]
    drain   sofa        900.00  was excluded  sewer is excluded [water]
                                now covered   sewer is covered [contents, backup]
    frost   ceiling   1,800.00  was covered   cold is covered [buildings]
                                now disputed  cold is covered [buildings]; cold is excluded [freezing]; unknown: heated

    Total           Old        New      Change
    covered   21,250.75  32,350.75  +11,100.00
    excluded  18,900.00   6,000.00  -12,900.00
    disputed   3,000.00   4,800.00   +1,800.00
    claimed   43,150.75  43,150.75        0.00

    Perils that the old policy never names: burst_pipe
    Perils that the new policy never names: burst_pipe, earthquake

The first table lists the clauses that differ. The second lists each item whose verdict changes,
with the deciding clauses in brackets, and leaves out one that keeps its verdict on different
grounds. Here the wall and the sofa become covered, and the ceiling becomes disputed, because its
claim doesn't say whether the home was heated. The totals are for all six claims. The last two lines
list the claims' perils that no clause names, so that a misspelling shows.

To see what a change would cost after deductibles and limits, run `price` in the same way. This
example tries [an endorsement](examples/home-waiver.json) that waives the deductible called `excess`
on a loss above 10,000:

    tmp/main price examples/home-claims.jsonl --rule proximate --old-wording examples/home.json \
      --new-wording examples/home.json --new-endorsement examples/home-waiver.json

This is all that it prints. Two claims are each paid 500 more:

    Old: Home
    New: Home + Waiver
    Rule: proximate

    Clause  Difference
    excess  changed

    Claim  Policy    Covered  Deductible  Over limit       Paid  At stake  Why
    cross  old     19,000.00      500.00        0.00  18,500.00      0.00  deductible [excess]
           new     19,000.00        0.00        0.00  19,000.00      0.00  waived [excess]
    full   old     19,000.00      500.00        0.00  18,500.00  1,500.00  deductible [excess]
           new     19,000.00        0.00        0.00  19,000.00  1,000.00  waived [excess]

    Total              Old         New     Change
    covered     106,771.25  106,771.25       0.00
    deductible    8,120.50    6,620.50  -1,500.00
    over limit   23,500.00   24,000.00    +500.00
    paid         75,150.75   76,150.75  +1,000.00
    at stake     10,500.00   10,000.00    -500.00

    Perils that the old policy never names: fire, rain
    Perils that the new policy never names: fire, rain

[home-plus.json](examples/home-plus.json) is another endorsement to try there.

## Commands
| Command | What it shows |
|-|-|
| `compare` | It lists the verdicts that a new policy would change. |
| `price` | It lists the payments that a new policy would change. |
| `decide` | It gives the verdict on every item under one policy. |
| `pay` | It gives the payment on every claim under one policy. |
| `policy` | It lists the clauses that a wording and its endorsements leave in force. |

The last three take one wording, and any number of endorsements:

    tmp/main decide examples/claims.jsonl --rule proximate --wording examples/standard.json
    tmp/main pay examples/home-claims.jsonl --rule proximate --wording examples/home.json
    tmp/main policy --wording examples/standard.json --endorsement examples/plus.json

Each command takes `--json`, and `-` reads the claims from standard input. The exit code is 1 for a
mistake in the input, 2 for a wrong option or an unreadable file, 3 if output was lost, and 141 if
a pipe was closed.

A million claims like the examples take about 6 seconds and 1 to 2 GB to decide. `pay` takes half as
long again, and `price` two or three times as long. The cost of one item grows with the square of
the different perils in its chain, and of the ensuing exceptions that apply to it, which only
matters when there are thousands. A claim that exceeds a limit is worked through again for each of
its deductibles, so 20,000 items under 500 different ones take about 3 seconds.

## Wordings and endorsements
A [wording](examples/standard.json) has a `name` and `clauses`. Each clause has an `id`, optional
prose in `text`, and a `kind`:

| Kind | What it does to a cause that it applies to |
|-|-|
| `grant` | Covers it, unless an exclusion stands. |
| `exclusion` | Excludes it. With `"anti_concurrent": true`, it excludes the damage regardless of other causes, even a dominant one, under any rule. |
| `exception` | Lifts the one exclusion named in `to`. With `"ensuing": true`, it also lifts it from earlier causes, as for a fire after an earthquake, but only sets them aside. |
| `deductible` | Takes its `amount` off the claim's [payment](#payments). With `"waived_above": 10000`, it's [waived](#waivers) on a larger loss. No other kind can have that. |
| `limit` | Caps what's paid at its `amount`. With `"per_item": true`, it's a separate limit for each item, whose shares count together. |

A clause applies if it meets all the conditions that it has:

| Condition | Met when |
|-|-|
| `"perils": ["rain", "snow"]` | the cause is one of these |
| `"after": ["wind"]` | one of these led to the cause, directly or not |
| `"property": ["dwelling"]` | the item is one of these |
| `"when": {"vacant": true}` | the claim has all of these facts |

An [endorsement](examples/plus.json) has a `name` and `amendments`, which `add`, `replace` or
`remove` clauses. Endorsements and their amendments apply in order. An exception to a deductible or
a limit is refused.

Removing an exclusion takes along the exceptions that it has at that point, unless the same
endorsement turns them to another exclusion. Replacing an exclusion keeps them. An amendment that
writes an exception to a clause that's already been removed is refused:

    coverage: Plus: clause backup is an exception to water, which has already been removed

## Claims
A [file of claims](examples/claims.jsonl) has one on each line. Spread out, a claim looks like this:

    {"id": "gale", "facts": {"vacant": false},
     "causes": [{"id": "gust", "peril": "wind"}, {"id": "rot", "peril": "rot"},
                {"id": "leak", "peril": "rain", "caused_by": ["gust"]}],
     "items": [{"id": "floor", "property": ["dwelling"], "amount": 2450.75,
                "caused_by": ["leak", "rot"], "dominant": "gust", "shares": {"leak": 2, "rot": 1}}]}

`facts`, `dominant` and `shares` are optional. An item that turns on a fact that its claim leaves
out is disputed, and the report names the fact. That has two limits:
- A loss may be disputed even though every answer to an unknown fact gives the same verdict, since
  each clause that needs the fact is in doubt by itself. One grant for a rented home and another
  for one that isn't still leave a dispute, if the claim doesn't say which it is.
- A dispute may name a fact that wouldn't settle it, as when competing causes would leave the item
  disputed whatever the answer.

| `--rule` | How an item's causes are weighed |
|-|-|
| `proximate` | Each chain goes by its earliest cause that's covered or excluded, and isn't covered if it has none. If the chains disagree, the item is disputed. If it has a `dominant` cause, the chains start there. |
| `concurrent` | Any covered cause covers the item. |
| `anti-concurrent` | Any excluded cause excludes it. Otherwise any covered cause covers it. |
| `apportioned` | The amount is split by `shares`, which are whole numbers, and each share goes by `proximate`. So does an item with no shares. An anti-concurrent exclusion takes only the shares that its cause led to, since shares are damage that the adjuster could tell apart. |

A *part* is an item, or one of its shares, and each part gets one verdict.

Damage that no grant reaches counts as excluded, with the reason `no_grant`. A cause that's rescued
by exceptions of its own is weighed like any covered cause, so an excepted sewer backup may outweigh
the mold that follows. A wording prevents that by making the mold exclusion anti-concurrent.

A cause that would be excluded, but for an ensuing exception that applies to a later cause, is *set
aside* (`set_aside` in JSON). It's neither covered nor excluded, whatever grants apply to it. Every
rule passes over it, even if it's dominant, so the cover has to come from another cause's grant.
This is one row from a report of `decide`:

    tremor  kitchen   9,000.00  covered   earthquake is set aside [quake-fire]; fire is covered [buildings]

Under `proximate` and `apportioned`, a covered cause that a chain reaches is set aside too, if for
some one exclusion, every chain to it:
- has passed a cause that the exclusion applies to, with no exception of that cause's own, and
- has met no ensuing exception to the exclusion since, not even at this cause.

Those chains too start at a dominant cause. So what an earthquake does before the fire wins nothing,
as this excerpt from a "Why" column shows:

    earthquake is set aside [quake-fire]; collapse is set aside [quake-fire]; fire is covered [buildings]

A part that's excluded with the reason `no_grant` names each such cause that the rule passed over,
if it has a grant or might. There the bracket holds the exclusions that set it aside, as in
this row:

    blaze  sofa  900.00  excluded  earthquake is set aside [quake]; fire has no grant

The bracket after "is excluded" holds only exclusions, and "has no grant" has none. The exceptions
that are cited for such a cause get an entry of their own, just before (`has_exception` in JSON).
This row has one:

    both  floor  900.00  disputed  wind is covered [buildings]; sewer has an exception [backup]; sewer is excluded [vacancy]

## Payments
`pay` has the arguments of `decide`, and prints a row for every claim. `price` has the arguments of
`compare`. It prints the old and new rows of the claims whose paid or at-stake amount changes, and
the totals over all of them. These are two of the rows that `pay` prints for
[the home wording](examples/home.json):

    Claim   Covered  Deductible  Over limit      Paid  At stake  Why
    ring   9,000.00      500.00    7,000.00  1,500.00      0.00  deductible [excess]; limited by [jewels]
    away   3,000.00    1,000.00        0.00  2,000.00    500.00  deductible [vacancy]; unknown: vacant

Each claim is worked out by itself, from its covered parts. A deductible or a limit applies to a
part if it applies to one of the part's direct causes, or to any that led to them, even one that's
excluded or set aside. It never changes a verdict.

Under `proximate` and `apportioned`, if a part's dominant cause is one of its direct causes, only
that cause and those that led to it count. So a limit on mold doesn't cap a house that a dominant
fire and its mold both damaged. Without such a dominant cause, or shares under `apportioned`, a
limit on one cause caps the whole item.

1. A deductible is *waived* if its parts come to more than its `waived_above`, and then takes
   nothing. Otherwise it would take its amount, or the total of its parts if that's less.
2. A limit is *exceeded* if its parts come to more than its amount.
3. Each part in turn is allowed as much of its amount as all its limits still have room for. Parts
   under the fewest exceeded limits go first, then by item id, then by share id. Where three or more
   exceeded limits overlap, another order might allow more, and a deductible, even one of 0, may
   cost more than it takes. That's because step 4 has the other parts take their turns by
   themselves, which may be in a worse order.
4. A deductible *leaves* the smaller of two amounts: what the limits allow, and its own parts, less
   what it takes, plus what the limits would allow the other parts by themselves. So loss above a
   limit can only absorb it if that limit applies to one of its parts. Of those that aren't waived,
   just the one that leaves least is taken. In a tie, that's the one that takes most, and then the
   first id. *Paid* is what it leaves, or with none, what the limits allow. What's neither paid nor
   deductible is *over limit*.
5. A deductible or a limit is *in doubt* if it would apply but for facts that the claim leaves out.
   It counts in all the steps above.
6. *At stake* is how much more would be paid, if anything, with every disputed part covered and
   every deductible and limit that's in doubt dropped. So disputed parts count towards a waiver
   here.

"Why" names the deductible if it takes anything, and then every one that's waived, even if it
wouldn't have been taken. If anything is over limit, it names the exceeded limits that have no room
left. Last comes one sorted list of unknown facts: all that `decide` names for the disputed parts,
and those of the deductibles and limits that are in doubt for a covered part.

### Waivers
A deductible whose `waived_above` is left out or null is never waived.

What a waiver takes off the claim's deductible is paid to the household, but never past a limit.
Where loss above a limit was absorbing the deductible, the claim gains less, or nothing. `price`
doesn't list one that gains nothing, unless what's at stake changes. The deductible that's taken in
place of a waived one may be larger, if such loss absorbs it.

[NOTES.md](NOTES.md) has the rules that must always hold, and the finer points of the others.

## The library
This is how a module in src/ decides one claim:

    import json
    import ./coverage/decision { Decision, decide }
    import ./coverage/loss { Claim, Loss }
    import ./coverage/policy { Endorsement, Policy }
    import ./coverage/wording { Wording }

    fn try_claim(wording: Str, endorsement: Str, filed: Str) -> Decision {
      endorsements = [json.decode_strict<Endorsement>(endorsement)]
      policy = Policy.assemble(json.decode_strict<Wording>(wording), endorsements)
      decide(policy, :proximate, Loss.of(json.decode_strict<Claim>(filed)))
    }

A `Review` adds up many claims under one policy, and a `Comparison` under two. For payments, `pay`
in coverage/payment takes the arguments of `decide`, a `Ledger` adds up many claims under one
policy, and a `Pricing` under two. All four count a claim as often as it's added, so get each `Loss`
from `Portfolio.admit`, which refuses a repeated id. A `Deductible` has an optional `waived_above`,
and a `Payment` lists those that are `waived`.

## What's proved and what's only tested
Something that's *proved* has been checked by the compiler for every possible wording and claim.
Something that's *tested* has been tried on examples, and often on thousands of random cases.

These things are proved of the library:
- Each item gets the verdict that a precise statement of the rules above gives it. An exception
  never lifts a different exclusion or creates cover by itself, and a clause that an endorsement
  removed never decides a claim.
- Covered, excluded and disputed amounts add up to the loss claimed, to the cent. So do paid,
  deductible and over limit, to the covered amount.
- The changes that `compare` reports are all the verdicts that change, and no others. Those that
  `price` reports are just the claims whose paid or at-stake amount changes.
- If no limit is exceeded, a claim is paid exactly its covered amount less the right deductible. No
  claim is paid more than any one limit plus the covered parts that are outside it.

It's only tested that:
- the precise statement of the rules agrees with the words on this page
- the payment is exactly right when a limit is exceeded, and the amount at stake is exactly right
- the "Why" column is complete and right, though some of what it says is proved
- endorsements leave each clause in its latest form, and bad input is refused
- the command reads the files and prints the reports correctly.

It isn't proved that the program always finishes. If one of its own checks fails, it stops and
prints no report. The rest of this page has the fine points.

### What's proved, in detail
These hold for every call of the library that returns.

**Of `decide`**
- Each part gets the verdict that the rules above give it. [meaning.stet](src/coverage/meaning.stet)
  says exactly what that is, for all four rules, ensuing exceptions and unknown facts.
- A part is judged by its direct causes and all that led to them, and by no others. A clause applies
  to a cause just when it meets the conditions above.
- Nothing is covered unless a grant applies to one of its causes, on the recorded facts.
- Only an exclusion's own exceptions can lift it. It *stands* against a cause if it applies on the
  recorded facts, and none of them might lift it. A part is excluded if an anti-concurrent exclusion
  stands. Other exclusions exclude it if they stand against:
  - any cause, under `anti-concurrent`
  - every cause, under `concurrent`
  - the start of every chain, under the other two rules.

  Short of that, a covered cause may outweigh them, even one that an exception rescued.
- A covered part names at least one cause as covered. On the recorded facts, each such cause has a
  grant, and an exception of its own to every exclusion that might apply to it. So it's never one
  that was only set aside.
- "Is excluded" cites at least one clause, and only exclusions that apply to that cause, or might if
  more facts were known. On the recorded facts, none of them has an exception for that cause. "Has
  no grant" cites no clause.
- Adding exceptions to a policy never makes a part's verdict worse for the household.
- No fact that a claim leaves out could change a verdict of covered or excluded.
- The order of a policy's clauses changes no part's verdict or amount. Deductibles and limits change
  no verdict.
- Covered, excluded and disputed amounts sum exactly to the loss claimed, and each is the sum of the
  parts with that verdict. An item's parts sum to its amount, and under `apportioned`, each share
  has a part that's less than a cent from exact.

**Of `pay`**
- Only the parts that `decide` calls covered are paid for. Each is under just the deductibles and
  limits that apply to it, or are in doubt for it.
- Paid, deductible and over limit sum exactly to the covered amount.
- A payment lists just the deductibles that are waived. Of the rest, the one that leaves least is
  taken, and what it leaves is paid, as step 4 of [Payments](#payments) says. Where a limit is
  exceeded, that goes by the code's own answer for what the limits allow.
- If no limit is exceeded, a claim is paid its covered amount less that deductible.
- For each limit, a claim is paid no more than that limit plus the covered parts outside it, less
  what any one deductible would take that has no part under that limit.
- Giving deductibles waivers never lowers what a claim is paid, and doesn't change it if nothing is
  waived. The claim gains just what comes off its deductible, except that it may gain less if some
  of it is then over limit, and more if some was before.
- Every fact that `decide` names for a dispute is among the payment's unknown facts.
- No more is at stake than the disputed amount, the deductible and what's over limit together.

So what's at stake, and what's paid when a limit is exceeded, are only proved not to be above those
bounds. Their exact amounts are only tested, in a `Ledger` and a `Pricing` too.

**Of a `Policy`**
- No verdict cites a clause that an endorsement removed, as a ground or as outweighed, since no such
  clause is in the policy. No exception outlives its exclusion, and no two clauses share an id.
- Nothing that a policy lists as removed is in force. Each endorsement only adds to that list, and
  leaves no exception to a clause that's on it.
- No policy is assembled if an amendment writes an exception to a clause that an earlier amendment
  removed by name, or that went with its exclusion in an earlier endorsement.

**Of a `Review` and a `Comparison`**
- A review holds the decision on each claim, and each of its totals is the sum of theirs.
- A comparison lists each part whose verdict changes, once, and no other. The two sides of a change
  are the same item, share and amount. The old totals are the sums of the old policy's decisions,
  and the changes account for every cent by which the new ones differ.
- Both refuse a `Loss` only if the total would be too large, and are then left as they were.

**Of a `Ledger` and a `Pricing`**
- A ledger holds the payment on each claim, and each of its totals is the sum of theirs.
- A pricing lists each claim whose paid or at-stake amount changes, once, and no other. Each side's
  totals are the sums of its payments on all the claims.
- They too refuse a `Loss` only if the total claimed would be too large, and are left as they were.

### What's only tested, in detail
The generated tests draw wordings, endorsements and claims, and most compare with a slow model.
The tests check these things:
- That meaning.stet says what's intended. The code that's proved to follow it also has to match the
  examples, and a model that lists every chain.
- A verdict's explanation, beyond what's proved above: its reason, what it says of each cause and
  clause, which exceptions it cites, that no entry is repeated, what it lists as outweighed, and
  which facts a dispute asks for. Also that the clauses cited are enough to reach a verdict of
  covered or excluded, taking as given which causes are set aside, and that a part with no grant
  names each exclusion whose removal would help it.
- That deductibles and limits change no verdict's explanation.
- The order in which parts use up their limits, the limits and other facts that a payment names, the
  order of its lists, and that the order of clauses, causes and items changes no payment.
- That an excluded cause which sets off all the others never helps a claim, whatever ensues. Nor,
  under the rules that follow chains, does what it causes before that.
- That the order of causes and shares doesn't matter, and which share gets an odd cent.
- That assembling a policy lists each clause that it removes, and keeps every other in its latest
  form, and which clauses a comparison calls different.
- Which wordings, endorsements and claims are accepted or refused, beyond what's proved above. That
  includes refusing an exception to one that's going with its exclusion in the same endorsement.
- That the command hands the library the right files and rule, and gives the right reports and exit
  codes. That includes the two whole reports on this page.

### What's checked at run time
Nothing is proved never to panic. Indexes are checked, and so is that a loss's causes are known and
in order, and that its shares can be split. `Loss.of` is meant to ensure those, which is only
tested. That no amount in a payment is negative is checked on every call too, and so is that a cause
which is set aside with an earlier one has an exception to cite. If a check fails, the command stops
with no report.
