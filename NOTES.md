# Notes

## Open questions about the spec
None.

## Rules that must always hold
1. Any two stored entries are separated by a recorded test, which the map can name.
2. An item that answers as a stored entry did is always led to that entry.
3. A supplied test that gives both the same outcome is refused.
4. An insertion that's refused, or whose test fails to run, changes nothing.
5. The map never asks a question that all the entries below it answer alike.
6. A reorganized tree is adopted only if it lowers the total cost of identifying all entries.
7. No entry or recorded outcome is lost or changed, unless I remove that entry or forget that test.
8. Every recorded outcome is what that entry's key answered, so a stored key always finds its own entry.
9. An item only matches an entry that I confirmed.
10. After I reorganize or explore, no question that costs anything could be left out without asking some entry a new one.
11. Exploring never spends more than my budget, and reports exactly what it ran and spent.
12. Exploring runs only tests that I offered, and never one that the entry has a record of.
13. Exploring never raises the total cost, or loses or changes an entry or a recorded outcome, even if a run fails.
14. Forgetting a test loses or changes no entry, and no outcome of any other test.
15. The number that forgetting reports is exactly the number of outcomes that it dropped.
16. A refusal to forget names all the entries that need the test, and no others. Once I've recorded, for each of them, one other test that tells them all apart, forgetting succeeds.

## Other rules
- An item whose outcome no entry has given is added as a new branch, without asking the judge.
- A lookup or a match records nothing. Nor does a refused insertion, so trying again runs its tests again.
- `find_or_insert` takes the item and the value, and drops them unless it adds them. Key a live connection by its address if it has to outlast a match.
- A survey that fails keeps the outcomes that it got, and the next one runs only the rest.
- Entries keep their outcomes for tests that have left the tree, until I forget those tests.
- A test that costs nothing may stay in the tree though others could stand in for it, since dropping it wouldn't lower the total.
- Reorganizing has no limit on its work.
- A test that others could stand in for waits for reorganizing. A removal only drops one that has a single outcome left.
- Exploring reorganizes even if it runs nothing.
- Exploring runs an offered test that costs nothing on every entry that lacks it, unless the total is already zero.
- With up to twelve entries, and a budget that covers every missing outcome that it may run, exploring runs them all.
- With 10,000 entries and 32 offered tests, exploring's own work takes under half a minute, whatever the budget, unless the map is slow to reorganize.
- Offering thousands of tests doesn't multiply exploring's own work, which grows with the map and the runs that it makes.
- `tests` lists the oldest entry's tests first, in the order it took them.
- Forgetting the tests that the tree doesn't ask, one after another, takes time that grows about as the number of dropped outcomes does.
- Of the tests that could stand in for a forgotten one, the map picks the one that tells it most, whatever it costs. So the total may rise, and rule 6 doesn't apply.
- A stand-in has to be recorded for every entry below it. So forgetting is refused even if each pair of some entries differs in another test, when no such test was taken by them all.
