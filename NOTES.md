# Notes

## Open questions about the spec
None.

## Rules that must always hold
1. Any two stored entries are separated by a recorded test, which the map can name.
2. Every recorded outcome is what that entry's key answered. An item that answers as a stored entry did is always led to that entry, so a stored key finds its own.
3. An item only matches an entry that I confirmed.
4. A supplied test that gives both the same outcome is refused. An insertion that's refused, or whose test fails to run, changes nothing.
5. The map never asks a question that all the entries below it answer alike. After I reorganize or explore, no question that costs anything could be left out without asking some entry a new one.
6. Reorganizing and exploring adopt a tree only if it lowers the total cost of identifying all entries. So neither ever raises the total, even if a run fails.
7. No entry is lost or changed unless I remove it, and no recorded outcome unless I remove its entry or forget its test. That holds even if a run fails.
8. Exploring runs only tests that I offered, and never one that the entry has a record of. It never spends more than my budget, and reports exactly what it ran and spent.
9. The number that forgetting reports is exactly the number of outcomes that it dropped.
10. A refusal to forget names all the entries that need the test, and no others. Once I've recorded, for each of them, one other test that tells them all apart, forgetting succeeds.

## Other rules
- A lookup, a match or a refused insertion records nothing, so trying again runs its tests again.
- `find_or_insert` takes the item and the value, and drops them unless it adds them. Key a live connection by its address if it has to outlast a match.
- A removal only drops a question that has a single outcome left. One that others could stand in for waits for reorganizing.
- `tests` lists the oldest entry's tests first, in the order it took them.
- Reorganizing has no limit on its work.
- Exploring runs an offered test that costs nothing on every entry that lacks it, unless the total is already zero.
- With up to twelve entries, and a budget that covers every missing outcome that it may run, exploring runs them all.
- In a deep tree, exploring weighs its tests at only some levels. If I offer more than 256, and the budget is too small to try them all, it weighs only a shortlist in each part of the tree. That has the cheapest tests that are new to the map, and those that the entries there have begun to take.
- Exploring's own work grows with the map and the runs that it makes, and offering thousands of tests doesn't multiply it. With 10,000 entries and 32 offered tests it takes under half a minute, whatever the budget, unless the map is slow to reorganize.
- Of the tests that could stand in for a forgotten one, the map picks the one that tells it most, whatever it costs.
