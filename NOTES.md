# Notes

## Open questions about the spec
- **What does a test cost?** The spec doesn't say. The caller gives each test a whole number, zero or more, and every entry counts once in the total.
- **Must a reorganized tree be the cheapest possible?** Finding that one is NP-hard, and the spec only asks for a lower total. So the search is a heuristic, and can miss a cheaper tree, with no bound on how much cheaper: README.md has a map that costs 25 times the cheapest. The alternative is a search that looks further ahead, and takes longer.
- **Which tests are needless after a removal?** One that has a single outcome left is dropped at once. One that the later tests on its entries' paths could do without waits until the caller reorganizes, since finding those means a search below every question above the removed entry. The alternative is a `remove` that does that search. Trading a test for ones that aren't on those paths is up to the heuristic.
- **How long may reorganizing take?** The spec sets no limit, so the search goes on for as long as it gains, which takes minutes for some maps of 1,000 entries. The alternative is a limit on its work that the caller chooses, at the price of a dearer tree.
- **What if a key answers a test differently the next time?** The map takes it that this never happens. The first outcome stands, and the map doesn't notice. A key that has changed on its path is led away from its entry, and one that has only changed elsewhere isn't. A fallback that `run` returns when its wait is canceled stands as an outcome too. The alternative is to run recorded tests again.
- **Should a map refuse another map's id?** It can't tell today, and takes it for its own entry with that number, even in `remove`. The alternative is a random tag for each map, which would make the package need the Random port.

## Rules that must always hold
1. Any two stored entries are separated by a recorded test, which the map can name.
2. An item that answers as a stored entry did is always led to that entry.
3. A supplied test that gives both the same outcome is refused.
4. An insertion that's refused, or whose test fails to run, changes nothing.
5. The map never asks a question that all the entries below it answer alike.
6. A reorganized tree is adopted only if it lowers the total cost of identifying all entries.
7. No entry or recorded outcome is lost or changed, unless I remove that entry.
8. Every recorded outcome is what that entry's key answered, so a stored key always finds its own entry.
9. An item only matches an entry that I confirmed.
10. After I reorganize, no question that costs anything could be left out without asking some entry a new one.

## Other rules
- An item whose outcome no entry has given is added as a new branch, without asking the judge.
- A lookup or a match records nothing. Nor does a refused insertion, so trying again runs its tests again.
- `find_or_insert` takes the item and the value, and drops them unless it adds them. Key a live connection by its address if it has to outlast a match.
- A survey that fails keeps the outcomes that it got, and the next one runs only the rest.
- Entries keep their outcomes for tests that have left the tree.
- A test that costs nothing may stay in the tree though others could stand in for it, since dropping it wouldn't lower the total.
