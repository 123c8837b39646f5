# Reviews

## 2027-01-09: after "Let me forget a test"

I found no wrong answer, lost data or panic. I found two ordinary uses of `forget` that take minutes where seconds would do.

### What I tried
- 20,000 random runs of 60 steps, on maps of up to 400 entries and 40 tests, with removals, partly recorded tests, tied and zero costs, and costs and budgets up to 2^63 − 1. A separate model checked each refusal, count, order of tests and unchanged path of `forget` (370,000 calls, of which 32,000 used stand-ins). It also checked exploring's report, that no needless question is left, and that the tree is the cheapest for up to twelve entries. All agreed.
- Keys and values that can't be copied, empty texts and lists as tests, optional outcomes, and README.md's examples of exploring and forgetting.
- Surveying and forgetting 50 MB of outcomes 59 times over. The memory is reused, and the program peaked at 0.4 GB.
- Exploring 10,000 entries with 32 offered tests, in 35 mixes of shape, test and cost. The slowest took 20 s.

### Bugs
README.md's time for a single `forget` is right. It doesn't warn that these jobs take thousands of calls. Both end with the right answer.

**1. Forgetting the tests that a tuned map no longer asks takes 17 minutes for 10,000 entries.**
- Input: the ticket's case 2, at a size that README.md uses. Insert the keys 0 to n − 1 in order, with the judge supplying "is it the stored key?", which costs 10. Survey the 14 low bits, which cost 1 each, and reorganize. No path now has an "is it …?". Forget each of those, in the order that `tests` lists them.
- Right answer: seconds. The ticket wants `forget` in order to free this memory without building a new map. The tree doesn't change, and recording all the outcomes that are dropped took 6 s.
- What it did: the time goes up about eightfold each time that n doubles.

| Entries | Outcomes dropped | Growing, surveying and reorganizing | Forgetting |
|-:|-:|-:|-:|
| 1,000 | 500,499 | 0.1 s | 1 s |
| 2,000 | 2,000,999 | 0.6 s | 10 s |
| 4,000 | 8,001,999 | 2 s | 68 s |
| 10,000 | 50,004,999 | 14 s | 1,034 s |

**2. Following README.md's advice after `StillNeeded` takes 18 minutes to forget one test, for 100,000 entries.**
- Input: grow a balanced map from 32 tests that are each a coin toss, with the judge supplying a random one that separates the two. Forget one of the 32. On each `StillNeeded`, `record` a serial number for the named entries and try again, as README.md says.
- Right answer: seconds. On a copy of the same map, surveying the serial number and then forgetting took 0.9 s in all. But that runs it on all 100,000 devices, and only 53,513 need it.
- What it did: 3,706 tries, in 1,082 s. For 30,000 entries it was 1,135 tries in 64 s, and for 10,000 it was 371 in 5 s. A simpler input is the keys 0 to 16,383, separated by their lowest different bit. Forgetting bit 13 in this way took 8,193 tries and 139 s, against 0.05 s with a survey.

### For the owner to decide
README.md or NOTES.md names each of these gaps. I tried them, and each could hurt a user.
- **A withdrawn test often can't be forgotten.** In a fresh chain of 100 entries, all 99 tests were refused. The test then stays listed, and lookups go on running it, even if it wears a device out. It's also refused where each pair of entries differs in another test, but no such test was taken by them all.
- **A stand-in can be the dearest test there is, and `forget` doesn't say that the tree changed.** Four entries were named by one test that costs 1. They had also taken two bits that cost 1, and a test that names them and costs 1,000,000. Forgetting the first took the total from 4 to 4,000,000, until `reorganize` brought it to 8.
- **Exploring can spend a fair budget badly, and more can buy less.** Take README.md's graders with 3,000 pass marks, whose total is 4,501,499. About 35,000 runs could bring that to about 35,000. A budget of 45,000 left it at 1,606,175, one of 60,000 at 1,899,957, and one of 90,000 at 71,972.
- **`reorganize` can end 25 times over the cheapest,** on the map in tests/quality.tests.
- **Surveyed tests that each pick out one entry are slow.** `reorganize` took 25 s for 500 entries. `forget` took 3 s for 1,000, and just as long to refuse.
- **Another map's id silently removes an unrelated entry.**
- **One wrong outcome is silent.** After a `run` returned a fallback for a timeout, the same key was stored twice, and the judge wasn't asked.
