# Reviews

## 2027-01-09: a second look, where the review below didn't go

I found no wrong answer, lost data or panic. I found two ways in which `explore` takes a minute or more on a map that reorganizes in seconds. The code hasn't changed since the review below, so its two bugs are still open.

### What I tried
- About 1,300 random runs of 20 steps, on maps of up to 1,500 entries and 300 tests, with up to 50 outcomes to a test or one for each entry. Runs failed at random during insertions, surveys and exploring. A separate record checked every outcome, count, refusal and report, that no recorded test was run again, that a failed `explore` kept every path and had made the same runs so far, and that exploring never ended dearer than `reorganize`. All agreed. I stopped one run after ten minutes, on a chain of the kind that README.md calls slow.
- Offering thousands of tests, and some 60 more mixes of 32 offered tests on 10,000 entries, with costs near the point where a test stops paying.
- Tests that are large texts, and a device that always fails.
- README.md's first example in a new project, through `stet add`, `stet run` and `stet release`. It works.

### Bugs
Both end with a valid tree and a true report.

**1. Exploring 10,000 entries with 32 offered tests takes a minute, on a map that isn't slow to reorganize.**
- Input: insert the keys 0 to 9,999 in order, with the judge supplying "is it the stored key?", which costs 1. Offer "is it at least m?" for each m from 9,887 to 9,918, at a cost of 115 each. The budget is 36,800,000, which is what surveying them costs.
- Right answer: under half a minute. NOTES.md promises that "whatever the budget, unless the map is slow to reorganize". Reorganizing this map took 9 s, and exploring the chain in bench/explore.stet took at most 12 s on the same machine.
- What it did: 62 s, with nothing else running. It spent the whole budget on 320,000 runs, and the total stayed at 50,004,999. With m from 9,900 to 9,931 and a cost of 100, it took 43 s. I had to search for these, and most mixes near them took about 11 s.

**2. README.md's own call, `explore(_ => 1, run, marks.tests(), 1500)`, takes three minutes for 100,000 entries.**
- Input: README.md's graders, with the pass marks 0 to n − 1 inserted in a shuffled order, so that the tree is shallow. The judge supplies the lowest score at which two differ. Then make that call.
- Right answer: seconds. It makes only 1,500 runs, and `tests` is there so that its answer can be offered. README.md uses maps of this size, and doesn't warn that offering many tests is slow.
- What it did: the time goes up with the square of n. Offering just 32 scores to the largest map took 4 s.

| Entries | Reorganizing | Exploring |
|-:|-:|-:|
| 10,000 | 0.1 s | 2 s |
| 30,000 | 0.5 s | 21 s |
| 100,000 | 2.5 s | 176 s |

- A deep map gets there sooner. Take a chain of 4,000 "is it the stored key?" tests that cost from 1 to 20, which reorganizes in 1 s. Offering its listed tests with a budget of 1,000,000,000 took 149 s.

### For the owner to decide
- **Large tests take gigabytes.** With 14 tests that are each a text of 50 KB, a balanced map of 10,000 entries peaked at 14 GB during `reorganize`. With texts of 10 bytes it took 31 MB, and with the large ones as `Frozen<Text>` it took 73 MB. README.md says that tests can be copied and that each entry keeps its outcomes, but not that each outcome costs a copy of its test. Its own example is graders, whose tests could well be documents.
- **One dead device blocks exploring, and each new try spends more.** In a chain of 1,000 entries, offering ten bits takes the total from 500,499 to 9,976. When every run on one device failed, four tries made 2,068 runs and gained nothing, and nor did `reorganize` after them. A failed call doesn't report what it spent. `survey` likewise stops at that device, and reached 5 of the 1,000.
- **A generous budget buys a full survey, even if nothing can be gained.** A map of 1,024 entries that already had the cheapest possible tree ran all 32 offered yes-or-no tests on every entry. For 1,000 shuffled graders and their listed tests, it made 985,959 runs to save 3,065. README.md says that a budget can be spent with nothing gained, but also that exploring runs what looks worthwhile, and runs can wear a device out.

## 2027-01-09: after "Let me forget a test"

I found no wrong answer, lost data or panic. I found two ordinary uses of `forget` that take minutes where seconds would do.

### What I tried
- 20,000 random runs of 60 steps, on maps of up to 400 entries and 40 tests, with removals, partly recorded tests, tied and zero costs, and costs and budgets up to 2^63 − 1. A separate model checked each refusal, count, order of tests and unchanged path of `forget` (370,000 calls, of which 32,000 used stand-ins). It also checked exploring's report, that no needless question is left, and that the tree is the cheapest for up to twelve entries. All agreed.
- Keys and values that can't be copied, empty texts and lists as tests, optional outcomes, and README.md's examples of exploring and forgetting.
- Surveying and forgetting 50 MB of outcomes 59 times over. The memory is reused, and the program peaked at 0.4 GB.
- Exploring 10,000 entries with 32 offered tests, in 35 mixes of shape, test and cost. The slowest took 20 s.

### Bugs
README.md's time for a single `forget` is right. It doesn't warn that these jobs take thousands of calls. Both end with the right answer.

**1. Forgetting the tests that a tuned map no longer asks takes 17 minutes for 10,000 entries.**
- Input: the ticket's case 2, at a size that README.md uses. Insert the keys 0 to n − 1 in order, with the judge supplying "is it the stored key?", which costs 10. Survey the 14 low bits, which cost 1 each, and reorganize. No path now has an "is it …?". Forget each of those, in the order that `tests` lists them.
- Right answer: seconds. The ticket wants `forget` in order to free this memory without building a new map. The tree doesn't change, and recording all the outcomes that are dropped took 6 s.
- What it did: the time goes up about eightfold each time that n doubles.

| Entries | Outcomes dropped | Growing, surveying and reorganizing | Forgetting |
|-:|-:|-:|-:|
| 1,000 | 500,499 | 0.1 s | 1 s |
| 2,000 | 2,000,999 | 0.6 s | 10 s |
| 4,000 | 8,001,999 | 2 s | 68 s |
| 10,000 | 50,004,999 | 14 s | 1,034 s |

**2. Following README.md's advice after `StillNeeded` takes 18 minutes to forget one test, for 100,000 entries.**
- Input: grow a balanced map from 32 tests that are each a coin toss, with the judge supplying a random one that separates the two. Forget one of the 32. On each `StillNeeded`, `record` a serial number for the named entries and try again, as README.md says.
- Right answer: seconds. On a copy of the same map, surveying the serial number and then forgetting took 0.9 s in all. But that runs it on all 100,000 devices, and only 53,513 need it.
- What it did: 3,706 tries, in 1,082 s. For 30,000 entries it was 1,135 tries in 64 s, and for 10,000 it was 371 in 5 s. A simpler input is the keys 0 to 16,383, separated by their lowest different bit. Forgetting bit 13 in this way took 8,193 tries and 139 s, against 0.05 s with a survey.

### For the owner to decide
README.md or NOTES.md names each of these gaps. I tried them, and each could hurt a user.
- **A withdrawn test often can't be forgotten.** In a fresh chain of 100 entries, all 99 tests were refused. The test then stays listed, and lookups go on running it, even if it wears a device out. It's also refused where each pair of entries differs in another test, but no such test was taken by them all.
- **A stand-in can be the dearest test there is, and `forget` doesn't say that the tree changed.** Four entries were named by one test that costs 1. They had also taken two bits that cost 1, and a test that names them and costs 1,000,000. Forgetting the first took the total from 4 to 4,000,000, until `reorganize` brought it to 8.
- **Exploring can spend a fair budget badly, and more can buy less.** Take README.md's graders with 3,000 pass marks, whose total is 4,501,499. About 35,000 runs could bring that to about 35,000. A budget of 45,000 left it at 1,606,175, one of 60,000 at 1,899,957, and one of 90,000 at 71,972.
- **`reorganize` can end 25 times over the cheapest,** on the map in tests/quality.tests.
- **Surveyed tests that each pick out one entry are slow.** `reorganize` took 25 s for 500 entries. `forget` took 3 s for 1,000, and just as long to refuse.
- **Another map's id silently removes an unrelated entry.**
- **One wrong outcome is silent.** After a `run` returned a fallback for a timeout, the same key was stored twice, and the judge wasn't asked.
