# questionmap

A map for keys that can't be hashed or ordered, and differ only in how they answer tests: black-box devices, grading functions, unknown machine states.

The map walks a new item down a tree of earlier tests, to the one stored entry that it might equal. You confirm the match, or supply a test that separates the two, which becomes a new branch. The map records the outcomes, so it can drop needless tests and reorganize around cheaper ones.

## Start

Add the package to a Stet program with `stet add DIR lab/questionmap`, where DIR is this folder.

```stet
import lab/questionmap { QuestionMap, Verdict }

// A key is a function that grades a score. A test is a score, and an outcome is a grade.
type Grader = fn(Int) -> Char

fn strict(score: Int) -> Char { if score >= 70 { 'P' } else { 'F' } }
fn lenient(score: Int) -> Char { if score >= 50 { 'P' } else { 'F' } }
fn rewritten(score: Int) -> Char { if score > 49 { 'P' } else { 'F' } }

fn run(grader: Grader, score: Int) -> Char { grader(score) }

// This is the slow comparison. The map asks for it at most once for each item.
fn judge(item: Grader, stored: Grader) -> Verdict<Int> {
  for score in 0..=100 {
    if item(score) != stored(score) { return :separated_by(score) }
  }

  :same
}

fn main() {
  var names = QuestionMap<Grader, Text, Int, Char>.new()
  first = names.find_or_insert(strict, "strict", run, judge).id()
  second = names.find_or_insert(lenient, "lenient", run, judge).id()
  if names.separator(first, second) is some(score) { Console.print("They differ at {score}.") }

  match names.find_or_insert(rewritten, "rewritten", run, judge) {
    :matched(id) => Console.print("That's {names.get(id) else panic("it matched")} again.")
    :added(_) => Console.print("That's new.")
  }
}
```

It prints `They differ at 50.` and `That's lenient again.` demo/main.stet goes on to reorganize and remove. Build it with `stet build demo/main.stet -o tmp/demo`.

## Calls

A `QuestionMap<K, V, Test, Outcome>` can own any keys and values. Tests and outcomes are data that can be hashed and copied, so **if yours are large, read [Large tests](#large-tests).** `run(key, test)` and `judge(item, stored_key)` may wait, use ports and fail, and their failures reach you. **The same key and test must always give the same outcome.** So `run` has to fail if its wait times out or is canceled, since whatever it returns counts as the key's outcome. If `run` and `judge` both change one thing, such as a test rig, put it behind a port, since two closures in a call can't edit the same variable.

**Use an id only with the map that gave it out.** Another map takes it for one of its own, and would read or remove an unrelated entry.

| Call | What it does |
|-|-|
| `find_or_insert(item, value, run, judge)` | Returns `:matched(id)`, leaving that entry's value alone, or `:added(id)`. Fails with `NotSeparating` if the judge's test gives both the same outcome. |
| `candidate(item, run)` | Returns the one entry that the item might equal, or none. |
| `find(item, run, is_same)` | Returns the candidate, if `is_same(item, stored_key)` confirms it. |
| `separator(a, b)` | Names a recorded test that two entries answered differently. |
| `remove(id)` | Returns the key and value, and drops a test that has nothing left to separate. |
| `record(id, test, run)`, `survey(test, run)` | Records a further test for one entry, or for all, unless it's recorded already. |
| `forget(test)` | Drops every entry's outcome for a test, and returns how many it dropped. Fails with `StillNeeded` if the map can't identify its entries without it. |
| `total_cost(cost_of)` | Adds up the cost of identifying each entry once. A cost is an Int, zero or more. |
| `reorganize(cost_of)` | Looks for a tree with a lower total cost, and returns whether it adopted one. |
| `explore(cost_of, run, offered, budget)` | Runs the missing outcomes that look worthwhile, within a budget, and reorganizes. Returns its `runs`, what it `spent`, and the total `cost_before` and `cost_after`. |
| `path(id)`, `outcome(id, test)` | The tests that identify an entry, and what it answered. |
| `tests()` | Lists each test that's recorded for some entry, once. |
| `get(id)`, `key(id)`, `has(id)`, `ids()`, `size()` | Read the entries. `get` can also edit a value in place. |

`reorganize` runs no tests. It can only ask a test where every entry below has taken it, so `survey` the tests that you'd like it to consider, or let `explore` choose. At any size, it leaves no question that costs something if the later tests on its entries' paths could tell them apart. It finds the cheapest tree for up to twelve entries. Beyond that it's a heuristic, **with no bound on how far over the cheapest it can be.** It found the cheapest for seven in ten random maps of up to 50 entries. For 20,000 of up to 24 entries, with removals and partly recorded tests, it found the cheapest 96% of the time, was more than 10% over 22 times, and was 20% over at worst. It can do far worse where only some entries have taken a test: in one map of 100, a single entry that missed a cheap test leaves the total at 25 times the cheapest, until that test is surveyed or explored.

A lookup runs one test for each level of the tree, and the tree is only as balanced as your tests are. Each entry keeps an outcome for every level above it, so tests that each pick out one entry take quadratic memory. With 100,000 entries, inserting one took about 2 µs apart from its tests, and reorganizing around 32 surveyed tests took 20 s (bench/main.stet). **`reorganize` is slow on a deep tree with many recorded tests,** since each of its passes tries every test on every entry at every level. Where each test picks out one entry and all are surveyed, it took 25 s for 500 entries, and 7 minutes for 1,000.

## Large tests

**Every recorded outcome holds its own copy of its test,** and `reorganize`, `explore` and `forget` can copy them all again. So 14 plain texts of 50 KB take 6.6 GB in a map of 5,000 entries. Wrap a large test in a `Frozen`, whose copies share one value:

```stet
import lab/questionmap { QuestionMap }

type Document = Frozen<Text>

// A key is a number, and a document's first letter says which of its bits to read.
fn run(key: Int, document: Document) -> Int { (key >> (document.value[0] - 'a')) & 1 }

fn main() {
  // Freeze each document once, and hand out copies of that.
  documents = "abcdefghijklmn".char_list().map(letter => Frozen.of("{letter}".repeat(50_000)))

  var map = QuestionMap<Int, (), Document, Int>.new()
  for key in 0..5000 {
    _ = map.find_or_insert(key, (), run, (item, stored) => {
      document = documents.first_where(each => run(item, each) != run(stored, each))
      :separated_by(document else return :same)
    })
  }

  has_changed = map.reorganize(_ => 1)
  total = map.total_cost(_ => 1)
  var found = 0
  for key, id in map.ids() {
    if map.find(key, run, (a, b) => a == b) == id { found += 1 }
  }

  Console.print("Reorganized: {has_changed}. The total is {total}, and {found} keys are found.")
}
```

It prints `Reorganized: false. The total is 61808, and 5000 keys are found.`, and peaks at about 12 MB.

- **Don't call `Frozen.of` in the judge.** Each call makes another copy of the document, which the map then keeps.
- A frozen test is still hashed in full each time that it's looked up, so this example takes 2.5 s. If that matters, keep the documents in a list of your own, and use their positions as the tests.
- Large outcomes are copied too. Have `run` return a `Frozen`, or something short that tells the same, such as a digest.

## Exploring

A freshly grown map seldom gains from `reorganize`, since its entries have taken only the tests on their own paths, and surveying every test can cost far more than it saves. `explore` chooses the runs for you, within a budget in the costs' unit. With `run` and `judge` from above:

```stet
fn passes_from(score: Int, mark: Int) -> Char { if score >= mark { 'P' } else { 'F' } }

fn main() {
  var marks = QuestionMap<Grader, Int, Int, Char>.new()
  for mark in 0..=100 { _ = marks.find_or_insert(passes_from(_, mark), mark, run, judge) }

  // Each test costs 1. This offers the ones that the map knows, and spends at most 1,500.
  done = marks.explore(_ => 1, run, marks.tests(), 1500)
  Console.print("{done.runs} runs took the total from {done.cost_before} to {done.cost_after}.")
}
```

It prints `758 runs took the total from 5150 to 712.` Surveying those tests would take 4,950 runs, and give 680.

- It runs only tests that you offer, which may be new to the map. The new tree may use any recorded test.
- It never runs a test that's recorded for that entry, so a second call builds on the first. Nor does it run one that costs as much as the dearest path did.
- It needn't spend the whole budget, and a test that costs nothing fits any. Every outcome is kept, even if no cheaper tree turns up.
- The tree changes only if the total falls, and never ends dearer than `reorganize` alone would have left it.
- If a run fails, the failure reaches you. The outcomes before it are kept, and every path is as it was.
- In a deep tree it weighs its tests at only some levels, so `reorganize` may still gain a little afterward.
- If you offer more than 256 tests, and the budget is too small to try them all, it weighs only a shortlist in each part of the tree. That has the cheapest tests that are new to the map, and those that the entries there have begun to take.
- The same calls always make the same runs.

With up to twelve entries, and a budget that covers every missing outcome that it may run, it finds the cheapest tree over the recorded and offered tests. Otherwise it judges each test by a sample of the entries, so **its runs aren't always the best ones,** and a budget can be spent with nothing gained. This is the total cost on drawn maps of 1,000 entries, with 32 offered tests that cost from 1 to 20 (bench/explore.stet):

| The map, as it was grown | Before | With a tenth of a survey's cost | With a third | After a survey | What the survey costs |
|-|-:|-:|-:|-:|-:|
| Balanced: each test is a coin toss | 106,982 | 48,853 | 42,654 | 40,999 | 248,018 |
| Lopsided: most tests pick out few entries | 118,547 | 82,201 | 73,610 | 70,096 | 236,951 |
| Wide: one test, which costs 300, names every entry | 300,000 | 183,054 | 43,198 | 40,988 | 355,000 |
| Chain: "is it the stored key?" for each entry | 5,226,843 | 52,819 | 41,270 | 38,411 | 355,000 |

With 10,000 entries, its own work took under 2 s for the first three shapes. For the chain, which has 50 million recorded outcomes, it took 10 to 20 s, and the program 5.5 GB. That holds too if the offered tests leave the chain deep (bench/deep.stet). The call above took 4 s on a shallow map of 100,000 graders, with all its listed tests on offer (bench/listed.stet). These uses are still slow:

- **It's never quicker than `reorganize`,** which it has to match, and its own runs can make that slow. After it had run 32 tests that didn't pay on a chain of 10,000, reorganizing took 90 s, and so would exploring again. `forget` such tests first.
- **A generous budget gets spent, and each run takes some 5 µs and is kept.** With their listed tests and a budget of a billion, 100,000 graders took 5 million runs and 37 s, and a chain of 10,000 took 2 million and 33 s. If the budget allows, it may run every new test on every entry.

## Forgetting

Outcomes go in two ways: you remove their entry, or you forget their test. `forget` runs no tests. Afterward the test isn't listed, the others are listed in the same order, and `reorganize` can't bring it back. It's no ban: if you record, survey, offer or supply it later, it's run afresh. Forgetting a test that no entry has taken returns 0.

- **If the tree asks the test, other recorded tests stand in for it.** Only the paths that had it change. `forget` doesn't know your costs, so the total may rise, and it's worth calling `reorganize` or `explore` next.
- **If no tree can do without it, the call fails with `StillNeeded`, and changes nothing.** That's usual in a freshly grown map, whose entries have taken only the tests on their own paths. The failure's `groups` name all the entries that need the test, and no others. A group is two entries or more that no other test splits, of those that they've all taken, and that isn't part of a larger such set. No entry is in two. Each lists its entries oldest first, and the groups come in the order of their oldest entries.
- **Two tries are enough.** For each group, `record` one other test that tells all its entries apart, such as a serial number, or remove all but one of them. Forgetting then succeeds.

With `marks` from above, before it's explored:

```stet
_ = marks.forget(99) catch questionmap.StillNeeded { groups } {
  for group in groups { Console.print("{group.size} entries need that test.") }
}
```

It prints `2 entries need that test.`

Forgetting the tests that the tree doesn't ask, one after another, takes time in step with the outcomes that are dropped (bench/unasked.stet). After tuning, it took 1 s for the 99,999 tests of 100,000 graders, 3 s for the 8 million outcomes of a chain of 4,000, and 16 s for the 50 million of a chain of 10,000. An entry's room for outcomes shrinks each time that a third of them have gone. The two tries at a test that 16,384 entries needed took 0.1 s (bench/two_tries.stet). These uses are still slow:

- **Changing the map between calls.** The first calls after any other change look at every entry, which took 20 to 50 ms each for 100,000. So make your removals and records first, and then forget.
- **Forgetting many tests that the tree asks.** Each such call, refused or not, lays the whole tree out again. That took about 1 s for 100,000 entries, and 7 s for a chain of 10,000 (bench/forget.stet). So `reorganize` first, and forget the tests that are then on no `path`.
- **Many stand-ins that each pick out one entry,** as with `reorganize`. Replacing one test that named every entry took 6 s for 1,000 entries, and 50 s for 2,000. A refusal can take as long.

## What's proved

The lines marked † are proved only if `run` and `judge` have no effects, and every call is given the same `run`. They may still fail. The other proofs also cover a `run` and `judge` that wait on a port, which may time out, be canceled or change its answers.

**The tree**
- Any two stored entries have a recorded test with different outcomes, and `separator` always names one.
- An entry's `path` tells it from every other entry, and each test on it rules out some entry that the earlier ones didn't. That holds after removals and forgetting too.
- A `candidate` call that reaches an entry has run each test on that entry's path once, and no others.
- `total_cost` is the sum of the costs on every entry's path, so it's what those lookups spend. `reorganize` either lowers that or changes nothing.

**Finding and inserting**
- An item is led to an entry exactly when it gives that entry's outcomes along its path. One that fits no path has no candidate, and is added without asking the judge. †
- `:matched(id)`, or an id from `find`, only comes after you confirmed that entry. Once you confirm one, that's the answer. The judge is asked at most once.
- An item that gives a stored entry's recorded outcomes isn't stored twice if the judge confirms it. †
- A supplied test is refused exactly when it gives both the same outcome. Otherwise it becomes the last question for both. †
- `NotSeparating` names the entry, the supplied test, and the outcome that both gave.
- An insertion that matches or fails changes nothing.

**The records**
- After any calls, every recorded outcome is what that entry's key answers, and a stored key finds its own entry if you confirm it. †
- With a `run` that waits on a port, each outcome that an insertion, `record`, `survey` or `explore` keeps is an answer that the port gave for that entry's key and that test.
- `record` runs its test only if that isn't recorded, keeps the answer that it got, and changes nothing if it fails. Neither it nor `survey` changes a path.
- No key, value or recorded outcome is lost or changed, unless you remove that entry, forget that test or edit that value.
- No id is given out twice. `ids` lists each entry once, and `size` counts them.
- `tests` lists each test that's recorded for some entry, once, and no others.

**Exploring**
- The report has the number of runs that were made, what they cost, and the total cost before and after.
- The total never rises. If it doesn't fall, or a run fails, every path is as it was.
- No entry or recorded outcome is lost or changed, and every answer that a run gave is kept, even if a later run fails. The call fails exactly when a run does.

**Forgetting**
- No entry is lost or changed, and no outcome of any other test.
- If it succeeds, no entry has an outcome for the test, and the number that it returns is how many had one. If it fails, nothing changes.
- A test that's on no entry's path is never refused, and forgetting it changes no path.

**Where the proofs stop**
- They cover integer tests and outcomes (proved.stet), and in part the types in the demo and the benchmarks. Other types and closures aren't covered until you put a claim on a function of yours that calls the map.
- `candidate`, `find`, `record`, `survey`, `remove`, `path` and `separator` are proved not to panic, if your closures don't. So is `find_or_insert`, until its counters overflow after 2^63 insertions. For `tests`, `forget`, `total_cost`, `reorganize` and `explore`, the proofs are about the calls that don't panic.
- Nothing is proved of the search for a cheaper tree, of which runs are worthwhile, or of which tests stand in for a forgotten one and what they cost. A `reorganize` that never found one, or an `explore` that ran nothing, would pass every proof. So would a `forget` that refused every test that the tree asks.

**Checked on every call**
- That a proposed tree identifies every entry. `reorganize`, `explore` or `forget` would panic, and keep the old tree, if one didn't. `forget` also checks that the tree no longer asks its test, before it drops an outcome.
- That each of `explore`'s runs fits the budget, is of an offered test that costs less than the dearest path did, and isn't recorded for that entry. It would panic before starting one that broke those rules. It's proved that no such run is ever started, with one gap: the proof counts only the outcomes that were recorded when the call began.

**Only tested,** mostly against a plain list and an exhaustive search (tests/):
- How cheap a tree `reorganize` finds, and that it drops the questions that later ones make needless.
- How cheap a tree `explore` finds, that it leaves no such question either, that it does no worse than `reorganize`, and that it makes the same runs each time.
- That `forget` refuses only when no tree can do without the test, that it names every group that needs it and no other entry, and that the second try succeeds. Also that it keeps the order of `tests`, and that stand-ins change only the paths that had the test.
- How long `explore` and `forget` take, and the memory that the example of large tests needs. Scripts in test/ and slow/ measure those.
- That `tests`, `forget`, `total_cost`, `reorganize` and `explore` don't panic.
- That a lookup runs its tests in the order that `path` lists them, and that an insertion or a survey never runs a recorded test again on its entry.
- The lines marked †, when `run` and `judge` wait on a port. Those tests also cut each wait short, lose and delay calls, and look items up from several tasks at once.
