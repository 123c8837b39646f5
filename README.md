# questionmap

This package is a map for keys that can't be hashed or ordered, and that differ only in how they answer tests. Such keys include black-box devices, grading functions and unknown machine states. It tells you whether a new item is one that you already have, without comparing it with each of them.

The map walks a new item down a tree of earlier tests, to the one stored entry that it might equal. You confirm the match, or supply a test that separates the two, which becomes a new branch. The map records the outcomes, so it can drop needless tests and reorganize around cheaper ones.

## Finding and inserting

Add the package to a Stet program with `stet add DIR lab/questionmap`, where DIR is this folder. Each example on this page is a whole program, which you can save as src/main.stet and start with `stet run`.

You give the map two functions. `run` tries a test on a key, and returns the outcome. `judge` compares a new item with one stored key, and either says that they're the same or names a test that separates them.

```stet
import lab/questionmap { QuestionMap, Verdict }

// A key is a function that grades a score. A test is a score, and an outcome is a grade.
type Grader = fn(Int) -> Char

fn strict(score: Int) -> Char { if score >= 70 { 'P' } else { 'F' } }
fn lenient(score: Int) -> Char { if score >= 50 { 'P' } else { 'F' } }
fn rewritten(score: Int) -> Char { if score > 49 { 'P' } else { 'F' } }

fn run(grader: Grader, score: Int) -> Char { grader(score) }

// This is the slow comparison. The map asks for it at most once for each item.
fn judge(item: Grader, stored: Grader) -> Verdict<Int> {
  for score in 0..=100 {
    if item(score) != stored(score) { return :separated_by(score) }
  }

  :same
}

fn main() {
  // The four types are those of the keys, the values, the tests and the outcomes.
  var names = QuestionMap<Grader, Text, Int, Char>.new()
  first = names.find_or_insert(strict, "strict", run, judge).id()
  second = names.find_or_insert(lenient, "lenient", run, judge).id()
  if names.separator(first, second) is some(score) { Console.print("They differ at {score}.") }

  match names.find_or_insert(rewritten, "rewritten", run, judge) {
    :matched(id) => Console.print("That's {names.get(id) else panic("it matched")} again.")
    :added(_) => Console.print("That's new.")
  }
}
```

It prints:

```text
They differ at 50.
That's lenient again.
```

demo/main.stet is a longer example, which goes on to reorganize and remove. You can build it with `stet build demo/main.stet -o tmp/demo`.

The map can own any keys and values, while tests and outcomes have to be data that can be hashed and copied. `run` and `judge` may wait, use ports and fail, and their failures reach you. If they both change one thing, such as a test rig, put it behind a port, since two closures in a call can't edit the same variable.

## What to watch for

- **The same key and test must always give the same outcome.** So `run` has to fail if its wait times out or is canceled, since whatever it returns counts as the key's outcome.
- **Use an id only with the map that gave it out.** Another map takes it for one of its own, and would read or remove an unrelated entry.
- **A device that always fails stops `survey`, and can block `explore`, until you remove it.** Each survey of a test that it hasn't taken fails there, and never reaches the newer entries. Each new try at exploring can spend more without changing the tree, and a call that fails doesn't report what it spent.
- **The tree is only as balanced as your tests are.** A lookup runs one test for each level, and each entry keeps an outcome for every level above it. So tests that each pick out one entry take quadratic memory.
- **Large tests can take gigabytes.** Read [Large tests](#large-tests) if yours are documents or the like.

## The calls

An entry's *path* is the list of tests that lead to it. You give each test a cost, which is an Int of zero or more in any unit, and the *total cost* is what it takes to identify every entry once.

| Call | What it does |
|-|-|
| `find_or_insert(item, value, run, judge)` | It returns `:added(id)`, or `:matched(id)` and leaves that entry's value alone. It fails with `NotSeparating` if the judge's test gives both the same outcome. |
| `candidate(item, run)` | It returns the one entry that the item might equal, or none. |
| `find(item, run, is_same)` | It returns the candidate, if `is_same(item, stored_key)` confirms it. |
| `separator(a, b)` | It names a recorded test that two entries answered differently. |
| `remove(id)` | It returns the key and value, and drops a question that has nothing left to separate. |
| `record(id, test, run)` | It runs and records a further test for one entry, unless that's recorded already. |
| `survey(test, run)` | It does the same for every entry, oldest first. If a run fails, it keeps the outcomes so far, and the next survey runs only the rest. |
| `total_cost(cost_of)` | It returns the total cost. |
| `reorganize(cost_of)` | It looks for a tree with a lower total cost, and returns whether it adopted one. |
| `explore(cost_of, run, offered, budget)` | It runs the missing outcomes that look worthwhile, within a budget, and reorganizes. It returns its `runs`, what it `spent`, and the total `cost_before` and `cost_after`. |
| `forget(test)` | It drops every entry's outcome for a test, and returns how many it dropped. It fails with `StillNeeded` if the map can't identify its entries without that test. |
| `path(id)`, `outcome(id, test)` | These return an entry's path, and what it answered to a test. |
| `tests()` | It lists each test that's recorded for some entry, once. |
| `get(id)`, `key(id)`, `has(id)`, `ids()`, `size()` | These read the entries. `get` can also edit a value in place. |

## Reorganizing

`reorganize` runs no tests, and can only ask a test where every entry below has taken it. So `survey` the tests that you'd like it to consider, or let `explore` choose them. It finds the cheapest tree for up to twelve entries. At any size, it drops each question that the later tests on its entries' paths make needless, though one that costs nothing may stay.

- **Beyond twelve entries, there's no bound on how far over the cheapest it can be.** It's usually close, but it can do far worse where only some entries have taken a test. In one map of 100, a single entry that missed a cheap test leaves the total at 25 times the cheapest, until that test is surveyed or explored.
- **It's slow on a deep tree with many recorded tests.** It can take minutes for 1,000 entries.

## Exploring

A freshly grown map seldom gains from `reorganize`, since its entries have taken only the tests on their own paths. Surveying every test can cost far more than it saves. `explore` chooses the runs for you, within a budget in the same unit as the costs.

```stet
import lab/questionmap { QuestionMap, Verdict }

// A key is a grader's pass mark, and a test is a score.
fn run(mark: Int, score: Int) -> Bool { score >= mark }

fn judge(item: Int, stored: Int) -> Verdict<Int> {
  if item == stored { :same } else { :separated_by(min(item, stored)) }
}

fn main() {
  var graders = QuestionMap<Int, (), Int, Bool>.new()
  for mark in 0..=100 { _ = graders.find_or_insert(mark, (), run, judge) }

  // Each test costs 1. This offers the ones that the map knows, and spends at most 1,500.
  done = graders.explore(_ => 1, run, graders.tests(), 1500)
  Console.print("{done.runs} runs took the total from {done.cost_before} to {done.cost_after}.")
}
```

It prints:

```text
758 runs took the total from 5150 to 712.
```

Surveying those tests would take 4,950 runs, and give a total of 680.

- It runs only tests that you offer, which may be new to the map. The new tree may use any recorded test.
- It never runs a test that's recorded for that entry, so a second call builds on the first. Nor does it run one that costs as much as the dearest path did.
- It needn't spend the whole budget, and a test that costs nothing fits any budget. Every outcome is kept, even if no cheaper tree turns up.
- It reorganizes even if it runs nothing. The tree changes only if the total falls, and never ends dearer than `reorganize` alone would have left it.
- If a run fails, the failure reaches you. The outcomes before it are kept, and every path is as it was.
- The same calls always make the same runs.

With up to twelve entries, and a budget that covers every missing outcome that it may run, it finds the cheapest tree over the recorded and offered tests. Otherwise, keep these limits in mind:

- **Its runs aren't always the best ones,** since it judges each test by a sample of the entries. A budget can be spent with nothing gained, and in a deep tree `reorganize` may still gain a little afterward.
- **A generous budget gets spent, and every outcome takes time and memory.** If the budget allows, it may run every new test on every entry.
- **It's never quicker than `reorganize`, and its own runs can make both slow.** If it has run many tests that didn't pay, `forget` them before you reorganize or explore again.

## Forgetting

An outcome stays until you remove its entry or forget its test. `forget` runs no tests. Afterward the test isn't listed, the others are listed in the same order, and `reorganize` can't bring it back. That's no ban, so if you record, survey, offer or supply the test later, it's run afresh. Forgetting a test that no entry has taken returns 0.

If the tree asks the test, other recorded tests stand in for it, and only the paths that had it change. If no tree can do without it, the call fails with `StillNeeded` and changes nothing. That's usual in a freshly grown map, but two tries are enough. The failure names each group of entries that needs the test. For each group, `record` one other test that tells all its entries apart, or remove all but one of them, and forgetting then succeeds.

```stet
import lab/questionmap { QuestionMap, StillNeeded, Verdict }

// A key is a number. A test reads one of its bits, or the whole of it.
type Probe = bit(u8) | serial_number

fn run(key: u8, probe: Probe) -> u8 {
  match probe {
    :bit(mask) => key & mask
    :serial_number => key
  }
}

fn judge(item: u8, stored: u8) -> Verdict<Probe> {
  masks: List<u8> = [1, 2, 4, 8, 16, 32, 64, 128]
  mask = masks.first_where(each => (item & each) != (stored & each)) else return :same
  :separated_by(:bit(mask))
}

fn main() {
  var map = QuestionMap<u8, (), Probe, u8>.new()
  for key in 0..6 { _ = map.find_or_insert(u8(key), (), run, judge) }

  dropped = map.forget(:bit(4)) catch StillNeeded { groups } {
    Console.print("{groups.size} groups still need that test.")
    for group in groups {
      for id in group { map.record(id, :serial_number, run) }
    }

    map.forget(:bit(4))
  }

  Console.print("{dropped} outcomes were dropped.")
}
```

It prints:

```text
2 groups still need that test.
4 outcomes were dropped.
```

A group is two entries or more that no other test splits, of those that they've all taken, and that isn't part of a larger such set. So it isn't enough for each pair to differ in some other test. The groups name all the entries that need the test and no others, and no entry is in two. Each lists its entries oldest first, and the groups come in the order of their oldest entries.

- **Forgetting may raise the total cost,** since it picks stand-ins without knowing your costs. It's worth calling `reorganize` or `explore` next.
- **Changing the map between calls is slow,** since the first calls after any other change look at every entry. So make your removals and records first, and then forget.
- **Forgetting many tests that the tree asks is slow,** since each such call, refused or not, lays the whole tree out again. So `reorganize` first, and forget the tests that are then on no path. That takes time in step with the outcomes that are dropped.
- **Many stand-ins that each pick out one entry are slow,** and a refusal can take as long.

## Large tests

**Every recorded outcome holds its own copy of its test,** and `reorganize`, `explore` and `forget` can copy them all again. So 14 plain texts of 50 KB take 6.6 GB in a map of 5,000 entries. Wrap a large test in a `Frozen`, whose copies share one value, and the same map takes about 12 MB.

```stet
import lab/questionmap { QuestionMap }

type Document = Frozen<Text>

// A key is a number, and a document's first letter says which of its bits to read.
fn run(key: Int, document: Document) -> Int { (key >> (document.value[0] - 'a')) & 1 }

fn main() {
  // Freeze each document once, and hand out copies of that.
  documents = "abcdefghijklmn".char_list().map(letter => Frozen.of("{letter}".repeat(50_000)))

  var map = QuestionMap<Int, (), Document, Int>.new()
  for key in 0..5000 {
    _ = map.find_or_insert(key, (), run, (item, stored) => {
      document = documents.first_where(each => run(item, each) != run(stored, each))
      :separated_by(document else return :same)
    })
  }

  has_changed = map.reorganize(_ => 1)
  total = map.total_cost(_ => 1)
  var found = 0
  for key, id in map.ids() {
    if map.find(key, run, (a, b) => a == b) == id { found += 1 }
  }

  Console.print("Reorganized: {has_changed}. The total is {total}, and {found} keys are found.")
}
```

It prints:

```text
Reorganized: false. The total is 61808, and 5000 keys are found.
```

- **Don't call `Frozen.of` in the judge.** Each call makes another copy of the document, which the map then keeps.
- A frozen test is still hashed in full each time that it's looked up. If that's too slow, keep the documents in a list of your own, and use their positions as the tests.
- Large outcomes are copied too. Have `run` return a `Frozen`, or something short that tells the same, such as a digest.

## What's proved

The lines marked † are proved only if `run` and `judge` have no effects, and every call is given the same `run`. Those two may still fail. The other proofs also cover a `run` and `judge` that wait on a port, which may time out, be canceled or change its answers.

**The tree**
- Any two stored entries have a recorded test with different outcomes, and `separator` always names one.
- An entry's `path` tells it from every other entry, and each test on it rules out some entry that the earlier ones didn't. That holds after removals and forgetting too.
- A `candidate` call that reaches an entry has run each test on that entry's path once, and no others.
- `total_cost` is the sum of the costs on every entry's path, so it's what those lookups spend. `reorganize` either lowers that or changes nothing.

**Finding and inserting**
- An item is led to an entry exactly when it gives that entry's outcomes along its path. One that fits no path has no candidate, and is added without asking the judge. †
- `:matched(id)`, or an id from `find`, only comes after you confirmed that entry. Once you confirm one, that's the answer. The judge is asked at most once.
- An item that gives a stored entry's recorded outcomes isn't stored twice if the judge confirms it. †
- A supplied test is refused exactly when it gives both the same outcome. Otherwise it becomes the last question for both. †
- `NotSeparating` names the entry, the supplied test, and the outcome that both gave.
- An insertion that matches or fails changes nothing.

**The records**
- After any calls, every recorded outcome is what that entry's key answers, and a stored key finds its own entry if you confirm it. †
- With a `run` that waits on a port, each outcome that an insertion, `record`, `survey` or `explore` keeps is an answer that the port gave for that entry's key and that test.
- `record` runs its test only if that isn't recorded, keeps the answer that it got, and changes nothing if it fails. Neither it nor `survey` changes a path.
- No key, value or recorded outcome is lost or changed, unless you remove that entry, forget that test or edit that value.
- No id is given out twice. `ids` lists each entry once, and `size` counts them.
- `tests` lists each test that's recorded for some entry, once, and no others.

**Exploring**
- The report has the number of runs that were made, what they cost, and the total cost before and after.
- The total never rises. If it doesn't fall, or a run fails, every path is as it was.
- No entry or recorded outcome is lost or changed, and every answer that a run gave is kept, even if a later run fails. The call fails exactly when a run does.

**Forgetting**
- No entry is lost or changed, and no outcome of any other test.
- If it succeeds, no entry has an outcome for the test, and the number that it returns is how many had one. If it fails, nothing changes.
- A test that's on no entry's path is never refused, and forgetting it changes no path.

**Where the proofs stop**
- The proofs cover integer tests and outcomes (proved.stet), and in part the types in the demo and the benchmarks. Other types and closures aren't covered until you put a claim on a function of yours that calls the map.
- `candidate`, `find`, `record`, `survey`, `remove`, `path` and `separator` are proved not to panic, if your closures don't. So is `find_or_insert`, until its counters overflow after 2^63 insertions. For `tests`, `forget`, `total_cost`, `reorganize` and `explore`, the proofs are about the calls that don't panic.
- Nothing is proved of the search for a cheaper tree, of which runs are worthwhile, or of which tests stand in for a forgotten one and what they cost. A `reorganize` that never found one, or an `explore` that ran nothing, would pass every proof. So would a `forget` that refused every test that the tree asks.

**Checked on every call**
- A proposed tree has to identify every entry. `reorganize`, `explore` or `forget` would panic, and keep the old tree, if one didn't. `forget` also checks that the tree no longer asks its test, before it drops an outcome.
- Each of `explore`'s runs has to fit the budget, be of an offered test that costs less than the dearest path did, and not be recorded for that entry. It would panic before starting one that broke those rules. It's proved that no such run is ever started, with one gap: the proof counts only the outcomes that were recorded when the call began.

## What's only tested

These are tested in tests/, mostly against a plain list and an exhaustive search, and aren't proved.

- `reorganize` finds the cheapest tree for up to twelve entries, and usually a nearly cheapest one for more. It drops the questions that later ones make needless.
- `explore` finds trees as cheap as this page says, and leaves no such question either. It does no worse than `reorganize`, and makes the same runs each time.
- `forget` refuses only when no tree can do without the test. It names every group that needs it and no other entry, and the second try succeeds. It keeps the order of `tests`, and its stand-ins change only the paths that had the test.
- `tests`, `forget`, `total_cost`, `reorganize` and `explore` don't panic.
- A lookup runs its tests in the order that `path` lists them, and an insertion or a survey never runs a recorded test again on its entry.
- The lines marked † also hold when `run` and `judge` wait on a port. Those tests cut each wait short, lose and delay calls, and look items up from several tasks at once.

Scripts in test/ and slow/ run the examples on this page, time `explore` and `forget`, and measure the memory that the example of large tests needs.

## Where things are

- PERFORMANCE.md has the timings, and shows how much exploring buys. NOTES.md has the rules that must always hold, and some finer ones.
- questionmap.stet has the public calls. tree.stet, forgetting.stet and answers.stet hold the tree and its outcomes, and proved.stet and proofs/ support their claims.
- planning/ proposes other trees, and exploring/ chooses which tests to run. Neither is proved, so the map checks what they propose.
- fixtures/ has the maps that the tests share with the benchmarks in bench/.

To check a change, run `stet prove --thorough` and `stet test --thorough --scripts`, and then the scripts in slow/.
