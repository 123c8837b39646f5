# questionmap

A map for keys that can't be hashed or ordered, and differ only in how they answer tests: black-box devices, grading functions, unknown machine states.

The map walks a new item down a tree of earlier tests, to the one stored entry that it might equal. You confirm the match, or supply a test that separates the two, which becomes a new branch. The map records the outcomes, so it can drop needless tests and reorganize around cheaper ones.

## Start

Add the package to a Stet program with `stet add DIR lab/questionmap`, where DIR is this folder.

```stet
import lab/questionmap { QuestionMap, Verdict }

// A key is a function that grades a score. A test is a score, and an outcome is a grade.
type Grader = fn(Int) -> Char

fn strict(score: Int) -> Char { if score >= 70 { 'P' } else { 'F' } }
fn lenient(score: Int) -> Char { if score >= 50 { 'P' } else { 'F' } }
fn rewritten(score: Int) -> Char { if score > 49 { 'P' } else { 'F' } }

fn run(grader: Grader, score: Int) -> Char { grader(score) }

// This is the slow comparison. The map asks for it at most once for each item.
fn judge(item: Grader, stored: Grader) -> Verdict<Int> {
  for score in 0..=100 {
    if item(score) != stored(score) { return :separated_by(score) }
  }

  :same
}

fn main() {
  var names = QuestionMap<Grader, Text, Int, Char>.new()
  first = names.find_or_insert(strict, "strict", run, judge).id()
  second = names.find_or_insert(lenient, "lenient", run, judge).id()
  if names.separator(first, second) is some(score) { Console.print("They differ at {score}.") }

  match names.find_or_insert(rewritten, "rewritten", run, judge) {
    :matched(id) => Console.print("That's {names.get(id) else panic("it matched")} again.")
    :added(_) => Console.print("That's new.")
  }
}
```

It prints `They differ at 50.` and `That's lenient again.` demo/main.stet goes on to reorganize and remove. Build it with `stet build demo/main.stet -o tmp/demo`.

## Calls

A `QuestionMap<K, V, Test, Outcome>` can own any keys and values. Tests and outcomes are data that can be hashed and copied. `run(key, test)` and `judge(item, stored_key)` may wait, use ports and fail, and their failures reach you. **The same key and test must always give the same outcome.** So `run` has to fail if its wait times out or is canceled, since whatever it returns counts as the key's outcome. If `run` and `judge` both change one thing, such as a test rig, put it behind a port, since two closures in a call can't edit the same variable.

**Use an id only with the map that gave it out.** Another map takes it for one of its own, and would read or remove an unrelated entry.

| Call | What it does |
|-|-|
| `find_or_insert(item, value, run, judge)` | Returns `:matched(id)`, leaving that entry's value alone, or `:added(id)`. Fails with `NotSeparating` if the judge's test gives both the same outcome. |
| `candidate(item, run)` | Returns the one entry that the item might equal, or none. |
| `find(item, run, is_same)` | Returns the candidate, if `is_same(item, stored_key)` confirms it. |
| `separator(a, b)` | Names a recorded test that two entries answered differently. |
| `remove(id)` | Returns the key and value, and drops a test that has nothing left to separate. |
| `record(id, test, run)`, `survey(test, run)` | Records a further test for one entry, or for all, unless it's recorded already. |
| `total_cost(cost_of)` | Adds up the cost of identifying each entry once. A cost is an Int, zero or more. |
| `reorganize(cost_of)` | Looks for a tree with a lower total cost, and returns whether it adopted one. |
| `path(id)`, `outcome(id, test)` | The tests that identify an entry, and what it answered. |
| `tests()` | Lists each test that's recorded for some entry, once. |
| `get(id)`, `key(id)`, `has(id)`, `ids()`, `size()` | Read the entries. `get` can also edit a value in place. |

`reorganize` runs no tests. It can only ask a test where every entry below has taken it, so `survey` the tests that you'd like it to consider. At any size, it leaves no question that costs something if the later tests on its entries' paths could tell them apart. It finds the cheapest tree for up to twelve entries. Beyond that it's a heuristic, **with no bound on how far over the cheapest it can be.** It found the cheapest for seven in ten random maps of up to 50 entries. For 20,000 of up to 24 entries, with removals and partly recorded tests, it found the cheapest 96% of the time, was more than 10% over 22 times, and was 20% over at worst. It can do far worse where only some entries have taken a test: in one map of 100, a single entry that missed a cheap test leaves the total at 25 times the cheapest, until that test is surveyed.

A lookup runs one test for each level of the tree, and the tree is only as balanced as your tests are. Each entry keeps an outcome for every level above it, so tests that each pick out one entry take quadratic memory. With 100,000 entries, inserting one took about 2 µs apart from its tests, and reorganizing around 32 surveyed tests took 20 s (bench/main.stet). **`reorganize` is slow on a deep tree with many recorded tests,** since each of its passes tries every test on every entry at every level. Where each test picks out one entry and all are surveyed, it took 25 s for 500 entries, and 7 minutes for 1,000.

## What's proved

**The tree**
- Any two stored entries have a recorded test with different outcomes, and `separator` always names one.
- An entry's `path` tells it from every other entry, and each test on it rules out some entry that the earlier ones didn't. That holds after removals too.
- A `candidate` call that reaches an entry has run each test on that entry's path once, and no others.
- `total_cost` is the sum of the costs on every entry's path, so it's what those lookups spend. `reorganize` either lowers that or changes nothing.

**Finding and inserting**
- An item is led to an entry exactly when it gives that entry's outcomes along its path. One that fits no path has no candidate, and is added without asking the judge. †
- `:matched(id)`, or an id from `find`, only comes after you confirmed that entry. Once you confirm one, that's the answer. The judge is asked at most once.
- An item that gives a stored entry's recorded outcomes isn't stored twice if the judge confirms it. †
- A supplied test is refused exactly when it gives both the same outcome. Otherwise it becomes the last question for both. †
- A refusal names the entry, the supplied test, and the outcome that both gave.
- An insertion that matches or fails changes nothing.

**The records**
- After any calls, every recorded outcome is what that entry's key answers, and a stored key finds its own entry if you confirm it. †
- With a `run` that waits on a port, each outcome that an insertion, `record` or `survey` keeps is an answer that the port gave for that entry's key and that test.
- `record` runs its test only if that isn't recorded, keeps the answer that it got, and changes nothing if it fails. Neither it nor `survey` changes a path.
- No call loses or changes another entry's key, value or recorded outcomes.
- No id is given out twice. `ids` lists each entry once, and `size` counts them.

**Where the proofs stop**
- They're checked for integer tests and outcomes (proved.stet), and in part for the types in the demo and the benchmark. Other types and closures aren't covered until you put a claim on a function of yours that calls the map.
- The lines marked † take `run` and `judge` to be functions with no effects, which may fail. The others are also proved for ones that wait on a port, which may time out, be canceled or change its answers.
- `candidate`, `find`, `record`, `survey`, `remove`, `path` and `separator` are proved not to panic, if your closures don't. So is `find_or_insert`, until its counters overflow after 2^63 insertions. For `total_cost` and `reorganize`, the proofs are about the calls that don't panic.
- Nothing is proved of the search for a cheaper tree. A `reorganize` that never found one would pass every proof.

**Checked on every call:** that a proposed tree identifies every entry. `reorganize` would panic, and keep the old tree, if one didn't.

**Only tested,** mostly against a plain list and an exhaustive search (tests/):
- How cheap a tree `reorganize` finds, and that it drops the questions that later ones make needless.
- That `total_cost` and `reorganize` don't panic.
- That a lookup runs its tests in the order that `path` lists them, and that an insertion or a survey never runs a recorded test again on its entry.
- The lines marked †, when `run` and `judge` wait on a port. Those tests also cut each wait short, lose and delay calls, and look items up from several tasks at once.
