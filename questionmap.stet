// A map for keys that can't be hashed or ordered, and differ only in how they answer tests.
//
// The map walks an item down a tree of earlier tests, to the one stored entry that it might equal.
// The caller confirms the match, or supplies a test that separates the two, which becomes a new
// branch.
//
// Tests and outcomes are the caller's own data. A call that may need an outcome takes a closure,
// `run`, which tries a test on a key. It may wait, use ports and fail, but the same key and test
// must always give the same outcome.
//
// Every recorded outcome holds its own copy of its test, so wrap a large test in a `Frozen`.

pub module

import ./planning/planner { Planner, plan_by_search, plan_without }
import ./tree { Addition, Tree, Walk }

// Refers to an entry, and finds nothing once that entry is removed. Use it only with the map that
// gave it out, since another would take it for one of its own.
pub type Id = tree.Id

// What the caller decides about a new item and the stored key that it was led to.
pub type Verdict<Test> = same | separated_by(Test)

pub type Insertion = added(Id) | matched(Id)

pub fn Insertion.id(self) -> Id {
  match self {
    :added(id) | :matched(id) => id
  }
}

// The supplied test gave the new item the same outcome as this entry.
pub data NotSeparating<Test: Key + Copy + Owned, Outcome: Key + Copy + Owned> {
  entry: Id,
  test: Test,
  outcome: Outcome,
}

NotSeparating<Test, Outcome> is Shown {
  fn text(self) -> Text {
    "the test gives the new item the same outcome as entry {@entry}"
  }
}

// A test wasn't forgotten, since these `groups` of entries need it. A group is two entries or more
// that no other test splits, of those that they've all taken, and isn't part of a larger such set.
// Every group is named. Each lists its entries oldest first, and they come in the order of their
// oldest entries.
pub type StillNeeded = planner.StillNeeded

// What it takes to run a test once, in any unit.
pub type Cost = tree.Cost

// What exploring ran and spent, and the total cost of identifying every entry before and after.
pub data Exploration { runs: Int, spent: Cost, cost_before: i128, cost_after: i128 }

type Entry<K: Owned, V: Owned> { key: K, value: V }

pub type QuestionMap<K: Owned, V: Owned, Test: Key + Copy + Owned, Outcome: Key + Copy + Owned> {
  entries: Map<Id, Entry<K, V>>,
  tree: Tree<Test, Outcome>,
  next_id: Id,
}
  claim every id: Id { @entries.has(id) == @tree.has(id) }
  // No id is given out twice: an insertion's is a new one, and no call forgets an old one.
  claim every id: Id {
    if @entries.has(id) { @has_given_out(id) }
  }
  claim every pub method except [get] {
    every id: Id {
      if (old self).has_given_out(id) { @has_given_out(id) }
    }
  }

pub fn QuestionMap.new() -> QuestionMap<K, V, Test, Outcome> {
  claim every id: Id { not result.has(id) }

  QuestionMap { entries: Map(), tree: Tree.new(), next_id: Id.first() }
}

pub fn QuestionMap.size(self) -> Size {
  claim result == @ids().size

  proof pigeonhole(@entries.keys(), id => id, @ids())
  proof pigeonhole(@ids(), id => id, @entries.keys())
  @entries.size
}

pub fn QuestionMap.has(self, id: Id) -> Bool { @entries.has(id) }

// Lists the entries, oldest first.
pub fn QuestionMap.ids(self) -> List<Id> {
  claim every id: Id { result.has(id) == @has(id) }
  claim every at in 1..result.size { result[at - 1] < result[at] }

  @tree.ids()
}

pub fn QuestionMap.key(self, id: Id) -> read K? { (try @entries.get(id)).key }

// Returns the value itself, so `if edit map.get(id) is some(value)` can change it in place.
pub fn QuestionMap.get(self, id: Id) -> edit V? { (try @entries.get(id)).value }

// Returns what an entry answered to a test, or none if that was never recorded.
pub fn QuestionMap.outcome(self, id: Id, test: Test) -> read Outcome? {
  from self

  @tree.outcome(id, test)
}

// Lists each test that's recorded for some entry, once.
pub fn QuestionMap.tests(self) -> List<Test> {
  claim every test: Test {
    result.has(test) == any id: Id { @outcome(id, test) is not none }
  }

  claim every test in result { result.count(each => each == test) == 1 }

  @tree.tests()
}

// Lists the tests that identify an entry, in the order they're asked.
pub fn QuestionMap.path(self, id: Id) -> List<Test>? {
  claim never panics
  claim terminates
  claim (result is not none) == @has(id)
  claim if result is some(tests) { tests == @path_of(id) }

  // Every other entry answered one of these tests differently.
  claim every other: Id {
    if result is some(tests) and @has(other) and other != id {
      any test in tests { @tree.differ(id, other, test) }
    }
  }

  // Each test rules out some entry that the earlier ones didn't.
  claim if result is some(tests) {
    every at, test in tests {
      any other: Id {
        @tree.are_alike(id, other, tests[..at]) and @tree.differ(id, other, test)
      }
    }
  }

  if not @has(id) { return none }
  proof @tree.path_identifies(id)
  @tree.path(id)
}

// Names a test that the two entries are recorded as answering differently. Returns none only if
// they're the same entry, or one of them isn't in the map.
pub fn QuestionMap.separator(self, a: Id, b: Id) -> Test? {
  claim never panics
  claim terminates
  claim (result is not none) == (a != b and @has(a) and @has(b))
  claim if result is some(test) {
    @outcome(a, test) is some(first) and @outcome(b, test) is some(second) and first != second
  }

  if a != b and @has(a) and @has(b) { @tree.fork(a, b) } else { none }
}

// Returns the one entry that an item might equal, or none if it differs from them all. The item may
// still differ from that entry in a test that the tree doesn't ask.
pub fn QuestionMap.candidate<K, V, Test, Outcome, E>(
  self,
  item: K,
  run: fn(K, Test) -> Outcome fails E,
) -> Id? fails E {
  claim if succeeds and result is some(id) { @has(id) }

  // Reaching an entry takes one run of each test on its path, and no others.
  claim if succeeds and result is some(id) {
    tree.ask.calls.size == @path_of(id).size and every test in @path_of(id) {
      @outcome(id, test) is some(outcome) and tree.ask<Test, Outcome>(test) returned outcome
    }
  }

  // An item is led to an entry exactly when it gives that entry's outcomes along its path.
  claim every id: Id { (succeeds and result == id) == @fits_path(id, item, run) }
  claim every id: Id {
    if @answers_as(id, item, run) { succeeds and result == id }
  }

  // So one that leaves every path, by an outcome that no entry there gave, has no candidate.
  claim if succeeds {
    (result is none) == every id: Id { not @fits_path(id, item, run) }
  }

  proof @tree.paths_are_recorded()
  @walk(item, run).candidate
}

fn QuestionMap.walk<K, V, Test, Outcome, E>(
  self,
  item: K,
  run: fn(K, Test) -> Outcome fails E,
) -> Walk<Test, Outcome> fails E {
  claim if succeeds and result.candidate is some(id) { @has(id) }

  @tree.walk(test => run(item, test))
}

// Returns the item's candidate, if `is_same(item, stored_key)` confirms it.
pub fn QuestionMap.find<K, V, Test, Outcome, E>(
  self,
  item: K,
  run: fn(K, Test) -> Outcome fails E,
  is_same: fn(K, K) -> Bool fails E,
) -> Id? fails E {
  claim if succeeds and result is some(id) {
    @key(id) is some(key) and is_same(item, key) returns true
  }

  claim every id: Id {
    if @fits_path(id, item, run) and @key(id) is some(key) and is_same(item, key) returns true {
      succeeds and result == id
    }
  }

  id = try @candidate(item, run)
  if is_same(item, @entries[id].key) { id } else { none }
}

// Finds an item, or stores it if it's new. If it has a candidate, `judge(item, stored_key)` either
// confirms the match, and the entry keeps its value, or supplies a test that separates the two.
//
// Fails with NotSeparating if that test gives both the same outcome. No failure changes the map.
pub fn QuestionMap.find_or_insert<K, V, Test, Outcome, E>(
  edit self,
  take item: K,
  take value: V,
  run: fn(K, Test) -> Outcome fails E,
  judge: fn(K, K) -> Verdict<Test> fails E,
) -> Insertion fails E | NotSeparating<Test, Outcome> {
  claim if fails or result is :matched(_) { identical(self, old self) }
  claim if succeeds and result is :added(id) {
    not (old self).has_given_out(id)
      and not (old self).has(id)
      and identical(@key(id), some(old item))
      and identical(@get(id), some(old value))
      and every other: Id { other == id or @keeps(other, old self) }
  }

  // What's recorded for a new entry is what the item really answered, so it will be found again.
  claim if succeeds and result is :added(id) { @answers_as(id, old item, run) }

  // And whatever is recorded for an older entry is what its own key answered.
  claim every id: Id {
    if (old self).has(id) { @gains_only_answers(id, old self, run) }
  }

  // An item that answers as a stored entry did, and that the judge would confirm, isn't stored
  // twice.
  claim every id: Id {
    if (old self).answers_as(id, old item, run)
        and (old self).key(id) is some(key)
        and judge(old item, key) returns :same {
      if succeeds { result == :matched(id) }
    }
  }

  // A match is only ever with the entry that the item was led to, once the judge has confirmed it.
  claim if succeeds and result is :matched(id) {
    @fits_path(id, old item, run) and @key(id) is some(key) and judge(old item, key) returns :same
  }

  // An item that has no candidate is added, whatever the judge would say.
  claim if (old self).candidate(old item, run) returns none { succeeds and result is :added(_) }

  // A supplied test is refused exactly when it gives both the same outcome.
  claim if (old self).candidate(old item, run) returns some(rival)
      and (old self).key(rival) is some(key)
      and judge(old item, key) returns :separated_by(test)
      and run(old item, test) returns ours
      and run(key, test) returns fresh {
    if ours == ((old self).outcome(rival, test) else fresh) {
      fails NotSeparating { .. }
    } else {
      succeeds and result is :added(_)
    }
  }

  // If it isn't refused, it becomes the last question for both.
  claim if succeeds
      and result is :added(id)
      and (old self).candidate(old item, run) returns some(rival)
      and (old self).key(rival) is some(key)
      and judge(old item, key) returns :separated_by(test) {
    @path_of(id) == (old self).path_of(rival) + [test] and @path_of(rival) == @path_of(id)
  }

  proof @tree.paths_are_recorded()
  walk = @walk(item, run)
  spec found = walk.candidate
  var outcomes = walk.outcomes, separator: Test? = none
  if walk.candidate is some(rival) {
    prove @tree.has(rival) and @entries.has(rival)
    :separated_by(test) = judge(item, @entries[rival].key) else return :matched(rival)
    ours = outcomes.get_or_insert_by(test, () => run(item, test))
    theirs = @outcome(rival, test) else run(@entries[rival].key, test)
    if ours == theirs { fail NotSeparating { entry: rival, test, outcome: theirs } }
    if @outcome(rival, test) is none { @tree.record(rival, test, theirs) }
    prove @tree.agrees(rival, outcomes)
    separator = test
  }

  prove @tree.settles(outcomes, found)
  id = @next_id
  @next_id = id.next()
  @tree.add_after_walk(id, outcomes, separator)
  @entries[id] = Entry { key: item, value }
  :added(id)
}

// Removes an entry, and returns its key and value. A test that's left with nothing to separate is
// dropped from the tree, though the other entries keep their outcomes for it.
pub fn QuestionMap.remove(edit self, id: Id) -> (K, V)? {
  claim never panics
  claim (result is not none) == (old self).has(id) and not @has(id)
  claim if result is none { identical(self, old self) }
  claim if result is some((key, value)) {
    identical(some(key), (old self).key(id)) and identical(some(value), (old self).get(id))
  }

  claim every other: Id { other == id or @is_same_entry(other, old self) }

  Entry { key, value } = try @entries.swap_remove(id)
  @tree.remove(id)
  (key, value)
}

// Returns an entry's outcome for a test, and runs the test only if that isn't recorded yet. Returns
// none if the entry isn't in the map.
pub fn QuestionMap.record<K, V, Test, Outcome, E>(
  edit self,
  id: Id,
  test: Test,
  run: fn(K, Test) -> Outcome fails E,
) -> ignorable Outcome? fails E {
  claim @keeps(id, old self)
  claim @gains_only_answers(id, old self, run)
  claim every each: Id { @path_of(each) == (old self).path_of(each) }
  claim @tree.ids() == (old self).tree.ids()
  claim every other: Id { other == id or @is_same_entry(other, old self) }
  claim every other: Test {
    other == test or @outcome(id, other) == (old self).outcome(id, other)
  }

  claim if succeeds {
    result == @outcome(id, test) and (result is not none) == @has(id)
  } else {
    identical(self, old self)
  }

  if @outcome(id, test) is none { @tree.record(id, test, run(try @key(id), test)) }
  @outcome(id, test)
}

// Records a test for every entry that hasn't taken it, oldest first. If a run fails, the outcomes
// before it are kept, so calling this again carries on from there.
pub fn QuestionMap.survey<K, V, Test, Outcome, E>(
  edit self,
  test: Test,
  run: fn(K, Test) -> Outcome fails E,
) fails E {
  claim every id: Id { @keeps(id, old self) }
  claim every id: Id { @gains_only_answers(id, old self, run) }
  claim every id: Id { @path_of(id) == (old self).path_of(id) }

  claim every id: Id {
    if succeeds and @has(id) { @outcome(id, test) is not none }
  }

  ids = @ids()
  for done, id in ids {
    // Recording never moves a question.
    invariant every each: Id { @path_of(each) == (old self).path_of(each) }

    invariant every each in ids[..done] { @outcome(each, test) is not none }

    @record(id, test, run)
  }
}

// Drops every entry's outcome for a test, and returns how many it dropped. It runs no tests. If the
// tree asks this one, other recorded tests stand in for it, whatever they cost.
//
// Fails with StillNeeded, and changes nothing, if no tree can identify every entry without it.
pub fn QuestionMap.forget(edit self, test: Test) -> ignorable Int fails StillNeeded {
  // No entry is lost or changed, and no outcome of any other test.
  claim every id: Id {
    identical(@key(id), (old self).key(id))
      and identical(@get(id), (old self).get(id))
      and every other: Test {
        other == test or @outcome(id, other) == (old self).outcome(id, other)
      }
  }

  claim if succeeds {
    (every id: Id { @outcome(id, test) is none })
      and result == (old self).ids().count(id => (old self).outcome(id, test) is not none)
  } else {
    identical(self, old self)
  }

  // A test that's on no path is always forgotten, and the paths stay as they were.
  claim if every id: Id { not (old self).path_of(id).has(test) } {
    succeeds and every id: Id { @path_of(id) == (old self).path_of(id) }
  }

  if @tree.asks(test) { @tree = @tree.regrown(plan_without(@tree, test)) }
  proof same_members_sorted(@ids(), (old self).ids(), (a, b) => a < b)

  // allow(slow-guard): it's what checks the planner's stand-ins, and takes no longer than `asks` did.
  @tree.forget(test)
}

// Returns what it costs to identify every entry once. That can be too large for an Int.
pub fn QuestionMap.total_cost(self, cost_of: pure fn(Test) -> Cost) -> i128 {
  claim result == @cost_of_paths(cost_of)

  @tree.total_cost(cost_of)
}

// Looks for a tree with a lower total cost, and returns whether it found and adopted one. It runs
// no tests, so it can only ask a test where every entry below has a recorded outcome for it.
pub fn QuestionMap.reorganize(edit self, cost_of: pure fn(Test) -> Cost) -> Bool {
  claim if result {
    @cost_of_paths(cost_of) < (old self).cost_of_paths(cost_of)
  } else {
    identical(self, old self)
  }

  claim every id: Id { @is_same_entry(id, old self) }

  proposed = @tree.regrown(plan_by_search(@tree, cost_of))
  if proposed.total_cost(cost_of) >= @tree.total_cost(cost_of) { return false }
  @tree = proposed
  true
}

// Runs the missing outcomes that look worthwhile, records them, and reorganizes. It only runs
// offered tests, and each run spends its test's cost from the budget. If a run fails, the outcomes
// before it are kept, and the tree stays as it was.
pub fn QuestionMap.explore<K, V, Test, Outcome, E>(
  edit self,
  cost_of: pure fn(Test) -> Cost,
  run: fn(K, Test) -> Outcome fails E,
  offered: [Test],
  budget: Cost,
) -> ignorable Exploration fails E {
  claim every id: Id { @keeps(id, old self) }
  claim every id: Id { @gains_only_answers(id, old self, run) }
  claim if succeeds {
    result.spent <= budget and result.cost_after <= result.cost_before
  }

  claim if succeeds { result.cost_before == (old self).cost_of_paths(cost_of) }
  claim if succeeds { result.cost_after == @cost_of_paths(cost_of) }

  // The tree only changes if the total falls.
  claim if fails or result.cost_after == result.cost_before {
    every id: Id { @path_of(id) == (old self).path_of(id) }
  }

  path_costs = @tree.path_costs(cost_of)
  cost_before = path_costs.sum()
  prove cost_before == @cost_of_paths(cost_of)

  // Any entry that's asked a dearer test would do as well with the path that it has now.
  dearest = path_costs.max() else 0
  allowed = Set.of(offered.filter(test => cost_of(test) < dearest))

  (plan, runs, spent) = @run_for_planner(cost_of, run, allowed, budget)
  prove every id: Id {
    @tree.cost_of_path(id, cost_of) == (old self).tree.cost_of_path(id, cost_of)
  }

  prove @tree.cost_of_paths(cost_of) == cost_before
  prove @cost_of_paths(cost_of) == cost_before
  proposed = @tree.regrown(plan)
  cost_after = min(proposed.total_cost(cost_of), cost_before)
  if cost_after < cost_before { @tree = proposed }
  Exploration { runs, spent, cost_before, cost_after }
}

// Makes the runs that the planner asks for. Returns its plan, the number of runs and their cost.
fn QuestionMap.run_for_planner<K, V, Test, Outcome, E>(
  edit self,
  cost_of: pure fn(Test) -> Cost,
  run: fn(K, Test) -> Outcome fails E,
  allowed: Set<Test>,
  budget: Cost,
) -> (List<Addition<Test>>, Int, Cost) fails E {
  claim every id: Id { @keeps(id, old self) }
  claim every id: Id { @gains_only_answers(id, old self, run) }
  claim every id: Id { @path_of(id) == (old self).path_of(id) }
  claim @tree.ids() == (old self).tree.ids()
  claim if succeeds { result.2 <= budget }

  var runs = 0, spent: Cost = 0
  var planner = Planner.copy_of(@tree, cost_of)
  planner.search()
  var explorer = planner.explorer(allowed, cost_of, budget)
  while planner.next_run(edit explorer) is some((id, test)) {
    invariant every each: Id { @keeps(each, old self) }  // Records are only ever added.

    // The planner isn't proved, so each run that it asks for is checked first.
    if not allowed.has(test) or @outcome(id, test) is not none or cost_of(test) > budget - spent {
      panic("the planner asked for a run that isn't allowed")
    }

    // So an outcome that's missing now was missing when the call began.
    prove @keeps(id, old self) and (old self).outcome(id, test) is none
    runs += 1
    spent += cost_of(test)
    outcome = @record(id, test, run) else panic("the planner only knows the map's own entries")
    planner.learn(id, test, outcome)
  }

  if runs > 0 { planner.search_again() }
  (planner.plan(), runs, spent)
}

// The claims above are written in terms of these definitions, which are never compiled.

// Whether an id is an entry's, or was before that entry was removed.
pub spec fn QuestionMap.has_given_out(self, id: Id) -> Bool { id < @next_id }

// What `path` lists, or no tests if the entry isn't in the map.
pub spec fn QuestionMap.path_of(self, id: Id) -> [Test] { @tree.path_of(id) }

// What it costs to run the tests on every entry's path, which is what looking each one up runs.
pub spec fn QuestionMap.cost_of_paths(self, cost_of: pure fn(Test) -> Cost) -> Int {
  @ids().sum(id => @path_of(id).sum(test => cost_of(test)))
}

// Whether an item gives a stored entry's outcome for each test on that entry's path.
pub spec fn QuestionMap.fits_path<K, V, Test, Outcome, E>(
  self,
  id: Id,
  item: K,
  run: fn(K, Test) -> Outcome fails E,
) -> Bool {
  @has(id) and every test in @path_of(id) {
    run(item, test) returns outcome and @outcome(id, test) == outcome
  }
}

// Whether an item gives every outcome that's recorded for a stored entry.
pub spec fn QuestionMap.answers_as<K, V, Test, Outcome, E>(
  self,
  id: Id,
  item: K,
  run: fn(K, Test) -> Outcome fails E,
) -> Bool {
  @has(id) and every test: Test {
    if @outcome(id, test) is some(recorded) {
      run(item, test) returns outcome and outcome == recorded
    }
  }
}

// Whether an id has the same key and value as before, if any, and every outcome that it had.
pub spec fn QuestionMap.keeps(self, id: Id, before: QuestionMap<K, V, Test, Outcome>) -> Bool {
  identical(@key(id), before.key(id)) and identical(@get(id), before.get(id)) and every test: Test {
    if before.outcome(id, test) is some(recorded) { @outcome(id, test) == recorded }
  }
}

// Whether an id has the same key, value and outcomes as before, and no more.
pub spec fn QuestionMap.is_same_entry(
  self,
  id: Id,
  before: QuestionMap<K, V, Test, Outcome>,
) -> Bool {
  @keeps(id, before) and every test: Test { @outcome(id, test) == before.outcome(id, test) }
}

// Whether each outcome that an entry didn't have before is what its key answers.
pub spec fn QuestionMap.gains_only_answers<K, V, Test, Outcome, E>(
  self,
  id: Id,
  before: QuestionMap<K, V, Test, Outcome>,
  run: fn(K, Test) -> Outcome fails E,
) -> Bool {
  every test: Test {
    if @outcome(id, test) is some(recorded) and before.outcome(id, test) is none {
      @key(id) is some(key) and run(key, test) returns outcome and outcome == recorded
    }
  }
}
