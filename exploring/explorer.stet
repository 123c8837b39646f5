// Chooses which missing outcomes to run, within a budget. Entries, tests and outcomes are all
// numbers here.
//
// A test is only of use to a group of rows once they've all taken it. So this grows a tree from the
// top, and holds a race in most groups. The test that seems to give the most information for its
// cost is run on a growing sample, until another seems better or every row has taken it. The
// group's own first question is in the race too, and needs no runs. The tree is then thrown away,
// and the search builds its own from the outcomes.
import random
import ./budget { Budget, Run, price }
import ./estimate { Guess, revise, sample_of, trusted_size }
import ../planning/exact
import ../planning/layout { Layout, first_test, split_by, tree_cost }
import ../planning/pace { Pace }
import ../planning/table { Table }
import ../tree { Cost }

// With budget to spare, every test is tried on up to this many of a group's rows before the race.
const trial_size = 32

// A race's leader is passed only by a test whose cost per bit is under this fraction of its own.
// Otherwise tests that are about as good would take turns, and each be run on most of the rows.
const lead = 0.7

// The most tests that stay in a race after their trials. If more are offered, each group has only a
// shortlist of them, or the work would grow with the number of tests times the number of groups.
const max_runners = 256

// How many tests a group hands down on its shortlist, and how many each can add from its records.
const shortlist_size = 64

// A test that's thought to give fewer bits than this makes way for another.
const promising_bits = 0.5

pub type Explorer {
  budget: Budget,
  // Each row's place in one shuffled order. Samples follow it, so a group reuses its parent's.
  ranks: List<Int>,
  // The offered tests, and the lowest of their costs.
  offered: Set<Int>,
  cheapest: Cost?,
  // Those that no row had taken at the start, cheapest first.
  new_tests: List<Int>,
  race: Race? = none,
  // The groups that are waiting for a race, and how many rows they have.
  pending: Heap<Group> = Heap(),
  pending_rows: Int = 0,
}

// The rows that reach one place in the new tree.
type Group {
  // What's left of the earlier tree, for just these rows, and what that costs each on average.
  members: Layout,
  mean_cost: F64,
  guesses: List<Guess>,
  // How many of the new tests have joined a shortlist on the way here.
  drawn: Int = 0,
  // How many questions these rows have been asked since one lowered their cost.
  unpaid: Int = 0,
  pace: Pace = Pace.new(),
}

// A test in a race. `at` is its position in the group's guesses, which held `prior` at the start.
type Runner { at: Int, prior: Guess, has_run: Bool = true }

type Race {
  group: Group,
  // The group's rows, shuffled.
  rows: List<Int>,
  // The group's own first question, which wins if nothing seems better.
  holder: Guess,
  runners: List<Runner> = [],
  // The test that was run last.
  leader: Int? = none,
}

// `start` is the cheapest tree that's known.
pub fn Explorer.new(table: Table, start: Layout, offered: [Int], budget: Cost) -> Explorer {
  rows = List.filled_by(start.size, row => row)
  var ranks = copy rows, rng = random.new(0)
  rng.shuffle(edit ranks)

  var new_tests = offered.filter(test => not table.is_taken(test))
  rng.shuffle(edit new_tests)
  new_tests.sort_by_int(test => table.costs[test])
  cheapest = offered.map(test => table.costs[test]).min()
  var explorer = Explorer {
    budget: Budget.new(budget),
    ranks,
    offered: Set.of(offered),
    cheapest,
    new_tests,
  }

  // With every outcome, the search is sure to find the cheapest tree for a few rows.
  runs_all = rows.size <= exact.max_rows and offered.sum(test => price(table, test, rows)) <= budget
  for test in offered {
    if runs_all or table.costs[test] == 0 { explorer.budget.choose(table, test, rows) }
  }

  if not runs_all {
    // The first shortlist has every test that would get a trial, new or not.
    allowance = explorer.allowance(F64(budget), rows.size)
    guesses = offered
      .filter(test => not explorer.has_shortlists() or gets_trial(table, test, allowance))
      .map(test => Guess { test })
    explorer.add(Group { members: start, mean_cost: mean_cost(table, start), guesses })
  }

  explorer
}

// Returns the next run to make, whose outcome has to be in the table before the next call.
pub fn Explorer.next_run(edit self, table: Table) -> Run? {
  loop {
    if @budget.next_run() is some(run) { return run }
    if @race.take() is some(race) {
      @continue_race(table, race)
    } else {
      group = try @pending.pop(is_more_urgent)
      if (try @cheapest) > @budget.left { return none }
      @visit(table, group)
    }
  }
}

fn Explorer.add(edit self, take group: Group) {
  @pending_rows += group.members.size
  @pending.push(group, is_more_urgent)
}

// The dearest rows have the most to gain. But several cheap tests only replace a dear one once the
// last of them is in place, so what's been started is finished first.
fn is_more_urgent(a: Group, b: Group) -> Bool { (a.unpaid, a.mean_cost) > (b.unpaid, b.mean_cost) }

fn mean_cost(table: Table, members: Layout) -> F64 {
  F64(tree_cost(table, members)) / F64(members.size)
}

// Starts a race if it's the group's turn for one, and otherwise keeps its own first question.
fn Explorer.visit(edit self, table: Table, take group: Group) {
  size = group.members.size
  allowance = @allowance(F64(@budget.left) * F64(size) / F64(@pending_rows), size)
  @pending_rows -= size

  test = first_test(group.members)
  if group.pace.take_turn(size, table.costs[test]) {
    @start_race(table, group, allowance)
  } else {
    @ask(table, group, test)
  }
}

// Returns what each test's trial may cost. A group's share of the budget is spread over the tests,
// and the levels that are left to grow.
fn Explorer.allowance(self, share: F64, size: Size) -> F64 {
  share / F64(@offered.size) / F64(size).log2()
}

// Enters each test that could lower a group's cost, and gives it a trial if the budget allows.
fn Explorer.start_race(edit self, table: Table, take group: Group, allowance: F64) {
  var rows = group.members.map(member => member.row)
  rows.sort_by_int(row => @ranks[row])
  if @has_shortlists() { @fill_shortlist(table, edit group, rows, allowance) }

  var runners = List<Runner>()
  for at, prior in group.guesses {
    cost = F64(table.costs[prior.test])
    if cost >= group.mean_cost or not @budget.can_afford(table, prior.test, rows) { continue }
    untried = rows.first_items(trial_size).filter(row => table.outcome(row, prior.test) is none)
    count = (allowance / cost).to_int_clamped(0, trial_size)
    @budget.choose(table, prior.test, untried.first_items(count))
    runners.push(Runner { at, prior })
  }

  holder = revise(table, Guess { test: first_test(group.members) }, rows)
  @race = Race { group, rows, holder, runners }
}

fn Explorer.has_shortlists(self) -> Bool { @offered.size > max_runners }

// Whether a test would be tried on two rows, which is the least that tells anything.
fn gets_trial(table: Table, test: Int, allowance: F64) -> Bool {
  2.0 * F64(table.costs[test]) <= allowance
}

// Adds each new test that would get a trial to a group's shortlist, since the runs outweigh the
// work, and fills any gaps with those that are next in line. Then it adds the best of the tests
// that the first of the group's shuffled rows have begun to take.
fn Explorer.fill_shortlist(self, table: Table, edit group: Group, rows: [Int], allowance: F64) {
  var guesses = Map.of(group.guesses, guess => (guess.test, guess))
  for test in @new_tests {
    if not gets_trial(table, test, allowance) or F64(table.costs[test]) >= group.mean_cost { break }
    _ = guesses.get_or_insert(test, Guess { test })
  }

  for _ in 0..min(shortlist_size - guesses.size, @new_tests.size) {
    test = @new_tests[group.drawn % @new_tests.size]
    _ = guesses.get_or_insert(test, Guess { test })
    group.drawn += 1
  }

  begun = begun_tests(table, rows.first_items(trial_size)).filter(test => @offered.has(test))
  for test in begun.first_items(shortlist_size) {
    _ = guesses.get_or_insert(test, Guess { test, bits: promising_bits })
  }

  group.guesses = guesses.values()
}

// How some rows answered one test.
type Tally { first: Int, takers: Int = 0, is_alike: Bool = true }

// Lists the tests that some of these rows have taken, apart from those that they all answered
// alike. The ones that got two outcomes come first, and then the cheap and the most taken.
fn begun_tests(table: Table, rows: [Int]) -> List<Int> {
  var tallies = Map<Int, Tally>()
  for row in rows {
    for test in table.rows[row] {
      outcome = table.known_outcome(row, test)
      edit seen = tallies.get_or_insert(test, Tally { first: outcome })
      seen.takers += 1
      if outcome != seen.first { seen.is_alike = false }
    }
  }

  tallies.retain((_, tally) => not tally.is_alike or tally.takers < rows.size)
  tallies.keys()
    .sorted_by(test => (tallies[test].is_alike, table.costs[test], -tallies[test].takers))
}

// Drops the tests that have done badly, and any that the groups below have no room for.
fn Group.trim_shortlist(edit self) {
  @guesses.retain(guess => guess.bits >= promising_bits)
  @guesses.truncate(shortlist_size)
}

// Doubles the leader's sample, or ends the race if all the rows have taken the test that leads.
fn Explorer.continue_race(edit self, table: Table, take race: Race) {
  race.update(table)
  test = race.best_test(table)
  known = sample_of(table, test, race.rows).size
  if known == race.rows.size {
    if @has_shortlists() { race.group.trim_shortlist() }
    return @ask(table, race.group, test)
  }

  if @budget.can_afford(table, test, race.rows) {
    wanted = if known < trusted_size { max(2, 2 * known) } else { race.rows.size }
    @budget.choose(table, test, race.rows.first_items(wanted))
    for edit runner in race.runners { runner.has_run = runner.prior.test == test }
  } else {
    race.runners.retain(runner => runner.prior.test != test)
  }

  race.leader = test
  @race = race
}

// Takes in the latest runs, and drops the tests that seem no better than the holder.
fn Race.update(edit self, table: Table) {
  for edit runner in @runners {
    if runner.has_run {
      @group.guesses[runner.at] = revise(table, runner.prior, @rows)
    }

    runner.has_run = false
  }

  @runners.retain(runner => {
    guess = @group.guesses[runner.at]
    guess.bits > 0.0 and guess.cost_per_bit(table) < @holder.cost_per_bit(table)
  })

  if @runners.size > max_runners {
    @runners.sort_by(runner => @group.guesses[runner.at].cost_per_bit(table))
    @runners.truncate(max_runners)
  }
}

fn Race.best_test(self, table: Table) -> Int {
  best = @runners.min_by(runner => {
    guess = @group.guesses[runner.at]
    guess.cost_per_bit(table) * if guess.test == @leader { lead } else { 1.0 }
  })

  best?.prior.test else @holder.test
}

// Splits a group by the test that it's to be asked.
fn Explorer.ask(edit self, table: Table, group: Group, test: Int) {
  pace = group.pace.after(table.costs[test])
  for members in take split_by(table, group.members, test) {
    if members.size == 1 { continue }
    cost = mean_cost(table, members)
    has_paid = F64(table.costs[test]) + cost < group.mean_cost
    unpaid = if has_paid { 0 } else { group.unpaid + 1 }
    @add(Group {
      members,
      mean_cost: cost,
      guesses: group.guesses,
      drawn: group.drawn,
      unpaid,
      pace,
    })
  }
}
