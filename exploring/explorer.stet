// Chooses which missing outcomes to run, within a budget.
//
// A test is only of use to some rows once they've all taken it. So this grows a tree from the top,
// and most of its cohorts hold a race to choose their question. The cohorts wait in a queue, and
// share the budget by their sizes. The tree is then thrown away, and the search builds its own from
// the outcomes.
import random
import ./budget { Budget, Run, price }
import ./cohort { Cohort }
import ./estimate { Guess }
import ./race { Race, max_runners, trial_size }
import ../planning/exact
import ../planning/layout { Layout, first_test }
import ../planning/table { Table }
import ../tree { Cost }

// How many tests a cohort hands down on its shortlist, and how many each can add from its records.
const shortlist_size = 64

// A test that's thought to give fewer bits than this makes way for another.
const promising_bits = 0.5

pub type Explorer {
  budget: Budget,
  // Each row's place in one shuffled order. Samples follow it, so a cohort reuses its parent's.
  ranks: List<Int>,
  // The offered tests, and the lowest of their costs.
  offered: Set<Int>,
  cheapest: Cost?,
  // Those that no row had taken at the start, cheapest first.
  new_tests: List<Int>,
  race: Race? = none,
  // The cohorts that are waiting for a race, and how many rows they have.
  pending: Heap<Cohort> = Heap(),
  pending_rows: Int = 0,
}

// `start` is the cheapest tree that's known.
pub fn Explorer.new(table: Table, start: Layout, offered: [Int], budget: Cost) -> Explorer {
  rows = List.filled_by(start.size, row => row)
  var ranks = copy rows, rng = random.new(0)
  rng.shuffle(edit ranks)

  var new_tests = offered.filter(test => not table.is_taken(test))
  rng.shuffle(edit new_tests)
  new_tests.sort_by_int(test => table.costs[test])
  cheapest = offered.map(test => table.costs[test]).min()
  var explorer = Explorer {
    budget: Budget.new(budget),
    ranks,
    offered: Set.of(offered),
    cheapest,
    new_tests,
  }

  // With every outcome, the search is sure to find the cheapest tree for a few rows.
  runs_all = rows.size <= exact.max_rows and offered.sum(test => price(table, test, rows)) <= budget
  for test in offered {
    if runs_all or table.costs[test] == 0 { explorer.budget.choose(table, test, rows) }
  }

  if not runs_all {
    // The first shortlist has every test that would get a trial, new or not.
    allowance = explorer.allowance(F64(budget), rows.size)
    guesses = offered
      .filter(test => not explorer.has_shortlists() or gets_trial(table, test, allowance))
      .map(test => Guess { test })
    explorer.add(Cohort.new(table, start, guesses))
  }

  explorer
}

// Returns the next run to make, whose outcome has to be in the table before the next call.
pub fn Explorer.next_run(edit self, table: Table) -> Run? {
  loop {
    if @budget.next_run() is some(run) { return run }
    if @race.take() is some(race) {
      @continue_race(table, race)
    } else {
      cohort = try @pending.pop(is_more_urgent)
      if (try @cheapest) > @budget.left { return none }
      @visit(table, cohort)
    }
  }
}

fn Explorer.add(edit self, take cohort: Cohort) {
  @pending_rows += cohort.members.size
  @pending.push(cohort, is_more_urgent)
}

// The dearest rows have the most to gain. But several cheap tests only replace a dear one once the
// last of them is in place, so what's been started is finished first.
fn is_more_urgent(a: Cohort, b: Cohort) -> Bool {
  (a.unpaid, a.mean_cost) > (b.unpaid, b.mean_cost)
}

// Starts a race if it's the cohort's turn for one, and otherwise keeps its own first question.
fn Explorer.visit(edit self, table: Table, take cohort: Cohort) {
  size = cohort.members.size
  allowance = @allowance(F64(@budget.left) * F64(size) / F64(@pending_rows), size)
  @pending_rows -= size

  test = first_test(cohort.members)
  if cohort.pace.take_turn(size, table.costs[test]) {
    @start_race(table, cohort, allowance)
  } else {
    @split(table, cohort, test)
  }
}

// Returns what each test's trial may cost. A cohort's share of the budget is spread over the tests,
// and the levels that are left to grow.
fn Explorer.allowance(self, share: F64, size: Size) -> F64 {
  share / F64(@offered.size) / F64(size).log2()
}

fn Explorer.start_race(edit self, table: Table, take cohort: Cohort, allowance: F64) {
  var rows = cohort.members.map(member => member.row)
  rows.sort_by_int(row => @ranks[row])
  if @has_shortlists() { @fill_shortlist(table, edit cohort, rows, allowance) }
  @race = Race.start(table, cohort, rows, edit @budget, allowance)
}

fn Explorer.has_shortlists(self) -> Bool { @offered.size > max_runners }

// Whether a test would be tried on two rows, which is the least that tells anything.
fn gets_trial(table: Table, test: Int, allowance: F64) -> Bool {
  2.0 * F64(table.costs[test]) <= allowance
}

// Adds each new test that would get a trial to a cohort's shortlist, since the runs outweigh the
// work, and fills any gaps with those that are next in line. Then it adds the best of the tests
// that the first of the cohort's shuffled rows have begun to take.
fn Explorer.fill_shortlist(self, table: Table, edit cohort: Cohort, rows: [Int], allowance: F64) {
  var guesses = Map.of(cohort.guesses, guess => (guess.test, guess))
  for test in @new_tests {
    if not gets_trial(table, test, allowance) or F64(table.costs[test]) >= cohort.mean_cost {
      break
    }

    _ = guesses.get_or_insert(test, Guess { test })
  }

  for _ in 0..min(shortlist_size - guesses.size, @new_tests.size) {
    test = @new_tests[cohort.drawn % @new_tests.size]
    _ = guesses.get_or_insert(test, Guess { test })
    cohort.drawn += 1
  }

  begun = begun_tests(table, rows.first_items(trial_size)).filter(test => @offered.has(test))
  for test in begun.first_items(shortlist_size) {
    _ = guesses.get_or_insert(test, Guess { test, bits: promising_bits })
  }

  cohort.guesses = guesses.values()
}

// How some rows answered one test.
type Tally { first: Int, takers: Int = 0, is_alike: Bool = true }

// Lists the tests that some of these rows have taken, apart from those that they all answered
// alike. The ones that got two outcomes come first, and then the cheap and the most taken.
fn begun_tests(table: Table, rows: [Int]) -> List<Int> {
  var tallies = Map<Int, Tally>()
  for row in rows {
    for test in table.rows[row] {
      outcome = table.known_outcome(row, test)
      edit seen = tallies.get_or_insert(test, Tally { first: outcome })
      seen.takers += 1
      if outcome != seen.first { seen.is_alike = false }
    }
  }

  tallies.retain((_, tally) => not tally.is_alike or tally.takers < rows.size)
  tallies.keys()
    .sorted_by(test => (tallies[test].is_alike, table.costs[test], -tallies[test].takers))
}

// Drops the tests that have done badly, and any that the cohorts below have no room for.
fn trim_shortlist(edit cohort: Cohort) {
  cohort.guesses.retain(guess => guess.bits >= promising_bits)
  cohort.guesses.truncate(shortlist_size)
}

// Takes a race one step further, and splits its cohort if there's a winner.
fn Explorer.continue_race(edit self, table: Table, take race: Race) {
  if race.advance(table, edit @budget) is some(winner) {
    var cohort = race.finish()
    if @has_shortlists() { trim_shortlist(edit cohort) }
    @split(table, cohort, winner)
  } else {
    @race = race
  }
}

// Makes a test the cohort's question, and queues the cohorts below it.
fn Explorer.split(edit self, table: Table, cohort: Cohort, test: Int) {
  for part in take cohort.split(table, test) { @add(part) }
}
