// Chooses which missing outcomes to run, within a budget.
//
// A test is only of use to some rows once they've all taken it. So this grows a tree from the top,
// and most of its cohorts hold a race to choose their question. The cohorts wait in a queue, and
// share the budget by their sizes. The tree is then thrown away, and the search builds its own from
// the outcomes.
import random
import ./budget { Budget, Run, price }
import ./cohort { Cohort }
import ./race { Race }
import ./shortlist { Selection }
import ../planning/exact
import ../planning/layout { Layout, first_test }
import ../planning/table { Table }
import ../tree { Cost }

pub type Explorer {
  budget: Budget,
  // Each row's place in one shuffled order. Samples follow it, so a cohort reuses its parent's.
  ranks: List<Int>,
  // How many tests are offered, the lowest of their costs, and which of them each cohort weighs.
  offered_count: Size,
  cheapest: Cost?,
  selection: Selection,
  race: Race? = none,
  // The cohorts that are waiting for a race, and how many rows they have.
  pending: Heap<Cohort> = Heap(),
  pending_rows: Int = 0,
}

// `start` is the cheapest tree that's known, and `offered` lists each test once.
pub fn Explorer.new(table: Table, start: Layout, offered: [Int], budget: Cost) -> Explorer {
  rows = List.filled_by(start.size, row => row)
  var ranks = copy rows, rng = random.new(0)
  rng.shuffle(edit ranks)
  var explorer = Explorer {
    budget: Budget.new(budget),
    ranks,
    offered_count: offered.size,
    cheapest: offered.map(test => table.costs[test]).min(),
    selection: Selection.new(table, offered, edit rng),
  }

  // With every outcome, the search is sure to find the cheapest tree for a few rows.
  runs_all = rows.size <= exact.max_rows and offered.sum(test => price(table, test, rows)) <= budget
  for test in offered {
    if runs_all or table.costs[test] == 0 { explorer.budget.choose(table, test, rows) }
  }

  if not runs_all {
    guesses = explorer.selection.first_guesses(table, explorer.allowance(F64(budget), rows.size))
    explorer.add(Cohort.new(table, start, guesses))
  }

  explorer
}

// Returns the next run to make, whose outcome has to be in the table before the next call.
pub fn Explorer.next_run(edit self, table: Table) -> Run? {
  loop {
    if @budget.next_run() is some(run) { return run }
    if @race.take() is some(race) {
      @continue_race(table, race)
    } else {
      cohort = try @pending.pop(is_more_urgent)
      if (try @cheapest) > @budget.left { return none }
      @visit(table, cohort)
    }
  }
}

fn Explorer.add(edit self, take cohort: Cohort) {
  @pending_rows += cohort.members.size
  @pending.push(cohort, is_more_urgent)
}

// The dearest rows have the most to gain. But several cheap tests only replace a dear one once the
// last of them is in place, so what's been started is finished first.
fn is_more_urgent(a: Cohort, b: Cohort) -> Bool {
  (a.unpaid, a.mean_cost) > (b.unpaid, b.mean_cost)
}

// Starts a race if it's the cohort's turn for one, and otherwise keeps its own first question.
fn Explorer.visit(edit self, table: Table, take cohort: Cohort) {
  size = cohort.members.size
  allowance = @allowance(F64(@budget.left) * F64(size) / F64(@pending_rows), size)
  @pending_rows -= size

  test = first_test(cohort.members)
  if cohort.pace.take_turn(size, table.costs[test]) {
    @start_race(table, cohort, allowance)
  } else {
    @split(table, cohort, test)
  }
}

// Returns what each test's trial may cost. A cohort's share of the budget is spread over the tests,
// and the levels that are left to grow.
fn Explorer.allowance(self, share: F64, size: Size) -> F64 {
  share / F64(@offered_count) / F64(size).log2()
}

fn Explorer.start_race(edit self, table: Table, take cohort: Cohort, allowance: F64) {
  var rows = cohort.members.map(member => member.row)
  rows.sort_by_int(row => @ranks[row])
  @selection.fill(table, edit cohort, rows, allowance)
  @race = Race.start(table, cohort, rows, edit @budget, allowance)
}

// Takes a race one step further, and splits its cohort if there's a winner.
fn Explorer.continue_race(edit self, table: Table, take race: Race) {
  if race.advance(table, edit @budget) is some(winner) {
    var cohort = race.finish()
    @selection.trim(edit cohort)
    @split(table, cohort, winner)
  } else {
    @race = race
  }
}

// Makes a test the cohort's question, and queues the cohorts below it.
fn Explorer.split(edit self, table: Table, cohort: Cohort, test: Int) {
  for part in take cohort.split(table, test) { @add(part) }
}
