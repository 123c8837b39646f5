// Chooses the test to ask one cohort, by a race.
//
// The test that seems to give the most information for its cost is run on a growing sample, until
// another seems better or every row has taken it. The cohort's own first question is in the race
// too, and needs no runs.
import ./budget { Budget }
import ./cohort { Cohort }
import ./estimate { Guess, revise, sample_of, trusted_size }
import ../planning/layout { first_test }
import ../planning/table { Table }

// With budget to spare, every test is tried on up to this many of the rows before the race.
pub const trial_size = 32

// The most tests that stay in a race after their trials.
pub const max_runners = 256

// A race's leader is passed only by a test whose cost per bit is under this fraction of its own.
// Otherwise tests that are about as good would take turns, and each be run on most of the rows.
const lead = 0.7

// A test in a race. `at` is its position in the cohort's guesses, which held `prior` at the start.
type Runner { at: Int, prior: Guess, has_run: Bool = true }

pub type Race {
  cohort: Cohort,
  // The cohort's rows, shuffled.
  rows: List<Int>,
  // The cohort's own first question, which wins if nothing seems better.
  holder: Guess,
  runners: List<Runner>,
  // The test that was run last.
  leader: Int? = none,
}

// Enters each test that could lower a cohort's cost, and spends up to the allowance on its trial.
pub fn Race.start(
  table: Table,
  take cohort: Cohort,
  take rows: List<Int>,
  edit budget: Budget,
  allowance: F64,
) -> Race {
  var runners = List<Runner>()
  for at, prior in cohort.guesses {
    cost = F64(table.costs[prior.test])
    if cost >= cohort.mean_cost or not budget.can_afford(table, prior.test, rows) { continue }
    untried = rows.first_items(trial_size).filter(row => table.outcome(row, prior.test) is none)
    count = (allowance / cost).to_int_clamped(0, trial_size)
    budget.choose(table, prior.test, untried.first_items(count))
    runners.push(Runner { at, prior })
  }

  holder = revise(table, Guess { test: first_test(cohort.members) }, rows)
  Race { cohort, rows, holder, runners }
}

// Returns the winner, once all the rows have taken the test that leads. Until then it doubles that
// test's sample, or drops the test if the budget wouldn't cover every row.
pub fn Race.advance(edit self, table: Table, edit budget: Budget) -> Int? {
  @update(table)
  test = @best_test(table)
  known = sample_of(table, test, @rows).size
  if known == @rows.size { return test }

  if budget.can_afford(table, test, @rows) {
    wanted = if known < trusted_size { max(2, 2 * known) } else { @rows.size }
    budget.choose(table, test, @rows.first_items(wanted))
    for edit runner in @runners { runner.has_run = runner.prior.test == test }
  } else {
    @runners.retain(runner => runner.prior.test != test)
  }

  @leader = test
  none
}

// Gives the cohort back, with its guesses as the race has revised them.
pub fn Race.finish(take self) -> Cohort { @cohort }

// Takes in the latest runs, and drops the tests that seem no better than the holder.
fn Race.update(edit self, table: Table) {
  for edit runner in @runners {
    if runner.has_run {
      @cohort.guesses[runner.at] = revise(table, runner.prior, @rows)
    }

    runner.has_run = false
  }

  @runners.retain(runner => {
    guess = @cohort.guesses[runner.at]
    guess.bits > 0.0 and guess.cost_per_bit(table) < @holder.cost_per_bit(table)
  })

  if @runners.size > max_runners {
    @runners.sort_by(runner => @cohort.guesses[runner.at].cost_per_bit(table))
    @runners.truncate(max_runners)
  }
}

fn Race.best_test(self, table: Table) -> Int {
  best = @runners.min_by(runner => {
    guess = @cohort.guesses[runner.at]
    guess.cost_per_bit(table) * if guess.test == @leader { lead } else { 1.0 }
  })

  best?.prior.test else @holder.test
}
