// Says which of the offered tests each cohort weighs.
//
// If more are offered than a race can hold, each cohort has only a shortlist of them. Otherwise the
// work would grow with the number of tests times the number of cohorts. A shortlist is filled
// before its cohort's race, trimmed after it, and handed down to the cohorts below.
import random
import ./cohort { Cohort }
import ./estimate { Guess }
import ./race { max_runners, trial_size }
import ../planning/table { Table }

// How many tests a cohort hands down on its shortlist, and how many each can add from its records.
const shortlist_size = 64

// A test that's thought to give fewer bits than this makes way for another.
const promising_bits = 0.5

pub type Selection = all(List<Int>) | shortlists(Offer)

// The tests that shortlists are drawn from.
type Offer {
  tests: Set<Int>,
  // Those that no row had taken at the start, cheapest first.
  new_tests: List<Int>,
}

pub fn Selection.new(table: Table, offered: [Int], edit rng: random.Rng) -> Selection {
  if offered.size <= max_runners { return :all(offered) }
  var new_tests = offered.filter(test => not table.is_taken(test))
  rng.shuffle(edit new_tests)
  new_tests.sort_by_int(test => table.costs[test])
  :shortlists(Offer { tests: Set.of(offered), new_tests })
}

// Returns the guesses of the cohort at the top. Its shortlist has every test that would get a
// trial, new or not.
pub fn Selection.first_guesses(self, table: Table, allowance: F64) -> List<Guess> {
  tests = match self {
    :all(offered) => offered
    :shortlists(offer) => offer.tests.keys().filter(test => gets_trial(table, test, allowance))
  }

  tests.map(test => Guess { test })
}

// Adds to a cohort's shortlist before its race. The rows are its own, shuffled.
pub fn Selection.fill(self, table: Table, edit cohort: Cohort, rows: [Int], allowance: F64) {
  if self is :shortlists(offer) { offer.fill_shortlist(table, edit cohort, rows, allowance) }
}

// Drops the tests that have done badly from a cohort's shortlist, and any that the cohorts below
// have no room for.
pub fn Selection.trim(self, edit cohort: Cohort) {
  if self is :all(_) { return }
  cohort.guesses.retain(guess => guess.bits >= promising_bits)
  cohort.guesses.truncate(shortlist_size)
}

// Whether a test would be tried on two rows, which is the least that tells anything.
fn gets_trial(table: Table, test: Int, allowance: F64) -> Bool {
  2.0 * F64(table.costs[test]) <= allowance
}

// Adds each new test that would get a trial to a cohort's shortlist, since the runs outweigh the
// work, and fills any gaps with those that are next in line. Then it adds the best of the tests
// that the first of the cohort's shuffled rows have begun to take.
fn Offer.fill_shortlist(self, table: Table, edit cohort: Cohort, rows: [Int], allowance: F64) {
  var guesses = Map.of(cohort.guesses, guess => (guess.test, guess))
  for test in @new_tests {
    if not gets_trial(table, test, allowance) or F64(table.costs[test]) >= cohort.mean_cost {
      break
    }

    _ = guesses.get_or_insert(test, Guess { test })
  }

  for _ in 0..min(shortlist_size - guesses.size, @new_tests.size) {
    test = @new_tests[cohort.drawn % @new_tests.size]
    _ = guesses.get_or_insert(test, Guess { test })
    cohort.drawn += 1
  }

  begun = begun_tests(table, rows.first_items(trial_size)).filter(test => @tests.has(test))
  for test in begun.first_items(shortlist_size) {
    _ = guesses.get_or_insert(test, Guess { test, bits: promising_bits })
  }

  cohort.guesses = guesses.values()
}

// How some rows answered one test.
type Tally { first: Int, takers: Int = 0, is_alike: Bool = true }

// Lists the tests that some of these rows have taken, apart from those that they all answered
// alike. The ones that got two outcomes come first, and then the cheap and the most taken.
fn begun_tests(table: Table, rows: [Int]) -> List<Int> {
  var tallies = Map<Int, Tally>()
  for row in rows {
    for test in table.rows[row] {
      outcome = table.known_outcome(row, test)
      edit tally = tallies.get_or_insert(test, Tally { first: outcome })
      tally.takers += 1
      if outcome != tally.first { tally.is_alike = false }
    }
  }

  tallies.retain((_, tally) => not tally.is_alike or tally.takers < rows.size)
  tallies.keys()
    .sorted_by(test => (tallies[test].is_alike, table.costs[test], -tallies[test].takers))
}
