// Estimates how many bits of information a test gives about some rows, from those of them that have
// taken it. The rows come shuffled, so that the first few are a fair sample.
import ../planning/table { Table }

// A sample of this size is trusted over any guess.
pub const trusted_size = 256

// How far a guess goes back toward one bit for fewer rows, where the test may do better.
const drift = 0.1

// How many bits a test is thought to give. At first, it's taken to halve the rows.
pub data Guess { test: Int, bits: F64 = 1.0 }

pub fn Guess.cost_per_bit(self, table: Table) -> F64 { F64(table.costs[@test]) / @bits }

// Revises a guess from a larger set of rows, by what's recorded for these shuffled rows.
pub fn revise(table: Table, prior: Guess, rows: [Int]) -> Guess {
  test = prior.test
  sample = sample_of(table, test, rows)
  counts = count_outcomes(sample)
  seen = estimated_bits(counts, rows.size)
  if sample.size == rows.size { return Guess { test, bits: seen } }
  if sample.size >= trusted_size {
    // One odd row may be the only one. If it counted for more, a deep tree would take many tests
    // that it has no use for, and the search would have to try them all at each level.
    is_weak = counts.any(count => count >= sample.size - 1)
    return Guess {
      test,
      bits: if is_weak { estimated_bits([1, rows.size - 1], rows.size) } else { seen },
    }
  }

  // The earlier guess counts for as much as each row of the sample after the first.
  expected = min(prior.bits + drift * (1.0 - prior.bits), F64(rows.size).log2())
  weight = F64(max(sample.size - 1, 0))
  blended = (expected + weight * seen) / (1.0 + weight)

  // The rows that happen to have taken a test are no fair sample, but it gives what they show.
  window = rows.first_items(trusted_size)
  known = window.filter_map(row => table.outcome(row, test))
  shown = estimated_bits(count_outcomes(known), known.size) * F64(known.size) / F64(window.size)
  Guess { test, bits: max(blended, shown) }
}

// Counts how often each outcome occurs.
fn count_outcomes(outcomes: [Int]) -> List<Int> {
  var counts = Map<Int, Int>()
  for alike in outcomes.chunks_by(outcome => outcome) {
    counts.get_or_insert(alike[0], 0) += alike.size
  }

  counts.values()
}

// Returns the bits that a test gives this many rows, from the counts of a sample. It goes by
// the chance that two rows answer alike, which a small sample shows better than it does the
// entropy.
fn estimated_bits(counts: [Int], size: Int) -> F64 {
  if counts.size < 2 { return 0.0 }
  taken = counts.sum()

  // Unless the sample has every row, one more pair is taken to be alike.
  unseen = if taken < size { 1.0 } else { 0.0 }
  alike = counts.sum(count => F64(count) * F64(count - 1)) + unseen
  pairs = F64(taken) * F64(taken - 1) + unseen
  (F64(size) / (1.0 + F64(size - 1) * alike / pairs)).log2()
}

// Returns the outcomes of the rows before the first that hasn't taken a test.
pub fn sample_of(table: Table, test: Int, rows: [Int]) -> List<Int> {
  var outcomes = List<Int>()
  for row in rows { outcomes.push(table.outcome(row, test) else break) }
  outcomes
}
