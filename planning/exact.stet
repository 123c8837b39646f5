// Finds the best first test for a few rows, by trying every tree. A set of rows is a bit mask.
import ../tree { Cost }

// The work doubles with each row, so larger groups are left to a heuristic.
pub const max_rows = 12

// A test, the rows that have taken it, and the rows that gave each of its outcomes.
pub data Split { test: Int, cost: Cost, known: Int, parts: List<Int> }

type Choice { test: Int, total: i128 }

pub fn best_first_test(row_count: Int, splits: [Split]) -> Int {
  require 2 <= row_count <= max_rows

  var solved = List<Choice?>.filled(1 << row_count, none)
  solve((1 << row_count) - 1, splits, edit solved).test
}

// Takes two rows or more.
// allow(may-not-terminate): each call is for fewer rows than its caller's, and there are few rows.
fn solve(rows: Int, splits: [Split], edit solved: List<Choice?>) -> Choice {
  if solved[rows] is some(choice) { return choice }
  var best: Choice? = none
  for split in splits {
    if (rows & ~split.known) != 0 or split.parts.any(part => (rows & part) == rows) { continue }
    var total = i128(split.cost) * u64(rows).count_ones()
    for part in split.parts {
      if u64(rows & part).count_ones() > 1 {
        total += solve(rows & part, splits, edit solved).total
      }
    }

    if best is none or best is some(so_far) and total < so_far.total {
      best = Choice { test: split.test, total }
    }
  }

  solved[rows] = best
  best else panic("the test at which these rows part in the map's own tree is always usable")
}
