// Chooses which missing outcomes to run, within a budget. Entries, tests and outcomes are all
// numbers here.
import ./exact
import ./layout { Table }
import ./tree { Cost }

// The table, and what's left of the budget.
type Explorer { table: Table, left: Cost }

// Returns the table with the outcomes that it chose to get from `run(row, test)`.
pub fn explore<E>(
  take table: Table,
  offered: [Int],
  budget: Cost,
  run: fn(Int, Int) -> Int fails E,
) -> Table fails E {
  var explorer = Explorer { table, left: budget }
  rows = List.filled_by(explorer.table.rows.size, row => row)

  // With every outcome, the search is sure to find the cheapest tree for a few rows.
  if rows.size <= exact.max_rows and offered.sum(test => explorer.price(test, rows)) <= budget {
    for test in offered { explorer.fill(test, rows, run) }
  }

  explorer.table
}

// Returns what it would cost to run a test on each of these rows that hasn't taken it.
fn Explorer.price(self, test: Int, rows: [Int]) -> i128 {
  i128(@table.costs[test]) * rows.count(row => not @table.rows[row].has(test))
}

// Runs a test on each of these rows that hasn't taken it. The budget has to cover that.
fn Explorer.fill<E>(edit self, test: Int, rows: [Int], run: fn(Int, Int) -> Int fails E) fails E {
  for row in rows {
    if @table.rows[row].has(test) { continue }
    @left -= @table.costs[test]
    @table.rows[row][test] = run(row, test)
  }
}
