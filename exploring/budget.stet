// Pays for each run as it's chosen, and holds it until it's handed out.
import ../planning/table { Table }
import ../tree { Cost }

// One test, to be run on one row.
pub data Run { row: Int, test: Int }

pub type Budget { pub readonly left: Cost, chosen: Deque<Run> = Deque() }

pub fn Budget.new(amount: Cost) -> Budget { Budget { left: amount } }

// Returns what it would cost to run a test on each of these rows that hasn't taken it.
pub fn price(table: Table, test: Int, rows: [Int]) -> i128 {
  i128(table.costs[test]) * rows.count(row => table.outcome(row, test) is none)
}

// Whether what's left covers a test for all these rows. It only counts them if it has to.
pub fn Budget.can_afford(self, table: Table, test: Int, rows: [Int]) -> Bool {
  i128(table.costs[test]) * rows.size <= @left or price(table, test, rows) <= @left
}

// Chooses to run a test on each of these rows that hasn't taken it. What's left has to cover that.
pub fn Budget.choose(edit self, table: Table, test: Int, rows: [Int]) {
  for row in rows {
    if table.outcome(row, test) is not none { continue }
    @left -= table.costs[test]
    @chosen.push_back(Run { row, test })
  }
}

// Hands out the runs in the order that they were chosen.
pub fn Budget.next_run(edit self) -> Run? { @chosen.pop_front() }
