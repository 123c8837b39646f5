// The recorded outcomes, and what each test costs. Tests and outcomes are numbers here, and so are
// entries, which are called rows.
import ./column { Column }
import ../tree { Cost }

// A row lists the tests that an entry has taken, and a test's column has its outcomes. The search
// reads one test for many rows at a time, so this keeps what it needs in the processor's cache.
pub type Table {
  pub readonly rows: List<List<Int>>,
  pub readonly columns: List<Column>,
  pub readonly costs: List<Cost>,
}

// Returns a table with no outcomes.
pub fn Table.new(row_count: Size, costs: [Cost]) -> Table {
  Table { rows: List.filled(row_count, []), columns: costs.map(_ => Column.new()), costs }
}

pub fn Table.add_test(edit self, cost: Cost) {
  @columns.push(Column.new())
  @costs.push(cost)
}

pub fn Table.outcome(self, row: Int, test: Int) -> Int? { @columns[test].get(row) }

pub fn Table.known_outcome(self, row: Int, test: Int) -> Int {
  @outcome(row, test) else panic("the row has taken this test")
}

pub fn Table.is_taken(self, test: Int) -> Bool { not @columns[test].is_empty() }

// Keeps a row's outcome for a test that it hadn't taken.
pub fn Table.record(edit self, row: Int, test: Int, outcome: Int) {
  @rows[row].push(test)
  @columns[test].set(row, outcome, @rows.size)
}
