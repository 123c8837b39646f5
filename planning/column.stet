// One test's outcome for each row that has taken it. Rows and outcomes are numbers, from zero up.

// A list is much quicker to read than a map, so it's used once a fair part of the rows are there.
pub type Column = sparse(Map<Int, Int>) | dense(List<Int>)

const missing = -1

pub fn Column.new() -> Column { :sparse(Map()) }

pub fn Column.is_empty(self) -> Bool { self is :sparse(outcomes) and outcomes.is_empty() }

pub fn Column.get(self, row: Int) -> Int? {
  match self {
    :sparse(outcomes) => outcomes.get(row)
    :dense(outcomes) => if outcomes[row] == missing { none } else { outcomes[row] }
  }
}

pub fn Column.set(edit self, row: Int, outcome: Int, row_count: Size) {
  if self is :sparse(few) and few.size > row_count / 16 {
    var all = List.filled(row_count, missing)
    for each, known in few { all[each] = known }
    self = :dense(all)
  }

  match edit self {
    :sparse(outcomes) => outcomes[row] = outcome
    :dense(outcomes) => outcomes[row] = outcome
  }
}

// Lists the rows that didn't answer as the last one did. There are few, if the test picks out few.
pub fn Column.odd_rows(self) -> List<Int> {
  var rows = List<Int>()
  match self {
    :sparse(outcomes) => for row, outcome in outcomes {
      if outcome != outcomes.value_at(outcomes.size - 1) { rows.push(row) }
    }
    :dense(outcomes) => {
      usual = outcomes.last_where(outcome => outcome != missing)
      for row, outcome in outcomes {
        if outcome != missing and outcome != usual { rows.push(row) }
      }
    }
  }

  rows
}
