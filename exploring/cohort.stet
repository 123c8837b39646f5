// The rows that reach one place in the tree that exploring grows, and what's known of them so far.
import ./estimate { Guess }
import ../planning/layout { Layout, split_by, tree_cost }
import ../planning/pace { Pace }
import ../planning/table { Table }

pub data Cohort {
  // What's left of the earlier tree, for just these rows, and what that costs each on average.
  members: Layout,
  mean_cost: F64,
  // There's one for each test that these rows weigh.
  guesses: List<Guess>,
  // How many of the new tests have joined a shortlist on the way here.
  drawn: Int = 0,
  // How many questions these rows have been asked since one lowered their cost.
  unpaid: Int = 0,
  pace: Pace = Pace.new(),
}

// Returns the cohort at the top of a tree.
pub fn Cohort.new(table: Table, members: Layout, take guesses: List<Guess>) -> Cohort {
  Cohort { members, mean_cost: mean_cost(table, members), guesses }
}

// Returns a cohort for each outcome of a test that two rows or more gave.
pub fn Cohort.split(self, table: Table, test: Int) -> List<Cohort> {
  var parts = List<Cohort>()
  pace = @pace.after(table.costs[test])
  for members in take split_by(table, @members, test) {
    if members.size == 1 { continue }
    cost = mean_cost(table, members)
    has_paid = F64(table.costs[test]) + cost < @mean_cost
    unpaid = if has_paid { 0 } else { @unpaid + 1 }
    parts.push(Cohort { members, mean_cost: cost, guesses: @guesses, drawn: @drawn, unpaid, pace })
  }

  parts
}

fn mean_cost(table: Table, members: Layout) -> F64 {
  F64(tree_cost(table, members)) / F64(members.size)
}
