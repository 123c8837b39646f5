// Proposes a cheaper shape for a tree. It numbers the caller's tests and outcomes, so that the
// search doesn't have to hash or copy them.
import ./explorer
import ./layout { Layout, Table }
import ./tree { Addition, Cost, Id, Tree }

// A copy of a tree's records, and the cheapest shape that's been found for them so far.
pub type Planner<Test: Key + Copy + Owned, Outcome: Key + Copy + Owned> {
  ids: List<Id>,
  tests: Set<Test>,
  outcomes: Set<Outcome>,
  table: Table,
  best: Layout,
}

// Searches for a cheaper shape, with the outcomes that the tree has now.
pub fn Planner.new(
  current: Tree<Test, Outcome>,
  cost_of: pure fn(Test) -> Cost,
) -> Planner<Test, Outcome> {
  ids = current.ids()
  var tests = Set<Test>(), outcomes = Set<Outcome>(), rows = List<Map<Int, Int>>()
  for id in ids {
    var row = Map<Int, Int>()
    for test, outcome in current.outcomes(id) {
      row[number_of(edit tests, test)] = number_of(edit outcomes, outcome)
    }

    rows.push(row)
  }

  table = Table { rows, costs: tests.map(test => cost_of(test)) }
  paths = ids.map(id => current.path(id).map(test => number_of(edit tests, test)))
  best = table.search(table.layout_of(paths))
  Planner { ids, tests, outcomes, table, best }
}

// Gets some missing outcomes of the offered tests from `run`, and searches again. That starts from
// the best shape so far, since a search with more outcomes can otherwise end with a dearer one.
pub fn Planner.explore<Test, Outcome, E>(
  take self,
  offered: Set<Test>,
  cost_of: pure fn(Test) -> Cost,
  budget: Cost,
  run: fn(Id, Test) -> Outcome fails E,
) -> Planner<Test, Outcome> fails E {
  numbers = offered.map(test => number_of(edit @tests, test))
  @table.costs = @tests.map(test => cost_of(test))
  var has_learned = false
  @table = explorer.explore(take @table, @best, numbers, budget, (row, test) => {
    has_learned = true
    number_of(edit @outcomes, run(@ids[row], @tests.key_at(test)))
  })

  if has_learned { @best = @table.search(@best) }
  self
}

// Returns the additions that would grow the proposed tree from nothing.
pub fn Planner.plan(take self) -> List<Addition<Test>> {
  // A tree only grows at its leaves, so each question has to be added before those below it.
  @best.sort_by_int(member => member.fork?.depth else -1)
  @best.map(member => Addition {
    id: @ids[member.row],
    separator: member.fork.map(fork => @tests.key_at(fork.test)),
  })
}

fn number_of<T: Key + Copy + Owned>(edit seen: Set<T>, item: T) -> Int {
  if seen.position(item) is some(number) { return number }
  seen.add(item)
  seen.size - 1
}
