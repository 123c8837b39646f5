// Proposes another shape for a tree. It numbers the caller's tests and outcomes, so that the
// search doesn't have to hash or copy them.
import ../exploring/explorer { Explorer }
import ./builder { layout_of }
import ./layout { Layout }
import ./pace { Pace }
import ./search { search }
import ./stand_ins { Inseparable, replace_test }
import ./table { Table }
import ../tree { Addition, Cost, Id, Tree }

// A copy of a tree's records, and the cheapest shape that's been found for them so far.
pub type Planner<Test: Key + Copy + Owned, Outcome: Key + Copy + Owned> {
  ids: List<Id>,
  tests: Set<Test>,
  outcomes: Set<Outcome>,
  table: Table,
  best: Layout,
}

// questionmap.stet exports this failure, and says what a group is.
pub data StillNeeded { groups: List<List<Id>> }

StillNeeded is Shown {
  fn text(self) -> Text {
    "the test is still needed to tell {@groups.sum(group => group.size)} entries apart"
  }
}

// Copies a tree's records, and starts from the shape that it has now.
pub fn Planner.copy_of(
  current: Tree<Test, Outcome>,
  cost_of: pure fn(Test) -> Cost,
) -> Planner<Test, Outcome> {
  ids = current.ids()
  var tests = Set<Test>(), outcomes = Set<Outcome>(), table = Table.new(ids.size, [])
  for row, id in ids {
    for answer in current.answers(id).in_order() {
      number = test_number(edit tests, edit table, answer.test, cost_of)
      table.record(row, number, number_of(edit outcomes, answer.outcome))
    }
  }

  paths = ids.map(id => current.path(id).map(test => number_of(edit tests, test)))
  best = layout_of(table, paths)
  Planner { ids, tests, outcomes, table, best }
}

// Searches for a cheaper shape.
pub fn Planner.search(edit self) { @best = search(@table, @best, none) }

// Returns a plan for the cheapest tree that a search finds.
pub fn plan_by_search<Test: Key + Copy + Owned, Outcome: Key + Copy + Owned>(
  current: Tree<Test, Outcome>,
  cost_of: pure fn(Test) -> Cost,
) -> List<Addition<Test>> {
  var planner = Planner.copy_of(current, cost_of)
  planner.search()
  planner.plan()
}

// Returns a plan for a tree in which other recorded tests stand in for one that it asks.
pub fn plan_without<Test: Key + Copy + Owned, Outcome: Key + Copy + Owned>(
  current: Tree<Test, Outcome>,
  test: Test,
) -> List<Addition<Test>> fails StillNeeded {
  var planner = Planner.copy_of(current, _ => 1)
  number = number_of(edit planner.tests, test)
  planner.best = replace_test(planner.table, number, planner.best) catch Inseparable { groups } {
    named = groups.map(members => members.map(member => planner.ids[member.row]).sorted())
    fail StillNeeded { groups: named.sorted_by(group => group[0]) }
  }

  planner.plan()
}

// Returns an explorer that chooses runs of the offered tests, within a budget.
pub fn Planner.explorer(
  edit self,
  offered: Set<Test>,
  cost_of: pure fn(Test) -> Cost,
  budget: Cost,
) -> Explorer {
  numbers = offered.map(test => test_number(edit @tests, edit @table, test, cost_of))
  Explorer.new(@table, @best, numbers, budget)
}

// Returns the explorer's next run. Give its outcome to `learn` before asking for another.
pub fn Planner.next_run(self, edit explorer: Explorer) -> (Id, Test)? {
  run = try explorer.next_run(@table)
  (@ids[run.row], @tests.key_at(run.test))
}

pub fn Planner.learn(edit self, id: Id, test: Test, outcome: Outcome) {
  row = @ids.partition_point(each => each < id)
  @table.record(row, number_of(edit @tests, test), number_of(edit @outcomes, outcome))
}

// Searches with what it has learned. That starts from the best shape so far, since a search with
// more outcomes can otherwise end with a dearer one. It's paced, since those outcomes can make a
// full search far slower than the first one was.
pub fn Planner.search_again(edit self) { @best = search(@table, @best, Pace.new()) }

// Returns the additions that would grow the proposed tree from nothing.
pub fn Planner.plan(take self) -> List<Addition<Test>> {
  // A tree only grows at its leaves, so each question has to be added before those below it.
  @best.sort_by_int(member => member.fork?.depth else -1)
  @best.map(member => Addition {
    id: @ids[member.row],
    separator: member.fork.map(fork => @tests.key_at(fork.test)),
  })
}

// Numbers a test, and adds it to the table if it's new.
fn test_number<Test: Key + Copy + Owned>(
  edit seen: Set<Test>,
  edit table: Table,
  test: Test,
  cost_of: pure fn(Test) -> Cost,
) -> Int {
  number = number_of(edit seen, test)
  if number == table.costs.size { table.add_test(cost_of(test)) }
  number
}

fn number_of<T: Key + Copy + Owned>(edit seen: Set<T>, item: T) -> Int {
  if seen.position(item) is some(number) { return number }
  seen.add(item)
  seen.size - 1
}
