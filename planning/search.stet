// Searches for a cheap tree over a table of recorded outcomes.
//
// Finding the cheapest tree is NP-hard. This search starts from two trees, the current one and a
// greedy one, and improves each for as long as it can. Both moves are needed. Improving only looks
// one question ahead, so it misses two cheap tests that could replace a dear one. Greed asks a
// cheap test first, even if the dear one that has to follow makes it needless. Both miss a question
// that several later ones make needless, so pruning looks for those. Small groups are solved
// exactly.
import bitset { BitSet }
import ./builder { Group, best_test, lay_out, most_telling_test, usable_tests }
import ./exact
import ./layout { Layout, all_rows, first_test, tree_cost }
import ./pace { Pace }
import ./table { Table }

// The tests that each row gave an odd answer to. A test can only separate some rows if it's odd for
// one of them, and in a deep tree that leaves few of the tests that they've taken.
type Oddities = List<List<Int>>

// Returns the cheapest tree that it finds, which costs no more than the one that it starts from.
// With a pace, it tries other tests at only some levels of a deep tree.
pub fn search(table: Table, take start: Layout, pace: Pace?) -> Layout {
  if table.rows.is_empty() { return [] }

  // Between its turns, a paced greedy tree needs earlier questions to keep. Otherwise it uses none.
  whole = Group { members: if pace is none { all_rows(table) } else { start }, pace }
  greedy = lay_out(table, whole, group => most_telling_test(table, edit group))
  oddities = find_oddities(table)
  current = improve(table, start, oddities, pace)
  if greedy == start { return current }
  fresh = improve(table, greedy, oddities, pace)
  if tree_cost(table, fresh) < tree_cost(table, current) { fresh } else { current }
}

fn find_oddities(table: Table) -> Oddities {
  var oddities = List.filled(table.rows.size, List<Int>())
  for test, column in table.columns {
    for row in column.odd_rows() { oddities[row].push(test) }
  }

  oddities
}

// Lays a tree out again and again, until neither that nor pruning lowers its cost.
fn improve(table: Table, take start: Layout, oddities: Oddities, pace: Pace?) -> Layout {
  var best = start
  loop {
    whole = Group { members: best, pace }
    var next = lay_out(table, whole, group => best_test_to_ask_first(table, edit group, oddities))
    if tree_cost(table, next) >= tree_cost(table, best) { next = prune(table, best) }
    if tree_cost(table, next) >= tree_cost(table, best) { return best }
    best = next
  }
}

// Drops questions whose rows can be told apart by the other tests on their paths. No row is asked
// anything new, so the result is cheaper if there's any such question that costs something.
fn prune(table: Table, layout: Layout) -> Layout {
  asked = asked_by(table, layout)
  lay_out(table, Group { members: layout }, group => {
    test = first_test(group.members)
    if table.costs[test] > 0 and lay_out_without(asked, test, group) is some(shorter) {
      group.members = shorter
    }

    first_test(group.members)
  })
}

// Returns the table with just the outcomes that a tree asks each row for.
fn asked_by(table: Table, layout: Layout) -> Table {
  var asked = Table.new(table.rows.size, table.costs)
  _ = lay_out(table, Group { members: layout }, group => {
    test = first_test(group.members)
    for member in group.members {
      asked.record(member.row, test, table.known_outcome(member.row, test))
    }

    test
  })

  asked
}

// Ends a layout early, at some rows that no usable test splits.
data DeadEnd {}

// Returns a tree for a group that doesn't ask this test, if there is one. Any usable test will do
// at each step, since a tree that tells some rows apart does so for any part of them too.
fn lay_out_without(table: Table, test: Int, group: Group) -> Layout? {
  var whole = Group { members: group.members, ruled_out: group.ruled_out }
  whole.ruled_out.add(test)
  lay_out(table, whole, part => {
    usable_tests(table, edit part).first() else fail DeadEnd {}
  }) catch DeadEnd {} {
    none
  }
}

// Picks the test that costs least if the earlier tree is used after it. That tree's own first test
// is one of the choices, so this never makes it worse.
fn best_test_to_ask_first(table: Table, edit group: Group, oddities: Oddities) -> Int {
  size = group.members.size
  if size <= exact.max_rows {
    return exact.best_first_test(size, splits(table, group.members, oddities))
  }

  best_test(table, edit group, (test, parts) => {
    var total = i128(table.costs[test]) * size
    for part in parts { total += tree_cost(table, part) }
    total
  })
}

// Describes each test that separates some of a few rows, whose positions become bits.
fn splits(table: Table, members: Layout, oddities: Oddities) -> List<exact.Split> {
  var odd_tests = BitSet.new()
  for member in members {
    for test in oddities[member.row] { odd_tests.add(test) }
  }

  var answers = Map<Int, Map<Int, Int>>()
  for bit, member in members {
    for test in table.rows[member.row] {
      if not odd_tests.has(test) { continue }
      outcome = table.known_outcome(member.row, test)
      answers.get_or_insert(test, Map()).get_or_insert(outcome, 0) |= 1 << bit
    }
  }

  answers.filter_map((test, parts) => {
    if parts.size < 2 { return none }
    exact.Split {
      test,
      cost: table.costs[test],
      known: parts.values().sum(),
      parts: parts.values(),
    }
  })
}
