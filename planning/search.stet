// Searches for a cheap tree over a table of recorded outcomes.
//
// Finding the cheapest tree is NP-hard. This search starts from two trees, the current one and a
// greedy one, and improves each for as long as it can. Both moves are needed. Improving only looks
// one question ahead, so it misses two cheap tests that could replace a dear one. Greed asks a
// cheap test first, even if the dear one that has to follow makes it needless. Both miss a question
// that several later ones make needless, so pruning looks for those. Small groups are solved
// exactly.
import bitset { BitSet }
import ./exact
import ./layout { Fork, Layout, Member, first_test, split_by, tree_cost }
import ./pace { Pace }
import ./table { Table }

// The tests that each row gave an odd answer to. A test can only separate some rows if it's odd for
// one of them, and in a deep tree that leaves few of the tests that they've taken.
type Oddities = List<List<Int>>

// The rows that reach one place in a tree that's being laid out.
type Group {
  // What's left of the earlier tree, for just these rows.
  members: Layout,
  depth: Int = 0,
  // The fork that the group's first row will get in the new tree.
  fork: Fork? = none,
  // Tests that aren't to be asked here. Those that all the rows are known to answer alike are
  // added, or a deep tree would check every test on the path again at each level.
  ruled_out: Set<Int> = Set(),
  // With a pace, the earlier tree's question is kept without a choice until the next turn.
  pace: Pace? = none,
}

// No test that may be asked tells apart the rows of any of these groups.
pub data Inseparable { groups: List<Layout> }

// Returns the tree in which these tests lead to each row.
pub fn layout_of(table: Table, paths: [List<Int>]) -> Layout {
  if table.rows.is_empty() { return [] }
  lay_out(table, all_rows(table), group => paths[group.members[0].row][group.depth])
}

// Returns every row, with no earlier tree.
fn all_rows(table: Table) -> Group {
  Group { members: List.filled_by(table.rows.size, row => Member { row, fork: none }) }
}

// Returns the cheapest tree that it finds, which costs no more than the one that it starts from.
pub fn search(table: Table, take start: Layout) -> Layout {
  search_with(table, start, all_rows(table))
}

// The same, but it tries other tests at only some levels of a deep tree.
pub fn paced_search(table: Table, take start: Layout) -> Layout {
  search_with(table, start, Group { members: start, pace: Pace.new() })
}

// The greedy tree is grown from `whole`, and both trees are improved at its pace.
fn search_with(table: Table, take start: Layout, take whole: Group) -> Layout {
  if table.rows.is_empty() { return [] }
  pace = whole.pace
  greedy = lay_out(table, whole, group => most_telling_test(table, edit group))
  oddities = find_oddities(table)
  current = improve(table, start, oddities, pace)
  if greedy == start { return current }
  fresh = improve(table, greedy, oddities, pace)
  if tree_cost(table, fresh) < tree_cost(table, current) { fresh } else { current }
}

fn find_oddities(table: Table) -> Oddities {
  var oddities = List.filled(table.rows.size, List<Int>())
  for test, column in table.columns {
    for row in column.odd_rows() { oddities[row].push(test) }
  }

  oddities
}

// Picks the test that gives the most information for its cost.
fn most_telling_test(table: Table, edit group: Group) -> Int {
  best_test(table, edit group, (test, parts) => F64(table.costs[test]) / information(parts))
}

// The entropy of a split, which is above zero if it has two parts or more.
fn information(parts: [Layout]) -> F64 {
  total = F64(parts.sum(part => part.size))
  var sum = 0.0
  for part in parts {
    share = F64(part.size) / total
    sum -= share * share.ln()
  }

  sum
}

// Lays a tree out again and again, until neither that nor pruning lowers its cost.
fn improve(table: Table, take start: Layout, oddities: Oddities, pace: Pace?) -> Layout {
  var best = start
  loop {
    whole = Group { members: best, pace }
    var next = lay_out(table, whole, group => best_test_to_ask_first(table, edit group, oddities))
    if tree_cost(table, next) >= tree_cost(table, best) { next = prune(table, best) }
    if tree_cost(table, next) >= tree_cost(table, best) { return best }
    best = next
  }
}

// Drops questions whose rows can be told apart by the other tests on their paths. No row is asked
// anything new, so the result is cheaper if there's any such question that costs something.
fn prune(table: Table, layout: Layout) -> Layout {
  asked = asked_by(table, layout)
  lay_out(table, Group { members: layout }, group => {
    test = first_test(group.members)
    if table.costs[test] > 0 and lay_out_without(asked, test, group) is some(shorter) {
      group.members = shorter
    }

    first_test(group.members)
  })
}

// Returns the table with just the outcomes that a tree asks each row for.
fn asked_by(table: Table, layout: Layout) -> Table {
  var asked = Table.new(table.rows.size, table.costs)
  _ = lay_out(table, Group { members: layout }, group => {
    test = first_test(group.members)
    for member in group.members {
      asked.record(member.row, test, table.known_outcome(member.row, test))
    }

    test
  })

  asked
}

// Returns a tree for a group that doesn't ask this test, if there is one. Any usable test will do
// at each step, since a tree that tells some rows apart does so for any part of them too.
fn lay_out_without(table: Table, test: Int, group: Group) -> Layout? {
  var whole = Group { members: group.members, ruled_out: group.ruled_out }
  whole.ruled_out.add(test)
  lay_out(table, whole, part => {
    usable_tests(table, edit part).first() else fail Inseparable { groups: [part.members] }
  }) catch Inseparable { .. } {
    none
  }
}

// Puts the most telling of the other tests wherever a tree asks this one, and keeps the rest of its
// questions. As above, it only fails if no tree can do without the test.
//
// The failure has every set of rows that no other test splits, and that isn't part of a larger one.
// No other question parts such a set on the way down, since its rows would all have taken that
// test, and so answer it alike.
pub fn replace_test(table: Table, test: Int, take layout: Layout) -> Layout fails Inseparable {
  var groups = List<Layout>()
  replaced = lay_out(table, Group { members: layout, ruled_out: Set.of([test]) }, group => {
    first = first_test(group.members)
    if first != test { return first }
    if not usable_tests(table, edit group).is_empty() {
      return most_telling_test(table, edit group)
    }

    groups.push(group.members)
    test
  })

  if not groups.is_empty() { fail Inseparable { groups } }
  replaced
}

// Picks the test that costs least if the earlier tree is used after it. That tree's own first test
// is one of the choices, so this never makes it worse.
fn best_test_to_ask_first(table: Table, edit group: Group, oddities: Oddities) -> Int {
  size = group.members.size
  if size <= exact.max_rows {
    return exact.best_first_test(size, splits(table, group.members, oddities))
  }

  best_test(table, edit group, (test, parts) => {
    var total = i128(table.costs[test]) * size
    for part in parts { total += tree_cost(table, part) }
    total
  })
}

// Describes each test that separates some of a few rows, whose positions become bits.
fn splits(table: Table, members: Layout, oddities: Oddities) -> List<exact.Split> {
  var odd_tests = BitSet.new()
  for member in members {
    for test in oddities[member.row] { odd_tests.add(test) }
  }

  var answers = Map<Int, Map<Int, Int>>()
  for bit, member in members {
    for test in table.rows[member.row] {
      if not odd_tests.has(test) { continue }
      outcome = table.known_outcome(member.row, test)
      answers.get_or_insert(test, Map()).get_or_insert(outcome, 0) |= 1 << bit
    }
  }

  answers.filter_map((test, parts) => {
    if parts.size < 2 { return none }
    exact.Split {
      test,
      cost: table.costs[test],
      known: parts.values().sum(),
      parts: parts.values(),
    }
  })
}

// Returns the usable test with the lowest score.
fn best_test<Score: Ordered + Plain>(
  table: Table,
  edit group: Group,
  score: fn(Int, [Layout]) -> Score,
) -> Int {
  usable = usable_tests(table, edit group)
  if usable is [only] { return only }
  best = usable.min_by(test => score(test, split_by(table, group.members, test)))
  best else panic("the test at which these rows part in the map's own tree is always usable")
}

// Lists the tests that every row of the group has taken, and that they don't all answer alike. If a
// row hadn't taken one, nobody could say which branch it belongs in.
fn usable_tests(table: Table, edit group: Group) -> List<Int> {
  sparsest =
    group.members.min_by(member => table.rows[member.row].size) else panic("no group is empty")
  table.rows[sparsest.row].filter(test => {
    if group.ruled_out.has(test) { return false }
    column = table.columns[test]
    first = column.get(sparsest.row)
    var is_alike = true
    for member in group.members {
      outcome = column.get(member.row) else return false
      if outcome != first { is_alike = false }
    }

    if is_alike { group.ruled_out.add(test) }
    not is_alike
  })
}

// Builds a new tree from the top, splitting each group of two rows or more by the chosen test.
fn lay_out<E>(table: Table, take whole: Group, choose: fn(edit Group) -> Int fails E) -> Layout
    fails E {
  var layout = Layout(), pending: List<Group> = [whole]
  while pending.pop() is some(next) {
    var group = next
    if group.members is [only] {
      layout.push(Member { row: only.row, fork: group.fork })
      continue
    }

    test = kept_test(table, edit group) else choose(edit group)
    pace = group.pace.map(above => above.after(table.costs[test]))
    group.ruled_out.add(test)
    var parts = split_by(table, group.members, test)

    // In a deep tree, many tests are ruled out. So the last part that needs them takes them.
    heir = parts.find_where(part => part.size > 1)
    while parts.pop() is some(members) {
      var ruled_out = Set<Int>()
      if parts.size == heir {
        swap(edit ruled_out, edit group.ruled_out)
      } else if members.size > 1 {
        ruled_out = group.ruled_out
      }

      fork = if parts.is_empty() { group.fork } else { Fork { depth: group.depth, test } }
      pending.push(Group { members, depth: group.depth + 1, fork, ruled_out, pace })
    }
  }

  layout
}

// Returns the earlier tree's question, if the group's pace says to keep it.
fn kept_test(table: Table, edit group: Group) -> Int? {
  edit pace = try group.pace
  test = first_test(group.members)
  if pace.take_turn(group.members.size, table.costs[test]) { none } else { test }
}
