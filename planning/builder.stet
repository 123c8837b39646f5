// Lays a tree out from the top, and lets its caller choose the test for each question. The search
// and forgetting's stand-ins are both made of such choices.
import ./layout { Fork, Layout, Member, all_rows, first_test, split_by }
import ./pace { Pace }
import ./table { Table }

// The rows that reach one place in a tree that's being laid out.
pub data Group {
  // What's left of the earlier tree, for just these rows.
  members: Layout,
  depth: Int = 0,
  // The fork that the group's first row will get in the new tree.
  fork: Fork? = none,
  // Tests that aren't to be asked here. Those that all the rows are known to answer alike are
  // added, or a deep tree would check every test on the path again at each level.
  ruled_out: Set<Int> = Set(),
  // With a pace, the earlier tree's question is kept without a choice until the next turn.
  pace: Pace? = none,
}

// Builds a new tree from the top, splitting each group of two rows or more by the chosen test.
pub fn lay_out<E>(table: Table, take whole: Group, choose: fn(edit Group) -> Int fails E) -> Layout
    fails E {
  var layout = Layout(), pending: List<Group> = [whole]
  while pending.pop() is some(next) {
    var group = next
    if group.members is [only] {
      layout.push(Member { row: only.row, fork: group.fork })
      continue
    }

    test = kept_test(table, edit group) else choose(edit group)
    pace = group.pace.map(above => above.after(table.costs[test]))
    group.ruled_out.add(test)
    var parts = split_by(table, group.members, test)

    // In a deep tree, many tests are ruled out. So the last part that needs them takes them.
    heir = parts.find_where(part => part.size > 1)
    while parts.pop() is some(members) {
      var ruled_out = Set<Int>()
      if parts.size == heir {
        swap(edit ruled_out, edit group.ruled_out)
      } else if members.size > 1 {
        ruled_out = group.ruled_out
      }

      fork = if parts.is_empty() { group.fork } else { Fork { depth: group.depth, test } }
      pending.push(Group { members, depth: group.depth + 1, fork, ruled_out, pace })
    }
  }

  layout
}

// Returns the earlier tree's question, if the group's pace says to keep it.
fn kept_test(table: Table, edit group: Group) -> Int? {
  edit pace = try group.pace
  test = first_test(group.members)
  if pace.take_turn(group.members.size, table.costs[test]) { none } else { test }
}

// Returns the tree in which these tests lead to each row.
pub fn layout_of(table: Table, paths: [List<Int>]) -> Layout {
  if table.rows.is_empty() { return [] }
  lay_out(
    table,
    Group { members: all_rows(table) },
    group => paths[group.members[0].row][group.depth],
  )
}

// Returns the usable test with the lowest score.
pub fn best_test<Score: Ordered + Plain>(
  table: Table,
  edit group: Group,
  score: fn(Int, [Layout]) -> Score,
) -> Int {
  usable = usable_tests(table, edit group)
  if usable is [only] { return only }
  best = usable.min_by(test => score(test, split_by(table, group.members, test)))
  best else panic("the test at which these rows part in the map's own tree is always usable")
}

// Lists the tests that every row of the group has taken, and that they don't all answer alike. If a
// row hadn't taken one, nobody could say which branch it belongs in.
pub fn usable_tests(table: Table, edit group: Group) -> List<Int> {
  sparsest =
    group.members.min_by(member => table.rows[member.row].size) else panic("no group is empty")
  table.rows[sparsest.row].filter(test => {
    if group.ruled_out.has(test) { return false }
    column = table.columns[test]
    first = column.get(sparsest.row)
    var is_alike = true
    for member in group.members {
      outcome = column.get(member.row) else return false
      if outcome != first { is_alike = false }
    }

    if is_alike { group.ruled_out.add(test) }
    not is_alike
  })
}

// Picks the test that gives the most information for its cost.
pub fn most_telling_test(table: Table, edit group: Group) -> Int {
  best_test(table, edit group, (test, parts) => F64(table.costs[test]) / entropy(parts))
}

// How much a split tells, which is above zero if it has two parts or more.
fn entropy(parts: [Layout]) -> F64 {
  total = F64(parts.sum(part => part.size))
  var sum = 0.0
  for part in parts {
    share = F64(part.size) / total
    sum -= share * share.ln()
  }

  sum
}
