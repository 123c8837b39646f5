// Searches for a cheap tree over a table of recorded outcomes. Entries, tests and outcomes are all
// numbers here. Nothing in this module can harm a map, which checks whatever it's offered.
import ./tree { Cost }

// A row maps each test that an entry has taken to its outcome. Some tree has to identify every row.
pub data Table { rows: List<Map<Int, Int>>, costs: List<Cost> }

// A question, with the number of questions above it.
pub data Fork { depth: Int, test: Int }

// The fork is where this row's path leaves the previous row's, so the first row has none.
pub data Member { row: Int, fork: Fork? }

// A tree, written as its leaves from left to right.
pub type Layout = List<Member>

// The rows that reach one place in a tree that's being laid out.
type Group {
  rows: List<Int>,
  depth: Int = 0,
  // The fork that the group's first row will get.
  fork: Fork? = none,
  // Tests that all of these rows are known to answer alike. Without this, a deep tree would check
  // every test on the path again at each level.
  settled: Set<Int> = Set(),
}

// Builds a tree from the top, always asking the test that tells the most for its cost.
pub fn Table.greedy(self) -> Layout {
  @lay_out(group => {
    best = @usable_tests(edit group).min_by(test => {
      F64(@costs[test]) / information(@split(group.rows, test), group.rows.size)
    })

    best else panic("the test at which these rows part in the map's tree is always usable")
  })
}

// The entropy of a split, which is above zero if it has two parts or more.
fn information(parts: [List<Int>], total: Int) -> F64 {
  var sum = 0.0
  for part in parts {
    share = F64(part.size) / F64(total)
    sum -= share * share.ln()
  }

  sum
}

// Splits each group of two rows or more by the test that `choose` picks.
fn Table.lay_out(self, choose: fn(edit Group) -> Int) -> Layout {
  var layout = Layout(), pending = List<Group>()
  if @rows.size > 0 {
    pending.push(Group { rows: List.filled_by(@rows.size, row => row) })
  }

  while pending.pop() is some(next) {
    var group = next
    if group.rows is [row] {
      layout.push(Member { row, fork: group.fork })
      continue
    }

    test = choose(edit group)
    for index, rows in reverse @split(group.rows, test) {
      pending.push(Group {
        rows,
        depth: group.depth + 1,
        fork: if index == 0 { group.fork } else { Fork { depth: group.depth, test } },
        settled: if rows.size > 1 { group.settled } else { Set() },
      })
    }
  }

  layout
}

// Lists the tests that every row of the group has taken, and that they don't all answer alike. If a
// row hadn't taken one, nobody could say which branch it belongs in.
fn Table.usable_tests(self, edit group: Group) -> List<Int> {
  sparsest = group.rows.min_by(row => @rows[row].size) else panic("a group is never empty")
  var usable = List<Int>()
  for test, outcome in @rows[sparsest] {
    if group.settled.has(test) or not group.rows.all(row => @rows[row].has(test)) { continue }
    if group.rows.all(row => @rows[row][test] == outcome) {
      group.settled.add(test)
    } else {
      usable.push(test)
    }
  }

  usable
}

fn Table.split(self, rows: [Int], test: Int) -> List<List<Int>> {
  var parts = Map<Int, List<Int>>()
  for row in rows { parts.get_or_insert(@rows[row][test], []).push(row) }
  parts.values()
}
