// A tree over a table's rows, written as a flat list. That makes it quick to copy, to compare and
// to narrow to some of its rows, and nothing has to recurse, however deep it is.
import ./table { Table }

// A question, with the number of questions above it.
pub data Fork { depth: Int, test: Int }

// The fork is where this row's path leaves the previous row's, so the first row has none.
pub data Member { row: Int, fork: Fork? }

// A tree, written as its leaves from left to right.
pub type Layout = List<Member>

// A fork, and a position in a layout.
type Mark { fork: Fork, at: Int }

// Lists every row, with no questions between them yet.
pub fn all_rows(table: Table) -> Layout {
  List.filled_by(table.rows.size, row => Member { row, fork: none })
}

// Returns the test at the top of a tree.
pub fn first_test(layout: Layout) -> Int {
  top_fork(layout)?.test else panic("a tree of two rows or more has a fork")
}

fn top_fork(layout: Layout) -> Fork? {
  layout.min_by(member => member.fork?.depth else Int.max_value())?.fork
}

// Splits a tree by a test that all its rows have taken.
pub fn split_by(table: Table, layout: Layout, test: Int) -> List<Layout> {
  if top_fork(layout) is some(top) and top.test == test { return cut(layout, top) }
  split(layout, layout.map(member => table.known_outcome(member.row, test)))
}

// Returns the trees below a tree's top question. That's much quicker than `split`.
fn cut(layout: Layout, top: Fork) -> List<Layout> {
  var parts = List<Layout>(), start = 0
  for at in 1..=layout.size {
    if at < layout.size and layout[at].fork != top { continue }
    var part = copy layout[start..at]
    part[0].fork = none
    parts.push(part)
    start = at
  }

  parts
}

// Returns a tree for each outcome of a test, with just the rows that gave it. Two rows that become
// neighbors part at the highest of the forks that lay between them.
fn split(layout: Layout, outcomes: [Int]) -> List<Layout> {
  var last_seen = Map<Int, Int>(), parts = List<Layout>()

  // The forks so far that are higher than all that came after them.
  var peaks = List<Mark>()
  for at, member in layout {
    if member.fork is some(fork) {
      while peaks.last() is some(peak) and peak.fork.depth >= fork.depth { _ = peaks.pop() }
      peaks.push(Mark { fork, at })
    }

    part = last_seen.position_or_insert(outcomes[at], at)
    previous = replace(edit last_seen.value_at(part), at)
    if part == parts.size { parts.push([]) }
    highest = peaks.get(peaks.partition_point(peak => peak.at <= previous))
    parts[part].push(Member { row: member.row, fork: highest?.fork })
  }

  parts
}

// Counts each question's cost once for every row below it.
pub fn tree_cost(table: Table, layout: Layout) -> i128 {
  // The questions above the latest row, from the top, each marked at its first row.
  var open = List<Mark>(), total: i128 = 0
  for at in 1..=layout.size {
    next = layout.get(at)?.fork
    var first = at - 1
    while open.last() is some(above) and above.fork.depth > (next?.depth else -1) {
      total += i128(table.costs[above.fork.test]) * (at - above.at)
      first = above.at
      _ = open.pop()
    }

    if next is some(fork) and open.last()?.fork != fork { open.push(Mark { fork, at: first }) }
  }

  total
}
