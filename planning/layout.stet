// Searches for a cheap tree over a table of recorded outcomes. Entries, tests and outcomes are all
// numbers here.
//
// Finding the cheapest tree is NP-hard. This search starts from two trees, the current one and a
// greedy one, and improves each for as long as it can. Both moves are needed. Improving only looks
// one question ahead, so it misses two cheap tests that could replace a dear one. Greed asks a
// cheap test first, even if the dear one that has to follow makes it needless. Both miss a question
// that several later ones make needless, so pruning looks for those. Small groups are solved
// exactly.
import bitset { BitSet }
import ./column { Column }
import ./exact
import ./pace { Pace }
import ../tree { Cost }

// A row lists the tests that an entry has taken, and a test's column has its outcomes. The search
// reads one test for many rows at a time, so this keeps what it needs in the processor's cache.
pub type Table { rows: List<List<Int>>, columns: List<Column>, pub readonly costs: List<Cost> }

// A question, with the number of questions above it.
pub data Fork { depth: Int, test: Int }

// The fork is where this row's path leaves the previous row's, so the first row has none.
pub data Member { row: Int, fork: Fork? }

// A tree, written as its leaves from left to right.
pub type Layout = List<Member>

// The tests that each row gave an odd answer to. A test can only separate some rows if it's odd for
// one of them, and in a deep tree that leaves few of the tests that they've taken.
type Oddities = List<List<Int>>

// A fork, and a position in a layout.
type Mark { fork: Fork, at: Int }

// How some rows answered one test.
type Tally { first: Int, takers: Int = 0, is_alike: Bool = true }

// The rows that reach one place in a tree that's being laid out.
type Group {
  // What's left of the earlier tree, for just these rows.
  members: Layout,
  depth: Int = 0,
  // The fork that the group's first row will get in the new tree.
  fork: Fork? = none,
  // Tests that aren't to be asked here. Those that all the rows are known to answer alike are
  // added, or a deep tree would check every test on the path again at each level.
  ruled_out: Set<Int> = Set(),
  // With a pace, the earlier tree's question is kept without a choice until the next turn.
  pace: Pace? = none,
}

// No test that may be asked tells apart the rows of any of these groups.
pub data Inseparable { groups: List<Layout> }

// Returns a table with no outcomes.
pub fn Table.new(row_count: Size, costs: [Cost]) -> Table {
  Table { rows: List.filled(row_count, []), columns: costs.map(_ => Column.new()), costs }
}

pub fn Table.add_test(edit self, cost: Cost) {
  @columns.push(Column.new())
  @costs.push(cost)
}

pub fn Table.outcome(self, row: Int, test: Int) -> Int? { @columns[test].get(row) }

fn Table.known_outcome(self, row: Int, test: Int) -> Int {
  @outcome(row, test) else panic("the row has taken this test")
}

pub fn Table.is_taken(self, test: Int) -> Bool { not @columns[test].is_empty() }

// Lists the tests that some of these rows have taken, apart from those that they all answered
// alike. The ones that got two outcomes come first, and then the cheap and the most taken.
pub fn Table.begun_tests(self, rows: [Int]) -> List<Int> {
  var tallies = Map<Int, Tally>()
  for row in rows {
    for test in @rows[row] {
      outcome = @known_outcome(row, test)
      edit tally = tallies.get_or_insert(test, Tally { first: outcome })
      tally.takers += 1
      if outcome != tally.first { tally.is_alike = false }
    }
  }

  tallies.retain((_, tally) => not tally.is_alike or tally.takers < rows.size)
  tallies.keys().sorted_by(test => (tallies[test].is_alike, @costs[test], -tallies[test].takers))
}

// Keeps a row's outcome for a test that it hadn't taken.
pub fn Table.record(edit self, row: Int, test: Int, outcome: Int) {
  @rows[row].push(test)
  @columns[test].set(row, outcome, @rows.size)
}

// Returns the tree in which these tests lead to each row.
pub fn Table.layout_of(self, paths: [List<Int>]) -> Layout {
  if @rows.is_empty() { return [] }
  @lay_out(@all_rows(), group => paths[group.members[0].row][group.depth])
}

// Returns every row, with no earlier tree.
fn Table.all_rows(self) -> Group {
  Group { members: List.filled_by(@rows.size, row => Member { row, fork: none }) }
}

// Returns the cheapest tree that it finds, which costs no more than the one that it starts from.
pub fn Table.search(self, take start: Layout) -> Layout { @search_with(start, @all_rows()) }

// The same, but it tries other tests at only some levels of a deep tree.
pub fn Table.paced_search(self, take start: Layout) -> Layout {
  @search_with(start, Group { members: start, pace: Pace.new() })
}

// The greedy tree is grown from `whole`, and both trees are improved at its pace.
fn Table.search_with(self, take start: Layout, take whole: Group) -> Layout {
  if @rows.is_empty() { return [] }
  pace = whole.pace
  greedy = @lay_out(whole, group => @most_telling_test(edit group))
  oddities = @oddities()
  current = @improve(start, oddities, pace)
  if greedy == start { return current }
  fresh = @improve(greedy, oddities, pace)
  if @cost(fresh) < @cost(current) { fresh } else { current }
}

fn Table.oddities(self) -> Oddities {
  var oddities = List.filled(@rows.size, List<Int>())
  for test, column in @columns {
    for row in column.odd_rows() { oddities[row].push(test) }
  }

  oddities
}

// Picks the test that gives the most information for its cost.
fn Table.most_telling_test(self, edit group: Group) -> Int {
  @best_test(edit group, (test, parts) => F64(@costs[test]) / information(parts))
}

// The entropy of a split, which is above zero if it has two parts or more.
fn information(parts: [Layout]) -> F64 {
  total = F64(parts.sum(part => part.size))
  var sum = 0.0
  for part in parts {
    share = F64(part.size) / total
    sum -= share * share.ln()
  }

  sum
}

// Lays a tree out again and again, until neither that nor pruning lowers its cost.
fn Table.improve(self, take start: Layout, oddities: Oddities, pace: Pace?) -> Layout {
  var best = start
  loop {
    whole = Group { members: best, pace }
    var next = @lay_out(whole, group => @best_test_to_ask_first(edit group, oddities))
    if @cost(next) >= @cost(best) { next = @prune(best) }
    if @cost(next) >= @cost(best) { return best }
    best = next
  }
}

// Drops questions whose rows can be told apart by the other tests on their paths. No row is asked
// anything new, so the result is cheaper if there's any such question that costs something.
fn Table.prune(self, layout: Layout) -> Layout {
  asked = @asked_by(layout)
  @lay_out(Group { members: layout }, group => {
    test = first_test(group.members)
    if @costs[test] > 0 and asked.lay_out_without(test, group) is some(shorter) {
      group.members = shorter
    }

    first_test(group.members)
  })
}

// Returns the table with just the outcomes that a tree asks each row for.
fn Table.asked_by(self, layout: Layout) -> Table {
  var asked = Table.new(@rows.size, @costs)
  _ = @lay_out(Group { members: layout }, group => {
    test = first_test(group.members)
    for member in group.members {
      asked.record(member.row, test, @known_outcome(member.row, test))
    }

    test
  })

  asked
}

// Returns a tree for a group that doesn't ask this test, if there is one. Any usable test will do
// at each step, since a tree that tells some rows apart does so for any part of them too.
fn Table.lay_out_without(self, test: Int, group: Group) -> Layout? {
  var whole = Group { members: group.members, ruled_out: group.ruled_out }
  whole.ruled_out.add(test)
  @lay_out(whole, part => {
    @usable_tests(edit part).first() else fail Inseparable { groups: [part.members] }
  }) catch Inseparable { .. } {
    none
  }
}

// Puts the most telling of the other tests wherever a tree asks this one, and keeps the rest of its
// questions. As above, it only fails if no tree can do without the test.
//
// The failure has every set of rows that no other test splits, and that isn't part of a larger one.
// No other question parts such a set on the way down, since its rows would all have taken that
// test, and so answer it alike.
pub fn Table.replace_test(self, test: Int, take layout: Layout) -> Layout fails Inseparable {
  var groups = List<Layout>()
  replaced = @lay_out(Group { members: layout, ruled_out: Set.of([test]) }, group => {
    first = first_test(group.members)
    if first != test { return first }
    if not @usable_tests(edit group).is_empty() { return @most_telling_test(edit group) }
    groups.push(group.members)
    test
  })

  if not groups.is_empty() { fail Inseparable { groups } }
  replaced
}

// Returns the test at the top of a tree.
pub fn first_test(layout: Layout) -> Int {
  top_fork(layout)?.test else panic("a tree of two rows or more has a fork")
}

fn top_fork(layout: Layout) -> Fork? {
  layout.min_by(member => member.fork?.depth else Int.max_value())?.fork
}

// Picks the test that costs least if the earlier tree is used after it. That tree's own first test
// is one of the choices, so this never makes it worse.
fn Table.best_test_to_ask_first(self, edit group: Group, oddities: Oddities) -> Int {
  size = group.members.size
  if size <= exact.max_rows {
    return exact.best_first_test(size, @splits(group.members, oddities))
  }

  @best_test(edit group, (test, parts) => {
    var total = i128(@costs[test]) * size
    for part in parts { total += @cost(part) }
    total
  })
}

// Describes each test that separates some of a few rows, whose positions become bits.
fn Table.splits(self, members: Layout, oddities: Oddities) -> List<exact.Split> {
  var odd_tests = BitSet.new()
  for member in members {
    for test in oddities[member.row] { odd_tests.add(test) }
  }

  var answers = Map<Int, Map<Int, Int>>()
  for bit, member in members {
    for test in @rows[member.row] {
      if not odd_tests.has(test) { continue }
      outcome = @known_outcome(member.row, test)
      answers.get_or_insert(test, Map()).get_or_insert(outcome, 0) |= 1 << bit
    }
  }

  answers.filter_map((test, parts) => {
    if parts.size < 2 { return none }
    exact.Split { test, cost: @costs[test], known: parts.values().sum(), parts: parts.values() }
  })
}

// Returns the usable test with the lowest score.
fn Table.best_test<Score: Ordered + Plain>(
  self,
  edit group: Group,
  score: fn(Int, [Layout]) -> Score,
) -> Int {
  usable = @usable_tests(edit group)
  if usable is [only] { return only }
  best = usable.min_by(test => score(test, @split_by(group.members, test)))
  best else panic("the test at which these rows part in the map's own tree is always usable")
}

// Lists the tests that every row of the group has taken, and that they don't all answer alike. If a
// row hadn't taken one, nobody could say which branch it belongs in.
fn Table.usable_tests(self, edit group: Group) -> List<Int> {
  sparsest = group.members.min_by(member => @rows[member.row].size) else panic("no group is empty")
  @rows[sparsest.row].filter(test => {
    if group.ruled_out.has(test) { return false }
    column = @columns[test]
    first = column.get(sparsest.row)
    var is_alike = true
    for member in group.members {
      outcome = column.get(member.row) else return false
      if outcome != first { is_alike = false }
    }

    if is_alike { group.ruled_out.add(test) }
    not is_alike
  })
}

// Builds a new tree from the top, splitting each group of two rows or more by the chosen test.
fn Table.lay_out<E>(self, take whole: Group, choose: fn(edit Group) -> Int fails E) -> Layout
    fails E {
  var layout = Layout(), pending: List<Group> = [whole]
  while pending.pop() is some(next) {
    var group = next
    if group.members is [only] {
      layout.push(Member { row: only.row, fork: group.fork })
      continue
    }

    test = @kept_test(edit group) else choose(edit group)
    pace = group.pace.map(above => above.after(@costs[test]))
    group.ruled_out.add(test)
    var parts = @split_by(group.members, test)

    // In a deep tree, many tests are ruled out. So the last part that needs them takes them.
    heir = parts.find_where(part => part.size > 1)
    while parts.pop() is some(members) {
      var ruled_out = Set<Int>()
      if parts.size == heir {
        swap(edit ruled_out, edit group.ruled_out)
      } else if members.size > 1 {
        ruled_out = group.ruled_out
      }

      fork = if parts.is_empty() { group.fork } else { Fork { depth: group.depth, test } }
      pending.push(Group { members, depth: group.depth + 1, fork, ruled_out, pace })
    }
  }

  layout
}

// Returns the earlier tree's question, if the group's pace says to keep it.
fn Table.kept_test(self, edit group: Group) -> Int? {
  edit pace = try group.pace
  test = first_test(group.members)
  if pace.take_turn(group.members.size, @costs[test]) { none } else { test }
}

// Splits a tree by a test that all its rows have taken.
pub fn Table.split_by(self, layout: Layout, test: Int) -> List<Layout> {
  if top_fork(layout) is some(top) and top.test == test { return cut(layout, top) }
  split(layout, layout.map(member => @known_outcome(member.row, test)))
}

// Returns the trees below a tree's top question. That's much quicker than `split`.
fn cut(layout: Layout, top: Fork) -> List<Layout> {
  var parts = List<Layout>(), start = 0
  for at in 1..=layout.size {
    if at < layout.size and layout[at].fork != top { continue }
    var part = copy layout[start..at]
    part[0].fork = none
    parts.push(part)
    start = at
  }

  parts
}

// Returns a tree for each outcome of a test, with just the rows that gave it. Two rows that become
// neighbors part at the highest of the forks that lay between them.
fn split(layout: Layout, outcomes: [Int]) -> List<Layout> {
  var last_seen = Map<Int, Int>(), parts = List<Layout>()

  // The forks so far that are higher than all that came after them.
  var peaks = List<Mark>()
  for at, member in layout {
    if member.fork is some(fork) {
      while peaks.last() is some(peak) and peak.fork.depth >= fork.depth { _ = peaks.pop() }
      peaks.push(Mark { fork, at })
    }

    part = last_seen.position_or_insert(outcomes[at], at)
    previous = replace(edit last_seen.value_at(part), at)
    if part == parts.size { parts.push([]) }
    highest = peaks.get(peaks.partition_point(peak => peak.at <= previous))
    parts[part].push(Member { row: member.row, fork: highest?.fork })
  }

  parts
}

// Counts each question's cost once for every row below it.
pub fn Table.cost(self, layout: Layout) -> i128 {
  // The questions above the latest row, from the top, each marked at its first row.
  var open = List<Mark>(), total: i128 = 0
  for at in 1..=layout.size {
    next = layout.get(at)?.fork
    var first = at - 1
    while open.last() is some(above) and above.fork.depth > (next?.depth else -1) {
      total += i128(@costs[above.fork.test]) * (at - above.at)
      first = above.at
      _ = open.pop()
    }

    if next is some(fork) and open.last()?.fork != fork { open.push(Mark { fork, at: first }) }
  }

  total
}
