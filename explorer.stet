// Chooses which missing outcomes to run, within a budget. Entries, tests and outcomes are all
// numbers here.
//
// A test is only of use to a group of rows once they've all taken it. So this grows a tree from the
// top, and holds a race in each group. The test that seems to give the most information for its
// cost is run on a growing sample, until another seems better or every row has taken it. The
// group's own first question is in the race too, and needs no runs. The tree is then thrown away,
// and the search builds its own from the outcomes.
import random
import ./exact
import ./layout { Layout, Table }
import ./tree { Cost }

// With budget to spare, every test is tried on up to this many of a group's rows before the race.
const trial_size = 32

// A sample of this size is trusted over any guess.
const trusted_size = 256

// How far a guess goes back toward one bit in a smaller group, where the test may do better.
const drift = 0.1

// A race's leader is passed only by a test whose cost per bit is under this fraction of its own.
// Otherwise tests that are about as good would take turns, and each be run on most of the rows.
const lead = 0.7

type Explorer {
  table: Table,
  // What's left of the budget.
  left: Cost,
  // Each row's place in one shuffled order. Samples follow it, so a group reuses its parent's.
  ranks: List<Int>,
}

// How many bits of information a test is thought to give. At first, it's taken to halve a group.
type Guess { test: Int, bits: F64 = 1.0 }

// The rows that reach one place in the new tree.
type Group {
  // What's left of the earlier tree, for just these rows, and what that costs each on average.
  members: Layout,
  mean_cost: F64,
  guesses: List<Guess>,
  // How many questions these rows have been asked since one lowered their cost.
  unpaid: Int = 0,
}

// Returns the table with the outcomes that it chose to get from `run(row, test)`.
pub fn explore<E>(
  take table: Table,
  start: Layout,
  offered: [Int],
  budget: Cost,
  run: fn(Int, Int) -> Int fails E,
) -> Table fails E {
  rows = List.filled_by(start.size, row => row)
  var ranks = copy rows, rng = random.new(0)
  rng.shuffle(edit ranks)
  var explorer = Explorer { table, left: budget, ranks }

  // With every outcome, the search is sure to find the cheapest tree for a few rows.
  runs_all =
    rows.size <= exact.max_rows and offered.sum(test => explorer.price(test, rows)) <= budget
  for test in offered {
    if runs_all or explorer.table.costs[test] == 0 { explorer.fill(test, rows, run) }
  }

  if not runs_all {
    explorer.grow(start, offered.map(test => Guess { test }), run)
  }

  explorer.table
}

fn Explorer.grow<E>(
  edit self,
  start: Layout,
  guesses: List<Guess>,
  run: fn(Int, Int) -> Int fails E,
) fails E {
  whole = Group { members: start, mean_cost: @mean_cost(start), guesses }
  var pending = Heap.of([whole], is_more_urgent), pending_rows = start.size
  while guesses.any(guess => @table.costs[guess.test] <= @left)
      and pending.pop(is_more_urgent) is some(next) {
    var group = next
    share = F64(@left) * F64(group.members.size) / F64(pending_rows)
    pending_rows -= group.members.size
    test = @race(edit group, share, run)
    for members in take @table.split_by(group.members, test) {
      if members.size == 1 { continue }
      pending_rows += members.size
      mean_cost = @mean_cost(members)
      has_paid = F64(@table.costs[test]) + mean_cost < group.mean_cost
      unpaid = if has_paid { 0 } else { group.unpaid + 1 }
      pending.push(Group { members, mean_cost, guesses: group.guesses, unpaid }, is_more_urgent)
    }
  }
}

fn Explorer.mean_cost(self, members: Layout) -> F64 {
  F64(@table.cost(members)) / F64(members.size)
}

// The dearest rows have the most to gain. But several cheap tests only replace a dear one once the
// last of them is in place, so what's been started is finished first.
fn is_more_urgent(a: Group, b: Group) -> Bool { (a.unpaid, a.mean_cost) > (b.unpaid, b.mean_cost) }

// Returns the test to ask a group, which all its rows have taken by then, and updates its guesses.
// `share` is the part of the budget that's meant for this group and those below it.
fn Explorer.race<E>(
  edit self,
  edit group: Group,
  share: F64,
  run: fn(Int, Int) -> Int fails E,
) -> Int fails E {
  var rows = group.members.map(member => member.row)
  rows.sort_by_int(row => @ranks[row])
  priors = copy group.guesses

  // For its trial, each test gets an equal part of the share, at each level that's left to grow.
  allowance = share / F64(priors.size) / F64(rows.size).log2()
  var runners = List<Int>()
  for at, prior in priors {
    cost = F64(@table.costs[prior.test])
    if cost >= group.mean_cost or not @can_afford(prior.test, rows) { continue }
    untried = rows.first_items(trial_size).filter(row => @table.outcome(row, prior.test) is none)
    @fill(prior.test, untried.first_items((allowance / cost).to_int_clamped(0, trial_size)), run)
    group.guesses[at] = @revise(prior, rows)
    runners.push(at)
  }

  holder = @revise(Guess { test: layout.first_test(group.members) }, rows)
  var leader: Int? = none
  loop {
    runners.retain(at => @is_better(group.guesses[at], holder))
    at = runners.min_by(at => {
      @cost_per_bit(group.guesses[at]) * if at == leader { lead } else { 1.0 }
    }) else return holder.test

    leader = at
    test = priors[at].test
    known = @sample(test, rows).size
    if known == rows.size { return test }
    if @can_afford(test, rows) {
      wanted = if known < trusted_size { max(2, 2 * known) } else { rows.size }
      @fill(test, rows.first_items(wanted), run)
      group.guesses[at] = @revise(priors[at], rows)
    } else {
      runners.retain(other => other != at)
    }
  }
}

fn Explorer.is_better(self, guess: Guess, other: Guess) -> Bool {
  guess.bits > 0.0 and @cost_per_bit(guess) < @cost_per_bit(other)
}

fn Explorer.cost_per_bit(self, guess: Guess) -> F64 { F64(@table.costs[guess.test]) / guess.bits }

// Revises a guess from a larger group, by what's recorded for these shuffled rows.
fn Explorer.revise(self, prior: Guess, rows: [Int]) -> Guess {
  test = prior.test
  sample = @sample(test, rows)
  counts = tally(sample)
  seen = information(counts, rows.size)
  if sample.size == rows.size { return Guess { test, bits: seen } }
  if sample.size >= trusted_size {
    // One odd row may be the only one. If it counted for more, a deep tree would take many tests
    // that it has no use for, and the search would have to try them all at each level.
    is_weak = counts.any(count => count >= sample.size - 1)
    return Guess {
      test,
      bits: if is_weak { information([1, rows.size - 1], rows.size) } else { seen },
    }
  }

  // The earlier guess counts for as much as each row of the sample after the first.
  expected = min(prior.bits + drift * (1.0 - prior.bits), F64(rows.size).log2())
  weight = F64(max(sample.size - 1, 0))
  blended = (expected + weight * seen) / (1.0 + weight)

  // The rows that happen to have taken a test are no fair sample, but it gives what they show.
  window = rows.first_items(trusted_size)
  known = window.filter_map(row => @table.outcome(row, test))
  shown = information(tally(known), known.size) * F64(known.size) / F64(window.size)
  Guess { test, bits: max(blended, shown) }
}

// Counts how often each outcome occurs.
fn tally(outcomes: [Int]) -> List<Int> {
  var counts = Map<Int, Int>()
  for alike in outcomes.chunks_by(outcome => outcome) {
    counts.get_or_insert(alike[0], 0) += alike.size
  }

  counts.values()
}

// Returns the bits that a test gives a group of this size, from the tally of a sample. It goes by
// the chance that two rows answer alike, which a small sample shows better than it does the
// entropy.
fn information(counts: [Int], size: Int) -> F64 {
  if counts.size < 2 { return 0.0 }
  taken = counts.sum()

  // Unless the sample is the whole group, one more pair is taken to be alike.
  unseen = if taken < size { 1.0 } else { 0.0 }
  alike = counts.sum(count => F64(count) * F64(count - 1)) + unseen
  pairs = F64(taken) * F64(taken - 1) + unseen
  (F64(size) / (1.0 + F64(size - 1) * alike / pairs)).log2()
}

// Returns the outcomes of the rows before the first that hasn't taken a test.
fn Explorer.sample(self, test: Int, rows: [Int]) -> List<Int> {
  var outcomes = List<Int>()
  for row in rows { outcomes.push(@table.outcome(row, test) else break) }
  outcomes
}

// Whether the budget covers a test for all these rows. It only counts them if it has to.
fn Explorer.can_afford(self, test: Int, rows: [Int]) -> Bool {
  i128(@table.costs[test]) * rows.size <= @left or @price(test, rows) <= @left
}

// Returns what it would cost to run a test on each of these rows that hasn't taken it.
fn Explorer.price(self, test: Int, rows: [Int]) -> i128 {
  i128(@table.costs[test]) * rows.count(row => @table.outcome(row, test) is none)
}

// Runs a test on each of these rows that hasn't taken it. The budget has to cover that.
fn Explorer.fill<E>(edit self, test: Int, rows: [Int], run: fn(Int, Int) -> Int fails E) fails E {
  for row in rows {
    if @table.outcome(row, test) is not none { continue }
    @left -= @table.costs[test]
    @table.record(row, test, run(row, test))
  }
}
