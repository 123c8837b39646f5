// Exploring, on maps whose answers are known.
import questionmap { Cost, Exploration, QuestionMap }
import ../fixtures/numbers { Numbers, Question, ask, chain, low_bits, wide }

const low_bit = Question.bit(0)
const high_bit = Question.bit(1)
const both_bits: List<Question> = [low_bit, high_bit]

fn priced(question: Question, equals: Cost = 10, bit: Cost = 1) -> Cost {
  match question {
    :equals(_) => equals
    :bit(_) => bit
    else => 30
  }
}

fn cost(question: Question) -> Cost { priced(question) }

fn report(runs: Int, spent: Cost, cost_before: i128, cost_after: i128) -> Exploration {
  Exploration { runs, spent, cost_before, cost_after }
}

fn paths<V: Owned, Test: Key + Copy + Owned, Outcome: Key + Copy + Owned>(
  map: QuestionMap<Int, V, Test, Outcome>,
) -> List<List<Test>?> {
  map.ids().map(id => map.path(id))
}

fn record_count<V: Owned, Test: Key + Copy + Owned, Outcome: Key + Copy + Owned>(
  map: QuestionMap<Int, V, Test, Outcome>,
) -> Int {
  map.tests().sum(test => map.ids().count(id => map.outcome(id, test) is not none))
}

fn never_run(_key: Int, _question: Question) -> Int { panic("nothing should be run") }

test "cheap tests replace dear ones, and a second call has nothing left to run" {
  var map = chain(4), asked = List<Question>()
  offered: List<Question> = [:serial_number, low_bit, high_bit, low_bit]
  first = map.explore(cost, (key, question) => {
    asked.push(question)
    ask(key, question)
  }, offered, 1000)

  expect first == report(8, 8, 90, 8) and asked.size == 8 and not asked.has(:serial_number)
  expect map.explore(cost, never_run, offered, 1000) == report(0, 0, 8, 8)
  expect map.tests().size == 5
  expect Set.of(map.tests()) == Set.of(both_bits + [:equals(0), :equals(1), :equals(2)])
}

test "a test that only removed entries took isn't listed" {
  var map = chain(4)
  for id in map.ids()[2..] { _ = map.remove(id) }
  expect map.tests() == [:equals(0), :equals(1)]
}

test "nothing is run without a budget, or without an offer" {
  var map = chain(4)
  expect map.explore(cost, never_run, both_bits, 0) == report(0, 0, 90, 90)
  expect map.explore(cost, never_run, [], 1000) == report(0, 0, 90, 90)
  expect paths(map) == paths(chain(4))
}

test "a test that costs nothing fits any budget" {
  var map = chain(4)
  expect map.explore(test => priced(test, bit: 0), ask, both_bits, 0) == report(8, 0, 90, 0)
}

test "a map of no entries, or of one, has nothing to explore" {
  var map = chain(each(0, 1))
  bit = each(0, 1)
  expect map.explore(test => priced(test, bit: bit), never_run, both_bits, 1000)
    == report(0, 0, 0, 0)
}

data Unplugged {}

test "a failure keeps the outcomes before it and every path, and the next call does the rest" {
  var map = chain(4), runs = 0
  expect map.explore(cost, (key, question) => {
    runs += 1
    if runs == 3 { fail Unplugged {} }
    ask(key, question)
  }, both_bits, 8) fails Unplugged {}

  expect runs == 3 and record_count(map) == record_count(chain(4)) + 2
  expect paths(map) == paths(chain(4))
  expect map.explore(cost, ask, both_bits, 6) == report(6, 6, 90, 8)
}

fn ask_unless_dead(key: Int, question: Question) -> Int {
  if key == 1 { fail Unplugged {} }
  ask(key, question)
}

test "a device that always fails stops surveying and exploring, until it's removed" {
  var map = chain(4)
  ids = map.ids()
  for _ in 0..2 {
    expect map.survey(:is_negative, ask_unless_dead) fails Unplugged {}
    expect map.explore(cost, ask_unless_dead, both_bits, 8) fails Unplugged {}
  }

  expect map.outcome(ids[2], :is_negative) is none and paths(map) == paths(chain(4))
  _ = map.remove(ids[1])
  expect map.survey(:is_negative, ask_unless_dead) succeeds
  expect map.explore(cost, ask_unless_dead, both_bits, 8).cost_after == 5
}

test "the largest costs and budget don't overflow" {
  var map = chain(4)
  largest = Int.max_value()
  done = map.explore(test => priced(test, largest, 1 << 62), ask, both_bits, largest)
  expect done.runs <= 1 and done.spent == done.runs * (1 << 62)
  expect done.cost_before == i128(largest) * 9 and done.cost_after == done.cost_before
}

test "it reorganizes even if it runs nothing, around tests that weren't offered" {
  var map = chain(4)
  for bit in both_bits { map.survey(bit, ask) }
  expect map.explore(cost, never_run, [], 0) == report(0, 0, 90, 8)
}

test "a failure leaves the paths as they were, even if reorganizing alone would have gained" {
  var map = chain(4)
  for bit in both_bits { map.survey(bit, ask) }
  expect map.explore(cost, (_, _) => fail Unplugged {}, [:bit(2)], 4) fails Unplugged {}
  expect paths(map) == paths(chain(4))
}

test "outcomes are kept, and so is the tree, if no cheaper one turns up" {
  var map = chain(4)
  expect map.explore(cost, ask, [:bit(2)], 4) == report(4, 4, 90, 90)
  expect map.ids().all(id => map.outcome(id, :bit(2)) == 0) and paths(map) == paths(chain(4))
}

// The maps below are too large for every outcome to be run, so the choice is the heuristic's.

test "a few bits are found among 200 cheaper tests that each pick out one entry" {
  var map = chain(200)
  var offered = List.filled_by(200, key => Question.equals(key))
  offered.append(low_bits(8))
  if each(false, true) { offered.reverse() }
  done = map.explore(test => priced(test, 1, 2), ask, offered, 6000)
  expect done.cost_before == 20_099 and done.cost_after <= 3000 and done.spent <= 6000
}

test "a dear test is worth running if the tree is dearer still" {
  var map = chain(200)
  bits = low_bits(8)

  // Surveying them all costs 32,000, and gives 13,096. This is within 5% of that.
  expect map.explore(test => priced(test, 1, 20), ask, bits, 12_000).cost_after <= 13_750
}

test "a budget that can't replace a dear test for every entry replaces it for some" {
  var map = wide(256)

  // Seven bits for each entry would save nothing.
  done = map.explore(cost, ask, low_bits(8), 256 * 5)
  expect done.cost_before == 256 * 30 and done.cost_after <= 256 * 20
}

// A grader is its pass mark, and a test is a score.
fn passes(mark: Int, score: Int) -> Bool { score >= mark }

// Inserts the marks in rising order. The judge supplies the lowest score at which two differ.
fn graders(size: Int) -> QuestionMap<Int, (), Int, Bool> {
  var map = QuestionMap<Int, (), Int, Bool>.new()
  for mark in 0..size {
    _ = map.find_or_insert(mark, (), passes, (a, b) => :separated_by(min(a, b)))
  }

  map
}

test "a chain of graders is balanced for under a third of a survey's cost" {
  var map = graders(101)
  ids = map.ids()
  var scores = List.filled_by(101, score => score)
  if each(false, true) { scores.reverse() }
  done = map.explore(_ => 1, passes, scores, 1500)
  expect done.cost_before == 5150 and done.cost_after <= 850 and done.spent <= 1500
  for mark, id in ids { expect map.find(mark, passes, (a, b) => a == b) == id }
}

test "README.md's example ends within 5% of 712" {
  var map = graders(101)
  done = map.explore(_ => 1, passes, map.tests(), 1500)
  expect done.cost_before == 5150 and done.cost_after <= 747
}

test "200 graders spend a budget of 1,000 on their listed tests" {
  var map = graders(200)
  expect map.tests().size == 199
  expect map.explore(_ => 1, passes, map.tests(), 1000) == report(1000, 1000, 20_099, 1944)
}

// So many tests are offered below that each part of the tree weighs only a shortlist of them.

test "300 graders need only some of a budget of 3,000 for their listed tests" {
  var map = graders(300)
  expect map.tests().size == 299
  expect map.explore(_ => 1, passes, map.tests(), 3000) == report(2696, 2696, 45_149, 2631)
}

test "a failure after a thousand runs keeps their outcomes, and every path" {
  before = graders(300)
  var map = copy before, runs = 0
  expect map.explore(
    _ => 1,
    (mark, score) => {
      runs += 1
      if runs == 1001 { fail Unplugged {} }
      passes(mark, score)
    },
    before.tests(),
    3000,
  ) fails Unplugged {}

  expect paths(map) == paths(before)
  expect record_count(before) == 45_149 and record_count(map) == 46_149
}

test "a budget that can try every test finds the few good ones among a thousand" {
  var map = wide(16), offered = List.filled_by(1000, at => Question.equals(100 + at))
  at = each(0, 500, 1000)
  for bit in 0..4 { offered.insert(at, :bit(bit)) }
  done = map.explore(test => priced(test, 1, 1), ask, offered, 1_000_000)
  expect done.cost_before == 16 * 30 and done.cost_after == 16 * 4
}

test "a small budget goes to new tests before the listed ones" {
  var map = chain(400)
  offered = map.tests() + low_bits(9)
  done = map.explore(_ => 1, ask, offered, 5000)
  expect done.cost_before == 80_199 and done.cost_after <= 4000 and done.spent <= 5000
}

test "the one run that a cheap test lacks is found among a thousand others" {
  var map = wide(32)
  bits = low_bits(5)
  for bit in bits {
    for id in map.ids()[Int(bit == low_bit)..] { map.record(id, bit, ask) }
  }

  offered = List.filled_by(1000, at => Question.equals(100 + at)) + bits
  expect map.explore(test => priced(test, 1, 1), ask, offered, 1) == report(1, 1, 32 * 30, 32 * 5)
}

test "a generous budget finds the tests that only matter to a few entries" {
  var map = numbers.grow(List.filled_by(64, at => at + at / 32 * 2000), numbers.serial_number)

  // Most marks lie in the gap between the two halves, and only one between any other neighbors.
  marks = List.filled_by(2064, mark => Question.at_least(mark))
  done =
    map.explore(test => if test == :serial_number { 300 } else { 1 }, ask, marks, 1_000_000_000)
  expect done.cost_before == 64 * 300 and done.cost_after == 64 * 6
}
