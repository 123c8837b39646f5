// Forgetting, on maps whose answers are known.
import questionmap { Cost, Exploration, Id, QuestionMap, StillNeeded, snapshot }
import ../fixtures/numbers { Numbers, Question, ask, chain, is_stored_key }

const low_bit = Question.bit(0)
const high_bit = Question.bit(1)

fn logged(edit runs: List<(Int, Question)>, key: Int, question: Question) -> Int {
  runs.push((key, question))
  ask(key, question)
}

fn cost(question: Question) -> Cost {
  if question is :equals(_) { 10 } else { 1 }
}

fn tuned() -> Numbers {
  var map = chain(4)
  for bit in [low_bit, high_bit] { map.survey(bit, ask) }
  expect map.reorganize(cost) and map.total_cost(cost) == 8
  expect map.tests() == [:equals(0), low_bit, high_bit, :equals(1), :equals(2)]
  map
}

fn expect_keys_are_found(map: Numbers, size: Int = 4) {
  expect numbers.finds_just(map, numbers.rising_keys(size))
}

test "a forgotten test has no outcomes, and the others are listed in the same order" {
  var map = tuned()
  expect map.forget(:equals(0)) == 4
  expect map.ids().all(id => map.outcome(id, :equals(0)) is none)
  expect map.tests() == [low_bit, high_bit, :equals(1), :equals(2)]
  expect map.total_cost(cost) == 8
  expect_keys_are_found(map)
  expect map.forget(:equals(0)) == 0
}

fn only_bits_cost(question: Question) -> Cost { Cost(Int(question is :bit(_))) }

test "reorganizing can't bring a forgotten test back" {
  var map = tuned(), remembering = tuned()
  expect [1, 2, 0].map(number => map.forget(:equals(number))) == [3, 2, 4]
  expect map.tests() == [low_bit, high_bit]
  expect not map.reorganize(only_bits_cost) and map.total_cost(only_bits_cost) == 8
  expect remembering.reorganize(only_bits_cost) and remembering.total_cost(only_bits_cost) == 0
}

test "forgetting a test that no entry has taken changes nothing" {
  var map = tuned(), empty = Numbers.new()
  expect map.forget(:equals(3)) == 0 and snapshot(map) == snapshot(tuned())
  expect empty.forget(each(low_bit, Question.equals(0))) == 0
}

test "a forgotten test is run afresh when it's recorded or surveyed" {
  var map = tuned(), runs = List<(Int, Question)>()
  map.survey(:equals(0), (key, test) => logged(edit runs, key, test))
  expect runs == []
  map.forget(:equals(0))
  expect map.record(map.ids()[2], :equals(0), (key, test) => logged(edit runs, key, test)) == 0
  expect runs == [(2, :equals(0))]
  map.survey(:equals(0), (key, test) => logged(edit runs, key, test))
  expect runs.map(run => run.0) == [2, 0, 1, 3]
}

test "a test that's recorded again is listed last, and reorganizing keeps that order" {
  var map = chain(2)
  for number in 1..=6 { map.survey(:equals(number), ask) }
  map.survey(:serial_number, ask)
  expect map.forget(:equals(2)) == 2
  map.record(map.ids()[0], :equals(2), ask)
  listed = [0, 1, 3, 4, 5, 6].map(number => Question.equals(number)) + [:serial_number, :equals(2)]
  expect map.tests() == listed
  expect map.reorganize(cost) and map.total_cost(cost) == 2
  expect map.tests() == listed
}

// So many calls make the map build an index of its tests, which the insertion has to discard.
test "forgetting sees an entry that was inserted after many earlier calls" {
  var map = chain(2)
  map.survey(:serial_number, ask)
  for _ in 0..20 { expect map.forget(:equals(9)) == 0 }
  expect numbers.insert(edit map, 2, ask, is_stored_key) is :added(id)
    and map.separator(map.ids()[1], id) == :equals(1)
  expect map.forget(:equals(1)) fails StillNeeded { groups } and groups == [copy map.ids()[1..]]
  expect map.forget(:serial_number) == 2
  expect map.tests() == [:equals(0), :equals(1)]
}

test "a forgotten test is run afresh when it's offered" {
  var map = chain(4)
  report = Exploration { runs: 4, spent: 4, cost_before: 90, cost_after: 90 }
  expect map.explore(cost, ask, [:is_negative], 4) == report
  expect map.forget(:is_negative) == 4
  expect map.tests() == [:equals(0), :equals(1), :equals(2)]
  expect map.explore(cost, ask, [:is_negative], 4) == report
}

test "a forgotten test is run afresh when the judge supplies it" {
  var map = chain(2), runs = List<(Int, Question)>()
  _ = map.remove(map.ids()[1])
  expect map.forget(:equals(0)) == 1 and map.tests() == []
  expect_keys_are_found(map, 1)
  insertion =
    numbers.insert(edit map, 1, (key, test) => logged(edit runs, key, test), is_stored_key)
  expect insertion is :added(_)
  expect runs.sorted_by(run => run.0) == [(0, :equals(0)), (1, :equals(0))]
}

test "the only test that separates two entries isn't forgotten" {
  var map = chain(4)
  key = each(0..3)
  expect map.forget(:equals(key)) fails StillNeeded { groups } and groups == [copy map.ids()[key..]]
  expect snapshot(map) == snapshot(chain(4))
  expect_keys_are_found(map)
}

test "a refused test can be forgotten once the named entries have taken another, or are gone" {
  var map = chain(4)
  ids = map.ids()
  expect map.forget(:equals(2)) fails StillNeeded { groups } and groups == [copy ids[2..]]
  if each(false, true) {
    for id in ids[2..] { map.record(id, low_bit, ask) }
    expect map.forget(:equals(2)) == 2 and map.path(ids[3]) == [:equals(0), :equals(1), low_bit]
    expect_keys_are_found(map)
  } else {
    _ = map.remove(ids[3])
    expect map.forget(:equals(2)) == 1
    expect_keys_are_found(map, 3)
  }
}

test "other recorded tests stand in for one that the tree asks, even if they cost more" {
  var map = tuned()
  (gone, kept) = each((low_bit, high_bit), (high_bit, low_bit))
  expect map.forget(gone) == 4
  expect map.tests() == [:equals(0), kept, :equals(1), :equals(2)] and map.total_cost(cost) > 8
  expect_keys_are_found(map)
  expect map.forget(kept) == 4 and map.total_cost(cost) == 90
  expect_keys_are_found(map)
}

test "the stand-in is the test that tells most" {
  var map = chain(4)
  for test in [:equals(1), :equals(2), low_bit] { map.survey(test, ask) }
  expect map.forget(:equals(0)) == 4
  expect map.ids().all(id => map.path(id)?.first() == low_bit)
}

test "a test is still needed if each pair differs in another, but none was taken by them all" {
  var map = QuestionMap<Int, (), Text, Int>.new()
  ids = [0, 1, 2].map(key => {
    map.find_or_insert(key, (), (each, _) => each, (_, _) => :separated_by("serial number")).id()
  })

  for (a, b) in [(0, 1), (1, 2), (0, 2)] {
    for key in [a, b] { map.record(ids[key], "{a} or {b}", (each, _) => each) }
  }

  expect map.forget("serial number") fails StillNeeded { groups } and groups == [ids]
  map.survey("0 or 1", (each, _) => each)
  expect map.forget("serial number") == 3 and map.separator(ids[1], ids[2]) == "0 or 1"
}

// In the test below, a test is a limit, and its outcome is the key, capped at that limit. The judge
// supplies one that's so high that its outcome is the key itself.
const serial_number = 100

fn capped(key: Int, limit: Int) -> Int { min(key, limit) }

fn insert_by_serial_number(edit map: QuestionMap<Int, (), Int, Int>, key: Int) -> Id {
  map.find_or_insert(key, (), capped, (_, _) => :separated_by(serial_number)).id()
}

type Position = Int where 0 <= it < 4
type Limit = Int where 0 <= it < 24
type Step = record(Position, Limit) | survey(Limit) | forget(List<Limit>) | reinsert(Position)

// The model test has too few tests to show whether their order survives many calls.
test "each entry's other tests keep their order, however recording and forgetting are mixed" (
  steps: List<Step>,
) {
  var map = QuestionMap<Int, (), Int, Int>.new(), taken = Map<Id, List<Int>>()
  for key in 0..4 {
    taken[insert_by_serial_number(edit map, key)] = [serial_number]
  }

  for step in List.filled_by(20, limit => Step.survey(Limit(limit))) + steps {
    ids = map.ids()
    match step {
      :record(at, limit) => {
        map.record(ids[at], limit, capped)
        taken[ids[at]].push_unique(limit)
      }
      :survey(limit) => {
        map.survey(limit, capped)
        for id in ids { taken[id].push_unique(limit) }
      }
      :forget(limits) => for limit in limits {
        expect map.forget(limit) == ids.count(id => taken[id].has(limit))
        for id in ids { taken[id].retain(test => test != limit) }
      }
      :reinsert(at) => {
        (key, _) = map.remove(ids[at]) else panic("the id was just listed")
        taken[insert_by_serial_number(edit map, key)] = [serial_number]
      }
    }

    expect map.tests() == Set.of(map.ids().flat_map(id => taken[id])).keys()
  }
}
