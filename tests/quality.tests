// Compares reorganized trees with the cheapest ones, which it finds by trying every tree.
import questionmap { Cost, QuestionMap }
import random

type Device = List<Int>
type Devices = QuestionMap<Device, (), Int, Int>

const test_count = 6

fn answer(device: Device, test: Int) -> Int { device[test] }

// Only uses a test where every device has it on record, as the map has to.
fn lowest_cost(records: [List<Int?>], costs: [Cost]) -> Int {
  if records.size <= 1 { return 0 }
  var totals = List<Int>()
  for test, cost in costs {
    if records.any(record => record[test] is none) { continue }
    parts = records.group_by(record => record[test]).values()
    if parts.size > 1 {
      totals.push(cost * records.size + parts.sum(part => lowest_cost(part, costs)))
    }
  }

  totals.min() else panic("some test separates them")
}

// Inserts some random devices. Tests have two to four outcomes, and about a quarter aren't
// surveyed.
fn random_map(edit rng: random.Rng, count: Int) -> Devices {
  widths = List.filled_by(test_count, _ => 2 + rng.below(3))
  var map = Devices.new()
  for _ in 0..count {
    _ = map.find_or_insert(widths.map(width => rng.below(width)), (), answer, (a, b) => {
      test =
        List.filled_by(test_count, at => at).first_where(at => a[at] != b[at]) else return :same
      :separated_by(test)
    })
  }

  for test in 0..test_count {
    if rng.below(4) > 0 { map.survey(test, answer) }
  }

  map
}

// A map that has been in use: some entries were removed, and each test is on record for only some.
fn worn_map(edit rng: random.Rng, count: Int) -> Devices {
  widths = List.filled_by(test_count, _ => 2 + rng.below(3))
  var map = Devices.new()
  for _ in 0..count + count / 2 {
    first = rng.below(test_count)
    _ = map.find_or_insert(widths.map(width => rng.below(width)), (), answer, (a, b) => {
      tests = List.filled_by(test_count, at => (first + at) % test_count)
      :separated_by(tests.first_where(at => a[at] != b[at]) else return :same)
    })
  }

  while map.size() > count { _ = map.remove(map.ids()[rng.below(map.size())]) }
  for test in 0..test_count {
    percent = [0, 70, 90, 100][rng.below(4)]
    for id in map.ids() {
      if rng.below(100) < percent { map.record(id, test, answer) }
    }
  }

  map
}

// Reorganizes a map for random costs, and returns its total cost and the lowest possible one.
fn totals(take map: Devices, edit rng: random.Rng) -> (Int, Int) {
  costs = List.filled_by(test_count, _ => Cost(rng.below(20)))
  records = map.ids().map(id => List.filled_by(test_count, test => copy map.outcome(id, test)))
  _ = map.reorganize(test => costs[test])
  (Int(map.total_cost(test => costs[test])), lowest_cost(records, costs))
}

test "a map of up to twelve entries gets the cheapest tree" {
  var rng = random.new(1)
  for round in 0..300 {
    (total, lowest) = totals(random_map(edit rng, 12 - round % 6), edit rng)
    expect total == lowest
  }
}

test "so does one that has had removals, and has partly recorded tests" (seed: u32) {
  var rng = random.new(seed)
  (total, lowest) = totals(worn_map(edit rng, 12 - Int(seed % 4)), edit rng)
  expect total == lowest
}

// The search has no bound beyond twelve entries. The tests below are on fixed maps, to catch a
// change that makes it worse.

test "these larger maps get a tree that's close to the cheapest" {
  var rng = random.new(2), cheapest_count = 0
  for _ in 0..100 {
    (total, lowest) = totals(random_map(edit rng, 50), edit rng)
    expect lowest <= total and total * 10 <= lowest * 11
    if total == lowest { cheapest_count += 1 }
  }

  expect cheapest_count >= 70
}

test "most larger maps that have been in use get the cheapest tree" {
  var rng = random.new(3), cheapest_count = 0
  for round in 0..200 {
    (total, lowest) = totals(worn_map(edit rng, 13 + round % 12), edit rng)
    expect lowest <= total
    if total == lowest { cheapest_count += 1 }
  }

  expect cheapest_count >= 190
}

// README.md quotes these two maps. The first was the worst of seeds 0 to 19,999.
test "the worst of the random maps gets a tree that's about 20% over" {
  var rng = random.new(14_990)
  (total, lowest) = totals(worn_map(edit rng, 15), edit rng)
  expect lowest == 354 and total <= 425
}

test "one entry that missed a cheap test can leave the total 25 times the cheapest, until a survey" {
  // Tests 0 and 2 both name a device. Test 1 only picks out the first, which misses test 2.
  costs: List<Cost> = [50, 1, 1]
  var map = Devices.new()
  for number in 0..100 {
    device: Device = [number, min(number, 1), number]
    id = map.find_or_insert(device, (), answer, (_, _) => :separated_by(0)).id()
    map.record(id, 1, answer)
    if number > 0 { map.record(id, 2, answer) }
  }

  records = map.ids().map(id => List.filled_by(costs.size, test => copy map.outcome(id, test)))
  _ = map.reorganize(test => costs[test])
  expect lowest_cost(records, costs) == 199 and map.total_cost(test => costs[test]) <= 5000

  map.survey(2, answer)
  expect map.reorganize(test => costs[test]) and map.total_cost(test => costs[test]) == 100
}
