// Compares reorganized and explored trees with the cheapest ones, which it finds by trying every
// tree.
import questionmap { Cost, Exploration }
import random
import ./devices { Device, Devices, answer, surveyed_map, test_count, worn_map }

// Only uses a test where every device has it on record, as the map has to.
fn lowest_cost(records: [List<Int?>], costs: [Cost]) -> Int {
  if records.size <= 1 { return 0 }
  var totals = List<Int>()
  for test, cost in costs {
    if records.any(record => record[test] is none) { continue }
    parts = records.group_by(record => record[test]).values()
    if parts.size > 1 {
      totals.push(cost * records.size + parts.sum(part => lowest_cost(part, costs)))
    }
  }

  totals.min() else panic("some test separates them")
}

// Reorganizes a map for random costs, and returns its total cost and the lowest possible one.
fn totals(take map: Devices, edit rng: random.Rng) -> (Int, Int) {
  costs = List.filled_by(test_count, _ => Cost(rng.below(20)))
  records = map.ids().map(id => List.filled_by(test_count, test => copy map.outcome(id, test)))
  _ = map.reorganize(test => costs[test])
  (Int(map.total_cost(test => costs[test])), lowest_cost(records, costs))
}

test "a map of up to twelve entries gets the cheapest tree" {
  var rng = random.new(1)
  for round in 0..300 {
    (total, lowest) = totals(surveyed_map(edit rng, 12 - round % 6), edit rng)
    expect total == lowest
  }
}

test "so does one that has had removals, and has partly recorded tests" (seed: u32) {
  var rng = random.new(seed)
  (total, lowest) = totals(worn_map(edit rng, 12 - Int(seed % 4)), edit rng)
  expect total == lowest
}

test "so does exploring, with a budget that just covers what it may run" (seed: u32) {
  var rng = random.new(seed)
  var map = worn_map(edit rng, 12 - Int(seed % 8))
  costs = List.filled_by(test_count, _ => Cost(rng.below(20) * rng.below(4)))
  offered = List.filled_by(rng.below(8), _ => rng.below(test_count))
  dearest = map.ids().map(id => (map.path(id) else []).sum(test => costs[test])).max() else 0

  var records = List<List<Int?>>(), budget = 0
  for id in map.ids() {
    device = map.key(id) else panic("the id was just listed")
    records.push(List.filled_by(test_count, test => {
      if map.outcome(id, test) is some(outcome) { return outcome }
      if not offered.has(test) { return none }
      if costs[test] < dearest { budget += costs[test] }
      device[test]
    }))
  }

  done = map.explore(test => costs[test], answer, offered, budget)
  expect done.cost_after == lowest_cost(records, costs)
}

// The search has no bound beyond twelve entries. The tests below are on fixed maps, to catch a
// change that makes it worse.

test "these larger maps get a tree that's close to the cheapest" {
  var rng = random.new(2), cheapest_count = 0
  for _ in 0..100 {
    (total, lowest) = totals(surveyed_map(edit rng, 50), edit rng)
    expect lowest <= total and total * 10 <= lowest * 11
    if total == lowest { cheapest_count += 1 }
  }

  expect cheapest_count >= 70
}

test "most larger maps that have been in use get the cheapest tree" {
  var rng = random.new(3), cheapest_count = 0
  for round in 0..200 {
    (total, lowest) = totals(worn_map(edit rng, 13 + round % 12), edit rng)
    expect lowest <= total
    if total == lowest { cheapest_count += 1 }
  }

  expect cheapest_count >= 190
}

// PERFORMANCE.md quotes these two maps. The first was the worst of seeds 0 to 19,999.
test "the worst of the random maps gets a tree that's about 20% over" {
  var rng = random.new(14_990)
  (total, lowest) = totals(worn_map(edit rng, 15), edit rng)
  expect lowest == 354 and total <= 425
}

// Tests 0 and 2 both name a device. Test 1 only picks out one of them, which misses test 2.
fn map_with_a_missed_test(odd_one: Int) -> Devices {
  var map = Devices.new()
  for number in 0..100 {
    device: Device = [number, Int(number != odd_one), number]
    id = map.find_or_insert(device, (), answer, (_, _) => :separated_by(0)).id()
    map.record(id, 1, answer)
    if number != odd_one { map.record(id, 2, answer) }
  }

  map
}

test "one entry that missed a cheap test can leave the total 25 times the cheapest, until a survey" {
  costs: List<Cost> = [50, 1, 1]
  var map = map_with_a_missed_test(0)
  records = map.ids().map(id => List.filled_by(costs.size, test => copy map.outcome(id, test)))
  _ = map.reorganize(test => costs[test])
  expect lowest_cost(records, costs) == 199 and map.total_cost(test => costs[test]) <= 5000

  map.survey(2, answer)
  expect map.reorganize(test => costs[test]) and map.total_cost(test => costs[test]) == 100
}

test "exploring finds the one run that it needs, whichever entry missed it" {
  var map = map_with_a_missed_test(each(0..100))
  costs: List<Cost> = [each(50, 2), 1, 1]
  done = map.explore(test => costs[test], answer, map.tests(), 1)
  expect done == Exploration { runs: 1, spent: 1, cost_before: costs[0] * 100, cost_after: 100 }
}
