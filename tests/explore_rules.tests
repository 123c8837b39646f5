// Exploring's rules, on drawn maps. It keeps to its budget, repeats no run, makes the same runs
// each time, and does no worse than reorganizing.
import questionmap { Cost }
import random
import ./devices { Device, Devices, answer, test_count, worn_map }

test "exploring never ends dearer than reorganizing alone, and makes the same runs again" (
  seed: u32,
) {
  var rng = random.new(seed)
  before = worn_map(edit rng, 13 + Int(seed % 30))
  costs = List.filled_by(test_count, _ => Cost(rng.below(20)))
  offered = List.filled_by(rng.below(8), _ => rng.below(test_count))
  budget = rng.below(1 << rng.below(12))
  var reorganized = copy before
  _ = reorganized.reorganize(test => costs[test])
  (total, runs) = explored(before, costs, offered, budget)
  expect total <= reorganized.total_cost(test => costs[test])
  expect explored(before, costs, offered, budget) == (total, runs)

  // Offering a test twice is like offering it once.
  expect explored(before, costs, offered + offered, budget) == (total, runs)
}

test "exploring keeps to its budget, however large or small the numbers are" (seed: u32) {
  var rng = random.new(seed)
  before = worn_map(edit rng, 2 + Int(seed % 60))
  amounts: List<Cost> = [0, 1, 3, 1 << 53, 1 << 56, 1 << 62, Int.max_value() - 1, Int.max_value()]
  costs = List.filled_by(test_count, _ => amounts[rng.below(amounts.size)])
  budget = amounts[rng.below(amounts.size)]
  (total, runs) = explored(before, costs, List.filled_by(test_count, test => test), budget)
  expect runs.sum(run => i128(costs[run.1])) <= budget and Set.of(runs).size == runs.size
  expect total <= before.total_cost(test => costs[test])
}

// The first tests each pick out one device, and make a chain. The others are biased coins.
fn deep_map(edit rng: random.Rng, size: Int, coins: Int) -> Devices {
  chances = List.filled_by(coins, _ => [0.0, 0.02, 0.02, 0.05, 0.3][rng.below(5)])
  var map = Devices.new()
  for number in 0..size {
    device = List.filled_by(size, test => Int(test == number))
      + chances.map(chance => Int(rng.chance(chance)))
    _ = map.find_or_insert(device, (), answer, (_, stored) => {
      :separated_by(stored.find(1) else panic("its own test picks it out"))
    })
  }

  map
}

test "exploring keeps its rules on a deep tree, with few tests on offer or hundreds" (seed: u32) {
  set_time_limit(120s)
  var rng = random.new(seed)
  size = 40 + rng.below(30)
  coins = [4, 270][rng.below(2)]
  before = deep_map(edit rng, size, coins)
  lowest = [0, 1, 1, 5][rng.below(4)]
  costs =
    List.filled_by(size + coins, test => Cost(lowest + rng.below(if test < size { 2 } else { 60 })))
  offered = List.filled_by(size + coins, test => test)
  budget = rng.below(1 << rng.below(14))

  var reorganized = copy before
  _ = reorganized.reorganize(test => costs[test])
  (total, runs) = explored(before, costs, offered, budget)
  expect total <= reorganized.total_cost(test => costs[test])
  expect runs.sum(run => costs[run.1]) <= budget and Set.of(runs).size == runs.size
  expect explored(before, costs, offered + offered, budget) == (total, runs)
}

// Returns the total cost after exploring, and the runs that were made.
fn explored(
  take map: Devices,
  costs: [Cost],
  offered: [Int],
  budget: Cost,
) -> (i128, List<(Device, Int)>) {
  var runs = List<(Device, Int)>()
  map.explore(
    test => costs[test],
    (device, test) => {
      runs.push((device, test))
      device[test]
    },
    offered,
    budget,
  )

  (map.total_cost(test => costs[test]), runs)
}
