// However large a map is, reorganizing or exploring leaves no needless question that costs
// anything.
import questionmap { Cost }
import random
import ./devices { Device, Devices, answer, insert, test_order, wear }

// The tests that an entry has still to be asked, each with its outcome.
type Path = List<(Int, Int)>

fn outcome_on(path: Path, test: Int) -> Int? { path.first_where(step => step.0 == test)?.1 }

// Whether any tree tells these entries apart, and asks each only tests that are on its path.
fn can_identify(paths: [Path]) -> Bool {
  paths.size == 1 or paths[0].any(((test, _)) => {
    if paths.any(path => outcome_on(path, test) is none) { return false }
    parts = paths.group_by(path => outcome_on(path, test)).values()
    parts.size > 1 and parts.all(part => can_identify(part))
  })
}

// Lists each question that the entries below it could skip, without being asked anything new.
fn needless_tests(paths: [Path]) -> List<Int> {
  if paths.size <= 1 { return [] }
  branches = paths.group_by(path => path[0]).values()
  var needless = branches.flat_map(branch => needless_tests(after_first_test(branch)))
  if can_identify(after_first_test(paths)) { needless.push(paths[0][0].0) }
  needless
}

fn after_first_test(paths: [Path]) -> List<Path> { paths.map(path => copy path[1..]) }

// Two or three tests each read an option, and there's a device for every choice of them. The other
// tests are checksums of those, which add nothing. A few devices are odd, and answer anything.
fn random_devices(edit rng: random.Rng, options: Int, checksums: Int) -> List<Device> {
  var devices: List<Device> = [[]]
  for _ in 0..options {
    width = 4 + rng.below(3)
    devices = devices.flat_map(device => List.filled_by(width, option => device + [option]))
  }

  for _ in 0..checksums {
    modulus = 2 + rng.below(2)
    weights = List.filled_by(options, _ => 1 + rng.below(2))
    for edit device in devices {
      var sum = 0
      for option, weight in weights { sum += weight * device[option] }
      device.push(sum % modulus)
    }
  }

  for _ in 0..rng.below(3) {
    devices.push(List.filled_by(options + checksums, _ => rng.below(4)))
  }

  rng.shuffle(edit devices)
  devices
}

// Inserts the devices, removes a few, and records each test for none, most or all of the rest.
fn worn_map_of(edit rng: random.Rng, devices: [Device]) -> Devices {
  var tests = test_order(devices[0].size), map = Devices.new()
  rng.shuffle(edit tests)
  for device in devices { insert(edit map, device, tests) }
  size = map.size() - rng.below(4)
  wear(edit map, edit rng, size, tests, [0, 90, 100, 100])
  map
}

fn paths_of(map: Devices) -> List<Path> {
  map.ids().map(id => {
    device = map.key(id) else panic("the id was just listed")
    tests = map.path(id) else panic("the id was just listed")
    tests.map(test => (test, device[test]))
  })
}

const prices: List<Cost> = [0, 1, 2, 5, 9, 20, 21, 50, Int.max_value()]

test "a reorganized or explored tree has no needless question that costs anything" (seed: u32) {
  set_time_limit(120s)
  var rng = random.new(seed)

  // Few maps have such a question that the rest of the search misses, so each run tries several.
  for _ in 0..5 {
    options = 2 + rng.below(2)
    checksums = 1 + rng.below(3)
    devices = random_devices(edit rng, options, checksums)
    var map = worn_map_of(edit rng, devices)

    // A checksum tends to be cheap, which is what gets it asked.
    costs = List.filled_by(options, _ => prices[4 + rng.below(5)])
      + List.filled_by(checksums, _ => prices[rng.below(6)])

    var explored = copy map
    _ = map.reorganize(test => costs[test])
    expect needless_tests(paths_of(map)).filter(test => costs[test] > 0) == []

    offered = List.filled_by(costs.size, test => test)
    explored.explore(test => costs[test], answer, offered, Int(seed % 1000))
    expect needless_tests(paths_of(explored)).filter(test => costs[test] > 0) == []
  }
}
