// Helpers for the tests that draw maps at random. A device is its outcome for each test, and a test
// is a position in that list.
import questionmap { QuestionMap }
import random

pub type Device = List<Int>
pub type Devices = QuestionMap<Device, (), Int, Int>

pub fn answer(device: Device, test: Int) -> Int { device[test] }

// Lists the tests below `count`, starting at `first` and wrapping around.
pub fn test_order(count: Int, first: Int = 0) -> List<Int> {
  List.filled_by(count, at => (first + at) % count)
}

// The judge supplies the first of these tests that separates the device from its candidate, and
// confirms a match if none does.
pub fn insert(edit map: Devices, device: Device, tests: [Int]) {
  _ = map.find_or_insert(device, (), answer, (a, b) => {
    :separated_by(tests.first_where(test => a[test] != b[test]) else return :same)
  })
}

// Makes a map look as if it had been in use. It removes entries until no more than `size` are left,
// and records each test for about one of these percentages of the rest.
pub fn wear(edit map: Devices, edit rng: random.Rng, size: Int, tests: [Int], percents: [Int]) {
  while map.size() > size { _ = map.remove(map.ids()[rng.below(map.size())]) }
  for test in tests {
    percent = percents[rng.below(percents.size)]
    for id in map.ids() {
      if rng.below(100) < percent { map.record(id, test, answer) }
    }
  }
}

// The maps below have this many tests, each with two to four outcomes.
pub const test_count = 6

// Inserts some random devices, and surveys about three quarters of the tests.
pub fn surveyed_map(edit rng: random.Rng, count: Int) -> Devices {
  widths = List.filled_by(test_count, _ => 2 + rng.below(3))
  var map = Devices.new()
  for _ in 0..count {
    insert(edit map, widths.map(width => rng.below(width)), test_order(test_count))
  }

  for test in 0..test_count {
    if rng.below(4) > 0 { map.survey(test, answer) }
  }

  map
}

// A map that has been in use: some entries were removed, and each test is on record for only some.
pub fn worn_map(edit rng: random.Rng, count: Int) -> Devices {
  widths = List.filled_by(test_count, _ => 2 + rng.below(3))
  var map = Devices.new()
  for _ in 0..count + count / 2 {
    tests = test_order(test_count, rng.below(test_count))
    insert(edit map, widths.map(width => rng.below(width)), tests)
  }

  wear(edit map, edit rng, count, test_order(test_count), [0, 70, 90, 100])
  map
}
