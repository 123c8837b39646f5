// What a refusal to forget names.
import questionmap { Id, StillNeeded, snapshot }
import random
import ../fixtures/numbers { Numbers, Question, ask, bitwise }
import ./devices { Devices, answer, insert, test_order, wear }

// Expects a refusal that changes nothing, and returns the keys in each of its groups.
fn refusal(edit map: Numbers, test: Question) -> List<List<Int>> {
  before = snapshot(map)
  map.forget(test) catch StillNeeded { groups } {
    expect snapshot(map) == before
    return groups.map(group => group.map(id => numbers.key_of(map, id)))
  }

  panic("the test was forgotten")
}

fn record_for(edit map: Numbers, keys: [Int], test: Question) {
  ids = map.ids()
  for key in keys { map.record(ids[key], test, ask) }
}

test "a refusal names every group, and drops one once it has taken another test" {
  var map = bitwise(8)
  expect refusal(edit map, :bit(2)) == [[0, 4], [1, 5], [2, 6], [3, 7]]
  expect map.forget(:bit(2)) fails StillNeeded(refused)
    and "{refused}" == "the test is still needed to tell 8 entries apart"
  record_for(edit map, [0, 4], :serial_number)
  expect refusal(edit map, :bit(2)) == [[1, 5], [2, 6], [3, 7]]
  record_for(edit map, [1, 5, 2, 6, 3, 7], :serial_number)
  expect map.forget(:bit(2)) == 8
  expect map.ids().all(id => map.path(id) == [:bit(0), :bit(1), :serial_number])
}

test "entries that don't need the test aren't named, and keep their paths" {
  var map = bitwise(6)
  expect refusal(edit map, :bit(2)) == [[0, 4], [1, 5]]
  record_for(edit map, [0, 4, 1, 5], :serial_number)
  expect map.forget(:bit(2)) == 4
  expect map.ids()[2..4].all(id => map.path(id) == [:bit(0), :bit(1)])
}

test "a test only splits a group once all its entries have taken it" {
  var map = bitwise(5)
  expect refusal(edit map, :bit(0)) == [[0, 1, 4], [2, 3]]
  record_for(edit map, [1], :bit(2))
  expect refusal(edit map, :bit(0)) == [[0, 1], [2, 3]]
}

test "removing all but one entry of each group lets the test be forgotten" {
  var map = bitwise(8)
  expect refusal(edit map, :bit(2)).size == 4
  ids = map.ids()
  for key in [0, 5, 2, 7] { _ = map.remove(ids[key]) }
  expect map.forget(:bit(2)) == 4
  expect map.ids().all(id => map.path(id) == [:bit(0), :bit(1)])
  expect map.tests() == [:bit(0), :bit(1)]
}

test "each group can have a stand-in of its own" {
  var map = bitwise(4)
  expect refusal(edit map, :bit(1)) == [[0, 2], [1, 3]]
  record_for(edit map, [0, 2], :serial_number)
  record_for(edit map, [1, 3], :equals(1))
  expect map.forget(:bit(1)) == 4
  ids = map.ids()
  for key in [0, 2] { expect map.path(ids[key]) == [:bit(0), :serial_number] }
  for key in [1, 3] { expect map.path(ids[key]) == [:bit(0), :equals(1)] }
  expect map.tests() == [:bit(0), :serial_number, :equals(1)]
}

test "two tries are enough to forget a test that 16,384 entries need" {
  set_time_limit(120s)
  var map = bitwise(16_384)
  groups = refusal(edit map, :bit(13))
  expect groups.size == 8192
  for key, group in groups { expect group == [key, key + 8192] }
  record_for(edit map, groups.flat_map(group => group), :serial_number)
  expect map.forget(:bit(13)) == 16_384
}

// Below, a device has five ordinary tests, and then a serial number.
const ordinary_tests = 5
const serial_number = ordinary_tests

// Draws a map that's small enough to try every set of its entries. Some entries were removed, and
// each ordinary test is on record for none, some or all of the rest.
fn small_map(edit rng: random.Rng) -> Devices {
  var map = Devices.new()
  for number in 0..12 {
    device = List.filled_by(ordinary_tests, test => rng.below(2 + test % 2)) + [number]
    insert(edit map, device, test_order(ordinary_tests, rng.below(ordinary_tests)))
  }

  size = 3 + rng.below(7)
  wear(edit map, edit rng, size, test_order(ordinary_tests), [0, 0, 50, 90, 100])
  if rng.chance(0.5) { _ = map.reorganize(test => 1 + test) }
  map
}

// Tries every set of entries. A group is two or more that no other test splits, of those that
// they've all taken, and that isn't part of a larger such set.
fn groups_that_need(map: Devices, unwanted: Int) -> List<List<Id>> {
  var sets: List<List<Id>> = [[]]
  for id in map.ids() { sets.append(sets.map(set => set + [id])) }
  others = map.tests().filter(test => test != unwanted)
  sets.retain(set => set.size >= 2 and not others.any(test => splits(map, test, set)))
  sets.filter(set => not sets.any(larger => is_part_of(set, larger))).sorted()
}

fn splits(map: Devices, test: Int, set: [Id]) -> Bool {
  set.all(id => map.outcome(id, test) is not none)
    and set.any(id => map.outcome(id, test) != map.outcome(set[0], test))
}

fn is_part_of(set: [Id], larger: [Id]) -> Bool {
  set.size < larger.size and set.all(id => larger.has(id))
}

test "a refusal names just the entries that need the test, so the second try succeeds" (seed: u32) {
  var rng = random.new(seed)
  before = small_map(edit rng)
  for test in 0..ordinary_tests {
    var map = copy before, named = List<List<Id>>()
    _ = map.forget(test) catch StillNeeded { groups } { named = groups }
    expect named == groups_that_need(before, test)
    for id in named.flat_map(group => group) { map.record(id, serial_number, answer) }
    expect map.forget(test) succeeds
  }
}
