// Runs generated steps through the package's public calls, beside a plain list of entries, and
// checks the rules in NOTES.md after each one.
import questionmap { Cost, Exploration, Id, NotSeparating, QuestionMap, StillNeeded, snapshot }

// A device is its answers to four tests. Each has three outcomes, so devices often overlap.
type Probe = Int where 0 <= it < 4
type Answer = Int where 0 <= it < 3
type Device = [Answer; 4]
type Devices = QuestionMap<Device, u8, Probe, Answer>

type Step =
  // If the device differs from its candidate, the caller supplies the first probe from this one on
  // that separates them.
  | insert(Device, u8, Probe)
  // The caller supplies this probe without looking.
  | guess(Device, Probe)
  | remove(u8)
  | record(u8, Probe)
  | survey(Probe)
  | forget(Probe)
  | reorganize([u8; 4])
  // The costs, the offered probes, the budget, and how many runs succeed before one fails.
  | explore([Price; 4], List<Probe>, u8, u8)

// A budget buys from none to all of the missing outcomes at these prices.
type Price = u8 where it < 10

data Stored { id: Id, device: Device, value: u8 }

// `seen` has each probe that has been run on a device since it was stored, unless it's been
// forgotten since.
type World {
  map: Devices = Devices.new(),
  stored: List<Stored> = [],
  seen: Set<(Device, Probe)> = Set(),
  used_ids: Set<Id> = Set(),
}

const probes: List<Probe> = [0, 1, 2, 3]

fn answer(device: Device, probe: Probe) -> Answer { device[probe] }

fn logged(edit runs: List<(Device, Probe)>, device: Device, probe: Probe) -> Answer {
  runs.push((device, probe))
  device[probe]
}

fn separating_probe(a: Device, b: Device, first: Probe) -> Probe {
  (probes[first..] + probes).first_where(probe => a[probe] != b[probe]) else panic("they're equal")
}

fn World.pick(self, number: u8) -> Stored? {
  if @stored.is_empty() { none } else { @stored[Int(number) % @stored.size] }
}

// No test is ever run twice on a stored device.
fn World.note_runs(edit self, runs: [(Device, Probe)]) {
  for run in runs { expect @seen.add(run) }
}

fn World.insert(edit self, device: Device, value: u8, supply: fn(Device) -> Probe) {
  before = copy @map
  twin = @stored.first_where(each => each.device == device)
  rival = before.candidate(device, answer).map(id => before.key(id) else panic("it's stored"))
  is_refused = twin is none and rival is some(key) and key[supply(key)] == device[supply(key)]

  var runs = List<(Device, Probe)>()
  insertion = @map.find_or_insert(
    device,
    value,
    (key, probe) => logged(edit runs, key, probe),
    (item, key) => if item == key { :same } else { :separated_by(supply(key)) },
  ) catch NotSeparating { .. } {
    expect is_refused and snapshot(@map) == snapshot(before)
    return
  }

  expect not is_refused
  match insertion {
    :matched(id) => expect twin?.id == id and snapshot(@map) == snapshot(before)
    :added(id) => {
      expect twin is none and @used_ids.add(id)
      if rival is some(key) { expect @map.path(id)?.last() == supply(key) }
      @stored.push(Stored { id, device, value })
      @note_runs(runs)
    }
  }
}

data Unplugged {}

fn World.explore(edit self, prices: [Price; 4], offered: [Probe], budget: u8, good_runs: u8) {
  costs: [u8; 4] = [prices[0], prices[1], prices[2], prices[3]]
  before = copy @map
  cost_before = @spent(costs)
  dearest = @stored.map(each => @asked(each).sum(probe => Int(costs[probe]))).max() else 0

  var runs = List<(Device, Probe)>(), has_failed = false
  done: Exploration? = @map.explore(
    probe => Cost(costs[probe]),
    (key, probe) => {
      expect not has_failed and not @seen.has((key, probe))
      expect offered.has(probe) and costs[probe] < dearest
      expect runs.sum(run => Int(costs[run.1])) + costs[probe] <= budget
      has_failed = runs.size == good_runs
      if has_failed { fail Unplugged {} }
      logged(edit runs, key, probe)
    },
    offered,
    Cost(budget),
  ) catch Unplugged {} {
    none
  }

  @note_runs(runs)
  expect (done is none) == has_failed
  cost_after = @spent(costs)
  if has_failed or cost_after >= cost_before {
    expect before.ids().all(id => @map.path(id) == before.path(id))
  }

  if done is some(report) {
    spent = runs.sum(run => Int(costs[run.1]))
    expect report == Exploration { runs: runs.size, spent, cost_before, cost_after }
  }
}

// Lists the probes that all these devices have taken, and don't answer alike.
fn World.telling_probes(self, devices: [Device]) -> List<Probe> {
  probes.filter(probe => {
    devices.all(device => @seen.has((device, probe)))
      and devices.any(device => device[probe] != devices[0][probe])
  })
}

// Whether any tree identifies these devices without a probe. It tries every tree.
fn World.can_do_without(self, unwanted: Probe, devices: [Device]) -> Bool {
  devices.size <= 1 or @telling_probes(devices).any(probe => {
    parts = devices.group_by(device => device[probe]).values()
    probe != unwanted and parts.all(part => @can_do_without(unwanted, part))
  })
}

fn World.forget(edit self, probe: Probe) {
  before = copy @map
  is_needed = not @can_do_without(probe, @stored.map(each => each.device))
  unaffected = @stored.filter(each => not @asked(each).has(probe))
  dropped = @map.forget(probe) catch StillNeeded { groups } {
    expect is_needed and snapshot(@map) == snapshot(before)
    for group in groups {
      named = @stored.filter(each => group.has(each.id))
      expect group == named.map(each => each.id)
      expect @telling_probes(named.map(each => each.device)) == [probe]
    }

    // With just one entry left of each group, nothing would need the probe.
    rest = @stored.filter(each => not groups.any(group => group[1..].has(each.id)))
    expect @can_do_without(probe, rest.map(each => each.device))
    return
  }

  expect not is_needed and dropped == @seen.count(run => run.1 == probe)
  @seen.retain(run => run.1 != probe)
  expect @map.tests() == before.tests().filter(other => other != probe)
  expect unaffected.all(each => @map.path(each.id) == before.path(each.id))
}

fn World.apply(edit self, step: Step) {
  var runs = List<(Device, Probe)>()
  match step {
    :insert(device, value, first) =>
      @insert(device, value, key => separating_probe(device, key, first))
    :guess(device, probe) => @insert(device, 0, _ => probe)
    :remove(number) => if @pick(number) is some(gone) {
      expect @map.remove(gone.id) == (gone.device, gone.value)
      @stored.retain(each => each.id != gone.id)
      @seen.retain(((device, _)) => device != gone.device)
    }
    :record(number, probe) => if @pick(number) is some(each) {
      outcome = @map.record(each.id, probe, (key, test) => logged(edit runs, key, test))
      expect outcome == each.device[probe]
    }
    :survey(probe) => {
      @map.survey(probe, (key, test) => logged(edit runs, key, test))
      expect @stored.all(each => @map.outcome(each.id, probe) is not none)
    }
    :forget(probe) => @forget(probe)
    :reorganize(costs) => {
      before = copy @map
      spent = @spent(costs)
      if @map.reorganize(probe => Cost(costs[probe])) {
        expect @spent(costs) < spent
      } else {
        expect snapshot(@map) == snapshot(before)
      }
    }
    :explore(costs, offered, budget, good_runs) => @explore(costs, offered, budget, good_runs)
  }

  @note_runs(runs)
}

// Looks a stored device up, and returns the probes that it was asked.
fn World.asked(self, each: Stored) -> List<Probe> {
  var runs = List<(Device, Probe)>()
  expect @map.candidate(each.device, (key, probe) => logged(edit runs, key, probe)) == each.id
  runs.map(run => run.1)
}

// Adds up the tests that really run when every device is looked up.
fn World.spent(self, costs: [u8; 4]) -> Int {
  @stored.sum(each => @asked(each).sum(probe => Int(costs[probe])))
}

fn World.check(self) {
  expect @map.ids() == @stored.map(each => each.id) and @map.size() == @stored.size
  expect @map.tests().sorted() == probes.filter(probe => @seen.any(run => run.1 == probe))
  costs: [u8; 4] = [1, 3, 9, 27]
  expect @map.total_cost(probe => Cost(costs[probe])) == @spent(costs)
  for each in @stored {
    expect @map.key(each.id) == each.device and @map.get(each.id) == each.value
    for probe in probes {
      was_run = @seen.has((each.device, probe))
      expect @map.outcome(each.id, probe) == if was_run { each.device[probe] } else { none }
    }

    // Each question on the path rules out some entry that the earlier ones didn't.
    path = @asked(each)
    expect @map.path(each.id) == path
    var rivals = copy @stored
    for probe in path {
      count = rivals.size
      rivals.retain(other => other.device[probe] == each.device[probe])
      expect rivals.size < count
    }

    for other in @stored {
      if other.id == each.id { continue }
      probe = @map.separator(each.id, other.id) else panic("two entries have no separator")
      expect each.device[probe] != other.device[probe]
      expect @seen.has((each.device, probe)) and @seen.has((other.device, probe))
    }
  }
}

test "the map agrees with a plain list" (first: List<(Device, Probe)>, steps: List<Step>) {
  var world = World {}
  for (device, probe) in first { world.apply(:insert(device, 0, probe)) }
  for step in steps {
    world.apply(step)
    world.check()
  }
}

// Generated steps seldom record enough for one probe to stand in for another.
test "so does forgetting, when most outcomes are recorded" (
  devices: List<(Device, Probe, [u8; 4])>,
  forgotten: List<Probe>,
) {
  var world = World {}
  for (device, first, dice) in devices {
    world.apply(:insert(device, 0, first))
    for probe in probes {
      if dice[probe] % 8 != 7 { world.apply(:record(u8(world.stored.size - 1), probe)) }
    }
  }

  for probe in forgotten {
    world.apply(:forget(probe))
    world.check()
  }
}
