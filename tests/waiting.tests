// Runs tests and judges through a port that takes time, and that can be cut short or lose calls.
import questionmap { Cost, Id, Insertion, NotSeparating, QuestionMap, Verdict, snapshot }
import sim
import tasks

// A device is a number, and a test reads one of its three bits.
type Device = Int where 0 <= it < 8
type Bit = Int where 0 <= it < 3
type Devices = QuestionMap<Device, Int, Bit, Int>

const bits: List<Bit> = [0, 1, 2]

port Rack {
  read(device: Device, bit: Bit) within 1s -> reading(Int) | unplugged
  compare(item: Device, stored: Device) within 1s -> said(Verdict<Bit>) | unplugged
}

fn bit_of(device: Device, bit: Bit) -> Int { (device >> bit) & 1 }

// Each call takes 100 ms.
shared type SlowRack {}

SlowRack is Rack {
  fn read(self, device: Device, bit: Bit) -> Rack.read {
    Sim.delay(100)
    if sim.should_fail("read") { :unplugged } else { :reading(bit_of(device, bit)) }
  }

  fn compare(self, item: Device, stored: Device) -> Rack.compare {
    Sim.delay(100)
    if sim.should_fail("compare") { return :unplugged }
    bit = bits.first_where(each => bit_of(item, each) != bit_of(stored, each))
      else return :said(:same)
    :said(:separated_by(bit))
  }
}

with Rack = SlowRack {}

fn run(device: Device, bit: Bit) -> Int {
  :reading(outcome) = Rack.read(device, bit) else fail NoAnswer {}
  outcome
}

fn judge(item: Device, stored: Device) -> Verdict<Bit> {
  :said(verdict) = Rack.compare(item, stored) else fail NoAnswer {}
  verdict
}

fn insert(edit map: Devices, device: Device) -> Insertion {
  map.find_or_insert(device, device * 10, run, judge)
}

fn find(map: Devices, device: Device) -> Id? {
  map.find(device, run, (a, b) => judge(a, b) is :same)
}

fn map_of(devices: [Device]) -> Devices {
  var map = Devices.new()
  for device in devices { _ = insert(edit map, device) }
  map
}

fn reads_since(count: Int) -> List<(Device, Bit)> {
  Rack.read.calls[count..].map(call => (call.args.device, call.args.bit))
}

type Interruption = deadline | cancel

// Lets some of the rack's calls finish, and interrupts the next one halfway through.
fn interrupt<E>(how: Interruption, after_calls: Int, work: fn() fails E) fails E {
  time = 100ms * after_calls + 50ms
  match how {
    :deadline => tasks.limit_waits(time, work)
    :cancel => tasks.cancel_when(work, () => _ = tasks.sleep(time))
  }
}

test "an insertion waits for the item's walk, the judge, and the new test on both" {
  sim.set_max_delay(0ms)
  var map = map_of([0, 1])
  reads = Rack.read.calls.size
  start = Clock.monotonic()
  expect insert(edit map, 2) is :added(id) and map.path(id) == [0, 1]
  expect reads_since(reads) == [(2, 0), (2, 1), (0, 1)]
  expect Clock.monotonic() - start == 400ms
}

test "an insertion that's cut short in any of its four waits changes nothing, and can be tried again" {
  before = map_of([0, 1])
  var map = copy before
  expect interrupt(
    each(Interruption.all),
    each(0..4),
    () => _ = insert(edit map, 2),
  ) fails NoAnswer {}
  expect snapshot(map) == snapshot(before)

  _ = insert(edit map, 2)
  expect snapshot(map) == snapshot(map_of([0, 1, 2]))
}

test "a test that gives both the same outcome is refused after the waits, and changes nothing" {
  before = map_of([0, 1])
  var map = copy before
  Rack.compare.answer_next(:said(:separated_by(2)))
  expect insert(edit map, 2) fails NotSeparating { test: 2, outcome: 0, .. }
  expect snapshot(map) == snapshot(before)
}

test "a lookup that's cut short fails, and doesn't say that the item is absent" {
  map = map_of([0, 1, 2])
  expect interrupt(each(Interruption.all), each(0..3), () => _ = find(map, 2)) fails NoAnswer {}
  expect find(map, 2) == map.ids()[2]
}

test "a test that's cut short isn't recorded" {
  before = map_of([4, 1])
  var map = copy before
  id = map.ids()[0]
  expect interrupt(each(Interruption.all), 0, () => _ = map.record(id, 2, run)) fails NoAnswer {}
  expect snapshot(map) == snapshot(before)
  expect map.record(id, 2, run) == 1
}

test "a survey that's cut short keeps what it learned, and the next one runs only the rest" {
  devices: List<Device> = [4, 1, 6]
  var map = map_of(devices)
  done = each(0..3)
  expect interrupt(each(Interruption.all), done, () => map.survey(2, run)) fails NoAnswer {}
  expect map.ids().count(id => map.outcome(id, 2) is not none) == done

  reads = Rack.read.calls.size
  map.survey(2, run)
  expect reads_since(reads).map(read => read.0) == devices[done..]
  expect map.ids().map(id => copy map.outcome(id, 2)) == [1, 0, 1]
}

fn first_bit_is_dear(bit: Bit) -> Cost {
  if bit == 0 { 10 } else { 1 }
}

test "an exploration that's cut short keeps what it learned and every path, and can be resumed" {
  before = map_of([0, 3, 5])
  var map = copy before
  done = each(0..4)
  expect interrupt(each(Interruption.all), done, () => {
    map.explore(first_bit_is_dear, run, bits, 4)
  }) fails NoAnswer {}

  expect map.ids().all(id => map.path(id) == before.path(id))
  reads = Rack.read.calls.size
  report = map.explore(first_bit_is_dear, run, bits, 4 - done)
  expect report.runs == 4 - done and reads_since(reads).size == 4 - done
  expect report.cost_before == 32 and report.cost_after == 5
}

test "several tasks can look items up at the same time" {
  map = map_of([0, 1, 2, 7])
  items: List<Device> = [7, 0, 4, 2, 1, 7]
  found = simulate(only: [], () => tasks.map(items, item => find(map, item)))
  expect found.map(id => copy map.key(try id)) == [7, 0, none, 2, 1, 7]
}

test "whatever the rack loses or delays, the records are true and no device is lost or stored twice" {
  devices: List<Device> = [0, 1, 2, 1, 6]
  var map = Devices.new(), stored = Set<Device>()
  simulate(() => {
    for device in devices {
      before = snapshot(map)
      insertion = insert(edit map, device) catch NoAnswer {} {
        expect snapshot(map) == before
        continue
      }

      expect (insertion is :added(_)) == stored.add(device)
    }

    _ = map.explore(first_bit_is_dear, run, bits, 8) catch NoAnswer {} {}
    map.survey(2, run) catch NoAnswer {} {}
  })

  expect map.ids().map(id => copy map.key(id)) == stored.map(device => some(device))
  for id in map.ids() {
    device = map.key(id) else panic("the id was just listed")
    expect find(map, device) == id
    expect bits.all(
      bit => map.outcome(id, bit) is none or map.outcome(id, bit) == bit_of(device, bit)
    )
  }
}

// A key or a value that has to be let go of.
unique type Plug { device: Device } cleanup Sockets.free(device)

port Sockets {
  free(device: Device)
}

test "an item and its value are dropped unless they're added" {
  var map = QuestionMap<Plug, Plug, Bit, Int>.new()
  plug_in(edit map, 0, 5)
  plug_in(edit map, 0, 6)
  expect interrupt(:cancel, 1, () => plug_in(edit map, 1, 7)) fails NoAnswer {}
  expect Sockets.free.calls.map(call => call.args.device).sorted() == [0, 1, 6, 7]
  expect map.size() == 1
}

fn plug_in(edit map: QuestionMap<Plug, Plug, Bit, Int>, key: Device, value: Device) {
  _ = map.find_or_insert(
    Plug { device: key },
    Plug { device: value },
    (plug, bit) => run(plug.device, bit),
    (item, stored) => judge(item.device, stored.device),
  )
}
