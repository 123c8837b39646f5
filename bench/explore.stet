// Shows what exploring buys on drawn maps, and how long it takes. It exits with 1 if a call takes
// half a minute. The arguments are the number of entries and the shapes, as in `1000 wide chain`.
import questionmap { Cost, QuestionMap }
import random

const probe_count = 32

type Shape =
  // Each probe is a coin toss, and the judge supplies any that separates two devices.
  | balanced
  // The same, but most probes give most devices the same outcome.
  | lopsided
  // The judge reads the serial number, which costs 300.
  | wide
  // The judge supplies "is it the stored device?".
  | chain

type Question = probe(Int) | is_device(Int) | serial_number
type Devices = QuestionMap<Int, (), Question, Int>

// A device is a number. Each probe, and each "is it this device?", costs from 1 to 20.
type World { shape: Shape, outcomes: List<List<Int>>, costs: List<Cost> }

fn World.draw(shape: Shape, size: Size) -> World {
  var rng = random.new(1)
  costs = List.filled_by(probe_count + size, _ => Cost(1 + rng.below(20)))
  chances = List.filled_by(probe_count, probe => {
    if shape == :lopsided { [0.02, 0.1, 0.25, 0.5][probe % 4] } else { 0.5 }
  })

  outcomes = List.filled_by(size, _ => chances.map(chance => Int(rng.chance(chance))))
  World { shape, outcomes, costs }
}

fn World.run(self, device: Int, question: Question) -> Int {
  match question {
    :probe(probe) => @outcomes[device][probe]
    :is_device(other) => Int(device == other)
    :serial_number => device
  }
}

fn World.cost(self, question: Question) -> Cost {
  match question {
    :probe(probe) => @costs[probe]
    :is_device(device) => @costs[probe_count + device]
    :serial_number => 300
  }
}

fn World.separator(self, item: Int, stored: Int, edit rng: random.Rng) -> Question {
  if @shape == :wide { return :serial_number }
  probes = List
    .filled_by(probe_count, probe => probe)
    .filter(probe => @outcomes[item][probe] != @outcomes[stored][probe])
  if @shape != :chain and rng.choice(probes) is some(probe) { return :probe(probe) }
  :is_device(stored)
}

fn World.grow(self) -> Devices {
  var map = Devices.new(), rng = random.new(2)
  for device in 0..@outcomes.size {
    _ = map.find_or_insert(
      device,
      (),
      (key, question) => @run(key, question),
      (item, stored) => { :separated_by(@separator(item, stored, edit rng)) },
    ) catch _ {
      panic("each supplied test separates the two")
    }
  }

  map
}

// Returns the longest time that a call took.
fn World.measure(self) -> Duration {
  probes = List.filled_by(probe_count, probe => Question.probe(probe))
  var map = @grow()
  before = map.total_cost(question => @cost(question))
  var survey_cost: Cost = 0
  for probe in probes {
    map.survey(probe, (device, question) => {
      survey_cost += @cost(question)
      @run(device, question)
    })
  }

  _ = map.reorganize(question => @cost(question))
  after = map.total_cost(question => @cost(question))
  Console.print("{@shape}: the total is {before}. A survey costs {survey_cost}, and gives {after}.")

  var longest = 0s
  for divisor in [100, 10, 3, 1] {
    map = Devices.new()  // A chain takes gigabytes, so the last one is freed first.
    map = @grow()
    start = Clock.monotonic()
    done = map.explore(
      question => @cost(question),
      (device, question) => @run(device, question),
      probes,
      survey_cost / divisor,
    )

    time = Clock.monotonic() - start
    longest = max(longest, time)
    Console.print(
      "  1/{divisor} of that: spent {done.spent}, gives {done.cost_after}, {time.ms()} ms"
    )
  }

  longest
}

fn main() -> u8 {
  args = Env.args()
  size = Size.of(args.first()?.to_int() else -1) else panic("give the number of entries")
  shapes = args[1..].map(name => Shape.from_name("{name}") else panic("there's no such shape"))
  times = shapes.map(shape => World.draw(shape, size).measure())
  if times.all(time => time < 30s) { 0 } else { 1 }
}
