// Times the map on a large tree, a wide one and two deep ones, and checks its answers on each.
import questionmap { Cost, QuestionMap }

// A key is a number. The map only learns about it through these tests.
type Question = bit(Int) | equals(Int) | whole
type Numbers = QuestionMap<u64, Int, Question, u64>

fn ask(key: u64, question: Question) -> u64 {
  match question {
    :bit(at) => (key >> at) & 1
    :equals(number) => if key == u64(number) { 1 } else { 0 }
    :whole => key
  }
}

fn cost(question: Question) -> Cost {
  match question {
    :bit(at) => 1 + (at * 7) % 20
    :equals(number) => 1 + (number * 7919) % 101
    :whole => 1000
  }
}

fn lowest_different_bit(a: u64, b: u64) -> Question { :bit(Int((a ^ b).trailing_zeros())) }
fn is_stored_key(_item: u64, stored: u64) -> Question { :equals(Int(stored)) }
fn whole_key(_item: u64, _stored: u64) -> Question { :whole }

fn timed(label: Str, work: fn()) {
  start = Clock.monotonic()
  work()
  Console.print("  {label}: {(Clock.monotonic() - start).ms()} ms")
}

fn find_all(map: Numbers, keys: [u64]) {
  for value, key in keys {
    id = map.find(key, ask, (a, b) => a == b) else panic("a key is lost")
    if map.get(id) != value { panic("a key has the wrong value") }
  }
}

fn measure(title: Str, keys: [u64], surveyed: [Question], separate: fn(u64, u64) -> Question) {
  Console.print("{title}: {keys.size} entries, surveyed by {surveyed.size} tests")
  var map = Numbers.new()
  timed("insert", () => {
    for value, key in keys {
      _ = map.find_or_insert(key, value, ask, (a, b) => if a == b {
        :same
      } else {
        :separated_by(separate(a, b))
      }) catch _ {
        panic("each test separates different keys")
      }
    }
  })

  timed("find", () => find_all(map, keys))
  timed("survey", () => {
    for question in surveyed { map.survey(question, ask) }
  })

  before = map.total_cost(cost)
  timed("reorganize", () => if not map.reorganize(cost) { panic("no cheaper tree was found") })
  Console.print("  total cost: {before} to {map.total_cost(cost)}")
  find_all(map, keys)
  ids = map.ids()
  timed("separate", () => {
    for at in 1..ids.size {
      if map.separator(ids[at - 1], ids[at]) is none { panic("two entries have no separator") }
    }
  })

  timed("remove", () => {
    for id in ids { _ = map.remove(id) }
  })

  if map.candidate(0, ask) is not none { panic("the tree isn't empty") }
}

fn main() {
  size = 100_000
  scattered = List.filled_by(size, n => u64.wrap(u32(n) *% 2_654_435_761))
  bits = List.filled_by(32, at => Question.bit(at))
  measure("balanced", scattered, bits, lowest_different_bit)
  measure("wide", scattered, bits, whole_key)

  // Each entry is one level deeper than the last, so its outcomes take quadratic memory.
  measure("deep", List.filled_by(3000, n => u64(n)), bits[..16], is_stored_key)

  // Every test picks out one entry, so the search tries them all at each of 500 levels.
  chain = List.filled_by(500, n => u64(n))
  measure("surveyed chain", chain, chain.map(key => Question.equals(Int(key))), is_stored_key)
}
