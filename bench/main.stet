// Times the map on a large tree, a wide one and two deep ones, and checks its answers on each.
import questionmap { Cost }
import ../fixtures/numbers { Numbers, Question, ask, is_stored_key, lowest_different_bit }
import ./timing { timed }

fn cost(question: Question) -> Cost {
  match question {
    :bit(at) => 1 + (at * 7) % 20
    :equals(number) => 1 + (number * 7919) % 101
    else => 1000
  }
}

fn print_time(label: Str, work: fn()) { Console.print("  {label}: {timed(work).ms()} ms") }

fn find_all(map: Numbers, keys: [Int]) {
  if not numbers.finds_just(map, keys) { panic("a key is lost, or has the wrong value") }
}

fn measure(title: Str, keys: [Int], surveyed: [Question], separate: fn(Int, Int) -> Question) {
  Console.print("{title}: {keys.size} entries, surveyed by {surveyed.size} tests")
  var map = Numbers.new()
  print_time("insert", () => map = numbers.grow(keys, separate))
  print_time("find", () => find_all(map, keys))
  print_time("survey", () => {
    for question in surveyed { map.survey(question, ask) }
  })

  before = map.total_cost(cost)
  print_time("reorganize", () => if not map.reorganize(cost) { panic("no cheaper tree was found") })
  Console.print("  total cost: {before} to {map.total_cost(cost)}")
  find_all(map, keys)
  ids = map.ids()
  print_time("separate", () => {
    for at in 1..ids.size {
      if map.separator(ids[at - 1], ids[at]) is none { panic("two entries have no separator") }
    }
  })

  print_time("remove", () => {
    for id in ids { _ = map.remove(id) }
  })

  if map.candidate(0, ask) is not none { panic("the tree isn't empty") }
}

fn main() {
  size = 100_000
  scattered = List.filled_by(size, n => Int(u32(n) *% 2_654_435_761))
  bits = numbers.low_bits(32)
  measure("balanced", scattered, bits, lowest_different_bit)
  measure("wide", scattered, bits, numbers.serial_number)

  // Each entry is one level deeper than the last, so its outcomes take quadratic memory.
  measure("deep", numbers.rising_keys(3000), bits[..16], is_stored_key)

  // Every test picks out one entry, so the search tries them all at each of 500 levels.
  chain = numbers.rising_keys(500)
  measure("surveyed chain", chain, chain.map(key => Question.equals(key)), is_stored_key)
}
