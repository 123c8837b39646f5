// Times forgetting each test that a tuned map no longer asks, and checks the answers. The time
// should grow as the number of dropped outcomes does, whatever the map's shape and the order of the
// calls. Recording those outcomes grows that way too, so it's the yardstick on any machine.
import questionmap { Cost }
import random
import ../fixtures/numbers { Numbers, Question, ask }
import ./timing { timed }

type Order = listed | reversed | shuffled

fn cost(question: Question) -> Cost {
  if question is :bit(_) { 1 } else { 10 }
}

// Returns whether forgetting took under 15 s, and under five times as long as growing and tuning
// did. Those stay with one entry at a time, so they get more help from the processor's cache.
fn is_quick(title: Str, grow: fn() -> Numbers, bits: [Question], expected: Int) -> Bool {
  var tuned = Numbers.new()
  yardstick = timed(() => {
    tuned = grow()
    for bit in bits { tuned.survey(bit, ask) }
    _ = tuned.reorganize(cost)
  })

  Console.print("{title}: grown and tuned in {yardstick.ms()} ms")
  Order.all.all(order => {
    time = time_forgetting(tuned, bits, order, expected)
    Console.print("  forgotten in {order} order in {time.ms()} ms")
    time < 15s and time < yardstick * 5
  })
}

// `expected` is the number of outcomes to be dropped.
fn time_forgetting(tuned: Numbers, bits: [Question], order: Order, expected: Int) -> Duration {
  var map = copy tuned, unasked = tuned.tests().filter(test => not bits.has(test))
  var rng = random.new(1)
  match order {
    :listed => {}
    :reversed => unasked.reverse()
    :shuffled => rng.shuffle(edit unasked)
  }

  var dropped = 0
  time = timed(() => {
    for test in unasked {
      dropped += map.forget(test) catch _ { panic("the tree doesn't ask this test") }
    }
  })

  if dropped != expected { panic("forgetting gave the wrong answer") }
  if map.tests() != bits { panic("the bits aren't listed as they were") }
  if map.ids().any(id => map.path(id) != tuned.path(id)) { panic("a path has changed") }
  numbers.check_keys_are_found(map)
  time
}

fn main() -> u8 {
  // A chain's entries have taken many tests each, and the graders' tests have few takers each.
  results = [
    is_quick("4,000 in a chain", () => numbers.chain(4000), numbers.low_bits(14), 8_001_999),
    is_quick(
      "40,000 graders",
      () => numbers.scattered_graders(40_000),
      numbers.low_bits(16),
      1_026_489,
    ),
  ]

  if results.all(is_ok => is_ok) { 0 } else { 1 }
}
