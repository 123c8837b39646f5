// Times forgetting each test that a tuned map no longer asks, and checks the answers. It exits with
// 1 if that's too slow.
import questionmap { Cost }
import ./numbers { Question, ask, timed }

fn cost(question: Question) -> Cost {
  if question is :bit(_) { 1 } else { 10 }
}

fn main() -> u8 {
  var map = numbers.chain(4000)
  bits = numbers.low_bits(14)
  for bit in bits { map.survey(bit, ask) }
  _ = map.reorganize(cost)
  paths = map.ids().map(id => map.path(id))
  unasked = map.tests().filter(test => not bits.has(test))

  var dropped = 0
  time = timed(() => {
    for test in unasked {
      dropped += map.forget(test) catch _ { panic("the tree doesn't ask this test") }
    }
  })

  Console.print("{unasked.size} calls dropped {dropped} outcomes in {time.ms()} ms")
  if unasked.size != 3999 or dropped != 8_001_999 { panic("forgetting gave the wrong answer") }
  if map.tests() != bits { panic("the bits aren't listed as they were") }
  if map.ids().map(id => map.path(id)) != paths { panic("a path has changed") }
  numbers.check_keys_are_found(map)
  if time < 15s { 0 } else { 1 }
}
