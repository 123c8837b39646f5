// What a refusal to forget names. A key is a number.
import questionmap { QuestionMap, StillNeeded }

type Question = bit(Int) | serial_number
type Numbers = QuestionMap<Int, (), Question, Int>

fn ask(key: Int, question: Question) -> Int {
  match question {
    :bit(at) => (key >> at) & 1
    :serial_number => key
  }
}

// Inserts the keys in rising order. The judge supplies the lowest bit in which two differ.
fn bitwise(size: Int) -> Numbers {
  var map = Numbers.new()
  for key in 0..size {
    _ = map.find_or_insert(
      key,
      (),
      ask,
      (a, b) => :separated_by(:bit(Int(u64(a ^ b).trailing_zeros()))),
    )
  }

  map
}

test "two tries are enough to forget a test that 16,384 entries need" {
  set_time_limit(120s)
  var map = bitwise(16_384)
  _ = map.forget(:bit(13)) catch StillNeeded { entries } {
    for id in entries { map.record(id, :serial_number, ask) }
  }

  expect map.forget(:bit(13)) == 16_384
}
