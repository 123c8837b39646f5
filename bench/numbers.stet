// Maps of numbers, which several benchmarks share. The map only learns about a key through tests.
import questionmap { QuestionMap }

pub type Position = Int where 0 <= it < 64
pub type Question = bit(Position) | equals(Int) | at_least(Int) | serial_number
pub type Numbers = QuestionMap<Int, (), Question, Int>

pub fn ask(key: Int, question: Question) -> Int {
  match question {
    :bit(at) => (key >> at) & 1
    :equals(number) => Int(key == number)
    :at_least(number) => Int(key >= number)
    :serial_number => key
  }
}

// Inserts the keys in rising order. The judge supplies "is it the stored key?".
pub fn chain(size: Size) -> Numbers {
  grow(List.filled_by(size, key => key), (_, stored) => :equals(stored))
}

// Inserts the keys in rising order. The judge supplies the lowest bit in which two differ.
pub fn bitwise(size: Size) -> Numbers {
  grow(List.filled_by(size, key => key), (a, b) => :bit(Position(Int(u64(a ^ b).trailing_zeros()))))
}

// Inserts the keys in a scattered order. The judge supplies the lowest "is it at least …?" that
// separates two, so the tree is shallow, and most tests are taken by a few entries.
pub fn graders(size: Size) -> Numbers {
  grow(List.filled_by(size, at => at * 61_803 % size), (a, b) => :at_least(min(a, b) + 1))
}

fn grow(keys: [Int], separate: fn(Int, Int) -> Question) -> Numbers {
  var map = Numbers.new()
  for key in keys {
    _ = map.find_or_insert(key, (), ask, (a, b) => :separated_by(separate(a, b))) catch _ {
      panic("each test separates different keys")
    }
  }

  map
}

pub fn low_bits(count: Position) -> List<Question> {
  List.filled_by(count, at => Question.bit(Position(at)))
}

pub fn check_keys_are_found(map: Numbers) {
  for id in map.ids() {
    key = map.key(id) else panic("the id was just listed")
    if map.find(key, ask, (a, b) => a == b) != id { panic("a key is lost") }
  }
}

pub fn timed(work: fn()) -> Duration {
  start = Clock.monotonic()
  work()
  Clock.monotonic() - start
}
