// Times forgetting, and checks its answers. The arguments are the number of entries in a balanced
// map and in a chain, as in `100000 3000`.
import questionmap { QuestionMap, StillNeeded }

// A key is a number. The map only learns about it through these tests.
type Question = bit(Position) | equals(Int) | is_even | is_positive | is_negative
type Numbers = QuestionMap<Int, (), Question, Bool>
type Position = Int where 0 <= it < 64

fn ask(key: Int, question: Question) -> Bool {
  match question {
    :bit(at) => ((key >> at) & 1) == 1
    :equals(number) => key == number
    :is_even => key % 2 == 0
    :is_positive => key > 0
    :is_negative => key < 0
  }
}

fn lowest_different_bit(a: Int, b: Int) -> Question { :bit(Int(u64(a ^ b).trailing_zeros())) }
fn is_stored_key(_item: Int, stored: Int) -> Question { :equals(stored) }

// `expected` is the number of outcomes to be dropped, or none for a refusal.
fn time_forgetting(label: Str, edit map: Numbers, test: Question, expected: Int?) {
  start = Clock.monotonic()
  dropped: Int? = map.forget(test) catch StillNeeded { .. } { none }
  Console.print("  {label}: {(Clock.monotonic() - start).ms()} ms")
  if dropped != expected { panic("forgetting gave the wrong answer") }
}

fn measure(title: Str, size: Int, stand_in: Question, separate: fn(Int, Int) -> Question) {
  Console.print("{title}: {size} entries")
  var map = Numbers.new()
  for key in 0..size {
    _ = map.find_or_insert(key, (), ask, (a, b) => :separated_by(separate(a, b))) catch _ {
      panic("each test separates different keys")
    }
  }

  top = separate(1, 0)
  map.survey(:is_negative, ask)
  time_forgetting("a test that the tree doesn't ask", edit map, :is_negative, size)
  time_forgetting("the first question, which is needed", edit map, top, none)
  map.survey(stand_in, ask)
  time_forgetting("the same, with a stand-in", edit map, top, size)
  for key, id in map.ids() {
    if map.find(key, ask, (a, b) => a == b) != id { panic("a key is lost") }
  }
}

fn main() {
  [balanced, chain] = Env.args() else panic("give the two numbers of entries")
  measure(
    "balanced",
    balanced.to_int() else panic("that's no number"),
    :is_even,
    lowest_different_bit,
  )
  measure("chain", chain.to_int() else panic("that's no number"), :is_positive, is_stored_key)
}
