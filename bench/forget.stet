// Times forgetting, and checks its answers. The arguments are the number of entries in a balanced
// map and in a chain, as in `100000 3000`.
import questionmap { StillNeeded }
import ../fixtures/numbers { Numbers, Question, ask, is_stored_key, lowest_different_bit }
import ./timing { timed }

// `expected` is the number of outcomes to be dropped, or none for a refusal.
fn time_forgetting(label: Str, edit map: Numbers, test: Question, expected: Int?) {
  var dropped: Int? = none
  time = timed(() => dropped = map.forget(test) catch StillNeeded { .. } { none })
  Console.print("  {label}: {time.ms()} ms")
  if dropped != expected { panic("forgetting gave the wrong answer") }
}

fn measure(title: Str, size: Size, stand_in: Question, separate: fn(Int, Int) -> Question) {
  Console.print("{title}: {size} entries")
  keys = numbers.rising_keys(size)
  var map = numbers.grow(keys, separate)
  top = separate(1, 0)
  map.survey(:is_negative, ask)
  time_forgetting("a test that the tree doesn't ask", edit map, :is_negative, size)
  time_forgetting("the first question, which is needed", edit map, top, none)
  map.survey(stand_in, ask)
  time_forgetting("the same, with a stand-in", edit map, top, size)
  if not numbers.finds_just(map, keys) { panic("a key is lost") }
}

fn main() {
  sizes = Env.args().map(arg => Size.of(arg.to_int() else -1) else panic("that's no size"))
  [balanced, chain] = sizes else panic("give the two numbers of entries")
  measure("balanced", balanced, :is_even, lowest_different_bit)
  measure("chain", chain, :is_positive, is_stored_key)
}
