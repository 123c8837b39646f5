// Times exploring with about as many tests on offer as there are entries. Its own work should be in
// step with the map's size and the runs that it makes, however many tests are offered. It exits
// with 1 if a call takes half a minute, or much longer than those explain.
import questionmap { Cost, Exploration }
import ../fixtures/numbers { Numbers, Question, ask }
import ./timing { timed }

// What choosing and learning from one run may take.
const time_per_run = 10us

fn flat(_question: Question) -> Cost { 1 }

// No cost is 1, so some of a budget can be left that buys little.
fn varied(question: Question) -> Cost {
  match question {
    :equals(number) | :at_least(number) => Cost(2 + (number * 7919).floor_mod(19))
    else => 10
  }
}

// Offers the listed tests, and then these others. The total has to end at `highest` or lower.
fn is_quick(
  title: Str,
  take map: Numbers,
  cost_of: pure fn(Question) -> Cost,
  others: [Question],
  budget: Cost,
  highest: Int,
) -> Bool {
  var reorganized = copy map, done: Exploration? = none
  yardstick = timed(() => _ = reorganized.reorganize(cost_of))
  time = timed(() => done = map.explore(cost_of, ask, map.tests() + others, budget))
  report = done else panic("it has just explored")
  Console.print("{title}: {report} in {time.ms()} ms, and reorganized in {yardstick.ms()} ms")
  if report.spent > budget or report.cost_after > highest { panic("exploring did badly") }
  numbers.check_keys_are_found(map)
  time < 30s and time < yardstick * 10 + time_per_run * report.runs
}

fn main() -> u8 {
  graders = numbers.scattered_graders(100_000)
  if graders.total_cost(flat) != 1_979_596 { panic("the graders have the wrong total") }
  bits = numbers.low_bits(14)
  marks = List.filled_by(20_000, mark => Question.at_least(mark))
  results = [
    is_quick("100,000 graders", graders, flat, [], 1500, 1_900_000),
    is_quick("a large budget", numbers.scattered_graders(10_000), flat, [], 1_000_000, 150_000),
    is_quick(
      "a few new tests",
      numbers.scattered_graders(10_000),
      varied,
      bits,
      1_500_000,
      1_000_000,
    ),
    is_quick("many new tests", numbers.bitwise(20_000), varied, marks, 20_000, 3_000_000),
    is_quick("a chain", numbers.chain(4000), varied, [], 1_000_000_000, 90_000_000),
    is_quick("a chain and bits", numbers.chain(4000), flat, bits, 100_000, 100_000),
  ]

  if results.all(is_ok => is_ok) { 0 } else { 1 }
}
