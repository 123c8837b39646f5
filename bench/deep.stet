// Times exploring a chain with 32 offered tests that barely fail to pay. It exits with 1 if that
// takes half a minute, and also three times as long as reorganizing does.
import questionmap { Cost, Exploration }
import ./numbers { Question, ask, timed }

fn cost(question: Question) -> Cost {
  if question is :equals(_) { 1 } else { 115 }
}

fn main() -> u8 {
  var map = numbers.chain(10_000), done: Exploration? = none
  offered = List.filled_by(32, at => Question.at_least(9887 + at))
  yardstick = timed(() => _ = map.reorganize(cost))
  time = timed(() => done = map.explore(cost, ask, offered, 36_800_000))
  report = done else panic("it has just explored")
  Console.print("{report} in {time.ms()} ms, and reorganized in {yardstick.ms()} ms")
  if report.cost_before != 50_004_999 or map.total_cost(cost) > 50_004_999 { panic("wrong total") }
  numbers.check_keys_are_found(map)
  if time < 30s or time < yardstick * 3 { 0 } else { 1 }
}
