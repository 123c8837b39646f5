// Times exploring with all the listed tests on offer. It exits with 1 if that takes half a minute.
import questionmap { Exploration }
import ./numbers { ask, timed }

fn main() -> u8 {
  var map = numbers.graders(100_000), done: Exploration? = none
  time = timed(() => done = map.explore(_ => 1, ask, map.tests(), 1500))
  report = done else panic("it has just explored")
  Console.print("{report} in {time.ms()} ms")
  if report.cost_before != 1_979_596 { panic("the graders have the wrong total") }
  if report.spent > 1500 or report.cost_after > 1_900_000 { panic("exploring did badly") }
  numbers.check_keys_are_found(map)
  if time < 30s { 0 } else { 1 }
}
