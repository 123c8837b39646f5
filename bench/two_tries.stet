// Times following a refusal's advice. It exits with 1 if the two tries take 5 s. The argument is
// the number of bits in a key, as in `14`.
import questionmap { StillNeeded }
import ../fixtures/numbers { Position, ask }
import ./timing { timed }

fn main() -> u8 {
  bits = Position.of(Env.args().first()?.to_int() else -1) else panic("give the number of bits")
  var map = numbers.bitwise(Size(1 << bits)), tries = 0, dropped = 0
  time = timed(
    () => while dropped == 0 {
      tries += 1
      dropped = map.forget(:bit(Position(bits - 1))) catch StillNeeded { groups } {
        for id in groups.flat_map(group => group) { map.record(id, :serial_number, ask) }
        0
      }
    }
  )

  Console.print("{tries} tries dropped {dropped} outcomes in {time.ms()} ms")
  numbers.check_keys_are_found(map)
  if tries == 2 and dropped == map.size() and time < 5s { 0 } else { 1 }
}
