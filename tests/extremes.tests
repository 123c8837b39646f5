// What generated steps never reach: a very deep tree, and keys and values that can't be copied.
import questionmap { QuestionMap }

// A test asks whether a number is below some limit.
fn is_below(number: Int, limit: Int) -> Bool { number < limit }

test "a chain a thousand questions deep is searched, balanced and emptied" {
  set_time_limit(120s)
  var map = QuestionMap<Int, (), Int, Bool>.new()
  ids = List.filled_by(1024, number => {
    map.find_or_insert(number, (), is_below, (item, _) => :separated_by(item)).id()
  })

  expect map.path(ids[1023])?.size == 1023 and map.separator(ids[1022], ids[1023]) == 1023
  for limit in 64..1024 by 64 { map.survey(limit, is_below) }
  expect map.reorganize(_ => 1)

  // Four surveyed tests pick a block of 64. Each block stays a chain, since its lower entries never
  // took its higher tests.
  chain = 63 * 64 / 2 + 63
  expect map.total_cost(_ => 1) == 1024 * 4 + 16 * chain
  for number, id in ids {
    expect map.candidate(number, is_below) == id
    _ = map.remove(id)
  }

  expect map.candidate(0, is_below) is none
}

// Neither copied nor compared, like a connection to a real device.
unique type Sealed { secret: Int }

test "keys and values needn't be copied, compared or hashed" {
  var map = QuestionMap<Sealed, Sealed, Text, Text>.new()
  for secret in [1, 2] {
    _ = map.find_or_insert(
      Sealed { secret },
      Sealed { secret: secret * 10 },
      (key, question) => "{question} {key.secret}",
      (_, _) => :separated_by("who?"),
    )
  }

  (key, value) = map.remove(map.ids()[1]) else panic("it was stored")
  expect key.secret == 2 and value.secret == 20
}
