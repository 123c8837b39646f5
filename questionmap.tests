import ./fixtures/numbers

// In most of these tests a key is a word, and a test asks for the letter at some position.
type Words = QuestionMap<Text, Int, Int, Char>

fn letter(word: Text, position: Int) -> Char { word.char_list().get(position) else ' ' }

fn first_difference(a: Text, b: Text) -> Verdict<Int> {
  for position in 0..max(a.size, b.size) {
    if letter(a, position) != letter(b, position) { return :separated_by(position) }
  }

  :same
}

fn put(edit map: Words, word: Str, value: Int = 0) -> Insertion {
  map.find_or_insert(word, value, letter, first_difference)
}

fn map_of(words: [Str]) -> (Words, List<Id>) {
  var map = Words.new()
  ids = words.map(word => put(edit map, word).id())
  (map, ids)
}

// Returns an item's candidate, and the tests that were run to find it.
fn lookup(map: Words, word: Str) -> (Id?, List<Int>) {
  var asked = List<Int>()
  id = map.candidate(word, (key, at) => {
    asked.push(at)
    letter(key, at)
  })

  (id, asked)
}

// All that a caller can learn from a map, now or after later calls. Wherever a test says that a
// call changes nothing, it means that this stays the same.
pub data Snapshot<K, V, Test, Outcome> {
  next_id: Id,
  tests: List<Test>,
  entries: List<EntrySnapshot<K, V, Test, Outcome>>,
}

// The outcomes are in the order that the entry took their tests.
pub data EntrySnapshot<K, V, Test, Outcome> {
  id: Id,
  key: K?,
  value: V?,
  path: List<Test>?,
  outcomes: List<(Test, Outcome?)>,
}

pub fn snapshot<K: Copy + Owned, V: Copy + Owned, Test: Key + Copy + Owned, Outcome: Key + Copy + Owned>(
  map: QuestionMap<K, V, Test, Outcome>,
) -> Snapshot<K, V, Test, Outcome> {
  entries = map.ids().map(id => EntrySnapshot {
    id,
    key: copy map.key(id),
    value: copy map.get(id),
    path: map.path(id),
    outcomes: map.tree.answers(id)
      .in_order()
      .map(answer => (copy answer.test, copy map.outcome(id, answer.test))),
  })

  Snapshot { next_id: map.next_id, tests: map.tests(), entries }
}

data Unplugged {}

test "an empty map has no candidate, and a lone entry needs no test" {
  var map = Words.new()
  expect lookup(map, "cat") == (none, []) and map.size() == 0
  cat = put(edit map, "cat", 7).id()
  expect lookup(map, "dog") == (cat, [])
  expect map.key(cat) == "cat" and map.get(cat) == 7 and map.ids() == [cat]
}

test "a separating test becomes a branch" {
  (map, ids) = map_of(["cat", "cot", "cog"])
  expect lookup(map, "cat") == (ids[0], [1])
  expect lookup(map, "cot") == (ids[1], [1, 2])
  expect lookup(map, "cog") == (ids[2], [1, 2])
  expect map.outcome(ids[1], 2) == 't' and map.outcome(ids[0], 2) is none
}

test "a candidate is only found once the caller confirms it" {
  (map, ids) = map_of(["cat", "cot"])
  expect lookup(map, "bat").0 == ids[0]
  expect map.find("bat", letter, (a, b) => a == b) is none
  expect map.find("cat", letter, (a, b) => a == b) == ids[0]
}

test "a confirmed match keeps its value, which can be edited in place" {
  var map = Words.new()
  cat = put(edit map, "cat", 1).id()
  expect put(edit map, "cat", 2) == :matched(cat)
  expect map.size() == 1 and map.get(cat) == 1
  if edit map.get(cat) is some(value) { value += 10 }
  expect map.get(cat) == 11
}

test "an outcome that no entry gave is new, without asking the caller" {
  var map = map_of(["cat", "cot"]).0
  expect lookup(map, "cut") == (none, [1])
  cut = map.find_or_insert("cut", 0, letter, (_, _) => panic("not needed"))
  expect cut is :added(id) and lookup(map, "cut") == (id, [1])
}

test "a test that gives both the same outcome is refused" {
  (before, ids) = map_of(["cat", "cot"])
  var map = copy before
  test = each(1, 2)  // The first is already in the tree.
  expect map.find_or_insert("bat", 0, letter, (_, _) => :separated_by(test)) fails NotSeparating {
    entry,
    outcome,
    ..,
  }
    and entry == ids[0]
    and outcome == letter("cat", test)
  expect snapshot(map) == snapshot(before)
}

test "a refusal's message names the entry, and the refused test isn't listed" {
  var map = numbers.bitwise(2)
  expect numbers.insert(edit map, 3, numbers.ask, (_, _) => :bit(2)) fails NotSeparating(refused)
    and "{refused}" == "the test gives the new item the same outcome as entry #1"
  expect map.tests() == [:bit(0)]
}

// Answers 'a' the first time, and then 'z'.
fn fickle(edit runs: Int) -> Char {
  runs += 1
  if runs == 1 { 'a' } else { 'z' }
}

test "a test that's already in the tree isn't run again, even if it would now separate" {
  var map = map_of(["cat", "cot"]).0, runs = 0
  expect map.find_or_insert(
    "bat",
    0,
    (_, _) => fickle(edit runs),
    (_, _) => :separated_by(1),
  ) fails NotSeparating { .. }
  expect runs == 1
}

fn letter_unless_unplugged(word: Text, position: Int, edit runs_left: Int) -> Char {
  if runs_left == 0 { fail Unplugged {} }
  runs_left -= 1
  letter(word, position)
}

test "a failure of any of an insertion's three runs changes nothing" {
  before = map_of(["cat", "cot"]).0
  var map = copy before, runs_left = each(0..3)
  expect map.find_or_insert(
    "bat",
    0,
    (key, at) => letter_unless_unplugged(key, at, edit runs_left),
    first_difference,
  ) fails Unplugged {}

  expect snapshot(map) == snapshot(before)
}

test "a failure of the judge changes nothing" {
  before = map_of(["cat", "cot"]).0
  var map = copy before
  expect map.find_or_insert("bat", 0, letter, (_, _) => fail Unplugged {}) fails Unplugged {}
  expect snapshot(map) == snapshot(before)
}

test "an entry's path is the tests that a lookup runs" {
  (map, ids) = map_of(["cat", "cot", "cog"])
  expect map.path(ids[0]) == [1] and map.path(ids[2]) == [1, 2]
}

test "the map names a test that separates any two entries" {
  (map, ids) = map_of(["cat", "cot", "cog", "cut"])
  expect map.separator(ids[1], ids[2]) == 2 and map.separator(ids[2], ids[1]) == 2

  // These two were never compared with each other.
  expect map.separator(ids[2], ids[3]) == 1
  expect map.separator(ids[0], ids[0]) is none
}

test "a removal drops the test that it makes needless, even above other tests" {
  (before, ids) = map_of(["cat", "cot", "cog"])
  var map = copy before
  expect map.remove(ids[0]) == ("cat", 0)
  expect lookup(map, "cog") == (ids[2], [2])
  expect map.remove(ids[2]) == ("cog", 0)
  expect lookup(map, "cot") == (ids[1], [])
  expect map.remove(ids[1]) == ("cot", 0)
  expect lookup(map, "cot") == (none, []) and map.size() == 0
}

test "a test stays while it still separates entries" {
  (before, ids) = map_of(["cat", "cot", "cut"])
  var map = copy before
  _ = map.remove(ids[1])
  expect lookup(map, "cut") == (ids[2], [1]) and lookup(map, "cot") == (none, [1])
}

test "a removed entry's id finds nothing, even if its key comes back" {
  (before, ids) = map_of(["cat", "cot"])
  var map = copy before
  gone = ids[1]
  _ = map.remove(gone)
  expect put(edit map, "cot").id() != gone
  expect not map.has(gone) and map.get(gone) is none and map.key(gone) is none
  expect map.path(gone) is none and map.separator(ids[0], gone) is none
  expect map.outcome(gone, 1) is none and map.remove(gone) is none
}

test "an entry doesn't take a dropped test again when it comes back" {
  (before, ids) = map_of(["cat", "cot"])
  var map = copy before, runs_left = 1
  _ = map.remove(ids[1])
  inserted = map.find_or_insert(
    "cut",
    0,
    (key, at) => letter_unless_unplugged(key, at, edit runs_left),
    first_difference,
  )

  expect map.separator(ids[0], inserted.id()) == 1
}

test "recording a test runs it once, and doesn't change the tree" {
  (before, ids) = map_of(["cat", "dog"])
  var map = copy before, runs = 0
  expect map.record(ids[0], 1, (_, _) => fickle(edit runs)) == 'a'
  expect map.record(ids[0], 1, (_, _) => fickle(edit runs)) == 'a' and runs == 1
  expect map.outcome(ids[0], 1) == 'a' and map.path(ids[0]) == [0]
  _ = map.remove(ids[1])
  expect map.record(ids[1], 1, (_, _) => fickle(edit runs)) is none and runs == 1
}

test "a survey that fails keeps what it learned, and the next one does the rest" {
  (before, ids) = map_of(["cat", "dog", "eel"])
  var map = copy before, runs_left = 2
  expect map.survey(
    2,
    (key, at) => letter_unless_unplugged(key, at, edit runs_left),
  ) fails Unplugged {}
  expect map.outcome(ids[1], 2) == 'g' and map.outcome(ids[2], 2) is none
  runs_left = 1
  map.survey(2, (key, at) => letter_unless_unplugged(key, at, edit runs_left))
  expect map.outcome(ids[2], 2) == 'l'
}

test "each test that a stored entry has taken is listed once, even if it's not in the tree" {
  (before, ids) = map_of(["cat", "cot", "cog"])
  var map = copy before
  expect map.tests() == [1, 2] and Words.new().tests() == []
  map.record(ids[0], 0, letter)
  expect map.tests() == [1, 0, 2]
  _ = map.remove(ids[0])
  expect map.tests() == [1, 2] and map.path(ids[1]) == [2]
}

test "the total cost counts each test once for every entry below it" {
  map = map_of(["cat", "cot", "cog"]).0
  expect map.total_cost(at => if at == 1 { 10 } else { 1 }) == 32
  expect map.total_cost(_ => Int.max_value()) == i128(Int.max_value()) * 5
  expect Words.new().total_cost(_ => 1) == 0
}

fn first_letter_is_dear(position: Int) -> Cost {
  if position == 0 { 100 } else { 1 }
}

test "a cheaper test replaces a dear one, once every entry has taken it" {
  (before, ids) = map_of(["cat", "dog", "eel"])
  var map = copy before
  map.record(ids[0], 2, letter)
  map.record(ids[1], 2, letter)
  expect not map.reorganize(first_letter_is_dear)
  map.record(ids[2], 2, letter)
  expect map.reorganize(first_letter_is_dear)
  expect lookup(map, "dog") == (ids[1], [2]) and map.total_cost(first_letter_is_dear) == 3

  // The old outcomes are kept, so the map can go back when the costs change.
  expect map.reorganize(at => at) and lookup(map, "dog") == (ids[1], [0])
}

test "a tree that only costs the same isn't adopted" {
  var map = map_of(["cat", "dog"]).0
  map.survey(2, letter)
  before = copy map
  cost = each(0, 5, Int.max_value())
  expect not map.reorganize(_ => cost) and snapshot(map) == snapshot(before)
}

test "several cheap tests can replace one dear one" {
  (before, ids) = map_of(["axx", "bxy", "cyx", "dyy"])
  var map = copy before
  for position in [1, 2] { map.survey(position, letter) }
  expect map.reorganize(first_letter_is_dear) and map.total_cost(first_letter_is_dear) == 8
  expect map.separator(ids[0], ids[1]) == 2
}

test "a map of no entries, or of one, has nothing to reorganize" {
  var map = Words.new()
  expect not map.reorganize(_ => 1)
  _ = put(edit map, "cat")
  map.survey(0, letter)
  expect not map.reorganize(_ => 1)
}

test "a cheap test is dropped if the dear one after it is enough" {
  var map = Words.new()
  for word in ["ax", "by", "cx", "dy"] {
    _ = map.find_or_insert(
      word,
      0,
      letter,
      (a, b) => :separated_by(if a[1] == b[1] { 0 } else { 1 }),
    )
  }

  expect map.total_cost(first_letter_is_dear) == 404
  expect map.reorganize(first_letter_is_dear) and map.total_cost(first_letter_is_dear) == 400
}

test "a removal can leave a test needless even though it still has two outcomes" {
  (before, ids) = map_of(["aw", "bw", "ax", "by", "bz"])
  var map = copy before
  expect map.separator(ids[0], ids[1]) == 0  // Only these two need it.
  _ = map.remove(ids[1])
  expect map.path(ids[0]) == [0, 1]
  expect map.reorganize(at => at + 1) and map.ids().all(id => map.path(id) == [1])
}

fn first_letter_is_cheap(position: Int) -> Cost {
  if position == 0 { 9 } else { 20 }
}

test "a cheap test that a removal leaves needless is dropped, however many entries are below it" {
  // A word is a square's color, file and rank. Only the red one needs its color to be told apart.
  var map = map_of(["ra1"]).0
  for x, file in ["a", "b", "c", "d"] {
    for rank in 1..=4 {
      color = if (x + rank) % 2 == 0 { "w" } else { "b" }
      _ = put(edit map, "{color}{file}{rank}")
    }
  }

  _ = map.remove(map.ids()[0])
  expect map.total_cost(first_letter_is_cheap) == 16 * (9 + 20 + 20)
  expect map.reorganize(first_letter_is_cheap)
  expect map.total_cost(first_letter_is_cheap) == 16 * (20 + 20)
}
