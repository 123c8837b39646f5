// One entry's outcomes, in the order that it took their tests, which is how the map lists them.
//
// A Map has to visit every key to drop one and keep that order. So this lets the last key move into
// the gap, notes where that was, and only sorts the keys again once there are many gaps.

pub type Answers<Test: Key + Copy + Owned, Outcome: Key + Copy + Owned> {
  // These may be out of order.
  pub readonly outcomes: Map<Test, Outcome>,
  gaps: List<Gap>,
}

// The position of an outcome that was dropped, and how many there were until then.
type Gap { at: Int, size: Int }

pub fn Answers.new(take outcomes: Map<Test, Outcome>) -> Answers<Test, Outcome> {
  Answers { outcomes, gaps: [] }
}

// Keeps the outcome of a test that hadn't been taken.
pub fn Answers.add(edit self, take test: Test, take outcome: Outcome) { @outcomes[test] = outcome }

pub fn Answers.forget(edit self, test: Test) {
  claim every each: Test {
    @outcomes.get(each) == if each == test { none } else { (old @outcomes).get(each) }
  }

  at = @outcomes.position(test) else return
  @gaps.push(Gap { at, size: @outcomes.size })
  @outcomes.swap_remove(test)

  // This also frees the room that the dropped outcomes took.
  if @gaps.size > @outcomes.size / 2 { self = Answers.new(@in_order()) }
}

// Lists the tests, in the order they were taken.
pub fn Answers.tests(self) -> List<Test> {
  claim every test: Test { result.has(test) == @outcomes.has(test) }

  if @gaps.is_empty() { return @outcomes.keys() }
  positions = @positions()
  prove every test: Test {
    if @outcomes.position(test) is some(at) { positions.has(at) }
  }

  positions.map(at => @outcomes.key_at(at))
}

// Returns the outcomes, in the order their tests were taken.
pub fn Answers.in_order(self) -> Map<Test, Outcome> {
  claim every test: Test { result.get(test) == @outcomes.get(test) }

  if @gaps.is_empty() { return @outcomes }
  var ordered = Map<Test, Outcome>()
  ordered.reserve(@outcomes.size)
  positions = @positions()
  for done, at in positions {
    invariant every test: Test {
      ordered.get(test)
        == if @outcomes.position(test) is some(each) and positions[..done].has(each) {
          @outcomes.get(test)
        } else {
          none
        }
    }

    ordered[@outcomes.key_at(at)] = @outcomes.value_at(at)
  }

  prove every test: Test {
    if @outcomes.position(test) is some(at) { positions.has(at) }
  }

  ordered
}

// Lists the positions in `outcomes`, in the order their tests were taken.
pub fn Answers.positions(self) -> List<Int> {
  claim every at: Int { result.has(at) == (0 <= at < @outcomes.size) }

  // Each outcome's turn counts those that came before it, dropped or not.
  var turns = List<Int>()
  for dropped, gap in @gaps {
    while turns.size < gap.size { turns.push(turns.size + dropped) }
    _ = turns.swap_remove(gap.at)
  }

  while turns.size < @outcomes.size { turns.push(turns.size + @gaps.size) }
  var positions = List.filled_by(@outcomes.size, at => at)
  if not @gaps.is_empty() { positions.sort_by_int(at => turns[at]) }
  positions
}
