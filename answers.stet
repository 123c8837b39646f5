// One entry's outcomes, in the order that it took their tests, which is how the map lists them.
//
// A Map has to visit every key to drop one and keep that order. So this lets the last key move into
// the gap, notes where that was, and only sorts the keys again once there are many gaps.

pub type Answers<Test: Key + Copy + Owned, Outcome: Key + Copy + Owned> {
  // This is for looking an outcome up. It may be out of order, so use `in_order` to read them all.
  pub readonly outcomes: Map<Test, Outcome>,
  gaps: List<Gap>,
}

// The position of an outcome that was dropped, and how many there were until then.
type Gap { at: Int, size: Int }

// A test and its outcome, borrowed from an entry's answers, since either may be large.
pub data Answer<Test, Outcome> { test: read Test, outcome: read Outcome }

pub fn Answers.new(take outcomes: Map<Test, Outcome>) -> Answers<Test, Outcome> {
  Answers { outcomes, gaps: [] }
}

// Keeps the outcome of a test that hadn't been taken.
pub fn Answers.add(edit self, take test: Test, take outcome: Outcome) { @outcomes[test] = outcome }

pub fn Answers.forget(edit self, test: Test) {
  claim every each: Test {
    @outcomes.get(each) == if each == test { none } else { (old @outcomes).get(each) }
  }

  at = @outcomes.position(test) else return
  @gaps.push(Gap { at, size: @outcomes.size })
  @outcomes.swap_remove(test)

  // This also frees the room that the dropped outcomes took.
  if @gaps.size > @outcomes.size / 2 { self = Answers.new(@to_map()) }
}

// Lists the answers, in the order their tests were taken.
pub fn Answers.in_order(self) -> List<Answer<Test, Outcome>> {
  claim every test: Test {
    @outcomes.has(test) == any answer in result { answer.test == test }
  }

  if @gaps.is_empty() { return List.filled_by(@outcomes.size, at => @answer_at(at)) }
  positions = @positions()
  prove every test: Test {
    if @outcomes.position(test) is some(at) { positions.has(at) }
  }

  positions.map(at => @answer_at(at))
}

fn Answers.answer_at(self, at: Int) -> Answer<Test, Outcome> {
  Answer { test: @outcomes.key_at(at), outcome: @outcomes.value_at(at) }
}

// Copies the outcomes in a form that `new` can take, so that a new Answers keeps their order.
pub fn Answers.to_map(self) -> Map<Test, Outcome> {
  claim every test: Test { result.get(test) == @outcomes.get(test) }

  if @gaps.is_empty() { return @outcomes }
  var ordered = Map<Test, Outcome>()
  ordered.reserve(@outcomes.size)
  positions = @positions()
  for done, at in positions {
    invariant every test: Test {
      ordered.get(test)
        == if @outcomes.position(test) is some(each) and positions[..done].has(each) {
          @outcomes.get(test)
        } else {
          none
        }
    }

    ordered[@outcomes.key_at(at)] = @outcomes.value_at(at)
  }

  prove every test: Test {
    if @outcomes.position(test) is some(at) { positions.has(at) }
  }

  ordered
}

// Lists the positions in `outcomes`, in the order their tests were taken.
fn Answers.positions(self) -> List<Int> {
  claim every at: Int { result.has(at) == (0 <= at < @outcomes.size) }

  turns = @turns()
  var positions = List.filled_by(@outcomes.size, at => at)
  positions.sort_by_int(at => turns[at])
  positions
}

// Returns the turn of the outcome at each position, which is how many were added before it, whether
// or not they've been dropped since.
//
// It replays the Map's history on a list of turns. Before each gap, it adds turns until the list is
// as long as the Map then was. A new outcome went at the end, so its turn is the size of the list
// plus the number that had been dropped. Then it drops the gap's turn just as the Map dropped its
// key, by moving the last one into its place.
//
// Say that A, B and C are added, A is dropped, and D is added. The Map goes from A B C to C B and
// then C B D, and the list goes from 0 1 2 to 2 1 and then 2 1 3. So the order is B, C, D.
fn Answers.turns(self) -> List<Int> {
  var turns = List<Int>()
  for dropped, gap in @gaps {
    while turns.size < gap.size { turns.push(turns.size + dropped) }
    _ = turns.swap_remove(gap.at)
  }

  // These were added after the last gap.
  while turns.size < @outcomes.size { turns.push(turns.size + @gaps.size) }
  turns
}
