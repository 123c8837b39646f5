// Says where on a path exploring weighs all its tests against the question that's there already.
//
// In a deep tree, a group of rows is nearly the same from one level to the next, and weighing every
// test at each would take many times as long as reorganizing. So the questions are kept as they are
// until they've ruled out a fair part of the rows, or added a fair part to what the rows pay. That
// delays a better test by little, and never in a small group or near the top.
import ../tree { Cost }

// A fair part is one in this many.
const parts = 16

// Each group inherits its parent's.
pub type Pace { paid: i128 = 0, due_paid: i128 = 0, due_size: Int = Int.max_value() }

pub fn Pace.new() -> Pace { Pace {} }

// Returns whether to weigh the tests in a group of this size, whose own question has this cost. If
// so, the wait starts again.
pub fn Pace.take_turn(edit self, size: Size, cost: Cost) -> Bool {
  if size > @due_size and @paid + cost <= @due_paid { return false }
  @due_size = size - size / parts
  @due_paid = @paid + @paid / parts
  true
}

// Returns the pace below a question.
pub fn Pace.after(self, cost: Cost) -> Pace { Pace { ..self, paid: @paid + cost } }
