// The planner isn't proved, so `regrown` has to refuse any plan that doesn't identify every entry.

import sim
import tasks

const first = Id.first()
const second = first.next()
const third = second.next()

// Test 0 tells the first entry from the others, and test 1 tells those apart. Only they have taken
// it, and all three answer test 2 alike.
fn three_entries() -> Tree<Int, Char> {
  var tree = Tree<Int, Char>.new()
  tree.add(first, Map.of_pairs([(0, 'a'), (2, 'z')]), none)
  tree.add(second, Map.of_pairs([(0, 'b'), (1, 'x'), (2, 'z')]), 0)
  tree.add(third, Map.of_pairs([(0, 'b'), (1, 'y'), (2, 'z')]), 1)
  tree
}

fn regrow(plan: [(Id, Int?)]) -> Tree<Int, Char> {
  three_entries().regrown(plan.map(((id, separator)) => Addition { id, separator }))
}

fn is_refused(plan: [(Id, Int?)]) -> Bool {
  tasks.isolated(() => _ = regrow(plan)) catch tasks.StopReport(_) { return true }
  false
}

test "a tree can be grown again in another order" {
  grown = regrow([(third, none), (first, 0), (second, 1)])
  expect grown.ids().map(id => grown.path(id)) == [[0], [0, 1], [0, 1]]
}

test "a plan is refused if it leaves out an entry, or repeats one" {
  sim.allow_panics(2)
  expect is_refused([(first, none), (second, 0)])
  expect is_refused([(first, none), (second, 0), (third, 1), (third, 1)])
}

test "a plan is refused if a separator is missing, doesn't separate, or isn't on record" {
  sim.allow_panics(3)
  expect is_refused([(first, none), (second, 0), (third, none)])
  expect is_refused([(first, none), (second, 0), (third, 2)])
  expect is_refused([(second, none), (third, 1), (first, 0)])
}
