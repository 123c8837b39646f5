// Finds other recorded tests to stand in for one that's being forgotten.
import ./builder { Group, lay_out, most_telling_test, usable_tests }
import ./layout { Layout, first_test }
import ./table { Table }

// Every set of rows that only the unwanted test splits, and that isn't part of a larger one.
pub data Inseparable { groups: List<Layout> }

// Puts the most telling of the other tests wherever a tree asks the unwanted one, and keeps the
// rest of its questions.
//
// It only fails if no tree can do without that test. No choice on the way down is to blame, since a
// tree that tells some rows apart does so for any part of them too. Nor does any other question
// part a set that the failure should name, since its rows would all have taken that test, and so
// answer it alike.
pub fn replace_test(table: Table, unwanted: Int, take layout: Layout) -> Layout fails Inseparable {
  var groups = List<Layout>()
  replaced = lay_out(table, Group { members: layout, ruled_out: Set.of([unwanted]) }, group => {
    first = first_test(group.members)
    if first != unwanted { return first }
    if not usable_tests(table, edit group).is_empty() {
      return most_telling_test(table, edit group)
    }

    // The new tree will be thrown away, but the layout has to go on to find the other groups. Only
    // the unwanted test gets it past this one. No path asks a test twice, so nothing below here is
    // named again.
    groups.push(group.members)
    unwanted
  })

  if not groups.is_empty() { fail Inseparable { groups } }
  replaced
}
