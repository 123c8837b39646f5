// Drops a test's outcomes from a tree, and keeps that quick when many tests are forgotten in a row.
//
// Forgetting has to find where a test is used. Keeping an index of that up to date would slow every
// other change, so those discard it. Forgetting scans the entries, and counts its scans, until
// they've taken as long as building an index would.

part of tree

// Either the number of scans since the tree's last other change, or the index.
type Finder<Test: Key + Copy + Owned> = scans(Int) | index(Index<Test>)

// Which entries have taken each test, oldest first, and which tests the questions ask.
type Index<Test: Key + Copy + Owned> { takers: Map<Test, List<Id>>, asked: Set<Test> }

// Every change to a tree but forgetting has to call this, or an index would be out of date.
fn Finder.discard_index(edit self) { self = :scans(0) }

// Whether any question asks this test.
pub fn Tree.asks(self, test: Test) -> Bool {
  claim result == any id: Id { @path_of(id).has(test) }

  proof @paths_have_the_questions(test)
  if @finder is :index(index) { return index.asked.has(test) }
  @nodes.questions.any((_, question) => question.test == test)
}

// Drops every outcome of a test that no question asks, and returns how many there were.
pub fn Tree.forget(edit self, test: Test) -> Int {
  require not @asks(test)
  claim result == (old self).ids().count(id => (old self).outcome(id, test) is not none)
  claim every id: Id {
    @has(id) == (old self).has(id) and @path_of(id) == (old self).path_of(id)
  }

  claim every id: Id {
    every each: Test {
      @outcome(id, each) == if each == test { none } else { (old self).outcome(id, each) }
    }
  }

  var finder = @next_finder()
  takers = match edit finder {
    :scans(_) => @ids().filter(id => @outcome(id, test) is not none)
    :index(index) => index.takers.swap_remove(test) else []
  }

  prove takers == @nodes.takers_among(@ids(), test)
  @drop_outcomes(takers, test)
  proof takers_survive_forgetting(old @nodes, @nodes, @ids(), test)
  @finder = finder
  takers.size
}

fn Tree.drop_outcomes(edit self, takers: [Id], test: Test) {
  proved require @finder is :scans(_) and every id in takers { @has(id) }
  proved require every number: Int { @nodes.test_of(number) != test }
  claim @ids() == (old self).ids()
  claim every number: Int { @nodes.test_of(number) == (old @nodes).test_of(number) }
  claim every id: Id {
    @has(id) == (old self).has(id) and @path_of(id) == (old self).path_of(id)
  }

  claim every id: Id {
    every each: Test {
      @outcome(id, each)
        == if each == test and takers.has(id) { none } else { (old self).outcome(id, each) }
    }
  }

  for done, id in takers {
    invariant every each: Id {
      every other: Test {
        @outcome(each, other)
          == if other == test and takers[..done].has(each) {
            none
          } else {
            (old self).outcome(each, other)
          }
      }
    }

    invariant every number: Int { @nodes.test_of(number) != test }

    spec before = @nodes
    @nodes.leaves[id].answers.forget(test)
    proof routes_survive_forgetting(before, @nodes, test)
  }
}

// Takes the finder out for one more call of `forget`, and builds the index if that's due.
fn Tree.next_finder(edit self) -> Finder<Test> {
  claim if result is :index(index) { @nodes.is_indexed_by(index) }
  claim identical(self, Tree { ..old self, finder: :scans(0) })

  match take replace(edit @finder, :scans(0)) {
    :scans(count) => if count < @nodes.outcomes_per_leaf() {
      :scans(count + 1)
    } else {
      :index(@index())
    }
    :index(index) => :index(index)
  }
}

// A scan looks up one outcome for each leaf, so building an index takes about this many scans.
fn Nodes.outcomes_per_leaf(self) -> Int {
  var total = 0
  for _, leaf in @leaves { total += leaf.answers.outcomes.size }
  total / max(@leaves.size, 1)
}

fn Tree.index(self) -> Index<Test> {
  claim @nodes.is_indexed_by(result)

  var takers = Map<Test, List<Id>>()
  ids = @ids()
  for done, id in ids {
    invariant every test: Test {
      listed(takers, test) == @nodes.takers_among(ids[..done], test)
    }

    add_taker(edit takers, id, @answers(id).outcomes)
  }

  Index { takers, asked: Set.of(@nodes.questions.map((_, question) => question.test)) }
}

// Lists an entry as a taker of each test that it has an outcome for.
fn add_taker<Test: Key + Copy + Owned, Outcome: Key + Copy + Owned>(
  edit takers: Map<Test, List<Id>>,
  id: Id,
  outcomes: Map<Test, Outcome>,
) {
  claim every test: Test {
    listed(takers, test) == listed(old takers, test) + if outcomes.has(test) { [id] } else { [] }
  }

  for test, _ in outcomes { takers.get_or_insert(test, []).push(id) }
}

// The claims above are written in terms of these definitions, which are never compiled.

spec fn Nodes.is_indexed_by(self, index: Index<Test>) -> Bool {
  every test: Test {
    listed(index.takers, test) == @takers_among(@leaves.keys().sorted(), test)
      and index.asked.has(test) == any number: Int { @test_of(number) == test }
  }
}

spec fn Nodes.takers_among(self, ids: [Id], test: Test) -> [Id] {
  ids.filter(id => @outcome(id, test) is not none)
}

spec fn listed<Test: Key + Copy + Owned>(takers: Map<Test, List<Id>>, test: Test) -> [Id] {
  if takers.get(test) is some(ids) { ids } else { [] }
}
