// Says what each change does to the nodes, and why every entry still keeps to its route afterward.

part of tree

// An upper limit on the questions from a place down, which falls with each step of a walk.
spec fn Tree.questions_below(self, place: Place<Outcome>) -> Int {
  if @nodes.at(place) is some(:question(number)) { @next_question - number } else { 0 }
}

// Whether these outcomes lead from the root to a place, through just the questions on the route.
spec fn Nodes.leads_to(
  self,
  outcomes: Map<Test, Outcome>,
  route: [Int],
  end: Place<Outcome>,
) -> Bool {
  (if end is :branch(above, _) { @questions.has(above) })
    and @heads_for(:root, route, end)
    and every number in route {
      @test_of(number) is some(test)
        and outcomes.get(test) is some(outcome)
        and @heads_for(:branch(number, outcome), route, end)
    }
}

spec fn Nodes.heads_for(self, place: Place<Outcome>, route: [Int], end: Place<Outcome>) -> Bool {
  place == end or (@at(place) is some(:question(number)) and route.has(number))
}

spec fn Nodes.all_keep_to_routes(self) -> Bool {
  every id: Id {
    if @leaves.has(id) { @keeps_to_route(id) }
  }
}

// Whether an entry is in both with the same route and outcomes, or in neither.
spec fn Nodes.has_same_leaf(self, before: Nodes<Test, Outcome>, id: Id) -> Bool {
  @leaves.has(id) == before.leaves.has(id)
    and @route_of(id) == before.route_of(id)
    and every test: Test { @outcome(id, test) == before.outcome(id, test) }
}

// Adding an entry beside a rival.

spec fn Nodes.has_new_fork(
  self,
  before: Nodes<Test, Outcome>,
  number: Int,
  test: Test,
  rival: Id,
  theirs: Place<Outcome>,
  id: Id,
  ours: Place<Outcome>,
  leaf: Leaf<Test, Outcome>,
) -> Bool {
  (every other: Int {
    @test_of(other) == if other == number { some(test) } else { before.test_of(other) }
  })
    and (every other: Place<Outcome> {
      @at(other)
        == if other == ours {
          some(Node.leaf(id))
        } else if other == theirs {
          some(Node.leaf(rival))
        } else if other == leaf.place {
          some(Node.question(number))
        } else {
          before.at(other)
        }
    })
    and (every other: Node {
      @place_of(other)
        == if other == :leaf(id) {
          some(ours)
        } else if other == :leaf(rival) {
          some(theirs)
        } else if other == :question(number) {
          some(leaf.place)
        } else {
          before.place_of(other)
        }
    })
    and (every other: Id {
      other == id or other == rival or @has_same_leaf(before, other)
    })
    and @route_of(id) == leaf.route + [number]
    and @route_of(rival) == before.route_of(rival) + [number]
    and every each: Test {
      @outcome(id, each) == leaf.answers.outcomes.get(each)
        and @outcome(rival, each) == before.outcome(rival, each)
    }
}

proof fn routes_survive_fork<Test: Key + Copy + Owned, Outcome: Key + Copy + Owned>(
  before: Nodes<Test, Outcome>,
  after: Nodes<Test, Outcome>,
  number: Int,
  test: Test,
  rival: Id,
  theirs: Place<Outcome>,
  id: Id,
  ours: Place<Outcome>,
  leaf: Leaf<Test, Outcome>,
) {
  require before.all_keep_to_routes()
    and before.leads_to(leaf.answers.outcomes, leaf.route, leaf.place)
  require before.at(leaf.place) == :leaf(rival)
    and before.leaves.has(rival)
    and not before.leaves.has(id)
  require before.test_of(number) is none
    and every other: Id { not before.route_of(other).has(number) }
  require leaf.answers.outcomes.get(test) is some(outcome) and ours == :branch(number, outcome)
  require before.outcome(rival, test) is some(outcome) and theirs == :branch(number, outcome)
  require ours != theirs
  require after.has_new_fork(before, number, test, rival, theirs, id, ours, leaf)
  claim after.all_keep_to_routes()

  prove after.keeps_to_route(id)
  prove before.keeps_to_route(rival)
  prove after.keeps_to_route(rival)
  prove every other: Id {
    if before.leaves.has(other) and other != rival { after.keeps_to_route(other) }
  }
}

// Removing a leaf.

spec fn Nodes.lacks_leaf(
  self,
  before: Nodes<Test, Outcome>,
  id: Id,
  place: Place<Outcome>,
) -> Bool {
  (every other: Place<Outcome> {
    @at(other) == if other == place { none } else { before.at(other) }
  })
    and (every other: Node {
      @place_of(other) == if other == :leaf(id) { none } else { before.place_of(other) }
    })
    and (every other: Int { @test_of(other) == before.test_of(other) })
    and not @leaves.has(id)
    and every other: Id { other == id or @has_same_leaf(before, other) }
}

proof fn routes_survive_removal<Test: Key + Copy + Owned, Outcome: Key + Copy + Owned>(
  before: Nodes<Test, Outcome>,
  after: Nodes<Test, Outcome>,
  id: Id,
  place: Place<Outcome>,
) {
  require before.all_keep_to_routes() and before.at(place) == :leaf(id)
  require after.lacks_leaf(before, id, place)
  claim after.all_keep_to_routes()
}

// Dropping a question that has one branch left.

spec fn Nodes.has_lone_branch(
  self,
  number: Int,
  place: Place<Outcome>,
  below: Place<Outcome>,
  survivor: Node,
) -> Bool {
  @place_of(:question(number)) == place
    and @at(place) == :question(number)
    and @at(below) == survivor
    and @place_of(survivor) == below
    and (below is :branch(above, _) and above == number)
    and every outcome: Outcome {
      @at(:branch(number, outcome)) is none or below == :branch(number, outcome)
    }
}

spec fn Nodes.lacks_question(
  self,
  before: Nodes<Test, Outcome>,
  number: Int,
  below: Place<Outcome>,
) -> Bool {
  (every other: Place<Outcome> {
    @at(other) == if other == below { none } else { before.at(other) }
  })
    and (every other: Node {
      @place_of(other) == if other == :question(number) { none } else { before.place_of(other) }
    })
    and (every other: Int {
      @test_of(other) == if other == number { none } else { before.test_of(other) }
    })
    and every id: Id { @has_same_leaf(before, id) }
}

spec fn Nodes.skips_question(
  self,
  before: Nodes<Test, Outcome>,
  number: Int,
  place: Place<Outcome>,
  below: Place<Outcome>,
  survivor: Node,
) -> Bool {
  (every other: Place<Outcome> {
    @at(other)
      == if other == place {
        some(survivor)
      } else if other == below {
        none
      } else {
        before.at(other)
      }
  })
    and (every other: Int {
      @test_of(other) == if other == number { none } else { before.test_of(other) }
    })
    and every id: Id { @has_same_leaf(before, id) }
}

proof fn routes_survive_skip<Test: Key + Copy + Owned, Outcome: Key + Copy + Owned>(
  before: Nodes<Test, Outcome>,
  after: Nodes<Test, Outcome>,
  number: Int,
  place: Place<Outcome>,
  below: Place<Outcome>,
  survivor: Node,
) {
  require before.all_keep_to_routes() and before.has_lone_branch(number, place, below, survivor)
  require after.skips_question(before, number, place, below, survivor)
  claim after.all_keep_to_routes()

  prove every id: Id {
    if before.leaves.has(id) and before.route_of(id).has(number) {
      is_on_route(survivor, id, before.route_of(id))
    }
  }
}

// Dropping outcomes of a test that no question asks.

proof fn routes_survive_forgetting<Test: Key + Copy + Owned, Outcome: Key + Copy + Owned>(
  before: Nodes<Test, Outcome>,
  after: Nodes<Test, Outcome>,
  test: Test,
) {
  require before.all_keep_to_routes()
  require every place: Place<Outcome> { after.at(place) == before.at(place) }
  require every number: Int {
    after.test_of(number) == before.test_of(number) and before.test_of(number) != test
  }

  require every id: Id {
    after.leaves.has(id) == before.leaves.has(id)
      and after.route_of(id) == before.route_of(id)
      and every other: Test {
        other == test or after.outcome(id, other) == before.outcome(id, other)
      }
  }

  claim after.all_keep_to_routes()
}

proof fn takers_survive_forgetting<Test: Key + Copy + Owned, Outcome: Key + Copy + Owned>(
  before: Nodes<Test, Outcome>,
  after: Nodes<Test, Outcome>,
  ids: [Id],
  test: Test,
) {
  require every id: Id {
    every each: Test {
      after.outcome(id, each) == if each == test { none } else { before.outcome(id, each) }
    }
  }

  claim after.takers_among(ids, test) == []
  claim every each: Test {
    each == test or after.takers_among(ids, each) == before.takers_among(ids, each)
  }
}
