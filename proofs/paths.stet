// Derives what's true of every entry's path from the claims on a Tree, so that no change to the
// tree has to prove it again.

part of tree

// An upper limit on the questions above a place, which falls with each step toward the root.
spec fn Tree.questions_above(self, place: Place<Outcome>) -> Int {
  if place is :branch(number, _) and @nodes.questions.has(number) { number + 1 } else { 0 }
}

// Whether an entry's recorded outcomes lead through a place.
spec fn Tree.passes(self, id: Id, place: Place<Outcome>) -> Bool {
  decreases @questions_above(place)

  :branch(number, outcome) = place else return @has(id)
  question = @nodes.questions.get(number) else return false
  @outcome(id, question.test) == outcome and @passes(id, question.place)
}

proof fn Tree.passes_only_its_route(self, id: Id, place: Place<Outcome>) {
  require @passes(id, place)
  decreases @questions_above(place)
  claim @has(id) and is_on_route(@nodes.at(place), id, @nodes.route_of(id))

  if place is :branch(number, _) { @passes_only_its_route(id, @nodes.questions[number].place) }
}

// From any place that an entry passes, its outcomes lead on to its own leaf.
proof fn Tree.reaches_its_leaf(self, id: Id, place: Place<Outcome>) {
  require @passes(id, place)
  decreases @questions_below(place)
  claim @has(id) and @passes(id, @nodes.leaves[id].place)
  claim @tests_above(place).is_prefix_of(@path_of(id))

  @passes_only_its_route(id, place)
  if @nodes.at(place) is some(:question(number)) {
    below: Place<Outcome> =
      :branch(number, @nodes.leaves[id].answers.outcomes[@nodes.questions[number].test])
    @reaches_its_leaf(id, below)
  }
}

// The entries that pass a place are those that answer the tests above it alike.
proof fn Tree.alike_entries_pass(self, a: Id, b: Id, place: Place<Outcome>) {
  require @passes(a, place) and @has(b)
  decreases @questions_above(place)
  claim @passes(b, place) == @are_alike(a, b, @tests_above(place))

  if place is :branch(number, _) { @alike_entries_pass(a, b, @nodes.questions[number].place) }
}

// One of the entries that pass a place, since every branch ends in a leaf.
spec fn Tree.entry_below(self, place: Place<Outcome>) -> Id {
  require @nodes.at(place) is not none
  decreases @questions_below(place)
  claim @has(result) and @passes(result, place)

  match @nodes.at(place) else never {
    :leaf(id) => {
      @reaches_its_leaf(id, :root)
      id
    }
    :question(number) => @entry_below(:branch(number, @nodes.questions[number].branches.key_at(0)))
  }
}

// An entry that reaches a question too, and answers it differently.
spec fn Tree.rival_at(self, id: Id, number: Int) -> Id {
  require @nodes.questions.has(number) and @passes(id, @nodes.questions[number].place)
  claim @has(result) and @passes(result, @nodes.questions[number].place)
  claim @differ(id, result, @nodes.questions[number].test)

  question = @nodes.questions[number]
  @passes_only_its_route(id, question.place)
  prove @nodes.place_of(:question(number)) == question.place and @nodes.branch_count(number) >= 2
  first = question.branches.key_at(0)
  other = if @outcome(id, question.test) == first { question.branches.key_at(1) } else { first }
  @entry_below(:branch(number, other))
}

proof fn Tree.no_needless_test_above(self, id: Id, place: Place<Outcome>, at: Int) {
  require @passes(id, place) and 0 <= at < @tests_above(place).size
  decreases @questions_above(place)
  claim any other: Id {
    @are_alike(id, other, @tests_above(place)[..at]) and @differ(id, other, @tests_above(place)[at])
  }

  if place is :branch(number, _) {
    above = @nodes.questions[number].place
    if at < @tests_above(above).size {
      @no_needless_test_above(id, above, at)
    } else {
      @alike_entries_pass(id, @rival_at(id, number), above)
    }
  }
}

// An entry that doesn't pass a place left the way there at some test.
proof fn Tree.parts_from(self, id: Id, other: Id, place: Place<Outcome>) {
  require @passes(id, place) and @has(other) and not @passes(other, place)
  decreases @questions_above(place)
  claim any test in @tests_above(place) { @differ(id, other, test) }

  if place is :branch(number, _) {
    above = @nodes.questions[number].place
    if @passes(other, above) {
      @passes_only_its_route(other, above)
    } else {
      @parts_from(id, other, above)
    }
  }
}

// A path tells its entry from every other, and has no needless test.
pub proof fn Tree.path_identifies(self, id: Id) {
  require @has(id)
  claim every other: Id {
    if @has(other) and other != id {
      any test in @path_of(id) { @differ(id, other, test) }
    }
  }

  claim every at, test in @path_of(id) {
    any other: Id {
      @are_alike(id, other, @path_of(id)[..at]) and @differ(id, other, test)
    }
  }

  place = @nodes.leaves[id].place
  @reaches_its_leaf(id, :root)
  prove @nodes.place_of(:leaf(id)) == place
  prove every other: Id {
    if @has(other) and other != id {
      any test in @path_of(id) { @differ(id, other, test) }
    }
  } by {
    if @passes(other, place) {
      @passes_only_its_route(other, place)
    } else {
      @parts_from(id, other, place)
    }
  }

  prove every at, test in @path_of(id) {
    any other: Id {
      @are_alike(id, other, @path_of(id)[..at]) and @differ(id, other, test)
    }
  } by {
    @no_needless_test_above(id, place, at)
  }
}

// An entry passes the place where its leaf hangs, and no other place that has no question.
proof fn Tree.walks_end_at_leaves(self, place: Place<Outcome>) {
  require @nodes.at(place) is not some(:question(_))
  claim every id: Id { @passes(id, place) == (@nodes.at(place) == :leaf(id)) }
  claim if @nodes.at(place) is some(:leaf(id)) { @tests_above(place) == @path_of(id) }

  if @nodes.at(place) is some(:leaf(id)) { @reaches_its_leaf(id, :root) }
  prove every id: Id {
    if @passes(id, place) { @nodes.at(place) == :leaf(id) }
  } by {
    @passes_only_its_route(id, place)
  }
}

// A question's test isn't asked above it, and is on the path of every entry that reaches it.
proof fn Tree.asks_a_new_test(self, place: Place<Outcome>, number: Int) {
  require @nodes.at(place) == :question(number)
  claim not @tests_above(place).has(@nodes.questions[number].test)
  claim every id: Id {
    if @passes(id, place) { @path_of(id).has(@nodes.questions[number].test) }
  }

  test = @nodes.questions[number].test
  first = @entry_below(place)
  @alike_entries_pass(first, @rival_at(first, number), place)
  prove every id: Id {
    if @passes(id, place) { @path_of(id).has(test) }
  } by {
    @passes_only_its_route(id, place)
    @reaches_its_leaf(id, :branch(number, @nodes.leaves[id].answers.outcomes[test]))
  }
}

pub proof fn Tree.paths_are_recorded(self) {
  claim every id: Id { @are_alike(id, id, @path_of(id)) } by {
    if @has(id) {
      @reaches_its_leaf(id, :root)
      @alike_entries_pass(id, id, @nodes.leaves[id].place)
    }
  }
}

// A change that moves no question leaves the tests above each place as they were.
proof fn Tree.has_same_tests_above(self, before: Tree<Test, Outcome>, place: Place<Outcome>) {
  require if place is :branch(number, _) { before.nodes.questions.has(number) }
  require every number: Int {
    if before.nodes.questions.has(number) {
      @nodes.test_of(number) == before.nodes.test_of(number)
        and @nodes.place_of(:question(number)) == before.nodes.place_of(:question(number))
    }
  }

  decreases before.questions_above(place)
  claim @tests_above(place) == before.tests_above(place)

  if place is :branch(number, _) {
    @has_same_tests_above(before, before.nodes.questions[number].place)
  }
}

proof fn Tree.fork_extends_path(
  self,
  before: Tree<Test, Outcome>,
  number: Int,
  test: Test,
  rival: Id,
  theirs: Place<Outcome>,
  id: Id,
  ours: Place<Outcome>,
  leaf: Leaf<Test, Outcome>,
) {
  require @nodes.has_new_fork(before.nodes, number, test, rival, theirs, id, ours, leaf)
  require before.nodes.at(leaf.place) == :leaf(rival)
    and before.nodes.test_of(number) is none
    and id != rival
  require theirs is :branch(above, _) and above == number
  require ours is :branch(above, _) and above == number
  claim @extends_path(before, rival, test, id)

  @has_same_tests_above(before, leaf.place)
  prove @nodes.place_of(:leaf(rival)) == theirs and @nodes.place_of(:leaf(id)) == ours
}

proof fn Tree.some_question_asks(self, place: Place<Outcome>, test: Test) {
  require @tests_above(place).has(test)
  decreases @questions_above(place)
  claim any number: Int { @nodes.test_of(number) == test }

  if place is :branch(number, _) and @nodes.test_of(number) != test {
    @some_question_asks(@nodes.questions[number].place, test)
  }
}

// A test is on some entry's path exactly when some question asks it.
proof fn Tree.paths_have_the_questions(self, test: Test) {
  claim every id: Id {
    if @path_of(id).has(test) {
      any number: Int { @nodes.test_of(number) == test }
    }
  } by {
    @some_question_asks(@nodes.leaves[id].place, test)
  }

  claim every number: Int {
    if @nodes.test_of(number) == test {
      any id: Id { @path_of(id).has(test) }
    }
  } by {
    place = @nodes.questions[number].place
    @asks_a_new_test(place, number)
    prove @path_of(@entry_below(place)).has(test)
  }
}
