// The classification tree, and the outcomes that are recorded for each of its entries. It knows
// entries only by their ids, and never runs a test itself.
//
// Questions refer to each other by number, so that nothing recurses, however deep the tree grows.

part forgetting, proofs/paths, proofs/tree

import ./answers { Answers }

// Refers to an entry. A map never gives out the same id twice. Nothing ties an id to its map, so
// use it only with the one that it came from.
pub type Id { number: Int }

Id is Equal
Id is Ordered

Id is Shown {
  fn text(self) -> Text { "#{@number}" }
}

internal fn Id.first() -> Id { Id { number: 0 } }
internal fn Id.next(self) -> Id { Id { number: count_up(@number) } }

// Numbers the ids and the questions. It would take 2^63 insertions to overflow.
internal fn count_up(number: Int) -> Int { number + 1 }

pub type Cost = Int where it >= 0

type Node = leaf(Id) | question(Int)

// Where a node hangs: at the top, or under one outcome of a question.
type Place<Outcome: Key + Copy + Owned> = root | branch(Int, Outcome)

type Question<Test: Key + Copy + Owned, Outcome: Key + Copy + Owned> {
  test: Test,
  branches: Map<Outcome, Node>,
  place: Place<Outcome>,
}

type Leaf<Test: Key + Copy + Owned, Outcome: Key + Copy + Owned> {
  answers: Answers<Test, Outcome>,
  place: Place<Outcome>,
  // The questions above this leaf, along with any that were there and have been dropped.
  route: ProofOnly<List<Int>>,
}

// The nodes are kept apart from the Tree, so that its claims needn't hold in the middle of a
// change.
type Nodes<Test: Key + Copy + Owned, Outcome: Key + Copy + Owned> {
  root: Node?,
  questions: Map<Int, Question<Test, Outcome>>,
  leaves: Map<Id, Leaf<Test, Outcome>>,
}

pub type Tree<Test: Key + Copy + Owned, Outcome: Key + Copy + Owned> {
  nodes: Nodes<Test, Outcome>,
  next_question: Int where it >= 0,
  // This only speeds up forgetting, and forgetting.stet explains it.
  finder: Finder<Test> = :scans(0),
}
  // Each node hangs in one place, and knows which.
  claim every place: Place<Outcome> {
    if @nodes.at(place) is some(node) { @nodes.place_of(node) == place }
  }
  claim every node: Node {
    if @nodes.place_of(node) is some(place) { @nodes.at(place) == node }
  }
  // Every question separates something, and is newer than the one above it, so there's no cycle.
  claim every number: Int {
    if @nodes.test_of(number) is not none {
      @nodes.branch_count(number) >= 2 and 0 <= number < @next_question
    }
  }
  claim every number: Int {
    if @nodes.place_of(:question(number)) is some(:branch(above, _)) { above < number }
  }
  // An entry's recorded outcomes lead from the root along its route, which has no other leaf.
  claim every id: Id {
    if @nodes.leaves.has(id) { @nodes.keeps_to_route(id) }
  }
  claim every id: Id {
    every number in @nodes.route_of(id) { number < @next_question }
  }
  // An index is never out of date.
  claim if @finder is :index(index) { @nodes.is_indexed_by(index) }

// The one entry that some answers don't rule out, if there is one, and those answers.
pub data Walk<Test: Key + Copy + Owned, Outcome: Key + Copy + Owned> {
  candidate: Id?,
  outcomes: Map<Test, Outcome>,
}

// One step in growing a tree again in another shape. See `add`.
pub data Addition<Test> { id: Id, separator: Test? }

pub fn Tree.new() -> Tree<Test, Outcome> {
  claim every id: Id { not result.has(id) }

  Tree { nodes: Nodes { root: none, questions: Map(), leaves: Map() }, next_question: 0 }
}

pub fn Tree.has(self, id: Id) -> Bool { @nodes.leaves.has(id) }

// Lists the entries, oldest first.
pub fn Tree.ids(self) -> List<Id> {
  claim every id: Id { result.has(id) == @has(id) }
  claim every at in 1..result.size { result[at - 1] < result[at] }

  @nodes.leaves.keys().sorted()
}

pub fn Tree.answers(self, id: Id) -> read Answers<Test, Outcome> {
  require @has(id)

  @nodes.leaves[id].answers
}

pub fn Tree.outcome(self, id: Id, test: Test) -> read Outcome? {
  from self

  @nodes.outcome(id, test)
}

// Lists each recorded test once, starting with the oldest entry's.
pub fn Tree.tests(self) -> List<Test> {
  claim every test: Test {
    result.has(test) == any id: Id { @outcome(id, test) is not none }
  }

  claim every test in result { result.count(each => each == test) == 1 }

  var tests = Set<Test>()
  ids = @ids()
  for done, id in ids {
    invariant every test: Test {
      tests.has(test) == any each in ids[..done] { @outcome(each, test) is not none }
    }

    add_tests(edit tests, @answers(id))
  }

  tests.keys()
}

// Adds the tests that an entry has taken, in the order it took them.
fn add_tests<Test: Key + Copy + Owned, Outcome: Key + Copy + Owned>(
  edit tests: Set<Test>,
  answers: Answers<Test, Outcome>,
) {
  claim every test: Test {
    tests.has(test) == ((old tests).has(test) or answers.outcomes.has(test))
  }

  for answer in answers.in_order() { tests.add(answer.test) }
}

// Follows the answers down from the root, and asks for nothing else.
pub fn Tree.walk<Test: Key + Copy + Owned, Outcome: Key + Copy + Owned, E>(
  self,
  answer: fn(Test) -> Outcome fails E,
) -> Walk<Test, Outcome> fails E {
  claim if succeeds and result.candidate is some(id) { @has(id) }

  // Every other entry is ruled out by an answer.
  claim if succeeds {
    every id: Id {
      if @has(id) and @agrees(id, result.outcomes) { result.candidate == id }
    }
  }

  // It asked just the tests on the candidate's path, and got that entry's outcomes.
  claim if succeeds and result.candidate is some(id) {
    has_just(result.outcomes, @path_of(id)) and @has_recorded(id, result.outcomes)
  }

  claim every test: Test {
    if succeeds and result.outcomes.get(test) is some(outcome) { answer(test) returns outcome }
  }

  claim if succeeds { @settles(result.outcomes, result.candidate) }
  claim if succeeds { were_asked(result.outcomes) }
  claim every id: Id {
    if @fits_path(id, answer) { succeeds and result.candidate == id }
  }

  var outcomes = Map<Test, Outcome>(), place: Place<Outcome> = :root
  spec var route: [Int] = []
  loop {
    invariant @nodes.leads_to(outcomes, route, place)
    invariant every id: Id {
      if @has(id) and @agrees(id, outcomes) { @passes(id, place) }
    }

    invariant every id: Id {
      if @passes(id, place) { @has_recorded(id, outcomes) }
    }

    invariant has_just(outcomes, @tests_above(place))
    invariant were_asked(outcomes)
    decreases @questions_below(place)

    proof if @nodes.at(place) is some(:question(number)) {
      @asks_a_new_test(place, number)
    } else {
      @walks_end_at_leaves(place)
    }

    spec way = Way { route, end: place }
    prove @nodes.leads_to(outcomes, way.route, way.end)
    match @nodes.at(place) {
      none => return Walk { candidate: none, outcomes }
      some(:leaf(id)) => return Walk { candidate: id, outcomes }
      some(:question(number)) => {
        test = @nodes.questions[number].test
        prove not outcomes.has(test)  // No path has a test twice.
        outcomes[test] = ask(test, answer)
        prove @tests_above(:branch(number, outcomes[test])) == @tests_above(place) + [test]
        prove every id: Id {
          @passes(id, :branch(number, outcomes[test]))
            == (@passes(id, place) and @outcome(id, test) == outcomes[test])
        }

        spec route = route + [number]
        place = :branch(number, outcomes[test])
      }
    }
  }
}

// Claims can't count the calls of a closure, so a walk makes them all through this.
pub fn ask<Test, Outcome, E>(test: Test, answer: fn(Test) -> Outcome fails E) -> Outcome fails E {
  answer(test)
}

// Lists the tests that lead to an entry, from the root down.
pub fn Tree.path(self, id: Id) -> List<Test> {
  require @has(id)
  claim result == @path_of(id)

  // Climbing is quicker than coming down, since it needn't look up the entry's outcomes.
  var tests = List<Test>(), place = @nodes.leaves[id].place
  prove @nodes.place_of(:leaf(id)) == place
  while place is :branch(number, _) {
    invariant @nodes.at(place) is not none
    invariant @tests_above(place) + tests.reversed() == @path_of(id)
    decreases @questions_above(place)

    question = @nodes.questions[number]
    tests.push(question.test)
    place = question.place
    prove @nodes.place_of(:question(number)) == place
  }

  tests.reverse()
  tests
}

pub fn Tree.total_cost(self, cost_of: pure fn(Test) -> Cost) -> i128 {
  claim result == @cost_of_paths(cost_of)

  var total: i128 = 0
  for id, _ in @nodes.leaves {
    for test in @path(id) { total += cost_of(test) }
  }

  prove total == @nodes.leaves.keys().sum(id => @cost_of_path(id, cost_of))
  proof permutation_sum(@nodes.leaves.keys(), @ids(), id => @cost_of_path(id, cost_of))
  total
}

// Lists what it costs to identify each entry, oldest first.
pub fn Tree.path_costs(self, cost_of: pure fn(Test) -> Cost) -> List<i128> {
  claim result.size == @ids().size
  claim every at, id in @ids() { result[at] == @cost_of_path(id, cost_of) }
  claim result.sum() == @cost_of_paths(cost_of)

  @ids().map(id => @path(id).sum(test => i128(cost_of(test))))
}

// Returns the test at which the paths of two entries part.
pub fn Tree.fork(self, a: Id, b: Id) -> Test {
  require @has(a) and @has(b) and a != b
  claim @outcome(a, result) is some(first)
    and @outcome(b, result) is some(second)
    and first != second

  var place: Place<Outcome> = :root
  loop {
    invariant is_on_route(@nodes.at(place), a, @nodes.route_of(a))
    invariant is_on_route(@nodes.at(place), b, @nodes.route_of(b))
    decreases @questions_below(place)

    some(:question(number)) = @nodes.at(place) else panic("two entries never share a leaf")
    test = @nodes.questions[number].test
    outcome = @nodes.leaves[a].answers.outcomes[test]
    if outcome != @nodes.leaves[b].answers.outcomes[test] { return test }
    place = :branch(number, outcome)
  }
}

// Adds an entry where its outcomes lead, so they have to answer each question on the way. If they
// lead to another entry, the separator has to tell the two apart, and becomes a question.
//
// This and `descend` are inline so that `add_after_walk` can prove their guards.
pub inline fn Tree.add(edit self, id: Id, take outcomes: Map<Test, Outcome>, separator: Test?) {
  require not @has(id)
  claim @has(id) and every test: Test { @outcome(id, test) == (old outcomes).get(test) }
  claim every other: Id { other == id or @is_same_entry(other, old self) }
  claim every rival: Id {
    if (old self).has(rival) and (old self).agrees(rival, old outcomes) {
      separator is some(test) and @extends_path(old self, rival, test, id)
    }
  }

  @finder.discard_index()
  (place, route) = @descend(outcomes)
  leaf = Leaf { answers: Answers.new(outcomes), place, route }
  match @nodes.at(place) {
    some(:leaf(rival)) => {
      test = separator else panic("an entry that meets another needs a separator")
      @add_beside(rival, test, id, leaf)
    }
    else => {
      @nodes.leaves[id] = leaf
      @nodes.hang(place, :leaf(id))
    }
  }
}

// Adds an entry whose outcomes came from a walk. Unlike a plan's, those are proved to be enough.
pub fn Tree.add_after_walk(edit self, id: Id, take outcomes: Map<Test, Outcome>, separator: Test?) {
  proved require not @has(id)
  proved require @settles(outcomes, none) or any rival: Id {
    @settles(outcomes, rival) and separator is some(test) and @separates(test, rival, outcomes)
  }

  claim never panics except [count_up]

  @add(id, outcomes, separator)
}

// Whether a test is among these outcomes, and the entry is recorded as answering it differently.
fn Tree.separates(self, test: Test, id: Id, outcomes: Map<Test, Outcome>) -> Bool {
  outcomes.get(test) is some(ours) and @outcome(id, test) is some(theirs) and ours != theirs
}

// Puts a new question in a rival's place, with the rival and the new leaf below it.
fn Tree.add_beside(edit self, rival: Id, test: Test, id: Id, take leaf: Leaf<Test, Outcome>) {
  proved require not @has(id) and @nodes.at(leaf.place) == :leaf(rival)
  proved require @finder is :scans(_)
  proved require @nodes.leads_to(leaf.answers.outcomes, leaf.route, leaf.place)
  require @separates(test, rival, leaf.answers.outcomes)
  claim never panics except [count_up]
  claim @has(id)
    and every each: Test { @outcome(id, each) == (old leaf).answers.outcomes.get(each) }
  claim every other: Id { other == id or @is_same_entry(other, old self) }
  claim @extends_path(old self, rival, test, id)

  prove @nodes.place_of(:leaf(rival)) == leaf.place and @has(rival)
  number = @next_question
  ours: Place<Outcome> = :branch(number, leaf.answers.outcomes[test])
  theirs: Place<Outcome> = :branch(number, @nodes.leaves[rival].answers.outcomes[test])
  @next_question = count_up(number)
  place = leaf.place
  @nodes.questions[number] = Question { test, branches: Map(), place }
  @nodes.leaves[id] = Leaf { ..leaf, route: proof_only(leaf.route + [number]) }
  @nodes.leaves[rival].route = proof_only(@nodes.leaves[rival].route + [number])
  @nodes.hang(place, :question(number))
  @nodes.hang(theirs, :leaf(rival))
  @nodes.hang(ours, :leaf(id))

  prove (old @nodes).place_of(:leaf(rival)) == place
  prove @nodes.has_new_fork(old @nodes, number, test, rival, theirs, id, ours, old leaf)
  proof routes_survive_fork(old @nodes, @nodes, number, test, rival, theirs, id, ours, old leaf)
  proof @fork_extends_path(old self, number, test, rival, theirs, id, ours, old leaf)
}

// Returns the place that these outcomes lead to, which is empty or holds a leaf.
inline fn Tree.descend(
  self,
  outcomes: Map<Test, Outcome>,
) -> (Place<Outcome>, ProofOnly<List<Int>>) {
  claim @nodes.leads_to(outcomes, result.1, result.0)
  claim @nodes.at(result.0) is not some(:question(_))
  claim if @settles(outcomes, none) { @nodes.at(result.0) is none }
  claim every id: Id {
    if @has(id) and @agrees(id, outcomes) { @nodes.at(result.0) == :leaf(id) }
  }

  var place: Place<Outcome> = :root
  spec var route: [Int] = []
  while @nodes.at(place) is some(:question(number)) {
    invariant every id: Id {
      if @has(id) and @agrees(id, outcomes) { @passes(id, place) }
    }

    invariant every way: Way<Outcome> {
      if @nodes.leads_to(outcomes, way.route, way.end)
          and @nodes.at(way.end) is not some(:question(_)) {
        @nodes.heads_for(place, way.route, way.end)
      }
    }

    decreases @questions_below(place)

    proof @asks_a_new_test(place, number)
    prove every candidate: Id? {
      if @settles(outcomes, candidate) { outcomes.has(@nodes.questions[number].test) }
    }

    spec route = route + [number]
    place = :branch(number, outcomes[@nodes.questions[number].test])
  }

  (place, proof_only(route))
}

// Removes an entry. If its question has only one branch left, that branch takes the question's
// place. No other question loses a branch, so no other becomes needless in that way.
pub fn Tree.remove(edit self, id: Id) {
  require @has(id)
  claim not @has(id)
  claim every other: Id { other == id or @is_same_entry(other, old self) }

  @finder.discard_index()
  leaf = @nodes.leaves.swap_remove(id) else panic("the entry is in the tree")
  prove (old @nodes).place_of(:leaf(id)) == leaf.place and (old @nodes).at(leaf.place) == :leaf(id)
  :branch(number, outcome) = leaf.place else {
    @nodes.root = none
    return
  }

  @nodes.questions[number].branches.swap_remove(outcome)
  prove @nodes.lacks_leaf(old @nodes, id, leaf.place)
  proof routes_survive_removal(old @nodes, @nodes, id, leaf.place)

  question = @nodes.questions[number]
  if question.branches.size == 1 {
    place = question.place
    survivor = question.branches.value_at(0)
    spec before = @nodes
    spec below: Place<Outcome> = :branch(number, question.branches.key_at(0))
    prove before.has_lone_branch(number, place, below, survivor)

    @nodes.questions.swap_remove(number)
    prove @nodes.lacks_question(before, number, below)
    @nodes.hang(place, survivor)
    prove @nodes.skips_question(before, number, place, below, survivor)
    proof routes_survive_skip(before, @nodes, number, place, below, survivor)
  }
}

// Keeps an entry's outcome for a test that it hadn't taken.
pub fn Tree.record(edit self, id: Id, take test: Test, take outcome: Outcome) {
  require @has(id) and @outcome(id, test) is none
  claim @has(id) and every each: Test {
    @outcome(id, each)
      == if each == old test { some(old outcome) } else { (old self).outcome(id, each) }
  }

  claim every other: Id { other == id or @is_same_entry(other, old self) }
  claim every each: Id { @path_of(each) == (old self).path_of(each) }
  claim @ids() == (old self).ids()

  @finder.discard_index()
  @nodes.leaves[id].answers.add(test, outcome)
}

// Grows a second tree from the same entries and outcomes, by the given additions.
pub fn Tree.regrown(self, plan: [Addition<Test>]) -> Tree<Test, Outcome> {
  claim every id: Id { result.is_same_entry(id, self) }

  var grown = Tree<Test, Outcome>.new()
  for step in plan {
    invariant every id: Id {
      if grown.has(id) { grown.is_same_entry(id, self) }
    }

    grown.add(step.id, @answers(step.id).to_map(), step.separator)
  }

  if not @nodes.leaves.all((id, _) => grown.has(id)) { panic("the plan leaves out an entry") }

  grown
}

fn Nodes.outcome(self, id: Id, test: Test) -> read Outcome? {
  from self

  (try @leaves.get(id)).answers.outcomes.get(test)
}

fn Nodes.at(self, place: Place<Outcome>) -> Node? {
  match place {
    :root => @root
    :branch(number, outcome) => (try @questions.get(number)).branches.get(outcome)
  }
}

fn Nodes.hang(edit self, place: Place<Outcome>, node: Node) {
  claim every other: Place<Outcome> {
    @at(other) == if other == place { some(node) } else { (old self).at(other) }
  }

  claim every other: Node {
    @place_of(other) == if other == node { some(place) } else { (old self).place_of(other) }
  }

  claim every number: Int { @test_of(number) == (old self).test_of(number) }
  claim every number: Int {
    @branch_count(number)
      == (old self).branch_count(number)
        + if place is :branch(above, _) and above == number and (old self).at(place) is none {
          1
        } else {
          0
        }
  }

  claim every id: Id { @route_of(id) == (old self).route_of(id) }
  claim every id: Id {
    every test: Test { @outcome(id, test) == (old self).outcome(id, test) }
  }

  match place {
    :root => @root = node
    :branch(number, outcome) => @questions[number].branches[outcome] = node
  }

  match node {
    :leaf(id) => @leaves[id].place = place
    :question(number) => @questions[number].place = place
  }
}

// The claims above are written in terms of these definitions, which are never compiled.

// Whether an entry is in both trees with the same outcomes, or in neither.
pub spec fn Tree.is_same_entry(self, id: Id, other: Tree<Test, Outcome>) -> Bool {
  @has(id) == other.has(id) and every test: Test { @outcome(id, test) == other.outcome(id, test) }
}

// Whether none of these outcomes differs from the entry's, for a test on its path.
pub spec fn Tree.agrees(self, id: Id, outcomes: Map<Test, Outcome>) -> Bool {
  every test: Test {
    if @path_of(id).has(test) and outcomes.has(test) { @outcome(id, test) == outcomes.get(test) }
  }
}

// Whether these outcomes answer each question on their way down, and end at this entry or at none.
pub spec fn Tree.settles(self, outcomes: Map<Test, Outcome>, candidate: Id?) -> Bool {
  any way: Way<Outcome> {
    @nodes.leads_to(outcomes, way.route, way.end)
      and @nodes.at(way.end) == if candidate is some(id) { some(Node.leaf(id)) } else { none }
  }
}

// A place, and the questions above it.
spec data Way<Outcome: Key + Copy + Owned> { route: List<Int>, end: Place<Outcome> }

// Whether all of these outcomes are recorded for the entry.
pub spec fn Tree.has_recorded(self, id: Id, outcomes: Map<Test, Outcome>) -> Bool {
  every test: Test {
    if outcomes.has(test) { @outcome(id, test) == outcomes.get(test) }
  }
}

// Whether each of these outcomes came from one call of `ask`, and there were no other calls.
pub spec fn were_asked<Test: Key + Copy + Owned, Outcome: Key + Copy + Owned>(
  outcomes: Map<Test, Outcome>,
) -> Bool {
  ask.calls.size == outcomes.size and every test: Test {
    if outcomes.get(test) is some(outcome) { ask<Test, Outcome>(test) returned outcome }
  }
}

// The tests of the questions above an entry, from the root down.
pub spec fn Tree.path_of(self, id: Id) -> [Test] {
  leaf = @nodes.leaves.get(id) else return []
  @tests_above(leaf.place)
}

// Whether these answers are an entry's recorded outcomes, for each test on its path.
pub spec fn Tree.fits_path<Test: Key + Copy + Owned, Outcome: Key + Copy + Owned, E>(
  self,
  id: Id,
  answer: fn(Test) -> Outcome fails E,
) -> Bool {
  @has(id) and every test in @path_of(id) {
    answer(test) returns outcome and @outcome(id, test) == outcome
  }
}

// Whether a rival and a new entry both have the rival's earlier path, and then this test.
pub spec fn Tree.extends_path(
  self,
  before: Tree<Test, Outcome>,
  rival: Id,
  test: Test,
  id: Id,
) -> Bool {
  @path_of(rival) == before.path_of(rival) + [test] and @path_of(id) == @path_of(rival)
}

// What it costs to run the tests on every entry's path.
pub spec fn Tree.cost_of_paths(self, cost_of: pure fn(Test) -> Cost) -> Int {
  @ids().sum(id => @cost_of_path(id, cost_of))
}

pub spec fn Tree.cost_of_path(self, id: Id, cost_of: pure fn(Test) -> Cost) -> Int {
  @path_of(id).sum(test => cost_of(test))
}

spec fn Tree.tests_above(self, place: Place<Outcome>) -> [Test] {
  decreases @questions_above(place)

  :branch(number, _) = place else return []
  question = @nodes.questions.get(number) else return []
  @tests_above(question.place) + [question.test]
}

// Whether two entries have the same recorded outcome for each of these tests.
pub spec fn Tree.are_alike(self, a: Id, b: Id, tests: [Test]) -> Bool {
  every test in tests {
    @outcome(a, test) is not none and @outcome(a, test) == @outcome(b, test)
  }
}

// Whether two entries have different recorded outcomes for a test.
pub spec fn Tree.differ(self, a: Id, b: Id, test: Test) -> Bool {
  @outcome(a, test) is some(first) and @outcome(b, test) is some(second) and first != second
}

// Whether there's one outcome for each of these tests, and no others.
pub spec fn has_just<Test: Key + Copy + Owned, Outcome: Key + Copy + Owned>(
  outcomes: Map<Test, Outcome>,
  tests: [Test],
) -> Bool {
  outcomes.size == tests.size and every test: Test { outcomes.has(test) == tests.has(test) }
}

spec fn Nodes.place_of(self, node: Node) -> Place<Outcome>? {
  match node {
    :leaf(id) => @leaves.get(id)?.place
    :question(number) => @questions.get(number)?.place
  }
}

// Whether an entry's outcomes take it from the root, and from each question on its route, to its
// own leaf or to another question on its route.
spec fn Nodes.keeps_to_route(self, id: Id) -> Bool {
  route = @route_of(id)
  is_on_route(@at(:root), id, route) and every number in route {
    if @test_of(number) is some(test) {
      @outcome(id, test) is some(outcome) and is_on_route(@at(:branch(number, outcome)), id, route)
    }
  }
}

spec fn Nodes.route_of(self, id: Id) -> [Int] {
  if @leaves.get(id) is some(leaf) { leaf.route } else { [] }
}

spec fn Nodes.branch_count(self, number: Int) -> Int {
  @questions.get(number)?.branches.size else 0
}

spec fn Nodes.test_of(self, number: Int) -> Test? { @questions.get(number)?.test }

spec fn is_on_route(node: Node?, id: Id, route: [Int]) -> Bool {
  match node {
    none => false
    some(:leaf(found)) => found == id
    some(:question(number)) => route.has(number)
  }
}
