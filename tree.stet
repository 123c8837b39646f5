// The classification tree, and the outcomes that are recorded for each of its entries. It knows
// entries only by their ids, and never runs a test itself.
//
// Questions refer to each other by number, so that nothing recurses, however deep the tree grows.

// Refers to an entry. A map never gives out the same id twice. Nothing ties an id to its map, so
// use it only with the one that it came from.
pub type Id { number: Int }

Id is Equal
Id is Ordered

Id is Shown {
  fn text(self) -> Text { "#{@number}" }
}

pub fn Id.first() -> Id { Id { number: 0 } }
pub fn Id.next(self) -> Id { Id { number: @number + 1 } }

pub type Cost = Int where it >= 0

type Node = leaf(Id) | question(Int)

// Where a node hangs: at the top, or under one outcome of a question.
type Place<Outcome: Key + Copy + Owned> = root | branch(Int, Outcome)

type Question<Test: Key + Copy + Owned, Outcome: Key + Copy + Owned> {
  test: Test,
  branches: Map<Outcome, Node>,
  place: Place<Outcome>,
}

type Leaf<Test: Key + Copy + Owned, Outcome: Key + Copy + Owned> {
  outcomes: Map<Test, Outcome>,
  place: Place<Outcome>,
}

pub type Tree<Test: Key + Copy + Owned, Outcome: Key + Copy + Owned> {
  root: Node?,
  questions: Map<Int, Question<Test, Outcome>>,
  leaves: Map<Id, Leaf<Test, Outcome>>,
  next_question: Int,
}

// One step in growing a tree again in another shape. See `add`.
pub data Addition<Test> { id: Id, separator: Test? }

pub fn Tree.new() -> Tree<Test, Outcome> {
  Tree { root: none, questions: Map(), leaves: Map(), next_question: 0 }
}

// Lists the entries, oldest first.
pub fn Tree.ids(self) -> List<Id> { @leaves.keys().sorted() }

pub fn Tree.outcomes(self, id: Id) -> read Map<Test, Outcome> {
  require @leaves.has(id)

  @leaves[id].outcomes
}

pub fn Tree.outcome(self, id: Id, test: Test) -> read Outcome? {
  from self

  (try @leaves.get(id)).outcomes.get(test)
}

// Follows the answers down from the root. Returns none if no entry has answered that way.
pub fn Tree.walk<Test: Key + Copy + Owned, Outcome: Key + Copy + Owned, E>(
  self,
  answer: fn(Test) -> Outcome fails E,
) -> Id? fails E {
  var node = try @root
  loop {
    match node {
      :leaf(id) => return id
      :question(number) => {
        question = @questions[number]
        node = try question.branches.get(answer(question.test))
      }
    }
  }
}

// Lists the tests that lead to an entry, from the root down.
pub fn Tree.path(self, id: Id) -> List<Test> {
  require @leaves.has(id)

  outcomes = @leaves[id].outcomes
  var tests = List<Test>(), place: Place<Outcome> = :root
  while @node_at(place) is some(:question(number)) {
    test = @questions[number].test
    tests.push(test)
    place = :branch(number, outcomes[test])
  }

  tests
}

pub fn Tree.total_cost(self, cost_of: pure fn(Test) -> Cost) -> i128 {
  var total: i128 = 0
  for id, _ in @leaves {
    for test in @path(id) { total += cost_of(test) }
  }

  total
}

// Returns the test at which the paths of two entries part.
pub fn Tree.fork(self, a: Id, b: Id) -> Test {
  require @leaves.has(a) and @leaves.has(b) and a != b

  var place: Place<Outcome> = :root
  loop {
    some(:question(number)) = @node_at(place) else panic("two entries never share a leaf")
    test = @questions[number].test
    outcome = @leaves[a].outcomes[test]
    if outcome != @leaves[b].outcomes[test] { return test }
    place = :branch(number, outcome)
  }
}

// Adds an entry where its outcomes lead, so they have to answer each question on the way. If they
// lead to another entry, the separator has to tell the two apart, and becomes a question.
pub fn Tree.add(edit self, id: Id, take outcomes: Map<Test, Outcome>, separator: Test?) {
  require not @leaves.has(id)

  var place = @place_for(outcomes)
  if @node_at(place) is some(:leaf(rival)) {
    test = separator else panic("an entry that meets another needs a separator")
    if outcomes[test] == @leaves[rival].outcomes[test] { panic("the separator doesn't separate") }
    number = @next_question
    @next_question += 1
    @questions[number] = Question { test, branches: Map(), place }
    @hang(place, :question(number))
    @hang(:branch(number, @leaves[rival].outcomes[test]), :leaf(rival))
    place = :branch(number, outcomes[test])
  }

  @leaves[id] = Leaf { outcomes, place }
  @hang(place, :leaf(id))
}

// Removes an entry. If its question has only one branch left, that branch takes the question's
// place. No other question loses a branch, so no other becomes needless in that way.
pub fn Tree.remove(edit self, id: Id) {
  leaf = @leaves.swap_remove(id) else return
  :branch(number, outcome) = leaf.place else {
    @root = none
    return
  }

  edit question = @questions[number]
  question.branches.swap_remove(outcome)
  if question.branches.size == 1 {
    place = question.place
    survivor = question.branches.value_at(0)
    @questions.swap_remove(number)
    @hang(place, survivor)
  }
}

// Keeps an entry's outcome for a test that it hadn't taken.
pub fn Tree.record(edit self, id: Id, take test: Test, take outcome: Outcome) {
  require @leaves.has(id) and @outcome(id, test) is none

  @leaves[id].outcomes[test] = outcome
}

// Grows a second tree from the same entries and outcomes, by the given additions.
pub fn Tree.regrown(self, plan: [Addition<Test>]) -> Tree<Test, Outcome> {
  var grown = Tree<Test, Outcome>.new()
  for step in plan { grown.add(step.id, @outcomes(step.id), step.separator) }
  if not @leaves.all((id, _) => grown.leaves.has(id)) { panic("the plan leaves out an entry") }
  grown
}

// Returns the place that these outcomes lead to, which is empty or holds a leaf.
fn Tree.place_for(self, outcomes: Map<Test, Outcome>) -> Place<Outcome> {
  var place: Place<Outcome> = :root
  while @node_at(place) is some(:question(number)) {
    place = :branch(number, outcomes[@questions[number].test])
  }

  place
}

fn Tree.node_at(self, place: Place<Outcome>) -> Node? {
  match place {
    :root => @root
    :branch(number, outcome) => (try @questions.get(number)).branches.get(outcome)
  }
}

fn Tree.hang(edit self, place: Place<Outcome>, node: Node) {
  match place {
    :root => @root = node
    :branch(number, outcome) => @questions[number].branches[outcome] = node
  }

  match node {
    :leaf(id) => @leaves[id].place = place
    :question(number) => @questions[number].place = place
  }
}
