// A function that takes a closure is only proved for the closures that something gives it. These
// calls give it ones that can answer in any way, or fail, and then ones that wait on a port. Users
// can't import this file.
import ./questionmap { Cost, Exploration, Id, Insertion, NotSeparating, QuestionMap, Verdict }
import ./tree

// A device is a table of its outcomes, and fails the tests that aren't in it.
pub data Device { name: Int, outcomes: Map<Int, Int> }
pub data Broken {}
pub type Devices = QuestionMap<Device, Int, Int, Int>

fn run(device: Device, test: Int) -> Int { device.outcomes.get(test) else fail Broken {} }

pub fn candidate(map: Devices, item: Device) -> Id? { map.candidate(item, run) }

pub fn find(map: Devices, item: Device, confirmed: Map<Int, Bool>) -> Id? {
  map.find(item, run, (_, key) => confirmed.get(key.name) else fail Broken {})
}

pub fn insert(
  edit map: Devices,
  item: Device,
  value: Int,
  verdicts: Map<Int, Verdict<Int>>,
) -> Insertion {
  map.find_or_insert(item, value, run, (_, key) => verdicts.get(key.name) else fail Broken {})
}

pub fn path(map: Devices, id: Id) -> List<Int>? { map.path(id) }
pub fn tests(map: Devices) -> List<Int> { map.tests() }
pub fn separator(map: Devices, a: Id, b: Id) -> Int? { map.separator(a, b) }
pub fn remove(edit map: Devices, id: Id) -> (Device, Int)? { map.remove(id) }
pub fn record(edit map: Devices, id: Id, test: Int) -> Int? { map.record(id, test, run) }
pub fn survey(edit map: Devices, test: Int) { map.survey(test, run) }
pub fn forget(edit map: Devices, test: Int) -> Int { map.forget(test) }

pub fn total_cost(map: Devices, costs: Map<Int, Cost>) -> i128 {
  map.total_cost(test => costs.get(test) else 0)
}

pub fn reorganize(edit map: Devices, costs: Map<Int, Cost>) -> Bool {
  map.reorganize(test => costs.get(test) else 0)
}

pub fn explore(
  edit map: Devices,
  costs: Map<Int, Cost>,
  offered: [Int],
  budget: Cost,
) -> Exploration {
  map.explore(test => costs.get(test) else 0, run, offered, budget)
}

// A map that started empty, after any calls that were all given the same `run`.
pub type Shelf { map: Devices }
  // Every recorded outcome is what that entry's key answers.
  claim every id: Id {
    if @map.key(id) is some(key) { @map.answers_as(id, key, run) }
  }

pub fn Shelf.new() -> Shelf { Shelf { map: Devices.new() } }

pub fn Shelf.insert(
  edit self,
  item: Device,
  value: Int,
  verdicts: Map<Int, Verdict<Int>>,
) -> Insertion {
  insert(edit @map, item, value, verdicts)
}

pub fn Shelf.set_value(edit self, id: Id, new_value: Int) {
  if edit @map.get(id) is some(value) { value = new_value }
}

pub fn Shelf.remove(edit self, id: Id) -> (Device, Int)? { remove(edit @map, id) }
pub fn Shelf.record(edit self, id: Id, test: Int) -> Int? { record(edit @map, id, test) }
pub fn Shelf.survey(edit self, test: Int) { survey(edit @map, test) }
pub fn Shelf.forget(edit self, test: Int) -> Int { forget(edit @map, test) }
pub fn Shelf.reorganize(edit self, costs: Map<Int, Cost>) -> Bool { reorganize(edit @map, costs) }

pub fn Shelf.explore(
  edit self,
  costs: Map<Int, Cost>,
  offered: [Int],
  budget: Cost,
) -> Exploration {
  explore(edit @map, costs, offered, budget)
}

// A stored key always finds its own entry.
pub fn Shelf.find_stored_key(self, id: Id) -> Id? {
  claim succeeds and result == if @map.has(id) { some(id) } else { none }

  @map.find(try @map.key(id), run, (item, key) => item.name == key.name)
}

// A device that's only known by its name, and is tested through a port. The lab may wait, time out,
// fail or change its answers. A claim that calls `run` can't cover that, so these name its calls.
pub port Lab {
  run(name: Int, test: Int) within 5s -> gave(Int) | broken
  judge(item: Int, stored: Int) within 5s -> said(Verdict<Int>) | broken
}

pub type Remote = QuestionMap<Int, Int, Int, Int>

fn run_in_lab(name: Int, test: Int) -> Int {
  :gave(outcome) = Lab.run(name, test) else fail Broken {}
  outcome
}

fn judge_in_lab(item: Int, stored: Int) -> Verdict<Int> {
  :said(verdict) = Lab.judge(item, stored) else fail Broken {}
  verdict
}

pub fn remote_candidate(map: Remote, item: Int) -> Id? {
  claim never panics
  claim fails == run_in_lab failed _
  claim before Lab.run(name, _) { name == item }

  // No run goes round `ask`, so what `candidate` claims of that is true of the lab's own calls.
  claim if succeeds { Lab.run.calls.size == tree.ask.calls.size }
  claim every test: Int {
    every outcome: Int {
      not tree.ask<Int, Int>(test) returned outcome or Lab.run(item, test) returned :gave(outcome)
    }
  }

  claim if succeeds and result is some(id) {
    Lab.run.calls.size == map.path_of(id).size and every test in map.path_of(id) {
      map.outcome(id, test) is some(outcome) and Lab.run(item, test) returned :gave(outcome)
    }
  }

  map.candidate(item, run_in_lab)
}

pub fn remote_find(map: Remote, item: Int) -> Id? {
  claim never panics
  claim Lab.judge.calls.size <= 1
  claim if succeeds and result is some(id) {
    map.key(id) is some(key) and Lab.judge(item, key) returned :said(:same)
  }

  claim if judge_in_lab returned :same { succeeds and result is not none }
  claim fails == (run_in_lab failed _ or judge_in_lab failed _)

  map.find(item, run_in_lab, (ours, theirs) => judge_in_lab(ours, theirs) is :same)
}

pub fn remote_insert(edit map: Remote, item: Int, value: Int) -> Insertion {
  claim never panics except [tree.count_up]
  claim Lab.judge.calls.size <= 1
  claim if run_in_lab failed _ or judge_in_lab failed _ { fails Broken }
  claim if succeeds and result is :matched(id) {
    map.key(id) is some(key) and Lab.judge(item, key) returned :said(:same)
  }

  claim if judge_in_lab returned :same { succeeds and result is :matched(_) }

  // The answers that its walk got are the lab's own.
  claim every test: Int {
    every outcome: Int {
      not tree.ask<Int, Int>(test) returned outcome or Lab.run(item, test) returned :gave(outcome)
    }
  }

  // The judge is only asked about an entry whose outcomes the item gave, all along its path.
  claim before Lab.judge(ours, theirs) {
    ours == item and any id: Id {
      (old map).key(id) == theirs and every test in (old map).path_of(id) {
        (old map).outcome(id, test) is some(outcome) and tree.ask<Int, Int>(test) returned outcome
      }
    }
  }

  // If it isn't asked, and no test fails, the item is added.
  claim if not Lab.judge called and not run_in_lab failed _ { succeeds and result is :added(_) }

  // What's recorded for the item is what the lab answered, and so is anything new for another
  // entry.
  claim if succeeds and result is :added(id) {
    every test: Int {
      if map.outcome(id, test) is some(outcome) { Lab.run(item, test) returned :gave(outcome) }
    }
  }

  claim every id: Id {
    if (old map).has(id) { gains_only_lab_answers(map, id, old map) }
  }

  // A refusal names an entry, the test that the judge supplied, and the outcome that both gave.
  claim if fails NotSeparating { entry, test, outcome } {
    map.key(entry) is some(key)
      and Lab.judge(item, key) returned :said(:separated_by(test))
      and Lab.run(item, test) returned :gave(outcome)
      and (map.outcome(entry, test) == outcome or Lab.run(key, test) returned :gave(outcome))
  }

  map.find_or_insert(item, value, run_in_lab, judge_in_lab)
}

pub fn remote_record(edit map: Remote, id: Id, test: Int) -> Int? {
  spec is_wanted = (old map).has(id) and (old map).outcome(id, test) is none

  claim never panics
  claim Lab.run.calls.size == if is_wanted { 1 } else { 0 }
  claim fails == run_in_lab failed _
  claim if succeeds and is_wanted {
    map.key(id) is some(key)
      and map.outcome(id, test) is some(outcome)
      and Lab.run(key, test) returned :gave(outcome)
  }

  map.record(id, test, run_in_lab)
}

pub fn remote_survey(edit map: Remote, test: Int) {
  claim never panics
  claim fails == run_in_lab failed _
  claim before Lab.run(_, asked) { asked == test }
  claim every id: Id { gains_only_lab_answers(map, id, old map) }
  claim every id: Id {
    if succeeds and map.has(id) { map.outcome(id, test) is not none }
  }

  map.survey(test, run_in_lab)
}

pub fn remote_explore(
  edit map: Remote,
  costs: Map<Int, Cost>,
  offered: [Int],
  budget: Cost,
) -> Exploration {
  // No run starts unless the budget covers it, and the report is of the lab's own calls.
  claim before Lab.run(_, test) { spent_in_lab(costs) + price(costs, test) <= budget }
  claim if succeeds {
    result.runs == Lab.run.calls.size and result.spent == spent_in_lab(costs)
  }

  claim before Lab.run(_, test) { offered.has(test) }
  claim before Lab.run(_, test) {
    any id in (old map).ids() {
      price(costs, test) < (old map).path_of(id).sum(each => price(costs, each))
    }
  }

  claim before Lab.run(name, test) {
    any id: Id {
      (old map).key(id) == name and (old map).outcome(id, test) is none
    }
  }

  claim fails == run_in_lab failed _
  claim every id: Id { gains_only_lab_answers(map, id, old map) }

  // Every answer is kept, even if a later run fails.
  claim every Lab.run(name, test) returned answer {
    if answer is :gave(outcome) {
      any id: Id { map.key(id) == name and map.outcome(id, test) == outcome }
    }
  }

  map.explore(test => price(costs, test), run_in_lab, offered, budget)
}

fn price(costs: Map<Int, Cost>, test: Int) -> Cost { costs.get(test) else 0 }

spec fn spent_in_lab(costs: Map<Int, Cost>) -> Int {
  Lab.run.calls.sum(call => price(costs, call.args.test))
}

// Whether each outcome that an entry didn't have before is one that the lab gave for its key.
spec fn gains_only_lab_answers(map: Remote, id: Id, before: Remote) -> Bool {
  every test: Int {
    if map.outcome(id, test) is some(outcome) and before.outcome(id, test) is none {
      map.key(id) is some(key) and Lab.run(key, test) returned :gave(outcome)
    }
  }
}
