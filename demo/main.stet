// Sorts a box of unlabeled pocket calculators by how they behave. A calculator can't be opened, so
// the only way to learn anything is to type something in and read the display.
import questionmap { Cost, Id, QuestionMap, Verdict }

// The map never looks at these fields. Only `display` does.
type Calculator { follows_precedence: Bool, rounds: Bool, can_divide_by_zero: Bool }

table Trial | keys: Str       | seconds: Cost {
  self_test | "the self-test" | 60
  mixed     | "2+3*4"         | 3
  thirds    | "2/3"           | 2
  zero      | "1/0"           | 1
}

type Shelf = QuestionMap<Calculator, Text, Trial, Text>

fn display(calculator: Calculator, trial: Trial) -> Text {
  mixed = if calculator.follows_precedence { "14" } else { "20" }
  thirds = if calculator.rounds { "0.667" } else { "0.666" }
  zero = if calculator.can_divide_by_zero { "inf" } else { "E" }
  match trial {
    :self_test => "{mixed} {thirds} {zero}"
    :mixed => mixed
    :thirds => thirds
    :zero => zero
  }
}

// The self-test is slow, but it shows every difference.
fn compare(new: Calculator, stored: Calculator) -> Verdict<Trial> {
  is_same = display(new, :self_test) == display(stored, :self_test)
  if is_same { :same } else { :separated_by(:self_test) }
}

fn color_of(shelf: Shelf, id: Id) -> Text { shelf.get(id) else panic("the id isn't on the shelf") }

fn print_shelf(shelf: Shelf) {
  for id in shelf.ids() {
    path = shelf.path(id) else panic("the id was just listed")
    steps = path.map(trial => {
      shown = shelf.outcome(id, trial) else panic("each test on a path has an outcome")
      "{trial.keys} shows {shown}"
    })

    Console.print("  {color_of(shelf, id)}: {steps.join(", ")}")
  }

  Console.print("  Identifying them all takes {shelf.total_cost(trial => trial.seconds)} s.")
}

fn main() {
  school = Calculator { follows_precedence: true, rounds: true, can_divide_by_zero: false }
  office = Calculator { ..school, follows_precedence: false }
  box = [
    ("red", school),
    ("gray", office),
    ("blue", school),
    ("pink", Calculator { ..office, rounds: false }),
    ("black", Calculator { ..school, can_divide_by_zero: true }),
  ]

  var shelf = Shelf.new()
  for (color, calculator) in box {
    match shelf.find_or_insert(calculator, color, display, compare) {
      :added(_) => Console.print("The {color} one is a new kind.")
      :matched(id) => Console.print("The {color} one is like the {color_of(shelf, id)} one.")
    }
  }

  print_shelf(shelf)

  for trial in Trial.all { shelf.survey(trial, display) }
  if shelf.reorganize(trial => trial.seconds) { Console.print("Quicker trials can do the job.") }
  print_shelf(shelf)

  [red, gray, ..] = shelf.ids() else panic("there are four kinds")
  if shelf.separator(red, gray) is some(trial) {
    Console.print("To tell red from gray, try {trial.keys}.")
  }

  if shelf.find(box[4].1, display, (a, b) => compare(a, b) is :same) is some(black) {
    _ = shelf.remove(black)
    Console.print("Without the black one, nobody has to divide by zero.")
  }

  print_shelf(shelf)
}
