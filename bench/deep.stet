// Times exploring chains with 32 offered tests that only just pay, or just fail to, so that the
// tree stays deep. It exits with 1 if a call takes three times as long as reorganizing does. The
// arguments are the number of entries and of drawn offers, as in `2000 12`. The first offer isn't
// drawn: on a chain of 10,000, it once took seven times as long as reorganizing.
import questionmap { Cost, Exploration }
import random
import ../fixtures/numbers { Question, ask }
import ./timing { timed }

// The chain's own tests cost 1.
type Offer { costs: Map<Question, Cost>, budget: Cost }

fn Offer.cost(self, question: Question) -> Cost { @costs.get(question) else 1 }

fn Offer.slowest_known(size: Size) -> Offer {
  costs = List.filled_by(32, at => (Question.at_least(size - 113 + at), Cost(115)))
  Offer { costs: Map.of_pairs(costs), budget: 32 * 115 * size }
}

// A test that splits off the deepest entries pays if it costs less than there are of them. These
// cost some part of that, or all cost the same.
fn Offer.draw(size: Size, edit rng: random.Rng) -> Offer {
  fewest = 1 + rng.below(size / [4, 20, 50, 50][rng.below(4)])
  step = [1, 1, 1, 1 + size / 100][rng.below(4)]
  percent = [10, 80, 95, 100, 105, 120][rng.below(6)]
  is_flat = rng.chance(0.7)
  var costs = Map<Question, Cost>()
  for at in 0..32 {
    count = fewest + at * step
    priced_as = if is_flat { fewest + 31 * step } else { count }
    costs[:at_least(size - count)] = priced_as * percent / 100
  }

  survey_cost = costs.values().sum() * size
  Offer { costs, budget: survey_cost / [1, 1, 1, 10][rng.below(4)] }
}

fn is_quick(size: Size, offer: Offer) -> Bool {
  var map = numbers.chain(size), done: Exploration? = none
  yardstick = timed(() => _ = map.reorganize(test => offer.cost(test)))
  time = timed(() => {
    done = map.explore(test => offer.cost(test), ask, offer.costs.keys(), offer.budget)
  })

  report = done else panic("it has just explored")
  Console.print("{report} in {time.ms()} ms, and reorganized in {yardstick.ms()} ms")
  if report.cost_before != size * (size + 1) / 2 - 1 { panic("the chain has the wrong total") }
  if map.total_cost(test => offer.cost(test)) > report.cost_before { panic("the total has risen") }
  numbers.check_keys_are_found(map)
  time < yardstick * 3
}

fn main() -> u8 {
  [entries, draws] = Env.args() else panic("give the numbers of entries and of drawn offers")
  size = Size.of(entries.to_int() else -1) else panic("that's no size")
  var rng = random.new(1), offers: List<Offer> = [Offer.slowest_known(size)]
  for _ in 0..(draws.to_int() else panic("that's no number")) {
    offers.push(Offer.draw(size, edit rng))
  }

  // A busy machine can slow either call, so a slow one is timed again.
  if offers.all(offer => is_quick(size, offer) or is_quick(size, offer)) { 0 } else { 1 }
}
