// Chooses one version's chords. This is where the musical costs meet the search, and where the
// result is proved to be the cheapest.
import ../music/chord { Chord, ChordId, chord_count }
import ./cost { HalfBar, Taste }
import ./search { Costs, Moves, Problem, Slot }

// What a loop of chords costs from one half bar onward. The last chord leads back to the first.
pub spec fn loop_cost(taste: Taste, tune: [HalfBar], chords: [Chord], from: Int) -> Int {
  decreases chords.size - from

  if from < 0 or from >= chords.size or from >= tune.size { return 0 }
  next = if from + 1 < chords.size { chords[from + 1] } else { chords[0] }
  taste.stated_placing(tune[from], chords[from])
    + taste.stated_moving(chords[from], next, from % 2 == 1)
    + loop_cost(taste, tune, chords, from + 1)
}

pub spec fn keeps_pins(pins: [Chord?], chords: [Chord]) -> Bool {
  chords.size == pins.size and every i in 0..pins.size { pins[i] is none or pins[i] == chords[i] }
}

pub data Version { chords: List<Chord>, cost: Int }

// The costs of moves don't depend on the melody, so they're worked out once for each taste.
pub type Harmonizer { pub readonly taste: Taste, within_bar: Moves, across_bars: Moves }
  claim are_moving_costs(@within_bar, @taste, false)
  claim are_moving_costs(@across_bars, @taste, true)

pub fn Harmonizer.new(taste: Taste) -> Harmonizer {
  claim result.taste == taste

  Harmonizer {
    taste,
    within_bar: moving_costs(taste, false),
    across_bars: moving_costs(taste, true),
  }
}

pub fn Harmonizer.harmonize(self, tune: [HalfBar], pins: [Chord?]) -> Version {
  require tune.size > 0 and pins.size == tune.size
  claim keeps_pins(pins, result.chords)
  claim result.cost == loop_cost(@taste, tune, result.chords, 0)
  claim every other: List<Chord> {
    if keeps_pins(pins, other) { result.cost <= loop_cost(@taste, tune, other, 0) }
  }

  problem = @problem(tune, pins)
  best = problem.cheapest_loop()
  chords = best.path.map(id => Chord.from_id(id))

  proof costs_agree(problem, @taste, tune, best.path, chords, 0)
  prove every other: List<Chord> {
    if keeps_pins(pins, other) { best.cost <= loop_cost(@taste, tune, other, 0) }
  } by {
    costs_agree(problem, @taste, tune, other.map(chord => chord.id()), other, 0)
  }

  Version { chords, cost: best.cost }
}

fn Harmonizer.problem(self, tune: [HalfBar], pins: [Chord?]) -> Problem {
  proved require pins.size == tune.size
  claim describes(result, @taste, tune)
  claim every i in 0..pins.size { result.slots[i].pin == pins[i]?.id() }

  var slots = List<Slot>()
  for index, half_bar in tune {
    slots.push(Slot { costs: placing_costs(@taste, half_bar), pin: pins[index]?.id() })
  }

  Problem { slots, within_bar: @within_bar, across_bars: @across_bars }
}

fn placing_costs(taste: Taste, half_bar: HalfBar) -> Costs {
  claim are_placing_costs(result, taste, half_bar)

  var costs: Costs = [0; chord_count]
  for id in 0..chord_count { costs[id] = taste.placing_cost(half_bar, Chord.from_id(id)) }
  costs
}

fn moving_costs(taste: Taste, crosses_bar: Bool) -> Moves {
  claim are_moving_costs(result, taste, crosses_bar)

  var moves: Moves = [[0; chord_count]; chord_count]
  for from in 0..chord_count {
    for to in 0..chord_count {
      moves[from][to] = taste.moving_cost(Chord.from_id(from), Chord.from_id(to), crosses_bar)
    }
  }

  moves
}

spec fn are_placing_costs(costs: Costs, taste: Taste, half_bar: HalfBar) -> Bool {
  every id in 0..chord_count {
    costs[id] == taste.stated_placing(half_bar, Chord.from_id(id))
  }
}

spec fn are_moving_costs(moves: Moves, taste: Taste, crosses_bar: Bool) -> Bool {
  every from in 0..chord_count {
    every to in 0..chord_count {
      moves[from][to] == taste.stated_moving(Chord.from_id(from), Chord.from_id(to), crosses_bar)
    }
  }
}

// The problem's tables hold this taste's costs for this tune.
spec fn describes(problem: Problem, taste: Taste, tune: [HalfBar]) -> Bool {
  problem.slots.size == tune.size
    and are_moving_costs(problem.within_bar, taste, false)
    and are_moving_costs(problem.across_bars, taste, true)
    and every i in 0..tune.size { are_placing_costs(problem.slots[i].costs, taste, tune[i]) }
}

// The search's cost for some numbers is the musical cost of the chords that they stand for.
proof fn costs_agree(
  problem: Problem,
  taste: Taste,
  tune: [HalfBar],
  path: [ChordId],
  chords: [Chord],
  from: Int,
) {
  require describes(problem, taste, tune) and path.size == tune.size and chords.size == tune.size
  require 0 <= from <= path.size and every i in 0..path.size { chords[i] == Chord.from_id(path[i]) }
  claim problem.cost_from(path, from) == loop_cost(taste, tune, chords, from)
  decreases path.size - from

  if from < path.size { costs_agree(problem, taste, tune, path, chords, from + 1) }
}
