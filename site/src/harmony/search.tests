import random

fn even_problem(slots: Size) -> Problem {
  Problem {
    slots: List.filled(slots, Slot { costs: [10; chord_count], pin: none }),
    within_bar: [[10; chord_count]; chord_count],
    across_bars: [[10; chord_count]; chord_count],
  }
}

test "the return to the start can outweigh the best first chord" {
  var problem = even_problem(2)
  problem.slots[0].costs[3] = 5
  problem.across_bars[107][7] = 0
  expect problem.cheapest_loop().path == [7, 107]
}

test "a pin in the last slot decides the first" {
  var problem = even_problem(4)
  problem.across_bars[50][9] = 9
  problem.slots[3] = Slot { costs: [999; chord_count], pin: 50 }
  path = problem.cheapest_loop().path
  expect (path[0], path[3]) == (9, 50)
}

test "no pair of chords beats the loop that's found" {
  var dice = random.new(each(0..20)), problem = even_problem(2)
  for from in 0..chord_count {
    for edit slot in problem.slots { slot.costs[from] = u16(dice.below(50)) }
    for to in 0..chord_count {
      problem.within_bar[from][to] = u16(dice.below(500))
      problem.across_bars[from][to] = u16(dice.below(500))
    }
  }

  found = problem.cheapest_loop().path
  least = cost_of_pair(problem, found[0], found[1])
  for first in 0..chord_count {
    for second in 0..chord_count { expect least <= cost_of_pair(problem, first, second) }
  }
}

fn cost_of_pair(problem: Problem, first: Int, second: Int) -> Int {
  problem.slots[0].costs[first]
    + problem.within_bar[first][second]
    + problem.slots[1].costs[second]
    + problem.across_bars[second][first]
}
