// Finds the cheapest loop of chords, given tables of costs. It knows nothing of music.
//
// A line of chords could be solved by one pass of dynamic programming. A loop can't, since its last
// chord leads back to its first. So the search fixes the first chord, solves the line that returns
// to it, and does that for each first chord that could still win.
import ../music/chord { ChordId, chord_count }
import ./cost { Cost }

// A cost for each chord.
pub type Costs = [Cost; chord_count]

// `moves[from][to]` is the cost of following one chord with another.
pub type Moves = [Costs; chord_count]

// A half bar, with what each chord would cost there.
pub data Slot { costs: Costs, pin: ChordId? }

pub data Problem { slots: List<Slot>, within_bar: Moves, across_bars: Moves }

// The costs of leaving a slot.
pub fn Problem.moves(self, slot: Int) -> read Moves {
  if slot % 2 == 0 { @within_bar } else { @across_bars }
}

spec fn allows(pin: ChordId?, chord: ChordId) -> Bool { pin is none or pin == chord }

// The path has a chord for each slot, and keeps every pin.
pub spec fn Problem.accepts(self, path: [ChordId]) -> Bool {
  path.size == @slots.size and every slot in 0..path.size { allows(@slots[slot].pin, path[slot]) }
}

// What a path costs from a slot onward, including the move from its last chord back to its first.
pub spec fn Problem.cost_from(self, path: [ChordId], slot: Int) -> Int {
  decreases path.size - slot

  if slot < 0 or slot >= path.size or slot >= @slots.size { return 0 }
  next = if slot + 1 < path.size { path[slot + 1] } else { path[0] }
  @slots[slot].costs[path[slot]] + @moves(slot)[path[slot]][next] + @cost_from(path, slot + 1)
}

pub data Loop { path: List<ChordId>, cost: Int }

pub fn Problem.cheapest_loop(self) -> Loop {
  require @slots.size > 0
  claim @accepts(result.path) and result.cost == @cost_from(result.path, 0)
  claim every other: List<ChordId> {
    if @accepts(other) { result.cost <= @cost_from(other, 0) }
  }

  if @slots[0].pin is some(first) { return @loop_from(first) }

  // A line that may end anywhere costs no more than a loop, so its cost rules most first chords
  // out.
  open = @plan(none)
  prove every other: List<ChordId> {
    if @accepts(other) { open[0].totals[other[0]] <= @cost_from(other, 0) }
  } by {
    plan_is_a_floor(self, none, open, other, 0)
  }

  var best = @loop_from(cheapest(open[0].totals))
  for first in 0..chord_count {
    // No loop that begins with an earlier chord beats the best so far.
    invariant every other: List<ChordId> {
      if @accepts(other) and other[0] < first { best.cost <= @cost_from(other, 0) }
    }

    if open[0].totals[first] >= best.cost { continue }
    found = @loop_from(first)
    if found.cost < best.cost { best = found }
  }

  best
}

// The cheapest loop that begins with this chord.
fn Problem.loop_from(self, first: ChordId) -> Loop {
  proved require @slots.size > 0 and allows(@slots[0].pin, first)
  claim @accepts(result.path) and result.cost == @cost_from(result.path, 0)
  claim every other: List<ChordId> {
    if @accepts(other) and other[0] == first { result.cost <= @cost_from(other, 0) }
  }

  plan = @plan(first)
  var path: List<ChordId> = [first]
  for slot in 1..@slots.size { path.push(plan[slot - 1].next[path[slot - 1]]) }

  proof plan_is_reached(self, plan, path, 0)
  prove every other: List<ChordId> {
    if @accepts(other) and other[0] == first { plan[0].totals[first] <= @cost_from(other, 0) }
  } by {
    plan_is_a_floor(self, first, plan, other, 0)
  }

  Loop { path, cost: plan[0].totals[first] }
}

type Totals = [Int; chord_count]

// For each chord in one slot, the least cost from there to the end, and the next chord on that way.
data Stage { totals: Totals, next: [ChordId; chord_count] }

const no_costs: Totals = [0; chord_count]

// Works out every slot's stage, from the last to the first. After the last slot comes `ending`, or
// any chord if that's none.
fn Problem.plan(self, ending: ChordId?) -> List<Stage> {
  claim @is_plan(ending, result)

  var plan = List.filled(@slots.size, Stage { totals: no_costs, next: [0; chord_count] })
  for slot in reverse 0..@slots.size {
    // The later stages are finished, so this one can build on them.
    invariant plan.size == @slots.size
      and every i in slot..@slots.size { @is_planned(ending, plan, i) }

    plan[slot] = if slot + 1 < @slots.size {
      stage(@slots[slot].costs, @moves(slot), @slots[slot + 1].pin, plan[slot + 1].totals)
    } else {
      stage(@slots[slot].costs, @moves(slot), ending, no_costs)
    }
  }

  plan
}

// Works out a slot's stage from the next slot's pin and totals.
fn stage(costs: Costs, moves: Moves, pin: ChordId?, onward: Totals) -> Stage {
  claim is_stage(result, costs, moves, pin, onward)

  var found = Stage { totals: no_costs, next: [0; chord_count] }
  for chord in 0..chord_count {
    next = pin else cheapest_move(moves[chord], onward)
    found.next[chord] = next
    found.totals[chord] = onward[next] + moves[chord][next] + costs[chord]
  }

  found
}

fn cheapest_move(moves: Costs, onward: Totals) -> ChordId {
  claim every other in 0..chord_count {
    onward[result] + moves[result] <= onward[other] + moves[other]
  }

  var best: ChordId = 0, least = onward[0] + moves[0]
  for next in 1..chord_count {
    invariant least == onward[best] + moves[best]

    total = onward[next] + moves[next]
    if total < least { (best, least) = (next, total) }
  }

  best
}

fn cheapest(totals: Totals) -> ChordId { cheapest_move([0; chord_count], totals) }

// Each chord's total is what its next chord leads to, and no other that's allowed leads to less.
spec fn is_stage(stage: Stage, costs: Costs, moves: Moves, pin: ChordId?, onward: Totals) -> Bool {
  every chord in 0..chord_count {
    allows(pin, stage.next[chord])
      and stage.totals[chord]
        == costs[chord] + moves[chord][stage.next[chord]] + onward[stage.next[chord]]
      and every other in 0..chord_count {
        if allows(pin, other) {
          stage.totals[chord] <= costs[chord] + moves[chord][other] + onward[other]
        }
      }
  }
}

spec fn Problem.is_planned(self, ending: ChordId?, plan: [Stage], slot: Int) -> Bool {
  require plan.size == @slots.size and 0 <= slot < plan.size

  if slot + 1 < plan.size {
    is_stage(
      plan[slot],
      @slots[slot].costs,
      @moves(slot),
      @slots[slot + 1].pin,
      plan[slot + 1].totals,
    )
  } else {
    is_stage(plan[slot], @slots[slot].costs, @moves(slot), ending, no_costs)
  }
}

spec fn Problem.is_plan(self, ending: ChordId?, plan: [Stage]) -> Bool {
  plan.size == @slots.size and every slot in 0..plan.size { @is_planned(ending, plan, slot) }
}

// No path costs less than the plan says.
proof fn plan_is_a_floor(
  problem: Problem,
  ending: ChordId?,
  plan: [Stage],
  path: [ChordId],
  slot: Int,
) {
  require problem.is_plan(ending, plan) and problem.accepts(path)
  require 0 <= slot < path.size and allows(ending, path[0])
  claim plan[slot].totals[path[slot]] <= problem.cost_from(path, slot)
  decreases path.size - slot

  if slot + 1 < path.size { plan_is_a_floor(problem, ending, plan, path, slot + 1) }
}

// A path that follows the plan costs just what the plan says.
proof fn plan_is_reached(problem: Problem, plan: [Stage], path: [ChordId], slot: Int) {
  require 0 <= slot < path.size and path.size == plan.size and problem.is_plan(path[0], plan)
  require every i in 1..path.size { path[i] == plan[i - 1].next[path[i - 1]] }
  claim plan[slot].totals[path[slot]] == problem.cost_from(path, slot)
  decreases path.size - slot

  if slot + 1 < path.size { plan_is_reached(problem, plan, path, slot + 1) }
}
