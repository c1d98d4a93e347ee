// Finds out which components still have a way to the goal. Without this, a search could try every
// order of some rules that refer to each other, though their only way out is through its trail.
import ./dead_ends { DeadEnd, DeadEnds, dead_end, has_walls, is_dead, walls_around }
import ./goal { Goal }
import ./leads { Leads }
import ./lists { has_no_repeats }
import ./reach { is_within, only_adds }
import ./walls { Walls }

// What the earlier look aheads for one goal have found.
pub type LookAhead { dead: DeadEnds = Map(), leads: Leads = Leads() }

pub fn LookAhead.new() -> LookAhead {
  claim every goal: Goal { result.is_right_for(goal) }

  LookAhead {}
}

// Each of its dead ends really is one. Leads needn't be right, as they never rule anything out.
pub spec fn LookAhead.is_right_for(self, goal: Goal) -> Bool {
  every way: List<Text> {
    if way.size > 0 and @dead.has(way[0]) {
      not goal.is_way(@dead[way[0]].walls, @dead[way[0]].left, way)
    }
  }
}

// Returns those of the components that a way begins at, in the same order.
pub fn LookAhead.sift(edit self, goal: Goal, walls: Walls, names: [Text], left: Int) -> List<Text> {
  proved require @is_right_for(goal) and has_no_repeats(names)
  claim @is_right_for(goal)
  claim has_no_repeats(result)
  claim every name in result { names.has(name) and left >= 0 and not walls.names.has(name) }
  claim every way: List<Text> {
    if goal.is_way(walls.names, left, way) and names.has(way[0]) { result.has(way[0]) }
  }

  var found = List<Text>()
  for done, name in names {
    invariant every other in found {
      names[..done].has(other) and left >= 0 and not walls.names.has(other)
    }

    if @can_finish(goal, walls, name, left) { found.push(name) }
  }

  found
}

// Whether some way begins at `start`.
fn LookAhead.can_finish(edit self, goal: Goal, walls: Walls, start: Str, left: Int) -> Bool {
  proved require @is_right_for(goal)
  claim @is_right_for(goal)
  claim if result { left >= 0 and not walls.names.has(start) }
  claim if not result {
    every way: List<Text> {
      not (goal.is_way(walls.names, left, way) and way[0] == start)
    }
  }

  if not @might_finish(goal, walls, start, left) {
    prove every way: List<Text> {
      if goal.is_way(walls.names, left, way) { is_open(goal, walls, @dead, way[0], left) }
    } by {
      reach.covers_walk(goal.graph, goal.to, goal.limit, goal.distances, way, 0)
    }

    return false
  }

  if @surely_finishes(goal, walls, start, left) { return true }

  // It was a dead end with other walls. If those that still stand are enough to shut it in, that's
  // likely to hold the next time too.
  if @dead.swap_remove(start) is some(known) and known.left >= left {
    standing = goal.walls_of(known.walls.filter(wall => walls.has(wall)))
    if @rules_out(goal, standing, start, left) { return false }
  }

  not @rules_out(goal, walls, start, left)
}

// The component is near enough, and is neither a wall nor a known dead end.
spec fn is_open(goal: Goal, walls: Walls, dead: DeadEnds, name: Str, left: Int) -> Bool {
  is_within(goal.distances, name, left)
    and not walls.names.has(name)
    and not is_dead(walls, dead, name, left)
}

// If this is false, no way begins at the component.
fn LookAhead.might_finish(self, goal: Goal, walls: Walls, name: Str, left: Int) -> Bool {
  claim result == is_open(goal, walls, @dead, name, left)

  goal.distances.get(name) is some(distance)
    and distance <= left
    and not walls.has(name)
    and dead_end(walls, @dead, name, left) is none
}

// If this is true of a component that might finish, it does. If neither settles it, a sweep has to.
fn LookAhead.surely_finishes(edit self, goal: Goal, walls: Walls, name: Str, left: Int) -> Bool {
  not walls.may_block(goal.distances[name]) or @leads.get_out(goal, walls, name, left)
}

// Whether the walls shut `start` in. If so, all that the sweep came to is remembered as a dead end,
// so that no later one has to look there again.
fn LookAhead.rules_out(edit self, goal: Goal, walls: Walls, start: Str, left: Int) -> Bool {
  proved require @is_right_for(goal) and start != goal.to
  claim @is_right_for(goal)
  claim if result {
    every way: List<Text> {
      not (goal.is_way(walls.names, left, way) and way[0] == start)
    }
  }

  seen = @shut_in(goal, walls, start, left) else return false
  needed = walls_around(goal.graph, walls, @dead, seen)
  around = Frozen.of(needed.keys())
  prove every way: List<Text> {
    if way.size > 0 and seen.has(way[0]) { not goal.is_way(around, seen[way[0]], way) }
  } by {
    if goal.is_way(around, seen[way[0]], way) {
      no_way_out(self, goal, walls, seen, needed, way, 0)
    }
  }

  for name, left_there in seen {
    invariant @is_right_for(goal)

    @dead[name] = DeadEnd { left: left_there, walls: around }
  }

  true
}

// A breadth-first search for a way out, which follows one more reference in each round.
data Sweep {
  left: Int,                     // on reaching a component in this round
  seen: Map<Text, Int> = Map(),  // each component that it has reached, and `left` as it was then
  newest: List<Text> = [],       // those of this round
}

fn Sweep.add(edit self, name: Str) {
  @seen[name] = @left
  @newest.push(name)
}

// Sweeps from `start`. Returns none if that finds a way out, and otherwise all that it has seen.
fn LookAhead.shut_in(
  edit self,
  goal: Goal,
  walls: Walls,
  start: Str,
  left: Int,
) -> Map<Text, Int>? {
  proved require start != goal.to
  claim if result is some(seen) {
    seen.get(start) == left and not seen.has(goal.to) and every name: Text {
      if seen.has(name) { is_followed(goal, walls, @dead, seen, name) }
    }
  }

  var sweep = Sweep { left }
  sweep.add(start)
  while not sweep.newest.is_empty() {
    invariant every name: Text {
      if sweep.seen.has(name) {
        sweep.seen[name] > sweep.left or (sweep.seen[name] == sweep.left and sweep.newest.has(name))
      }
    }

    invariant every name: Text {
      if sweep.seen.has(name) and sweep.seen[name] > sweep.left {
        is_followed(goal, walls, @dead, sweep.seen, name)
      }
    }

    frontier = replace(edit sweep.newest, [])
    sweep.left -= 1
    spec before = sweep.seen
    for done, name in frontier {
      invariant only_adds(before, sweep.seen, sweep.left, sweep.newest)

      invariant every i in 0..done {
        every target: Text {
          if goal.graph.refers(frontier[i], target)
              and is_open(goal, walls, @dead, target, sweep.left) {
            sweep.seen.has(target)
          }
        }
      }

      if @finds_way_out(goal, walls, name, edit sweep) { return none }
    }
  }

  sweep.seen
}

// Follows a component's references. If one of them surely leads to the goal, it remembers the way
// there as leads, and returns true. Otherwise it adds those that might to the sweep.
fn LookAhead.finds_way_out(
  edit self,
  goal: Goal,
  walls: Walls,
  name: Str,
  edit sweep: Sweep,
) -> Bool {
  proved require not sweep.seen.has(goal.to)
  claim not sweep.seen.has(goal.to)
  claim every other: Text {
    if (old sweep.newest).has(other) { sweep.newest.has(other) }
  }

  claim only_adds(old sweep.seen, sweep.seen, sweep.left, sweep.newest)

  claim if not result {
    every target: Text {
      if goal.graph.refers(name, target) and is_open(goal, walls, @dead, target, sweep.left) {
        sweep.seen.has(target)
      }
    }
  }

  graph = goal.graph
  ids = graph.components[name].outgoing
  for id in ids {
    invariant not sweep.seen.has(goal.to)
    invariant every other: Text {
      if (old sweep.newest).has(other) { sweep.newest.has(other) }
    }

    invariant only_adds(old sweep.seen, sweep.seen, sweep.left, sweep.newest)
    invariant every done: Text {
      if graph.refers(name, done)
          and not _rest.has(graph.components[done].id)
          and is_open(goal, walls, @dead, done, sweep.left) {
        sweep.seen.has(done)
      }
    }

    target = graph.names[id]
    if not @might_finish(goal, walls, target, sweep.left) or sweep.seen.has(target) { continue }
    if @surely_finishes(goal, walls, target, sweep.left) {
      @leads.add(graph, sweep.seen, target, sweep.left)
      return true
    }

    sweep.add(target)
  }

  false
}

// Everything that this component leads to in one step has been seen, and no later than that.
spec fn is_followed(
  goal: Goal,
  walls: Walls,
  dead: DeadEnds,
  seen: Map<Text, Int>,
  name: Str,
) -> Bool {
  seen.has(name) and every target: Text {
    if goal.graph.refers(name, target) and is_open(goal, walls, dead, target, seen[name] - 1) {
      seen.has(target) and seen[target] >= seen[name] - 1
    }
  }
}

// If all that was seen has been followed, and the goal wasn't seen, every way out meets a wall.
proof fn no_way_out(
  look_ahead: LookAhead,
  goal: Goal,
  walls: Walls,
  seen: Map<Text, Int>,
  needed: Set<Text>,
  way: [Text],
  at: Int,
) {
  require look_ahead.is_right_for(goal), not seen.has(goal.to)
  require every name: Text {
    if seen.has(name) { is_followed(goal, walls, look_ahead.dead, seen, name) }
  }

  require every name: Text, target: Text {
    if seen.has(name) and goal.graph.refers(name, target) {
      has_walls(needed, walls, look_ahead.dead, target, seen[name] - 1)
    }
  }

  require goal.is_way(needed.keys(), goal.limit, way), 0 <= at < way.size
  claim not (seen.has(way[at]) and seen[way[at]] >= way.size - 1 - at)
  decreases way.size - at

  if at < way.size - 1 and seen.has(way[at]) and seen[way[at]] >= way.size - 1 - at {
    dead = look_ahead.dead
    next = way[at + 1]
    left = seen[way[at]] - 1
    prove has_walls(needed, walls, dead, next, left)
    reach.covers_walk(goal.graph, goal.to, goal.limit, goal.distances, way, at + 1)

    // If the next one were a dead end, the rest of the way would get around its walls.
    prove if is_dead(walls, dead, next, left) {
      goal.is_way(dead[next].walls, dead[next].left, way[at + 1..])
    } by {
      prove every i in 0..way.size { not needed.has(way[i]) }
    }

    prove is_open(goal, walls, dead, next, left)
    no_way_out(look_ahead, goal, walls, seen, needed, way, at + 1)
  }
}
