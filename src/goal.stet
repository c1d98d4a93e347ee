// Decides which components a search should try next: those from which it can still reach its goal.
import ./dead_ends { DeadEnd, DeadEnds, dead_end, has_walls, is_dead, walls_around }
import ./graph { Graph }
import ./leads { Leads }
import ./reach { Length, is_walk_to, is_within, misses_none, only_adds }
import ./lists { has_no_repeats }
import ./walls { Walls }

// `distances` says how far each component is from `to`, whatever the walls.
pub data Goal { to: Text, limit: Length, distances: Map<Text, Length> }

pub spec fn Goal.is_right_for(self, graph: Graph) -> Bool {
  misses_none(graph, @to, @limit, @distances)
}

// The way gets to the goal in at most `left` references, and avoids the walls.
pub spec fn Goal.is_way(self, graph: Graph, walls: [Text], left: Int, way: [Text]) -> Bool {
  is_walk_to(graph, way, @to)
    and way.size - 1 <= min(left, @limit)
    and every i in 0..way.size { not walls.has(way[i]) }
}

// Each of these really is a dead end.
pub spec fn Goal.can_skip(self, graph: Graph, dead: DeadEnds) -> Bool {
  every way: List<Text> {
    if way.size > 0 and dead.has(way[0]) {
      not @is_way(graph, dead[way[0]].walls, dead[way[0]].left, way)
    }
  }
}

spec fn Goal.is_open(self, walls: Walls, dead: DeadEnds, name: Str, left: Int) -> Bool {
  is_within(@distances, name, left)
    and not walls.names.has(name)
    and not is_dead(walls, dead, name, left)
}

// Whether a way might go through this component, with `left` references to go.
fn Goal.admits(self, walls: Walls, dead: DeadEnds, name: Str, left: Int) -> Bool {
  claim result == @is_open(walls, dead, name, left)

  @distances.get(name) is some(distance)
    and distance <= left
    and not walls.has(name)
    and dead_end(walls, dead, name, left) is none
}

// Whether some way begins at `start`. Without this, the search could try every order of some rules
// that refer to each other, though their only way out is through a wall.
fn Goal.can_finish(
  self,
  graph: Graph,
  walls: Walls,
  left: Int,
  start: Str,
  edit dead: DeadEnds,
  edit leads: Leads,
) -> Bool {
  proved require @is_right_for(graph) and @can_skip(graph, dead)
  claim @can_skip(graph, dead)
  claim if result { left >= 0 and not walls.names.has(start) }
  claim if not result {
    every way: List<Text> {
      not (@is_way(graph, walls.names, left, way) and way[0] == start)
    }
  }

  if not @admits(walls, dead, start, left) {
    prove every way: List<Text> {
      if @is_way(graph, walls.names, left, way) { @is_open(walls, dead, way[0], left) }
    } by {
      reach.covers_walk(graph, @to, @limit, @distances, way, 0)
    }

    return false
  }

  if not walls.may_block(@distances[start]) or leads.get_out(self, walls, start, left) {
    return true
  }

  // It was a dead end with other walls. If what the two have in common is enough to shut it in,
  // that's likely to hold for the next ones too.
  if dead.swap_remove(start) is some(known) and known.left >= left {
    shared = @walls_of(known.walls.filter(wall => walls.has(wall)))
    if @rules_out(graph, shared, left, start, edit dead, edit leads) { return false }
  }

  not @rules_out(graph, walls, left, start, edit dead, edit leads)
}

pub fn Goal.walls_of(self, names: [Text]) -> Walls {
  claim every name in result.names { names.has(name) }

  var walls = Walls.new()
  for name in names {
    if not walls.has(name) { walls.push(name, @distances[name]) }
  }

  walls
}

// Whether the walls shut `start` in. If so, all that it looked at is added to `dead`, so that no
// later choice has to look there again.
fn Goal.rules_out(
  self,
  graph: Graph,
  walls: Walls,
  left: Int,
  start: Str,
  edit dead: DeadEnds,
  edit leads: Leads,
) -> Bool {
  proved require @is_right_for(graph) and @can_skip(graph, dead) and start != @to
  claim @can_skip(graph, dead)
  claim if result {
    every way: List<Text> {
      not (@is_way(graph, walls.names, left, way) and way[0] == start)
    }
  }

  seen = @shut_in(graph, walls, dead, start, left, edit leads) else return false
  needed = walls_around(graph, walls, dead, seen)
  around = Frozen.of(needed.keys())
  prove every way: List<Text> {
    if way.size > 0 and seen.has(way[0]) { not @is_way(graph, around, seen[way[0]], way) }
  } by {
    if @is_way(graph, around, seen[way[0]], way) {
      no_way_out(graph, self, walls, dead, seen, needed, way, 0)
    }
  }

  for name, left_there in seen {
    invariant @can_skip(graph, dead)

    dead[name] = DeadEnd { left: left_there, walls: around }
  }

  true
}

// Follows references from `start`, breadth first. Returns none if they get to the goal. Otherwise
// it returns each component that they get to, and how many references were left on reaching it.
fn Goal.shut_in(
  self,
  graph: Graph,
  walls: Walls,
  dead: DeadEnds,
  start: Str,
  left: Int,
  edit leads: Leads,
) -> Map<Text, Int>? {
  proved require is_within(@distances, @to, 0) and start != @to
  claim if result is some(found) {
    found.get(start) == left and not found.has(@to) and every name: Text {
      if found.has(name) { @is_followed(graph, walls, dead, found, name) }
    }
  }

  var seen = Map<Text, Int>(), frontier: List<Text> = [start], left_here = left
  seen[start] = left_here
  while not frontier.is_empty() {
    invariant every name: Text {
      if seen.has(name) {
        seen[name] > left_here or (seen[name] == left_here and frontier.has(name))
      }
    }

    invariant every name: Text {
      if seen.has(name) and seen[name] > left_here { @is_followed(graph, walls, dead, seen, name) }
    }

    left_here -= 1
    var next = List<Text>()
    spec before = seen
    for done, name in frontier {
      invariant only_adds(before, seen, left_here, next)

      invariant every i in 0..done {
        every target: Text {
          if graph.refers(frontier[i], target) and @is_open(walls, dead, target, left_here) {
            seen.has(target)
          }
        }
      }

      if @finds_way_out(graph, walls, dead, name, left_here, edit seen, edit next, edit leads) {
        return none
      }
    }

    frontier = next
  }

  seen
}

// Follows a component's references. Returns true if one of them surely leads to the goal, and
// otherwise adds the new ones that might to `seen` and `next`.
fn Goal.finds_way_out(
  self,
  graph: Graph,
  walls: Walls,
  dead: DeadEnds,
  name: Str,
  left: Int,
  edit seen: Map<Text, Int>,
  edit next: List<Text>,
  edit leads: Leads,
) -> Bool {
  proved require is_within(@distances, @to, 0) and not seen.has(@to)
  claim not seen.has(@to)
  claim every other: Text {
    if (old next).has(other) { next.has(other) }
  }

  claim only_adds(old seen, seen, left, next)

  claim if not result {
    every target: Text {
      if graph.refers(name, target) and @is_open(walls, dead, target, left) { seen.has(target) }
    }
  }

  ids = graph.components[name].outgoing
  for id in ids {
    invariant not seen.has(@to)
    invariant every other: Text {
      if (old next).has(other) { next.has(other) }
    }

    invariant only_adds(old seen, seen, left, next)
    invariant every done: Text {
      if graph.refers(name, done)
          and not _rest.has(graph.components[done].id)
          and @is_open(walls, dead, done, left) {
        seen.has(done)
      }
    }

    target = graph.names[id]
    if not @admits(walls, dead, target, left) or seen.has(target) { continue }
    if not walls.may_block(@distances[target]) or leads.get_out(self, walls, target, left) {
      leads.add(graph, seen, target, left)
      return true
    }

    seen[target] = left
    next.push(target)
  }

  false
}

// Everything that this component leads to in one step has been seen, and no later than that.
spec fn Goal.is_followed(
  self,
  graph: Graph,
  walls: Walls,
  dead: DeadEnds,
  seen: Map<Text, Int>,
  name: Str,
) -> Bool {
  seen.has(name) and every target: Text {
    if graph.refers(name, target) and @is_open(walls, dead, target, seen[name] - 1) {
      seen.has(target) and seen[target] >= seen[name] - 1
    }
  }
}

// If all that was seen has been followed, and the goal wasn't seen, every way out meets a wall.
proof fn no_way_out(
  graph: Graph,
  goal: Goal,
  walls: Walls,
  dead: DeadEnds,
  seen: Map<Text, Int>,
  needed: Set<Text>,
  way: [Text],
  at: Int,
) {
  require goal.is_right_for(graph), goal.can_skip(graph, dead), not seen.has(goal.to)
  require every name: Text {
    if seen.has(name) { goal.is_followed(graph, walls, dead, seen, name) }
  }

  require every name: Text, target: Text {
    if seen.has(name) and graph.refers(name, target) {
      has_walls(needed, walls, dead, target, seen[name] - 1)
    }
  }

  require goal.is_way(graph, needed.keys(), goal.limit, way), 0 <= at < way.size
  claim not (seen.has(way[at]) and seen[way[at]] >= way.size - 1 - at)
  decreases way.size - at

  if at < way.size - 1 and seen.has(way[at]) and seen[way[at]] >= way.size - 1 - at {
    next = way[at + 1]
    left = seen[way[at]] - 1
    prove has_walls(needed, walls, dead, next, left)
    reach.covers_walk(graph, goal.to, goal.limit, goal.distances, way, at + 1)

    // If the next one were a dead end, the rest of the way would get around its walls.
    prove if is_dead(walls, dead, next, left) {
      goal.is_way(graph, dead[next].walls, dead[next].left, way[at + 1..])
    } by {
      prove every i in 0..way.size { not needed.has(way[i]) }
    }

    prove goal.is_open(walls, dead, next, left)
    no_way_out(graph, goal, walls, dead, seen, needed, way, at + 1)
  }
}

// Returns those of the components that a way begins at, in the same order.
pub fn Goal.sift(
  self,
  graph: Graph,
  walls: Walls,
  left: Int,
  names: [Text],
  edit dead: DeadEnds,
  edit leads: Leads,
) -> List<Text> {
  proved require @is_right_for(graph) and @can_skip(graph, dead) and has_no_repeats(names)
  claim @can_skip(graph, dead)
  claim has_no_repeats(result)
  claim every name in result { names.has(name) and left >= 0 and not walls.names.has(name) }
  claim every way: List<Text> {
    if @is_way(graph, walls.names, left, way) and names.has(way[0]) { result.has(way[0]) }
  }

  var found = List<Text>()
  for done, name in names {
    invariant every other in found {
      names[..done].has(other) and left >= 0 and not walls.names.has(other)
    }

    if @can_finish(graph, walls, left, name, edit dead, edit leads) { found.push(name) }
  }

  found
}
