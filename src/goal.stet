// Decides which components a search should try next: those from which it can still reach its goal.
import ./graph { Graph }
import ./reach { Length, is_walk_to, is_within, misses_none, only_adds }
import ./trail { Trail, has_no_repeats }

// `distances` says how far each component is from `to`, whatever the trail.
pub data Goal { to: Text, limit: Length, distances: Map<Text, Length> }

pub spec fn Goal.is_right_for(self, graph: Graph) -> Bool {
  misses_none(graph, @to, @limit, @distances)
}

// The path begins with the trail, and goes on from there to the goal within the limit.
pub spec fn Goal.is_met_after(self, graph: Graph, trail: Trail, path: [Text]) -> Bool {
  is_walk_to(graph, path, @to)
    and path.size - 1 <= @limit
    and has_no_repeats(path)
    and trail.names.size < path.size
    and every i in 0..trail.names.size { path[i] == trail.names[i] }
}

spec fn Goal.is_open(self, trail: Trail, name: Str, left: Int) -> Bool {
  is_within(@distances, name, left) and not trail.names.has(name)
}

// Whether a path might go on from the trail through this component, with `left` references to
// spare.
fn Goal.admits(self, trail: Trail, name: Str, left: Int) -> Bool {
  claim result == @is_open(trail, name, left)

  @distances.get(name) is some(distance) and distance <= left and not trail.has(name)
}

// Whether some path goes on from the trail through `start`. Without this, the search could try
// every order of some rules that refer to each other, though their only way out is on the trail.
fn Goal.can_finish(self, graph: Graph, trail: Trail, start: Str) -> Bool {
  proved require @is_right_for(graph)
  claim if result { trail.names.size <= @limit and not trail.names.has(start) }
  claim if not result {
    every path: List<Text> {
      not (@is_met_after(graph, trail, path) and path[trail.names.size] == start)
    }
  }

  var left = @limit - trail.names.size
  if not @admits(trail, start, left) {
    prove every path: List<Text> {
      if @is_met_after(graph, trail, path) { @is_open(trail, path[trail.names.size], left) }
    } by {
      rest_is_open(graph, self, trail, path, trail.names.size)
    }

    return false
  }

  if not trail.may_block(@distances[start]) { return true }

  // Each component that has been seen, and how many references were left on reaching it.
  var seen = Map<Text, Int>(), frontier: List<Text> = [start]
  seen[start] = left
  while not frontier.is_empty() {
    invariant seen.get(start) == @limit - trail.names.size and not seen.has(@to)
    invariant every name: Text {
      if seen.has(name) {
        seen[name] > left or (seen[name] == left and frontier.has(name))
      }
    }

    invariant every name: Text {
      if seen.has(name) and seen[name] > left { @is_followed(graph, trail, seen, name) }
    }

    left -= 1
    var next = List<Text>()
    spec before = seen
    for done, name in frontier {
      invariant only_adds(before, seen, left, next)

      invariant every i in 0..done {
        every target: Text {
          if graph.refers(frontier[i], target) and @is_open(trail, target, left) {
            seen.has(target)
          }
        }
      }

      if @finds_way_out(graph, trail, name, left, edit seen, edit next) { return true }
    }

    frontier = next
  }

  prove every path: List<Text> {
    if @is_met_after(graph, trail, path) and path[trail.names.size] == start {
      seen.has(path[path.size - 1])
    }
  } by {
    rest_is_seen(graph, self, trail, seen, path, path.size - 1)
  }

  false
}

// Follows a component's references. Returns true if one of them surely leads to the goal, and
// otherwise adds the new ones that might to `seen` and `next`.
fn Goal.finds_way_out(
  self,
  graph: Graph,
  trail: Trail,
  name: Str,
  left: Int,
  edit seen: Map<Text, Int>,
  edit next: List<Text>,
) -> Bool {
  proved require is_within(@distances, @to, 0) and not seen.has(@to)
  claim not seen.has(@to)
  claim every other: Text {
    if (old next).has(other) { next.has(other) }
  }

  claim only_adds(old seen, seen, left, next)

  claim if not result {
    every target: Text {
      if graph.refers(name, target) and @is_open(trail, target, left) { seen.has(target) }
    }
  }

  for target in graph.components[name].outgoing {
    invariant not seen.has(@to)
    invariant every other: Text {
      if (old next).has(other) { next.has(other) }
    }

    invariant only_adds(old seen, seen, left, next)

    if not @admits(trail, target, left) or seen.has(target) { continue }
    if not trail.may_block(@distances[target]) { return true }
    seen[target] = left
    next.push(target)
  }

  false
}

// Everything that this component leads to in one step has been seen, and no later than that.
spec fn Goal.is_followed(
  self,
  graph: Graph,
  trail: Trail,
  seen: Map<Text, Int>,
  name: Str,
) -> Bool {
  seen.has(name) and every target: Text {
    if graph.refers(name, target) and @is_open(trail, target, seen[name] - 1) {
      seen.has(target) and seen[target] >= seen[name] - 1
    }
  }
}

// Whatever comes after the trail in a path is open at that point.
proof fn rest_is_open(graph: Graph, goal: Goal, trail: Trail, path: [Text], at: Int) {
  require goal.is_right_for(graph), goal.is_met_after(graph, trail, path)
  require trail.names.size <= at < path.size
  claim goal.is_open(trail, path[at], goal.limit - at)

  reach.covers_walk(graph, goal.to, goal.limit, goal.distances, path, at)
}

// So once all that was seen has been followed, the rest of any such path has been seen.
proof fn rest_is_seen(
  graph: Graph,
  goal: Goal,
  trail: Trail,
  seen: Map<Text, Int>,
  path: [Text],
  at: Int,
) {
  require goal.is_right_for(graph), goal.is_met_after(graph, trail, path)
  require trail.names.size <= at < path.size
  require seen.get(path[trail.names.size]) == goal.limit - trail.names.size
  require every name: Text {
    if seen.has(name) { goal.is_followed(graph, trail, seen, name) }
  }

  claim seen.has(path[at]) and seen[path[at]] >= goal.limit - at
  decreases at

  if at > trail.names.size {
    rest_is_seen(graph, goal, trail, seen, path, at - 1)
    rest_is_open(graph, goal, trail, path, at)
  }
}

// Returns those of the components that can come next, in reverse order of their names.
pub fn Goal.choices(self, graph: Graph, trail: Trail, names: Set<Text>) -> List<Text> {
  proved require @is_right_for(graph)
  claim has_no_repeats(result)
  claim every name in result {
    names.has(name) and trail.names.size <= @limit and not trail.names.has(name)
  }

  claim every path: List<Text> {
    if @is_met_after(graph, trail, path) and names.has(path[trail.names.size]) {
      result.has(path[trail.names.size])
    }
  }

  ordered = in_reverse_order(names)
  var found = List<Text>()
  for done, name in ordered {
    invariant every other in found {
      ordered[..done].has(other) and trail.names.size <= @limit and not trail.names.has(other)
    }

    invariant every path: List<Text> {
      if @is_met_after(graph, trail, path) and ordered[..done].has(path[trail.names.size]) {
        found.has(path[trail.names.size])
      }
    }

    if @can_finish(graph, trail, name) { found.push(name) }
  }

  found
}

fn in_reverse_order(names: Set<Text>) -> List<Text> {
  claim has_no_repeats(result)
  claim every name: Text { result.has(name) == names.has(name) }

  var ordered = names.keys()
  ordered.sort_with((a, b) => a > b)
  ordered
}
