// Finds every path between two components, up to a length.
//
// The search is depth first, and keeps its own stack. It hands over one path at a time, since
// there can be far more of them than fit in memory.
import ./graph { Graph, Refusal }
import ./reach { Length, is_walk_to, is_within, misses_none }

// What a query asks for. The path's length is its number of references.
pub spec fn is_path(graph: Graph, from: Str, to: Str, limit: Int, names: [Text]) -> Bool {
  is_walk_to(graph, names, to)
    and names[0] == from
    and names.size - 1 <= limit
    and has_no_repeats(names)
}

pub spec fn has_no_repeats(names: [Text]) -> Bool {
  every later in 0..names.size {
    every earlier in 0..later { names[earlier] != names[later] }
  }
}

spec fn begins_with(path: [Text], start: [Text]) -> Bool {
  start.size <= path.size and every i in 0..start.size { path[i] == start[i] }
}

// The path begins with the trail, and has this name next.
spec fn goes_through(path: [Text], trail: [Text], name: Str) -> Bool {
  begins_with(path, trail) and trail.size < path.size and path[trail.size] == name
}

// The start of a path.
type Trail {
  names: List<Text> = [],
  members: Set<Text> = Set(),  // the same names, for quick lookups
  nearest: List<Length> = [],  // for each name, the least distance to the goal up to there
}
  claim every name: Text { @members.has(name) == @names.has(name) }
  claim has_no_repeats(@names)

fn Trail.push(edit self, take name: Text, distance: Length) {
  proved require not @names.has(name)
  claim @names == old @names + [old name]

  @nearest.push(min(distance, @nearest.last() else distance))
  @members.add(name)
  @names.push(name)
}

fn Trail.pop(edit self) {
  proved require @names.size > 0
  claim @names == (old @names)[..old @names.size - 1]

  _ = @nearest.pop()
  if @names.pop() is some(name) { @members.swap_remove(name) }
}

// Whether a shortest path to the goal could run into the trail, if it starts at this distance.
fn Trail.may_block(self, distance: Length) -> Bool {
  @nearest.last() is some(nearest) and nearest < distance
}

// `distances` says how far each component is from `to`, whatever the trail.
type Goal { to: Text, limit: Length, distances: Map<Text, Length> }

spec fn Goal.is_right_for(self, graph: Graph) -> Bool {
  misses_none(graph, @to, @limit, @distances)
}

// The names are a path to the goal, from wherever they start.
spec fn Goal.is_met_by(self, graph: Graph, names: [Text]) -> Bool {
  is_walk_to(graph, names, @to) and names.size - 1 <= @limit and has_no_repeats(names)
}

// Whether a path might go on from the trail through this component, with `left` references to
// spare.
fn Goal.admits(self, trail: Trail, name: Str, left: Int) -> Bool {
  @distances.get(name) is some(distance) and distance <= left and not trail.members.has(name)
}

// Whether some path goes on from the trail through `start`. Without this, the search could try
// every order of some rules that refer to each other, though their only way out is on the trail.
fn Goal.can_finish(self, graph: Graph, trail: Trail, start: Str) -> Bool {
  proved require @is_right_for(graph)
  claim if result { trail.names.size <= @limit and not trail.names.has(start) }
  claim if not result {
    every path: List<Text> {
      not (@is_met_by(graph, path) and goes_through(path, trail.names, start))
    }
  }

  var left = @limit - trail.names.size
  if not @admits(trail, start, left) {
    prove every path: List<Text> {
      if @is_met_by(graph, path)
          and begins_with(path, trail.names)
          and trail.names.size < path.size {
        @admits(trail, path[trail.names.size], left)
      }
    } by {
      rest_is_admitted(graph, self, trail, path, trail.names.size)
    }

    return false
  }

  if not trail.may_block(@distances[start]) { return true }

  // Each component that has been seen, and how many references were left on reaching it.
  var seen = Map<Text, Int>(), frontier: List<Text> = [start]
  seen[start] = left
  while not frontier.is_empty() {
    invariant seen.get(start) == @limit - trail.names.size and not seen.has(@to)
    invariant every name: Text {
      if seen.has(name) {
        seen[name] > left or (seen[name] == left and frontier.has(name))
      }
    }

    invariant every name: Text {
      if seen.has(name) and seen[name] > left { @is_followed(graph, trail, seen, name) }
    }

    left -= 1
    var next = List<Text>()
    spec before = seen
    for done, name in frontier {
      invariant every other: Text {
        if before.has(other) {
          seen.get(other) == before.get(other)
        } else {
          not seen.has(other) or (seen[other] == left and next.has(other))
        }
      }

      invariant every i in 0..done {
        every target: Text {
          if graph.refers(frontier[i], target)
              and is_within(@distances, target, left)
              and not trail.members.has(target) {
            seen.has(target)
          }
        }
      }

      if @finds_way_out(graph, trail, name, left, edit seen, edit next) { return true }
    }

    frontier = next
  }

  prove every path: List<Text> {
    if @is_met_by(graph, path) and goes_through(path, trail.names, start) {
      seen.has(path[path.size - 1])
    }
  } by {
    rest_is_seen(graph, self, trail, seen, path, path.size - 1)
  }

  false
}

// Follows a component's references. Returns true if one of them surely leads to the goal, and
// otherwise adds the new ones that might to `seen` and `next`.
fn Goal.finds_way_out(
  self,
  graph: Graph,
  trail: Trail,
  name: Str,
  left: Int,
  edit seen: Map<Text, Int>,
  edit next: List<Text>,
) -> Bool {
  proved require is_within(@distances, @to, 0) and not seen.has(@to)
  claim not seen.has(@to)
  claim every other: Text {
    if (old next).has(other) { next.has(other) }
  }

  claim every other: Text {
    if (old seen).has(other) {
      seen.get(other) == (old seen).get(other)
    } else {
      not seen.has(other) or (seen[other] == left and next.has(other))
    }
  }

  claim if not result {
    every target: Text {
      if graph.refers(name, target)
          and is_within(@distances, target, left)
          and not trail.members.has(target) {
        seen.has(target)
      }
    }
  }

  for target in graph.components[name].outgoing {
    invariant not seen.has(@to)
    invariant every other: Text {
      if (old next).has(other) { next.has(other) }
    }

    invariant every other: Text {
      if (old seen).has(other) {
        seen.get(other) == (old seen).get(other)
      } else {
        not seen.has(other) or (seen[other] == left and next.has(other))
      }
    }

    if not @admits(trail, target, left) or seen.has(target) { continue }
    if not trail.may_block(@distances[target]) { return true }
    seen[target] = left
    next.push(target)
  }

  false
}

spec fn Goal.is_followed(
  self,
  graph: Graph,
  trail: Trail,
  seen: Map<Text, Int>,
  name: Str,
) -> Bool {
  seen.has(name) and every target: Text {
    if graph.refers(name, target)
        and is_within(@distances, target, seen[name] - 1)
        and not trail.members.has(target) {
      seen.has(target) and seen[target] >= seen[name] - 1
    }
  }
}

proof fn rest_is_admitted(graph: Graph, goal: Goal, trail: Trail, path: [Text], at: Int) {
  require goal.is_right_for(graph), goal.is_met_by(graph, path)
  require begins_with(path, trail.names), trail.names.size <= at < path.size
  claim is_within(goal.distances, path[at], goal.limit - at) and not trail.members.has(path[at])

  reach.covers_walk(graph, goal.to, goal.limit, goal.distances, path, at)
}

proof fn rest_is_seen(
  graph: Graph,
  goal: Goal,
  trail: Trail,
  seen: Map<Text, Int>,
  path: [Text],
  at: Int,
) {
  require goal.is_right_for(graph), goal.is_met_by(graph, path)
  require begins_with(path, trail.names), trail.names.size <= at < path.size
  require seen.get(path[trail.names.size]) == goal.limit - trail.names.size
  require every name: Text {
    if seen.has(name) { goal.is_followed(graph, trail, seen, name) }
  }

  claim seen.has(path[at]) and seen[path[at]] >= goal.limit - at
  decreases at

  if at > trail.names.size {
    rest_is_seen(graph, goal, trail, seen, path, at - 1)
    rest_is_admitted(graph, goal, trail, path, at)
  }
}

// Returns those of the components that can come next, in reverse order of their names.
fn Goal.choices(self, graph: Graph, trail: Trail, names: Set<Text>) -> List<Text> {
  proved require @is_right_for(graph)
  claim has_no_repeats(result)
  claim every name in result {
    names.has(name) and trail.names.size <= @limit and not trail.names.has(name)
  }

  claim every path: List<Text> {
    if @is_met_by(graph, path)
        and begins_with(path, trail.names)
        and trail.names.size < path.size
        and names.has(path[trail.names.size]) {
      result.has(path[trail.names.size])
    }
  }

  ordered = in_reverse_order(names)
  var found = List<Text>()
  for done, name in ordered {
    invariant every other in found {
      ordered[..done].has(other) and trail.names.size <= @limit and not trail.names.has(other)
    }

    invariant every path: List<Text> {
      if @is_met_by(graph, path)
          and begins_with(path, trail.names)
          and trail.names.size < path.size
          and ordered[..done].has(path[trail.names.size]) {
        found.has(path[trail.names.size])
      }
    }

    if @can_finish(graph, trail, name) { found.push(name) }
  }

  found
}

fn in_reverse_order(names: Set<Text>) -> List<Text> {
  claim has_no_repeats(result)
  claim every name: Text { result.has(name) == names.has(name) }

  var ordered = names.keys()
  ordered.sort_with((a, b) => a > b)
  ordered
}

// `untried[i]` has the choices that are left for a path's component `i`, given the trail up to
// there.
pub type Search {
  graph: read Graph,
  from: Text,
  goal: Goal,
  trail: Trail,
  untried: List<List<Text>>,
}
  claim @goal.is_right_for(@graph)
  claim @untried.size == @trail.names.size + 1
  claim every depth in 0..@trail.names.size {
    @trail.names[depth] != @goal.to
      and may_come_at(@graph, @from, @trail.names, depth, @trail.names[depth])
  }
  claim every depth in 0..@untried.size { has_no_repeats(@untried[depth]) }
  claim every depth in 0..@untried.size {
    every name in @untried[depth] {
      depth <= @goal.limit
        and may_come_at(@graph, @from, @trail.names, depth, name)
        and every i in 0..min(depth + 1, @trail.names.size) { @trail.names[i] != name }
    }
  }

spec fn may_come_at(graph: Graph, from: Str, trail: [Text], depth: Int, name: Str) -> Bool {
  if depth == 0 {
    name == from
  } else {
    0 < depth <= trail.size and graph.refers(trail[depth - 1], name)
  }
}

// How many names the two have in common at the start.
spec fn shared_size(path: [Text], trail: [Text]) -> Int {
  claim 0 <= result <= min(path.size, trail.size)
  claim every i in 0..result { path[i] == trail[i] }
  claim result == min(path.size, trail.size) or path[result] != trail[result]

  if trail.size == 0 { return 0 }
  last = trail.size - 1
  shared = shared_size(path, trail[..last])
  if shared == last and last < path.size and path[last] == trail[last] { last + 1 } else { shared }
}

// The path is one that was asked for, and the search hasn't returned it yet.
pub spec fn Search.is_ahead(self, path: [Text]) -> Bool {
  depth = shared_size(path, @trail.names)
  is_path(@graph, @from, @goal.to, @goal.limit, path)
    and depth < path.size
    and depth < @untried.size
    and @untried[depth].has(path[depth])
}

pub fn Search.new(graph: Graph, from: Str, to: Str, limit: Length) -> Search {
  claim succeeds == (graph.has(from) and graph.has(to))
  claim if succeeds {
    every path: List<Text> {
      result.is_ahead(path) == is_path(graph, from, to, limit, path)
    }
  }

  if not graph.has(from) { fail Refusal.unknown(from) }
  if not graph.has(to) { fail Refusal.unknown(to) }

  goal = Goal { to, limit, distances: reach.distances_to(graph, to, limit) }
  prove every path: List<Text> {
    if is_path(graph, from, to, limit, path) { goal.distances.has(from) }
  } by {
    reach.covers_walk(graph, to, limit, goal.distances, path, 0)
  }

  starts: List<Text> = if goal.distances.has(from) { [from] } else { [] }
  Search { graph, from, goal, trail: Trail {}, untried: [starts] }
}

// Returns the next path in order of their names, or none if there are no more.
pub fn Search.next(edit self) -> List<Text>? {
  claim if result is some(path) {
    (old self).is_ahead(path)
  } else {
    every path: List<Text> { not (old self).is_ahead(path) }
  }

  claim every path: List<Text> {
    @is_ahead(path) == ((old self).is_ahead(path) and result != path)
  }

  loop {
    invariant every path: List<Text> { @is_ahead(path) == (old self).is_ahead(path) }

    if @untried[@trail.names.size].last() is some(name) {
      if name == @goal.to { return @finish() }
      @go_on()
    } else {
      if @trail.names.is_empty() { return none }
      @back_up()
    }
  }
}

// Returns the path that the next choice completes.
fn Search.finish(edit self) -> List<Text> {
  proved require @untried[@trail.names.size].last() == @goal.to
  claim (old self).is_ahead(result)
  claim every path: List<Text> {
    @is_ahead(path) == ((old self).is_ahead(path) and result != path)
  }

  name = @untried[@trail.names.size].pop() else panic("the caller saw a choice")
  @trail.names + [name]
}

// Adds the next choice to the trail.
fn Search.go_on(edit self) {
  proved require @untried[@trail.names.size].last() is some(choice) and choice != @goal.to
  claim every path: List<Text> { @is_ahead(path) == (old self).is_ahead(path) }

  name = @untried[@trail.names.size].pop() else panic("the caller saw a choice")
  @trail.push(name, @goal.distances[name])
  @untried.push(@goal.choices(@graph, @trail, @graph.components[name].outgoing))
}

// Drops the trail's last component, once everything after it has been tried.
fn Search.back_up(edit self) {
  proved require @trail.names.size > 0 and @untried[@trail.names.size].is_empty()
  claim every path: List<Text> { @is_ahead(path) == (old self).is_ahead(path) }

  _ = @untried.pop()
  @trail.pop()
}
