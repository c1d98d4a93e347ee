// Finds every path between two components, up to a length.
//
// The search is depth first, and keeps its own stack. It hands over one path at a time, since
// there can be far more of them than fit in memory.
import ./graph { Graph, Refusal }
import ./reach { Length }

// The start of a path.
type Trail {
  names: List<Text> = [],
  members: Set<Text> = Set(),  // the same names, for quick lookups
  nearest: List<Length> = [],  // for each name, the least distance to the goal up to there
}

fn Trail.push(edit self, take name: Text, distance: Length) {
  @nearest.push(min(distance, @nearest.last() else distance))
  @members.add(name)
  @names.push(name)
}

fn Trail.pop(edit self) {
  _ = @nearest.pop()
  if @names.pop() is some(name) { @members.swap_remove(name) }
}

// Whether a shortest path to the goal could run into the trail, if it starts at this distance.
fn Trail.may_block(self, distance: Length) -> Bool {
  @nearest.last() is some(nearest) and nearest < distance
}

// `distances` says how far each component is from `to`, whatever the trail.
type Goal { to: Text, limit: Length, distances: Map<Text, Length> }

// Whether a path might go on from the trail through this component, with `left` references to
// spare.
fn Goal.admits(self, trail: Trail, name: Str, left: Int) -> Bool {
  @distances.get(name) is some(distance) and distance <= left and not trail.members.has(name)
}

// Whether some path goes on from the trail through `start`. Without this, the search could try
// every order of some rules that refer to each other, though their only way out is on the trail.
fn Goal.can_finish(self, graph: Graph, trail: Trail, start: Str) -> Bool {
  var left = @limit - trail.names.size
  if not @admits(trail, start, left) { return false }
  if not trail.may_block(@distances[start]) { return true }

  var seen = Set<Text>(), frontier: List<Text> = [start]
  seen.add(start)
  while not frontier.is_empty() {
    left -= 1
    var next = List<Text>()
    for name in frontier {
      for target in graph.components[name].outgoing {
        if not @admits(trail, target, left) or seen.has(target) { continue }
        if not trail.may_block(@distances[target]) { return true }
        seen.add(target)
        next.push(target)
      }
    }

    frontier = next
  }

  false
}

// Returns those of the components that can come next, in reverse order of their names.
fn Goal.choices(self, graph: Graph, trail: Trail, names: Set<Text>) -> List<Text> {
  var found = names.keys().filter(name => @can_finish(graph, trail, name))
  found.sort_with((a, b) => a > b)
  found
}

// `untried[i]` has the choices that are left for a path's component `i`, given the trail up to
// there.
pub type Search { graph: read Graph, goal: Goal, trail: Trail, untried: List<List<Text>> }

pub fn Search.new(graph: Graph, from: Str, to: Str, limit: Length) -> Search {
  if not graph.has(from) { fail Refusal.unknown(from) }
  if not graph.has(to) { fail Refusal.unknown(to) }

  goal = Goal { to, limit, distances: reach.distances_to(graph, to, limit) }
  starts: List<Text> = if goal.distances.has(from) { [from] } else { [] }
  Search { graph, goal, trail: Trail {}, untried: [starts] }
}

// Returns the next path in order of their names, or none if there are no more.
pub fn Search.next(edit self) -> List<Text>? {
  loop {
    if @untried[@trail.names.size].pop() is some(name) {
      if name == @goal.to { return @trail.names + [name] }
      @trail.push(name, @goal.distances[name])
      @untried.push(@goal.choices(@graph, @trail, @graph.components[name].outgoing))
    } else {
      if @trail.names.is_empty() { return none }
      _ = @untried.pop()
      @trail.pop()
    }
  }
}
