// Finds every path between two components, up to a length.
//
// The search is depth first, and keeps its own stack. It hands over one path at a time, since
// there can be far more of them than fit in memory.
import ./graph { Graph, Refusal }
import ./reach { Length }

// The start of a path. `members` has the same names, for quick lookups.
type Trail { names: List<Text> = [], members: Set<Text> = Set() }

fn Trail.push(edit self, take name: Text) {
  @members.add(name)
  @names.push(name)
}

fn Trail.pop(edit self) {
  if @names.pop() is some(name) { @members.swap_remove(name) }
}

// `distances` says how far each component is from `to`, whatever the trail.
type Goal { to: Text, limit: Length, distances: Map<Text, Length> }

// Whether a path might go on from the trail through this component, with `left` references to
// spare.
fn Goal.admits(self, trail: Trail, name: Str, left: Int) -> Bool {
  @distances.get(name) is some(distance) and distance <= left and not trail.members.has(name)
}

// Returns those of the components that are worth trying next, in reverse order of their names.
fn Goal.choices(self, trail: Trail, names: Set<Text>) -> List<Text> {
  var found = List<Text>()
  for name in names {
    if @admits(trail, name, @limit - trail.names.size) { found.push(name) }
  }

  found.sort_with((a, b) => a > b)
  found
}

// `untried[i]` has the choices that are left for a path's component `i`, given the trail up to
// there.
pub type Search { graph: read Graph, goal: Goal, trail: Trail, untried: List<List<Text>> }

pub fn Search.new(graph: Graph, from: Str, to: Str, limit: Length) -> Search {
  if not graph.has(from) { fail Refusal.unknown(from) }
  if not graph.has(to) { fail Refusal.unknown(to) }

  goal = Goal { to, limit, distances: reach.distances_to(graph, to, limit) }
  Search { graph, goal, trail: Trail {}, untried: [[from]] }
}

// Returns the next path in order of their names, or none if there are no more.
pub fn Search.next(edit self) -> List<Text>? {
  loop {
    if @untried[@trail.names.size].pop() is some(name) {
      if name == @goal.to { return @trail.names + [name] }
      @trail.push(name)
      @untried.push(@goal.choices(@trail, @graph.components[name].outgoing))
    } else {
      if @trail.names.is_empty() { return none }
      _ = @untried.pop()
      @trail.pop()
    }
  }
}
