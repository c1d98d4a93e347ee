// Lists the components that a search can go on to from the end of its trail.
import ./dead_ends { DeadEnds }
import ./goal { Goal }
import ./graph { Graph }
import ./reach { is_walk_to }
import ./trail { Trail, has_no_repeats }

// A component with more references than this is a hub. Below that, remembering saves too little.
pub const hub_size = 32

// What a search has learned so far. Many paths may come to a hub, though few of its references lead
// on. So for each hub, and each number of references left, `exits` has those that could.
pub type Chooser { dead: DeadEnds = Map(), exits: Map<(Text, Int), List<Text>> = Map() }

pub fn Chooser.new() -> Chooser {
  claim every graph: Graph, goal: Goal { result.is_right_for(graph, goal) }

  Chooser {}
}

pub spec fn Chooser.is_right_for(self, graph: Graph, goal: Goal) -> Bool {
  goal.can_skip(graph, @dead) and every hub: Text, left: Int {
    if @exits.has((hub, left)) { are_exits(graph, goal, hub, left, @exits[(hub, left)]) }
  }
}

// The component refers to each of these. Any other that it refers to has no way on, except back
// through it.
spec fn are_exits(graph: Graph, goal: Goal, from: Text, left: Int, names: [Text]) -> Bool {
  has_no_repeats(names)
    and (every name in names { graph.refers(from, name) })
    and every way: List<Text> {
      if goal.is_way(graph, [from], left, way) and graph.refers(from, way[0]) { names.has(way[0]) }
    }
}

// The path begins with the trail, and goes on from there to the goal within the limit.
spec fn follows(graph: Graph, goal: Goal, trail: Trail, path: [Text]) -> Bool {
  is_walk_to(graph, path, goal.to)
    and path.size - 1 <= goal.limit
    and has_no_repeats(path)
    and trail.names.size < path.size
    and every i in 0..trail.names.size { path[i] == trail.names[i] }
}

// Returns the components that can come next, in reverse order of their names.
pub fn Chooser.choices(edit self, graph: Graph, goal: Goal, trail: Trail) -> List<Text> {
  proved require goal.is_right_for(graph) and @is_right_for(graph, goal) and trail.names.size > 0
  claim @is_right_for(graph, goal)
  claim has_no_repeats(result)
  claim every name in result {
    graph.refers(trail.names[trail.names.size - 1], name)
      and trail.names.size <= goal.limit
      and not trail.names.has(name)
  }

  claim every path: List<Text> {
    if follows(graph, goal, trail, path) { result.has(path[trail.names.size]) }
  }

  from = trail.names[trail.names.size - 1]
  left = goal.limit - trail.names.size
  prove every path: List<Text> {
    if follows(graph, goal, trail, path) {
      goal.is_way(graph, trail.names, left, path[trail.names.size..])
        and goal.is_way(graph, [from], left, path[trail.names.size..])
    }
  }

  exits = @exits_of(graph, goal, from, left)

  // The search only comes to a component that has a way on, so a lone exit needs no look ahead.
  if exits is [only] and left >= 0 and not trail.has(only) { return exits }
  goal.sift(graph, trail, left, exits, edit @dead)
}

fn Chooser.exits_of(edit self, graph: Graph, goal: Goal, from: Text, left: Int) -> List<Text> {
  proved require goal.is_right_for(graph) and @is_right_for(graph, goal)
  claim @is_right_for(graph, goal) and are_exits(graph, goal, from, left, result)

  if graph.components[from].outgoing.size <= hub_size { return targets_in_reverse(graph, from) }
  if @exits.get((from, left)) is some(known) { return known }

  var hub = Trail.new()
  hub.push(from, goal.distances[from])
  found = goal.sift(graph, hub, left, targets_in_reverse(graph, from), edit @dead)
  @exits[(from, left)] = found
  found
}

fn targets_in_reverse(graph: Graph, from: Str) -> List<Text> {
  claim has_no_repeats(result)
  claim every name: Text { result.has(name) == graph.refers(from, name) }

  var ordered = graph.targets(from)
  ordered.sort_with((a, b) => a > b)
  ordered
}
