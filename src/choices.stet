// Lists the components that a search can go on to from the end of its trail: those that still have
// a way to the goal, in the references that are `left`, and with the trail as its walls.
//
// Mostly a component's distance settles that. If a wall is nearer to the goal than it is, a look
// ahead has to sweep the graph for a way around. Three memories keep it from doing the same work
// for path after path. They change how long a search takes, and never what it finds.
//
// - `DeadEnds` says no. A sweep that finds no way out records all that it saw, and the walls that
//   shut it in. While those walls stand, no sweep starts at those components or goes through them.
// - `Leads` says yes. A sweep that finds a way out records it. Until a wall cuts that way, or it's
//   too long, a sweep that comes to it stops there, and needn't pass the dead ends around it again.
// - `Exits` saves asking. Those two answer for one component at a time, which is still too slow for
//   a hub that every path comes to. So a hub keeps a short list of the references worth asking
//   about.
//
// A Chooser takes the candidates from `Exits` at a hub, and otherwise from the graph. Its LookAhead
// then asks `DeadEnds` and `Leads` about each, and sweeps only if neither knows. The first and the
// last memory rule components out, so they're proved right. A wrong lead could only waste time.
import ./exits { Exits, choices_among, hub_size }
import ./goal { Goal }
import ./graph { Graph }
import ./lists { has_no_repeats }
import ./look_ahead { LookAhead }
import ./reach { is_walk_to }
import ./walls { Walls }

// What a search has learned so far. `exits` is by hub, and by the number of references left.
pub type Chooser { look_ahead: LookAhead = LookAhead(), exits: Map<(Text, Int), Exits> = Map() }

pub fn Chooser.new() -> Chooser {
  claim every goal: Goal { result.is_right_for(goal) }

  Chooser {}
}

pub spec fn Chooser.is_right_for(self, goal: Goal) -> Bool {
  @look_ahead.is_right_for(goal) and every hub: Text, left: Int {
    if @exits.has((hub, left)) { @exits[(hub, left)].are_right_for(goal, hub, left) }
  }
}

// The path begins with the trail, and goes on from there to the goal within the limit.
spec fn follows(goal: Goal, trail: Walls, path: [Text]) -> Bool {
  is_walk_to(goal.graph, path, goal.to)
    and path.size - 1 <= goal.limit
    and has_no_repeats(path)
    and trail.names.size < path.size
    and every i in 0..trail.names.size { path[i] == trail.names[i] }
}

// Returns the components that can come next, in reverse order of their names.
pub fn Chooser.choices(edit self, goal: Goal, trail: Walls) -> List<Text> {
  proved require @is_right_for(goal) and trail.names.size > 0
  claim @is_right_for(goal)
  claim has_no_repeats(result)
  claim every name in result {
    goal.graph.refers(trail.last(), name)
      and trail.names.size <= goal.limit
      and not trail.names.has(name)
  }

  claim every path: List<Text> {
    if follows(goal, trail, path) { result.has(path[trail.names.size]) }
  }

  from = trail.last()
  left = goal.limit - trail.names.size
  prove every path: List<Text> {
    if follows(goal, trail, path) { goal.is_way(trail.names, left, path[trail.names.size..]) }
  }

  if goal.graph.components[from].outgoing.size <= hub_size {
    return choices_among(edit @look_ahead, goal, trail, targets_in_reverse(goal.graph, from), left)
  }

  if not @exits.has((from, left)) {
    targets = targets_in_reverse(goal.graph, from)
    @exits[(from, left)] = Exits(edit @look_ahead, goal, from, targets, left)
  }

  @exits[(from, left)].choices(edit @look_ahead, goal, trail, left)
}

fn targets_in_reverse(graph: Graph, from: Str) -> List<Text> {
  claim has_no_repeats(result)
  claim every name: Text { result.has(name) == graph.refers(from, name) }

  var ordered = graph.targets(from)
  ordered.sort_with((a, b) => a > b)
  ordered
}
