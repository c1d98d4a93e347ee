// Lists the components that a search can go on to from the end of its trail.
import ./dead_ends { DeadEnds }
import ./goal { Goal }
import ./graph { Graph }
import ./leads { Leads }
import ./reach { is_walk_to }
import ./lists { has_no_repeats }
import ./walls { Walls }

// A component with more references than this is a hub. Below that, remembering saves too little.
pub const hub_size = 32

// Many paths may come to a hub, though few of its references lead on. These are the ones that
// could.
data Exits {
  all: List<Text>,    // whatever the trail
  walls: List<Text>,  // part of an earlier trail
  open: List<Text>,   // when the trail has all of those walls
}

// What a search has learned so far. `exits` is by hub, and by the number of references left.
pub type Chooser {
  dead: DeadEnds = Map(),
  leads: Leads = Leads(),
  exits: Map<(Text, Int), Exits> = Map(),
}

pub fn Chooser.new() -> Chooser {
  claim every graph: Graph, goal: Goal { result.is_right_for(graph, goal) }

  Chooser {}
}

pub spec fn Chooser.is_right_for(self, graph: Graph, goal: Goal) -> Bool {
  goal.can_skip(graph, @dead) and every hub: Text, left: Int {
    if @exits.has((hub, left)) { @exits[(hub, left)].are_right_for(graph, goal, hub, left) }
  }
}

spec fn Exits.are_right_for(self, graph: Graph, goal: Goal, hub: Text, left: Int) -> Bool {
  @walls.has(hub)
    and are_exits(graph, goal, hub, [hub], left, @all)
    and are_exits(graph, goal, hub, @walls, left, @open)
}

// The component refers to each of these. Any other that it refers to has no way on, except through
// one of the walls.
spec fn are_exits(
  graph: Graph,
  goal: Goal,
  from: Text,
  walls: [Text],
  left: Int,
  names: [Text],
) -> Bool {
  has_no_repeats(names)
    and (every name in names { graph.refers(from, name) })
    and every way: List<Text> {
      if goal.is_way(graph, walls, left, way) and graph.refers(from, way[0]) { names.has(way[0]) }
    }
}

// The path begins with the trail, and goes on from there to the goal within the limit.
spec fn follows(graph: Graph, goal: Goal, trail: Walls, path: [Text]) -> Bool {
  is_walk_to(graph, path, goal.to)
    and path.size - 1 <= goal.limit
    and has_no_repeats(path)
    and trail.names.size < path.size
    and every i in 0..trail.names.size { path[i] == trail.names[i] }
}

// Returns the components that can come next, in reverse order of their names.
pub fn Chooser.choices(edit self, graph: Graph, goal: Goal, trail: Walls) -> List<Text> {
  proved require goal.is_right_for(graph) and @is_right_for(graph, goal) and trail.names.size > 0
  claim @is_right_for(graph, goal)
  claim has_no_repeats(result)
  claim every name in result {
    graph.refers(trail.names[trail.names.size - 1], name)
      and trail.names.size <= goal.limit
      and not trail.names.has(name)
  }

  claim every path: List<Text> {
    if follows(graph, goal, trail, path) { result.has(path[trail.names.size]) }
  }

  from = trail.names[trail.names.size - 1]
  left = goal.limit - trail.names.size
  prove every path: List<Text> {
    if follows(graph, goal, trail, path) {
      goal.is_way(graph, trail.names, left, path[trail.names.size..])
    }
  }

  exits = @exits_of(graph, goal, trail, from, left)

  // The search only comes to a component that has a way on, so a lone exit needs no look ahead.
  if exits is [only] and left >= 0 and not trail.has(only) { return exits }

  found = goal.sift(graph, trail, left, exits, edit @dead, edit @leads)
  is_wasteful = exits.size > 2 * found.size + trail.names.size + hub_size
  if is_wasteful and edit @exits.get((from, left)) is some(known) {
    known.walls = trail.names
    known.open = found
  }

  found
}

fn Chooser.exits_of(
  edit self,
  graph: Graph,
  goal: Goal,
  trail: Walls,
  from: Text,
  left: Int,
) -> List<Text> {
  proved require goal.is_right_for(graph) and @is_right_for(graph, goal) and trail.names.has(from)
  claim @is_right_for(graph, goal) and are_exits(graph, goal, from, trail.names, left, result)

  if graph.components[from].outgoing.size <= hub_size { return targets_in_reverse(graph, from) }
  if not @exits.has((from, left)) {
    all = sift_by(
      graph,
      goal,
      [from],
      left,
      targets_in_reverse(graph, from),
      edit @dead,
      edit @leads,
    )
    @exits[(from, left)] = Exits { all, walls: [from], open: all }
  }

  // What two trails have in common, the next one is likely to have too.
  edit known = @exits[(from, left)]
  prove known.are_right_for(graph, goal, from, left)
  if not trail.has_all(known.walls) {
    known.walls = known.walls.filter(wall => trail.has(wall))
    prove known.walls.has(from)
    known.open = sift_by(graph, goal, known.walls, left, known.all, edit @dead, edit @leads)
    prove every way: List<Text> {
      if goal.is_way(graph, known.walls, left, way) { goal.is_way(graph, [from], left, way) }
    }

    prove known.are_right_for(graph, goal, from, left)
  }

  prove every way: List<Text> {
    if goal.is_way(graph, trail.names, left, way) { goal.is_way(graph, known.walls, left, way) }
  }

  known.open
}

// Returns those of the components that a way around these walls begins at, in the same order.
fn sift_by(
  graph: Graph,
  goal: Goal,
  walls: [Text],
  left: Int,
  names: [Text],
  edit dead: DeadEnds,
  edit leads: Leads,
) -> List<Text> {
  proved require goal.is_right_for(graph) and goal.can_skip(graph, dead) and has_no_repeats(names)
  claim goal.can_skip(graph, dead)
  claim has_no_repeats(result) and every name in result { names.has(name) }
  claim every way: List<Text> {
    if goal.is_way(graph, walls, left, way) and names.has(way[0]) { result.has(way[0]) }
  }

  goal.sift(graph, goal.walls_of(walls), left, names, edit dead, edit leads)
}

fn targets_in_reverse(graph: Graph, from: Str) -> List<Text> {
  claim has_no_repeats(result)
  claim every name: Text { result.has(name) == graph.refers(from, name) }

  var ordered = graph.targets(from)
  ordered.sort_with((a, b) => a > b)
  ordered
}
