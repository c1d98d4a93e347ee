// Lists the components that a search can go on to from the end of its trail.
import ./goal { Goal }
import ./graph { Graph }
import ./look_ahead { LookAhead }
import ./reach { is_walk_to }
import ./lists { has_no_repeats }
import ./walls { Walls }

// A component with more references than this is a hub. Below that, remembering saves too little.
pub const hub_size = 32

// Many paths may come to a hub, though few of its references lead on. These are the ones that
// could.
data Exits {
  all: List<Text>,    // whatever the trail
  walls: List<Text>,  // part of an earlier trail
  open: List<Text>,   // when the trail has all of those walls
}

// What a search has learned so far. `exits` is by hub, and by the number of references left.
pub type Chooser { look_ahead: LookAhead = LookAhead(), exits: Map<(Text, Int), Exits> = Map() }

pub fn Chooser.new() -> Chooser {
  claim every goal: Goal { result.is_right_for(goal) }

  Chooser {}
}

pub spec fn Chooser.is_right_for(self, goal: Goal) -> Bool {
  @look_ahead.is_right_for(goal) and every hub: Text, left: Int {
    if @exits.has((hub, left)) { @exits[(hub, left)].are_right_for(goal, hub, left) }
  }
}

spec fn Exits.are_right_for(self, goal: Goal, hub: Text, left: Int) -> Bool {
  @walls.has(hub)
    and are_exits(goal, hub, [hub], left, @all)
    and are_exits(goal, hub, @walls, left, @open)
}

// The component refers to each of these. Any other that it refers to has no way on, except through
// one of the walls.
spec fn are_exits(goal: Goal, from: Text, walls: [Text], left: Int, names: [Text]) -> Bool {
  has_no_repeats(names)
    and (every name in names { goal.graph.refers(from, name) })
    and every way: List<Text> {
      if goal.is_way(walls, left, way) and goal.graph.refers(from, way[0]) { names.has(way[0]) }
    }
}

// The path begins with the trail, and goes on from there to the goal within the limit.
spec fn follows(goal: Goal, trail: Walls, path: [Text]) -> Bool {
  is_walk_to(goal.graph, path, goal.to)
    and path.size - 1 <= goal.limit
    and has_no_repeats(path)
    and trail.names.size < path.size
    and every i in 0..trail.names.size { path[i] == trail.names[i] }
}

// Returns the components that can come next, in reverse order of their names.
pub fn Chooser.choices(edit self, goal: Goal, trail: Walls) -> List<Text> {
  proved require @is_right_for(goal) and trail.names.size > 0
  claim @is_right_for(goal)
  claim has_no_repeats(result)
  claim every name in result {
    goal.graph.refers(trail.names[trail.names.size - 1], name)
      and trail.names.size <= goal.limit
      and not trail.names.has(name)
  }

  claim every path: List<Text> {
    if follows(goal, trail, path) { result.has(path[trail.names.size]) }
  }

  from = trail.names[trail.names.size - 1]
  left = goal.limit - trail.names.size
  prove every path: List<Text> {
    if follows(goal, trail, path) { goal.is_way(trail.names, left, path[trail.names.size..]) }
  }

  exits = @exits_of(goal, trail, from, left)

  // The search only comes to a component that has a way on, so a lone exit needs no look ahead.
  if exits is [only] and left >= 0 and not trail.has(only) { return exits }

  found = @look_ahead.sift(goal, trail, exits, left)
  is_wasteful = exits.size > 2 * found.size + trail.names.size + hub_size
  if is_wasteful and edit @exits.get((from, left)) is some(known) {
    known.walls = trail.names
    known.open = found
  }

  found
}

fn Chooser.exits_of(edit self, goal: Goal, trail: Walls, from: Text, left: Int) -> List<Text> {
  proved require @is_right_for(goal) and trail.names.has(from)
  claim @is_right_for(goal) and are_exits(goal, from, trail.names, left, result)

  if goal.graph.components[from].outgoing.size <= hub_size {
    return targets_in_reverse(goal.graph, from)
  }

  if not @exits.has((from, left)) {
    all = @look_ahead.sift(goal, goal.walls_of([from]), targets_in_reverse(goal.graph, from), left)
    @exits[(from, left)] = Exits { all, walls: [from], open: all }
  }

  // What two trails have in common, the next one is likely to have too.
  edit known = @exits[(from, left)]
  prove known.are_right_for(goal, from, left)
  if not trail.has_all(known.walls) {
    known.walls = known.walls.filter(wall => trail.has(wall))
    prove known.walls.has(from)
    known.open = @look_ahead.sift(goal, goal.walls_of(known.walls), known.all, left)
    prove every way: List<Text> {
      if goal.is_way(known.walls, left, way) { goal.is_way([from], left, way) }
    }

    prove known.are_right_for(goal, from, left)
  }

  prove every way: List<Text> {
    if goal.is_way(trail.names, left, way) { goal.is_way(known.walls, left, way) }
  }

  known.open
}

fn targets_in_reverse(graph: Graph, from: Str) -> List<Text> {
  claim has_no_repeats(result)
  claim every name: Text { result.has(name) == graph.refers(from, name) }

  var ordered = graph.targets(from)
  ordered.sort_with((a, b) => a > b)
  ordered
}
