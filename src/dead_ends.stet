// What a search remembers of the components from which it found no way on.
import ./graph { Graph }
import ./trail { Trail }

// A component that can't reach the goal in `spare` references, except through one of the `walls`.
// That's so whatever the trail, and it rules the component out whenever the trail has them all.
pub data DeadEnd { spare: Int, walls: Frozen<List<Text>> }

pub type DeadEnds = Map<Text, DeadEnd>

pub spec fn is_dead(trail: Trail, dead: DeadEnds, name: Str, left: Int) -> Bool {
  dead.has(name)
    and dead[name].spare >= left
    and every wall in dead[name].walls { trail.names.has(wall) }
}

// Returns what's known of a component, if that rules it out with this trail.
pub fn dead_end(trail: Trail, dead: DeadEnds, name: Str, left: Int) -> read DeadEnd? {
  claim (result is not none) == is_dead(trail, dead, name, left)
  claim if result is some(found) { identical(found, dead[name]) }

  known = try dead.get(name)
  if known.spare >= left and known.walls.all(wall => trail.has(wall)) { known } else { none }
}

// Returns the part of the trail that shuts these components in.
pub fn walls_around(graph: Graph, trail: Trail, dead: DeadEnds, seen: Map<Text, Int>) -> Set<Text> {
  claim is_on(trail, result)
  claim every name: Text, target: Text {
    if seen.has(name) and graph.refers(name, target) {
      has_walls(result, trail, dead, target, seen[name] - 1)
    }
  }

  var walls = Set<Text>()
  for name, left in seen {
    invariant every done: Text, target: Text {
      if seen.has(done) and not _rest.has(done) and graph.refers(done, target) {
        has_walls(walls, trail, dead, target, seen[done] - 1)
      }
    }

    add_walls(edit walls, trail, dead, graph.targets(name), left - 1)
  }

  walls
}

fn add_walls(edit walls: Set<Text>, trail: Trail, dead: DeadEnds, names: [Text], left: Int) {
  proved require is_on(trail, walls)
  claim is_on(trail, walls) and walls.has_all(old walls)
  claim every name: Text {
    if names.has(name) { has_walls(walls, trail, dead, name, left) }
  }

  for name in names {
    if trail.has(name) {
      walls.add(name)
    } else if dead_end(trail, dead, name, left) is some(known) {
      walls.extend(known.walls)
    }
  }
}

pub spec fn is_on(trail: Trail, walls: Set<Text>) -> Bool {
  every wall: Text {
    if walls.has(wall) { trail.names.has(wall) }
  }
}

// The walls include whatever part of the trail rules this component out.
pub spec fn has_walls(
  walls: Set<Text>,
  trail: Trail,
  dead: DeadEnds,
  name: Str,
  left: Int,
) -> Bool {
  if trail.names.has(name) {
    walls.has(name)
  } else if is_dead(trail, dead, name, left) {
    every wall in dead[name].walls { walls.has(wall) }
  } else {
    true
  }
}
