// What a search remembers of the components from which it found no way on.
import ./graph { Graph }
import ./walls { Walls }

// A component that can't reach the goal in `left` references, except through one of the `walls`.
// It rules the component out in any later look ahead that has all of those walls, and no more left.
pub data DeadEnd { left: Int, walls: Frozen<List<Text>> }

pub type DeadEnds = Map<Text, DeadEnd>

pub spec fn is_dead(walls: Walls, dead: DeadEnds, name: Str, left: Int) -> Bool {
  dead.has(name)
    and dead[name].left >= left
    and every wall in dead[name].walls { walls.names.has(wall) }
}

// Returns what's known of a component, if that rules it out with these walls.
pub fn dead_end(walls: Walls, dead: DeadEnds, name: Str, left: Int) -> read DeadEnd? {
  claim (result is not none) == is_dead(walls, dead, name, left)
  claim if result is some(found) { identical(found, dead[name]) }

  known = try dead.get(name)
  if known.left >= left and walls.has_all(known.walls) { known } else { none }
}

// Returns those of the walls that shut these components in.
pub fn walls_around(graph: Graph, walls: Walls, dead: DeadEnds, seen: Map<Text, Int>) -> Set<Text> {
  claim are_among(walls, result)
  claim every name: Text, target: Text {
    if seen.has(name) and graph.refers(name, target) {
      has_walls(result, walls, dead, target, seen[name] - 1)
    }
  }

  var needed = Set<Text>()
  for name, left in seen {
    invariant every done: Text, target: Text {
      if seen.has(done) and not _rest.has(done) and graph.refers(done, target) {
        has_walls(needed, walls, dead, target, seen[done] - 1)
      }
    }

    add_walls(edit needed, walls, dead, graph.targets(name), left - 1)
  }

  needed
}

fn add_walls(edit needed: Set<Text>, walls: Walls, dead: DeadEnds, names: [Text], left: Int) {
  proved require are_among(walls, needed)
  claim are_among(walls, needed) and needed.has_all(old needed)
  claim every name: Text {
    if names.has(name) { has_walls(needed, walls, dead, name, left) }
  }

  for name in names {
    if walls.has(name) {
      needed.add(name)
    } else if dead_end(walls, dead, name, left) is some(known) {
      needed.extend(known.walls)
    }
  }
}

pub spec fn are_among(walls: Walls, needed: Set<Text>) -> Bool {
  every wall: Text {
    if needed.has(wall) { walls.names.has(wall) }
  }
}

// `needed` includes whichever of the walls rule this component out.
pub spec fn has_walls(
  needed: Set<Text>,
  walls: Walls,
  dead: DeadEnds,
  name: Str,
  left: Int,
) -> Bool {
  if walls.names.has(name) {
    needed.has(name)
  } else if is_dead(walls, dead, name, left) {
    every wall in dead[name].walls { needed.has(wall) }
  } else {
    true
  }
}
