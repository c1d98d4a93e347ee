// Where a search for paths is going. A *way* is a walk to there, which a look ahead looks for.
import ./graph { Graph }
import ./reach { Length, is_walk_to, misses_none }
import ./walls { Walls }

pub type Goal {
  pub readonly graph: read Graph,
  pub readonly to: Text,
  pub readonly limit: Length,
  pub readonly distances: Map<Text, Length>,  // how far each component is, if there are no walls
}
  claim misses_none(@graph, @to, @limit, @distances)

pub fn Goal.new(graph: Graph, to: Str, limit: Length) -> Goal {
  require graph.has(to)
  claim identical(result.graph, graph) and result.to == to and result.limit == limit

  Goal { graph, to, limit, distances: reach.distances_to(graph, to, limit) }
}

// The way gets to the goal in at most `left` references, and avoids the walls.
pub spec fn Goal.is_way(self, walls: [Text], left: Int, way: [Text]) -> Bool {
  is_walk_to(@graph, way, @to)
    and way.size - 1 <= min(left, @limit)
    and every i in 0..way.size { not walls.has(way[i]) }
}

// Each of these has to have a distance, as whatever has been on a trail does.
pub fn Goal.walls_of(self, names: [Text]) -> Walls {
  claim every name in result.names { names.has(name) }

  var walls = Walls.new()
  for name in names {
    if not walls.has(name) { walls.push(name, @distances[name]) }
  }

  walls
}
