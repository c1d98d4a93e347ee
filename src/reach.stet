// Finds what leads to a component, by following references backward.
import ./graph { Graph }

// A number of references.
pub type Length = Int where it >= 0, "can't be negative"

// Each name refers to the next one, and the last is `target`. A walk may repeat a name.
pub spec fn is_walk_to(graph: Graph, names: [Text], target: Str) -> Bool {
  names.size > 0
    and names[names.size - 1] == target
    and every i in 0..names.size - 1 { graph.refers(names[i], names[i + 1]) }
}

pub spec fn is_within(distances: Map<Text, Length>, name: Str, most: Int) -> Bool {
  distances.has(name) and distances[name] <= most
}

// No distance is missing or too long, since whatever refers to a component is at most one further.
pub spec fn misses_none(
  graph: Graph,
  target: Str,
  limit: Int,
  distances: Map<Text, Length>,
) -> Bool {
  is_within(distances, target, 0) and every source: Text, name: Text {
    if graph.refers(source, name) and is_within(distances, name, limit - 1) {
      is_within(distances, source, distances[name] + 1)
    }
  }
}

// One round of a breadth-first search keeps the old entries, and lists each new one in `next`.
pub spec fn only_adds<V>(
  before: Map<Text, V>,
  after: Map<Text, V>,
  value: V,
  next: [Text],
) -> Bool {
  every name: Text {
    if before.has(name) {
      after.has(name) and identical(after[name], before[name])
    } else {
      not after.has(name) or (identical(after[name], value) and next.has(name))
    }
  }
}

// Returns the fewest references that lead from each component to `target`, if that's within the
// limit. The target itself is at 0.
pub fn distances_to(graph: Graph, target: Str, limit: Length) -> Map<Text, Length> {
  require graph.has(target)
  claim misses_none(graph, target, limit, result)

  var distances = Map<Text, Length>(), frontier: List<Text> = [target], distance: Length = 0
  distances[target] = 0
  while distance < limit and not frontier.is_empty() {
    invariant misses_none(graph, target, distance, distances)
    invariant every name: Text {
      if distances.has(name) {
        distances[name] < distance or (distances[name] == distance and frontier.has(name))
      }
    }

    distance += 1
    var next = List<Text>()
    spec before = distances
    for done, name in frontier {
      invariant only_adds(before, distances, distance, next)

      invariant every i in 0..done {
        every source: Text {
          if graph.refers(source, frontier[i]) { distances.has(source) }
        }
      }

      spec earlier = distances
      for source in graph.components[name].incoming {
        invariant only_adds(before, distances, distance, next)

        invariant every other: Text {
          if earlier.has(other) { distances.has(other) }
        }

        if distances.has(source) { continue }
        distances[source] = distance
        next.push(source)
      }
    }

    frontier = next
  }

  distances
}

// So a component that has a walk to the target within the limit has a distance no longer than it.
pub proof fn covers_walk(
  graph: Graph,
  target: Str,
  limit: Int,
  distances: Map<Text, Length>,
  walk: [Text],
  at: Int,
) {
  require misses_none(graph, target, limit, distances)
  require is_walk_to(graph, walk, target), walk.size - 1 <= limit, 0 <= at < walk.size
  claim is_within(distances, walk[at], walk.size - 1 - at)
  decreases walk.size - at

  if at < walk.size - 1 { covers_walk(graph, target, limit, distances, walk, at + 1) }
}
