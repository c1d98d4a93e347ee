// Finds what leads to a component, by following references backward.
import ./graph { Graph }

// A number of references.
pub type Length = Int where it >= 0, "can't be negative"

// Returns the fewest references that lead from each component to `target`, if that's within the
// limit. The target itself is at 0.
pub fn distances_to(graph: Graph, target: Str, limit: Length) -> Map<Text, Length> {
  require graph.has(target)

  var distances = Map<Text, Length>(), frontier: List<Text> = [target], distance: Length = 0
  distances[target] = 0
  while distance < limit and not frontier.is_empty() {
    distance += 1
    var next = List<Text>()
    for name in frontier {
      for source in graph.components[name].incoming {
        if distances.has(source) { continue }
        distances[source] = distance
        next.push(source)
      }
    }

    frontier = next
  }

  distances
}
