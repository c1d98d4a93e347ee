// Graphs for the tests of queries, and a slow and obvious way to find their paths.
import ./graph { Graph, Kind }

// With so few names, generated references often make cycles.
pub type Name = a | b | c | d | e | f

// Returns a graph with these references. Each Name is a rule, unless it's among the cards.
pub fn small_graph(references: [(Name, Name)], cards: [Name] = []) -> Graph {
  var small = Graph.new()
  for name in Name.all {
    small.apply(:put(name.name, if cards.has(name) { :card } else { :rule }, ""))
  }

  for (from, to) in references { small.apply(:link(from.name, to.name)) }
  small
}

// Lists every row of different names that starts at `from` and follows the references, and keeps
// those that end at `to` in time.
pub fn model_paths(
  references: [(Name, Name)],
  from: Name,
  to: Name,
  limit: Int,
) -> List<List<Text>> {
  var rows: List<List<Name>> = [[from]], at = 0
  while at < rows.size {
    row = copy rows[at]
    for name in Name.all {
      if not row.has(name) and references.has((row[row.size - 1], name)) { rows.push(row + [name]) }
    }

    at += 1
  }

  rows
    .filter(row => row.last() == to and row.size - 1 <= limit)
    .map(row => row.map(name => "{name.name}"))
    .sorted()
}

pub data Part { kind: Kind, text: Text, targets: List<Text>, sources: List<Text> }

// All that a graph has of its components, but for their Ids and Times.
pub fn prototype_of(graph: Graph) -> Map<Text, Part> {
  Map.of_pairs(
    graph.components.map(
      (name, component) => (
        copy name,
        Part {
          kind: component.kind,
          text: component.text,
          targets: graph.targets(name).sorted(),
          sources: graph.sources(name).sorted(),
        },
      )
    )
  )
}
