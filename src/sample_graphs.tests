// Builds real graphs for the tests, and reads them back.
import ./admit
import ./batch
import ./due
import ./graph { Change, Graph, Kind }
import ./lines { Line, Name, opening }
import ./refusal { Rejected }

pub fn graph_of(changes: [Change]) -> Graph {
  var graph = Graph.new()
  graph.apply_all(changes)
  graph
}

// Returns a graph with these references. Each Name is a rule, unless it's among the cards.
pub fn small_graph(references: [(Name, Name)], cards: [Name] = []) -> Graph {
  var small = Graph.new()
  for name in Name.all {
    small.apply(:put(name.name, if cards.has(name) { :card } else { :rule }, ""))
  }

  for (from, to) in references { small.apply(:link(from.name, to.name)) }
  small
}

// Returns the real graph that the opening and these lines build. Those that don't fit are skipped.
pub fn graph_after(lines: [Line]) -> Graph {
  var graph = Graph.new()
  for line in opening() + lines {
    parsed = batch.parse("{line.text()}\nend") catch _ { panic("each Line is well formed") }
    var next = copy graph
    admit.apply_batch(edit next, parsed.changes) catch Rejected(_) { continue }
    graph = next
  }

  graph
}

pub fn due_names(graph: Graph) -> List<Text> {
  due.due_cards(graph).map(((_, card)) => copy card).sorted()
}

pub data Part { kind: Kind, text: Text, targets: List<Text>, sources: List<Text> }

// All that a graph has of its components, but for their Ids and Times.
pub fn prototype_of(graph: Graph) -> Map<Text, Part> {
  Map.of_pairs(
    graph.components.map(
      (name, component) => (
        copy name,
        Part {
          kind: component.kind,
          text: component.text,
          targets: graph.targets(name).sorted(),
          sources: graph.sources(name).sorted(),
        },
      )
    )
  )
}
