// The text that the commands print.
import ./batch
import ./graph { Graph, Refusal }
import ./reach { Length }
import ./store

pub fn status(contents: store.Contents) -> Text {
  components = contents.graph.components
  cards = components.count((_, component) => component.kind is :card)
  rules = components.count((_, component) => component.kind is :rule)
  references = components.map((_, component) => component.outgoing.size).sum()
  "batches {contents.batches}\ncards {cards}\nrules {rules}\nreferences {references}\n"
}

pub fn neighbors(graph: Graph, name: Str) -> Text {
  component = graph.component(name)
  var text = "{batch.line_of(:put(name, component.kind, component.text))}\n"
  for (arrow, others) in [("->", component.outgoing.keys()), ("<-", component.incoming.keys())] {
    for other in others.sorted() {
      text.add("{arrow} {graph.components[other].kind.name} {other}\n")
    }
  }

  text
}

// Lists the other cards that lead to a component, each with the length of its shortest path.
pub fn affected(graph: Graph, name: Str, limit: Length?) -> Text {
  if not graph.has(name) { fail Refusal.unknown(name) }

  // No path has as many references as there are components.
  distances = reach.distances_to(graph, name, limit else graph.components.size)
  var cards = List<(Length, Text)>()
  for other, distance in distances {
    if other != name and graph.components[other].kind is :card { cards.push((distance, other)) }
  }

  cards.sorted().map(((distance, card)) => "{distance} {card}\n").join("")
}

pub fn path(names: [Text]) -> Text { "{names.join(" -> ")}\n" }
