// The text that the commands print.
import ./batch
import ./graph { Graph }
import ./reach { Length }
import ./store

pub fn status(contents: store.Contents) -> Text {
  components = contents.graph.components
  cards = components.count((_, component) => component.kind is :card)
  rules = components.count((_, component) => component.kind is :rule)
  references = components.map((_, component) => component.outgoing.size).sum()
  "batches {contents.batches}\ncards {cards}\nrules {rules}\nreferences {references}\n"
}

pub fn neighbors(graph: Graph, name: Str) -> Text {
  component = graph.component(name)
  var text = "{batch.line_of(:put(name, component.kind, component.text))}\n"
  for (arrow, others) in [("->", graph.targets(name)), ("<-", graph.sources(name))] {
    for other in others.sorted() {
      text.add("{arrow} {graph.components[other].kind.name} {other}\n")
    }
  }

  text
}

// Lists the other cards that lead to a component, each with the length of its shortest path.
pub fn affected(graph: Graph, name: Str, limit: Length?) -> Text {
  claim succeeds == graph.has(name)
  claim if succeeds {
    result == reach.affected_cards(graph, name, limit)
      .flat_map(((distance, card)) => "{distance} {card}\n".bytes)
  }

  var text = ""
  for (distance, card) in reach.affected_cards(graph, name, limit) {
    text.add("{distance} {card}\n")
  }

  text
}

pub fn path(names: [Text]) -> Text { "{names.join(" -> ")}\n" }
