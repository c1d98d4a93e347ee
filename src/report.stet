// The text that the commands print.
import ./batch
import ./graph { Graph }
import ./store

pub fn status(contents: store.Contents) -> Text {
  components = contents.graph.components
  cards = components.count((_, component) => component.kind is :card)
  rules = components.count((_, component) => component.kind is :rule)
  references = components.map((_, component) => component.outgoing.size).sum()
  "batches {contents.batches}\ncards {cards}\nrules {rules}\nreferences {references}\n"
}

pub fn neighbors(graph: Graph, name: Str) -> Text {
  component = graph.component(name)
  var text = "{batch.line_of(:put(name, component.kind, component.text))}\n"
  for (arrow, others) in [("->", component.outgoing.keys()), ("<-", component.incoming.keys())] {
    for other in others.sorted() {
      text.add("{arrow} {graph.components[other].kind.name} {other}\n")
    }
  }

  text
}
