import ./graph { Kind }
import ./lines { Line, Name }
import ./refusal { Refusal }
import ./sample_graphs { graph_after, graph_of, prototype_of }

test "a graph that was never checked is written as it always was" {
  graph = graph_after([:put(:a, :card, :short), :changed(:a)])
  expect with_checks(graph) == without_checks(graph)
}

test "only the last change and the last check are written, in their order" {
  graph = graph_after([
    :changed(:e),
    :checked_all,
    :changed(:d),
    :checked(:a),
    :changed(:d),
    :checked(:a),
    :changed(:b),
  ])
  expect with_checks(graph)
    == without_checks(graph)
      + [:checked("b"), :checked("c"), :changed("d"), :checked("a"), :changed("b")]
}

test "with its checks, a graph is built again with all that each card has seen" (
  lines: List<Line>,
) {
  graph = graph_after(lines)
  var rebuilt = Graph.new()
  rebuilt.apply_all(with_checks(graph))

  expect without_checks(rebuilt) == without_checks(graph)
  for card in Name.all {
    for name in Name.all {
      expect rebuilt.has_seen(card.name, name.name) == graph.has_seen(card.name, name.name)
    }
  }
}

type FewNames = a | b | c

type Step =
  | put(FewNames, Kind, Text)
  | delete(FewNames)
  | link(FewNames, FewNames)
  | unlink(FewNames, FewNames)
  | rename(FewNames, FewNames)

test "a graph's changes build the same graph" (steps: List<Step>) {
  var graph = Graph.new()
  for step in steps {
    graph.apply(match step {
      :put(name, kind, text) => :put(name.name, kind, text)
      :delete(name) => :delete(name.name)
      :link(from, to) => :link(from.name, to.name)
      :unlink(from, to) => :unlink(from.name, to.name)
      :rename(name, new_name) => :rename(name.name, new_name.name)
    }) catch Refusal(_) {
      continue
    }

    expect prototype_of(graph_of(without_checks(graph))) == prototype_of(graph)
  }
}
