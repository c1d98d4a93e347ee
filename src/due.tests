import ./lines { Line, Name }
import ./model { model_after }
import ./sample_graphs { due_names, graph_after }

test "cutting a card off from its reason leaves it due" {
  graph = graph_after([
    :link(:a, :d),
    :link(:d, :e),
    :checked_all,
    :changed(:e),
    :unlink(:d, :e),
    :delete(:e),
  ])
  expect due_names(graph) == ["a"]
}

test "the due cards and their first reasons agree with a plain model's" (
  references: List<(Name, Name)>,
  lines: List<Line>,
) {
  all_lines = references.map(((from, to)) => Line.link(from, to)) + [Line.checked_all] + lines
  graph = graph_after(all_lines)
  model = model_after(all_lines)
  expect due_names(graph)
    == model.cards()
      .filter(card => not model.reasons(card, none).is_empty())
      .map(card => "{card.name}")

  for limit in [none, 0, 1, 2] {
    list = due_list(graph, limit)
    expect list.entries.map(entry => list.search.path(entry.route)) == model.first_reasons(limit)
  }
}
