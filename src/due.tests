import ./examples { Name }
import ./model { Line, graph_after, model_after }

fn due_names(graph: Graph) -> List<Text> { due_cards(graph).map(((_, card)) => copy card).sorted() }

test "cutting a card off from its reason leaves it due" {
  graph = graph_after([
    :link(:a, :d),
    :link(:d, :e),
    :checked_all,
    :changed(:e),
    :unlink(:d, :e),
    :delete(:e),
  ])
  expect due_names(graph) == ["a"]
}

test "the due cards are those that have a reason in a plain model" (
  references: List<(Name, Name)>,
  lines: List<Line>,
) {
  all_lines = references.map(((from, to)) => Line.link(from, to)) + [Line.checked_all] + lines
  model = model_after(all_lines)
  expect due_names(graph_after(all_lines))
    == model.cards()
      .filter(card => not model.reasons(card, none).is_empty())
      .map(card => "{card.name}")
}
