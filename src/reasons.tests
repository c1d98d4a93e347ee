import ./lines { Line, Name }
import ./model { model_after }
import ./sample_graphs { graph_after }

fn paths_of(graph: Graph, card: Str, limit: Length? = none) -> List<List<Text>> {
  var paths = List<List<Text>>()
  each_path(graph, card, limit, path => paths.push(copy path))
  paths
}

test "of equally short paths, the first is taken from the card's end" {
  // The other way, a -> c -> d -> f, is linked first, and has the earlier name before f.
  graph = graph_after([
    :put(:f, :rule, :blank),
    :link(:a, :c),
    :link(:c, :d),
    :link(:d, :f),
    :link(:a, :b),
    :link(:b, :e),
    :link(:e, :f),
  ])
  expect paths_of(graph, "a").map(path => path.join("")) == ["a", "ab", "ac", "abe", "acd", "abef"]
}

test "a card's reasons agree with a plain model's" (
  references: List<(Name, Name)>,
  lines: List<Line>,
) {
  all_lines = references.map(((from, to)) => Line.link(from, to)) + lines
  graph = graph_after(all_lines)
  model = model_after(all_lines)
  for card in model.cards() {
    for limit in [none, 0, 1, 2] {
      expect paths_of(graph, card.name, limit) == model.reasons(card, limit)
    }
  }
}
