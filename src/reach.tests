import ./lines { Name }
import ./model { model_paths }
import ./sample_graphs { small_graph }

test "each distance is the length of the shortest path" (references: List<(Name, Name)>, to: Name) {
  graph = small_graph(references)
  for limit in 0..=6 {
    distances = distances_to(graph, to.name, limit)
    for from in Name.all {
      shortest = model_paths(references, from, to, limit).map(path => path.size - 1).min()
      expect distances.get(from.name) == shortest
    }
  }
}

test "the affected cards are those with a path, however long it is" (
  references: List<(Name, Name)>,
  cards: List<Name>,
  to: Name,
) {
  graph = small_graph(references, cards)
  for limit in [none, 0, 1, 2, 5] {
    var expected = List<(Length, Text)>()
    for card in Name.all.filter(name => cards.has(name) and name != to) {
      paths = model_paths(references, card, to, limit else Name.all.size)
      if paths.map(path => path.size - 1).min() is some(shortest) {
        expected.push((shortest, card.name))
      }
    }

    expect affected_cards(graph, to.name, limit) == expected.sorted()
  }
}

test "a card that a cycle leads back to doesn't affect itself" {
  graph = small_graph([(:a, :b), (:b, :a), (:a, :a), (:c, :b), (:a, :d)], cards: [:a, :c, :d])
  expect affected_cards(graph, "a", none) == [(2, "c")]
}
