import ./examples { Name, model_paths, small_graph }

fn all_paths(graph: Graph, from: Str, to: Str, limit: Length) -> List<List<Text>> {
  var search = Search(graph, from, to, limit), found = List<List<Text>>()
  while search.next() is some(path) { found.push(path) }
  found
}

test "finds the same paths as trying every row of names" (
  references: List<(Name, Name)>,
  from: Name,
  to: Name,
) {
  graph = small_graph(references)
  for limit in [0, 1, 2, 3, 4, 5, Int.max_value()] {
    expect all_paths(graph, from.name, to.name, limit) == model_paths(references, from, to, limit)
  }
}

test "agrees with the model on every graph of four components" {
  names = Name.all[..4]
  pairs = names.flat_map(from => names.filter(to => to != from).map(to => (from, to)))
  for chosen in 0..1 << pairs.size {
    var references = List<(Name, Name)>()
    for bit, pair in pairs {
      if (chosen >> bit) % 2 == 1 { references.push(pair) }
    }

    graph = small_graph(references)
    for limit in 0..=3 {
      expect all_paths(graph, "a", "d", limit) == model_paths(references, :a, :d, limit)
    }
  }
}

test "six rules that all refer to each other have 65 paths between any two" {
  graph = small_graph(Name.all.flat_map(from => Name.all.map(to => (from, to))))
  expect all_paths(graph, "a", "f", 99).size == 1 + 4 + 4 * 3 + 4 * 3 * 2 + 4 * 3 * 2 * 1
  expect all_paths(graph, "a", "a", 99) == [["a"]]
}

expect all_paths(small_graph([]), "a", "z", 1) fails Refusal.unknown("z")
expect all_paths(small_graph([]), "z", "a", 1) fails Refusal.unknown("z")
