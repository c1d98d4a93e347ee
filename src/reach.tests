import ./examples { Name, model_paths, small_graph }

test "each distance is the length of the shortest path" (references: List<(Name, Name)>, to: Name) {
  graph = small_graph(references)
  for limit in 0..=6 {
    distances = distances_to(graph, to.name, limit)
    for from in Name.all {
      shortest = model_paths(references, from, to, limit).map(path => path.size - 1).min()
      expect distances.get(from.name) == shortest
    }
  }
}
