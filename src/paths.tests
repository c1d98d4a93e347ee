import ./exits
import ./lines { Name }
import ./model { model_paths }
import ./refusal { Refusal }
import ./sample_graphs { small_graph }

fn all_paths(graph: Graph, from: Str, to: Str, limit: Length) -> List<List<Text>> {
  var search = Search(graph, from, to, limit), found = List<List<Text>>()
  while search.next() is some(path) { found.push(path) }
  found
}

test "finds the same paths as trying every row of names" (
  references: List<(Name, Name)>,
  from: Name,
  to: Name,
) {
  graph = small_graph(references)
  for limit in [0, 1, 2, 3, 4, 5, Int.max_value()] {
    expect all_paths(graph, from.name, to.name, limit) == model_paths(references, from, to, limit)
  }
}

test "agrees with the model on every graph of four components" {
  names = Name.all[..4]
  pairs = names.flat_map(from => names.filter(to => to != from).map(to => (from, to)))
  for chosen in 0..1 << pairs.size {
    var references = List<(Name, Name)>()
    for bit, pair in pairs {
      if (chosen >> bit) % 2 == 1 { references.push(pair) }
    }

    graph = small_graph(references)
    for limit in 0..=3 {
      expect all_paths(graph, "a", "d", limit) == model_paths(references, :a, :d, limit)
    }
  }
}

test "six rules that all refer to each other have 65 paths between any two" {
  graph = small_graph(Name.all.flat_map(from => Name.all.map(to => (from, to))))
  expect all_paths(graph, "a", "f", 99).size == 1 + 4 + 4 * 3 + 4 * 3 * 2 + 4 * 3 * 2 * 1
  expect all_paths(graph, "a", "a", 99) == [["a"]]
}

test "doesn't get lost among rules whose only way out is already on the path" {
  var graph = small_graph([(:a, :b), (:b, :c)])
  knot = List.filled_by(40, i => "knot{i}")
  for name in knot { graph.apply(:put(name, :rule, "")) }
  for from in knot + ["b"] {
    for to in knot + ["b"] { graph.apply(:link(from, to)) }
  }

  expect all_paths(graph, "a", "c", 99) == [["a", "b", "c"]]
}

// Makes hubs of these components, by references to new ones that only point back.
fn with_hubs(take graph: Graph, hubs: [Name]) -> Graph {
  var padded = graph
  for hub in Name.all.filter(name => hubs.has(name)) {
    for n in 0..=exits.hub_size {
      spoke = "{hub.name}{n}"
      padded.apply_all([:put(spoke, :card, ""), :link(hub.name, spoke), :link(spoke, hub.name)])
    }
  }

  padded
}

test "finds the same paths through hubs" (
  references: List<(Name, Name)>,
  hubs: List<Name>,
  from: Name,
  to: Name,
) {
  graph = with_hubs(small_graph(references), hubs)
  for limit in [2, 3, 4, 5, Int.max_value()] {
    expect all_paths(graph, from.name, to.name, limit) == model_paths(references, from, to, limit)
  }
}

fn plain_paths(graph: Graph, trail: [Text], to: Str, limit: Int) -> List<List<Text>> {
  last = trail[trail.size - 1]
  if last == to { return [copy trail] }
  if trail.size > limit { return [] }
  graph.targets(last)
    .sorted()
    .filter(name => not trail.has(name))
    .flat_map(name => plain_paths(graph, trail + [name], to, limit))
}

test "finds the same paths when a hub's crowd leads on through some other component" (
  references: List<(Name, Name)>,
  hub: Name,
  back: Name,
) {
  // There are three ways to d, so whether the crowd is shut in may differ from one to the next.
  var graph =
    small_graph(references + [(:a, :b), (:a, :c), (:a, :e), (:b, :d), (:c, :d), (:e, :d), (:d, :f)])
  for n in 0..2 * exits.hub_size {
    card = "card{n}"
    graph.apply_all([:put(card, :card, ""), :link(hub.name, card), :link(card, back.name)])
  }

  for limit in [4, 5, Int.max_value()] {
    expect all_paths(graph, "a", "f", limit) == plain_paths(graph, ["a"], "f", limit)
  }
}

test "the search never tries a component that leads to no path" (
  references: List<(Name, Name)>,
  hubs: List<Name>,
  from: Name,
  to: Name,
) {
  graph = with_hubs(small_graph(references), hubs)
  for limit in 0..=5 {
    expected = model_paths(references, from, to, limit)
    var search = Search(graph, from.name, to.name, limit)
    while search.next() is not none {
      for depth, names in search.untried {
        for name in names {
          start = search.trail.names[..depth] + [name]
          expect expected.any(path => path.first_items(start.size) == start)
        }
      }
    }
  }
}

expect all_paths(small_graph([]), "a", "z", 1) fails Refusal.unknown("z")
expect all_paths(small_graph([]), "z", "a", 1) fails Refusal.unknown("z")
