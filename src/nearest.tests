import ./lines { Name }
import ./model { model_paths }
import ./sample_graphs { small_graph }

type Limit = Int where 0 <= it <= 4
type Action = add_target(Name) | ask(Name, Limit?)

test "each route is the first of the shortest paths to the targets so far" (
  references: List<(Name, Name)>,
  actions: List<Action>,
) {
  graph = small_graph(references)
  var nearest = Nearest(graph), targets = List<Name>()
  var answers = List<(Route?, List<Text>?)>()
  for action in actions {
    match action {
      :add_target(name) => {
        nearest.add_target(name.name)
        targets.push(name)
      }
      :ask(from, limit) => {
        paths = targets.flat_map(to => model_paths(references, from, to, Name.all.size))
        best = paths.sorted().min_by(path => path.size) else continue
        is_too_far = limit is some(most) and best.size - 1 > most
        answers.push((nearest.route_from(from.name, limit), if is_too_far { none } else { best }))
      }
    }
  }

  for (route, expected) in answers { expect route.map(found => nearest.path(found)) == expected }
}

// The chain r0 -> r1 -> … of this many rules, and as many cards that all point to r0.
fn cards_before_a_chain(size: Size) -> Graph {
  var graph = Graph.new()
  for n in 0..size {
    graph.apply_all([:put("r{n}", :rule, ""), :put("c{n}", :card, ""), :link("c{n}", "r0")])
    if n > 0 { graph.apply(:link("r{n - 1}", "r{n}")) }
  }

  graph
}

test "cards that keep coming nearer don't pile up, and none is forgotten" {
  var graph = cards_before_a_chain(50)
  graph.apply_all([:put("far", :card, ""), :link("far", "c49")])
  var nearest = Nearest(graph)
  nearest.add_target("r49")
  for n in 0..50 { _ = nearest.route_from("c{n}", none) }
  _ = nearest.route_from("far", none)
  for n in reverse 0..49 {
    nearest.add_target("r{n}")
    expect nearest.route_from("c0", none)?.length == n + 1
    expect nearest.waiting.sum(ranks => ranks.size) <= 3 * graph.components.size
  }

  expect nearest.route_from("far", none)?.length == 2
}

test "routes along one chain share their steps" {
  graph = cards_before_a_chain(50)
  var nearest = Nearest(graph)
  nearest.add_target("r49")
  for n in 0..50 { expect nearest.route_from("c{n}", none)?.length == 50 }
  expect nearest.steps.size == 100
}
