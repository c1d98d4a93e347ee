fn graph_of(changes: [Change]) -> Graph {
  var graph = Graph.new()
  graph.apply_all(changes)
  graph
}

fn fireball_and_burn() -> Graph {
  graph_of([:put("fireball", :card, "Burn 3."), :put("burn", :rule, ""), :link("fireball", "burn")])
}

test "a reference is listed at both ends, once" {
  var graph = fireball_and_burn()
  graph.apply(:link("fireball", "burn"))
  expect graph.components["fireball"].outgoing.keys() == ["burn"]
  expect graph.components["burn"].incoming.keys() == ["fireball"]
  expect graph.refers("fireball", "burn") and not graph.refers("burn", "fireball")
}

test "rewriting a component keeps its references" {
  var graph = fireball_and_burn()
  graph.apply(:put("burn", :rule, "Lose 1 life a turn."))
  expect graph.components["burn"].text == "Lose 1 life a turn."
  expect graph.components["burn"].incoming.keys() == ["fireball"]
}

test "each refusal says what's wrong" {
  var graph = fireball_and_burn()
  expect graph.apply(:link("fireball", "brun")) fails Refusal.unknown("brun")
  expect graph.apply(:link("ice", "burn")) fails Refusal.unknown("ice")
  expect graph.apply(:delete("ice")) fails Refusal.unknown("ice")
  expect graph.apply(:unlink("burn", "fireball")) fails Refusal.not_linked("burn", "fireball")
  expect graph.apply(:put("burn", :card, "")) fails Refusal.other_kind("burn", :rule)
  expect graph.apply(:delete("burn")) fails Refusal.still_referenced("burn", ["fireball"])
}

expect Refusal.still_referenced("turn", ["a", "b", "c", "d", "e", "f", "g"]).message()
  == "turn is still referred to by a, b, c, d, e and 2 more"

test "a deleted component takes its own references with it, even one to itself" {
  var graph = fireball_and_burn()
  graph.apply(:link("fireball", "fireball"))
  graph.apply(:delete("fireball"))
  expect graph.components["burn"].incoming.is_empty()

  graph.apply(:put("fireball", :card, ""))
  expect graph.components["fireball"] == Component { kind: :card, text: "" }
}

type Name = a | b | c
type Step = put(Name, Kind, Text) | delete(Name) | link(Name, Name) | unlink(Name, Name)

test "a graph's changes build the same graph" (steps: List<Step>) {
  var graph = Graph.new()
  for step in steps {
    graph.apply(match step {
      :put(name, kind, text) => :put(name.name, kind, text)
      :delete(name) => :delete(name.name)
      :link(from, to) => :link(from.name, to.name)
      :unlink(from, to) => :unlink(from.name, to.name)
    }) catch Refusal(_) {
      continue
    }

    expect graph_of(graph.as_changes()).components == graph.components
  }
}
