// Finds the cards that are due for another look.
import ./graph { Graph, Time }

// Returns each card that's due, after the Time of its last check.
fn due_cards(graph: Graph) -> List<(Time, Text)> {
  newest = newest_changes(graph)
  var cards = List<(Time, Text)>()
  for name, component in graph.components {
    checked_at = graph.last_check(component)
    if component.kind is :card and newest[name] > checked_at { cards.push((checked_at, name)) }
  }

  cards
}

// For each component, returns the Time of the last change to itself or to anything it leads to.
fn newest_changes(graph: Graph) -> Map<Text, Time> {
  var newest = Map<Text, Time>()
  for name, component in graph.components { newest[name] = component.changed_at }

  // The newest change spreads first, and all the way, so no component's Time is raised twice.
  var waiting = oldest_first(graph)
  while waiting.pop() is some(name) {
    time = newest[name]
    for source in graph.components[name].incoming {
      if newest[source] >= time { continue }
      newest[source] = time
      waiting.push(source)
    }
  }

  newest
}

fn oldest_first(graph: Graph) -> List<Text> {
  graph.components.keys().sorted_by(name => graph.components[name].changed_at)
}
