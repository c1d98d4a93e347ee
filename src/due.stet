// Finds the cards that are due for another look.
import ./graph { Graph, Time }
import ./nearest { Nearest, Route }
import ./reach { Length }

// A due card, and the way to its first reason.
pub data Entry { card: Text, route: Route }

// The search has the paths of the entries' routes.
pub data DueList { entries: List<Entry>, search: Nearest }

// Lists the cards that have a reason within the limit, nearest first and then by their names.
pub fn due_list(graph: Graph, limit: Length?) -> DueList {
  var search = Nearest(graph), entries = List<Entry>(), changes = oldest_first(graph)

  // An earlier check has missed all that a later one has, so going back in time only adds targets.
  for (checked_at, card) in reverse due_cards(graph).sorted() {
    while changes.last() is some(name) and graph.components[name].changed_at > checked_at {
      search.add_target(name)
      _ = changes.pop()
    }

    if search.route_from(card, limit) is some(route) { entries.push(Entry { card, route }) }
  }

  entries.sort_by(entry => (entry.route.length, entry.card[..]))
  DueList { entries, search }
}

// Returns each card that's due, after the Time of its last check.
fn due_cards(graph: Graph) -> List<(Time, Text)> {
  newest = newest_changes(graph)
  var cards = List<(Time, Text)>()
  for name, component in graph.components {
    checked_at = graph.last_check(component)
    if component.kind is :card and newest[name] > checked_at { cards.push((checked_at, name)) }
  }

  cards
}

// For each component, returns the Time of the last change to itself or to anything it leads to.
fn newest_changes(graph: Graph) -> Map<Text, Time> {
  var newest = Map<Text, Time>()
  for name, component in graph.components { newest[name] = component.changed_at }

  // The newest change spreads first, and all the way, so no component's Time is raised twice.
  var waiting = oldest_first(graph)
  while waiting.pop() is some(name) {
    time = newest[name]
    for source in graph.components[name].incoming {
      if newest[source] >= time { continue }
      newest[source] = time
      waiting.push(source)
    }
  }

  newest
}

fn oldest_first(graph: Graph) -> List<Text> {
  graph.components.keys().sorted_by(name => graph.components[name].changed_at)
}
