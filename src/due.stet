// Finds the cards that are due for another look.
import ./graph { Graph, Time }
import ./nearest { Nearest, Route }
import ./reach { Length, Steps, leads_to, reaches }

// The card is or leads to the component, and hasn't been checked since that changed.
pub spec fn is_reason(graph: Graph, card: Str, name: Str) -> Bool {
  graph.is_card(card)
    and graph.has(name)
    and reaches(graph, card, name)
    and not graph.has_seen(card, name)
}

pub spec fn is_due(graph: Graph, card: Str) -> Bool {
  any name: Text { is_reason(graph, card, name) }
}

// A due card, and the way to its first reason.
pub data Entry { card: Text, route: Route }

// The search has the paths of the entries' routes.
pub data DueList { entries: List<Entry>, search: Nearest }

// Lists the cards that have a reason within the limit, nearest first and then by their names.
pub fn due_list(graph: Graph, limit: Length?) -> DueList {
  claim every entry in result.entries { is_due(graph, entry.card) }
  claim if limit is none {
    every card: Text {
      if is_due(graph, card) {
        any entry in result.entries { entry.card == card }
      }
    }
  }

  var search = Nearest(graph), entries = List<Entry>(), changes = oldest_first(graph)

  // An earlier check has missed all that a later one has, so going back in time only adds targets.
  cards = due_cards(graph).sorted()
  for (checked_at, card) in reverse cards {
    invariant every entry in entries { is_due(graph, entry.card) }

    while changes.last() is some(name) and graph.components[name].changed_at > checked_at {
      search.add_target(name)
      _ = changes.pop()
    }

    if search.route_from(card, limit) is some(route) { entries.push(Entry { card, route }) }
  }

  entries.sort_by(entry => (entry.route.length, entry.card[..]))
  DueList { entries, search }
}

// Returns each card that's due, after the Time of its last check.
pub fn due_cards(graph: Graph) -> List<(Time, Text)> {
  claim every pair in result { is_due(graph, pair.1) }
  claim every card: Text {
    if is_due(graph, card) {
      any pair in result { pair.1 == card }
    }
  }

  newest = newest_changes(graph)
  prove every card: Text {
    is_due(graph, card)
      == (graph.is_card(card) and newest[card] > graph.last_check(graph.components[card]))
  } by {
    newest_says_what_is_due(graph, newest, card)
  }

  var cards = List<(Time, Text)>()
  for name, component in graph.components {
    invariant every pair in cards { is_due(graph, pair.1) }
    invariant every card: Text {
      if is_due(graph, card) and not _rest.has(card) {
        any pair in cards { pair.1 == card }
      }
    }

    checked_at = graph.last_check(component)
    if component.kind is :card and newest[name] > checked_at { cards.push((checked_at, name)) }
  }

  cards
}

// For each component, returns the Time of the last change to itself or to anything it leads to.
fn newest_changes(graph: Graph) -> Map<Text, Time> {
  claim are_real(graph, result) and never_rise(graph, result)

  var newest = Map<Text, Time>()
  for name, component in graph.components {
    invariant every other: Text {
      if graph.has(other) and not _rest.has(other) {
        newest.get(other) == graph.components[other].changed_at
      }
    }

    newest[name] = component.changed_at
  }

  prove every name: Text {
    if graph.has(name) { leads_to_change(graph, name, newest[name]) }
  } by {
    reach.reaches_itself(graph, name)
  }

  // The newest change spreads first, and all the way, so no component's Time is raised twice.
  var waiting = oldest_first(graph)
  loop {
    invariant are_real(graph, newest)
    invariant every from: Text, to: Text {
      if graph.refers(from, to) { newest[from] >= newest[to] or waiting.has(to) }
    }

    spec before = waiting
    name = waiting.pop() else return newest
    prove every other in before { other == name or waiting.has(other) }
    spread(graph, name, edit newest, edit waiting)
  }
}

// Raises a component's sources to its own Time. Each one that's raised has to spread in its turn.
fn spread(graph: Graph, name: Text, edit newest: Map<Text, Time>, edit waiting: List<Text>) {
  require graph.has(name)
  proved require are_real(graph, newest)
  claim are_real(graph, newest) and only_raises(old newest, newest, waiting)
  claim every other in old waiting { waiting.has(other) }
  claim every source: Text {
    if graph.refers(source, name) { newest[source] >= newest[name] }
  }

  time = newest[name]
  sources = graph.sources(name)
  for done, source in sources {
    invariant are_real(graph, newest) and newest[name] == time
    invariant every i in 0..done { newest[sources[i]] >= time }

    if newest[source] >= time { continue }
    proof leads_there_too(graph, source, name, time)
    newest[source] = time
    waiting.push(source)
  }
}

fn oldest_first(graph: Graph) -> List<Text> {
  claim every name: Text { result.has(name) == graph.has(name) }

  graph.components.keys().sorted_by(name => graph.components[name].changed_at)
}

spec fn leads_to_change(graph: Graph, from: Str, time: Int) -> Bool {
  opaque
  any name: Text {
    graph.has(name) and reaches(graph, from, name) and graph.components[name].changed_at == time
  }
}

proof fn leads_there_too(graph: Graph, from: Text, next: Text, time: Int) {
  require graph.refers(from, next), leads_to_change(graph, next, time)
  claim leads_to_change(graph, from, time)

  prove every name: Text {
    if reaches(graph, next, name) { reaches(graph, from, name) }
  } by {
    reach.reaches_through(graph, from, next, name)
  }
}

// Each component has the Time of a change that it leads to, and none before its own.
spec fn are_real(graph: Graph, times: Map<Text, Time>) -> Bool {
  every name: Text {
    if graph.has(name) {
      times.has(name)
        and times[name] >= graph.components[name].changed_at
        and leads_to_change(graph, name, times[name])
    }
  }
}

spec fn only_raises(before: Map<Text, Time>, after: Map<Text, Time>, raised: [Text]) -> Bool {
  every name: Text {
    if before.has(name) {
      after.has(name)
        and (after[name] == before[name] or (after[name] > before[name] and raised.has(name)))
    }
  }
}

// No reference leads to a later Time.
spec fn never_rise(graph: Graph, times: Map<Text, Time>) -> Bool {
  every from: Text, to: Text {
    if graph.refers(from, to) {
      times.has(from) and times.has(to) and times[from] >= times[to]
    }
  }
}

proof fn newest_says_what_is_due(graph: Graph, newest: Map<Text, Time>, card: Text) {
  require are_real(graph, newest), never_rise(graph, newest)
  claim is_due(graph, card)
    == (graph.is_card(card) and newest[card] > graph.last_check(graph.components[card]))

  if graph.is_card(card) {
    prove every name: Text, steps: Steps {
      if leads_to(graph, card, name, steps.count) {
        newest.has(name) and newest[card] >= newest[name]
      }
    } by {
      no_path_rises(graph, newest, card, name, steps.count)
    }
  }
}

proof fn no_path_rises(graph: Graph, times: Map<Text, Time>, from: Text, name: Text, most: Int) {
  require never_rise(graph, times), times.has(from)
  claim if leads_to(graph, from, name, most) { times.has(name) and times[from] >= times[name] }
  decreases most

  if most > 0 {
    prove every next: Text {
      if graph.refers(from, next) and leads_to(graph, next, name, most - 1) {
        times.has(name) and times[next] >= times[name]
      }
    } by {
      no_path_rises(graph, times, next, name, most - 1)
    }
  }
}
