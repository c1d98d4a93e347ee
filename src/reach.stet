// Finds what leads to a component, by following references backward.
import ./graph { Graph }
import ./refusal { Refusal }

// A number of references.
pub type Length = Int where it >= 0, "can't be negative"

// Each name refers to the next one, and the last is `target`. A walk may repeat a name.
pub spec fn is_walk_to(graph: Graph, names: [Text], target: Str) -> Bool {
  names.size > 0
    and names[names.size - 1] == target
    and every i in 0..names.size - 1 { graph.refers(names[i], names[i + 1]) }
}

// Following at most this many references gets from one component to the other.
pub spec fn leads_to(graph: Graph, from: Str, target: Str, most: Int) -> Bool {
  decreases most

  if most <= 0 { return most == 0 and from == target }
  from == target or any next: Text {
    graph.refers(from, next) and leads_to(graph, next, target, most - 1)
  }
}

// For a claim about a number of references, however large.
pub spec data Steps { count: Int }

// Following some number of references, or none, gets from one component to the other.
pub spec fn reaches(graph: Graph, from: Str, target: Str) -> Bool {
  any steps: Steps { leads_to(graph, from, target, steps.count) }
}

pub proof fn reaches_itself(graph: Graph, name: Str) { claim reaches(graph, name, name) }

pub proof fn reaches_through(graph: Graph, from: Str, next: Text, target: Str) {
  claim if graph.refers(from, next) and reaches(graph, next, target) {
    reaches(graph, from, target)
  }

  prove every steps: Steps {
    if graph.refers(from, next) and leads_to(graph, next, target, steps.count) {
      reaches(graph, from, target)
    }
  } by {
    more = Steps { count: steps.count + 1 }
    prove leads_to(graph, from, target, more.count)
  }
}

// This many references get there, and no fewer do.
pub spec fn is_distance(graph: Graph, from: Str, target: Str, distance: Int) -> Bool {
  leads_to(graph, from, target, distance)
    and every fewer in 0..distance { not leads_to(graph, from, target, fewer) }
}

pub spec fn is_within(distances: Map<Text, Length>, name: Str, most: Int) -> Bool {
  distances.has(name) and distances[name] <= most
}

// No distance is missing or too long, since whatever refers to a component is at most one further.
pub spec fn misses_none(
  graph: Graph,
  target: Str,
  limit: Int,
  distances: Map<Text, Length>,
) -> Bool {
  is_within(distances, target, 0) and every source: Text, name: Text {
    if graph.refers(source, name) and is_within(distances, name, limit - 1) {
      is_within(distances, source, distances[name] + 1)
    }
  }
}

// No distance is made up, too short or over the limit.
spec fn invents_none(graph: Graph, target: Str, limit: Int, distances: Map<Text, Length>) -> Bool {
  every name: Text {
    if distances.has(name) {
      graph.has(name)
        and distances[name] <= limit
        and leads_to(graph, name, target, distances[name])
    }
  }
}

// One round of a breadth-first search keeps the old entries, and lists each new one in `next`.
pub spec fn only_adds<V>(
  before: Map<Text, V>,
  after: Map<Text, V>,
  value: V,
  next: [Text],
) -> Bool {
  every name: Text {
    if before.has(name) {
      after.has(name) and identical(after[name], before[name])
    } else {
      not after.has(name) or (identical(after[name], value) and next.has(name))
    }
  }
}

// Returns the fewest references that lead from each component to `target`, if that's within the
// limit. The target itself is at 0.
pub fn distances_to(graph: Graph, target: Str, limit: Length) -> Map<Text, Length> {
  require graph.has(target)
  claim misses_none(graph, target, limit, result)
  claim invents_none(graph, target, limit, result)

  var distances = Map<Text, Length>(), frontier: List<Text> = [target], distance: Length = 0
  distances[target] = 0
  while distance < limit and not frontier.is_empty() {
    // Each round finds all that are one reference further away.
    invariant misses_none(graph, target, distance, distances)
    invariant every name in frontier { leads_to(graph, name, target, distance) }
    invariant every name: Text {
      if distances.has(name) {
        distances[name] < distance or (distances[name] == distance and frontier.has(name))
      }
    }

    distance += 1
    var next = List<Text>()
    spec before = distances
    for done, name in frontier {
      invariant only_adds(before, distances, distance, next)
      invariant every other in next {
        graph.has(other) and leads_to(graph, other, target, distance)
      }

      invariant every i in 0..done {
        every source: Text {
          if graph.refers(source, frontier[i]) { distances.has(source) }
        }
      }

      for source in graph.sources(name) {
        if distances.has(source) { continue }
        distances[source] = distance
        next.push(source)
      }
    }

    frontier = next
  }

  distances
}

// Returns the target, and every component that leads to it by any number of references.
pub fn all_leading_to(graph: Graph, target: Str) -> Set<Text> {
  require graph.has(target)
  claim every name: Text { result.has(name) == reaches(graph, name, target) }

  proof reaches_itself(graph, target)
  var found = Set<Text>(), waiting: List<Text> = [target]
  found.add(target)
  loop {
    invariant every name in waiting { found.has(name) }
    invariant every name: Text {
      if found.has(name) { graph.has(name) and reaches(graph, name, target) }
    }

    invariant every from: Text, to: Text {
      if graph.refers(from, to) and found.has(to) { found.has(from) or waiting.has(to) }
    }

    spec before = waiting
    name = waiting.pop() else break
    prove every other in before { other == name or waiting.has(other) }
    sources = graph.sources(name)
    for done, source in sources {
      invariant every i in 0..done { found.has(sources[i]) }
      invariant every other in waiting { found.has(other) }
      invariant every other: Text {
        if found.has(other) { graph.has(other) and reaches(graph, other, target) }
      }

      invariant every from: Text, to: Text {
        if graph.refers(from, to) and found.has(to) {
          found.has(from) or waiting.has(to) or to == name
        }
      }

      proof reaches_through(graph, source, name, target)
      if found.add(source) { waiting.push(source) }
    }
  }

  prove every name: Text, steps: Steps {
    if leads_to(graph, name, target, steps.count) { found.has(name) }
  } by {
    nothing_else_leads_in(graph, found, name, target, steps.count)
  }

  found
}

proof fn nothing_else_leads_in(graph: Graph, names: Set<Text>, from: Text, target: Str, most: Int) {
  require names.has(target)
  require every source: Text, name: Text {
    if graph.refers(source, name) and names.has(name) { names.has(source) }
  }

  claim if leads_to(graph, from, target, most) { names.has(from) }
  decreases most

  if most > 0 {
    prove every next: Text {
      if leads_to(graph, next, target, most - 1) { names.has(next) }
    } by {
      nothing_else_leads_in(graph, names, next, target, most - 1)
    }
  }
}

pub spec fn is_affected(
  graph: Graph,
  target: Str,
  limit: Length?,
  card: Str,
  distance: Int,
) -> Bool {
  card != target
    and graph.has(card)
    and graph.components[card].kind is :card
    and is_distance(graph, card, target, distance)
    and if limit is some(most) { distance <= most }
}

// Returns the other cards that lead to a component, each after the length of its shortest path.
pub fn affected_cards(graph: Graph, target: Str, limit: Length?) -> List<(Length, Text)> {
  claim succeeds == graph.has(target)
  claim if succeeds {
    every card: Text, distance: Length {
      result.has((distance, card)) == is_affected(graph, target, limit, card, distance)
    }
  }

  // The nearest come first, ties are in order of their names, and none is there twice.
  claim if succeeds {
    every i in 1..result.size { result[i - 1] < result[i] }
  }

  if not graph.has(target) { fail Refusal.unknown(target) }

  most = limit else Int.max_value()
  distances = distances_to(graph, target, most)
  prove every name: Text, distance: Length {
    (distances.get(name) == distance)
      == (distance <= most and is_distance(graph, name, target, distance))
  } by {
    is_exact(graph, target, most, distances, name, distance)
  }

  var cards = List<(Length, Text)>()
  for name, distance in distances {
    invariant every card: Text, length: Length {
      cards.has((length, card))
        == (distances.get(card) == length
          and not _rest.has(card)
          and card != target
          and graph.has(card)
          and graph.components[card].kind is :card)
    }

    invariant every later in 0..cards.size {
      every earlier in 0..later { cards[earlier] != cards[later] }
    }

    if name != target and graph.components[name].kind is :card { cards.push((distance, name)) }
  }

  cards.sorted()
}

// Distances that miss nothing and invent nothing are exactly the shortest ones.
proof fn is_exact(
  graph: Graph,
  target: Str,
  limit: Int,
  distances: Map<Text, Length>,
  name: Str,
  distance: Int,
) {
  require misses_none(graph, target, limit, distances),
    invents_none(graph, target, limit, distances)
  claim (distances.has(name) and distances[name] == distance)
    == (distance <= limit and is_distance(graph, name, target, distance))

  prove every most in 0..=limit {
    if leads_to(graph, name, target, most) { is_within(distances, name, most) }
  } by {
    covers_lead(graph, target, limit, distances, name, most)
  }
}

proof fn covers_lead(
  graph: Graph,
  target: Str,
  limit: Int,
  distances: Map<Text, Length>,
  name: Str,
  most: Int,
) {
  require misses_none(graph, target, limit, distances), 0 <= most <= limit
  claim if leads_to(graph, name, target, most) { is_within(distances, name, most) }
  decreases most

  if most > 0 {
    prove every next: Text {
      if leads_to(graph, next, target, most - 1) { is_within(distances, next, most - 1) }
    } by {
      covers_lead(graph, target, limit, distances, next, most - 1)
    }
  }
}

// So a component that has a walk to the target within the limit has a distance no longer than it.
pub proof fn covers_walk(
  graph: Graph,
  target: Str,
  limit: Int,
  distances: Map<Text, Length>,
  walk: [Text],
  at: Int,
) {
  require misses_none(graph, target, limit, distances)
  require is_walk_to(graph, walk, target), walk.size - 1 <= limit, 0 <= at < walk.size
  claim is_within(distances, walk[at], walk.size - 1 - at)
  decreases walk.size - at

  if at < walk.size - 1 { covers_walk(graph, target, limit, distances, walk, at + 1) }
}
