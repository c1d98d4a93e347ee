// Finds all of one card's reasons for another look.
import ./graph { Graph }
import ./reach { Length }

// A component that the search has come to, and the index of the visit that it came from.
data Visit { name: Text, distance: Length, from: Size }

// Passes on the shortest path to each reason within the limit, shortest first and then in order of
// their names. It hands over one at a time, since together they may not fit in memory.
pub fn each_path<E>(graph: Graph, card: Str, limit: Length?, handle: fn([Text]) fails E) {
  _ = graph.card(card)
  visits = visits_from(graph, card, limit)
  for visit in visits {
    if not graph.has_seen(card, visit.name) { handle(path_to(visits, visit)) }
  }
}

// The search is breadth first, and takes references in order of their names. So it comes to each
// component by the first of its shortest paths, and the visits are in order of those paths.
fn visits_from(graph: Graph, card: Str, limit: Length?) -> List<Visit> {
  var visits: List<Visit> = [Visit { name: card, distance: 0, from: 0 }], at = 0
  var found = Set<Text>()
  found.add(card)
  while at < visits.size and visits[at].distance != limit {
    distance = visits[at].distance + 1
    for name in graph.targets(visits[at].name).sorted() {
      if found.add(name) { visits.push(Visit { name, distance, from: at }) }
    }

    at += 1
  }

  visits
}

fn path_to(visits: [Visit], last: Visit) -> List<Text> {
  var path: List<Text> = [last.name], at = last.from
  for _ in 0..last.distance {
    path.push(visits[at].name)
    at = visits[at].from
  }

  path.reverse()
  path
}
