// What a search remembers of the ways on that it has found. Otherwise each look ahead that comes to
// a hub would go through all of its dead ends again, before it found the same way out.
import ./goal { Goal }
import ./graph { Graph }
import ./walls { Walls }

// For a component, the next one on a way that led to the goal, around some earlier walls.
pub type Leads { next: Map<Text, Text> = Map() }

pub fn Leads.new() -> Leads { Leads {} }

// Whether the leads from a component still get to the goal in `left` references. If they don't,
// they're forgotten, so none is followed in vain twice, or around in a circle.
pub fn Leads.get_out(edit self, goal: Goal, walls: Walls, start: Str, left: Int) -> Bool {
  if not @next.has(start) { return false }

  var way: List<Text> = [start]
  while @next.swap_remove(way[way.size - 1]) is some(name) {
    distance = goal.distances[name]
    if walls.has(name) or way.size + distance > left { return false }
    way.push(name)
    if not walls.may_block(distance) {
      for i in 1..way.size { @next[way[i - 1]] = way[i] }
      return true
    }
  }

  false
}

// Adds the way that a breadth-first search took to `exit`, which it had left this many references.
// `seen` is in the order of that search, and says how many were left at each component.
pub fn Leads.add(edit self, graph: Graph, seen: Map<Text, Int>, exit: Str, left: Int) {
  var next: Text = exit, wanted = left + 1
  for at in reverse 0..seen.size {
    name = seen.key_at(at)
    if seen.value_at(at) == wanted and graph.refers(name, next) {
      @next[name] = next
      next = name
      wanted += 1
    }
  }
}
