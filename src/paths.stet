// Finds every path between two components, up to a length.
//
// The search is depth first, and keeps its own stack. It hands over one path at a time, since
// there can be far more of them than fit in memory.
import ./choices { Chooser }
import ./goal { Goal }
import ./graph { Graph }
import ./lists { has_no_repeats }
import ./reach { Length, is_walk_to }
import ./refusal { Refusal }
import ./walls { Walls }

// What a query asks for. The path's length is its number of references.
pub spec fn is_path(graph: Graph, from: Str, to: Str, limit: Int, names: [Text]) -> Bool {
  is_walk_to(graph, names, to)
    and names[0] == from
    and names.size - 1 <= limit
    and has_no_repeats(names)
}

// The `trail` is the start of a path, as far as the search has followed it. `untried[i]` has the
// choices that are left for a path's component `i`, given the trail up to there.
pub type Search {
  from: Text,
  goal: Goal,
  chooser: Chooser,
  trail: Walls,
  untried: List<List<Text>>,
}
  claim @chooser.is_right_for(@goal)
  claim @untried.size == @trail.names.size + 1
  claim every depth in 0..@trail.names.size {
    @trail.names[depth] != @goal.to
      and may_come_at(@goal.graph, @from, @trail.names, depth, @trail.names[depth])
  }
  claim every depth in 0..@untried.size { has_no_repeats(@untried[depth]) }
  claim every depth in 0..@untried.size {
    every name in @untried[depth] {
      depth <= @goal.limit
        and may_come_at(@goal.graph, @from, @trail.names, depth, name)
        and every i in 0..min(depth + 1, @trail.names.size) { @trail.names[i] != name }
    }
  }

spec fn may_come_at(graph: Graph, from: Str, trail: [Text], depth: Int, name: Str) -> Bool {
  if depth == 0 {
    name == from
  } else {
    0 < depth <= trail.size and graph.refers(trail[depth - 1], name)
  }
}

// How many names the two have in common at the start.
spec fn shared_size(path: [Text], trail: [Text]) -> Int {
  claim 0 <= result <= min(path.size, trail.size)
  claim every i in 0..result { path[i] == trail[i] }
  claim result == min(path.size, trail.size) or path[result] != trail[result]

  if trail.size == 0 { return 0 }
  last = trail.size - 1
  shared = shared_size(path, trail[..last])
  if shared == last and last < path.size and path[last] == trail[last] { last + 1 } else { shared }
}

// The path is one that was asked for, and the search hasn't returned it yet.
pub spec fn Search.is_ahead(self, path: [Text]) -> Bool {
  depth = shared_size(path, @trail.names)
  is_path(@goal.graph, @from, @goal.to, @goal.limit, path)
    and depth < path.size
    and depth < @untried.size
    and @untried[depth].has(path[depth])
}

pub fn Search.new(graph: Graph, from: Str, to: Str, limit: Length) -> Search {
  claim succeeds == (graph.has(from) and graph.has(to))
  claim if succeeds {
    every path: List<Text> {
      result.is_ahead(path) == is_path(graph, from, to, limit, path)
    }
  }

  if not graph.has(from) { fail Refusal.unknown(from) }
  if not graph.has(to) { fail Refusal.unknown(to) }

  goal = Goal(graph, to, limit)
  prove every path: List<Text> {
    if is_path(graph, from, to, limit, path) { goal.distances.has(from) }
  } by {
    reach.covers_walk(graph, to, limit, goal.distances, path, 0)
  }

  starts: List<Text> = if goal.distances.has(from) { [from] } else { [] }
  Search { from, goal, chooser: Chooser.new(), trail: Walls.new(), untried: [starts] }
}

// Returns the next path in order of their names, or none if there are no more.
pub fn Search.next(edit self) -> List<Text>? {
  claim if result is some(path) {
    (old self).is_ahead(path)
  } else {
    every path: List<Text> { not (old self).is_ahead(path) }
  }

  claim every path: List<Text> {
    @is_ahead(path) == ((old self).is_ahead(path) and result != path)
  }

  loop {
    invariant every path: List<Text> { @is_ahead(path) == (old self).is_ahead(path) }

    if @untried[@trail.names.size].last() is some(name) {
      if name == @goal.to { return @finish() }
      @go_on()
    } else {
      if @trail.names.is_empty() { return none }
      @back_up()
    }
  }
}

// Returns the path that the next choice completes.
fn Search.finish(edit self) -> List<Text> {
  proved require @untried[@trail.names.size].last() == @goal.to
  claim (old self).is_ahead(result)
  claim every path: List<Text> {
    @is_ahead(path) == ((old self).is_ahead(path) and result != path)
  }

  name = @untried[@trail.names.size].pop() else panic("the caller saw a choice")
  @trail.names + [name]
}

// Adds the next choice to the trail.
fn Search.go_on(edit self) {
  proved require @untried[@trail.names.size].last() is some(choice) and choice != @goal.to
  claim every path: List<Text> { @is_ahead(path) == (old self).is_ahead(path) }

  name = @untried[@trail.names.size].pop() else panic("the caller saw a choice")
  @trail.push(name, @goal.distances[name])
  @untried.push(@chooser.choices(@goal, @trail))
}

// Drops the trail's last component, once everything after it has been tried.
fn Search.back_up(edit self) {
  proved require @trail.names.size > 0 and @untried[@trail.names.size].is_empty()
  claim every path: List<Text> { @is_ahead(path) == (old self).is_ahead(path) }

  _ = @untried.pop()
  @trail.pop()
}
