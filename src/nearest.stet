// Finds the first of the shortest paths from a component to any target, as targets are added.
//
// It's one breadth-first search, backward from all of the targets. A new target only brings
// components nearer, so the search keeps what it knows and revisits just those. It goes no further
// out than each question needs, and leaves out the components that no question has led to.
import ./graph { Graph }
import ./reach { Length }

// A component's place in the order of names, so Ranks compare as their names do.
type Rank = u32

// The best way that's known from a component: how far it is, and which component comes next.
data Way { distance: u32, next: Rank }

const no_way = Way { distance: u32.max_value(), next: 0 }

// A component on a path that was found, and the index of the step after it.
data Step { rank: Rank, next: Size }

pub type Route { pub readonly length: Length, first_step: Size }

pub type Nearest {
  graph: read Graph,
  names: List<Text>,
  ranks: Map<Text, Rank>,
  is_included: List<Bool>,
  sources: List<List<Rank>>,  // those that are included
  ways: List<Way>,

  // By distance, the components whose sources haven't been told of it. None is nearer than `level`.
  waiting: List<List<Rank>> = [],
  waiting_count: Size = 0,
  level: Size = 0,

  // Routes share their steps, since their whole paths may not fit in memory.
  steps: List<Step> = [],
  steps_in_use: Map<Rank, Size> = Map(),  // those that no new target can have made out of date
}

pub fn Nearest.new(graph: Graph) -> Nearest {
  names = graph.components.keys().sorted()
  var ranks = Map<Text, Rank>()
  for rank, name in names { ranks[name] = Rank(rank) }
  Nearest {
    graph,
    is_included: List.filled(names.size, false),
    sources: List.filled(names.size, List<Rank>()),
    ways: List.filled(names.size, no_way),
    names,
    ranks,
  }
}

pub fn Nearest.add_target(edit self, name: Str) {
  rank = @ranks[name]
  @offer(rank, Way { distance: 0, next: rank })
  @steps_in_use = Map()
}

// Returns the route to the nearest target, if it's within the limit. There has to be some path.
pub fn Nearest.route_from(edit self, name: Str, limit: Length?) -> Route? {
  claim if limit is none { result is not none }

  rank = @ranks[name]
  if @ways[rank].distance > 0 { @include_all_from(rank) }
  while @level < @ways[rank].distance {
    if limit is some(most) and @level >= most { return none }
    @search_one_level()
  }

  length = @ways[rank].distance
  if limit is some(most) and length > most { return none }
  Route { length, first_step: @record_steps(rank) }
}

// Takes the way if it's shorter than the component's own, or as short and by an earlier name.
fn Nearest.offer(edit self, rank: Rank, way: Way) {
  edit known = @ways[rank]
  if way.distance == known.distance { known.next = min(known.next, way.next) }
  if way.distance >= known.distance { return }

  known = way
  if @waiting.size == way.distance { @waiting.push([]) }
  @waiting[way.distance].push(rank)
  @waiting_count += 1
  @level = min(@level, way.distance)
}

fn Nearest.include_all_from(edit self, start: Rank) {
  var stack: List<Rank> = [start]
  while stack.pop() is some(rank) {
    if replace(edit @is_included[rank], true) { continue }
    for name in @graph.targets(@names[rank]) {
      next = @ranks[name]
      @sources[next].push(rank)
      if @ways[next] != no_way {
        @offer(rank, Way { distance: @ways[next].distance + 1, next })
      }

      stack.push(next)
    }
  }
}

fn Nearest.search_one_level(edit self) {
  if @waiting_count > 2 * @names.size { @drop_those_that_came_nearer() }
  frontier = replace(edit @waiting[@level], [])
  @waiting_count -= frontier.size

  for rank in frontier {
    if @ways[rank].distance != @level { continue }
    way = Way { distance: u32(@level + 1), next: rank }
    for at in 0..@sources[rank].size { @offer(@sources[rank][at], way) }
  }

  @level += 1
}

// Otherwise a component that keeps coming nearer could be left waiting at thousands of distances.
fn Nearest.drop_those_that_came_nearer(edit self) {
  for distance, edit ranks in @waiting {
    ranks = ranks.filter(rank => @ways[rank].distance == distance)
  }

  @waiting_count = @waiting.sum(ranks => ranks.size)
}

// Returns the index of the component's own step.
fn Nearest.record_steps(edit self, start: Rank) -> Size {
  var rank = start
  while not @steps_in_use.has(rank) {
    @steps_in_use[rank] = @steps.size
    next = @ways[rank].next
    @steps.push(Step { rank, next: @steps_in_use.get(next) else (@steps.size + 1) })
    rank = next
  }

  @steps_in_use[start]
}

// A route's path stays as it was found, whatever targets have been added since.
pub fn Nearest.path(self, route: Route) -> List<Text> {
  var path = List<Text>(), at = route.first_step
  for _ in 0..=route.length {
    path.push(@names[@steps[at].rank])
    at = @steps[at].next
  }

  path
}
