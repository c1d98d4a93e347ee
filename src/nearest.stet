// Finds the first of the shortest paths from a component to any target, as targets are added.
//
// It's one breadth-first search, backward from all of the targets. A new target only brings
// components nearer, so the search keeps what it knows and revisits just those. It goes no further
// out than each question needs.
import ./graph { Graph }
import ./reach { Length }

// A component's place in the order of names, so Ids compare as their names do.
type Id = u32

// The best way that's known from a component: how far it is, and which component comes next.
data Way { distance: u32, next: Id }

const no_way = Way { distance: u32.max_value(), next: 0 }

// A component on a path that was found, and the index of the step after it.
data Step { id: Id, next: Size }

pub type Route { pub readonly length: Length, first_step: Size }

pub type Nearest {
  names: List<Text>,
  ids: Map<Text, Id>,
  sources: List<List<Id>>,
  ways: List<Way>,

  // By distance, the components whose sources haven't been told of it. None is nearer than `level`.
  waiting: List<List<Id>> = [[]],
  waiting_count: Size = 0,
  level: Size = 0,

  // Routes share their steps, since their whole paths may not fit in memory.
  steps: List<Step> = [],
  steps_in_use: Map<Id, Size> = Map(),  // those that no new target can have made out of date
}

pub fn Nearest.new(graph: Graph) -> Nearest {
  names = graph.components.keys().sorted()
  var ids = Map<Text, Id>()
  for id, name in names { ids[name] = Id(id) }
  sources = names.map(name => graph.components[name].incoming.map(source => ids[source]))
  Nearest { ways: List.filled(names.size, no_way), names, ids, sources }
}

pub fn Nearest.add_target(edit self, name: Str) {
  id = @ids[name]
  @ways[id] = Way { distance: 0, next: id }
  @waiting[0].push(id)
  @waiting_count += 1
  @level = 0
  @steps_in_use = Map()
}

// Returns the route to the nearest target, if it's within the limit. There has to be some path.
pub fn Nearest.route_from(edit self, name: Str, limit: Length?) -> Route? {
  claim if limit is none { result is not none }

  id = @ids[name]
  while @level < @ways[id].distance {
    if limit is some(most) and @level >= most { return none }
    @search_one_level()
  }

  length = @ways[id].distance
  if limit is some(most) and length > most { return none }
  Route { length, first_step: @record_steps(id) }
}

fn Nearest.search_one_level(edit self) {
  if @waiting_count > 2 * @names.size { @drop_those_that_came_nearer() }
  if @waiting.size == @level + 1 { @waiting.push([]) }
  frontier = replace(edit @waiting[@level], [])
  @waiting_count -= frontier.size

  distance = u32(@level + 1)
  edit next_frontier = @waiting[distance]
  for id in frontier {
    if @ways[id].distance != @level { continue }
    for source in @sources[id] {
      edit way = @ways[source]
      if distance < way.distance {
        way = Way { distance, next: id }
        next_frontier.push(source)
        @waiting_count += 1
      } else if distance == way.distance and id < way.next {
        way.next = id
      }
    }
  }

  @level += 1
}

// Otherwise a component that keeps coming nearer could be left waiting at thousands of distances.
fn Nearest.drop_those_that_came_nearer(edit self) {
  for distance, edit ids in @waiting { ids = ids.filter(id => @ways[id].distance == distance) }
  @waiting_count = @waiting.sum(ids => ids.size)
}

// Returns the index of the component's own step.
fn Nearest.record_steps(edit self, start: Id) -> Size {
  var id = start
  while not @steps_in_use.has(id) {
    @steps_in_use[id] = @steps.size
    next = @ways[id].next
    @steps.push(Step { id, next: @steps_in_use.get(next) else (@steps.size + 1) })
    id = next
  }

  @steps_in_use[start]
}

// A route's path stays as it was found, whatever targets have been added since.
pub fn Nearest.path(self, route: Route) -> List<Text> {
  var path = List<Text>(), at = route.first_step
  for _ in 0..=route.length {
    path.push(@names[@steps[at].id])
    at = @steps[at].next
  }

  path
}
