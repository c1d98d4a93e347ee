// What a search remembers of a hub. Many paths may come to one, though few of its references lead
// on, and even a known dead end takes time to pass over.
import ./goal { Goal }
import ./lists { has_no_repeats }
import ./look_ahead { LookAhead }
import ./walls { Walls }

// A component with more references than this is a hub. Below that, remembering saves too little.
pub const hub_size = 32

// Those of a hub's references that could lead on, for one number of references left.
pub type Exits {
  all: List<Text>,    // whatever the trail
  walls: List<Text>,  // part of an earlier trail
  open: List<Text>,   // when the trail has all of those walls
}

pub spec fn Exits.are_right_for(self, goal: Goal, hub: Text, left: Int) -> Bool {
  @walls.has(hub)
    and are_exits(goal, hub, [hub], left, @all)
    and are_exits(goal, hub, @walls, left, @open)
}

// The component refers to each of these. Any other that it refers to has no way on, except through
// one of the walls.
pub spec fn are_exits(goal: Goal, from: Text, walls: [Text], left: Int, names: [Text]) -> Bool {
  has_no_repeats(names)
    and (every name in names { goal.graph.refers(from, name) })
    and every way: List<Text> {
      if goal.is_way(walls, left, way) and goal.graph.refers(from, way[0]) { names.has(way[0]) }
    }
}

// `targets` is all that the hub points to, in the order that its exits are wanted.
pub fn Exits.new(
  edit look_ahead: LookAhead,
  goal: Goal,
  hub: Text,
  targets: [Text],
  left: Int,
) -> Exits {
  proved require look_ahead.is_right_for(goal) and are_exits(goal, hub, [hub], left, targets)
  claim look_ahead.is_right_for(goal) and result.are_right_for(goal, hub, left)

  all = look_ahead.sift(goal, goal.walls_of([hub]), targets, left)
  Exits { all, walls: [hub], open: all }
}

// Returns the exits that lead on from a trail that ends at the hub. Only this changes an Exits.
pub fn Exits.choices(
  edit self,
  edit look_ahead: LookAhead,
  goal: Goal,
  trail: Walls,
  left: Int,
) -> List<Text> {
  proved require look_ahead.is_right_for(goal) and trail.names.size > 0
  proved require @are_right_for(goal, trail.last(), left)
  claim look_ahead.is_right_for(goal) and @are_right_for(goal, trail.last(), left)
  claim are_choices(goal, trail, left, result)

  // If this trail lacks some of the walls, do without them. What two trails have in common, the
  // next one is likely to have too.
  spec hub = trail.last()
  if not trail.has_all(@walls) {
    @walls = @walls.filter(wall => trail.has(wall))
    prove @walls.has(hub)
    @open = look_ahead.sift(goal, goal.walls_of(@walls), @all, left)
    prove every way: List<Text> {
      if goal.is_way(@walls, left, way) { goal.is_way([hub], left, way) }
    }

    prove @are_right_for(goal, hub, left)
  }

  prove every way: List<Text> {
    if goal.is_way(trail.names, left, way) { goal.is_way(@walls, left, way) }
  }

  // If the rest of this trail shuts many more in, make all of it the walls.
  found = choices_among(edit look_ahead, goal, trail, @open, left)
  if is_worth_remembering(@open.size - found.size, found.size, trail.names.size) {
    @walls = trail.names
    @open = found
  }

  found
}

// To remember a trail means copying it and the exits that it leaves open. That pays if it shuts in
// more exits than there are names to copy, and by enough to be worth remembering at all.
fn is_worth_remembering(shut_count: Int, open_count: Int, trail_size: Int) -> Bool {
  shut_count > open_count + trail_size + hub_size
}

// They're exits of the trail's last component, and none is on the trail or past the limit.
pub spec fn are_choices(goal: Goal, trail: Walls, left: Int, names: [Text]) -> Bool {
  are_exits(goal, trail.last(), trail.names, left, names)
    and every name in names { left >= 0 and not trail.names.has(name) }
}

// Returns those of a component's exits that lead on from a trail that ends there, hub or not.
pub fn choices_among(
  edit look_ahead: LookAhead,
  goal: Goal,
  trail: Walls,
  take exits: List<Text>,
  left: Int,
) -> List<Text> {
  proved require look_ahead.is_right_for(goal) and trail.names.size > 0
  proved require are_exits(goal, trail.last(), trail.names, left, exits)
  claim look_ahead.is_right_for(goal) and are_choices(goal, trail, left, result)

  // The search only comes to a component that has a way on, so a lone exit needs no look ahead.
  if exits is [only] and left >= 0 and not trail.has(only) { return exits }
  look_ahead.sift(goal, trail, exits, left)
}
