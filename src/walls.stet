// Components that a way to the goal has to avoid. A search's trail, the path so far, is the walls
// for the rest of that path. A look ahead may also try just some of them.
import ./lists { has_no_repeats }
import ./reach { Length }

pub type Walls {
  pub readonly names: List<Text> = [],
  members: Set<Text> = Set(),  // the same names, for quick lookups
  nearest: List<Length> = [],  // for each name, the least distance to the goal up to there
}
  claim every name: Text { @members.has(name) == @names.has(name) }
  claim has_no_repeats(@names)

pub fn Walls.new() -> Walls {
  claim result.names.is_empty()

  Walls {}
}

pub fn Walls.has(self, name: Str) -> Bool {
  claim result == @names.has(name)

  @members.has(name)
}

pub fn Walls.has_all(self, names: [Text]) -> Bool {
  claim result == every name in names { @names.has(name) }

  names.all(name => @has(name))
}

pub fn Walls.last(self) -> read Text {
  require @names.size > 0

  @names[@names.size - 1]
}

pub fn Walls.push(edit self, take name: Text, distance: Length) {
  proved require not @names.has(name)
  claim @names == old @names + [old name]

  @nearest.push(min(distance, @nearest.last() else distance))
  @members.add(name)
  @names.push(name)
}

pub fn Walls.pop(edit self) {
  proved require @names.size > 0
  claim @names == (old @names)[..old @names.size - 1]

  _ = @nearest.pop()
  if @names.pop() is some(name) { @members.swap_remove(name) }
}

// Whether a shortest path to the goal could run into a wall, if it starts at this distance.
pub fn Walls.may_block(self, distance: Length) -> Bool {
  @nearest.last() is some(nearest) and nearest < distance
}
