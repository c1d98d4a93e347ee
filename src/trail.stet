// The start of a path, as far as a search has followed it.
import ./reach { Length }

pub type Trail {
  pub readonly names: List<Text> = [],
  members: Set<Text> = Set(),  // the same names, for quick lookups
  nearest: List<Length> = [],  // for each name, the least distance to the goal up to there
}
  claim every name: Text { @members.has(name) == @names.has(name) }
  claim has_no_repeats(@names)

pub spec fn has_no_repeats(names: [Text]) -> Bool {
  every later in 0..names.size {
    every earlier in 0..later { names[earlier] != names[later] }
  }
}

pub fn Trail.new() -> Trail {
  claim result.names.is_empty()

  Trail {}
}

pub fn Trail.has(self, name: Str) -> Bool {
  claim result == @names.has(name)

  @members.has(name)
}

pub fn Trail.push(edit self, take name: Text, distance: Length) {
  proved require not @names.has(name)
  claim @names == old @names + [old name]

  @nearest.push(min(distance, @nearest.last() else distance))
  @members.add(name)
  @names.push(name)
}

pub fn Trail.pop(edit self) {
  proved require @names.size > 0
  claim @names == (old @names)[..old @names.size - 1]

  _ = @nearest.pop()
  if @names.pop() is some(name) { @members.swap_remove(name) }
}

// Whether a shortest path to the goal could run into the trail, if it starts at this distance.
pub fn Trail.may_block(self, distance: Length) -> Bool {
  @nearest.last() is some(nearest) and nearest < distance
}
