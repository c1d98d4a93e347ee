// What a row of changes means, with no graph and no files. The claims about recovery, commits and
// compaction are written in these terms. None of this is built into the program.
import ./graph { Change, Graph, Kind }

// For a claim about every row of changes, however long.
pub spec data History { changes: List<Change> }

// A component has the kind and text that were last put there, unless it has been deleted since.
// A rename moves them to the new name.
pub spec fn entry_in(changes: [Change], name: Str) -> (Kind, Text)? {
  last = changes.last() else return none
  match last {
    :put(added, kind, text) if added == name => (kind, text)
    :delete(deleted) if deleted == name => none
    :rename(renamed, _) if renamed == name => none
    :rename(renamed, new_name) if new_name == name => entry_in(changes[..changes.size - 1], renamed)
    else => entry_in(changes[..changes.size - 1], name)
  }
}

pub spec fn is_card_in(changes: [Change], name: Str) -> Bool {
  entry_in(changes, name) is some(entry) and entry.0 is :card
}

// A reference is there if it was linked, and hasn't since been unlinked or lost its source.
// Each of its ends follows a rename.
pub spec fn refers_in(changes: [Change], from: Str, to: Str) -> Bool {
  last = changes.last() else return false
  earlier = changes[..changes.size - 1]
  match last {
    :link(source, target) if source == from and target == to => true
    :unlink(source, target) if source == from and target == to => false
    :delete(deleted) if deleted == from => false
    :rename(renamed, _) if renamed == from or renamed == to => false
    :rename(renamed, new_name) => refers_in(earlier, from, to)
      or (from == new_name and refers_in(earlier, renamed, to))
      or (to == new_name and refers_in(earlier, from, renamed))
      or (from == new_name and to == new_name and refers_in(earlier, renamed, renamed))
    else => refers_in(earlier, from, to)
  }
}

// The component is added, gets a different text, gains or loses a reference, or counts as changed.
spec fn alters_after(earlier: [Change], change: Change, name: Str) -> Bool {
  match change {
    :put(added, kind, text) => added == name and entry_in(earlier, name) != (kind, text)
    :link(from, to) => from == name and not refers_in(earlier, from, to)
    :unlink(from, _) => from == name
    :changed(changed) => changed == name
    :delete(_) | :checked(_) | :checked_all | :rename(_, _) => false
  }
}

// The component was there at the card's last check. It hasn't changed since, and neither of them
// has been deleted or merged into another. Either may have had another name then.
pub spec fn has_seen_in(changes: [Change], card: Str, name: Str) -> Bool {
  last = changes.last() else return false
  earlier = changes[..changes.size - 1]
  match last {
    :checked(checked) if checked == card => entry_in(earlier, name) is not none
    :checked_all if is_card_in(earlier, card) => entry_in(earlier, name) is not none
    :delete(deleted) if deleted == card or deleted == name => false
    :rename(renamed, _) if renamed == card or renamed == name => false
    :rename(_, new_name) if entry_in(earlier, new_name) is none =>
      has_seen_in(earlier, last.name_before(card), last.name_before(name))
    else => has_seen_in(earlier, card, name) and not alters_after(earlier, last, name)
  }
}

// They're two rules with the same text, which point to exactly the same components.
spec fn are_twins_in(changes: [Change], first: Str, second: Str) -> Bool {
  first != second
    and entry_in(changes, first) is some((:rule, _))
    and entry_in(changes, first) == entry_in(changes, second)
    and every target: Text {
      refers_in(changes, first, target) == refers_in(changes, second, target)
    }
}

pub spec fn fits_after(earlier: [Change], change: Change) -> Bool {
  match change {
    :put(name, kind, _) => if entry_in(earlier, name) is some(entry) { entry.0 == kind }
    :delete(name) => entry_in(earlier, name) is not none
      and every source: Text { source == name or not refers_in(earlier, source, name) }
    :link(from, to) => entry_in(earlier, from) is not none and entry_in(earlier, to) is not none
    :unlink(from, to) => refers_in(earlier, from, to)
    :checked(card) => is_card_in(earlier, card)
    :checked_all => true
    :changed(name) => entry_in(earlier, name) is not none
    :rename(name, new_name) => entry_in(earlier, name) is not none
      and (entry_in(earlier, new_name) is none or are_twins_in(earlier, name, new_name))
  }
}

// Each change fits all that came before it.
pub spec fn all_fit(changes: [Change]) -> Bool {
  last = changes.last() else return true
  all_fit(changes[..changes.size - 1]) and fits_after(changes[..changes.size - 1], last)
}

// The changes all fit, and the graph has just the components and references that they leave.
pub spec fn builds_prototype(changes: [Change], graph: Graph) -> Bool {
  all_fit(changes)
    and (every name: Text { graph.entry(name) == entry_in(changes, name) })
    and every from: Text, to: Text { graph.refers(from, to) == refers_in(changes, from, to) }
}

// Each of its cards has also seen just what the changes say.
pub spec fn builds(changes: [Change], graph: Graph) -> Bool {
  builds_prototype(changes, graph) and every card: Text, name: Text {
    graph.has_seen(card, name) == has_seen_in(changes, card, name)
  }
}

pub proof fn start_fits(changes: [Change], size: Int) {
  require 0 <= size <= changes.size
  claim if all_fit(changes) { all_fit(changes[..size]) }
  decreases changes.size

  if size < changes.size { start_fits(changes[..changes.size - 1], size) }
}

pub proof fn nothing_is_seen_without_checks(changes: [Change], card: Str, name: Str) {
  require every change in changes { change is :put(_, _, _) | :link(_, _) }
  claim not has_seen_in(changes, card, name)
  decreases changes.size

  if changes.size > 0 {
    nothing_is_seen_without_checks(changes[..changes.size - 1], card, name)
  }
}

// So `Graph.apply` does to a graph what one more change does to its history.
pub proof fn one_more(earlier: [Change], change: Change, before: Graph, after: Graph) {
  require builds(earlier, before)
  claim all_fit(earlier + [change]) == before.accepts(change)
  claim if before.accepts(change) and after.follows(before, change) {
    builds(earlier + [change], after)
  }
}

// Both rows of changes fit, and they leave the same components, references and checks.
pub spec fn are_alike(first: [Change], second: [Change]) -> Bool {
  all_fit(first)
    and all_fit(second)
    and (every name: Text { entry_in(first, name) == entry_in(second, name) })
    and (every from: Text, to: Text { refers_in(first, from, to) == refers_in(second, from, to) })
    and every card: Text, name: Text {
      has_seen_in(first, card, name) == has_seen_in(second, card, name)
    }
}
