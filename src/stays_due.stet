// Proves that nothing takes a card off the list behind the designer's back. None of this is built
// into the program.
import ./due { is_due, is_reason }
import ./graph { Change, Graph }
import ./history { builds }
import ./reach { Steps, leads_to, reaches }

pub spec fn checks_or_deletes(change: Change, card: Text) -> Bool {
  change == :checked(card) or change == :checked_all or change == :delete(card)
}

// Each card that was due still is, by its new name if it has one, unless it's checked or deleted.
pub spec fn keeps_due(before: Graph, change: Change, after: Graph) -> Bool {
  every card: Text {
    if is_due(before, card) and not checks_or_deletes(change, card) {
      is_due(after, change.name_after(card))
    }
  }
}

// After a rename or a merge, each card still has each reason that it had, by their new names.
pub spec fn keeps_reasons(before: Graph, change: Change, after: Graph) -> Bool {
  every card: Text, name: Text {
    if change is :rename(_, _) and is_reason(before, card, name) {
      is_reason(after, change.name_after(card), change.name_after(name))
    }
  }
}

pub spec fn hides_nothing(before: Graph, change: Change, after: Graph) -> Bool {
  keeps_due(before, change, after) and keeps_reasons(before, change, after)
}

// After the earlier changes, this one takes a card off the list unchecked, or is a rename that
// takes away one of its reasons.
pub spec fn hides_a_reason(earlier: [Change], change: Change) -> Bool {
  opaque
  any before: Graph, after: Graph {
    builds(earlier, before)
      and builds(earlier + [change], after)
      and not hides_nothing(before, change, after)
  }
}

// Any two graphs that the changes build will do, to tell whether they hide a reason.
pub proof fn judged_by(earlier: [Change], change: Change, before: Graph, after: Graph) {
  require builds(earlier, before), builds(earlier + [change], after)
  claim hides_a_reason(earlier, change) == not hides_nothing(before, change, after)

  prove every first: Graph, second: Graph {
    if builds(earlier, first) and builds(earlier + [change], second) {
      hides_nothing(first, change, second) == hides_nothing(before, change, after)
    }
  } by {
    // The two pairs agree on what's due and why, both before the change and after it.
    same_are_due(earlier, first, before)
    same_are_due(earlier + [change], second, after)
  }
}

proof fn same_are_due(changes: [Change], first: Graph, second: Graph) {
  require builds(changes, first), builds(changes, second)
  claim every card: Text { is_due(first, card) == is_due(second, card) }
  claim every card: Text, name: Text {
    is_reason(first, card, name) == is_reason(second, card, name)
  }

  prove every card: Text, name: Text {
    is_reason(first, card, name) == is_reason(second, card, name)
  } by {
    when_rebuilt(changes, first, second, card, name)
  }
}

// Once a card is due, it stays due until it's checked or deleted. For renames, see renames.stet.
pub proof fn until_checked(before: Graph, change: Change, after: Graph, card: Text) {
  require before.accepts(change), after.follows(before, change), is_due(before, card)
  require change is not :rename(_, _), not checks_or_deletes(change, card)
  claim is_due(after, card)

  prove after.is_card(card)

  // Whatever loses a reference has changed, or is gone.
  prove every from: Text, to: Text {
    if before.refers(from, to) { after.refers(from, to) or not after.has_seen(card, from) }
  }

  prove every name: Text, steps: Steps {
    if leads_to(before, card, name, steps.count) and not before.has_seen(card, name) {
      leads_to_unseen(after, card, card)
    }
  } by {
    still_leads(before, after, card, card, name, steps.count)
  }
}

spec fn leads_to_unseen(graph: Graph, card: Str, from: Str) -> Bool {
  any name: Text {
    graph.has(name) and reaches(graph, from, name) and not graph.has_seen(card, name)
  }
}

// If a path to a reason is cut, the component that lost its reference is a reason instead.
proof fn still_leads(before: Graph, after: Graph, card: Text, from: Text, name: Text, most: Int) {
  require after.has(from), not after.has_seen(card, name)
  require every source: Text, target: Text {
    if before.refers(source, target) {
      after.refers(source, target) or not after.has_seen(card, source)
    }
  }

  claim if leads_to(before, from, name, most) { leads_to_unseen(after, card, from) }
  decreases most

  reach.reaches_itself(after, from)
  if most > 0 {
    prove every next: Text {
      if after.refers(from, next) and leads_to(before, next, name, most - 1) {
        leads_to_unseen(after, card, from)
      }
    } by {
      still_leads(before, after, card, next, name, most - 1)
      prove every reason: Text {
        if reaches(after, next, reason) { reaches(after, from, reason) }
      } by {
        reach.reaches_through(after, from, next, reason)
      }
    }
  }
}

// Recovery, compaction and `export --checks` each claim to build what the store's history does. So
// they leave each card the same reasons.
pub proof fn when_rebuilt(changes: [Change], first: Graph, second: Graph, card: Text, name: Text) {
  require builds(changes, first), builds(changes, second)
  claim is_reason(first, card, name) == is_reason(second, card, name)

  prove every steps: Steps {
    leads_to(first, card, name, steps.count) == leads_to(second, card, name, steps.count)
  } by {
    same_leads(first, second, card, name, steps.count)
  }
}

proof fn same_leads(first: Graph, second: Graph, from: Text, name: Text, most: Int) {
  require every source: Text, target: Text {
    first.refers(source, target) == second.refers(source, target)
  }

  claim leads_to(first, from, name, most) == leads_to(second, from, name, most)
  decreases most

  if most > 0 {
    prove every next: Text {
      leads_to(first, next, name, most - 1) == leads_to(second, next, name, most - 1)
    } by {
      same_leads(first, second, next, name, most - 1)
    }
  }
}
