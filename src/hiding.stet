// The rule that admit.stet has each change of a new batch keep: it hides nothing from the designer.
// Its two halves are in stays_due.stet and renames.stet. This proves that the rule comes down to a
// test that can be made before the change, which is that no card loses a reason to a merge. None of
// this is built into the program.
import ./due { is_due, is_reason }
import ./graph { Change, Graph }
import ./history { builds }
import ./renames { keeps_reasons, still_reaches }
import ./stays_due { checks_or_deletes, keeps_due }

// The change takes no card off the list unchecked, and if it's a rename, takes away no reason.
pub spec fn hides_nothing(before: Graph, change: Change, after: Graph) -> Bool {
  keeps_due(before, change, after) and keeps_reasons(before, change, after)
}

// The change merges one of the card's reasons into a rule that the card has seen.
pub spec fn loses_a_reason(graph: Graph, change: Change, card: Str) -> Bool {
  change is :rename(name, twin) and is_reason(graph, card, name) and graph.has_seen(card, twin)
}

// That's the one way for a change to hide anything.
pub proof fn only_merges_hide(before: Graph, change: Change, after: Graph) {
  require before.accepts(change), after.follows(before, change)
  claim hides_nothing(before, change, after)
    == every card: Text { not loses_a_reason(before, change, card) }

  if change is :rename(renamed, _) {
    prove every card: Text, name: Text {
      if is_reason(before, card, name) {
        is_reason(after, change.name_after(card), change.name_after(name))
          == not (name == renamed and loses_a_reason(before, change, card))
      }
    } by {
      still_reaches(before, change, after, card, name)
    }
  } else {
    prove every card: Text {
      if is_due(before, card) and not checks_or_deletes(change, card) { is_due(after, card) }
    } by {
      stays_due.until_checked(before, change, after, card)
    }
  }
}

// The same rule in history.stet's terms, for a change that comes after these earlier ones.
pub spec fn hides_nothing_after(earlier: [Change], change: Change) -> Bool {
  opaque
  every before: Graph, after: Graph {
    if builds(earlier, before) and builds(earlier + [change], after) {
      hides_nothing(before, change, after)
    }
  }
}

// Any two graphs that the changes build will do, to tell whether the last one hides anything.
pub proof fn judged_by(earlier: [Change], change: Change, before: Graph, after: Graph) {
  require builds(earlier, before), builds(earlier + [change], after)
  claim hides_nothing_after(earlier, change) == hides_nothing(before, change, after)

  prove every first: Graph, second: Graph {
    if builds(earlier, first) and builds(earlier + [change], second) {
      hides_nothing(first, change, second) == hides_nothing(before, change, after)
    }
  } by {
    // The two pairs agree on what's due and why, both before the change and after it.
    same_are_due(earlier, first, before)
    same_are_due(earlier + [change], second, after)
  }
}

proof fn same_are_due(changes: [Change], first: Graph, second: Graph) {
  require builds(changes, first), builds(changes, second)
  claim every card: Text { is_due(first, card) == is_due(second, card) }
  claim every card: Text, name: Text {
    is_reason(first, card, name) == is_reason(second, card, name)
  }

  prove every card: Text, name: Text {
    is_reason(first, card, name) == is_reason(second, card, name)
  } by {
    when_rebuilt(changes, first, second, card, name)
  }
}

// Recovery, compaction and `export --checks` each claim to build what the store's history does. So
// they leave each card the same reasons.
pub proof fn when_rebuilt(changes: [Change], first: Graph, second: Graph, card: Text, name: Text) {
  require builds(changes, first), builds(changes, second)
  claim is_reason(first, card, name) == is_reason(second, card, name)

  // Each has the other's references, so each has the other's paths.
  renames_nothing: Change = :checked_all
  still_reaches(first, renames_nothing, second, card, name)
  still_reaches(second, renames_nothing, first, card, name)
}
