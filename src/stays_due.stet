// Proves that no change but a rename can take a card off the list behind the designer's back. None
// of this is built into the program.
import ./due { is_due, is_reason }
import ./graph { Change, Graph }
import ./reach { Steps, leads_to, reaches }

pub spec fn checks_or_deletes(change: Change, card: Text) -> Bool {
  change == :checked(card) or change == :checked_all or change == :delete(card)
}

// Each card that was due still is, by its new name if it has one, unless it's checked or deleted.
pub spec fn keeps_due(before: Graph, change: Change, after: Graph) -> Bool {
  every card: Text {
    if is_due(before, card) and not checks_or_deletes(change, card) {
      is_due(after, change.name_after(card))
    }
  }
}

// Once a card is due, it stays due until it's checked or deleted. For renames, see renames.stet.
pub proof fn until_checked(before: Graph, change: Change, after: Graph, card: Text) {
  require before.accepts(change), after.follows(before, change), is_due(before, card)
  require change is not :rename(_, _), not checks_or_deletes(change, card)
  claim is_due(after, card)

  prove after.is_card(card)

  // Whatever loses a reference has changed, or is gone.
  prove every from: Text, to: Text {
    if before.refers(from, to) { after.refers(from, to) or not after.has_seen(card, from) }
  }

  prove every name: Text, steps: Steps {
    if leads_to(before, card, name, steps.count) and not before.has_seen(card, name) {
      leads_to_unseen(after, card, card)
    }
  } by {
    finds_a_reason(before, after, card, card, name, steps.count)
  }
}

spec fn leads_to_unseen(graph: Graph, card: Str, from: Str) -> Bool {
  any name: Text {
    graph.has(name) and reaches(graph, from, name) and not graph.has_seen(card, name)
  }
}

// If a path to a reason is cut, the component that lost its reference is a reason instead.
proof fn finds_a_reason(
  before: Graph,
  after: Graph,
  card: Text,
  from: Text,
  name: Text,
  most: Int,
) {
  require after.has(from), not after.has_seen(card, name)
  require every source: Text, target: Text {
    if before.refers(source, target) {
      after.refers(source, target) or not after.has_seen(card, source)
    }
  }

  claim if leads_to(before, from, name, most) { leads_to_unseen(after, card, from) }
  decreases most

  reach.reaches_itself(after, from)
  if most > 0 {
    prove every next: Text {
      if after.refers(from, next) and leads_to(before, next, name, most - 1) {
        leads_to_unseen(after, card, from)
      }
    } by {
      finds_a_reason(before, after, card, next, name, most - 1)
      prove every reason: Text {
        if reaches(after, next, reason) { reaches(after, from, reason) }
      } by {
        reach.reaches_through(after, from, next, reason)
      }
    }
  }
}
