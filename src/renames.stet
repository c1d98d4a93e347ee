// Proves what a rename does to the cards' reasons. None of this is built into the program.
import ./due { is_due, is_reason }
import ./graph { Change, Graph }
import ./reach { Steps, leads_to, reaches }
import ./stays_due { checks_or_deletes }

// After a rename to a free name, each card has just the reasons that it had, by their new names.
pub proof fn same_reasons(
  before: Graph,
  from: Text,
  to: Text,
  after: Graph,
  card: Text,
  name: Text,
) {
  require before.has(from), not before.has(to), after.follows(before, :rename(from, to))
  require before.has(card), before.has(name)
  claim is_reason(before, card, name)
    == is_reason(after, if card == from { to } else { card }, if name == from { to } else { name })

  change: Change = :rename(from, to)
  back: Change = :rename(to, from)
  still_reaches(before, change, after, card, name)
  still_reaches(after, back, before, change.name_after(card), change.name_after(name))
}

// The change merges away one of the card's reasons, and nothing close by is sure to be another.
pub spec fn is_at_risk(graph: Graph, change: Change, card: Str) -> Bool {
  change is :rename(name, twin)
    and is_reason(graph, card, name)
    and graph.has_seen(card, card)
    and graph.has_seen(card, twin)
    and any source: Text { graph.refers(source, name) and graph.has_seen(card, source) }
}

pub proof fn stays_due_unless_at_risk(before: Graph, change: Change, after: Graph, card: Text) {
  require before.accepts(change), after.follows(before, change), is_due(before, card)
  require not checks_or_deletes(change, card), not is_at_risk(before, change, card)
  claim is_due(after, change.name_after(card))

  if change is :rename(name, new_name) {
    prove every other: Text {
      if is_reason(before, card, other) and (other != name or not before.has_seen(card, new_name)) {
        is_reason(after, change.name_after(card), change.name_after(other))
      }
    } by {
      still_reaches(before, change, after, card, other)
    }

    reach.reaches_itself(before, card)
    prove every steps: Steps {
      if leads_to(before, card, name, steps.count) {
        card == name or reaches_a_source(before, card, name)
      }
    } by {
      passes_a_source(before, card, name, steps.count)
    }
  } else {
    stays_due.until_checked(before, change, after, card)
  }
}

spec fn keeps_references(before: Graph, change: Change, after: Graph) -> Bool {
  every from: Text, to: Text {
    if before.refers(from, to) { after.refers(change.name_after(from), change.name_after(to)) }
  }
}

proof fn still_reaches(before: Graph, change: Change, after: Graph, from: Text, to: Text) {
  require keeps_references(before, change, after)
  claim if reaches(before, from, to) {
    reaches(after, change.name_after(from), change.name_after(to))
  }

  prove every steps: Steps {
    if leads_to(before, from, to, steps.count) {
      leads_to(after, change.name_after(from), change.name_after(to), steps.count)
    }
  } by {
    still_leads(before, change, after, from, to, steps.count)
  }
}

proof fn still_leads(before: Graph, change: Change, after: Graph, from: Text, to: Text, most: Int) {
  require keeps_references(before, change, after)
  claim if leads_to(before, from, to, most) {
    leads_to(after, change.name_after(from), change.name_after(to), most)
  }

  decreases most

  if most > 0 {
    prove every next: Text {
      if leads_to(before, next, to, most - 1) {
        leads_to(after, change.name_after(next), change.name_after(to), most - 1)
      }
    } by {
      still_leads(before, change, after, next, to, most - 1)
    }
  }
}

spec fn reaches_a_source(graph: Graph, from: Str, name: Str) -> Bool {
  any source: Text {
    source != name and graph.refers(source, name) and reaches(graph, from, source)
  }
}

proof fn passes_a_source(graph: Graph, from: Text, name: Text, most: Int) {
  claim if leads_to(graph, from, name, most) { from == name or reaches_a_source(graph, from, name) }
  decreases most

  if most > 0 and from != name {
    prove every next: Text {
      if graph.refers(from, next) and leads_to(graph, next, name, most - 1) {
        reaches_a_source(graph, from, name)
      }
    } by {
      passes_a_source(graph, next, name, most - 1)
      prove every source: Text {
        if reaches(graph, next, source) { reaches(graph, from, source) }
      } by {
        reach.reaches_through(graph, from, next, source)
      }
    }
  }
}
