// Proves what a rename does to the cards' reasons. None of this is built into the program.
import ./due { is_reason }
import ./graph { Change, Graph }
import ./reach { Steps, leads_to, reaches }

// After a rename or a merge, each card still has each reason that it had, by their new names.
pub spec fn keeps_reasons(before: Graph, change: Change, after: Graph) -> Bool {
  every card: Text, name: Text {
    if change is :rename(_, _) and is_reason(before, card, name) {
      is_reason(after, change.name_after(card), change.name_after(name))
    }
  }
}

// After a rename to a free name, each card has just the reasons that it had, by their new names.
pub proof fn same_reasons(
  before: Graph,
  from: Text,
  to: Text,
  after: Graph,
  card: Text,
  name: Text,
) {
  require before.has(from), not before.has(to), after.follows(before, :rename(from, to))
  require before.has(card), before.has(name)
  claim is_reason(before, card, name)
    == is_reason(after, if card == from { to } else { card }, if name == from { to } else { name })

  change: Change = :rename(from, to)
  back: Change = :rename(to, from)
  still_reaches(before, change, after, card, name)
  still_reaches(after, back, before, change.name_after(card), change.name_after(name))
}

pub spec fn keeps_references(before: Graph, change: Change, after: Graph) -> Bool {
  every from: Text, to: Text {
    if before.refers(from, to) { after.refers(change.name_after(from), change.name_after(to)) }
  }
}

// If every reference is kept, by its new names, so is every path.
pub proof fn still_reaches(before: Graph, change: Change, after: Graph, from: Text, to: Text) {
  require keeps_references(before, change, after)
  claim if reaches(before, from, to) {
    reaches(after, change.name_after(from), change.name_after(to))
  }

  prove every steps: Steps {
    if leads_to(before, from, to, steps.count) {
      leads_to(after, change.name_after(from), change.name_after(to), steps.count)
    }
  } by {
    still_leads(before, change, after, from, to, steps.count)
  }
}

proof fn still_leads(before: Graph, change: Change, after: Graph, from: Text, to: Text, most: Int) {
  require keeps_references(before, change, after)
  claim if leads_to(before, from, to, most) {
    leads_to(after, change.name_after(from), change.name_after(to), most)
  }

  decreases most

  if most > 0 {
    prove every next: Text {
      if leads_to(before, next, to, most - 1) {
        leads_to(after, change.name_after(next), change.name_after(to), most - 1)
      }
    } by {
      still_leads(before, change, after, next, to, most - 1)
    }
  }
}
