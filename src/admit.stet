// Applies a new batch. Each change has to fit, and mustn't take a card off the due list unchecked,
// as a merge would if the rule that goes is a card's only reason. That takes a search to find out,
// so it's asked once, before the commit, and not each time that the log is replayed.
import ./due
import ./graph { Change, Graph, Refusal, Rejected }

// Applies changes in order. If one is rejected, the graph is of no further use.
pub fn apply_batch(edit graph: Graph, changes: [Change]) {
  for index, change in changes {
    apply(edit graph, change) catch refusal { fail Rejected { index, refusal } }
  }
}

fn apply(edit graph: Graph, change: Change) {
  at_risk = cards_at_risk(graph, change)
  graph.apply(change)
  if at_risk.is_empty() { return }

  still_due = Set.of(due.due_cards(graph).map(((_, card)) => copy card))
  cleared = at_risk.filter(card => not still_due.has(card))
  if not cleared.is_empty() { fail Refusal.clears_due_cards(cleared.sorted()) }
}

// Returns the due cards that may not be due after this change.
fn cards_at_risk(graph: Graph, change: Change) -> List<Text> {
  :rename(_, new_name) = change else return []
  if not graph.has(new_name) { return [] }
  due.due_cards(graph).map(((_, card)) => copy card)
}
