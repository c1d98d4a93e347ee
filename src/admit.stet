// Applies a new batch. Each change has to fit, and mustn't take a card off the due list unchecked,
// as a merge would if the rule that goes is a card's only reason. That takes a search to find out,
// so it's asked once, before the commit, and not each time that the log is replayed.
import ./due
import ./graph { Change, Graph, Refusal, Rejected }
import ./reach

// Applies changes in order. If one is rejected, the graph is of no further use.
pub fn apply_batch(edit graph: Graph, changes: [Change]) {
  for index, change in changes {
    apply(edit graph, change) catch refusal { fail Rejected { index, refusal } }
  }
}

fn apply(edit graph: Graph, change: Change) {
  at_risk = cards_at_risk(graph, change)
  graph.apply(change)
  if at_risk.is_empty() { return }

  still_due = Set.of(due.due_cards(graph).map(((_, card)) => copy card))
  cleared = at_risk.filter(card => not still_due.has(card))
  if not cleared.is_empty() { fail Refusal.clears_due_cards(cleared.sorted()) }
}

// Returns the due cards that may not be due after this change.
fn cards_at_risk(graph: Graph, change: Change) -> List<Text> {
  :rename(name, twin) = change else return []
  if not (graph.has(name) and graph.has(twin) and may_be_only_reason(graph, name, twin)) {
    return []
  }

  reach.all_leading_to(graph, name)
    .keys()
    .filter(
      card => graph.has_seen(card, card)
        and graph.has_seen(card, twin)
        and not graph.has_seen(card, name)
    )
}

// Some card has missed the rule's last change, yet seen its twin and something that points to it.
// Few merges have such a card, and the rest need no search.
fn may_be_only_reason(graph: Graph, name: Str, twin: Str) -> Bool {
  require graph.has(name), graph.has(twin)

  rule = graph.components[name]
  source_times = rule.incoming.keys().map(source => graph.components[source].changed_at)
  oldest_source = source_times.min() else return false
  earliest = max(oldest_source, graph.components[twin].changed_at)
  earliest < rule.changed_at
    and graph.components.any(
      (_, card) => card.kind is :card and earliest <= graph.last_check(card) < rule.changed_at
    )
}
