// Applies a new batch. Each change has to fit, and mustn't take a card off the due list unchecked,
// as a merge would if the rule that goes is a card's only reason. That takes a search to find out,
// so it's asked once, before the commit, and not each time that the log is replayed.
import ./due { is_due }
import ./graph { Change, Graph, Refusal, Rejected }
import ./history { History, all_fit, builds }
import ./reach
import ./renames { is_at_risk }
import ./stays_due { checks_or_deletes, clears_a_card, keeps_due, keeps_reasons }

// Each change of the batch fits, and none takes a card off the due list unchecked.
pub spec fn is_allowed(earlier: [Change], batch: [Change]) -> Bool {
  all_fit(earlier + batch)
    and every i in 0..batch.size { not clears_a_card(earlier + batch[..i], batch[i]) }
}

// Applies changes in order. If one is rejected, the graph is of no further use.
pub fn apply_batch(edit graph: Graph, changes: [Change]) {
  claim every past: History {
    if builds(past.changes, old graph) {
      succeeds == is_allowed(past.changes, changes)
        and if succeeds { builds(past.changes + changes, graph) }
    }
  }

  for index, change in changes {
    spec before = graph
    apply(edit graph, change) catch refusal {
      prove every past: History {
        if builds(past.changes, old graph) { not is_allowed(past.changes, changes) }
      } by {
        history.start_fits(past.changes + changes, past.changes.size + index + 1)
        one_more(past.changes + changes[..index], change, before, graph)
      }

      fail Rejected { index, refusal }
    }

    prove every past: History {
      if builds(past.changes, old graph) {
        builds(past.changes + changes[..index + 1], graph)
          and not clears_a_card(past.changes + changes[..index], change)
      }
    } by {
      one_more(past.changes + changes[..index], change, before, graph)
    }
  }
}

proof fn one_more(earlier: [Change], change: Change, before: Graph, after: Graph) {
  require builds(earlier, before)
  claim all_fit(earlier + [change]) == before.accepts(change)
  claim if before.accepts(change) and after.follows(before, change) {
    builds(earlier + [change], after)
      and clears_a_card(earlier, change) == not keeps_due(before, change, after)
  }

  history.one_more(earlier, change, before, after)
  if builds(earlier + [change], after) { stays_due.judged_by(earlier, change, before, after) }
}

fn apply(edit graph: Graph, change: Change) {
  claim if (old graph).accepts(change) { graph.follows(old graph, change) }
  claim succeeds == ((old graph).accepts(change) and keeps_due(old graph, change, graph))
  claim if succeeds { keeps_reasons(old graph, change, graph) }

  at_risk = cards_at_risk(graph, change)
  graph.apply(change)
  prove graph.follows(old graph, change)
  prove every card: Text {
    if is_due(old graph, card) and not checks_or_deletes(change, card) and not at_risk.has(card) {
      is_due(graph, change.name_after(card))
    }
  } by {
    renames.stays_due_unless_at_risk(old graph, change, graph, card)
  }

  if at_risk.is_empty() { return }

  still_due = Set.of(due.due_cards(graph).map(((_, card)) => copy card))
  cleared = at_risk.filter(card => not still_due.has(card))
  if not cleared.is_empty() { fail Refusal.clears_due_cards(cleared.sorted()) }
}

// Returns the due cards that may not be due after this change.
fn cards_at_risk(graph: Graph, change: Change) -> List<Text> {
  claim if graph.accepts(change) {
    every card in result {
      is_due(graph, card)
        and not checks_or_deletes(change, card)
        and change.name_after(card) == card
    }
  }

  claim every card: Text {
    if is_at_risk(graph, change, card) { result.has(card) }
  }

  :rename(name, twin) = change else return []
  if not (graph.has(name) and graph.has(twin) and may_be_only_reason(graph, name, twin)) {
    return []
  }

  reach.all_leading_to(graph, name)
    .keys()
    .filter(
      card => graph.has_seen(card, card)
        and graph.has_seen(card, twin)
        and not graph.has_seen(card, name)
    )
}

// Some card has missed the rule's last change, yet seen its twin and something that points to it.
// Few merges have such a card, and the rest need no search.
fn may_be_only_reason(graph: Graph, name: Str, twin: Str) -> Bool {
  require graph.has(name), graph.has(twin)
  claim every card: Text {
    if is_at_risk(graph, :rename(name, twin), card) { result }
  }

  rule = graph.components[name]
  source_times = rule.incoming.keys().map(source => graph.components[source].changed_at)
  oldest_source = source_times.min() else return false
  earliest = max(oldest_source, graph.components[twin].changed_at)
  earliest < rule.changed_at
    and graph.components.any(
      (_, card) => card.kind is :card and earliest <= graph.last_check(card) < rule.changed_at
    )
}
