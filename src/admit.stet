// Applies a new batch. Each change has to fit, and mustn't hide a reason from a card, as a merge
// would if the card has seen the rule that stays, but not the one that goes. That takes a search to
// find out, so it's asked once, before the commit, and not each time that the log is replayed. An
// older log may also have such a merge, and still has to open.
import ./check_log { Span }
import ./footprint { Footprint }
import ./graph { Change, Graph }
import ./history { History, all_fit, builds }
import ./refusal { Refusal, Rejected }
import ./renames { is_hidden_from }
import ./stays_due { hides_a_reason, hides_nothing }

// Each change of the batch fits, and none hides a reason from a card.
pub spec fn is_allowed(earlier: [Change], batch: [Change]) -> Bool {
  all_fit(earlier + batch)
    and every i in 0..batch.size { not hides_a_reason(earlier + batch[..i], batch[i]) }
}

// Applies changes in order. If one is rejected, the graph is of no further use.
pub fn apply_batch(edit graph: Graph, changes: [Change]) {
  claim every past: History {
    if builds(past.changes, old graph) {
      succeeds == is_allowed(past.changes, changes)
        and if succeeds { builds(past.changes + changes, graph) }
    }
  }

  var footprint = Footprint()
  for index, change in changes {
    spec before = graph
    apply(edit graph, edit footprint, change) catch refusal {
      prove every past: History {
        if builds(past.changes, old graph) { not is_allowed(past.changes, changes) }
      } by {
        history.start_fits(past.changes + changes, past.changes.size + index + 1)
        one_more(past.changes + changes[..index], change, before, graph)
      }

      fail Rejected { index, refusal }
    }

    prove every past: History {
      if builds(past.changes, old graph) {
        builds(past.changes + changes[..index + 1], graph)
          and not hides_a_reason(past.changes + changes[..index], change)
      }
    } by {
      one_more(past.changes + changes[..index], change, before, graph)
    }
  }
}

proof fn one_more(earlier: [Change], change: Change, before: Graph, after: Graph) {
  require builds(earlier, before)
  claim all_fit(earlier + [change]) == before.accepts(change)
  claim if before.accepts(change) and after.follows(before, change) {
    builds(earlier + [change], after)
      and hides_a_reason(earlier, change) == not hides_nothing(before, change, after)
  }

  history.one_more(earlier, change, before, after)
  if builds(earlier + [change], after) { stays_due.judged_by(earlier, change, before, after) }
}

fn apply(edit graph: Graph, edit footprint: Footprint, change: Change) {
  proved require footprint.is_right_for(graph)
  claim if succeeds { footprint.is_right_for(graph) }
  claim if (old graph).accepts(change) { graph.follows(old graph, change) }
  claim succeeds == ((old graph).accepts(change) and hides_nothing(old graph, change, graph))

  cards = cards_hidden_from(graph, edit footprint, change)
  graph.apply(change)
  footprint.follow(graph, change)
  proof renames.only_merges_hide(old graph, change, graph)
  if change is :rename(name, twin) and not cards.is_empty() {
    fail Refusal.hides_change(name, twin, cards.sorted())
  }
}

// Returns the cards that would lose a reason to this change.
fn cards_hidden_from(graph: Graph, edit footprint: Footprint, change: Change) -> List<Text> {
  proved require footprint.is_right_for(graph)
  claim footprint.is_right_for(graph)
  claim every card: Text { result.has(card) == is_hidden_from(graph, change, card) }

  :rename(name, twin) = change else return []
  if not (graph.has(name) and graph.has(twin)) { return [] }

  // A check in this span has seen the twin, and not the rule. It's empty if the twin changed later.
  span = Span { since: graph.components[twin].changed_at, until: graph.components[name].changed_at }
  footprint.cards_leading_to(graph, name, span)
}
