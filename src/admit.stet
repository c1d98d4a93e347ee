// Applies a new batch. Each change has to fit, and has to hide nothing (see hiding.stet). Only a
// merge can hide something: a card loses a reason if it has seen the rule that stays, but not the
// one that goes. That takes a search to find out, so it's asked once, before the commit, and not
// each time that the log is replayed. An older log with such a merge still has to open.
import ./check_log { Span }
import ./footprint { Footprint }
import ./graph { Change, Graph }
import ./hiding { hides_nothing, hides_nothing_after, loses_a_reason }
import ./history { History, all_fit, builds }
import ./refusal { Refusal, Rejected }

// Each change of the batch fits, and none hides anything.
pub spec fn is_allowed(earlier: [Change], batch: [Change]) -> Bool {
  all_fit(earlier + batch)
    and every i in 0..batch.size { hides_nothing_after(earlier + batch[..i], batch[i]) }
}

// Applies changes in order. If one is rejected, the graph is of no further use.
pub fn apply_batch(edit graph: Graph, changes: [Change]) {
  claim every past: History {
    if builds(past.changes, old graph) {
      succeeds == is_allowed(past.changes, changes)
        and if succeeds { builds(past.changes + changes, graph) }
    }
  }

  var footprint = Footprint()
  for index, change in changes {
    spec before = graph
    apply(edit graph, edit footprint, change) catch refusal {
      prove every past: History {
        if builds(past.changes, old graph) { not is_allowed(past.changes, changes) }
      } by {
        history.start_fits(past.changes + changes, past.changes.size + index + 1)
        judge_one_more(past.changes + changes[..index], change, before, graph)
      }

      fail Rejected { index, refusal }
    }

    prove every past: History {
      if builds(past.changes, old graph) {
        builds(past.changes + changes[..index + 1], graph)
          and hides_nothing_after(past.changes + changes[..index], change)
      }
    } by {
      judge_one_more(past.changes + changes[..index], change, before, graph)
    }
  }
}

proof fn judge_one_more(earlier: [Change], change: Change, before: Graph, after: Graph) {
  require builds(earlier, before)
  claim all_fit(earlier + [change]) == before.accepts(change)
  claim if before.accepts(change) and after.follows(before, change) {
    builds(earlier + [change], after)
      and hides_nothing_after(earlier, change) == hides_nothing(before, change, after)
  }

  history.one_more(earlier, change, before, after)
  if builds(earlier + [change], after) { hiding.judged_by(earlier, change, before, after) }
}

fn apply(edit graph: Graph, edit footprint: Footprint, change: Change) {
  proved require footprint.is_right_for(graph)
  claim if succeeds { footprint.is_right_for(graph) }
  claim if (old graph).accepts(change) { graph.follows(old graph, change) }
  claim succeeds == ((old graph).accepts(change) and hides_nothing(old graph, change, graph))

  cards = cards_losing_a_reason(graph, edit footprint, change)
  graph.apply(change)
  footprint.follow(graph, change)
  proof hiding.only_merges_hide(old graph, change, graph)
  if change is :rename(name, twin) and not cards.is_empty() {
    fail Refusal.loses_a_reason(name, twin, cards.sorted())
  }
}

fn cards_losing_a_reason(graph: Graph, edit footprint: Footprint, change: Change) -> List<Text> {
  proved require footprint.is_right_for(graph)
  claim footprint.is_right_for(graph)
  claim every card: Text { result.has(card) == loses_a_reason(graph, change, card) }

  :rename(name, twin) = change else return []
  if not (graph.has(name) and graph.has(twin)) { return [] }

  // A check in this span has seen the twin, and not the rule. It's empty if the twin changed later.
  span = Span { since: graph.components[twin].changed_at, until: graph.components[name].changed_at }
  footprint.cards_leading_to(graph, name, span)
}
