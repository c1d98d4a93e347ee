// Spares a batch of merges a search for each one.
//
// A merge can hide a change only from a card that was last checked between the two rules' changes.
// Most merges of a batch ask about the same cards, so what those lead to is found once, and kept.
import ./check_log { Span, cards_checked_in, had_a_check, is_checked_in }
import ./graph { Change, Graph, Time, never_checked }
import ./reach { Steps, leads_to, reaches }

// `names` has each card that was last checked at `since` or later and before `until`, and all that
// those lead to. It may have others too.
pub type Footprint {
  since: Time = 0,
  until: Time = 0,
  names: Set<Text> = Set(),
  searched: Int = 0,  // how many components have been searched in spite of it
}

pub fn Footprint.new() -> Footprint {
  claim every graph: Graph { result.is_right_for(graph) }

  Footprint {}
}

pub spec fn Footprint.is_right_for(self, graph: Graph) -> Bool {
  (@since >= @until or (never_checked < @since and @until <= graph.now))
    and is_closed(graph, @names)
    and every card: Text {
      if is_checked_in(graph, card, Span { since: @since, until: @until }) { @names.has(card) }
    }
}

// They're all components, and no reference leads out of them.
spec fn is_closed(graph: Graph, names: Set<Text>) -> Bool {
  (every name: Text {
    if names.has(name) { graph.has(name) }
  })
    and every from: Text, to: Text {
      if names.has(from) and graph.refers(from, to) { names.has(to) }
    }
}

// Returns the cards that lead to a component, of those that were last checked in this span.
pub fn Footprint.cards_leading_to(
  edit self,
  graph: Graph,
  name: Str,
  since: Time,
  until: Time,
) -> List<Text> {
  require graph.has(name), since > never_checked, until <= graph.now
  proved require @is_right_for(graph)
  claim @is_right_for(graph)
  claim every card: Text {
    result.has(card)
      == (is_checked_in(graph, card, Span { since, until }) and reaches(graph, card, name))
  }

  if not had_a_check(graph, Span { since, until }) { return [] }

  // It takes a pass over the graph to start afresh, or to take in a `checked-all`. So those wait
  // until the searches have cost as much.
  is_worth_a_pass = @searched > graph.components.size
  if is_worth_a_pass { self = Footprint() }
  if is_worth_a_pass or not @would_take_in(graph.all_checked_at, since, until) {
    @widen(graph, since, until)
    if not @names.has(name) {
      prove every card: Text, steps: Steps {
        if @names.has(card) { not leads_to(graph, card, name, steps.count) }
      } by {
        nothing_leads_out(graph, @names, card, name, steps.count)
      }

      return []
    }
  }

  sources = reach.all_leading_to(graph, name).keys()
  @searched += sources.size
  sources.filter(card => is_checked_in(graph, card, Span { since, until }))
}

fn Footprint.would_take_in(self, time: Time, since: Time, until: Time) -> Bool {
  if @since >= @until { return since <= time < until }
  since <= time < @since or @until <= time < until
}

fn Footprint.widen(edit self, graph: Graph, since: Time, until: Time) {
  require since > never_checked, until <= graph.now
  proved require @is_right_for(graph)
  claim @is_right_for(graph) and @since <= since and until <= @until

  if @since >= @until {
    @since = since
    @until = since
  }

  add_with_targets(edit @names, graph, cards_checked_in(graph, Span { since, until: @since }))
  add_with_targets(edit @names, graph, cards_checked_in(graph, Span { since: @until, until }))
  @since = min(@since, since)
  @until = max(@until, until)
}

// Catches up with a change that the graph has just had. A new check is never within the span.
pub fn Footprint.follow(edit self, graph: Graph, change: Change) {
  claim every before: Graph {
    if (old self).is_right_for(before)
        and before.accepts(change)
        and graph.follows(before, change)
        and graph.keeps_old_checks(before, change) {
      @is_right_for(graph)
    }
  }

  match change {
    :link(from, to) => if @names.has(from) { add_with_targets(edit @names, graph, [to]) }
    :delete(name) => @names.swap_remove(name)
    :rename(name, new_name) => if @names.swap_remove(name) { @names.add(new_name) }
    :put(_, _, _) | :unlink(_, _) | :checked(_) | :checked_all | :changed(_) => {}
  }
}

// Adds these components, and whatever they lead to by way of those that weren't there yet.
fn add_with_targets(edit names: Set<Text>, graph: Graph, starts: [Text]) {
  claim names.has_all(old names) and every start in starts { names.has(start) }
  claim every from: Text, to: Text {
    if names.has(from) and not (old names).has(from) {
      graph.has(from) and if graph.refers(from, to) { names.has(to) }
    }
  }

  var waiting = copy starts
  loop {
    invariant names.has_all(old names)
      and every start in starts { names.has(start) or waiting.has(start) }
    invariant every from: Text, to: Text {
      if names.has(from) and not (old names).has(from) {
        graph.has(from) and if graph.refers(from, to) { names.has(to) or waiting.has(to) }
      }
    }

    spec before = waiting
    name = waiting.pop() else return
    prove every other in before { other == name or waiting.has(other) }
    if names.add(name) { waiting.append(graph.targets(name)) }
  }
}

proof fn nothing_leads_out(graph: Graph, names: Set<Text>, from: Text, target: Str, most: Int) {
  require is_closed(graph, names)
  claim if names.has(from) and leads_to(graph, from, target, most) { names.has(target) }
  decreases most

  if most > 0 {
    prove every next: Text {
      if names.has(next) and leads_to(graph, next, target, most - 1) { names.has(target) }
    } by {
      nothing_leads_out(graph, names, next, target, most - 1)
    }
  }
}
