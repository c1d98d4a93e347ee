// Spares a batch of merges a search for each one.
//
// A merge can hide a change only from a card that was last checked between the two rules' changes.
// Most merges of a batch ask about the same cards, so what those lead to is found once, and kept.
import ./check_log { Span, cards_checked_in, had_a_check, is_checked_in }
import ./graph { Change, Graph, never_checked }
import ./reach { Steps, leads_to, reaches }

// `names` has each card that was last checked in the span, and all that those lead to. It may have
// others too.
pub type Footprint {
  span: Span? = none,  // until it's first asked
  names: Set<Text> = Set(),
  searched: Int = 0,  // how many components have been searched in spite of it
}

pub fn Footprint.new() -> Footprint {
  claim every graph: Graph { result.is_right_for(graph) }

  Footprint {}
}

pub spec fn Footprint.is_right_for(self, graph: Graph) -> Bool {
  is_closed(graph, @names)
    and if @span is some(span) {
      never_checked < span.since and span.until <= graph.now and @covers(graph, span)
    }
}

spec fn Footprint.covers(self, graph: Graph, span: Span) -> Bool {
  every card: Text {
    if is_checked_in(graph, card, span) { @names.has(card) }
  }
}

// They're all components, and no reference leads out of them.
spec fn is_closed(graph: Graph, names: Set<Text>) -> Bool {
  (every name: Text {
    if names.has(name) { graph.has(name) }
  })
    and every from: Text, to: Text {
      if names.has(from) and graph.refers(from, to) { names.has(to) }
    }
}

// Returns the cards that lead to a component, of those that were last checked in the asked span.
pub fn Footprint.cards_leading_to(edit self, graph: Graph, name: Str, asked: Span) -> List<Text> {
  require graph.has(name), asked.since > never_checked, asked.until <= graph.now
  proved require @is_right_for(graph)
  claim @is_right_for(graph)
  claim every card: Text {
    result.has(card) == (is_checked_in(graph, card, asked) and reaches(graph, card, name))
  }

  if not had_a_check(graph, asked) { return [] }
  if @try_to_cover(graph, asked) and not @names.has(name) {
    prove every card: Text, steps: Steps {
      if @names.has(card) { not leads_to(graph, card, name, steps.count) }
    } by {
      nothing_leads_out(graph, @names, card, name, steps.count)
    }

    return []
  }

  sources = reach.all_leading_to(graph, name).keys()
  @searched += sources.size
  sources.filter(card => is_checked_in(graph, card, asked))
}

// Takes in the cards of the asked span, and returns true, unless that isn't worth its cost yet.
//
// Two things take a pass over the whole graph. One is to take in a `checked-all`, which may be the
// last check of any card. The other is to start afresh, which sheds the cards of earlier spans that
// may be what keeps forcing a search. Both wait until the searches have cost as much as a pass.
fn Footprint.try_to_cover(edit self, graph: Graph, asked: Span) -> Bool {
  require never_checked < asked.since < asked.until <= graph.now
  proved require @is_right_for(graph)
  claim @is_right_for(graph) and if result { @covers(graph, asked) }

  if @searched > graph.components.size {
    self = Footprint()
  } else if @gaps_to(asked).any(gap => gap.has(graph.all_checked_at)) {
    return false
  }

  [earlier, later] = @gaps_to(asked)
  add_with_targets(edit @names, graph, cards_checked_in(graph, earlier))
  add_with_targets(edit @names, graph, cards_checked_in(graph, later))
  @span = Span { since: earlier.since, until: later.until }
  true
}

// What its span has to grow by, before it and after it, to have all of the asked one.
fn Footprint.gaps_to(self, asked: Span) -> [Span; 2] {
  span = @span else Span { since: asked.since, until: asked.since }
  [
    Span { since: min(asked.since, span.since), until: span.since },
    Span { since: span.until, until: max(asked.until, span.until) },
  ]
}

// Catches up with a change that the graph has just had. A new check is never within the span.
pub fn Footprint.follow(edit self, graph: Graph, change: Change) {
  claim every before: Graph {
    if (old self).is_right_for(before)
        and before.accepts(change)
        and graph.follows(before, change)
        and graph.keeps_old_checks(before, change) {
      @is_right_for(graph)
    }
  }

  match change {
    :link(from, to) => if @names.has(from) { add_with_targets(edit @names, graph, [to]) }
    :delete(name) => @names.swap_remove(name)
    :rename(name, new_name) => if @names.swap_remove(name) { @names.add(new_name) }
    :put(_, _, _) | :unlink(_, _) | :checked(_) | :checked_all | :changed(_) => {}
  }
}

// Adds these components, and whatever they lead to by way of those that weren't there yet.
fn add_with_targets(edit names: Set<Text>, graph: Graph, starts: [Text]) {
  claim names.has_all(old names) and every start in starts { names.has(start) }
  claim every from: Text, to: Text {
    if names.has(from) and not (old names).has(from) {
      graph.has(from) and if graph.refers(from, to) { names.has(to) }
    }
  }

  var waiting = copy starts
  loop {
    invariant names.has_all(old names)
      and every start in starts { names.has(start) or waiting.has(start) }
    invariant every from: Text, to: Text {
      if names.has(from) and not (old names).has(from) {
        graph.has(from) and if graph.refers(from, to) { names.has(to) or waiting.has(to) }
      }
    }

    spec before = waiting
    name = waiting.pop() else return
    prove every other in before { other == name or waiting.has(other) }
    if names.add(name) { waiting.append(graph.targets(name)) }
  }
}

proof fn nothing_leads_out(graph: Graph, names: Set<Text>, from: Text, target: Str, most: Int) {
  require is_closed(graph, names)
  claim if names.has(from) and leads_to(graph, from, target, most) { names.has(target) }
  decreases most

  if most > 0 {
    prove every next: Text {
      if names.has(next) and leads_to(graph, next, target, most - 1) { names.has(target) }
    } by {
      nothing_leads_out(graph, names, next, target, most - 1)
    }
  }
}
