// Finds the cards that were last checked in a span of time, without looking through every card.
// Only a merge asks that (see footprint.stet).
import ./graph { Graph, Id, Time, never_checked }

// The Times from `since` up to `until`, without `until` itself. There may be none.
pub data Span { since: Time, until: Time }

pub fn Span.has(self, time: Time) -> Bool { @since <= time < @until }

// A card was checked by its own name. It may have been checked again since, or deleted.
pub data Check { time: Time, card: Id }

// An index of the cards' `checked_at`, by time. Nothing is taken out of it, so it only says which
// cards to look at, and it's a card's own `checked_at` that counts.
pub type CheckLog { pub readonly checks: List<Check> = [] }
  claim every later in 0..@checks.size {
    every earlier in 0..later { @checks[earlier].time <= @checks[later].time }
  }

pub fn CheckLog.new() -> CheckLog { CheckLog {} }

pub fn CheckLog.add(edit self, check: Check) {
  proved require every earlier in @checks { earlier.time <= check.time }

  @checks.push(check)
}

fn CheckLog.checks_in(self, span: Span) -> [Check] {
  claim every check: Check {
    result.has(check) == (@checks.has(check) and span.has(check.time))
  }

  early = @checks[..@checks.partition_point(check => check.time < span.until)]
  early[early.partition_point(check => check.time < span.since)..]
}

// The card's last check was in the span.
pub fn is_checked_in(graph: Graph, card: Str, span: Span) -> Bool {
  graph.is_card(card) and span.has(graph.last_check(graph.components[card]))
}

// Whether there was any check in the span, even one that a later check has replaced.
pub fn had_a_check(graph: Graph, span: Span) -> Bool {
  require span.since > never_checked
  claim every card: Text {
    if is_checked_in(graph, card, span) { result }
  }

  span.has(graph.all_checked_at) or not graph.check_log.checks_in(span).is_empty()
}

// Returns the cards whose last check was in the span. One may be listed more than once.
pub fn cards_checked_in(graph: Graph, span: Span) -> List<Text> {
  require span.since > never_checked
  claim every card: Text { result.has(card) == is_checked_in(graph, card, span) }

  candidates = if span.has(graph.all_checked_at) {
    graph.components.keys()
  } else {
    graph.check_log.checks_in(span).map(check => copy graph.names[check.card])
  }

  candidates.filter(card => is_checked_in(graph, card, span))
}
