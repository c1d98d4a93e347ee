import ./batch
import ./lines { Line, Name }
import ./sample_graphs { graph_after }

type Moment = Int where 1 <= it <= 20

// Most of these lines fit, where few Lines do.
type Step = line(Line) | link(Name, Name) | checked(Name) | ask(Name, Moment, Moment)

test "whatever was asked and changed before, it finds the cards that a new search does" (
  earlier: List<Line>,
  steps: List<Step>,
) {
  var graph = graph_after(earlier + [:checked(:a), :changed(:d), :checked(:b), :changed(:e)])
  var footprint = Footprint()
  for step in steps {
    line: Line = match step {
      :line(line) => line
      :link(from, to) => :link(from, to)
      :checked(card) => :checked(card)
      :ask(name, since, until) => {
        if graph.has(name.name) {
          compare(edit footprint, graph, name.name, Span { since, until: min(until, graph.now) })
        }

        continue
      }
    }

    change = batch.parse("{line.text()}\nend").changes[0]
    graph.apply(change) catch _ { continue }
    footprint.follow(graph, change)
  }
}

fn compare(edit footprint: Footprint, graph: Graph, name: Str, span: Span) {
  expect footprint.cards_leading_to(graph, name, span).sorted()
    == reach.all_leading_to(graph, name)
      .keys()
      .filter(card => is_checked_in(graph, card, span))
      .sorted()
}
