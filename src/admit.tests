import ./batch
import ./due
import ./lines { Line, Name }
import ./model { model_after }
import ./rebuild
import ./refusal { Refusal, Rejected }
import ./report
import ./sample_graphs { due_names, graph_after }

// The card a points to the rule d, and b to its twin e. Only d has changed since they were checked.
fn with_changed_twin(lines: [Line]) -> Graph {
  start: List<Line> = [:link(:a, :d), :link(:b, :e), :link(:a, :c), :checked_all, :changed(:d)]
  graph_after(start + lines)
}

fn merge(edit graph: Graph, name: Str, twin: Str) {
  apply_batch(edit graph, [:rename(name, twin)]) catch Rejected { refusal, .. } { fail refusal }
}

test "a merge is refused if it would take away a card's only reason" {
  var graph = with_changed_twin([])
  expect merge(edit graph, "d", "e") fails Refusal.loses_a_reason("d", "e", ["a"])
}

test "so it is if the card leads there by way of a rule, or points to both" {
  links: List<Line> = each([:link(:a, :f), :link(:f, :d)], [:link(:a, :d), :link(:a, :e)])
  var graph = graph_after([Line.put(:f, :rule, :blank)] + links + [:checked_all, :changed(:d)])
  expect merge(edit graph, "d", "e") fails Refusal.loses_a_reason("d", "e", ["a"])
}

test "so it is if the card has other reasons" {
  var graph = with_changed_twin([:changed(each(:a, :c))])
  expect merge(edit graph, "d", "e") fails Refusal.loses_a_reason("d", "e", ["a"])
}

fn due_after_merge(lines: [Line]) -> List<Text> {
  var graph = with_changed_twin(lines)
  merge(edit graph, "d", "e")
  due_names(graph)
}

test "the merge goes through once that card is checked or deleted, or the twin has changed" {
  expect due_after_merge([:checked(:a)]).is_empty()
  expect due_after_merge([:delete(:a)]).is_empty()
  expect due_after_merge([:changed(:e)]) == ["a", "b"]
  expect due_after_merge([:changed(:e), :changed(:d)]) == ["a", "b"]
}

test "a merge into a rule that has changed makes its new cards due too" {
  var graph = with_changed_twin([])
  merge(edit graph, "e", "d")
  expect due_names(graph) == ["a", "b"]
}

// These keep the rules d and e alike, which few rows of Lines do.
type Step = link(Name, Name) | changed(Name) | checked(Name)

fn Step.lines(self) -> List<Line> {
  match self {
    :link(:d | :e, to) => [:link(:d, to), :link(:e, to)]
    :link(from, to) => [:link(from, to)]
    :changed(name) => [:changed(name)]
    :checked(card) => [:checked(card)]
  }
}

test "a merge of twins is refused when a plain model's is, and else leaves the same" (
  earlier: List<Step>,
  later: List<Step>,
) {
  lines = [Line.put(:f, :rule, :blank)]
    + earlier.flat_map(step => step.lines())
    + [:checked_all, :changed(each(:d, :e, :f))]
    + later.flat_map(step => step.lines())
  var graph = graph_after(lines), model = model_after(lines)
  if model.commit([:rename(:d, :e)]) is none {
    expect merge(edit graph, "d", "e") fails Refusal.loses_a_reason("d", "e", _)
    return
  }

  merge(edit graph, "d", "e")
  expect batch.text_of(rebuild.without_checks(graph)) == model.export()
  expect report.neighbors(graph, "e") == model.neighbors(:e)
  list = due.due_list(graph, none)
  expect list.entries.map(entry => list.search.path(entry.route)) == model.first_reasons(none)
}
