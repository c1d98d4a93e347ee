// Turns a graph back into changes that build it, for `export` and for compaction.
import ./graph { Change, Graph, Time, never_checked }
import ./history { all_fit, builds, builds_prototype, entry_in, has_seen_in, refers_in }

// Returns changes that build this graph from an empty one, in order of their names. They check
// no card.
pub fn without_checks(graph: Graph) -> List<Change> {
  claim builds_prototype(result, graph)
  claim every change in result { change is :put(_, _, _) | :link(_, _) }

  names = graph.components.keys().sorted()
  var changes = List<Change>()
  for done, name in names {
    invariant all_fit(changes)
    invariant every other: Text {
      entry_in(changes, other) == if names[..done].has(other) { graph.entry(other) } else { none }
    }

    changes.push(:put(name, graph.components[name].kind, graph.components[name].text))
  }

  for done, from in names {
    invariant all_fit(changes) and every name: Text { entry_in(changes, name) == graph.entry(name) }
    invariant every source: Text, target: Text {
      refers_in(changes, source, target)
        == (names[..done].has(source) and graph.refers(source, target))
    }

    targets = graph.targets(from).sorted()
    for linked, to in targets {
      invariant all_fit(changes)
        and every name: Text { entry_in(changes, name) == graph.entry(name) }
      invariant every source: Text, target: Text {
        refers_in(changes, source, target)
          == ((names[..done].has(source) and graph.refers(source, target))
            or (source == from and targets[..linked].has(target)))
      }

      prove graph.refers(from, to) and graph.has(to)
      changes.push(:link(from, to))
    }
  }

  changes
}

// A component's last change, or a card's last check. A check has seen the change of its own Time,
// so in sorted order it comes after that.
data Mark { time: Time, is_check: Bool, name: Text }

Mark is Ordered

fn Mark.change(self) -> Change {
  if @is_check { :checked(@name) } else { :changed(@name) }
}

// Returns changes that build this graph from an empty one, with the same reasons for each card.
pub fn with_checks(graph: Graph) -> List<Change> {
  claim builds(result, graph)

  var changes = without_checks(graph)
  prove every card: Text, name: Text { not has_seen_in(changes, card, name) } by {
    history.nothing_is_seen_without_checks(changes, card, name)
  }

  marks = marks_of(graph).sorted()
  prove are_marks_of(graph, marks)
  for done, mark in marks {
    invariant builds_prototype(changes, graph)
    invariant every card: Text, name: Text {
      has_seen_in(changes, card, name) == is_seen_by(graph, marks[..done], card, name)
    }

    spec before = changes
    changes.push(mark.change())
    prove changes[..changes.size - 1] == before
    prove is_true_of(graph, mark)
    prove every earlier in marks[..done] {
      earlier.time < mark.time
        or (earlier.time == mark.time and (mark.is_check or not earlier.is_check))
    }
  }

  changes
}

spec fn is_true_of(graph: Graph, mark: Mark) -> Bool {
  if mark.is_check {
    graph.is_card(mark.name)
      and mark.time == graph.last_check(graph.components[mark.name])
      and mark.time != never_checked
  } else {
    graph.has(mark.name) and mark.time == graph.components[mark.name].changed_at
  }
}

spec fn has_mark(marks: [Mark], is_check: Bool, name: Str) -> Bool {
  any mark in marks { mark.is_check == is_check and mark.name == name }
}

// Every check has a mark, and so does every change that a check has missed.
spec fn are_marks_of(graph: Graph, marks: [Mark]) -> Bool {
  (every mark in marks { is_true_of(graph, mark) })
    and (every card: Text {
      if graph.is_card(card) and graph.last_check(graph.components[card]) != never_checked {
        has_mark(marks, true, card)
      }
    })
    and every card: Text, name: Text {
      if has_mark(marks, true, card) and graph.has(name) and not graph.has_seen(card, name) {
        has_mark(marks, false, name)
      }
    }
}

// What a card has seen in a new store, once these first few of the sorted marks are applied.
spec fn is_seen_by(graph: Graph, marks: [Mark], card: Str, name: Str) -> Bool {
  has_mark(marks, true, card)
    and graph.has(name)
    and (graph.has_seen(card, name) or not has_mark(marks, false, name))
}

fn marks_of(graph: Graph) -> List<Mark> {
  claim are_marks_of(graph, result)

  var marks = List<Mark>()
  for name, component in graph.components {
    invariant every mark in marks { mark.is_check and is_true_of(graph, mark) }
    invariant every card: Text {
      if graph.is_card(card)
          and not _rest.has(card)
          and graph.last_check(graph.components[card]) != never_checked {
        has_mark(marks, true, card)
      }
    }

    time = graph.last_check(component)
    if component.kind is :card and time != never_checked {
      marks.push(Mark { time, is_check: true, name })
    }
  }

  // A change that every check has seen needs no mark, since adding the component stands for it.
  first_check = marks.map(mark => mark.time).min() else return marks
  spec checks = marks
  for name, component in graph.components {
    invariant every mark in marks {
      is_true_of(graph, mark) and (not mark.is_check or mark.time >= first_check)
    }

    invariant every card: Text {
      if has_mark(checks, true, card) { has_mark(marks, true, card) }
    }

    invariant every other: Text {
      if graph.has(other)
          and not _rest.has(other)
          and graph.components[other].changed_at > first_check {
        has_mark(marks, false, other)
      }
    }

    time = component.changed_at
    if time > first_check { marks.push(Mark { time, is_check: false, name }) }
  }

  marks
}
