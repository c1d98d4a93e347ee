// Writes a graph's checks as changes, for compaction and `export --checks`.
import ./graph { Change, Graph, Time, never_checked }

// A component's last change, or a card's last check. A check has seen the change of its own Time,
// so in sorted order it comes after that.
data Mark { time: Time, is_check: Bool, name: Text }

Mark is Ordered

fn Mark.change(self) -> Change {
  if @is_check { :checked(@name) } else { :changed(@name) }
}

// Returns changes that build this graph from an empty one, with the same reasons for each card.
pub fn with_checks(graph: Graph) -> List<Change> {
  var changes = graph.as_changes()
  for mark in marks_of(graph).sorted() { changes.push(mark.change()) }
  changes
}

fn marks_of(graph: Graph) -> List<Mark> {
  var marks = List<Mark>()
  for name, component in graph.components {
    time = graph.last_check(component)
    if component.kind is :card and time != never_checked {
      marks.push(Mark { time, is_check: true, name })
    }
  }

  // A change that every check has seen needs no mark, since adding the component stands for it.
  first_check = marks.map(mark => mark.time).min() else return marks
  for name, component in graph.components {
    time = component.changed_at
    if time > first_check { marks.push(Mark { time, is_check: false, name }) }
  }

  marks
}
