// Makes each kind of change to a graph. change_spec.stet says what this has to come to.
part of graph

// Fails with a Refusal if the change doesn't fit this graph.
pub fn Graph.apply(edit self, change: Change) {
  claim fails == not (old self).accepts(change)
  claim if fails { identical(self, old self) }
  claim if succeeds {
    every name: Text { @has(name) == (old self).has_after(change, name) }
  }

  claim if succeeds {
    every name: Text { @entry(name) == (old self).entry_after(change, name) }
  }

  claim if succeeds {
    every from: Text, to: Text {
      @refers(from, to) == (old self).refers_after(change, from, to)
    }
  }

  claim if succeeds {
    every card: Text, name: Text {
      @has_seen(card, name) == (old self).has_seen_after(change, card, name)
    }
  }

  claim if succeeds { @keeps_old_checks(old self, change) }

  // A rename leaves nothing pointing to the old name, and loses no reference.
  claim if succeeds and change is :rename(name, _) {
    every from: Text, to: Text {
      not @refers(from, name)
        and if (old self).refers(from, to) {
          @refers(change.name_after(from), change.name_after(to))
        }
    }
  }

  match change {
    :put(name, kind, text) => @put(name, kind, text)
    :delete(name) => @delete(name)
    :link(from, to) => @link(from, to)
    :unlink(from, to) => @unlink(from, to)
    :checked(card) => @check(card)
    :checked_all => @all_checked_at = @now
    :changed(name) => @mark_changed(name)
    :rename(name, new_name) => @rename(name, new_name)
  }
}

// Applies changes in order. If one is rejected, the graph is left with those before it.
pub fn Graph.apply_all(edit self, changes: [Change]) {
  claim every past: History {
    if builds(past.changes, old self) {
      if succeeds {
        builds(past.changes + changes, self)
      } else {
        not all_fit(past.changes + changes)
      }
    }
  }

  for index, change in changes {
    invariant every past: History {
      if builds(past.changes, old self) { builds(past.changes + changes[..index], self) }
    }

    spec before = self
    @apply(change) catch refusal {
      prove every past: History {
        if builds(past.changes, old self) { not all_fit(past.changes + changes) }
      } by {
        // A row of changes can't fit if its start doesn't.
        history.start_fits(past.changes + changes, past.changes.size + index + 1)
      }

      fail Rejected { index, refusal }
    }

    prove every past: History {
      if builds(past.changes, old self) { builds(past.changes + changes[..index + 1], self) }
    } by {
      history.one_more(past.changes + changes[..index], change, before, self)
    }
  }
}

fn Component.note_change(edit self, edit now: Time) {
  now += 1
  @changed_at = now
}

fn Graph.put(edit self, name: Str, kind: Kind, text: Str) {
  if edit @components.get(name) is some(component) {
    if component.kind != kind { fail Refusal.other_kind(name, component.kind) }
    if component.text == text { return }
    component.text = text
    component.note_change(edit @now)
  } else {
    @now += 1
    @components[name] = Component { id: @names.size, kind, text, added_at: @now, changed_at: @now }
    @names.push(name)
  }
}

// A component's own references go with it. Those from other components have to be unlinked first,
// so that no card loses a rule without the designer seeing it.
fn Graph.delete(edit self, name: Str) {
  claim fails == not (old self).accepts(:delete(name))
  claim if fails { identical(self, old self) }
  claim if succeeds {
    @follows(old self, :delete(name)) and @keeps_times(old self, :delete(name))
  }

  if not @has(name) { fail Refusal.unknown(name) }
  sources = @sources(name).filter(source => source != name)
  if not sources.is_empty() { fail Refusal.still_referenced(name, sources.sorted()) }

  targets = @targets(name)
  for done, target in targets {
    invariant @differs_only_in_references(old self)
    invariant every from: Text, to: Text {
      @refers(from, to)
        == ((old self).refers(from, to) and not (from == name and targets[..done].has(to)))
    }

    @detach(name, target)
  }

  @components.swap_remove(name)
}

fn Graph.link(edit self, from: Str, to: Str) {
  if not @has(from) { fail Refusal.unknown(from) }
  if not @has(to) { fail Refusal.unknown(to) }
  if @attach(from, to) { @components[from].note_change(edit @now) }
}

fn Graph.unlink(edit self, from: Str, to: Str) {
  if not @has(from) { fail Refusal.unknown(from) }
  if not @has(to) { fail Refusal.unknown(to) }
  if not @refers(from, to) { fail Refusal.not_linked(from, to) }
  @detach(from, to)
  @components[from].note_change(edit @now)
}

// Lists a reference at both of its ends. Returns whether it's new.
fn Graph.attach(edit self, from: Str, to: Str) -> Bool {
  require @has(from), @has(to)
  claim result == not (old self).refers(from, to)
  claim @differs_only_in_references(old self)
  claim every source: Text, target: Text {
    @refers(source, target) == (old self).refers_after(:link(from, to), source, target)
  }

  target_id = @components[to].id
  edit source = @components[from]
  source_id = source.id
  source.outgoing.add(target_id)
  @components[to].incoming.add(source_id)
}

fn Graph.detach(edit self, from: Str, to: Str) {
  require @has(from), @has(to)
  claim @differs_only_in_references(old self)
  claim every source: Text, target: Text {
    @refers(source, target) == (old self).refers_after(:unlink(from, to), source, target)
  }

  target_id = @components[to].id
  edit source = @components[from]
  source_id = source.id
  source.outgoing.swap_remove(target_id)
  @components[to].incoming.swap_remove(source_id)
}

fn Graph.check(edit self, card: Str) {
  @check_log.add(Check { time: @now, card: @card(card).id })
  @components[card].checked_at = @now
}

fn Graph.mark_changed(edit self, name: Str) {
  if not @has(name) { fail Refusal.unknown(name) }
  @components[name].note_change(edit @now)
}

// It's only spelling, so every Time stays as it is.
fn Graph.rename(edit self, name: Str, new_name: Str) {
  claim fails == not (old self).accepts(:rename(name, new_name))
  claim if fails { identical(self, old self) }
  claim if succeeds { @keeps_times(old self, :rename(name, new_name)) }
  claim if succeeds { @follows(old self, :rename(name, new_name)) }

  if not @has(name) { fail Refusal.unknown(name) }
  if name == new_name { fail Refusal.same_name(name) }
  if not @has(new_name) { return @respell(name, new_name) }
  if not @can_merge(name, new_name) { fail Refusal.name_taken(new_name) }

  // It's always the fewer references that move, so no row of merges can keep moving the same ones.
  if @components[name].incoming.size > @components[new_name].incoming.size {
    @trade_sources(name, new_name)
  }

  @merge(name, new_name)
}

// Whatever pointed to one twin points to the other. They trade Ids, so no source has to be visited.
fn Graph.trade_sources(edit self, name: Str, twin: Str) {
  proved require @are_twins(name, twin)
  claim @differs_only_in_references(old self)
  claim every from: Text, to: Text {
    @refers(from, to)
      == (old self).refers(from, if to == name { twin } else if to == twin { name } else { to })
  }

  @names.swap(@components[name].id, @components[twin].id)
  @components.edit_two(name, twin, (edit first, edit second) => {
    swap(edit first.id, edit second.id)
    swap(edit first.incoming, edit second.incoming)
  })
}

fn Graph.respell(edit self, name: Str, new_name: Str) {
  require @has(name), not @has(new_name)
  claim @follows(old self, :rename(name, new_name))
  claim @keeps_times(old self, :rename(name, new_name))

  moved = @components.swap_remove(name) else panic("the caller found it")
  @names[moved.id] = new_name
  @components[new_name] = moved
}

// Moves each reference to a rule over to its twin, and deletes the rule.
fn Graph.merge(edit self, name: Str, twin: Str) {
  proved require @are_twins(name, twin)
  claim @follows(old self, :rename(name, twin)) and @keeps_times(old self, :rename(name, twin))

  sources = @sources(name)
  for done, source in sources {
    invariant @differs_only_in_references(old self)
    invariant every from: Text, to: Text {
      @refers(from, to)
        == if sources[..done].has(from) and (to == name or to == twin) {
          to == twin
        } else {
          (old self).refers(from, to)
        }
    }

    @detach(source, name)
    _ = @attach(source, twin)
  }

  @delete(name) catch _ { panic("nothing points to it now") }
}

fn Graph.can_merge(self, name: Str, twin: Str) -> Bool {
  require @has(name), @has(twin), name != twin
  claim result == @are_twins(name, twin)

  first = @components[name]
  second = @components[twin]
  prove every id: Id {
    if first.outgoing.has(id) != second.outgoing.has(id) {
      id < @names.size and @refers(name, @names[id]) != @refers(twin, @names[id])
    }
  }

  first.kind is :rule
    and second.kind is :rule
    and first.text == second.text
    and first.outgoing == second.outgoing
}

// Each component has the Times that it had, even if it had another name.
spec fn Graph.keeps_times(self, before: Graph, change: Change) -> Bool {
  @now == before.now and @all_checked_at == before.all_checked_at and every name: Text {
    if @has(name) {
      earlier = if before.has(name) { name } else { change.name_before(name) }
      before.has(earlier) and @components[name].has_times_of(before.components[earlier])
    }
  }
}

spec fn Component.has_times_of(self, other: Component) -> Bool {
  @added_at == other.added_at
    and @changed_at == other.changed_at
    and @checked_at == other.checked_at
}

spec fn Graph.differs_only_in_references(self, before: Graph) -> Bool {
  @now == before.now and @all_checked_at == before.all_checked_at and every name: Text {
    @entry(name) == before.entry(name)
      and if @has(name) { @components[name].has_times_of(before.components[name]) }
  }
}
