// A prototype's components and the references between them, in memory. Both a new batch and
// recovery change a graph only through `Graph.apply`, so they keep the same rules.
import ./check_log { Check, CheckLog }
import ./history { History, all_fit, builds }
import ./lists { has_no_repeats }
import ./refusal { Refusal, Rejected }

pub type Kind = card | rule

// How many times a graph's components have changed. Only the order of two Times means anything, and
// they aren't saved: replaying the log counts them again.
pub type Time = Int where it >= 0

pub const never_checked = 0  // This is before any component was added.

// References hold Ids and not names, so a rename needn't touch them. Like Times, they aren't saved.
pub type Id = Size

pub data Component {
  id: Id,
  kind: Kind,
  text: Text,
  added_at: Time,
  changed_at: Time,
  checked_at: Time = never_checked,  // by its own name; see `Graph.last_check`
  outgoing: Set<Id> = Set(),         // what it points to
  incoming: Set<Id> = Set(),         // what points to it
}

pub type Change =
  | put(name: Text, kind: Kind, text: Text)  // Adds a component, or rewrites its text.
  | delete(name: Text)
  | link(from: Text, to: Text)
  | unlink(from: Text, to: Text)
  | checked(card: Text)
  | checked_all
  | changed(name: Text)                 // Counts as a change, though the component stays as it is.
  | rename(name: Text, new_name: Text)  // If the new name is taken, this merges two rules.

// What a component was called before this change, unless that merged it with another.
pub spec fn Change.name_before(self, name: Str) -> Text {
  if self is :rename(renamed, new_name) and name == new_name { renamed } else { name }
}

pub spec fn Change.name_after(self, name: Str) -> Text {
  if self is :rename(renamed, new_name) and name == renamed { new_name } else { name }
}

pub type Graph {
  pub readonly components: Map<Text, Component> = Map(),
  pub readonly names: List<Text> = [],  // by Id, including those that are no longer in use
  pub readonly now: Time = 0,
  // This is kept once, and not on each card, since every command replays every `checked-all`.
  pub readonly all_checked_at: Time = never_checked,
  // A query asks when a card was checked, and a merge asks which cards were checked when. So each
  // check by name is here as well as on its card.
  pub readonly check_log: CheckLog = CheckLog(),
}
  claim every name: Text {
    if @components.has(name) { @names.get(@components[name].id) == name }
  }
  // Every reference is listed at both ends, and both of those components exist.
  claim is_paired(@components) and has_no_loose_ends(@components, @names)
  claim @all_checked_at <= @now and every name: Text {
    if @components.has(name) { @components[name].is_as_of(@now) }
  }
  claim every check in @check_log.checks { check.time <= @now and check.card < @names.size }
  claim every name: Text {
    if @components.has(name) { @components[name].has_its_check_in(@check_log.checks) }
  }

spec fn Component.has_its_check_in(self, checks: [Check]) -> Bool {
  @kind is :rule
    or @checked_at == never_checked
    or checks.has(Check { time: @checked_at, card: @id })
}

spec fn Component.is_as_of(self, now: Int) -> Bool {
  never_checked < @added_at <= @changed_at <= now and @checked_at <= now
}

spec fn is_paired(components: Map<Text, Component>) -> Bool {
  every from: Text, to: Text {
    if components.has(from) and components.has(to) {
      components[from].outgoing.has(components[to].id)
        == components[to].incoming.has(components[from].id)
    }
  }
}

spec fn has_no_loose_ends(components: Map<Text, Component>, names: [Text]) -> Bool {
  every name: Text, id: Id {
    if components.has(name)
        and (components[name].outgoing.has(id) or components[name].incoming.has(id)) {
      id < names.size and components.has(names[id]) and components[names[id]].id == id
    }
  }
}

pub fn Graph.new() -> Graph {
  claim result.components.is_empty()
  claim builds([], result)

  Graph {}
}

pub fn Graph.has(self, name: Str) -> Bool { @components.has(name) }

pub fn Graph.component(self, name: Str) -> read Component {
  @components.get(name) else fail Refusal.unknown(name)
}

pub fn Graph.card(self, name: Str) -> read Component {
  component = @component(name)
  if component.kind is :rule { fail Refusal.not_a_card(name) }
  component
}

pub fn Graph.is_card(self, name: Str) -> Bool {
  @components.get(name) is some(component) and component.kind is :card
}

// When one of this graph's cards was last checked, by its name or along with all the others.
pub fn Graph.last_check(self, card: Component) -> Time {
  if card.added_at > @all_checked_at { return card.checked_at }
  max(card.checked_at, @all_checked_at)
}

// The card has been checked since the component last changed, whether or not it leads there.
pub fn Graph.has_seen(self, card: Str, name: Str) -> Bool {
  @is_card(card) and @has(name) and @components[name].changed_at <= @last_check(@components[card])
}

pub fn Graph.refers(self, from: Str, to: Str) -> Bool {
  @has(from) and @has(to) and @components[from].outgoing.has(@components[to].id)
}

// What a component points to, in no particular order.
pub fn Graph.targets(self, name: Str) -> List<Text> {
  require @has(name)
  claim every target: Text { result.has(target) == @refers(name, target) }
  claim has_no_repeats(result)

  @components[name].outgoing.map(id => copy @names[id])
}

// What points to a component, in no particular order.
pub fn Graph.sources(self, name: Str) -> List<Text> {
  require @has(name)
  claim every source: Text { result.has(source) == @refers(source, name) }

  @components[name].incoming.map(id => copy @names[id])
}

// A component's kind and text, or none if there's no such component.
pub spec fn Graph.entry(self, name: Str) -> (Kind, Text)? {
  if @components.get(name) is some(component) { (component.kind, component.text) } else { none }
}

// They're two rules with the same text, which point to exactly the same components.
spec fn Graph.are_twins(self, first: Str, second: Str) -> Bool {
  first != second
    and @entry(first) is some((:rule, _))
    and @entry(first) == @entry(second)
    and every target: Text { @refers(first, target) == @refers(second, target) }
}

pub spec fn Graph.accepts(self, change: Change) -> Bool {
  match change {
    :put(name, kind, _) => not @has(name) or @components[name].kind == kind
    :delete(name) => @has(name)
      and every source: Text { source == name or not @refers(source, name) }
    :link(from, to) => @has(from) and @has(to)
    :unlink(from, to) => @refers(from, to)
    :checked(card) => @is_card(card)
    :checked_all => true
    :changed(name) => @has(name)
    :rename(name, new_name) => @has(name) and (not @has(new_name) or @are_twins(name, new_name))
  }
}

spec fn Graph.has_after(self, change: Change, name: Str) -> Bool {
  match change {
    :put(added, _, _) => name == added or @has(name)
    :delete(deleted) => name != deleted and @has(name)
    :rename(renamed, new_name) => name != renamed and (name == new_name or @has(name))
    :link(_, _) | :unlink(_, _) | :checked(_) | :checked_all | :changed(_) => @has(name)
  }
}

pub spec fn Graph.entry_after(self, change: Change, name: Str) -> (Kind, Text)? {
  match change {
    :put(added, kind, text) if name == added => (kind, text)
    :delete(deleted) if name == deleted => none
    :rename(renamed, _) if name == renamed => none
    :rename(renamed, new_name) if name == new_name => @entry(renamed)
    else => @entry(name)
  }
}

pub spec fn Graph.refers_after(self, change: Change, from: Str, to: Str) -> Bool {
  match change {
    :put(_, _, _) | :checked(_) | :checked_all | :changed(_) => @refers(from, to)
    :delete(deleted) => from != deleted and @refers(from, to)
    :link(source, target) => (from == source and to == target) or @refers(from, to)
    :unlink(source, target) => not (from == source and to == target) and @refers(from, to)
    :rename(renamed, _) if from == renamed or to == renamed => false
    :rename(renamed, new_name) => @refers(from, to)
      or (from == new_name and @refers(renamed, to))
      or (to == new_name and @refers(from, renamed))
      or (from == new_name and to == new_name and @refers(renamed, renamed))
  }
}

spec fn Graph.is_altered_by(self, change: Change, name: Str) -> Bool {
  match change {
    :put(added, kind, text) => added == name and @entry(name) != (kind, text)
    :link(from, to) => from == name and not @refers(from, to)
    :unlink(from, _) => from == name
    :changed(changed) => changed == name
    :delete(_) | :checked(_) | :checked_all | :rename(_, _) => false
  }
}

pub spec fn Graph.has_seen_after(self, change: Change, card: Str, name: Str) -> Bool {
  match change {
    :checked(checked) if checked == card => @has(name)
    :checked_all => @is_card(card) and @has(name)
    :delete(deleted) if deleted == card or deleted == name => false
    :rename(renamed, _) if renamed == card or renamed == name => false
    :rename(_, new_name) if not @has(new_name) =>
      @has_seen(change.name_before(card), change.name_before(name))
    else => @has_seen(card, name) and not @is_altered_by(change, name)
  }
}

// This graph is what the change makes of the one before.
pub spec fn Graph.follows(self, before: Graph, change: Change) -> Bool {
  (every name: Text { @entry(name) == before.entry_after(change, name) })
    and (every from: Text, to: Text { @refers(from, to) == before.refers_after(change, from, to) })
    and every card: Text, name: Text {
      @has_seen(card, name) == before.has_seen_after(change, card, name)
    }
}

// A card whose last check is from before the change had that same one then.
pub spec fn Graph.keeps_old_checks(self, before: Graph, change: Change) -> Bool {
  @now >= before.now and every card: Text {
    if @is_card(card) and never_checked < @last_check(@components[card]) < before.now {
      before.is_card(change.name_before(card))
        and before.last_check(before.components[change.name_before(card)])
          == @last_check(@components[card])
    }
  }
}

// Fails with a Refusal if the change doesn't fit this graph.
pub fn Graph.apply(edit self, change: Change) {
  claim fails == not (old self).accepts(change)
  claim if fails { identical(self, old self) }
  claim if succeeds {
    every name: Text { @has(name) == (old self).has_after(change, name) }
  }

  claim if succeeds {
    every name: Text { @entry(name) == (old self).entry_after(change, name) }
  }

  claim if succeeds {
    every from: Text, to: Text {
      @refers(from, to) == (old self).refers_after(change, from, to)
    }
  }

  claim if succeeds {
    every card: Text, name: Text {
      @has_seen(card, name) == (old self).has_seen_after(change, card, name)
    }
  }

  claim if succeeds { @keeps_old_checks(old self, change) }

  // A rename leaves nothing pointing to the old name, and loses no reference.
  claim if succeeds and change is :rename(name, _) {
    every from: Text, to: Text {
      not @refers(from, name)
        and if (old self).refers(from, to) {
          @refers(change.name_after(from), change.name_after(to))
        }
    }
  }

  match change {
    :put(name, kind, text) => @put(name, kind, text)
    :delete(name) => @delete(name)
    :link(from, to) => @link(from, to)
    :unlink(from, to) => @unlink(from, to)
    :checked(card) => @check(card)
    :checked_all => @all_checked_at = @now
    :changed(name) => @mark_changed(name)
    :rename(name, new_name) => @rename(name, new_name)
  }
}

// Applies changes in order. If one is rejected, the graph is left with those before it.
pub fn Graph.apply_all(edit self, changes: [Change]) {
  claim every past: History {
    if builds(past.changes, old self) {
      if succeeds {
        builds(past.changes + changes, self)
      } else {
        not all_fit(past.changes + changes)
      }
    }
  }

  for index, change in changes {
    invariant every past: History {
      if builds(past.changes, old self) { builds(past.changes + changes[..index], self) }
    }

    spec before = self
    @apply(change) catch refusal {
      prove every past: History {
        if builds(past.changes, old self) { not all_fit(past.changes + changes) }
      } by {
        // A row of changes can't fit if its start doesn't.
        history.start_fits(past.changes + changes, past.changes.size + index + 1)
      }

      fail Rejected { index, refusal }
    }

    prove every past: History {
      if builds(past.changes, old self) { builds(past.changes + changes[..index + 1], self) }
    } by {
      history.one_more(past.changes + changes[..index], change, before, self)
    }
  }
}

fn Component.note_change(edit self, edit now: Time) {
  now += 1
  @changed_at = now
}

fn Graph.put(edit self, name: Str, kind: Kind, text: Str) {
  if edit @components.get(name) is some(component) {
    if component.kind != kind { fail Refusal.other_kind(name, component.kind) }
    if component.text == text { return }
    component.text = text
    component.note_change(edit @now)
  } else {
    @now += 1
    @components[name] = Component { id: @names.size, kind, text, added_at: @now, changed_at: @now }
    @names.push(name)
  }
}

// A component's own references go with it. Those from other components have to be unlinked first,
// so that no card loses a rule without the designer seeing it.
fn Graph.delete(edit self, name: Str) {
  claim fails == not (old self).accepts(:delete(name))
  claim if fails { identical(self, old self) }
  claim if succeeds {
    @follows(old self, :delete(name)) and @keeps_times(old self, :delete(name))
  }

  if not @has(name) { fail Refusal.unknown(name) }
  sources = @sources(name).filter(source => source != name)
  if not sources.is_empty() { fail Refusal.still_referenced(name, sources.sorted()) }

  targets = @targets(name)
  for done, target in targets {
    invariant @differs_only_in_references(old self)
    invariant every from: Text, to: Text {
      @refers(from, to)
        == ((old self).refers(from, to) and not (from == name and targets[..done].has(to)))
    }

    @detach(name, target)
  }

  @components.swap_remove(name)
}

fn Graph.link(edit self, from: Str, to: Str) {
  if not @has(from) { fail Refusal.unknown(from) }
  if not @has(to) { fail Refusal.unknown(to) }
  if @attach(from, to) { @components[from].note_change(edit @now) }
}

fn Graph.unlink(edit self, from: Str, to: Str) {
  if not @has(from) { fail Refusal.unknown(from) }
  if not @has(to) { fail Refusal.unknown(to) }
  if not @refers(from, to) { fail Refusal.not_linked(from, to) }
  @detach(from, to)
  @components[from].note_change(edit @now)
}

// Lists a reference at both of its ends. Returns whether it's new.
fn Graph.attach(edit self, from: Str, to: Str) -> Bool {
  require @has(from), @has(to)
  claim result == not (old self).refers(from, to)
  claim @differs_only_in_references(old self)
  claim every source: Text, target: Text {
    @refers(source, target) == (old self).refers_after(:link(from, to), source, target)
  }

  target_id = @components[to].id
  edit source = @components[from]
  source_id = source.id
  source.outgoing.add(target_id)
  @components[to].incoming.add(source_id)
}

fn Graph.detach(edit self, from: Str, to: Str) {
  require @has(from), @has(to)
  claim @differs_only_in_references(old self)
  claim every source: Text, target: Text {
    @refers(source, target) == (old self).refers_after(:unlink(from, to), source, target)
  }

  target_id = @components[to].id
  edit source = @components[from]
  source_id = source.id
  source.outgoing.swap_remove(target_id)
  @components[to].incoming.swap_remove(source_id)
}

fn Graph.check(edit self, card: Str) {
  @check_log.add(Check { time: @now, card: @card(card).id })
  @components[card].checked_at = @now
}

fn Graph.mark_changed(edit self, name: Str) {
  if not @has(name) { fail Refusal.unknown(name) }
  @components[name].note_change(edit @now)
}

// It's only spelling, so every Time stays as it is.
fn Graph.rename(edit self, name: Str, new_name: Str) {
  claim fails == not (old self).accepts(:rename(name, new_name))
  claim if fails { identical(self, old self) }
  claim if succeeds { @keeps_times(old self, :rename(name, new_name)) }
  claim if succeeds { @follows(old self, :rename(name, new_name)) }

  if not @has(name) { fail Refusal.unknown(name) }
  if name == new_name { fail Refusal.same_name(name) }
  if not @has(new_name) { return @respell(name, new_name) }
  if not @can_merge(name, new_name) { fail Refusal.name_taken(new_name) }

  // It's always the fewer references that move, so no row of merges can keep moving the same ones.
  if @components[name].incoming.size > @components[new_name].incoming.size {
    @trade_sources(name, new_name)
  }

  @merge(name, new_name)
}

// Whatever pointed to one twin points to the other. They trade Ids, so no source has to be visited.
fn Graph.trade_sources(edit self, name: Str, twin: Str) {
  proved require @are_twins(name, twin)
  claim @differs_only_in_references(old self)
  claim every from: Text, to: Text {
    @refers(from, to)
      == (old self).refers(from, if to == name { twin } else if to == twin { name } else { to })
  }

  @names.swap(@components[name].id, @components[twin].id)
  @components.edit_two(name, twin, (edit first, edit second) => {
    swap(edit first.id, edit second.id)
    swap(edit first.incoming, edit second.incoming)
  })
}

fn Graph.respell(edit self, name: Str, new_name: Str) {
  require @has(name), not @has(new_name)
  claim @follows(old self, :rename(name, new_name))
  claim @keeps_times(old self, :rename(name, new_name))

  moved = @components.swap_remove(name) else panic("the caller found it")
  @names[moved.id] = new_name
  @components[new_name] = moved
}

// Moves each reference to a rule over to its twin, and deletes the rule.
fn Graph.merge(edit self, name: Str, twin: Str) {
  proved require @are_twins(name, twin)
  claim @follows(old self, :rename(name, twin)) and @keeps_times(old self, :rename(name, twin))

  sources = @sources(name)
  for done, source in sources {
    invariant @differs_only_in_references(old self)
    invariant every from: Text, to: Text {
      @refers(from, to)
        == if sources[..done].has(from) and (to == name or to == twin) {
          to == twin
        } else {
          (old self).refers(from, to)
        }
    }

    @detach(source, name)
    _ = @attach(source, twin)
  }

  @delete(name) catch _ { panic("nothing points to it now") }
}

fn Graph.can_merge(self, name: Str, twin: Str) -> Bool {
  require @has(name), @has(twin), name != twin
  claim result == @are_twins(name, twin)

  first = @components[name]
  second = @components[twin]
  prove every id: Id {
    if first.outgoing.has(id) != second.outgoing.has(id) {
      id < @names.size and @refers(name, @names[id]) != @refers(twin, @names[id])
    }
  }

  first.kind is :rule
    and second.kind is :rule
    and first.text == second.text
    and first.outgoing == second.outgoing
}

// Each component has the Times that it had, even if it had another name.
spec fn Graph.keeps_times(self, before: Graph, change: Change) -> Bool {
  @now == before.now and @all_checked_at == before.all_checked_at and every name: Text {
    if @has(name) {
      earlier = if before.has(name) { name } else { change.name_before(name) }
      before.has(earlier) and @components[name].has_times_of(before.components[earlier])
    }
  }
}

spec fn Component.has_times_of(self, other: Component) -> Bool {
  @added_at == other.added_at
    and @changed_at == other.changed_at
    and @checked_at == other.checked_at
}

spec fn Graph.differs_only_in_references(self, before: Graph) -> Bool {
  @now == before.now and @all_checked_at == before.all_checked_at and every name: Text {
    @entry(name) == before.entry(name)
      and if @has(name) { @components[name].has_times_of(before.components[name]) }
  }
}
