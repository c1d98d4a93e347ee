// A prototype's components and the references between them, in memory. Both a new batch and
// recovery change a graph only through `Graph.apply`, so they keep the same rules.
import ./history { History, all_fit, builds, builds_prototype, entry_in, refers_in }

pub type Kind = card | rule

// How many times a graph's components have changed. Only the order of two Times means anything, and
// they aren't saved: replaying the log counts them again.
pub type Time = Int where it >= 0

pub const never_checked = 0  // This is before any component was added.

pub data Component {
  kind: Kind,
  text: Text,
  added_at: Time,
  changed_at: Time,
  checked_at: Time = never_checked,  // by its own name; see `Graph.last_check`
  outgoing: Set<Text> = Set(),       // what it points to
  incoming: Set<Text> = Set(),       // what points to it
}

pub type Change =
  | put(name: Text, kind: Kind, text: Text)  // Adds a component, or rewrites its text.
  | delete(name: Text)
  | link(from: Text, to: Text)
  | unlink(from: Text, to: Text)
  | checked(card: Text)
  | checked_all
  | changed(name: Text)                 // Counts as a change, though the component stays as it is.
  | rename(name: Text, new_name: Text)  // If the new name is taken, this merges two rules.

// What a component was called before this change, unless that merged it with another.
pub spec fn Change.name_before(self, name: Str) -> Text {
  if self is :rename(renamed, new_name) and name == new_name { renamed } else { name }
}

pub spec fn Change.name_after(self, name: Str) -> Text {
  if self is :rename(renamed, new_name) and name == renamed { new_name } else { name }
}

pub type Refusal =
  | unknown(name: Text)
  | other_kind(name: Text, kind: Kind)
  | not_linked(from: Text, to: Text)
  | still_referenced(name: Text, sources: List<Text>)
  | not_a_card(name: Text)
  | same_name(name: Text)
  | name_taken(name: Text)
  // Only a new batch is refused for this; see admit.stet.
  | hides_change(name: Text, twin: Text, cards: List<Text>)

// The change at this index is the first that doesn't fit.
pub data Rejected { index: Size, refusal: Refusal }

pub fn Refusal.message(self) -> Text {
  match self {
    :unknown(name) => "there's no card or rule named {name}"
    :other_kind(name, kind) => "{name} is already a {kind.name}"
    :not_linked(from, to) => "{from} doesn't point to {to}"
    :still_referenced(name, sources) => "{name} is still referred to by {first_few(sources)}"
    :not_a_card(name) => "{name} is a rule, and only cards are checked"
    :same_name(name) => "{name} can't be renamed to itself"
    :name_taken(name) =>
      "{name} is taken, and only rules with the same text that point to the same things can merge"
    :hides_change(name, twin, cards) =>
      "this merge would hide a change to {name} from {first_few(cards)}; "
        + "before it, put `checked CARD` for each such card, or `changed {twin}`"
  }
}

fn first_few(names: [Text]) -> Text {
  shown = names.first_items(5)
  more = if shown.size < names.size { " and {names.size - shown.size} more" } else { "" }
  shown.join(", ") + more
}

pub type Graph {
  pub readonly components: Map<Text, Component> = Map(),
  now: Time = 0,
  // This is kept once, and not on each card, since every command replays every `checked-all`.
  all_checked_at: Time = never_checked,
}
  // Every reference is listed at both ends, and both of those components exist.
  claim is_paired(@components)
  claim @all_checked_at <= @now and every name: Text {
    if @components.has(name) { @components[name].is_as_of(@now) }
  }

spec fn Component.is_as_of(self, now: Int) -> Bool {
  never_checked < @added_at <= @changed_at <= now and @checked_at <= now
}

spec fn is_paired(components: Map<Text, Component>) -> Bool {
  every from: Text, to: Text {
    (components.has(from) and components[from].outgoing.has(to))
      == (components.has(to) and components[to].incoming.has(from))
  }
}

pub fn Graph.new() -> Graph {
  claim result.components.is_empty()
  claim builds([], result)

  Graph {}
}

pub fn Graph.has(self, name: Str) -> Bool { @components.has(name) }

pub fn Graph.component(self, name: Str) -> read Component {
  @components.get(name) else fail Refusal.unknown(name)
}

pub fn Graph.card(self, name: Str) -> read Component {
  component = @component(name)
  if component.kind is :rule { fail Refusal.not_a_card(name) }
  component
}

pub fn Graph.is_card(self, name: Str) -> Bool {
  @components.get(name) is some(component) and component.kind is :card
}

// When one of this graph's cards was last checked, by its name or along with all the others.
pub fn Graph.last_check(self, card: Component) -> Time {
  if card.added_at > @all_checked_at { return card.checked_at }
  max(card.checked_at, @all_checked_at)
}

// The card has been checked since the component last changed, whether or not it leads there.
pub fn Graph.has_seen(self, card: Str, name: Str) -> Bool {
  @is_card(card) and @has(name) and @components[name].changed_at <= @last_check(@components[card])
}

pub fn Graph.refers(self, from: Str, to: Str) -> Bool {
  @components.get(from) is some(source) and source.outgoing.has(to)
}

// A component's kind and text, or none if there's no such component.
pub spec fn Graph.entry(self, name: Str) -> (Kind, Text)? {
  if @components.get(name) is some(component) { (component.kind, component.text) } else { none }
}

// They're two rules with the same text, which point to exactly the same components.
spec fn Graph.are_twins(self, first: Str, second: Str) -> Bool {
  first != second
    and @entry(first) is some((:rule, _))
    and @entry(first) == @entry(second)
    and every target: Text { @refers(first, target) == @refers(second, target) }
}

pub spec fn Graph.accepts(self, change: Change) -> Bool {
  match change {
    :put(name, kind, _) => not @has(name) or @components[name].kind == kind
    :delete(name) => @has(name)
      and every source: Text { source == name or not @refers(source, name) }
    :link(from, to) => @has(from) and @has(to)
    :unlink(from, to) => @refers(from, to)
    :checked(card) => @is_card(card)
    :checked_all => true
    :changed(name) => @has(name)
    :rename(name, new_name) => @has(name) and (not @has(new_name) or @are_twins(name, new_name))
  }
}

spec fn Graph.has_after(self, change: Change, name: Str) -> Bool {
  match change {
    :put(added, _, _) => name == added or @has(name)
    :delete(deleted) => name != deleted and @has(name)
    :rename(renamed, new_name) => name != renamed and (name == new_name or @has(name))
    :link(_, _) | :unlink(_, _) | :checked(_) | :checked_all | :changed(_) => @has(name)
  }
}

pub spec fn Graph.entry_after(self, change: Change, name: Str) -> (Kind, Text)? {
  match change {
    :put(added, kind, text) if name == added => (kind, text)
    :delete(deleted) if name == deleted => none
    :rename(renamed, _) if name == renamed => none
    :rename(renamed, new_name) if name == new_name => @entry(renamed)
    else => @entry(name)
  }
}

pub spec fn Graph.refers_after(self, change: Change, from: Str, to: Str) -> Bool {
  match change {
    :put(_, _, _) | :checked(_) | :checked_all | :changed(_) => @refers(from, to)
    :delete(deleted) => from != deleted and @refers(from, to)
    :link(source, target) => (from == source and to == target) or @refers(from, to)
    :unlink(source, target) => not (from == source and to == target) and @refers(from, to)
    :rename(renamed, _) if from == renamed or to == renamed => false
    :rename(renamed, new_name) => @refers(from, to)
      or (from == new_name and @refers(renamed, to))
      or (to == new_name and @refers(from, renamed))
      or (from == new_name and to == new_name and @refers(renamed, renamed))
  }
}

spec fn Graph.is_altered_by(self, change: Change, name: Str) -> Bool {
  match change {
    :put(added, kind, text) => added == name and @entry(name) != (kind, text)
    :link(from, to) => from == name and not @refers(from, to)
    :unlink(from, _) => from == name
    :changed(changed) => changed == name
    :delete(_) | :checked(_) | :checked_all | :rename(_, _) => false
  }
}

pub spec fn Graph.has_seen_after(self, change: Change, card: Str, name: Str) -> Bool {
  match change {
    :checked(checked) if checked == card => @has(name)
    :checked_all => @is_card(card) and @has(name)
    :delete(deleted) if deleted == card or deleted == name => false
    :rename(renamed, _) if renamed == card or renamed == name => false
    :rename(_, new_name) if not @has(new_name) =>
      @has_seen(change.name_before(card), change.name_before(name))
    else => @has_seen(card, name) and not @is_altered_by(change, name)
  }
}

// This graph is what the change makes of the one before.
pub spec fn Graph.follows(self, before: Graph, change: Change) -> Bool {
  (every name: Text { @entry(name) == before.entry_after(change, name) })
    and (every from: Text, to: Text { @refers(from, to) == before.refers_after(change, from, to) })
    and every card: Text, name: Text {
      @has_seen(card, name) == before.has_seen_after(change, card, name)
    }
}

// Fails with a Refusal if the change doesn't fit this graph.
pub fn Graph.apply(edit self, change: Change) {
  claim fails == not (old self).accepts(change)
  claim if fails { identical(self, old self) }
  claim if succeeds {
    every name: Text { @has(name) == (old self).has_after(change, name) }
  }

  claim if succeeds {
    every name: Text { @entry(name) == (old self).entry_after(change, name) }
  }

  claim if succeeds {
    every from: Text, to: Text {
      @refers(from, to) == (old self).refers_after(change, from, to)
    }
  }

  claim if succeeds {
    every card: Text, name: Text {
      @has_seen(card, name) == (old self).has_seen_after(change, card, name)
    }
  }

  // A rename leaves nothing pointing to the old name, and loses no reference.
  claim if succeeds and change is :rename(name, _) {
    every from: Text, to: Text {
      not @refers(from, name)
        and if (old self).refers(from, to) {
          @refers(change.name_after(from), change.name_after(to))
        }
    }
  }

  match change {
    :put(name, kind, text) => @put(name, kind, text)
    :delete(name) => @delete(name)
    :link(from, to) => @link(from, to)
    :unlink(from, to) => @unlink(from, to)
    :checked(card) => @check(card)
    :checked_all => @all_checked_at = @now
    :changed(name) => @mark_changed(name)
    :rename(name, new_name) => @rename(name, new_name)
  }
}

// Applies changes in order. If one is rejected, the graph is left with those before it.
pub fn Graph.apply_all(edit self, changes: [Change]) {
  claim every past: History {
    if builds(past.changes, old self) {
      if succeeds {
        builds(past.changes + changes, self)
      } else {
        not all_fit(past.changes + changes)
      }
    }
  }

  for index, change in changes {
    invariant every past: History {
      if builds(past.changes, old self) { builds(past.changes + changes[..index], self) }
    }

    spec before = self
    @apply(change) catch refusal {
      prove every past: History {
        if builds(past.changes, old self) { not all_fit(past.changes + changes) }
      } by {
        // A row of changes can't fit if its start doesn't.
        history.start_fits(past.changes + changes, past.changes.size + index + 1)
      }

      fail Rejected { index, refusal }
    }

    prove every past: History {
      if builds(past.changes, old self) { builds(past.changes + changes[..index + 1], self) }
    } by {
      history.one_more(past.changes + changes[..index], change, before, self)
    }
  }
}

fn Component.note_change(edit self, edit now: Time) {
  now += 1
  @changed_at = now
}

fn Graph.put(edit self, name: Str, kind: Kind, text: Str) {
  if edit @components.get(name) is some(component) {
    if component.kind != kind { fail Refusal.other_kind(name, component.kind) }
    if component.text == text { return }
    component.text = text
    component.note_change(edit @now)
  } else {
    @now += 1
    @components[name] = Component { kind, text, added_at: @now, changed_at: @now }
  }
}

// A component's own references go with it. Those from other components have to be unlinked first,
// so that no card loses a rule without the designer seeing it.
fn Graph.delete(edit self, name: Str) {
  component = @component(name)
  sources = component.incoming.keys().filter(source => source != name)
  if not sources.is_empty() {
    prove sources[0] != name and @refers(sources[0], name)
    fail Refusal.still_referenced(name, sources.sorted())
  }

  targets = component.outgoing.keys()
  for done, target in targets {
    invariant differ_only_in_references(old @components, @components)
    invariant every from: Text, to: Text {
      if @components.has(from) {
        @components[from].outgoing.has(to) == (old @components)[from].outgoing.has(to)
      }
    }

    invariant every from: Text, to: Text {
      if @components.has(to) {
        @components[to].incoming.has(from)
          == ((old @components)[to].incoming.has(from)
            and not (from == name and targets[..done].has(to)))
      }
    }

    @components[target].incoming.swap_remove(name)
  }

  @components.swap_remove(name)
}

fn Graph.link(edit self, from: Str, to: Str) {
  if not @has(from) { fail Refusal.unknown(from) }
  if not @has(to) { fail Refusal.unknown(to) }
  edit source = @components[from]
  if not source.outgoing.add(to) { return }
  source.note_change(edit @now)
  @components[to].incoming.add(from)
}

fn Graph.unlink(edit self, from: Str, to: Str) {
  if not @has(from) { fail Refusal.unknown(from) }
  if not @has(to) { fail Refusal.unknown(to) }
  if not @refers(from, to) { fail Refusal.not_linked(from, to) }
  edit source = @components[from]
  source.outgoing.swap_remove(to)
  source.note_change(edit @now)
  @components[to].incoming.swap_remove(from)
}

fn Graph.check(edit self, card: Str) {
  _ = @card(card)
  @components[card].checked_at = @now
}

fn Graph.mark_changed(edit self, name: Str) {
  if not @has(name) { fail Refusal.unknown(name) }
  @components[name].note_change(edit @now)
}

// It's only spelling, so every Time stays as it is.
fn Graph.rename(edit self, name: Str, new_name: Str) {
  claim fails == not (old self).accepts(:rename(name, new_name))
  claim if fails { identical(self, old self) }
  claim if succeeds { @follows(old self, :rename(name, new_name)) }

  component = @component(name)
  if name == new_name { fail Refusal.same_name(name) }
  if @components.get(new_name) is some(other) and not component.can_merge_with(other) {
    fail Refusal.name_taken(new_name)
  }

  // The component moves last, since it may be among its own targets and sources.
  targets = component.outgoing.keys()
  sources = component.incoming.keys()
  for done, target in targets {
    invariant differ_only_in_references(old @components, @components)
    invariant is_respelled(old @components, @components, targets[..done], [], name, new_name)

    respell(edit @components[target].incoming, name, new_name)
  }

  for done, source in sources {
    invariant differ_only_in_references(old @components, @components)
    invariant is_respelled(old @components, @components, targets, sources[..done], name, new_name)

    respell(edit @components[source].outgoing, name, new_name)
  }

  moved = @components.swap_remove(name) else panic("it was found above")
  if edit @components.get(new_name) is some(twin) {
    twin.incoming.add_all(moved.incoming)
  } else {
    @components[new_name] = moved
  }

  prove every from: Text, to: Text {
    (@components.has(from) and @components[from].outgoing.has(to))
      == (old self).refers_after(:rename(name, new_name), from, to)
  }

  prove every from: Text, to: Text {
    (@components.has(to) and @components[to].incoming.has(from))
      == (old self).refers_after(:rename(name, new_name), from, to)
  }
}

fn Component.can_merge_with(self, other: Component) -> Bool {
  claim result
    == (@kind is :rule
      and other.kind is :rule
      and @text == other.text
      and every target: Text { @outgoing.has(target) == other.outgoing.has(target) })

  @kind is :rule and other.kind is :rule and @text == other.text and @outgoing == other.outgoing
}

fn respell(edit names: Set<Text>, name: Str, new_name: Str) {
  names.swap_remove(name)
  names.add(new_name)
}

spec fn differ_only_in_references(
  before: Map<Text, Component>,
  after: Map<Text, Component>,
) -> Bool {
  every name: Text {
    after.has(name) == before.has(name)
      and if after.has(name) {
        after[name].kind == before[name].kind
          and after[name].text == before[name].text
          and after[name].added_at == before[name].added_at
          and after[name].changed_at == before[name].changed_at
          and after[name].checked_at == before[name].checked_at
      }
  }
}

// The new name stands for the old one in just these targets' and these sources' lists.
spec fn is_respelled(
  before: Map<Text, Component>,
  after: Map<Text, Component>,
  targets: [Text],
  sources: [Text],
  name: Str,
  new_name: Str,
) -> Bool {
  (every from: Text, to: Text {
    if before.has(to) and after.has(to) {
      after[to].incoming.has(from)
        == if targets.has(to) and (from == name or from == new_name) {
          from == new_name
        } else {
          before[to].incoming.has(from)
        }
    }
  })
    and every from: Text, to: Text {
      if before.has(from) and after.has(from) {
        after[from].outgoing.has(to)
          == if sources.has(from) and (to == name or to == new_name) {
            to == new_name
          } else {
            before[from].outgoing.has(to)
          }
      }
    }
}

// Returns changes that build this graph from an empty one, in order of their names. They check
// no card.
pub fn Graph.as_changes(self) -> List<Change> {
  claim builds_prototype(result, self)
  claim every change in result { change is :put(_, _, _) | :link(_, _) }

  names = @components.keys().sorted()
  var changes = List<Change>()
  for done, name in names {
    invariant all_fit(changes)
    invariant every change in changes { change is :put(_, _, _) }
    invariant every other: Text {
      entry_in(changes, other) == if names[..done].has(other) { @entry(other) } else { none }
    }

    invariant every from: Text, to: Text { not refers_in(changes, from, to) }

    spec before = changes
    changes.push(:put(name, @components[name].kind, @components[name].text))
    prove changes[..changes.size - 1] == before
  }

  for done, from in names {
    invariant every change in changes { change is :put(_, _, _) | :link(_, _) }
    invariant all_fit(changes) and every name: Text { entry_in(changes, name) == @entry(name) }
    invariant every source: Text, target: Text {
      refers_in(changes, source, target) == (names[..done].has(source) and @refers(source, target))
    }

    targets = @components[from].outgoing.keys().sorted()
    for linked, to in targets {
      invariant every change in changes { change is :put(_, _, _) | :link(_, _) }
      invariant all_fit(changes) and every name: Text { entry_in(changes, name) == @entry(name) }
      invariant every source: Text, target: Text {
        refers_in(changes, source, target)
          == ((names[..done].has(source) and @refers(source, target))
            or (source == from and targets[..linked].has(target)))
      }

      spec before = changes
      prove @refers(from, to) and @has(to)
      changes.push(:link(from, to))
      prove changes[..changes.size - 1] == before
    }
  }

  changes
}
