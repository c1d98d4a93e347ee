// A prototype's components and the references between them, in memory.
//
// A graph changes only through `Graph.apply`, which refuses a change that doesn't fit. Recovery
// asks no more than that. A new batch has to keep one more rule, which admit.stet adds.
import ./check_log { Check, CheckLog }
import ./history { History, all_fit, builds }
import ./lists { has_no_repeats }
import ./refusal { Refusal, Rejected }

part apply, change_spec

pub type Kind = card | rule

// How many times a graph's components have changed. Only the order of two Times means anything, and
// they aren't saved: replaying the log counts them again.
pub type Time = Int where it >= 0

pub const never_checked = 0  // This is before any component was added.

// References hold Ids and not names, so a rename needn't touch them. Like Times, they aren't saved.
pub type Id = Size

pub data Component {
  id: Id,
  kind: Kind,
  text: Text,
  added_at: Time,
  changed_at: Time,
  checked_at: Time = never_checked,  // by its own name; see `Graph.last_check`
  outgoing: Set<Id> = Set(),         // what it points to
  incoming: Set<Id> = Set(),         // what points to it
}

pub type Change =
  | put(name: Text, kind: Kind, text: Text)  // Adds a component, or rewrites its text.
  | delete(name: Text)
  | link(from: Text, to: Text)
  | unlink(from: Text, to: Text)
  | checked(card: Text)
  | checked_all
  | changed(name: Text)                 // Counts as a change, though the component stays as it is.
  | rename(name: Text, new_name: Text)  // If the new name is taken, this merges two rules.

pub type Graph {
  pub readonly components: Map<Text, Component> = Map(),
  pub readonly names: List<Text> = [],  // by Id, including those that are no longer in use
  pub readonly now: Time = 0,
  // This is kept once, and not on each card, since every command replays every `checked-all`.
  pub readonly all_checked_at: Time = never_checked,
  // A query asks when a card was checked, and a merge asks which cards were checked when. So each
  // check by name is here as well as on its card.
  pub readonly check_log: CheckLog = CheckLog(),
}
  claim every name: Text {
    if @components.has(name) { @names.get(@components[name].id) == name }
  }
  // Every reference is listed at both ends, and both of those components exist.
  claim is_paired(@components) and has_no_loose_ends(@components, @names)
  claim @all_checked_at <= @now and every name: Text {
    if @components.has(name) { @components[name].is_as_of(@now) }
  }
  claim every check in @check_log.checks { check.time <= @now and check.card < @names.size }
  claim every name: Text {
    if @components.has(name) { @components[name].has_its_check_in(@check_log.checks) }
  }

spec fn Component.has_its_check_in(self, checks: [Check]) -> Bool {
  @kind is :rule
    or @checked_at == never_checked
    or checks.has(Check { time: @checked_at, card: @id })
}

spec fn Component.is_as_of(self, now: Int) -> Bool {
  never_checked < @added_at <= @changed_at <= now and @checked_at <= now
}

spec fn is_paired(components: Map<Text, Component>) -> Bool {
  every from: Text, to: Text {
    if components.has(from) and components.has(to) {
      components[from].outgoing.has(components[to].id)
        == components[to].incoming.has(components[from].id)
    }
  }
}

spec fn has_no_loose_ends(components: Map<Text, Component>, names: [Text]) -> Bool {
  every name: Text, id: Id {
    if components.has(name)
        and (components[name].outgoing.has(id) or components[name].incoming.has(id)) {
      id < names.size and components.has(names[id]) and components[names[id]].id == id
    }
  }
}

pub fn Graph.new() -> Graph {
  claim result.components.is_empty()
  claim builds([], result)

  Graph {}
}

pub fn Graph.has(self, name: Str) -> Bool { @components.has(name) }

pub fn Graph.component(self, name: Str) -> read Component {
  @components.get(name) else fail Refusal.unknown(name)
}

pub fn Graph.card(self, name: Str) -> read Component {
  component = @component(name)
  if component.kind is :rule { fail Refusal.not_a_card(name) }
  component
}

pub fn Graph.is_card(self, name: Str) -> Bool {
  @components.get(name) is some(component) and component.kind is :card
}

// When one of this graph's cards was last checked, by its name or along with all the others.
pub fn Graph.last_check(self, card: Component) -> Time {
  if card.added_at > @all_checked_at { return card.checked_at }
  max(card.checked_at, @all_checked_at)
}

// The card has been checked since the component last changed, whether or not it leads there.
pub fn Graph.has_seen(self, card: Str, name: Str) -> Bool {
  @is_card(card) and @has(name) and @components[name].changed_at <= @last_check(@components[card])
}

pub fn Graph.refers(self, from: Str, to: Str) -> Bool {
  @has(from) and @has(to) and @components[from].outgoing.has(@components[to].id)
}

// What a component points to, in no particular order.
pub fn Graph.targets(self, name: Str) -> List<Text> {
  require @has(name)
  claim every target: Text { result.has(target) == @refers(name, target) }
  claim has_no_repeats(result)

  @components[name].outgoing.map(id => copy @names[id])
}

// What points to a component, in no particular order.
pub fn Graph.sources(self, name: Str) -> List<Text> {
  require @has(name)
  claim every source: Text { result.has(source) == @refers(source, name) }

  @components[name].incoming.map(id => copy @names[id])
}

// A component's kind and text, or none if there's no such component.
pub spec fn Graph.entry(self, name: Str) -> (Kind, Text)? {
  if @components.get(name) is some(component) { (component.kind, component.text) } else { none }
}
