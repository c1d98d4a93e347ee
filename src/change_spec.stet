// Which changes fit a graph, and what each makes of it. `Graph.apply` is proved to do just this,
// and history.stet says the same of a whole row of changes. None of this is built into the program.
part of graph

// What a component was called before this change, unless that merged it with another.
pub spec fn Change.name_before(self, name: Str) -> Text {
  if self is :rename(renamed, new_name) and name == new_name { renamed } else { name }
}

pub spec fn Change.name_after(self, name: Str) -> Text {
  if self is :rename(renamed, new_name) and name == renamed { new_name } else { name }
}

// They're two rules with the same text, which point to exactly the same components.
spec fn Graph.are_twins(self, first: Str, second: Str) -> Bool {
  first != second
    and @entry(first) is some((:rule, _))
    and @entry(first) == @entry(second)
    and every target: Text { @refers(first, target) == @refers(second, target) }
}

pub spec fn Graph.accepts(self, change: Change) -> Bool {
  match change {
    :put(name, kind, _) => not @has(name) or @components[name].kind == kind
    :delete(name) => @has(name)
      and every source: Text { source == name or not @refers(source, name) }
    :link(from, to) => @has(from) and @has(to)
    :unlink(from, to) => @refers(from, to)
    :checked(card) => @is_card(card)
    :checked_all => true
    :changed(name) => @has(name)
    :rename(name, new_name) => @has(name) and (not @has(new_name) or @are_twins(name, new_name))
  }
}

spec fn Graph.has_after(self, change: Change, name: Str) -> Bool {
  match change {
    :put(added, _, _) => name == added or @has(name)
    :delete(deleted) => name != deleted and @has(name)
    :rename(renamed, new_name) => name != renamed and (name == new_name or @has(name))
    :link(_, _) | :unlink(_, _) | :checked(_) | :checked_all | :changed(_) => @has(name)
  }
}

pub spec fn Graph.entry_after(self, change: Change, name: Str) -> (Kind, Text)? {
  match change {
    :put(added, kind, text) if name == added => (kind, text)
    :delete(deleted) if name == deleted => none
    :rename(renamed, _) if name == renamed => none
    :rename(renamed, new_name) if name == new_name => @entry(renamed)
    else => @entry(name)
  }
}

pub spec fn Graph.refers_after(self, change: Change, from: Str, to: Str) -> Bool {
  match change {
    :put(_, _, _) | :checked(_) | :checked_all | :changed(_) => @refers(from, to)
    :delete(deleted) => from != deleted and @refers(from, to)
    :link(source, target) => (from == source and to == target) or @refers(from, to)
    :unlink(source, target) => not (from == source and to == target) and @refers(from, to)
    :rename(renamed, _) if from == renamed or to == renamed => false
    :rename(renamed, new_name) => @refers(from, to)
      or (from == new_name and @refers(renamed, to))
      or (to == new_name and @refers(from, renamed))
      or (from == new_name and to == new_name and @refers(renamed, renamed))
  }
}

spec fn Graph.is_altered_by(self, change: Change, name: Str) -> Bool {
  match change {
    :put(added, kind, text) => added == name and @entry(name) != (kind, text)
    :link(from, to) => from == name and not @refers(from, to)
    :unlink(from, _) => from == name
    :changed(changed) => changed == name
    :delete(_) | :checked(_) | :checked_all | :rename(_, _) => false
  }
}

pub spec fn Graph.has_seen_after(self, change: Change, card: Str, name: Str) -> Bool {
  match change {
    :checked(checked) if checked == card => @has(name)
    :checked_all => @is_card(card) and @has(name)
    :delete(deleted) if deleted == card or deleted == name => false
    :rename(renamed, _) if renamed == card or renamed == name => false
    :rename(_, new_name) if not @has(new_name) =>
      @has_seen(change.name_before(card), change.name_before(name))
    else => @has_seen(card, name) and not @is_altered_by(change, name)
  }
}

// This graph is what the change makes of the one before.
pub spec fn Graph.follows(self, before: Graph, change: Change) -> Bool {
  (every name: Text { @entry(name) == before.entry_after(change, name) })
    and (every from: Text, to: Text { @refers(from, to) == before.refers_after(change, from, to) })
    and every card: Text, name: Text {
      @has_seen(card, name) == before.has_seen_after(change, card, name)
    }
}

// A card whose last check is from before the change had that same one then.
pub spec fn Graph.keeps_old_checks(self, before: Graph, change: Change) -> Bool {
  @now >= before.now and every card: Text {
    if @is_card(card) and never_checked < @last_check(@components[card]) < before.now {
      before.is_card(change.name_before(card))
        and before.last_check(before.components[change.name_before(card)])
          == @last_check(@components[card])
    }
  }
}
