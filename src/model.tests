// A slow and obvious prototype, written from README.md, to compare the commands' output with.
// It calls none of the code that it checks.
import ./lines { Line, Name, Sort, Wording, opening }

pub type Model {
  batches: Int = 0,
  parts: Map<Name, (Sort, Wording)> = Map(),
  links: List<(Name, Name)> = [],
  since_check: Map<Name, Set<Name>> = Map(),  // what has changed, for each card that was checked
}

pub fn Model.new() -> Model { Model {} }

// Returns the model that the opening and these lines build. Those that don't fit are skipped.
pub fn model_after(lines: [Line]) -> Model {
  var model = Model()
  for line in opening() + lines { _ = model.commit([line]) }
  model
}

// Returns the batch's number, or none if it's refused.
pub fn Model.commit(edit self, lines: [Line]) -> Int? {
  var next = copy self
  for line in lines {
    if not next.apply(line) { return none }
  }

  self = next
  @batches += 1
  @batches
}

fn Model.apply(edit self, line: Line) -> Bool {
  match line {
    :put(name, sort, wording) => {
      if @parts.has(name) and @parts[name].0 != sort { return false }
      if @parts.get(name) != (sort, wording) { @change(name) }
      @parts[name] = (sort, wording)
    }
    :delete(name) => {
      @links.retain(link => link.0 != name)
      if not @parts.has(name) or @links.any(link => link.1 == name) { return false }
      @parts.swap_remove(name)
      @since_check.swap_remove(name)
    }
    :link(from, to) => {
      if not (@parts.has(from) and @parts.has(to)) { return false }
      if not @links.has((from, to)) { @change(from) }
      @links.push_unique((from, to))
    }
    :unlink(from, to) => {
      if not @links.has((from, to)) { return false }
      @links.retain(link => link != (from, to))
      @change(from)
    }
    :checked(card) => {
      if not @cards().has(card) { return false }
      @since_check[card] = Set()
    }
    :checked_all => for card in @cards() { @since_check[card] = Set() }
    :changed(name) => {
      if not @parts.has(name) { return false }
      @change(name)
    }
    :rename(name, new_name) => {
      if not @parts.has(name) or name == new_name { return false }
      if @parts.has(new_name) { return @merge(name, new_name) }
      @respell(name, new_name)
    }
  }

  true
}

fn respelled(other: Name, name: Name, new_name: Name) -> Name {
  if other == name { new_name } else { other }
}

// Writes a name that's free wherever the old one stood.
fn Model.respell(edit self, name: Name, new_name: Name) {
  if @parts.swap_remove(name) is some(part) { @parts[new_name] = part }
  @links =
    @links.map(((from, to)) => (respelled(from, name, new_name), respelled(to, name, new_name)))
  if @since_check.swap_remove(name) is some(changed) { @since_check[new_name] = changed }
  for card in @since_check.keys() {
    edit changed = @since_check[card]
    changed.swap_remove(new_name)  // That was a component that has gone.
    if changed.has(name) { changed.add(new_name) }
  }
}

fn Model.merge(edit self, name: Name, twin: Name) -> Bool {
  if @parts[name].0 is :card or @parts[name] != @parts[twin] { return false }
  if Name.all.any(to => @links.has((name, to)) != @links.has((twin, to))) { return false }

  had_it = @cards().filter(card => @has_reason(card, name))
  for from in Name.all {
    if @links.has((from, name)) { @links.push_unique((from, twin)) }
  }

  @links.retain(link => link.0 != name and link.1 != name)
  @parts.swap_remove(name)
  had_it.all(card => @has_reason(card, twin))
}

fn Model.has_reason(self, card: Name, name: Name) -> Bool {
  @reasons(card, none).any(path => path.last() == name.name)
}

fn Model.change(edit self, name: Name) {
  for card in @since_check.keys() { @since_check[card].add(name) }
}

pub fn Model.cards(self) -> List<Name> { @names().filter(name => @parts[name].0 is :card) }

pub fn Model.names(self) -> List<Name> { Name.all.filter(name => @parts.has(name)) }

fn Model.heading(self, name: Name) -> Text {
  "{Line.put(name, @parts[name].0, @parts[name].1).text()}\n"
}

pub fn Model.status(self) -> Text {
  cards = @names().count(name => @parts[name].0 is :card)
  "batches {@batches}\ncards {cards}\nrules {@parts.size - cards}\nreferences {@links.size}\n"
}

pub fn Model.export(self) -> Text {
  links = @links.map(((from, to)) => "link {from.name} {to.name}\n").sorted()
  @names().map(name => @heading(name)).join("") + links.join("") + "end\n"
}

pub fn Model.neighbors(self, name: Name) -> Text {
  var targets = "", sources = ""
  for other in @names() {
    if @links.has((name, other)) { targets.add("-> {@parts[other].0.name} {other.name}\n") }
    if @links.has((other, name)) { sources.add("<- {@parts[other].0.name} {other.name}\n") }
  }

  @heading(name) + targets + sources
}

// Lists every row of different names that starts at `from` and follows the references, and keeps
// those that end at `to` in time.
pub fn model_paths(
  references: [(Name, Name)],
  from: Name,
  to: Name,
  limit: Int,
) -> List<List<Text>> {
  var rows: List<List<Name>> = [[from]], at = 0
  while at < rows.size {
    row = copy rows[at]
    for name in Name.all {
      if not row.has(name) and references.has((row[row.size - 1], name)) { rows.push(row + [name]) }
    }

    at += 1
  }

  rows
    .filter(row => row.last() == to and row.size - 1 <= limit)
    .map(row => row.map(name => "{name.name}"))
    .sorted()
}

pub fn Model.paths(self, from: Name, to: Name, limit: Int) -> Text {
  lines_of(model_paths(@links, from, to, limit))
}

pub fn lines_of(paths: [List<Text>]) -> Text { paths.map(path => "{path.join(" -> ")}\n").join("") }

fn shortest_first(paths: [List<Text>]) -> List<List<Text>> {
  paths.sorted().sorted_by(path => path.size)
}

pub fn Model.reasons(self, card: Name, limit: Int?) -> List<List<Text>> {
  var paths = List<List<Text>>()
  for name in @names() {
    if @since_check.get(card) is some(changed) and not changed.has(name) { continue }
    all_paths = model_paths(@links, card, name, limit else Name.all.size)
    paths.extend(shortest_first(all_paths).first_items(1))
  }

  shortest_first(paths)
}

pub fn Model.affected(self, name: Name) -> Text {
  var text = ""
  for length in 1..Name.all.size {
    for card in @names().filter(other => @parts[other].0 is :card) {
      if @paths(card, name, length - 1).is_empty() and not @paths(card, name, length).is_empty() {
        text.add("{length} {card.name}\n")
      }
    }
  }

  text
}

pub fn Model.first_reasons(self, limit: Int?) -> List<List<Text>> {
  shortest_first(@cards().filter_map(card => @reasons(card, limit).first().map(path => copy path)))
}
