// The command that drives the store.
import cli
import io
import system
import ./batch
import ./due
import ./graph { Graph }
import ./log
import ./paths
import ./reach { Length }
import ./reasons
import ./rebuild
import ./refusal { Refusal, Rejected }
import ./report
import ./store

// A batch is acknowledged only once the store has committed it.
claim before acknowledge(number) { last store.commit returned committed and committed == number }

// The batch that's committed is the whole of the one that was read.
claim before store.commit(_, changes) {
  last batch.parse returned parsed and parsed.changes == changes
}

// No command writes to a store unless it has recovered it, or found that it has no log.
claim before store.write(folder, head, _) {
  last store.read_log(folder, head) returned found
    and head.matches(found)
    and log.recover(head, found) returned _
}

claim before store.publish(folder, _) {
  log.recover returned _ or store.has_a_log(folder) returned false
}

claim never uses files except [
  files.read,
  io.lock,
  io.make_folders,
  io.sync,
  store.write,
  store.publish,
]

// Keeps a card game's cards and rules, and the references between them.
data Options { store: cli.File, command: Command }

type Command =
  | init  // make an empty store in a new or empty folder
  | commit(file: cli.FileOrDash?)  // apply a batch from FILE or standard input: all of it or none
  | status  // count the batches, cards, rules and references
  | neighbors(name: Text)  // show a component, what it points to and what points to it
  | affected(name: Text, Reach)  // list the cards that lead to a component, nearest first
  | paths(from: Text, to: Text, Limit)  // list every path between two components
  | due(card: Text?, Reach)  // list the cards that need another look, or all of one card's reasons
  | export(Export)  // print a batch that builds the whole prototype
  | compact  // free the room that old batches take

data Limit {
  max: Length,  // follow at most N references
}

data Reach {
  max: Length?,  // follow at most N references
}

data Export {
  checks: Bool,  // also print lines that keep which cards are due, and why
}

Options is cli.Cli { store as "STORE", command as "COMMAND" }
Limit is cli.Cli { max as "--max N" }
Reach is cli.Cli { max as "--max N" }
Export is cli.Cli

table Exit | code: u8 {
  refused  | 1  // The batch or the query is wrong.
  trouble  | 2  // A file couldn't be read or written. Nothing was committed.
  damaged  | 3
  unsure   | 4  // The change may have been made, but it wasn't acknowledged.
}

data RefusedLine { line_number: Int, refusal: Refusal }
data Unacknowledged { number: Size, cause: io.Error }

fn run(folder: Path, command: Command) {
  match command {
    :init => store.create(folder)
    :commit(file) => commit(folder, file?.path())
    :status => print(report.status(store.open_durably(folder)))
    :neighbors(name) => print(report.neighbors(store.open(folder).graph, name))
    :affected(name, Reach { max }) => print(report.affected(store.open(folder).graph, name, max))
    :paths(from, to, Limit { max }) => print_paths(store.open(folder).graph, from, to, max)
    :due(none, Reach { max }) => print_due_cards(store.open(folder).graph, max)
    :due(some(card), Reach { max }) => print_reasons(store.open(folder).graph, card, max)
    :export(export) => print_export(store.open(folder).graph, export)
    :compact => store.compact(folder)
  }
}

// If the reader goes away, as `head` does, this ends the program quietly.
fn print(text: Str) { io.with_stdout(add => add(text)) }

fn print_paths(graph: Graph, from: Str, to: Str, limit: Length) {
  var search = paths.Search(graph, from, to, limit)
  io.with_stdout(add => while search.next() is some(path) { add(report.path(path)) })
}

fn print_due_cards(graph: Graph, limit: Length?) {
  list = due.due_list(graph, limit)
  io.with_stdout(
    add => for entry in list.entries { add(report.path(list.search.path(entry.route))) }
  )
}

fn print_reasons(graph: Graph, card: Str, limit: Length?) {
  io.with_stdout(add => reasons.each_path(graph, card, limit, path => add(report.path(path))))
}

fn print_export(graph: Graph, export: Export) {
  changes = if export.checks { rebuild.with_checks(graph) } else { rebuild.without_checks(graph) }
  print(batch.text_of(changes))
}

fn commit(folder: Path, file: Path?) {
  // The whole batch is read before the store is locked, so a slow pipe holds nobody up.
  parsed = batch.parse(io.reader_or_stdin(file).read_all())
  number = store.commit(folder, parsed.changes) catch Rejected { index, refusal } {
    fail RefusedLine { line_number: parsed.line_numbers[index], refusal }
  }

  acknowledge(number)
}

fn acknowledge(number: Size) {
  io.write_stdout("committed batch {number}\n") catch cause {
    fail Unacknowledged { number, cause }
  }
}

fn complain(exit: Exit, message: Str) -> u8 {
  io.report(exit.code, "cardgraph: {system.unquoted_line(message)}")
}

fn main() -> u8 {
  options = cli.read<Options>("cardgraph") catch e { return cli.report(e) }
  folder = options.store.text()
  run(options.store.path(), options.command) catch failure {
    return match failure {
      Refusal(refusal) => complain(:refused, refusal.message())
      RefusedLine { line_number, refusal } =>
        complain(:refused, "line {line_number}: {refusal.message()}")
      batch.BadLine { line_number, problem } =>
        complain(:refused, "line {line_number}: {problem.message}")
      batch.Unfinished(_) =>
        complain(:refused, "the batch has no `end` line, so it may be cut short")
      store.NotAStore(_) => complain(:trouble, "{folder} isn't a store; `init` makes one")
      store.FolderInUse(_) => complain(:trouble, "{folder} isn't a store, and isn't empty")
      io.Error(e) => complain(:trouble, "{e}")
      log.Damage(damage) => complain(:damaged, "{folder} is damaged: {damage.message}")
      store.Uncertain { cause } => complain(:unsure, "this may or may not have been saved: {cause}")
      Unacknowledged { number, cause } =>
        complain(:unsure, "batch {number} is committed, but saying so failed: {cause}")
    }
  }

  0
}
