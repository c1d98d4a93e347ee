// The storage engine. A store is a folder with a log and a head (see log.stet).
//
// A commit adds its batch to the log, syncs that, and then replaces the head in one rename. That
// rename is the only step that changes what the store holds. Opening a store writes nothing, so
// it can be killed at any point. The next commit cuts off whatever a killed one left in the log.
//
// Compaction writes a new log under a new name, and switches to it by the same rename.
import file_changes
import file_trees
import io
import ./graph { Change, Graph }
import ./history { History, builds }
import ./log { Head, Update }
import ./refusal { Rejected }

pub data NotAStore {}
pub data FolderInUse {}

// The disk failed while the head was being replaced, so the old one or the new one may last.
pub data Uncertain { cause: io.Error }

pub data Contents { batches: Size, graph: Graph }

fn head_path(folder: Path) -> Path { "{folder}/head" }
fn log_name(head: Head) -> Text { "log.{head.generation}" }
fn log_path(folder: Path, head: Head) -> Path { "{folder}/{log_name(head)}" }

// Returns none unless a store spells a log's name just this way, so log.007 isn't a log.
fn generation_of(name: Str) -> Size? {
  generation = try Size.of(try name.strip_prefix("log.")?.to_int())
  if name == "log.{generation}" { generation } else { none }
}

fn has_a_log(folder: Path) -> Bool {
  io.list_names(folder).any(name => generation_of(name) is not none)
}

// Makes an empty store. If the folder is a store already, its contents stay as they are, and
// if it's a damaged one, so do its files.
pub fn create(folder: Path) {
  claim before publish(to, head) {
    to == folder
      and ((last read_head(folder) returned read and read == head and log.recover(head) returned _)
        or (head == Head {}
          and io.exists(head_path(folder)) returned false
          and has_a_log(folder) returned false))
  }

  io.make_folders(folder)
  _lock = lock(folder, shared: false)
  if io.exists(head_path(folder)) or has_a_log(folder) {
    // Saving a head removes other logs, so it has to be the head of a sound store.
    head = read_head(folder)
    _ = log.recover(head, read_log(folder, head))

    // Saving it again makes it durable, even if whoever made it was killed too soon for that.
    publish(folder, head)
  } else if io.list_names(folder).all(name => file_trees.is_unfinished(name)) {
    publish(folder, Head {})
  } else {
    fail FolderInUse {}
  }
}

pub fn open(folder: Path) -> Contents {
  claim never uses files except [files.read, io.lock]
  claim if succeeds {
    last read_head(folder) returned head
      and last read_log(folder, head) returned found
      and head.matches(found)
      and result.batches == head.batches
      and every past: History {
        if head.holds(found, past.changes) { builds(past.changes, result.graph) }
      }
  }

  held = lock(folder, shared: true)
  head = read_head(folder)
  records = read_log(folder, head)
  _ = take held  // Writers needn't wait for the slow part.

  Contents { batches: head.batches, graph: log.recover(head, records) }
}

// Opens the store, and makes sure that a power cut can't take back what it was found to hold. A
// change that was killed, or that failed, may have renamed the head without syncing the folder.
pub fn open_durably(folder: Path) -> Contents {
  claim never uses files except [open, io.sync]
  claim before io.sync(_) { open(folder) returned _ }
  claim if succeeds { io.sync(folder) returned _ }

  contents = open(folder)
  io.sync(folder)
  contents
}

// Commits all of the changes or none, and returns the batch's number once it's durable.
pub fn commit(folder: Path, changes: [Change]) -> Size {
  claim if succeeds {
    last publish(_, saved) returned _ and saved.batches == result
  }

  claim before publish(_, _) { append returned _ or start_log returned _ }
  claim if fails Rejected(_) {
    append never called and start_log never called and publish never called
  }

  claim before write(to, head, update) {
    to == folder
      and update.head.batches == head.batches + 1
      and adds_just(folder, head, update, changes)
  }

  claim write.calls.size <= 1 and if succeeds { write returned _ }

  _lock = lock(folder, shared: false)
  head = read_head(folder)
  update = log.plan_commit(head, read_log(folder, head), changes)
  write(folder, head, update)
  update.head.batches
}

// Replaces the log with one that has only what the store holds now.
pub fn compact(folder: Path) {
  claim before publish(_, next) {
    last start_log(_, _, started, _) returned _ and started == next
  }

  claim before write(to, head, update) {
    to == folder and update.head.batches == head.batches and adds_just(folder, head, update, [])
  }

  _lock = lock(folder, shared: false)
  head = read_head(folder)
  write(folder, head, log.plan_compaction(head, read_log(folder, head)))
}

// The update adds these changes, and nothing else, to what the store was just found to hold.
spec fn adds_just(folder: Path, head: Head, update: Update, changes: [Change]) -> Bool {
  last read_head(folder) returned read
    and read == head
    and last read_log(folder, head) returned found
    and every past: History {
      if head.holds(found, past.changes) { update.leaves(head, found, past.changes + changes) }
    }
}

// Writes an update to a store that has this head.
fn write(folder: Path, head: Head, update: Update) {
  claim if succeeds { last publish(_, saved) returned _ and saved == update.head }
  claim never uses files except [prepare_first_log, append, start_log, publish]
  claim append.calls.size + start_log.calls.size <= 1
  claim before prepare_first_log(to, found) {
    to == folder and found == head and append never called and start_log never called
  }

  claim before publish(to, next) {
    to == folder
      and next == update.head
      and if update.starts_log {
        start_log(folder, head, next, update.record) returned _
      } else {
        append(folder, head, update.record) returned _
      }
  }

  prepare_first_log(folder, head)
  if update.starts_log {
    start_log(folder, head, update.head, update.record)
  } else {
    append(folder, head, update.record)
  }

  publish(folder, update.head)
}

// It's damage if a folder has a log, and lacks the head or the head's own log. So that no crash can
// look like that, both are made durable before a new store gets any other file.
fn prepare_first_log(folder: Path, head: Head) {
  claim before io.stage(_, data, at, _) {
    at == log_path(folder, head) and data.is_empty() and head.size == 0
  }

  if head.size > 0 { return }
  io.sync(folder)  // Its `init` may have been killed too soon for this.

  // The log gets the head's owner and permissions. A killed change may have made it already.
  io.stage(
    head_path(folder),
    [],
    at: log_path(folder, head),
  ) catch io.Error { reason: :exists, .. } {}
  io.sync(folder)
}

// Writes a record after the committed ones, in place of anything that a crash left there.
fn append(folder: Path, head: Head, record: [u8]) {
  claim before io.open_appender(path, _, _, _) { path == log_path(folder, head) }
  claim before io.Appender.add(_, data) { data == record and io.Appender.add never called }
  claim before io.Appender.cut_to(_, size) { size == head.size and io.Appender.add never called }
  claim if succeeds { io.Appender.add returned _ and io.Appender.sync returned _ }
  claim before io.Appender.add(_, _) {
    io.Appender.cut_to returned _ and io.Appender.sync never called
  }

  var file = io.open_appender(log_path(folder, head))
  file.cut_to(head.size)
  file.add(record)
  file.sync()
}

// Writes the next generation's log, which counts for nothing until its head is saved. It gets the
// owner and permissions of the one that it replaces.
fn start_log(folder: Path, head: Head, next: Head, snapshot: [u8]) {
  claim before io.remove(path, _) { path == log_path(folder, next) and io.stage never called }
  claim before io.stage(_, data, at, _) { at == log_path(folder, next) and data == snapshot }
  claim after io.stage(_, _, _, _) returned _ { io.sync(folder) called }
  claim if succeeds {
    io.sync(folder) returned _ and any io.stage(_, _, _, durable) returned _ { durable }
  }

  io.remove(log_path(folder, next))  // A killed compaction may have begun it.
  io.stage(log_path(folder, head), snapshot, at: log_path(folder, next))
  io.sync(folder)
}

fn publish(folder: Path, head: Head) {
  claim before io.save(path, data, _) { path == head_path(folder) and data == head.encoded() }
  claim if succeeds {
    any io.save(_, _, durable) returned _ { durable }
  }

  // Until this save, a power cut could bring back an older head, which would need its own log.
  claim before io.remove(_, _) { io.save returned _ }

  // It removes only a log that this store has replaced, or that a killed compaction had begun.
  claim before remove_log(_, name) {
    name != log_name(head)
      and any generation in 0..=head.generation + 1 { name == "log.{generation}" }
  }

  claim never uses files except [files.read, io.save, remove_log, file_changes.remove_temps]

  io.save(head_path(folder), head.encoded()) catch cause { fail Uncertain { cause } }
  remove_leftovers(folder, head) catch e {
    Log.line("cardgraph: the change is saved, but an old file is left until the next one: {e}")
  }
}

// Removes the logs that compaction has replaced, and the files that a crash left unfinished.
fn remove_leftovers(folder: Path, head: Head) {
  for name in io.list_names(folder) {
    generation = generation_of(name) else continue
    if generation <= head.generation + 1 and name != log_name(head) { remove_log(folder, name) }
  }

  _ = file_changes.remove_temps(folder)
}

fn remove_log(folder: Path, name: Str) { io.remove("{folder}/{name}") }

// Without the dot, this would make a file of a missing folder's name. A bare slash would stop that
// too, but it makes an invalid path of a folder that's given as game/.
fn lock(folder: Path, shared: Bool) -> io.Lock {
  io.lock("{folder}/.", shared: shared) catch io.Error { reason: :missing | :not_folder, .. } {
    fail NotAStore {}
  }
}

fn read_head(folder: Path) -> Head {
  claim if succeeds {
    last io.read(path, _) returned file
      and path == head_path(folder)
      and log.decode_head(file) == result
  }

  file = io.read(head_path(folder)) catch io.Error { reason: :missing, .. } {
    if has_a_log(folder) { fail log.Damage.lost_head }
    fail NotAStore {}
  }

  log.decode_head(file)
}

// A new store has no log at all. If an older one has lost its log, recovery finds it too short.
fn read_log(folder: Path, head: Head) -> List<u8> {
  claim before io.read(path, _) { path == log_path(folder, head) }
  claim if succeeds {
    (last io.read returned file and file == result)
      or (result.is_empty() and has_a_log(folder) returned false)
  }

  io.read(log_path(folder, head)) catch io.Error { reason: :missing, .. } {
    if has_a_log(folder) { fail log.Damage.stale_head }
    []
  }
}
