// The storage engine. A store is a folder with a log and a head (see log.stet).
//
// A commit adds its batch to the log, syncs that, and then replaces the head in one rename. That
// rename is the only step that changes what the store holds. Opening a store writes nothing, so
// it can be killed at any point. The next commit cuts off whatever a killed one left in the log.
import file_trees
import io
import ./graph { Change, Graph, Refusal }
import ./log { Head }

pub data NotAStore {}
pub data FolderInUse {}

// The change at this index doesn't fit, so none of the batch was committed.
pub data Rejected { index: Size, refusal: Refusal }

// The disk failed while the head was being replaced, so the old one or the new one may last.
pub data Uncertain { cause: io.Error }

pub data Contents { batches: Size, graph: Graph }

fn head_path(folder: Path) -> Path { "{folder}/head" }
fn log_path(folder: Path) -> Path { "{folder}/log" }

// Makes an empty store. If the folder is a store already, its contents stay as they are.
pub fn create(folder: Path) {
  io.make_folders(folder)
  _lock = lock(folder, shared: false)
  if io.exists(head_path(folder)) {
    // Saving it again makes it durable, even if whoever made it was killed too soon for that.
    publish(folder, read_head(folder))
  } else if io.list_names(folder).all(name => file_trees.is_unfinished(name)) {
    publish(folder, Head {})
  } else {
    // This may be a store that has lost its head, and a new one would overwrite its log.
    fail FolderInUse {}
  }
}

pub fn open(folder: Path) -> Contents {
  claim never uses files except [files.read, io.lock]

  held = lock(folder, shared: true)
  head = read_head(folder)
  records = read_log(folder)
  _ = take held  // Writers needn't wait for the slow part.

  Contents { batches: head.batches, graph: log.recover(head, records) }
}

// Commits all of the changes or none, and returns the batch's number once it's durable.
pub fn commit(folder: Path, changes: [Change]) -> Size {
  // A batch is acknowledged only after the head was saved, and that comes only after the log's
  // sync.
  claim if succeeds { io.save returned _ }
  claim before publish(_, _) { last io.Appender.sync returned _ }
  claim if fails Rejected(_) { io.save never called and io.open_appender never called }

  _lock = lock(folder, shared: false)
  head = read_head(folder)
  var changed = log.recover(head, read_log(folder))
  for index, change in changes {
    changed.apply(change) catch refusal { fail Rejected { index, refusal } }
  }

  next = append(folder, head, changes)
  publish(folder, next)
  next.batches
}

// Writes a batch after the committed ones, and returns the head that would commit it.
fn append(folder: Path, head: Head, changes: [Change]) -> Head {
  record = log.record_of(changes)
  var file = io.open_appender(log_path(folder))
  file.cut_to(head.size)
  file.add(record)
  file.sync()
  head.with_record(record)
}

fn publish(folder: Path, head: Head) {
  io.save(head_path(folder), head.encoded()) catch cause { fail Uncertain { cause } }
}

fn lock(folder: Path, shared: Bool) -> io.Lock {
  io.lock("{folder}/", shared: shared) catch io.Error { reason: :missing | :not_folder, .. } {
    fail NotAStore {}
  }
}

fn read_head(folder: Path) -> Head {
  file = io.read(head_path(folder)) catch io.Error { reason: :missing, .. } { fail NotAStore {} }
  log.decode_head(file)
}

// A new store has no log yet. If an older one has lost it, recovery finds it too short.
fn read_log(folder: Path) -> List<u8> {
  io.read(log_path(folder)) catch io.Error { reason: :missing, .. } { [] }
}
