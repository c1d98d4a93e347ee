// What the store's two files hold, and how a graph is recovered from them. The log is a row of
// records, one for each batch. The head says how much of the log is committed.
//
// So a crash can't be mistaken for damage, or damage for a crash: whatever lies past the head's
// size was never acknowledged, and everything before it has to match the head's checksum. Only
// an old head that's put back beside its own log looks like a crash.
import bytes { Bytes }
import crc
import ./admit
import ./graph { Change, Graph }
import ./history { History, all_fit, are_alike, builds }
import ./rebuild
import ./refusal { Rejected }

pub data Head {
  batches: Size = 0,        // how many have ever been committed
  generation: Size = 0,     // names the log, and goes up with each compaction
  size: Size = 0,           // of the log's committed part, in bytes
  checksum: u64 = 0,        // of that part
  snapshot_size: Size = 0,  // of the record that compaction began this log with
}

Head is Bytes { is_saved = true }

// A reference is recorded once, and both of its halves are built from that.
data Record { changes: List<Change> }

Record is Bytes { is_saved = true }

// For a claim about every row of records, however long.
spec data Batches { records: List<Record> }

spec fn bytes_of(records: [Record]) -> [u8] { records.flat_map(record => bytes.written(record)) }
spec fn changes_in(records: [Record]) -> [Change] { records.flat_map(record => record.changes) }

// The log has all of the committed part, and that matches the checksum.
pub spec fn Head.matches(self, log: [u8]) -> Bool {
  @size <= log.size and crc.crc64_of(0, log[..@size]) == @checksum
}

// The committed part is just these records. This says nothing of what lies past it.
spec fn Head.commits(self, log: [u8], records: [Record]) -> Bool {
  @matches(log)
    and log[..@size] == bytes_of(records)
    and every record in records { bytes.fits(record) }
}

// The committed batches come to the same as these changes. After a compaction they're fewer.
pub spec fn Head.holds(self, log: [u8], changes: [Change]) -> Bool {
  any batches: Batches {
    @commits(log, batches.records) and are_alike(changes_in(batches.records), changes)
  }
}

// Whatever a crash has left in its log, a new store is empty.
pub proof fn new_store_is_empty(log: [u8]) { claim Head {}.holds(log, []) }

// Until its head is replaced, a store holds the same, whatever is written past the committed part.
pub proof fn torn_write_leaves_no_trace(head: Head, log: [u8], changes: [Change], torn: [u8]) {
  require head.holds(log, changes)
  claim head.holds(log[..head.size] + torn, changes)
}

pub table Damage | message: Str {
  lost_head      | "its head file is missing"
  bad_head       | "its head file is corrupt, or from a newer version"
  stale_head     | "its head file names a log that's gone, and another log is there"
  short_log      | "committed batches are missing from its log"
  bad_checksum   | "its log doesn't match its checksum"
  bad_record     | "its log has a batch that this version can't read"
  refused_record | "its log has a batch that doesn't fit the earlier ones"
}

const checksum_size = 8
const slack_size = 64 * 1024  // A log this small isn't worth compacting.

pub fn Head.encoded(self) -> List<u8> {
  claim decode_head(result) == self

  body = bytes.encode(self)
  concat([crc.crc64(0, body).le_bytes(), body])
}

pub fn decode_head(file: [u8]) -> Head {
  checksum = file.le64(0) else fail Damage.bad_head
  body = file[checksum_size..]
  if crc.crc64(0, body) != checksum { fail Damage.bad_head }
  bytes.try_decode<Head>(body) else fail Damage.bad_head
}

pub fn record_of(changes: [Change]) -> List<u8> {
  claim bytes.spells(result, Record { changes })

  bytes.encode(Record { changes })
}

// Returns the head that commits one more batch at the end of the log.
pub fn Head.with_record(self, record: [u8]) -> Head {
  Head {
    ..self,
    batches: @batches + 1,
    size: @size + record.size,
    checksum: crc.crc64(@checksum, record),
  }
}

// Returns the head of the next log, whose one record builds the whole graph.
pub fn Head.with_snapshot(self, snapshot: [u8]) -> Head {
  claim result.generation > @generation and result.batches == @batches

  Head {
    ..self,
    generation: @generation + 1,
    size: snapshot.size,
    checksum: crc.crc64(0, snapshot),
    snapshot_size: snapshot.size,
  }
}

// Waiting until the log has doubled keeps the cost of compaction in proportion to what's committed.
pub fn Head.is_due_for_compaction(self) -> Bool { @size > 2 * @snapshot_size + slack_size }

// Builds the graph of the committed batches. It never looks past them.
pub fn recover(head: Head, log: [u8]) -> Graph {
  claim if succeeds { head.matches(log) }
  claim every batches: Batches {
    if head.commits(log, batches.records) {
      if succeeds {
        builds(changes_in(batches.records), result)
      } else {
        not all_fit(changes_in(batches.records))
      }
    }
  }

  claim every past: History {
    if head.holds(log, past.changes) { succeeds and builds(past.changes, result) }
  }

  if log.size < head.size { fail Damage.short_log }
  committed = log[..head.size]
  if crc.crc64(0, committed) != head.checksum { fail Damage.bad_checksum }

  var recovered = Graph.new(), at = 0
  spec var count = 0  // of the records that have been applied
  while at < committed.size {
    invariant every batches: Batches {
      if head.commits(log, batches.records) {
        count <= batches.records.size
          and at == bytes_of(batches.records[..count]).size
          and builds(changes_in(batches.records[..count]), recovered)
      }
    }

    // The next bytes are those of the next record, so the reader gives just that one.
    prove every batches: Batches {
      if head.commits(log, batches.records) {
        count < batches.records.size
          and at + bytes.written(batches.records[count]).size <= committed.size
          and committed[at..at + bytes.written(batches.records[count]).size]
            == bytes.written(batches.records[count])
          and bytes.fits(batches.records[count])
      }
    } by {
      record_at(batches.records, count)
    }

    record = bytes.try_decode_at<Record>(committed, edit at) else fail Damage.bad_record
    prove every batches: Batches {
      if head.commits(log, batches.records) {
        record == batches.records[count] and at == bytes_of(batches.records[..count + 1]).size
      }
    }

    recovered.apply_all(record.changes) catch _ {
      prove every batches: Batches {
        if head.commits(log, batches.records) { not all_fit(changes_in(batches.records)) }
      } by {
        record_at(batches.records, count)
        past = History { changes: changes_in(batches.records[..count]) }
        history.start_fits(changes_in(batches.records), past.changes.size + record.changes.size)
      }

      fail Damage.refused_record
    }

    spec count += 1
  }

  prove every batches: Batches {
    if head.commits(log, batches.records) { count == batches.records.size }
  } by {
    record_at(batches.records, count)
  }

  recovered
}

// What a commit or a compaction writes: a record for the log that `head` names, and then `head`.
// If `starts_log`, that's a new log. Otherwise the record follows the old one's committed part.
pub data Update { head: Head, record: List<u8>, starts_log: Bool }

// Once it's written to a store that had this head and log, the store holds these changes.
pub spec fn Update.leaves(self, head: Head, log: [u8], changes: [Change]) -> Bool {
  if @starts_log {
    @head.generation > head.generation and @head.holds(@record, changes)
  } else {
    @head.generation == head.generation
      and head.size <= log.size
      and @head.holds(log[..head.size] + @record, changes)
  }
}

// Checks a batch against the store, and returns what to write to commit it.
pub fn plan_commit(head: Head, log: [u8], changes: [Change]) -> Update {
  claim if succeeds { result.head.batches == head.batches + 1 }
  claim every past: History {
    if head.holds(log, past.changes) {
      if succeeds {
        result.leaves(head, log, past.changes + changes) and admit.is_allowed(past.changes, changes)
      } else {
        fails Rejected(_) and not admit.is_allowed(past.changes, changes)
      }
    }
  }

  var graph = recover(head, log)
  spec before = graph
  admit.apply_batch(edit graph, changes)

  record = record_of(changes)
  next = head.with_record(record)
  if next.is_due_for_compaction() { return snapshot_of(next, graph) }

  // The stored records built the graph too, so with this one added they build the changed graph.
  prove every past: History {
    if head.holds(log, past.changes) {
      next.holds(log[..head.size] + record, past.changes + changes)
    }
  } by {
    prove builds(past.changes + changes, graph)
    prove every batches: Batches {
      if head.commits(log, batches.records) {
        next.holds(log[..head.size] + record, past.changes + changes)
      }
    } by {
      stored = History { changes: changes_in(batches.records) }
      prove builds(stored.changes, before)
      prove builds(stored.changes + changes, graph)
      record_added(
        head,
        log,
        batches.records,
        Record { changes },
        next,
        graph,
        past.changes + changes,
      )
    }
  }

  Update { head: next, record, starts_log: false }
}

// Returns what to write to replace the log with one that has only what the store holds now.
pub fn plan_compaction(head: Head, log: [u8]) -> Update {
  claim if succeeds { result.starts_log and result.head.batches == head.batches }
  claim every past: History {
    if head.holds(log, past.changes) { succeeds and result.leaves(head, log, past.changes) }
  }

  snapshot_of(head, recover(head, log))
}

fn snapshot_of(head: Head, graph: Graph) -> Update {
  claim result.starts_log
    and result.head.generation > head.generation
    and result.head.batches == head.batches
  claim every past: History {
    if builds(past.changes, graph) { result.head.holds(result.record, past.changes) }
  }

  changes = rebuild.with_checks(graph)
  record = record_of(changes)
  next = head.with_snapshot(record)
  prove every past: History {
    if builds(past.changes, graph) { next.holds(record, past.changes) }
  } by {
    record_added(Head {}, [], [], Record { changes }, next, graph, past.changes)
  }

  Update { head: next, record, starts_log: true }
}

// A head that takes in one more record commits the old ones and then that one.
proof fn record_added(
  head: Head,
  log: [u8],
  records: [Record],
  record: Record,
  next: Head,
  graph: Graph,
  changes: [Change],
) {
  require head.commits(log, records), bytes.fits(record)
  require next.size == head.size + bytes.written(record).size
  require next.checksum == crc.crc64_of(head.checksum, bytes.written(record))
  require builds(changes_in(records) + record.changes, graph), builds(changes, graph)
  claim next.holds(log[..head.size] + bytes.written(record), changes)

  batches = Batches { records: records + [record] }
  prove bytes_of(batches.records) == bytes_of(records) + bytes.written(record)
}

// Where one record lies among the bytes and the changes of them all.
proof fn record_at(records: [Record], count: Int) {
  require 0 <= count <= records.size
  claim if count == records.size { records[..count] == records }
  claim if count < records.size {
    bytes.written(records[count]).size > 0
      and bytes_of(records[..count + 1])
        == bytes_of(records[..count]) + bytes.written(records[count])
      and bytes_of(records) == bytes_of(records[..count + 1]) + bytes_of(records[count + 1..])
      and changes_in(records[..count + 1]) == changes_in(records[..count]) + records[count].changes
      and changes_in(records) == changes_in(records[..count + 1]) + changes_in(records[count + 1..])
  }
}
