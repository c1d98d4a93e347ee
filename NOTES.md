# Notes

## Open questions about the spec
- **Do both halves of a reference have to be on the disk?** The spec leaves the file layout open,
  and lets recovery rebuild a half. So the files hold each reference once, and opening the store
  builds both lists from that record. No crash can leave half of one.
- **What does a path's length count, and which way does it go?** It counts references, and follows
  them only in their own direction. The one path from a component to itself has length 0.
- **Should an old `head` be noticed, if someone puts it back beside the log that it names?** It
  isn't. The later batches then look just like one whose commit was killed, so the store answers as
  of that head, and the next commit cuts them off. Telling the two apart would take a second mark on
  the disk for each commit. An old head is noticed once compaction has replaced its log.
- **Should a commit notice that its store's folder was replaced while it ran?** It doesn't. It
  checks its batch against the old folder and writes to the new one, where it can overwrite a
  committed batch without a word. Holding the folder open for the whole command would prevent that.
- **Should a copy that's made of hard links, as by `cp -al`, be a store of its own?** It isn't, since
  the two share one log. A commit to one cuts off the batches that only the other has, and that one
  is then reported as damaged. A commit could start a new log whenever the old one is shared.

## Rules that must always hold
1. A batch is there whole or not at all, whenever the process is killed, even during recovery.
2. Once I'm told that a batch is committed, it's never lost.
3. Every reference is in the lists at both of its ends.
4. No reference ever leads to or from a component that isn't committed.
5. A path query gives me every path within my limit, each once, and nothing else.
6. No path visits a component twice, even when rules refer to each other.
7. If the files are damaged I'm told so. I never get an answer from part of my prototype.

## Other rules
- Cards and rules share one set of names, which are compared byte by byte, so case matters.
- A name has no spaces or control characters. On the command line, put `--` before one that starts
  with a dash. A text is one line, without its outer blanks, and has no control characters but tabs.
- A card can't become a rule, or a rule a card, without being deleted first.
- Any component may refer to any other, or to itself. A reference to itself doesn't stop a delete.
- Linking twice makes one reference. Unlinking or deleting what isn't there refuses the batch.
- Every commit takes the next number, even if its batch changes nothing.
- A query that names a missing component is refused. One that finds nothing prints nothing, and
  exits with 0.
- Paths, neighbors and exports come in order of their names. `affected` has the nearest first, and
  leaves out the component itself.
- `status` syncs the folder before it answers, and exits with 2 if that fails. The other queries
  don't, so `export` works on a disk that can no longer be written.
- Only `init` makes a store. On a sound store it changes nothing, and it refuses any other
  folder that has files in it.
- A damaged store is never repaired or written to. Restore its whole folder from a copy, while no
  command is running on it.
- A folder that has a `log.N` is a damaged store if it lacks `head`, or the log that `head` names.
- In a store's folder, `log.0`, `log.1` and so on, up to one past the current log, are the store's
  own, and a change removes those that it doesn't need. It leaves other files, such as `log.007`.
- A commit compacts the log once that's over twice its size at the last compaction, plus 64 KiB.
  That needs room for a second copy of the store.
- A new log gets the owner and permissions of the one that it replaces, or at first of the head.
- If a replaced log can't be removed, the change still succeeds, with a warning. The next change
  removes it.
