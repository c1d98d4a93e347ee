# Notes

## Open questions about the spec
None.

## Rules that must always hold
1. A batch, with its checks, is there whole or not at all, whenever the process is killed, even
   during recovery. Once I'm told that it's committed, it's never lost.
2. Every reference is in the lists at both of its ends, and never leads to or from a component that
   isn't committed.
3. A path query gives me every path within my limit, each once, and nothing else. No path visits a
   component twice, even when rules refer to each other.
4. If the files are damaged I'm told so. I never get an answer from part of my prototype.
5. `due` lists a card exactly when it, or something that it leads to, has changed since I last
   checked it. It then stays due until I check it or delete it.
6. Neither compaction nor recovery alters what's due, or why.
7. A rename or a merge loses nothing. Whatever pointed to OLD points to NEW instead, and every card
   still has each reason that it had, with NEW in place of OLD. If NEW was free, every query answers
   as it did before but for that name, with its order and ties going by the new one.
8. A backup made by README.md's steps holds the store as it was then, whatever I commit afterwards.

Rules 1, 4 and 6 don't hold after one of the three things that README.md calls unsupported.

## Other rules

### Components and batches
- Cards and rules share one set of names, which are compared byte by byte, so case matters.
- A name has no spaces or control characters. On the command line, put `--` before one that starts
  with a dash. A text is one line, without its outer blanks, and has no control characters but tabs.
- A card can't become a rule, or a rule a card, without being deleted first.
- Any component may refer to any other, or to itself. Linking twice makes one reference.
- A batch is refused if it unlinks a reference that isn't there, deletes, checks, renames or marks
  as changed a name that isn't there, checks a rule, or renames a component to its own name.
- Deleting a card forgets its check.
- A merge is judged as things stand before its own line. So two rules that each point to themselves,
  or each to the other, don't merge, and a check later in the batch doesn't save one that's refused.
- Every commit takes the next number, even if its batch changes nothing.

### Queries
- A query that names a missing component is refused, and so is `due` of a rule. One that finds
  nothing prints nothing, and exits with 0.
- The one path from a component to itself has length 0.
- Paths, neighbors and exports come in order of their names.
- `status` syncs the folder before it answers, and exits with 2 if that fails. The other queries
  don't, so `export` works on a disk that can no longer be written.

### The store's folder
- Only `init` makes a store. On a sound store it changes nothing, and it refuses any other folder
  that has files in it.
- A folder that has a `log.N` is a damaged store if it lacks `head`, or the log that `head` names.
- `log.0`, `log.1` and so on, up to one past the current log, are the store's own, and a change
  removes those that it doesn't need. It leaves other files, such as `log.007`.
- A commit compacts the log once that's over twice its size at the last compaction, plus 64 KiB.
  That needs room for a second copy of the store.
- A new log gets the owner and permissions of the one that it replaces, or at first of the head.
- If a replaced log can't be removed, the change still succeeds, with a warning. The next change
  removes it.
