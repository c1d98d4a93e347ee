# Notes

## Open questions about the spec
None.

## Rules that must always hold
1. A batch is there whole or not at all, whenever the process is killed, even during recovery.
2. Once I'm told that a batch is committed, it's never lost.
3. Every reference is in the lists at both of its ends.
4. No reference ever leads to or from a component that isn't committed.
5. A path query gives me every path within my limit, each once, and nothing else.
6. No path visits a component twice, even when rules refer to each other.
7. If the files are damaged I'm told so. I never get an answer from part of my prototype.
8. `due` lists a card exactly when it, or something that it leads to, has changed since I last
   checked it.
9. Once a card is due, it stays due until I check it or delete it.
10. Checks are kept or lost with the rest of their batch, and neither compaction nor recovery alters
    what's due, or why.
11. After a rename to a free name, every query answers as it did before, with the new name in place
    of the old, and with its order and ties going by the new name.
12. A rename leaves nothing pointing to the old name, and whatever pointed to it points to the new.
13. After a rename or a merge, every card still has each reason that it had, with NEW in place of OLD.
14. A backup made by README.md's steps holds the store as it was then, whatever I commit afterwards.

Three things are unsupported, and after any of them rules 1, 2, 7 and 10 don't hold. README.md says
how to copy and restore a store safely.
- Putting back an old `head`. Beside its own log it isn't noticed, and the later batches are lost.
- Replacing a store's folder while a command runs. A commit can overwrite a batch in the new one.
- Committing to a store that shares its log with a hard-linked copy. That can damage the other one.

## Other rules
- Cards and rules share one set of names, which are compared byte by byte, so case matters.
- A name has no spaces or control characters. On the command line, put `--` before one that starts
  with a dash. A text is one line, without its outer blanks, and has no control characters but tabs.
- A card can't become a rule, or a rule a card, without being deleted first.
- Any component may refer to any other, or to itself. A reference to itself doesn't stop a delete.
- Linking twice makes one reference. Unlinking or deleting what isn't there refuses the batch.
- The files hold one record for each reference, and both of its lists are built from that.
- A path's length counts its references, which it follows only in their own direction. The one path
  from a component to itself has length 0.
- A component changes when it's added, gets a different text, gains or loses one of its own
  references, or is named by `changed`. Changing it back is another change. Giving it what it
  already has is no change, and nor is being pointed to, checked or renamed, or pointing to
  something that's renamed.
- A rename to a name that's taken is a *merge*. What the two rules point to is compared as it stands
  before that line, so two that each point to themselves, or each to the other, don't merge.
- After a merge, NEW has last changed when it had before, and OLD's changes go with OLD. A merge that
  would break rule 13 is refused as of its own line, even if a later line checks the card. One that
  an older program committed stays as it is.
- `checked` and `checked-all` count as of their own line, so a later line of the same batch can make
  a card due again. `checked` of a rule or a missing name refuses the batch, and so does `changed`
  of a missing name. Deleting a card forgets its check.
- A card's reasons are those of itself and all that it now leads to that have changed since its last
  check. If it has never been checked, as in a store from before there were checks, they all are.
- `due` shows a reason by its shortest path, and of those the first, name by name. Its lines come
  shortest first, and then in that order. Naming a rule is refused.
- `export` has no checks unless it's given `--checks`, which adds at most two lines for a component.
- Every commit takes the next number, even if its batch changes nothing.
- A query that names a missing component is refused. One that finds nothing prints nothing, and
  exits with 0.
- Paths, neighbors and exports come in order of their names. `affected` has the nearest first, and
  leaves out the component itself.
- `status` syncs the folder before it answers, and exits with 2 if that fails. The other queries
  don't, so `export` works on a disk that can no longer be written.
- Only `init` makes a store. On a sound store it changes nothing, and it refuses any other
  folder that has files in it.
- A damaged store is never repaired or written to. Restore its whole folder from a copy, while no
  command is running on it.
- A folder that has a `log.N` is a damaged store if it lacks `head`, or the log that `head` names.
- In a store's folder, `log.0`, `log.1` and so on, up to one past the current log, are the store's
  own, and a change removes those that it doesn't need. It leaves other files, such as `log.007`.
- A commit compacts the log once that's over twice its size at the last compaction, plus 64 KiB.
  That needs room for a second copy of the store.
- A new log gets the owner and permissions of the one that it replaces, or at first of the head.
- If a replaced log can't be removed, the change still succeeds, with a warning. The next change
  removes it.
