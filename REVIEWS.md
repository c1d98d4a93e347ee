# Reviews

## 2027-01-06, of cd5aa44

A second look at the same code, where the review below didn't look. Its two bugs are still open.
I found three more: one in README.md's steps for a backup, and two of speed. No query gave a wrong
answer. The review took two sittings, and each bug and each case for the owner was seen in both.

### Bugs

**1. README.md's steps make no backup of a store that's reached by a link, and its check passes.**
Every command accepts such a store. With `cardgraph real init` and `ln -s real game`, commit `card a`.
Copy it as README.md says, by `cp -a game backup`. Commit `delete a`, and restore it as README.md
says, by `mv game game.broken && cp -a backup game`.
- Right: `a` is back. The owner asked for a way to copy and restore a store safely, and links aren't
  among the things that README.md calls unsupported.
- Seen: `backup` is just another link to `real`. `status` exits with 0 on the backup and after the
  restore, when it says `cards 0`. There never was a copy, and nothing said so.

**2. One more reference takes a short `paths` query from 0.2 s to over three minutes.** Commit what
this prints to a new store, and run `paths turn win --max 5`. A deck lists every card, and every card
names the turn.

```python
print("rule turn\nrule deck\nrule win\nlink deck win\nlink turn win")
for i in range(20_000): print(f"rule r{i}\nlink turn r{i}\nlink r{i} deck")
for i in range(100_000): print(f"card c{i}\nlink deck c{i}\nlink c{i} turn")
print("end")
```

- Right: under a second. No card is on any of the 20,001 paths, and `--max 3` finds them all in 0.2 s.
  Without `link turn win`, which adds one path, `--max 5` takes 0.2 s too. README.md allows a slow
  worst case, but says that a search "is quick among crowds of cards that lead nowhere".
- Seen: 206 s, and 361 s on a second run. With 1,000 rules in place of 20,000, it's 11 to 16 s.

**3. Merging each card's own copy of a rule takes over a minute, though no card was ever checked.**
Commit what this prints to a new store, as an import might that gives each card its own rule.

```python
print("rule damage\nrule poison x\nlink poison damage")
for i in range(100_000):
    print(f"card c{i}\nrule poison{i} x\nlink c{i} poison{i}\nlink poison{i} damage")
print("end")
```

Then commit one batch of `rename poison0 poison` to `rename poison99999 poison`.
- Right: under a second. With `burn` for `poison` throughout, it takes 0.3 s, and a name is only
  spelling. Unlike in the two bugs below, no rule is reworded, and each is merged straight into the
  one that stays.
- Seen: 82 s, and 205 s on a second run. With 20,000 cards it's 3 to 4 s, with or without a
  `checked-all` first, and under 0.1 s for `burn`. Later commands are quick.

### For the owner to decide

README.md or NOTES.md allows each of these, so I don't count them as bugs.

1. **`paths` is slow on a long detour that can be walked both ways.** Link each of `c0` to `c9999` to
   the next and back, and link the first and the last to `win`. `paths c0 win --max 1000000` takes
   12 s to find its two paths. With 100,000 cards I stopped it after a minute.
2. **A stray file makes a new store count as damaged.** After `init` and `touch game/log.2027`,
   `status` exits with 3, and says that a log is gone. Nothing is lost, but NOTES.md's remedy is to
   restore the folder, and the message doesn't name the file.

### What I tried, and found sound
In the first sitting:
- 6,268 runs of the built program with a system call made to fail, by `strace`: each file call of
  `init`, `status`, `compact`, a commit and a compacting commit, with `EIO`, `ENOSPC`, `EACCES` and
  `EINTR`. After exit 0 the batch was there, after 2 it wasn't, and after 4 it was whole or absent.
  The next commit always worked. In 45 runs, an error that `fcntl` can't really give stopped the
  runtime at its start, with the store unchanged. I didn't try a power cut.
- Both forms of `due`, on 3,464 deep stores of 60 to 400 components with checks between their changes,
  before and after `compact`. All 69,280 answers matched a plain model.
- Commits while 16 readers keep querying a store of a million references. None took 2 s.
- `paths` among a million random references, with `--max` up to 10: 152,151 paths in 2.3 s.
- Odd names for the folder, such as `help`, `ln/../w` and bytes that aren't UTF-8. Components
  named like options or keywords, such as `--max`, `-1/-1`, `->` and `end`. Persian, emoji, and
  Unicode's other blanks in names and texts.
- A batch from a named pipe, a link, `/dev/stdin` or a folder, and closed standard streams.

In the second, which repeated only a sample of those (152 failed calls and 1,600 `due` queries):
- 4,000 `paths` queries in 400 stores where a few cards have over 30 references. All 310,326 paths,
  and their order, matched a plain search.
- Every character that a text allows, at its start, middle and end, through `export` and back.
- An export cut short at every byte, or given twice in one batch. Each was refused, unless it lacked
  only its last newline.
- A user's files in the store's folder with names like temporary ones, such as `.partial-notes` and
  `head.tmp`. A commit left them alone.
- Deleting 100,000 cards around one rule, and `due` after 100,000 checks between as many changes.
  Each took under a second.

## 2027-01-06, of d094865

Two bugs, both of speed, in batches of many merges. I found no panic, no answer that README.md or
NOTES.md rules out, and no lost data in supported use.

### Bugs

**1. A thousand merges take over two minutes, though no card could leave the due list.** Commit what
this prints to a new store. Each `Rn` is reworded to match `rn`, and every card is also due for `turn`.

```python
print("rule turn")
for i in range(1000): print(f"rule r{i} new\nrule R{i} old")
for i in range(100_000):
    print(f"card c{i}\nlink c{i} turn")
    for j in range(9): print(f"link c{i} R{(i + j) % 1000}")
print("checked-all\nchanged turn")
for i in range(1000): print(f"rule R{i} new")
print("end")
```

Then commit one batch of `rename R0 r0` to `rename R999 r999`.
- Right: seconds. The store is of the size that the owner asked for, and with `rename rn Rn` before
  each line, the batch takes 0.7 s and leaves the same `export` and the same cards due.
- Seen: 132 s. On a similar store, a `status` that began during the commit waited 148 s. README.md
  gives the cost of one such merge, but not that queries wait.

**2. Merging copies of a rule, each into the next, makes later commands take most of a minute too.**
Commit 2,000 rules `rule rN x`, and 100,000 cards, where `cN` points to the rule numbered N mod 2,000.
Then commit one batch of `rename r0 r1`, `rename r1 r2` and so on, to `rename r1998 r1999`, as a
script that merges adjacent duplicates would.
- Right: under a second. Merging each straight into `r1999` takes 0.2 s, and leaves the same
  `export --checks`.
- Seen: the commit takes 57 s. After it, `status` takes 51 s and `export --checks` 48 s, until you
  run `compact` (53 s). Then `status` takes 0.1 s.

### For the owner to decide

NOTES.md allows each of these, so I don't count them as bugs. The first three each start from this
store, where `due` prints just `salve -> Burn`:

```
rule burn Lose 1.
rule Burn Lose one.
card fireball
card salve
link fireball burn
link salve Burn
checked-all
rule Burn Lose 1.
end
```

1. **A merge that the ticket allows is refused.** `rename Burn burn` exits with 1: "this merge would
   take cards off the due list unchecked: salve". The ticket lists no such refusal, and rewording a
   rule to match and then merging it is an everyday case. It's refused even if the next line is
   `checked-all`, when no card could be missed.
2. **A merge can spoil a check,** though the ticket calls it no change. `rename burn Burn` makes
   `fireball` due, and its rule reads just as it did when it was checked. README.md's advice, to
   merge the other way, meets the refusal above. So neither merge alone leaves `due` as it was.
3. **A merge can hide a rewrite, with no warning.** After `changed salve`, which README.md suggests,
   `rename Burn burn` goes through, and `due salve` no longer lists the reworded rule. A designer
   would check the card without being told of the new wording. Any other reason does the same, and
   if that's two references away, the card also drops out of `due --max 1`.
4. **Twins that each point to themselves don't merge.** After `rule a`, `rule b`, `link a a` and
   `link b b`, `rename a b` is refused. The ticket can be read either way.

The owner has already called three things unsupported, and each still loses a batch. Replacing the
folder during a commit did so without a word, and a commit to a hard-linked copy damaged the
original. An old head comes back easily, by copying a backup's files over a store. If that store was
compacted once since, `status` exits with 0, and even `init` then deletes the newer log.

### What I tried, and found sound
- 32,000 random batches in 1,070 stores, with odd names, renames, merges, compactions and restores
  from `export --checks`. The refusals' lines and 218,000 queries matched a model that I wrote from
  the tickets and NOTES.md.
- Bad `rename` lines, control characters, bad UTF-8, a 200 MB text, and the extremes of `--max`.
- The head and the log each lost, cut at every length, and changed at every byte. Six commands exited
  with 3 each time, and changed no file.
- 745 kills of `commit`, `compact` and `init`, eight writers at once, a limit on file size, and
  output to a full disk. I didn't try a power cut.
- A store reached by a link, one inside another, one written by the build from before renames, and
  `export` piped into the same store's `commit`. A log that's itself a link can make a command exit
  with 2, and nothing is lost.
- Queries on 100,000 cards in a chain, around a hub, and with a million random references, with up to
  20,000 changes between the checks. None took 3 s.
