# Reviews

## 2027-01-06, of d094865

Two bugs, both of speed, in batches of many merges. I found no panic, no answer that README.md or
NOTES.md rules out, and no lost data in supported use.

### Bugs

**1. A thousand merges take over two minutes, though no card could leave the due list.** Commit what
this prints to a new store. Each `Rn` is reworded to match `rn`, and every card is also due for `turn`.

```python
print("rule turn")
for i in range(1000): print(f"rule r{i} new\nrule R{i} old")
for i in range(100_000):
    print(f"card c{i}\nlink c{i} turn")
    for j in range(9): print(f"link c{i} R{(i + j) % 1000}")
print("checked-all\nchanged turn")
for i in range(1000): print(f"rule R{i} new")
print("end")
```

Then commit one batch of `rename R0 r0` to `rename R999 r999`.
- Right: seconds. The store is of the size that the owner asked for, and with `rename rn Rn` before
  each line, the batch takes 0.7 s and leaves the same `export` and the same cards due.
- Seen: 132 s. On a similar store, a `status` that began during the commit waited 148 s. README.md
  gives the cost of one such merge, but not that queries wait.

**2. Merging copies of a rule, each into the next, makes later commands take most of a minute too.**
Commit 2,000 rules `rule rN x`, and 100,000 cards, where `cN` points to the rule numbered N mod 2,000.
Then commit one batch of `rename r0 r1`, `rename r1 r2` and so on, to `rename r1998 r1999`, as a
script that merges adjacent duplicates would.
- Right: under a second. Merging each straight into `r1999` takes 0.2 s, and leaves the same
  `export --checks`.
- Seen: the commit takes 57 s. After it, `status` takes 51 s and `export --checks` 48 s, until you
  run `compact` (53 s). Then `status` takes 0.1 s.

### For the owner to decide

NOTES.md allows each of these, so I don't count them as bugs. The first three each start from this
store, where `due` prints just `salve -> Burn`:

```
rule burn Lose 1.
rule Burn Lose one.
card fireball
card salve
link fireball burn
link salve Burn
checked-all
rule Burn Lose 1.
end
```

1. **A merge that the ticket allows is refused.** `rename Burn burn` exits with 1: "this merge would
   take cards off the due list unchecked: salve". The ticket lists no such refusal, and rewording a
   rule to match and then merging it is an everyday case. It's refused even if the next line is
   `checked-all`, when no card could be missed.
2. **A merge can spoil a check,** though the ticket calls it no change. `rename burn Burn` makes
   `fireball` due, and its rule reads just as it did when it was checked. README.md's advice, to
   merge the other way, meets the refusal above. So neither merge alone leaves `due` as it was.
3. **A merge can hide a rewrite, with no warning.** After `changed salve`, which README.md suggests,
   `rename Burn burn` goes through, and `due salve` no longer lists the reworded rule. A designer
   would check the card without being told of the new wording. Any other reason does the same, and
   if that's two references away, the card also drops out of `due --max 1`.
4. **Twins that each point to themselves don't merge.** After `rule a`, `rule b`, `link a a` and
   `link b b`, `rename a b` is refused. The ticket can be read either way.

The owner has already called three things unsupported, and each still loses a batch. Replacing the
folder during a commit did so without a word, and a commit to a hard-linked copy damaged the
original. An old head comes back easily, by copying a backup's files over a store. If that store was
compacted once since, `status` exits with 0, and even `init` then deletes the newer log.

### What I tried, and found sound
- 32,000 random batches in 1,070 stores, with odd names, renames, merges, compactions and restores
  from `export --checks`. The refusals' lines and 218,000 queries matched a model that I wrote from
  the tickets and NOTES.md.
- Bad `rename` lines, control characters, bad UTF-8, a 200 MB text, and the extremes of `--max`.
- The head and the log each lost, cut at every length, and changed at every byte. Six commands exited
  with 3 each time, and changed no file.
- 745 kills of `commit`, `compact` and `init`, eight writers at once, a limit on file size, and
  output to a full disk. I didn't try a power cut.
- A store reached by a link, one inside another, one written by the build from before renames, and
  `export` piped into the same store's `commit`. A log that's itself a link can make a command exit
  with 2, and nothing is lost.
- Queries on 100,000 cards in a chain, around a hub, and with a million random references, with up to
  20,000 changes between the checks. None took 3 s.
