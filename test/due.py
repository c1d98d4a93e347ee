#!/usr/bin/env python3
"""Checks `due` on 100,000 cards and a million references, checked between thousands of changes."""
import collections
import random
import signal

from harness import Store

SECONDS = 30  # Each command needs a few. A search for each card, or for each check, takes minutes.
CARDS = [f"c{n}" for n in range(100_000)]
ROUNDS = 3_000
rng = random.Random(1)


def make_store(rules, targets, marks):
    """Checks every card before the marks. `targets` has what each component refers to."""
    lines = [f"rule {rule}" for rule in rules] + [f"card {card}" for card in CARDS]
    lines += [f"link {source} {target}" for source in targets for target in targets[source]]
    store = Store(SECONDS)
    store.commit(lines + ["checked-all"] + marks)
    return store


def paths_to(reasons, card, targets):
    """Yields the lines of `due CARD`, by a plain search."""
    paths, found = collections.deque([[card]]), {card}
    while paths:
        path = paths.popleft()
        if path[-1] in reasons:
            yield " -> ".join(path)
        paths.extend(path + [name] for name in sorted(set(targets[path[-1]]) - found))
        found.update(targets[path[-1]])


def in_order(lines):
    return sorted(lines, key=lambda line: (line.count(" -> "), line.split(" -> ")))


def tangle():
    """Cards refer to each other at random, and each is checked after one of the changes."""
    targets = {card: rng.sample(CARDS, 10) for card in CARDS}
    changed = rng.sample(CARDS, ROUNDS)
    marks = []
    for n, name in enumerate(changed):
        marks += [f"changed {name}"] + [f"checked {card}" for card in CARDS[n::ROUNDS]]
    store = make_store([], targets, marks)

    lines = store.query("due")
    assert lines == in_order(lines)
    line_of = {line.split(" -> ")[0]: line for line in lines}
    for n in rng.sample(range(len(CARDS)), 200) + [ROUNDS - 2, ROUNDS - 1]:
        assert line_of.get(CARDS[n]) == next(paths_to(set(changed[n % ROUNDS + 1 :]), CARDS[n], targets), None)
    assert store.query("due", "--max", "2") == [line for line in lines if line.count(" -> ") <= 2]
    assert store.query("due", "c0") == list(paths_to(set(changed[1:]), "c0", targets))

    exported = store.query("export", "--checks")
    marked = collections.Counter(line.split()[1] for line in exported if line.startswith(("changed", "checked")))
    assert max(marked.values()) == 2
    twin = Store(SECONDS)
    twin.run("commit", text="\n".join(exported))
    assert twin.query("due") == lines


def staircase():
    """A chain of rules changes from its start to its end, so each check has a further first reason.

    A crowd leads into the chain as well, and its distance differs for every one of those checks.
    """
    rules = [f"r{n}" for n in range(ROUNDS)]
    climbers, crowd = CARDS[:ROUNDS], CARDS[ROUNDS:]
    targets = {rule: [after] for rule, after in zip(rules, rules[1:])}
    targets |= {card: ["r0"] for card in climbers}
    targets |= {card: ["r9", *rng.sample(crowd, 9)] for card in crowd}
    marks = [line for card, rule in zip(climbers, rules) for line in (f"checked {card}", f"changed {rule}")]
    store = make_store(rules, targets, marks)

    expected = [" -> ".join([card, *rules[: n + 1]]) for n, card in enumerate(climbers)]
    assert store.query("due") == in_order(expected + [f"{card} -> r9" for card in crowd])


def chain():
    """The cards make one chain, and all of them are checked again and again."""
    targets = {card: [after] for card, after in zip(CARDS, CARDS[1:])}
    marks = [line for card in CARDS for line in (f"changed {card}", "checked-all")]
    store = make_store([], targets, marks)
    assert store.query("due") == []

    store.commit([f"changed {CARDS[-1]}"])
    assert store.query("due", "c0") == [" -> ".join(CARDS)]
    assert store.query("due", "--max", "2") == [" -> ".join(CARDS[-size:]) for size in (1, 2, 3)]

    # The whole answer is 45 GB, so it has to be printed as it's read.
    with store.start("due") as process:
        assert process.stdout.readline() == f"{CARDS[-1]}\n"
    assert process.returncode == -signal.SIGPIPE


tangle()
staircase()
chain()
