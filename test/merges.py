#!/usr/bin/env python3
"""Checks that a long batch of renames or merges costs about as much as opening its store."""
import itertools
import os
import random
import resource
import subprocess

PROGRAM = os.environ["PROGRAM"]
CARDS = [f"c{n}" for n in range(100_000)]
rng = random.Random(1)
stores = (f"game{n}" for n in itertools.count())


def run(*arguments, batch=None, seconds=None):
    """Returns what the command prints, and its CPU time, which a busy machine changes little."""
    text = None if batch is None else "\n".join(batch + ["end"])
    limit = None if seconds is None else lambda: resource.setrlimit(resource.RLIMIT_CPU, (seconds, seconds))
    before = sum(os.times()[2:4])
    done = subprocess.run([PROGRAM, *arguments], input=text, preexec_fn=limit, capture_output=True, text=True)
    used = sum(os.times()[2:4]) - before
    assert done.returncode == 0, f"{arguments} exits with {done.returncode} after {used:.1f} s: {done.stderr}"
    return done.stdout.splitlines(), used


def check(title, setup, batch, rule, sources):
    """Checks that the batch is quick, now and when it's replayed, and leaves just these pointing to the rule."""
    store = next(stores)
    run(store, "init")
    _, building = run(store, "commit", batch=setup)

    # The batch needs less time than the setup. Work on every card at every line takes 100 times as long.
    seconds = 2 + round(5 * building)
    print(f"{title}: ", end="", flush=True)
    _, committing = run(store, "commit", batch=batch, seconds=seconds)
    lines, replaying = run(store, "neighbors", rule, seconds=seconds)
    print(f"{building:.2f} s to build, {committing:.2f} s to commit, {replaying:.2f} s to open")
    assert [line.split()[2] for line in lines if line.startswith("<-")] == sorted(sources)


def cards_on(rules):
    """Adds the cards, which point to these rules in turn."""
    return [line for card, rule in zip(CARDS, itertools.cycle(rules)) for line in [f"card {card}", f"link {card} {rule}"]]


def renames(pairs):
    return [f"rename {name} {new_name}" for name, new_name in pairs]


def along(names):
    return list(zip(names, names[1:]))


# The cards share 2,000 copies of a rule.
COPIES = [f"r{n}" for n in range(2_000)]
shared = [f"rule {rule} x" for rule in COPIES] + cards_on(COPIES)
check("each into the next", shared, renames(along(COPIES)), COPIES[-1], CARDS)

# Any order of merges and renames is as quick, however many cards have gathered on the rule that goes.
for share in [0, 0.5, 1]:
    rule, *others = rng.sample(COPIES, len(COPIES))
    pairs = []
    for other in others:
        if rng.random() < share:
            pairs.append((rule, other))
            rule = other
        else:
            pairs.append((other, rule))
        if rng.random() < 0.5:
            pairs.append((rule, f"{other}b"))
            rule = f"{other}b"

    setup = shared + rng.choice([[], ["checked-all"]])
    check(f"{share:.0%} into the smaller rule", setup, renames(pairs), rule, CARDS)

# So is renaming a component that points to every card.
deck = ["rule r0"] + [line for card in CARDS for line in [f"card {card}", f"link r0 {card}"]]
check("a deck, again and again", deck, renames(along(COPIES)), CARDS[0], COPIES[-1:])


def own_copies(rule, after_each=[]):
    """Gives each card its own copy of the rule."""
    lines = ["card {card}", "rule {copy} x", "link {card} {copy}", "link {copy} damage", *after_each]
    setup = ["rule damage", f"rule {rule} x", f"link {rule} damage"]
    return setup + [line.format(card=card, copy=f"{rule}{n}") for n, card in enumerate(CARDS) for line in lines]


def into_one(rule):
    return renames((f"{rule}{n}", rule) for n in range(len(CARDS)))


# Compaction adds components in order of their names, so the cards come after one of these and before the other.
for rule in ["poison", "burn"]:
    check(f"each card's own {rule}", own_copies(rule), into_one(rule), rule, CARDS)
