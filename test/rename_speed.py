#!/usr/bin/env python3
"""Checks that a long batch of renames or merges costs about as much as opening its store."""
import itertools
import random

from harness import Store, along

CARDS = [f"c{n}" for n in range(100_000)]
rng = random.Random(1)


def check(title, setup, batch, rule, sources):
    """Checks that the batch is quick, now and when it's replayed, and leaves just these pointing to the rule."""
    print(title)
    store = Store()
    building = store.commit(setup).cpu_seconds

    # The batch needs less time than the setup. Work on every card at every line takes 100 times as long.
    limit = 2 + round(5 * building)
    store.commit(batch, cpu_seconds=limit)
    lines = store.query("neighbors", rule, cpu_seconds=limit)
    assert [line.split()[2] for line in lines if line.startswith("<-")] == sorted(sources)


def cards_on(rules):
    """Adds the cards, which point to these rules in turn."""
    return [line for card, rule in zip(CARDS, itertools.cycle(rules)) for line in [f"card {card}", f"link {card} {rule}"]]


def renames(pairs):
    return [f"rename {name} {new_name}" for name, new_name in pairs]


def own_copies(rule, after_each=[]):
    """Gives each card its own copy of the rule."""
    lines = ["card {card}", "rule {copy} x", "link {card} {copy}", "link {copy} damage", *after_each]
    setup = ["rule damage", f"rule {rule} x", f"link {rule} damage"]
    return setup + [line.format(card=card, copy=f"{rule}{n}") for n, card in enumerate(CARDS) for line in lines]


def into_one(rule):
    return renames((f"{rule}{n}", rule) for n in range(len(CARDS)))


# The cards share 2,000 copies of a rule.
COPIES = [f"r{n}" for n in range(2_000)]
shared = [f"rule {rule} x" for rule in COPIES] + cards_on(COPIES)
check("each into the next", shared, renames(along(COPIES)), COPIES[-1], CARDS)

# Any order of merges and renames is as quick, however many cards have gathered on the rule that goes.
for share in [0, 0.5, 1]:
    rule, *others = rng.sample(COPIES, len(COPIES))
    pairs = []
    for other in others:
        if rng.random() < share:
            pairs.append((rule, other))
            rule = other
        else:
            pairs.append((other, rule))
        if rng.random() < 0.5:
            pairs.append((rule, f"{other}b"))
            rule = f"{other}b"

    setup = shared + rng.choice([[], ["checked-all"]])
    check(f"{share:.0%} into the smaller rule", setup, renames(pairs), rule, CARDS)

# So is renaming a component that points to every card.
deck = ["rule r0"] + [line for card in CARDS for line in [f"card {card}", f"link r0 {card}"]]
check("a deck, again and again", deck, renames(along(COPIES)), CARDS[0], COPIES[-1:])

# Compaction adds components in order of their names, so the cards come after one of these and before the other.
for rule in ["poison", "burn"]:
    check(f"each card's own {rule}", own_copies(rule), into_one(rule), rule, CARDS)

# It's as quick whenever the cards were checked, so long as each merge is allowed.
for after_each, ending in [([], ["checked-all"]), (["checked {card}"], []), (["checked {card}", "changed {card}"], [])]:
    batch = rng.choice([list, reversed])(into_one("poison"))
    check(f"own rules, {after_each + ending}", own_copies("poison", after_each) + ending, list(batch), "poison", CARDS)

# So is a batch that adds each card with a new copy of the rule, merges that, and checks everything.
lines = ["card {card}b", "rule Poison x", "link Poison damage", "link {card}b Poison", "rename Poison burn", "checked-all"]
batch = [line.format(card=card) for card in CARDS[:20_000] for line in lines]
setup = own_copies("poison") + ["rule burn x", "link burn damage"]
check("new cards, each checked", setup, batch, "burn", [f"{card}b" for card in CARDS[:20_000]])

# Nor does it matter how many cards lead to the rules that go. Here half of them lead to all of those
# rules, by way of `turn`. The others were checked before the rules were added, and use the ones that stay.
OLD_CARDS, NEW_CARDS = CARDS[::2], CARDS[1::2]
old = [f"rule {rule} x" for rule in COPIES] + [f"card {card}" for card in OLD_CARDS]
old += [f"link {card} {rule}" for card, rule in zip(OLD_CARDS, itertools.cycle(COPIES))]
new = ["rule turn"] + [line for card in NEW_CARDS for line in [f"card {card}", f"link {card} turn"]]
new += [line for rule in COPIES for line in [f"rule {rule.upper()} x", f"link turn {rule.upper()}"]]
BEFORE_EACH = [
    [],
    ["changed {twin}"],
    ["changed {rule}", "checked-all"],
    ["checked c1", "changed {rule}", "checked c1"],
    ["checked c0", "changed {rule}"],
    ["link c0 {twin}b", "checked c0", "rename c0 spare", "rename spare c0", "changed {rule}"],
]
for checks, lines in itertools.product([["checked-all"], [f"checked {card}" for card in OLD_CARDS]], BEFORE_EACH):
    lines = ["rule {twin}b", *lines, "rename {rule} {twin}"]
    batch = [line.format(rule=twin.upper(), twin=twin) for twin in COPIES for line in lines]
    check(f"a crowd, {checks[0]}, {lines[1:-1]}", old + checks + new, batch, "r0", OLD_CARDS[::len(COPIES)] + ["turn"])

# A card may be in the way of one merge, and lead to the rules of the rest.
setup = old + new + ["rule lone", "checked c1", "rule Lone"] + [f"changed {rule}" for rule in COPIES]
setup += ["checked c0"] + [f"changed {rule.upper()}" for rule in COPIES]
batch = ["rename Lone lone"] + renames((rule.upper(), rule) for rule in COPIES)
check("a crowd, after another merge", setup, batch, "r0", OLD_CARDS[::len(COPIES)] + ["turn"])
