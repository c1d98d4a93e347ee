#!/usr/bin/env python3
"""Checks that `paths` is quick where a crowd of cards leads to few paths, or to none."""
import collections
import itertools
import random

from harness import Store, along

SECONDS = 20  # Each query needs one or two. A pass over the crowd for each card takes minutes.
CARDS = [f"c{n:05}" for n in range(60_000)]
WAYS = [f"way{n}" for n in range(20_000)]
rng = random.Random(1)


def check(links, limit, paths):
    """Checks that these are all the paths from `start` to `win`."""
    lines = [f"card {name}" for name in sorted({name for link in links for name in link})]
    lines += [f"link {source} {target}" for source, target in links]
    store = Store()
    store.commit(lines)
    found = store.query("paths", "start", "win", "--max", str(limit), seconds=SECONDS)
    assert found == [" -> ".join(path) for path in sorted(paths)], store.folder


def plain_paths(links, limit):
    targets = collections.defaultdict(list)
    for source, target in links:
        targets[source].append(target)

    def from_trail(trail):
        if trail[-1] == "win":
            yield trail
        elif len(trail) <= limit:
            for target in targets[trail[-1]]:
                if target not in trail:
                    yield from from_trail(trail + [target])

    return list(from_trail(["start"]))


def deck_of_cards():
    """The deck lists every card, and every card names the deck."""
    return [("deck", "win")] + [link for card in CARDS for link in along(["deck", card, "deck"])]


def knot_behind_the_deck():
    """The cards also name each other, but their only way on is back through the deck."""
    knot = [(card, rng.choice(CARDS)) for card in CARDS for _ in range(3)]
    check([("start", "deck")] + deck_of_cards() + knot, 12, [["start", "deck", "win"]])


def every_card_before_the_deck():
    """Every path comes to the deck, where no card leads on."""
    check([("start", card) for card in CARDS] + deck_of_cards(), 6, [["start", card, "deck", "win"] for card in CARDS])


def long_detour():
    """There's a short way and a very long one."""
    detour = ["start", *CARDS, "win"]
    check([("start", "win")] + along(detour), len(detour), [["start", "win"], detour])


def crowd_behind_the_deck(ways, others, slack):
    """Any crowd that leads on only through the deck adds no path, and so should add little time."""
    lead_in = ["start"] + [f"lead{n}" for n in range(rng.randrange(3))]
    lead_out = ["deck"] + [f"out{n}" for n in range(rng.randrange(3))] + ["win"]
    links = along(lead_in) + along(lead_out)
    links += [link for way in ways for link in along([lead_in[-1], way, "deck"])]
    paths = [lead_in + [way] + lead_out for way in ways]

    way_back = rng.choice(lead_in + ["deck"])
    links += [link for card in CARDS for link in along(["deck", card, way_back])]
    links += [(card, rng.choice(CARDS)) for card in CARDS for _ in range(others)]

    # Some cards may have a way of their own, which mustn't be lost among the dead ends.
    if len(ways) == 1:
        for card in rng.sample(CARDS, 1000):
            links += along(["deck", f"{card}b", "win"]) + [(f"{card}b", card)]
            paths.append(lead_in + ways + ["deck", f"{card}b", "win"])

    check(links, len(lead_in) + len(lead_out) + slack, paths)


def crowd_back_to_the_start():
    """The cards lead back to the start, which has a short way of its own to the goal."""
    links = [link for way in WAYS for link in along(["start", way, "deck"])] + [("deck", "win"), ("start", "win")]
    links += [link for card in CARDS for link in along(["deck", card, "start"])]
    check(links, 5, [["start", "win"]] + [["start", way, "deck", "win"] for way in WAYS])


def crowd_back_to_the_turn(is_turn_first, gates, way_out, pile, also_named, slack):
    """Every way to the deck is through `turn`, so a crowd that leads on only through those two adds no path."""
    links = {("turn", "win"), *along(["deck", *way_out, "win"])}
    for way, gate in itertools.product(WAYS, gates):
        links.update(along(["start", *(["turn", way] if is_turn_first else [way, "turn"]), *gate, "deck"]))

    crowd = along(["deck", *pile]) + [link for card in CARDS for link in along([["deck", *pile][-1], card, "turn"])]
    crowd += [(card, rng.choice({"way": WAYS, "card": CARDS}[kind])) for card in CARDS for kind in also_named]
    limit = 5 + len(way_out) + slack
    check(sorted(links) + crowd, limit, plain_paths(links, limit))


knot_behind_the_deck()
every_card_before_the_deck()
long_detour()
for choices in itertools.product([WAYS[:1], WAYS], [0, 3], [1, 12, 2**62]):
    crowd_behind_the_deck(*choices)
crowd_back_to_the_start()

# There's a row for each parameter of `crowd_back_to_the_turn`.
CHOICES = [
    [True, False],
    [[[]], [["left"], ["right"]]],
    [[], ["a0"], ["z0"], ["z0", "z1", "z2", "z3"]],  # Their names come before the cards', or after.
    [[], ["pile"]],
    [[], ["way"], ["card", "card"], ["way", "card", "card"]],
    [2, 12, 2**62],
]

# Each choice is drawn as often as the others of its row.
for choices in zip(*[rng.sample(row * (12 // len(row)), 12) for row in CHOICES]):
    print(*choices)
    crowd_back_to_the_turn(*choices)
