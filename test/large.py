#!/usr/bin/env python3
"""Runs each command on a store far larger than a real prototype, and prints the times."""
import math
import random

from harness import Store

CARDS, RULES, RULES_PER_CARD = 100_000, 1_000, 8
KNOT = 11  # rules that all refer to each other
rng = random.Random(1)

# Every card uses the rule `turn`, some other rules, and the next card, so the cards make a chain.
components = ["rule turn"] + [f"rule r{n} Rule {n}." for n in range(RULES)]
components += [f"card c{n} The text of card number {n}." for n in range(CARDS)]
components += [f"rule k{n}" for n in range(KNOT)]
links = [f"link c{n} turn" for n in range(CARDS)]
links += [f"link c{n} c{n + 1}" for n in range(CARDS - 1)]
links += [f"link c{n} r{r}" for n in range(CARDS) for r in rng.sample(range(RULES), RULES_PER_CARD)]
links += [f"link k{a} k{b}" for a in range(KNOT) for b in range(KNOT) if a != b]

game = Store()
assert game.commit(components + links).output == "committed batch 1\n"
assert game.commit(["card extra", "link extra turn", "delete extra"]).output == "committed batch 2\n"
assert game.query("status") == ["batches 2", f"cards {CARDS}", f"rules {RULES + KNOT + 1}", f"references {len(links)}"]
assert len(game.query("neighbors", "turn")) == 1 + CARDS
assert len(game.query("affected", "turn")) == CARDS
assert len(game.query("paths", "c0", "turn", "--max", "100")) == 100

chain = " -> ".join(f"c{n}" for n in range(CARDS))
assert game.query("paths", "c0", f"c{CARDS - 1}", "--max", str(CARDS - 1)) == [chain]
assert game.query("paths", "c0", f"c{CARDS - 1}", "--max", str(CARDS - 2)) == []

paths = game.query("paths", "k0", "k1", "--max", str(2**63 - 1))
assert len(paths) == len(set(paths)) == sum(math.perm(KNOT - 2, between) for between in range(KNOT - 1))

game.run("compact")
assert sorted(game.query("export")) == sorted(components + links + ["end"])
