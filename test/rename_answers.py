#!/usr/bin/env python3
"""Checks the answers after renames and merges among 100,000 cards and a million references."""
import random

from harness import Store

SECONDS = 60  # Each command needs a few. A search for each merge takes many minutes.
CARDS = [f"c{n}" for n in range(100_000)]
RULES = [f"r{n}" for n in range(2_000)]
rng = random.Random(1)

# Every card uses the rule `turn`, the card before it and eight rules. Each rN has a twin, RN.
twins = [rule.upper() for rule in RULES]
rules = RULES + twins
links = [(card, target) for n, card in enumerate(CARDS) for target in ["turn", CARDS[n - 1], *rng.sample(rules, 8)]]
components = [f"rule {rule}" for rule in ["turn", *rules]] + [f"card {card}" for card in CARDS]
game = Store(SECONDS)
game.commit(components + [f"link {card} {target}" for card, target in links] + ["checked-all"])

# Every card leads to R0, so all of them are searched. They keep that reason only if r0 has changed too.
[refusal] = game.commit(["changed R0", "rename R0 r0"], exit_code=1).errors.splitlines()
assert "line 2" in refusal and f"and {len(CARDS) - 5} more;" in refusal
game.commit(["changed r0", "changed R0", "rename R0 r0"])

# These need no search, since every card has seen the rules that go.
merges = [f"rename {twin} {twin.lower()}" for twin in twins[1:]]
game.commit([f"changed {twin}" for twin in twins[1::2]] + ["checked-all"] + merges)
assert game.query("due") == []

game.commit(["changed turn"] + [f"rename {name} new-{name}" for name in ["turn", *RULES, *CARDS]])
assert game.query("due") == [f"new-{card} -> new-turn" for card in sorted(CARDS)]

expected = {f"rule new-{rule}" for rule in ["turn", *RULES]} | {f"card new-{card}" for card in CARDS}
expected |= {f"link new-{card} new-{target.lower()}" for card, target in links}
assert sorted(game.query("export")) == sorted(expected | {"end"})
