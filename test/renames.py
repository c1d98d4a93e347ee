#!/usr/bin/env python3
"""Renames and merges among 100,000 cards and a million references, and prints the times."""
import os
import random
import subprocess
import time

PROGRAM = os.environ["PROGRAM"]
SECONDS = 60  # Each command needs a few. A search for each merge takes many minutes.
CARDS = [f"c{n}" for n in range(100_000)]
RULES = [f"r{n}" for n in range(2_000)]
rng = random.Random(1)


def run(*arguments, batch=None, exit_code=0):
    started = time.monotonic()
    text = None if batch is None else "\n".join(batch + ["end"])
    done = subprocess.run([PROGRAM, "game", *arguments], input=text, timeout=SECONDS, capture_output=True, text=True)
    print(f"{time.monotonic() - started:5.2f} s  {' '.join(arguments)}")
    assert done.returncode == exit_code, done.stderr
    return (done.stderr if exit_code else done.stdout).splitlines()


# Every card uses the rule `turn`, the card before it and eight rules. Each rN has a twin, RN.
twins = [rule.upper() for rule in RULES]
rules = RULES + twins
links = [(card, target) for n, card in enumerate(CARDS) for target in ["turn", CARDS[n - 1], *rng.sample(rules, 8)]]
components = [f"rule {rule}" for rule in ["turn", *rules]] + [f"card {card}" for card in CARDS]
run("init")
run("commit", batch=components + [f"link {card} {target}" for card, target in links] + ["checked-all"])

# Every card leads to R0, so all of them are searched. They keep that reason only if r0 has changed too.
[refusal] = run("commit", batch=["changed R0", "rename R0 r0"], exit_code=1)
assert "line 2" in refusal and f"and {len(CARDS) - 5} more;" in refusal
run("commit", batch=["changed r0", "changed R0", "rename R0 r0"])

# These need no search, since every card has seen the rules that go.
merges = [f"rename {twin} {twin.lower()}" for twin in twins[1:]]
run("commit", batch=[f"changed {twin}" for twin in twins[1::2]] + ["checked-all"] + merges)
assert run("due") == []

run("commit", batch=["changed turn"] + [f"rename {name} new-{name}" for name in ["turn", *RULES, *CARDS]])
assert run("due") == [f"new-{card} -> new-turn" for card in sorted(CARDS)]

expected = {f"rule new-{rule}" for rule in ["turn", *RULES]} | {f"card new-{card}" for card in CARDS}
expected |= {f"link new-{card} new-{target.lower()}" for card, target in links}
assert sorted(run("export")) == sorted(expected | {"end"})
