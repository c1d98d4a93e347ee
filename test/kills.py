#!/usr/bin/env python3
"""Kills the built program at random moments on a real disk, and checks what survives."""
import os
import random
import time

from harness import Store, batch_of

ROUNDS = 200
rng = random.Random(1)
game = Store()


def run_and_kill(delay, *arguments):
    process = game.start(*arguments)
    time.sleep(delay)
    process.kill()
    output, _ = process.communicate()
    assert process.returncode in (0, -9), process.returncode
    return output


def write_batch(n):
    """Writes a batch, and returns the lines that it adds to an export."""
    lines = {f"card c{n} {'x' * 3000}", f"rule r{n}"}
    links = {f"link c{n} r{n}", f"link r{n} hub", f"link hub r{n}"}
    with open("batch.txt", "w") as file:
        file.write(batch_of([*lines, *links]))
    return lines | links


delay = game.commit(["rule hub"]).seconds
committed = {"rule hub", "end"}
outcomes = {"acknowledged": 0, "kept": 0, "dropped": 0}
for n in range(ROUNDS):
    added = write_batch(n)
    is_acknowledged = "committed" in run_and_kill(rng.uniform(0, delay), "commit", "batch.txt")

    # Keep the kills near the end of a commit, however fast this machine is.
    delay *= 0.9 if is_acknowledged else 1.05

    # Whoever opens the store next is killed too.
    run_and_kill(rng.uniform(0, delay), rng.choice(["status", "compact"]))

    found = set(game.query("export"))
    assert found == committed | added or (found == committed and not is_acknowledged), n
    outcomes["acknowledged" if is_acknowledged else "dropped" if found == committed else "kept"] += 1
    committed = found

rules = sorted(line for line in committed if line.startswith("rule r"))
expected = ["rule hub"] + [f"{arrow} {rule}" for arrow in ("->", "<-") for rule in rules]
assert game.query("neighbors", "hub") == expected
assert outcomes["acknowledged"] > 0 and outcomes["dropped"] > 0, outcomes

game.run("compact")
assert len(os.listdir(game.folder)) == 2, os.listdir(game.folder)
print(outcomes)
