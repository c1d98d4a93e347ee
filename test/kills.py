#!/usr/bin/env python3
"""Kills the built program at random moments on a real disk, and checks what survives."""
import os
import random
import subprocess
import time

PROGRAM = os.environ["PROGRAM"]
ROUNDS = 200
rng = random.Random(1)


def run(*arguments):
    return subprocess.run([PROGRAM, "game", *arguments], check=True, capture_output=True, text=True).stdout


def run_and_kill(delay, *arguments):
    process = subprocess.Popen([PROGRAM, "game", *arguments], stdout=subprocess.PIPE, text=True)
    time.sleep(delay)
    process.kill()
    output, _ = process.communicate()
    assert process.returncode in (0, -9), process.returncode
    return output


def write_batch(n):
    """Writes a batch, and returns the lines that it adds to an export."""
    lines = {f"card c{n} {'x' * 3000}", f"rule r{n}"}
    links = {f"link c{n} r{n}", f"link r{n} hub", f"link hub r{n}"}
    with open("batch.txt", "w") as file:
        file.write("\n".join([*lines, *links, "end"]))
    return lines | links


run("init")
with open("batch.txt", "w") as file:
    file.write("rule hub\nend")
started = time.monotonic()
run("commit", "batch.txt")
delay = time.monotonic() - started

committed = {"rule hub", "end"}
outcomes = {"acknowledged": 0, "kept": 0, "dropped": 0}
for n in range(ROUNDS):
    added = write_batch(n)
    is_acknowledged = "committed" in run_and_kill(rng.uniform(0, delay), "commit", "batch.txt")

    # Keep the kills near the end of a commit, however fast this machine is.
    delay *= 0.9 if is_acknowledged else 1.05

    # Whoever opens the store next is killed too.
    run_and_kill(rng.uniform(0, delay), rng.choice(["status", "compact"]))

    found = set(run("export").splitlines())
    assert found == committed | added or (found == committed and not is_acknowledged), n
    outcomes["acknowledged" if is_acknowledged else "dropped" if found == committed else "kept"] += 1
    committed = found

rules = sorted(line for line in committed if line.startswith("rule r"))
expected = ["rule hub"] + [f"{arrow} {rule}" for arrow in ("->", "<-") for rule in rules]
assert run("neighbors", "hub").splitlines() == expected
assert outcomes["acknowledged"] > 0 and outcomes["dropped"] > 0, outcomes

run("compact")
assert len(os.listdir("game")) == 2, os.listdir("game")
print(outcomes)
