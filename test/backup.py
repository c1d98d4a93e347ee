#!/usr/bin/env python3
"""Runs README.md's steps to copy and restore a store, just as they're printed."""
import itertools
import os
import pathlib
import subprocess
import tempfile

README = (pathlib.Path(__file__).resolve().parent.parent / "README.md").read_text()
STEPS = README.split("## Copying and restoring a store")[1].split("```sh\n")[1].split("```")[0]
COPY, RESTORE, CHECK = STEPS.splitlines()

TOP = os.getcwd()
os.symlink(os.environ["PROGRAM"], "cardgraph")
os.environ["PATH"] = TOP + os.pathsep + os.environ["PATH"]


def run(command, exit_code=0):
    done = subprocess.run(command, shell=True, capture_output=True, text=True)
    assert done.returncode == exit_code, (command, done.returncode, done.stderr)
    return done.stdout


def commit(line):
    return f"printf '{line}\\nend\\n' | cardgraph game commit"


def start(layout):
    os.chdir(tempfile.mkdtemp(dir=TOP))
    run(f"cardgraph game init && {commit('card a')} && {layout}")


LAYOUTS = [
    "true",
    "mv game real && ln -s real game",
    "mkdir 'my disk' && mv game 'my disk/a game' && ln -s \"$PWD/my disk/a game/\" game",
    "mv game real && ln -s real between && ln -s between game",
    "mv game/head game/kept && ln -s \"$PWD/game/kept\" game/head",
]
MISHAPS = [
    commit("delete a"),
    commit("delete a") + " && cardgraph game compact",
    "printf junk > game/head",
    "printf junk > game/log.0",
    "rm game/*",
]


def contents(store):
    return run(f"cardgraph {store} status && cardgraph {store} export --checks")


# However the store is reached, and whatever happens to it, the backup holds what it held.
for layout, mishap in itertools.product(LAYOUTS, MISHAPS):
    print(layout, "|", mishap)
    start(layout)
    saved, place = contents("game"), os.path.realpath("game")
    run(COPY)
    run(mishap)
    assert contents("backup") == saved

    # A second copy under that name mustn't pass for a backup, or spoil the first.
    run(COPY, exit_code=1)
    assert contents("backup") == saved

    run(RESTORE)
    assert "cards 1\n" in run(CHECK)
    assert contents("game") == saved and os.path.realpath("game") == place
    run(commit("card b"))
    assert contents("backup") == saved
