#!/usr/bin/env python3
"""Runs README.md's steps to copy and restore a store, just as they're printed."""
import itertools
import os
import pathlib
import tempfile

from harness import PROGRAM, run

README = (pathlib.Path(__file__).resolve().parent.parent / "README.md").read_text()
STEPS = README.split("## Copying and restoring a store")[1].split("```sh\n")[1].split("```")[0]
COPY, RESTORE, CHECK = STEPS.splitlines()

TOP = os.getcwd()
os.symlink(PROGRAM, "cardgraph")
os.environ["PATH"] = TOP + os.pathsep + os.environ["PATH"]


def shell(line, exit_code=0):
    return run(["sh", "-c", line], exit_code=exit_code).output


def commit(line):
    return f"printf '{line}\\nend\\n' | cardgraph game commit"


def start(layout):
    os.chdir(tempfile.mkdtemp(dir=TOP))
    shell(f"cardgraph game init && {commit('card a')} && {layout}")


LAYOUTS = [
    "true",
    "mv game real && ln -s real game",
    "mkdir 'my disk' && mv game 'my disk/a game' && ln -s \"$PWD/my disk/a game/\" game",
    "mv game real && ln -s real between && ln -s between game",
    "mv game/head game/kept && ln -s \"$PWD/game/kept\" game/head",
]
MISHAPS = [
    commit("delete a"),
    commit("delete a") + " && cardgraph game compact",
    "printf junk > game/head",
    "printf junk > game/log.0",
    commit("delete a") + " && rm game/head",
    "rm game/*",
]


def contents(store):
    return shell(f"cardgraph {store} status && cardgraph {store} export --checks")


# However the store is reached, and whatever happens to it, the backup holds what it held.
for layout, mishap in itertools.product(LAYOUTS, MISHAPS):
    print(layout, "|", mishap)
    start(layout)
    saved, place = contents("game"), os.path.realpath("game")
    shell(COPY)
    shell(mishap)
    assert contents("backup") == saved

    # A second copy under that name mustn't pass for a backup, or spoil the first.
    shell(COPY, exit_code=1)
    assert contents("backup") == saved

    shell(RESTORE)
    assert "cards 1\n" in shell(CHECK)
    assert contents("game") == saved and os.path.realpath("game") == place
    assert shell(commit("card b")) == "committed batch 2\n"
    assert contents("backup") == saved
