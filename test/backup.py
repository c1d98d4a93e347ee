#!/usr/bin/env python3
"""Runs README.md's steps to copy and restore a store, just as they're printed."""
import itertools
import os
import re
import tempfile

from harness import README, put_program_on_path, shell

SECTION = README.split("## Copying and restoring a store")[1].split("\n## ")[0]
STEPS = "".join(re.findall(r"```sh\n(.*?)```", SECTION, re.DOTALL))
COPY, RESTORE, CHECK, RESTORE_LOST, MOVE_BROKEN = STEPS.splitlines()

TOP = os.getcwd()
put_program_on_path()


def commit(line):
    return f"printf '{line}\\nend\\n' | cardgraph game commit"


def start(layout):
    os.chdir(tempfile.mkdtemp(dir=TOP))
    shell(f"cardgraph game init && {commit('card a')} && {layout}")


LAYOUTS = [
    "true",
    "mv game real && ln -s real game",
    "mkdir 'my disk' && mv game 'my disk/a game' && ln -s \"$PWD/my disk/a game/\" game",
    "mv game real && ln -s real between && ln -s between game",
    "mv game/head game/kept && ln -s \"$PWD/game/kept\" game/head",
]
MISHAPS = [
    commit("delete a"),
    commit("delete a") + " && cardgraph game compact",
    "printf junk > game/head",
    "printf junk > game/log.0",
    commit("delete a") + " && rm game/head",
    "rm game/*",
]


def contents(store):
    return shell(f"cardgraph {store} status && cardgraph {store} export --checks")


# However the store is reached, and whatever happens to it, the backup holds what it held.
for layout, mishap in itertools.product(LAYOUTS, MISHAPS):
    print(layout, "|", mishap)
    start(layout)
    saved, place = contents("game"), os.path.realpath("game")
    shell(COPY)
    shell(mishap)
    assert contents("backup") == saved

    # A second copy under that name mustn't pass for a backup, or spoil the first.
    shell(COPY, exit_code=1)
    assert contents("backup") == saved

    shell(RESTORE)
    assert "cards 1\n" in shell(CHECK)
    assert contents("game") == saved and os.path.realpath("game") == place
    assert shell(commit("card b")) == "committed batch 2\n"
    assert contents("backup") == saved

# The restore step's two limits are as README.md says, and its lines get past each.
for layout in LAYOUTS:
    print(layout, "| the folder is gone, and then it's restored again and again")
    start(layout)
    saved, place = contents("game"), os.path.realpath("game")
    shell(COPY)
    shell(RESTORE_LOST, exit_code=1)
    shell('rm -r "$(realpath game)"')
    shell(RESTORE, exit_code=1)
    shell(RESTORE_LOST)
    assert contents("game") == saved and os.path.realpath("game") == place

    shell(RESTORE)
    shell(RESTORE)
    assert os.path.isdir(f"{place}.broken/{os.path.basename(place)}")
    shell(commit("card b"))
    replaced = contents("game")
    shell(RESTORE, exit_code=1)
    assert contents("game") == replaced

    shell(MOVE_BROKEN)
    shell(RESTORE)
    assert contents("game") == saved and contents(f"'{place}.broken'") == replaced
