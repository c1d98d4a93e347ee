#!/usr/bin/env python3
"""Runs README.md's steps to copy and restore a store, just as they're printed."""
import os
import pathlib
import subprocess
import tempfile

README = (pathlib.Path(__file__).resolve().parent.parent / "README.md").read_text()
STEPS = README.split("## Copying and restoring a store")[1].split("```sh\n")[1].split("```")[0]
COPY, RESTORE, CHECK = STEPS.splitlines()

TOP = os.getcwd()
os.symlink(os.environ["PROGRAM"], "cardgraph")
os.environ["PATH"] = TOP + os.pathsep + os.environ["PATH"]


def run(command, exit_code=0):
    done = subprocess.run(command, shell=True, capture_output=True, text=True)
    assert done.returncode == exit_code, (command, done.returncode, done.stderr)
    return done.stdout


def commit(line):
    return f"printf '{line}\\nend\\n' | cardgraph game commit"


def start(layout):
    os.chdir(tempfile.mkdtemp(dir=TOP))
    run(f"cardgraph game init && {commit('card a')} && {layout}")


start("mv game real && ln -s real game")
run(COPY)
run(commit("delete a"))
run(RESTORE)
assert "cards 1\n" in run(CHECK)
