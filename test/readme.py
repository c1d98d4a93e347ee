#!/usr/bin/env python3
"""Runs README.md's examples in order, and checks that each command prints what's shown."""
import re

from harness import README, put_program_on_path, shell

SESSION = "".join(re.findall(r"```console\n(.*?)```", README, re.DOTALL))
EXAMPLES = re.split(r"^\$ ", SESSION, flags=re.MULTILINE)[1:]
assert EXAMPLES

put_program_on_path()
for example in EXAMPLES:
    command, ending, shown = example.partition("\nEND\n" if "<<END" in example else "\n")
    assert shell(command + ending) == shown, command
