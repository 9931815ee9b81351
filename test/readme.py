#!/usr/bin/env python3
"""Runs each whole program in README.md as it's shown, in a new project that adds the package.

The comment after a `Console.print` says what that has to print.
"""
import re
import subprocess
import sys
import tempfile
from pathlib import Path

# Advice that's easy to get wrong, so a whole program has to show it.
ADVICE = ["is Equal", "Frozen.of"]


def stet(folder, *arguments):
    command = ["stet", *arguments]
    return subprocess.run(command, cwd=folder, stdout=subprocess.PIPE, check=True).stdout.decode()


def main():
    readme = Path("README.md").read_text(encoding="utf-8")
    examples = re.findall(r"^```stet\n(.*?)^```$", readme, re.MULTILINE | re.DOTALL)
    programs = [example for example in examples if "fn main(" in example]

    with tempfile.TemporaryDirectory() as work:
        user = Path(work, "user")
        stet(work, "new", "user", "tool", "empty")
        stet(user, "add", Path.cwd(), "local/annotated")
        for program in programs:
            (user / "src/main.stet").write_text(program, encoding="utf-8")
            printed = stet(user, "run", "src/main.stet").splitlines()
            if printed != re.findall(r"Console\.print\(.*\) +// (.*)", program):
                sys.exit(f"{program}\nprinted {printed}")

    for advice in ADVICE:
        if not any(advice in program for program in programs):
            sys.exit(f"no whole program in README.md shows `{advice}`")


main()
