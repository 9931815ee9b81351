#!/usr/bin/env python3
"""Checks README.md's advice that excerpts share a Frozen annotation, however large it is.

The memory is counted by `stet eval --cost`, so it doesn't depend on the machine.
"""
import json
import subprocess
import sys

LINES, LARGE = 10_000, 100_000

PLAIN = f'Annotated<Frozen<Text>>(List.filled({LINES}, "line").join("\\n"))'
TEXT = f'{PLAIN}.annotate(Frozen.of("x".repeat(each(1, {LARGE}))))'
CUTS = ["lines()", 'split("\\n")', f"slices(List.filled({LINES}, Range(0, 4)))"]


def main():
    for cut in CUTS:
        command = ["stet", "eval", "annotated.stet", "--cost", "--json", f"{TEXT}.{cut}.size"]
        report = json.loads(subprocess.run(command, stdout=subprocess.PIPE, check=True).stdout)
        small, large = report["lines"][0]["cases"]
        if not small["results"] == large["results"] == [str(LINES)]:
            sys.exit(f"{cut} was wrong or didn't finish: {report}")

        extra = large["peak_bytes"] - small["peak_bytes"]
        print(f"{cut}: {extra} more bytes for an annotation of {LARGE}")
        if extra > 2 * LARGE:
            sys.exit(f"{cut} copied the annotation")


main()
