#!/usr/bin/env python3
"""Checks that each call in time_calls.stet takes linear time, by counting its work at two sizes.

The count comes from `stet eval --cost`, and doesn't depend on how fast or busy the machine is.
"""
import json
import subprocess
import sys

SMALL, LARGE = 1_000, 16_000

# How much the work for each annotation may rise between those. It would rise by 40% if it were
# n log n, and 16 times if it were quadratic.
MAX_RISE = 1.15


def evaluate(lines):
    command = ["stet", "eval", "test/time_calls.stet", "--cost", "--json", "--for", "5m", *lines]
    report = json.loads(subprocess.run(command, stdout=subprocess.PIPE, check=True).stdout)
    return [line["cases"] for line in report["lines"]]


def main():
    [[listed]] = evaluate(["Call.all"])
    calls = listed["results"][0].strip("[]").split(", ")
    samples = f"Samples.new(each({SMALL}, {LARGE}))"
    setup, *runs = evaluate([f"{samples}.size"] + [f"{samples}.run(:{call})" for call in calls])

    failed = []
    for call, cases in zip(calls, runs, strict=True):
        if [case["results"] for case in cases] != [["true"], ["true"]]:
            sys.exit(f"{call} was wrong or didn't finish: {cases}")

        small = (cases[0]["work"] - setup[0]["work"]) / SMALL
        large = (cases[1]["work"] - setup[1]["work"]) / LARGE
        print(f"{call}: {small:.1f} and then {large:.1f} units of work for each annotation")
        if not 0 < large <= MAX_RISE * small:
            failed.append(call)

    # The samples are built by from_events, annotate and join.
    if setup[1]["work"] / LARGE > MAX_RISE * setup[0]["work"] / SMALL:
        failed.append("building the samples")

    if failed:
        sys.exit(f"not linear: {', '.join(failed)}")


main()
