#!/usr/bin/env python3
"""Plants each mistake in mistakes.txt in a copy of the project, and expects a test to fail.

Arguments choose the files to plant in, as in `slow/plant_mistakes.py summary.stet`.
"""
import re
import shutil
import subprocess
import sys
import tempfile
from concurrent.futures import ThreadPoolExecutor
from pathlib import Path

PROJECT = Path(__file__).resolve().parent.parent


def read_groups():
    """Yields a file, the tests that cover it, and its mistakes as (right, wrong) pairs."""
    text = re.sub(r"(?m)^ *#.*\n", "", (PROJECT / "slow/mistakes.txt").read_text())
    for block in text.strip().split("\n\n"):
        heading, *lines = block.splitlines()
        name, tests = heading.split(": ")
        yield name, tests.split(), [line.strip().split(" ~> ") for line in lines]


def outcome(copy, tests):
    for test in tests:
        command = ["stet", "test", f"site/src/{test}"]
        run = subprocess.run(command, cwd=copy, capture_output=True, text=True, timeout=900)
        if run.returncode != 0:
            # Code that doesn't compile says nothing about the tests.
            has_failed = re.search(r"\.tests:\d+: failed", run.stdout + run.stderr)
            return "caught" if has_failed else "DIDN'T RUN"
    return "MISSED"


def plant_group(group):
    """Returns whether each of a file's mistakes was caught."""
    name, tests, mistakes = group
    with tempfile.TemporaryDirectory() as folder:
        copy = Path(folder) / "project"
        shutil.copytree(PROJECT, copy, ignore=shutil.ignore_patterns(".git", "tmp", "dist", "out"))
        if outcome(copy, tests) != "MISSED":
            print(f"The tests of {name} fail with nothing planted.", flush=True)
            return [False] * len(mistakes)

        file = copy / "site/src" / name
        source = file.read_text()
        caught = []
        for right, wrong in mistakes:
            file.write_text(source.replace(right, wrong))
            verdict = outcome(copy, tests) if source.count(right) == 1 else "NO ONE PLACE FOR"
            print(f"{verdict} {name}: {right} ~> {wrong}", flush=True)
            caught.append(verdict == "caught")
        return caught


groups = [group for group in read_groups() if group[0].endswith(tuple(sys.argv[1:]) or "")]
with ThreadPoolExecutor(2) as pool:
    results = sum(pool.map(plant_group, groups), [])
print(f"{sum(results)} of {len(results)} mistakes were caught.")
sys.exit(0 if results and all(results) else 1)
