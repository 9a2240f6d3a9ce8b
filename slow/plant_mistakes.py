#!/usr/bin/env python3
"""Plants each mistake of mistakes.txt in a copy of the project, and expects its check to fail.

Run it from the project's top. Give it a word to plant only the mistakes in files that have it.
"""
import shutil
import subprocess
import sys
import tempfile
from concurrent.futures import ThreadPoolExecutor
from pathlib import Path


def read_mistakes():
    text = Path("slow/mistakes.txt").read_text()
    for paragraph in text.strip().split("\n\n"):
        if paragraph.startswith("#"):
            continue
        heading, right, wrong = paragraph.split("\n")
        file, check = heading.split(" -> ")
        yield file, check, right[2:], wrong[2:]


def run(project, *arguments):
    return subprocess.run(["stet", *arguments], cwd=project, capture_output=True).returncode


def passes(project, check):
    command = "test" if check.endswith(".tests") else "prove"
    return run(project, command, f"site/src/{check}") == 0


def plant(mistake):
    file, check, right, wrong = mistake
    with tempfile.TemporaryDirectory() as folder:
        project = Path(folder) / "project"
        shutil.copytree(".", project, ignore=shutil.ignore_patterns(".git", "tmp", "dist"))
        source = project / "site/src" / file
        text = source.read_text()
        if text.count(right) != 1:
            return "OUT OF DATE"
        source.write_text(text.replace(right, wrong))
        if run(project, "check") != 0:
            return "DOESN'T COMPILE"
        return "MISSED" if passes(project, check) else "caught"


def main():
    word = sys.argv[1] if len(sys.argv) > 1 else ""
    mistakes = [mistake for mistake in read_mistakes() if word in mistake[0]]

    # A check that fails anyway would seem to catch everything.
    for check in sorted({mistake[1] for mistake in mistakes}):
        if not passes(".", check):
            sys.exit(f"{check} fails with nothing planted")

    caught = 0
    with ThreadPoolExecutor(2) as pool:
        for (file, _, right, _), verdict in zip(mistakes, pool.map(plant, mistakes)):
            print(f"{verdict}: {file}: {right}", flush=True)
            caught += verdict == "caught"
    print(f"{caught} of {len(mistakes)} were caught")
    sys.exit(0 if caught == len(mistakes) else 1)


main()
