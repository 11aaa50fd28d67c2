#!/usr/bin/env python3
"""Kills `reject` and `reopen` in the built program, $PROGRAM, and then rolls a record back."""
import os
import random
import shutil
import subprocess
import time
from pathlib import Path

PROGRAM = os.environ["PROGRAM"]
STRAYS = [f"a.2.{n}" for n in range(1, 6)]
rng = random.Random(1)


def inbox(command, *operands):
    return subprocess.run([PROGRAM, command, "box", *operands], check=True, capture_output=True).stdout


def contents():
    """Returns the files that anyone else can see, and the names of the held ones."""
    folders = ("spool", "held", "collection", "outbox", "refused")
    return {str(path): path.read_bytes() for name in folders for path in Path("box", name).iterdir()}


def start_afresh():
    shutil.rmtree("box")
    shutil.copytree("start", "box")


inbox("init")
for name in STRAYS:
    Path("box/spool", name).write_text(name)
Path("box/spool/a.1.2.end").touch()
inbox("run")
shutil.copytree("box", "start")
standing = (inbox("status"), contents())

for command, *operands in (["reject", "a", "2.1-2.end"], ["reopen", "a", "1"]):
    start_afresh()
    began = time.monotonic()
    inbox(command, *operands)
    duration = time.monotonic() - began
    taken_back = (inbox("status"), contents())
    assert taken_back[0] != standing[0]

    deadline = time.monotonic() + 15
    for _ in range(100):
        if time.monotonic() > deadline:
            break

        start_afresh()
        process = subprocess.Popen([PROGRAM, command, "box", *operands], stderr=subprocess.DEVNULL)
        time.sleep(rng.uniform(0, duration))
        process.kill()
        process.wait()

        shown = inbox("status")
        folder = rng.choice(["memory", "mirror"])
        shutil.copy(f"start/{folder}/a", f"box/{folder}/a")
        inbox("run")
        assert (shown, contents()) in (standing, taken_back), (command, shown, contents())
        assert inbox("status") == shown
