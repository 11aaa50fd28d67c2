#!/usr/bin/env python3
"""Kills the built program, $PROGRAM, again and again, while senders resend, a collector works and
records are spoiled."""
import os
import random
import subprocess
import time

PROGRAM = os.environ["PROGRAM"]
SENDERS = ["courts", "police", "tax"]
PER_SERIES = 60
ENDINGS = ["", ".xml", ".json", ".pdf", ".asice"]
rng = random.Random(1)

order = {s: [f"{s}.{series}.{n}" for series in (1, 2) for n in range(1, PER_SERIES + 1)] for s in SENDERS}
everything = [name for s in SENDERS for name in order[s] + [f"{s}.1.{PER_SERIES + 1}.end"]]
endings = {name: rng.choice(ENDINGS) for s in ("police", "tax") for name in order[s]}  # courts uses none.
unanswered = set(everything)
collected = {s: [] for s in SENDERS}
spoiled = set()  # These senders have a record that hasn't been repaired yet.


def send(name):
    with open("box/spool/.new", "w") as file:
        file.write("" if name.endswith(".end") else name)
    os.rename("box/spool/.new", f"box/spool/{name}" + endings.get(name, ""))


def visible(folder):
    return sorted(name for name in os.listdir(f"box/{folder}") if not name.startswith("."))


def read_receipts():
    for name in visible("outbox"):
        if name.endswith(".receipt"):
            unanswered.discard(name.removesuffix(".receipt"))
            os.remove(f"box/outbox/{name}")


def collect():
    # A listing that overlaps two releases may show only the later one. The next has both.
    seen = set(visible("collection"))
    for name in visible("collection"):
        sender = name.split(".")[0]
        if any(other >= name and other.startswith(f"{sender}.") for other in seen):
            with open(f"box/collection/{name}") as file:
                text = file.read()
            assert name[len(f"{sender}.000001.000000000001"):] == endings.get(text, ""), (name, text)
            collected[sender].append(text)
            os.remove(f"box/collection/{name}")


def read_record(path):
    if os.path.exists(path):
        with open(path, "rb") as file:
            return file.read()


def spoil_a_record():
    sender = rng.choice(SENDERS)
    paths = [f"box/{folder}/{sender}" for folder in ("memory", "mirror")]
    first, second = map(read_record, paths)
    if first == second:
        spoiled.discard(sender)
    if sender in spoiled or first is None or second is None:
        return

    spoiled.add(sender)
    path = rng.choice(paths)
    if rng.random() < 0.5:
        os.remove(path)
    else:
        os.truncate(path, rng.randrange(os.path.getsize(path)))


subprocess.run([PROGRAM, "init", "box"], check=True)
deadline = time.monotonic() + 50
kills = 0
while unanswered and time.monotonic() < deadline:
    # The early numbers go first, roughly, so that there's something to release in most rounds.
    waiting = sorted(unanswered, key=lambda name: [int(n) for n in name.split(".")[1:3]])[:15]
    for name in rng.sample(waiting, min(5, len(waiting))) + rng.sample(everything, 1):
        send(name)

    receivers = [subprocess.Popen([PROGRAM, command, "box"], stderr=subprocess.DEVNULL) for command in ("watch", "run")]
    try:
        stop = time.monotonic() + rng.uniform(0, 0.03)
        while time.monotonic() < stop:
            collect()
    finally:
        for receiver in receivers:
            receiver.kill()
            receiver.wait()

    kills += 1
    spoil_a_record()
    read_receipts()

# On a slow disk some may be left. What has a receipt isn't sent again, so a loss would show.
for name in unanswered:
    send(name)
subprocess.run([PROGRAM, "run", "box"], check=True, stderr=subprocess.DEVNULL)
read_receipts()
collect()

assert not unanswered, unanswered
assert collected == order, collected
for folder in ("spool", "held", "collection", "outbox", "refused"):
    assert not os.listdir(f"box/{folder}"), (folder, os.listdir(f"box/{folder}"))
print(f"{kills} rounds of kills")
