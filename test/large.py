#!/usr/bin/env python3
"""Counts ten million ballots among sixteen candidates with the built program, $PROGRAM.

The other tests run vector code a lane at a time, on input that fits in one batch. This one uses the
processor's real instructions, and lines that cross from one read to the next.
"""
import json
import os
import random
import subprocess
from collections import Counter

LETTERS = "ABCDEFGHIJKLMNOP"
COPIES = 250

rng = random.Random(1)
rankings = [rng.sample(LETTERS, rng.randint(1, 16)) for _ in range(39_000)]
lines = [rng.choice([""] * 9 + [","]).join(ranking) for ranking in rankings]
lines += ["-"] * 100 + ["ABCA"] * 400 + ["ABQ"] * 500
rng.shuffle(lines)
block = "".join(line + rng.choice(["\n", "\r\n"]) for line in lines)
huge_line = "A" * 5_000_000 + "\n"
cast = COPIES * len(lines) + 1

with open("election.txt", "w", newline="") as file:
    file.writelines(f"candidate {letter}: Name {letter}\n" for letter in LETTERS)
    file.write(f"tie rule: lot\nlot: {LETTERS}\nballots: {cast}\n{huge_line}")
    file.writelines(block for _ in range(COPIES))


def tally(continuing):
    """Counts the ballots afresh. The exhausted ones are under None."""
    favorites = Counter(
        next((choice for choice in ranking if choice in continuing), None) for ranking in rankings
    )
    return Counter({letter: count * COPIES for letter, count in favorites.items()})


def check(withdrawn):
    options = [word for letter in withdrawn for word in ("--withdraw", letter)]
    output = subprocess.check_output([os.environ["PROGRAM"], "--json", *options, "election.txt"])
    report = json.loads(output)
    assert report["cast"] == cast
    assert report["invalid"] == {
        "blank": 100 * COPIES,
        "repeated_candidate": 400 * COPIES + 1,
        "unknown_mark": 500 * COPIES,
    }

    continuing = [letter for letter in LETTERS if letter not in withdrawn]
    for round in report["rounds"]:
        votes = tally(continuing)
        assert round["votes"] == {letter: votes[letter] for letter in continuing}
        assert round["exhausted"] == votes[None]
        assert round["active"] == sum(round["votes"].values())
        assert round["active"] + round["exhausted"] + round["invalid"] == cast
        if round["elected"] is None:
            loser = min(continuing, key=lambda letter: votes[letter])
            continuing.remove(loser)
            gains = tally(continuing) - votes
            assert round["eliminated"] == {
                "candidate": loser,
                "ballots": votes[loser],
                "exhausted": gains.pop(None, 0),
                "to": dict(gains),
            }

    last = report["rounds"][-1]
    assert 2 * last["votes"][report["winner"]] > last["active"]


check(withdrawn="")
check(withdrawn="AHP")
