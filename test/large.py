#!/usr/bin/env python3
"""Counts up to ten million ballots among sixteen candidates with the built program, $PROGRAM.

The other tests run vector code a lane at a time, and on one thread. This one uses the processor's
real instructions and several numbers of cores, and lines that cross from one read to the next.
"""
import json
import os
import random
import subprocess
from collections import Counter
from decimal import ROUND_HALF_UP, Decimal
from fractions import Fraction

LETTERS = "ABCDEFGHIJKLMNOP"
COPIES = 250
ONE_VOTE = 100_000
CORES = [1, 2, 3, 7, 16]
STRETCH_SIZE = 1 << 20
INVALID = [""] * 100 + ["ABCA"] * 400 + ["ABQ"] * 500

rng = random.Random(1)


def level_ranking():
    """Many rounds are too close to forecast."""
    return rng.sample(LETTERS, rng.randint(1, 16))


def uneven_ranking():
    order = sorted(LETTERS, key=lambda letter: rng.expovariate(0.8 ** LETTERS.index(letter)))
    return order[: rng.randint(1, 16)]


def mixed_line(marks):
    return (rng.choice([""] * 9 + [","]).join(marks) or "-") + rng.choice(["\n", "\r\n"])


def compact_line(marks):
    return ("".join(marks) or "-") + "\n"


def spreadsheet_line(marks):
    return ",".join([*marks] + [""] * (16 - len(marks))) + "\r\n"


def tabbed_line(marks):
    cells = [*marks] or [rng.choice(["", "-"])]
    return spreadsheet_line(cells).replace(",", "\t")


def one_column_line(marks):
    """From exports that were joined. Most unknown marks become a second letter in a cell."""
    row = ",".join(marks)
    if marks == "ABQ":
        row = rng.choice([row, "AB,", "AA,", "A,B C", "ABC\t"])
    if len(marks) != 1:
        row = f'"{row}"'
    return ("\ufeff" if rng.randrange(100) == 0 else "") + row + "\r\n"


def padded_line(marks):
    return ",".join(marks).ljust(31, ",") + "\n"


def weakest_first(lines):
    """If these fill a stretch of the file, a sample only sees the votes for those who go out."""
    assert len("".join(lines)) == STRETCH_SIZE
    lines.sort(reverse=True)


def write_election(rankings, line_of, arrange, seats=1):
    """Returns the number of ballots cast."""
    lines = [line_of(marks) for marks in rankings + INVALID]
    arrange(lines)
    block = "".join(lines)
    huge_line = "A" * (5 * STRETCH_SIZE - 1) + "\n"
    cast = COPIES * len(lines) + 1
    with open("election.txt", "w", encoding="utf-8", newline="") as file:
        file.writelines(f"candidate {letter}: Name {letter}\n" for letter in LETTERS)
        if seats > 1:
            file.write(f"seats: {seats}\n")
        file.write(f"tie rule: lot\nlot: {LETTERS}\nballots: {cast}\n{huge_line}")
        file.writelines(block for _ in range(COPIES))
    return cast


def tally(rankings, continuing):
    """Counts the ballots afresh. The exhausted ones are under None."""
    favorites = Counter(
        next((choice for choice in ranking if choice in continuing), None) for ranking in rankings
    )
    return Counter({letter: count * COPIES for letter, count in favorites.items()})


def ways_to_count(withdrawn):
    """By the file's name, as standard input, through a pipe and on each number of cores."""
    command = '"$PROGRAM" --json' + "".join(f" --withdraw {letter}" for letter in withdrawn)
    ways = [f"{command} election.txt", f"{command} < election.txt", f"cat election.txt | {command}"]
    return ways + [f"STET_CORES={cores} {command} election.txt" for cores in CORES]


def run(withdrawn):
    """A board's votes are returned in hundred-thousandths."""
    ways = ways_to_count(withdrawn)
    [output, *others] = [subprocess.check_output(way, shell=True) for way in ways]
    for way, other in zip(ways[1:], others):
        assert other == output, f"{way} gives another report"
    return json.loads(output, parse_float=lambda votes: int(Fraction(votes) * ONE_VOTE))


def check(rankings, cast, withdrawn):
    report = run(withdrawn)
    assert report["cast"] == cast
    assert report["invalid"] == {
        "blank": 100 * COPIES,
        "repeated_candidate": 400 * COPIES + 1,
        "unknown_mark": 500 * COPIES,
    }

    continuing = [letter for letter in LETTERS if letter not in withdrawn]
    for round in report["rounds"]:
        votes = tally(rankings, continuing)
        assert round["votes"] == {letter: votes[letter] for letter in continuing}
        assert round["exhausted"] == votes[None]
        assert round["active"] == sum(round["votes"].values())
        assert round["active"] + round["exhausted"] + round["invalid"] == cast
        if round["elected"] is None:
            loser = min(continuing, key=lambda letter: votes[letter])
            continuing.remove(loser)
            gains = tally(rankings, continuing) - votes
            assert round["eliminated"] == {
                "candidate": loser,
                "ballots": votes[loser],
                "exhausted": gains.pop(None, 0),
                "to": dict(gains),
            }

    last = report["rounds"][-1]
    assert 2 * last["votes"][report["winner"]] > last["active"]


def move(piles, votes, letter, hopefuls, kept=0):
    """Moves a candidate's ballots one by one, and returns the transfer that should be reported."""
    pile, total, gains = piles.pop(letter), votes.pop(letter), Counter()
    for ranking, value in pile:
        if kept:
            value = value * (total - kept) // total
        to = next((choice for choice in ranking if choice in hopefuls), None)
        gains[to] += value * COPIES
        if to:
            piles[to].append((ranking, value))
            votes[to] += value * COPIES
    if kept:
        votes[letter] = kept
    return {
        "candidate": letter,
        "ballots": len(pile) * COPIES,
        "votes": total - kept,
        "to": {to: gain for to, gain in gains.items() if to and gain},
        "exhausted": gains[None],
        "lost": total - kept - sum(gains.values()),
    }


def check_board(rankings, cast, seats, withdrawn):
    report = run(withdrawn)
    piles = {name: [(each, ONE_VOTE) for each in rankings if each[0] == name] for name in LETTERS}
    votes = {letter: len(pile) * COPIES * ONE_VOTE for letter, pile in piles.items()}
    hopefuls, winners = [letter for letter in LETTERS if letter not in withdrawn], []
    assert report["withdrawals"] == [move(piles, votes, letter, hopefuls) for letter in withdrawn]
    assert report["quota"] == sum(map(len, piles.values())) * COPIES // (seats + 1) + 1
    quota = report["quota"] * ONE_VOTE

    for round in report["rounds"]:
        assert round["votes"] == votes
        assert round["active"] == sum(votes.values())
        assert round["active"] + round["exhausted"] + round["invalid"] == cast * ONE_VOTE
        winners += [letter for letter in hopefuls if votes[letter] >= quota]
        hopefuls = [letter for letter in hopefuls if letter not in winners]
        is_last = len(winners) == seats or len(winners + hopefuls) <= seats
        assert is_last == (round is report["rounds"][-1])
        if is_last:
            break
        leader = max(sorted(votes), key=votes.get)
        if votes[leader] > quota:
            assert round["surplus"] == move(piles, votes, leader, hopefuls, quota)
        else:
            loser = min(hopefuls, key=votes.get)
            hopefuls.remove(loser)
            assert round["eliminated"] == move(piles, votes, loser, hopefuls)

    assert report["winners"] == (winners + hopefuls)[:seats]


def check_decimals(places):
    """The half that goes down is the exhausted total's, so that each round still adds up."""
    command = '"$PROGRAM" --json election.txt'
    expected = json.loads(
        subprocess.check_output(command, shell=True),
        parse_float=lambda votes: Decimal(votes).quantize(Decimal(10) ** -places, ROUND_HALF_UP),
    )
    for round in expected["rounds"]:
        round["exhausted"] = expected["cast"] - round["active"] - round["invalid"]
    output = subprocess.check_output(f"{command} --decimals {places}", shell=True)
    assert json.loads(output, parse_float=Decimal) == expected


def check_without_last_byte():
    os.truncate("election.txt", os.path.getsize("election.txt") - 1)
    for way in ways_to_count(withdrawn=""):
        result = subprocess.run(way, shell=True, capture_output=True)
        assert (result.returncode, result.stdout) == (2, b""), f"{way} counts a file that's cut"
        assert b"no line ending" in result.stderr


for any_ranking, size, line_of, arrange in [
    (level_ranking, 39_000, mixed_line, rng.shuffle),
    (uneven_ranking, 39_000, compact_line, rng.shuffle),
    (uneven_ranking, 39_000, spreadsheet_line, rng.shuffle),
    (uneven_ranking, 39_000, tabbed_line, rng.shuffle),
    (uneven_ranking, 39_000, one_column_line, rng.shuffle),
    (uneven_ranking, STRETCH_SIZE // 32 - len(INVALID), padded_line, weakest_first),
]:
    rankings = [any_ranking() for _ in range(size)]
    cast = write_election(rankings, line_of, arrange)
    check(rankings, cast, withdrawn="")
    check(rankings, cast, withdrawn="AHP")

check_without_last_byte()

for any_ranking, seats in [(level_ranking, 5), (uneven_ranking, 12)]:
    rankings = [any_ranking() for _ in range(39_000)]
    cast = write_election(rankings, compact_line, rng.shuffle, seats)
    check_board(rankings, cast, seats, withdrawn="")
    check_board(rankings, cast, seats, withdrawn="AHP")
    check_decimals(places=0)
    check_decimals(places=2)
