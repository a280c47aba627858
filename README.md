# runoff

Counts a ranked election of up to sixteen candidates. The last-place candidate goes out in each round, and their ballots pass to the next choice, until someone has a majority of the ballots still in play. It prints every round's totals, transfers and ties, as text or as JSON for a results site.

    stet build -o tmp/runoff
    tmp/runoff samples/chair.txt                 # prints samples/chair.report.txt
    tmp/runoff --json samples/chair.txt          # prints samples/chair.report.json
    tmp/runoff --withdraw B samples/chair.txt    # recounts without B; repeat it for several

With no file it reads standard input. It exits with 0 if someone is elected, 1 if no ballot is in play, 2 if the input can't be counted, and 3 if the report couldn't be written.

## The election file

    title: Chair, 2027
    candidate A: Ada
    candidate B: Bo
    candidate C: Cy
    tie rule: backwards
    lot: CAB
    ballots: 5
    ABC
    BA
    C, B
    A
    -

Only the title is optional. Candidates are lettered in order from A. `ballots:` gives the number cast and ends the header, and a file that has any other number of ballots is refused.

Each ballot is a line of capital letters, first choice first. Spaces, tabs and commas between them are ignored. A ballot is invalid if it's blank (`-`), repeats a candidate, or has any other mark.

| Tie rule | Of those tied for last place, it eliminates |
|-|-|
| `backwards` | whoever had the fewest votes in the previous round, then in the one before, and so on |
| `forwards` | whoever had the fewest votes in round 1, then in round 2, and so on |
| `lot` | whoever is first in `lot:`, which lists every candidate and is drawn before the count |

The lot also settles any tie that the earlier rounds don't.

## The JSON report
Candidates go by their letters, and `candidates` gives their names. Every field is always there, and is null where it doesn't apply.

- The report has `title`, `candidates`, `tie_rule`, `lot`, `cast`, `invalid` (by reason), `withdrawals` (a list of transfers), `rounds` and `winner`.
- A round has `round`, `votes`, `active`, `exhausted`, `invalid` and `majority` as it begins, and then `elected`, `tie` and `eliminated` (a transfer).
- A transfer has the `candidate` who left, their number of `ballots`, how many went `to` each candidate who gained any, and how many were `exhausted`.
- A tie has who it was `between`, the `comparisons` with earlier rounds that narrowed it, and whether it was settled `by_lot`.

## How it works
A ballot is one 64-bit word, with a half byte for each place (src/ballots.stet). When its first choice leaves, a vector lookup finds the next name that stays, and a shuffle removes those before it. Ballots are read and squeezed eight at a time.

Ballots lie in a pile for each candidate, and only the pile of a candidate who leaves is touched. A file of over a megabyte is read on all cores, and most of its ballots never need a pile:

1. A sample is counted, to forecast the order of elimination (src/samples.stet).
2. Each ballot makes its forecast transfers as it's read, and is then dropped. It's only kept if it reaches a candidate whose place in the order is too close to call.
3. The rounds are decided from the totals of all the ballots, never from the sample. If an elimination doesn't fit the forecast (src/forecasts.stet), the file is read again and every ballot is kept.

A pipe can't be sampled, so it's read on one core and every ballot is kept.

## Speed
These are for 100 million ballots among sixteen candidates, on four cores of a Xeon with AVX-512, with the file in the system's cache. `PROGRAM=tmp/runoff bench/load.sh FOLDER` writes and times the first two. A recount takes about as long as a count.

| Election | Time | Memory |
|-|-|-|
| Uneven support, letters run together (1.0 GB) | 0.2 s | 7 MB |
| The same, as a spreadsheet exports it (2.6 GB) | 0.3 s | 7 MB |
| Level support, so that every round is close | 0.7 s | 1 GB |
| A file that its sample misrepresents | 0.7 s | 0.9 GB |
| The first two through a pipe | 2 s and 3.5 s | 0.9 GB |

Each ballot that's kept takes 8 bytes, so one close round can add 100 MB or more. With only AVX2, the first two take twice as long. Lines that are written in some other way, such as `A, B, C` or `A,,B`, go to a plain reader that's over ten times slower.

## What's proved
The rounds always come to an end. Unless a check at run time stops the program before it prints anything:

- In every round, active, exhausted and invalid ballots add up to the number cast, which is the number in the header. Each round's transfer adds up to the eliminated candidate's votes.
- A winner has more than half of the active ballots. Nobody is eliminated while a candidate has that many, and there's no winner only if no ballot is active.
- The eliminated candidate has the fewest votes, and nobody else leaves in that round.
- If anyone is level with them, the count records a tie that names both, and the declared rule puts the eliminated one out first.
- A withdrawn candidate is in no round.

The sums in the first of those hold because they're checked on every call, as below.

## What's checked at run time
- Once the ballots are read, the first choices and the invalid ballots add up to the number read.
- Each transfer adds up to the votes of the candidate who leaves, and fits the forecast that the ballots were read with.
- Before each round, no vote is with a candidate who was eliminated or withdrawn.

## What's only tested
- Removing candidates keeps the order of a voter's other choices. It's tried with all 32,768 sets of names that can leave a full ballot along with its first choice, and on generated rankings.
- Reading the file, and which ballots are invalid. The vector reader is compared with a plain one, and reading on all cores with reading in order.
- A forecast never changes a result. Right and wrong ones are tried on generated elections, against a count that keeps every ballot.
- Each ballot counts for its highest remaining choice, a recount goes as if the withdrawn had never stood, and both reports show what was counted, including each tie. These are compared with a plain count on generated elections, and test/large.py, which needs Python 3, checks the totals and transfers of three elections of ten million ballots.
