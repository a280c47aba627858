# runoff

runoff counts an association's ranked election, in which each voter puts up to sixteen candidates in order of preference. The candidate in last place goes out in each round, and their ballots pass to the next choice, until someone has a majority of the ballots still in play. It can also fill several seats on a board, by single transferable vote.

It prints every round's totals, transfers and ties, as text for members or as JSON for a results site. The counting itself is proved to follow the rules, while handling files and printing the report are only tested. [What's proved](#whats-proved) says just where that line falls.

## A first election
An election is a text file that names the candidates, says how ties are settled, and then has a line for each ballot. This one is samples/treasurer.txt.

    title: Treasurer, 2027
    candidate A: Ada
    candidate B: Bo
    candidate C: Cy
    tie rule: backwards
    lot: CAB
    ballots: 6
    ABC
    A
    BA
    BC
    CB
    -

The first voter ranks Ada, then Bo, then Cy. The second ranks only Ada, and the last has left the ballot blank. To count it, build the program and give it the file:

    stet build -o tmp/runoff
    tmp/runoff samples/treasurer.txt

It prints this report:

    Treasurer, 2027
    Ballots cast: 6
    Invalid: 1 blank, 0 with a repeated candidate, 0 with an unknown mark
    Tie rule: earlier rounds from the latest backwards, then the lot C, A, B

    Round 1
      Ada (A)    2
      Bo (B)     2
      Cy (C)     1
      Active     5
      Exhausted  0
      Invalid    1
      Cast       6
    Nobody has the 3 needed for a majority.
    Cy (C) is eliminated, with 1 ballot to transfer:
      to Bo (B)  1

    Round 2
      Ada (A)    2
      Bo (B)     3
      Active     5
      Exhausted  0
      Invalid    1
      Cast       6
    Bo (B) is elected, with a majority of the active ballots.

    Rounds with a tie: none

Cy is last in round 1, so the ballot `CB` passes to Bo, who then has three of the five. A ballot is *active* while it counts for someone, and is *exhausted* once everyone that it ranks is out. An *invalid* one, such as the blank, never counts for anyone. In every round, the three add up to the number cast.

## Running a count
The command is `runoff [--json] [--decimals N] [--withdraw LETTER]... [FILE]`. With no file, it reads standard input.

- `--json` prints [the JSON report](#the-json-report) in place of the text.
- `--withdraw B`, or `-w B`, recounts as if B had never stood. It takes a letter and never a name, and you can repeat it to withdraw several candidates.
- `--decimals 2` shows a board's votes with [fewer decimal places](#fewer-decimal-places).

The program exits with 0 if every seat is filled, 1 if any is left empty, 2 if the input can't be counted, and 3 if the report couldn't be written.

There are longer elections to try in samples/, beside their reports:

    tmp/runoff samples/chair.txt           # prints samples/chair.report.txt
    tmp/runoff --json samples/chair.txt    # prints samples/chair.report.json
    tmp/runoff samples/board.txt           # prints samples/board.report.txt

## Writing an election file
The lines down to `ballots:` are the header. Of those in the election above, only the title is optional. Candidates are lettered in order from A. `ballots:` gives the number cast, and a file that has any other number of ballots is refused.

Each ballot is a line of capital letters, with the first choice first. They may be run together, as in `ABC`, or set apart by spaces, commas or tabs. A ballot is invalid as a whole if it's blank, repeats a candidate, or has any other mark, as `A;B` and `A=B` do. One with several mistakes is reported under the first from the left.

The last line needs a line ending, like the others. If your ballots come from a spreadsheet, read [the finer points](#finer-points-of-the-input) too.

### Ties
`tie rule:` says who goes out when several candidates are level in last place. `lot:` lists every candidate, in an order that you draw before the count.

| Tie rule | Of those tied for last place, it eliminates |
|-|-|
| `backwards` | whoever had the fewest votes in the previous round, then in the one before, and so on |
| `forwards` | whoever had the fewest votes in round 1, then in round 2, and so on |
| `lot` | whoever is first in the lot |

The lot also settles any tie that the earlier rounds don't. The program draws nothing, so counting again can't come out differently. The report names every tie, and says how it was settled.

## Boards
To fill several seats, add `seats: N` once, anywhere before `ballots:`. N is from 1 to the number of candidates, and `seats: 1` changes nothing.

With two or more seats, a *quota* replaces the majority. It's round 1's active ballots ÷ (N + 1), rounded down, plus 1, and never changes. A *hopeful* is a candidate who isn't elected, eliminated or withdrawn. Each valid ballot starts worth 1. When it moves, even if it's worth nothing, it goes to its highest hopeful, or is exhausted if it has none.

Withdrawals come first. If no ballot is then active, nobody is elected. Otherwise each round shows its totals, and then:

1. Every hopeful with at least the quota is elected, in letter order.
2. If every seat is filled, the count ends. If the hopefuls are no more than the empty seats, they're all elected, even with no votes, and it ends.
3. Otherwise, if anyone elected holds more than the quota, the largest such *surplus* is transferred. All of that candidate's ballots move, each now worth its value × the surplus ÷ the candidate's total, rounded down to five decimal places. The candidate keeps exactly the quota, and what rounding loses joins the exhausted total.
4. Otherwise the last-place hopeful is eliminated, and their ballots move at their present values.

Someone who's elected with exactly the quota has no surplus, so their ballots never move. Nor does a surplus that's left when the count ends.

Equal largest surpluses are a tie. The tie rule looks at the same rounds as for last place, but picks whoever had the most votes, and then whoever is first in the lot. That surplus moves first.

For example, samples/board.txt has three seats and 23 valid ballots, so the quota is 6.

| Round | Ada | Bo | Cy | Dev | Eve | Exhausted | Then |
|-|-|-|-|-|-|-|-|
| 1 | 11 | 4 | 1 | 3 | 4 | 0 | Ada is elected. Her 11 ballots move, each worth 1 × 5 ÷ 11 = 0.45454. Nine go to Bo, and rounding loses 0.00006. |
| 2 | 6 | 8.09086 | 1 | 3 | 4.45454 | 0.45460 | Bo is elected, with a surplus of 2.09086. His own four ballots move at 0.25842, and the nine from Ada at 0.11746. |
| 3 | 6 | 6 | 1.82222 | 4.01018 | 4.45454 | 0.71306 | Nobody has a surplus, so Cy is eliminated. |
| 4 | 6 | 6 | | 5.01018 | 4.45454 | 1.53528 | Eve is eliminated. |
| 5 | 6 | 6 | | 5.01018 | | 5.98982 | Dev is the only hopeful for the last seat, and is elected. |

### Fewer decimal places
`--decimals N`, where N is one digit from 0 to 5, shows the votes in a board's rounds and transfers with exactly N places, in the text and the JSON. Each is rounded to the nearest, and a half goes up, so Bo's 8.09086 above is `8.09` with 2 and `8` with 0. For one seat it changes nothing.

The count still works to five places. So totals that print alike needn't be a tie, one that prints as the quota may be short of it, and a transfer may have a row that reads as zero. Rounded candidates' votes needn't add up to the active total, nor a transfer's rows to its worth. With N from 0 to 4, the text report says so straight after `Quota:`, and the JSON has no such line:

    Rounded: votes are counted to 5 decimal places and shown to 2, so totals that look equal may differ

A round's active, exhausted and invalid figures do always add up to the number cast. That takes one exception: if active and exhausted both end in an exact half, the exhausted total goes down. With 0 places, 7.5 and 0.5 of 8 print as `8` and `0`.

## The JSON report
Candidates go by their letters, and `candidates` gives their names. Every field is always there, and is null where it doesn't apply.

- The report has `title`, `candidates`, `tie_rule`, `lot`, `cast`, `invalid` (by reason), `withdrawals` (a list of transfers), `rounds` and `winner`.
- A round has `round`, `votes`, `active`, `exhausted`, `invalid` and `majority` as it begins, and then `elected`, `tie` and `eliminated` (a transfer).
- A transfer has the `candidate` who left, their number of `ballots`, how many went `to` each candidate who gained any, and how many were `exhausted`.
- A tie has who it was `between`, the `comparisons` with earlier rounds that narrowed it, and whether it was settled `by_lot`.

A board's report differs in these ways. samples/board_recount.report.json is one, from `--json --withdraw F samples/board_recount.txt`.

- It also has `seats` and `quota`, and has `winners`, in order of election, in place of `winner`.
- Votes in rounds and transfers have five decimal places, or as many as `--decimals` says. The elected stay in `votes`, and count as `active`.
- A round has `surplus` (a transfer) and no `majority`, and its `elected` is a list.
- A transfer also has the `votes` that it passes on, and how much of them was `lost` to rounding. Its `ballots` is still a whole number.
- In a tie for the largest surplus, each comparison has `most` in place of `fewest`.

## Finer points of the input
### Blank ballots and empty lines
A ballot is blank if its only mark is one `-`, as in `-` or `-,,`, or if it's a row of empty cells, with at least one comma or tab. A line of whitespace with no tab is skipped, and so is an empty line, even if it's a one-column export's blank ballot.

### Cells
If a line has a comma or a tab anywhere, those divide it into cells, and a cell's second letter is an unknown mark, even after a space or as a repeat. So `AB,`, `A B,C` and `C,NA` are invalid, while `ABC` and `A B C` are valid. That leaves a limit: on a line with no comma or tab, a lone word can still be a ranking. With fourteen or more candidates, `BLANK` is a vote for B.

### Quotes
A line with exactly two double quotes, and no mark, comma or tab outside them, is read as what's between them. So `"A,B"` counts as `A,B` does, and `""` is blank. Any other quote is an unknown mark, as in `"A","B"` or `"A,B",`.

### Byte order marks
Some spreadsheets begin an export with an invisible byte order mark (U+FEFF). Since exports get joined, one is dropped from the very start of any line after `ballots:`. The rest is read as usual, even if that skips the line. Anywhere else in a ballot, even just after an opening quote, it's an unknown mark.

### Input that's cut short, or is still being written
The input's last byte has to be a line feed, or it's refused, since it may have been cut short. Some editors leave that off, so a hand-edited file may be refused too. If you know that it's whole, add a line ending.

Let any write to the file finish before you count it, since one that's under way when a count begins can go unnoticed.

## What's proved
A test tries some elections, but a proof, which the compiler checks, covers every one. The proofs are of the vector code that really runs, and of any number of ballots. Their lemmas are in src/proofs/. They cover turning text into ballots, counting those, and rounding a board's figures.

The work around those is only tested: reading the header and the options, passing on every line of the file and every ballot that was read, and writing the report. So below, the header's candidates, seats, tie rule and lot are those that the program read.

Turning a piece of text into ballots always comes to an end, and so does a count. That isn't proved of reading the file. The program isn't proved never to panic, but nothing is printed until the count is complete.

### From a piece of text to its ballots
These are proved of `Reader.add_lines` in src/fast_lines.stet.

- Each line that has a tab, or more than whitespace, becomes exactly one ballot, and nothing else does. One byte order mark at its very start is dropped first, and a row that's quoted whole is read as what's between the quotes.
- A valid ballot has the voter's choices in the order that they were written. An invalid one is counted as blank if it has no mark or just one `-`, and otherwise under its first mistake from the left, where a cell's second letter is an unknown mark.
- A row that has commas or tabs, and two letters with neither between them, counts for nobody.
- A ballot is the same with a byte order mark before it, unless it already starts with one. With that exception, it's also the same when it's quoted whole, if it has no quote of its own.
- A row has the same ballot with tabs as with commas, if its cells have no control characters.

### From the ballots that were read to the rounds, for one seat
These are proved of `count` in src/one_seat.stet, and of its callers.

- In every round, active, exhausted and invalid ballots add up to the number that were read.
- Squeezing a ballot never changes the order of the names that stay, and neither drops nor adds one.
- In every round, each ballot counts for its highest choice among those who remain, and is exhausted only if it has none.
- A transfer says just where the ballots of the candidate who left went. Each round's totals are the last round's plus its transfer.
- A winner has more than half of the active ballots. Nobody is eliminated while a candidate has that many, and there's no winner exactly when no ballot is active.
- The eliminated candidate has the fewest votes, and nobody else leaves in that round.
- A tie is recorded exactly when others are level with them, and names just those who are level. The declared rule picks who goes out, and the record says truly which earlier rounds narrowed the tie, and whether the lot was needed.
- The first round has everyone who isn't withdrawn, and a withdrawn candidate is in no round and has no votes.
- The count is among the header's candidates and under its tie rule, and withdraws just those whose letters were given, however the file is read.
- Two counts of the same ballots agree in every detail, whatever the forecast, the order of the ballots, and how the cores shared them.
- A wrong forecast never makes a count fail. The file is read again with every ballot kept, and that count needs no forecast.

### From the ballots that were read to the rounds, for a board
These are proved of `count` in src/boards.stet, and of its callers.

- Every candidate's total, and every transfer, is what following each ballot on its own would give: from its first choice to its highest hopeful at each move, at the value that the method says. No ballot ever gains value.
- In every round, active, exhausted and invalid votes add up exactly to the number of ballots that were read. Each round's totals are the last round's plus its transfer.
- Only a surplus loses anything to rounding, and at most 0.00001 for each of its ballots.
- The quota is the method's, and each round takes the step that the method calls for.
- Whoever reaches the quota is elected and stays elected, and nobody is elected twice.
- No more are elected than there are seats. A seat is only empty if too few candidates stand, or no ballot is active in round 1.
- Ties for last place and for the largest surplus are settled by the declared rule, and recorded as truly as for one seat.
- The count has the header's seats, candidates and tie rule. The first round has everyone who isn't withdrawn, and a withdrawn candidate has no votes and no seat.
- Two counts of the same ballots agree in every detail, whatever their order, and however the cores shared them.

### Rounding for `--decimals`
These are proved in src/figures.stet. That a value is rounded at the decimal place that was asked for is only tested, as is writing its digits in the report.

- A value is rounded to the nearest, and with five places it's unchanged. A half goes up, except in a round's exhausted total. Rounding never puts a candidate ahead of one who has more votes.
- A round's rounded active, exhausted and invalid totals add up to the number cast. To keep that so, an exact half in the exhausted total goes down.

## What's checked at run time
The program checks these as it counts.

- The input has as many ballots as its header says, and ends with a line feed, or it's refused.
- The file has the same size and modification time after the count as before it, or it's refused. A write that leaves both as they were isn't noticed. So a write that's already under way when a count begins can go unnoticed, and the report may then mix two versions. Standard input that's already partly read, or is open for writing too, is taken as a pipe and has no such check.
- Each elimination and withdrawal fits the forecast that the ballots were read with, or they're read again.
- Before the rounds, no ballot is with someone who isn't a candidate. When a tie is settled, the lot has one of those who are left in it. The program panics if either is false, or if a total overflows.

## What's only tested
No proof covers these, so they rest on tests alone.

- The header and the options are read correctly, and the reader of ballots is told which letters are candidates'.
- A file or a pipe is cut into pieces of text so that each line is in just one. Reading on all cores is compared with reading in order, wherever the cuts fall, in any order of turns, and on a failing disk.
- Input that's cut short is refused, or gives the report of the whole. Small elections are cut at every byte, and read from a pipe, in order and on all cores.
- A change to the file is noticed. A test rewrites it before each of the program's file operations in turn.
- Both reports and the exit code show what was counted, including each tie. On generated elections, every line of the text and every field of the JSON is compared with a plain count.
- `--decimals` changes only a board's figures and its `Rounded:` line, and never who is elected or eliminated, or the exit code. On generated elections, both reports are compared with the five-place ones, shortened digit by digit.
- The built program gives the same report from a file, from a pipe, and on 1, 2, 3, 7 and 16 cores. test/large.py, which needs Python 3, tries that on six elections of eight to ten million ballots, one of which misleads its sample, and on two boards of ten million, and checks their totals and transfers.
- A forecast is usually right, and the vector code reads ordinary lines itself. Those only affect time and memory.

## How it works
A ballot is one 64-bit word, with a half byte for each place (src/ballots.stet). When its first choice leaves, a vector lookup finds the next name that stays, and a shuffle removes those before it. Ballots are read and squeezed eight at a time.

Ballots lie in a pile for each candidate, and only the pile of a candidate who leaves is touched. A file of over a megabyte is read on all cores, and most of its ballots never need a pile:

1. A sample is counted, to forecast the order of elimination (src/samples.stet).
2. Each ballot makes its forecast transfers as it's read, and is then dropped. It's only kept if it reaches a candidate whose place in the order is too close to call.
3. The rounds are decided from the totals of all the ballots, never from the sample. If an elimination doesn't fit the forecast (src/forecasts.stet), the file is read again and every ballot is kept.

A pipe can't be sampled, so it's read on one core and every ballot is kept.

A board election isn't sampled, and keeps every ballot. Those that have made the same moves lie in a bundle that has one value (src/bundles.stet), in whole hundred-thousandths of a vote. The same vector code squeezes them, on one core.

## Speed
These are for 100 million ballots among sixteen candidates, on four cores of a Xeon with AVX-512, with the file in the system's cache. `PROGRAM=tmp/runoff bench/load.sh FOLDER` writes and times the first two, and the board of five. A recount takes about as long as a count.

| Election | Time | Memory |
|-|-|-|
| Uneven support, letters run together (1.0 GB) | 0.2 s | 7 MB |
| The same, as a spreadsheet exports it (2.6 GB) | 0.3 s | 7 MB |
| The same, quoted in one column (2.1 GB) | 0.3 s | 7 MB |
| Level support, so that every round is close | 0.7 s | 1 GB |
| A file that its sample misrepresents | 0.7 s | 0.9 GB |
| The first two through a pipe | 2 s and 3.5 s | 0.9 GB |
| The first, for a board of five | 2.5 s | 1 GB |
| A board of fifteen, in which every ballot moves fourteen times | 10 s | 1 GB, or 1.6 GB through a pipe |

Each ballot that's kept takes 8 bytes, so one close round can add 100 MB or more. With only AVX2, the first two take twice as long. Lines that are written in some other way, such as `A, B, C` or `A,,B`, go to a plain reader that's over ten times slower.

## Finding your way in the code
Each module is a file in src/, and begins by saying what it's for.

| To change | Start with |
|-|-|
| the options or the exit codes | main |
| how the input is opened, sampled and checked | election_files, inputs, large_files |
| the header | elections |
| what a ballot's line means | ballot_lines, and then fast_lines and fast_faults, which have to agree with it |
| a count | one_seat, boards, ties |
| a report | text_report, summaries, json_report, figures |

A module's tests are beside it, and the tests of the whole command are in src/command/, with a file for each subject. The plain counts that they compare it with are src/model.tests and src/board_model.tests. The scripts in test/ run the built program.

A change has to pass `stet prove --thorough`, and then `stet test --thorough --scripts`.
