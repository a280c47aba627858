# Notes

## Rules that must always hold
1. No ballot is lost, counted twice or gains value: in every round, active, exhausted and invalid votes add up exactly to the number cast. So do their printed figures, with any `--decimals`.
2. Removing a candidate never changes the order of my other choices, and my ballot counts for the highest of them. For a board, it moves to my highest hopeful, even if it's worth nothing.
3. For one seat, nobody wins without more than half of the ballots still in play, and whoever has that many wins. For a board, whoever reaches the quota is elected and stays elected, and no more are elected than there are seats.
4. Only a candidate in last place is eliminated. For a board, that's last among the hopefuls.
5. A tie for last place, or for the largest surplus, is settled by the declared rule, and the report always says so.
6. A withdrawn candidate gets no votes, and the recount goes as if they had never stood, so its tie rule looks at its own rounds.
7. A sample never decides anything. The report is the same from a file or a pipe, and on any number of cores.
8. A report is of one version of the file, and never of parts of two. A file that's written to, or even touched, during its count is refused, and if another is renamed over it, the one that was opened is counted. The limit is a write that leaves the file's size and time as they were when the count began, as one that's already under way can.
9. If an input that can be counted is cut short at any byte, it's either refused or gives the same report as the whole.
10. An election gives the same report whether its rows are exported with commas or with tabs, unless a row has a stray form feed or carriage return.
11. `--decimals` never changes who is elected or eliminated, in which round, or the exit code. Without it, or with `--decimals 5`, a board's reports show the count's own five places, unrounded.
12. If my row has commas or tabs, and two letters with neither between them, it counts for nobody.
13. My ballot counts the same if the export quotes it whole, or puts a byte order mark before it.

## Other rules
### The header
- The header is UTF-8. A line of whitespace alone is skipped there, even if it has a tab.
- A header line that starts with `#` is a comment. After `ballots:` it's an invalid ballot.
- Names that differ only in case are refused (but not by Turkish rules for I). Those that differ in their inner spaces, or by an invisible character, are allowed, since reports always give the letter too.
- A name or a title with a control character is refused.
- `lot:` has no cells or quotes, so `lot: AB, C` is allowed and `lot: "A,B,C"` isn't.
- `seats:` and `ballots:` are written in digits alone, so `03` is allowed and `+3` isn't.
- More seats than candidates are reported at the `ballots:` line, since candidates may follow `seats:`.

### Lines and ballots
- Lines may end in LF or CR LF.
- A missing line feed at the end is only reported if there's no other reason to refuse the input.
- A skipped rank, as in `A,,B`, is closed up.
- A form feed or a stray carriage return is ignored in the whitespace at either end of a line, or of what's between a row's quotes, and is an unknown mark anywhere else. A tab is whitespace and a comma isn't, which is why rule 10 has its exception.

### Counts and recounts
- No more than one candidate goes out in a round, even if several have no votes. That's a tie for last place like any other, and so is a dead heat between the last two for a seat, after which the other wins in one more round.
- A ballot that ranks only withdrawn candidates is exhausted before round 1. A withdrawal never makes a ballot valid or invalid.
- Withdrawn candidates count toward the limit on `seats:`. So a recount that leaves too few candidates, or none, isn't refused, and its report leaves seats empty.
- A ballot that's worth nothing is still one of a transfer's ballots. If all of them are, the text reads `with 3 ballots to transfer, worth 0.00000.`

### Options
- A wrong `--decimals`, such as `02` or `+2`, is refused before any input is read, even for one seat or beside a right one. If several are given and all are right, the last counts.
