# Notes

## Open questions
- Is a byte order mark dropped if it comes just after a row's opening quote? What's between the quotes is read "under all the usual rules", but the mark is only dropped "from the very start of any line". For now it's an unknown mark there. One before the quote, where exports put it, is dropped.

## Rules that must always hold
1. No ballot is lost, counted twice or gains value: in every round, active, exhausted and invalid votes add up exactly to the number cast. So do their printed figures, with any `--decimals`.
2. Removing a candidate never changes the order of my other choices, and my ballot counts for the highest of them. For a board, it moves to my highest hopeful, even if it's worth nothing.
3. For one seat, nobody wins without more than half of the ballots still in play, and whoever has that many wins. For a board, whoever reaches the quota is elected and stays elected, and no more are elected than there are seats.
4. Only a candidate in last place is eliminated. For a board, that's last among the hopefuls.
5. A tie for last place, or for the largest surplus, is settled by the declared rule, and the report always says so.
6. A withdrawn candidate gets no votes, and the recount goes as if they had never stood.
7. A sample never decides anything. The report is the same from a file or a pipe, and on any number of cores.
8. A report is of one version of the file, and never of parts of two. The limit, which the owner accepts, is a write that leaves the file's size and time as they were when the count began. One that's already under way then can do that, and go unnoticed.
9. If an input that can be counted is cut short at any byte, it's either refused or gives the same report as the whole.
10. An election gives the same report whether its rows are exported with commas or with tabs, unless a row has a stray form feed or carriage return.
11. `--decimals` never changes who is elected or eliminated, in which round, or the exit code.
12. Without `--decimals`, or with `--decimals 5`, a board's reports show the count's own five places, unrounded.
13. If my row has commas or tabs, and two letters with neither between them, it counts for nobody.
14. My ballot counts the same if the export quotes it whole, or puts a byte order mark before it.

## Other rules
- Where a round's active and exhausted totals both end in a half, the exhausted one goes down, which keeps rule 1. The owner has settled that.
- A semicolon is an unknown mark, and an empty line is skipped, even if it's a one-column export's blank ballot. The owner has settled both.
- In the header, a line of whitespace alone is skipped, even if it has a tab.
- A form feed or a stray carriage return is ignored in the whitespace at either end of a line, and is an unknown mark anywhere else. A tab is whitespace and a comma isn't, so a row that has one is the exception to rule 10, which the owner accepts.
- A skipped rank, as in `A,,B`, is closed up. Equal ranks, as in `A=B`, are an unknown mark.
- A ballot with a mistake is invalid as a whole. One with several is reported under the first from the left.
- A header line that starts with `#` is a comment. After `ballots:` it's an invalid ballot.
- A form feed or a stray carriage return is also ignored at either end of what's between a row's quotes.
- `lot:` has no cells or quotes, so `lot: AB, C` is accepted and `lot: "A,B,C"` isn't.
- The header is UTF-8. Lines may end in LF or CR LF.
- A missing line feed at the end is only reported if there's no other reason to refuse the input.
- A file that's written to, or even touched, during its count is refused, within rule 8's limit. If another is renamed over it, the one that was opened is counted.
- Names that differ only in case are refused (but not by Turkish rules for I), and so is a name or a title with a control character.
- Names that differ in their inner spaces, or by an invisible character, are accepted, since reports always give the letter too.
- The file declares the tie rule and the lot, and there's no default. The program draws nothing, so a recount can't come out differently.
- No more than one candidate goes out in a round, even if several have no votes, and that's a tie like any other.
- A dead heat between the last two for a seat is a tie for last place. The other candidate wins in one more round.
- `--withdraw` takes a letter, and never a name. Withdrawing everyone leaves no winner.
- A ballot that ranks only withdrawn candidates is exhausted before round 1. A withdrawal never makes a ballot valid or invalid.
- A recount's tie rule looks at the recount's own rounds.
- `seats:` is written in digits alone, as `ballots:` is, so `03` is accepted and `+3` isn't. More seats than candidates are reported at the `ballots:` line, since candidates may follow `seats:`.
- Withdrawn candidates count toward the limit on `seats:`. A recount that leaves too few is a report with empty seats, and isn't refused.
- A ballot that's worth nothing is still one of a transfer's ballots. If all of them are, the text reads `with 3 ballots to transfer, worth 0.00000.`
- Someone who's elected with exactly the quota has no surplus, so their ballots never move. A surplus that's left when the count ends doesn't move either.
- `--decimals` takes exactly one digit, so `02` and `+2` are refused, for one seat too. That's done before any input is read.
- If `--decimals` is given more than once, a wrong value is refused wherever it is. If all are right, the last counts.
