# Notes

## Open questions
SPEC.md leaves these open. Each is settled for now as it says here, and an association's bylaws may say otherwise.

- **How does a spreadsheet write a blank ballot?** As commas alone, or with one `-`. A line of tabs alone is skipped, so that its file is refused as a ballot short. It could be taken as blank instead.

## Rules that must always hold
1. No ballot is lost or counted twice: in every round, active, exhausted and invalid ballots add up to the number cast.
2. Removing a candidate never changes the order of my other choices, and my ballot counts for the highest of them.
3. Nobody wins without more than half of the ballots still in play, and whoever has that many wins.
4. Only a candidate in last place is eliminated.
5. A tie for last place is settled by the declared rule, and the report always says so.
6. A withdrawn candidate gets no votes, and the recount goes as if they had never stood.
7. A sample never decides anything. The report is the same from a file or a pipe, and on any number of cores.
8. A report is of one version of the file, and never of parts of two.
9. If an input that can be counted is cut short at any byte, it's either refused or gives the same report as the whole.

## Other rules
- An empty line is skipped, and isn't a blank ballot. A line of commas alone is one.
- A skipped rank, as in `A,,B`, is closed up. Equal ranks, as in `A=B`, are an unknown mark.
- A ballot with a mistake is invalid as a whole. One with several is reported under the first from the left.
- A header line that starts with `#` is a comment. After `ballots:` it's an invalid ballot.
- The header is UTF-8. Lines may end in LF or CR LF.
- A missing line feed at the end is only reported if there's no other reason to refuse the input.
- A file that's written to, or even touched, during its count is refused. If another is renamed over it, the one that was opened is counted.
- Names that differ only in case are refused (but not by Turkish rules for I), and so is a name or a title with a control character.
- Names that differ in their inner spaces, or by an invisible character, are accepted, since reports always give the letter too.
- The file declares the tie rule and the lot, and there's no default. The program draws nothing, so a recount can't come out differently.
- One candidate goes out in each round, even if several have no votes, and that's a tie like any other.
- A dead heat between the last two is a tie for last place. The other candidate wins in one more round.
- `--withdraw` takes a letter, and never a name. Withdrawing everyone leaves no winner.
- A ballot that ranks only withdrawn candidates is exhausted before round 1. A withdrawal never makes a ballot valid or invalid.
- A recount's tie rule looks at the recount's own rounds.
