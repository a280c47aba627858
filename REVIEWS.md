# Reviews

## 2027-01-07, at 4ed6137
One bug, in reading. None was found in either count.

### Bug: a byte order mark before the first ballot spoils it, and can elect the loser
A spreadsheet that's saved as "CSV UTF-8" starts with an invisible byte order mark. Put a header in front of such an export:

    printf 'candidate A: Ada\ncandidate B: Bo\ntie rule: lot\nlot: AB\nballots: 3\n' > header.txt
    printf '\357\273\277A,B\r\nA,B\r\nB,A\r\n' > export.csv
    cat header.txt export.csv | tmp/main

- **The right answer:** Ada wins 2 to 1, or else the input is refused. No voter made a mistake. She does win if the same three bytes are at the start of the header.
- **What it did:** it published the first ballot as `1 with an unknown mark`, found a tie, and printed `Bo (B) is elected`, with exit code 0. A file gives the same as a pipe.

README.md's "any other mark" could be read as covering this, but the voter didn't make this one, just as with the `-,,` that was mended earlier. It costs one ballot for each such export, so only a close result can change.

### For the owner to decide
README.md or NOTES.md allows each of these, so they aren't counted as bugs. Each was seen. The boards have three candidates, `seats: 2`, `tie rule: lot` and `lot: ABC`.

1. **A shortened report can seem to hide a tie, and nothing in it says that it's rounded.** With `AB`, 4 × `A`, 2 × `B`, 2 × `C` and `--decimals 0`, round 2 shows B and C with 2 each, and no transfer has shown a gain for either. C goes out, though the lot would pick B, and the report ends `Rounds with a tie: none`. B really has 2.2. The ticket asks for this, but members see the report and not README.md. Should it say that its figures are rounded?
2. **A half in a round's exhausted total always goes down,** though the ticket says that a half goes up. This is the open question in NOTES.md. Active plus exhausted is a whole number, so whenever one ends in an exact half, both do. With 2 each of `AB`, `A`, `B` and `C`, and `--decimals 0`, a transfer's `exhausted 1` is followed by `Exhausted 0`. Of 300 random boards of about 1,000 ballots, 88 had such a half at four places, 18 at three, and at most one at each of the others.
3. **Rounding a surplus down can decide a seat.** With 200,002 × `AB`, 99,998 × `B` and 149,999 × `C`, A's whole surplus would bring B to the quota of 150,000. Rounding loses 1.5 votes, so B goes out and C is elected. That's the method as it was specified, and the report shows the loss.
4. **CSV quotes spoil a ballot.** An export with each ranking in one cell quotes those that have a comma. Of `"A,B"`, `"A,B"` and `B`, only the last is valid, so B wins, with exit code 0. The report does show two unknown marks.

The owner has already accepted these, and they're still there:
- A change during the count isn't noticed if the file's size is kept and its time is put back, or if it's standard input that's open for writing too. In both cases, swapping the first and last of 80 million ballots elected someone who won in neither version.
- Two names may differ only by an invisible character.
- `A`, a form feed and a comma is invalid, but with a tab it's valid.

### What was tried
- An independent count, with README.md's rules, agreed on about 34,000 small elections and 1,400 of around 700,000 ballots. It compared every JSON field and the exit code from a file, a pipe and redirected input, and the text's totals and which rounds have ties. They had 1 to 16 candidates and seats, every tie rule and `--decimals`, withdrawals up to everyone, level support, sorted and shuffled ballots, mixed separators and endings, stray bytes, and lines that cross a window or a stretch.
- 100 million full rankings for 1, 2 and 15 seats, one line of 500 MB, and 200 million empty lines were each right in under 5 s, from a file, from a pipe and on one core.
- A file was cut at every byte, reached through a link, and truncated, appended to, overwritten, deleted or renamed over during its count. Each was refused or gave the right report.
- Nothing was wrong with a slow non-blocking pipe, a full or closed output, a report piped back in, an election given twice or inside another, odd options, huge numbers in the header, or names with quotes, backslashes, emoji and other scripts.

### What's called proved
- README.md called rounding to the nearest proved, but the claims share the table `last_place` with the code. In a copy with `2 => 100` there, src/figures.stet still proved, and samples/board.txt's 1.53528 printed as `1.53`. The committed table is right. README.md now says that this part is only tested.
- "The header's" candidates, seats and tie rule are only proved from the point where the header has been read, and "reading always ends" only for a piece of text that's in memory. README.md now says both beside the rules.
