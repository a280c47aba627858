# Reviews

## 2027-01-07, at 4ed6137
One bug, in reading. None was found in either count.

### Bug: a byte order mark before the first ballot spoils it, and can elect the loser
A spreadsheet that's saved as "CSV UTF-8" starts with an invisible byte order mark. Put a header in front of such an export:

    printf 'candidate A: Ada\ncandidate B: Bo\ntie rule: lot\nlot: AB\nballots: 3\n' > header.txt
    printf '\357\273\277A,B\r\nA,B\r\nB,A\r\n' > export.csv
    cat header.txt export.csv | tmp/main

- **The right answer:** Ada wins 2 to 1, or else the input is refused. No voter made a mistake. She does win if the same three bytes are at the start of the header.
- **What it did:** it published the first ballot as `1 with an unknown mark`, found a tie, and printed `Bo (B) is elected`, with exit code 0. A file gives the same as a pipe.

README.md's "any other mark" could be read as covering this, but the voter didn't make this one, just as with the `-,,` that was mended earlier. It costs one ballot for each such export, so only a close result can change.

### For the owner to decide
README.md or NOTES.md allows each of these, so they aren't counted as bugs. Each was seen. The boards have three candidates, `seats: 2`, `tie rule: lot` and `lot: ABC`.

1. **A shortened report can seem to hide a tie, and nothing in it says that it's rounded.** With `AB`, 4 × `A`, 2 × `B`, 2 × `C` and `--decimals 0`, round 2 shows B and C with 2 each, and no transfer has shown a gain for either. C goes out, though the lot would pick B, and the report ends `Rounds with a tie: none`. B really has 2.2. The ticket asks for this, but members see the report and not README.md. Should it say that its figures are rounded?
2. **A half in a round's exhausted total always goes down,** though the ticket says that a half goes up. This is the open question in NOTES.md. Active plus exhausted is a whole number, so whenever one ends in an exact half, both do. With 2 each of `AB`, `A`, `B` and `C`, and `--decimals 0`, a transfer's `exhausted 1` is followed by `Exhausted 0`. Of 300 random boards of about 1,000 ballots, 88 had such a half at four places, 18 at three, and at most one at each of the others.
3. **Rounding a surplus down can decide a seat.** With 200,002 × `AB`, 99,998 × `B` and 149,999 × `C`, A's whole surplus would bring B to the quota of 150,000. Rounding loses 1.5 votes, so B goes out and C is elected. That's the method as it was specified, and the report shows the loss.
4. **CSV quotes spoil a ballot.** An export with each ranking in one cell quotes those that have a comma. Of `"A,B"`, `"A,B"` and `B`, only the last is valid, so B wins, with exit code 0. The report does show two unknown marks.

The owner has already accepted these, and they're still there:
- A change during the count isn't noticed if the file's size is kept and its time is put back, or if it's standard input that's open for writing too. In both cases, swapping the first and last of 80 million ballots elected someone who won in neither version.
- Two names may differ only by an invisible character.
- `A`, a form feed and a comma is invalid, but with a tab it's valid.

### What was tried
- An independent count, with README.md's rules, agreed on about 34,000 small elections and 1,400 of around 700,000 ballots. It compared every JSON field and the exit code from a file, a pipe and redirected input, and the text's totals and which rounds have ties. They had 1 to 16 candidates and seats, every tie rule and `--decimals`, withdrawals up to everyone, level support, sorted and shuffled ballots, mixed separators and endings, stray bytes, and lines that cross a window or a stretch.
- 100 million full rankings for 1, 2 and 15 seats, one line of 500 MB, and 200 million empty lines were each right in under 5 s, from a file, from a pipe and on one core.
- A file was cut at every byte, reached through a link, and truncated, appended to, overwritten, deleted or renamed over during its count. Each was refused or gave the right report.
- Nothing was wrong with a slow non-blocking pipe, a full or closed output, a report piped back in, an election given twice or inside another, odd options, huge numbers in the header, or names with quotes, backslashes, emoji and other scripts.

### What's called proved
- README.md called rounding to the nearest proved, but the claims share the table `last_place` with the code. In a copy with `2 => 100` there, src/figures.stet still proved, and samples/board.txt's 1.53528 printed as `1.53`. The committed table is right. README.md now says that this part is only tested.
- "The header's" candidates, seats and tie rule are only proved from the point where the header has been read, and "reading always ends" only for a piece of text that's in memory. README.md now says both beside the rules.

## 2027-01-08, at 8a1c26d
No new bug was found. The byte order mark above is still there. This review looked where the last one didn't, and left out the check of what's called proved, as its issue asked.

### For the owner to decide
README.md allows each of these, so they aren't counted as bugs. Each was seen, with `tie rule: lot` and the lot in letter order.

1. **A word, or two letters in one cell, is counted as a ranking.** Commas are ignored, so nothing in the report shows it: each of these has no invalid ballot, and exits with 0. Should a row that has commas or tabs be allowed several letters in a cell? That would settle the first two.
   - An export may write `NA` for an unused rank. With 14 candidates, 3 × `A,B`, 4 × `B,A` and 2 × `C,NA` elect A, since `C,NA` is read as C, N, A. With `C,` in their place, B wins.
   - A voter who marks two first choices may be exported as `AB,`. That's a vote for A, though `A=B,` is invalid. With `A,B` and `B,A` as the other ballots, it elects A in place of B.
   - With 14 or more candidates, `BLANK` is a valid ballot. `A`, `BLANK` and `BLANK` elect B, for whom nobody voted. With 13 candidates, A wins.
2. **A file can change unnoticed without anyone putting its time back.** This is within the limit that you accepted, but it's easier to meet than the last review showed, and NOTES.md's rule 8 and "A file that's written to … during its count is refused" give no exception.
   - The file had 11 million rows for A and then 9 million for C, each of 16 cells. One `pwrite` replaced them with 9 million for C and then 11 million for B. Each of five counts that began 2 to 20 ms into that write elected C, who wins in neither version, with exit code 0.
   - A rewrite through a memory map that had already been written to wasn't noticed either, and gave totals of neither version.
3. **Semicolons spoil a ballot,** as CSV quotes do, and spreadsheets in much of Europe export them. Of `A;B`, `A;B` and `B`, only the last is valid, so B wins, with exit code 0. A no-break space does the same. The report does show the unknown marks.
4. **A one-column export with a blank ballot can't be counted,** since its blank row is an empty line. `A`, `A`, an empty line and `B` get "the header says `ballots: 4`, but the file has 3". Lowering the number would drop that ballot from the report.

### What was tried
- **Other builds.** A new independent count agreed on the rounds, transfers, ties, winners and exit code of about 16,000 elections with the release, 5,600 with each of the plain and `--no-avx512` builds, 4,600 with `--dev`, and 500 under Valgrind. They ran on 1 to 256 cores, or from a pipe. Over half had more than a megabyte, including files whose samples see only empty lines, blank ballots, a withdrawn candidate or a different electorate. Nothing was run on ARM, or without AVX2.
- **Past 32 bits.** A 13 GB file of 4.5 billion ballots for one seat was right, in 5 s. So was a recount that moved 4.3 billion in one transfer.
- **The slow reader.** The same 100 million ballots gave the same report in eight layouts, such as `A, B, C`, padded lines, an empty first cell, CR CR LF and double spacing. The slowest took 3 s from a file and 16 s from a pipe. bench/load.sh met README.md's times and memory.
- **Other exports.** Little-endian UTF-16, CR-only endings and a final Ctrl-Z were refused. Big-endian UTF-16 made every ballot invalid, with exit code 1. Refusing 1 GB with CR-only endings took 6 s and 6 GB, and the message blamed a control character in a name.
- **Other inputs.** A socket, a terminal, a deleted file, a partly read file, a pipe that's written a few bytes at a time, a file name that isn't UTF-8, and names of a megabyte all worked. A name with a right-to-left mark is refused as having a control character.
- **Interruptions.** SIGINT, SIGTERM, SIGHUP and too few file descriptors each left no report, and an exit code other than 0 or 1. Stopping and resuming a count didn't change its report.
