# Notes

## Open questions
- **Should a file that never answers be passed over?** Any failure but exit code 66 is taken for a
  tunnel. So one lesson that the school refuses holds up the later ones, and also every check for
  revisions. Trying other files meanwhile would notice those, at a cost in short stretches of
  signal.

## Rules that must always hold
1. A range is recorded as present only after its bytes are on disk.
2. A finished lesson never mixes pieces from different revisions.
3. Ready minutes count only unbroken beginnings of lessons, in course order, whose required
   worksheets are complete.
4. The next piece fetched is the one that my study time is waiting for.
5. Shutting the laptop costs me at most the piece that was on its way.
6. A finished file is never overwritten or deleted, since I may have written in it.

## Other rules
- Counting stops at the first gap: a later lesson doesn't count while an earlier one is unfinished.
- A lesson plays from its first byte at an even rate, so a third of its bytes is a third of its
  length.
- Each answer names the revision that its bytes came from, and the source is trusted on that.
- Counting starts at the first lesson in the list, and a deleted file is fetched again. To move on
  from a lesson you've studied, take it off the list. Files that aren't listed are left alone.
- Names have no folders, control characters or marks of text direction in them, and don't begin with
  `.`, `-` or `+`. A lesson is listed once, but lessons may share a worksheet. An unknown field in
  the list is refused.
- Case is compared letter by letter, by Unicode's simple case folding, whatever the language. So ß
  matches ẞ but not SS, and the Turkish ı and İ match only themselves.
- An empty lesson gives no minutes, and doesn't interrupt the count.
- A finished file is checked for revisions once in each fetch, one file after each piece. An
  unfinished one is checked with each of its pieces. A new size counts as a new revision.
- A lesson stops counting as soon as its revision is noticed, though the old copy is in set-aside/.
- A file is set aside under the first number that's free, or is a folder without that name in it. A
  number that's taken by anything else, even by a symbolic link, is skipped and left as it is.
- A file that the source lacks, or that's revised three times in one fetch, is left for another
  time, and the rest go on. If it was already finished, it still counts.
- A piece that gets no answer is asked for again every two seconds, and later pieces wait for it.
  The fetch stops after 30 minutes with no answer, or as `--patience` says.
- A file is read back just before it's finished. Otherwise stored pieces are read again only if the
  file's size or time has changed, or work on it was cut short, or with `--recheck`.
- Damage that a fetch has reported stays known, even if that fetch is cut short. `status --recheck`
  saves nothing.
- If another program changes a partial file during a fetch, the fetch stops with exit code 3, and
  the next one mends it. A change that's made while the fetch is storing a piece there looks like
  its own, and so does damage that leaves the size and time alone. Those pieces still count, until
  `--recheck` finds them, or the reading before the file is finished, which stops the fetch
  likewise.
- A finished file whose fetched bytes were changed counts only up to the first changed piece, and
  the next fetch sets it aside and restores it. One that was only added to at its end stays, and
  counts.
- A symbolic link that leads out of partial/, finished/ or records/ isn't followed. In place of a
  course's file, it stops either command with exit code 3.
- If an intact finished file also has a copy in partial/, as after a backup is restored, the
  finished one counts, and a fetch deletes the other.
- Mending a gap in the middle of a file takes room for a second copy of it. So does going on with a
  partial file that has a hard link elsewhere, since the linked file is left as it is.
- A file keeps the piece size that it was started with.
