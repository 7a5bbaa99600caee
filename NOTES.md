# Notes

## Rules that must always hold
1. A range is recorded as present only after its bytes are on disk.
2. A finished lesson never mixes pieces from different revisions.
3. Ready minutes count only unbroken beginnings of lessons, in course order, whose required
   worksheets are complete. They're counted from my bookmark, if there is one.
4. The next piece fetched is the one that my study time is waiting for, except that a passed-over
   file is asked for on its own schedule. A plain tunnel, where every request fails and then every
   request is answered, passes nothing over.
5. Shutting the laptop costs me at most the piece that was on its way.
6. A finished file is never overwritten or deleted, since I may have written in it.
7. While the source answers for the other files, one that it keeps refusing never keeps them from
   being fetched or checked for revisions, and the fetch still ends when patience runs out.
8. Two names that differ only in case are never both accepted.
9. Ready minutes never include time before my bookmark, and nothing behind me ever lowers them. A
   file is *behind me* if no unstudied lesson is that file or requires it.
10. Once a fetch has followed my bookmark, it spends no request on a file that's behind me, and
    never changes or moves one.
11. A bookmark that was set survives a kill or a power cut. If setting it is cut short, or two are
    set at once, I have one whole bookmark or the other.
12. With `--ignore-revisions`, a revision never lowers my ready minutes, moves a finished file or
    costs a lesson a stored piece, and no finished file is checked for one.
13. That option lasts for one fetch. Without it, every request and every answer is as though there
    were no such option.
14. A whole answer from a source that exits with 0 in time is never taken for a tunnel.
15. A fetch never destroys a file of mine in finished/ or records/.

## Other rules
These are the ones that neither SPEC.md nor README.md gives.

### The course and its source
- Names have no folders, control characters or marks of text direction in them, and don't begin with
  `.`, `-` or `+`. Their case is compared by Unicode's simple case folding, whatever the language,
  so ß matches ẞ but not SS, and the Turkish ı and İ match only themselves.
- A list is refused if it has a lesson twice, or an unknown field.
- An empty lesson gives no minutes, and doesn't interrupt the count.
- No amount of messages on standard error changes what comes of a request. What a helper prints on
  standard output before it's killed is part of the answer.

### Revisions and silence
- A finished file is checked for revisions once in each fetch, one file after each piece. A check
  that gets no answer costs a pause of two seconds, and is then put off until no piece is wanted but
  those of passed-over files. An unfinished file is checked with each of its pieces.
- A new size counts as a new revision. A lesson stops counting as soon as its revision is taken. A
  file that's revised three times in one fetch is left for another time, unless that completes it.
- With `--ignore-revisions`, a revised lesson that keeps its pieces costs one request in each fetch,
  whose answer renews the patience and counts as a piece for the passed-over files. That includes a
  finished lesson that I've changed, and a studied one that's only needed as a worksheet. A file
  with no stored piece takes its revision without a word.
- Patience runs from the start of the first unanswered request, and is looked at after each one.
  Moving the bookmark doesn't renew it, but a fetch that's left with no more to do ends as usual.
- A passed-over file that's due is asked for once, with no new probe, ahead of any other piece. If
  several are due, they go in course order. Asking every two seconds leaves its count of pieces
  alone, and a tunnel doesn't give it its place back.

### The bookmark
- `end` is saved as the lesson's length at that moment. If the list later makes the lesson longer,
  the rest of it is unstudied.
- A bookmark is damaged if it fails its checksum, or isn't a plain file. One that the disk won't
  read stops the command with exit code 3, so that a passing fault exposes no file that's behind me.
  `bookmark` exits with 3 if a folder or a symbolic link has that name.
- A running fetch warns once for each new bookmark that it can't use, such as one at a lesson that
  I've added meanwhile. It may then fetch studied files again, or set aside those that I wrote in.
- Whenever the bookmark is set, a running fetch notices any needed file that's been deleted. A file
  that's needed again has a fresh start: it's no longer passed over or left for another time, and if
  it's finished, it's due for another check for revisions, in course order.

### Damage and my own files
- A deleted file is fetched again, unless it's behind me. Files that aren't listed are left alone.
- Stored pieces are only read again if the file's size or time has changed, or work on it was cut
  short, or with `--recheck`, or just before it's finished. Damage that a fetch has reported stays
  known, even if that fetch is cut short.
- If another program changes a partial file during a fetch, the fetch stops with exit code 3, and
  the next one mends it. If the bookmark was set during that request, the fetch goes on, and mends
  the file if it's still needed. A change that's made while a piece is being stored there, or that
  leaves the size and time alone, is only found when the pieces are read again.
- A copy in finished/ is intact if it has every piece that its record names, even with more at its
  end. Once the record has all the pieces, an intact copy counts, and a fetch deletes any partial
  file. A copy beside a partial file isn't judged until then, even if the file is revised meanwhile.
  One with no partial file is set aside as its file starts from nothing, or at once if it lacks a
  recorded piece. Until a fetch does that, it counts up to the first piece that it lacks.
- A file in records/ reads as a record if its first line is intact. Anything else is set aside when
  a fetch has to replace it, even an empty file. If I put it there while a fetch is filling that
  file, the fetch stops with exit code 3, and the next one starts the file from nothing.
- A symbolic link in place of a file that isn't behind me can stop any command with exit code 3. The
  link and its target then stay, and `bookmark` still saves my place.
  - In partial/, it does so wherever it leads, if its file has a record. With no record, a fetch
    replaces it. One that comes in the instant after a fetch has looked for it is moved or removed
    in the file's place, but is never called ready.
  - In finished/, it does so if it leads out of there, and its file has a record and no partial
    file. One whose file has no record, or is being filled, stops nothing, and is set aside.
  - In records/, it does so if it leads out of there. Any other is set aside rather than replaced.
- A file is set aside under the first number that's free, or is a folder without that name in it. A
  number that's taken by anything else, even by a symbolic link, is skipped and left as it is.
- Mending a gap in the middle of a file takes room for a second copy of it. So does going on with a
  partial file that has a hard link elsewhere, since the linked file is left as it is.
