# Notes

## Open questions
None.

## Rules that must always hold
1. A range is recorded as present only after its bytes are on disk.
2. A finished lesson never mixes pieces from different revisions.
3. Ready minutes count only unbroken beginnings of lessons, in course order, whose required
   worksheets are complete. They're counted from my bookmark, if there is one.
4. The next piece fetched is the one that my study time is waiting for, except that a passed-over
   file is asked for on its own schedule. A plain tunnel, where every request fails and then every
   request is answered, passes nothing over.
5. Shutting the laptop costs me at most the piece that was on its way.
6. A finished file is never overwritten or deleted, since I may have written in it.
7. While the source answers for the other files, one that it keeps refusing never keeps them from
   being fetched or checked for revisions, and the fetch still ends when patience runs out.
8. Two names that differ only in case are never both accepted.
9. Ready minutes never include time before my bookmark, and nothing behind me ever lowers them. A
   file is *behind me* if no unstudied lesson is that file or requires it.
10. Once a fetch has followed my bookmark, it spends no request on a file that's behind me, and
    never changes or moves one.
11. A bookmark that was set survives a kill or a power cut. If setting it is cut short, or two are
    set at once, I have one whole bookmark or the other.
12. With `--ignore-revisions`, a revision never lowers my ready minutes, moves a finished file or
    costs a lesson a stored piece, and no finished file is checked for one.
13. That option lasts for one fetch. Without it, every request and every answer is as though there
    were no such option.
14. A whole answer from a source that exits with 0 in time is never taken for a tunnel.
15. A fetch never destroys a file of mine in finished/ or records/.

## Other rules
- Counting stops at the first gap: a later lesson doesn't count while an earlier one is unfinished.
- A lesson plays from its first byte at an even rate, so a third of its bytes is a third of its
  length.
- Each answer names the revision that its bytes came from, and the source is trusted on that.
- Neither a helper nor any amount of messages on standard error changes what comes of a request, so
  exit code 66 still means that there's no such file. What a helper prints on standard output before
  it's killed is part of the answer.
- A deleted file is fetched again, unless it's behind me. Files that aren't listed are left alone.
- `end` is saved as the lesson's length at that moment. If the list later makes the lesson longer,
  the rest of it is unstudied.
- A bookmark is damaged if it fails its checksum, or isn't a plain file. One that the disk won't
  read stops the command with exit code 3, so that a passing fault exposes no file that's behind me.
- A running fetch doesn't read the list again. So if I add a lesson and bookmark it meanwhile, that
  fetch warns and goes on as with no bookmark. It may then fetch studied files again, or set aside
  those that I've written in.
- A running fetch warns once more for each new bookmark that it can't use.
- `bookmark` exits with 3 if a folder or a symbolic link has the bookmark's name.
- A file that's needed again has a fresh start in that fetch: it's no longer passed over or left for
  another time. If it's finished, it's checked for revisions again, in course order, unless they're
  ignored.
- Moving the bookmark doesn't renew the patience, but a fetch that has no more to do still exits
  with 0.
- Whenever the bookmark is set, a running fetch also notices any needed file that's been deleted,
  since it may have been behind me for a moment.
- Names have no folders, control characters or marks of text direction in them, and don't begin with
  `.`, `-` or `+`. A lesson is listed once, but lessons may share a worksheet. An unknown field in
  the list is refused.
- Case is compared letter by letter, by Unicode's simple case folding, whatever the language. So ß
  matches ẞ but not SS, and the Turkish ı and İ match only themselves.
- An empty lesson gives no minutes, and doesn't interrupt the count.
- Unless revisions are ignored, a finished file is checked for them once in each fetch, one file
  after each piece. An unfinished one is always checked with each of its pieces. A new size counts
  as a new revision.
- A lesson stops counting as soon as its revision is taken, though the old copy is in set-aside/.
- With `--ignore-revisions`, an unfinished lesson that's been revised keeps its pieces and is left
  for another time, even if it's studied and only needed as a worksheet. It costs one request in
  each fetch, whose answer renews the patience and counts as a piece for the passed-over files.
- With `--ignore-revisions`, a file with no stored piece isn't started, so it's fetched as the
  source has it now, with no word of a revision.
- With `--ignore-revisions`, a finished file that I've changed is still set aside, and is then
  unfinished. If it's been revised too, a lesson keeps its intact pieces in partial/, and a
  worksheet starts again. A file in finished/ that doesn't count, since no record vouches for it, is
  dealt with as usual too.
- A file in records/ reads as a record if its first line is intact. Anything else that a fetch has
  to replace there is set aside, even an empty file or a symbolic link. If I put it there while a
  fetch is filling that file, the fetch stops with exit code 3, and the next one sets it aside and
  starts the file from nothing.
- A file is set aside under the first number that's free, or is a folder without that name in it. A
  number that's taken by anything else, even by a symbolic link, is skipped and left as it is.
- A file that the source lacks, or that's revised three times in one fetch, is left for another
  time, and the rest go on. If it was already finished, it still counts.
- Patience runs from the start of the first unanswered request, and is looked at after each one.
- A check for revisions that gets no answer costs a pause of two seconds, and is then put off until
  no piece is wanted but those of passed-over files.
- A passed-over file that's due goes ahead of any other piece, even an earlier lesson's. If several
  are due, they go in course order. Asking every two seconds leaves a file's count of pieces alone.
- A tunnel doesn't give a passed-over file its place back: after it, the fetch goes on with the
  piece that it was asking for.
- Passed-over files take their turn as probes, like any other file that isn't behind me.
- A passed-over file's piece calls for no new probe. Each time that it's due, it's asked for once.
- A file is read back just before it's finished. Otherwise stored pieces are read again only if the
  file's size or time has changed, or work on it was cut short, or with `--recheck`.
- Damage that a fetch has reported stays known, even if that fetch is cut short. `status --recheck`
  saves nothing.
- If another program changes a partial file during a fetch, the fetch stops with exit code 3, and
  the next one mends it. If the bookmark was set during that request, the fetch goes on, and mends
  the file if it's still needed. A change that's made while the fetch is storing a piece there looks
  like its own, and so does damage that leaves the size and time alone. Those pieces still count,
  until `--recheck` finds them, or the reading before the file is finished, which stops the fetch
  likewise.
- A finished file whose fetched bytes were changed counts only up to the first changed piece, and
  the next fetch sets it aside and restores it. One that was only added to at its end stays, and
  counts.
- A symbolic link that leads out of partial/, finished/ or records/ isn't followed. In place of a
  file that isn't behind me, it stops any command with exit code 3.
- So does any symbolic link in partial/ whose file has a record, wherever it leads. The link and its
  target stay, and `bookmark` still saves my place. With no record the file isn't started, and a
  fetch replaces the link as it would anything else there.
- A running fetch looks for such a link before it writes, moves or removes that file. One that comes
  in the instant after the look is moved or removed in the file's place, but is never called ready.
- If the record wholly vouches for a finished file that also has a copy in partial/, the finished
  one counts, and a fetch deletes the other.
- A finished copy beside a partial file is judged once that file is complete, even if it's revised
  meanwhile. One that was only added to at its end is intact. A finished copy with no partial file
  is set aside sooner: at once if it lacks a recorded piece, or when its file starts from nothing.
- Mending a gap in the middle of a file takes room for a second copy of it. So does going on with a
  partial file that has a hard link elsewhere, since the linked file is left as it is.
- A file keeps the piece size that it was started with.
