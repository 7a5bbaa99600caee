# Reviews

## 2027-01-09, at bc42bf8
Tried on the built program:
- 15,000 fetches in random histories of tunnels, kills, revisions, bookmarks, notes and deleted
  files, with and without `--ignore-revisions`, against a separate count of the minutes. No note was
  lost, no revisions were mixed and no total was wrong.
- Fetches, `status` and two `bookmark`s at once, while the source kept revising its files.
- Odd names, folders, lists, times and options, and a course of 10,000 lessons (36 s).
- Links, pipes and folders in place of files, restored backups, and sources that refuse, die, flood
  their output, name a huge size or start other programs.

Real power cuts and a full disk weren't tried.

Unless it says otherwise, each case below has two lessons, `a` and `b`, of 1 MiB and 600 seconds
each, served by demo/folder-source into the folder `home`.

### Bugs, worst first
**1. A right answer is taken for a tunnel if the source leaves any process behind.** List only `a`,
and fetch with this source and `--patience 5s`:

    #!/bin/sh
    setsid sleep 3 </dev/null >/dev/null 2>&1 &
    exec demo/folder-source "$@"

The `sleep` stands for a helper such as a password agent or a shared connection, and it holds
neither output.
- Right: `a` is fetched, with exit code 0. The source prints the line and all the bytes and exits
  with 0, which is all that README.md asks of it.
- Seen: `no answer from the source: "its output may be truncated"`, 0 minutes and exit code 1, with
  the signal there throughout. A script with its own watchdog, `(sleep 30; kill $$) >/dev/null 2>&1 &`,
  fails likewise, though it kills that subshell before it exits. A bash script that only logs, by
  `exec 2> >(tee -a log >&2)`, has some answers thrown away at random: with `--piece-kib 4` it met
  9 false tunnels and took 19 s, against 0.8 s without that line.

**2. A restored backup hides an intact finished lesson, and then stops the fetch with a false
error.** Let a tunnel stop a fetch halfway through `a`, and run `cp -a home backup`. Fetch the rest,
which gives 20 minutes. Then run `cp -a backup/. home/`, which leaves both finished files intact.
- Right: 20 minutes, and a fetch exits with 0. NOTES.md says "If an intact finished file also has a
  copy in partial/, as after a backup is restored, the finished one counts, and a fetch deletes the
  other." Even if it couldn't count, nothing is wrong with the folder, so a fetch shouldn't stop.
- Seen: `status` says `partial/a: bytes 0-524287` and 5 minutes. A fetch asks for the second half
  again, and then exits with 3, saying `"home/partial/a": it has changed since it was read`, though
  nothing changed it. After that, `status` says 20 minutes. If `a` was revised meanwhile,
  `fetch --ignore-revisions` stays at 5 minutes and exits with 1, with all of `a` in finished/.
- The same false error needs no backup. Delete finished/a, let a fetch get half of it again, and put
  it back from the trash. Or copy the school's `a` into finished/ while half is fetched. The next
  fetch exits with 3 at `a`'s last piece and never asks for `b`, so an unattended journey is wasted.

**3. A partial file that's reached through a link is reported as finished, and isn't.** With half of
`a` fetched, run `mv a a.mp3; ln -s a.mp3 a` in partial/, as for a player that needs the extension.
Then fetch.
- Right: finished/a is the lesson, or else the fetch refuses the link, as it does one that leads out
  of the folder. SPEC.md only lets minutes count that are ready to use.
- Seen: `20 minutes ready` and exit code 0, with no warning, but finished/a is a link that leads
  nowhere. `status` then says `a: not started` and 0 minutes. The bytes are in partial/a.mp3.

### For the owner to decide
Each was seen, and may be deliberate.
- **Notes in a worksheet can cost every minute, even with `--ignore-revisions`.** I had 188 minutes
  ready, and wrote five bytes in the first lesson's 1 MiB worksheet. That alone gives 0 minutes until
  a fetch restores it. If the school has revised it too, that fetch sets it aside and can't restore
  it, so every fetch with the option ends at 0 minutes. Had I overwritten all of it, it would have
  been fetched. Should a changed finished file be fetched as the source has it now?
- **A changed file is set aside before its replacement has come.** If the source no longer has it,
  finished/ is left without it, and no later lesson counts until I bookmark past it.
- **Taking the bookmark's lesson off the list exposes all that I've studied.** The fetch warns, and
  then sets aside the studied files that I wrote in, and fetches them again first. NOTES.md and
  README.md allow this. Should it stop instead?
- **A running fetch goes on counting a finished file that's deleted.** With finished/a deleted while
  `b` was fetched, it ended with 20 minutes and exit code 0, and `status` then said 0 minutes.
- **A run of refused lessons looks like a tunnel.** With the first 12 of 13 refused and
  `--patience 20s`, the last was never fetched. Each refused file that's probed costs two seconds.
- **The source can't be kept in the course's folder.** `fetch course.json . --source ./get` exits
  with 2, and its message speaks of `may run`, which a user can't set. README.md doesn't say so.
- **Nothing can be linked to another disk.** If finished/, or one needed lesson in it, is a link
  that leads elsewhere, every fetch exits with 3 and fetches nothing. NOTES.md only gives the second.

## 2027-01-09, a second review, at 7671ab6
The code is as it was in the review above, so its three bugs stand. This one looked elsewhere, and
found no new bug in the program, and one in README.md. Tried on the built program:
- 2,923 fetches under strace, with a full disk, an I/O error or a kill at each open, read, write,
  sync, resize, move and removal in turn. They were new fetches, mendings, and revisions both taken
  and ignored. No finished file or note was lost, no total was too high, and the next fetch always
  completed the course and left nothing behind.
- A real terminal, five signals, closed standard streams, and sources that hang, stop themselves,
  ignore SIGTERM or leave their process group. None outlived its request.
- A lesson of 5 GB, fetched (20 s) and mended past 4 GiB, and one of 58,594 pieces, which didn't
  slow down. 1,597 each of `status` and `bookmark` ran beside a fetch of 24,415 pieces.
- Every Unicode character in a revision, the most distant file times, odd folders in set-aside/, a
  piped list, and a folder that's a link, is its own source, or is deleted during a fetch.
- README.md's examples, as they're written.

The disk's faults were injected. A real full disk, a power cut, a sleeping laptop, FAT, NFS and a
user who isn't root weren't tried.

### Bugs
**4. README.md's bookmark example calls a worksheet studied that's still needed.** Follow "Try it"
until numbers.mp3 is half fetched. Then run the `bookmark` command under "Keeping your place", and
`status`.
- Right: the two agree. README.md says that the first line is `phrases.pdf: studied`, and that such
  a file may be written in or deleted.
- Seen: `finished/phrases.pdf: complete`, and deleting that file takes 2 minutes to 0. The program
  keeps to rule 9, since demo/course.json has numbers.mp3 require phrases.pdf. It's the example
  that's wrong, and it teaches the wrong rule for a shared worksheet.

### For the owner to decide
Each was seen, and may be deliberate. The lessons `a` and `b` are as in the review above.
- **The sample source can mix revisions.** demo/folder-source goes by size and modification time.
  With half of `a` fetched, I replaced it with other bytes of the same size and time, as a tag editor
  that keeps times would. finished/a was half of each, with exit code 0, even after `--recheck`. The
  source is trusted, but this is the one that users will copy. Should it be stricter, or say so?
- **A lesson that's caught in mid-upload counts at its full length.** With only 100 KiB of the
  school's `a` there, a fetch set my whole copy aside, finished the stub, and said 20 minutes with
  exit code 0. `--ignore-revisions` then keeps the stub. If it's caught at 0 bytes, `a` is
  `complete`, and the count skips it and goes on to `b`. Should an empty lesson stop the count?
- **A folder isn't tied to its course.** With a second course whose files have the same names,
  `status` and `fetch --ignore-revisions` said 20 minutes with exit code 0, all of them the first
  course's. README.md doesn't say that each course needs its own folder.
- **A file of mine in records/ is deleted without a word.** I fetched into a folder that already had
  my own records/a, and it was replaced, with no copy in set-aside/. README.md only warns of
  partial/, and never names records/ as the program's, except among the proofs.
- **A lesson that grows by a second undoes `end`.** I bookmarked `a` at `end` and deleted it, as
  README.md allows. The list then gave it 601 seconds, and 10 minutes became 0 until all of `a` was
  fetched again, even with `--ignore-revisions`. NOTES.md allows this. Should `end` stay the end?
- **A weak signal can't go on with a started file.** If its piece takes longer than `--timeout`, a
  smaller `--piece-kib` doesn't help, since the file keeps its piece size. It's passed over as
  refused, and gains nothing. Only a longer `--timeout` helps, and no message says so.
- **A source can't ask for a password.** One that reads the terminal, as ssh would, ends the fetch
  with exit code 2 and advice to `use group: :inherit`, which a user can't do. README.md doesn't say
  so, and bug 1 bars the usual way around it, a shared connection.
- **A share that drops out isn't always waited for.** If the source program is on it, the fetch ends
  with exit code 2. If it leaves an empty mount point, demo/folder-source says that no file exists,
  and the fetch ends at once with 1.
- **One bad file stops all the others.** If a finished `a` can't be read back, or a new `a` is too
  large for the disk, the fetch exits with 3 and never asks for `b`.
- **A withdrawn lesson makes every fetch exit with 1, though I have it all.** NOTES.md leaves such a
  file for another time, but README.md says that a fetch exits with 0 once it has all that isn't
  behind me.
- **A link in finished/ doesn't always stop a command,** as NOTES.md says that it does. If its file
  has no record yet, `status` says `not started`, and a fetch sets the link aside. No harm came of it.
