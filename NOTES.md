# Notes

## Open questions
- **Does a later lesson count while an earlier one is unfinished?** The spec says "in course order"
  and "uninterrupted", so it doesn't: counting stops at the first gap.
- **How do bytes become minutes?** The spec doesn't say. A lesson is taken to play from its first
  byte at an even rate, so a third of its bytes is a third of its length.
- **How is a revision told?** The spec gives no protocol for the command. Each answer names the
  revision that its bytes came from, and the command is trusted to name it truthfully.

## Rules that must always hold
1. A range is recorded as present only after its bytes are on disk.
2. A finished lesson never mixes pieces from different revisions.
3. Ready minutes count only unbroken beginnings of lessons, in course order, whose required
   worksheets are complete.
4. The next piece fetched is the one that my study time is waiting for.
5. Shutting the laptop costs me at most the piece that was on its way.
6. A finished file is never overwritten or deleted, since I may have written in it.
