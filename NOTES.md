# Notes

## Open questions
None.

## Rules that must always hold
1. A message is never called new once it has been accepted or called too old, or its sender has
   skipped past it. That lasts through any saves and restores, with any options, for all that came
   before the save.
2. A message is called a duplicate only if it was really accepted before, by this detector or by
   one that it was restored from. So no two senders are ever confused.
3. "Too old" is only said when something was really forgotten. A number higher than any that was
   accepted from its sender is new or refused, and never too old. A sender's run never expires
   while that sender has no gap.
4. A late message is still accepted until the window has passed since it was overtaken, unless
   stragglers fill a generation or its sender skips ahead. The time from a save to its restore
   doesn't count, and if a restore has changed the window since, it's the shortest that it has been.
5. Memory is fixed when the detector is made, whatever arrives later. Saving and restoring need only
   a small fixed amount more, besides the snapshot. That takes at most 256 bytes, plus 32 for each
   sender and 32 for each straggler block.
6. A sender whose numbers come in order takes no room among the stragglers. Closing a gap gives back
   the room of the numbers that waited behind it, and skipping ahead at once gives back all of its
   sender's.
7. A message is refused as too far ahead just when its number is more than `max_leap` above the
   highest accepted from its sender, whether that's in the run or behind a gap. One that's received
   as a skip never is.
8. Apart from the time that passes, a refused message changes no later answer, for any sender.
9. Restored with the same options and any seed, a detector gives every answer, failure and count
   that the saved one would have, with times counted from the restore in place of the save.
10. A restore never drops anything to fit, and the old options always fit. One that's retried with a
    failure's figures always fits, and never has less room than was first asked for.
11. A snapshot that's cut short, added to or changed in any one byte is always refused as damaged,
    whatever the options. No bytes make restoring, or a later call, crash. A restore always ends,
    but is only sure to be quick with a seed that the snapshot's forger doesn't know.
12. A skip is an ordinary receive for an unknown sender, a number that isn't above its sender's
    highest, and the next number of a sender with no stragglers. With any other it's new, and the
    sender skips ahead. Time passes before that's decided.
13. Skipping ahead takes no room, and never causes an early rotation. Apart from the time that
    passes, it takes nothing from another sender.
14. The total time of skips grows in step with the stragglers that they drop, however scattered
    those are, and whatever other senders hold. A longer skip takes no more time.
15. A program that uses the package can be released, with no extra step by its author. Its release
    proves the package's claims again, so none of those proofs may need a long search.

## Other rules
- If a sender goes on past a number that was refused, that's a gap like any other, and is too old
  once it's given up.
- Until one of a sender's stragglers is forgotten, or it skips ahead, unseen numbers below its run
  are new. After that they're too old.
- Numbers don't wrap: 0 doesn't follow the largest `u64`.
- Time passes only in `receive` and `receive_skip`, even one that fails. So what `peek` calls new or
  a duplicate may be too old by the next of those.
- Times are trusted, and one that's earlier than a time already given counts as no time passing. So
  one time far in the future closes every gap, and generations then rotate only when they fill. If
  `save` is given an earlier time, the restored detector waits that much longer for its next
  rotation, as the saved one would have.
- The period between rotations is a third of the window, rounded up to a microsecond. So a restore
  with another window that has the same period keeps the schedule, and any rotation that's due.
- After an early rotation, the next period starts at the time given to that call, even if a later
  one was given before. It never starts before the period that it replaces.
- A snapshot that counts 2^62 early rotations or more is damaged. No detector lives that long, and a
  forged count could otherwise overflow in a later call.
