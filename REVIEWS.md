# Reviews

## 2027-01-07, at de919bb
**No bug found.** Some limits that README.md or NOTES.md already names could hurt a user, and are
listed below for the owner.

### What I tried
All of it was from another project that imports the built package.

- 5.8 million random calls against a model in Python, comparing every answer, failure, count and
  snapshot size. They had up to 600 senders, losses, bursts, skips and 23,000 restores, some into
  the least room or one block less. Numbers lay around 0, 2^27, 2^32, 2^63 and the largest `u64`.
  Windows went from 1 µs to the longest, and times went backward and to both ends of the clock.
  Nothing differed.
- 600 million numbers in order up to the largest `u64`, with an early gap and without, and then
  restored. The answers were right.
- 405 patterns of evenly spaced ids and numbers, in full tables of 200,000, with two seeds. None
  took over 72 ms.
- README.md's two programs, and the second with a snapshot that was cut short or empty.
- The times of skips, with only the spacing of the stragglers changed. A single skip is within
  README.md's figures.

### For the owner to decide
The likeliest to hurt is first. Unless it says otherwise, the window is 30 s, `max_leap` is 100 and
the time is 0 s.

1. **Many skips at once can take minutes.** With a `generation_size` of 1,000,000, a window of 5
   minutes and no `max_leap`, 200,000 senders each send 1, 1,000,001, 2,000,001 and 3,000,001. Then
   each skips to 2^60. The skips take 105 s, where receiving took 0.2 s. With numbers 100 apart, they
   take 0.13 s. The time grows about as the square of the senders: 2 s for 25,000, and 9 s for
   50,000. I don't count it as a bug, since README.md gives the cost of one such skip, and the ticket
   allows no more memory for a sender. Is it acceptable when a whole fleet restarts?
2. **Nothing lets a sender back in once a stray has shut it out.** Send 2^40 and then 1. At 40 s, 2
   is too old, and so is a skip to 1,000. A restore doesn't help. The same follows from 1 and then
   2^40 with no `max_leap`, which is the default, and at once from a skip to 2^40. The only ways out
   are a new id, an earlier snapshot or a new detector. Should a consumer be able to reset a sender?
3. **If the marked message is lost, its sender is refused for good.** Send 1, and lose the skip to
   1,000. Then 1,001 is too far ahead, and so is 1,002 after 1,000 hours. A skip would let it in, but
   README.md warns against one without a mark.
4. **A sender that starts its numbers again has fresh messages dropped without warning.** After 1 and
   2, a fresh 1 is a duplicate 1,000 hours later, even as a skip. The cure is a new id, but old ids
   are never freed, even by a restore, so each one uses up some of `max_senders`.
5. **One sender can close everyone's gaps.** Sender 2 sends 1 and 3. Sender 1 sends 1 to 1,100,000 in
   order, apart from 2. With no time passed, sender 2's 2 is too old, at the default size. Sending
   16,385 numbers that are 64 apart does the same, and `max_leap` doesn't stop either.
6. **One time far in the future stops the window from working, even after a restart.** Give one
   message a time of 100,000 hours. Every open gap closes. After a save and a restore with the right
   times, a new gap is still open 1,000 hours later.
7. **A forged snapshot is believed.** Save a sender's run of just 1, change its end to 500, and
   compute the checksum again. Once that's restored, 400 is a duplicate, though it was never sent.
8. **A message can be handled twice after a peek.** For an unknown sender, a peek calls 1,000 new, so
   the consumer handles it. If 1 is received first, 1,000 is then refused, and after a skip to 999
   it's new again. NOTES.md says so, but README.md recommends peeking with no such warning.
