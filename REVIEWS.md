# Reviews

## 2027-01-07, at de919bb
**No bug found.** Some limits that README.md or NOTES.md already names could hurt a user, and are
listed below for the owner.

### What I tried
All of it was from another project that imports the built package.

- 5.8 million random calls against a model in Python, comparing every answer, failure, count and
  snapshot size. They had up to 600 senders, losses, bursts, skips and 23,000 restores, some into
  the least room or one block less. Numbers lay around 0, 2^27, 2^32, 2^63 and the largest `u64`.
  Windows went from 1 µs to the longest, and times went backward and to both ends of the clock.
  Nothing differed.
- 600 million numbers in order up to the largest `u64`, with an early gap and without, and then
  restored. The answers were right.
- 405 patterns of evenly spaced ids and numbers, in full tables of 200,000, with two seeds. None
  took over 72 ms.
- README.md's two programs, and the second with a snapshot that was cut short or empty.
- The times of skips, with only the spacing of the stragglers changed. A single skip is within
  README.md's figures.

### For the owner to decide
The likeliest to hurt is first. Unless it says otherwise, the window is 30 s, `max_leap` is 100 and
the time is 0 s.

1. **Many skips at once can take minutes.** With a `generation_size` of 1,000,000, a window of 5
   minutes and no `max_leap`, 200,000 senders each send 1, 1,000,001, 2,000,001 and 3,000,001. Then
   each skips to 2^60. The skips take 105 s, where receiving took 0.2 s. With numbers 100 apart, they
   take 0.13 s. The time grows about as the square of the senders: 2 s for 25,000, and 9 s for
   50,000. I don't count it as a bug, since README.md gives the cost of one such skip, and the ticket
   allows no more memory for a sender. Is it acceptable when a whole fleet restarts?
2. **Nothing lets a sender back in once a stray has shut it out.** Send 2^40 and then 1. At 40 s, 2
   is too old, and so is a skip to 1,000. A restore doesn't help. The same follows from 1 and then
   2^40 with no `max_leap`, which is the default, and at once from a skip to 2^40. The only ways out
   are a new id, an earlier snapshot or a new detector. Should a consumer be able to reset a sender?
3. **If the marked message is lost, its sender is refused for good.** Send 1, and lose the skip to
   1,000. Then 1,001 is too far ahead, and so is 1,002 after 1,000 hours. A skip would let it in, but
   README.md warns against one without a mark.
4. **A sender that starts its numbers again has fresh messages dropped without warning.** After 1 and
   2, a fresh 1 is a duplicate 1,000 hours later, even as a skip. The cure is a new id, but old ids
   are never freed, even by a restore, so each one uses up some of `max_senders`.
5. **One sender can close everyone's gaps.** Sender 2 sends 1 and 3. Sender 1 sends 1 to 1,100,000 in
   order, apart from 2. With no time passed, sender 2's 2 is too old, at the default size. Sending
   16,385 numbers that are 64 apart does the same, and `max_leap` doesn't stop either.
6. **One time far in the future stops the window from working, even after a restart.** Give one
   message a time of 100,000 hours. Every open gap closes. After a save and a restore with the right
   times, a new gap is still open 1,000 hours later.
7. **A forged snapshot is believed.** Save a sender's run of just 1, change its end to 500, and
   compute the checksum again. Once that's restored, 400 is a duplicate, though it was never sent.
8. **A message can be handled twice after a peek.** For an unknown sender, a peek calls 1,000 new, so
   the consumer handles it. If 1 is received first, 1,000 is then refused, and after a skip to 999
   it's new again. NOTES.md says so, but README.md recommends peeking with no such warning.

## 2027-01-07, second review, at 5e48a12
**One bug found: a program that uses the package can't be released.** I found no wrong verdict.

### The bug
**Input.** Make a project with `stet new DIR tool`, and add this folder with
`stet add … local/dedup`, as README.md says. Put README.md's first program in src/main.stet,
unchanged. Delete the starter's other sources, its tests and its `limits` block, and run
`stet release`.

**The right answer** is a released program. SPEC.md asks for "a package that other programs import",
and `stet release` is how a program ships.

**What it did.** After 85 s with an empty cache, it built nothing, and exited with 1:

```
deps/local.dedup/stragglers.stet:138: not proved: no proof was found. The search reached its limit …
release: FAILED: the claim at deps/local.dedup/stragglers.stet:138 isn't proved.
```

- README.md's program that saves and restores fails in the same way, and so did a caller of my own.
- `stet prove` and `stet prove --thorough` fail there too, in the user's project.
- I found no way round it for a user. `stet prove deps` passes, but the release still fails
  afterward. Copying this package's proofs/found/ into the user's doesn't help.
- `stet build` works, and the program's answers are right. `stet release` also passes on the package
  by itself, so nothing here shows the failure.
- It's older than skips: the package at 3e60e97 fails too.

### What else I tried
All of it was from other projects that import the package.

- 175 million messages checked against their full history, for both promises and for how long a gap
  stays open. They had up to 300,000 senders and 1.7 million blocks at once, heavy losses, sparse
  numbers and skips. A twin was restored 109 times along the way, with other seeds and room. Nothing
  was wrong, and the twin never differed.
- Memory while making, saving and restoring, with up to 20 million senders, room for 2^28, and a
  `generation_size` of 2^29. It's as README.md says. Room for 2^31 senders ran out of memory on a
  machine with 24 GB, which README.md allows.
- 42 shapes of a million ids and numbers, such as two packed fields, ASCII digits, addresses with
  ports and scattered bits, with two seeds. None took over 0.35 s.
- Four cores giving the same million messages to one locked detector. Just a million were new.
- The same traffic in a development build and an optimized one. Answers and snapshots matched.
- Callers build for JavaScript and wasm, but I didn't run those.

### For the owner to decide
These are besides the first review's. Each follows from a rule in README.md or NOTES.md, and the
likeliest to hurt is first. Unless it says otherwise, the window is 30 s.

1. **After a crash, an old snapshot can shut good senders out for good.** Take README.md's own
   figures and advice: 100 messages a second, a `max_leap` of 100,000, and a save at shutdown. Start
   from a snapshot whose highest number is 1, run for 20 minutes, crash, and restore it a second
   later. 120,001 is too far ahead of 1, and so are all 360,000 messages of the next hour. With no
   snapshot, a sender's first message would be new. Losing a skip in a crash does the same. The
   advice on choosing `max_leap` counts an outage, but not the numbers accepted since the last save.
2. **With `seed` left out, a crafted snapshot all but hangs a restore.** Pick ids whose hashes with
   seed 0 begin with eight zero bits, and put a run for each in a snapshot. Restoring took 8 s for
   100,000 and 32 s for 200,000. I stopped it after 9 minutes for a million, which took 0.1 s with
   another seed. README.md and rule 11 say that no bytes make a restore hang. I don't count it as a
   bug, since README.md says to pick a random seed at each start. Should those promises say that
   they need one?
3. **Retrying a restore with `DoesNotFit`'s figures can take the window away.** Save two senders that
   have each sent 1, and restore with room for one. The failure says that it "needs max_senders of 2
   and generation_size of 1". Restore with those, and send 3, 4, 5, 6 and 2 with no time passing.
   The 2 is too old, where it's new at the size that the caller first asked for.
4. **A replay of earlier messages is cut off after a window.** Send 1,000,000, and then 1 to 999,999
   in order, one a millisecond. Only the first 39,999 are new, though none had been seen. Reading a
   million newest first, with one lost, also stops at 39,999.
5. **A prompt retry can be too old.** Send 1 and 4 at 0 s. At 39.999 s, 2 is new, and its retry a
   millisecond later is too old. Likewise, after 1 to 1,000 and 1,002, all of the first thousand are
   too old at 40 s. NOTES.md gives that rule, but also says that "an unbroken run never expires".
