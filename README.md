# dedup
A program that consumes messages sees the same one twice whenever a sender retries. This package
recognizes those redeliveries, in a fixed amount of memory. It needs each sender to have an id, and
to number its messages upward. Ids and numbers can be any `u64`.

You give a detector each message's sender and number, and the time. It gives one of three verdicts:

- `:new` means that it has never accepted the message before, and accepts it now.
- `:duplicate` means that it has certainly accepted the message before.
- `:too_old` means that it has forgotten too much to tell.

## Trying it
Make a project and add the package, where DIR is this folder:

```sh
stet new consumer tool empty
cd consumer
stet add DIR local/dedup
```

Put this program in src/main.stet:

```stet
import local/dedup { Detector, Options, TooFarAhead }

fn main() {
  seed = u64(Random.below(1 << 32))
  var detector = Detector(Options { max_senders: 10_000, window: 1m, max_leap: 100_000, seed })
  for (sender, number) in [(7, 1), (7, 3), (7, 3), (7, 1 << 40), (7, 2)] {
    verdict = detector.receive(u64(sender), u64(number), Clock.monotonic()) catch TooFarAhead(e) {
      Console.print("set {number} aside: {e}")
      continue
    }

    match verdict {
      :new => Console.print("handle {number}")
      :duplicate => Console.print("drop {number}")
      :too_old => Console.print("check {number} some other way")
    }
  }
}
```

Then `stet run src/main.stet` prints:

```text
handle 1
handle 3
drop 3
set 1099511627776 aside: too far ahead of its sender's highest number, 3, since max_leap is 100000
handle 2
```

demo/main.stet is a longer example, in which payments are booked.

## What it remembers
For each sender, the detector keeps one **run** of consecutive numbers, which starts at whichever
arrives first. A sender whose messages come in order needs nothing more.

A number that doesn't touch its sender's run is a **straggler**, and the missing numbers between
them are a **gap**. When late messages close the gap, the stragglers join the run. Until then
they're kept in **blocks**, each of which holds up to 64 neighboring numbers from one sender.

New stragglers go into the current one of four **generations**. The **window** is how long you're
willing to wait for a late message. Every third of the window there's a **rotation**, which clears
the oldest generation and makes it the current one. Each run then moves up to its highest number
that was cleared, and all that it leaves behind is too old, even what was accepted. So a lost
message doesn't hold its sender back for long. A run is only sure to last while its sender has no
gap.

If the current generation fills up, there's an **early rotation**, which takes up to a third of the
window from every open gap. All senders share the generations, so at the default size 16,384
scattered numbers from one sender close everyone's gaps.

## Options and calls
| Option | What it sets |
|-|-|
| `max_senders` | How many senders there can ever be, up to 2^31. None is dropped, so a message from one more fails with `TooManySenders`. A sender that starts its numbers again needs a new id. |
| `window` | How long a gap stays open. It may stay open for a third longer. |
| `generation_size` | How many blocks each generation holds, up to 2^29. The default is 4096. |
| `max_leap` | How far a number may be above the highest accepted from its sender. One that's further fails with `TooFarAhead`. By default there's no limit, so [choose one](#choosing-max_leap). |
| `seed` | Where things go in the hash tables. No answer depends on it, and it's 0 by default. Make it random at each start, or ids that were chosen to collide can make calls slow. |

| Call | What it does |
|-|-|
| `receive(sender, number, now)` | Judges a message, and accepts it if it's new. `now` is the time on your own clock. |
| `peek(sender, number)` | Judges a message without accepting it. |
| `receive_skip(sender, number, now)` | Receives the first message after its sender has [jumped ahead](#skipping-ahead) on purpose. |
| `save(now)`, `Detector.restore(bytes, options, now)` | Carry a detector [over a restart](#saving-and-restoring). |
| `prefetch(sender)` | Hints that a sender's message is coming, which helps when there are very many senders. |
| `sender_count()`, `straggler_blocks()` | Say how much of the room is in use. |
| `early_rotations` | Counts the early rotations. If it keeps rising, raise `generation_size`. |

If handling a message can fail, peek at it, handle it, and then receive it. Until you receive it, a
retry is new too. **What `peek` calls new from an unknown sender may be refused later, and then be
new again.** Another of that sender's messages may be received first and leave it too far ahead, or
other senders may take the last room. So if you've handled a message that `receive` then refuses,
you have to remember that yourself.

## Choosing `max_leap`
A **stray** is a corrupt number that's far ahead of its sender's others. **If one is accepted, it
shuts its sender out for good,** since about a window later every number below it is too old. A
limit refuses it instead. A refused message takes no room, and is new once its sender has come near
enough. But a stray that's a sender's very first message still shuts it out, and one that's within
the limit can still make the numbers that it passed too old.

Set the limit above the most numbers in a row that a sender can ever skip, lose or have overtaken,
including those that it uses during your longest outage. Err on the high side. A good sender that
leaps past the limit is refused until it takes a new id, you raise the limit, or you receive one of
its messages as a skip.

**If you save and restore, the limit must also cover all the numbers used since the last save,**
because a crash takes each sender's highest number back to then. Say that a sender sends 100 a
second, you save every five minutes, and you can be down for five more. That's 60,000, so 100,000
leaves a margin. If you only save at shutdown, it takes 8,640,000 for each day that you stay up. A
crash forgets skips too, so save just after one that goes past the limit.

To let senders back in after a crash, restore with no limit, or one that covers all that they've
used or skipped since the save, including what was refused. More strays can get in meanwhile. Once
each of them has had a message accepted, save, and restore with your usual limit.

## Skipping ahead
Some senders jump to a fresh range of numbers when they restart, and mark the first message after
the jump. Give that message to `receive_skip`. It's new however far ahead it is, and its sender
carries on from there. All of that sender's lower numbers are too old at once, even accepted ones,
and the room that its stragglers held is given back.

**A skip is trusted, so a stray that's received this way shuts its sender out at once,** and nothing
undoes that. Go by a mark that you can rely on, and never skip just because a message was too far
ahead.

There's nothing to skip for an unknown sender, a number that isn't above its sender's highest, or
the next number of a sender that has no stragglers. Then it's an ordinary receive, so a retry of the
marked message does no harm.

A message that overtakes the marked one is refused if it's past the limit, and is new when it's sent
again after the skip. If it's accepted instead, the jump is a gap like any other. `peek` knows
nothing of marks, so if it fails with `TooFarAhead` for a marked message, that message is new.

## Saving and restoring
Redeliveries are likeliest just after a restart, so save a **snapshot** of the detector, and restore
it when you start. For this program, add the line `may edit dedup.snapshot` to the `limits` in your
package.stet. It calls all three numbers new the first time, and duplicates after that.

```stet
import io
import local/dedup { Detector, Options }

fn main() {
  options = Options { max_senders: 10_000, window: 1m, seed: u64(Random.below(1 << 32)) }
  var detector = load("dedup.snapshot", options)
  for number in [1, 2, 4] {
    Console.print("{number} is {detector.receive(7, u64(number), Clock.monotonic()).name}")
  }

  // This replaces the whole file or none of it, even if the power fails.
  io.save("dedup.snapshot", detector.save(Clock.monotonic()))
}

// Only a missing file means a first run. Starting afresh after any other failure would make every
// redelivery new.
fn load(file: Path, options: Options) -> Detector {
  bytes = io.read(file) catch io.Error { reason: :missing, .. } { return Detector(options) }
  Detector.restore(bytes, options, Clock.monotonic())
}
```

**Whatever was accepted after the save is new again,** to every detector that's restored from it. So
save regularly, and not just at shutdown. It's best to save in the same transaction or file as your
own results, so that a crash takes both back to the same point.

Saving changes nothing, and a snapshot can be restored on any machine. Time stands still in between,
so a gap with 15 seconds left at the save has 15 left at the restore. A restore is also the way to
change an option. If a new `window` changes the time between rotations, a whole period starts then.

A restore never drops anything to fit. It fails with `DoesNotFit` if the options have no room for
the saved senders, for each generation's blocks, or for one more block in the current generation.
That failure has a `max_senders` and a `generation_size` to retry with. Before any of that, it fails
with `DamagedSnapshot` if the bytes aren't a whole, unchanged snapshot in this version's format.

**A forged snapshot with the right checksum is believed,** so it can make an accepted message new or
an unseen one a duplicate. If its forger knows your `seed`, restoring a million senders can take
many minutes. A snapshot doesn't include the seed, but the order of its senders depends on it.

## Memory and speed
A detector allocates all its memory when it's made, and the program stops there if the system
refuses. Each of `max_senders` takes 30 bytes, or up to 50 if there are under 20,000. Each unit of
`generation_size` takes up to 417 bytes, of which about half is usually touched. A snapshot takes 48
bytes, plus 25 for each sender and each block.

These times were measured by hand on one core of a shared virtual Xeon. With a million senders, a
busier machine has taken over twice as long.

| Job | Time |
|-|-|
| A message in a busy stream from a million senders (bench/busy.stet) | 22 ns, or 17 with `prefetch` |
| A message from a random one of 1,000 senders (bench/main.stet) | 16 ns, or 34 if its number is random |
| The same, with a million senders | 40 ns, or 87 if its number is random |
| A call that clears all four generations, at the default size | Up to a few milliseconds |
| A skip, for each block that it drops | 0.1 to 0.6 µs |
| Saving a million senders, which grows with `max_senders` | 20 ms, or 200 if each has a gap |
| Restoring them | 40 ms, or 400 if each has a gap |

## What's proved
`stet prove` shows that these hold for any options, senders, numbers and times. The claims are in
proved.stet, dedup.stet and proofs/history.stet.

- **A message that was accepted, called too old or skipped past is never called new again.**
- **A message is called a duplicate only if it was accepted before.**
- A message is too old only if a higher number was accepted from its sender.
- While a sender has no gap, neither time nor other senders make any of its numbers too old.
- Unless a rotation is due, `receive` answers as `peek` would have. If the current generation also
  has room for two more blocks, it makes no message too old.
- `receive` and `peek` fail with `TooFarAhead` just when the number is more than `max_leap` above
  the highest accepted from its sender, and the failure gives that highest number. They and
  `receive_skip` fail with `TooManySenders` just when an unknown sender finds no room. A refused
  message isn't accepted, and only lets time pass.
- `receive_skip` skips ahead just when there's something to skip once time has passed, and otherwise
  does what `receive` would. Skipping leaves its sender with no gap, takes no room, causes no early
  rotation, and changes no verdict for another sender.
- Those three calls never allocate, always end, and never panic, short of 2^63 early rotations.
- Closing a gap absorbs all that waited behind it. `straggler_blocks()` is exact, and is 0 unless
  some sender has a gap.
- A detector keeps the limits that it was made or restored with. Its schedule never asks for a
  rotation before a third of the window has passed.
- **A restore changes no verdict,** unless a limit refuses the message. So the first three rules and
  the limit on leaps hold through any saves and restores, for all that came before the save.
- A snapshot that's cut short, has bytes added at its end or has any one byte changed is refused as
  damaged. Whatever the bytes, `save` and `restore` end and don't panic, if there's enough memory.
- `DoesNotFit` only comes when the records don't fit. A retry with its figures never fails to fit.
  They're never below the ones that you gave, or raised further than they need to be.

## What's only tested
- A gap stays open for the window, less a third for each early rotation, and is then given up.
  Another sender's skip doesn't shorten that.
- "Too old" is only said of a sender that has really had a number forgotten.
- A message that's next in order for a sender with no gap never causes an early rotation.
- The time of many skips grows in step with the stragglers that they drop.
- `sender_count()` is right, and no answer depends on `seed` or on who was looked up last.
- An undamaged snapshot is restored just when it fits, and the old options always fit. With those,
  the restored detector gives every later answer and count that the saved one would have.
- A snapshot has the size given above, and one is refused if it's of another version, or counts so
  many early rotations that the count could overflow.
- A program that uses the package can be released.

`stet test` runs single cases, and checks generated traffic against both a complete history and a
slow, plain detector. `stet test --scripts` also runs a million senders through the built package.
AGENTS.md says where the code and the tests are.
