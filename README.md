# dedup
Recognizes redelivered messages, in a fixed amount of memory. Give it a sender, a sequence number
and the time, and it answers `:new`, `:duplicate` or `:too_old`. A message that was accepted is
never new again, a duplicate was really seen, and when it has forgotten too much to tell, it says
so.

Add this folder to your project with `stet add DIR local/dedup`, and then:

```stet
import local/dedup { Detector, Options, TooFarAhead }

fn main() {
  seed = u64(Random.below(1 << 32))
  var detector = Detector(Options { max_senders: 10_000, window: 1m, max_leap: 100_000, seed })
  for (sender, number) in [(7, 1), (7, 3), (7, 3), (7, 1 << 40), (7, 2)] {
    verdict = detector.receive(u64(sender), u64(number), Clock.monotonic()) catch TooFarAhead(e) {
      Console.print("set {number} aside: {e}")
      continue
    }

    match verdict {
      :new => Console.print("handle {number}")
      :duplicate => Console.print("drop {number}")
      :too_old => Console.print("check {number} some other way")
    }
  }
}
```

That handles 1 and 3, drops the second 3, sets the stray 2^40 aside, and handles 2. demo/main.stet
is a longer example: `stet build demo/main.stet -o tmp/demo && tmp/demo`.

| Call | What it does |
|-|-|
| `receive(sender, number, now)` | Judges a message, and accepts it if it's new. Senders and numbers are any `u64`. |
| `receive_skip(sender, number, now)` | The same, for the first message after its sender has jumped ahead on purpose. It's trusted, so see [Skipping ahead](#skipping-ahead). |
| `peek(sender, number)` | Judges it without accepting it. If handling can fail, peek, handle, and then receive. Until then, a retry is new too. |
| `prefetch(sender)` | Hints that a sender's message is coming. It helps when there are very many senders. |
| `sender_count()`, `straggler_blocks()` | How much of the room is in use. |
| `early_rotations` | How often stragglers filled a generation. If it keeps rising, raise `generation_size`. |
| `save(now)` | Returns a snapshot as bytes, for you to store. It changes nothing, and lets no time pass. |
| `Detector.restore(bytes, options, now)` | Makes a new detector from a snapshot, with the same options or others. |

| Option | What it sets |
|-|-|
| `max_senders` | How many senders there can ever be, up to 2^31. None is dropped, so `receive`, `receive_skip` and `peek` fail with `TooManySenders` for one more. |
| `window` | How long a gap stays open for a late message. It may stay open for a third longer. |
| `generation_size` | How many blocks each generation holds, up to 2^29. A block is up to 64 neighboring numbers from one sender. The default is 4096. |
| `seed` | Where things go in the tables. No answer depends on it. Make it random if you don't trust the senders or the snapshots. It's 0 if it's left out. |
| `max_leap` | How far a number may be above the highest accepted from its sender, from 1 to the largest `u64`. `receive` and `peek` fail with `TooFarAhead` for one that's further. If it's left out, there's no limit. |

## Choosing `max_leap`
With no limit, one corrupt number far ahead of the others shuts its sender out for good: about a
window later, every number below it is too old. With a limit, that number is refused instead.
`TooFarAhead` gives the sender's `highest` accepted number, which may be waiting behind a gap.

A refused message isn't accepted and takes no room. Sending it again doesn't help, but it's new once
its sender has come near enough. A sender's first message is never too far ahead, and nor is any
number below its highest.

Set the limit above the most numbers in a row that a sender can ever skip, lose or have overtaken.
Count those that it uses up during your longest outage, and any that it skips when it restarts,
unless it marks that jump. Err on the high side, since a limit that's too low stops a good sender,
while one that's too high only lets more strays in.

**If you restore snapshots, the limit must also cover all the numbers used since the last save.** A
crash takes each sender's highest number back to the snapshot's. Say that a sender sends 100 a
second, you save every five minutes, and you can be down for five more. That's 60,000, so 100,000
leaves a margin. If you only save at shutdown, the limit has to cover your longest run, at 8,640,000
for each day. Any skip since the last save is forgotten too, so save just after one that goes past
the limit.

The detector still can't tell a stray from a real leap, so:

- A stray that's a sender's very first message still shuts that sender out.
- A stray within the limit can still make the numbers that it skipped too old.
- A sender that really leaps past the limit is refused until it takes a new id, or you receive one
  of its messages as a skip, or you raise the limit.

**To let senders back in after a crash,** restore with a `max_leap` that covers all that they've
used or skipped since that snapshot, including what has been refused, or leave it out. Once each of
them has had a message accepted, save, and restore that with your usual limit. Until then, more
strays can get in.

## Skipping ahead
Some senders jump to a fresh range of numbers when they restart, and mark the first message after
the jump. Give that message to `receive_skip`, and all the others to `receive`:

```stet
verdict = if message.is_first_after_jump {
  detector.receive_skip(message.sender, message.number, Clock.monotonic())
} else {
  detector.receive(message.sender, message.number, Clock.monotonic())
}
```

The message is new however far ahead it is, and its sender carries on from there:

- All its lower numbers are too old at once, whatever is left of the window, and even if they were
  accepted.
- All the room that its stragglers held is given back. The skip takes none, and nor do the numbers
  that follow it in order.
- `max_leap` is measured from the new number.

**A skip is trusted. A stray that's received this way shuts its sender out at once,** since all its
real numbers are then too old, and nothing undoes that. So go by a mark that you can rely on, and
never use a skip just because a message was too far ahead.

Time passes first, as in `receive`. If there's then nothing to skip, it's an ordinary receive.
That's so for an unknown sender, a number that isn't above its sender's highest, and the next number
of a sender that has no stragglers. So a retry of the marked message does no harm.

A message that overtakes the marked one is refused if it's past the limit, and is new when it's sent
again after the skip. If it's accepted instead, the marked one has nothing to skip, and the jump is
a gap like any other. `peek` knows nothing of marks, so if it fails with `TooFarAhead` for a marked
message, that message is new.

## Saving and restoring
Redeliveries are likeliest just after a restart, so save the detector and restore it:

```stet
import io
import local/dedup { Detector, Options }

fn main() {
  options = Options { max_senders: 10_000, window: 1m, seed: u64(Random.below(1 << 32)) }
  var detector = load("dedup.snapshot", options)
  for number in [1, 2, 4] {
    Console.print("{number} is {detector.receive(7, u64(number), Clock.monotonic()).name}")
  }

  // This replaces the whole file or none of it, even if the power fails.
  io.save("dedup.snapshot", detector.save(Clock.monotonic()))
}

// Only a missing file means a first run. Starting afresh after any other failure would make every
// redelivery new.
fn load(file: Path, options: Options) -> Detector {
  bytes = io.read(file) catch io.Error { reason: :missing, .. } { return Detector(options) }
  Detector.restore(bytes, options, Clock.monotonic())
}
```

The first run calls all three new, and the next calls them duplicates. The program needs permission
to edit its snapshot, so add the line `may edit dedup.snapshot` to its `limits` in package.stet.

**A restored detector knows only what was accepted before the save.** Anything accepted afterward is
new again, also to a second detector that's restored from the same snapshot. So save regularly as
well as at shutdown, and [often enough for your `max_leap`](#choosing-max_leap). It's best to save
along with your own results, in the same transaction or file, so that a crash takes both back to the
same point.

A snapshot has every run, every straggler in its generation, what's too old, and `early_rotations`.
It can be restored on any machine. It doesn't include the seed, but its senders are in an order that
depends on it, so pick a new seed at each start, as above.

Time stands still from the save to the restore. A gap with 15 seconds left at the save has 15 left
at the restore, and a rotation that was due is still due.

The options that you give `restore` apply from then on, so it's also the way to change one.
`max_leap` is measured from each sender's saved highest number. If `window` changes the period
between rotations, a whole new period starts at the restore, and no rotation is due. The sizes may
be larger or smaller, but nothing is ever dropped to fit.

| `restore` fails with | When |
|-|-|
| `DamagedSnapshot` | The bytes aren't a whole, unchanged snapshot in this version of the format. This is reported first. A deliberate forgery may get through, but can't make a call crash. |
| `DoesNotFit` | `max_senders` doesn't cover the saved senders, or `generation_size` doesn't hold each generation's blocks, with room for one more in the current one. The failure's `max_senders` and `generation_size` would fit, so you can retry with them. Each is the one that you gave if that was enough, and otherwise the least that would do. The old options always fit. |

A restore always ends, but it's only sure to be quick with a `seed` that a forger doesn't know. If
`seed` is left out, a forged snapshot of ids that were chosen to collide can take seconds for
100,000 senders, and many minutes for a million. Later calls for those senders are slow too.

## How it works
A flat table holds each sender's unbroken run of numbers, which starts at whichever arrives first.
A number that doesn't touch the run is a straggler, and goes into the current one of four
generations. When a gap closes, the run absorbs the stragglers behind it and frees their room.

Nearly every message is its sender's next, and is accepted by counting on in that table. That holds
behind a gap too, where those numbers are the sender's tail, and are written to the generation
later, all at once. A generation keeps a busy sender's stragglers as a short list of unbroken
stretches, and any others in a hash table of blocks, where each sender's are linked so that a skip
can find them. Its size is counted in blocks either way.

The oldest generation is cleared every third of the window, or early when the current one is full.
Its senders' runs then move up past the gaps that never closed, and what's left behind is too old.
So a lost message doesn't hold its sender back for long, but a stray number that's accepted makes
all the numbers below it too old, once it's cleared.

A detector knows only what it has seen itself or was restored with. A sender that starts its numbers
again needs a new id.

## Memory and speed
All its memory is allocated when it's made, though the system only provides what gets used. If the
system refuses that much, the program stops there.

| For each | Allocated | Usually used |
|-|-|-|
| Of `max_senders` | 30 bytes, or up to 50 in a table of under 20,000 | 24 bytes. The rest is for runs of over 134 million numbers |
| Unit of `generation_size` | Up to 417 bytes | About half. The rest is for very many senders with gaps at once |

bench/busy.stet is a busy consumer's stream: 200 million deliveries from a million senders, in
bursts, with some repeated, late or lost. It takes **22 ns a delivery**, or about 17 if the caller
prefetches 32 messages ahead. Its detector allocates 40 MB and uses about 30, which varies by a few
MB with where the system puts huge pages.

These times are from bench/main.stet, with each message from a random sender:

| Traffic | 1,000 senders | 1,000,000 senders | The same, with `prefetch` |
|-|-:|-:|-:|
| In order | 16 ns | 37 ns | 31 ns |
| 10% sent twice | 14 ns | 40 ns | 32 ns |
| 10% of pairs swapped | 17 ns | 41 ns | 34 ns |
| 0.1% lost for good | 17 ns | 38 ns | 28 ns |
| Random numbers | 34 ns | 87 ns | 63 ns |

All are medians, on one core of a shared virtual Xeon. With a million senders much of the time is a
wait for memory, so on a busier machine they've been over twice as long. `max_leap` takes no memory
for a sender, and no time for a message that's in order.

The call that clears a generation also pays for what's in it, and visits each sender that has a gap
open. Clearing all four at the default size takes up to a few milliseconds.

A skip's time grows with the straggler blocks that it drops, and not with how far it goes, how
scattered they are or what other senders hold. Each takes 0.1 to 0.6 µs, so 200,000 senders with
three each all skip in about a quarter of a second.

A snapshot takes 48 bytes, plus 25 for each sender and 25 for each straggler block. It's all that
saving allocates, and restoring allocates only the detector. A million senders are saved in about
20 ms and restored in about 40, however long their runs, or in 200 and 400 if each has a gap open.
Saving reads the whole table of senders, so its time grows with `max_senders`.

## What's proved
These hold for any options, senders, numbers and times, in the code that runs. Here a sender has a
gap if a number is missing between two of its own that the detector still remembers.

Verdicts:

- **A message that has been accepted is never called new again,** by `receive`, `receive_skip` or
  `peek`. Nor is one that was too old.
- **A message is called a duplicate only if it was accepted before.**
- A message is too old only if a higher number was accepted from its sender. So a number above
  its sender's highest is new or refused.
- While a sender has no gap, neither time nor other senders' messages make any of its numbers too
  old. Once it has one, even its long unbroken run can become too old.
- Unless it's time to clear a generation, `receive` answers as `peek` would have. If the current
  generation also has room for two more blocks, it makes no message too old.

Refusals:

- **`receive` and `peek` fail with `TooFarAhead` just when the number is more than `max_leap` above
  the highest accepted from its sender,** and the failure gives that number. So the limit never
  turns away the retry of an accepted message, a late one, or the next in order.
- `receive`, `receive_skip` and `peek` fail with `TooManySenders` just when the table of senders is
  full, and the sender isn't in it. They fail in no third way.
- **A refused message isn't accepted, and only lets time pass.** It leaves the runs, stragglers,
  schedule and counts that the time alone would have left.

Skips:

- `receive_skip` skips ahead just when there's [something to skip](#skipping-ahead). Otherwise it
  does just what `receive` would. It never fails with `TooFarAhead`.
- **Once a sender has skipped ahead, none of its lower numbers is ever new.**
- **Skipping ahead causes no early rotation, and takes no room.** Apart from the time that passes,
  it changes no verdict for another sender. The message is new, and its sender is left with no gap.

Room and limits:

- `receive`, `receive_skip` and `peek` never allocate, always end, and never panic, short of 2^63
  early rotations. No table ever overflows.
- Closing a gap absorbs all that waited behind it. `straggler_blocks()` is exact, and is 0 unless
  some sender has a gap.
- A detector keeps the `max_senders`, `generation_size` and `max_leap` that it was made or restored
  with. Its period between rotations is a third of `window`, rounded up to a microsecond, and its
  schedule never asks for a rotation before a whole period has passed.

Saving and restoring:

- **A restore changes no verdict.** `peek` says of each message what it did at the save, unless a
  limit refuses it. So the first three rules, the limit on leaps and the rule on skipped numbers
  hold through any saves and restores, with any options.
- **A snapshot that's cut short, has bytes added at its end, or has any one byte changed is refused
  as damaged,** whatever the options.
- **A restore that's retried with `DoesNotFit`'s figures never fails to fit, and never has less room
  than was first asked for.** That failure only comes when the snapshot's records don't fit, and
  raises neither option further than they need.
- `save` and `restore` always end and never panic, whatever the bytes, if the system has the memory.

**A restored detector takes its snapshot's word for what was accepted,** and keeps all these rules
from there. So a message or a skip that came after the save is forgotten. A snapshot that's forged,
with a checksum to match, can make an accepted message new or an unseen one a duplicate.

The rules are stated in proved.stet, dedup.stet and proofs/history.stet, and the lemmas are in
proofs/. `stet doc FILE --code` prints a file without its proofs.

## What's only tested
The proofs say what a rotation may do, but not how much it forgets of a sender with a gap, or that
`receive` rotates just as often as the schedule says. So these are only tested:

- A gap stays open for the window, less a third for each early rotation, and is then given up,
  unless its sender skips ahead first.
- "Too old" is only said of a sender that has really had a number forgotten.
- A skip leaves other senders' stragglers in their generations, so their gaps stay open as long.
- The time of many skips grows in step with the stragglers that they drop.
- A message that's next in order for a sender with no gap never clears a generation early.
- `sender_count()` is the number of senders that have been accepted, and no answer depends on
  `seed`.
- No later answer depends on which sender was looked up last. That's remembered to save a search,
  and is the one trace that a refused message leaves.

Nor do they say when a restore succeeds, or what it keeps besides the verdicts. So these are only
tested too:

- An undamaged snapshot is restored just when it fits, and the old options always fit.
- Each straggler keeps its generation, and the schedule and the counts carry on. So with the same
  options, a restored detector gives every later answer that the saved one would have.
- A snapshot's size, that another version is refused, and that a forged `early_rotations` is never
  near enough to overflow.

Generated traffic is checked against a complete history (tests/rules.tests) and against a plain
version (tests/plain.tests), with a peek before each message. It has losses, repeats, delays and
clock jumps, room for up to 300 senders with any ids, and windows from a microsecond to 1,000 hours.
Some has strays and a limit on leaps, and is also checked against a twin that never sees what's
refused. Some has jumps and skips. Some has restarts, with new seeds, clocks and options.
tests/forgeries.tests carries on from forged snapshots, and tests/crashes.tests from old ones.
test/scale.stet, test/restarts.stet and test/skips.stet run a million senders, and the last also
times the skips of whole fleets. test/busy.stet checks the answers to the start of the benchmark's
stream, with restarts and without, against those from before the package was tuned. The sizes and
times above were measured by hand.

A user's release proves the package's claims again. slow/release.sh releases this page's two
programs, and one that makes every call, in new projects with an empty cache. It takes a few
minutes, so run it by hand after changing the code or its proofs. test/proofs.sh checks that no
proof has had to be saved from a long search, since a user's project doesn't get those.
