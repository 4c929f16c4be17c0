# dedup
Recognizes redelivered messages, in a fixed amount of memory. Give it a sender, a sequence number
and the time, and it answers `:new`, `:duplicate` or `:too_old`. A message that was accepted is
never new again, a duplicate was really seen, and when it has forgotten too much to tell, it says so.

Add this folder to your project with `stet add DIR local/dedup`, and then:

```stet
import local/dedup { Detector, Options }

fn main() {
  var detector = Detector(Options { max_senders: 10_000, window: 1m })
  for (sender, number) in [(7, 1), (7, 3), (7, 3), (7, 2)] {
    match detector.receive(u64(sender), u64(number), Clock.monotonic()) {
      :new => Console.print("handle {number}")
      :duplicate => Console.print("drop {number}")
      :too_old => Console.print("check {number} some other way")
    }
  }
}
```

That handles 1 and 3, drops the second 3, and handles 2. demo/main.stet is a longer example:
`stet build demo/main.stet -o tmp/demo && tmp/demo`.

| Call | What it does |
|-|-|
| `receive(sender, number, now)` | Judges a message, and accepts it if it's new. Senders and numbers are any `u64`. |
| `peek(sender, number)` | Judges it without accepting it. If handling can fail, peek, handle, and then receive. |
| `prefetch(sender)` | Hints that a sender's message is coming. It helps when there are very many senders. |
| `sender_count()`, `straggler_blocks()` | How much of the room is in use. |
| `early_rotations` | How often stragglers filled a generation. If it keeps rising, raise `generation_size`. |

| Option | What it sets |
|-|-|
| `max_senders` | How many senders there can ever be, up to 2^31. None is dropped, so `receive` and `peek` fail with `TooManySenders` for one more. |
| `window` | How long a gap stays open for a late message. It may stay open for a third longer. |
| `generation_size` | How many blocks each generation holds, up to 2^29. A block is up to 64 neighboring numbers from one sender. The default is 4096. |
| `seed` | Where things go in the tables. No answer depends on it. Make it random if you don't trust the senders. |

## How it works
A flat table holds each sender's unbroken run of numbers, which starts at whichever arrives first.
A number that doesn't touch the run is a straggler, and goes into the current one of four
generations. When a gap closes, the run absorbs the stragglers behind it and frees their room.

The oldest generation is cleared every third of the window, or early when the current one is full.
Its senders' runs then move up past the gaps that never closed, and what's left behind is too old.
So a lost message doesn't hold its sender back for long, but a stray number far ahead of the others
makes all the numbers below it too old, once it's cleared.

A detector knows only what it has seen itself, so a restart forgets everything. A sender that
starts its numbers again needs a new id.

## Memory and speed
It takes 29 bytes for each of `max_senders`, and 176 to 192 for each unit of `generation_size`. A
million senders take 29 MB. These times are from bench/main.stet, on one core of a virtual Xeon,
with each message from a random sender:

| Traffic | 1,000 senders | 1,000,000 senders | The same, with `prefetch` |
|-|-:|-:|-:|
| In order | 16 ns | 60 ns | 40 ns |
| 10% sent twice | 17 ns | 58 ns | 40 ns |
| 10% of pairs swapped | 20 ns | 68 ns | 42 ns |
| 0.1% lost for good | 48 ns | 63 ns | 40 ns |
| Random numbers | 22 ns | 131 ns | 94 ns |

The call that clears a generation also pays for what's in it. Clearing all four at the default size
takes about a millisecond.

## What's proved
- `receive` and `peek` never allocate.
- Given a block of waiting numbers, a run takes in exactly those that continue it.
- Testing a group of eight slots never misses a matching tag, and never picks a vacant slot.
- The periods of all the generations but one cover the window, and the schedule counts a rotation
  only for a whole period that has passed.

**The promises at the top are tested, and not proved,** as are the window and the tables themselves.
Generated traffic with losses, repeats, delays and clock jumps is checked against a complete history
(tests/rules.tests) and against a plain version (tests/plain.tests), and test/scale.stet runs a
million senders. Indexes and sums that aren't proved safe are checked at run time.
