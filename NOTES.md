# Notes

## Open questions
- **Should one stray number be able to shut its sender out for good?** After 0 and then a corrupt
  2^40, the sender's 1, 2, 3 and so on are new for about a window. Then the run moves up to the
  stray, and all that the sender goes on to send is too old. That breaks no promise, and comes with
  having one mark for each sender. A limit on how far a number may leap would stop it, but would
  also refuse a real leap.
- **Should one sender be able to close the others' gaps?** The generations are shared, so 16,384
  scattered numbers from one sender close every open gap at the default size. Senders with no gap
  lose nothing. A quota for each sender would stop it, but would give a busy one a shorter window.
- **What should happen when there are more senders than the table holds?** The spec is silent. To
  drop a sender would let its old messages be called new, so senders are never dropped, and a
  message from one sender too many fails with `TooManySenders`. It isn't called too old, since a
  consumer that discards those would lose every message of that sender without noticing.
- **Whose time is "the time"?** It's taken to be the consumer's clock when a message arrives, since
  a retry may carry a new timestamp. It only decides when stragglers are forgotten. So it's trusted:
  one time far in the future closes every gap, and then keeps new ones open until the clock gets
  there or the generations fill. The alternative is to start the period again when time goes back,
  which would let a clock that jitters shorten the window.
- **Should `seed` have to be given?** It's 0 by default, since the package reads no random numbers
  itself. Senders that know that can pick ids that collide, and 100,000 of those take seconds to add
  instead of milliseconds. Requiring it would break the callers that leave it out.
- **How few are "a few bytes"?** A sender's id and both ends of its run are kept exactly. With the
  table's slack that comes to 30 bytes, of which 24 are used unless the run is very long. A
  fingerprint of the id would be smaller, but could call a message a duplicate that was never seen.

## Rules that must always hold
1. A message that has been accepted, or called too old, is never called new again.
2. A message is called a duplicate only if it was really accepted before.
3. "Too old" is only said when something was really forgotten. A number higher than any that its
   sender has used is always new.
4. A late message is still accepted until the window has passed since it was overtaken, unless
   stragglers fill a generation.
5. Memory is fixed when the detector is made, whatever arrives later.
6. A sender whose numbers come in order takes no room among the stragglers, and closing a gap gives
   back the room of the numbers that waited behind it.

## Other rules
- An unbroken run never expires, however long its sender is silent.
- Until one of a sender's stragglers is forgotten, unseen numbers below its run are new. After
  that they're too old.
- When a run moves past a gap, the run that it leaves is too old, even a part that has just arrived.
- Each early rotation takes up to a third of the window from every gap that's open, whoever's it is.
- Numbers don't wrap: 0 doesn't follow the largest `u64`.
- A time that's earlier than one already given counts as no time passing. So after a time far in
  the future, generations rotate only when they fill.
- After an early rotation, the next period starts at the time given to that call, even if a later
  one was given before. It never starts before the period that it replaces.
- Time passes only in `receive`, even one that fails. So what `peek` calls new or a duplicate may be
  too old by the next `receive`.
