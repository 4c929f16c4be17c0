// The numbers that were accepted but don't touch their sender's run, kept in a ring of generations.
//
// A number is in just one generation, the one that was current when it arrived, though its block
// may have an entry in several.

import ./generation { BlockCount, Generation, Key }
import ./hashing
import ./runs { Run, bit_of, block_of, highest_in, offset_of }
import ./senders { Senders, Slot }

pub const generation_count = 4

type Position = Int where 0 <= it < generation_count

pub type Stragglers {
  generations: [Generation; generation_count],
  current: Position,
  // Counts the entries of all the senders whose slots have the same low bits. Where it's 0, a
  // sender can skip the generations, and it doesn't cost each sender a counter of its own.
  tallies: List<u32>,
  seed: u64,
}

pub fn Stragglers.new(generation_size: BlockCount, seed: u64) -> Stragglers {
  tally_count = 1 << (generation_count * generation_size - 1).bit_width()
  Stragglers {
    // Repeating one generation would briefly take the memory of a fifth.
    generations: [
      Generation(generation_size),
      Generation(generation_size),
      Generation(generation_size),
      Generation(generation_size),
    ],
    current: 0,
    tallies: List.filled(tally_count, u32(0)),
    seed,
  }
}

// The entries in use, in all the generations.
pub fn Stragglers.block_count(self) -> Int { @generations.sum(generation => generation.size) }

pub fn Stragglers.is_current_full(self) -> Bool { @generations[@current].is_full() }

// False only if the sender has no stragglers.
pub fn Stragglers.may_have(self, sender: Slot) -> Bool { @tallies[@tally_of(sender)] != 0 }

pub fn Stragglers.has(self, sender: Slot, number: u64) -> Bool {
  @may_have(sender) and (@bits(@key_of(sender, number)) & bit_of(number)) != 0
}

// The current generation must have room.
pub fn Stragglers.add(edit self, sender: Slot, number: u64) {
  if @generations[@current].add(@key_of(sender, number), bit_of(number)) {
    @tallies[@tally_of(sender)] += 1
  }
}

// Moves the stragglers that continue a sender's run upward into it.
pub fn Stragglers.absorb_above(edit self, sender: Slot, edit run: Run) {
  while run.last < u64.max_value() and @may_have(sender) {
    key = @key_of(sender, run.last + 1)
    absorbed = run.absorb_above(@bits(key))
    if absorbed == 0 { return }
    @remove(key, absorbed)
    if offset_of(run.last) != 63 { return }
  }
}

// Moves the stragglers that continue a sender's run downward into it.
pub fn Stragglers.absorb_below(edit self, sender: Slot, edit run: Run) {
  while run.first > 0 and @may_have(sender) {
    key = @key_of(sender, run.first - 1)
    absorbed = run.absorb_below(@bits(key))
    if absorbed == 0 { return }
    @remove(key, absorbed)
    if offset_of(run.first) != 0 { return }
  }
}

// Clears the oldest generation, and makes it the current one.
//
// A sender's run moves up to the highest of its numbers that's cleared, so whatever is forgotten
// lies below the run. That's why a number above the run, if it isn't a straggler, is surely new.
pub fn Stragglers.rotate(edit self, edit senders: Senders) {
  @current = (@current + 1) % generation_count

  // Every run moves before any absorbs. Otherwise one could take in younger stragglers and then
  // move again, which would forget them early.
  for position in 0..@generations[@current].size {
    (key, bits) = @generations[@current].entry(position)
    highest = highest_in(key.block, bits)
    senders.mark_forgotten(key.sender)
    if highest > senders.run(key.sender).last { senders.set_run(key.sender, Run.only(highest)) }
  }

  while @generations[@current].size > 0 {
    (key, bits) = @generations[@current].entry(@generations[@current].size - 1)
    var run = senders.run(key.sender)
    @absorb_above(key.sender, edit run)
    @absorb_below(key.sender, edit run)
    senders.set_run(key.sender, run)
    @remove(key, bits)
  }
}

fn Stragglers.tally_of(self, sender: Slot) -> Int { Int(sender) & (@tallies.size - 1) }

fn Stragglers.key_of(self, sender: Slot, number: u64) -> Key {
  block = block_of(number)
  Key { block, sender, hash: u32(hashing.mix(block, hashing.mix(sender, @seed)) >> 32) }
}

// A block's bits from all the generations.
fn Stragglers.bits(self, key: Key) -> u64 {
  var bits: u64 = 0
  for generation in @generations { bits |= generation.bits(key) }
  bits
}

fn Stragglers.remove(edit self, key: Key, bits: u64) {
  tally = @tally_of(key.sender)
  for edit generation in @generations {
    if generation.remove(key, bits) { @tallies[tally] -= 1 }
  }
}
