// What a change to a block's bits does to the numbers that a sender has in the table.

part of generation

spec fn is_cleared(words: Words, new_words: Words, block: u64, bits: u64) -> Bool {
  every n: u64 {
    words_hold(new_words, n)
      == (words_hold(words, n) and not (n / 64 == block and has_bit(bits, n % 64)))
  }
}

proof fn setting_bits(words: Words, block: u64, bits: u64) {
  claim every n: u64 {
    words_hold(words.with_entry(block, (words.get(block) else 0) | bits), n)
      == (words_hold(words, n) or (n / 64 == block and has_bit(bits, n % 64)))
  }
}

proof fn clearing_bits(words: Words, block: u64, bits: u64) {
  spec left = (words.get(block) else 0) & ~bits

  claim is_cleared(words, words.with_entry(block, left), block, bits)
  claim if left == 0 { is_cleared(words, words.without(block), block, bits) }
  claim if bits == 0 or not words.has(block) { is_cleared(words, words, block, bits) }
}

proof fn absorbing_bits(
  share: Share,
  run: Run,
  new_share: Share,
  new_run: Run,
  block: u64,
  bits: u64,
) {
  require share.list is none, new_share.list is none, new_share.blocks() <= share.blocks()
  require is_cleared(share.words, new_share.words, block, bits)
  require (bits & ~(share.words.get(block) else 0)) == 0
  require new_run.first <= run.first, run.last <= new_run.last
  require every n: u64 {
    (new_run.has(n) and not run.has(n)) == (n / 64 == block and has_bit(bits, n % 64))
  }

  claim is_absorption(share, run, new_share, new_run)
}

// The highest number in a block is held, and no other that's held there is higher.
pub proof fn highest_is_held(words: Words, block: u64, bits: u64, highest: u64) {
  require words.get(block) == bits, highest / 64 == block, bits >> (highest % 64) == 1
  claim words_hold(words, highest)
  claim every n: u64 {
    if words_hold(words, n) and n / 64 == block { n <= highest }
  }
}

proof fn ends_in_block(table: Blocks, slot: Slot, highest: u64) {
  spec words = table.words(slot)

  require words_hold(words, highest),
    every n: u64 {
      if words_hold(words, n) { n <= highest }
    }

  claim words.has(highest / 64)
  claim every block: u64 {
    if words.has(block) { block <= highest / 64 }
  } by {
    if words.get(block) is some(bits) {
      prove words_hold(words, block * 64 + u64(bits.trailing_zeros()))
    }
  }
}

pub proof fn blocks_need_numbers(generation: Generation, owner: Owner) {
  spec share = generation.share(owner)

  require every n: u64 { not share.holds(n) }

  claim share.blocks() == 0

  if share.list is some(list) { stretches.blocks_need_numbers(list) }

  if share.words.keys().first() is some(block) and share.words.get(block) is some(bits) {
    prove share.holds(block * 64 + u64(bits.trailing_zeros()))
  }
}

// Only one row's list has changed.
proof fn changing_list(before: Generation, after: Generation, row: Row) {
  require row < after.lists.size, after.lists.size == before.lists.size
  require identical(after.lists, before.lists.with_item_at(row, after.lists[row]))
  claim every other: Row {
    other == row or identical(after.list_in(other), before.list_in(other))
  }
}

// An owner that has nothing in the table has just what's in its list.
proof fn share_is_list(generation: Generation, owner: Owner) {
  require owner.row < generation.lists.size, generation.blocks.words(owner.slot).size() == 0

  spec (share, list) = (generation.share(owner), generation.lists[owner.row])

  claim share.blocks() == list.blocks() and every n: u64 { share.holds(n) == list.holds(n) }

  stretches.numbers_take_blocks(list)
  prove every n: u64 { not words_hold(share.words, n) }
}
