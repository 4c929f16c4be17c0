// One generation of stragglers.
//
// It keeps a sender's stragglers in one of two forms. A list of stretches is the quicker, but there
// are only a few lists, and each has limited room. The table of blocks takes whatever else there
// is. The generation's size is counted in blocks either way, so no answer depends on the form.

part proofs/generation

import ./blocks { BlockCount, Blocks, Key, Words }
import ./runs { Run, bit_of, block_has, block_of, offset_of }
import ./senders { Slot }
import ./stretches { Stretches }

// Which list a sender may use, in every generation.
pub type Row = u16

pub const no_row: Row = 0xffff

// Says whose stragglers are meant.
pub data Owner { slot: Slot, row: Row }

// Where a generation has a sender's stragglers. The caller keeps this for each sender.
pub type Form =
  | absent
  | listed  // They're in its row's list, which isn't empty.
  | tabled  // Any that are left are in the table.

pub type Generation {
  lists: List<Stretches>,
  pub readonly blocks: Blocks,
  pub readonly size: Int = 0,
}
  // Its size is exact, and within its room.
  claim @size == @blocks.size + @lists.sum(list => list.blocks())
  claim @blocks.size <= @size <= @blocks.capacity() and @lists.size <= no_row

// One sender's stragglers in one generation. An empty list counts as none.
pub spec data Share { list: Stretches?, words: Words }

pub spec fn Share.holds(self, number: u64) -> Bool {
  opaque

  claim if result { @blocks() > 0 } by {
    if @list is some(list) { stretches.numbers_take_blocks(list) }
  }

  (@list is some(list) and list.holds(number)) or words_hold(@words, number)
}

pub spec fn words_hold(words: Words, number: u64) -> Bool {
  opaque

  words.get(number / 64) is some(bits) and has_bit(bits, number % 64)
}

pub spec fn Share.blocks(self) -> Int {
  claim result >= 0

  @words.size() + if @list is some(list) { list.blocks() } else { 0 }
}

pub spec fn Share.has_form(self, form: Form) -> Bool {
  (@list is not none) == (form is :listed) and (form is :tabled or @words.size() == 0)
}

pub spec fn Share.continues_above(self, run: Run) -> Bool {
  run.last < u64.max_value() and @holds(run.last + 1)
}

pub spec fn Share.continues_below(self, run: Run) -> Bool {
  run.first > 0 and @holds(run.first - 1)
}

// The numbers come straight after the share's highest.
pub spec fn Share.leads_to(self, numbers: Run) -> Bool {
  @continues_below(numbers) and every n: u64 {
    if @holds(n) { n < numbers.first }
  }
}

// The run has grown only by numbers that were in the share. Those have left it, and it has kept all
// that are outside the run.
pub spec fn is_absorption(share: Share, run: Run, new_share: Share, new_run: Run) -> Bool {
  new_run.first <= run.first
    and run.last <= new_run.last
    and new_share.blocks() <= share.blocks()
    and every n: u64 {
      if run.has(n) {
        share.holds(n) or not new_share.holds(n)
      } else if new_run.has(n) {
        share.holds(n) and not new_share.holds(n)
      } else {
        new_share.holds(n) == share.holds(n)
      }
    }
}

pub spec fn Generation.row_count(self) -> Int { @lists.size }

pub spec fn Generation.list_in(self, row: Row) -> Stretches? {
  opaque

  claim if result is some(list) { list.blocks() > 0 and row < @row_count() }

  if row < @lists.size and @lists[row].blocks() > 0 { @lists[row] } else { none }
}

pub spec fn Generation.share(self, owner: Owner) -> Share {
  Share { list: @list_in(owner.row), words: @blocks.words(owner.slot) }
}

pub spec fn Generation.has_same_room(self, earlier: Generation) -> Bool {
  @row_count() == earlier.row_count() and @blocks.capacity() == earlier.blocks.capacity()
}

// Only this owner's share has changed, and the size has changed with it.
pub spec fn Generation.changed_only(self, earlier: Generation, owner: Owner) -> Bool {
  @has_same_room(earlier)
    and @size - earlier.size == @share(owner).blocks() - earlier.share(owner).blocks()
    and (every row: Row {
      row == owner.row or identical(@list_in(row), earlier.list_in(row))
    })
    and every slot: Slot {
      slot == owner.slot or identical(@blocks.words(slot), earlier.blocks.words(slot))
    }
}

pub fn Generation.new(capacity: BlockCount, rows: Size, seed: u64) -> Generation {
  proved require rows <= no_row
  claim result.size == 0 and result.row_count() == rows and result.blocks.capacity() == capacity
  claim every row: Row { result.list_in(row) is none }
  claim every slot: Slot { result.blocks.words(slot).size() == 0 }

  Generation { lists: List.filled(rows, Stretches()), blocks: Blocks(capacity, seed) }
}

pub fn Generation.has(self, owner: Owner, form: Form, number: u64) -> Bool {
  proved require @share(owner).has_form(form)
  claim result == @share(owner).holds(number)

  match form {
    :absent => false
    :listed => @lists[owner.row].has(number)
    :tabled => (@blocks.bits(owner.key_of(number)) & bit_of(number)) != 0
  }
}

// The bits of the owner's stragglers in one block.
pub fn Generation.bits(self, owner: Owner, form: Form, block: u64) -> u64 {
  proved require @share(owner).has_form(form)
  claim every n: u64 {
    block_has(block, result, n) == (n / 64 == block and @share(owner).holds(n))
  }

  match form {
    :absent => 0
    :listed => @lists[owner.row].bits(block)
    :tabled => @blocks.bits(Key { block, slot: owner.slot })
  }
}

pub fn Generation.list(self, row: Row) -> read Stretches {
  proved require @list_in(row) is not none
  claim identical(@list_in(row), result)

  @lists[row]
}

// Adds numbers that no generation has. There must be room for their blocks.
pub fn Generation.add(edit self, owner: Owner, edit form: Form, numbers: Run) {
  spec share = (old self).share(owner)
  spec room = if share.leads_to(numbers) { numbers.blocks_begun() } else { numbers.blocks() }

  proved require share.has_form(form) and (owner.row == no_row or owner.row < @row_count())
  proved require numbers.first <= numbers.last and @size + room <= @blocks.capacity()
  proved require every n: u64 { not (numbers.has(n) and share.holds(n)) }
  claim @changed_only(old self, owner) and @share(owner).has_form(form)
  claim every n: u64 { @share(owner).holds(n) == (share.holds(n) or numbers.has(n)) }
  claim 0 <= @size - old @size <= room
  claim if share.blocks() == 0 or share.leads_to(numbers) { @size - old @size == room }

  if owner.row != no_row and form is not :tabled {
    proof share_is_list(self, owner)
    if @lists[owner.row].add(numbers) is some(added) {
      @size += added
      proof changing_list(old self, self, owner.row)
      form = :listed
      return
    }

    proof changing_list(old self, self, owner.row)
    proof share_is_list(self, owner)
    @move_to_table(owner)
  }

  prove @changed_only(old self, owner) and @size == old @size and @list_in(owner.row) is none
  prove every n: u64 { words_hold(@blocks.words(owner.slot), n) == share.holds(n) }
  proof if share.leads_to(numbers) { ends_in_block(@blocks, owner.slot, numbers.first - 1) }
  @size += add_to_table(edit @blocks, owner.slot, numbers)
  form = :tabled
}

// Adds some of a block's numbers to the table, for an owner that has no row. There must be room for
// another block.
pub fn Generation.add_bits(edit self, owner: Owner, edit form: Form, block: u64, bits: u64) {
  spec share = (old self).share(owner)

  proved require owner.row == no_row
    and block < 1 << 58
    and bits != 0
    and @size < @blocks.capacity()
  claim @changed_only(old self, owner) and @share(owner).has_form(form)
  claim every n: u64 {
    @share(owner).holds(n) == (share.holds(n) or block_has(block, bits, n))
  }

  claim 0 <= @size - old @size <= 1

  proof setting_bits(share.words, block, bits)
  @size += Int(@blocks.add(Key { block, slot: owner.slot }, bits))
  form = :tabled
}

// Moves the stragglers that continue a run upward into it.
pub fn Generation.absorb_above(edit self, owner: Owner, edit form: Form, edit run: Run) {
  spec share = (old self).share(owner)

  proved require share.has_form(form) and run.first <= run.last
  proved require not (share.holds(run.last) and share.continues_above(run))
  claim @changed_only(old self, owner) and @share(owner).has_form(form)
  claim is_absorption(share, old run, @share(owner), run)
  claim run.first == (old run).first and not @share(owner).continues_above(run)

  if form is :listed and run.last < u64.max_value() {
    if @remove_stretch(owner, edit form, run.last + 1) is some(stretch) { run.last = stretch.last }
  }

  while form is :tabled and run.last < u64.max_value() {
    // The blocks so far add up to one absorption.
    invariant is_absorption(share, old run, @share(owner), run) and run.first == (old run).first

    spec (earlier, shorter) = (@share(owner), run)
    key = owner.key_of(run.last + 1)
    bits = run.absorb_above(@blocks.bits(key))
    @remove_bits(key, bits)
    proof absorbing_bits(earlier, shorter, @share(owner), run, key.block, bits)
    if run.last != key.block * 64 + 63 { return }
  }
}

// Moves the stragglers that continue a run downward into it. It's inline since a rotation asks this
// of every track, and there's seldom anything to move.
pub inline fn Generation.absorb_below(edit self, owner: Owner, edit form: Form, edit run: Run) {
  spec share = (old self).share(owner)

  proved require share.has_form(form) and run.first <= run.last
  proved require not (share.holds(run.last) and share.continues_above(run))
  claim @changed_only(old self, owner) and @share(owner).has_form(form)
  claim is_absorption(share, old run, @share(owner), run)
  claim run.last == (old run).last and not @share(owner).continues_below(run)

  if form is :listed and run.first > 0 {
    if @remove_stretch(owner, edit form, run.first - 1) is some(stretch) {
      run.first = stretch.first
    }
  }

  while form is :tabled and run.first > 0 {
    // The blocks so far add up to one absorption.
    invariant is_absorption(share, old run, @share(owner), run) and run.last == (old run).last

    spec (earlier, shorter) = (@share(owner), run)
    key = owner.key_of(run.first - 1)
    bits = run.absorb_below(@blocks.bits(key))
    @remove_bits(key, bits)
    proof absorbing_bits(earlier, shorter, @share(owner), run, key.block, bits)
    if run.first != key.block * 64 { return }
  }
}

// The list must have a number.
pub fn Generation.highest_listed(self, row: Row) -> u64 {
  proved require @list_in(row) is not none
  claim @list_in(row) is some(list) and list.holds(result) and every n: u64 {
    if list.holds(n) { n <= result }
  }

  @lists[row].get(@lists[row].size() - 1).last
}

// Empties one list, and returns how many blocks that frees.
pub fn Generation.clear_list(edit self, row: Row) -> Int {
  claim @list_in(row) is none and @has_same_room(old self) and identical(@blocks, old @blocks)
  claim every other: Row {
    other == row or identical(@list_in(other), (old self).list_in(other))
  }

  claim result == old @size - @size
  claim result == if (old self).list_in(row) is some(list) { list.blocks() } else { 0 }

  freed = @lists[row].block_count()
  @lists[row].clear()
  @size -= freed
  freed
}

pub fn Generation.clear_table(edit self) {
  claim @has_same_room(old self) and @size == old @size - old @blocks.size and @blocks.size == 0
  claim every row: Row { identical(@list_in(row), (old self).list_in(row)) }
  claim every slot: Slot { identical(@blocks.words(slot), SpecMap<u64, u64>()) }

  @size -= @blocks.size
  @blocks.clear()
}

// Drops all of the owner's stragglers, and returns how many blocks that frees.
pub fn Generation.drop_share(edit self, owner: Owner, edit form: Form) -> Int {
  proved require @share(owner).has_form(form)
  claim @changed_only(old self, owner) and @share(owner).has_form(form)
  claim @share(owner).blocks() == 0 and result == old @size - @size

  before = @size
  match form {
    :absent => {}
    :listed => _ = @clear_list(owner.row)
    :tabled => {
      entries = @blocks.size
      @blocks.remove_sender(owner.slot)
      @size -= entries - @blocks.size
    }
  }

  form = :absent
  before - @size
}

fn Owner.key_of(self, number: u64) -> Key { Key { block: block_of(number), slot: @slot } }

// Moving the whole list keeps a block from being counted in both forms.
fn Generation.move_to_table(edit self, owner: Owner) {
  proved require owner.row < @lists.size and @blocks.words(owner.slot).size() == 0
  claim @changed_only(old self, owner) and @size == old @size and @list_in(owner.row) is none
  claim every n: u64 {
    words_hold(@blocks.words(owner.slot), n) == (old self).share(owner).holds(n)
  }

  spec list = @lists[owner.row]
  proof share_is_list(self, owner)
  proof stretches.stretches_are_complete(list)
  prove @blocks.size + list.blocks() <= @size
  for index in 0..@lists[owner.row].size() {
    spec words = @blocks.words(owner.slot)
    spec end = list.end_of_first(index)

    invariant @blocks.changed_only(old @blocks, owner.slot)
      and words.size() == list.blocks_of_first(index)
    invariant every n: u64 { words_hold(words, n) == (list.holds(n) and n < end) }
    invariant index == 0 or (0 < end <= 1 << 64 and list.holds(u64(end - 1)))

    proof if index > 0 { ends_in_block(@blocks, owner.slot, u64(end - 1)) }
    stretch = @lists[owner.row].get(index)
    spec shared = Int(index > 0 and (end - 1) / 64 == stretch.first / 64)
    prove every block: u64 {
      if words.has(block) { block <= stretch.first / 64 }
    }

    prove Int(words.has(stretch.first / 64)) == shared
    prove list.blocks_of_first(index + 1) <= list.blocks()
    _ = add_to_table(edit @blocks, owner.slot, stretch)
    prove @blocks.words(owner.slot).size() == words.size() + stretch.blocks() - shared
    prove list.holds(stretch.last)
  }

  @lists[owner.row].clear()
  proof changing_list(old self, self, owner.row)
  prove @list_in(owner.row) is none
}

// Returns how many entries that took.
fn add_to_table(edit table: Blocks, slot: Slot, numbers: Run) -> Int {
  spec words = (old table).words(slot)
  spec first = numbers.first / 64
  spec room = numbers.blocks() - Int(words.has(first))
  spec is_highest = every block: u64 {
    if words.has(block) { block <= first }
  }

  proved require numbers.first <= numbers.last and table.size + room <= table.capacity()
  claim table.changed_only(old table, slot) and result == table.size - old table.size
  claim every n: u64 {
    words_hold(table.words(slot), n) == (words_hold(words, n) or numbers.has(n))
  }

  claim 0 <= result <= room and (result == room or not is_highest)

  before = table.size
  for block in block_of(numbers.first)..block_of(numbers.last) + 1 {
    spec most = Int(block) - first - Int(block > first and words.has(first))

    invariant every n: u64 {
      words_hold(table.words(slot), n)
        == (words_hold(words, n) or (numbers.has(n) and n / 64 < block))
    }

    invariant every later: u64 {
      if later >= block { table.words(slot).has(later) == words.has(later) }
    }

    invariant 0 <= table.size - before <= most and (table.size - before == most or not is_highest)

    bits = numbers.bits_in(block)
    proof setting_bits(table.words(slot), block, bits)
    _ = table.add(Key { block, slot }, bits)
  }

  table.size - before
}

fn Generation.remove_stretch(edit self, owner: Owner, edit form: Form, number: u64) -> Run? {
  spec share = (old self).share(owner)

  proved require form is :listed and share.has_form(form)
  claim @changed_only(old self, owner) and @share(owner).has_form(form) and @size <= old @size
  claim (result is not none) == share.holds(number)
  claim if result is some(stretch) {
    stretch.has(number)
      and not share.continues_above(stretch)
      and not share.continues_below(stretch)
      and every n: u64 {
        if stretch.has(n) {
          share.holds(n) and not @share(owner).holds(n)
        } else {
          @share(owner).holds(n) == share.holds(n)
        }
      }
  } else {
    identical(@share(owner), share)
  }

  proof share_is_list(self, owner)
  (stretch, freed) = try @lists[owner.row].remove(number)
  @size -= freed
  proof changing_list(old self, self, owner.row)
  if @lists[owner.row].is_empty() { form = :absent }
  stretch
}

fn Generation.remove_bits(edit self, key: Key, bits: u64) {
  spec words = (old @blocks).words(key.slot)

  claim @blocks.changed_only(old @blocks, key.slot) and @size <= old @size
  claim every row: Row { identical(@list_in(row), (old self).list_in(row)) }
  claim is_cleared(words, @blocks.words(key.slot), key.block, bits)

  proof clearing_bits(words, key.block, bits)

  if bits != 0 and @blocks.remove(key, bits) { @size -= 1 }
}
