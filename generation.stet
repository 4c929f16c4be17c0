// One generation of stragglers.
//
// It keeps a sender's stragglers in one of two forms. A list of stretches is the quicker, but there
// are only a few lists, and each has limited room. The table of blocks takes whatever else there
// is. The generation's size is counted in blocks either way, so no answer depends on the form.

import ./blocks { BlockCount, Blocks, Key }
import ./runs { Run, bit_of, block_of, offset_of }
import ./senders { Slot }
import ./stretches { Stretches }

// Which list a sender may use, in every generation.
pub type Row = u16

pub const no_row: Row = 0xffff

// Says whose stragglers are meant.
pub data Owner { slot: Slot, row: Row }

// Where a generation has a sender's stragglers. The caller keeps this for each sender.
pub type Form =
  | absent
  | listed  // They're in its row's list, which isn't empty.
  | tabled  // Any that are left are in the table.

pub type Generation {
  lists: List<Stretches>,
  pub readonly blocks: Blocks,
  pub readonly size: Int = 0,
}

pub fn Generation.new(capacity: BlockCount, rows: Size, seed: u64) -> Generation {
  Generation { lists: List.filled(rows, Stretches()), blocks: Blocks(capacity, seed) }
}

pub fn Generation.has(self, owner: Owner, form: Form, number: u64) -> Bool {
  match form {
    :absent => false
    :listed => @lists[owner.row].has(number)
    :tabled => (@blocks.bits(owner.key_of(number)) & bit_of(number)) != 0
  }
}

// Adds numbers that no generation has. There must be room for their blocks.
pub fn Generation.add(edit self, owner: Owner, edit form: Form, numbers: Run) {
  if owner.row != no_row and form is not :tabled {
    if @lists[owner.row].add(numbers) is some(added) {
      @size += added
      form = :listed
      return
    }

    // Moving the whole list keeps a block from being counted in both forms.
    for index in 0..@lists[owner.row].size() {
      _ = @add_to_table(owner, @lists[owner.row].get(index))
    }

    @lists[owner.row].clear()
  }

  @size += @add_to_table(owner, numbers)
  form = :tabled
}

// Moves the stragglers that continue a run upward into it.
pub fn Generation.absorb_above(edit self, owner: Owner, edit form: Form, edit run: Run) {
  if form is :listed and run.last < u64.max_value() {
    if @remove_stretch(owner, edit form, run.last + 1) is some(stretch) { run.last = stretch.last }
  }

  while form is :tabled and run.last < u64.max_value() {
    key = owner.key_of(run.last + 1)
    @remove_bits(key, run.absorb_above(@blocks.bits(key)))
    if run.last != key.block * 64 + 63 { return }
  }
}

// Moves the stragglers that continue a run downward into it.
pub fn Generation.absorb_below(edit self, owner: Owner, edit form: Form, edit run: Run) {
  if form is :listed and run.first > 0 {
    if @remove_stretch(owner, edit form, run.first - 1) is some(stretch) {
      run.first = stretch.first
    }
  }

  while form is :tabled and run.first > 0 {
    key = owner.key_of(run.first - 1)
    @remove_bits(key, run.absorb_below(@blocks.bits(key)))
    if run.first != key.block * 64 { return }
  }
}

// The list must have a number.
pub fn Generation.highest_listed(self, row: Row) -> u64 {
  @lists[row].get(@lists[row].size() - 1).last
}

// Empties one list, and returns how many blocks that frees.
pub fn Generation.clear_list(edit self, row: Row) -> Int {
  freed = @lists[row].block_count()
  @lists[row].clear()
  @size -= freed
  freed
}

pub fn Generation.clear_table(edit self) {
  @size -= @blocks.size
  @blocks.clear()
}

fn Owner.key_of(self, number: u64) -> Key { Key { block: block_of(number), sender: @slot } }

// Returns how many entries that took.
fn Generation.add_to_table(edit self, owner: Owner, numbers: Run) -> Int {
  before = @blocks.size
  for block in block_of(numbers.first)..=block_of(numbers.last) {
    _ = @blocks.add(Key { block, sender: owner.slot }, numbers.bits_in(block))
  }

  @blocks.size - before
}

fn Generation.remove_stretch(edit self, owner: Owner, edit form: Form, number: u64) -> Run? {
  (stretch, freed) = try @lists[owner.row].remove(number)
  @size -= freed
  if @lists[owner.row].is_empty() { form = :absent }
  stretch
}

fn Generation.remove_bits(edit self, key: Key, bits: u64) {
  if bits != 0 and @blocks.remove(key, bits) { @size -= 1 }
}
