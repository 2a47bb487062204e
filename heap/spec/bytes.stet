// Words for claims about the heap's bytes. Each has a value at any position, in range or not.
import ../cell { Cell }

pub spec fn byte_at(memory: [u8], at: Int) -> u8 {
  if 0 <= at < memory.size { memory[at] } else { 0 }
}

pub spec fn word_at(memory: [u8], at: Int) -> Int {
  byte_at(memory, at) + 256 * byte_at(memory, at + 1)
}

// A cell is signed, and takes 1, 2 or 4 bytes.
pub spec fn cell_at(memory: [u8], at: Int, width: Int) -> Cell {
  opaque

  claim fits(result, width)

  (unsigned, half) = match width {
    1 => (Int(byte_at(memory, at)), 1 << 7)
    2 => (word_at(memory, at), 1 << 15)
    else => (word_at(memory, at) + 65_536 * word_at(memory, at + 2), 1 << 31)
  }

  i32(if unsigned < half { unsigned } else { unsigned - 2 * half })
}

pub spec fn fits(cell: Cell, width: Int) -> Bool {
  match width {
    1 => -128 <= cell < 128
    2 => -32_768 <= cell < 32_768
    else => true
  }
}

// Nothing has changed, except from `start` up to `end`.
pub spec fn same_outside(before: [u8], after: [u8], start: Int, end: Int) -> Bool {
  after.size == before.size
    and every at in 0..after.size { start <= at < end or after[at] == before[at] }
}

// The bytes that were at `from` are now at `to`.
pub spec fn is_copied(before: [u8], from: Int, after: [u8], to: Int, count: Int) -> Bool {
  0 <= from
    and from + count <= before.size
    and 0 <= to
    and to + count <= after.size
    and every at in to..to + count { after[at] == before[at - to + from] }
}

pub proof fn cell_is_copied(before: [u8], from: Int, after: [u8], to: Int, width: Int) {
  require width == 1 or width == 2 or width == 4, is_copied(before, from, after, to, width)
  claim cell_at(after, to, width) == cell_at(before, from, width)
}

pub proof fn cell_is_kept(before: [u8], after: [u8], start: Int, end: Int, at: Int, width: Int) {
  about same_outside(before, after, start, end), cell_at(after, at, width)

  require width == 1 or width == 2 or width == 4
  require same_outside(before, after, start, end), at + width <= start or end <= at

  claim cell_at(after, at, width) == cell_at(before, at, width)
}

// A bitmap that begins at `start` has eight bits in each byte, from the lowest up.
pub spec fn bit_at(memory: [u8], start: Int, index: Int) -> Bool {
  has_bit(byte_at(memory, start + index / 8), index % 8)
}

pub spec fn has_bit(bits: u8, index: Int) -> Bool {
  opaque
  0 <= index < 8 and (bits >> index) & 1 == 1
}

// How many of a bitmap's first bits are set.
pub spec fn bits_set(memory: [u8], start: Int, count: Int) -> Int {
  claim 0 <= result <= max(count, 0)

  if count <= 0 { return 0 }
  bits_set(memory, start, count - 1) + Int(bit_at(memory, start, count - 1))
}

pub proof fn bits_set_grows(memory: [u8], start: Int, index: Int, count: Int) {
  require 0 <= index < count
  claim bits_set(memory, start, index) + Int(bit_at(memory, start, index))
    <= bits_set(memory, start, count)
  claim bits_set(memory, start, count) - bits_set(memory, start, index) <= count - index
}

pub proof fn same_bits(before: [u8], from: Int, after: [u8], to: Int, count: Int) {
  require every index in 0..count { bit_at(after, to, index) == bit_at(before, from, index) }
  decreases max(count, 0)
  claim every index in 0..=count { bits_set(after, to, index) == bits_set(before, from, index) }

  if count > 0 { same_bits(before, from, after, to, count - 1) }
}

// Setting a bit adds one to each count that includes it.
pub proof fn one_more_bit(before: [u8], after: [u8], start: Int, added: Int, count: Int) {
  require 0 <= added, not bit_at(before, start, added)
  require every index in 0..count {
    bit_at(after, start, index) == (index == added or bit_at(before, start, index))
  }

  decreases max(count, 0)
  claim every index in 0..=count {
    bits_set(after, start, index) == bits_set(before, start, index) + Int(added < index)
  }

  if count > 0 { one_more_bit(before, after, start, added, count - 1) }
}

// Counts the bits of one byte at once.
pub proof fn bits_in_byte(memory: [u8], start: Int, byte: Int, count: Int) {
  require 0 <= byte, 0 <= count <= 8
  claim bits_set(memory, start, 8 * byte + count)
    == bits_set(memory, start, 8 * byte)
      + (byte_at(memory, start + byte) & u8((1 << count) - 1)).count_ones()
  decreases count

  if count > 0 { bits_in_byte(memory, start, byte, count - 1) }
}

// The index of the set bit that has this many set bits before it.
pub spec fn set_bit(memory: [u8], start: Int, count: Int, earlier: Int) -> Int {
  claim if 0 <= earlier < bits_set(memory, start, count) {
    0 <= result < count
      and bit_at(memory, start, result)
      and bits_set(memory, start, result) == earlier
  }

  if count <= 0 { return 0 }
  if bits_set(memory, start, count - 1) <= earlier {
    count - 1
  } else {
    set_bit(memory, start, count - 1, earlier)
  }
}

pub proof fn same_cell_same_bytes(before: [u8], after: [u8], at: Int) {
  require same_outside(before, after, at, at + 4), cell_at(after, at, 4) == cell_at(before, at, 4)
  claim after == before
}
