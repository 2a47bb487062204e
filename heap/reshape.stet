// Rewrites an object in another form, over its own bytes.
import ./cell { Address, Cell, Width, full_width, width_for }
import ./layout { bitmap_at, field_at, item_at, load_cell, packed_cells_at, store_cell }
import ./shape { Index, ListShape, PackedShape, Shape, bitmap_bytes }
import ./spec/bytes {
  bit_at, bits_set, bits_set_grows, cell_at, cell_is_copied, fits, one_more_bit, same_bits,
  same_outside,
}
import ./spec/object as meaning {
  Object, can_grow_to, cells_before, count_in, first_cell, has_shape, has_values, holds,
  is_clean_at, is_stored, narrowest, nonzero_count, object_at, value_at, values_are_copied,
}

// This has a bit for each field of the largest record.
type Bitmap = [u8; 32]

// The narrowest cells that would hold a list's items from `start` up to `end`.
pub fn narrowest_width(
  memory: [u8],
  object: Address,
  list: ListShape,
  start: Size,
  end: Size,
) -> Width {
  spec values = object_at(memory, object).values
  proved require has_shape(memory, object, :list(list)), start <= end <= list.size
  claim result == narrowest(values[start..end])

  var width: Width = 1
  for index in start..end {
    invariant width <= narrowest(values[start..end])
      and every done in start..index { fits(values[done], width) }

    if width == list.width { break }
    prove values[index] == value_at(memory, object, :list(list), index)
    width = max(width, width_for(load_cell(memory, item_at(object, index, list.width), list.width)))
  }

  width
}

pub fn count_nonzero_fields(memory: [u8], record: Address, shape: Shape) -> u8 {
  proved require has_shape(memory, record, shape), shape.kind() == :record
  claim result == nonzero_count(object_at(memory, record).values)

  (start, end) = layout.reference_cells(record, shape)
  var count = 0
  for index in 0..(end - start) / full_width {
    invariant count == nonzero_cells(memory, start, index)

    count += Int(load_cell(memory, start + index * full_width) != 0)
  }

  proof zeros_need_no_cells(memory, record, object_at(memory, record), count_in(shape))
  u8(count)
}

spec fn nonzero_cells(memory: [u8], start: Int, count: Int) -> Int {
  claim 0 <= result <= max(count, 0)

  if count <= 0 { return 0 }
  nonzero_cells(memory, start, count - 1) + Int(cell_at(memory, start + (count - 1) * 4, 4) != 0)
}

pub proof fn zeros_need_no_cells(memory: [u8], at: Int, record: Object, count: Int) {
  require holds(memory, at, record),
    record.shape.kind() == :record,
    0 <= count <= record.values.size
  claim nonzero_count(record.values[..count]) == nonzero_cells(
    memory,
    first_cell(at, record.shape),
    cells_before(memory, at, record.shape, count),
  )
  decreases count

  if count > 0 { zeros_need_no_cells(memory, at, record, count - 1) }
}

// Moves an object down, or leaves it where it is, in the form that it has.
pub inline fn move_down(edit memory: [u8], from: Address, to: Address, shape: Shape) {
  proved require has_shape(memory, from, shape), to <= from
  claim holds(memory, to, object_at(old memory, from)) and is_clean_at(memory, to)
  claim same_outside(old memory, memory, to, from + shape.bytes())

  if to != from { memory.copy_items(from, to, shape.bytes()) }
  layout.write_header(edit memory, to, shape)
}

// Moves an object down, or leaves it where it is, in a form that's no larger.
pub fn shrink(edit memory: [u8], from: Address, to: Address, before: Shape, after: Shape) {
  spec was = object_at(old memory, from)
  proved require has_shape(memory, from, before), to <= from, was.can_shrink_to(after)
  claim holds(memory, to, was.shrunk_to(after)) and is_clean_at(memory, to)
  claim same_outside(old memory, memory, to, from + before.bytes())

  if before is :list(wide) and after is :list(narrow) and narrow.width < wide.width {
    narrow_items(edit memory, from, to, wide, narrow)
  } else if after is :packed(packed) and after != before {
    pack(edit memory, from, to, before, packed)
  } else {
    memory.copy_items(from, to, after.bytes())
    proof values_are_copied(old memory, from, memory, to, before, after)
  }

  spec headless = memory
  layout.write_header(edit memory, to, after)
  proof values_are_copied(headless, to, memory, to, after, after)
}

// Spreads an object into the free bytes above it.
pub fn expand(edit memory: [u8], object: Address, before: Shape, after: Shape) {
  spec was = object_at(old memory, object)
  proved require has_shape(memory, object, before), can_grow_to(before, after)
  proved require object + after.bytes() <= memory.size
  claim has_shape(memory, object, after) and is_clean_at(memory, object)
  claim has_values(memory, object, after, was.values)
  claim same_outside(old memory, memory, object, object + after.bytes())

  if before is :list(narrow) and after is :list(wide) and narrow.width < wide.width {
    widen_items(edit memory, object, narrow, wide)
  } else if before is :packed(packed) {
    unpack(edit memory, object, packed)
  }

  prove has_values(memory, object, after, was.values)
  layout.write_header(edit memory, object, after)
}

// Gives a packed record a cell for a field that was left out, which still reads as 0. The cells of
// the later fields move up, into the free bytes above it.
pub fn add_cell(edit memory: [u8], record: Address, packed: PackedShape, index: Index) {
  spec values = object_at(old memory, record).values
  spec grown = Shape.packed(packed).holding(index, full_width)
  proved require has_shape(memory, record, :packed(packed)), index < packed.fields
  proved require not bit_at(memory, record + 4, index),
    grown is :packed(_),
    record + grown.bytes() <= memory.size
  claim has_shape(memory, record, grown) and has_values(memory, record, grown, values)
  claim bit_at(memory, record + 4, index)
  claim same_outside(old memory, memory, record + 4, record + grown.bytes())

  // The fields stored before this one are no more than all that are stored.
  proof bits_set_grows(memory, record + 4, index, packed.fields)
  earlier = layout.stored_before(memory, record, index)
  at = packed_cells_at(record, packed.fields) + earlier * full_width
  memory.copy_items(at, at + full_width, (packed.stored - earlier) * full_width)
  store_cell(edit memory, at, 0)
  memory[bitmap_at(record) + (index >> 3)] |= u8(1) << (index & 7)
  proof {
    one_more_bit(old memory, memory, record + 4, index, packed.fields)
    prove every other, value in values { value_at(memory, record, grown, other) == value } by {
      bits_set_grows(old memory, record + 4, other, packed.fields)
      if other != index {
        bits_set_grows(old memory, record + 4, min(index, other), max(index, other))
      }

      from = first_cell(record, grown) + 4 * bits_set(old memory, record + 4, other)
      if bit_at(old memory, record + 4, other) {
        cell_is_copied(old memory, from, memory, from + if other > index { 4 } else { 0 }, 4)
      }
    }
  }
}

// This goes forward, since each item lands at or below where it was.
fn narrow_items(edit memory: [u8], from: Address, to: Address, wide: ListShape, narrow: ListShape) {
  spec was = object_at(old memory, from)
  proved require has_shape(memory, from, :list(wide)), to <= from, was.can_shrink_to(:list(narrow))
  claim has_values(memory, to, :list(narrow), was.values)
  claim same_outside(old memory, memory, to, from + Shape.list(wide).bytes())

  for index in 0..wide.size {
    invariant same_outside(old memory, memory, to, to + 7 + index * narrow.width)

    // The items so far read the same from their narrow cells.
    invariant every done in 0..index {
      value_at(memory, to, :list(narrow), done) == was.values[done]
    }

    cell = load_cell(memory, item_at(from, index, wide.width), wide.width)
    prove cell == value_at(old memory, from, :list(wide), index) and cell == was.values[index]
    store_cell(edit memory, item_at(to, index, narrow.width), cell, narrow.width)
  }
}

// This goes backward, since each item lands at or above where it was.
fn widen_items(edit memory: [u8], object: Address, narrow: ListShape, wide: ListShape) {
  spec was = object_at(old memory, object)
  proved require has_shape(memory, object, :list(narrow)), can_grow_to(:list(narrow), :list(wide))
  proved require object + Shape.list(wide).bytes() <= memory.size
  claim has_values(memory, object, :list(wide), was.values)
  claim same_outside(old memory, memory, object, object + Shape.list(wide).bytes())

  for index in reverse 0..narrow.size {
    invariant same_outside(
      old memory,
      memory,
      object + 7 + index * wide.width,
      object + 7 + narrow.size * wide.width,
    )

    // The items so far read the same from their wide cells.
    invariant every done in index..narrow.size {
      value_at(memory, object, :list(wide), done) == was.values[done]
    }

    cell = load_cell(memory, item_at(object, index, narrow.width), narrow.width)
    prove cell == value_at(old memory, object, :list(narrow), index) and cell == was.values[index]
    store_cell(edit memory, item_at(object, index, wide.width), cell, wide.width)
  }
}

// The bitmap goes in front of the cells, where it could overwrite fields that haven't been read. So
// the cells are squeezed together where they are, and moved afterward.
fn pack(edit memory: [u8], from: Address, to: Address, before: Shape, after: PackedShape) {
  spec values = object_at(old memory, from).values
  proved require has_shape(memory, from, before), to <= from
  proved require before != :packed(after), object_at(memory, from).can_shrink_to(:packed(after))
  claim has_values(memory, to, :packed(after), values)
  claim every index, value in values { bit_at(memory, to + 4, index) == (value != 0) }
  claim same_outside(old memory, memory, to, from + before.bytes())

  (bitmap, start) = squeeze(edit memory, from, before, after.fields)
  spec squeezed = memory
  cells = packed_cells_at(to, after.fields)
  memory.copy_items(start, cells, Int(after.stored) * full_width)
  memory[bitmap_at(to)..cells].copy_from(bitmap[..bitmap_bytes(after.fields)])
  proof {
    same_bits(bitmap, 0, memory, to + 4, after.fields)
    prove every index, value in values { value_at(memory, to, :packed(after), index) == value } by {
      bits_set_grows(bitmap, 0, index, after.fields)
      offset = bits_set(bitmap, 0, index) * 4
      if value != 0 {
        cell_is_copied(squeezed, start + offset, memory, cells + offset, 4)
      }
    }
  }
}

// Moves a record's nonzero cells together. Returns which fields those are, and where they start.
fn squeeze(edit memory: [u8], record: Address, shape: Shape, fields: u8) -> (Bitmap, Int) {
  spec values = object_at(old memory, record).values
  proved require has_shape(memory, record, shape),
    shape.kind() == :record,
    fields == count_in(shape)
  claim result.1 == first_cell(record, shape)
    and is_squeezed(memory, result.1, result.0, values, fields)
  claim bits_set(result.0, 0, fields) == nonzero_count(values)
  claim same_outside(old memory, memory, record, record + shape.bytes())

  was_stored = if shape is :packed(_) { load_bitmap(memory, record, fields) } else { [0xff; 32] }
  prove every index in 0..Int(fields) {
    bit_at(was_stored, 0, index) == is_stored(memory, record, shape, index)
  }

  (start, _) = layout.reference_cells(record, shape)
  var bitmap: Bitmap = [0; 32], source = start, end = start
  for index in 0..Int(fields) {
    invariant source == start + 4 * cells_before(old memory, record, shape, index)
    invariant end == start + 4 * bits_set(bitmap, 0, index)
      and end <= source <= record + shape.bytes()
    invariant bits_set(bitmap, 0, index) == nonzero_count(values[..index])
    invariant is_squeezed(memory, start, bitmap, values, index)
    invariant every later in index..256 { not bit_at(bitmap, 0, later) }
    invariant same_outside(old memory, memory, start, end)

    prove values[index] == value_at(old memory, record, shape, index)
    if not has_field(was_stored, index) { continue }
    proof bits_set_grows(old memory, record + 4, index, fields)
    cell = load_cell(memory, source)
    source += full_width
    if cell == 0 { continue }
    spec earlier = bitmap
    store_cell(edit memory, end, cell)
    end += full_width
    add_field(edit bitmap, index)
    proof {
      same_bits(earlier, 0, bitmap, 0, index)
      prove every done in 0..index {
        values[done] == 0 or bits_set(bitmap, 0, done) < bits_set(bitmap, 0, index)
      } by {
        bits_set_grows(bitmap, 0, done, index)
      }
    }
  }

  (bitmap, start)
}

spec fn is_squeezed(memory: [u8], start: Int, bitmap: [u8], values: [Cell], count: Int) -> Bool {
  count <= values.size and every index in 0..count {
    bit_at(bitmap, 0, index) == (values[index] != 0)
      and (values[index] == 0
        or cell_at(memory, start + bits_set(bitmap, 0, index) * 4, 4) == values[index])
  }
}

// The cells first move down over the bitmap, so that each then lands at or above where it is.
fn unpack(edit memory: [u8], record: Address, packed: PackedShape) {
  spec values = object_at(old memory, record).values
  spec end = record + Shape.record(packed.fields).bytes()
  proved require has_shape(memory, record, :packed(packed)), end <= memory.size
  claim has_values(memory, record, :record(packed.fields), values)
  claim same_outside(old memory, memory, record, end)

  bitmap = load_bitmap(memory, record, packed.fields)
  proof same_bits(memory, record + 4, bitmap, 0, packed.fields)
  var waiting = Int(packed.stored)
  memory.copy_items(
    packed_cells_at(record, packed.fields),
    field_at(record, 0),
    waiting * full_width,
  )
  spec moved = memory
  for index in reverse 0..Int(packed.fields) {
    invariant waiting == bits_set(bitmap, 0, index)
    invariant same_outside(moved, memory, record + 4 + index * 4, end)

    // The fields so far are each in a cell of their own.
    invariant every done in index..Int(packed.fields) {
      cell_at(memory, record + 4 + done * 4, 4) == values[done]
    }

    has_cell = has_field(bitmap, index)
    waiting -= Int(has_cell)
    proof if has_cell {
      cell_is_copied(
        old memory,
        first_cell(record, :packed(packed)) + waiting * 4,
        moved,
        record + 4 + waiting * 4,
        4,
      )
    }

    cell = if has_cell { load_cell(memory, field_at(record, waiting)) } else { 0 }
    store_cell(edit memory, field_at(record, index), cell)
  }
}

fn load_bitmap(memory: [u8], record: Address, fields: u8) -> Bitmap {
  proved require packed_cells_at(record, fields) <= memory.size
  claim every index in 0..Int(fields) {
    bit_at(result, 0, index) == bit_at(memory, record + 4, index)
  }

  var bitmap: Bitmap = [0; 32]
  bitmap[..bitmap_bytes(fields)].copy_from(
    memory[bitmap_at(record)..packed_cells_at(record, fields)]
  )
  bitmap
}

fn has_field(bitmap: Bitmap, index: Size) -> Bool {
  proved require index < 256
  claim result == bit_at(bitmap, 0, index)

  (bitmap[index >> 3] >> (index & 7)) & 1 == 1
}

fn add_field(edit bitmap: Bitmap, index: Size) {
  proved require index < 256
  claim every other in 0..256 {
    bit_at(bitmap, 0, other) == (other == index or bit_at(old bitmap, 0, other))
  }

  bitmap[index >> 3] |= u8(1) << (index & 7)
}
