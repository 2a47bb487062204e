// Rewrites an object in another form, over its own bytes.
import ./cell { Address, Width, full_width, width_for }
import ./layout { bitmap_at, field_at, item_at, load_cell, packed_cells_at, store_cell }
import ./shape { ListShape, PackedShape, Shape, bitmap_bytes }

// This has a bit for each field of the largest record.
type Bitmap = [u8; 32]

// The narrowest cells that would hold all of a list's items.
pub fn narrowest_width(memory: [u8], object: Address, list: ListShape) -> Width {
  var width: Width = 1
  for index in 0..list.size {
    if width == list.width { break }
    width = max(width, width_for(load_cell(memory, item_at(object, index, list.width), list.width)))
  }

  width
}

pub fn count_nonzero_fields(memory: [u8], record: Address, shape: Shape) -> u8 {
  (start, end) = layout.reference_cells(record, shape)
  var count = 0
  for at in start..end by full_width { count += Int(load_cell(memory, at) != 0) }
  u8(count)
}

// Moves an object down, or leaves it where it is, in a form that's no larger.
pub fn shrink(edit memory: [u8], from: Address, to: Address, before: Shape, after: Shape) {
  if before is :list(wide) and after is :list(narrow) and narrow.width < wide.width {
    // This goes forward, since each item lands at or below where it was.
    for index in 0..wide.size {
      cell = load_cell(memory, item_at(from, index, wide.width), wide.width)
      store_cell(edit memory, item_at(to, index, narrow.width), cell, narrow.width)
    }
  } else if after is :packed(packed) and after != before {
    pack(edit memory, from, to, before, packed)
  } else {
    memory.copy_items(from, to, after.bytes())
  }

  layout.write_header(edit memory, to, after)
}

// Spreads an object into the free bytes above it.
pub fn expand(edit memory: [u8], object: Address, before: Shape, after: Shape) {
  if before is :list(narrow) and after is :list(wide) and narrow.width < wide.width {
    // This goes backward, since each item lands at or above where it was.
    for index in reverse 0..narrow.size {
      cell = load_cell(memory, item_at(object, index, narrow.width), narrow.width)
      store_cell(edit memory, item_at(object, index, wide.width), cell, wide.width)
    }
  } else if before is :packed(packed) {
    unpack(edit memory, object, packed)
  }

  layout.write_header(edit memory, object, after)
}

// The bitmap goes in front of the cells, where it could overwrite fields that haven't been read. So
// the cells are squeezed together where they are, and moved afterward.
fn pack(edit memory: [u8], from: Address, to: Address, before: Shape, after: PackedShape) {
  was_stored = if before is :packed(_) {
    load_bitmap(memory, from, after.fields)
  } else {
    [0xff; 32]
  }

  (start, _) = layout.reference_cells(from, before)
  var bitmap: Bitmap = [0; 32], source = start, end = start
  for index in 0..Int(after.fields) {
    if not has_field(was_stored, index) { continue }
    cell = load_cell(memory, source)
    source += full_width
    if cell == 0 { continue }
    store_cell(edit memory, end, cell)
    end += full_width
    bitmap[index >> 3] |= u8(1) << (index & 7)
  }

  cells = packed_cells_at(to, after.fields)
  memory.copy_items(start, cells, end - start)
  memory[bitmap_at(to)..cells].copy_from(bitmap[..bitmap_bytes(after.fields)])
}

// The cells first move down over the bitmap, so that each then lands at or above where it is.
fn unpack(edit memory: [u8], record: Address, packed: PackedShape) {
  bitmap = load_bitmap(memory, record, packed.fields)
  var waiting = Int(packed.stored)
  memory.copy_items(
    packed_cells_at(record, packed.fields),
    field_at(record, 0),
    waiting * full_width,
  )
  for index in reverse 0..Int(packed.fields) {
    is_stored = has_field(bitmap, index)
    waiting -= Int(is_stored)
    cell = if is_stored { load_cell(memory, field_at(record, waiting)) } else { 0 }
    store_cell(edit memory, field_at(record, index), cell)
  }
}

fn load_bitmap(memory: [u8], record: Address, fields: u8) -> Bitmap {
  var bitmap: Bitmap = [0; 32]
  bitmap[..bitmap_bytes(fields)].copy_from(
    memory[bitmap_at(record)..packed_cells_at(record, fields)]
  )
  bitmap
}

fn has_field(bitmap: Bitmap, index: Size) -> Bool { (bitmap[index >> 3] >> (index & 7)) & 1 == 1 }
