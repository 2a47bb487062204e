// How an object is laid out in memory. Nothing is aligned, and numbers are little-endian.
//
//   list     link:2  tag:1  size:2  capacity:2  a cell for each item of its capacity
//   text     link:2  tag:1  size:2  capacity:2  an unsigned byte for each item of its capacity
//   record   link:2  tag:1  fields:1            a cell for each field
//   packed   link:2  tag:1  fields:1            a bit for each field, and a cell for each set bit
//   stub     link:2  tag:1  bytes:2             the rest of those bytes, unused
//
// An object's link is the collector's, and is 0 between collections. A stub is what an object
// leaves when it moves to grow. Its link leads to the object, perhaps through later stubs.
import ./cell { Address, Cell, Width, address_in, address_space, full_width, width_for }
import ./kind { Kind }
import ./shape {
  ListShape, PackedShape, Shape, TextShape, bitmap_bytes, list_header_bytes, record_header_bytes,
}
import ./spec/bytes {
  bit_at, bits_in_byte, bits_set, bits_set_grows, cell_at, fits, same_bits, same_outside, word_at,
}
import ./spec/chart { Chart }
import ./spec/object as meaning {
  as_cells, count_in, first_cell, has_header, has_place, has_shape, header_bytes, is_clean_at,
  is_held_at, is_object, is_rewritten, is_stub_at, link_at, object_at, references_end, shape_at,
  stub_bytes_at, tag_at, value_at,
}

const tag_offset = 2
const size_offset = 3
const capacity_offset = 5
pub const stub_header_bytes = 5

// The bits of a tag. A list's has the width of its cells, and a record's or a text's has none.
const width_bits: u8 = 0x07
const packed_bit: u8 = 0x08
const trimmed_bit: u8 = 0x10
const held_bit: u8 = 0x20  // During a collection, this says that a register holds the object.
const text_bit: u8 = 0x40
const stub_bit: u8 = 0x80

// Where the objects are. The registers are below them, and the free bytes are above.
pub data Span {
  bottom: Size,
  top: Size,
  collected_top: Size,  // Where the last collection left the top. It starts at the bottom.
}

pub fn load_cell(memory: [u8], at: Size, width: Width = full_width) -> Cell {
  proved require at + width <= memory.size
  claim result == cell_at(memory, at, width)

  match width {
    1 => i8.wrap(memory[at])
    2 => i16.wrap(memory.load_le16(at))
    else => i32.wrap(memory.load_le32(at))
  }
}

pub fn store_cell(edit memory: [u8], at: Size, cell: Cell, width: Width = full_width) {
  require at + width <= memory.size
  claim if width_for(cell) <= width { load_cell(memory, at, width) == cell }
  claim if fits(cell, width) { cell_at(memory, at, width) == cell }
  claim same_outside(old memory, memory, at, at + width)

  match width {
    1 => memory[at] = u8.wrap(cell)
    2 => memory.store_le16(at, u16.wrap(cell))
    else => memory.store_le32(at, u32.wrap(cell))
  }
}

pub fn link(memory: [u8], object: Address) -> Address {
  proved require object + 2 <= memory.size
  claim result == link_at(memory, object)

  memory.load_le16(object)
}

pub fn set_link(edit memory: [u8], object: Address, to: Address) {
  proved require object + 2 <= memory.size
  claim link_at(memory, object) == to and same_outside(old memory, memory, object, object + 2)

  memory.store_le16(object, u16(to))
}

// The object that a cell refers to, or none if it holds an integer.
pub fn object_in(memory: [u8], cell: Cell, chart: ProofOnly<Chart>) -> Address? {
  proved require chart.is_valid(), chart.has_stubs(memory), chart.is_sound(cell)
  proved require address_in(cell) is none or not is_stub_at(memory, chart.target(cell))
  claim (result is none) == (address_in(cell) is none)
  claim if result is some(found) { found == chart.target(cell) and chart.is_object(found) }

  var object = try address_in(cell)
  while is_stub(memory, object) {
    invariant chart.is_block(object) and chart.home(object) == chart.target(cell)
    decreases address_space - object

    // An object only ever moves upward to grow.
    next = link(memory, object)
    if next <= object { never }
    object = next
  }

  object
}

pub fn is_stub(memory: [u8], at: Size) -> Bool {
  proved require at + 3 <= memory.size
  claim result == is_stub_at(memory, at)

  has_bit(memory, at, stub_bit)
}

pub fn leave_stub(edit memory: [u8], at: Size, bytes: Int, to: Address) {
  proved require at + 5 <= memory.size <= address_space, 0 <= bytes < address_space
  claim is_stub_at(memory, at) and link_at(memory, at) == to and stub_bytes_at(memory, at) == bytes
  claim same_outside(old memory, memory, at, at + 5)

  set_link(edit memory, at, to)
  memory[at + tag_offset] = stub_bit
  memory.store_le16(at + size_offset, u16(bytes))
}

// A walk over the heap gets further with each step.
pub type Stride = Int where it > 0

// The bytes that an object or a stub takes.
pub inline fn bytes_of(memory: [u8], at: Size) -> Stride {
  proved require if is_stub_at(memory, at) {
    at + 5 <= memory.size and stub_bytes_at(memory, at) > 0
  } else {
    is_object(memory, at)
  }

  claim result
    == if is_stub_at(memory, at) { stub_bytes_at(memory, at) } else { shape_at(memory, at).bytes() }

  if is_stub(memory, at) {
    memory.load_le16(at + size_offset)
  } else {
    shape_of(memory, at).bytes()
  }
}

pub fn kind_of(memory: [u8], object: Address) -> Kind {
  proved require is_object(memory, object)
  claim result == shape_at(memory, object).kind()

  if is_list(memory, object) { :list } else if is_text(memory, object) { :text } else { :record }
}

fn is_list(memory: [u8], object: Address) -> Bool {
  proved require is_object(memory, object)
  claim result == (shape_at(memory, object) is :list(_))

  has_bit(memory, object, width_bits)
}

pub fn is_text(memory: [u8], object: Address) -> Bool {
  proved require is_object(memory, object)
  claim result == (shape_at(memory, object) is :text(_))

  has_bit(memory, object, text_bit)
}

pub fn is_sequence(memory: [u8], object: Address) -> Bool {
  proved require is_object(memory, object)
  claim result == (shape_at(memory, object) is :list(_) | :text(_))

  has_bit(memory, object, width_bits | text_bit)
}

fn width_of(memory: [u8], list: Address) -> Width {
  proved require is_object(memory, list), shape_at(memory, list) is :list(_)

  memory[list + tag_offset] & width_bits
}

fn is_packed(memory: [u8], object: Address) -> Bool {
  proved require is_object(memory, object)

  has_bit(memory, object, packed_bit)
}

pub fn is_held(memory: [u8], object: Address) -> Bool {
  proved require is_object(memory, object)
  claim result == is_held_at(memory, object)

  has_bit(memory, object, held_bit)
}

pub fn set_held(edit memory: [u8], object: Address, held: Bool) {
  proved require object + 3 <= memory.size
  claim is_held_at(memory, object) == held and tag_at(memory, object) == tag_at(old memory, object)
  claim same_outside(old memory, memory, object + 2, object + 3)

  others = memory[object + tag_offset] & ~held_bit
  memory[object + tag_offset] = if held { others | held_bit } else { others }
}

fn has_bit(memory: [u8], at: Size, bit: u8) -> Bool {
  proved require at + 3 <= memory.size

  memory[at + tag_offset] & bit != 0
}

// How many items or fields the object has.
pub fn size_of(memory: [u8], object: Address) -> Size {
  proved require is_object(memory, object)
  claim result == count_in(shape_at(memory, object))

  if is_sequence(memory, object) {
    memory.load_le16(object + size_offset)
  } else {
    memory[object + size_offset]
  }
}

pub inline fn shape_of(memory: [u8], object: Address) -> Shape {
  proved require is_object(memory, object)
  claim result == shape_at(memory, object)

  if not is_sequence(memory, object) {
    fields = memory[object + size_offset]
    if not is_packed(memory, object) { return :record(fields) }
    return :packed(PackedShape { fields, stored: u8(stored_before(memory, object, fields)) })
  }

  size = memory.load_le16(object + size_offset)
  capacity = memory.load_le16(object + capacity_offset)
  is_trimmed = has_bit(memory, object, trimmed_bit)
  if is_text(memory, object) { return :text(TextShape { size, capacity, is_trimmed }) }
  :list(ListShape { size, capacity, width: width_of(memory, object), is_trimmed })
}

// Writes a new object whose items or fields are all 0.
pub fn create(edit memory: [u8], object: Address, shape: Shape) {
  proved require object + shape.bytes() <= memory.size <= address_space, shape is not :packed(_)
  claim has_shape(memory, object, shape) and is_clean_at(memory, object)
  claim every value in object_at(memory, object).values { value == 0 }
  claim same_outside(old memory, memory, object, object + shape.bytes())

  memory[object..object + shape.bytes()].fill(0)
  write_header(edit memory, object, shape)
}

pub fn write_header(edit memory: [u8], object: Address, shape: Shape) {
  proved require object + shape.bytes() <= memory.size <= address_space
  claim has_header(memory, object, shape) and is_clean_at(memory, object)
  claim same_outside(old memory, memory, object, object + header_bytes(shape))

  memory.store_le16(object, 0)
  memory[object + tag_offset] = tag_for(shape)
  if shape.as_list() is some(list) {
    memory.store_le16(object + size_offset, u16(list.size))
    memory.store_le16(object + capacity_offset, u16(list.capacity))
  } else if shape is :record(fields) | :packed(PackedShape { fields, .. }) {
    memory[object + size_offset] = fields
  }
}

fn tag_for(shape: Shape) -> u8 {
  form_bits: u8 = match shape {
    :list(list) => u8(list.width)
    :text(_) => text_bit
    :record(_) => 0
    :packed(_) => packed_bit
  }

  if shape.as_list() is some(list) and list.is_trimmed {
    form_bits | trimmed_bit
  } else {
    form_bits
  }
}

// The caller has checked the index against the object's size.
pub fn read(memory: [u8], object: Address, index: Size) -> Cell {
  proved require is_object(memory, object), index < count_in(shape_at(memory, object))
  claim result == object_at(memory, object).values[index]

  if is_list(memory, object) {
    width = width_of(memory, object)
    load_cell(memory, item_at(object, index, width), width)
  } else if is_packed(memory, object) {
    if stored_field_at(memory, object, index) is some(at) { load_cell(memory, at) } else { 0 }
  } else if is_text(memory, object) {
    memory[item_at(object, index, 1)]
  } else {
    load_cell(memory, field_at(object, index))
  }
}

// Writes an item or a field, unless the object's form can't hold the cell.
pub fn try_write(edit memory: [u8], object: Address, index: Size, cell: Cell) -> Bool {
  spec was = object_at(old memory, object)
  proved require is_object(memory, object)
  proved require index
    < if was.shape.as_list() is some(list) { list.capacity } else { was.values.size }
  claim result == has_place(old memory, object, index, cell)
  claim if result {
    is_rewritten(old memory, memory, object, was.with_value(index, cell))
      and value_at(memory, object, was.shape, index) == cell
  } else {
    memory == old memory
  }

  if is_list(memory, object) {
    width = width_of(memory, object)
    if width != full_width and width_for(cell) > width { return false }
    store_cell(edit memory, item_at(object, index, width), cell, width)
  } else if is_packed(memory, object) {
    at = stored_field_at(memory, object, index) else return cell == 0
    store_cell(edit memory, at, cell)
    proof {
      same_bits(old memory, object + 4, memory, object + 4, was.values.size)
      prove every other in 0..was.values.size {
        other == index
          or value_at(memory, object, was.shape, other)
            == value_at(old memory, object, was.shape, other)
      } by {
        if other != index {
          bits_set_grows(memory, object + 4, min(index, other), max(index, other))
        }
      }
    }
  } else if is_text(memory, object) {
    memory[item_at(object, index, 1)] = u8.of(cell) else return false
  } else {
    store_cell(edit memory, field_at(object, index), cell)
  }

  true
}

// Adds an item to a list or a text, unless its form can't hold that.
pub fn try_push(edit memory: [u8], list: Address, cell: Cell) -> Bool {
  spec was = object_at(old memory, list)
  proved require is_object(memory, list), was.shape is :list(_) | :text(_)
  claim result == has_place(old memory, list, was.values.size, cell)
  claim if result {
    is_rewritten(old memory, memory, list, was.with_items(was.values + [cell]))
  } else {
    memory == old memory
  }

  size = memory.load_le16(list + size_offset)
  if size == memory.load_le16(list + capacity_offset) { return false }
  if not try_write(edit memory, list, size, cell) { return false }
  store_word(edit memory, list + size_offset, size + 1)
  true
}

// Removes a list's or a text's last item, whose cell becomes spare capacity.
pub fn pop(edit memory: [u8], list: Address) -> Cell? {
  spec was = object_at(old memory, list)
  proved require is_object(memory, list), was.shape is :list(_) | :text(_)
  claim result == was.values.last()
  claim if was.values.is_empty() {
    memory == old memory
  } else {
    is_rewritten(old memory, memory, list, was.with_items(was.values[..was.values.size - 1]))
  }

  last = try memory.load_le16(list + size_offset).checked_sub(1)
  cell = read(memory, list, last)
  store_word(edit memory, list + size_offset, last)
  cell
}

// Changes how many of a list's or a text's cells are in use.
pub fn set_size(edit memory: [u8], object: Address, size: Size) {
  proved require object + 5 <= memory.size, size < address_space
  claim word_at(memory, object + 3) == size
    and same_outside(old memory, memory, object + 3, object + 5)

  store_word(edit memory, object + size_offset, u16(size))
}

pub fn read_bytes(memory: [u8], text: Address) -> [u8] {
  proved require is_object(memory, text), shape_at(memory, text) is :text(_)
  claim as_cells(result) == object_at(memory, text).values

  memory[item_at(text, 0, 1)..item_at(text, size_of(memory, text), 1)]
}

// Overwrites every byte of a text.
pub fn write_bytes(edit memory: [u8], text: Address, bytes: [u8]) {
  spec was = object_at(old memory, text)
  proved require is_object(memory, text), was.shape is :text(_), was.values.size == bytes.size
  claim is_rewritten(old memory, memory, text, was.with_items(as_cells(bytes)))

  memory[item_at(text, 0, 1)..item_at(text, bytes.size, 1)].copy_from(bytes)
}

// Where the cells that may hold references start and end. A narrow cell can't hold one.
pub fn reference_cells(object: Address, shape: Shape) -> (Int, Int) {
  claim result == (first_cell(object, shape), references_end(object, shape))

  (start, count) = match shape {
    :list(list) =>
      (object + list_header_bytes, if list.width == full_width { list.size } else { 0 })
    :text(_) => (object + list_header_bytes, 0)
    :record(fields) => (object + record_header_bytes, Size(fields))
    :packed(packed) => (packed_cells_at(object, packed.fields), Size(packed.stored))
  }

  (start, start + count * full_width)
}

pub fn item_at(list: Address, index: Size, width: Width) -> Int {
  list + list_header_bytes + index * width
}

pub fn field_at(record: Address, index: Size) -> Int {
  record + record_header_bytes + index * full_width
}

pub fn bitmap_at(record: Address) -> Int { record + record_header_bytes }

pub fn packed_cells_at(record: Address, fields: u8) -> Int {
  bitmap_at(record) + bitmap_bytes(fields)
}

// Where a packed record keeps a field, or none if that's left out.
fn stored_field_at(memory: [u8], record: Address, index: Size) -> Int? {
  spec shape = shape_at(memory, record)
  proved require is_object(memory, record), shape is :packed(_), index < count_in(shape)
  claim (result is not none) == bit_at(memory, record + 4, index)
  claim if result is some(at) {
    at == record + 4 + (count_in(shape) + 7) / 8 + bits_set(memory, record + 4, index) * 4
      and at + 4 <= record + shape.bytes()
  }

  if (memory[bitmap_at(record) + (index >> 3)] >> (index & 7)) & 1 == 0 { return none }
  cells = packed_cells_at(record, memory[record + size_offset])
  cells + stored_before(memory, record, index) * full_width
}

// How many of a packed record's first fields are stored.
pub fn stored_before(memory: [u8], record: Address, index: Size) -> Int {
  proved require record + 4 + (index + 7) / 8 <= memory.size
  claim result == bits_set(memory, record + 4, index)

  partial_at = bitmap_at(record) + (index >> 3)
  var count = 0
  for byte, bits in memory[bitmap_at(record)..partial_at] {
    invariant count == bits_set(memory, record + 4, 8 * byte)

    proof bits_in_byte(memory, record + 4, byte, 8)
    count += bits.count_ones()
  }

  proof bits_in_byte(memory, record + 4, index >> 3, index & 7)
  if index & 7 != 0 {
    count += (memory[partial_at] & ((u8(1) << (index & 7)) - 1)).count_ones()
  }

  count
}

fn store_word(edit memory: [u8], at: Size, word: u16) {
  proved require at + 2 <= memory.size
  claim word_at(memory, at) == word and same_outside(old memory, memory, at, at + 2)

  memory.store_le16(at, word)
}
