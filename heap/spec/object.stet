// What an object's bytes mean, as the top of layout.stet describes them. This shares no code with
// that file, whose claims say that the two agree.
import ../cell { Cell, Width, address_in }
import ../shape { ListShape, PackedShape, Shape, TextShape }
import ./bytes {
  bit_at, bits_set, bits_set_grows, byte_at, cell_at, fits, is_copied, same_bits, same_outside,
  set_bit, word_at,
}

pub spec fn link_at(memory: [u8], at: Int) -> Int { word_at(memory, at) }

pub spec fn is_stub_at(memory: [u8], at: Int) -> Bool { byte_at(memory, at + 2) >= 0x80 }

pub spec fn stub_bytes_at(memory: [u8], at: Int) -> Int { word_at(memory, at + 3) }

pub spec fn is_held_at(memory: [u8], at: Int) -> Bool { byte_at(memory, at + 2) & 0x20 != 0 }

// The tag, apart from the collector's flag.
pub spec fn tag_at(memory: [u8], at: Int) -> Int {
  byte_at(memory, at + 2) - if is_held_at(memory, at) { 0x20 } else { 0 }
}

pub spec fn header_bytes(shape: Shape) -> Int {
  if shape is :list(_) | :text(_) { 7 } else { 4 }
}

pub spec fn has_header(memory: [u8], at: Int, shape: Shape) -> Bool {
  match shape {
    :list(list) => tag_at(memory, at) == list.width + (if list.is_trimmed { 0x10 } else { 0 })
      and word_at(memory, at + 3) == list.size
      and word_at(memory, at + 5) == list.capacity
    :text(text) => tag_at(memory, at) == 0x40 + (if text.is_trimmed { 0x10 } else { 0 })
      and word_at(memory, at + 3) == text.size
      and word_at(memory, at + 5) == text.capacity
    :record(fields) => tag_at(memory, at) == 0 and byte_at(memory, at + 3) == fields
    :packed(packed) => tag_at(memory, at) == 0x08 and byte_at(memory, at + 3) == packed.fields
  }
}

// An object of this form is here, and all of it is in the memory. A record is never left packed
// unless that saves a byte.
pub spec fn has_shape(memory: [u8], at: Int, shape: Shape) -> Bool {
  0 <= at
    and at + shape.bytes() <= memory.size <= 65_536
    and has_header(memory, at, shape)
    and if shape is :packed(packed) {
      bits_set(memory, at + 4, packed.fields) == packed.stored
        and shape.bytes() < 4 + 4 * packed.fields
    }
}

// The item or field at an index, in an object of this form.
pub spec fn value_at(memory: [u8], at: Int, shape: Shape, index: Int) -> Cell {
  match shape {
    :list(list) => cell_at(memory, at + 7 + index * list.width, list.width)
    :text(_) => byte_at(memory, at + 7 + index)
    :record(_) => cell_at(memory, at + 4 + index * 4, 4)
    :packed(packed) => if bit_at(memory, at + 4, index) {
      cell_at(memory, at + 4 + (packed.fields + 7) / 8 + bits_set(memory, at + 4, index) * 4, 4)
    } else {
      0
    }
  }
}

pub spec fn count_in(shape: Shape) -> Int {
  match shape {
    :list(list) => list.size
    :text(text) => text.size
    :record(fields) | :packed(PackedShape { fields, .. }) => fields
  }
}

// An object's form, and what it reads as. Only a packed record has a bitmap. Its values don't say
// which fields it stores, since a stored one may have been set to 0.
pub spec data Object { shape: Shape, values: List<Cell>, bitmap: List<Bool> }

// What a text of these bytes reads as.
pub spec fn as_cells(bytes: [u8]) -> [Cell] { bytes.map(byte => Cell(byte)) }

pub spec fn bits_in(shape: Shape) -> Int {
  if shape is :packed(packed) { packed.fields } else { 0 }
}

pub spec fn holds(memory: [u8], at: Int, object: Object) -> Bool {
  opaque

  claim if result {
    has_shape(memory, at, object.shape) and object.values.size == count_in(object.shape)
  }

  has_shape(memory, at, object.shape)
    and object.values.size == count_in(object.shape)
    and object.bitmap.size == bits_in(object.shape)
    and (every index, bit in object.bitmap { bit == bit_at(memory, at + 4, index) })
    and every index, value in object.values { value == value_at(memory, at, object.shape, index) }
}

// An object is only its tag and the bytes after that, wherever they are.
pub proof fn object_is_copied(before: [u8], from: Int, after: [u8], to: Int, object: Object) {
  require holds(before, from, object), 0 <= to, after.size == before.size
  require tag_at(after, to) == tag_at(before, from)
  require is_copied(before, from + 3, after, to + 3, object.shape.bytes() - 3)
  claim holds(after, to, object)

  values_are_copied(before, from, after, to, object.shape, object.shape)
}

pub proof fn object_is_kept(
  before: [u8],
  after: [u8],
  start: Int,
  end: Int,
  at: Int,
  object: Object,
) {
  about same_outside(before, after, start, end), holds(before, at, object)

  require holds(before, at, object), same_outside(before, after, start, end)
  require end <= at + 2 or at + object.shape.bytes() <= start

  claim holds(after, at, object)

  object_is_copied(before, at, after, at, object)
}

// The form that the header at this address gives.
pub spec fn shape_at(memory: [u8], at: Int) -> Shape {
  opaque
  (tag, fields) = (tag_at(memory, at), byte_at(memory, at + 3))
  if tag == 0 { return :record(fields) }
  if tag == 0x08 {
    return :packed(PackedShape { fields, stored: u8(bits_set(memory, at + 4, fields)) })
  }

  capacity = word_at(memory, at + 5)
  size = min(word_at(memory, at + 3), capacity)
  if tag >= 0x40 {
    return :text(TextShape { size, capacity, is_trimmed: tag >= 0x50 })
  }

  :list(ListShape {
    size,
    capacity,
    width: if tag % 8 == 1 { 1 } else if tag % 8 == 2 { 2 } else { 4 },
    is_trimmed: tag >= 0x10,
  })
}

pub spec fn is_object(memory: [u8], at: Int) -> Bool { has_shape(memory, at, shape_at(memory, at)) }

pub spec fn object_at(memory: [u8], at: Int) -> Object {
  opaque

  claim result.shape == shape_at(memory, at)
  claim if is_object(memory, at) { holds(memory, at, result) }

  shape = shape_at(memory, at)
  Object {
    shape,
    values: range_list(0, count_in(shape)).map(i => value_at(memory, at, shape, i)),
    bitmap: range_list(0, bits_in(shape)).map(i => bit_at(memory, at + 4, i)),
  }
}

pub proof fn shape_is_unique(memory: [u8], at: Int, shape: Shape) {
  about has_shape(memory, at, shape)

  require has_shape(memory, at, shape)

  claim shape_at(memory, at) == shape
}

pub proof fn object_is_unique(memory: [u8], at: Int, object: Object) {
  about holds(memory, at, object), object_at(memory, at)

  require holds(memory, at, object)

  claim object_at(memory, at) == object
}

// Whether this form has a cell for an index, which is wide enough for this value.
pub spec fn has_place(memory: [u8], at: Int, index: Int, cell: Cell) -> Bool {
  match shape_at(memory, at) {
    :list(list) => index < list.capacity and fits(cell, list.width)
    :text(text) => index < text.capacity and 0 <= cell <= 255
    :record(_) => true
    :packed(_) => bit_at(memory, at + 4, index) or cell == 0
  }
}

// An object is replaced by another, within these bytes. Its link and its flag are as they were.
pub spec fn is_rewritten(before: [u8], after: [u8], at: Int, object: Object) -> Bool {
  holds(after, at, object) and same_outside(before, after, at + 3, at + object.shape.bytes())
}

pub spec fn Object.with_value(self, index: Int, cell: Cell) -> Object {
  Object {
    ..self,
    values: if 0 <= index < @values.size { @values.with_item_at(index, cell) } else { @values },
  }
}

// A list or a text with more or fewer items, in the capacity that it has.
pub spec fn Object.with_items(self, values: [Cell]) -> Object {
  Object { ..self, shape: with_size(@shape, values.size), values }
}

pub spec fn with_size(shape: Shape, size: Int) -> Shape {
  match shape {
    :list(list) if 0 <= size <= list.capacity => :list(ListShape { ..list, size })
    :text(text) if 0 <= size <= text.capacity => :text(TextShape { ..text, size })
    else => shape
  }
}

// Packing a record stores just the fields that aren't 0.
pub spec fn Object.shrunk_to(self, form: Shape) -> Object {
  is_packed_anew = form is :packed(_) and form != @shape
  Object {
    ..self,
    shape: form,
    bitmap: if is_packed_anew { @values.map(value => value != 0) } else { @bitmap },
  }
}

// It's unmarked, and has no flag.
pub spec fn is_clean_at(memory: [u8], at: Int) -> Bool {
  link_at(memory, at) == 0 and not is_held_at(memory, at)
}

// The narrowest cells that hold all of these.
pub spec fn narrowest(values: [Cell]) -> Width {
  claim every value in values { fits(value, result) }

  if values.all(value => fits(value, 1)) {
    1
  } else if values.all(value => fits(value, 2)) {
    2
  } else {
    4
  }
}

// No range of a list's items needs wider cells than the list has.
pub proof fn range_fits(memory: [u8], at: Int, start: Int, end: Int) {
  spec values = object_at(memory, at).values

  require is_object(memory, at), 0 <= start <= end <= values.size

  claim if shape_at(memory, at) is :list(list) { narrowest(values[start..end]) <= list.width }
}

pub spec fn nonzero_count(values: [Cell]) -> Int { values.count(value => value != 0) }

// This form is no larger than the object's, and has a place for each of its values.
pub spec fn Object.can_shrink_to(self, form: Shape) -> Bool {
  form == @shape
    or (form.bytes() <= @shape.bytes() and count_in(form) == @values.size and match form {
      :list(now) => @shape is :list(was) and narrowest(@values) <= now.width <= was.width
      :text(_) => @shape is :text(_)
      :record(_) => false
      :packed(now) => @shape.kind() == :record
        and form.bytes() < @shape.bytes()
        and now.stored == nonzero_count(@values)
    })
}

pub spec fn can_grow_to(shape: Shape, form: Shape) -> Bool {
  match shape {
    :list(was) => form is :list(now)
      and now.size == was.size
      and now.capacity >= was.capacity
      and now.width >= was.width
    :text(was) => form is :text(now) and now.size == was.size and now.capacity >= was.capacity
    :record(fields) | :packed(PackedShape { fields, .. }) => form == :record(fields)
  }
}

// Where an object's cells begin.
pub spec fn first_cell(at: Int, shape: Shape) -> Int {
  match shape {
    :list(_) | :text(_) => at + 7
    :record(_) => at + 4
    :packed(packed) => at + 4 + (packed.fields + 7) / 8
  }
}

pub spec fn is_stored(memory: [u8], at: Int, shape: Shape, index: Int) -> Bool {
  shape is not :packed(_) or bit_at(memory, at + 4, index)
}

// How many cells the first few items or fields have between them.
pub spec fn cells_before(memory: [u8], at: Int, shape: Shape, index: Int) -> Int {
  if shape is :packed(_) { bits_set(memory, at + 4, index) } else { index }
}

pub spec fn has_values(memory: [u8], at: Int, shape: Shape, values: [Cell]) -> Bool {
  (every index, value in values { value_at(memory, at, shape, index) == value })
    and if shape is :packed(packed) { bits_set(memory, at + 4, packed.fields) == packed.stored }
}

// A list or a text may leave its spare capacity behind.
pub proof fn values_are_copied(
  before: [u8],
  from: Int,
  after: [u8],
  to: Int,
  was: Shape,
  now: Shape,
) {
  spec header = header_bytes(was)

  require now == was
    or (was is :list(a) and now is :list(b) and a.size == b.size and a.width == b.width)
    or (was is :text(a) and now is :text(b) and a.size == b.size)
  require is_copied(before, from + header, after, to + header, now.bytes() - header)
  require if was is :packed(packed) { bits_set(before, from + 4, packed.fields) == packed.stored }

  claim has_values(after, to, now, [])
  claim every index in 0..bits_in(was) {
    bit_at(after, to + 4, index) == bit_at(before, from + 4, index)
  }

  claim every index in 0..count_in(was) {
    value_at(after, to, now, index) == value_at(before, from, was, index)
  }

  if was is :packed(packed) { same_bits(before, from + 4, after, to + 4, packed.fields) }
}

// Where the cells that may hold references end.
pub spec fn references_end(at: Int, shape: Shape) -> Int {
  first_cell(at, shape)
    + 4 * match shape {
      :list(list) => if list.width == 4 { Int(list.size) } else { 0 }
      :text(_) => 0
      :record(fields) => Int(fields)
      :packed(packed) => Int(packed.stored)
    }
}

// Each of those cells has one of the object's values, and every reference is in one of them.
pub proof fn cells_are_values(memory: [u8], at: Int, object: Object) {
  spec start = first_cell(at, object.shape)
  spec end = references_end(at, object.shape)

  require holds(memory, at, object)

  claim every cell in start..end by 4 { object.values.has(cell_at(memory, cell, 4)) }
  claim every value in object.values {
    address_in(value) is none or any cell in start..end by 4 { cell_at(memory, cell, 4) == value }
  }

  unfold holds(memory, at, object)
  prove every cell in start..end by 4 { object.values.has(cell_at(memory, cell, 4)) } by {
    place = (cell - start) / 4
    index = if object.shape is :packed(packed) {
      set_bit(memory, at + 4, packed.fields, place)
    } else {
      place
    }

    prove object.values[index] == cell_at(memory, cell, 4)
  }

  prove every index, value in object.values {
    address_in(value) is none or any cell in start..end by 4 { cell_at(memory, cell, 4) == value }
  } by {
    bits_set_grows(memory, at + 4, index, object.values.size)
    place = start + 4 * cells_before(memory, at, object.shape, index)
    prove address_in(value) is none or (start <= place < end and cell_at(memory, place, 4) == value)
  }
}

// With its link and its flag, a clean object stays clean.
pub proof fn all_is_copied(before: [u8], from: Int, after: [u8], to: Int, object: Object) {
  require holds(before, from, object), is_clean_at(before, from), after.size == before.size
  require is_copied(before, from, after, to, object.shape.bytes())
  claim holds(after, to, object) and is_clean_at(after, to)

  object_is_copied(before, from, after, to, object)
}
