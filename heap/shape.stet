// The forms that an object can take, and the bytes that each one needs.
import ./cell { Width, address_space, full_width }
import ./kind { Kind }

pub const record_header_bytes = 4
pub const list_header_bytes = 7

// No object has more items than the memory has bytes, and an insert asks for at most twice as many.
pub type Index = Int where 0 <= it < 2 * address_space

// A list has cells for `capacity` items, of which the first `size` are in use. It counts as trimmed
// from when it loses its spare capacity until it gets more.
pub data ListShape {
  size: Size,
  capacity: Size,
  width: Width = full_width,
  is_trimmed: Bool = false,
} where size <= capacity

// A text has a byte for each item of its capacity, and counts as trimmed when a list would.
pub data TextShape { size: Size, capacity: Size, is_trimmed: Bool = false } where size <= capacity

// A packed record has cells for only `stored` of its fields. The others are 0.
pub data PackedShape { fields: u8, stored: u8 } where stored <= fields

pub type Shape = list(ListShape) | record(u8) | packed(PackedShape) | text(TextShape)

// A packed record has a bit for each field, which says whether it's stored.
pub fn bitmap_bytes(fields: u8) -> Int { (Int(fields) + 7) >> 3 }

pub fn Shape.kind(self) -> Kind {
  match self {
    :list(_) => :list
    :record(_) | :packed(_) => :record
    :text(_) => :text
  }
}

pub fn Shape.bytes(self) -> Int {
  // These are the sizes in README.md, which the claims about room are measured in.
  claim result == match self {
    :list(list) => 7 + list.capacity * list.width
    :record(fields) => 4 + 4 * fields
    :packed(packed) => 4 + (packed.fields + 7) / 8 + 4 * packed.stored
    :text(text) => 7 + text.capacity
  }

  match self {
    :list(list) => list_header_bytes + list.capacity * list.width
    :record(fields) => record_header_bytes + Int(fields) * full_width
    :packed(packed) =>
      record_header_bytes + bitmap_bytes(packed.fields) + Int(packed.stored) * full_width
    :text(text) => list_header_bytes + text.capacity
  }
}

// The bytes that each of its cells takes.
internal fn Shape.width(self) -> Width {
  match self {
    :list(list) => list.width
    :text(_) => 1
    :record(_) | :packed(_) => full_width
  }
}

// A text is laid out, and grows, like a list whose cells take one byte.
fn TextShape.as_list(self) -> ListShape {
  ListShape { size: @size, capacity: @capacity, width: 1, is_trimmed: @is_trimmed }
}

// This is none for a record.
internal fn Shape.as_list(self) -> ListShape? {
  match self {
    :list(list) => list
    :text(text) => text.as_list()
    :record(_) | :packed(_) => none
  }
}

// Applies a rule for lists to a list or a text, and leaves a record alone. A text's cells stay one
// byte wide, whatever width the rule gives.
internal inline fn Shape.changed_as_list(self, rule: pure fn(ListShape) -> ListShape) -> Shape {
  match self {
    :list(list) => :list(rule(list))
    :text(text) => {
      ListShape { size, capacity, is_trimmed, .. } = rule(text.as_list())
      :text(TextShape { size, capacity, is_trimmed })
    }
    :record(_) | :packed(_) => self
  }
}

internal fn Shape.without_spare(self) -> Shape {
  @changed_as_list(list => ListShape { ..list, capacity: list.size })
}

// The least form that an object can grow to, when its own has no cell this wide at this index.
internal fn Shape.holding(self, index: Index, width: Width) -> Shape {
  // A list asks for no more than it must, or a write could be refused that there's room for.
  claim every other: ListShape {
    if self is :list(list)
        and other.capacity >= list.capacity
        and other.capacity > index
        and other.width >= list.width
        and other.width >= width {
      result.bytes() <= Shape.list(other).bytes()
    }
  }

  // Nor does a packed record, which stays packed only while that saves a byte.
  claim if self is :packed(was) {
    result.bytes() == min(@bytes() + 4, 4 + 4 * was.fields)
      and (result == :record(was.fields)) == (@bytes() + 4 >= 4 + 4 * was.fields)
  }

  claim if self is :record(_) { result == self }
  claim if self is :text(was) { result.bytes() == 7 + max(was.capacity, index + 1) }

  match self {
    :list(_) | :text(_) => @changed_as_list(list => ListShape {
      size: list.size,
      capacity: max(list.capacity, index + 1),
      width: max(list.width, width),
      is_trimmed: list.is_trimmed and index < list.capacity,
    })
    :record(fields) => :record(fields)
    :packed(packed) => if @bytes() + full_width < Shape.record(packed.fields).bytes() {
      :packed(PackedShape { ..packed, stored: packed.stored + 1 })
    } else {
      :record(packed.fields)
    }
  }
}
