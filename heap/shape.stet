// The forms that an object can take, and the bytes that each one needs.
import ./cell { Cell, Width, full_width, width_for }

pub const record_header_bytes = 4
pub const list_header_bytes = 7

// A list has cells for `capacity` items, of which the first `size` are in use. It counts as trimmed
// from when it loses its spare capacity until it gets more.
pub data ListShape {
  size: Size,
  capacity: Size,
  width: Width = full_width,
  is_trimmed: Bool = false,
} where size <= capacity

pub type Shape = list(ListShape) | record(u8)

pub fn Shape.bytes(self) -> Int {
  match self {
    :list(list) => list_header_bytes + list.capacity * list.width
    :record(fields) => record_header_bytes + Int(fields) * full_width
  }
}

// The form that an object has to grow to to hold this cell at this index.
pub fn Shape.holding(self, index: Size, cell: Cell) -> Shape {
  :list(list) = self else return self
  :list(ListShape {
    size: max(list.size, index + 1),
    capacity: max(list.capacity, index + 1),
    width: max(list.width, width_for(cell)),
    is_trimmed: list.is_trimmed and index < list.capacity,
  })
}
