// Helpers that use a heap as a caller would.
import belt { Heap, Problem, Register }

// Makes a record that packing can't shrink.
pub fn new_full_record(edit heap: Heap, into: Register, fields: u8) {
  heap.new_record(into, fields)
  for field in 0..Int(fields) { heap.set(into, field, :int(1)) }
}

pub fn items_in(heap: Heap, object: Register) -> List<Int> {
  List.filled_by(heap.size(object), index => heap.get(object, index))
}

pub fn text_in(heap: Heap, text: Register) -> Text {
  items_in(heap, text).map(byte => u8(byte)).into_text() else panic("the tests' texts are UTF-8")
}

// This is none if the action succeeds.
pub fn message_of(action: fn() fails Problem) -> Text? {
  action() catch problem { return "{problem}" }
  none
}
