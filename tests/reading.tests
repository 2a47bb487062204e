// Helpers that read a heap as a caller would.
import belt { Heap, Problem, Register }

pub fn items_in(heap: Heap, object: Register) -> List<Int> {
  List.filled_by(heap.size(object), index => heap.get(object, index))
}

pub fn text_in(heap: Heap, text: Register) -> Text {
  items_in(heap, text).map(byte => u8(byte)).into_text() else panic("the tests' texts are UTF-8")
}

// This is none if the action succeeds.
pub fn message_of(action: fn() fails Problem) -> Text? {
  action() catch problem { return "{problem}" }
  none
}
