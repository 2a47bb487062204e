// What the worked tests share. These use a heap as a caller would.
import belt { Heap, Problem, Register, Stage }

pub const a = Register(0)
pub const b = Register(1)
pub const c = Register(2)

// This is too large for any narrower cell.
pub const large = 1_000_000

// Makes a record that packing can't shrink.
pub fn new_full_record(edit heap: Heap, into: Register, fields: u8) {
  heap.new_record(into, fields)
  for field in 0..Int(fields) { heap.set(into, field, :int(1)) }
}

// 8 bytes of registers, a list of 7 + 4, and its one item, a record of 4 + 40 that no register
// holds. Its fields 2 and 9 aren't 0.
pub fn heap_with_idle_record() -> Heap {
  var heap = Heap(63, registers: 2)
  heap.new_list(a, 1)
  heap.new_record(b, 10)
  heap.set(b, 2, :int(large))
  heap.set(b, 9, :from(a))
  heap.set(a, 0, :from(b))
  heap.assign(b, :int(0))
  heap
}

pub fn items_in(heap: Heap, object: Register) -> List<Int> {
  List.filled_by(heap.size(object), index => heap.get(object, index))
}

pub fn text_in(heap: Heap, text: Register) -> Text {
  items_in(heap, text).map(byte => u8(byte)).into_text() else panic("the tests' texts are UTF-8")
}

// How often each stage has run, from the gentlest to the harshest.
pub fn runs(heap: Heap) -> List<Int> { Stage.all.map(stage => heap.report.of(stage).runs) }

// This is none if the action succeeds.
pub fn message_of(action: fn() fails Problem) -> Text? {
  action() catch problem { return "{problem}" }
  none
}
