// Removing, slicing and inserting, worked by hand.
import belt { Heap, ListShape, Register, Tally, TextShape }
import ./reading { items_in, text_in }

const a = Register(0)
const b = Register(1)

test "a removal closes the gap, keeps the form, and lets go of what it dropped" {
  var heap = Heap(100, registers: 2)
  heap.new_list(a, 4)
  heap.new_record(b, 5)
  for index in 0..4 { heap.set(a, index, :int(index)) }
  heap.set(a, 2, :from(b))
  heap.assign(b, :int(0))
  heap.remove(a, 1, 3)
  expect items_in(heap, a) == [0, 3] and heap.shape(a) == :list(ListShape { size: 2, capacity: 4 })
  heap.collect()
  expect heap.report.of(:compact) == Tally { runs: 1, bytes_saved: 24 }
}

test "what's removed from a text can be trimmed, and a push undoes that" {
  var heap = Heap(64, registers: 2)
  heap.new_text(a, "{"-".repeat(30)}0123456789")
  heap.remove(a, 0, 30)
  expect heap.free_bytes() == 9
  heap.new_record(b, 5)
  expect heap.report.of(:trim).bytes_saved == 30 and heap.free_bytes() == 15

  heap.push(a, :int(33))
  expect heap.shape(a) == :text(TextShape { size: 11, capacity: 18 }) and heap.free_bytes() == 7
  expect text_in(heap, a) == "0123456789!" and heap.report.of(:compact).runs == 2
  expect heap.report.of(:trim) == Tally { runs: 1, reshaped: 1, bytes_saved: 30, undone: 1 }
}

test "a slice's source stays live, and each is narrowed as far as its own items allow" {
  var heap = Heap(64, registers: 2)
  heap.new_list(a, 12)
  heap.set(a, 0, :int(70_000))
  expect heap.slice(a, a, 1, 12) fails :out_of_memory(17)
  expect items_in(heap, a) == [70_000] + List.filled(11, 0)
  expect heap.free_bytes() == 1 and heap.report.of(:compact) == Tally {}

  heap.set(a, 0, :int(300))
  heap.slice(a, a, 1, 12)
  expect items_in(heap, a) == List.filled(11, 0) and heap.free_bytes() == 7
  expect heap.shape(a) == :list(ListShape { size: 11, capacity: 11, width: 1 })
  expect heap.report.of(:narrow) == Tally { runs: 1, reshaped: 2, bytes_saved: 57 }
}

test "a slice can use the room of what it replaces, and shares the objects among its items" {
  var heap = Heap(8 + (7 + 8) + (7 + 4), registers: 2)
  heap.new_text(b, "gone")
  heap.new_list(a, 2)
  heap.set(a, 1, :from(a))
  heap.slice(b, a, 1, 2)
  expect not heap.is_same(a, b) and heap.free_bytes() == 0
  heap.load(b, b, 0)
  expect heap.is_same(a, b)
}

test "an empty slice has the cells that its source had before the call" {
  var heap = Heap(8 + 7 + 16, registers: 2)
  heap.new_list(a, 4)
  heap.slice(b, a, 2, 2)
  expect heap.shape(a) == :list(ListShape { size: 4, capacity: 4, width: 1 })
  expect heap.shape(b) == :list(ListShape { size: 0, capacity: 0, width: 4 })
}
