// Reading and writing, with memory to spare.
import belt { Heap, Number }
import ./helpers { a, b }

test "a new record or list holds zeros" {
  var heap = Heap(100, registers: 2)
  heap.new_record(a, 3)
  heap.new_list(b, 2, spare: 5)
  expect heap.size(a) == 3 and heap.size(b) == 2
  expect heap.get(a, each(0..3)) == 0 and heap.get(b, each(0..2)) == 0
  expect heap.free_bytes() == 100 - 2 * 4 - (4 + 3 * 4) - (7 + 7 * 4)
}

test "any integer reads back as it was written" (number: Number) {
  var heap = Heap(100, registers: 2)
  heap.new_record(a, 1)
  heap.set(a, 0, :int(number))
  heap.load(b, a, 0)
  expect heap.get(a, 0) == number and heap.integer(b) == number and heap.shape(b) is none
}

test "storing an object shares it" {
  var heap = Heap(100, registers: 2)
  heap.new_list(a, 1)
  heap.new_record(b, 1)
  heap.set(a, 0, :from(b))
  expect not heap.is_same(a, b)
  heap.load(a, a, 0)
  heap.set(a, 0, :int(7))
  expect heap.is_same(a, b) and heap.get(b, 0) == 7 and heap.integer(a) is none
}

test "the last byte can be used, and a refusal says how many were missing" {
  var heap = Heap(20, registers: 2)
  expect heap.new_record(a, 7) fails :out_of_memory(20)
  heap.new_record(a, 2)
  expect heap.free_bytes() == 0
}

test "registers that hold integers are the same if those are equal" {
  var heap = Heap(100, registers: 2)
  expect heap.is_same(a, b)
  heap.assign(a, :int(8))
  expect not heap.is_same(a, b)

  // This object is at address 8.
  heap.new_record(b, 0)
  expect not heap.is_same(a, b) and not heap.is_same(b, a)
}
