// Ordinary compaction.
import belt { Heap }
import ./helpers { a, b, new_full_record }

test "garbage is freed when room runs out, and the survivors keep their contents" {
  var heap = Heap(100, registers: 2)
  heap.new_record(b, 3)
  heap.new_list(a, 2)
  heap.set(a, 0, :int(-5))
  heap.new_record(b, 1)
  heap.set(b, 0, :from(a))
  heap.set(a, 1, :from(b))
  for _ in 0..100 { heap.new_record(b, 5) }
  heap.load(b, a, 1)
  heap.load(b, b, 0)
  expect heap.is_same(a, b) and heap.get(a, 0) == -5
}

test "a cycle that nothing reaches is freed" {
  var heap = Heap(100, registers: 2)
  heap.new_record(a, 1)
  heap.set(a, 0, :from(a))
  heap.assign(a, :int(0))
  heap.collect()
  expect heap.free_bytes() == 92
}

test "a new object can have the room of the one that it replaces" {
  var heap = Heap(20, registers: 2)
  heap.new_record(a, 2)
  heap.set(a, 0, :int(1))
  heap.new_record(a, 2)
  expect heap.get(a, 0) == 0
}

test "a refused allocation leaves its register and the garbage as they were" {
  var heap = Heap(40, registers: 2)
  heap.new_record(a, 1)
  heap.new_record(a, 1)
  heap.set(a, 0, :int(9))
  new_full_record(edit heap, b, 1)
  expect heap.new_record(a, 6) fails :out_of_memory(4)
  expect heap.collect(room: 17) fails :out_of_memory(1)
  expect heap.get(a, 0) == 9 and heap.free_bytes() == 8
}

test "the longest chain that fits in the largest heap survives" {
  var heap = Heap(65_536, registers: 2)
  links = (65_536 - 8) / 8
  for _ in 0..links {
    heap.new_record(b, 1)
    heap.set(b, 0, :from(a))
    heap.assign(a, :from(b))
  }

  heap.collect()
  expect heap.free_bytes() == 0
  for _ in 0..links { heap.load(a, a, 0) }
  expect heap.integer(a) == 0
}
