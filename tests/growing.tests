// Lists and texts that outgrow their capacity.
import belt { Heap, ListShape, Tally, TextShape }
import ./helpers { a, b, c, large }

test "items are popped in the opposite order" {
  var heap = Heap(1000, registers: 3)
  heap.new_list(a)
  for n in 0..50 { heap.push(a, :int(n)) }
  for n in reverse 0..50 {
    heap.pop(b, a)
    expect heap.integer(b) == n
  }

  expect heap.pop(b, a) fails :empty
  heap.new_record(b, 1)
  expect heap.push(b, :int(1)) fails :wrong_kind(:sequence, :record)
  expect heap.pop(a, b) fails :wrong_kind(:sequence, :record)
}

test "every reference follows a list that moves to grow" {
  var heap = Heap(2000, registers: 3)
  heap.new_list(a)
  heap.new_record(b, 1)
  heap.set(b, 0, :from(a))
  heap.push(a, :from(a))
  for n in 1..40 {
    heap.new_record(c, 0)
    heap.push(a, :int(n))
  }

  if each(false, true) { heap.collect() }
  heap.load(c, b, 0)
  expect heap.is_same(a, c) and heap.get(c, 39) == 39
  heap.load(c, c, 0)
  expect heap.is_same(a, c)
}

test "a list under other objects can grow into the last four bytes" {
  var heap = Heap(12 + (7 + 20 * 4) + 8 + 4, registers: 3)
  heap.new_list(a, 20)
  heap.new_record(b, 1)
  heap.set(b, 0, :int(large))
  heap.set(a, 0, :int(large))
  heap.push(a, :from(b))
  heap.load(c, a, 20)
  expect heap.free_bytes() == 0 and heap.is_same(b, c) and heap.get(c, 0) == large

  expect heap.push(a, :int(large)) fails :out_of_memory(4)
  expect heap.size(a) == 21
}

test "a popped item isn't kept alive by its old cell" {
  var heap = Heap(100, registers: 3)
  heap.new_list(a, spare: 1)
  heap.new_record(b, 5)
  heap.push(a, :from(b))
  heap.pop(b, a)
  heap.assign(b, :int(0))
  heap.collect()
  expect heap.free_bytes() == 100 - 12 - (7 + 4)
}

test "a list is still found through a stub that follows the shortest piece of garbage" {
  var heap = Heap(200, registers: 3)
  heap.new_record(b, 0)
  heap.new_list(a)
  heap.new_record(b, 1)
  heap.set(b, 0, :from(a))
  heap.push(a, :int(large))
  heap.collect()
  heap.load(c, b, 0)
  expect heap.is_same(a, c) and heap.get(c, 0) == large
}

// A collection would keep 800 of the 1,000 bytes. The text in a is full, and is last in the heap.
fn heap_with_full_text(size: Size) -> Heap {
  var heap = Heap(1000, registers: 2)
  heap.new_text(b, "x".repeat(778 - size))
  heap.new_text(a, "x".repeat(size))
  heap
}

test "spare capacity takes at most half of the free bytes, and a refusal doesn't scale it down" {
  var heap = heap_with_full_text(200)
  if each(false, true) { expect heap.collect(201) fails :out_of_memory(1) }
  heap.push(a, :int(65))
  expect heap.shape(a) == :text(TextShape { size: 201, capacity: 300 }) and heap.free_bytes() == 100
}

test "a push gets less spare capacity after a collection that kept more than it left free" {
  var heap = heap_with_full_text(200)
  heap.collect()
  heap.push(a, :int(65))
  expect heap.shape(a) == :text(TextShape { size: 201, capacity: 229 }) and heap.free_bytes() == 171
}

test "an insert's spare capacity is scaled down as a push's is" {
  var heap = heap_with_full_text(100)
  heap.collect()
  heap.insert(a, 0, a)
  expect heap.shape(a) == :text(TextShape { size: 200, capacity: 228 }) and heap.free_bytes() == 72
}

test "trimming is undone only once a list outgrows the capacity that it was left" {
  var heap = Heap(100, registers: 1)
  heap.new_list(a, 4, 4)
  heap.collect(60)
  heap.remove(a, 0, 2)
  for _ in 0..2 { heap.push(a, :int(1)) }
  expect heap.shape(a) == :list(ListShape { size: 4, capacity: 4, is_trimmed: true })
  expect heap.free_bytes() == 73
  expect heap.report.of(:trim) == Tally { runs: 1, reshaped: 1, bytes_saved: 16 }

  heap.push(a, :int(1))
  expect heap.shape(a) == :list(ListShape { size: 5, capacity: 10 }) and heap.free_bytes() == 49
  expect heap.report.of(:trim) == Tally { runs: 1, reshaped: 1, bytes_saved: 16, undone: 1 }
}
