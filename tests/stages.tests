// Each stage, worked by hand.
import belt { Heap, Register, Stage, Tally }

const a = Register(0)
const b = Register(1)

// This is too large for any narrower cell.
const large = 1_000_000

// 8 bytes of registers, a list of 7 + 8 with 32 to spare, 12 of garbage, and 33 free.
fn heap_with_spare_capacity() -> Heap {
  var heap = Heap(100, registers: 2)
  heap.new_list(a, 2, spare: 8)
  heap.set(a, 1, :int(large))
  heap.new_record(b, 2)
  heap.assign(b, :int(0))
  heap
}

test "nothing is trimmed while compacting is just enough" {
  var heap = heap_with_spare_capacity()
  heap.collect(room: 45)
  expect heap.report.of(:compact) == Tally { runs: 1, bytes_saved: 12 }
  expect heap.report.of(:trim) == Tally {}
}

test "one byte more trims a list, and a push undoes that" {
  var heap = heap_with_spare_capacity()
  heap.collect(room: 46)
  expect heap.free_bytes() == 77 and heap.get(a, 1) == large
  expect heap.report.of(:trim) == Tally { runs: 1, reshaped: 1, bytes_saved: 32 }

  for _ in 0..10 { heap.push(a, :int(1)) }
  expect heap.report.of(:trim).undone == 1
}

test "a new list does without the spare capacity that there's no room for" {
  var heap = Heap(30, registers: 2)
  heap.new_list(a, 1, spare: u32.max_value())
  expect heap.shape(a) is :list(list) and list.capacity == 1
}

test "the report is a table" {
  var heap = heap_with_spare_capacity()
  heap.collect(room: 46)
  expect "{heap.report}" == """
    stage           runs     reshaped  bytes saved       undone
    compact            1            0           12            0
    trim               1            1           32            0
    """
}
