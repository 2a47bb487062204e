// Records that a register holds, which are packed only to avoid a refusal.
import belt { Heap, PackedShape, Report, Tally }
import ./helpers { a, b, c, heap_with_idle_record, items_in, runs }

test "a record that a register holds is packed once nothing else would make room" {
  var heap = heap_with_idle_record()
  heap.load(b, a, 0)
  heap.collect(room: 0)
  expect heap.shape(b) is :record(10)
  heap.collect(room: 1)
  expect heap.report.of(:pack) == Tally { runs: 1, reshaped: 1, bytes_saved: 8 * 4 - 2 }
}

test "a script runs in any heap that it fits, whether or not its record was packed while idle" {
  for bytes in 1043..=2100 {
    var heap = Heap(bytes, registers: 3)
    heap.new_list(a)
    heap.new_record(b, 255)
    heap.push(a, :from(b))
    heap.assign(b, :int(0))
    heap.new_text(c, "x".repeat(100))
    heap.load(b, a, 0)
    expect heap.new_text(c, "x".repeat(900)) succeeds
  }
}

test "a new record needs room to be whole" {
  var heap = Heap(1042, registers: 3)
  heap.new_list(a)
  expect heap.new_record(b, 255) fails :out_of_memory(1)
}

test "a script runs with any margin, whichever records that had packed" {
  for margin in List.filled_by(201, n => n) + [65_535] {
    var heap = Heap(200, registers: 3)
    heap.set_margin(u16(margin))
    heap.new_list(a, 2)
    heap.new_text(b, "x".repeat(10))
    for i in 0..2 {
      heap.new_record(b, 20)
      heap.set(a, i, :from(b))
    }

    heap.new_text(b, "")
    heap.load(c, a, 1)
    expect heap.new_text(b, "x".repeat(100)) succeeds
  }
}

// 64 bytes are free, and packing the record in a would free 988 more.
fn heap_with_held_record() -> Heap {
  var heap = Heap(1100, registers: 3)
  heap.new_record(a, 255)
  heap
}

test "a held record is packed to make room for a new one, which starts whole" {
  var heap = heap_with_held_record()
  heap.new_record(b, 20)
  expect heap.free_bytes() == 968 and heap.shape(b) is :record(20)
  expect heap.shape(a) == :packed(PackedShape { fields: 255, stored: 0 })
  expect items_in(heap, a) == List.filled(255, 0)
  expect heap.report.of(:pack) == Tally { runs: 1, reshaped: 1, bytes_saved: 988 }
}

test "a shortfall is what's missing with the held records packed" {
  var heap = heap_with_held_record()
  expect heap.new_text(b, "x".repeat(1046)) fails :out_of_memory(1)
  expect heap.shape(a) is :record(255) and heap.free_bytes() == 64 and heap.report == Report()
  heap.new_text(b, "x".repeat(1045))
  expect heap.free_bytes() == 0
}

test "a held record isn't packed for the margin" {
  var heap = heap_with_held_record()
  heap.set_margin(500)
  heap.new_record(b, 10)
  heap.new_record(b, 10)
  expect heap.report.of(:compact).runs == 1 and heap.report.of(:trim).runs == 0
  expect heap.shape(a) is :record(255) and heap.free_bytes() == 20
}

// Three records of 20 zeros leave 4 bytes free. One is idle, and a and b hold the others. Packing
// saves 77 bytes on each.
fn heap_with_three_records() -> Heap {
  var heap = Heap(279, registers: 3)
  heap.new_list(c, 1)
  heap.new_record(a, 20)
  heap.set(c, 0, :from(a))
  heap.new_record(a, 20)
  heap.new_record(b, 20)
  heap
}

test "held records stay whole while packing the idle ones is just enough" {
  var heap = heap_with_three_records()
  heap.collect(81)
  expect heap.free_bytes() == 81 and heap.shape(each(a, b)) is :record(20)
  expect heap.report.of(:pack) == Tally { runs: 1, reshaped: 1, bytes_saved: 77 }
}

test "one byte more packs every held record, though one would do" {
  var heap = heap_with_three_records()
  heap.collect(82)
  expect heap.free_bytes() == 235
  expect heap.shape(each(a, b)) == :packed(PackedShape { fields: 20, stored: 0 })
  expect heap.report.of(:pack) == Tally { runs: 1, reshaped: 3, bytes_saved: 231 }
}

test "no record is packed if packing them all wouldn't be enough" {
  var heap = heap_with_three_records()
  expect heap.collect(236) fails :out_of_memory(1)
  expect heap.shape(each(a, b)) is :record(20)
  expect heap.free_bytes() == 4 and heap.report == Report()
}

test "a record that's being replaced in one register survives in another, and can be packed" {
  var heap = Heap(100, registers: 3)
  heap.new_record(a, 20)
  heap.assign(b, :from(a))
  heap.new_record(a, 10)
  expect heap.shape(a) is :record(10) and heap.free_bytes() == 37
  expect heap.shape(b) == :packed(PackedShape { fields: 20, stored: 0 })
  expect heap.report.of(:pack) == Tally { runs: 1, reshaped: 1, bytes_saved: 77 }
}

test "a packed record that's being written to gives up the fields that have become 0" {
  var heap = Heap(12 + 4 + 80, registers: 3)
  heap.new_record(a, 20)
  for field in 0..3 { heap.set(a, field, :int(field + 1)) }
  heap.new_text(b, "x".repeat(58))
  expect heap.shape(a) == :packed(PackedShape { fields: 20, stored: 3 }) and heap.free_bytes() == 0
  expect heap.set(a, 19, :int(9)) fails :out_of_memory(4)

  heap.set(a, 0, :int(0))
  heap.set(a, 1, :int(0))
  heap.set(a, 19, :int(9))
  expect heap.shape(a) == :packed(PackedShape { fields: 20, stored: 2 }) and heap.free_bytes() == 4
  expect items_in(heap, a) == [0, 0, 3] + List.filled(16, 0) + [9]
  expect heap.report.of(:pack) == Tally { runs: 2, reshaped: 2, bytes_saved: 65 + 8 }
}
