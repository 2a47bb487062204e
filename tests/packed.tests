// Packing idle records, and writes to the fields that it leaves out.
import belt { Heap, PackedShape, Shape, Tally }
import random
import ./helpers { a, b, c, heap_with_idle_record, large, new_full_record, runs }

test "an idle record is packed, and reads the same" {
  var heap = heap_with_idle_record()
  heap.collect(room: 1)
  expect heap.report.of(:pack) == Tally { runs: 1, reshaped: 1, bytes_saved: 8 * 4 - 2 }
  heap.load(b, a, 0)
  expect heap.size(b) == 10 and heap.get(b, 2) == large and heap.get(b, each(0, 1, 3, 7, 8)) == 0
  heap.load(b, b, 9)
  expect heap.is_same(a, b)
}

// With its zeros last, a record's bitmap pushes its first fields up, over others that are in use.
test "a record of any size is packed only if that saves a byte, wherever its zeros are" {
  (fields, zeros, are_last) =
    (each(1, 8, 9, 24, 25, 32, 33, 64, 255), each(1, 2, 9), each(true, false))
  values = List.filled_by(fields, i => {
    if (if are_last { fields - 1 - i } else { i }) < zeros { 0 } else { large + i }
  })

  var heap = Heap(8 + (4 + 4 * fields) + 8, registers: 2)
  heap.new_record(b, u8(fields))
  for index, value in values { heap.set(b, index, :int(value)) }
  heap.new_record(a, 1)
  heap.set(a, 0, :from(b))
  heap.assign(b, :int(0))

  saved = 4 * min(zeros, fields) - fields.ceil_div(8)
  if saved > 0 {
    heap.collect(room: 1)
  } else {
    expect heap.collect(room: 1) fails :out_of_memory(1)
  }

  expect heap.free_bytes() == max(saved, 0)
  heap.load(b, a, 0)
  for index, value in values { expect heap.get(b, index) == value }

  heap.set(b, if are_last { fields - 1 } else { 0 }, :int(-1))
  for index, value in values { expect value == 0 or heap.get(b, index) == value }
}

test "a record is unpacked only by a write to a field that was left out" {
  var heap = heap_with_idle_record()
  heap.collect(room: 1)
  heap.load(b, a, 0)
  heap.set(b, 2, :int(5))
  heap.set(b, 3, :int(0))
  expect heap.shape(b) is :packed(_)
  heap.set(b, 3, :int(6))
  expect heap.shape(b) is :record(10) and heap.report.of(:pack).undone == 1
  expect heap.get(b, 2) == 5 and heap.get(b, 3) == 6 and heap.get(b, 4) == 0
}

test "a write that can't unpack its record stores just its own field" {
  var heap = heap_with_idle_record()
  heap.new_record(b, 0)
  heap.push(a, :from(b))
  heap.load(b, a, 0)
  heap.set(b, 3, :int(6))
  expect heap.shape(b) is :packed(packed) and packed.stored == 3
  expect heap.get(b, 3) == 6 and heap.get(b, 2) == large and heap.report.of(:pack).undone == 0
}

test "a write that has no room for even that fails" {
  var heap = heap_with_idle_record()
  heap.new_list(b, 17)
  heap.push(a, :from(b))
  heap.load(b, a, 0)
  expect heap.free_bytes() == 2
  expect heap.set(b, 3, :int(6)) fails :out_of_memory(2)
  expect heap.shape(b) is :packed(_) and heap.get(b, 3) == 0 and heap.get(b, 2) == large
}

// The list in a has one item, the record in b. That has 200 fields, stores none of them in its 29
// bytes, and is last in the heap. Each stage has run once.
fn heap_with_counters(free_bytes: Size = 972) -> Heap {
  var heap = Heap(52 + free_bytes, registers: 3)
  heap.new_list(a, 1)
  heap.new_record(b, 200)
  heap.set(a, 0, :from(b))
  heap.assign(b, :int(0))
  heap.collect(900)
  heap.load(b, a, 0)
  expect heap.shape(b) == storing(0) and heap.free_bytes() == free_bytes
  expect runs(heap) == [1, 1, 1, 1]
  heap
}

fn storing(stored: u8) -> Shape { :packed(PackedShape { fields: 200, stored }) }

test "a record is unpacked whole if there's room for that" {
  var heap = heap_with_counters()
  heap.set(b, 150, :int(7))
  expect heap.shape(b) is :record(200) and heap.free_bytes() == 197
  expect runs(heap) == [1, 1, 1, 1] and heap.report.of(:pack).undone == 1
}

test "otherwise it grows by one field at a time, until there is" {
  var heap = heap_with_counters()
  report = heap.report
  heap.new_record(c, 100)
  expect heap.free_bytes() == 568
  heap.set(b, 150, :int(7))
  expect heap.shape(b) == storing(1) and heap.free_bytes() == 535
  heap.set(b, 3, :from(a))
  expect heap.shape(b) == storing(2) and heap.free_bytes() == 531
  expect heap.get(b, 150) == 7 and heap.get(b, 149) == 0 and heap.report == report
  heap.load(c, b, 3)
  expect heap.is_same(a, c)

  heap.assign(c, :int(0))
  heap.collect(0)
  expect heap.free_bytes() == 964
  heap.set(b, 4, :int(1))
  expect heap.shape(b) is :record(200) and heap.free_bytes() == 197
  expect heap.report.of(:pack).undone == 1
  heap.load(c, b, 3)
  expect heap.is_same(a, c) and heap.get(b, 150) == 7 and heap.get(b, 4) == 1
}

test "it can grow into the last four bytes, and is then refused by four" {
  var heap = heap_with_counters()
  new_full_record(edit heap, c, 241)
  expect heap.free_bytes() == 4
  heap.set(b, 150, :int(7))
  expect heap.shape(b) == storing(1) and heap.free_bytes() == 0 and runs(heap) == [2, 1, 1, 1]

  report = heap.report
  expect heap.set(b, 151, :int(7)) fails :out_of_memory(4)
  expect heap.shape(b) == storing(1) and heap.free_bytes() == 0 and heap.report == report
  expect heap.get(b, 150) == 7 and heap.get(b, 151) == 0

  heap.set(b, 151, :int(0))
  heap.set(b, 150, :int(9))
  expect heap.get(b, 150) == 9 and heap.report == report
}

test "nothing is trimmed while compacting makes room for the one field" {
  var heap = heap_with_counters()
  heap.new_list(c, 230, spare: 8)
  expect heap.free_bytes() == 13
  heap.set(b, 150, :int(7))
  expect heap.free_bytes() == 9 and runs(heap) == [2, 1, 1, 1]
  expect heap.shape(c) is :list(list) and list.capacity == 238 and list.width == 4
}

test "a record that would be no smaller packed needs room only to be whole" {
  var heap = Heap(55, registers: 2)
  heap.new_list(a, 1)
  heap.new_record(b, 8)
  heap.set(a, 0, :from(b))
  for field in 0..7 { heap.set(b, field, :int(1)) }
  heap.assign(b, :int(0))
  heap.collect(3)
  heap.load(b, a, 0)
  expect heap.shape(b) == Shape.packed(PackedShape { fields: 8, stored: 7 })
  expect heap.free_bytes() == 3

  heap.set(b, 7, :int(1))
  expect heap.shape(b) is :record(8) and heap.free_bytes() == 0
  expect runs(heap) == [1, 1, 1, 1] and heap.report.of(:pack).undone == 1
}

// A record of 200 fields takes 804 bytes whole. This one isn't last, so it needs them for a copy.
test "it's unpacked whole if that just fits, and never collects to be" {
  (free_bytes, form, left) = each((804, Shape.record(200), 0), (803, storing(1), 803 - 33))
  var heap = heap_with_counters(free_bytes + 168)
  heap.new_record(c, 41)
  heap.assign(c, :int(0))
  expect heap.free_bytes() == free_bytes
  heap.set(b, 0, :int(7))
  expect heap.shape(b) == form and heap.free_bytes() == left and runs(heap) == [1, 1, 1, 1]
}

test "the collection that makes room for one field may leave enough to unpack it whole" {
  var heap = heap_with_counters()
  heap.new_record(c, 241)
  heap.assign(c, :int(0))
  heap.set(b, 150, :int(7))
  expect heap.shape(b) is :record(200) and heap.free_bytes() == 197
  expect runs(heap) == [2, 1, 1, 1] and heap.report.of(:pack).undone == 1
}

type Fields = Int where 1 <= it <= 255
type Room = Int where 0 <= it <= 1100

// This doesn't use the model. `room` is all that any stage can free, and the record starts under a
// list that takes the rest of the heap.
test "any record takes fields in any order, for as long as it has 4 bytes for each" (
  fields: Fields,
  room: Room,
  seed: u32,
) {
  (empty_bytes, whole_bytes) = (4 + fields.ceil_div(8), 4 + 4 * fields)
  var heap = Heap(12 + 11 + empty_bytes + (7 + 1100) + room, registers: 3)
  heap.new_list(a, 1)
  heap.new_record(b, u8(fields))
  heap.set(a, 0, :from(b))
  heap.assign(b, :int(0))
  heap.collect(u32(heap.free_bytes() + 1))
  heap.new_list(c, 1100)
  heap.load(b, a, 0)

  var order = List.filled_by(fields, field => field), values = List.filled(fields, 0)
  var rng = random.new(seed)
  rng.shuffle(edit order)
  for stored, field in order {
    missing = min(empty_bytes + 4 * (stored + 1), whole_bytes) - empty_bytes - room
    if missing > 0 {
      expect heap.set(b, field, :int(-1)) fails :out_of_memory(n) and n == missing and n <= 4
      break
    }

    values[field] = -1 - field
    heap.set(b, field, :int(-1 - field))
    for index, value in values { expect heap.get(b, index) == value }
  }

  for index, value in values { expect heap.get(b, index) == value }
  for index in 0..1100 { expect heap.get(c, index) == 0 }
  heap.load(a, a, 0)
  expect heap.is_same(a, b)
}

test "the largest heap of the largest records takes counters until its last bytes are gone" {
  count = 1000
  var heap = Heap(65_536, registers: 2)
  heap.new_list(a, u32(count))
  for n in 0..count {
    heap.new_record(b, 255)
    heap.set(a, n, :from(b))
  }

  // Each record takes 36 bytes with no field stored. Counters are set from the last field down.
  most = (65_536 - 8 - (7 + 4 * count) - 36 * count) / 4
  for n in 0..most {
    heap.load(b, a, n % count)
    heap.set(b, 254 - n / count, :int(n + 1))
  }

  expect heap.set(b, 0, :int(1)) fails :out_of_memory(3)
  for n in 0..255 * count {
    heap.load(b, a, n % count)
    expect heap.get(b, 254 - n / count) == if n < most { n + 1 } else { 0 }
  }
}
