// Trimming, narrowing and the report, worked by hand. Packing is in packed.tests and held.tests.
import belt { Heap, Tally }
import ./helpers { a, b, c, large, new_full_record, runs }

// 8 bytes of registers, a list of 7 + 8 with 32 to spare, 12 of garbage, and 33 free.
fn heap_with_spare_capacity() -> Heap {
  var heap = Heap(100, registers: 2)
  heap.new_list(a, 2, spare: 8)
  heap.set(a, 1, :int(large))
  heap.new_record(b, 2)
  heap.assign(b, :int(0))
  heap
}

test "nothing is trimmed while compacting is just enough" {
  var heap = heap_with_spare_capacity()
  heap.collect(room: 45)
  expect heap.report.of(:compact) == Tally { runs: 1, bytes_saved: 12 }
  expect heap.report.of(:trim) == Tally {}
}

test "one byte more trims a list, and a push undoes that" {
  var heap = heap_with_spare_capacity()
  heap.collect(room: 46)
  expect heap.free_bytes() == 77 and heap.get(a, 1) == large
  expect heap.report.of(:trim) == Tally { runs: 1, reshaped: 1, bytes_saved: 32 }

  for _ in 0..10 { heap.push(a, :int(1)) }
  expect heap.report.of(:trim).undone == 1
}

test "a new list does without the spare capacity that there's no room for" {
  var heap = Heap(30, registers: 2)
  heap.new_list(a, 1, spare: u32.max_value())
  expect heap.shape(a) is :list(list) and list.capacity == 1
}

test "spare capacity that a new list never had isn't a saving" {
  var heap = heap_with_spare_capacity()
  heap.new_list(b, spare: each(u32(10), 10_000, u32.max_value()))
  expect heap.report.of(:trim) == Tally { runs: 1, reshaped: 2, bytes_saved: 32 }
}

// 8 bytes of registers, a list of 7 + 40 that holds 0 to 8 and then `last`, and 8 of a record.
fn heap_with_readings(last: belt.Number, free_bytes: Size) -> Heap {
  var heap = Heap(63 + free_bytes, registers: 2)
  heap.new_list(a, 10)
  for index in 0..9 { heap.set(a, index, :int(index)) }
  heap.set(a, 9, :int(last))
  new_full_record(edit heap, b, 1)
  heap
}

test "a list is narrowed to the smallest cells that hold every item" {
  (last, width) = each((127, 1), (-128, 1), (128, 2), (-129, 2), (32_767, 2), (-32_768, 2))
  var heap = heap_with_readings(last, 0)
  heap.collect(room: 1)
  expect heap.shape(a) is :list(list) and list.width == width
  expect heap.get(a, 8) == 8 and heap.get(a, 9) == last
  expect heap.report.of(:narrow) == Tally { runs: 1, reshaped: 1, bytes_saved: 10 * (4 - width) }
}

test "one large integer or one reference keeps a list wide" {
  var heap = heap_with_readings(0, 0)
  heap.set(a, 4, each(belt.Value.int(32_768), :int(-32_769), :from(b)))
  expect heap.collect(room: 1) fails :out_of_memory(1)
}

test "a narrow list widens only for a write that needs it, and only as far as that needs" {
  var heap = heap_with_readings(9, 0)
  heap.collect(room: 1)
  heap.set(a, 0, :int(-100))
  expect heap.report.of(:narrow).undone == 0
  heap.set(a, 1, :int(1000))
  expect heap.shape(a) is :list(list) and list.width == 2
  heap.set(a, 2, :from(b))
  expect heap.report.of(:narrow).undone == 2
  expect heap.get(a, 0) == -100 and heap.get(a, 1) == 1000 and heap.get(a, 9) == 9
}

test "a write that can't widen its list fails, and one that fits still works" {
  var heap = heap_with_readings(9, 0)
  new_full_record(edit heap, b, 3)
  expect heap.set(a, 3, :int(large)) fails :out_of_memory(8)
  expect heap.get(a, 3) == 3 and heap.report.of(:narrow).undone == 0
  heap.set(a, 3, :int(-3))
  expect heap.get(a, 3) == -3
}

test "a list of small integers can be pushed to until it has every byte of the largest heap" {
  var heap = Heap(65_536, registers: 1)
  heap.new_list(a)
  most = 65_536 - 4 - 7
  for n in 0..most { heap.push(a, :int(n % 100)) }
  expect heap.push(a, :int(0)) fails :out_of_memory(1)
  for n in 0..most { expect heap.get(a, n) == n % 100 }
}

test "a new list starts narrow if that's the only way to fit it" {
  var heap = Heap(100, registers: 1)
  heap.new_list(a, 89)
  expect heap.get(a, 88) == 0 and heap.free_bytes() == 0
  expect heap.new_list(a, u32.max_value(), u32.max_value()) fails :out_of_memory(4_294_967_206)
}

test "the report is a table" {
  var heap = heap_with_spare_capacity()
  heap.collect(room: 46)
  expect "{heap.report}" == """
    stage           runs     reshaped  bytes saved       undone
    compact            1            0           12            0
    trim               1            1           32            0
    narrow             0            0            0            0
    pack               0            0            0            0
    """
}

test "its columns still line up once a billion bytes have been freed" {
  var heap = Heap(65_536, registers: 1)
  for _ in 0..=16_000 { heap.new_list(a, 16_000) }
  expect "{heap.report}" == """
    stage            runs      reshaped   bytes saved        undone
    compact        16,000             0 1,024,112,000             0
    trim                0             0             0             0
    narrow              0             0             0             0
    pack                0             0             0             0
    """
}

test "the largest heap is filled through every stage, and reads back" {
  var heap = Heap(65_536, registers: 3)
  heap.new_list(a)
  loop {
    n = heap.size(a)
    {
      heap.new_list(b, 40, spare: 9)
      heap.set(b, n % 40, :int(n))
      heap.new_record(c, 30)
      heap.set(c, n % 30, :from(b))
      heap.push(a, :from(c))
    } catch :out_of_memory(_) {
      break
    }
  }

  // An entry takes 4 bytes in the outer list, 12 for its record, and 47 or 87 for its own list.
  expect heap.size(a) == 128 + (65_536 - 12 - 7 - 128 * 63 - (124 - 12)) / 103
  for n in 0..heap.size(a) {
    heap.load(c, a, n)
    heap.load(b, c, n % 30)
    for field in 0..30 { expect field == n % 30 or heap.get(c, field) == 0 }
    for index in 0..40 {
      expect heap.get(b, index) == if index == n % 40 { n } else { 0 }
    }
  }
}
