// The margin, worked by hand.
import belt { Heap, Report, Tally, TextShape }
import ./helpers { a, b, c, runs, text_in }

test "a margin takes no bytes, and starts no collection" {
  var heap = Heap(128, registers: 2)
  expect heap.margin() == 0
  heap.set_margin(100)
  expect heap.margin() == 100 and heap.free_bytes() == 120
  heap.new_record(a, 14)
  expect heap.free_bytes() == 60 and heap.report == Report()
}

// By default, 25 bytes are free. Trimming would free 40 more, and narrowing another 6.
fn heap_with_list_and_record(margin: u16, bytes: Size = 128, spare: u32 = 10) -> Heap {
  var heap = Heap(bytes, registers: 2)
  heap.new_list(a, 2, spare)
  heap.new_record(b, 9)
  heap.set_margin(margin)
  expect heap.free_bytes() == bytes - 63 - 4 * spare
  heap
}

// Returns the stages' runs and the free bytes, after a new record has taken the place of b's.
fn replace_record(bytes: Size, spare: u32, margin: u16) -> (List<Int>, Int) {
  var heap = heap_with_list_and_record(margin, bytes, spare)
  heap.new_record(b, 9)
  (runs(heap), heap.free_bytes())
}

test "exactly the margin is enough" {
  expect replace_record(bytes: 128, spare: 10, margin: 25) == ([1, 0, 0, 0], 25)
  expect replace_record(bytes: 128, spare: 10, margin: 26) == ([1, 1, 0, 0], 65)
}

// Packing would leave 51 and 50 bytes, so both aim for 25. Compacting leaves 25 and 24.
test "exactly half of what packing would leave is enough, rounded down" {
  expect replace_record(bytes: 108, spare: 5, margin: 100) == ([1, 0, 0, 0], 25)
  expect replace_record(bytes: 107, spare: 5, margin: 100) == ([1, 1, 0, 0], 44)
}

// Trimming leaves 65 bytes, and narrowing or packing would leave 71, so the aim is 35. A collection
// that aimed for the whole margin would go on to narrow from 66, and to pack from 72.
test "a margin above that half brings in no harsher stage" {
  margin = each(u16(65), 66, 71, 72, 65_535)
  expect replace_record(bytes: 128, spare: 10, margin: margin) == ([1, 1, 0, 0], 65)
}

test "collect leaves the margin on top of the room that it's given" {
  var heap = heap_with_list_and_record(margin: 20)
  heap.collect(5)
  expect runs(heap) == [1, 0, 0, 0] and heap.free_bytes() == 25
  heap.collect(6)
  expect runs(heap) == [2, 1, 0, 0] and heap.free_bytes() == 65
}

test "a margin causes no refusal, and isn't part of a shortfall" {
  var heap = heap_with_list_and_record(margin: each(u16(0), 1, 65_535))
  expect heap.collect(106) fails :out_of_memory(1)
  expect heap.new_record(b, 27) fails :out_of_memory(1)
  expect heap.free_bytes() == 25 and heap.report == Report()
  heap.collect(71)
  expect heap.free_bytes() == 71

  // Packing the record in b frees another 34.
  heap.collect(72)
  expect heap.free_bytes() == 105
}

test "an insert leaves the margin beside its least form, and its spare capacity may use that" {
  (margin, trims, capacity, free_bytes) = each((18, 0, 49, 9), (19, 1, 63, 35))
  var heap = Heap(128, registers: 2)
  heap.new_text(a, "0123456789".repeat(2))
  heap.new_list(b, 2, 10)
  heap.set_margin(u16(margin))
  heap.insert(a, 0, a)
  expect runs(heap) == [1, trims, 0, 0] and heap.free_bytes() == free_bytes
  expect heap.shape(a) == :text(TextShape { size: 40, capacity })
  expect text_in(heap, a) == "0123456789".repeat(4)
}

test "a record may use the margin to unpack whole" {
  var heap = Heap(128, registers: 2)
  heap.new_record(a, 1)
  heap.new_record(b, 14)
  heap.set(a, 0, :from(b))
  heap.new_record(b, 25)
  heap.load(b, a, 0)
  expect heap.shape(b) is :packed(_) and heap.free_bytes() == 2

  // Compacting leaves 106 bytes, of which the least form takes 4.
  heap.set_margin(102)
  heap.set(b, 0, :int(1))
  expect runs(heap) == [2, 1, 1, 1]
  expect heap.shape(b) is :record(14) and heap.free_bytes() == 52
}

test "a new list starts narrow if that's what leaves the margin" {
  (margin, width, free_bytes, narrowing) =
    each((0, 4, 33, Tally {}), (40, 1, 93, Tally { runs: 1, reshaped: 1, bytes_saved: 60 }))
  var heap = Heap(128, registers: 2)
  heap.new_record(a, 14)
  heap.set_margin(u16(margin))
  heap.new_list(a, 20)
  expect heap.shape(a) is :list(list) and list.width == width
  expect heap.free_bytes() == free_bytes and heap.report.of(:narrow) == narrowing
}

// Nearly fills 24 KB with records, and then makes 10,000 small ones. Apart from the first few, if
// those are full, the records are mostly empty.
fn crowded_heap_after_churn(margin: u16, full_records: Int = 0) -> Heap {
  var heap = Heap(24_576, registers: 3)
  heap.set_margin(margin)
  heap.new_list(a, 0, 383)
  for n in 0..383 {
    heap.new_record(b, 14)
    for field in 0..if n < full_records { 14 } else { 1 } { heap.set(b, field, :int(1)) }
    heap.push(a, :from(b))
  }

  heap.assign(b, :int(0))
  expect heap.free_bytes() == 45 and heap.report == Report()
  for _ in 0..10_000 { heap.new_record(c, 4) }
  heap
}

test "with no margin, a crowded heap collects on every other allocation" {
  heap = crowded_heap_after_churn(margin: 0)
  expect runs(heap) == [4999, 0, 0, 0] and heap.free_bytes() == 5
}

test "with a margin, it packs once and then seldom collects" {
  heap = crowded_heap_after_churn(margin: 2048)
  expect runs(heap) == [11, 1, 1, 1] and heap.free_bytes() == 11_035
  expect heap.report.of(:pack) == Tally { runs: 1, reshaped: 383, bytes_saved: 19_150 }
}

test "a margin that no stage can leave gives the same relief" {
  heap = crowded_heap_after_churn(margin: 65_535)
  expect runs(heap) == [11, 1, 1, 1] and heap.free_bytes() == 11_035
}

test "it still relieves a heap that has little to pack" {
  heap = crowded_heap_after_churn(margin: 2048, full_records: 353)
  expect runs(heap) == [130, 1, 1, 1] and heap.free_bytes() == 245
  expect heap.report.of(:pack) == Tally { runs: 1, reshaped: 30, bytes_saved: 1500 }
}

// Returns how many records it took, and how many bytes were missing for the next.
fn fill_largest_heap(margin: u16) -> (Int, Int) {
  var heap = Heap(65_536, registers: 2)
  heap.set_margin(margin)
  heap.new_list(a)
  loop {
    count = heap.size(a)
    {
      heap.new_record(b, 14)
      heap.set(b, count % 14, :int(count + 1))
      heap.push(a, :from(b))
    } catch :out_of_memory(missing) {
      for n in 0..count {
        heap.load(b, a, n)
        expect heap.get(b, n % 14) == n + 1
      }

      return (count, missing)
    }
  }
}

test "the largest heap holds as much with any margin as with none" {
  expect fill_largest_heap(each(u16(4096), 65_535)) == fill_largest_heap(0)
}
