// Removing, slicing and inserting, worked by hand.
import belt { Heap, ListShape, Report, Tally, TextShape }
import ./helpers { a, b, c, items_in, message_of, runs, text_in }

test "a removal closes the gap, keeps the form, and lets go of what it dropped" {
  var heap = Heap(100, registers: 2)
  heap.new_list(a, 4)
  heap.new_record(b, 5)
  for index in 0..4 { heap.set(a, index, :int(index)) }
  heap.set(a, 2, :from(b))
  heap.assign(b, :int(0))
  heap.remove(a, 1, 3)
  expect items_in(heap, a) == [0, 3] and heap.shape(a) == :list(ListShape { size: 2, capacity: 4 })
  heap.collect()
  expect heap.report.of(:compact) == Tally { runs: 1, bytes_saved: 24 }
}

test "what's removed from a text can be trimmed, and a push undoes that" {
  var heap = Heap(64, registers: 2)
  heap.new_text(a, "{"-".repeat(30)}0123456789")
  heap.remove(a, 0, 30)
  expect heap.free_bytes() == 9
  heap.new_record(b, 5)
  expect heap.report.of(:trim).bytes_saved == 30 and heap.free_bytes() == 15

  heap.push(a, :int(33))
  expect heap.shape(a) == :text(TextShape { size: 11, capacity: 15 }) and heap.free_bytes() == 10
  expect text_in(heap, a) == "0123456789!" and heap.report.of(:compact).runs == 2
  expect heap.report.of(:trim) == Tally { runs: 1, reshaped: 1, bytes_saved: 30, undone: 1 }
}

test "a slice's source stays live, and each is narrowed as far as its own items allow" {
  var heap = Heap(64, registers: 2)
  heap.new_list(a, 12)
  heap.set(a, 0, :int(70_000))
  expect heap.slice(a, a, 1, 12) fails :out_of_memory(17)
  expect items_in(heap, a) == [70_000] + List.filled(11, 0)
  expect heap.free_bytes() == 1 and heap.report.of(:compact) == Tally {}

  heap.set(a, 0, :int(300))
  heap.slice(a, a, 1, 12)
  expect items_in(heap, a) == List.filled(11, 0) and heap.free_bytes() == 7
  expect heap.shape(a) == :list(ListShape { size: 11, capacity: 11, width: 1 })
  expect heap.report.of(:narrow) == Tally { runs: 1, reshaped: 2, bytes_saved: 57 }
}

test "a slice can use the room of what it replaces, and shares the objects among its items" {
  var heap = Heap(8 + (7 + 8) + (7 + 4), registers: 2)
  heap.new_text(b, "gone")
  heap.new_list(a, 2)
  heap.set(a, 1, :from(a))
  heap.slice(b, a, 1, 2)
  expect not heap.is_same(a, b) and heap.free_bytes() == 0
  heap.load(b, b, 0)
  expect heap.is_same(a, b)
}

test "an empty slice has the cells that its source had before the call" {
  var heap = Heap(8 + 7 + 16, registers: 2)
  heap.new_list(a, 4)
  heap.slice(b, a, 2, 2)
  expect heap.shape(a) == :list(ListShape { size: 4, capacity: 4, width: 1 })
  expect heap.shape(b) == :list(ListShape { size: 0, capacity: 0, width: 4 })
}

test "a text is inserted into itself, cut and sliced, with no collection" {
  var heap = Heap(64, registers: 2)
  heap.new_text(a, "abcd")
  heap.insert(a, 1, a)
  expect text_in(heap, a) == "aabcdbcd" and heap.free_bytes() == 34
  expect heap.shape(a) == :text(TextShape { size: 8, capacity: 15 })
  heap.remove(a, 2, 7)
  expect text_in(heap, a) == "aad" and heap.free_bytes() == 34
  expect heap.shape(a) == :text(TextShape { size: 3, capacity: 15 })
  heap.slice(a, a, 1, 3)
  expect text_in(heap, a) == "ad" and heap.free_bytes() == 25
  expect heap.report.of(:compact).runs == 0
}

test "an insert widens its target only as far as the values need" {
  var heap = Heap(64, registers: 2)
  heap.new_list(a, 16)
  heap.new_list(b, 2)
  heap.set(b, 1, :int(300))
  expect heap.shape(a) == :list(ListShape { size: 16, capacity: 16, width: 1 })
  expect heap.shape(b) == :list(ListShape { size: 2, capacity: 2, width: 4 })
  heap.insert(a, 0, b)
  if each(false, true) { expect heap.insert(a, 0, b) fails :out_of_memory(2) }

  expect items_in(heap, a) == [0, 300] + List.filled(16, 0) and heap.free_bytes() == 2
  expect heap.shape(a) == :list(ListShape { size: 18, capacity: 18, width: 2 })
  expect heap.shape(b) == :list(ListShape { size: 2, capacity: 2, width: 2 })
  expect heap.report.of(:compact).runs == 2
  expect heap.report.of(:narrow) == Tally { runs: 2, reshaped: 2, bytes_saved: 52, undone: 1 }
}

test "one insert undoes both trimming and narrowing, once each" {
  var heap = Heap(200, registers: 2)
  heap.new_list(a, 10, 20)
  heap.collect(150)
  heap.new_list(b, 2)
  heap.set(b, 0, :int(300))
  heap.set(b, 1, :int(70_000))
  heap.insert(a, 10, b)
  expect items_in(heap, a) == List.filled(10, 0) + [300, 70_000] and heap.free_bytes() == 69
  expect heap.shape(a) == :list(ListShape { size: 12, capacity: 21, width: 4 })
  expect heap.report.of(:trim) == Tally { runs: 1, reshaped: 1, bytes_saved: 80, undone: 1 }
  expect heap.report.of(:narrow) == Tally { runs: 1, reshaped: 1, bytes_saved: 30, undone: 1 }
}

test "inserting or removing nothing leaves a full heap alone, but its positions are checked" {
  var heap = Heap(25, registers: 2)
  heap.new_text(a, "abc")
  heap.new_text(b, "")
  heap.insert(a, 3, b)
  heap.remove(a, 3, 3)
  expect text_in(heap, a) == "abc" and heap.shape(a) == :text(TextShape { size: 3, capacity: 3 })
  expect heap.free_bytes() == 0 and heap.report == Report()
  expect message_of(() => heap.insert(a, 4, b)) == "index 4 is out of range"
  expect message_of(() => heap.remove(a, 4, 4)) == "index 4 is out of range"
}

test "small values from wide cells go into a narrow list in place, in a full heap" {
  var heap = Heap(8 + (7 + 8) + (7 + 8), registers: 2)
  heap.new_list(a, 8)
  heap.new_list(b, 2)
  heap.set(b, 0, :int(-128))
  heap.set(b, 1, :int(127))
  heap.remove(a, 2, 8)
  heap.insert(a, 1, b)
  expect items_in(heap, a) == [0, -128, 127, 0] and heap.report.of(:compact).runs == 1
  expect heap.shape(a) == :list(ListShape { size: 4, capacity: 8, width: 1 })
}

test "kinds are checked in argument order, and then positions" {
  var heap = Heap(128, registers: 3)
  heap.new_text(a, "abc")
  heap.new_list(b, 1)
  heap.set(b, 0, :from(a))
  expect message_of(() => heap.insert(b, 9, a)) == "expected a list, but found a text"
  expect message_of(() => heap.slice(c, a, 2, 1)) == "index 1 is out of range"
  expect message_of(() => heap.remove(a, 4, 9)) == "index 4 is out of range"
  expect heap.compare(c, b) fails :wrong_kind(:text, :integer)

  bad = each(-1, 4, Int.min_value(), Int.max_value())
  expect message_of(() => heap.insert(a, bad, a)) == "index {bad} is out of range"
  expect message_of(() => heap.slice(c, a, bad, 9)) == "index {bad} is out of range"
  expect message_of(() => heap.remove(a, 1, bad)) == "index {bad} is out of range"

  heap.slice(c, a, 3, 3)
  expect heap.shape(c) == :text(TextShape { size: 0, capacity: 0 }) and heap.free_bytes() == 88
}

test "a full log keeps whole lines, and takes another once its oldest is dropped" {
  line = "cell 12: 3.71 V, 24 °C\n"
  var heap = Heap(24_576, registers: 3)
  heap.new_text(a, "")
  heap.new_text(b, line)
  for _ in 0..1021 { heap.insert(a, heap.size(a), b) }
  expect heap.insert(a, heap.size(a), b) fails :out_of_memory(2)
  expect text_in(heap, a) == line.repeat(1021)
  heap.remove(a, 0, 24)
  heap.insert(a, heap.size(a), b)
  expect text_in(heap, a) == line.repeat(1021) and heap.report.of(:compact).runs == 0
}

test "a text can take every byte of the largest heap, and still be cut and joined" {
  most = 65_536 - 4 - 7
  bytes = List.filled_by(most, n => u8(n % 251))
  var heap = Heap(65_536, registers: 1), buffer = List.filled(1_000_000, u8(0))
  heap.new_text(a, bytes)
  expect heap.new_text(a, buffer) fails :out_of_memory(934_475)
  expect heap.insert(a, 1, a) fails :out_of_memory(65_525)
  expect heap.slice(a, a, 0, most) fails :out_of_memory(65_532)
  expect heap.compare(a, a) == 0 and heap.read_text(a, 0, edit buffer) == most
  expect buffer[..most] == bytes

  half = most / 2
  heap.remove(a, half, most)
  heap.collect(room: 1)
  heap.insert(a, 1, a)
  expect heap.read_text(a, 0, edit buffer) == 2 * half
  expect buffer[..2 * half] == bytes[..1] + bytes[..half] + bytes[1..half]
}

test "one insert can narrow its source and widen its target, in the largest heap" {
  var heap = Heap(65_536, registers: 2)
  heap.new_list(a, 20_001)
  heap.new_list(b, 6378)
  for n in 0..6378 { heap.set(b, n, :int(-n)) }
  heap.insert(a, 1, b)
  expect heap.free_bytes() == 0
  heap.slice(b, a, 1, 6379)
  expect items_in(heap, b) == List.filled_by(6378, n => -n)
  expect items_in(heap, a) == [0] + items_in(heap, b) + List.filled(20_000, 0)
}
