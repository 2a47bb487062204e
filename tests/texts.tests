// Texts, worked by hand.
import belt { Heap, Tally, TextShape }
import ./helpers { a, b, c, items_in, message_of, runs, text_in }

test "a text is read, compared, sliced and pushed to as bytes" {
  var heap = Heap(128, registers: 3), buffer = [u8(0); 8]
  heap.new_text(a, "24 °C")
  expect heap.free_bytes() == 103 and heap.size(a) == 6 and heap.get(a, 3) == 194
  expect heap.read_text(a, 3, edit buffer) == 3
  expect buffer == [194, 176, 67, 0, 0, 0, 0, 0]
  heap.new_text(b, "24 C")
  expect heap.compare(a, b) == 1
  heap.slice(c, a, 0, 3)
  expect heap.compare(c, b) == -1 and heap.free_bytes() == 82

  expect message_of(() => heap.set(a, 0, :int(256))) == "256 is not a byte"
  expect message_of(() => heap.push(a, :from(b))) == "expected an integer, but found a text"
  heap.push(a, :int(255))
  expect heap.shape(a) == :text(TextShape { size: 7, capacity: 13 }) and heap.free_bytes() == 62
}

test "a text takes 7 bytes and one for each of its own, whatever they are" {
  var heap = Heap(12 + 7 + 256, registers: 3)
  expect heap.new_text(a, "x".repeat(257)) fails :out_of_memory(1)
  heap.new_text(a, List.filled_by(256, n => u8(n)))
  expect heap.free_bytes() == 0 and items_in(heap, a) == List.filled_by(256, n => n)
  heap.set(a, 0, :int(255))
  heap.pop(b, a)
  expect heap.get(a, 0) == 255 and heap.integer(b) == 255
  expect heap.shape(a) == :text(TextShape { size: 255, capacity: 256 })
}

test "a text holds only bytes, which is checked after the index and before the room" {
  var heap = Heap(12 + 7 + 1, registers: 3)
  heap.new_text(a, "x")
  heap.assign(b, :int(-1))
  expect heap.set(a, 1, :int(256)) fails :out_of_range(1)
  expect message_of(() => heap.set(a, 0, :from(b))) == "-1 is not a byte"
  expect heap.push(a, :int(256)) fails :not_a_byte(256)
  expect heap.push(a, :from(a)) fails :wrong_kind(:integer, :text)
  expect heap.push(a, :int(255)) fails :out_of_memory(1)
  expect text_in(heap, a) == "x"

  // Spare capacity makes no difference.
  heap.pop(c, a)
  expect heap.push(a, :int(256)) fails :not_a_byte(256)
  expect heap.pop(c, a) fails :empty_text
}

test "an idle text is trimmed, never narrowed or packed, and reads back" (bytes: List<u8>) {
  var heap = Heap(100 + bytes.size, registers: 3)
  heap.new_record(c, 5)
  heap.new_record(a, 1)
  heap.new_text(b, bytes + [0])
  heap.set(a, 0, :from(c))
  heap.set(c, 0, :from(b))
  heap.pop(b, b)
  heap.assign(c, :int(0))

  heap.collect(room: u32(heap.free_bytes() + 2))
  expect heap.report.of(:trim) == Tally { runs: 1, reshaped: 1, bytes_saved: 1 }
  expect heap.report.of(:narrow) == Tally { runs: 1 }
  expect heap.report.of(:pack) == Tally { runs: 1, reshaped: 1, bytes_saved: 15 }
  heap.load(c, a, 0)
  heap.load(b, c, 0)
  expect items_in(heap, b) == bytes.map(byte => Int(byte))
}

test "read_text copies as many bytes as both allow, and leaves the rest of the buffer" {
  var heap = Heap(100, registers: 1)
  heap.new_text(a, "abcde")
  (start, count, expected) = each((0, 3, "abc"), (2, 3, "cde"), (3, 2, "de."), (5, 0, "..."))
  var buffer = copy "...".bytes
  expect heap.read_text(a, -1, edit buffer) fails :out_of_range(-1)
  expect heap.read_text(a, 6, edit buffer) fails :out_of_range(6)
  expect heap.read_text(a, start, edit buffer[..0]) == 0
  expect heap.read_text(a, start, edit buffer) == count
  expect buffer == expected.bytes
}

fn order(first: Str, second: Str) -> Int {
  var heap = Heap(100, registers: 2)
  heap.new_text(a, first)
  heap.new_text(b, second)
  expect not heap.is_same(a, b)
  expect heap.compare(a, a) == 0 and heap.compare(b, a) == -heap.compare(a, b)
  heap.compare(a, b)
}

test "texts are ordered by their first differing byte, and a prefix comes first" {
  expect order("", "") == 0 and order("abc", "abc") == 0
  expect order("", "\0") == -1 and order("ab", "abcd") == -1
  expect order("az", "bab") == -1 and order("z", "abc") == 1 and order("°", "C") == 1
}
