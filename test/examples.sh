#!/bin/sh
# Runs README.md's examples, and tests the log example, which people copy.
set -eu

package=$PWD
. test/readme.inc
mkdir -p tmp
folder=$(mktemp -d tmp/examples_XXXXXX)
trap 'rm -rf "$folder"' EXIT

for example in 1 2; do
  block stet $example | sed 's|^import local/belt|import belt|' >"$folder/main.stet"
  block text $example >"$folder/expected.txt"
  stet build "$folder/main.stet" --dev -o "$folder/example"
  "$folder/example" | diff "$folder/expected.txt" -
done

cat >"$folder/main.tests" <<'END'
fn text_of(heap: Heap) -> List<u8> {
  var buffer = List.filled(heap.size(log), u8(0))
  _ = heap.read_text(log, 0, edit buffer)
  buffer
}

// The heap as the example's main leaves it.
fn heap_with_three_lines() -> Heap {
  var heap = Heap(128, registers: 2)
  heap.new_text(log, "")
  for cell in 1..=12 { add_line(edit heap, "cell {cell}: 3.71 V, 24 °C") }
  expect heap.size(log) == 72
  heap
}

test "the longest line that fits takes the place of all the others" {
  var heap = heap_with_three_lines()
  add_line(edit heap, "x".repeat(52))
  expect text_of(heap) == "{"x".repeat(52)}\n".bytes and heap.integer(line) == 0
}

test "a longer one is refused, and leaves the log as it was" {
  var heap = heap_with_three_lines()
  before = text_of(heap)
  expect add_line(edit heap, "x".repeat(each(53, 60, 82, 105, 106, 200))) fails :out_of_memory(_)
  expect text_of(heap) == before and heap.integer(line) == 0
}

type HeapBytes = Int where 15 <= it <= 600

test "any line is added whole, or refused with nothing lost" (bytes: HeapBytes, sizes: List<u8>) {
  var heap = Heap(bytes, registers: 2), kept = List<Text>()
  heap.new_text(log, "")
  for size in sizes {
    words = "x".repeat(size)

    // The registers and two texts' headers take 22 bytes, and a line is in both texts for a moment.
    room = bytes - 22 - 2 * (words.size + 1)
    if room < 0 {
      expect add_line(edit heap, words) fails :out_of_memory(_)
    } else {
      add_line(edit heap, words)
      while kept.sum(older => older.size) > room { kept.remove(0) }
      kept.push("{words}\n")
    }

    expect text_of(heap) == kept.join("").bytes and heap.integer(line) == 0
  }
}
END
stet test "$folder/main.tests" --thorough
