#!/bin/sh
# Adds the package to a new project, as a user would, and runs README.md's examples there.
set -eu

package=$PWD
project=$(mktemp -d)
trap 'rm -rf "$project"' EXIT
cd "$project"

stet new . tool empty >/dev/null 2>&1
stet add "$package" local/belt >added.txt 2>&1
if grep 'unproved guard\|may not terminate' added.txt; then exit 1; fi

# Prints README.md's nth block in a language.
block() {
  awk -v fence="\`\`\`$1" -v n="$2" '
    $0 == "```" { inside = 0 }
    inside { print }
    $0 == fence && ++seen == n { inside = 1 }
  ' "$package/README.md"
}

rm -f src/main.tests
for example in 1 2; do
  block stet $example >src/main.stet
  block text $example >expected.txt
  stet build -o example
  ./example | diff expected.txt -

  # The project proves the package's guards again, with nothing from proofs/found/. So a proof that
  # only just passes here could stop its release.
  stet prove --thorough
done

# People copy the log example, which is the one in the project now, so it has tests of its own.
cat >src/main.tests <<'END'
fn text_of(heap: Heap) -> List<u8> {
  var buffer = List.filled(heap.size(log), u8(0))
  _ = heap.read_text(log, 0, edit buffer)
  buffer
}

// The heap as the example's main leaves it.
fn heap_with_three_lines() -> Heap {
  var heap = Heap(128, registers: 2)
  heap.new_text(log, "")
  for cell in 1..=12 { add_line(edit heap, "cell {cell}: 3.71 V, 24 °C") }
  expect heap.size(log) == 72
  heap
}

test "the longest line that fits takes the place of all the others" {
  var heap = heap_with_three_lines()
  add_line(edit heap, "x".repeat(52))
  expect text_of(heap) == "{"x".repeat(52)}\n".bytes and heap.integer(line) == 0
}

test "a longer one is refused, and leaves the log as it was" {
  var heap = heap_with_three_lines()
  before = text_of(heap)
  expect add_line(edit heap, "x".repeat(each(53, 60, 82, 105, 106, 200))) fails :out_of_memory(_)
  expect text_of(heap) == before and heap.integer(line) == 0
}

type HeapBytes = Int where 15 <= it <= 600

test "any line is added whole, or refused with nothing lost" (bytes: HeapBytes, sizes: List<u8>) {
  var heap = Heap(bytes, registers: 2), kept = List<Text>()
  heap.new_text(log, "")
  for size in sizes {
    words = "x".repeat(size)

    // The registers and two texts' headers take 22 bytes, and a line is in both texts for a moment.
    room = bytes - 22 - 2 * (words.size + 1)
    if room < 0 {
      expect add_line(edit heap, words) fails :out_of_memory(_)
    } else {
      add_line(edit heap, words)
      while kept.sum(older => older.size) > room { kept.remove(0) }
      kept.push("{words}\n")
    }

    expect text_of(heap) == kept.join("").bytes and heap.integer(line) == 0
  }
}
END
stet test --thorough
