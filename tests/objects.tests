// Reading and writing, with memory to spare.
import belt { Heap, Number }
import ./helpers { a, b, message_of }

test "a new record or list holds zeros" {
  var heap = Heap(100, registers: 2)
  heap.new_record(a, 3)
  heap.new_list(b, 2, spare: 5)
  expect heap.size(a) == 3 and heap.size(b) == 2
  expect heap.get(a, each(0..3)) == 0 and heap.get(b, each(0..2)) == 0
  expect heap.free_bytes() == 100 - 2 * 4 - (4 + 3 * 4) - (7 + 7 * 4)
}

test "any integer reads back as it was written" (number: Number) {
  var heap = Heap(100, registers: 2)
  heap.new_record(a, 1)
  heap.set(a, 0, :int(number))
  heap.load(b, a, 0)
  expect heap.get(a, 0) == number and heap.integer(b) == number and heap.shape(b) is none
}

test "storing an object shares it" {
  var heap = Heap(100, registers: 2)
  heap.new_list(a, 1)
  heap.new_record(b, 1)
  heap.set(a, 0, :from(b))
  expect not heap.is_same(a, b)
  heap.load(a, a, 0)
  heap.set(a, 0, :int(7))
  expect heap.is_same(a, b) and heap.get(b, 0) == 7 and heap.integer(a) is none
}

test "a script's mistakes are failures" {
  var heap = Heap(100, registers: 2)
  heap.new_list(a, 1, spare: 1)
  heap.set(a, 0, :from(a))
  index = each(-1, 1, Int.max_value(), Int.min_value())
  expect heap.get(a, index) fails :out_of_range(_)
  expect heap.load(b, a, index) fails :out_of_range(_)
  expect heap.set(a, index, :int(1)) fails :out_of_range(_)
  expect heap.get(a, 0) fails :wrong_kind(:integer, :list)
  expect heap.size(b) fails :wrong_kind(:object, :integer)
  expect heap.set(b, 0, :int(1)) fails :wrong_kind(:object, :integer)
}

test "the last byte can be used, and a refusal says how many were missing" {
  var heap = Heap(20, registers: 2)
  expect heap.new_record(a, 7) fails :out_of_memory(20)
  heap.new_record(a, 2)
  expect heap.free_bytes() == 0
}

test "registers that hold integers are the same if those are equal" {
  var heap = Heap(100, registers: 2)
  expect heap.is_same(a, b)
  heap.assign(a, :int(8))
  expect not heap.is_same(a, b)

  // This object is at address 8.
  heap.new_record(b, 0)
  expect not heap.is_same(a, b) and not heap.is_same(b, a)
}

fn message(problem: belt.Problem) -> Text { "{problem}" }

test message {
  :out_of_memory(20)               => "out of memory by 20 bytes"
  :out_of_range(-1)                => "index -1 is out of range"
  :wrong_kind(:object, :integer)   => "expected a list, a record or a text, but found an integer"
  :wrong_kind(:sequence, :record)  => "expected a list or a text, but found a record"
  :wrong_kind(:sequence, :integer) => "expected a list or a text, but found an integer"
  :wrong_kind(:integer, :list)     => "expected an integer, but found a list"
  :wrong_kind(:integer, :record)   => "expected an integer, but found a record"
  :empty                           => "the list is empty"
}

test "push and pop ask for a list or a text, and only a call that takes a record offers one" {
  var heap = Heap(64, registers: 2)
  expect message_of(() => heap.push(a, :int(1)))
    == "expected a list or a text, but found an integer"
  expect message_of(() => heap.pop(b, a)) == "expected a list or a text, but found an integer"
  expect message_of(() => { _ = heap.get(a, 0) })
    == "expected a list, a record or a text, but found an integer"

  heap.new_record(a, 1)
  expect message_of(() => heap.push(a, :int(1))) == "expected a list or a text, but found a record"
}

// Makes one of the calls that need an object, on a register that holds this kind of value.
fn call_on(kind: Str, call: Int) fails belt.Problem {
  var heap = Heap(100, registers: 2), buffer = [u8(0); 1]
  heap.new_text(b, "x")
  match kind {
    "a list" => heap.new_list(a, 1)
    "a record" => heap.new_record(a, 1)
    "a text" => heap.new_text(a, "x")
    else => heap.assign(a, :int(1))
  }

  match call {
    0 => _ = heap.size(a)
    1 => _ = heap.get(a, 0)
    2 => heap.load(b, a, 0)
    3 => heap.set(a, 0, :int(1))
    4 => heap.push(a, :int(1))
    5 => _ = heap.read_text(a, 0, edit buffer)
    6 => _ = heap.compare(a, b)
    7 => _ = heap.compare(b, a)
    8 => heap.remove(a, 0, 1)
    9 => heap.slice(b, a, 0, 1)
    10 => heap.insert(a, 0, a)
    11 => heap.insert(b, 0, a)
    else => heap.pop(b, a)
  }
}

test "a call that's given the wrong kind of value names just the kinds that would have worked" {
  kinds: List<Str> = ["a list", "a record", "a text", "an integer"]
  call = each(0..13)
  accepted = kinds.filter(kind => message_of(() => call_on(kind, call)) is none)
  last = accepted.size - 1
  choices = "{accepted[..last].join(", ")}{if last > 0 { " or " } else { "" }}{accepted[last]}"
  for kind in kinds {
    if accepted.has(kind) { continue }
    expect message_of(() => call_on(kind, call)) == "expected {choices}, but found {kind}"
  }
}
