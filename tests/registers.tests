// Which registers a heap has.
import belt { Heap, Problem, Register }
import sim
import tasks

test "each register of the largest heap keeps its own value through a collection" {
  count = 65_536 / 4
  var heap = Heap(65_536, registers: count)
  for n in 0..count { heap.assign(Register(u16(n)), :int(n)) }
  heap.collect()
  for n in 0..count { expect heap.integer(Register(u16(n))) == n }
  expect heap.new_record(Register(u16(count - 1)), 0) fails :out_of_memory(4)
}

const missing = Register(2)

// The other register holds an integer, an empty list, a list with an item, a text, or a record.
fn name_missing_register(call: Int, contents: Int) fails Problem {
  other = Register(0)
  var heap = Heap(100, registers: 2), buffer = [u8(0); 1]
  match contents {
    0 => heap.assign(other, :int(1))
    1 => heap.new_list(other)
    2 => heap.new_list(other, 1)
    3 => heap.new_text(other, "x")
    else => heap.new_record(other, 1)
  }

  match call {
    0 => heap.new_list(missing, 1000)
    1 => heap.new_record(missing, 1)
    2 => heap.assign(missing, :from(other))
    3 => heap.assign(other, :from(missing))
    4 => heap.load(missing, other, 0)
    5 => heap.load(other, missing, 0)
    6 => heap.set(missing, 0, :from(other))
    7 => heap.set(other, 0, :from(missing))
    8 => heap.push(missing, :from(other))
    9 => heap.push(other, :from(missing))
    10 => heap.pop(missing, other)
    11 => heap.pop(other, missing)
    12 => _ = heap.is_same(missing, other)
    13 => _ = heap.is_same(other, missing)
    14 => _ = heap.get(missing, 0)
    15 => _ = heap.size(missing)
    16 => _ = heap.shape(missing)
    17 => heap.new_text(missing, "x".repeat(1000))
    18 => _ = heap.compare(missing, other)
    19 => _ = heap.compare(other, missing)
    20 => _ = heap.read_text(missing, -1, edit buffer)
    21 => heap.remove(missing, -1, 0)
    22 => heap.slice(missing, other, 0, 1)
    23 => heap.slice(other, missing, 0, 1)
    24 => heap.insert(missing, 0, other)
    25 => heap.insert(other, 9, missing)
    else => _ = heap.integer(missing)
  }
}

test "naming a register that the heap doesn't have panics, even if the script made a mistake too" {
  (call, contents) = (each(0..27), each(0..5))
  sim.allow_panics(1)
  expect tasks.isolated(() => name_missing_register(call, contents)) fails tasks.StopReport {
    reason: :panic,
    ..,
  }
}
