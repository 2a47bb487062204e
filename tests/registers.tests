// Which registers a heap has.
import belt { Heap, Problem, Register }
import sim
import tasks

test "each register of the largest heap keeps its own value through a collection" {
  count = 65_536 / 4
  var heap = Heap(65_536, registers: count)
  for n in 0..count { heap.assign(Register(u16(n)), :int(n)) }
  heap.collect()
  for n in 0..count { expect heap.integer(Register(u16(n))) == n }
  expect heap.new_record(Register(u16(count - 1)), 0) fails :out_of_memory(4)
}

const missing = Register(2)

// Each argument that names a register.
type Argument =
  | new_list
  | new_record
  | assign_into
  | assign_value
  | load_into
  | load_object
  | set_object
  | set_value
  | push_list
  | push_value
  | pop_into
  | pop_list
  | is_same_first
  | is_same_second
  | get
  | size
  | shape
  | new_text
  | compare_first
  | compare_second
  | read_text
  | remove
  | slice_into
  | slice_source
  | insert_target
  | insert_source
  | integer

// What the call's other register holds.
type Contents = integer | empty_list | list | text | record

fn name_missing_register(argument: Argument, contents: Contents) fails Problem {
  other = Register(0)
  var heap = Heap(100, registers: 2), buffer = [u8(0); 1]
  match contents {
    :integer => heap.assign(other, :int(1))
    :empty_list => heap.new_list(other)
    :list => heap.new_list(other, 1)
    :text => heap.new_text(other, "x")
    :record => heap.new_record(other, 1)
  }

  match argument {
    :new_list => heap.new_list(missing, 1000)
    :new_record => heap.new_record(missing, 1)
    :assign_into => heap.assign(missing, :from(other))
    :assign_value => heap.assign(other, :from(missing))
    :load_into => heap.load(missing, other, 0)
    :load_object => heap.load(other, missing, 0)
    :set_object => heap.set(missing, 0, :from(other))
    :set_value => heap.set(other, 0, :from(missing))
    :push_list => heap.push(missing, :from(other))
    :push_value => heap.push(other, :from(missing))
    :pop_into => heap.pop(missing, other)
    :pop_list => heap.pop(other, missing)
    :is_same_first => _ = heap.is_same(missing, other)
    :is_same_second => _ = heap.is_same(other, missing)
    :get => _ = heap.get(missing, 0)
    :size => _ = heap.size(missing)
    :shape => _ = heap.shape(missing)
    :new_text => heap.new_text(missing, "x".repeat(1000))
    :compare_first => _ = heap.compare(missing, other)
    :compare_second => _ = heap.compare(other, missing)
    :read_text => _ = heap.read_text(missing, -1, edit buffer)
    :remove => heap.remove(missing, -1, 0)
    :slice_into => heap.slice(missing, other, 0, 1)
    :slice_source => heap.slice(other, missing, 0, 1)
    :insert_target => heap.insert(missing, 0, other)
    :insert_source => heap.insert(other, 9, missing)
    :integer => _ = heap.integer(missing)
  }
}

test "naming a register that the heap doesn't have panics, even if the script made a mistake too" {
  (argument, contents) = (each(Argument.all), each(Contents.all))
  sim.allow_panics(1)
  expect tasks.isolated(() => name_missing_register(argument, contents)) fails tasks.StopReport {
    reason: :panic,
    ..,
  }
}
