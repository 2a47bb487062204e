// A script's mistakes, and what their problems say.
import belt { Heap, Kind, Problem }
import ./helpers { a, b, message_of }

test "a script's mistakes are failures" {
  var heap = Heap(100, registers: 2)
  heap.new_list(a, 1, spare: 1)
  heap.set(a, 0, :from(a))
  index = each(-1, 1, Int.max_value(), Int.min_value())
  expect heap.get(a, index) fails :out_of_range(_)
  expect heap.load(b, a, index) fails :out_of_range(_)
  expect heap.set(a, index, :int(1)) fails :out_of_range(_)
  expect heap.get(a, 0) fails :wrong_kind(:integer, :list)
  expect heap.size(b) fails :wrong_kind(:object, :integer)
  expect heap.set(b, 0, :int(1)) fails :wrong_kind(:object, :integer)
}

fn message(problem: Problem) -> Text { "{problem}" }

test message {
  :out_of_memory(20)               => "out of memory by 20 bytes"
  :out_of_range(-1)                => "index -1 is out of range"
  :wrong_kind(:object, :integer)   => "expected a list, a record or a text, but found an integer"
  :wrong_kind(:sequence, :record)  => "expected a list or a text, but found a record"
  :wrong_kind(:sequence, :integer) => "expected a list or a text, but found an integer"
  :wrong_kind(:integer, :list)     => "expected an integer, but found a list"
  :wrong_kind(:integer, :record)   => "expected an integer, but found a record"
  :empty                           => "the list is empty"
}

test "pop says whether it's a text or a list that's empty" {
  var heap = Heap(128, registers: 2)
  heap.new_text(a, "")
  expect message_of(() => heap.pop(b, a)) == "the text is empty"
  heap.new_list(a)
  expect message_of(() => heap.pop(b, a)) == "the list is empty"
}

test "get says what an item is, if it isn't an integer" {
  var heap = Heap(100, registers: 2)
  heap.new_text(a, "abc")
  heap.new_list(b, 1)
  heap.set(b, 0, :from(a))
  expect message_of(() => { _ = heap.get(b, 0) }) == "expected an integer, but found a text"
}

// Each argument that has to be an object, with the kinds that it accepts.
table Argument    | accepts: Str {
  size            | "a list, a record or a text"
  get             | "a list, a record or a text"
  load            | "a list, a record or a text"
  set             | "a list, a record or a text"
  push            | "a list or a text"
  pop             | "a list or a text"
  remove          | "a list or a text"
  slice           | "a list or a text"
  insert_target   | "a list or a text"
  source_for_text | "a text"
  read_text       | "a text"
  compare_first   | "a text"
  compare_second  | "a text"
}

// Makes a call with this kind of value as the argument. Nothing else is wrong with it.
fn call_with(argument: Argument, kind: Kind) fails Problem {
  var heap = Heap(100, registers: 2), buffer = [u8(0); 1]
  heap.new_text(b, "x")
  match kind {
    :integer => heap.assign(a, :int(each(0, 1)))
    :list => heap.new_list(a, 1)
    :record => heap.new_record(a, 1)
    :text => heap.new_text(a, "x")
  }

  match argument {
    :size => _ = heap.size(a)
    :get => _ = heap.get(a, 0)
    :load => heap.load(b, a, 0)
    :set => heap.set(a, 0, :int(1))
    :push => heap.push(a, :int(1))
    :pop => heap.pop(b, a)
    :remove => heap.remove(a, 0, 1)
    :slice => heap.slice(b, a, 0, 1)
    :insert_target => heap.insert(a, 0, a)
    :source_for_text => heap.insert(b, 0, a)
    :read_text => _ = heap.read_text(a, 0, edit buffer)
    :compare_first => _ = heap.compare(a, b)
    :compare_second => _ = heap.compare(b, a)
  }
}

test "a call that's given the wrong kind of value names just the kinds that would have worked" {
  argument = each(Argument.all)
  (kind, phrase) = each(
    (Kind.integer, "an integer"),
    (Kind.list, "a list"),
    (Kind.record, "a record"),
    (Kind.text, "a text"),
  )
  said = message_of(() => call_with(argument, kind))
  if argument.accepts.contains(phrase) {
    expect said is none
  } else {
    expect said == "expected {argument.accepts}, but found {phrase}"
  }
}
