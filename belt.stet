// A heap for a script interpreter that has only a few dozen kilobytes.
//
// Objects are lists, records and texts. A caller reaches them through the heap's registers and
// never sees an address, so it can't be left holding one that the collector has moved or freed.

pub module

must only panic explicitly
must terminate

import ./heap/cell { Address, Cell, address_space, full_width, reference_to, width_for }
import ./heap/collector { Request }
import ./heap/growth { Write }
import ./heap/kind as kinds
import ./heap/layout { Span }
import ./heap/report { has_run }
import ./heap/shape { Index }
import ./heap/spec/bytes { same_cell_same_bytes, same_outside }
import ./heap/spec/chart {
  Chart, inserted_means, object_is_added, object_is_rewritten, range_means, register_is_set,
  rest_means, widths_agree,
}
import ./heap/spec/graph { as_items, inserted, least_width, without_range, written, zeros }
import ./heap/spec/object as meaning {
  count_in, has_place, nonzero_count, object_at, range_fits, with_size,
}
import ./heap/spec/plan {
  Plan, added_bytes_are_enough, aim, field_is_still_left_out, held_records_are_spared, is_gentlest,
  is_shortfall, last_resort, must_pack_held, one_field_is_enough, write_has_room,
}
import ./heap/splice
import ./heap/stage { Effort, reshaped_new }

// The rest of the public calls.
part texts, cutting

// What the calls are built from, and the terms that their claims use.
part registers, allocating, writing, terms

// An integer from -2,147,418,112 to 2,147,483,647. `Number.of(n)` is none for any other.
pub type Number = cell.Number

// What a value is, and what a call wanted it to be.
pub type Kind = kinds.Kind
pub type Expected = kinds.Expected

// The forms that an object can take.
pub type Shape = shape.Shape
pub type ListShape = shape.ListShape
pub type PackedShape = shape.PackedShape
pub type TextShape = shape.TextShape
pub type Width = cell.Width

// A report has a tally for each stage.
pub type Stage = stage.Stage
pub type Report = report.Report
pub type Tally = report.Tally

// Claims describe a heap as a graph of objects. Only proofs can use these.
pub type Graph = graph.Graph
pub type Node = graph.Node
pub type Item = graph.Item

// Names one of a heap's registers, counting from 0. Using one that the heap doesn't have panics.
pub type Register = distinct u16

// What to store: an integer, or whatever a register holds.
pub type Value = int(Number) | from(Register)

// A call that fails has changed nothing.
pub type Problem =
  | out_of_memory(Int)  // This many more bytes would have been enough.
  | out_of_range(Int)
  | wrong_kind(Expected, Kind)
  | empty  // A list has nothing to pop.
  | empty_text
  | not_a_byte(Int)  // A text can't hold this integer.

Problem is Shown {
  fn text(self) -> Text {
    match self {
      :out_of_memory(missing) => "out of memory by {missing.with_noun("byte", "bytes")}"
      :out_of_range(index) => "index {index} is out of range"
      :wrong_kind(expected, found) => "expected {expected.phrase}, but found {found.phrase}"
      :empty => "the list is empty"
      :empty_text => "the text is empty"
      :not_a_byte(number) => "{number} is not a byte"
    }
  }
}

// The memory has a cell for each register, then the objects, and then the free bytes.
pub type Heap {
  memory: List<u8>,
  objects: Span,
  margin_bytes: u16 = 0,
  pub readonly report: Report = Report(),
  chart: ProofOnly<Chart>,
}
  // Every register, and every object that hasn't been freed, reads as it does in the graph.
  claim @chart.describes(@memory, @objects)
  // A call that fails leaves every byte, and the report, as they were.
  claim every pub method {
    if fails { identical(self, old self) }
  }
  // It has the bytes that it was given, and no more.
  claim every pub method { @memory.size == old @memory.size }
  // The margin stays as the host set it.
  claim every pub method except [set_margin] { @margin_bytes == old @margin_bytes }

// Makes a heap whose registers all hold 0. They take four of its bytes each. This is the only call
// that asks the host for memory.
pub fn Heap.new(bytes: Size, registers: Size) -> Heap {
  require registers >= 1, registers * full_width <= bytes <= address_space
  claim result.graph() == Graph { registers: zeros(registers), objects: [] }
  claim result.free_bytes() == bytes - 4 * registers
  claim result.margin() == 0

  bottom = registers * full_width
  Heap {
    memory: List.filled(bytes, u8(0)),
    objects: Span { bottom, top: bottom, collected_top: bottom },
    chart: proof_only(Chart.empty(registers)),
  }
}

// The bytes that can be used without a collection.
pub fn Heap.free_bytes(self) -> Int {
  claim never allocates

  @memory.size - @objects.top
}

// The most that a collection aims to leave free, on top of what its call needs.
pub fn Heap.margin(self) -> u16 {
  claim never allocates

  @margin_bytes
}

// Later collections aim to leave this margin, or half of what packing the idle records would leave
// if that's less, and use the gentlest stage that does. The margin never starts a collection, and
// no call is refused for want of it.
pub fn Heap.set_margin(edit self, bytes: u16) {
  claim never allocates
  claim @margin() == bytes and identical(self, Heap { ..old self, margin_bytes: bytes })

  @margin_bytes = bytes
}

// Collects now, and leaves at least this many bytes free, with what any collection aims for on top.
// A call that needs room collects by itself, so this is only for choosing when to pause.
pub fn Heap.collect(edit self, room: u32 = 0) fails Problem {
  claim never allocates
  claim @graph() == (old self).graph()
  claim if succeeds { @free_bytes() >= room }
  claim if succeeds {
    @free_bytes() >= room + aim(old @chart, :room(room), @memory.size, @margin())
  }

  claim if succeeds { @has_collected_for(:room(room), old @chart, old @report) }
  claim if fails problem {
    is_refusal(problem, (old self).chart, :room(room), @memory.size)
  }

  _ = @make_room(:room(room))
}

// Puts a new record in a register. Its fields are all 0.
pub fn Heap.new_record(edit self, into: Register, fields: u8) fails Problem {
  claim never allocates
  claim @has(into)
  claim if succeeds {
    @graph() == (old self).graph().with_new_in(Int(into), :record, zeros(fields))
      and @has_made_gently(old self, into, :record(fields), 1)
  }

  claim if fails problem { (old self).cannot_make(into, :record(fields), 1, problem) }

  _ = @allocate(into, :record(fields))
}

// Puts a new list of zeros in a register, with spare capacity for more items if you ask for it.
pub fn Heap.new_list(edit self, into: Register, size: u32 = 0, spare: u32 = 0) fails Problem {
  spec wanted = Shape.list(ListShape { size, capacity: size + spare })
  claim never allocates
  claim @has(into)
  claim if succeeds {
    @graph() == (old self).graph().with_new_in(Int(into), :list, zeros(size))
      and @has_made_gently(old self, into, wanted, 1)
  }

  claim if fails problem { (old self).cannot_make(into, wanted, 1, problem) }

  _ = @allocate(into, :list(ListShape { size, capacity: Int(size) + spare }))
}

// Puts an integer, or what another register holds, in a register.
pub fn Heap.assign(edit self, into: Register, value: Value) {
  claim never allocates
  claim @has(into) and @has_source(value)
  claim @graph() == (old self).graph().with_register(Int(into), (old self).item_for(value))

  @set_register(into, @cell_for(value))
}

// The integer in a register, or none if it holds an object.
pub fn Heap.integer(self, register: Register) -> Number? {
  claim never allocates
  claim @has(register)
  claim if @graph().register(Int(register)) is :int(n) { result == n } else { result is none }

  Number.of(@register(register))
}

// The form that the object in a register has now, or none if it holds an integer.
pub fn Heap.shape(self, register: Register) -> Shape? {
  claim never allocates
  claim @has(register)
  claim (result is none) == (@graph().node(Int(register)) is none)
  claim if result is some(form) { form == @form_in(register) }

  layout.shape_of(@memory, try @object_in(register))
}

// Whether two registers hold the same object, or equal integers.
pub fn Heap.is_same(self, a: Register, b: Register) -> Bool {
  claim never allocates
  claim @has(a) and @has(b)
  claim result == (@graph().register(Int(a)) == @graph().register(Int(b)))

  if @object_in(a) is some(object) { @object_in(b) == object } else { @register(a) == @register(b) }
}

// How many items a list or a text has, or how many fields a record has.
pub fn Heap.size(self, object: Register) -> Size fails Problem {
  claim never allocates
  claim @has(object)
  claim if @graph().node(Int(object)) is some(node) {
    succeeds and result == node.items.size
  } else {
    fails :wrong_kind(:object, :integer)
  }

  layout.size_of(@memory, @object_in(object) else fail :wrong_kind(:object, :integer))
}

// Reads an item or a field that holds an integer.
pub fn Heap.get(self, object: Register, index: Int) -> Number fails Problem {
  claim never allocates
  claim @has(object)
  claim if @graph().item(Int(object), index) is some(:int(n)) {
    succeeds and result == n
  } else if @graph().item(Int(object), index) is some(item) {
    fails problem and problem == :wrong_kind(:integer, @graph().kind_of(item))
  } else {
    fails problem and is_bad_index(problem, @graph(), object, index)
  }

  cell = @read(object, index)
  Number.of(cell) else fail :wrong_kind(:integer, @kind_of(cell))
}

// Reads an item or a field into a register, whatever it holds.
pub fn Heap.load(edit self, into: Register, object: Register, index: Int) fails Problem {
  spec was = (old self).graph()
  claim never allocates
  claim @has(into) and @has(object)
  claim if was.item(Int(object), index) is some(item) {
    succeeds and @graph() == was.with_register(Int(into), item)
  } else {
    fails problem and is_bad_index(problem, was, object, index)
  }

  @check_register(into)
  @set_register(into, @read(object, index))
}

// Writes an item or a field. The object widens first if its form can't hold the value.
pub fn Heap.set(edit self, object: Register, index: Int, value: Value) fails Problem {
  spec was = (old self).graph()
  claim never allocates
  claim @has(object) and @has_source(value)
  claim if was.register(Int(object)) is :object(id) and was.item(Int(object), index) is not none {
    if succeeds {
      @graph() == was.with_item(id, index, (old self).item_for(value))
        and @has_written_gently(old self, object, index, value)
    } else {
      fails problem and (old self).cannot_write(object, index, value, problem)
    }
  } else {
    fails problem and is_bad_index(problem, was, object, index)
  }

  // A packed record is never refused for want of more than one field's bytes, however large it is.
  claim if (old self).form_in(object) is :packed(_) and fails :out_of_memory(missing) {
    @free_bytes() + missing <= 4
  } by {
    if Index.of(index) is some(at) {
      one_field_is_enough(@chart, @write_of_value(object, at, value))
    }
  }

  claim if succeeds {
    (old self).fits_in_place(object, index, value)
      or (Index.of(index) is some(at)
        and @has_unpacked_if_it_could(
          old self,
          object,
          (old self).write_of_value(object, at, value),
        ))
  }

  cell = @cell_for(value)
  address = @object_with(object, index)
  prove was.register(Int(object)) == :object(@chart.id(address))
    and @chart.item(cell) == @item_for(value)
  if not @try_set(address, index, cell) { @grow_and_write(object, index, value) }
}

// Adds an item to the end of a list or a text.
pub fn Heap.push(edit self, list: Register, value: Value) fails Problem {
  spec was = (old self).graph()
  claim never allocates
  claim @has(list) and @has_source(value)
  claim if was.register(Int(list)) is :object(id)
      and was.node(Int(list)) is some(node)
      and node.kind.is_sequence() {
    if succeeds {
      @graph() == was.with_items(id, node.items + [(old self).item_for(value)])
        and @has_written_gently(old self, list, node.items.size, value)
    } else {
      fails problem and (old self).cannot_write(list, node.items.size, value, problem)
    }
  } else {
    fails problem and problem == :wrong_kind(:sequence, (old self).kind_in(list))
  }

  cell = @cell_for(value)
  address = @sequence_in(list)
  if not @try_push(address, cell) {
    @grow_and_write(list, layout.size_of(@memory, address), value)
  }
}

// Moves a list's or a text's last item into a register.
pub fn Heap.pop(edit self, into: Register, list: Register) fails Problem {
  spec was = (old self).graph()
  claim never allocates
  claim @has(into) and @has(list)
  claim if was.register(Int(list)) is :object(id)
      and was.node(Int(list)) is some(node)
      and node.kind.is_sequence()
      and node.items.last() is some(item) {
    succeeds
      and @graph()
        == was.with_items(id, node.items[..node.items.size - 1]).with_register(Int(into), item)
  } else {
    fails problem and problem == pop_problem((old self).kind_in(list))
  }

  @check_register(into)
  address = @sequence_in(list)
  prove object_at(@memory, address) == @chart.object(address) and @chart.agrees_with_graph(address)
  cell = layout.pop(edit @memory, address) else {
    fail if layout.is_text(@memory, address) { :empty_text } else { :empty }
  }

  prove @chart.means(cell, @chart.items(address)[@chart.items(address).size - 1])
  spec items = @chart.items(address)[..@chart.items(address).size - 1]
  proof object_is_rewritten(@chart, old @memory, @memory, address, items)
  @chart = proof_only(@chart.with_object(address, object_at(@memory, address), items))
  prove @chart.is_sound(cell) and @chart.item(cell) == (old @chart).item(cell)
  @set_register(into, cell)
}
