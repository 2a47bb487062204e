// A heap for a script interpreter that has only a few dozen kilobytes.
//
// Objects are lists, records and texts. A caller reaches them through the heap's registers and
// never sees an address, so it can't be left holding one that the collector has moved or freed.

pub module

must only panic explicitly
must terminate

import ./heap/cell { Address, Cell, address_space, full_width, reference_to, width_for }
import ./heap/collector { Request }
import ./heap/growth { Write }
import ./heap/kind as kinds
import ./heap/layout { Span }
import ./heap/report { has_run }
import ./heap/shape { Index }
import ./heap/spec/bytes { same_cell_same_bytes, same_outside }
import ./heap/spec/chart {
  Chart, inserted_means, object_is_added, object_is_rewritten, range_means, register_is_set,
  rest_means, widths_agree,
}
import ./heap/spec/graph { as_items, inserted, least_width, without_range, written, zeros }
import ./heap/spec/object as meaning {
  count_in, has_place, nonzero_count, object_at, range_fits, with_size,
}
import ./heap/spec/plan {
  Plan, added_bytes_are_enough, aim, field_is_still_left_out, held_records_are_spared, is_gentlest,
  is_shortfall, last_resort, must_pack_held, one_field_is_enough, write_has_room,
}
import ./heap/splice
import ./heap/stage { Effort, reshaped_new }

part texts, cutting

// An integer from -2,147,418,112 to 2,147,483,647. `Number.of(n)` is none for any other.
pub type Number = cell.Number

// What a value is, and what a call wanted it to be.
pub type Kind = kinds.Kind
pub type Expected = kinds.Expected

// The forms that an object can take.
pub type Shape = shape.Shape
pub type ListShape = shape.ListShape
pub type PackedShape = shape.PackedShape
pub type TextShape = shape.TextShape
pub type Width = cell.Width

// A report has a tally for each stage.
pub type Stage = stage.Stage
pub type Report = report.Report
pub type Tally = report.Tally

// Claims describe a heap as a graph of objects. Only proofs can use these.
pub type Graph = graph.Graph
pub type Node = graph.Node
pub type Item = graph.Item

// Names one of a heap's registers, counting from 0. Using one that the heap doesn't have panics.
pub type Register = distinct u16

// What to store: an integer, or whatever a register holds.
pub type Value = int(Number) | from(Register)

// A call that fails has changed nothing.
pub type Problem =
  | out_of_memory(Int)  // This many more bytes would have been enough.
  | out_of_range(Int)
  | wrong_kind(Expected, Kind)
  | empty  // A list has nothing to pop.
  | empty_text
  | not_a_byte(Int)  // A text can't hold this integer.

Problem is Shown {
  fn text(self) -> Text {
    match self {
      :out_of_memory(missing) => "out of memory by {missing.with_noun("byte", "bytes")}"
      :out_of_range(index) => "index {index} is out of range"
      :wrong_kind(expected, found) => "expected {expected.phrase}, but found {found.phrase}"
      :empty => "the list is empty"
      :empty_text => "the text is empty"
      :not_a_byte(number) => "{number} is not a byte"
    }
  }
}

// The memory has a cell for each register, then the objects, and then the free bytes.
pub type Heap {
  memory: List<u8>,
  objects: Span,
  margin_bytes: u16 = 0,
  pub readonly report: Report = Report(),
  chart: ProofOnly<Chart>,
}
  // Every register, and every object that hasn't been freed, reads as it does in the graph.
  claim @chart.describes(@memory, @objects)
  // A call that fails leaves every byte, and the report, as they were.
  claim every pub method {
    if fails { identical(self, old self) }
  }
  // It has the bytes that it was given, and no more.
  claim every pub method { @memory.size == old @memory.size }
  // The margin stays as the host set it.
  claim every pub method except [set_margin] { @margin_bytes == old @margin_bytes }

// What a script sees of the heap. The claims below say what each call does to it.
pub spec fn Heap.graph(self) -> Graph { @chart.graph }

pub spec fn Heap.item_for(self, value: Value) -> Item {
  match value {
    :int(number) => :int(number)
    :from(register) => @graph().register(Int(register))
  }
}

pub spec fn Heap.kind_in(self, register: Register) -> Kind {
  @graph().kind_of(@graph().register(Int(register)))
}

// A call that claims this of a register neither returns nor fails unless it's so.
pub spec fn Heap.has(self, register: Register) -> Bool { Int(register) < @graph().registers.size }

pub spec fn Heap.has_source(self, value: Value) -> Bool {
  if value is :from(register) { @has(register) }
}

// Makes a heap whose registers all hold 0. They take four of its bytes each. This is the only call
// that asks the host for memory.
pub fn Heap.new(bytes: Size, registers: Size) -> Heap {
  require registers >= 1, registers * full_width <= bytes <= address_space
  claim result.graph() == Graph { registers: zeros(registers), objects: [] }
  claim result.free_bytes() == bytes - 4 * registers
  claim result.margin() == 0

  bottom = registers * full_width
  Heap {
    memory: List.filled(bytes, u8(0)),
    objects: Span { bottom, top: bottom, collected_top: bottom },
    chart: proof_only(Chart.empty(registers)),
  }
}

// The bytes that can be used without a collection.
pub fn Heap.free_bytes(self) -> Int {
  claim never allocates

  @memory.size - @objects.top
}

// The most that a collection aims to leave free, on top of what its call needs.
pub fn Heap.margin(self) -> u16 {
  claim never allocates

  @margin_bytes
}

// Later collections aim to leave this margin, or half of what packing the idle records would leave
// if that's less, and use the gentlest stage that does. The margin never starts a collection, and
// no call is refused for want of it.
pub fn Heap.set_margin(edit self, bytes: u16) {
  claim never allocates
  claim @margin() == bytes and identical(self, Heap { ..old self, margin_bytes: bytes })

  @margin_bytes = bytes
}

// Collects now, and leaves at least this many bytes free, with what any collection aims for on top.
// A call that needs room collects by itself, so this is only for choosing when to pause.
pub fn Heap.collect(edit self, room: u32 = 0) fails Problem {
  claim never allocates
  claim @graph() == (old self).graph()
  claim if succeeds { @free_bytes() >= room }
  claim if succeeds {
    @free_bytes() >= room + aim(old @chart, :room(room), @memory.size, @margin())
  }

  claim if succeeds { @has_collected_for(:room(room), old @chart, old @report) }
  claim if fails problem {
    is_refusal(problem, (old self).chart, :room(room), @memory.size)
  }

  _ = @make_room(:room(room))
}

// Puts a new record in a register. Its fields are all 0.
pub fn Heap.new_record(edit self, into: Register, fields: u8) fails Problem {
  claim never allocates
  claim @has(into)
  claim if succeeds {
    @graph() == (old self).graph().with_new_in(Int(into), :record, zeros(fields))
      and @has_made_gently(old self, into, :record(fields), 1)
  }

  claim if fails problem { (old self).cannot_make(into, :record(fields), 1, problem) }

  _ = @allocate(into, :record(fields))
}

// Puts a new list of zeros in a register, with spare capacity for more items if you ask for it.
pub fn Heap.new_list(edit self, into: Register, size: u32 = 0, spare: u32 = 0) fails Problem {
  spec wanted = Shape.list(ListShape { size, capacity: size + spare })
  claim never allocates
  claim @has(into)
  claim if succeeds {
    @graph() == (old self).graph().with_new_in(Int(into), :list, zeros(size))
      and @has_made_gently(old self, into, wanted, 1)
  }

  claim if fails problem { (old self).cannot_make(into, wanted, 1, problem) }

  _ = @allocate(into, :list(ListShape { size, capacity: Int(size) + spare }))
}

// Puts an integer, or what another register holds, in a register.
pub fn Heap.assign(edit self, into: Register, value: Value) {
  claim never allocates
  claim @has(into) and @has_source(value)
  claim @graph() == (old self).graph().with_register(Int(into), (old self).item_for(value))

  @set_register(into, @cell_for(value))
}

// The integer in a register, or none if it holds an object.
pub fn Heap.integer(self, register: Register) -> Number? {
  claim never allocates
  claim @has(register)
  claim if @graph().register(Int(register)) is :int(n) { result == n } else { result is none }

  Number.of(@register(register))
}

// The form that the object in a register has now, or none if it holds an integer.
pub fn Heap.shape(self, register: Register) -> Shape? {
  claim never allocates
  claim @has(register)
  claim (result is none) == (@graph().node(Int(register)) is none)
  claim if result is some(form) { form == @form_in(register) }

  layout.shape_of(@memory, try @object_in(register))
}

// Whether two registers hold the same object, or equal integers.
pub fn Heap.is_same(self, a: Register, b: Register) -> Bool {
  claim never allocates
  claim @has(a) and @has(b)
  claim result == (@graph().register(Int(a)) == @graph().register(Int(b)))

  if @object_in(a) is some(object) { @object_in(b) == object } else { @register(a) == @register(b) }
}

// How many items a list or a text has, or how many fields a record has.
pub fn Heap.size(self, object: Register) -> Size fails Problem {
  claim never allocates
  claim @has(object)
  claim if @graph().node(Int(object)) is some(node) {
    succeeds and result == node.items.size
  } else {
    fails :wrong_kind(:object, :integer)
  }

  layout.size_of(@memory, @object_in(object) else fail :wrong_kind(:object, :integer))
}

// Reads an item or a field that holds an integer.
pub fn Heap.get(self, object: Register, index: Int) -> Number fails Problem {
  claim never allocates
  claim @has(object)
  claim if @graph().item(Int(object), index) is some(:int(n)) {
    succeeds and result == n
  } else if @graph().item(Int(object), index) is some(item) {
    fails problem and problem == :wrong_kind(:integer, @graph().kind_of(item))
  } else {
    fails problem and is_bad_index(problem, @graph(), object, index)
  }

  cell = @read(object, index)
  Number.of(cell) else fail :wrong_kind(:integer, @kind_of(cell))
}

// Reads an item or a field into a register, whatever it holds.
pub fn Heap.load(edit self, into: Register, object: Register, index: Int) fails Problem {
  spec was = (old self).graph()
  claim never allocates
  claim @has(into) and @has(object)
  claim if was.item(Int(object), index) is some(item) {
    succeeds and @graph() == was.with_register(Int(into), item)
  } else {
    fails problem and is_bad_index(problem, was, object, index)
  }

  @check_register(into)
  @set_register(into, @read(object, index))
}

// Writes an item or a field. The object widens first if its form can't hold the value.
pub fn Heap.set(edit self, object: Register, index: Int, value: Value) fails Problem {
  spec was = (old self).graph()
  claim never allocates
  claim @has(object) and @has_source(value)
  claim if was.register(Int(object)) is :object(id) and was.item(Int(object), index) is not none {
    if succeeds {
      @graph() == was.with_item(id, index, (old self).item_for(value))
        and @has_written_gently(old self, object, index, value)
    } else {
      fails problem and (old self).cannot_write(object, index, value, problem)
    }
  } else {
    fails problem and is_bad_index(problem, was, object, index)
  }

  // A packed record is never refused for want of more than one field's bytes, however large it is.
  claim if (old self).form_in(object) is :packed(_) and fails :out_of_memory(missing) {
    @free_bytes() + missing <= 4
  }

  claim if succeeds {
    (old self).fits_in_place(object, index, value)
      or (Index.of(index) is some(at)
        and @has_unpacked_if_it_could(old self, object, (old self).write_of(object, at, value)))
  }

  cell = @cell_for(value)
  address = @object_with(object, index)
  prove was.register(Int(object)) == :object(@chart.id(address))
    and @chart.item(cell) == @item_for(value)
  if not @try_set(address, index, cell) { @grow_and_write(object, index, value) }
}

// Adds an item to the end of a list or a text.
pub fn Heap.push(edit self, list: Register, value: Value) fails Problem {
  spec was = (old self).graph()
  claim never allocates
  claim @has(list) and @has_source(value)
  claim if was.register(Int(list)) is :object(id)
      and was.node(Int(list)) is some(node)
      and node.kind.is_sequence() {
    if succeeds {
      @graph() == was.with_items(id, node.items + [(old self).item_for(value)])
        and @has_written_gently(old self, list, node.items.size, value)
    } else {
      fails problem and (old self).cannot_write(list, node.items.size, value, problem)
    }
  } else {
    fails problem and problem == sequence_problem(was, list)
  }

  cell = @cell_for(value)
  address = @sequence_in(list)
  if not @try_push(address, cell) {
    @grow_and_write(list, layout.size_of(@memory, address), value)
  }
}

// Moves a list's or a text's last item into a register.
pub fn Heap.pop(edit self, into: Register, list: Register) fails Problem {
  spec was = (old self).graph()
  claim never allocates
  claim @has(into) and @has(list)
  claim if was.register(Int(list)) is :object(id)
      and was.node(Int(list)) is some(node)
      and node.kind.is_sequence()
      and node.items.last() is some(item) {
    succeeds
      and @graph()
        == was.with_items(id, node.items[..node.items.size - 1]).with_register(Int(into), item)
  } else {
    fails problem and problem == sequence_problem(was, list)
  }

  @check_register(into)
  address = @sequence_in(list)
  prove object_at(@memory, address) == @chart.object(address) and @chart.agrees_with_graph(address)
  cell = layout.pop(edit @memory, address) else {
    fail if layout.is_text(@memory, address) { :empty_text } else { :empty }
  }

  prove @chart.means(cell, @chart.items(address)[@chart.items(address).size - 1])
  spec items = @chart.items(address)[..@chart.items(address).size - 1]
  proof object_is_rewritten(@chart, old @memory, @memory, address, items)
  @chart = proof_only(@chart.with_object(address, object_at(@memory, address), items))
  prove @chart.is_sound(cell) and @chart.item(cell) == (old @chart).item(cell)
  @set_register(into, cell)
}

fn Heap.try_set(edit self, address: Address, index: Size, cell: Cell) -> Bool {
  spec items = written((old @chart).items(address), index, (old @chart).item(cell))
  proved require @chart.is_object(address),
    index < @chart.items(address).size,
    @chart.is_sound(cell)
  claim result == has_place(old @memory, address, index, cell)
  claim if result {
    @graph()
      == (old self).graph().with_item((old @chart).id(address), index, (old @chart).item(cell))
  } else {
    identical(self, old self)
  }

  claim @report == old @report and @objects == old @objects
  claim every register: Register { @form_in(register) == (old self).form_in(register) }

  if not layout.try_write(edit @memory, address, index, cell) { return false }
  proof object_is_rewritten(@chart, old @memory, @memory, address, items)
  @chart = proof_only(@chart.with_object(address, object_at(@memory, address), items))
  true
}

fn Heap.try_push(edit self, address: Address, cell: Cell) -> Bool {
  spec items = (old @chart).items(address) + [(old @chart).item(cell)]
  proved require @chart.is_object(address),
    @chart.object(address).shape.kind().is_sequence(),
    @chart.is_sound(cell)
  claim result == has_place(old @memory, address, items.size - 1, cell)
  claim if result {
    @graph() == (old self).graph().with_items((old @chart).id(address), items)
  } else {
    identical(self, old self)
  }

  claim @report == old @report

  if not layout.try_push(edit @memory, address, cell) { return false }
  proof object_is_rewritten(@chart, old @memory, @memory, address, items)
  @chart = proof_only(@chart.with_object(address, object_at(@memory, address), items))
  true
}

// This is kept apart from `set` and `push`, so that those stay small enough to be inlined.
fn Heap.grow_and_write(edit self, object: Register, index: Index, value: Value) fails Problem {
  spec was = (old self).graph()
  proved require @can_write(object, index), not @fits_in_place(object, index, value)
  proved require index <= was.items(Int(object)).size
  claim if succeeds { @has_written_gently(old self, object, index, value) }
  claim if succeeds {
    was.register(Int(object)) is :object(id)
      and @graph() == was.with_item(id, index, (old self).item_for(value))
  }

  claim if fails problem {
    identical(self, old self) and (old self).cannot_write(object, index, value, problem)
  }

  claim if (old self).form_in(object) is :packed(_) and fails :out_of_memory(missing) {
    @free_bytes() + missing <= 4
  }

  claim if succeeds {
    @has_unpacked_if_it_could(old self, object, (old self).write_of(object, index, value))
  }

  address = @grow_for(object, index, value)

  // A collection may have moved the value, if that's an object.
  cell = @cell_for(value)
  prove @chart.item(cell) == (old self).item_for(value) and @chart.agrees_with_graph(address)
  if index < layout.size_of(@memory, address) {
    if not @try_set(address, index, cell) { never }
  } else {
    if not @try_push(address, cell) { never }
  }
}

// Gives an object a place for one value, if it can have one, and returns its address.
fn Heap.grow_for(edit self, object: Register, index: Index, value: Value) -> Address fails Problem {
  proved require @can_write(object, index), not @fits_in_place(object, index, value)
  claim if succeeds {
    @graph() == (old self).graph()
      and @is_in(result, object)
      and has_place(@memory, result, index, @cell_of(value))
      and @has_written_gently(old self, object, index, value)
  }

  claim if fails problem {
    identical(self, old self) and (old self).cannot_write(object, index, value, problem)
  }

  claim if (old self).form_in(object) is :packed(_) and fails :out_of_memory(missing) {
    @free_bytes() + missing <= 4
  }

  claim if succeeds {
    @has_unpacked_if_it_could(old self, object, (old self).write_of(object, index, value))
  }

  cell = @cell_for(value)
  if @kind_of(@register(object)) == :text {
    number = Number.of(cell) else fail :wrong_kind(:integer, @kind_of(cell))
    if u8.of(number) is none { fail :not_a_byte(number) }
  }

  @grow(object, index, width_for(cell))
}

// Gives an object a cell this wide at this index, and returns its address.
fn Heap.grow(edit self, object: Register, index: Index, width: Width) -> Address fails Problem {
  spec waiting = (old self).write_for(object, index, width)
  proved require @can_write(object, index), not @write_for(object, index, width).is_stored(@chart)
  proved require @form_in(object) is not :record(_)
  claim if succeeds {
    @graph() == (old self).graph()
      and @is_in(result, object)
      and result == @home_of(object)
      and waiting.has_place_at(@memory, result)
      and @has_grown_gently(old self, waiting)
  }

  claim if fails problem {
    identical(self, old self) and is_refusal(problem, old @chart, :write(waiting), @memory.size)
  }

  claim if (old self).form_in(object) is :packed(_) and fails :out_of_memory(missing) {
    @free_bytes() + missing <= 4
  }

  claim if succeeds { @has_unpacked_if_it_could(old self, object, waiting) }

  var write = @write_to(object, index, width)
  prove object_at(@memory, write.object) == @chart.object(write.object)
  if not growth.has_room(@memory, @objects, write, @chart) {
    spec chart = @chart
    proof one_field_is_enough(last_resort(chart, :write(write)), write)
    effort = @make_room(:write(write))

    // The collection has moved the object.
    write = @write_to(object, index, width)
    spec plan = Plan { chart, request: :write(waiting), effort }
    proof write_has_room(plan, write, @memory.size)
    proof field_is_still_left_out(plan, waiting, old @memory)
    prove not write.is_stored(@chart)
  }

  prove if (old self).form_in(object) is :packed(was) {
    @chart.object(write.object).shape is :packed(now)
      and now.fields == was.fields
      and now.stored == (old self).fields_kept(waiting)
  }

  address = growth.grow(edit @memory, edit @objects, write, edit @report, edit @chart)
  spec grown = @chart.object(address).shape
  prove @chart.leads_home(address)
  @set_register(object, reference_to(address))
  prove @cell_of(:from(object)) == reference_to(address)
  prove @form_in(object) == grown
  address
}

fn Heap.write_to(self, object: Register, index: Index, width: Width) -> Write {
  proved require @can_write(object, index)
  claim result == @write_for(object, index, width) and @is_in(result.object, object)
  claim Plan { chart: @chart, request: :write(result), effort: :compact }.is_valid()

  address = @object_in(object) else never
  Write { object: address, index, width }
}

fn Heap.make_room(edit self, request: Request) -> Effort fails Problem {
  proved require Plan { chart: @chart, request, effort: :compact }.is_valid()
  claim @graph() == (old self).graph() and @memory.size == (old self).memory.size
  claim if succeeds {
    is_gentlest(old @chart, request, result, @memory.size, @margin_bytes)
      and @chart == Plan { chart: old @chart, request, effort: result }.chart_after()
      and @has_collected_for(request, old @chart, old @report)
  }

  // A record that a register holds keeps its form, unless the request would otherwise be refused.
  claim if succeeds and not must_pack_held(old @chart, request, @memory.size) {
    every register: Register {
      if (old self).kind_in(register) == :record {
        @form_in(register) == (old self).form_in(register)
      }
    }
  } by {
    held_records_are_spared(Plan { chart: old @chart, request, effort: result })
  }

  claim if fails problem {
    identical(self, old self) and is_refusal(problem, @chart, request, @memory.size)
  }

  collector.collect(
    edit @memory,
    edit @objects,
    request,
    @margin_bytes,
    edit @report,
    edit @chart,
  ) catch e {
    fail :out_of_memory(e.missing)
  }
}

fn Heap.allocate(edit self, into: Register, wanted: Shape) -> Address fails Problem {
  proved require wanted is not :packed(_)
  claim if succeeds {
    @graph() == (old self).graph().with_new_in(Int(into), wanted.kind(), zeros(count_in(wanted)))
      and @is_in(result, into)
      and @has_made_gently(old self, into, wanted, 1)
  }

  claim if fails problem {
    identical(self, old self) and (old self).cannot_make(into, wanted, 1, problem)
  }

  form = if wanted.bytes() <= @free_bytes() { wanted } else { @make_room_for(into, wanted, 1) }
  spec cleared = @graph()
  address = @create(form)
  prove @graph() == cleared.with_new(wanted.kind(), zeros(count_in(wanted)))
  @set_register(into, reference_to(address))
  address
}

fn Heap.create(edit self, form: Shape) -> Address {
  proved require form is not :packed(_), form.bytes() <= @free_bytes()
  claim @graph() == (old self).graph().with_new(form.kind(), zeros(count_in(form)))
  claim @chart.is_object(result) and @chart.id(result) == (old self).graph().objects.size
  claim result == (old @chart).top and @chart.object(result).shape == form
  claim every at in 0..result { @chart.block(at) == (old @chart).block(at) }

  address = @objects.top
  layout.create(edit @memory, address, form)
  @objects.top += form.bytes()
  proof object_is_added(@chart, old @memory, @memory)
  @chart = proof_only(@chart.with_new(object_at(@memory, address)))
  address
}

// Returns the form that there's now room for. `width` is the narrowest that holds the new object's
// items, and `replaced` is a register whose value is no longer needed.
fn Heap.make_room_for(edit self, replaced: Register?, wanted: Shape, width: Width) -> Shape
    fails Problem {
  spec live = (old self).chart_without(replaced)
  proved require wanted is not :packed(_)
  claim if succeeds {
    @graph() == live.graph
      and result.bytes() <= @free_bytes()
      and result is not :packed(_)
      and result.kind() == wanted.kind()
      and count_in(result) == count_in(wanted)
      and (if result is :list(now) and wanted is :list(list) {
        now.width >= min(list.width, width)
      })
      and @has_collected_for(:object(wanted, width), live, old @report)
  }

  claim if fails problem {
    identical(self, old self) and (old self).cannot_make(replaced, wanted, width, problem)
  }

  request = Request.object(wanted, width)
  into = replaced else return reshaped_new(wanted, width, @make_room(request))

  // What the register holds is being replaced, so it shouldn't be kept at the new object's cost.
  held = @register(into)
  @set_register(into, 0)
  effort = @make_room(request) catch problem {
    @set_register(into, held)
    proof same_cell_same_bytes(old @memory, @memory, 4 * Int(into))
    fail problem
  }

  reshaped_new(wanted, width, effort)
}

inline fn Heap.read(self, object: Register, index: Int) -> Cell fails Problem {
  claim if @graph().item(Int(object), index) is some(item) {
    succeeds and @chart.means(result, item)
  } else {
    fails problem and is_bad_index(problem, @graph(), object, index)
  }

  address = @object_with(object, index)
  layout.read(@memory, address, index)
}

// The address of the object in a register, which has to have an item or a field at this index.
inline fn Heap.object_with(self, register: Register, index: Int) -> Address fails Problem {
  claim succeeds == (@graph().item(Int(register), index) is not none)
  claim if succeeds { @is_in(result, register) }
  claim if fails problem { is_bad_index(problem, @graph(), register, index) }

  address = @object_in(register) else fail :wrong_kind(:object, :integer)
  if not 0 <= index < layout.size_of(@memory, address) { fail :out_of_range(index) }
  address
}

inline fn Heap.sequence_in(self, register: Register) -> Address fails Problem {
  claim succeeds == (@graph().node(Int(register)) is some(node) and node.kind.is_sequence())
  claim if succeeds { @is_in(result, register) }
  claim if fails problem { problem == sequence_problem(@graph(), register) }

  address = @object_in(register) else fail :wrong_kind(:sequence, :integer)
  if not layout.is_sequence(@memory, address) { fail :wrong_kind(:sequence, :record) }
  address
}

fn Heap.object_in(self, register: Register) -> Address? {
  claim if result is some(address) {
    @is_in(address, register) and address == @home_of(register)
  } else {
    @graph().register(Int(register)) is :int(_)
  }

  layout.object_in(@memory, @register(register), @chart)
}

// Where the object in a register is now, for a register that's known to hold one.
fn Heap.located(self, register: Register) -> Address {
  proved require @kind_in(register) != :integer
  claim @is_in(result, register) and result == @home_of(register)
  claim object_at(@memory, result) == @chart.object(result) and @chart.agrees_with_graph(result)
  claim @chart.items(result) == @graph().items(Int(register))
    and @form_in(register).kind() == @kind_in(register)

  @object_in(register) else never
}

fn Heap.kind_of(self, cell: Cell) -> Kind {
  proved require @chart.is_sound(cell)
  claim result == @graph().kind_of(@chart.item(cell))

  address = layout.object_in(@memory, cell, @chart) else return :integer
  layout.kind_of(@memory, address)
}

inline fn Heap.cell_for(self, value: Value) -> Cell {
  claim result == @cell_of(value) and @chart.means(result, @item_for(value))

  match value {
    :int(number) => i32(number)
    :from(register) => @register(register)
  }
}

fn Heap.register(self, register: Register) -> Cell {
  claim @chart.registers.get(Int(register)) == result
  claim @chart.means(result, @graph().register(Int(register)))

  layout.load_cell(@memory, @address_of(register))
}

fn Heap.set_register(edit self, register: Register, cell: Cell) {
  proved require @chart.is_sound(cell)
  claim @chart == (old @chart).with_register(Int(register), cell)
  claim same_outside(old @memory, @memory, 4 * Int(register), 4 * Int(register) + 4)

  at = @address_of(register)
  layout.store_cell(edit @memory, at, cell)
  proof register_is_set(@chart, old @memory, @memory, Int(register), cell)
  @chart = proof_only(@chart.with_register(Int(register), cell))
}

fn Heap.address_of(self, register: Register) -> Int {
  claim result == 4 * Int(register) and @has(register)

  @check_register(register)
  Int(register) * full_width
}

fn Heap.check_register(self, register: Register) {
  claim @has(register)

  if Int(register) * full_width >= @objects.bottom {
    // A register that the heap does have never gets here.
    prove not @has(register)
    panic("the heap has no such register")
  }
}

spec fn Heap.is_in(self, address: Int, register: Register) -> Bool {
  @chart.is_object(address) and @graph().register(Int(register)) == :object(@chart.id(address))
}

// The register holds a list, a text, or a record that has this index.
spec fn Heap.can_write(self, object: Register, index: Int) -> Bool {
  @graph().node(Int(object)) is some(node) and (node.kind.is_sequence() or index < node.items.size)
}

spec fn Heap.write_for(self, object: Register, index: Index, width: Width) -> Write {
  Write { object: Address.of(@home_of(object)) else 0, index, width }
}

spec fn Heap.write_of(self, object: Register, index: Index, value: Value) -> Write {
  @write_for(object, index, width_for(@cell_of(value)))
}

// The address of the object in a register.
spec fn Heap.home_of(self, register: Register) -> Int { @chart.target(@cell_of(:from(register))) }

spec fn Heap.cell_of(self, value: Value) -> Cell {
  match value {
    :int(number) => i32(number)
    :from(register) => @chart.registers.get(Int(register)) else 0
  }
}

spec fn Heap.form_in(self, register: Register) -> Shape { @chart.object(@home_of(register)).shape }

spec fn Heap.fits_in_place(self, object: Register, index: Int, value: Value) -> Bool {
  has_place(@memory, @home_of(object), index, @cell_of(value))
}

// Since the heap had this chart and report, it has collected just once, with the gentlest effort
// that leaves what it aims for on top of the request.
spec fn Heap.has_collected_for(self, request: Request, chart: Chart, earlier: Report) -> Bool {
  any chosen: Effort {
    is_gentlest(chart, request, chosen, @memory.size, @margin_bytes)
      and has_run(@report, earlier, chosen.stage)
  }
}

// It has collected only if the new object didn't fit, and then no more harshly than that took.
spec fn Heap.has_made_gently(
  self,
  before: Heap,
  replaced: Register?,
  wanted: Shape,
  width: Width,
) -> Bool {
  if before.chart.top + wanted.bytes() <= @memory.size {
    return has_run(@report, before.report, none)
  }

  @has_collected_for(:object(wanted, width), before.chart_without(replaced), before.report)
}

// The same goes for a write.
spec fn Heap.has_written_gently(
  self,
  before: Heap,
  object: Register,
  index: Int,
  value: Value,
) -> Bool {
  at = Index.of(index) else return false
  if before.fits_in_place(object, index, value) { return has_run(@report, before.report, none) }
  @has_grown_gently(before, before.write_of(object, at, value))
}

spec fn Heap.has_grown_gently(self, before: Heap, write: Write) -> Bool {
  if write.has_room(before.chart, @memory.size) { return has_run(@report, before.report, none) }
  @has_collected_for(:write(write), before.chart, before.report)
}

// How many stored fields a packed record keeps as it grows for a write. That's all of them, unless
// the write would be refused without packing it again.
spec fn Heap.fields_kept(self, write: Write) -> Int {
  record = @chart.object(write.object)
  :packed(packed) = record.shape else return 0
  is_packed_again =
    not write.has_room(@chart, @memory.size) and must_pack_held(@chart, :write(write), @memory.size)
  if is_packed_again { min(packed.stored, nonzero_count(record.values)) } else { packed.stored }
}

// A packed record that had to grow is now whole, or else stores one more field and lacks the free
// bytes to be whole.
spec fn Heap.has_unpacked_if_it_could(self, before: Heap, object: Register, write: Write) -> Bool {
  :packed(was) = before.form_in(object) else return true
  now = @form_in(object)
  now == :record(was.fields)
    or (now is :packed(packed)
      and packed.stored == before.fields_kept(write) + 1
      and now.bytes() + @free_bytes() < 4 + 4 * was.fields)
}

// The problem says why a register has nothing at this index.
spec fn is_bad_index(problem: Problem, seen: Graph, object: Register, index: Int) -> Bool {
  if seen.node(Int(object)) is none { return problem == :wrong_kind(:object, :integer) }
  problem is :out_of_range(named) and named == index
}

// Why a register can't be pushed to or popped from.
spec fn sequence_problem(seen: Graph, list: Register) -> Problem {
  node = seen.node(Int(list)) else return :wrong_kind(:sequence, :integer)
  match node.kind {
    :list => :empty
    :text => :empty_text
    else => :wrong_kind(:sequence, :record)
  }
}

// No stage would make room for the request, and the problem says by how much.
spec fn is_refusal(problem: Problem, chart: Chart, request: Request, heap_bytes: Int) -> Bool {
  problem is :out_of_memory(missing) and is_shortfall(chart, request, heap_bytes, missing)
}

// A text was given something other than a byte, or else there's no room.
spec fn Heap.cannot_write(
  self,
  object: Register,
  index: Int,
  value: Value,
  problem: Problem,
) -> Bool {
  if @kind_in(object) == :text {
    item = @item_for(value)
    :int(number) = item else return problem == :wrong_kind(:integer, @graph().kind_of(item))
    if not 0 <= number <= 255 { return problem is :not_a_byte(named) and named == number }
  }

  at = Index.of(index) else return false
  write = @write_of(object, at, value)
  not @fits_in_place(object, index, value)
    and is_refusal(problem, @chart, :write(write), @memory.size)
}

spec fn Heap.cannot_make(
  self,
  replaced: Register?,
  wanted: Shape,
  width: Width,
  problem: Problem,
) -> Bool {
  is_refusal(problem, @chart_without(replaced), :object(wanted, width), @memory.size)
}

// What a register holds doesn't count while it's being replaced.
spec fn Heap.chart_without(self, replaced: Register?) -> Chart {
  if replaced is some(register) { @chart.with_register(Int(register), 0) } else { @chart }
}
