// The terms that the claims on Heap's calls use. None of this runs.
part of belt

// What a script sees of the heap. The claims below say what each call does to it.
pub spec fn Heap.graph(self) -> Graph { @chart.graph }

pub spec fn Heap.item_for(self, value: Value) -> Item {
  match value {
    :int(number) => :int(number)
    :from(register) => @graph().register(Int(register))
  }
}

pub spec fn Heap.kind_in(self, register: Register) -> Kind {
  @graph().kind_of(@graph().register(Int(register)))
}

// A call that claims this of a register neither returns nor fails unless it's so.
pub spec fn Heap.has(self, register: Register) -> Bool { Int(register) < @graph().registers.size }

pub spec fn Heap.has_source(self, value: Value) -> Bool {
  if value is :from(register) { @has(register) }
}

spec fn Heap.is_in(self, address: Int, register: Register) -> Bool {
  @chart.is_object(address) and @graph().register(Int(register)) == :object(@chart.id(address))
}

// The address of the object in a register.
spec fn Heap.home_of(self, register: Register) -> Int { @chart.target(@cell_of(:from(register))) }

spec fn Heap.cell_of(self, value: Value) -> Cell {
  match value {
    :int(number) => i32(number)
    :from(register) => @chart.registers.get(Int(register)) else 0
  }
}

spec fn Heap.form_in(self, register: Register) -> Shape { @chart.object(@home_of(register)).shape }

// What a register holds doesn't count while it's being replaced.
spec fn Heap.chart_without(self, replaced: Register?) -> Chart {
  if replaced is some(register) { @chart.with_register(Int(register), 0) } else { @chart }
}

// The register holds a list, a text, or a record that has this index.
spec fn Heap.can_write(self, object: Register, index: Int) -> Bool {
  @graph().node(Int(object)) is some(node) and (node.kind.is_sequence() or index < node.items.size)
}

spec fn Heap.fits_in_place(self, object: Register, index: Int, value: Value) -> Bool {
  has_place(@memory, @home_of(object), index, @cell_of(value))
}

// The write that needs a cell this wide, at this index of the object in a register.
spec fn Heap.write_of_width(self, object: Register, index: Index, width: Width) -> Write {
  Write { object: Address.of(@home_of(object)) else 0, index, width }
}

// The same, with the width that one value needs.
spec fn Heap.write_of_value(self, object: Register, index: Index, value: Value) -> Write {
  @write_of_width(object, index, width_for(@cell_of(value)))
}

// Since the heap had this chart and report, it has collected just once, with the gentlest effort
// that leaves what it aims for on top of the request.
spec fn Heap.has_collected_for(self, request: Request, chart: Chart, earlier: Report) -> Bool {
  any chosen: Effort {
    is_gentlest(chart, request, chosen, @memory.size, @margin_bytes)
      and has_run(@report, earlier, chosen.stage)
  }
}

// It has collected only if the new object didn't fit, and then no more harshly than that took.
spec fn Heap.has_made_gently(
  self,
  before: Heap,
  replaced: Register?,
  wanted: Shape,
  width: Width,
) -> Bool {
  if before.chart.top + wanted.bytes() <= @memory.size {
    return has_run(@report, before.report, none)
  }

  @has_collected_for(:object(wanted, width), before.chart_without(replaced), before.report)
}

// The same goes for a write.
spec fn Heap.has_written_gently(
  self,
  before: Heap,
  object: Register,
  index: Int,
  value: Value,
) -> Bool {
  at = Index.of(index) else return false
  if before.fits_in_place(object, index, value) { return has_run(@report, before.report, none) }
  @has_grown_gently(before, before.write_of_value(object, at, value))
}

spec fn Heap.has_grown_gently(self, before: Heap, write: Write) -> Bool {
  if write.has_room(before.chart, @memory.size) { return has_run(@report, before.report, none) }
  @has_collected_for(:write(write), before.chart, before.report)
}

// How many stored fields a packed record keeps as it grows for a write. That's all of them, unless
// the write would be refused without packing it again.
spec fn Heap.fields_kept(self, write: Write) -> Int {
  record = @chart.object(write.object)
  :packed(packed) = record.shape else return 0
  is_packed_again =
    not write.has_room(@chart, @memory.size) and must_pack_held(@chart, :write(write), @memory.size)
  if is_packed_again { min(packed.stored, nonzero_count(record.values)) } else { packed.stored }
}

// A packed record that had to grow is now whole, or else stores one more field and lacks the free
// bytes to be whole.
spec fn Heap.has_unpacked_if_it_could(self, before: Heap, object: Register, write: Write) -> Bool {
  :packed(was) = before.form_in(object) else return true
  now = @form_in(object)
  now == :record(was.fields)
    or (now is :packed(packed)
      and packed.stored == before.fields_kept(write) + 1
      and now.bytes() + @free_bytes() < 4 + 4 * was.fields)
}

// The problem says why a register has nothing at this index.
spec fn is_bad_index(problem: Problem, seen: Graph, object: Register, index: Int) -> Bool {
  if seen.node(Int(object)) is none { return problem == :wrong_kind(:object, :integer) }
  problem is :out_of_range(named) and named == index
}

// Why a register that holds this kind of value has nothing to pop.
spec fn pop_problem(found: Kind) -> Problem {
  match found {
    :list => :empty
    :text => :empty_text
    :integer | :record => :wrong_kind(:sequence, found)
  }
}

// No stage would make room for the request, and the problem says by how much.
spec fn is_refusal(problem: Problem, chart: Chart, request: Request, heap_bytes: Int) -> Bool {
  problem is :out_of_memory(missing) and is_shortfall(chart, request, heap_bytes, missing)
}

// A text takes only a byte, and any other object takes any value.
spec fn Heap.can_take(self, object: Register, value: Value) -> Bool {
  @kind_in(object) != :text or (@item_for(value) is :int(number) and 0 <= number <= 255)
}

// The problem says why a value isn't a byte.
spec fn Heap.is_bad_byte(self, problem: Problem, value: Value) -> Bool {
  item = @item_for(value)
  :int(number) = item else return problem == :wrong_kind(:integer, @graph().kind_of(item))
  problem is :not_a_byte(named) and named == number
}

// A text was given something other than a byte, or else there's no room.
spec fn Heap.cannot_write(
  self,
  object: Register,
  index: Int,
  value: Value,
  problem: Problem,
) -> Bool {
  if not @can_take(object, value) { return @is_bad_byte(problem, value) }
  at = Index.of(index) else return false
  write = @write_of_value(object, at, value)
  not @fits_in_place(object, index, value)
    and is_refusal(problem, @chart, :write(write), @memory.size)
}

spec fn Heap.cannot_make(
  self,
  replaced: Register?,
  wanted: Shape,
  width: Width,
  problem: Problem,
) -> Bool {
  is_refusal(problem, @chart_without(replaced), :object(wanted, width), @memory.size)
}
