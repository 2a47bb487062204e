// A chart says what's at each address, and so ties the heap's bytes to the graph that they stand
// for. It's only for proofs, and takes no memory.
import ../cell { Cell, address_in, address_space }
import ../layout { Span }
import ./bytes { cell_at, is_copied, same_outside }
import ./graph { Graph, Item, inserted, least_width, without_range, zeros }
import ./object {
  Object, holds, is_clean_at, is_held_at, is_object, is_stub_at, link_at, narrowest, object_at,
  object_is_copied, stub_bytes_at, tag_at,
}

part survivors

// A stub has the id of the object that it leads to, and `next` is its link.
pub spec type Block = nothing | object(Int, Object) | stub(Int, Stub)
pub spec data Stub { bytes: Int, next: Int }

pub spec data Chart {
  graph: Graph,
  registers: List<Cell>,
  top: Int,
  blocks: List<Block>,  // What starts at each address.
  homes: List<Int>,     // The address of each object that hasn't been freed, by its id.
}

pub spec fn Chart.empty(registers: Int) -> Chart {
  Chart {
    graph: Graph { registers: zeros(registers), objects: [] },
    registers: range_list(0, registers).map(_ => Cell(0)),
    top: 4 * registers,
    blocks: range_list(0, address_space).map(_ => Block.nothing),
    homes: [],
  }
}

pub spec fn Chart.bottom(self) -> Int { 4 * @registers.size }

pub spec fn Chart.block(self, at: Int) -> Block { @blocks.get(at) else :nothing }

pub spec fn Chart.is_block(self, at: Int) -> Bool { @block(at) is not :nothing }

pub spec fn Chart.is_object(self, at: Int) -> Bool { @block(at) is :object(_, _) }

pub spec fn Chart.is_boundary(self, at: Int) -> Bool { at == @top or @is_block(at) }

pub spec fn Chart.object(self, at: Int) -> Object {
  if @block(at) is :object(_, found) {
    found
  } else {
    Object { shape: :record(0), values: [], bitmap: [] }
  }
}

pub spec fn Chart.id(self, at: Int) -> Int {
  if @block(at) is :object(id, _) | :stub(id, _) { id } else { -1 }
}

pub spec fn Chart.end(self, at: Int) -> Int {
  at + if @block(at) is :stub(_, stub) { stub.bytes } else { @object(at).shape.bytes() }
}

// The address of the object that a block is, or leads to.
pub spec fn Chart.home(self, at: Int) -> Int { @homes.get(@id(at)) else -1 }

// The same for a cell, or -1 if that holds an integer.
pub spec fn Chart.target(self, cell: Cell) -> Int {
  if address_in(cell) is some(at) { @home(at) } else { -1 }
}

pub spec fn Chart.means(self, cell: Cell, item: Item) -> Bool {
  @is_sound(cell) and item == @item(cell)
}

pub spec fn Chart.item(self, cell: Cell) -> Item {
  if address_in(cell) is some(at) { :object(@id(at)) } else { :int(cell) }
}

// The cell is an integer, or a reference to a block.
pub spec fn Chart.is_sound(self, cell: Cell) -> Bool {
  if address_in(cell) is some(at) { @is_block(at) }
}

pub spec fn Chart.all_mean(self, cells: [Cell], items: [Item]) -> Bool {
  cells.size == items.size and every i, cell in cells { @means(cell, items[i]) }
}

// A range of cells means the same range of items, and needs the width that those do.
pub proof fn range_means(chart: Chart, cells: [Cell], items: [Item], start: Int, end: Int) {
  require chart.all_mean(cells, items), 0 <= start <= end <= cells.size
  claim chart.all_mean(cells[start..end], items[start..end])
  claim narrowest(cells[start..end]) == least_width(:list, items[start..end])
}

pub proof fn widths_agree(chart: Chart, cells: [Cell], items: [Item]) {
  require chart.all_mean(cells, items)
  claim narrowest(cells) == least_width(:list, items)
}

pub proof fn inserted_means(chart: Chart, target: Int, at: Int, source: Int) {
  require chart.agrees_with_graph(target), chart.agrees_with_graph(source)
  claim chart.all_mean(
    inserted(chart.object(target).values, at, chart.object(source).values),
    inserted(chart.items(target), at, chart.items(source)),
  )
}

pub proof fn rest_means(chart: Chart, at: Int, start: Int, end: Int) {
  require chart.agrees_with_graph(at)
  claim chart.all_mean(
    without_range(chart.object(at).values, start, end),
    without_range(chart.items(at), start, end),
  )
}

// The blocks are between the registers and the top, and no two overlap.
pub spec fn Chart.is_orderly(self) -> Bool {
  @blocks.size == address_space
    and 4 <= @bottom() <= @top <= address_space
    and (every at: Int {
      if @is_block(at) { @bottom() <= at and at + 4 <= @end(at) <= @top }
    })
    and every a: Int {
      every b: Int {
        if @is_block(a) and @is_block(b) and a < b { @end(a) <= b }
      }
    }
}

// A walk from the bottom finds a block at each step.
pub spec fn Chart.has_no_holes(self) -> Bool {
  opaque
  @is_boundary(@bottom()) and every at: Int {
    if @is_block(at) { @is_boundary(@end(at)) }
  }
}

// Each id has one object, and its stubs lead upward to that.
pub spec fn Chart.leads_home(self, at: Int) -> Bool {
  @is_object(@home(at))
    and @id(@home(at)) == @id(at)
    and if @block(at) is :stub(id, stub) {
      stub.bytes >= 5 and stub.next > at and @is_block(stub.next) and @id(stub.next) == id
    } else {
      @home(at) == at
    }
}

pub spec fn Chart.agrees_with_graph(self, at: Int) -> Bool {
  @graph.objects.get(@id(at)) is some(node)
    and node.kind == @object(at).shape.kind()
    and @all_mean(@object(at).values, node.items)
}

pub spec fn Chart.is_valid(self) -> Bool {
  @is_orderly()
    and @has_no_holes()
    and @homes.size == @graph.objects.size
    and @all_mean(@registers, @graph.registers)
    and (every at: Int {
      if @is_block(at) { @leads_home(at) }
    })
    and every at: Int {
      if @is_object(at) { @agrees_with_graph(at) }
    }
}

pub spec fn has_registers(memory: [u8], cells: [Cell]) -> Bool {
  every i, cell in cells { cell_at(memory, 4 * i, 4) == cell }
}

pub spec fn Chart.has_stubs(self, memory: [u8]) -> Bool {
  @top <= memory.size <= address_space and every at: Int {
    if @block(at) is :stub(_, stub) { is_stub_at(memory, at) and link_at(memory, at) == stub.next }
  }
}

// The memory is as charted, whatever marks the collector has made.
pub spec fn Chart.matches(self, memory: [u8]) -> Bool {
  has_registers(memory, @registers)
    and @has_stubs(memory)
    and (every at: Int {
      if @is_object(at) { holds(memory, at, @object(at)) }
    })
    and every at: Int {
      if @block(at) is :stub(_, stub) { stub_bytes_at(memory, at) == stub.bytes }
    }
}

pub spec fn Chart.is_clean(self, memory: [u8]) -> Bool {
  every at: Int {
    if @is_object(at) { is_clean_at(memory, at) }
  }
}

// What's true of a heap between calls.
pub spec fn Chart.describes(self, memory: [u8], span: Span) -> Bool {
  @is_valid() and @spans(span) and @matches(memory) and @is_clean(memory)
}

pub spec fn Chart.spans(self, span: Span) -> Bool {
  span.bottom == @bottom() and span.top == @top and 0 < span.collected_top <= @top
}

pub spec fn Chart.with_register(self, register: Int, cell: Cell) -> Chart {
  if not 0 <= register < @registers.size { return self }
  Chart {
    ..self,
    graph: @graph.with_register(register, @item(cell)),
    registers: @registers.with_item_at(register, cell),
  }
}

spec fn Chart.with_block(self, at: Int, block: Block) -> Chart {
  if not 0 <= at < @blocks.size { return self }
  Chart { ..self, blocks: @blocks.with_item_at(at, block) }
}

// An object is rewritten where it is. Only the last one can change its size.
pub spec fn Chart.with_object(self, at: Int, now: Object, items: [Item]) -> Chart {
  Chart {
    ..@with_block(at, :object(@id(at), now)),
    graph: @graph.with_items(@id(at), items),
    top: @top - @end(at) + at + now.shape.bytes(),
  }
}

pub spec fn Chart.items(self, at: Int) -> [Item] {
  if @graph.objects.get(@id(at)) is some(node) { node.items } else { [] }
}

pub proof fn object_is_rewritten(chart: Chart, before: [u8], after: [u8], at: Int, items: [Item]) {
  spec now = object_at(after, at)
  spec next = chart.with_object(at, now, items)
  spec end = at + now.shape.bytes()

  require chart.is_valid(), chart.matches(before), chart.is_clean(before), chart.is_object(at)
  require end == chart.end(at) or chart.end(at) == chart.top
  require now.shape.kind() == chart.object(at).shape.kind()
  require chart.all_mean(now.values, items)
  require is_object(after, at), is_clean_at(after, at)
  require same_outside(before, after, at, max(end, chart.end(at)))

  claim next.is_valid() and next.matches(after) and next.is_clean(after)

  prove every other: Int {
    next.is_block(other) == chart.is_block(other) and next.id(other) == chart.id(other)
  }

  unfold chart.has_no_holes()
  unfold next.has_no_holes()
}

pub proof fn register_is_set(chart: Chart, before: [u8], after: [u8], register: Int, cell: Cell) {
  spec next = chart.with_register(register, cell)

  require chart.is_valid(), chart.matches(before), chart.is_clean(before)
  require 0 <= register < chart.registers.size, chart.is_sound(cell)
  require same_outside(before, after, 4 * register, 4 * register + 4)
  require cell_at(after, 4 * register, 4) == cell

  claim next.is_valid() and next.matches(after) and next.is_clean(after)

  unfold chart.has_no_holes()
  unfold next.has_no_holes()
}

// An object is copied to the top, and leaves a stub.
pub spec fn Chart.with_moved(self, at: Int) -> Chart {
  (id, bytes) = (@id(at), @end(at) - at)
  if not 0 <= id < @homes.size { return self }
  Chart {
    ..@with_block(@top, @block(at)).with_block(at, :stub(id, Stub { bytes, next: @top })),
    top: @top + bytes,
    homes: @homes.with_item_at(id, @top),
  }
}

pub proof fn object_is_moved(chart: Chart, before: [u8], copied: [u8], after: [u8], at: Int) {
  spec next = chart.with_moved(at)
  spec bytes = chart.end(at) - at

  require chart.is_valid(), chart.matches(before), chart.is_clean(before), chart.is_object(at)
  require bytes >= 5, is_copied(before, at, copied, chart.top, bytes)
  require same_outside(before, copied, chart.top, chart.top + bytes)
  require same_outside(copied, after, at, at + 5)
  require is_stub_at(after, at), link_at(after, at) == chart.top, stub_bytes_at(after, at) == bytes

  claim next.is_valid() and next.matches(after) and next.is_clean(after)

  object_is_copied(before, at, copied, chart.top, chart.object(at))
  prove is_clean_at(copied, chart.top) and is_clean_at(after, chart.top)
  prove chart.matches(copied) and chart.is_clean(copied)
  moved_chart_is_valid(chart, at)
  block_is_edited(chart, copied, after, at)
  prove every other: Int {
    other == at or other == chart.top or next.block(other) == chart.block(other)
  }

  prove next.block(chart.top) == chart.block(at) and not next.is_object(at)
  prove has_registers(after, next.registers) and next.has_stubs(after)
  prove every other: Int {
    if next.is_object(other) { holds(after, other, next.object(other)) }
  }

  prove next.matches(after)
  prove next.is_clean(after)
}

proof fn moved_chart_is_valid(chart: Chart, at: Int) {
  spec next = chart.with_moved(at)

  require chart.is_valid(), chart.is_object(at), chart.end(at) >= at + 5
  require chart.top + chart.end(at) - at <= address_space

  claim next.is_valid()

  prove chart.leads_home(at) and not chart.is_block(chart.top)
  prove every other: Int {
    other == at or other == chart.top or next.block(other) == chart.block(other)
  }

  prove next.block(chart.top) == chart.block(at)
    and next.end(at) == chart.end(at)
    and next.id(at) == chart.id(at)
  prove next.is_orderly()
  prove next.has_no_holes() by {
    unfold chart.has_no_holes()
    unfold next.has_no_holes()
  }

  prove every other: Int {
    if next.is_block(other) { next.leads_home(other) }
  } by {
    prove other == chart.top or chart.leads_home(other)
  }

  prove every other: Int {
    if next.is_object(other) { next.agrees_with_graph(other) }
  } by {
    prove chart.agrees_with_graph(if other == chart.top { at } else { other })
  }
}

// A new object is put at the top.
pub spec fn Chart.with_new(self, new: Object) -> Chart {
  Chart {
    ..@with_block(@top, :object(@homes.size, new)),
    graph: @graph.with_new(new.shape.kind(), zeros(new.values.size)),
    top: @top + new.shape.bytes(),
    homes: @homes + [@top],
  }
}

pub proof fn object_is_added(chart: Chart, before: [u8], after: [u8]) {
  spec new = object_at(after, chart.top)
  spec next = chart.with_new(new)

  require chart.is_valid(), chart.matches(before), chart.is_clean(before)
  require is_object(after, chart.top), is_clean_at(after, chart.top)
  require every value in new.values { value == 0 }
  require same_outside(before, after, chart.top, next.top)

  claim next.is_valid() and next.matches(after) and next.is_clean(after)

  prove every other: Int {
    other == chart.top or next.block(other) == chart.block(other)
  }

  unfold chart.has_no_holes()
  unfold next.has_no_holes()
}
