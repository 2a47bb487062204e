// Which objects survive a collection, and what a walk over them relies on.
part of chart

pub spec fn Chart.is_held(self, at: Int) -> Bool {
  any cell in @registers { @target(cell) == at }
}

spec fn is_in(set: [Bool], at: Int) -> Bool { set.get(at) else false }

spec fn Chart.covers(self, set: [Bool], cells: [Cell]) -> Bool {
  every cell in cells { address_in(cell) is none or is_in(set, @target(cell)) }
}

// This set of addresses has all that the registers refer to, and all that its own objects do.
spec fn Chart.is_closed(self, set: [Bool]) -> Bool {
  @covers(set, @registers) and every at: Int {
    if @is_object(at) and is_in(set, at) { @covers(set, @object(at).values) }
  }
}

// An object can be reached if no such set leaves it out.
pub spec fn Chart.is_live(self, at: Int) -> Bool {
  opaque

  claim if result { @is_object(at) }

  @is_object(at) and every set: List<Bool> {
    if @is_closed(set) { is_in(set, at) }
  }
}

pub spec fn Chart.is_live_cell(self, cell: Cell) -> Bool {
  @is_sound(cell) and (address_in(cell) is none or @is_live(@target(cell)))
}

pub proof fn registers_are_live(chart: Chart) {
  require chart.is_valid()
  claim every cell in chart.registers { chart.is_live_cell(cell) }
}

pub proof fn values_are_live(chart: Chart, at: Int) {
  require chart.is_valid(), chart.is_live(at)
  claim every cell in chart.object(at).values { chart.is_live_cell(cell) }
}

pub spec fn Chart.is_marked(self, memory: [u8], at: Int) -> Bool {
  @is_object(at) and link_at(memory, at) != 0
}

pub spec fn Chart.is_marked_cell(self, memory: [u8], cell: Cell) -> Bool {
  address_in(cell) is none or @is_marked(memory, @target(cell))
}

pub spec fn Chart.marks_the_live(self, memory: [u8]) -> Bool {
  every at: Int { @is_marked(memory, at) == @is_live(at) }
}

pub spec fn Chart.has_flags(self, memory: [u8]) -> Bool {
  every at: Int {
    if @is_object(at) { is_held_at(memory, at) == @is_held(at) }
  }
}

// Marks that lead only to other marks have missed nothing.
pub proof fn nothing_is_missed(chart: Chart, memory: [u8]) {
  require chart.is_valid()
  require every cell in chart.registers { chart.is_marked_cell(memory, cell) }
  require every at: Int {
    if chart.is_marked(memory, at) {
      every cell in chart.object(at).values { chart.is_marked_cell(memory, cell) }
    }
  }

  claim every at: Int {
    if chart.is_live(at) { chart.is_marked(memory, at) }
  }

  set = range_list(0, address_space).map(at => chart.is_marked(memory, at))
  prove chart.is_closed(set)
}

pub spec fn Chart.live_bytes_at(self, at: Int) -> Int {
  if @is_live(at) { @end(at) - at } else { 0 }
}

// The bytes that the survivors below this address take, in the forms that they have now.
pub spec fn Chart.live_bytes_below(self, at: Int) -> Int {
  if at <= 0 { 0 } else { @live_bytes_below(at - 1) + @live_bytes_at(at - 1) }
}

// Only the links and the tags of objects have changed.
pub spec fn Chart.differs_in_marks(self, before: [u8], after: [u8]) -> Bool {
  after.size == before.size and every at in 0..after.size {
    after[at] == before[at] or @is_object(at) or @is_object(at - 1) or @is_object(at - 2)
  }
}

// Once the marks are gone, every byte is as it was.
pub proof fn nothing_has_changed(chart: Chart, before: [u8], after: [u8]) {
  require chart.differs_in_marks(before, after)
  require chart.matches(before), chart.is_clean(before), chart.matches(after), chart.is_clean(after)
  claim after == before
}

// An object's link or flag is written.
pub proof fn mark_is_harmless(chart: Chart, before: [u8], after: [u8], at: Int) {
  require chart.is_valid(), chart.matches(before), chart.is_object(at)
  require same_outside(before, after, at, at + 3), tag_at(after, at) == tag_at(before, at)
  claim chart.matches(after) and chart.differs_in_marks(before, after)
  claim every other: Int {
    if chart.is_object(other) and other != at {
      link_at(after, other) == link_at(before, other)
        and is_held_at(after, other) == is_held_at(before, other)
    }
  }

  object_is_copied(before, at, after, at, chart.object(at))
}

// These bytes are no block's link or tag.
pub spec fn Chart.has_no_header_in(self, start: Int, end: Int) -> Bool {
  0 <= start <= end <= @top and (end - start) % 4 == 0 and every at: Int {
    if @is_block(at) { at + 3 <= start or end <= at }
  }
}

// There's no survivor from `start` up to `end`, which is where a block starts or the last one ends.
pub spec fn Chart.is_gap(self, start: Int, end: Int) -> Bool {
  start <= end <= @top and @is_boundary(end) and every at in start..end { not @is_live(at) }
}

// A walk that gets to this garbage can tell what it is, and steps over no survivor.
pub spec fn Chart.can_skip(self, memory: [u8], at: Int) -> Bool {
  if is_stub_at(memory, at) {
    @end(at) >= at + 5
      and stub_bytes_at(memory, at) > 0
      and @is_gap(at, at + stub_bytes_at(memory, at))
  } else {
    @is_object(at) and holds(memory, at, @object(at)) and link_at(memory, at) == 0
  }
}

pub spec fn Chart.can_walk(self, memory: [u8], from: Int) -> Bool {
  @top <= memory.size <= address_space and every at: Int {
    if @is_block(at) and from <= at {
      if @is_live(at) {
        link_at(memory, at) != 0 and not is_stub_at(memory, at)
      } else {
        @can_skip(memory, at)
      }
    }
  }
}

pub proof fn marked_heap_can_be_walked(chart: Chart, memory: [u8], from: Int) {
  require chart.is_valid(), chart.matches(memory)
  require every at: Int {
    if from <= at { chart.is_marked(memory, at) == chart.is_live(at) }
  }

  claim chart.can_walk(memory, from)
}

// One block starts where the last one ends.
pub proof fn next_block(chart: Chart, at: Int) {
  require chart.is_valid(), chart.is_block(at)
  claim chart.is_gap(at + 1, chart.end(at))
}

// Writing within one block, or within the registers at 0, leaves the other blocks alone.
pub proof fn block_is_edited(chart: Chart, before: [u8], after: [u8], at: Int) {
  require chart.is_valid(), at == 0 or chart.is_block(at)
  require same_outside(before, after, at, if at == 0 { chart.bottom() } else { chart.end(at) })
  claim every other: Int {
    if chart.is_block(other) and other != at {
      link_at(after, other) == link_at(before, other)
        and is_stub_at(after, other) == is_stub_at(before, other)
        and is_held_at(after, other) == is_held_at(before, other)
        and if chart.can_skip(before, other) { chart.can_skip(after, other) }
    }
  }
}
