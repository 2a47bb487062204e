// Finds the objects that the registers can reach, and can then take its marks away again.
//
// An object's link is its mark, and its place in the queue of objects to scan. So no structure is
// too deep to collect.
import ./cell { Address, address_space, full_width }
import ./layout { Span }
import ./shape { Shape }
import ./spec/bytes { cell_at, cell_is_copied }
import ./spec/chart {
  Chart, has_registers, mark_is_harmless, marked_heap_can_be_walked, next_block, nothing_is_missed,
  values_are_live,
}
import ./spec/object as meaning { cells_are_values, is_held_at, link_at }

// No object has either address, since the first register is there.
const unmarked = 0
const end_of_queue = 1

// Marks each object that the registers can reach, and returns the bytes that those take.
pub fn mark(edit memory: [u8], span: Span, chart: ProofOnly<Chart>) -> Int {
  proved require chart.describes(memory, span)
  claim adds_marks(old memory, memory, chart) and chart.marks_the_live(memory)
  claim result == chart.live_bytes_below(chart.top)

  proof registers_are_cells(chart, memory)
  var queue: ProofOnly<List<Int>> = proof_only([])
  var next = mark_cells(edit memory, 0, span.bottom, end_of_queue, edit queue, chart)
  var live_bytes: Size = 0
  spec var scanned = range_list(0, chart.top).map(_ => 0)
  while next != end_of_queue {
    invariant adds_marks(old memory, memory, chart) and is_queue(memory, next, queue, chart)
    invariant every cell in chart.registers { chart.is_marked_cell(memory, cell) }
    invariant scanned.size == chart.top and live_bytes == scanned.sum()
    invariant every at, bytes in scanned {
      bytes == if is_scanned(memory, at, queue, chart) { chart.end(at) - at } else { 0 }
    }

    invariant every at: Int {
      if is_scanned(memory, at, queue, chart) {
        every cell in chart.object(at).values { chart.is_marked_cell(memory, cell) }
      }
    }

    decreases (1 << 56) - live_bytes

    prove queue.size > 0
      and next == queue[queue.size - 1]
      and chart.is_live(next)
      and scanned[next] == 0
    prove every bytes in scanned { 0 <= bytes <= address_space }
    prove 0 <= live_bytes <= address_space * scanned.size
    object = next
    shape = layout.shape_of(memory, object)
    live_bytes += shape.bytes()
    spec scanned = scanned.with_item_at(object, shape.bytes())
    next = scan(edit memory, object, shape, edit queue, chart)
  }

  proof {
    prove queue.size == 0
    nothing_is_missed(chart, memory)
    adds_up(chart, scanned, chart.top)
  }

  live_bytes
}

// Takes the object at the front of the queue off it, and adds the unmarked ones that it refers to.
// Returns the new front.
inline fn scan(
  edit memory: [u8],
  object: Address,
  shape: Shape,
  edit queue: ProofOnly<List<Int>>,
  chart: ProofOnly<Chart>,
) -> Address {
  proved require chart.is_valid(), chart.matches(memory), is_queue(memory, object, queue, chart)
  proved require chart.is_live(object), shape == chart.object(object).shape
  claim adds_marks(old memory, memory, chart) and is_queue(memory, result, queue, chart)
  claim every at: Int {
    is_scanned(memory, at, queue, chart)
      == (at == object or is_scanned(old memory, at, old queue, chart))
  }

  claim every cell in chart.object(object).values { chart.is_marked_cell(memory, cell) }

  proof {
    values_are_live(chart, object)
    cells_are_values(memory, object, chart.object(object))
  }

  (start, end) = layout.reference_cells(object, shape)
  queue = proof_only(queue[..queue.size - 1])
  mark_cells(edit memory, start, end, layout.link(memory, object), edit queue, chart)
}

// Adds the unmarked objects that these cells refer to at the front of a queue, and returns its new
// front.
fn mark_cells(
  edit memory: [u8],
  start: Size,
  end: Size,
  first: Address,
  edit queue: ProofOnly<List<Int>>,
  chart: ProofOnly<Chart>,
) -> Address {
  proved require chart.is_valid(), chart.matches(memory), is_queue(memory, first, queue, chart)
  proved require chart.has_no_header_in(start, end)
  proved require every at in start..end by 4 { chart.is_live_cell(cell_at(memory, at, 4)) }
  claim adds_marks(old memory, memory, chart) and is_queue(memory, result, queue, chart)
  claim every at: Int {
    is_scanned(memory, at, queue, chart) == is_scanned(old memory, at, old queue, chart)
  }

  claim every at in start..end by 4 { chart.is_marked_cell(memory, cell_at(old memory, at, 4)) }

  var front = first, at: Int = start
  while at < end {
    invariant start <= at <= end and (at - start) % 4 == 0
    invariant adds_marks(old memory, memory, chart) and is_queue(memory, front, queue, chart)

    invariant every done in start..at by 4 {
      chart.is_marked_cell(memory, cell_at(old memory, done, 4))
    }

    proof marks_are_not_in_cells(chart, old memory, memory, at)
    if layout.object_in(memory, layout.load_cell(memory, at), chart) is some(object) {
      front = enqueue(edit memory, object, front, edit queue, chart)
    }

    at += full_width
  }

  front
}

// Marks an object and puts it at the front of the queue, unless it's marked. Returns the front.
inline fn enqueue(
  edit memory: [u8],
  object: Address,
  front: Address,
  edit queue: ProofOnly<List<Int>>,
  chart: ProofOnly<Chart>,
) -> Address {
  proved require chart.is_valid(),
    chart.matches(memory),
    is_queue(memory, front, queue, chart),
    chart.is_live(object)
  claim adds_marks(old memory, memory, chart) and is_queue(memory, result, queue, chart)
  claim every at: Int {
    is_scanned(memory, at, queue, chart) == is_scanned(old memory, at, old queue, chart)
  }

  claim chart.is_marked(memory, object)

  if layout.link(memory, object) != unmarked { return front }
  layout.set_link(edit memory, object, front)
  proof mark_is_harmless(chart, old memory, memory, object)
  prove every at in queue {
    at != object and link_at(memory, at) == link_at(old memory, at)
  }

  queue = proof_only(queue + [object])
  object
}

proof fn marks_are_not_in_cells(chart: Chart, before: [u8], after: [u8], at: Int) {
  require chart.top <= before.size <= address_space
  require chart.differs_in_marks(before, after), chart.has_no_header_in(at, at + 4)
  claim cell_at(after, at, 4) == cell_at(before, at, 4)

  // None of its bytes is a link or a tag. A project that imports the package needs this step.
  prove every byte in at..at + 4 {
    not chart.is_object(byte) and not chart.is_object(byte - 1) and not chart.is_object(byte - 2)
  }

  // So it's a copy of itself.
  cell_is_copied(before, at, after, at, 4)
}

// The links lead from the front through each object in the queue, whose front is its last item.
spec fn is_queue(memory: [u8], front: Int, queue: [Int], chart: Chart) -> Bool {
  front == (queue.last() else end_of_queue)
    and (every i, at in queue {
      chart.is_live(at) and link_at(memory, at) == if i == 0 { end_of_queue } else { queue[i - 1] }
    })
    and every j in 0..queue.size {
      every i in 0..j { queue[i] != queue[j] }
    }
}

spec fn is_scanned(memory: [u8], at: Int, queue: [Int], chart: Chart) -> Bool {
  chart.is_marked(memory, at) and not queue.has(at)
}

// Some survivors have been marked, and that's all.
pub spec fn adds_marks(before: [u8], after: [u8], chart: Chart) -> Bool {
  chart.matches(after) and chart.differs_in_marks(before, after) and every at: Int {
    if chart.is_object(at) {
      is_held_at(after, at) == is_held_at(before, at)
        and if link_at(before, at) != 0 {
          link_at(after, at) != 0
        } else {
          link_at(after, at) == 0 or chart.is_live(at)
        }
    }
  }
}

pub proof fn registers_are_cells(chart: Chart, memory: [u8]) {
  require chart.is_valid(), has_registers(memory, chart.registers)
  claim every at in 0..chart.bottom() by 4 { chart.is_live_cell(cell_at(memory, at, 4)) }
}

proof fn adds_up(chart: Chart, sizes: [Int], count: Int) {
  require 0 <= count <= sizes.size, every at, bytes in sizes { bytes == chart.live_bytes_at(at) }
  claim sizes[..count].sum() == chart.live_bytes_below(count)
}

// An object that a register holds is in use, and any other is idle. Sliding clears the flags.
pub fn flag_held_objects(edit memory: [u8], span: Span, held: Bool, chart: ProofOnly<Chart>) {
  proved require chart.is_valid(), chart.spans(span), chart.matches(memory)
  claim chart.matches(memory) and chart.differs_in_marks(old memory, memory)
  claim every at: Int {
    if chart.is_object(at) {
      link_at(memory, at) == link_at(old memory, at)
        and is_held_at(memory, at)
          == if chart.is_held(at) { held } else { is_held_at(old memory, at) }
    }
  }

  for register in 0..span.bottom / full_width {
    invariant chart.matches(memory) and chart.differs_in_marks(old memory, memory)
    invariant every at: Int {
      if chart.is_object(at) {
        link_at(memory, at) == link_at(old memory, at)
          and is_held_at(memory, at)
            == if (any i in 0..register { chart.target(chart.registers[i]) == at }) {
              held
            } else {
              is_held_at(old memory, at)
            }
      }
    }

    cell = layout.load_cell(memory, register * full_width)
    prove cell == chart.registers[register]
    object = layout.object_in(memory, cell, chart) else continue
    spec before = memory
    layout.set_held(edit memory, object, held)
    proof mark_is_harmless(chart, before, memory, object)
  }
}

pub fn unmark(edit memory: [u8], span: Span, chart: ProofOnly<Chart>) {
  proved require chart.is_valid(),
    chart.spans(span),
    chart.matches(memory),
    chart.marks_the_live(memory)
  proved require every at: Int {
    if chart.is_object(at) and is_held_at(memory, at) { chart.is_held(at) }
  }

  claim chart.describes(memory, span) and chart.differs_in_marks(old memory, memory)

  flag_held_objects(edit memory, span, false, chart)

  var object = next_survivor(memory, span, span.bottom, chart)
  while object < span.top {
    invariant every at: Int {
      chart.is_marked(memory, at) == (chart.is_live(at) and at >= object)
    }

    invariant every at: Int {
      if chart.is_object(at) { not is_held_at(memory, at) }
    }

    decreases span.top - object

    end = object + layout.shape_of(memory, object).bytes()
    spec before = memory
    layout.set_link(edit memory, object, unmarked)
    proof {
      mark_is_harmless(chart, before, memory, object)
      next_block(chart, object)
      marked_heap_can_be_walked(chart, memory, end)
    }

    object = next_survivor(memory, span, end, chart)
  }
}

// The first marked object at or above this address, or the top if there's none.
pub inline fn next_survivor(memory: [u8], span: Span, from: Size, chart: ProofOnly<Chart>) -> Size {
  proved require chart.is_valid(),
    chart.spans(span),
    chart.is_boundary(from),
    chart.can_walk(memory, from)
  claim chart.is_gap(from, result) and (result == span.top or chart.is_live(result))

  var at = from
  while at < span.top and (layout.link(memory, at) == unmarked or layout.is_stub(memory, at)) {
    // No survivor has been passed over.
    invariant chart.is_gap(from, at)
    decreases span.top - at

    at += layout.bytes_of(memory, at)
  }

  at
}
