// Grows an object that's too small for a write, so that the write can then be made in place.
//
// Only the last object can grow where it is. Any other is first copied to the top of the heap, and
// leaves a stub that leads there.
import ./cell { Address, Width, address_space }
import ./layout { Span }
import ./report { Report, has_run }
import ./reshape
import ./shape { Index, ListShape, PackedShape, Shape }
import ./spec/bytes { bit_at, same_outside }
import ./spec/chart { Chart, object_is_moved, object_is_rewritten }
import ./spec/object as meaning {
  can_grow_to, count_in, has_shape, is_clean_at, object_at, shape_at,
}

// `index` is the last one that's written, which may be past the end of a list or a text. `width` is
// the narrowest that holds the values.
pub data Write { object: Address, index: Index, width: Width }

pub spec fn Write.is_valid(self, chart: Chart) -> Bool {
  was = chart.object(@object)
  chart.is_object(@object) and (was.shape is :list(_) | :text(_) or @index < was.values.size)
}

// The object is a packed record that already has a cell for the field.
pub spec fn Write.is_stored(self, chart: Chart) -> Bool {
  chart.object(@object).bitmap.get(@index) else false
}

// The object at this address needn't grow for the write.
pub spec fn Write.has_place_at(self, memory: [u8], at: Int) -> Bool {
  match shape_at(memory, at) {
    :list(list) => @index < list.capacity and @width <= list.width
    :text(text) => @index < text.capacity
    :record(_) => true
    :packed(_) => bit_at(memory, at + 4, @index)
  }
}

pub spec fn Write.has_room(self, chart: Chart, heap_bytes: Int) -> Bool {
  start = if chart.end(@object) == chart.top { Int(@object) } else { chart.top }
  start + chart.object(@object).shape.holding(@index, @width).bytes() <= heap_bytes
}

pub fn has_room(memory: [u8], span: Span, write: Write, chart: ProofOnly<Chart>) -> Bool {
  proved require chart.describes(memory, span), write.is_valid(chart)
  claim result == write.has_room(chart, memory.size)

  before = layout.shape_of(memory, write.object)
  destination(span, write.object, before) + before.holding(write.index, write.width).bytes()
    <= memory.size
}

// Grows the object, which still reads the same, and returns its address. There has to be room.
pub fn grow(
  edit memory: [u8],
  edit span: Span,
  write: Write,
  edit report: Report,
  edit chart: ProofOnly<Chart>,
) -> Address {
  spec id = (old chart).id(write.object)
  proved require chart.describes(memory, span),
    write.is_valid(chart),
    not write.is_stored(chart),
    write.has_room(chart, memory.size)
  claim chart.describes(memory, span) and chart.is_object(result) and chart.id(result) == id
  claim chart.graph == (old chart).graph and write.has_place_at(memory, result)
  claim has_run(report, old report, none)
  claim if (old chart).object(write.object).shape is :packed(was) {
    chart.object(result).shape == :record(was.fields)
      or (chart.object(result).shape is :packed(now)
        and now.stored == was.stored + 1
        and chart.end(result) == span.top
        and result + 4 + 4 * was.fields > memory.size)
  }

  before = layout.shape_of(memory, write.object)
  needed = before.holding(write.index, write.width)
  to = destination(span, write.object, before)
  prove before.bytes() <= needed.bytes() and to + needed.bytes() <= memory.size
  prove before.bytes() >= 5 and write.suits(before, needed)
  free_bytes: Size = memory.size - to - needed.bytes()
  after = if needed is :packed(packed) {
    whole_if_it_fits(packed, free_bytes)
  } else if needed.as_list()?.capacity != before.as_list()?.capacity {
    needed.changed_as_list(list => with_spare(list, free_bytes, span.collected_top, memory.size))
  } else {
    needed
  }

  prove to + after.bytes() <= memory.size and write.suits(before, after)
  if to != write.object {
    move_to_top(edit memory, write.object, to, before.bytes(), edit chart)
  }

  prove chart.is_object(to) and chart.id(to) == id and chart.end(to) == chart.top
  prove chart.agrees_with_graph(to) and chart.object(to) == (old chart).object(write.object)

  spec ungrown = memory
  expand_for(edit memory, Write { ..write, object: to }, before, after)
  spec items = chart.items(to)
  proof object_is_rewritten(chart, ungrown, memory, to, items)
  chart = proof_only(chart.with_object(to, object_at(memory, to), items))

  report.count_growth(before, after)
  span.top = to + after.bytes()
  to
}

fn destination(span: Span, object: Address, shape: Shape) -> Int {
  if object + shape.bytes() == span.top { object } else { span.top }
}

// A full list or text grows by about half, so that pushes take constant time on average. But that's
// only a convenience, so it never collects for that, and takes at most half of the free bytes.
//
// If the last collection kept more bytes than it left free, the growth is scaled down by that
// ratio. So all can grow in turn, and leave the half of those free bytes that a collection may aim
// for. If they took more, the next to grow would have them trimmed, and they'd all have to grow
// again.
fn with_spare(list: ListShape, free_bytes: Size, kept_bytes: Size, heap_bytes: Size) -> ListShape {
  proved require Shape.list(list).bytes() + free_bytes <= address_space,
    0 < kept_bytes <= heap_bytes <= address_space
  claim Shape.list(result).bytes() <= Shape.list(list).bytes() + free_bytes
  claim result.size == list.size and result.width == list.width and result.capacity >= list.capacity

  share = list.capacity * min(heap_bytes - kept_bytes, kept_bytes) / kept_bytes / 2
  ListShape { ..list, capacity: list.capacity + min(share + 3, free_bytes / 2 / list.width) }
}

// A whole record never has to grow again. That too is only a convenience, so it never collects for
// that.
fn whole_if_it_fits(least: PackedShape, free_bytes: Size) -> Shape {
  (packed, whole) = (Shape.packed(least), Shape.record(least.fields))
  if whole.bytes() <= packed.bytes() + free_bytes { whole } else { packed }
}

fn move_to_top(
  edit memory: [u8],
  object: Address,
  top: Size,
  bytes: Int,
  edit chart: ProofOnly<Chart>,
) {
  proved require chart.is_valid(),
    chart.matches(memory),
    chart.is_clean(memory),
    chart.is_object(object)
  proved require top == chart.top,
    bytes == chart.end(object) - object,
    5 <= bytes <= memory.size - top
  claim chart == (old chart).with_moved(object)
  claim chart.is_valid() and chart.matches(memory) and chart.is_clean(memory)

  memory.copy_items(object, top, bytes)
  spec copied = memory
  layout.leave_stub(edit memory, object, bytes, top)
  proof object_is_moved(chart, old memory, copied, memory, object)
  chart = proof_only(chart.with_moved(object))
}

fn expand_for(edit memory: [u8], write: Write, before: Shape, after: Shape) {
  spec was = object_at(old memory, write.object)
  proved require has_shape(memory, write.object, before),
    write.object + after.bytes() <= memory.size
  proved require before is :list(_) | :text(_) or write.index < count_in(before),
    write.suits(before, after)
  proved require if after is :packed(_) { not bit_at(memory, write.object + 4, write.index) }
  proved require is_clean_at(memory, write.object)
  claim has_shape(memory, write.object, after)
  claim object_at(memory, write.object).values == was.values
  claim write.has_place_at(memory, write.object)
  claim is_clean_at(memory, write.object)
  claim same_outside(old memory, memory, write.object, write.object + after.bytes())

  if before is :packed(packed) and after is :packed(_) {
    reshape.add_cell(edit memory, write.object, packed, write.index)
  } else {
    reshape.expand(edit memory, write.object, before, after)
  }
}

// The object can grow to this form, which has a place for the write.
spec fn Write.suits(self, before: Shape, after: Shape) -> Bool {
  (can_grow_to(before, after) or (after is :packed(_) and after == before.holding(@index, @width)))
    and (if after is :list(list) { @index < list.capacity and @width <= list.width })
    and if after is :text(text) { @index < text.capacity }
}
