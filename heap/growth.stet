// Makes a write that its object is too small for.
//
// Only the last object can grow where it is. Any other is first copied to the top of the heap, and
// leaves a stub that leads there.
import ./cell { Address, Cell }
import ./layout { Span }
import ./report { Report }
import ./reshape
import ./shape { Shape }

// An index that's just past the end of a list adds an item.
pub data Write { object: Address, index: Size, cell: Cell }

pub fn has_room(memory: [u8], span: Span, write: Write) -> Bool {
  before = layout.shape_of(memory, write.object)
  destination(span, write.object, before) + before.holding(write.index, write.cell).bytes()
    <= memory.size
}

// Grows the object, makes the write, and returns the object's address. There has to be room.
pub fn grow_and_write(
  edit memory: [u8],
  edit span: Span,
  write: Write,
  edit report: Report,
) -> Int {
  before = layout.shape_of(memory, write.object)
  needed = before.holding(write.index, write.cell)
  to = destination(span, write.object, before)
  after = with_spare(before, needed, memory.size - to - needed.bytes())

  if to != write.object {
    memory.copy_items(write.object, to, before.bytes())
    layout.leave_stub(edit memory, write.object, before.bytes(), to)
  }

  reshape.expand(edit memory, to, before, after)
  if not layout.try_write(edit memory, to, write.index, write.cell) {
    panic("an object that has grown for a write can hold it")
  }

  report.count_growth(before, after)
  span.top = to + after.bytes()
  to
}

fn destination(span: Span, object: Address, shape: Shape) -> Int {
  if object + shape.bytes() == span.top { object } else { span.top }
}

// A full list grows by about half, so that pushes take constant time on average. But that's only a
// convenience, so it never collects for that, and takes at most half of the free bytes.
fn with_spare(before: Shape, needed: Shape, free_bytes: Size) -> Shape {
  :list(list) = needed else return needed
  if before is :list(was) and was.capacity == list.capacity { return needed }
  spare = min(list.size / 2 + 3, free_bytes / 2 / list.width)
  :list(shape.ListShape { ..list, capacity: list.capacity + spare })
}
