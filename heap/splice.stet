// Moves runs of items within and between lists or texts, in the forms that those have.
import ./cell { Address, Cell, Width }
import ./layout { item_at, load_cell, store_cell }
import ./reshape
import ./shape { Shape }
import ./spec/bytes { fits, same_outside }
import ./spec/graph { inserted, without_range }
import ./spec/object as meaning {
  has_values, is_object, is_rewritten, narrowest, object_at, value_at,
}

// Puts all of the source's items into the target, which has the capacity for them.
pub fn insert(edit memory: [u8], target: Address, at: Size, source: Address) {
  spec was = object_at(old memory, target)
  spec other = object_at(old memory, source)
  proved require is_object(memory, target), is_object(memory, source), at <= was.values.size
  proved require source == target
    or source + other.shape.bytes() <= target
    or target + was.shape.bytes() <= source
  proved require can_take(was.shape, other.shape, other.values)
  proved require was.shape.as_list() is some(list)
    and was.values.size + other.values.size <= list.capacity
  claim is_rewritten(
    old memory,
    memory,
    target,
    was.with_items(inserted(was.values, at, other.values)),
  )

  (size, count) = (layout.size_of(memory, target), layout.size_of(memory, source))
  from = Position { object: source, shape: layout.shape_of(memory, source), index: 0 }
  gap = Position { object: target, shape: layout.shape_of(memory, target), index: at }

  // If the target is its own source, the later items move past its end, and so overwrite none.
  move_cells(edit memory, gap, Position { ..gap, index: at + count }, size - at)
  prove every index, value in other.values { from.value(memory, index) == value }
  copy_run(edit memory, from, gap, count)

  // The earlier items are untouched, and then come the source's, and then the later ones.
  proof {
    prove every index in 0..at { gap.value(memory, index) == was.values[index] }
    prove every index in at..at + count { gap.value(memory, index) == other.values[index - at] }
    prove every index in at + count..size + count {
      gap.value(memory, index) == was.values[index - count]
    }

    prove has_values(memory, target, was.shape, inserted(was.values, at, other.values))
  }

  layout.set_size(edit memory, target, size + count)
}

// Drops the items from `start` up to `end`. The last cells become spare capacity.
pub fn remove(edit memory: [u8], object: Address, start: Size, end: Size) {
  spec was = object_at(old memory, object)
  proved require is_object(memory, object),
    was.shape.kind().is_sequence(),
    start <= end <= was.values.size
  claim is_rewritten(
    old memory,
    memory,
    object,
    was.with_items(without_range(was.values, start, end)),
  )

  size = layout.size_of(memory, object)
  gap = Position { object, shape: layout.shape_of(memory, object), index: start }
  move_cells(edit memory, Position { ..gap, index: end }, gap, size - end)
  layout.set_size(edit memory, object, size - (end - start))
}

// Overwrites all the items of one object with those of another, from `start` on.
pub fn fill(edit memory: [u8], target: Address, source: Address, start: Size) {
  spec was = object_at(old memory, target)
  spec other = object_at(old memory, source)
  spec end = start + was.values.size
  proved require is_object(memory, target),
    is_object(memory, source),
    source + other.shape.bytes() <= target
  proved require end <= other.values.size,
    can_take(was.shape, other.shape, other.values[start..end])
  claim is_rewritten(old memory, memory, target, was.with_items(other.values[start..end]))

  count = layout.size_of(memory, target)
  from = Position { object: source, shape: layout.shape_of(memory, source), index: start }
  to = Position { object: target, shape: layout.shape_of(memory, target), index: 0 }
  copy_run(edit memory, from, to, count)
}

// The narrowest cells that a range of a list's or a text's items could have.
pub fn width_needed(memory: [u8], object: Address, start: Size, end: Size) -> Width {
  spec found = object_at(memory, object)
  proved require is_object(memory, object),
    found.shape.kind().is_sequence(),
    start <= end <= found.values.size
  claim result == if found.shape is :text(_) { 1 } else { narrowest(found.values[start..end]) }

  :list(list) = layout.shape_of(memory, object) else return 1
  reshape.narrowest_width(memory, object, list, start, end)
}

// Where a run of items starts, in a list or a text.
data Position { object: Address, shape: Shape, index: Size }

fn Position.address(self) -> Int { item_at(@object, @index, @shape.width()) }

// Copies items, into cells that may be wider or narrower than their own.
fn copy_run(edit memory: [u8], from: Position, to: Position, count: Size) {
  proved require from.has_cells(memory, count),
    to.has_cells(memory, count),
    from.shape.kind() == to.shape.kind()
  proved require if from.shape.width() != to.shape.width() {
    (from.end(count) <= to.address() or to.end(count) <= from.address())
      and every index in from.index..from.index + count {
        fits(from.value(memory, index), to.shape.width())
      }
  }

  claim is_run_copied(old memory, from, memory, to, count)

  (from_width, to_width) = (from.shape.width(), to.shape.width())
  if from_width == to_width {
    move_cells(edit memory, from, to, count)
    return
  }

  for done in 0..count {
    invariant is_run_copied(old memory, from, memory, to, done)

    cell = load_cell(memory, item_at(from.object, from.index + done, from_width), from_width)
    store_cell(edit memory, item_at(to.object, to.index + done, to_width), cell, to_width)
  }
}

// Copies items between cells of one width. The two runs may overlap.
fn move_cells(edit memory: [u8], from: Position, to: Position, count: Size) {
  proved require from.has_cells(memory, count), to.has_cells(memory, count)
  proved require from.shape.kind() == to.shape.kind(), from.shape.width() == to.shape.width()
  claim is_run_copied(old memory, from, memory, to, count)

  memory.copy_items(from.address(), to.address(), count * to.shape.width())
}

// The target's cells can hold these values of the source's.
spec fn can_take(target: Shape, source: Shape, values: [Cell]) -> Bool {
  match target {
    :list(list) => source is :list(_) and narrowest(values) <= list.width
    :text(_) => source is :text(_)
    :record(_) | :packed(_) => false
  }
}

spec fn Position.end(self, count: Int) -> Int { @address() + count * @shape.width() }

spec fn Position.has_cells(self, memory: [u8], count: Int) -> Bool {
  @shape.kind().is_sequence() and @end(count) <= memory.size <= 65_536
}

spec fn Position.value(self, memory: [u8], index: Int) -> Cell {
  value_at(memory, @object, @shape, index)
}

// The items at `to` read as those at `from` did, and nothing else has changed.
spec fn is_run_copied(before: [u8], from: Position, after: [u8], to: Position, count: Int) -> Bool {
  same_outside(before, after, to.address(), to.end(count))
    and every index in to.index..to.index + count {
      to.value(after, index) == from.value(before, index - to.index + from.index)
    }
}
