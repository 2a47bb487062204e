// Moves runs of items within and between lists or texts, in the forms that those have.
import ./cell { Address, Cell }
import ./layout { item_at }
import ./shape { Shape }
import ./spec/bytes { same_outside }
import ./spec/graph { without_range }
import ./spec/object as meaning { is_object, is_rewritten, object_at, value_at }

// Drops the items from `start` up to `end`. The last cells become spare capacity.
pub fn remove(edit memory: [u8], object: Address, start: Size, end: Size) {
  spec was = object_at(old memory, object)
  proved require is_object(memory, object),
    was.shape.kind().is_sequence(),
    start <= end <= was.values.size
  claim is_rewritten(
    old memory,
    memory,
    object,
    was.with_items(without_range(was.values, start, end)),
  )

  size = layout.size_of(memory, object)
  gap = Position { object, shape: layout.shape_of(memory, object), index: start }
  move_cells(edit memory, Position { ..gap, index: end }, gap, size - end)
  layout.set_size(edit memory, object, size - (end - start))
}

// Where a run of items starts, in a list or a text.
data Position { object: Address, shape: Shape, index: Size }

fn Position.address(self) -> Int { item_at(@object, @index, @shape.width()) }

// Copies items between cells of one width. The two runs may overlap.
fn move_cells(edit memory: [u8], from: Position, to: Position, count: Size) {
  proved require from.has_cells(memory, count), to.has_cells(memory, count)
  proved require from.shape.kind() == to.shape.kind(), from.shape.width() == to.shape.width()
  claim is_run_copied(old memory, from, memory, to, count)

  memory.copy_items(from.address(), to.address(), count * to.shape.width())
}

spec fn Position.end(self, count: Int) -> Int { @address() + count * @shape.width() }

spec fn Position.has_cells(self, memory: [u8], count: Int) -> Bool {
  @shape.kind().is_sequence() and @end(count) <= memory.size <= 65_536
}

spec fn Position.value(self, memory: [u8], index: Int) -> Cell {
  value_at(memory, @object, @shape, index)
}

// The items at `to` read as those at `from` did, and nothing else has changed.
spec fn is_run_copied(before: [u8], from: Position, after: [u8], to: Position, count: Int) -> Bool {
  same_outside(before, after, to.address(), to.end(count))
    and every index in to.index..to.index + count {
      to.value(after, index) == from.value(before, index - to.index + from.index)
    }
}
