// Rewrites an object in another form, over its own bytes.
import ./cell { Width, width_for }
import ./layout { item_at, load_cell, store_cell }
import ./shape { ListShape, Shape }

// The narrowest cells that would hold all of a list's items.
pub fn narrowest_width(memory: [u8], object: Int, list: ListShape) -> Width {
  var width: Width = 1
  for index in 0..list.size {
    if width == list.width { break }
    width = max(width, width_for(load_cell(memory, item_at(object, index, list.width), list.width)))
  }

  width
}

// Moves an object down, or leaves it where it is, in a form that's no larger.
pub fn shrink(edit memory: [u8], from: Int, to: Int, before: Shape, after: Shape) {
  if before is :list(wide) and after is :list(narrow) and narrow.width < wide.width {
    // This goes forward, since each item lands at or below where it was.
    for index in 0..wide.size {
      cell = load_cell(memory, item_at(from, index, wide.width), wide.width)
      store_cell(edit memory, item_at(to, index, narrow.width), cell, narrow.width)
    }
  } else {
    memory.copy_items(from, to, after.bytes())
  }

  layout.write_header(edit memory, to, after)
}

// Spreads an object into the free bytes above it.
pub fn expand(edit memory: [u8], object: Int, before: Shape, after: Shape) {
  if before is :list(narrow) and after is :list(wide) and narrow.width < wide.width {
    // This goes backward, since each item lands at or above where it was.
    for index in reverse 0..narrow.size {
      cell = load_cell(memory, item_at(object, index, narrow.width), narrow.width)
      store_cell(edit memory, item_at(object, index, wide.width), cell, wide.width)
    }
  }

  layout.write_header(edit memory, object, after)
}
