// A sliding collector that works inside the heap's own bytes.
//
// It marks what the registers can reach, and gives up there if that leaves too little room.
// Otherwise it gives each survivor a new address, updates the references, and slides the survivors
// down. An object's link is its mark, then its place in the queue of objects to scan, and then its
// new address, so no structure is too deep to collect.
import ./cell { address_in, reference_to }
import ./layout
import ./shape { cell_bytes }

// No object has either address, since the first register is there.
const unmarked = 0
const end_of_queue = 1

// Where the objects are. The registers are below them, and the free bytes are above.
pub data Span { bottom: Size, top: Size }

pub data NoRoom { missing: Int }

// Frees at least this many bytes, or else fails and leaves every byte as it was.
pub fn collect(edit memory: [u8], edit span: Span, room: Size) fails NoRoom {
  needed = span.bottom + mark(edit memory, span) + room
  if needed > memory.size {
    unmark(edit memory, span)
    fail NoRoom { missing: needed - memory.size }
  }

  top = assign_addresses(edit memory, span)
  update_references(edit memory, span)
  slide(edit memory, span)
  span.top = top
}

// Marks each object that the registers can reach, and returns the bytes that those take.
fn mark(edit memory: [u8], span: Span) -> Int {
  var next = mark_cells(edit memory, 0, span.bottom, end_of_queue), live_bytes = 0
  while next != end_of_queue {
    object = next
    live_bytes += layout.shape_of(memory, object).bytes()
    (start, end) = layout.reference_cells(memory, object)
    next = mark_cells(edit memory, start, end, layout.link(memory, object))
  }

  live_bytes
}

// Adds the unmarked objects that these cells refer to at the front of a queue, and returns its new
// front.
fn mark_cells(edit memory: [u8], start: Int, end: Int, queue: Int) -> Int {
  var front = queue
  for at in start..end by cell_bytes {
    object = address_in(layout.load_cell(memory, at)) else continue
    if layout.link(memory, object) == unmarked {
      layout.set_link(edit memory, object, front)
      front = object
    }
  }

  front
}

fn unmark(edit memory: [u8], span: Span) {
  each_survivor(edit memory, span, (edit bytes, object) => {
    layout.set_link(edit bytes, object, unmarked)
  })
}

// Sets each survivor's link to where it will go, and returns where the last one will end.
fn assign_addresses(edit memory: [u8], span: Span) -> Int {
  var next = span.bottom
  each_survivor(edit memory, span, (edit bytes, object) => {
    layout.set_link(edit bytes, object, next)
    next += layout.shape_of(bytes, object).bytes()
  })

  next
}

fn update_references(edit memory: [u8], span: Span) {
  update_cells(edit memory, 0, span.bottom)
  each_survivor(edit memory, span, (edit bytes, object) => {
    (start, end) = layout.reference_cells(bytes, object)
    update_cells(edit bytes, start, end)
  })
}

fn update_cells(edit memory: [u8], start: Int, end: Int) {
  for at in start..end by cell_bytes {
    object = address_in(layout.load_cell(memory, at)) else continue
    layout.store_cell(edit memory, at, reference_to(layout.link(memory, object)))
  }
}

fn slide(edit memory: [u8], span: Span) {
  each_survivor(edit memory, span, (edit bytes, object) => {
    to = layout.link(bytes, object)
    bytes.copy_items(object, to, layout.shape_of(bytes, object).bytes())
    layout.set_link(edit bytes, to, unmarked)
  })
}

// Visits the marked objects from the lowest up. A visit may overwrite its object.
inline fn each_survivor(edit memory: [u8], span: Span, visit: fn(edit [u8], Int)) {
  var object: Int = span.bottom
  while object < span.top {
    next = object + layout.shape_of(memory, object).bytes()
    if layout.link(memory, object) != unmarked { visit(edit memory, object) }
    object = next
  }
}
