// A sliding collector that works inside the heap's own bytes.
//
// It marks what the registers can reach, and gives up there if that leaves too little room.
// Otherwise it gives each survivor a new address, updates the references, and slides the survivors
// down. An object's link is its mark, then its place in the queue of objects to scan, and then its
// new address, so no structure is too deep to collect.
import ./cell { reference_to }
import ./growth { Write }
import ./layout { Span }
import ./shape { cell_bytes }

// No object has either address, since the first register is there.
const unmarked = 0
const end_of_queue = 1

// What a collection is for.
pub type Request = room(Size) | write(Write)

pub data NoRoom { missing: Int }

// Makes room for a request, or else fails and leaves every byte as it was. The object that a write
// is waiting for ends up last, so it needs only the bytes that it grows by, and none for a copy.
pub fn collect(edit memory: [u8], edit span: Span, request: Request) fails NoRoom {
  needed = span.bottom + mark(edit memory, span) + requested_bytes(memory, request)
  if needed > memory.size {
    unmark(edit memory, span)
    fail NoRoom { missing: needed - memory.size }
  }

  growing = if request is :write(write) { some(write.object) } else { none }
  assign_addresses(edit memory, span, growing)
  update_references(edit memory, span)
  span.top = slide(edit memory, span, growing)
}

fn requested_bytes(memory: [u8], request: Request) -> Int {
  match request {
    :room(bytes) => bytes
    :write(write) => {
      before = layout.shape_of(memory, write.object)
      before.holding(write.index).bytes() - before.bytes()
    }
  }
}

// Marks each object that the registers can reach, and returns the bytes that those take.
fn mark(edit memory: [u8], span: Span) -> Int {
  var next = mark_cells(edit memory, 0, span.bottom, end_of_queue), live_bytes = 0
  while next != end_of_queue {
    object = next
    live_bytes += layout.shape_of(memory, object).bytes()
    (start, end) = layout.reference_cells(memory, object)
    next = mark_cells(edit memory, start, end, layout.link(memory, object))
  }

  live_bytes
}

// Adds the unmarked objects that these cells refer to at the front of a queue, and returns its new
// front.
fn mark_cells(edit memory: [u8], start: Int, end: Int, queue: Int) -> Int {
  var front = queue
  for at in start..end by cell_bytes {
    object = layout.object_in(memory, layout.load_cell(memory, at)) else continue
    if layout.link(memory, object) == unmarked {
      layout.set_link(edit memory, object, front)
      front = object
    }
  }

  front
}

fn unmark(edit memory: [u8], span: Span) {
  each_survivor(edit memory, span, (edit bytes, object) => {
    layout.set_link(edit bytes, object, unmarked)
  })
}

// Sets each survivor's link to where it will go.
fn assign_addresses(edit memory: [u8], span: Span, growing: Int?) {
  var next = span.bottom
  each_survivor(edit memory, span, (edit bytes, object) => {
    if growing == object { return }
    layout.set_link(edit bytes, object, next)
    next += layout.shape_of(bytes, object).bytes()
  })

  if growing is some(object) { layout.set_link(edit memory, object, next) }
}

fn update_references(edit memory: [u8], span: Span) {
  update_cells(edit memory, 0, span.bottom)
  each_survivor(edit memory, span, (edit bytes, object) => {
    (start, end) = layout.reference_cells(bytes, object)
    update_cells(edit bytes, start, end)
  })
}

fn update_cells(edit memory: [u8], start: Int, end: Int) {
  for at in start..end by cell_bytes {
    object = layout.object_in(memory, layout.load_cell(memory, at)) else continue
    layout.store_cell(edit memory, at, reference_to(layout.link(memory, object)))
  }
}

// Returns the new top. The growing object slides in its turn, and then changes places with those
// that came after it.
fn slide(edit memory: [u8], span: Span, growing: Int?) -> Int {
  var top: Int = span.bottom, growing_at: Int? = none
  each_survivor(edit memory, span, (edit bytes, object) => {
    if growing == object { growing_at = top }
    size = layout.shape_of(bytes, object).bytes()
    bytes.copy_items(object, top, size)
    layout.set_link(edit bytes, top, unmarked)
    top += size
  })

  if growing_at is some(at) {
    size = layout.bytes_of(memory, at)
    memory[at..top].rotate_left(size)
  }

  top
}

// Visits the marked objects from the lowest up. A visit may overwrite its object.
inline fn each_survivor(edit memory: [u8], span: Span, visit: fn(edit [u8], Int)) {
  var object: Int = span.bottom
  while object < span.top {
    next = object + layout.bytes_of(memory, object)
    if layout.link(memory, object) != unmarked and not layout.is_stub(memory, object) {
      visit(edit memory, object)
    }

    object = next
  }
}
