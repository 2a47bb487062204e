// A sliding collector that works inside the heap's own bytes.
//
// It marks what the registers can reach, and then measures, without changing any object, what each
// stage would leave. If none is enough, it gives up there. Otherwise it gives each survivor a new
// address, updates the references, and reshapes the survivors as it slides them down. None gets
// larger, so none can overwrite one that hasn't moved yet.
//
// An object's link is its mark, and later its new address.
import ./cell { Address, full_width, reference_to, width_for }
import ./growth { Write }
import ./layout { Span }
import ./marking { flag_held_objects, mark, unmark }
import ./report { Report }
import ./reshape
import ./shape { Shape }
import ./spec/chart { Chart }
import ./stage { Contents, Stage, gentlest, reshaped, reshaped_new, stage_count }

const unmarked = 0

const harshest = Stage.all[stage_count - 1]

// What a collection is for.
pub type Request = room(Size) | object(Shape) | write(Write)

pub data NoRoom { missing: Int }

// Makes room for a request and returns the stage that it took, or else fails and leaves every byte
// as it was. The object that a write is waiting for ends up last, so it needs only the bytes that
// it grows by, and none for a copy.
pub fn collect(
  edit memory: [u8],
  edit span: Span,
  request: Request,
  edit report: Report,
  edit chart: ProofOnly<Chart>,
) -> Stage fails NoRoom {
  live_bytes = mark(edit memory, span, chart)
  stage = choose_stage(edit memory, span, request, live_bytes, chart) catch no_room {
    unmark(edit memory, span, chart)
    fail no_room
  }

  report.count_collection(stage, span.top - span.bottom - live_bytes)
  if request is :object(shape) {
    report.count_reshaping(stage, step => reshaped_new(shape, step))
  }

  assign_addresses(edit memory, span, request, stage)
  update_references(edit memory, span, chart)
  span.top = slide(edit memory, span, request, stage, edit report)
  stage
}

fn choose_stage(
  edit memory: [u8],
  span: Span,
  request: Request,
  live_bytes: Int,
  chart: ProofOnly<Chart>,
) -> Stage fails NoRoom {
  // Most collections stop here, with no need to look at what the objects hold.
  available = memory.size - span.bottom
  if live_bytes + requested_bytes(memory, request, :compact) <= available { return :compact }

  flag_held_objects(edit memory, span, true, chart)
  var needs = [0; stage_count]
  for i, stage in Stage.all { needs[i] = requested_bytes(memory, request, stage) }
  each_survivor(edit memory, span, (edit bytes, object, shape) => {
    contents = contents_of(bytes, object, shape, request, harshest)
    for i, stage in Stage.all { needs[i] += reshaped(shape, contents, stage).bytes() }
  })

  gentlest(needs, available) else fail NoRoom { missing: needs[Int(harshest)] - available }
}

// What a request needs on top of the survivors. A new object is reshaped just as they are.
fn requested_bytes(memory: [u8], request: Request, stage: Stage) -> Int {
  match request {
    :room(bytes) => bytes
    :object(shape) => reshaped_new(shape, stage).bytes()
    :write(write) => {
      shape = layout.shape_of(memory, write.object)
      before = reshaped(shape, contents_of(memory, write.object, shape, request, stage), stage)
      before.holding(write.index, write.cell).bytes() - before.bytes()
    }
  }
}

// Looks only at what this stage and the gentler ones need to know.
inline fn contents_of(
  memory: [u8],
  object: Address,
  shape: Shape,
  request: Request,
  stage: Stage,
) -> Contents {
  match shape {
    :list(list) if stage.includes(:narrow) => {
      width = reshape.narrowest_width(memory, object, list)

      // A list isn't narrowed just to be widened by the write that's waiting, or to save nothing.
      if request is :write(write) and write.object == object {
        Contents { width: max(width, width_for(write.cell)) }
      } else if list.size > 0 {
        Contents { width }
      } else {
        Contents {}
      }
    }
    :record(_) | :packed(_)
      if stage.includes(:pack) and not layout.is_held(memory, object) => Contents {
        nonzero_fields: reshape.count_nonzero_fields(memory, object, shape),
        is_idle: true,
      }
    else => Contents {}
  }
}

fn Request.grows(self, object: Address) -> Bool { self is :write(write) and write.object == object }

// Sets each survivor's link to where it will go, and merges the garbage for the walks that follow.
fn assign_addresses(edit memory: [u8], span: Span, request: Request, stage: Stage) {
  var next = span.bottom, garbage_start: Int = span.bottom
  each_survivor(edit memory, span, (edit bytes, object, shape) => {
    layout.merge_garbage(edit bytes, garbage_start, object)
    garbage_start = object + shape.bytes()
    if request.grows(object) { return }
    layout.set_link(edit bytes, object, next)
    next += reshaped(shape, contents_of(bytes, object, shape, request, stage), stage).bytes()
  })

  layout.merge_garbage(edit memory, garbage_start, span.top)
  if request is :write(write) { layout.set_link(edit memory, write.object, next) }
}

fn update_references(edit memory: [u8], span: Span, chart: ProofOnly<Chart>) {
  update_cells(edit memory, 0, span.bottom, chart)
  each_survivor(edit memory, span, (edit bytes, object, shape) => {
    (start, end) = layout.reference_cells(object, shape)
    update_cells(edit bytes, start, end, chart)
  })
}

fn update_cells(edit memory: [u8], start: Size, end: Size, chart: ProofOnly<Chart>) {
  for at in start..end by full_width {
    object = layout.object_in(memory, layout.load_cell(memory, at), chart) else continue
    layout.store_cell(edit memory, at, reference_to(layout.link(memory, object)))
  }
}

// Returns the new top. The growing object slides in its turn, and then changes places with those
// that came after it.
fn slide(
  edit memory: [u8],
  span: Span,
  request: Request,
  stage: Stage,
  edit report: Report,
) -> Int {
  var top: Int = span.bottom, growing_at: Int? = none
  each_survivor(edit memory, span, (edit bytes, object, before) => {
    if request.grows(object) { growing_at = top }
    contents = contents_of(bytes, object, before, request, stage)
    after = reshaped(before, contents, stage)
    if after == before {
      if top != object { bytes.copy_items(object, top, before.bytes()) }
      layout.write_header(edit bytes, top, before)
    } else {
      report.count_reshaping(stage, step => reshaped(before, contents, step))
      reshape.shrink(edit bytes, object, top, before, after)
    }

    top += after.bytes()
  })

  if growing_at is some(at) {
    size = layout.bytes_of(memory, at)
    memory[at..top].rotate_left(size)
  }

  top
}

// Visits the marked objects from the lowest up. A visit may overwrite its object.
inline fn each_survivor(edit memory: [u8], span: Span, visit: fn(edit [u8], Address, Shape)) {
  var object: Size = span.bottom
  while object < span.top {
    if layout.link(memory, object) == unmarked or layout.is_stub(memory, object) {
      object += layout.bytes_of(memory, object)
    } else {
      shape = layout.shape_of(memory, object)
      visit(edit memory, object, shape)
      object += shape.bytes()
    }
  }
}
