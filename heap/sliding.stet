// Moves the marked objects down, in three walks: one gives each a new address, one updates the
// references, and one reshapes each object as it slides. None gets larger, so none can overwrite
// one that hasn't moved yet.
import ./cell { Address, full_width, reference_to }
import ./collector { Request, contents_of }
import ./layout { Span }
import ./marking { next_survivor }
import ./report { Report, has_run }
import ./reshape
import ./shape { Shape }
import ./spec/bytes { cell_at, same_outside }
import ./spec/chart {
  Chart, block_is_edited, has_registers, marked_heap_can_be_walked, next_block, values_are_live,
}
import ./spec/object as meaning {
  all_is_copied, cells_are_values, holds, is_held_at, is_stub_at, link_at,
}
import ./spec/plan {
  Plan, destination_fits, form_holds_values, more_is_taken, nothing_is_taken_yet, object_is_updated,
  stays_in_order, updating_keeps_measures, walk_goes_on, walk_starts,
}
import ./stage { Effort, Stage, reshaped }

// Sets each survivor's link to where it will go, and merges the garbage for the walks that follow.
pub fn assign_addresses(
  edit memory: [u8],
  span: Span,
  request: Request,
  effort: Effort,
  chart: ProofOnly<Chart>,
) {
  spec plan = Plan { chart, request, effort }
  proved require plan.is_valid(),
    chart.spans(span),
    chart.matches(memory),
    chart.marks_the_live(memory)
  proved require effort == :compact or chart.has_flags(memory)
  claim is_intact(memory, chart) and every at: Int {
    if chart.is_live(at) { plan.is_addressed(memory, at) }
  }

  proof marked_heap_can_be_walked(chart, memory, 0)
  var object = next_survivor(memory, span, span.bottom, chart)
  var next: Int = span.bottom, garbage_start: Int = span.bottom
  proof walk_starts(plan, object)
  while object < span.top {
    invariant (object == span.top or chart.is_live(object)) and next == plan.settled(object)

    // The run of garbage that's waiting to be merged has no survivor in it.
    invariant is_intact(memory, chart)
      and chart.is_boundary(garbage_start)
      and chart.is_gap(garbage_start, object)
    invariant every at: Int {
      if chart.is_live(at) {
        is_held_at(memory, at) == is_held_at(old memory, at)
          and (at >= object or plan.grows(at) or link_at(memory, at) == plan.destination(at))
      }
    }

    decreases span.top - object

    merge_garbage(edit memory, garbage_start, object, chart)
    shape = layout.shape_of(memory, object)
    garbage_start = object + shape.bytes()
    if not request.grows(object) {
      relink(edit memory, object, next, chart)
      contents = contents_of(memory, object, shape, request, effort, chart)
      next += reshaped(shape, contents, effort).bytes()
    }

    spec done = object
    proof next_block(chart, object)
    object = next_survivor(memory, span, garbage_start, chart)
    proof walk_goes_on(plan, done, object)
  }

  merge_garbage(edit memory, garbage_start, span.top, chart)
  if request is :write(write) {
    prove plan.destination(write.object) == next
    proof destination_fits(plan, write.object)
    relink(edit memory, write.object, next, chart)
  }
}

// No register or survivor has changed, and the survivors can still be found.
pub spec fn is_intact(memory: [u8], chart: Chart) -> Bool {
  has_registers(memory, chart.registers)
    and chart.has_stubs(memory)
    and chart.can_walk(memory, 0)
    and every at: Int {
      if chart.is_live(at) { holds(memory, at, chart.object(at)) }
    }
}

spec fn keeps_marks(before: [u8], after: [u8], chart: Chart, except: Int) -> Bool {
  every at: Int {
    if chart.is_live(at) {
      is_held_at(after, at) == is_held_at(before, at)
        and (at == except or link_at(after, at) == link_at(before, at))
    }
  }
}

inline fn relink(edit memory: [u8], object: Address, to: Address, chart: ProofOnly<Chart>) {
  proved require chart.is_valid(), is_intact(memory, chart), chart.is_live(object), to != 0
  claim is_intact(memory, chart) and link_at(memory, object) == to
  claim keeps_marks(old memory, memory, chart, except: object)

  layout.set_link(edit memory, object, to)
}

// Lets a walk pass over a run of garbage in one step, by making its first object a stub as long as
// the run. Every link is kept, since references may still lead through the stubs in it.
inline fn merge_garbage(edit memory: [u8], start: Size, end: Size, chart: ProofOnly<Chart>) {
  proved require chart.is_valid(),
    is_intact(memory, chart),
    chart.is_boundary(start),
    chart.is_gap(start, end)
  claim is_intact(memory, chart) and keeps_marks(old memory, memory, chart, except: -1)

  prove start == end or chart.can_skip(memory, start)

  // A record with no fields is too short for a stub's header, which would spill into the next link.
  if start < end and layout.bytes_of(memory, start) >= layout.stub_header_bytes {
    layout.leave_stub(edit memory, start, end - start, layout.link(memory, start))
  }
}

pub fn update_references(edit memory: [u8], span: Span, plan: ProofOnly<Plan>) {
  spec chart = plan.chart
  proved require plan.is_valid(), chart.spans(span), is_intact(memory, chart)
  proved require every at: Int {
    if chart.is_live(at) { plan.is_addressed(memory, at) }
  }

  claim is_updated_below(memory, plan, span.top)

  update_cells(edit memory, 0, span.bottom, plan)

  var object = next_survivor(memory, span, span.bottom, proof_only(chart))
  while object < span.top {
    invariant (object == span.top or chart.is_live(object))
      and is_updated_below(memory, plan, object)
    decreases span.top - object

    shape = layout.shape_of(memory, object)
    update_object(edit memory, object, shape, plan)
    proof next_block(chart, object)
    object = next_survivor(memory, span, object + shape.bytes(), proof_only(chart))
  }
}

// The registers have been updated, and so have the survivors below this address.
pub spec fn is_updated_below(memory: [u8], plan: Plan, limit: Int) -> Bool {
  has_registers(memory, plan.all_forwarded(plan.chart.registers))
    and plan.chart.has_stubs(memory)
    and plan.chart.can_walk(memory, 0)
    and every at: Int {
      if plan.chart.is_live(at) {
        plan.is_addressed(memory, at)
          and holds(memory, at, if at < limit { plan.updated(at) } else { plan.chart.object(at) })
      }
    }
}

inline fn update_object(edit memory: [u8], object: Address, shape: Shape, plan: ProofOnly<Plan>) {
  spec chart = plan.chart
  proved require plan.is_valid(), is_updated_below(memory, plan, object)
  proved require chart.is_live(object), shape == chart.object(object).shape
  claim is_updated_below(memory, plan, object + 1)

  proof {
    values_are_live(chart, object)
    cells_are_values(memory, object, chart.object(object))
  }

  (start, end) = layout.reference_cells(object, shape)
  update_cells(edit memory, start, end, plan)
  proof {
    object_is_updated(plan, old memory, memory, object)
    block_is_edited(chart, old memory, memory, object)
  }
}

fn update_cells(edit memory: [u8], start: Size, end: Size, plan: ProofOnly<Plan>) {
  spec chart = plan.chart
  proved require chart.is_valid(), chart.has_no_header_in(start, end), is_forwarding(memory, plan)
  proved require every at in start..end by 4 { chart.is_live_cell(cell_at(memory, at, 4)) }
  claim same_outside(old memory, memory, start, end)
  claim every at in start..end by 4 {
    cell_at(memory, at, 4) == plan.forwarded(cell_at(old memory, at, 4))
  }

  var at: Int = start
  while at < end {
    invariant start <= at <= end
      and (at - start) % 4 == 0
      and same_outside(old memory, memory, start, at)

    prove is_forwarding(memory, plan)
    cell = layout.load_cell(memory, at)
    if layout.object_in(memory, cell, proof_only(chart)) is some(object) {
      layout.store_cell(edit memory, at, reference_to(layout.link(memory, object)))
    }

    at += full_width
  }
}

// Following the links from any live reference leads to its object's new address.
spec fn is_forwarding(memory: [u8], plan: Plan) -> Bool {
  plan.chart.has_stubs(memory) and every at: Int {
    if plan.chart.is_live(at) {
      not is_stub_at(memory, at) and link_at(memory, at) == plan.destination(at)
    }
  }
}

// Returns the new top. The growing object slides in its turn, and then changes places with those
// that came after it.
pub fn slide(
  edit memory: [u8],
  span: Span,
  request: Request,
  effort: Effort,
  edit report: Report,
  chart: ProofOnly<Chart>,
) -> Size {
  spec plan = Plan { chart, request, effort }
  proved require plan.is_valid(), chart.spans(span), is_updated_below(memory, plan, span.top)
  claim result == plan.slid(span.top) and same_outside(old memory, memory, span.bottom, span.top)
  claim every at: Int {
    if chart.is_live(at) { plan.has_landed(memory, at, plan.destination(at)) }
  }

  claim has_run(report, old report, none)
  claim every step: Stage {
    report.of(step).bytes_saved == (old report).of(step).bytes_saved + plan.taken_by(step, span.top)
  }

  var object = next_survivor(memory, span, span.bottom, chart)
  var top: Int = span.bottom
  var growing_at = span.bottom

  // Before the first survivor, nothing has slid and no stage has saved anything.
  proof {
    walk_starts(plan, object)
    nothing_is_taken_yet(plan, object)
  }

  while object < span.top {
    invariant (object == span.top or chart.is_live(object)) and top == plan.slid(object)

    // Nothing that has yet to move has been overwritten.
    invariant same_outside(old memory, memory, span.bottom, object)
    invariant if request is :write(write) and write.object < object {
      growing_at == plan.slid(write.object)
    }

    invariant have_slid(memory, plan, object)
    invariant every step: Stage {
      report.of(step).bytes_saved == (old report).of(step).bytes_saved + plan.taken_by(step, object)
    }

    decreases span.top - object

    proof rest_is_waiting(plan, old memory, memory, object)
    if request.grows(object) { growing_at = top }
    before = layout.shape_of(memory, object)
    contents = contents_of(memory, object, before, request, effort, chart)
    after = reshaped(before, contents, effort)
    spec unmoved = memory
    spec uncounted = report
    proof form_holds_values(plan, memory, object)
    if effort == :compact or after == before {
      reshape.move_down(edit memory, object, top, before)
    } else {
      report.count_reshaping(effort.stage, step => reshaped(before, contents, effort.up_to(step)))
      reshape.shrink(edit memory, object, top, before, after)
    }

    prove every step: Stage {
      report.of(step).bytes_saved - uncounted.of(step).bytes_saved == plan.taken_from(step, object)
    } by {
      cases step
    }

    proof one_more_has_slid(plan, unmoved, memory, object)
    top += after.bytes()

    spec done = object
    proof rest_is_waiting(plan, old memory, memory, chart.end(object))
    object = next_survivor(memory, span, object + before.bytes(), chart)
    proof walk_goes_on(plan, done, object)
    proof more_is_taken(plan, done, object)
  }

  if request is :write(write) {
    put_last(edit memory, growing_at, top, proof_only(write.object), proof_only(plan))
  }

  top
}

spec fn have_slid(memory: [u8], plan: Plan, limit: Int) -> Bool {
  every at: Int {
    if plan.chart.is_live(at) and at < limit { plan.has_landed(memory, at, plan.slid(at)) }
  }
}

// Sliding has touched nothing from this address up.
proof fn rest_is_waiting(plan: Plan, before: [u8], after: [u8], from: Int) {
  require plan.is_valid(), is_updated_below(before, plan, plan.chart.top)
  require same_outside(before, after, plan.chart.bottom(), from)
  claim plan.chart.can_walk(after, from)
  claim if plan.chart.is_live(from) {
    holds(after, from, plan.updated(from)) and plan.can_measure(after, from)
  }

  // Its references have changed since it was given its address, but not its form.
  if plan.chart.is_live(from) { updating_keeps_measures(plan, from) }
}

proof fn one_more_has_slid(plan: Plan, before: [u8], after: [u8], from: Int) {
  require plan.is_valid(), plan.chart.is_live(from), have_slid(before, plan, from)
  require plan.has_landed(after, from, plan.slid(from))
  require same_outside(before, after, plan.slid(from), plan.chart.end(from))
  claim have_slid(after, plan, from + 1)

  prove every at: Int {
    if plan.chart.is_live(at) and at < from { plan.has_landed(after, at, plan.slid(at)) }
  } by {
    stays_in_order(plan, at, from)
  }
}

fn put_last(
  edit memory: [u8],
  start: Size,
  top: Size,
  growing: ProofOnly<Int>,
  plan: ProofOnly<Plan>,
) {
  spec chart = plan.chart
  proved require plan.is_valid(), plan.grows(growing), have_slid(memory, plan, chart.top)
  proved require start == plan.slid(growing), top == plan.slid(chart.top), top <= memory.size
  claim same_outside(old memory, memory, start, top)
  claim every at: Int {
    if chart.is_live(at) { plan.has_landed(memory, at, plan.destination(at)) }
  }

  proof stays_in_order(plan, growing, chart.top)
  prove plan.has_landed(memory, growing, start)
  size = layout.bytes_of(memory, start)
  memory[start..top].rotate_left(size)
  proof {
    prove every at: Int {
      if chart.is_live(at) { plan.has_landed(memory, at, plan.destination(at)) }
    } by {
      all_is_copied(old memory, plan.slid(at), memory, plan.destination(at), plan.outcome(at))
    }
  }
}
