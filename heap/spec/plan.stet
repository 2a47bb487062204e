// What a collection with some effort should do to a heap, worked out from its chart alone.
import ../cell { Address, Cell, address_in, address_space, reference_to }
import ../collector { Request }
import ../growth { Write }
import ../kind { Kind }
import ../reshape { zeros_need_no_cells }
import ../shape { Shape }
import ../stage { Contents, Effort, Stage, reshaped, reshaped_new }
import ./bytes { bits_set_grows, cell_at, same_bits, same_outside }
import ./chart { Block, Chart, has_registers, next_block, registers_are_live, values_are_live }
import ./graph { Item }
import ./object {
  Object, count_in, first_cell, has_shape, holds, is_clean_at, is_held_at, link_at, narrowest,
  nonzero_count, object_at, range_fits, references_end, value_at,
}

part moves, outcome

pub spec data Plan { chart: Chart, request: Request, effort: Effort }

// The most that a collection can do.
pub spec fn last_resort(chart: Chart, request: Request) -> Plan {
  Plan { chart, request, effort: :last_resort }
}

// The request would be refused if only the idle records were packed.
pub spec fn must_pack_held(chart: Chart, request: Request, heap_bytes: Int) -> Bool {
  Plan { chart, request, effort: :pack_idle }.bytes_needed() > heap_bytes
}

pub spec fn Plan.is_valid(self) -> Bool {
  @chart.is_valid() and match @request {
    :room(_) => true
    :object(shape, _) => shape is not :packed(_)
    :write(write) =>
      write.is_valid(@chart) and @chart.is_live(write.object) and @chart.is_held(write.object)
  }
}

// What the object at this address holds, as far as any stage cares.
pub spec fn Plan.contents(self, at: Int) -> Contents {
  object = @chart.object(at)
  if object.shape.kind() == :record {
    Contents {
      nonzero_fields: u8(min(nonzero_count(object.values), 255)),
      is_held: @chart.is_held(at),
    }
  } else if @request is :write(write) and write.object == at {
    Contents { width: max(narrowest(object.values), write.width) }
  } else if object.values.size > 0 {
    Contents { width: narrowest(object.values) }
  } else {
    Contents {}
  }
}

// The form that a survivor is left in.
pub spec fn Plan.form(self, at: Int) -> Shape {
  opaque

  claim 4 <= result.bytes() <= @chart.object(at).shape.bytes()
  claim if @effort == :compact { result == @chart.object(at).shape }

  reshaped(@chart.object(at).shape, @contents(at), @effort)
}

pub spec fn Plan.bytes_at(self, at: Int) -> Int {
  if @chart.is_live(at) { @form(at).bytes() } else { 0 }
}

// Where the survivors below this address end, once they've slid down.
pub spec fn Plan.slid(self, at: Int) -> Int {
  claim result >= @chart.bottom()

  if at <= 0 { @chart.bottom() } else { @slid(at - 1) + @bytes_at(at - 1) }
}

pub spec fn Plan.requested_bytes(self) -> Int {
  match @request {
    :room(bytes) => bytes
    :object(shape, width) => reshaped_new(shape, width, @effort).bytes()
    :write(write) =>
      @form(write.object).holding(write.index, write.width).bytes() - @form(write.object).bytes()
  }
}

// The smallest heap in which this stage makes room for the request.
pub spec fn Plan.bytes_needed(self) -> Int { @slid(@chart.top) + @requested_bytes() }

// What a collection aims to leave on top of the request. That's the margin, or half of what packing
// the idle records would leave, whichever is less.
pub spec fn aim(chart: Chart, request: Request, heap_bytes: Int, margin: Int) -> Int {
  most = heap_bytes - Plan { chart, request, effort: :pack_idle }.bytes_needed()
  min(margin, max(most, 0) / 2)
}

// This effort makes room and leaves the aim, and no gentler one does. It's the last resort just if
// the request would otherwise be refused.
pub spec fn is_gentlest(
  chart: Chart,
  request: Request,
  chosen: Effort,
  heap_bytes: Int,
  margin: Int,
) -> Bool {
  limit = heap_bytes - aim(chart, request, heap_bytes, margin)
  Plan { chart, request, effort: chosen }.bytes_needed() <= limit
    and (chosen == :last_resort) == must_pack_held(chart, request, heap_bytes)
    and every effort: Effort {
      Int(effort) >= Int(chosen) or Plan { chart, request, effort }.bytes_needed() > limit
    }
}

// No effort makes room, and the last resort would with just this many more bytes.
pub spec fn is_shortfall(chart: Chart, request: Request, heap_bytes: Int, missing: Int) -> Bool {
  missing > 0
    and last_resort(chart, request).bytes_needed() == heap_bytes + missing
    and every effort: Effort { Plan { chart, request, effort }.bytes_needed() > heap_bytes }
}

// The same collection, cut short after one of its stages.
spec fn Plan.up_to(self, last: Stage) -> Plan { Plan { ..self, effort: @effort.up_to(last) } }

// What a stage takes from the survivors below this address, beyond what the gentler ones do.
pub spec fn Plan.taken_by(self, step: Stage, at: Int) -> Int {
  if Int(step) > Int(@effort.stage) { return 0 }
  @up_to(step.previous()).slid(at) - @up_to(step).slid(at)
}

// A stage saves the bytes that it frees. Narrowing also saves on the items of a new list.
pub spec fn Plan.saved_by(self, step: Stage) -> Int {
  if step == :compact {
    return @chart.top - @chart.bottom() - @chart.live_bytes_below(@chart.top)
  }

  @taken_by(step, @chart.top)
    + if step == :narrow
        and @effort.stage is :narrow | :pack
        and @request is :object(:list(new), width) {
          new.size * (new.width - min(new.width, width))
        } else {
          0
        }
}

// The object's references may have been updated, which doesn't change how far it can shrink.
pub spec fn Plan.can_measure(self, memory: [u8], at: Int) -> Bool {
  (was, now) = (@chart.object(at), object_at(memory, at))
  has_shape(memory, at, was.shape)
    and now.values.size == was.values.size
    and narrowest(now.values) == narrowest(was.values)
    and nonzero_count(now.values) == nonzero_count(was.values)
    and if @effort.stage == :pack { is_held_at(memory, at) == @chart.is_held(at) }
}

pub proof fn garbage_takes_nothing(plan: Plan, start: Int, end: Int) {
  require 0 <= start <= end, every at in start..end { not plan.chart.is_live(at) }
  claim plan.slid(end) == plan.slid(start)
  decreases end - start

  if start < end { garbage_takes_nothing(plan, start, end - 1) }
}

// A walk starts at the first survivor.
pub proof fn walk_starts(plan: Plan, first: Int) {
  require plan.chart.is_valid(), plan.chart.is_gap(plan.chart.bottom(), first)
  claim plan.slid(first) == plan.chart.bottom()
}

// It goes on from one survivor to the next.
pub proof fn walk_goes_on(plan: Plan, at: Int, next: Int) {
  require plan.chart.is_valid(), plan.chart.is_live(at), plan.chart.is_gap(plan.chart.end(at), next)
  claim plan.chart.is_gap(at + 1, next)
  claim plan.slid(next) == plan.slid(at) + plan.form(at).bytes()

  next_block(plan.chart, at)
}

pub proof fn nothing_is_taken_yet(plan: Plan, first: Int) {
  require plan.chart.is_valid(), plan.chart.is_gap(plan.chart.bottom(), first)
  claim every step: Stage { plan.taken_by(step, first) == 0 }
}

// What a stage takes from just this survivor.
pub spec fn Plan.taken_from(self, step: Stage, at: Int) -> Int {
  if Int(step) > Int(@effort.stage) { return 0 }
  @up_to(step.previous()).form(at).bytes() - @up_to(step).form(at).bytes()
}

pub proof fn more_is_taken(plan: Plan, at: Int, next: Int) {
  require plan.chart.is_valid(), plan.chart.is_live(at), plan.chart.is_gap(plan.chart.end(at), next)
  claim every step: Stage {
    plan.taken_by(step, next) - plan.taken_by(step, at) == plan.taken_from(step, at)
  } by {
    walk_goes_on(plan.up_to(step), at, next)
    walk_goes_on(plan.up_to(step.previous()), at, next)
  }
}

pub proof fn compacting_keeps_forms(plan: Plan, at: Int) {
  require plan.effort == :compact
  claim plan.slid(at) == plan.chart.bottom() + plan.chart.live_bytes_below(at)
  decreases max(at, 0)

  if at > 0 { compacting_keeps_forms(plan, at - 1) }
}

// Nothing slides upward, so the survivors never take more than they did.
pub proof fn nothing_rises(plan: Plan, start: Int, end: Int) {
  require plan.chart.is_valid(),
    plan.chart.is_boundary(start),
    plan.chart.is_boundary(end),
    start <= end
  claim 0 <= plan.slid(end) - plan.slid(start) <= end - start
  decreases end - start

  if start < end {
    garbage_takes_nothing(plan, start + 1, plan.chart.end(start))
    nothing_rises(plan, plan.chart.end(start), end)
  }
}

pub proof fn slides_down(plan: Plan, at: Int) {
  require plan.chart.is_valid(), plan.chart.is_boundary(at)
  claim plan.slid(at) <= at and plan.slid(at) <= plan.slid(plan.chart.top) <= plan.chart.top

  nothing_rises(plan, plan.chart.bottom(), at)
}

// Below any address, a harsher effort saves at least what it saves on one object there.
proof fn savings_add_up(plan: Plan, effort: Effort, at: Int, object: Int) {
  spec harsher = Plan { ..plan, effort }

  require Int(plan.effort) <= Int(effort)

  claim harsher.slid(at) <= plan.slid(at)
  claim if 0 <= object < at {
    plan.slid(at) - harsher.slid(at) >= plan.bytes_at(object) - harsher.bytes_at(object)
  }

  decreases max(at, 0)

  if at > 0 { savings_add_up(plan, effort, at - 1, object) }
}

// A request that one effort makes room for, any harsher one does too.
pub proof fn harsher_needs_no_more(chart: Chart, request: Request) {
  spec growing = if request is :write(write) { write.object } else { 0 }

  require last_resort(chart, request).is_valid()

  claim every gentle: Effort {
    every harsh: Effort {
      if Int(gentle) <= Int(harsh) {
        Plan { chart, request, effort: harsh }.bytes_needed()
          <= Plan { chart, request, effort: gentle }.bytes_needed()
      }
    }
  } by {
    savings_add_up(Plan { chart, request, effort: gentle }, harsh, chart.top, growing)
  }
}

// A write to a packed record asks for at most 4 bytes more than the heap is using now.
pub proof fn one_field_is_enough(chart: Chart, write: Write) {
  spec plan = last_resort(chart, :write(write))

  require chart.is_valid()

  claim if chart.object(write.object).shape is :packed(_) { plan.bytes_needed() <= chart.top + 4 }

  slides_down(plan, chart.top)
}

// A write past a text's end asks for at most the bytes that it adds.
pub proof fn added_bytes_are_enough(chart: Chart, write: Write) {
  spec plan = last_resort(chart, :write(write))

  require chart.is_valid()

  claim if chart.object(write.object).shape is :text(text) and write.index >= text.size {
    plan.bytes_needed() <= chart.top + write.index + 1 - text.size
  }

  slides_down(plan, chart.top)
}

// The fewest bytes that an object can take, with a place for any write that it's growing for. This
// depends only on what it holds.
spec fn least_bytes(kind: Kind, values: [Cell], waiting: Write?) -> Int {
  if kind == :record {
    stored = nonzero_count(values) + Int(waiting is not none)
    return 4 + min(4 * values.size, (values.size + 7) / 8 + 4 * stored)
  }

  (size, width) = if waiting is some(write) {
    (max(values.size, write.index + 1), max(narrowest(values), write.width))
  } else {
    (values.size, narrowest(values))
  }

  7 + if kind == :text { size } else { size * width }
}

// So no earlier collection, and no margin, has a say in the room that an object needs.
pub proof fn last_resort_leaves_least(chart: Chart, memory: [u8], request: Request, at: Int) {
  spec object = chart.object(at)
  spec form = last_resort(chart, request).form(at)

  require holds(memory, at, object)

  claim if request is :write(write) and write.object == at {
    form.holding(write.index, write.width).bytes()
      == least_bytes(object.shape.kind(), object.values, write)
  } else {
    form.bytes() == least_bytes(object.shape.kind(), object.values, none)
  }

  unfold last_resort(chart, request).form(at)
  range_fits(memory, at, 0, object.values.size)
  if object.shape.kind() == :record { zeros_need_no_cells(memory, at, object, object.values.size) }
}
