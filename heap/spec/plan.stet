// What a collection with some effort should do to a heap, worked out from its chart alone. These
// definitions are what README.md's promises about stages, room and savings mean.
import ../cell { Address, Cell, address_in, address_space, reference_to }
import ../collector { Request }
import ../growth { Write }
import ../kind { Kind }
import ../reshape { zeros_need_no_cells }
import ../shape { Shape }
import ../stage { Contents, Effort, Stage, reshaped, reshaped_new }
import ./bytes { bits_set_grows, cell_at, same_bits, same_outside }
import ./chart { Block, Chart, has_registers, next_block, registers_are_live, values_are_live }
import ./graph { Item }
import ./object {
  Object, count_in, first_cell, has_shape, holds, is_clean_at, is_held_at, link_at, narrowest,
  nonzero_count, object_at, references_end, value_at,
}

// Results that README.md relies on, and that no one call's claims could state.
part promises

// Steps toward the claims. You needn't read these to know what's promised.
part walks, bounds, moves, outcome

pub spec data Plan { chart: Chart, request: Request, effort: Effort }

// The most that a collection can do.
pub spec fn last_resort(chart: Chart, request: Request) -> Plan {
  Plan { chart, request, effort: :last_resort }
}

// The request would be refused if only the idle records were packed.
pub spec fn must_pack_held(chart: Chart, request: Request, heap_bytes: Int) -> Bool {
  Plan { chart, request, effort: :pack_idle }.bytes_needed() > heap_bytes
}

pub spec fn Plan.is_valid(self) -> Bool {
  @chart.is_valid() and match @request {
    :room(_) => true
    :object(shape, _) => shape is not :packed(_)
    :write(write) =>
      write.is_valid(@chart) and @chart.is_live(write.object) and @chart.is_held(write.object)
  }
}

// What the object at this address holds, as far as any stage cares.
pub spec fn Plan.contents(self, at: Int) -> Contents {
  object = @chart.object(at)
  if object.shape.kind() == :record {
    Contents {
      nonzero_fields: u8(min(nonzero_count(object.values), 255)),
      is_held: @chart.is_held(at),
    }
  } else if @request is :write(write) and write.object == at {
    Contents { width: max(narrowest(object.values), write.width) }
  } else if object.values.size > 0 {
    Contents { width: narrowest(object.values) }
  } else {
    Contents {}
  }
}

// The form that a survivor is left in.
pub spec fn Plan.form(self, at: Int) -> Shape {
  opaque

  claim 4 <= result.bytes() <= @chart.object(at).shape.bytes()
  claim if @effort == :compact { result == @chart.object(at).shape }

  reshaped(@chart.object(at).shape, @contents(at), @effort)
}

pub spec fn Plan.bytes_at(self, at: Int) -> Int {
  if @chart.is_live(at) { @form(at).bytes() } else { 0 }
}

// Where the survivors below this address end, once they've slid down.
pub spec fn Plan.slid(self, at: Int) -> Int {
  claim result >= @chart.bottom()

  if at <= 0 { @chart.bottom() } else { @slid(at - 1) + @bytes_at(at - 1) }
}

pub spec fn Plan.requested_bytes(self) -> Int {
  match @request {
    :room(bytes) => bytes
    :object(shape, width) => reshaped_new(shape, width, @effort).bytes()
    :write(write) =>
      @form(write.object).holding(write.index, write.width).bytes() - @form(write.object).bytes()
  }
}

// The smallest heap in which this stage makes room for the request.
pub spec fn Plan.bytes_needed(self) -> Int { @slid(@chart.top) + @requested_bytes() }

// What a collection aims to leave on top of the request. That's the margin, or half of what packing
// the idle records would leave, whichever is less.
pub spec fn aim(chart: Chart, request: Request, heap_bytes: Int, margin: Int) -> Int {
  most = heap_bytes - Plan { chart, request, effort: :pack_idle }.bytes_needed()
  min(margin, max(most, 0) / 2)
}

// This effort makes room and leaves the aim, and no gentler one does. It's the last resort just if
// the request would otherwise be refused.
pub spec fn is_gentlest(
  chart: Chart,
  request: Request,
  chosen: Effort,
  heap_bytes: Int,
  margin: Int,
) -> Bool {
  limit = heap_bytes - aim(chart, request, heap_bytes, margin)
  Plan { chart, request, effort: chosen }.bytes_needed() <= limit
    and (chosen == :last_resort) == must_pack_held(chart, request, heap_bytes)
    and every effort: Effort {
      Int(effort) >= Int(chosen) or Plan { chart, request, effort }.bytes_needed() > limit
    }
}

// No effort makes room, and the last resort would with just this many more bytes.
pub spec fn is_shortfall(chart: Chart, request: Request, heap_bytes: Int, missing: Int) -> Bool {
  missing > 0
    and last_resort(chart, request).bytes_needed() == heap_bytes + missing
    and every effort: Effort { Plan { chart, request, effort }.bytes_needed() > heap_bytes }
}

// The same collection, cut short after one of its stages.
spec fn Plan.up_to(self, last: Stage) -> Plan { Plan { ..self, effort: @effort.up_to(last) } }

// What a stage takes from the survivors below this address, beyond what the gentler ones do.
pub spec fn Plan.taken_by(self, step: Stage, at: Int) -> Int {
  if Int(step) > Int(@effort.stage) { return 0 }
  @up_to(step.previous()).slid(at) - @up_to(step).slid(at)
}

// A stage saves the bytes that it frees. Narrowing also saves on the items of a new list.
pub spec fn Plan.saved_by(self, step: Stage) -> Int {
  if step == :compact {
    return @chart.top - @chart.bottom() - @chart.live_bytes_below(@chart.top)
  }

  @taken_by(step, @chart.top)
    + if step == :narrow
        and @effort.stage is :narrow | :pack
        and @request is :object(:list(new), width) {
          new.size * (new.width - min(new.width, width))
        } else {
          0
        }
}
