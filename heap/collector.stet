// A sliding collector that works inside the heap's own bytes.
//
// It marks what the registers can reach, and then measures, without changing any object, what each
// effort would leave. If even the last resort isn't enough, it gives up there. Otherwise it gives
// each survivor a new address, updates the references, and reshapes the survivors as it slides them
// down. None gets larger, so none can overwrite one that hasn't moved yet.
//
// An object's link is its mark, and later its new address.
import ./cell { Address, Width, address_space }
import ./growth { Write }
import ./layout { Span }
import ./marking { flag_held_objects, mark, next_survivor, unmark }
import ./report { Report, has_run }
import ./reshape
import ./shape { Shape }
import ./sliding
import ./spec/chart { Chart, next_block, nothing_has_changed }
import ./spec/object as meaning { is_held_at }
import ./spec/plan {
  Plan, compacting_keeps_forms, harsher_needs_no_more, is_gentlest, is_shortfall, last_resort,
  outcome_is_valid, outcome_matches, slides_down, walk_goes_on,
}
import ./stage {
  Contents, Effort, Needs, Stage, effort_count, gentlest, only_narrowing_saves, reshaped,
  reshaped_new,
}

// What a collection is for. A new object comes with the narrowest cells that hold its items.
pub type Request = room(Size) | object(Shape, Width) | write(Write)

pub data NoRoom { missing: Int }

// Makes room for a request and returns the effort that it took, or else fails and leaves every byte
// as it was. The object that a write is waiting for ends up last, so it needs only the bytes that
// it grows by, and none for a copy. The margin only affects which stage is used.
pub fn collect(
  edit memory: [u8],
  edit span: Span,
  request: Request,
  margin: u16,
  edit report: Report,
  edit chart: ProofOnly<Chart>,
) -> Effort fails NoRoom {
  proved require chart.describes(memory, span), Plan { chart, request, effort: :compact }.is_valid()
  claim chart.describes(memory, span) and chart.graph == (old chart).graph
  claim if succeeds {
    is_gentlest(old chart, request, result, memory.size, margin)
      and chart == Plan { chart: old chart, request, effort: result }.chart_after()
      and has_run(report, old report, result.stage)
  }

  claim if succeeds {
    every step: Stage {
      report.of(step).bytes_saved - (old report).of(step).bytes_saved
        == Plan { chart: old chart, request, effort: result }.saved_by(step)
    }
  }

  claim if fails refusal {
    is_shortfall(old chart, request, memory.size, refusal.missing)
      and memory == old memory
      and span == old span
      and report == old report
      and chart == old chart
  }

  live_bytes = mark(edit memory, span, chart)
  effort = choose_effort(edit memory, span, request, margin, live_bytes, chart) catch no_room {
    unmark(edit memory, span, chart)
    proof nothing_has_changed(chart, old memory, memory)
    fail no_room
  }

  report.count_collection(effort.stage, span.top - span.bottom - live_bytes)
  if request is :object(shape, width) {
    // A new list never had the spare capacity that it does without, so that isn't a saving.
    proof only_narrowing_saves(shape, width, effort)
    report.count_reshaping(effort.stage, step => {
      reshaped_new(shape, width, effort.up_to(step)).without_spare()
    })
  }

  sliding.assign_addresses(edit memory, span, request, effort, chart)
  spec plan = Plan { chart, request, effort }
  sliding.update_references(edit memory, span, proof_only(plan))
  span.top = sliding.slide(edit memory, span, request, effort, edit report, chart)
  span.collected_top = span.top
  proof {
    outcome_is_valid(plan)
    outcome_matches(plan, memory)
  }

  chart = proof_only(plan.chart_after())
  effort
}

fn choose_effort(
  edit memory: [u8],
  span: Span,
  request: Request,
  margin: u16,
  live_bytes: Int,
  chart: ProofOnly<Chart>,
) -> Effort fails NoRoom {
  spec compacting = Plan { chart, request, effort: :compact }
  proved require compacting.is_valid(),
    chart.spans(span),
    chart.matches(memory),
    chart.marks_the_live(memory)
  proved require every at: Int {
    if chart.is_object(at) { not is_held_at(memory, at) }
  }

  proved require live_bytes == chart.live_bytes_below(chart.top)
  claim chart.matches(memory)
    and chart.marks_the_live(memory)
    and chart.differs_in_marks(old memory, memory)
  claim if succeeds {
    result == :compact or chart.has_flags(memory)
  } else {
    chart.has_flags(memory)
  }

  claim if succeeds { is_gentlest(chart, request, result, memory.size, margin) }
  claim if fails refusal { is_shortfall(chart, request, memory.size, refusal.missing) }

  // Most collections stop here, with no need to look at what the objects hold.
  proof {
    compacting_keeps_forms(compacting, chart.top)
    slides_down(compacting, chart.top)
    harsher_needs_no_more(chart, request)
  }

  compacted = span.bottom + live_bytes + requested_bytes(memory, request, :compact, chart)
  if compacted + margin <= memory.size { return :compact }

  flag_held_objects(edit memory, span, true, chart)
  needs = measure(memory, span, request, chart)

  // The last resort gives each object its least form, so no earlier collection affects what fits.
  missing = needs[Int(Effort.last_resort)] - memory.size
  if missing > 0 { fail NoRoom { missing } }

  // Aiming for all that can be freed would trim what's growing each time, for little more room.
  free_after_packing = max(memory.size - needs[Int(Effort.pack_idle)], 0)
  aim = min(Int(margin), free_after_packing / 2)
  gentlest(needs, memory.size - aim) else never
}

fn measure(memory: [u8], span: Span, request: Request, chart: ProofOnly<Chart>) -> Needs {
  proved require last_resort(chart, request).is_valid(), chart.spans(span), chart.matches(memory)
  proved require chart.marks_the_live(memory), chart.has_flags(memory)
  claim every effort: Effort {
    result[Int(effort)] == Plan { chart, request, effort }.bytes_needed()
  }

  var object = next_survivor(memory, span, span.bottom, chart)

  var needs: Needs = [span.bottom; effort_count]
  while object < span.top {
    invariant object == span.top or chart.is_live(object)
    invariant every effort: Effort {
      needs[Int(effort)] == Plan { chart, request, effort }.slid(object) <= object
    }

    decreases span.top - object

    shape = layout.shape_of(memory, object)
    contents = contents_of(memory, object, shape, request, :last_resort, chart)
    for i, effort in Effort.all { needs[i] += reshaped(shape, contents, effort).bytes() }

    proof next_block(chart, object)
    next = next_survivor(memory, span, object + shape.bytes(), chart)
    prove every effort: Effort {
      needs[Int(effort)] == Plan { chart, request, effort }.slid(next)
    } by {
      walk_goes_on(Plan { chart, request, effort }, object, next)
    }

    object = next
  }

  for i, effort in Effort.all { needs[i] += requested_bytes(memory, request, effort, chart) }
  needs
}

// What a request needs on top of the survivors. A new object is reshaped just as they are.
fn requested_bytes(memory: [u8], request: Request, effort: Effort, chart: ProofOnly<Chart>) -> Int {
  spec plan = Plan { chart, request, effort }
  proved require plan.is_valid(),
    if request is :write(write) { plan.can_measure(memory, write.object) }
  claim result == plan.requested_bytes() and -address_space <= result <= 1 << 59

  match request {
    :room(bytes) => bytes
    :object(shape, width) => reshaped_new(shape, width, effort).bytes()
    :write(write) => {
      shape = layout.shape_of(memory, write.object)
      contents = contents_of(memory, write.object, shape, request, effort, chart)
      before = reshaped(shape, contents, effort)
      before.holding(write.index, write.width).bytes() - before.bytes()
    }
  }
}

// Looks only at what this effort and the gentler ones need to know.
pub inline fn contents_of(
  memory: [u8],
  object: Address,
  shape: Shape,
  request: Request,
  effort: Effort,
  chart: ProofOnly<Chart>,
) -> Contents {
  proved require Plan { chart, request, effort }.can_measure(memory, object),
    shape == chart.object(object).shape
  claim every gentler: Effort {
    if Int(gentler) <= Int(effort) {
      reshaped(shape, result, gentler) == Plan { chart, request, effort: gentler }.form(object)
    }
  }

  match shape {
    :list(list) if effort.includes(:narrow) => {
      width = reshape.narrowest_width(memory, object, list, 0, list.size)

      // A list isn't narrowed just to be widened by the write that's waiting, or to save nothing.
      if request is :write(write) and write.object == object {
        Contents { width: max(width, write.width) }
      } else if list.size > 0 {
        Contents { width }
      } else {
        Contents {}
      }
    }
    :record(_) | :packed(_) if effort.packs(layout.is_held(memory, object)) => Contents {
      nonzero_fields: reshape.count_nonzero_fields(memory, object, shape),
      is_held: layout.is_held(memory, object),
    }
    else => Contents {}
  }
}

pub fn Request.grows(self, object: Address) -> Bool {
  self is :write(write) and write.object == object
}
