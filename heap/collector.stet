// A sliding collector that works inside the heap's own bytes.
//
// It marks what the registers can reach, and then measures, without changing any object, what each
// stage would leave. If none is enough, even with the records that registers hold packed too, it
// gives up there. Otherwise it gives each survivor a new address, updates the references, and
// reshapes the survivors as it slides them down. None gets larger, so none can overwrite one that
// hasn't moved yet.
//
// An object's link is its mark, and later its new address.
import ./cell { Address, Width, address_space }
import ./growth { Write }
import ./layout { Span }
import ./marking { flag_held_objects, mark, next_survivor, unmark }
import ./report { Report, has_run }
import ./reshape
import ./shape { Shape }
import ./sliding
import ./spec/chart { Chart, marked_heap_can_be_walked, next_block, nothing_has_changed }
import ./spec/object as meaning { is_held_at }
import ./spec/plan {
  Plan, compacting_keeps_forms, is_gentlest, is_shortfall, last_resort, must_pack_held,
  outcome_is_valid, outcome_matches, packing_needs_least, plan_at, slides_down, walk_goes_on,
}
import ./stage {
  Contents, Stage, gentlest, only_narrowing_saves, reshaped, reshaped_new, stage_count,
}

const harshest = Stage.all[stage_count - 1]

// What a collection is for. A new object comes with the narrowest cells that hold its items.
pub type Request = room(Size) | object(Shape, Width) | write(Write)

pub data NoRoom { missing: Int }

// The bytes that the heap would need after each stage, and with the held records packed as well.
data Needs { after: [Int; stage_count], least: Int }

// Makes room for a request and returns the stage that it took, or else fails and leaves every byte
// as it was. The object that a write is waiting for ends up last, so it needs only the bytes that
// it grows by, and none for a copy. The margin only affects which stage is used.
pub fn collect(
  edit memory: [u8],
  edit span: Span,
  request: Request,
  margin: u16,
  edit report: Report,
  edit chart: ProofOnly<Chart>,
) -> Stage fails NoRoom {
  proved require chart.describes(memory, span), Plan { chart, request, stage: :compact }.is_valid()
  claim chart.describes(memory, span) and chart.graph == (old chart).graph
  claim if succeeds {
    is_gentlest(old chart, request, result, memory.size, margin)
      and chart == plan_at(old chart, request, result, memory.size).chart_after()
      and has_run(report, old report, result)
  }

  claim if succeeds {
    every step: Stage {
      report.of(step).bytes_saved - (old report).of(step).bytes_saved
        == plan_at(old chart, request, result, memory.size).saved_by(step)
    }
  }

  claim if fails refusal {
    is_shortfall(old chart, request, memory.size, refusal.missing)
      and memory == old memory
      and span == old span
      and report == old report
      and chart == old chart
  }

  live_bytes = mark(edit memory, span, chart)
  (stage, packs_held) = choose_stage(
    edit memory,
    span,
    request,
    margin,
    live_bytes,
    chart,
  ) catch no_room {
    unmark(edit memory, span, chart)
    proof nothing_has_changed(chart, old memory, memory)
    fail no_room
  }

  report.count_collection(stage, span.top - span.bottom - live_bytes)
  if request is :object(shape, width) {
    // A new list never had the spare capacity that it does without, so that isn't a saving.
    proof only_narrowing_saves(shape, width)
    report.count_reshaping(stage, step => reshaped_new(shape, width, step).without_spare())
  }

  sliding.assign_addresses(edit memory, span, request, stage, packs_held, chart)
  spec plan = Plan { chart, request, stage, packs_held }
  sliding.update_references(edit memory, span, proof_only(plan))
  span.top = sliding.slide(edit memory, span, request, stage, packs_held, edit report, chart)
  span.collected_top = span.top
  proof {
    outcome_is_valid(plan)
    outcome_matches(plan, memory)
  }

  chart = proof_only(plan.chart_after())
  stage
}

// Returns the stage, and whether it has to pack the records that registers hold.
fn choose_stage(
  edit memory: [u8],
  span: Span,
  request: Request,
  margin: u16,
  live_bytes: Int,
  chart: ProofOnly<Chart>,
) -> (Stage, Bool) fails NoRoom {
  spec compacting = Plan { chart, request, stage: :compact }
  proved require compacting.is_valid(),
    chart.spans(span),
    chart.matches(memory),
    chart.marks_the_live(memory)
  proved require every at: Int {
    if chart.is_object(at) { not is_held_at(memory, at) }
  }

  proved require live_bytes == chart.live_bytes_below(chart.top)
  claim chart.matches(memory)
    and chart.marks_the_live(memory)
    and chart.differs_in_marks(old memory, memory)
  claim if succeeds {
    result.0 == :compact or chart.has_flags(memory)
  } else {
    chart.has_flags(memory)
  }

  claim if succeeds {
    is_gentlest(chart, request, result.0, memory.size, margin)
      and result.1 == must_pack_held(chart, request, memory.size)
  }

  claim if fails refusal { is_shortfall(chart, request, memory.size, refusal.missing) }

  // Most collections stop here, with no need to look at what the objects hold.
  proof {
    compacting_keeps_forms(compacting, chart.top)
    slides_down(compacting, chart.top)
    packing_needs_least(compacting)
  }

  compacted = span.bottom + live_bytes + requested_bytes(memory, request, :compact, false, chart)
  if compacted + margin <= memory.size { return (:compact, false) }

  flag_held_objects(edit memory, span, true, chart)
  needs = measure(memory, span, request, chart)
  prove every stage: Stage {
    needs.after[Int(harshest)] <= Plan { chart, request, stage }.bytes_needed()
  } by {
    packing_needs_least(Plan { chart, request, stage })
  }

  most = memory.size - needs.after[Int(harshest)]
  if most < 0 {
    // This takes every object to its least form, so what fits never depends on earlier collections.
    missing = needs.least - memory.size
    if missing > 0 { fail NoRoom { missing } }
    return (harshest, true)
  }

  // Aiming for all that can be freed would trim what's growing each time, for little more room.
  aim = min(Int(margin), most / 2)
  (gentlest(needs.after, memory.size - aim) else never, false)
}

fn measure(memory: [u8], span: Span, request: Request, chart: ProofOnly<Chart>) -> Needs {
  proved require Plan { chart, request, stage: harshest }.is_valid(),
    chart.spans(span),
    chart.matches(memory)
  proved require chart.marks_the_live(memory), chart.has_flags(memory)
  claim every stage: Stage {
    result.after[Int(stage)] == Plan { chart, request, stage }.bytes_needed()
  }

  claim result.least == last_resort(chart, request).bytes_needed()

  var object = next_survivor(memory, span, span.bottom, chart)

  var needs: [Int; stage_count] = [span.bottom; stage_count], held_savings = 0
  while object < span.top {
    invariant object == span.top or chart.is_live(object)
    invariant every stage: Stage {
      needs[Int(stage)] == Plan { chart, request, stage }.slid(object) <= object
    }

    invariant needs[Int(harshest)] - held_savings
      == last_resort(chart, request).slid(object)
      <= object
    decreases span.top - object

    shape = layout.shape_of(memory, object)
    contents = contents_of(memory, object, shape, request, harshest, false, chart)
    for i, stage in Stage.all { needs[i] += reshaped(shape, contents, stage).bytes() }

    held_savings += saving_if_held(memory, object, shape, request, chart)

    proof next_block(chart, object)
    next = next_survivor(memory, span, object + shape.bytes(), chart)
    prove every stage: Stage {
      needs[Int(stage)] == Plan { chart, request, stage }.slid(next)
    } by {
      walk_goes_on(Plan { chart, request, stage }, object, next)
    }

    proof walk_goes_on(last_resort(chart, request), object, next)
    object = next
  }

  least =
    needs[Int(harshest)] - held_savings + requested_bytes(memory, request, harshest, true, chart)
  for i, stage in Stage.all {
    needs[i] += requested_bytes(memory, request, stage, false, chart)
  }

  Needs { after: needs, least }
}

// The bytes that the last resort takes from an object, beyond what pack does.
inline fn saving_if_held(
  memory: [u8],
  object: Address,
  shape: Shape,
  request: Request,
  chart: ProofOnly<Chart>,
) -> Int {
  spec packing = Plan { chart, request, stage: :pack }
  proved require packing.can_measure(memory, object), shape == chart.object(object).shape
  claim result == packing.form(object).bytes() - last_resort(chart, request).form(object).bytes()

  proof {
    unfold packing.form(object)
    unfold last_resort(chart, request).form(object)
  }

  if shape.kind() != :record or not layout.is_held(memory, object) { return 0 }
  contents = contents_of(memory, object, shape, request, harshest, true, chart)
  shape.bytes() - reshaped(shape, contents, harshest).bytes()
}

// What a request needs on top of the survivors. A new object is reshaped just as they are.
fn requested_bytes(
  memory: [u8],
  request: Request,
  stage: Stage,
  packs_held: Bool,
  chart: ProofOnly<Chart>,
) -> Int {
  spec plan = Plan { chart, request, stage, packs_held }
  proved require plan.is_valid(),
    if request is :write(write) { plan.can_measure(memory, write.object) }
  claim result == plan.requested_bytes() and -address_space <= result <= 1 << 59

  match request {
    :room(bytes) => bytes
    :object(shape, width) => reshaped_new(shape, width, stage).bytes()
    :write(write) => {
      shape = layout.shape_of(memory, write.object)
      contents = contents_of(memory, write.object, shape, request, stage, packs_held, chart)
      before = reshaped(shape, contents, stage)
      before.holding(write.index, write.width).bytes() - before.bytes()
    }
  }
}

// Looks only at what this stage and the gentler ones need to know.
pub inline fn contents_of(
  memory: [u8],
  object: Address,
  shape: Shape,
  request: Request,
  stage: Stage,
  packs_held: Bool,
  chart: ProofOnly<Chart>,
) -> Contents {
  proved require Plan { chart, request, stage }.can_measure(memory, object),
    shape == chart.object(object).shape
  claim every step: Stage {
    if stage.includes(step) {
      reshaped(shape, result, step) == Plan { chart, request, stage: step, packs_held }.form(object)
    }
  }

  match shape {
    :list(list) if stage.includes(:narrow) => {
      width = reshape.narrowest_width(memory, object, list, 0, list.size)

      // A list isn't narrowed just to be widened by the write that's waiting, or to save nothing.
      if request is :write(write) and write.object == object {
        Contents { width: max(width, write.width) }
      } else if list.size > 0 {
        Contents { width }
      } else {
        Contents {}
      }
    }
    :record(_) | :packed(_)
      if stage.includes(:pack) and (packs_held or not layout.is_held(memory, object)) => Contents {
        nonzero_fields: reshape.count_nonzero_fields(memory, object, shape),
        may_pack: true,
      }
    else => Contents {}
  }
}

pub fn Request.grows(self, object: Address) -> Bool {
  self is :write(write) and write.object == object
}
