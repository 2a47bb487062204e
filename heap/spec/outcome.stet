// The chart of the heap after a collection, and why it stands for the same graph.
part of plan

// The survivor that lands at this address, or -1 if none does.
spec fn Plan.origin(self, to: Int) -> Int {
  opaque

  claim result == -1 or (@chart.is_live(result) and @destination(result) == to)
  claim every at in 0..address_space {
    if @chart.is_live(at) and @destination(at) == to { result != -1 }
  }

  range_list(0, address_space).find_where(at => @chart.is_live(at) and @destination(at) == to)
    else -1
}

spec fn Plan.block_after(self, to: Int) -> Block {
  if @origin(to) == -1 { :nothing } else { :object(@chart.id(@origin(to)), @outcome(@origin(to))) }
}

pub spec fn Plan.chart_after(self) -> Chart {
  opaque

  claim result.graph == @chart.graph and result.top == @slid(@chart.top)
  claim result.registers == @all_forwarded(@chart.registers)

  Chart {
    graph: @chart.graph,
    registers: @all_forwarded(@chart.registers),
    top: @slid(@chart.top),
    blocks: range_list(0, address_space).map(to => @block_after(to)),
    homes: @chart.homes.map(at => @destination(at)),
  }
}

proof fn survivors_stay_apart(plan: Plan, a: Int, b: Int) {
  require plan.is_valid(), plan.chart.is_live(a), plan.chart.is_live(b), a != b
  claim plan.destination(a) + plan.form(a).bytes() <= plan.destination(b)
    or plan.destination(b) + plan.form(b).bytes() <= plan.destination(a)

  (low, high) = (min(a, b), max(a, b))
  stays_in_order(plan, low, high)
  stays_in_order(plan, high, plan.chart.top)
  if plan.request is :write(write) and low < write.object < high {
    stays_in_order(plan, low, write.object)
    stays_in_order(plan, write.object, high)
  }
}

pub proof fn survivor_is_charted(plan: Plan, at: Int) {
  spec after = plan.chart_after()
  spec to = plan.destination(at)

  require plan.is_valid(), plan.chart.is_live(at)

  claim after.block(to) == :object(plan.chart.id(at), plan.outcome(at)) and after.home(to) == to

  destination_fits(plan, at)
  prove plan.chart.leads_home(at) and plan.origin(to) != -1
  if plan.origin(to) != at { survivors_stay_apart(plan, at, plan.origin(to)) }
}

proof fn only_survivors_are_charted(plan: Plan) {
  spec after = plan.chart_after()
  claim after.blocks.size == address_space and after.homes.size == plan.chart.homes.size
  claim every to: Int {
    if after.is_block(to) {
      plan.chart.is_live(plan.origin(to)) and plan.destination(plan.origin(to)) == to
    }
  }
}

proof fn cells_mean_the_same(plan: Plan, cells: [Cell], items: [Item]) {
  require plan.is_valid(),
    plan.chart.all_mean(cells, items),
    every cell in cells { plan.chart.is_live_cell(cell) }
  claim plan.chart_after().all_mean(plan.all_forwarded(cells), items)

  prove every i, cell in cells { plan.chart_after().means(plan.forwarded(cell), items[i]) } by {
    if address_in(cell) is some(at) { survivor_is_charted(plan, plan.chart.home(at)) }
  }
}

// Wherever the survivors below an address end, another starts, unless that's the top.
proof fn survivors_touch(plan: Plan, at: Int) {
  require plan.is_valid(), 0 <= at <= plan.chart.top
  claim plan.chart_after().is_boundary(plan.settled(at))
  decreases plan.chart.top - at

  if at == plan.chart.top {
    if plan.request is :write(write) { survivor_is_charted(plan, write.object) }
  } else if plan.chart.is_live(at) and not plan.grows(at) {
    survivor_is_charted(plan, at)
  } else {
    survivors_touch(plan, at + 1)
  }
}

proof fn outcome_has_no_holes(plan: Plan) {
  spec after = plan.chart_after()

  require plan.is_valid()

  claim after.has_no_holes()

  survivors_touch(plan, 0)
  prove every to: Int {
    if after.is_block(to) { after.is_boundary(after.end(to)) }
  } by {
    at = plan.origin(to)
    survivor_is_charted(plan, at)
    survivors_touch(plan, at + 1)
  }
}

proof fn outcome_is_orderly(plan: Plan) {
  spec after = plan.chart_after()

  require plan.is_valid()

  claim after.is_orderly()

  only_survivors_are_charted(plan)
  slides_down(plan, plan.chart.top)
  prove every to: Int {
    if after.is_block(to) {
      after.end(to) == to + plan.form(plan.origin(to)).bytes()
        and after.bottom() <= to
        and after.end(to) <= after.top
    }
  } by {
    survivor_is_charted(plan, plan.origin(to))
    destination_fits(plan, plan.origin(to))
  }

  prove every a: Int {
    every b: Int {
      if after.is_block(a) and after.is_block(b) and a < b { after.end(a) <= b }
    }
  } by {
    survivors_stay_apart(plan, plan.origin(a), plan.origin(b))
  }
}

pub proof fn outcome_is_valid(plan: Plan) {
  spec after = plan.chart_after()

  require plan.is_valid()

  claim after.is_valid()

  outcome_is_orderly(plan)
  outcome_has_no_holes(plan)
  registers_are_live(plan.chart)
  prove every to: Int {
    if after.is_block(to) { after.leads_home(to) and after.agrees_with_graph(to) }
  } by {
    at = plan.origin(to)
    survivor_is_charted(plan, at)
    values_are_live(plan.chart, at)
    prove plan.chart.agrees_with_graph(at)
    cells_mean_the_same(plan, plan.chart.object(at).values, plan.chart.items(at))
  }
}

pub proof fn outcome_matches(plan: Plan, memory: [u8]) {
  spec after = plan.chart_after()

  require plan.is_valid(),
    plan.chart.top <= memory.size <= address_space,
    has_registers(memory, after.registers)
  require every at: Int {
    if plan.chart.is_live(at) { plan.has_landed(memory, at, plan.destination(at)) }
  }

  claim after.matches(memory) and after.is_clean(memory)

  only_survivors_are_charted(plan)
  slides_down(plan, plan.chart.top)
}

// The object that a write was waiting for is last, so it can grow into the room that was made.
pub proof fn write_has_room(plan: Plan, write: Write, heap_bytes: Int) {
  spec after = plan.chart_after()

  require plan.is_valid(), plan.bytes_needed() <= heap_bytes, after.is_object(write.object)
  require plan.request is :write(waiting)
    and after.id(write.object) == plan.chart.id(waiting.object)
    and write.index == waiting.index
    and write.width == waiting.width

  claim write.has_room(after, heap_bytes)
  claim if plan.request is :write(waiting) {
    after.object(write.object) == plan.outcome(waiting.object)
  }

  if plan.request is :write(waiting) {
    outcome_is_valid(plan)
    survivor_is_charted(plan, waiting.object)
    unfold plan.destination(waiting.object)
    prove after.leads_home(write.object) and write.object == plan.destination(waiting.object)
  }
}

// A packed record that a write is waiting for loses just its zeros if it's packed again, and gets
// no cell for the write's field.
pub proof fn field_is_still_left_out(plan: Plan, write: Write, memory: [u8]) {
  spec was = plan.chart.object(write.object)

  require holds(memory, write.object, was), was.shape is not :record(_)
  require plan.is_valid(), plan.request == :write(write), not write.is_stored(plan.chart)

  claim not (plan.outcome(write.object).bitmap.get(write.index) else false)
  claim if was.shape is :packed(packed) {
    plan.form(write.object) is :packed(now)
      and now.fields == packed.fields
      and now.stored
        == if plan.effort == :last_resort {
          min(packed.stored, nonzero_count(was.values))
        } else {
          packed.stored
        }
  }
}

// Only the last resort changes the form of a record that a register holds.
pub proof fn held_records_are_spared(plan: Plan) {
  spec before = plan.chart
  spec after = plan.chart_after()

  require plan.is_valid(), plan.effort != :last_resort

  claim every i, cell in before.registers {
    was = before.object(before.target(cell)).shape
    if address_in(cell) is not none and was.kind() == :record {
      after.object(after.target(after.registers[i])).shape == was
    }
  } by {
    if address_in(cell) is not none {
      survivor_is_charted(plan, before.target(cell))
      destination_fits(plan, before.target(cell))
    }
  }
}
