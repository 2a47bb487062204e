// Where a collection puts each survivor, and what it makes of the references.
part of plan

pub spec fn Plan.grows(self, at: Int) -> Bool { @request is :write(write) and write.object == at }

// Where the survivors below this address end, once the growing one has been put after them all.
pub spec fn Plan.settled(self, at: Int) -> Int {
  @slid(at)
    - if @request is :write(write) and write.object < at { @bytes_at(write.object) } else { 0 }
}

pub spec fn Plan.destination(self, at: Int) -> Int {
  opaque
  @settled(if @grows(at) { @chart.top } else { at })
}

pub proof fn stays_in_order(plan: Plan, at: Int, later: Int) {
  require plan.chart.is_valid(), plan.chart.is_live(at), plan.chart.is_boundary(later), at < later
  claim plan.slid(at) + plan.form(at).bytes() <= plan.slid(later)
}

pub proof fn destination_fits(plan: Plan, at: Int) {
  require plan.is_valid(), plan.chart.is_live(at)
  claim plan.chart.bottom() <= plan.destination(at)
  claim plan.destination(at) + plan.form(at).bytes() <= plan.slid(plan.chart.top) <= plan.chart.top

  slides_down(plan, at)
  stays_in_order(plan, at, plan.chart.top)
}

// A reference leads straight to its object's new address, and an integer is left alone.
pub spec fn Plan.forwarded(self, cell: Cell) -> Cell {
  opaque

  claim if address_in(cell) is none { result == cell } else { address_in(result) is not none }
  claim if address_in(cell) is not none
      and Address.of(@destination(@chart.target(cell))) is some(to) {
    result == reference_to(to)
  }

  if address_in(cell) is none { return cell }
  to = Address.of(@destination(@chart.target(cell))) else return cell
  reference_to(to)
}

pub spec fn Plan.all_forwarded(self, cells: [Cell]) -> [Cell] {
  opaque

  claim result.size == cells.size and every i, cell in result { cell == @forwarded(cells[i]) }

  cells.map(cell => @forwarded(cell))
}

// A survivor whose references have been updated, and which has yet to move.
pub spec fn Plan.updated(self, at: Int) -> Object {
  Object { ..@chart.object(at), values: @all_forwarded(@chart.object(at).values) }
}

// The survivor's link has its new address, and its flag is right if the stage needs that.
pub spec fn Plan.is_addressed(self, memory: [u8], at: Int) -> Bool {
  link_at(memory, at) == @destination(at)
    and link_at(memory, at) != 0
    and if @effort.stage == :pack { is_held_at(memory, at) == @chart.is_held(at) }
}

pub proof fn object_is_updated(plan: Plan, before: [u8], after: [u8], at: Int) {
  spec was = plan.chart.object(at)
  spec start = first_cell(at, was.shape)
  spec end = references_end(at, was.shape)

  require holds(before, at, was), same_outside(before, after, start, end)
  require every cell in start..end by 4 {
    cell_at(after, cell, 4) == plan.forwarded(cell_at(before, cell, 4))
  }

  claim holds(after, at, plan.updated(at))

  if was.shape is :packed(packed) { same_bits(before, at + 4, after, at + 4, packed.fields) }
  prove every index in 0..was.values.size {
    value_at(after, at, was.shape, index) == plan.forwarded(value_at(before, at, was.shape, index))
  } by {
    bits_set_grows(before, at + 4, index, was.values.size)
  }
}

// A survivor as the collection leaves it.
pub spec fn Plan.outcome(self, at: Int) -> Object { @updated(at).shrunk_to(@form(at)) }

pub spec fn Plan.has_landed(self, memory: [u8], at: Int, to: Int) -> Bool {
  holds(memory, to, @outcome(at)) and is_clean_at(memory, to)
}

// A reference needs a whole cell and isn't 0, wherever it leads. So a survivor that's measured
// again gets the form that its new address was worked out for.
pub proof fn updating_keeps_measures(plan: Plan, at: Int) {
  spec was = plan.chart.object(at).values
  spec now = plan.updated(at).values

  require was.size == count_in(plan.chart.object(at).shape)

  claim narrowest(now) == narrowest(was) and nonzero_count(now) == nonzero_count(was)
}

pub proof fn form_holds_values(plan: Plan, memory: [u8], at: Int) {
  require holds(memory, at, plan.updated(at))
  claim plan.updated(at).can_shrink_to(plan.form(at))
}
