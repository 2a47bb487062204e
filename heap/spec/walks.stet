// Lemmas for the collector's walks, which add up the survivors' bytes one object at a time.
part of plan

// The object's references may have been updated, which doesn't change how far it can shrink.
pub spec fn Plan.can_measure(self, memory: [u8], at: Int) -> Bool {
  (was, now) = (@chart.object(at), object_at(memory, at))
  has_shape(memory, at, was.shape)
    and now.values.size == was.values.size
    and narrowest(now.values) == narrowest(was.values)
    and nonzero_count(now.values) == nonzero_count(was.values)
    and if @effort.stage == :pack { is_held_at(memory, at) == @chart.is_held(at) }
}

pub proof fn garbage_takes_nothing(plan: Plan, start: Int, end: Int) {
  require 0 <= start <= end, every at in start..end { not plan.chart.is_live(at) }
  claim plan.slid(end) == plan.slid(start)
  decreases end - start

  if start < end { garbage_takes_nothing(plan, start, end - 1) }
}

// A walk starts at the first survivor.
pub proof fn walk_starts(plan: Plan, first: Int) {
  require plan.chart.is_valid(), plan.chart.is_gap(plan.chart.bottom(), first)
  claim plan.slid(first) == plan.chart.bottom()
}

// It goes on from one survivor to the next.
pub proof fn walk_goes_on(plan: Plan, at: Int, next: Int) {
  require plan.chart.is_valid(), plan.chart.is_live(at), plan.chart.is_gap(plan.chart.end(at), next)
  claim plan.chart.is_gap(at + 1, next)
  claim plan.slid(next) == plan.slid(at) + plan.form(at).bytes()

  next_block(plan.chart, at)
}

pub proof fn nothing_is_taken_yet(plan: Plan, first: Int) {
  require plan.chart.is_valid(), plan.chart.is_gap(plan.chart.bottom(), first)
  claim every step: Stage { plan.taken_by(step, first) == 0 }
}

// What a stage takes from just this survivor.
pub spec fn Plan.taken_from(self, step: Stage, at: Int) -> Int {
  if Int(step) > Int(@effort.stage) { return 0 }
  @up_to(step.previous()).form(at).bytes() - @up_to(step).form(at).bytes()
}

pub proof fn more_is_taken(plan: Plan, at: Int, next: Int) {
  require plan.chart.is_valid(), plan.chart.is_live(at), plan.chart.is_gap(plan.chart.end(at), next)
  claim every step: Stage {
    plan.taken_by(step, next) - plan.taken_by(step, at) == plan.taken_from(step, at)
  } by {
    walk_goes_on(plan.up_to(step), at, next)
    walk_goes_on(plan.up_to(step.previous()), at, next)
  }
}

pub proof fn compacting_keeps_forms(plan: Plan, at: Int) {
  require plan.effort == :compact
  claim plan.slid(at) == plan.chart.bottom() + plan.chart.live_bytes_below(at)
  decreases max(at, 0)

  if at > 0 { compacting_keeps_forms(plan, at - 1) }
}

// Nothing slides upward, so the survivors never take more than they did.
pub proof fn nothing_rises(plan: Plan, start: Int, end: Int) {
  require plan.chart.is_valid(),
    plan.chart.is_boundary(start),
    plan.chart.is_boundary(end),
    start <= end
  claim 0 <= plan.slid(end) - plan.slid(start) <= end - start
  decreases end - start

  if start < end {
    garbage_takes_nothing(plan, start + 1, plan.chart.end(start))
    nothing_rises(plan, plan.chart.end(start), end)
  }
}

pub proof fn slides_down(plan: Plan, at: Int) {
  require plan.chart.is_valid(), plan.chart.is_boundary(at)
  claim plan.slid(at) <= at and plan.slid(at) <= plan.slid(plan.chart.top) <= plan.chart.top

  nothing_rises(plan, plan.chart.bottom(), at)
}
