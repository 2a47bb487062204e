// Lemmas that bound the bytes that a request needs.
part of plan

// Below any address, a harsher effort saves at least what it saves on one object there.
proof fn savings_add_up(plan: Plan, effort: Effort, at: Int, object: Int) {
  spec harsher = Plan { ..plan, effort }

  require Int(plan.effort) <= Int(effort)

  claim harsher.slid(at) <= plan.slid(at)
  claim if 0 <= object < at {
    plan.slid(at) - harsher.slid(at) >= plan.bytes_at(object) - harsher.bytes_at(object)
  }

  decreases max(at, 0)

  if at > 0 { savings_add_up(plan, effort, at - 1, object) }
}

// A request that one effort makes room for, any harsher one does too.
pub proof fn harsher_needs_no_more(chart: Chart, request: Request) {
  spec growing = if request is :write(write) { write.object } else { 0 }

  require last_resort(chart, request).is_valid()

  claim every gentle: Effort {
    every harsh: Effort {
      if Int(gentle) <= Int(harsh) {
        Plan { chart, request, effort: harsh }.bytes_needed()
          <= Plan { chart, request, effort: gentle }.bytes_needed()
      }
    }
  } by {
    savings_add_up(Plan { chart, request, effort: gentle }, harsh, chart.top, growing)
  }
}

// A write to a packed record asks for at most 4 bytes more than the heap is using now.
pub proof fn one_field_is_enough(chart: Chart, write: Write) {
  spec plan = last_resort(chart, :write(write))

  require chart.is_valid()

  claim if chart.object(write.object).shape is :packed(_) { plan.bytes_needed() <= chart.top + 4 }

  slides_down(plan, chart.top)
}

// A write past a text's end asks for at most the bytes that it adds.
pub proof fn added_bytes_are_enough(chart: Chart, write: Write) {
  spec plan = last_resort(chart, :write(write))

  require chart.is_valid()

  claim if chart.object(write.object).shape is :text(text) and write.index >= text.size {
    plan.bytes_needed() <= chart.top + write.index + 1 - text.size
  }

  slides_down(plan, chart.top)
}
