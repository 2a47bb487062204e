// Makes new objects, and collects when a call needs room.
part of belt

fn Heap.allocate(edit self, into: Register, wanted: Shape) -> Address fails Problem {
  proved require wanted is not :packed(_)
  claim if succeeds {
    @graph() == (old self).graph().with_new_in(Int(into), wanted.kind(), zeros(count_in(wanted)))
      and @is_in(result, into)
      and @has_made_gently(old self, into, wanted, 1)
  }

  claim if fails problem {
    identical(self, old self) and (old self).cannot_make(into, wanted, 1, problem)
  }

  form = if wanted.bytes() <= @free_bytes() { wanted } else { @make_room_for(into, wanted, 1) }
  spec cleared = @graph()
  address = @create(form)
  prove @graph() == cleared.with_new(wanted.kind(), zeros(count_in(wanted)))
  @set_register(into, reference_to(address))
  address
}

fn Heap.create(edit self, form: Shape) -> Address {
  proved require form is not :packed(_), form.bytes() <= @free_bytes()
  claim @graph() == (old self).graph().with_new(form.kind(), zeros(count_in(form)))
  claim @chart.is_object(result) and @chart.id(result) == (old self).graph().objects.size
  claim result == (old @chart).top and @chart.object(result).shape == form
  claim every at in 0..result { @chart.block(at) == (old @chart).block(at) }

  address = @objects.top
  layout.create(edit @memory, address, form)
  @objects.top += form.bytes()
  proof object_is_added(@chart, old @memory, @memory)
  @chart = proof_only(@chart.with_new(object_at(@memory, address)))
  address
}

// Returns the form that there's now room for. `width` is the narrowest that holds the new object's
// items, and `replaced` is a register whose value is no longer needed.
fn Heap.make_room_for(edit self, replaced: Register?, wanted: Shape, width: Width) -> Shape
    fails Problem {
  spec live = (old self).chart_without(replaced)
  proved require wanted is not :packed(_)
  claim if succeeds {
    @graph() == live.graph
      and result.bytes() <= @free_bytes()
      and result is not :packed(_)
      and result.kind() == wanted.kind()
      and count_in(result) == count_in(wanted)
      and (if result is :list(now) and wanted is :list(list) {
        now.width >= min(list.width, width)
      })
      and @has_collected_for(:object(wanted, width), live, old @report)
  }

  claim if fails problem {
    identical(self, old self) and (old self).cannot_make(replaced, wanted, width, problem)
  }

  request = Request.object(wanted, width)
  into = replaced else return reshaped_new(wanted, width, @make_room(request))

  // What the register holds is being replaced, so it shouldn't be kept at the new object's cost.
  held = @register(into)
  @set_register(into, 0)
  effort = @make_room(request) catch problem {
    @set_register(into, held)
    proof same_cell_same_bytes(old @memory, @memory, 4 * Int(into))
    fail problem
  }

  reshaped_new(wanted, width, effort)
}

fn Heap.make_room(edit self, request: Request) -> Effort fails Problem {
  proved require Plan { chart: @chart, request, effort: :compact }.is_valid()
  claim @graph() == (old self).graph() and @memory.size == (old self).memory.size
  claim if succeeds {
    is_gentlest(old @chart, request, result, @memory.size, @margin_bytes)
      and @chart == Plan { chart: old @chart, request, effort: result }.chart_after()
      and @has_collected_for(request, old @chart, old @report)
  }

  // A record that a register holds keeps its form, unless the request would otherwise be refused.
  claim if succeeds and not must_pack_held(old @chart, request, @memory.size) {
    every register: Register {
      if (old self).kind_in(register) == :record {
        @form_in(register) == (old self).form_in(register)
      }
    }
  } by {
    held_records_are_spared(Plan { chart: old @chart, request, effort: result })
  }

  claim if fails problem {
    identical(self, old self) and is_refusal(problem, @chart, request, @memory.size)
  }

  collector.collect(
    edit @memory,
    edit @objects,
    request,
    @margin_bytes,
    edit @report,
    edit @chart,
  ) catch e {
    fail :out_of_memory(e.missing)
  }
}
