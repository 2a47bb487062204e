// The calls that cut and join lists and texts. A range includes `start` and excludes `end`.
part of belt

// Drops a range of items and closes the gap. The capacity and the width stay, and it never
// collects.
pub fn Heap.remove(edit self, object: Register, start: Int, end: Int) fails Problem {
  spec was = (old self).graph()
  claim never allocates
  claim @has(object)
  claim if (old self).has_range(object, start, end) {
    succeeds
      and was.register(Int(object)) is :object(id)
      and @graph() == was.with_items(id, without_range(was.items(Int(object)), start, end))
      and @form_in(object)
        == with_size((old self).form_in(object), @graph().items(Int(object)).size)
  } else {
    fails problem and (old self).is_bad_range(problem, object, start, end)
  }

  claim @free_bytes() == (old self).free_bytes() and @report == old @report

  address = @sequence_with(object, start, end)
  splice.remove(edit @memory, address, start, end)
  spec items = without_range(@chart.items(address), start, end)
  proof object_is_rewritten(@chart, old @memory, @memory, address, items)
  @chart = proof_only(@chart.with_object(address, object_at(@memory, address), items))
}

// The address of the list or the text in a register, which has to have this range.
fn Heap.sequence_with(self, register: Register, start: Int, end: Int) -> Address fails Problem {
  claim @has(register) and succeeds == @has_range(register, start, end)
  claim if succeeds { @is_in(result, register) }
  claim if fails problem { @is_bad_range(problem, register, start, end) }

  address = @sequence_in(register)
  size = layout.size_of(@memory, address)
  if not 0 <= start <= size { fail :out_of_range(start) }
  if not start <= end <= size { fail :out_of_range(end) }
  address
}

spec fn Heap.has_range(self, register: Register, start: Int, end: Int) -> Bool {
  @kind_in(register) is :list | :text and 0 <= start <= end <= @graph().items(Int(register)).size
}

// The problem names the first thing that's wrong: the kind, the start or the end.
spec fn Heap.is_bad_range(
  self,
  problem: Problem,
  register: Register,
  start: Int,
  end: Int,
) -> Bool {
  found = @kind_in(register)
  if found is :integer | :record { return problem == :wrong_kind(:sequence, found) }
  problem is :out_of_range(named)
    and named == if @has_range(register, start, start) { end } else { start }
}
