// The calls that cut and join lists and texts. A range includes `start` and excludes `end`.
part of belt

// Puts a range of a list's or a text's items in a register, as a new object of the same kind with
// no spare capacity. Objects among the items are shared.
pub fn Heap.slice(edit self, into: Register, source: Register, start: Int, end: Int) fails Problem {
  spec was = (old self).graph()
  claim never allocates
  claim @has(into) and @has(source)
  claim if (old self).has_range(source, start, end) and Size.of(end - start) is some(size) {
    (kind, items) = ((old self).kind_in(source), was.items(Int(source))[start..end])
    (wanted, width) = (slice_form((old self).form_in(source), size), least_width(kind, items))
    replaced: Register? = if into == source { none } else { into }
    if succeeds {
      @graph() == was.with_new_in(Int(into), kind, items)
        and @has_made_gently(old self, replaced, wanted, width)
    } else {
      fails problem and (old self).cannot_make(replaced, wanted, width, problem)
    }
  } else {
    fails problem and (old self).is_bad_range(problem, source, start, end)
  }

  @check_register(into)
  var original = @sequence_with(source, start, end)
  var form = slice_form(layout.shape_of(@memory, original), end - start)
  if form.bytes() > @free_bytes() {
    // The source has to survive, even if it's about to be replaced.
    replaced: Register? = if into == source { none } else { into }
    form = @make_room_for(replaced, form, @width_needed(original, start, end))
    original = @object_in(source) else never
  }

  address = @create_from(original, start, form)
  @set_register(into, reference_to(address))
}

// Drops a range of items and closes the gap. The capacity and the width stay, and it never
// collects.
pub fn Heap.remove(edit self, object: Register, start: Int, end: Int) fails Problem {
  spec was = (old self).graph()
  claim never allocates
  claim @has(object)
  claim if (old self).has_range(object, start, end) {
    succeeds
      and was.register(Int(object)) is :object(id)
      and @graph() == was.with_items(id, without_range(was.items(Int(object)), start, end))
      and @form_in(object)
        == with_size((old self).form_in(object), @graph().items(Int(object)).size)
  } else {
    fails problem and (old self).is_bad_range(problem, object, start, end)
  }

  claim @free_bytes() == (old self).free_bytes() and @report == old @report

  address = @sequence_with(object, start, end)
  splice.remove(edit @memory, address, start, end)
  spec items = without_range(@chart.items(address), start, end)
  proof object_is_rewritten(@chart, old @memory, @memory, address, items)
  @chart = proof_only(@chart.with_object(address, object_at(@memory, address), items))
}

// The form that a slice has, unless a collection narrows it.
fn slice_form(source: Shape, size: Size) -> Shape {
  claim result.bytes() == 7 + size * if source is :list(list) { list.width } else { 1 }

  if source is :list(list) {
    :list(ListShape { size, capacity: size, width: list.width })
  } else {
    :text(TextShape { size, capacity: size })
  }
}

// Makes an object of the source's items from `start` on. There has to be room.
fn Heap.create_from(edit self, source: Address, start: Size, form: Shape) -> Address {
  spec end = start + count_in(form)
  spec all = (old @chart).items(source)
  proved require @chart.is_object(source), end <= all.size, form.bytes() <= @free_bytes()
  proved require form.kind().is_sequence(), form.kind() == @chart.object(source).shape.kind()
  proved require if form is :list(list) { least_width(:list, all[start..end]) <= list.width }
  claim @graph() == (old self).graph().with_new(form.kind(), all[start..end])
  claim @chart.is_object(result) and @chart.id(result) == (old self).graph().objects.size

  address = @create(form)
  spec blank = @memory
  splice.fill(edit @memory, address, source, start)
  proof object_is_rewritten(@chart, blank, @memory, address, all[start..end])
  @chart = proof_only(@chart.with_object(address, object_at(@memory, address), all[start..end]))
  address
}

fn Heap.width_needed(self, object: Address, start: Size, end: Size) -> Width {
  spec kind = @chart.object(object).shape.kind()
  proved require @chart.is_object(object),
    kind.is_sequence(),
    start <= end <= @chart.items(object).size
  claim result == least_width(kind, @chart.items(object)[start..end])

  splice.width_needed(@memory, object, start, end)
}

// The address of the list or the text in a register, which has to have this range.
fn Heap.sequence_with(self, register: Register, start: Int, end: Int) -> Address fails Problem {
  claim @has(register) and succeeds == @has_range(register, start, end)
  claim if succeeds { @is_in(result, register) }
  claim if fails problem { @is_bad_range(problem, register, start, end) }

  address = @sequence_in(register)
  size = layout.size_of(@memory, address)
  if not 0 <= start <= size { fail :out_of_range(start) }
  if not start <= end <= size { fail :out_of_range(end) }
  address
}

spec fn Heap.has_range(self, register: Register, start: Int, end: Int) -> Bool {
  @kind_in(register) is :list | :text and 0 <= start <= end <= @graph().items(Int(register)).size
}

// The problem names the first thing that's wrong: the kind, the start or the end.
spec fn Heap.is_bad_range(
  self,
  problem: Problem,
  register: Register,
  start: Int,
  end: Int,
) -> Bool {
  found = @kind_in(register)
  if found is :integer | :record { return problem == :wrong_kind(:sequence, found) }
  not @has_range(register, start, end)
    and problem is :out_of_range(named)
    and named == if @has_range(register, start, start) { end } else { start }
}
