// The calls that cut and join lists and texts. A range includes `start` and excludes `end`.
part of belt

// Puts a range of a list's or a text's items in a register, as a new object of the same kind with
// no spare capacity. Objects among the items are shared.
pub fn Heap.slice(edit self, into: Register, source: Register, start: Int, end: Int) fails Problem {
  spec was = (old self).graph()
  claim never allocates
  claim @has(into) and @has(source)
  claim if (old self).has_range(source, start, end) and Size.of(end - start) is some(size) {
    (kind, items) = ((old self).kind_in(source), was.items(Int(source))[start..end])
    (wanted, width) = (slice_form((old self).form_in(source), size), least_width(kind, items))
    replaced: Register? = if into == source { none } else { into }
    if succeeds {
      @graph() == was.with_new_in(Int(into), kind, items)
        and @has_made_gently(old self, replaced, wanted, width)
    } else {
      fails problem and (old self).cannot_make(replaced, wanted, width, problem)
    }
  } else {
    fails problem and (old self).is_bad_range(problem, source, start, end)
  }

  @check_register(into)
  _ = @sequence_with(source, start, end)

  // The source has to survive, even if it's about to be replaced.
  form = @room_for_slice(if into == source { none } else { into }, source, start, end)
  address = @create_from(source, start, form)
  @set_register(into, reference_to(address))
}

// Puts all of the source's items before a position in the target, whose size as `at` appends. Both
// have to be lists, or both texts, and they may be the same object.
pub fn Heap.insert(edit self, target: Register, at: Int, source: Register) fails Problem {
  spec was = (old self).graph()
  claim never allocates
  claim @has(target) and @has(source)
  claim if not (old self).can_insert(target, at, source) {
    fails problem and (old self).is_bad_insert(problem, target, at, source)
  } else if succeeds {
    was.register(Int(target)) is :object(id)
      and @graph()
        == was.with_items(id, inserted(was.items(Int(target)), at, was.items(Int(source))))
      and @has_inserted_gently(old self, target, source)
  } else {
    fails problem and (old self).cannot_insert(target, source, problem)
  }

  // A text is never refused while there's a free byte for each that's added, however long it is.
  claim if (old self).kind_in(target) == :text and fails :out_of_memory(missing) {
    @free_bytes() + missing <= (old self).graph().items(Int(source)).size
  } by {
    if @write_of_insert(target, source) is some(write) { added_bytes_are_enough(@chart, write) }
  }

  @check_insert(target, at, source)
  @room_for_insert(target, source)
  @insert_in_place(target, at, source)
}

// Drops a range of items and closes the gap. The capacity and the width stay, and it never
// collects.
pub fn Heap.remove(edit self, object: Register, start: Int, end: Int) fails Problem {
  spec was = (old self).graph()
  claim never allocates
  claim @has(object)
  claim if (old self).has_range(object, start, end) {
    succeeds
      and was.register(Int(object)) is :object(id)
      and @graph() == was.with_items(id, without_range(was.items(Int(object)), start, end))
      and @form_in(object)
        == with_size((old self).form_in(object), @graph().items(Int(object)).size)
  } else {
    fails problem and (old self).is_bad_range(problem, object, start, end)
  }

  claim @free_bytes() == (old self).free_bytes() and @report == old @report

  address = @sequence_with(object, start, end)
  prove address == @located(object)
  proof rest_means(@chart, address, start, end)
  splice.remove(edit @memory, address, start, end)
  spec items = without_range(@chart.items(address), start, end)
  proof object_is_rewritten(@chart, old @memory, @memory, address, items)
  @chart = proof_only(@chart.with_object(address, object_at(@memory, address), items))
}

// The form that a slice has, unless a collection narrows it.
fn slice_form(source: Shape, size: Size) -> Shape {
  claim result.bytes() == 7 + size * if source is :list(list) { list.width } else { 1 }

  if source is :list(list) {
    :list(ListShape { size, capacity: size, width: list.width })
  } else {
    :text(TextShape { size, capacity: size })
  }
}

fn can_hold(form: Shape, size: Size, width: Width) -> Bool {
  claim result == has_cells_for(form, size, width)

  match form {
    :list(list) => size <= list.capacity and width <= list.width
    :text(text) => size <= text.capacity
    :record(_) | :packed(_) => false
  }
}

// Returns the form that there's now room for.
fn Heap.room_for_slice(
  edit self,
  replaced: Register?,
  source: Register,
  start: Size,
  end: Size,
) -> Shape fails Problem {
  spec kind = (old self).kind_in(source)
  proved require @has_range(source, start, end), replaced != source
  spec wanted = slice_form((old self).form_in(source), end - start)
  spec width = least_width(kind, (old self).graph().items(Int(source))[start..end])
  claim if succeeds {
    (@graph() == (old self).graph() or @graph() == (old self).chart_without(replaced).graph)
      and @graph().node(Int(source)) == (old self).graph().node(Int(source))
      and result.bytes() <= @free_bytes()
      and result.kind() == kind
      and count_in(result) == end - start
      and has_cells_for(result, end - start, width)
      and @has_made_gently(old self, replaced, wanted, width)
  }

  claim if fails problem {
    identical(self, old self) and (old self).cannot_make(replaced, wanted, width, problem)
  }

  original = @located(source)
  form = slice_form(layout.shape_of(@memory, original), end - start)
  proof range_means(@chart, @chart.object(original).values, @chart.items(original), start, end)
  proof range_fits(@memory, original, start, end)
  if form.bytes() <= @free_bytes() { return form }
  @make_room_for(replaced, form, splice.width_needed(@memory, original, start, end))
}

// Makes an object of the source's items from `start` on. There has to be room.
fn Heap.create_from(edit self, source: Register, start: Size, form: Shape) -> Address {
  spec end = start + count_in(form)
  spec all = (old self).graph().items(Int(source))
  proved require @has_range(source, start, end),
    form.kind() == @kind_in(source),
    form.bytes() <= @free_bytes()
  proved require has_cells_for(form, end - start, least_width(form.kind(), all[start..end]))
  claim @graph() == (old self).graph().with_new(form.kind(), all[start..end])
  claim @chart.is_object(result) and @chart.id(result) == (old self).graph().objects.size

  original = @located(source)
  address = @create(form)
  spec blank = @memory
  prove @chart.block(original) == (old @chart).block(original) and @chart.items(original) == all
  prove @chart.agrees_with_graph(original)
    and object_at(@memory, original) == @chart.object(original)
  prove object_at(@memory, address) == @chart.object(address)
  proof range_means(@chart, @chart.object(original).values, all, start, end)
  splice.fill(edit @memory, address, original, start)
  proof object_is_rewritten(@chart, blank, @memory, address, all[start..end])
  @chart = proof_only(@chart.with_object(address, object_at(@memory, address), all[start..end]))
  address
}

fn Heap.check_insert(self, target: Register, at: Int, source: Register) fails Problem {
  claim @has(target) and @has(source)
  claim succeeds == @can_insert(target, at, source)
  claim if fails problem { @is_bad_insert(problem, target, at, source) }

  (kind, found) = (@kind_of(@register(target)), @kind_of(@register(source)))
  if kind.is_sequence() and found != kind {
    fail :wrong_kind(if kind == :list { :list } else { :text }, found)
  }

  _ = @sequence_with(target, at, at)
}

// Grows the target, unless its form can hold the source's items as well as its own.
fn Heap.room_for_insert(edit self, target: Register, source: Register) fails Problem {
  proved require @can_insert(target, 0, source)
  claim if succeeds {
    @graph() == (old self).graph()
      and @can_hold_both(target, source)
      and @has_inserted_gently(old self, target, source)
  }

  claim if fails problem {
    identical(self, old self) and (old self).cannot_insert(target, source, problem)
  }

  (to, from) = (@located(target), @located(source))
  count = layout.size_of(@memory, from)
  size = layout.size_of(@memory, to) + count
  width = splice.width_needed(@memory, from, 0, count)
  proof widths_agree(@chart, @chart.object(from).values, @chart.items(from))
  prove width == least_width(@kind_in(target), @graph().items(Int(source)))
  if can_hold(layout.shape_of(@memory, to), size, width) { return }
  prove @write_of_insert(target, source) == @write_of_width(target, size - 1, width)
  grown = @make_place(target, size - 1, width)

  // The register leads to the grown object. A project that imports the package needs these steps.
  proof {
    prove @chart.agrees_with_graph(grown) and object_at(@memory, grown) == @chart.object(grown)
    prove @form_in(target).kind() == (old self).kind_in(target)
    prove has_cells_for(@form_in(target), size, width)
  }
}

fn Heap.insert_in_place(edit self, target: Register, at: Size, source: Register) {
  spec was = (old self).graph()
  spec items = inserted(was.items(Int(target)), at, was.items(Int(source)))
  proved require @can_insert(target, at, source), @can_hold_both(target, source)
  claim was.register(Int(target)) is :object(id) and @graph() == was.with_items(id, items)

  (to, from) = (@located(target), @located(source))
  proof widths_agree(@chart, @chart.object(from).values, @chart.items(from))
  proof inserted_means(@chart, to, at, from)
  splice.insert(edit @memory, to, at, from)
  proof object_is_rewritten(@chart, old @memory, @memory, to, items)
  @chart = proof_only(@chart.with_object(to, object_at(@memory, to), items))
}

// The address of the list or the text in a register, which has to have this range.
fn Heap.sequence_with(self, register: Register, start: Int, end: Int) -> Address fails Problem {
  claim @has(register) and succeeds == @has_range(register, start, end)
  claim if succeeds { @is_in(result, register) }
  claim if fails problem { @is_bad_range(problem, register, start, end) }

  address = @sequence_in(register)
  size = layout.size_of(@memory, address)
  if not 0 <= start <= size { fail :out_of_range(start) }
  if not start <= end <= size { fail :out_of_range(end) }
  address
}

spec fn Heap.has_range(self, register: Register, start: Int, end: Int) -> Bool {
  @kind_in(register) is :list | :text and 0 <= start <= end <= @graph().items(Int(register)).size
}

// The problem names the first thing that's wrong: the kind, the start or the end.
spec fn Heap.is_bad_range(
  self,
  problem: Problem,
  register: Register,
  start: Int,
  end: Int,
) -> Bool {
  found = @kind_in(register)
  if found is :integer | :record { return problem == :wrong_kind(:sequence, found) }
  not @has_range(register, start, end)
    and problem is :out_of_range(named)
    and named == if @has_range(register, start, start) { end } else { start }
}

spec fn Heap.can_insert(self, target: Register, at: Int, source: Register) -> Bool {
  @has_range(target, at, at) and @kind_in(source) == @kind_in(target)
}

// The target's kind is checked first, then the source's, and then the position.
spec fn Heap.is_bad_insert(
  self,
  problem: Problem,
  target: Register,
  at: Int,
  source: Register,
) -> Bool {
  found = @kind_in(source)
  match @kind_in(target) {
    :list if found != :list => problem == :wrong_kind(:list, found)
    :text if found != :text => problem == :wrong_kind(:text, found)
    else => @is_bad_range(problem, target, at, at)
  }
}

spec fn Heap.can_hold_both(self, target: Register, source: Register) -> Bool {
  added = @graph().items(Int(source))
  size = @graph().items(Int(target)).size + added.size
  has_cells_for(@form_in(target), size, least_width(@kind_in(target), added))
}

// An insert that its target has to grow for is one write, which reaches the last item of the
// result.
spec fn Heap.write_of_insert(self, target: Register, source: Register) -> Write? {
  added = @graph().items(Int(source))
  last = try Index.of(@graph().items(Int(target)).size + added.size - 1)
  @write_of_width(target, last, least_width(@kind_in(target), added))
}

spec fn Heap.has_inserted_gently(self, before: Heap, target: Register, source: Register) -> Bool {
  if before.can_hold_both(target, source) {
    return @free_bytes() == before.free_bytes() and @report == before.report
  }

  before.write_of_insert(target, source) is some(write) and @has_grown_gently(before, write)
}

spec fn Heap.cannot_insert(self, target: Register, source: Register, problem: Problem) -> Bool {
  not @can_hold_both(target, source)
    and @write_of_insert(target, source) is some(write)
    and is_refusal(problem, @chart, :write(write), @memory.size)
}

spec fn has_cells_for(form: Shape, size: Int, width: Int) -> Bool {
  (form is :list(list) and list.capacity >= size and list.width >= width)
    or (form is :text(text) and text.capacity >= size)
}
