// The calls that cut and join lists and texts. A range includes `start` and excludes `end`.
part of belt

// Puts a range of a list's or a text's items in a register, as a new object of the same kind with
// no spare capacity. Objects among the items are shared.
pub fn Heap.slice(edit self, into: Register, source: Register, start: Int, end: Int) fails Problem {
  spec was = (old self).graph()
  claim never allocates
  claim @has(into) and @has(source)
  claim if (old self).has_range(source, start, end) and Size.of(end - start) is some(size) {
    (kind, items) = ((old self).kind_in(source), was.items(Int(source))[start..end])
    (wanted, width) = (slice_form((old self).form_in(source), size), least_width(kind, items))
    replaced: Register? = if into == source { none } else { into }
    if succeeds {
      @graph() == was.with_new_in(Int(into), kind, items)
        and @has_made_gently(old self, replaced, wanted, width)
    } else {
      fails problem and (old self).cannot_make(replaced, wanted, width, problem)
    }
  } else {
    fails problem and (old self).is_bad_range(problem, source, start, end)
  }

  @check_register(into)
  var original = @sequence_with(source, start, end)
  var form = slice_form(layout.shape_of(@memory, original), end - start)
  if form.bytes() > @free_bytes() {
    // The source has to survive, even if it's about to be replaced.
    replaced: Register? = if into == source { none } else { into }
    form = @make_room_for(replaced, form, @width_needed(original, start, end))
    original = @object_in(source) else never
  }

  address = @create_from(original, start, form)
  @set_register(into, reference_to(address))
}

// Puts all of the source's items before a position in the target, whose size as `at` appends. Both
// have to be lists, or both texts, and they may be the same object.
pub fn Heap.insert(edit self, target: Register, at: Int, source: Register) fails Problem {
  spec was = (old self).graph()
  spec kind = (old self).kind_in(target)
  spec found = (old self).kind_in(source)
  claim never allocates
  claim @has(target) and @has(source)
  claim if kind is :list | :text and found != kind {
    fails problem and problem == :wrong_kind(if kind == :list { :list } else { :text }, found)
  } else if not (old self).has_range(target, at, at) {
    fails problem and (old self).is_bad_range(problem, target, at, at)
  } else if succeeds {
    was.register(Int(target)) is :object(id)
      and @graph()
        == was.with_items(id, inserted(was.items(Int(target)), at, was.items(Int(source))))
      and if (old self).growth_for(target, source) is some(write) {
        @has_grown_gently(old self, write)
      } else {
        @free_bytes() == (old self).free_bytes() and @report == old @report
      }
  } else {
    fails problem
      and (old self).growth_for(target, source) is some(write)
      and is_refusal(problem, old @chart, :write(write), @memory.size)
  }

  source_kind = @kind_of(@register(source))
  var to = @sequence_in(target)
  if source_kind != layout.kind_of(@memory, to) {
    fail :wrong_kind(if layout.is_text(@memory, to) { :text } else { :list }, source_kind)
  }

  var from = @object_in(source) else never
  (size, count) = (layout.size_of(@memory, to), layout.size_of(@memory, from))
  if not 0 <= at <= size { fail :out_of_range(at) }
  if count == 0 { return }

  width = @width_needed(from, 0, count)
  if not can_hold(layout.shape_of(@memory, to), size + count, width) {
    to = @grow(target, size + count - 1, width)
    from = @object_in(source) else never
  }

  @insert_in_place(to, at, from)
}

// Drops a range of items and closes the gap. The capacity and the width stay, and it never
// collects.
pub fn Heap.remove(edit self, object: Register, start: Int, end: Int) fails Problem {
  spec was = (old self).graph()
  claim never allocates
  claim @has(object)
  claim if (old self).has_range(object, start, end) {
    succeeds
      and was.register(Int(object)) is :object(id)
      and @graph() == was.with_items(id, without_range(was.items(Int(object)), start, end))
      and @form_in(object)
        == with_size((old self).form_in(object), @graph().items(Int(object)).size)
  } else {
    fails problem and (old self).is_bad_range(problem, object, start, end)
  }

  claim @free_bytes() == (old self).free_bytes() and @report == old @report

  address = @sequence_with(object, start, end)
  splice.remove(edit @memory, address, start, end)
  spec items = without_range(@chart.items(address), start, end)
  proof object_is_rewritten(@chart, old @memory, @memory, address, items)
  @chart = proof_only(@chart.with_object(address, object_at(@memory, address), items))
}

// The form that a slice has, unless a collection narrows it.
fn slice_form(source: Shape, size: Size) -> Shape {
  claim result.bytes() == 7 + size * if source is :list(list) { list.width } else { 1 }

  if source is :list(list) {
    :list(ListShape { size, capacity: size, width: list.width })
  } else {
    :text(TextShape { size, capacity: size })
  }
}

fn can_hold(form: Shape, size: Size, width: Width) -> Bool {
  claim result == has_cells_for(form, size, width)

  match form {
    :list(list) => size <= list.capacity and width <= list.width
    :text(text) => size <= text.capacity
    :record(_) | :packed(_) => false
  }
}

// Makes an object of the source's items from `start` on. There has to be room.
fn Heap.create_from(edit self, source: Address, start: Size, form: Shape) -> Address {
  spec end = start + count_in(form)
  spec all = (old @chart).items(source)
  proved require @chart.is_object(source), end <= all.size, form.bytes() <= @free_bytes()
  proved require form.kind().is_sequence(), form.kind() == @chart.object(source).shape.kind()
  proved require if form is :list(list) { least_width(:list, all[start..end]) <= list.width }
  claim @graph() == (old self).graph().with_new(form.kind(), all[start..end])
  claim @chart.is_object(result) and @chart.id(result) == (old self).graph().objects.size

  address = @create(form)
  spec blank = @memory
  splice.fill(edit @memory, address, source, start)
  proof object_is_rewritten(@chart, blank, @memory, address, all[start..end])
  @chart = proof_only(@chart.with_object(address, object_at(@memory, address), all[start..end]))
  address
}

fn Heap.insert_in_place(edit self, target: Address, at: Size, source: Address) {
  spec kind = (old @chart).object(target).shape.kind()
  spec added = (old @chart).items(source)
  spec items = inserted((old @chart).items(target), at, added)
  proved require @chart.is_object(target), @chart.is_object(source), at <= @chart.items(target).size
  proved require @chart.object(source).shape.kind() == kind
  proved require has_cells_for(@chart.object(target).shape, items.size, least_width(kind, added))
  claim @graph() == (old self).graph().with_items((old @chart).id(target), items)

  splice.insert(edit @memory, target, at, source)
  proof object_is_rewritten(@chart, old @memory, @memory, target, items)
  @chart = proof_only(@chart.with_object(target, object_at(@memory, target), items))
}

fn Heap.width_needed(self, object: Address, start: Size, end: Size) -> Width {
  spec kind = @chart.object(object).shape.kind()
  proved require @chart.is_object(object),
    kind.is_sequence(),
    start <= end <= @chart.items(object).size
  claim result == least_width(kind, @chart.items(object)[start..end])

  splice.width_needed(@memory, object, start, end)
}

// The address of the list or the text in a register, which has to have this range.
fn Heap.sequence_with(self, register: Register, start: Int, end: Int) -> Address fails Problem {
  claim @has(register) and succeeds == @has_range(register, start, end)
  claim if succeeds { @is_in(result, register) }
  claim if fails problem { @is_bad_range(problem, register, start, end) }

  address = @sequence_in(register)
  size = layout.size_of(@memory, address)
  if not 0 <= start <= size { fail :out_of_range(start) }
  if not start <= end <= size { fail :out_of_range(end) }
  address
}

spec fn Heap.has_range(self, register: Register, start: Int, end: Int) -> Bool {
  @kind_in(register) is :list | :text and 0 <= start <= end <= @graph().items(Int(register)).size
}

// The problem names the first thing that's wrong: the kind, the start or the end.
spec fn Heap.is_bad_range(
  self,
  problem: Problem,
  register: Register,
  start: Int,
  end: Int,
) -> Bool {
  found = @kind_in(register)
  if found is :integer | :record { return problem == :wrong_kind(:sequence, found) }
  not @has_range(register, start, end)
    and problem is :out_of_range(named)
    and named == if @has_range(register, start, start) { end } else { start }
}

// The write that an insert's target has to grow for, or none if its form can hold the result.
spec fn Heap.growth_for(self, target: Register, source: Register) -> Write? {
  added = @graph().items(Int(source))
  size = @graph().items(Int(target)).size + added.size
  width = least_width(@kind_in(target), added)
  if has_cells_for(@form_in(target), size, width) { return none }
  @write_for(target, try Index.of(size - 1), width)
}

spec fn has_cells_for(form: Shape, size: Int, width: Int) -> Bool {
  (form is :list(list) and list.capacity >= size and list.width >= width)
    or (form is :text(text) and text.capacity >= size)
}
