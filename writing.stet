// Writes an item or a field, and first grows its object if that has no place for the value.
part of belt

fn Heap.try_set(edit self, address: Address, index: Size, cell: Cell) -> Bool {
  spec items = written((old @chart).items(address), index, (old @chart).item(cell))
  proved require @chart.is_object(address),
    index < @chart.items(address).size,
    @chart.is_sound(cell)
  claim result == has_place(old @memory, address, index, cell)
  claim if result {
    @graph()
      == (old self).graph().with_item((old @chart).id(address), index, (old @chart).item(cell))
  } else {
    identical(self, old self)
  }

  claim @report == old @report and @objects == old @objects
  claim every register: Register { @form_in(register) == (old self).form_in(register) }

  if not layout.try_write(edit @memory, address, index, cell) { return false }
  proof object_is_rewritten(@chart, old @memory, @memory, address, items)
  @chart = proof_only(@chart.with_object(address, object_at(@memory, address), items))
  true
}

fn Heap.try_push(edit self, address: Address, cell: Cell) -> Bool {
  spec items = (old @chart).items(address) + [(old @chart).item(cell)]
  proved require @chart.is_object(address),
    @chart.object(address).shape.kind().is_sequence(),
    @chart.is_sound(cell)
  claim result == has_place(old @memory, address, items.size - 1, cell)
  claim if result {
    @graph() == (old self).graph().with_items((old @chart).id(address), items)
  } else {
    identical(self, old self)
  }

  claim @report == old @report

  if not layout.try_push(edit @memory, address, cell) { return false }
  proof object_is_rewritten(@chart, old @memory, @memory, address, items)
  @chart = proof_only(@chart.with_object(address, object_at(@memory, address), items))
  true
}

// This is kept apart from `set` and `push`, so that those stay small enough to be inlined.
fn Heap.grow_and_write(edit self, object: Register, index: Index, value: Value) fails Problem {
  spec was = (old self).graph()
  proved require @can_write(object, index), not @fits_in_place(object, index, value)
  proved require index <= was.items(Int(object)).size
  claim if succeeds { @has_written_gently(old self, object, index, value) }
  claim if succeeds {
    was.register(Int(object)) is :object(id)
      and @graph() == was.with_item(id, index, (old self).item_for(value))
  }

  claim if fails problem {
    identical(self, old self) and (old self).cannot_write(object, index, value, problem)
  }

  claim if succeeds {
    @has_unpacked_if_it_could(old self, object, (old self).write_of_value(object, index, value))
  }

  @check_value(object, value)
  address = @make_place(object, index, width_for(@cell_for(value)))

  // A collection may have moved the value, if that's an object.
  cell = @cell_for(value)
  prove @chart.item(cell) == (old self).item_for(value) and @chart.agrees_with_graph(address)
  if index < layout.size_of(@memory, address) {
    if not @try_set(address, index, cell) { never }
  } else {
    if not @try_push(address, cell) { never }
  }
}

// No growing would let a text hold anything but a byte.
fn Heap.check_value(self, object: Register, value: Value) fails Problem {
  claim @has(object) and @has_source(value)
  claim succeeds == @can_take(object, value)
  claim if fails problem { @is_bad_byte(problem, value) }

  cell = @cell_for(value)
  if @kind_of(@register(object)) == :text {
    number = Number.of(cell) else fail :wrong_kind(:integer, @kind_of(cell))
    if u8.of(number) is none { fail :not_a_byte(number) }
  }
}

// Gives an object a cell this wide at this index, and returns its address. It collects first if
// there's no room for the object to grow.
fn Heap.make_place(edit self, object: Register, index: Index, width: Width) -> Address
    fails Problem {
  spec waiting = (old self).write_of_width(object, index, width)
  proved require @can_write(object, index),
    not @write_of_width(object, index, width).is_stored(@chart)
  proved require @form_in(object) is not :record(_)
  claim if succeeds {
    @graph() == (old self).graph()
      and @is_in(result, object)
      and result == @home_of(object)
      and waiting.has_place_at(@memory, result)
      and @has_grown_gently(old self, waiting)
  }

  claim if fails problem {
    identical(self, old self) and is_refusal(problem, old @chart, :write(waiting), @memory.size)
  }

  claim if succeeds { @has_unpacked_if_it_could(old self, object, waiting) }

  var write = Write { object: @located(object), index, width }
  prove write == waiting and last_resort(@chart, :write(write)).is_valid()
  if not growth.has_room(@memory, @objects, write, @chart) {
    spec chart = @chart
    effort = @make_room(:write(write))

    // The collection has moved the object.
    write.object = @located(object)
    spec plan = Plan { chart, request: :write(waiting), effort }
    proof write_has_room(plan, write, @memory.size)
    proof field_is_still_left_out(plan, waiting, old @memory)
    prove not write.is_stored(@chart)
  }

  prove if (old self).form_in(object) is :packed(was) {
    @chart.object(write.object).shape is :packed(now)
      and now.fields == was.fields
      and now.stored == (old self).fields_kept(waiting)
  }

  address = growth.grow(edit @memory, edit @objects, write, edit @report, edit @chart)
  spec grown = @chart.object(address).shape
  prove @chart.leads_home(address)
  @set_register(object, reference_to(address))
  prove @cell_of(:from(object)) == reference_to(address)
  prove @form_in(object) == grown
  address
}
