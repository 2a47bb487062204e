// Reads and sets registers, and finds the objects that they hold.
part of belt

fn Heap.register(self, register: Register) -> Cell {
  claim @chart.registers.get(Int(register)) == result
  claim @chart.means(result, @graph().register(Int(register)))

  layout.load_cell(@memory, @address_of(register))
}

fn Heap.set_register(edit self, register: Register, cell: Cell) {
  proved require @chart.is_sound(cell)
  claim @chart == (old @chart).with_register(Int(register), cell)
  claim same_outside(old @memory, @memory, 4 * Int(register), 4 * Int(register) + 4)

  at = @address_of(register)
  layout.store_cell(edit @memory, at, cell)
  proof register_is_set(@chart, old @memory, @memory, Int(register), cell)
  @chart = proof_only(@chart.with_register(Int(register), cell))
}

fn Heap.address_of(self, register: Register) -> Int {
  claim result == 4 * Int(register) and @has(register)

  @check_register(register)
  Int(register) * full_width
}

fn Heap.check_register(self, register: Register) {
  claim @has(register)

  if Int(register) * full_width >= @objects.bottom {
    // A register that the heap does have never gets here.
    prove not @has(register)
    panic("the heap has no such register")
  }
}

inline fn Heap.cell_for(self, value: Value) -> Cell {
  claim result == @cell_of(value) and @chart.means(result, @item_for(value))

  match value {
    :int(number) => i32(number)
    :from(register) => @register(register)
  }
}

fn Heap.kind_of(self, cell: Cell) -> Kind {
  proved require @chart.is_sound(cell)
  claim result == @graph().kind_of(@chart.item(cell))

  address = layout.object_in(@memory, cell, @chart) else return :integer
  layout.kind_of(@memory, address)
}

fn Heap.object_in(self, register: Register) -> Address? {
  claim if result is some(address) {
    @is_in(address, register) and address == @home_of(register)
  } else {
    @graph().register(Int(register)) is :int(_)
  }

  layout.object_in(@memory, @register(register), @chart)
}

// Where the object in a register is now, for a register that's known to hold one.
fn Heap.located(self, register: Register) -> Address {
  proved require @kind_in(register) != :integer
  claim @is_in(result, register) and result == @home_of(register)
  claim object_at(@memory, result) == @chart.object(result) and @chart.agrees_with_graph(result)
  claim @chart.items(result) == @graph().items(Int(register))
    and @form_in(register).kind() == @kind_in(register)

  @object_in(register) else never
}

inline fn Heap.sequence_in(self, register: Register) -> Address fails Problem {
  claim succeeds == (@graph().node(Int(register)) is some(node) and node.kind.is_sequence())
  claim if succeeds { @is_in(result, register) }
  claim if fails problem { problem == :wrong_kind(:sequence, @kind_in(register)) }

  address = @object_in(register) else fail :wrong_kind(:sequence, :integer)
  if not layout.is_sequence(@memory, address) { fail :wrong_kind(:sequence, :record) }
  address
}

// The address of the object in a register, which has to have an item or a field at this index.
inline fn Heap.object_with(self, register: Register, index: Int) -> Address fails Problem {
  claim succeeds == (@graph().item(Int(register), index) is not none)
  claim if succeeds { @is_in(result, register) }
  claim if fails problem { is_bad_index(problem, @graph(), register, index) }

  address = @object_in(register) else fail :wrong_kind(:object, :integer)
  if not 0 <= index < layout.size_of(@memory, address) { fail :out_of_range(index) }
  address
}

inline fn Heap.read(self, object: Register, index: Int) -> Cell fails Problem {
  claim if @graph().item(Int(object), index) is some(item) {
    succeeds and @chart.means(result, item)
  } else {
    fails problem and is_bad_index(problem, @graph(), object, index)
  }

  address = @object_with(object, index)
  layout.read(@memory, address, index)
}
