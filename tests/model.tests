// A plain version of the heap, with unlimited memory, and the rules about room as README.md gives
// them. It calls none of the package's code.
import belt { Number, Problem, Shape, Stage }

pub const register_count = 4

pub type Slot = Int where 0 <= it < register_count
pub type Index = Int where -1 <= it <= 300
pub type Count = Int where 0 <= it <= 255
pub type Operand = int(Number) | from(Slot)

// The parts are in the order of the heap's own parameters.
pub type Step =
  | new_record(Slot, Count)
  | new_list(Slot, Count, Count)
  | assign(Slot, Operand)
  | load(Slot, Slot, Index)
  | set(Slot, Index, Operand)
  | push(Slot, Operand)
  | pop(Slot, Slot)
  | collect(Count)

// An object's id is its position in the model's list.
pub type Item = int(Int) | object(Int)

// A record is packed while some of its fields are left out.
pub data Object { is_list: Bool, items: List<Item>, left_out: List<Int> = [] }

pub data Model { registers: List<Item>, objects: List<Object> = [] }

// The form of each object that can be reached, by its id.
pub type Forms = Map<Int, Shape>

pub fn Model.new() -> Model {
  Model { registers: List.filled(register_count, Item.int(0)) }
}

// It checks before it edits, so a failure changes nothing.
pub fn Model.apply(edit self, step: Step) fails Problem {
  match step {
    :new_record(into, fields) => @create(into, false, fields)
    :new_list(into, size, _) => @create(into, true, size)
    :assign(into, operand) => @registers[into] = @item(operand)
    :load(into, object, index) => @registers[into] = @objects[@id_with(object, index)].items[index]
    :set(object, index, operand) => {
      (id, item) = (@id_with(object, index), @item(operand))
      @objects[id].items[index] = item
      if item != Item.int(0) and @objects[id].left_out.has(index) { @objects[id].left_out = [] }
    }
    :push(list, operand) => {
      (id, item) = (@list_id(list), @item(operand))
      @objects[id].items.push(item)
    }
    :pop(into, list) => {
      id = @list_id(list)
      item = @objects[id].items.pop() else fail :empty
      @registers[into] = item
    }
    :collect(_) => {}
  }
}

fn Model.create(edit self, into: Slot, is_list: Bool, size: Size) {
  @registers[into] = :object(@objects.size)
  @objects.push(Object { is_list, items: List.filled(size, Item.int(0)) })
}

fn Model.item(self, operand: Operand) -> Item {
  match operand {
    :int(number) => :int(number)
    :from(slot) => @registers[slot]
  }
}

pub fn Model.id_in(self, slot: Slot) -> Int? {
  if @registers[slot] is :object(id) { id } else { none }
}

fn Model.id_with(self, slot: Slot, index: Int) -> Int fails Problem {
  id = @id_in(slot) else fail :not_an_object
  if not 0 <= index < @objects[id].items.size { fail :out_of_range(index) }
  id
}

fn Model.list_id(self, slot: Slot) -> Int fails Problem {
  id = @id_in(slot) else fail :not_an_object
  if not @objects[id].is_list { fail :not_a_list }
  id
}

// Does what the harshest stage does to records.
pub fn Model.pack_idle_records(edit self) {
  for id in @reachable() { @objects[id].left_out = @left_out_by_packing(id) }
}

fn Model.left_out_by_packing(self, id: Int) -> List<Int> {
  object = @objects[id]
  if object.is_list or @registers.has(:object(id)) { return object.left_out }
  var zeros = List<Int>()
  for index, item in object.items {
    if item == Item.int(0) { zeros.push(index) }
  }

  size = object.items.size
  if record_bytes(size, zeros) < record_bytes(size, object.left_out) {
    zeros
  } else {
    object.left_out
  }
}

pub fn record_bytes(fields: Size, left_out: [Int]) -> Int {
  4 + 4 * (fields - left_out.size) + if left_out.is_empty() { 0 } else { fields.ceil_div(8) }
}

fn Model.reachable(self) -> Set<Int> {
  var found = Set<Int>(), waiting = copy @registers
  while waiting.pop() is some(item) {
    if item is :object(id) and not found.has(id) {
      found.add(id)
      waiting.extend(@objects[id].items)
    }
  }

  found
}

// The bytes that the heap needs for a step, after a collection at this stage. The model is as it is
// after that step, and the forms are from before it.
pub fn Model.bytes_needed(self, step: Step, forms: Forms, stage: Stage) -> Int {
  var total = 4 * register_count + if step is :collect(room) { room } else { 0 }
  for id in @reachable() {
    object = @objects[id]
    total += if (forms.get(id) else requested_form(step)) is :list(list) {
      list_bytes(object.items, list, stage)
    } else {
      record_bytes(
        object.items.size,
        if stage == :pack { @left_out_by_packing(id) } else { object.left_out },
      )
    }
  }

  total
}

fn requested_form(step: Step) -> Shape {
  match step {
    :new_record(_, fields) => :record(u8(fields))
    :new_list(_, size, spare) => :list(belt.ListShape { size, capacity: size + spare })
    else => panic("only a new object has no form yet")
  }
}

fn list_bytes(items: [Item], before: belt.ListShape, stage: Stage) -> Int {
  needed = items.map(item => width_of(item)).max() else 1
  match stage {
    :compact => 7 + max(before.width, needed) * max(before.capacity, items.size)
    :trim => 7 + max(before.width, needed) * items.size
    :narrow | :pack => 7 + needed * items.size
  }
}

fn width_of(item: Item) -> Int {
  :int(number) = item else return 4
  [1, 2, 4].first_where(width => -(1 << (8 * width - 1)) <= number < 1 << (8 * width - 1))
    else panic("a number has 32 bits")
}
