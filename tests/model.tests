// A plain version of the heap, which follows the rules in README.md and NOTES.md. It works out
// every object's form, the free bytes and the report by itself, and calls none of the package's
// code.
import belt { Kind, ListShape, Number, PackedShape, Problem, Shape, Stage, Tally, TextShape }

pub const register_count = 4

pub type Slot = Int where 0 <= it < register_count
pub type Index = Int where -1 <= it <= 300
pub type Count = Int where 0 <= it <= 255
pub type Operand = int(Number) | from(Slot)

// The parts are in the order of the heap's own parameters.
pub type Step =
  | new_record(Slot, Count)
  | new_list(Slot, Count, Count)
  | new_text(Slot, List<u8>)
  | assign(Slot, Operand)
  | load(Slot, Slot, Index)
  | set(Slot, Index, Operand)
  | push(Slot, Operand)
  | pop(Slot, Slot)
  | slice(Slot, Slot, Index, Index)
  | insert(Slot, Index, Slot)
  | remove(Slot, Index, Index)
  | collect(Count)
  | set_margin(u16)

// An object's id is its position in the model's list.
pub type Item = int(Int) | object(Int)

// A record is packed while some of its fields are left out.
pub data Object {
  kind: Kind,
  items: List<Item>,
  capacity: Size = 0,
  width: Int = 4,
  is_trimmed: Bool = false,
  left_out: List<Int> = [],
}

// Replaces the items or fields from `start` up to `end` with these.
data Write { id: Int, start: Size, end: Size, items: List<Item> }

pub data Model {
  bytes: Int,
  free_bytes: Int,
  left_free: Int,  // The free bytes after the last collection, before its call took any.
  margin: Int = 0,
  registers: List<Item>,
  objects: List<Object> = [],
  order: List<Int> = [],    // The ids of the objects that haven't been freed, from the lowest up.
  garbage_bytes: Int = 0,   // This is what objects have left behind by moving to grow.
  in_use: List<Item> = [],  // What the step in hand keeps live, apart from the registers.
  tallies: List<Tally>,
}

// `other_registers` are those that the heap has and the scripts don't use.
pub fn Model.new(bytes: Size, other_registers: Size) -> Model {
  free_bytes = bytes - 4 * (register_count + other_registers)
  Model {
    bytes,
    free_bytes,
    left_free: free_bytes,
    registers: List.filled(register_count, Item.int(0)),
    tallies: Stage.all.map(_ => Tally {}),
  }
}

// A step that fails may be half done, so take it on a copy.
pub fn Model.apply(edit self, step: Step) fails Problem {
  match step {
    :new_record(into, fields) => @create(into, Object { kind: :record, items: zeros(fields) })
    :new_list(into, size, spare) =>
      @create(into, Object { kind: :list, items: zeros(size), capacity: size + spare })
    :new_text(into, bytes) => {
      items = bytes.map(byte => Item.int(byte))
      @create(into, Object { kind: :text, items, capacity: items.size, width: 1 })
    }
    :assign(into, operand) => @registers[into] = @item(operand)
    :load(into, object, index) => @registers[into] = @objects[@id_with(object, index)].items[index]
    :set(object, index, operand) => {
      id = @id_with(object, index)
      @write(Write { id, start: index, end: index + 1, items: [@item(operand)] })
    }
    :push(list, operand) => {
      id = @sequence_id(list)
      end = @objects[id].items.size
      @write(Write { id, start: end, end, items: [@item(operand)] })
    }
    :pop(into, list) => {
      id = @sequence_id(list)
      is_text = @objects[id].kind == :text
      item = @objects[id].items.pop() else fail if is_text { :empty_text } else { :empty }
      @registers[into] = item
    }
    :slice(into, source, start, end) => {
      Object { kind, items, width, .. } = @objects[@id_with_range(source, start, end)]
      @in_use = [@registers[source]]
      @create(into, Object { kind, items: items[start..end], capacity: end - start, width })
      @in_use = []
    }
    :insert(target, at, source) => {
      (kind, found) = (@objects[@sequence_id(target)].kind, @kind_of(@registers[source]))
      if kind == :list and found != :list { fail :wrong_kind(:list, found) }
      if kind == :text and found != :text { fail :wrong_kind(:text, found) }
      id = @id_with_range(target, at, at)
      @write(Write { id, start: at, end: at, items: @objects[@sequence_id(source)].items })
    }
    :remove(object, start, end) => {
      id = @id_with_range(object, start, end)
      @objects[id].items.remove_range(start, end)
    }
    :collect(room) => @collect(room, none)
    :set_margin(bytes) => @margin = bytes
  }
}

fn zeros(count: Size) -> List<Item> { List.filled(count, Item.int(0)) }

// The new object overdraws the free bytes if it has to, and is then collected with the others.
fn Model.create(edit self, into: Slot, take object: Object) fails Problem {
  id = @objects.size
  @registers[into] = :object(id)
  @order.push(id)
  @free_bytes -= object.bytes()
  @objects.push(object)
  if @free_bytes < 0 { @collect(0, none, new: [id]) }

  // Capacity that it never had wasn't saved.
  withheld = object.capacity - @objects[id].capacity
  @tallies[Int(Stage.trim)].bytes_saved -= 4 * withheld
}

fn Model.write(edit self, write: Write) fails Problem {
  if @objects[write.id].kind == :text {
    for item in write.items {
      :int(number) = item else fail :wrong_kind(:integer, @kind_of(item))
      if number < 0 or number > 255 { fail :not_a_byte(number) }
    }
  }

  if @cost_of(write) > @free_bytes { @collect(0, write) }
  (before, cost) = (@objects[write.id], @cost_of(write))
  var after = before.written(write)
  @free_bytes -= cost
  if cost == after.bytes() {
    @garbage_bytes += before.bytes()
    @put_last(write.id)
  }

  if after.capacity > before.capacity {
    scaled = after.items.size * @left_free / (2 * (@bytes - @left_free))
    spare = min(min(after.items.size / 2, scaled) + 3, @free_bytes / 2 / after.width)
    after.capacity += spare
    @free_bytes -= spare * after.width
  }

  // It's unpacked whole if that fits in the room that its least form has.
  whole = Object { ..after, left_out: [] }
  if after.left_out != before.left_out and whole.bytes() - after.bytes() <= @free_bytes {
    @free_bytes -= whole.bytes() - after.bytes()
    after = whole
    @tallies[Int(Stage.pack)].undone += 1
  }

  @tallies[Int(Stage.trim)].undone += Int(before.is_trimmed and after.capacity > before.capacity)
  @tallies[Int(Stage.narrow)].undone += Int(after.width > before.width)
  @objects[write.id] = after
}

// Only the last object can grow where it is. Any other needs room for a whole copy.
fn Model.cost_of(self, write: Write) -> Int {
  (before, after) = (@objects[write.id], @objects[write.id].written(write))
  is_in_place = after.outline() == before.outline() or @order.last() == write.id
  if is_in_place { after.bytes() - before.bytes() } else { after.bytes() }
}

fn Model.put_last(edit self, id: Int) {
  @order.retain(other => other != id)
  @order.push(id)
}

// `new` has the id of the object that the call is making, if there is one.
fn Model.collect(edit self, room: Int, waiting: Write?, new: [Int] = []) fails Problem {
  @run_stages(room, waiting, new)

  // The heap makes a new object after it collects, so that one's bytes count as left free.
  @left_free = @free_bytes + new.sum(id => @objects[id].bytes())
}

// Tries each stage in turn, on a copy, and keeps the first that leaves what it aims for. If none
// makes room, pack takes the held records too, apart from a new one.
fn Model.run_stages(edit self, room: Int, waiting: Write?, new: [Int]) fails Problem {
  var trial = copy self, outcomes = List<Model>()
  if waiting is some(write) { trial.put_last(write.id) }
  for stage in Stage.all {
    trial.run(stage, waiting)
    outcomes.push(trial)
  }

  most = trial.left_after(room, waiting)
  if most >= 0 {
    aim = min(@margin, most / 2)
    self = copy outcomes.first_where(outcome => outcome.left_after(room, waiting) >= aim)
      else panic("pack leaves the aim")
    return
  }

  trial.reshape(:pack, waiting, spared: new.map(id => Item.object(id)))
  left = trial.left_after(room, waiting)
  if left < 0 { fail :out_of_memory(-left) }
  self = trial
}

// The bytes that would be free once a call had its room. That's negative if it doesn't fit.
fn Model.left_after(self, room: Int, waiting: Write?) -> Int {
  @free_bytes - room - (waiting.map(write => @cost_of(write)) else 0)
}

// Does just what this stage adds to the gentler ones.
fn Model.run(edit self, stage: Stage, waiting: Write?) {
  @tallies[Int(stage)].runs += 1
  if stage == :compact { @free_garbage() } else { @reshape(stage, waiting, spared: @registers) }
}

fn Model.free_garbage(edit self) {
  live = @reachable()
  freed = replace(edit @garbage_bytes, 0)
    + @order.sum(id => if live.has(id) { 0 } else { @objects[id].bytes() })
  @order.retain(id => live.has(id))
  @free_bytes += freed
  @tallies[Int(Stage.compact)].bytes_saved += freed
}

// The records among `spared` aren't packed.
fn Model.reshape(edit self, stage: Stage, waiting: Write?, spared: [Item]) {
  var saved = 0, reshaped = 0
  for id in copy @order {
    incoming: List<Item> = if waiting is some(write) and write.id == id { write.items } else { [] }
    before = @objects[id]
    after = before.reshaped(stage, incoming, may_pack: not spared.has(:object(id)))
    saved += before.bytes() - after.bytes()
    reshaped += Int(after != before)
    @objects[id] = after
  }

  @free_bytes += saved
  edit tally = @tallies[Int(stage)]
  tally.reshaped += reshaped
  tally.bytes_saved += saved
}

fn Object.reshaped(self, stage: Stage, incoming: [Item], may_pack: Bool) -> Object {
  match stage {
    :trim if @capacity > @items.size => Object { ..self, capacity: @items.size, is_trimmed: true }
    :narrow if @kind == :list => {
      needed = (@items + incoming).map(item => width_of(item)).max() else @width
      Object { ..self, width: min(@width, needed) }
    }
    :pack if @kind == :record and may_pack => {
      var packed = Object { ..self, left_out: [] }
      for index, item in @items {
        if item == Item.int(0) { packed.left_out.push(index) }
      }

      if packed.bytes() < @bytes() { packed } else { self }
    }
    else => self
  }
}

// The object after a write, in the smallest form that it can grow to.
fn Object.written(self, write: Write) -> Object {
  var after = copy self
  after.items = @items[..write.start] + write.items + @items[write.end..]
  if @kind != :record {
    if @kind == :list {
      after.width = max(@width, write.items.map(item => width_of(item)).max() else 1)
    }

    after.capacity = max(@capacity, after.items.size)
    if after.capacity > @capacity { after.is_trimmed = false }
  } else if write.items != [Item.int(0)] and @left_out.has(write.start) {
    after.left_out.retain(index => index != write.start)
    if after.bytes() >= 4 + 4 * @items.size { after.left_out = [] }
  }

  after
}

fn Object.outline(self) -> (Int, Int, Int) { (@capacity, @width, @left_out.size) }

fn Object.bytes(self) -> Int {
  if @kind != :record { return 7 + @capacity * @width }
  bitmap = if @left_out.is_empty() { 0 } else { @items.size.ceil_div(8) }
  4 + bitmap + 4 * (@items.size - @left_out.size)
}

pub fn Object.shape(self) -> Shape {
  size = @items.size
  if @kind == :list {
    :list(ListShape { size, capacity: @capacity, width: @width, is_trimmed: @is_trimmed })
  } else if @kind == :text {
    :text(TextShape { size, capacity: @capacity, is_trimmed: @is_trimmed })
  } else if @left_out.is_empty() {
    :record(u8(size))
  } else {
    :packed(PackedShape { fields: u8(size), stored: u8(size - @left_out.size) })
  }
}

fn Model.item(self, operand: Operand) -> Item {
  match operand {
    :int(number) => :int(number)
    :from(slot) => @registers[slot]
  }
}

pub fn Model.kind_of(self, item: Item) -> Kind {
  if item is :object(id) { @objects[id].kind } else { :integer }
}

pub fn Model.id_in(self, slot: Slot) -> Int? {
  if @registers[slot] is :object(id) { id } else { none }
}

fn Model.id_with(self, slot: Slot, index: Int) -> Int fails Problem {
  id = @id_in(slot) else fail :wrong_kind(:object, :integer)
  if not 0 <= index < @objects[id].items.size { fail :out_of_range(index) }
  id
}

fn Model.id_with_range(self, slot: Slot, start: Int, end: Int) -> Int fails Problem {
  id = @sequence_id(slot)
  size = @objects[id].items.size
  if start < 0 or start > size { fail :out_of_range(start) }
  if end < start or end > size { fail :out_of_range(end) }
  id
}

fn Model.sequence_id(self, slot: Slot) -> Int fails Problem {
  id = @id_in(slot) else fail :wrong_kind(:sequence, :integer)
  if @objects[id].kind == :record { fail :wrong_kind(:sequence, :record) }
  id
}

fn Model.reachable(self) -> Set<Int> {
  var found = Set<Int>(), waiting = @registers + @in_use
  while waiting.pop() is some(item) {
    if item is :object(id) and not found.has(id) {
      found.add(id)
      waiting.extend(@objects[id].items)
    }
  }

  found
}

fn width_of(item: Item) -> Int {
  :int(number) = item else return 4
  [1, 2, 4].first_where(width => -(1 << (8 * width - 1)) <= number < 1 << (8 * width - 1))
    else panic("a number has 32 bits")
}
