// Runs scripts on both the heap and tests/model.tests, and checks the rules after every step.
import random
import ./tests/model { Forms, Item, Model, Operand, Slot, Step, register_count }

type Trial { heap: Heap, model: Model, forms: Forms = Map(), refusals: Int = 0 }

fn Trial.new(bytes: Size) -> Trial { Trial { heap: Heap(bytes, register_count), model: Model() } }

fn Trial.take_step(edit self, step: Step) {
  before = copy @heap
  var planned = copy @model
  mistake = problem_of(() => planned.apply(step))
  problem = problem_of(() => perform(edit @heap, step))

  // It's refused only if it's a mistake or can't be made to fit, and then no byte changes.
  needs = Stage.all.map(harshest => planned.bytes_needed(step, @forms, harshest))
  missing = (needs.min() else panic("there are stages")) - @heap.memory.size
  expect problem == if mistake is none and missing > 0 { :out_of_memory(missing) } else { mistake }
  if problem is not none {
    expect @heap == before
    @refusals += Int(mistake is none)
    return
  }

  forms = compare(@heap, planned)
  written = if step is :set(slot, _, _) | :push(slot, _) { planned.id_in(slot) } else { none }
  used = Stage.all.last_where(kind => @heap.report.of(kind).runs > before.report.of(kind).runs)
  if used is some(harshest) {
    // It used the gentlest stage that would do, and left the free bytes that the model expects.
    // Only an object that grew may have been given more than it needs.
    expect needs.find_where(bytes => bytes <= @heap.memory.size) == Int(harshest)
    used_bytes = needs[Int(harshest)] - if step is :collect(room) { room } else { 0 }
    spare_bytes = @heap.memory.size - used_bytes - @heap.free_bytes()
    expect if written is none { spare_bytes == 0 } else { 0 <= spare_bytes <= @heap.free_bytes() }
  }

  // Apart from the object that was written, none grows, and only a harsher stage shrinks one.
  for id, form in forms {
    earlier = @forms.get(id) else continue
    if written == id { continue }
    expect form.bytes() <= earlier.bytes()
    if used is none or used == Stage.compact { expect form.bytes() == earlier.bytes() }
  }

  (@model, @forms) = (planned, forms)
}

fn problem_of(action: fn() fails Problem) -> Problem? {
  action() catch problem { return problem }
  none
}

fn perform(edit heap: Heap, step: Step) fails Problem {
  match step {
    :new_record(into, fields) => heap.new_record(named(into), u8(fields))
    :new_list(into, size, spare) => heap.new_list(named(into), u32(size), u32(spare))
    :assign(into, operand) => heap.assign(named(into), value_of(operand))
    :load(into, object, index) => heap.load(named(into), named(object), index)
    :set(object, index, operand) => heap.set(named(object), index, value_of(operand))
    :push(list, operand) => heap.push(named(list), value_of(operand))
    :pop(into, list) => heap.pop(named(into), named(list))
    :collect(room) => {
      heap.collect(u32(room))
      expect heap.free_bytes() >= room
    }
  }
}

fn named(slot: Slot) -> Register { Register(u16(slot)) }

fn value_of(operand: Operand) -> Value {
  match operand {
    :int(number) => :int(number)
    :from(slot) => :from(named(slot))
  }
}

// Expects all that can be reached to read as it does in the model, and to be shared in the same
// way. Returns each object's form.
fn compare(heap: Heap, model: Model) -> Forms {
  var waiting = List.filled_by(register_count, i => (heap.register(named(i)), model.registers[i]))
  var addresses = Map<Int, Int>(), forms = Forms()
  while waiting.pop() is some((found, item)) {
    :object(id) = item else {
      expect item == Item.int(found)
      continue
    }

    address = layout.object_in(heap.memory, found) else panic("a reference became an integer")
    expect addresses.get_or_insert(id, address) == address
    if forms.has(id) { continue }
    forms[id] = layout.shape_of(heap.memory, address)

    object = model.objects[id]
    expect layout.is_list(heap.memory, address) == object.is_list
    expect layout.size_of(heap.memory, address) == object.items.size
    for index, inner in object.items {
      waiting.push((layout.read(heap.memory, address, index), inner))
    }
  }

  expect Set.of(addresses.values()).size == addresses.size
  forms
}

// These are on both sides of each edge between kinds of cell.
const edges: List<Number> = [
  127, 128, -128, -129, 32_767, 32_768, -32_768, -32_769, 2_147_483_647, -2_147_418_112,
]

// Most of these steps are valid and keep data alive, so that the heap stays nearly full.
fn random_step(edit rng: random.Rng, model: Model) -> Step {
  (slot, other) = (rng.below(register_count), rng.below(register_count))
  size = if model.id_in(slot) is some(id) { model.objects[id].items.size } else { 0 }
  index = rng.below(min(size, 300) + 1)
  count = rng.below(if rng.below(10) == 0 { 256 } else { 12 })
  operand: Operand = match rng.below(10) {
    0..=2 => :from(other)
    3 => :int(edges[rng.below(edges.size)])
    4..=5 => :int(0)
    else => :int(rng.below(100))
  }

  // The first register is seldom replaced.
  into = if rng.below(30) == 0 { 0 } else { 1 + rng.below(register_count - 1) }
  match rng.below(40) {
    0..=3 => :new_record(into, count)
    4..=6 => :new_list(into, count, rng.below(6))
    7 => :assign(into, operand)
    8..=13 => :load(into, slot, index)
    14..=26 => :set(slot, index, operand)
    27..=36 => :push(slot, operand)
    37..=38 => :pop(into, slot)
    else => :collect(count)
  }
}

fn random_trial(bytes: Size, steps: Int, seed: u32) -> Trial {
  var trial = Trial(bytes), rng = random.new(seed)
  for _ in 0..steps { trial.take_step(random_step(edit rng, trial.model)) }
  trial
}

type Bytes = Int where 4 * register_count <= it <= 600

test "a short script agrees with the model" (bytes: Bytes, steps: List<Step>) {
  var trial = Trial(bytes)
  for step in steps { trial.take_step(step) }
}

test "a busy script in a small heap agrees with the model" (bytes: Bytes, seed: u32) {
  _ = random_trial(bytes, 400, seed)
}

test "the busy scripts do run out of room, and use and undo every stage" {
  trial = random_trial(200, 3000, seed: 1)
  expect trial.refusals > 20
  expect Stage.all[1..].all(harsher => trial.heap.report.of(harsher).undone > 0)
}
