// Runs scripts on both the heap and tests/model.tests, and checks the rules after every step.
import random
import ./tests/model { Item, Model, Operand, Slot, Step, register_count }
import ./tests/scripts { Script }

// The heap has two registers more than the scripts use, for reading it.
const cursor = Register(register_count)
const other_cursor = Register(register_count + 1)

// The form of each object that can be reached, by its id in the model.
type Forms = Map<Int, Shape>

type Trial {
  heap: Heap,
  model: Model,
  forms: Forms = Map(),
  refusals: Int = 0,
  fields_added: Int = 0,  // The writes that grew a packed record and left it packed.
  held_packed: Int = 0,   // The times that a record was packed while a register held it.
}

// `bytes` is how much of the heap the model's registers and the objects have between them.
fn Trial.new(bytes: Size, unused_registers: Size = 0) -> Trial {
  others = 2 + unused_registers
  total = bytes + 4 * others
  Trial { heap: Heap(total, register_count + others), model: Model(total, others) }
}

fn Trial.take_step(edit self, step: Step) {
  before = copy @heap
  var planned = copy @model
  problem = problem_of(() => perform(edit @heap, step))

  // It's refused only if it's a mistake or can't be made to fit, and then no byte changes.
  expect problem == problem_of(() => planned.apply(step))
  expect @heap.margin() == planned.margin
  if before.margin() > 0 { compare_without_margin(before, step, problem, @heap.report) }
  if problem is not none {
    expect (@heap.memory, @heap.objects, @heap.report)
      == (before.memory, before.objects, before.report)
    @refusals += Int(problem is :out_of_memory(_))
    return
  }

  forms = compare(@heap, planned)
  expect @heap.free_bytes() == planned.free_bytes
  expect Stage.all.map(kind => @heap.report.of(kind)) == planned.tallies

  // The rest is checked without the model's rules about room, in case those share a mistake.
  written = if step is :set(slot, _, _) | :push(slot, _) | :insert(slot, _, _) {
    planned.id_in(slot)
  } else {
    none
  }

  used = Stage.all.last_where(kind => @heap.report.of(kind).runs > before.report.of(kind).runs)

  // The report accounts for every byte that a collection freed.
  if used is not none and step is :collect(_) {
    saved =
      Stage.all.sum(kind => @heap.report.of(kind).bytes_saved - before.report.of(kind).bytes_saved)
    expect saved == @heap.free_bytes() - before.free_bytes()
  }

  // Apart from the object that was written, none grows, and only a harsher stage shrinks one.
  for id, form in forms {
    earlier = @forms.get(id) else continue
    if written == id {
      @fields_added += Int(form is :packed(_) and form.bytes() > earlier.bytes())
      continue
    }

    is_held = @model.registers.has(:object(id)) and planned.registers.has(:object(id))
    @held_packed += Int(is_held and form is :packed(_) and form != earlier)
    expect form.bytes() <= earlier.bytes()
    if used is none or used == Stage.compact { expect form.bytes() == earlier.bytes() }
  }

  (@model, @forms) = (planned, forms)
}

// The margin has no say in whether a step fails, or in whether it collects.
fn compare_without_margin(take heap: Heap, step: Step, problem: Problem?, after: Report) {
  heap.set_margin(0)
  expect problem_of(() => perform(edit heap, step)) == problem
  expect heap.report.of(:compact).runs == after.of(:compact).runs
}

fn problem_of(action: fn() fails Problem) -> Problem? {
  action() catch problem { return problem }
  none
}

fn perform(edit heap: Heap, step: Step) fails Problem {
  match step {
    :new_record(into, fields) => heap.new_record(named(into), u8(fields))
    :new_list(into, size, spare) => heap.new_list(named(into), u32(size), u32(spare))
    :new_text(into, bytes) => heap.new_text(named(into), bytes)
    :assign(into, operand) => heap.assign(named(into), value_of(operand))
    :load(into, object, index) => heap.load(named(into), named(object), index)
    :set(object, index, operand) => heap.set(named(object), index, value_of(operand))
    :push(list, operand) => heap.push(named(list), value_of(operand))
    :pop(into, list) => heap.pop(named(into), named(list))
    :slice(into, source, start, end) => heap.slice(named(into), named(source), start, end)
    :insert(target, at, source) => heap.insert(named(target), at, named(source))
    :remove(object, start, end) => heap.remove(named(object), start, end)
    :collect(room) => {
      heap.collect(u32(room))
      expect heap.free_bytes() >= room
    }
    :set_margin(bytes) => heap.set_margin(bytes)
  }
}

fn named(slot: Slot) -> Register { Register(u16(slot)) }

fn value_of(operand: Operand) -> Value {
  match operand {
    :int(number) => :int(number)
    :from(slot) => :from(named(slot))
  }
}

// The way to a value: a register, and then an index in each object on the way.
data Route { slot: Slot, indexes: List<Int> = [] }

// Expects all that can be reached to read as it does in the model, and to be shared in the same
// way. It reads as a caller would, on a copy of the heap. Returns each object's form.
fn compare(take heap: Heap, model: Model) -> Forms {
  var waiting = List.filled_by(register_count, slot => (Route { slot }, model.registers[slot]))
  var routes = Map<Int, Route>(), forms = Forms(), addresses = Set<Int?>()
  while waiting.pop() is some((route, item)) {
    follow(edit heap, route, cursor)
    for slot, held in model.registers { expect heap.is_same(cursor, named(slot)) == (held == item) }
    :object(id) = item else {
      expect heap.integer(cursor) is some(number) and item == Item.int(number)
      expect heap.shape(cursor) is none
      expect heap.size(cursor) fails :wrong_kind(:object, :integer)
      continue
    }

    follow(edit heap, routes.get_or_insert(id, route), other_cursor)
    expect heap.integer(cursor) is none and heap.is_same(cursor, other_cursor)
    if forms.has(id) { continue }

    object = model.objects[id]
    forms[id] = heap.shape(cursor) else panic("a reference became an integer")
    addresses.add(heap.object_in(cursor))
    expect forms[id] == object.shape() and heap.size(cursor) == object.items.size
    expect heap.get(cursor, object.items.size) fails :out_of_range(_)
    if object.kind == :text {
      var buffer = List.filled(object.items.size + 1, u8(0))
      count = heap.read_text(cursor, 0, edit buffer)
      expect buffer[..count].map(byte => Item.int(byte)) == object.items
    }

    for index, inner in object.items {
      if inner is :int(number) {
        expect heap.get(cursor, index) == number
      } else {
        expect problem_of(() => { _ = heap.get(cursor, index) })
          == Problem.wrong_kind(:integer, model.kind_of(inner))
        waiting.push((Route { ..route, indexes: route.indexes + [index] }, inner))
      }
    }
  }

  // No two objects have become one. Asking `is_same` of every pair would be too slow.
  expect addresses.size == forms.size
  forms
}

fn follow(edit heap: Heap, route: Route, into: Register) {
  heap.assign(into, :from(named(route.slot)))
  for index in route.indexes { heap.load(into, into, index) }
}

fn Trial.take_random_steps(edit self, script: Script, count: Int, seed: u32) {
  var rng = random.new(seed)
  for _ in 0..count { @take_step(script.next_step(edit rng, @model)) }
}

type Bytes = Int where 4 * register_count <= it <= 600

test "a short script agrees with the model" (bytes: Bytes, steps: List<Step>) {
  var trial = Trial(bytes)
  for step in steps { trial.take_step(step) }
}

test "a busy script in a small heap agrees with the model" (bytes: Bytes, seed: u32) {
  var trial = Trial(bytes)
  trial.take_random_steps(each(Script.all), 400, seed)
}

test "so does one whose objects have the highest addresses" {
  var trial = Trial(400, unused_registers: (65_536 - 400) / 4 - 2)
  trial.take_random_steps(each(Script.all), 2000, seed: 1)
  expect trial.heap.report.of(:pack).runs > 0
}

test "so does one that has kilobytes to fill" {
  var trial = Trial(2000)
  trial.take_random_steps(each(Script.all), 5000, seed: 1)
  expect trial.heap.report.of(:pack).runs > 0
}

test "the busy scripts do run out of room, and use and undo every stage" {
  var trial = Trial(each(300, 600))
  trial.take_random_steps(:lists_and_records, 10_000, seed: each(u32(1), 2))
  expect trial.refusals > 20 and trial.fields_added > 20 and trial.held_packed > 20
  expect Stage.all[1..].all(harsher => trial.heap.report.of(harsher).undone >= 10)
}

test "the editing scripts slice and insert at every stage, and are refused too" {
  set_time_limit(120s)
  var trial = Trial(300), rng = random.new(1), seen = Set<Text>()
  for _ in 0..30_000 {
    step = Script.editing.next_step(edit rng, trial.model)
    (before, refusals) = (trial.heap.report, trial.refusals)
    trial.take_step(step)
    call = match step {
      :slice(_, _, _, _) => "slice"
      :insert(_, _, _) => "insert"
      else => continue
    }

    if trial.refusals > refusals { seen.add("{call} is refused") }
    after = trial.heap.report
    used = Stage.all.last_where(kind => after.of(kind).runs > before.of(kind).runs)
    for kind in Stage.all {
      if used == kind { seen.add("{call} needs {kind}") }
      if after.of(kind).undone > before.of(kind).undone { seen.add("{call} undoes {kind}") }
    }
  }

  expect seen.has("insert undoes trim") and seen.has("insert undoes narrow")
  for call in ["slice", "insert"] {
    expect seen.has("{call} is refused") and Stage.all.all(kind => seen.has("{call} needs {kind}"))
  }
}

test "the scripts with margins leave them at every stage, miss them, and are refused too" {
  var trial = Trial(300), rng = random.new(1), seen = Set<Text>()
  for _ in 0..10_000 {
    (before, refusals) = (trial.heap.report, trial.refusals)
    trial.take_step(Script.margins.next_step(edit rng, trial.model))
    if trial.heap.margin() == 0 { continue }
    if trial.refusals > refusals { seen.add("refused") }
    after = trial.heap.report
    used = Stage.all.last_where(kind => after.of(kind).runs > before.of(kind).runs) else continue
    seen.add(
      if trial.heap.free_bytes() >= trial.heap.margin() {
        "{used} leaves it"
      } else {
        "{used} misses it"
      }
    )
  }

  expect Stage.all.all(kind => seen.has("{kind} leaves it"))
  expect seen.has("pack misses it") and seen.has("refused")
}

// How many bytes a step lacks. That's 0 if it succeeds, or is a mistake.
fn shortfall(take heap: Heap, step: Step) -> Int {
  if problem_of(() => perform(edit heap, step)) is :out_of_memory(missing) { missing } else { 0 }
}

// The two heaps collect at different times, so their objects come to have different forms. That
// mustn't matter to what fits. The model only chooses the steps.
test "a larger heap with any margin takes the same calls, and lacks just that much less" (
  bytes: Bytes,
  extra_bytes: u8,
  margin: u16,
  seed: u32,
) {
  var trial = Trial(bytes), larger = Trial(bytes + extra_bytes).heap, rng = random.new(seed)
  larger.set_margin(margin)
  for _ in 0..400 {
    step = Script.editing.next_step(edit rng, trial.model)
    missing = shortfall(trial.heap, step)
    expect shortfall(larger, step) == max(missing - extra_bytes, 0)
    if missing == 0 { _ = problem_of(() => perform(edit larger, step)) }
    trial.take_step(step)
  }
}

// What the margin makes a collection take away may have to be grown again, which isn't worth it for
// a few more bytes. The model only chooses the steps.
test "a margin brings in a harsher stage only where packing would more than double the room" (
  bytes: Bytes,
  margin: u16,
  seed: u32,
) {
  var trial = Trial(bytes), rng = random.new(seed)
  for _ in 0..200 {
    trial.take_step(Script.editing.next_step(edit rng, trial.model))
    var gentle = copy trial.heap, eager = copy trial.heap
    gentle.collect()
    eager.set_margin(margin)
    eager.collect()
    if eager.report.of(:trim).runs > gentle.report.of(:trim).runs {
      expect gentle.collect(u32(2 * gentle.free_bytes() + 1)) succeeds
    }
  }
}
