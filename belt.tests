// Runs scripts on both the heap and tests/model.tests, and checks the rules after every step.
import random
import ./tests/model { Item, Model, Operand, Slot, Step, register_count }
import ./tests/scripts { Script }

// The heap has two registers more than the scripts use, for reading it.
const cursor = Register(register_count)
const other_cursor = Register(register_count + 1)

// The form of each object that can be reached, by its id in the model.
type Forms = Map<Int, Shape>

type Trial { heap: Heap, model: Model, forms: Forms = Map() }

// What one step did to the heap.
data Outcome {
  step: Step,
  problem: Problem?,
  used: Stage?,  // The harshest stage of its collection, if it had one.
  undone: List<Stage>,
  changes: List<Change>,
}

// A step changed an object's form. It's held if a register held it both before and after.
data Change { was: Shape, now: Shape, is_written: Bool, is_held: Bool }

fn Outcome.is_refusal(self) -> Bool { @problem is :out_of_memory(_) }

// `bytes` is how much of the heap the model's registers and the objects have between them.
fn Trial.new(bytes: Size, unused_registers: Size = 0) -> Trial {
  others = 2 + unused_registers
  total = bytes + 4 * others
  Trial { heap: Heap(total, register_count + others), model: Model(total, others) }
}

fn Trial.take_step(edit self, step: Step) -> Outcome {
  (before, registers, forms) = (copy @heap, copy @model.registers, copy @forms)
  problem = problem_of(() => perform(edit @heap, step))
  @repeat_in_model(step, problem)

  (earlier, report) = (before.report, @heap.report)
  outcome = Outcome {
    step,
    problem,
    used: Stage.all.last_where(kind => report.of(kind).runs > earlier.of(kind).runs),
    undone: Stage.all.filter(kind => report.of(kind).undone > earlier.of(kind).undone),
    changes: @changes_made_by(step, registers, forms),
  }

  check_rules(before, @heap, outcome)
  outcome
}

// The model has to have the same problem, or else come to the same heap.
fn Trial.repeat_in_model(edit self, step: Step, problem: Problem?) {
  var planned = copy @model
  expect problem == problem_of(() => planned.apply(step))
  expect @heap.margin() == planned.margin
  if problem is not none { return }

  @forms = compare(@heap, planned)
  expect @heap.free_bytes() == planned.free_bytes
  expect Stage.all.map(kind => @heap.report.of(kind)) == planned.tallies
  @model = planned
}

// The registers and the forms are those from before the step.
fn Trial.changes_made_by(self, step: Step, registers: [Item], forms: Forms) -> List<Change> {
  written = if step is :set(slot, _, _) | :push(slot, _) | :insert(slot, _, _) {
    @model.id_in(slot)
  } else {
    none
  }

  @forms.filter_map((id, now) => {
    was = try forms.get(id)
    if was == now { return none }
    is_held = registers.has(:object(id)) and @model.registers.has(:object(id))
    Change { was, now, is_written: written == id, is_held }
  })
}

// These don't use the model's rules about room, in case those share a mistake with the heap's.
fn check_rules(before: Heap, after: Heap, outcome: Outcome) {
  // A step that fails changes no byte.
  if outcome.problem is not none {
    expect (after.memory, after.objects, after.report)
      == (before.memory, before.objects, before.report)
  }

  // The margin has no say in whether a step fails, or in whether it collects.
  if before.margin() > 0 {
    var without_margin = copy before
    without_margin.set_margin(0)
    expect problem_of(() => perform(edit without_margin, outcome.step)) == outcome.problem
    expect without_margin.report.of(:compact).runs == after.report.of(:compact).runs
  }

  // The report accounts for every byte that a collection freed.
  if outcome.used is not none and outcome.step is :collect(_) {
    saved =
      Stage.all.sum(kind => after.report.of(kind).bytes_saved - before.report.of(kind).bytes_saved)
    expect saved == after.free_bytes() - before.free_bytes()
  }

  // Apart from the object that was written, none grows, and only a harsher stage shrinks one.
  for change in outcome.changes {
    if change.is_written { continue }
    expect change.now.bytes() <= change.was.bytes()
    if outcome.used is none or outcome.used == Stage.compact {
      expect change.now.bytes() == change.was.bytes()
    }
  }
}

fn problem_of(action: fn() fails Problem) -> Problem? {
  action() catch problem { return problem }
  none
}

fn perform(edit heap: Heap, step: Step) fails Problem {
  match step {
    :new_record(into, fields) => heap.new_record(named(into), u8(fields))
    :new_list(into, size, spare) => heap.new_list(named(into), u32(size), u32(spare))
    :new_text(into, bytes) => heap.new_text(named(into), bytes)
    :assign(into, operand) => heap.assign(named(into), value_of(operand))
    :load(into, object, index) => heap.load(named(into), named(object), index)
    :set(object, index, operand) => heap.set(named(object), index, value_of(operand))
    :push(list, operand) => heap.push(named(list), value_of(operand))
    :pop(into, list) => heap.pop(named(into), named(list))
    :slice(into, source, start, end) => heap.slice(named(into), named(source), start, end)
    :insert(target, at, source) => heap.insert(named(target), at, named(source))
    :remove(object, start, end) => heap.remove(named(object), start, end)
    :collect(room) => {
      heap.collect(u32(room))
      expect heap.free_bytes() >= room
    }
    :set_margin(bytes) => heap.set_margin(bytes)
  }
}

fn named(slot: Slot) -> Register { Register(u16(slot)) }

fn value_of(operand: Operand) -> Value {
  match operand {
    :int(number) => :int(number)
    :from(slot) => :from(named(slot))
  }
}

// The way to a value: a register, and then an index in each object on the way.
data Route { slot: Slot, indexes: List<Int> = [] }

// Expects all that can be reached to read as it does in the model, and to be shared in the same
// way. It reads as a caller would, on a copy of the heap. Returns each object's form.
fn compare(take heap: Heap, model: Model) -> Forms {
  var waiting = List.filled_by(register_count, slot => (Route { slot }, model.registers[slot]))
  var routes = Map<Int, Route>(), forms = Forms(), addresses = Set<Int?>()
  while waiting.pop() is some((route, item)) {
    follow(edit heap, route, cursor)
    for slot, held in model.registers { expect heap.is_same(cursor, named(slot)) == (held == item) }
    :object(id) = item else {
      expect heap.integer(cursor) is some(number) and item == Item.int(number)
      expect heap.shape(cursor) is none
      expect heap.size(cursor) fails :wrong_kind(:object, :integer)
      continue
    }

    follow(edit heap, routes.get_or_insert(id, route), other_cursor)
    expect heap.integer(cursor) is none and heap.is_same(cursor, other_cursor)
    if forms.has(id) { continue }

    object = model.objects[id]
    forms[id] = heap.shape(cursor) else panic("a reference became an integer")
    addresses.add(heap.object_in(cursor))
    expect forms[id] == object.shape() and heap.size(cursor) == object.items.size
    expect heap.get(cursor, object.items.size) fails :out_of_range(_)
    if object.kind == :text {
      var buffer = List.filled(object.items.size + 1, u8(0))
      count = heap.read_text(cursor, 0, edit buffer)
      expect buffer[..count].map(byte => Item.int(byte)) == object.items
    }

    for index, inner in object.items {
      if inner is :int(number) {
        expect heap.get(cursor, index) == number
      } else {
        expect problem_of(() => { _ = heap.get(cursor, index) })
          == Problem.wrong_kind(:integer, model.kind_of(inner))
        waiting.push((Route { ..route, indexes: route.indexes + [index] }, inner))
      }
    }
  }

  // No two objects have become one. Asking `is_same` of every pair would be too slow.
  expect addresses.size == forms.size
  forms
}

fn follow(edit heap: Heap, route: Route, into: Register) {
  heap.assign(into, :from(named(route.slot)))
  for index in route.indexes { heap.load(into, into, index) }
}

fn Trial.take_random_steps(edit self, script: Script, count: Size, seed: u32) -> List<Outcome> {
  var rng = random.new(seed)
  List.filled_by(count, _ => @take_step(script.next_step(edit rng, @model)))
}

type Bytes = Int where 4 * register_count <= it <= 600

test "a short script agrees with the model" (bytes: Bytes, steps: List<Step>) {
  var trial = Trial(bytes)
  for step in steps { _ = trial.take_step(step) }
}

test "a busy script in a small heap agrees with the model" (bytes: Bytes, seed: u32) {
  var trial = Trial(bytes)
  _ = trial.take_random_steps(each(Script.all), 400, seed)
}

test "so does one whose objects have the highest addresses" {
  var trial = Trial(400, unused_registers: (65_536 - 400) / 4 - 2)
  _ = trial.take_random_steps(each(Script.all), 2000, seed: 1)
  expect trial.heap.report.of(:pack).runs > 0
}

test "so does one that has kilobytes to fill" {
  var trial = Trial(2000)
  _ = trial.take_random_steps(each(Script.all), 5000, seed: 1)
  expect trial.heap.report.of(:pack).runs > 0
}

test "the busy scripts do run out of room, and use and undo every stage" {
  var trial = Trial(each(300, 600))
  outcomes = trial.take_random_steps(:lists_and_records, 10_000, seed: each(u32(1), 2))
  expect outcomes.count(outcome => outcome.is_refusal()) > 20
  expect Stage.all[1..].all(harsher => trial.heap.report.of(harsher).undone >= 10)

  // Some packed records grow by just a field, and some records are packed while they're held.
  packed = outcomes.flat_map(outcome => outcome.changes.filter(change => change.now is :packed(_)))
  expect packed.count(change => change.is_written and change.now.bytes() > change.was.bytes()) > 20
  expect packed.count(change => change.is_held and not change.is_written) > 20
}

test "the editing scripts slice and insert at every stage, and are refused too" {
  set_time_limit(120s)
  var trial = Trial(300), seen = Set<Text>()
  for outcome in trial.take_random_steps(:editing, 30_000, seed: 1) {
    call = match outcome.step {
      :slice(_, _, _, _) => "slice"
      :insert(_, _, _) => "insert"
      else => continue
    }

    if outcome.is_refusal() { seen.add("{call} is refused") }
    if outcome.used is some(used) { seen.add("{call} needs {used}") }
    for undone in outcome.undone { seen.add("{call} undoes {undone}") }
  }

  expect seen.has("insert undoes trim") and seen.has("insert undoes narrow")
  for call in ["slice", "insert"] {
    expect seen.has("{call} is refused") and Stage.all.all(kind => seen.has("{call} needs {kind}"))
  }
}

test "the scripts with margins leave them at every stage, miss them, and are refused too" {
  var trial = Trial(300), rng = random.new(1), seen = Set<Text>()
  for _ in 0..10_000 {
    outcome = trial.take_step(Script.margins.next_step(edit rng, trial.model))
    if trial.heap.margin() == 0 { continue }
    if outcome.is_refusal() { seen.add("refused") }
    used = outcome.used else continue
    is_left = trial.heap.free_bytes() >= trial.heap.margin()
    seen.add(if is_left { "{used} leaves it" } else { "{used} misses it" })
  }

  expect Stage.all.all(kind => seen.has("{kind} leaves it"))
  expect seen.has("pack misses it") and seen.has("refused")
}

// How many bytes a step lacks. That's 0 if it succeeds, or is a mistake.
fn shortfall(take heap: Heap, step: Step) -> Int {
  if problem_of(() => perform(edit heap, step)) is :out_of_memory(missing) { missing } else { 0 }
}

// The two heaps collect at different times, so their objects come to have different forms. That
// mustn't matter to what fits. The model only chooses the steps.
test "a larger heap with any margin takes the same calls, and lacks just that much less" (
  bytes: Bytes,
  extra_bytes: u8,
  margin: u16,
  seed: u32,
) {
  var trial = Trial(bytes), larger = Trial(bytes + extra_bytes).heap, rng = random.new(seed)
  larger.set_margin(margin)
  for _ in 0..400 {
    step = Script.editing.next_step(edit rng, trial.model)
    missing = shortfall(trial.heap, step)
    expect shortfall(larger, step) == max(missing - extra_bytes, 0)
    if missing == 0 { _ = problem_of(() => perform(edit larger, step)) }
    _ = trial.take_step(step)
  }
}

// What the margin makes a collection take away may have to be grown again, which isn't worth it for
// a few more bytes. The model only chooses the steps.
test "a margin brings in a harsher stage only where packing would more than double the room" (
  bytes: Bytes,
  margin: u16,
  seed: u32,
) {
  var trial = Trial(bytes), rng = random.new(seed)
  for _ in 0..200 {
    _ = trial.take_step(Script.editing.next_step(edit rng, trial.model))
    var gentle = copy trial.heap, eager = copy trial.heap
    gentle.collect()
    eager.set_margin(margin)
    eager.collect()
    if eager.report.of(:trim).runs > gentle.report.of(:trim).runs {
      expect gentle.collect(u32(2 * gentle.free_bytes() + 1)) succeeds
    }
  }
}
