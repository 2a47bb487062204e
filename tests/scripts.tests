// Draws the steps of the random scripts that belt.tests runs.
import belt { Number }
import random
import ./model as plain { Model, Operand, Step, register_count }

// Each kind of script adds steps to the kind before it.
pub type Script = lists_and_records | editing | margins

pub fn Script.next_step(self, edit rng: random.Rng, model: Model) -> Step {
  match self {
    :lists_and_records => random_step(edit rng, model)
    :editing => random_editing_step(edit rng, model)
    :margins => random_margin_step(edit rng, model)
  }
}

// Each call is drawn in proportion to its weight.
table Call   | weight: Int {
  new_record | 5
  new_list   | 3
  assign     | 1
  load       | 8
  set        | 12
  push       | 8
  pop        | 2
  collect    | 1
}

fn random_call(edit rng: random.Rng) -> Call {
  var left: Int = rng.below(Call.all.sum(call => call.weight))
  for call in Call.all {
    if left < call.weight { return call }
    left -= call.weight
  }

  panic("the draw is less than the total weight")
}

// These are on both sides of each edge between kinds of cell.
const edges: List<Number> = [
  127, 128, -128, -129, 32_767, 32_768, -32_768, -32_769, 2_147_483_647, -2_147_418_112,
]

// Most of these steps are valid, and many of them use the list in the first register. It keeps
// other objects alive and idle, and hands them back later, so the heap stays nearly full.
fn random_step(edit rng: random.Rng, model: Model) -> Step {
  // A heap that stayed full would do little but refuse, so now and then the list starts again.
  if model.id_in(0) is none or rng.below(300) == 0 { return :new_list(0, 0, 0) }
  (into, other) = (1 + rng.below(register_count - 1), rng.below(register_count))
  call = random_call(edit rng)

  // A set seldom goes to that list, where it would replace an object that's being kept alive.
  uses_list = rng.below(10) < if call == :set { 1 } else { 7 }
  slot = if uses_list { 0 } else { 1 + rng.below(register_count - 1) }
  size = if model.id_in(slot) is some(id) { model.objects[id].items.size } else { 0 }
  index = rng.below(min(size, 300) + 1)
  count = rng.below(if rng.below(20) == 0 { 256 } else { 14 })
  operand: Operand = match rng.below(12) {
    _ if slot == 0 => :from(into)
    0 => :from(other)
    1 => :int(edges[rng.below(edges.size)])
    2..=4 => :int(0)
    else => :int(rng.below(100))
  }

  match call {
    :new_record => :new_record(into, count)
    :new_list => :new_list(into, count, rng.below(6))
    :assign => :assign(into, operand)
    :load => :load(into, slot, index)
    :set => :set(slot, index, operand)
    :push => :push(slot, operand)
    :pop => :pop(into, slot)
    :collect => :collect(count)
  }
}

// Mixes the calls for texts, cutting and joining in with those steps.
fn random_editing_step(edit rng: random.Rng, model: Model) -> Step {
  into = 1 + rng.below(register_count - 1)

  // Cutting the first register's list often would keep the heap from filling.
  slot = if rng.below(20) == 0 { 0 } else { 1 + rng.below(register_count - 1) }
  size = if model.id_in(slot) is some(id) { min(model.objects[id].items.size, 299) } else { 0 }

  // Now and then the range is just outside the object.
  overshoot = Int(rng.below(10) == 0)
  start = rng.below(size + 1 + 2 * overshoot) - overshoot
  end = min(start + rng.below(if slot == 0 { 4 } else { 12 }), size + overshoot)
  match rng.below(30) {
    0..=1 => :new_text(into, List.filled_by(rng.below(12), _ => u8(rng.below(256))))
    2 => :push(into, :int(rng.below(258) - 1))
    3 => :remove(slot, start, end)
    4..=6 => :slice(into, slot, start, end)
    7..=10 => :insert(slot, start, into)
    else => random_step(edit rng, model)
  }
}

// Now and then this changes the margin, sometimes to more than the heap has.
fn random_margin_step(edit rng: random.Rng, model: Model) -> Step {
  match rng.below(200) {
    0 => :set_margin(u16(rng.below(65_536)))
    1..=5 => :set_margin(u16(rng.below(150)))
    else => random_editing_step(edit rng, model)
  }
}
