// The stages of a collection, what each does to an object's form, and which one is used.
import ./shape { ListShape, Shape }

// From gentlest to harshest. Each one includes those before it.
pub type Stage = compact | trim

pub const stage_count = Stage.all.size

// The gentlest stage that leaves enough room, given the bytes that the heap needs after each.
pub fn gentlest(needs: [Int; stage_count], available: Int) -> Stage? {
  claim if result is some(chosen) { needs[Int(chosen)] <= available }
  claim every i in 0..stage_count {
    if needs[i] <= available { result is some(chosen) and Int(chosen) <= i }
  }

  Stage.all.first_where(stage => needs[Int(stage)] <= available)
}

// The form that a collection at this stage leaves an object in.
pub fn reshaped(shape: Shape, stage: Stage) -> Shape {
  claim result.bytes() <= shape.bytes()
  claim if stage == :compact { result == shape }

  match shape {
    :list(list) if stage != :compact and list.size < list.capacity =>
      :list(ListShape { ..list, capacity: list.size, is_trimmed: true })
    else => shape
  }
}
