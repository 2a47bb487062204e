// The stages of a collection, what each does to an object's form, and which one is used.
import ./cell { Width, full_width }
import ./shape { ListShape, PackedShape, Shape, TextShape }

// From gentlest to harshest. Each one includes those before it.
pub type Stage = compact | trim | narrow | pack

pub const stage_count = Stage.all.size

pub fn Stage.includes(self, gentler: Stage) -> Bool { Int(self) >= Int(gentler) }

// The stage before this one. Compacting has none, and stands for itself.
internal spec fn Stage.previous(self) -> Stage {
  match self {
    :compact | :trim => :compact
    :narrow => :trim
    :pack => :narrow
  }
}

// What the collector has learned about an object. The default lets nothing be taken away.
pub data Contents { width: Width = full_width, nonzero_fields: u8 = 255, may_pack: Bool = false }

// The gentlest stage that leaves enough room, given the bytes that the heap needs after each.
pub fn gentlest(needs: [Int; stage_count], available: Int) -> Stage? {
  claim if result is some(chosen) { needs[Int(chosen)] <= available }
  claim every i in 0..stage_count {
    if needs[i] <= available { result is some(chosen) and Int(chosen) <= i }
  }

  Stage.all.first_where(stage => needs[Int(stage)] <= available)
}

// The form that a collection at this stage leaves an object in.
pub fn reshaped(shape: Shape, contents: Contents, stage: Stage) -> Shape {
  claim result.bytes() <= shape.bytes()
  claim if stage == :compact { result == shape }

  // It has the same items or fields, and a place for each one's value.
  claim match shape {
    :list(was) =>
      result is :list(now) and now.size == was.size and now.width >= min(was.width, contents.width)
    :text(was) => result is :text(now) and now.size == was.size
    :record(fields) | :packed(PackedShape { fields, .. }) => result == shape
      or (contents.may_pack
        and result is :packed(now)
        and now.fields == fields
        and now.stored >= min(fields, contents.nonzero_fields))
  }

  // A stage takes away all that it can, and nothing that's a harsher stage's to take.
  claim if shape is :list(was) and result is :list(now) {
    now.capacity == (if stage == :compact { was.capacity } else { was.size })
      and now.width
        == (if stage is :narrow | :pack { min(was.width, contents.width) } else { was.width })
  }

  claim if shape is :text(was) and stage != :compact { result.bytes() == 7 + was.size }
  claim if shape is :record(fields) | :packed(PackedShape { fields, .. }) {
    if stage == :pack and contents.may_pack {
      result.bytes()
        == min(shape.bytes(), 4 + (fields + 7) / 8 + 4 * min(fields, contents.nonzero_fields))
    } else {
      result == shape
    }
  }

  match shape {
    :list(list) if stage.includes(:trim) => :list(ListShape {
      size: list.size,
      capacity: list.size,
      width: if stage.includes(:narrow) { min(list.width, contents.width) } else { list.width },
      is_trimmed: list.is_trimmed or list.size < list.capacity,
    })
    :text(text) if stage.includes(:trim) => :text(TextShape {
      size: text.size,
      capacity: text.size,
      is_trimmed: text.is_trimmed or text.size < text.capacity,
    })
    :record(fields) | :packed(PackedShape { fields, .. })
        if stage.includes(:pack) and contents.may_pack => {
      // The bitmap can cost more than the zeros do.
      packed = Shape.packed(PackedShape { fields, stored: min(fields, contents.nonzero_fields) })
      if packed.bytes() < shape.bytes() { packed } else { shape }
    }
    else => shape
  }
}

// So the harshest stage leaves the most room.
pub proof fn harsher_is_never_larger(
  shape: Shape,
  contents: Contents,
  gentle: Stage,
  harsh: Stage,
) {
  require harsh.includes(gentle)
  claim reshaped(shape, contents, harsh).bytes() <= reshaped(shape, contents, gentle).bytes()
}

// The form that a new object starts in after such a collection, given the narrowest cells that hold
// its items. A new record always starts whole.
pub fn reshaped_new(shape: Shape, width: Width, stage: Stage) -> Shape {
  claim if shape is :record(_) | :packed(_) or stage == :compact { result == shape }
  claim if shape is :text(text) and text.size == text.capacity { result == shape }
  claim if shape is :list(list) and stage == :trim { result.bytes() == 7 + list.size * list.width }
  claim if shape is :list(list) and stage is :narrow | :pack {
    result.bytes() == 7 + list.size * min(list.width, width)
  }

  is_empty = shape is :list(list) and list.size == 0
  reshaped(shape, if is_empty { Contents {} } else { Contents { width } }, stage)
}

// Apart from spare capacity, a new object has only the width of its cells to lose.
internal proof fn only_narrowing_saves(shape: Shape, width: Width) {
  claim every step: Stage {
    reshaped_new(shape, width, step.previous()).without_spare().bytes()
        - reshaped_new(shape, width, step).without_spare().bytes()
      == if step == :narrow and shape is :list(new) {
        new.size * (new.width - min(new.width, width))
      } else {
        0
      }
  }
}
