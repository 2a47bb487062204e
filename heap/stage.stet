// The stages of a collection, what each does to an object's form, and which one is used.
import ./cell { Width, full_width }
import ./shape { ListShape, PackedShape, Shape }

// From gentlest to harshest. Each one includes those before it.
pub type Stage = compact | trim | narrow | pack

pub const stage_count = Stage.all.size

pub fn Stage.includes(self, gentler: Stage) -> Bool { Int(self) >= Int(gentler) }

// The stage before this one. Compacting has none, and stands for itself.
internal spec fn Stage.previous(self) -> Stage {
  match self {
    :compact | :trim => :compact
    :narrow => :trim
    :pack => :narrow
  }
}

// How far a collection goes, from gentlest to harshest. Each stage is one effort, except that pack
// is two. It takes only the idle records, or as a last resort, those that registers hold as well.
pub table Effort | stage: Stage {
  compact        | :compact
  trim           | :trim
  narrow         | :narrow
  pack_idle      | :pack
  last_resort    | :pack
}

pub const effort_count = Effort.all.size

pub fn Effort.includes(self, stage: Stage) -> Bool {
  claim result == @stage.includes(stage)

  // This is asked of every survivor, and comparing positions is faster than reading the column.
  Int(self) >= Int(stage)
}

// This effort, cut short after one of its stages.
pub fn Effort.up_to(self, last: Stage) -> Effort {
  claim if @includes(last) { result.stage == last }
  claim if last == @stage { result == self }

  if last == :pack { self } else { Effort.all[Int(last)] }
}

// Whether it packs a record, given whether a register holds that.
pub fn Effort.packs(self, is_held: Bool) -> Bool {
  @includes(:pack) and (self == :last_resort or not is_held)
}

// The bytes that the heap would need after each effort.
pub type Needs = [Int; effort_count]

// What the collector has learned about an object. The default lets nothing be taken away.
pub data Contents { width: Width = full_width, nonzero_fields: u8 = 255, is_held: Bool = false }

// The gentlest effort that needs no more than the available bytes.
pub fn gentlest(needs: Needs, available: Int) -> Effort? {
  claim if result is some(chosen) { needs[Int(chosen)] <= available }
  claim every i in 0..effort_count {
    if needs[i] <= available { result is some(chosen) and Int(chosen) <= i }
  }

  Effort.all.first_where(effort => needs[Int(effort)] <= available)
}

// The form that a collection with this effort leaves an object in.
pub fn reshaped(shape: Shape, contents: Contents, effort: Effort) -> Shape {
  claim result.bytes() <= shape.bytes()
  claim if effort == :compact { result == shape }

  // It has the same items or fields, and a place for each one's value.
  claim match shape {
    :list(was) =>
      result is :list(now) and now.size == was.size and now.width >= min(was.width, contents.width)
    :text(was) => result is :text(now) and now.size == was.size
    :record(fields) | :packed(PackedShape { fields, .. }) => result == shape
      or (effort.packs(contents.is_held)
        and result is :packed(now)
        and now.fields == fields
        and now.stored >= min(fields, contents.nonzero_fields))
  }

  // A stage takes away all that it can, and nothing that's a harsher stage's to take.
  claim if shape is :list(was) and result is :list(now) {
    now.capacity == (if effort == :compact { was.capacity } else { was.size })
      and now.width
        == (if effort is :compact | :trim { was.width } else { min(was.width, contents.width) })
  }

  claim if shape is :text(was) and effort != :compact { result.bytes() == 7 + was.size }
  claim if shape is :record(fields) | :packed(PackedShape { fields, .. }) {
    if effort == :last_resort or (effort == :pack_idle and not contents.is_held) {
      result.bytes()
        == min(shape.bytes(), 4 + (fields + 7) / 8 + 4 * min(fields, contents.nonzero_fields))
    } else {
      result == shape
    }
  }

  if effort == :compact { return shape }
  match shape {
    :list(_) | :text(_) => shape.changed_as_list(list => ListShape {
      size: list.size,
      capacity: list.size,
      width: if effort.includes(:narrow) { min(list.width, contents.width) } else { list.width },
      is_trimmed: list.is_trimmed or list.size < list.capacity,
    })
    :record(fields) | :packed(PackedShape { fields, .. }) if effort.packs(contents.is_held) => {
      // The bitmap can cost more than the zeros do.
      packed = Shape.packed(PackedShape { fields, stored: min(fields, contents.nonzero_fields) })
      if packed.bytes() < shape.bytes() { packed } else { shape }
    }
    else => shape
  }
}

// The form that a new object starts in after such a collection, given the narrowest cells that hold
// its items. A new record always starts whole.
pub fn reshaped_new(shape: Shape, width: Width, effort: Effort) -> Shape {
  claim if shape is :record(_) | :packed(_) or effort == :compact { result == shape }
  claim if shape is :text(text) and text.size == text.capacity { result == shape }
  claim if shape is :list(list) and effort == :trim { result.bytes() == 7 + list.size * list.width }
  claim if shape is :list(list) and effort.stage is :narrow | :pack {
    result.bytes() == 7 + list.size * min(list.width, width)
  }

  is_empty = shape is :list(list) and list.size == 0
  reshaped(shape, if is_empty { Contents {} } else { Contents { width } }, effort)
}

// Apart from spare capacity, a new object has only the width of its cells to lose.
internal proof fn only_narrowing_saves(shape: Shape, width: Width, effort: Effort) {
  claim every step: Stage {
    if effort.includes(step) {
      reshaped_new(shape, width, effort.up_to(step.previous())).without_spare().bytes()
          - reshaped_new(shape, width, effort.up_to(step)).without_spare().bytes()
        == if step == :narrow and shape is :list(new) {
          new.size * (new.width - min(new.width, width))
        } else {
          0
        }
    }
  }
}
