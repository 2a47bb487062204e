// Two of README.md's promises. They're results and not steps, so nothing calls them, but
// `stet prove` proves them all the same.
part of plan

// A harsher effort never leaves an object larger than a gentler one would.
pub proof fn harsher_is_never_larger(
  shape: Shape,
  contents: Contents,
  gentle: Effort,
  harsh: Effort,
) {
  require Int(gentle) <= Int(harsh)
  claim reshaped(shape, contents, harsh).bytes() <= reshaped(shape, contents, gentle).bytes()
}

// The last resort leaves each object a size that depends only on what it holds. No earlier
// collection, and no margin, has a say in the room that it needs.
pub proof fn last_resort_leaves_least(chart: Chart, memory: [u8], request: Request, at: Int) {
  spec object = chart.object(at)
  spec form = last_resort(chart, request).form(at)

  require holds(memory, at, object)

  claim if request is :write(write) and write.object == at {
    form.holding(write.index, write.width).bytes()
      == least_bytes(object.shape.kind(), object.values, write)
  } else {
    form.bytes() == least_bytes(object.shape.kind(), object.values, none)
  }

  unfold last_resort(chart, request).form(at)
  if object.shape.kind() == :record { zeros_need_no_cells(memory, at, object, object.values.size) }
}

// The fewest bytes that an object can take, with a place for any write that it's growing for.
spec fn least_bytes(kind: Kind, values: [Cell], waiting: Write?) -> Int {
  if kind == :record {
    stored = nonzero_count(values) + Int(waiting is not none)
    return 4 + min(4 * values.size, (values.size + 7) / 8 + 4 * stored)
  }

  (size, width) = if waiting is some(write) {
    (max(values.size, write.index + 1), max(narrowest(values), write.width))
  } else {
    (values.size, narrowest(values))
  }

  7 + if kind == :text { size } else { size * width }
}
