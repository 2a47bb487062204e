// Scripts that mustn't take many collections. Each fills its lists or texts ten times.
import belt { Heap, Kind, Number }
import ./helpers { a, b, c, large, new_full_record }

// The records take 24 bytes each, with their cells in the list, and no stage can shrink them.
fn heap_with(bytes: Size, records: u32, margin: u16) -> Heap {
  var heap = Heap(bytes, registers: 3)
  heap.set_margin(margin)
  heap.new_list(c, 0, records)
  for _ in 0..records {
    new_full_record(edit heap, b, 4)
    heap.push(c, :from(b))
  }

  heap
}

fn collections(heap: Heap) -> Int { heap.report.of(:compact).runs }

fn each_margin() -> u16 { each(u16(0), 2048, 6553, 65_535) }

test "two texts grow in turn beside many records, with any margin" {
  (bytes, records, rounds) = each((65_536, 2400, 3000), (24_576, 880, 1200))
  var heap = heap_with(bytes, u32(records), each_margin())
  for _ in 0..10 {
    heap.new_text(a, "")
    heap.new_text(b, "")
    for _ in 0..rounds {
      heap.push(a, :int(65))
      heap.push(b, :int(66))
    }
  }

  expect collections(heap) <= 1000
}

type Order = one_after_another | in_turn

// Makes `count` empty lists or texts in the list in a, and pushes `size` items to each.
fn fill(edit heap: Heap, kind: Kind, count: Size, size: Size, order: Order, item: Number = 65) {
  heap.new_list(a, u32(count))
  for index in 0..count {
    if kind == :text { heap.new_text(b, "") } else { heap.new_list(b) }
    heap.set(a, index, :from(b))
  }

  for pushes in 0..count * size {
    heap.load(b, a, if order == :in_turn { pushes % count } else { pushes / size })
    heap.push(b, :int(item))
  }
}

test "many lists or texts grow in either order, with any margin" {
  (bytes, records, kind, count, size, most) = each(
    (65_536, 1500, Kind.text, 64, 400, 1000),
    (65_536, 0, Kind.text, 64, 800, 1000),
    (24_576, 0, Kind.list, 16, 1382, 3000),
  )
  var heap = heap_with(bytes, u32(records), each_margin())
  order = each(Order.all)
  for _ in 0..10 { fill(edit heap, kind, count, size, order) }
  expect collections(heap) <= most
}

type Count = Int where 1 <= it <= 256
type Records = u32 where it <= 2000

test "any number of lists or texts grow in turn in 100 collections, if the heap doesn't get full" (
  count: Count,
  records: Records,
  margin: u16,
) {
  fill_all_but_an_eighth(count, records, margin)
}

test "a few large ones leave enough for a large margin, so that none is trimmed in each round" {
  fill_all_but_an_eighth(each(2..=5), 0, each(u16(10_190), 65_535))
}

// An eighth of the heap is still free at the end, with no narrowing. Each object also takes 11
// bytes for its header and its cell in a's list.
fn fill_all_but_an_eighth(count: Count, records: Records, margin: u16) {
  (kind, item, width) = each((Kind.text, 65, 1), (Kind.list, large, 4))
  var heap = heap_with(65_536, records, margin)
  room = heap.free_bytes() - 65_536 / 8 - 7
  fill(edit heap, kind, count, (room / count - 11) / width, :in_turn, item)
  expect collections(heap) <= 100
}
