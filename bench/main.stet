// Times the heap at its largest size.
import belt { Heap, Problem, Register }

const kept = Register(0)
const item = Register(1)
const other = Register(2)

fn time(title: Str, count: Int, work: fn() -> Int fails Problem) fails Problem {
  start = Clock.monotonic()
  checksum = work()
  nanoseconds = (Clock.monotonic() - start).float_seconds() * 1e9 / F64(count)
  Console.print("{title.pad_end(44)} {nanoseconds.to_fixed(1).pad_start(10)} ns  ({checksum})")
}

// Keeps a record of eight fields, one of which has a list of six small integers.
fn add_entry(edit heap: Heap) fails Problem {
  heap.new_list(other, 6, spare: 2)
  heap.set(other, 5, :int(99))
  heap.new_record(item, 8)
  heap.set(item, 6, :from(other))
  heap.set(item, 7, :int(1))
  heap.push(kept, :from(item))
}

fn heap_with(entries: Int) -> Heap fails Problem {
  var heap = Heap(65_536, registers: 3)
  heap.new_list(kept)
  for _ in 0..entries { add_entry(edit heap) }
  heap
}

fn time_access(form: Str, entries: Int) fails Problem {
  var heap = heap_with(entries)
  heap.load(item, kept, 0)
  heap.load(other, item, 6)
  count = 50_000_000
  time("read a field, {form}", count, () => {
    var sum = 0
    for n in 0..count { sum += heap.get(item, 7 - (n & 2)) }
    sum
  })

  time("read and write an item, {form}", count, () => {
    for n in 0..count { heap.set(other, n & 3, :int(heap.get(other, 5) ^ (n & 7))) }
    heap.get(other, 0)
  })
}

// Each round doubles an object, cuts it back and copies it.
fn time_cutting(kind: Str, take heap: Heap) fails Problem {
  size = heap.size(item)
  time("insert, remove and slice a {kind} of {size}", 20_000, () => {
    for _ in 0..20_000 {
      heap.insert(item, 1, item)
      heap.remove(item, 1, 1 + size)
      heap.slice(item, item, 0, size)
    }

    heap.report.of(:compact).runs
  })
}

// Mostly empty records leave 45 bytes free, which is room for two of the new ones.
fn time_crowded(margin: u16) fails Problem {
  var heap = Heap(65_536, registers: 3)
  heap.set_margin(margin)
  heap.new_list(kept, 0, spare: 1023)
  for _ in 0..1023 {
    heap.new_record(item, 14)
    heap.set(item, 0, :int(1))
    heap.push(kept, :from(item))
  }

  time("allocate, heap nearly full, margin {margin}", 20_000, () => {
    for _ in 0..20_000 { heap.new_record(item, 4) }
    heap.report.of(:compact).runs
  })
}

fn main() {
  time_access("full size", 10)
  time_access("packed or narrow", 2000)

  var heap = heap_with(400)
  time("allocate a record, heap half live", 20_000_000, () => {
    for _ in 0..20_000_000 { heap.new_record(item, 4) }
    heap.report.of(:compact).runs
  })

  time("push, in lists of 100, heap half live", 20_000_000, () => {
    for _ in 0..200_000 {
      heap.new_list(other)
      for n in 0..100 { heap.push(other, :int(n)) }
    }

    heap.report.of(:compact).runs
  })

  full = heap_with(800)
  time("compact a heap that's all live", 5000, () => collect_copies(full, 5000, 0))
  time("trim, narrow and pack all of it", 5000, () => collect_copies(full, 5000, 35_000))
  time("add an entry, from empty until refused", 100 * fill_up(), () => {
    var total = 0
    for _ in 0..100 { total += fill_up() }
    total / 100
  })

  for size in [2000, 20_000] {
    var fresh = Heap(65_536, registers: 3)
    fresh.new_text(item, "x".repeat(size))
    time_cutting("text", fresh)
    fresh.new_list(item, u32(size / 4))
    time_cutting("list", fresh)
  }

  for margin in [u16(0), 2048, 65_535] { time_crowded(margin) }
}

fn collect_copies(heap: Heap, count: Int, room: u32) -> Int fails Problem {
  var free_bytes = 0
  for _ in 0..count {
    var trial = copy heap
    trial.collect(room)
    free_bytes = trial.free_bytes()
  }

  free_bytes
}

fn fill_up() -> Int fails Problem {
  var heap = heap_with(0)
  loop {
    add_entry(edit heap) catch :out_of_memory(_) { return heap.size(kept) }
  }
}
