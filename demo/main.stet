// A battery tester logs cells in a 24 KB heap until it's full, and then goes back to correct a few.
import belt { Heap, Problem, Register, Stage }

const log = Register(0)
const entry = Register(1)
const samples = Register(2)

// An entry has these fields, and nine counters for faults that seldom happen.
const serial_field = 0
const samples_field = 1
const overheated_field = 2
const field_count = 11

const samples_per_cell = 20

// How many millivolts a cell has dropped after some minutes under load.
fn voltage_drop(serial: Int, minute: Int) -> Int { minute * (3 + serial % 5) }

fn log_cell(edit heap: Heap, serial: Int) fails Problem {
  heap.new_list(samples)
  for minute in 0..samples_per_cell { heap.push(samples, :int(voltage_drop(serial, minute))) }
  heap.new_record(entry, field_count)
  heap.set(entry, serial_field, :int(serial))
  heap.set(entry, samples_field, :from(samples))
  heap.push(log, :from(entry))
}

fn fill(edit heap: Heap) fails Problem {
  loop {
    (logged, before) = (heap.size(log), heap.report)
    log_cell(edit heap, logged + 1) catch problem {
      Console.print("cell {logged + 1} is refused: {problem}")
      return
    }

    for stage in Stage.all {
      if before.of(stage).runs == 0 and heap.report.of(stage).runs > 0 {
        Console.print("cell {logged + 1} is the first to need {stage.name}")
      }
    }
  }
}

// Each of these three writes can undo one stage.
fn record_retest(edit heap: Heap, position: Int) fails Problem {
  heap.load(entry, log, position)
  heap.load(samples, entry, samples_field)
  heap.set(entry, overheated_field, :int(1))
  heap.set(samples, samples_per_cell - 1, :int(40_000))
  heap.push(samples, :int(0))
}

fn check_log(edit heap: Heap) fails Problem {
  for position in 0..heap.size(log) {
    heap.load(entry, log, position)
    heap.load(samples, entry, samples_field)
    serial = heap.get(entry, serial_field)
    for minute in 0..samples_per_cell {
      if heap.get(samples, minute) != voltage_drop(serial, minute) { panic("a sample has changed") }
    }
  }

  Console.print("all {heap.size(log)} entries read back as they were written")
}

fn main() {
  var heap = Heap(24 * 1024, registers: 3)
  heap.new_list(log)
  fill(edit heap)
  check_log(edit heap)

  Console.print("\ndropping the last 10 entries, and retesting from the first")
  for _ in 0..10 { heap.pop(entry, log) }
  for position in 0..heap.size(log) {
    record_retest(edit heap, position) catch problem {
      Console.print("retest {position + 1} is refused: {problem}")
      break
    }
  }

  Console.print("\n{heap.report}")
}
