# belt
This package is a garbage-collected heap for a script interpreter that has only a few dozen kilobytes, up to 64 KiB. When freeing garbage doesn't make enough room, it stores the surviving objects in smaller forms, and it refuses a call only when nothing more can be shrunk. A script reads the same values whichever form an object has, and a call that fails changes nothing.

## Getting started
A heap holds three kinds of object. A *list* has any number of items and a *record* has a fixed number of fields, each of which holds an integer or refers to another object. A *text* is a changeable run of bytes, in any encoding.

You reach objects through *registers*, which are numbered slots that each hold an integer or an object. An object lives for as long as a register leads to it, and you never see its address, so there are no pointers to go stale. When you're done with a register, clear it with `assign(register, :int(0))`, so that what it held can be freed.

Make a project, and add the package to it:

    stet new gadget tool empty
    cd gadget
    stet add PATH/TO/THIS/FOLDER local/belt

Then put this in src/main.stet, and run it with `stet run`. It fits 900 readings in 1,024 bytes, is refused a write that would double their size, and prints a report of what the collector did.

```stet
import local/belt { Heap, Register }

const readings = Register(0)
const probe = Register(1)

fn main() {
  var heap = Heap(1024, registers: 2)
  heap.new_list(readings)
  heap.new_record(probe, 4)
  heap.set(probe, 0, :from(readings))

  // At four bytes each, these wouldn't fit.
  for n in 0..900 { heap.push(readings, :int(n % 100)) }

  heap.set(readings, 0, :int(1000)) catch problem { Console.print("{problem}") }
  Console.print("{heap.get(readings, 0)} to {heap.get(readings, 899)}")
  Console.print("{heap.report}")
}
```
```text
out of memory by 800 bytes
0 to 99
stage           runs     reshaped  bytes saved       undone
compact            2            0            7            0
trim               1            0            0            0
narrow             1            1          741            0
pack               0            0            0            0
```

## How it makes room
A call that doesn't fit in the free bytes starts a *collection*, which goes through these stages only as far as it has to. An object grows again when a write needs that.

| Stage | What it does, on top of the stages above it | What undoes it |
|-|-|-|
| `compact` | Frees what no register can reach | |
| `trim` | Takes away lists' and texts' spare capacity, which is room for items that they don't have yet | A push or an insert that needs more |
| `narrow` | Stores a list of small integers in cells of one or two bytes, instead of four | A write that the cells can't hold |
| `pack` | Leaves the zero fields out of *idle* records, which are those that no register holds | A write that isn't 0 to a field that was left out, if the whole record fits |

If packing the idle records isn't enough, pack takes the held ones too, as a *last resort*. If even that wouldn't make room, the call fails with `:out_of_memory(n)`, where `n` is how many bytes were missing.

A packed record that has no room to unpack grows by just the field that's written. So a write to one is never short by more than 4 bytes.

The report has a row for each stage, which says how often it ran, how many objects it reshaped, how many bytes that saved, and how often writes undid it.

## A second example: a log
An insert happens whole or not at all, so this log never holds half a line. It drops its oldest line when it's full, but refuses a line that can never fit, and then stays as it was.

```stet
import local/belt { Heap, Problem, Register }

const log = Register(0)
const line = Register(1)

// If there's no room, the shortfall is for the whole job, and the line takes no bytes.
fn append(edit heap: Heap, words: Str) fails Problem {
  text = "{words}\n"
  heap.new_text(line, text) catch :out_of_memory(missing) {
    // The log's copy of it needs room too.
    fail :out_of_memory(missing + text.size)
  }

  heap.insert(log, heap.size(log), line) catch problem {
    heap.assign(line, :int(0))
    fail problem
  }

  heap.assign(line, :int(0))
}

fn drop_oldest(edit heap: Heap) fails Problem {
  var end = 0
  while heap.get(log, end) != '\n' { end += 1 }
  heap.remove(log, 0, end + 1)
}

fn add_line(edit heap: Heap, words: Str) fails Problem {
  loop {
    append(edit heap, words) catch :out_of_memory(missing) {
      // Drop nothing for a line that wouldn't fit in an empty log.
      if missing > heap.size(log) { fail :out_of_memory(missing) }
      drop_oldest(edit heap)
      continue
    }

    return
  }
}

fn main() {
  var heap = Heap(128, registers: 2)
  heap.new_text(log, "")
  for cell in 1..=12 { add_line(edit heap, "cell {cell}: 3.71 V, 24 °C") }

  var buffer = [u8(0); 128]
  count = heap.read_text(log, 0, edit buffer)
  Console.print(buffer[..count].utf8_lossy().trim_end())
}
```
```text
cell 10: 3.71 V, 24 °C
cell 11: 3.71 V, 24 °C
cell 12: 3.71 V, 24 °C
```

## The calls
| Call | What it does |
|-|-|
| `Heap(bytes, registers)` | Makes a heap, with at least one register. No other call in this table asks the host for memory. |
| `new_list(into, size, spare)` | Puts a list of zeros in a register. The size and the spare capacity are optional. |
| `new_record(into, fields)` | Puts a record of up to 255 zero fields in a register. |
| `new_text(into, bytes)` | Puts a copy of the host's bytes in a register. `get`, `load`, `set`, `push`, `pop` and `size` treat it as a list of integers. |
| `get(object, index)` | Reads an item or a field that's an integer. |
| `load(into, object, index)` | Reads any item or field into a register. |
| `set(object, index, value)` | Writes `:int(n)`, or `:from(register)` for whatever a register holds. |
| `push(list, value)`, `pop(into, list)` | Adds or removes a list's or a text's last item. |
| `slice(into, source, start, end)` | Puts a range of a list or a text in a register, as a new object. Objects among the items are shared. |
| `insert(target, at, source)` | Puts all of a list's or a text's items before position `at` of one of the same kind, which may be itself. Its size as `at` appends. |
| `remove(object, start, end)` | Drops a range of a list or a text, and closes the gap. It never collects or runs out of memory. |
| `read_text(text, start, buffer)` | Copies bytes from `start` to the front of the host's buffer, as many as both allow, and returns the count. |
| `compare(a, b)` | Gives -1, 0 or 1 for two texts, by their first differing byte. A prefix comes first. |
| `assign(into, value)` | Sets a register. Use `:int(0)` to let go of an object. |
| `integer(register)`, `shape(register)` | Returns the integer in a register, or the present form of its object. |
| `size(object)`, `is_same(a, b)` | Counts items or fields, and says whether two registers hold the same object or integer. |
| `collect(room)`, `free_bytes()` | Collects now, leaving at least that many bytes free, or says how many are free. |
| `set_margin(bytes)`, `margin()` | Sets or reads the margin, from 0 to 65,535, which is the extra room that a collection aims for (see below). Setting it changes nothing else, and doesn't collect. |
| `report.of(stage)` | Gives one row of the report as numbers. |

A range includes `start` and excludes `end`. A script's mistakes fail with a `Problem`, such as `:wrong_kind(expected, found)`, `:out_of_range(index)`, `:not_a_byte(n)`, or from `pop`, `:empty` for a list and `:empty_text` for a text. Naming a register that the heap doesn't have panics.

Integers run from -2,147,418,112 to 2,147,483,647, since the rest of the 32 bits' values are references. `:int(n)` panics in your own code if `n` is outside that range, and gives no `Problem`, so check a script's with `Number.of(n)` first. A text's bytes run from 0 to 255.

## Sizes
| What | Its bytes |
|-|-|
| A register | 4 |
| A list | 7, and 4, 2 or 1 for each item of its capacity |
| A text | 7, and 1 for each byte of its capacity |
| A record | 4, and 4 for each field |
| A packed record | 4, 1 for every 8 fields, and 4 for each field that's stored |

There's no handle table or mark stack. Only the report's counters and a few words are kept outside the heap's bytes.

## The margin
A heap that's nearly full can slow to a crawl, because compacting keeps freeing just enough for the call in hand. The *margin* asks each collection for more room than that. After `set_margin(bytes)`, a collection aims to leave that many bytes free, or half of what packing the idle records would leave, rounded down, whichever is less. Both are counted on top of what the call needs. It uses the gentlest stage that leaves that much. A new heap's margin is 0.

In 24 KB with 383 mostly empty records, 10,000 small allocations take 4,999 collections. With a margin of 2,048, the first collection packs the records, and the same work takes 11.

The margin reserves nothing:
- It never starts a collection. A call that fits in the free bytes uses them, and `free_bytes()` counts them all.
- A list's or a text's spare capacity as it grows, and a record that's unpacked whole, may use its bytes straight after the collection.
- It never causes a refusal, or the packing of a record that a register holds. `:out_of_memory(n)` never counts it.

To choose one, multiply the bytes of a typical allocation by how many you want between collections. For 100 records of four fields, that's 2,000. If you don't know, start with a tenth of the heap. Then run your scripts and read the report:
- If compact's `runs` is high and the harsher stages seldom run, raise it.
- If `undone` keeps up with `reshaped`, objects are being shrunk only to grow again, so lower it.
- Past half of what packing would leave, a larger one changes nothing. If it still crawls there, use a larger heap.

## Spare capacity, and where a heap can still crawl
A full list or text grows by about half. If the last collection kept more bytes than it left free, that's scaled down by the same ratio, so that many can grow in turn without taking each other's room. In 64 KiB, filling 64 texts of 800 bytes in turn takes about 8 collections.

No rule can foresee a script's pushes, so expect many collections in these cases:
- **The heap is nearly full.** That includes one whose lists and records haven't been narrowed or packed yet, since a gentler stage is used for as long as it leaves the aim. A margin helps with that, and otherwise only a larger heap does.
- **Lists or texts that grow in turn are each too large to copy into the free bytes.** Then each growth collects. Filling 16 lists of 1,382 items in 24 KB takes 100 to 200 collections.
- **Such lists or texts grow while trimming leaves only just the margin,** and a harsher stage could free much more. Each push can then trim the others and collect, until they've grown enough for that stage to run. That can take hundreds or thousands of collections. If trim's `undone` keeps up with its `reshaped`, lower the margin.

Filling one object after another avoids the last two.

## The demo and the benchmark
demo/main.stet logs battery tests in 24 KB. The heap first fills at 123 entries, and ends up holding 500.

    stet build demo/main.stet -o tmp/demo && tmp/demo
    stet build bench/main.stet -o tmp/bench && tmp/bench

On one x86-64 machine, with a 64 KiB heap, a read takes about 5 ns. With the heap half live, a push takes 10 ns and an allocation 25 ns, including collections. Compacting 1,600 live objects takes 50 µs, and reshaping them all takes 130 µs. Doubling a text of 20,000 bytes, cutting it back and copying it takes 2 µs. A heap that's almost full collects on most allocations, unless a margin lets a harsher stage relieve it. In the benchmark, that takes an allocation from 16 µs to about 20 ns.

## What's proved
The compiler proves five main promises, for every heap and every sequence of calls.

1. **Objects read the same in every form, and nothing that can be reached is lost.** Each call reads or changes the heap just as it would plain lists, records and texts that never moved or shrank.
2. **A call that fails changes nothing.** Every byte stays as it was, and so does the report.
3. **Nothing is refused while some stage could make room.** A valid call fails only with `:out_of_memory(n)`, and `n` is exactly what the last resort would still lack. The margin plays no part in that.
4. **A harsher stage runs only when the gentler ones would leave too little room** for the call and for what the margin aims for. A record that a register holds is packed only by a call that would otherwise be refused, though a register that the call is replacing no longer counts as holding it.
5. **No reshaping makes an object larger,** and a harsher stage never leaves one larger than a gentler stage would.

### The finer points
These are proved too. The claims are in belt.stet, texts.stet, cutting.stet and heap/, and terms.stet and heap/spec/ define their words.
- A call other than `collect` collects only if the free bytes are too few for it, and then just once. A write that the object's form can hold, or a valid `remove`, never collects and is never refused. To grow without a collection, an object needs free bytes for a whole copy, unless it's the last in the heap. After a collection, it needs only the bytes that it grows by.
- A collection keeps just what the registers can reach, with no gaps, and each of its stages takes all that it can. The last resort leaves each object a size that depends only on what it holds, and on any write that's waiting on it.
- A write to a packed record is never refused while 4 bytes are free, and unpacks the record whole if it has to grow and that fits. An insert into a text is never refused while there's a free byte for each that it adds.
- A collection adds the right runs and savings to the report. Each stage is credited with just the bytes that it frees, and narrowing also with what it saves on a new list's or a slice's items.
- `read_text` gives a text's bytes and leaves the rest of the buffer alone, and `compare` orders two texts by their bytes. Each kind of mistake in a script fails with its own `Problem`.
- The heap's size never changes, and no call in the table but the first allocates from the host. Only `set_margin` changes the margin.
- Every call ends, and no index, sum or conversion in it can fail. It always panics if it names a register that the heap doesn't have. Otherwise it can panic only if `Heap(…)` is given sizes that it doesn't allow, or a total in the report passes 2^63. That doesn't cover making a call's arguments, such as `:int(n)`.

A project that adds the package proves these rules again, because the last one rests on the others. That takes about a minute on four cores the first time. The bookkeeping that the proofs use takes no memory or time when the program runs.

## What's only tested
- Calls that all succeed in one heap also succeed in any larger heap with the same registers, and with any margin. To test that, random scripts run in two heaps. The larger has to take the same calls, and lack exactly that many fewer bytes for the rest.
- Tests check the form that a new object, a slice or a grown list or text has, and how much spare capacity it gets. They also check the exact `free_bytes()` after such a call, and how much of the margin is left.
- Tests check the report's `reshaped` and `undone` counts, and that nothing but a collection changes its other numbers. They also check its text, and the problems' messages.
- tests/crawling.tests limits how many collections some demanding scripts take.

That each call takes linear time is neither proved nor tested. The benchmark times cutting and joining at two sizes.

Random scripts run on both the heap and a plain model (tests/model.tests), which works out every form, the free bytes and the report by itself. After each step, the test reads all that can be reached through the public calls, and compares it, the whole report and the exact problem of a call that fails.

To check all this yourself, run `stet prove --thorough` and `stet test --thorough --scripts` in this folder. The second also runs the examples above. `sh slow/import.sh` adds the package to a new project, and runs and proves each example there.
