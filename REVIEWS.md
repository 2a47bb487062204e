# Reviews

## 2027-01-08, at 46960e6
The heap gave no wrong answer, lost nothing and didn't panic. One bug is a slowdown, and the other is in an example.

### What I tried
- 3 million random calls from a project that adds the package, against a second model. After each, I compared the answer or the problem, the free bytes, the registers' forms and the whole report. They covered every call, heaps of 4 to 65,536 bytes, 1 to 16,384 registers, changing margins, exact fits, the edges of each cell width, extreme positions, cycles, and an object sliced or inserted into itself. There were 168,000 collections and 258,000 refusals, and all agreed. That project also proves.
- A chain of 8,190 records that fills the largest heap to the byte, a list of 2^32 - 1 items, and a text of 10 MB.
- The same scripts with only the margin changed, README.md's log with long lines, the demo and the benchmark.

### Bugs
**1. The recommended margin can cause the crawl that it's meant to cure.**

Input: `Heap(65536, registers: 3)`, `set_margin(6553)`, which is README.md's "tenth of the heap", and `new_list(c, 0, 2400)`. Push 2,400 records of four fields to c, with every field 1. Then do this 1,000 times: `new_text(a, "")`, `new_text(b, "")`, and 3,000 rounds of `push(a, :int(65))`, `push(b, :int(66))`. What's live never comes within 1,900 bytes of filling the heap.

| Heap | Records | Times × rounds | Margin | Collections | Time |
|-|-|-|-|-|-|
| 65,536 | 2,400 | 1,000 × 3,000 | 0 | 4,000 | 0.24 s |
| 65,536 | 2,400 | 1,000 × 3,000 | 6,553 | 738,482 | 92 s |
| 24,576 | 880 | 100 × 1,200 | 0 | 399 | 0.015 s |
| 24,576 | 880 | 100 × 1,200 | 2,048 | 31,538 | 1.4 s |

Right answer: about as few collections as with no margin, since the ticket adds the margin to stop a nearly full heap from crawling.

What it did: in the second row, one push in eight collects. Pack runs 737,483 times, and 736,482 of the 737,482 trims are undone. Every call succeeds.

This follows NOTES.md's answer to its open question, about when no stage leaves the margin, and README.md does say to lower the margin for such a report. I count it because that answer was chosen to avoid a crawl in the fullest heap, and here it makes one where a margin of 0 has none. The owner should see these numbers before settling the question.

**2. README.md's log example loses its lines to a line that it then refuses.**

Input: run the example, which leaves three lines (72 bytes) in the log, and call `add_line` with 82 bytes.

Right answer: it fails and keeps the three lines. No line over 52 bytes can ever fit, and the example says "Give up once dropping all that's left wouldn't help".

What it did: it dropped all three, and then failed with "out of memory by 60 bytes". Lines of 90 and 105 bytes also empty the log, 60 loses two lines and 53 loses one, while 106 loses none. In a heap of 1,024 bytes, a refused line of 1,000 erases a log of 961. Where lines are lost, the refused one also stays in the `line` register, using the room. Each of the heap's own calls is right, but callers will copy this example.

### For the owner to decide
These are documented, but could hurt a user.
- **A record that a register holds is never packed, even to avoid a refusal.** In `Heap(1100, registers: 3)`, after `new_record(a, 255)`, `new_record(b, 20)` fails with "out of memory by 20 bytes", though a holds 1,020 bytes of zeros. With that record in a list instead, it succeeds and leaves 957 free.
- **Shortening a text with `slice` can run out of memory.** With a text of 100 bytes in `Heap(128, registers: 2)`, `slice(a, a, 0, 10)` fails by 4 bytes. `remove` does that job and never runs out.
- **The lowest 65,536 values of a 32-bit integer panic in the host,** unless it checks them with `Number.of`. `assign(a, :int(n))` builds with any `Int`, and stops the program when a script's n is -2,147,483,648. That's 0x80000000, a likely bit mask on a gadget.

## 2027-01-08, second review, at c77051d
The heap again gave no wrong answer, lost nothing and didn't panic. There's one new bug, a slowdown that needs no margin. The two above are still open.

### What I tried
- 6,000 programs with known answers, from a project that adds the package: a merge sort by `slice`, `remove` and `insert`, a trie of 255-field records, and sorting texts with many ties by `compare`. Heaps had 300 to 65,536 bytes, with and without a margin. 4,421 finished, all with the right answer, and the rest ran out of memory.
- Those programs in a development, plain, `--min` and release build, with the same answers and reports in each. The package's own tests pass as JavaScript, as Wasm and optimized, and `stet release` passes on it.
- The same script with only the heap's size changed, and a search of short scripts for one that a margin makes fail.
- From 1 to 128 lists or texts growing at once, a copied heap, and the largest arguments of `new_list` and `collect`.

### Bugs
**1. Many texts or lists that grow in turn crawl, with no margin, and with up to a quarter of the heap to spare.**

Input: `Heap(65536, registers: 3)` and `new_list(c, 0, 1500)`. Push 1,500 records of four fields to c, with every field 1. Then do this 1,000 times: `new_list(a, 64)`, store a new empty text in each of its items, and fill each text to 400 bytes by `load(b, a, i)` and `push(b, :int(65))`. The pushes go either to one text after another, or to all 64 in turn, as a logger with 64 channels would make them.

| Records | Times × bytes in a text | Bytes to spare at the end | Order | Margin | Collections | Time |
|-|-|-|-|-|-|-|
| 1,500 | 1,000 × 400 | 3,206 | one after another | 0 | 3,999 | 0.56 s |
| 1,500 | 1,000 × 400 | 3,206 | in turn | 0 | 1,893,064 | 100 s |
| 1,500 | 100 × 400 | 3,206 | in turn | 2,048 | 75,699 | 4.0 s |
| 0 | 100 × 800 | 13,606 | one after another | 0 | 299 | 0.06 s |
| 0 | 100 × 800 | 13,606 | in turn | 0 | 167,450 | 1.2 s |
| 0 | 100 × 740 | 17,446 | in turn | 0 | 52,172 | 0.41 s |
| 0 | 100 × 700 | 20,006 | in turn | 0 | 299 | 0.09 s |

Right answer: a similar time in either order, since the pushes and what's live at the end are the same. README.md warns of a crawl only in a heap that's nearly full, and offers the margin as its cure.

What it did: it took 180 times as long in turn, and every call succeeded. Margins of 256, 2,048 and 6,553 left at least 29% of the collections. A single fill takes only 0.1 s on this machine, so it's a long or repeated job, or a slow gadget, that would notice. Lists do it too: 16 that are pushed to in turn, up to 22,112 small integers in 24 KB, take 2,159 collections, where two lists take 11.

This looks like the first review's bug 1, but it happens with a margin of 0, so settling the open question won't end it.

### For the owner to decide
Both follow from the documented rule that a record in a register isn't packed, which the first review lists. Each call keeps the rules, but whether a whole script fits depends on whether a record happened to be packed before it was loaded. README.md suggests a larger heap and a margin, and doesn't warn that either can break a script that ran.
- **A larger heap can refuse a script that a smaller one runs.** With three registers: `new_list(a)`, `new_record(b, 255)`, `push(a, :from(b))`, `assign(b, :int(0))`, a new text of 100 bytes in c, `load(b, a, 0)`, and a new text of 900 bytes in c. It runs in heaps of 1,047 to 1,153 bytes, and is refused in every heap from 1,154 to 1,953. In 1,154 bytes it's "out of memory by 800 bytes".
- **So can a margin.** In `Heap(200, registers: 3)`: `new_list(a, 2)`, a new text of 10 bytes in b, then `new_record(b, 20)` and `set(a, i, :from(b))` for i of 0 and 1, `new_text(b, "")`, `load(c, a, 1)`, and a new text of 100 bytes in b. With a margin of 0 or 5 it runs, and leaves 45 bytes free. With 6 or 20, the last call is "out of memory by 25 bytes".
