# Reviews

## 2027-01-08, at 46960e6
The heap gave no wrong answer, lost nothing and didn't panic. One bug is a slowdown, and the other is in an example.

### What I tried
- 3 million random calls from a project that adds the package, against a second model. After each, I compared the answer or the problem, the free bytes, the registers' forms and the whole report. They covered every call, heaps of 4 to 65,536 bytes, 1 to 16,384 registers, changing margins, exact fits, the edges of each cell width, extreme positions, cycles, and an object sliced or inserted into itself. There were 168,000 collections and 258,000 refusals, and all agreed. That project also proves.
- A chain of 8,190 records that fills the largest heap to the byte, a list of 2^32 - 1 items, and a text of 10 MB.
- The same scripts with only the margin changed, README.md's log with long lines, the demo and the benchmark.

### Bugs
**1. The recommended margin can cause the crawl that it's meant to cure.**

Input: `Heap(65536, registers: 3)`, `set_margin(6553)`, which is README.md's "tenth of the heap", and `new_list(c, 0, 2400)`. Push 2,400 records of four fields to c, with every field 1. Then do this 1,000 times: `new_text(a, "")`, `new_text(b, "")`, and 3,000 rounds of `push(a, :int(65))`, `push(b, :int(66))`. What's live never comes within 1,900 bytes of filling the heap.

| Heap | Records | Times × rounds | Margin | Collections | Time |
|-|-|-|-|-|-|
| 65,536 | 2,400 | 1,000 × 3,000 | 0 | 4,000 | 0.24 s |
| 65,536 | 2,400 | 1,000 × 3,000 | 6,553 | 738,482 | 92 s |
| 24,576 | 880 | 100 × 1,200 | 0 | 399 | 0.015 s |
| 24,576 | 880 | 100 × 1,200 | 2,048 | 31,538 | 1.4 s |

Right answer: about as few collections as with no margin, since the ticket adds the margin to stop a nearly full heap from crawling.

What it did: in the second row, one push in eight collects. Pack runs 737,483 times, and 736,482 of the 737,482 trims are undone. Every call succeeds.

This follows NOTES.md's answer to its open question, about when no stage leaves the margin, and README.md does say to lower the margin for such a report. I count it because that answer was chosen to avoid a crawl in the fullest heap, and here it makes one where a margin of 0 has none. The owner should see these numbers before settling the question.

**2. README.md's log example loses its lines to a line that it then refuses.**

Input: run the example, which leaves three lines (72 bytes) in the log, and call `add_line` with 82 bytes.

Right answer: it fails and keeps the three lines. No line over 52 bytes can ever fit, and the example says "Give up once dropping all that's left wouldn't help".

What it did: it dropped all three, and then failed with "out of memory by 60 bytes". Lines of 90 and 105 bytes also empty the log, 60 loses two lines and 53 loses one, while 106 loses none. In a heap of 1,024 bytes, a refused line of 1,000 erases a log of 961. Where lines are lost, the refused one also stays in the `line` register, using the room. Each of the heap's own calls is right, but callers will copy this example.

### For the owner to decide
These are documented, but could hurt a user.
- **A record that a register holds is never packed, even to avoid a refusal.** In `Heap(1100, registers: 3)`, after `new_record(a, 255)`, `new_record(b, 20)` fails with "out of memory by 20 bytes", though a holds 1,020 bytes of zeros. With that record in a list instead, it succeeds and leaves 957 free.
- **Shortening a text with `slice` can run out of memory.** With a text of 100 bytes in `Heap(128, registers: 2)`, `slice(a, a, 0, 10)` fails by 4 bytes. `remove` does that job and never runs out.
- **The lowest 65,536 values of a 32-bit integer panic in the host,** unless it checks them with `Number.of`. `assign(a, :int(n))` builds with any `Int`, and stops the program when a script's n is -2,147,483,648. That's 0x80000000, a likely bit mask on a gadget.
