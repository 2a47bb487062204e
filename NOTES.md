# Notes

## Open questions about the spec
None.

## Rules that must always hold
1. Every object reads the same in any of its forms, and nothing that a script can still reach is lost.
2. A collection never uses a harsher stage when a gentler one leaves what it aims for.
3. No reshaping makes an object larger.
4. A write or an allocation that can't find room fails without changing anything.
5. Nothing is refused while some stage could make room for it, whatever the margin.
6. The heap lives in the bytes that it was given. Collecting takes no more.
7. A write to a packed record is never refused while some stage could make room for its least form, which is defined below.
8. After a write, every other field and every other object reads as it did before.
9. An insert or a slice happens whole, or fails and changes nothing. It runs out of memory only if no stage could make room, and says exactly by how much.
10. A text reads back byte for byte, through any collection.
11. With a margin of 0, a collection uses the gentlest stage that makes room for the call.
12. Calls that all succeed in one heap also succeed in any larger heap with the same registers, and with any margin.
13. A record that a register holds is packed only by a call that would otherwise be refused.

## Other rules
- A collection aims for the margin, or for half of what packing the idle records would leave, rounded down, whichever is less. Both are counted on top of what the call needs. A shortfall never counts either.
- A record is idle while no register holds it. When packing the idle records can't make room, pack also takes every record that a register holds, including a packed one that the call is writing to, but never a new one. The report counts them under pack, and a shortfall is what's missing with them packed.
- An integer array is any list that holds only integers.
- A write that the object's present form can hold is made in place.
- A stage is applied to every survivor that it can shrink, and not just to enough of them.
- A new list is reshaped by the collection that makes room for it, so it may start narrow, or without the spare capacity that was asked for.
- What a register holds doesn't count as live while a new object is being made for that register, unless it's a slice's source.
- Narrow cells are signed, so 200 takes two bytes. A list widens only as far as a write needs.
- An empty list isn't narrowed, unless a push or an insert into it is waiting for the room. So an empty slice keeps the width that its source had.
- A record is packed only if that saves a byte, and may be packed again once more of its fields are 0.
- Writing an object, or an integer other than 0, to a field that was left out needs room only for the record's least form. That's the packed form with this field stored too, which is 4 bytes larger, or the whole record if that form would be no smaller. If the write's own collection packs the record again, that's the form that it grows from.
- Such a write collects only if there's no room for the least form, and then chooses its stage by that room and its aim. If no stage makes that room, the shortfall is what that form lacks, which is at most 4 bytes.
- Once there's that room, the record is unpacked whole if the whole record fits there too, which counts as packing undone. Otherwise it takes its least form, which undoes nothing in the report.
- A full list or text that's pushed to gets half its size, and three items more, as spare capacity, but never over half of the free bytes. If the last collection kept more bytes than it left free, the half of its size is scaled down by that ratio. The registers count as kept, and a new heap counts as just collected.
- Trimming is credited only with bytes that it frees. A new list that does without its spare capacity counts as trimmed, but that saves no bytes.
- Narrowing is credited with the bytes that it frees and with a new list's or a slice's items, but not with items that are pushed or inserted later.
- Each widening counts as one undoing, so a list that goes from one byte to two and then to four is undone twice. One insert undoes each stage once at most.
- A text is trimmed, and counts in the report, as a list does. It's never narrowed, widened or packed.
- A new text or a slice has no spare capacity. A list's slice has the cells that its source had before the call, unless the collection that makes room for it narrows it, as far as its own items allow.
- An insert that the target's form can't hold needs room only for the least form: enough capacity, and the target's cells widened as far as the source's values need. If its capacity grows, it gets the spare that a push reaching that size would.
- Inserting an empty source, or removing an empty range, changes nothing, but its kinds and positions are still checked.
- `remove` leaves the capacity and the width as they were, and a trimmed object still counts as trimmed.
- `read_text` leaves the rest of the buffer alone.
- A call checks its objects' kinds in argument order, then positions, then the value, then room. It names the first bad position.
- A wrong kind reads "expected X, but found Y". X names each kind that would do there, in the order list, record, text. An `insert` into an integer or a record says "expected a list or a text", whatever its source is.
- A `pop` with nothing to take says "the list is empty" or "the text is empty".
- The report's savings are running totals, from which an undoing takes nothing. `runs` counts the collections that included a stage. A refused call isn't counted anywhere.
