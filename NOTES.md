# Notes

## Rules that must always hold
1. Whatever a script can still reach reads as it was last written, and a text does so byte for byte. No change of form, no collection and no write to another field or object alters it.
2. A collection uses the gentlest stage that leaves what it aims for. With a margin of 0, that's just room for the call.
3. No reshaping makes an object larger.
4. A call happens whole, or fails and changes nothing. Whatever the margin, it runs out of memory only if no stage could make room for the least form that it needs, and it says exactly by how much.
5. A record that a register holds is packed only by a call that would otherwise be refused.
6. Calls that all succeed in one heap also succeed in any larger heap with the same registers, and with any margin.
7. The heap lives in the bytes that it was given. Collecting takes no more.

## Other rules

### Collecting
- A stage is applied to every survivor that it can shrink, and not just to enough of them. So the last resort takes every held record, including a packed one that the call is writing to.
- Narrowing applies to any list that holds only integers. Its cells are signed, so 200 takes two bytes.
- An empty list isn't narrowed, unless a push or an insert into it is waiting for the room.
- A record is packed only if that saves a byte, and may be packed again once more of its fields are 0.

### New objects
- A new record always starts whole, and a new text or a slice has no spare capacity. A list's slice has the cells that its source had before the call.
- A new list or slice is reshaped by the collection that makes room for it. So it may start as narrow as its own items allow, or without the spare capacity that was asked for.
- What a register holds doesn't count as live while a new object is being made for that register, unless it's a slice's source.

### Writing
- A write or an insert is made in place if the object's form can hold it. Otherwise it needs room only for the object's least form, and that room decides whether it collects, the stage and any shortfall. For a list or a text, that form has just enough capacity, and a list's cells are widened only as far as the new values need.
- A packed record's least form also stores the field that's written, or is the whole record if that's no larger. If the write's own collection packs the record again, it grows from that form. It's unpacked whole if that fits where the least form would go.
- A list or a text whose capacity grows gets half its new size, and three items more, as spare capacity, but never over half of the free bytes. Only the half of its size is scaled down as README.md describes. For that ratio, the registers count as kept, a new heap counts as just collected, and a refused call isn't a collection.
- `remove` leaves the capacity and the width as they were, and a trimmed object still counts as trimmed.
- Inserting an empty source, or removing an empty range, changes nothing, but its kinds and positions are still checked.

### The report
- Savings are running totals, from which an undoing takes nothing. `runs` counts the collections that included a stage.
- A new list that does without its spare capacity counts as trimmed, but that saves no bytes.
- Narrowing is credited with what it saves on a new list's or a slice's items, but not on items that are pushed or inserted later.
- Each widening counts as one undoing, so a list that goes from one byte to two and then to four is undone twice. One insert undoes each stage once at most, and a record that grows but stays packed undoes nothing.

### Problems
- A call checks its objects' kinds in argument order, then positions, then the value, then room. It names the first bad position.
- A wrong kind reads "expected X, but found Y". X names each kind that would do there, in the order list, record, text. An `insert` into an integer or a record says "expected a list or a text", whatever its source is.
- A `pop` with nothing to take says "the list is empty" or "the text is empty".
