# Notes

## Open questions about the spec
None.

## Rules that must always hold
1. Every object reads the same in any of its forms, and nothing that a script can still reach is lost.
2. A harsher stage is used only when the gentler ones would leave too little room.
3. No reshaping makes an object larger.
4. A write or an allocation that can't find room fails without changing anything.
5. Nothing is refused while some stage could make room for it.
6. The heap lives in the bytes that it was given. Collecting takes no more.
7. A write to a packed record is never refused while some stage could make room for its least form, which is defined below.
8. After a write, every other field and every other object reads as it did before.

## Other rules
- "Too little room" is less than the call in hand needs, with no margin.
- A record is idle while no register holds it.
- An integer array is any list that holds only integers.
- A write that the object's present form can hold is made in place.
- A stage is applied to every survivor that it can shrink, and not just to enough of them.
- A new list is reshaped by the collection that makes room for it, so it may start narrow, or without the spare capacity that was asked for.
- What a register holds doesn't count as live while a new object is being made for that register.
- Narrow cells are signed, so 200 takes two bytes. A list widens only as far as a write needs.
- An empty list isn't narrowed, unless a push onto it is waiting for the room.
- A record is packed only if that saves a byte, and may be packed again once more of its fields are 0.
- Writing an object, or an integer other than 0, to a field that was left out needs room only for the record's least form. That's the packed form with this field stored too, which is 4 bytes larger, or the whole record if that form would be no smaller.
- Such a write collects only if there's no room for the least form, and then at the gentlest stage that makes that room. If none does, the shortfall is what that form lacks, which is at most 4 bytes.
- Once there's that room, the record is unpacked whole if the whole record fits there too, which counts as packing undone. Otherwise it takes its least form, which changes nothing in the report.
- A full list grows by about half when it's pushed to, but takes at most half of the free bytes as spare capacity.
- Trimming is credited only with bytes that it frees. A new list that does without its spare capacity counts as trimmed, but that saves no bytes.
- Narrowing is credited with the bytes that it frees and with a new list's items, but not with items that are pushed later.
- Each widening counts as one undoing, so a list that goes from one byte to two and then to four is undone twice.
- `push` and `pop` fail with `:integer_for_list` on an integer, and `:not_a_list` on a record. `:not_an_object` is only for calls that take either a list or a record.
- The report's savings are running totals, from which an undoing takes nothing. `runs` counts the collections that included a stage. A refused call isn't counted anywhere.
