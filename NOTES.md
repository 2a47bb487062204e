# Notes

## Open questions about the spec
- **When is a record idle?** The spec doesn't say. Here it's idle while no register holds it. "Not written since the last collection" would make a heap that's full of fresh records refuse an allocation that packing could serve. The cost is that a record which was left in a scratch register is never packed, so one of 255 zeros can hold on to 988 bytes while a call is refused by 28.
- **Does every write widen?** "Objects widen again when written" is taken to mean a write that the smaller form can't hold. Any other write is made in place, so it needs no memory and can't be refused.
- **How far does a packed record widen?** Here it's unpacked whole, so a write to one field of 255 can be refused with 960 bytes free. Storing just that field would take 4 bytes, but the record would then have to grow for each new field.
- **What's an integer array?** Any list that holds only integers. A script doesn't have to declare one.
- **How little room is "too little"?** Less than the call in hand needs, with no margin. So a nearly full heap collects often before it turns to a harsher stage.
- **What has narrowing saved?** Here it's the bytes that it frees, and what it saves on a new list's items, which can be more than the heap's size. Items that are pushed onto a narrow list later aren't counted. The alternatives are to count only freed bytes, or every narrow cell.
- **Can one narrowing be undone twice?** Here each widening counts, so a list that goes from one byte to two and then to four shows as reshaped once and undone twice. The alternative is to count only its return to four bytes.

## Rules that must always hold
1. Every object reads the same in any of its forms, and nothing that a script can still reach is lost.
2. A harsher stage is used only when the gentler ones would leave too little room.
3. No reshaping makes an object larger.
4. A write or an allocation that can't find room fails without changing anything.
5. Nothing is refused while some stage could make room for it.
6. The heap lives in the bytes that it was given. Collecting takes no more.

## Other rules
- A stage is applied to every survivor that it can shrink, and not just to enough of them.
- A new list is reshaped by the collection that makes room for it, so it may start narrow, or without the spare capacity that was asked for.
- What a register holds doesn't count as live while a new object is being made for that register.
- Narrow cells are signed, so 200 takes two bytes. A list widens only as far as a write needs.
- An empty list isn't narrowed, unless a push onto it is waiting for the room.
- A record is packed only if that saves a byte, and may be packed again once more of its fields are 0. It's unpacked whole.
- A full list grows by about half when it's pushed to, but takes at most half of the free bytes as spare capacity.
- A new list that does without its spare capacity counts as trimmed, but that saves no bytes in the report.
- The report's savings are running totals, from which an undoing takes nothing. `runs` counts the collections that included a stage. A refused call isn't counted anywhere.
