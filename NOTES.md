# Notes

## Open questions about the spec
- **When is a record idle?** The spec doesn't say. Here it's idle while no register holds it. "Not written since the last collection" would make a heap that's full of fresh records refuse an allocation that packing could serve.
- **Does every write widen?** "Objects widen again when written" is taken to mean a write that the smaller form can't hold. Any other write is made in place, so it needs no memory and can't be refused.
- **What's an integer array?** Any list that holds only integers. A script doesn't have to declare one.
- **How little room is "too little"?** Less than the call in hand needs, with no margin. So a nearly full heap collects often before it turns to a harsher stage.

## Rules that must always hold
1. Every object reads the same in any of its forms, and nothing that a script can still reach is lost.
2. A harsher stage is used only when the gentler ones would leave too little room.
3. No reshaping makes an object larger.
4. A write or an allocation that can't find room fails without changing anything.
5. Nothing is refused while some stage could make room for it.
6. The heap lives in the bytes that it was given. Collecting takes no more.
