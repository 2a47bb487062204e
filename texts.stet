// The calls that are only for texts.
part of belt

// Puts a copy of the host's bytes in a register, as a text with no spare capacity.
pub fn Heap.new_text(edit self, into: Register, bytes: [u8]) fails Problem {
  spec wanted = Shape.text(TextShape { size: bytes.size, capacity: bytes.size })
  claim never allocates
  claim @has(into)
  claim if succeeds {
    @graph() == (old self).graph().with_new_in(Int(into), :text, as_items(bytes))
      and @has_made_gently(old self, into, wanted)
  }

  claim if fails problem { (old self).cannot_make(into, wanted, problem) }

  address = @allocate(into, :text(TextShape { size: bytes.size, capacity: bytes.size }))
  spec blank = @memory
  layout.write_bytes(edit @memory, address, bytes)
  proof object_is_rewritten(@chart, blank, @memory, address, as_items(bytes))
  @chart = proof_only(@chart.with_object(address, object_at(@memory, address), as_items(bytes)))
}
