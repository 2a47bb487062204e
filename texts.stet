// The calls that are only for texts.
part of belt

// Puts a copy of the host's bytes in a register, as a text with no spare capacity.
pub fn Heap.new_text(edit self, into: Register, bytes: [u8]) fails Problem {
  spec wanted = Shape.text(TextShape { size: bytes.size, capacity: bytes.size })
  claim never allocates
  claim @has(into)
  claim if succeeds {
    @graph() == (old self).graph().with_new_in(Int(into), :text, as_items(bytes))
      and @has_made_gently(old self, into, wanted, 1)
  }

  claim if fails problem { (old self).cannot_make(into, wanted, 1, problem) }

  address = @allocate(into, :text(TextShape { size: bytes.size, capacity: bytes.size }))
  spec blank = @memory
  layout.write_bytes(edit @memory, address, bytes)
  proof object_is_rewritten(@chart, blank, @memory, address, as_items(bytes))
  @chart = proof_only(@chart.with_object(address, object_at(@memory, address), as_items(bytes)))
}

// Copies a text's bytes from `start` to the front of the host's buffer, as many as both allow, and
// returns how many that was.
pub fn Heap.read_text(self, text: Register, start: Int, edit buffer: [u8]) -> Size fails Problem {
  spec items = @graph().items(Int(text))
  claim never allocates
  claim @has(text)
  claim if @kind_in(text) != :text {
    fails problem and problem == :wrong_kind(:text, @kind_in(text))
  } else if not 0 <= start <= items.size {
    fails :out_of_range(named) and named == start
  } else {
    succeeds
      and result == min(items.size - start, buffer.size)
      and as_items(buffer[..result]) == items[start..start + result]
      and buffer[result..] == (old buffer)[result..]
  }

  claim if fails { buffer == old buffer }

  bytes = @bytes_in(text)
  if not 0 <= start <= bytes.size { fail :out_of_range(start) }
  count = min(bytes.size - start, buffer.size)
  buffer[..count].copy_from(bytes[start..start + count])
  count
}

// Gives -1 if the first text comes before the second, 1 if it comes after, and 0 if they read the
// same. They're ordered by their first differing byte, and a prefix comes first.
pub fn Heap.compare(self, a: Register, b: Register) -> Int fails Problem {
  claim never allocates
  claim @has(a) and @has(b)
  claim if @kind_in(a) != :text {
    fails problem and problem == :wrong_kind(:text, @kind_in(a))
  } else if @kind_in(b) != :text {
    fails problem and problem == :wrong_kind(:text, @kind_in(b))
  } else {
    succeeds and any position: Int {
      decides_order(@graph().items(Int(a)), @graph().items(Int(b)), position, result)
    }
  }

  @check_register(b)
  first = @bytes_in(a)
  second = @bytes_in(b)
  same = first.common_prefix(second).size
  difference = if same < min(first.size, second.size) {
    Int(first[same]) - second[same]
  } else {
    first.size - second.size
  }

  prove decides_order(@graph().items(Int(a)), @graph().items(Int(b)), same, difference.sign())
  difference.sign()
}

fn Heap.bytes_in(self, text: Register) -> [u8] fails Problem {
  claim @has(text)
  claim if @kind_in(text) == :text {
    succeeds and as_items(result) == @graph().items(Int(text))
  } else {
    fails problem and problem == :wrong_kind(:text, @kind_in(text))
  }

  found = @kind_of(@register(text))
  if found != :text { fail :wrong_kind(:text, found) }
  layout.read_bytes(@memory, @located(text))
}

// Two texts agree up to this position, where they differ in this order or else both end.
spec fn decides_order(a: [Item], b: [Item], position: Int, order: Int) -> Bool {
  (first, second) = (byte_or_end(a, position), byte_or_end(b, position))
  0 <= position <= min(a.size, b.size)
    and a[..position] == b[..position]
    and (first != second or position == a.size)
    and order == if first < second { -1 } else { Int(first > second) }
}

// The end of a text comes before any byte.
spec fn byte_or_end(text: [Item], position: Int) -> Int {
  if text.get(position) is some(:int(byte)) { byte } else { -1 }
}
