// Where each word of a line ends.
fn word_ends(line: Str) -> List<Int> {
  var ends = List<Int>()
  for at, byte in line.bytes {
    if byte != ' ' and (line.get(at + 1) else ' ') == ' ' { ends.push(at) }
  }

  ends
}

test "each number is printed whole, under its title" (report: Report) {
  table_text = "{report}"
  lines = table_text.lines()
  expect lines.size == 1 + stage_count
  for index, kind in Stage.all {
    (line, tally) = (lines[1 + index], report.of(kind))
    numbers = [tally.runs, tally.reshaped, tally.bytes_saved, tally.undone]
    expect line.words().list().join(" ")
      == "{kind.name} {numbers.map(number => number.with_commas()).join(" ")}"

    // One of the titles has two words.
    [_, runs, reshaped, _, saved, undone] = word_ends(lines[0]) else panic("a title has changed")
    expect word_ends(line)[1..] == [runs, reshaped, saved, undone]
  }
}
