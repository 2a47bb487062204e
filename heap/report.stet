// What each stage has saved, and how often writes have undone it.
import ./shape { Shape }
import ./stage { Stage, stage_count }

pub data Tally {
  runs: Int = 0,  // The collections that included this stage.
  reshaped: Int = 0,
  bytes_saved: Int = 0,  // This is a running total, from which nothing is taken when it's undone.
  undone: Int = 0,
}

pub type Report { tallies: [Tally; stage_count] }

Report is Equal

pub fn Report.new() -> Report { Report { tallies: [Tally {}; stage_count] } }

pub fn Report.of(self, stage: Stage) -> Tally {
  claim never allocates

  @tallies[Int(stage)]
}

const least_column_width = 12

Report is Shown {
  fn text(self) -> Text {
    var width = least_column_width
    for tally in @tallies {
      for column in tally.columns() { width = max(width, column.size) }
    }

    var table_text = row("stage", ["runs", "reshaped", "bytes saved", "undone"], width)
    for stage in Stage.all {
      table_text.add("\n{row(stage.name, @of(stage).columns(), width)}")
    }

    table_text
  }
}

fn Tally.columns(self) -> List<Text> {
  [@runs, @reshaped, @bytes_saved, @undone].map(number => number.with_commas())
}

fn row(title: Str, columns: [Text], width: Size) -> Text {
  "{title.pad_end(7)} {columns.map(column => column.pad_start(width)).join(" ")}"
}

// Since the earlier report, there's been just one collection, at this stage, or else none.
pub spec fn has_run(report: Report, earlier: Report, chosen: Stage?) -> Bool {
  every step: Stage {
    report.of(step).runs
      == earlier.of(step).runs + Int(chosen is some(last) and Int(step) <= Int(last))
  }
}

// Compaction is credited with the garbage that it frees.
internal fn Report.count_collection(edit self, chosen: Stage, garbage_bytes: Int) {
  claim has_run(self, old self, chosen)
  claim every step: Stage {
    @of(step).bytes_saved
      == (old self).of(step).bytes_saved + if step == :compact { garbage_bytes } else { 0 }
  }

  for edit tally in @tallies[..=Int(chosen)] { add_to(edit tally.runs, 1) }
  add_to(edit @tallies[Int(Stage.compact)].bytes_saved, garbage_bytes)
}

// Credits each stage with what it saves on an object, beyond what the gentler ones do.
internal fn Report.count_reshaping(edit self, chosen: Stage, form_after: pure fn(Stage) -> Shape) {
  claim has_run(self, old self, none)
  claim every step: Stage {
    @of(step).bytes_saved
      == (old self).of(step).bytes_saved
        + if chosen.includes(step) {
          form_after(step.previous()).bytes() - form_after(step).bytes()
        } else {
          0
        }
  }

  var before = form_after(:compact)

  // With a fixed count, the loop is unrolled, and each stage's form takes less to work out.
  for index in 1..stage_count {
    invariant index <= Int(chosen) + 1 and before == form_after(Stage.all[index - 1])
    invariant every step: Stage {
      @of(step).bytes_saved - (old self).of(step).bytes_saved
        == if Int(step) < index {
          form_after(step.previous()).bytes() - form_after(step).bytes()
        } else {
          0
        }
    }

    if index > Int(chosen) { break }
    after = form_after(Stage.all[index])
    if after != before {
      add_to(edit @tallies[index].reshaped, 1)
      add_to(edit @tallies[index].bytes_saved, before.bytes() - after.bytes())
      before = after
    }
  }
}

internal fn Report.count_growth(edit self, before: Shape, after: Shape) {
  claim has_run(self, old self, none)

  if before.as_list() is some(was) and after.as_list() is some(now) {
    if was.is_trimmed and not now.is_trimmed { add_to(edit @tallies[Int(Stage.trim)].undone, 1) }
    if was.width < now.width { add_to(edit @tallies[Int(Stage.narrow)].undone, 1) }
  } else if before is :packed(_) and after is :record(_) {
    add_to(edit @tallies[Int(Stage.pack)].undone, 1)
  }
}

// A total would take over a century of doing nothing but collecting to overflow.
fn add_to(edit total: Int, amount: Int) {
  total = total.checked_add(amount) else panic("a report's total fits in 63 bits")
}
