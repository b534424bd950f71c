// What the commands print about their work.
import ./machine { Tally }
import ./rewriter { Rewritten }

pub fn of_rewrite(rewritten: Rewritten) -> Text {
  code = rewritten.program.code
  checkpoints = code.count(instruction => instruction is :checkpoint(_))
  polls = code.count(instruction => instruction is :poll(_, _))
  row("original instructions", code.size - checkpoints - polls)
    + (if rewritten.kept is some(kept) { row("checkpoints kept", kept) } else { "" })
    + row("checkpoints added", checkpoints - (rewritten.kept else 0))
    + row("polls added", polls)
    + (if rewritten.saved is some(saved) { row("saved by reordering", saved) } else { "" })
    + row("budget in cycles", rewritten.budget)
}

pub fn of_run(tally: Tally) -> Text {
  row("outages", tally.outages)
    + row("checkpoints taken", tally.checkpoints)
    + row("checkpoints torn", tally.torn_checkpoints)
    + row("cycles", tally.cycles())
    + row("  useful work", tally.useful)
    + row(
      "  checkpoint overhead",
      tally.checkpointing,
      extra_over(tally.useful, tally.checkpointing),
    )
    + row("  restores", tally.restoring, extra_over(tally.useful, tally.restoring))
    + row("  repeated work", tally.repeated, extra_over(tally.useful, tally.repeated))
}

pub fn of_memory(words: [i32]) -> Text {
  var text = ""
  for address, word in words { text.add(row("[{address}]", word)) }
  text
}

fn row(title: Str, count: Int, note: Str = "") -> Text {
  "{title.pad_end(22)}{count.with_commas().pad_start(14)}{note}\n"
}

// The cycles as a percentage of the useful work, if there was any.
fn extra_over(useful: Int, cycles: Int) -> Text {
  if useful == 0 { "" } else { "  +{(100.0 * F64(cycles) / F64(useful)).to_fixed(1)}%" }
}
