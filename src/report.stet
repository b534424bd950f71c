// What the commands print about their work.
import ./program { Program }

pub fn of_rewrite(rewritten: Program, budget: Int) -> Text {
  code = rewritten.code
  checkpoints = code.count(instruction => instruction is :checkpoint(_))
  polls = code.count(instruction => instruction is :poll(_, _))
  row("original instructions", code.size - checkpoints - polls)
    + row("checkpoints added", checkpoints)
    + row("polls added", polls)
    + row("budget in cycles", budget)
}

fn row(title: Str, count: Int) -> Text {
  "{title.pad_end(22)}{count.with_commas().pad_start(14)}\n"
}
