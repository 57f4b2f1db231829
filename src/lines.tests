// The turns themselves are tested through the workload, with these helpers.

// Takes the turns on a copy, so that the real ones are still left until later.
pub fn caught_up(take lines: Lines, clerk: Id, countdown: Natural) -> Lines {
  _ = lines.take_turns(clerk, lines.lines[clerk].planned - countdown)
  lines
}

pub fn first_task(lines: Lines, clerk: Id) -> Size {
  var id = lines.lines[clerk].first
  while lines.entries[id].content is :bundle(bundle) { id = bundle.first_member }
  lines.task_of(id)
}

pub fn entries_in_use(lines: Lines) -> Int { lines.entries.size - 1 - lines.unused.size }

test "a plan goes round the line as far as the first burst's end" {
  var lines = Lines.new(1), countdown: Natural = 0
  lines.join(lines.add_task(0, Task { clerk: 0, run: 9, copies: 200 }), edit countdown)
  expect countdown == 8 * 200 + 1

  lines.join(lines.add_task(1, Task { clerk: 0, run: 3 }), edit countdown)
  expect countdown == 3 * 201
}
