import ./small_edits { Step, after_steps }

test "a series reads back from its file" (steps: List<Step>) {
  series = after_steps(steps)
  expect read(write(series)) == series
}
