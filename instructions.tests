test "a branch jumps over the side that isn't taken" {
  expect when([:get(0)], [:drop]) == [:get(0), :jump_if_zero(1), :drop]
  expect when([:get(0)], [:drop], [:add, :swap])
    == [:get(0), :jump_if_zero(2), :drop, :jump(2), :add, :swap]
}

test "a loop jumps back to its condition" {
  expect repeat_while([:get(0)], [:drop]) == [:get(0), :jump_if_zero(2), :drop, :jump(-4)]
}
