expect Habit.all.count(habit => is_kept(habit, [])) == 12
expect total_hearts([:fish, :lunch, :window]) == 8

test "giving up fish starts you on eggs, and giving up eggs doesn't bring fish back" {
  expect successor(:fish) == :eggs and successor(:eggs) is none
  expect is_kept(:fish, []) and not is_kept(:eggs, [])
  expect not is_kept(:fish, [:fish]) and is_kept(:eggs, [:fish])
  expect not is_kept(:fish, [:fish, :eggs]) and not is_kept(:eggs, [:fish, :eggs])
}
