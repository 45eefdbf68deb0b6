import ./town { Riddance }

expect Riddance.off_pier.command() == "Throw it off the pier"
expect Riddance.to_child.caption() == "You give the ring to little Tam."

test "no two handovers are alike, and none takes the ring from you" {
  expect Set.of(Handover.all.map(step => (step.from, step.to, step.habit))).size
    == Handover.all.size
  expect Handover.all.all(step => step.from != :you and step.from != step.to)
}

test "every habit can bring the ring home" {
  for habit in Habit.all {
    expect Handover.all.any(step => step.to == :you and step.habit == habit)
  }
}

test "the cat only handles the ring while it lives with you" {
  expect Handover.all
    .filter(step => step.from == :cat or step.to == :cat)
    .all(step => step.habit == :cat)
}
