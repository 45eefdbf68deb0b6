import ./tale { Tale }

// These were worked out by a separate program, while the town's costs were being tuned.
expect Ring.all.map(par) == [5, 10, 17]

// Keeps trying one riddance, and ends the planned habits as the returns reveal them.
fn joy_lost(ring: Ring, riddance: Riddance, plan: [Habit]) -> Int {
  var tale = Tale(ring)
  tale.attempt(riddance)
  while tale.victory is none {
    tale.give_up(plan.first_where(habit => tale.can_give_up(habit)) else panic("the plan is stuck"))
    tale.attempt(riddance)
  }

  total_joy(tale.ended)
}

test "each par can be reached in play" {
  expect joy_lost(:engagement, :off_pier, [:fish, :swim, :walks]) == par(:engagement)
  expect joy_lost(:heirloom, :to_sailor, [:letters, :lunch, :quiz]) == par(:heirloom)
  plan: List<Habit> = [:buns, :choir, :fire, :garden, :letters, :quiz, :tea]
  expect joy_lost(:drowned, :in_plots, plan) == par(:drowned)
}
