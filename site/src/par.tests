import ./fate { cheapest_chain, cost_of }
import ./habits { Habit, total_joy }
import ./tale { Tale, open_handovers }
import ./town { Riddance }

// Any win from here has to break the chain that fate would take, so only its habits need trying.
fn improve(edit best: Int, ring: Ring, riddance: Riddance, ended: [Habit]) {
  if total_joy(ended) >= best { return }

  found = cheapest_chain(riddance.holder, open_handovers(ended, none))
  if found is some(chain) and cost_of(chain) <= ring.allowance {
    for habit in Set.of(chain.filter_map(step => step.habit)) {
      improve(edit best, ring, riddance, ended + [habit])
    }
  } else {
    best = total_joy(ended)
  }
}

test "no win is cheaper than par" {
  set_time_limit(120s)
  for ring in Ring.all.filter(ring => not ring.has_seasons) {
    var best = par(ring) + 1
    for riddance in Riddance.all { improve(edit best, ring, riddance, []) }
    expect best == par(ring)
  }
}

// Keeps trying one riddance, and ends the planned habits as the returns reveal them.
fn joy_lost(ring: Ring, riddance: Riddance, plan: [Habit]) -> Int {
  var tale = Tale(ring)
  tale.attempt(riddance)
  while tale.victory is none {
    tale.give_up(plan.first_where(habit => tale.can_give_up(habit)) else panic("the plan is stuck"))
    tale.attempt(riddance)
  }

  total_joy(tale.ended)
}

test "each par can be reached in play" {
  expect joy_lost(:engagement, :off_pier, [:fish, :swim, :walks]) == par(:engagement)
  expect joy_lost(:heirloom, :to_sailor, [:letters, :lunch, :quiz]) == par(:heirloom)
  plan: List<Habit> = [:buns, :choir, :fire, :garden, :letters, :quiz, :tea]
  expect joy_lost(:drowned, :in_plots, plan) == par(:drowned)
}
