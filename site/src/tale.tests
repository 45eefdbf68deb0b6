fn latest_chain(tale: Tale) -> List<Handover> { tale.returns[tale.returns.size - 1].chain }

test "a chain that costs the whole allowance still fits" {
  var tale = Tale(:engagement)
  tale.attempt(:off_pier)
  expect latest_chain(tale)
    == [:seabed_to_mackerel, :mackerel_to_skipper, :skipper_to_fishmonger, :home_by_fish]
  expect cost_of(latest_chain(tale)) == 7 and tale.victory is none
}

test "a new habit opens a new way back, and ending that one too wins" {
  var tale = Tale(:engagement)
  for habit in [Habit.fish, Habit.swim, Habit.walks] {
    tale.attempt(:off_pier)
    tale.give_up(habit)
  }

  expect latest_chain(tale) == [:seabed_to_beach, :beach_to_dog, :home_by_walks]
  tale.attempt(:off_pier)
  expect tale.victory == :off_pier and tale.returns.size == 3
}

test "a habit can only be ended once, and only after a return has used it" {
  var tale = Tale(:engagement)
  expect not tale.can_give_up(:fish)
  tale.attempt(:off_pier)
  expect Habit.all.filter(habit => tale.can_give_up(habit)) == [:fish]
  tale.give_up(:fish)
  expect not tale.can_give_up(:fish)
}

test "what you know is pieced together from the returns, and loses what you've broken" {
  var tale = Tale(:engagement)
  expect tale.known_cost(:to_skipper) is none
  tale.attempt(:off_pier)
  expect tale.known_cost(:to_skipper) == 3 and tale.known_cost(:to_vicar) is none
  tale.give_up(:fish)
  expect tale.known_cost(:to_skipper) is none
}

test "whatever you try, giving up all that fate uses wins in the end" {
  var tale = Tale(each(Ring.engagement, Ring.heirloom, Ring.drowned))
  riddance = Riddance.all[each(0..12)]
  tale.attempt(riddance)
  while tale.victory is none {
    habits = latest_chain(tale).filter_map(step => step.habit)
    tale.give_up(habits.last() else panic("every return has a link that can be broken"))
    tale.attempt(riddance)
  }

  expect not tale.ended.is_empty()
}

test "giving up all that fate uses wins through the seasons too, waiting while a way is shut" {
  var tale = Tale(:eternity)
  riddance = Riddance.all[each(0..12)]
  while tale.victory is none {
    tale.attempt(if tale.can_attempt(riddance) { riddance } else { :off_pier })
    if tale.victory is none {
      tale.give_up(latest_chain(tale).last()?.habit else panic("the last link can be broken"))
    }
  }

  expect tale.ended.size == tale.returns.size
}

test "fate goes round whoever is away, and so does what you know" {
  var tale = Tale(:eternity)
  var told = List<(Text, Int, Int?)>()
  for _ in 0..4 {
    tale.attempt(:in_churchyard)
    route = latest_chain(tale).map(step => step.to.name).join(" ")
    told.push((route, cost_of(latest_chain(tale)), tale.known_cost(:in_churchyard)))
  }

  expect told == [
    ("dog neighbor you", 6, 6),
    ("magpie cat you", 5, 5),
    ("magpie cat you", 5, 5),
    ("magpie cat you", 5, 6),
  ]
}

test "only the eternity ring has a date, or a way that can't be chosen" {
  for ring in Ring.all {
    tale = Tale(ring)
    shut = Riddance.all.filter(riddance => not tale.can_attempt(riddance))
    if ring == :eternity {
      expect shut == [:to_sailor] and tale.date() == Date { season: :spring, year: 1 }
    } else {
      expect shut == [] and tale.date() is none
    }
  }
}

fn repeats(tale: Tale) -> List<Size?> { tale.returns.map(past => past.same_as) }

fn after_attempts(take tale: Tale, ways: [Riddance]) -> Tale {
  for way in ways { tale.attempt(way) }

  tale
}

test "a repeat names the latest attempt that wasn't one, and a vow or another way ends the run" {
  var tale =
    after_attempts(Tale(:engagement), [:off_pier, :off_pier, :off_pier, :to_vicar, :off_pier])
  tale.give_up(:tea)
  tale = after_attempts(tale, [:off_pier, :off_pier])
  expect repeats(tale) == [none, 1, 1, none, none, none, 6]
  expect tale.returns.count(past => past.chain == tale.returns[0].chain) == 6
  expect tale.times_used(:fish) == 6
}

test "with no seasons, the same way twice running is always a repeat" {
  way = Riddance.all[each(0..12)]
  tale = after_attempts(Tale(each(Ring.engagement, Ring.heirloom, Ring.drowned)), [way, way, way])
  expect repeats(tale) == [none, 1, 1]
}

test "it's no repeat when the last chain has fallen asleep" {
  tale = after_attempts(Tale(:eternity), List.filled(6, Riddance.off_pier))
  expect tale.returns.map(past => past.chain[0].to)
    == [:mackerel, :mackerel, :mackerel, :crab, :mackerel, :mackerel]
  expect repeats(tale) == [none, 1, 1, none, none, 5]
}

test "it's no repeat when a cheaper chain has woken" {
  tale = after_attempts(Tale(:eternity), List.filled(4, Riddance.in_churchyard))
  expect tale.returns.map(past => cost_of(past.chain)) == [6, 5, 5, 5]
  expect repeats(tale) == [none, none, 2, 2]
}

test "it's no repeat when a chain that wins the tie has woken" {
  var tale = after_attempts(Tale(:eternity), [:at_stall, :to_skipper])
  tale.give_up(:lunch)
  tale = after_attempts(tale, [:at_stall, :at_stall])
  expect tale.returns[2..].map(past => (cost_of(past.chain), past.chain.size)) == [(5, 1), (5, 3)]
  expect repeats(tale) == [none, none, none, none]
}
