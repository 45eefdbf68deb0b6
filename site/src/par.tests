import ./fate { cheapest_chain, cost_of }
import ./habits { Habit, total_hearts }
import ./seasons { Season, is_away }
import ./tale { Tale, open_handovers }
import ./town { Riddance }

// Any win from here has to break the chain that fate would take, so only its habits need trying.
fn improve(edit best: Int, ring: Ring, riddance: Riddance, season: Season?, ended: [Habit]) {
  if total_hearts(ended) >= best { return }

  found = cheapest_chain(riddance.holder, open_handovers(ended, season))
  if found is some(chain) and cost_of(chain) <= ring.allowance {
    for habit in Set.of(chain.filter_map(step => step.habit)) {
      improve(edit best, ring, riddance, season, ended + [habit])
    }
  } else {
    best = total_hearts(ended)
  }
}

test "no win is cheaper than par" {
  set_time_limit(120s)
  for ring in Ring.all.filter(ring => not ring.has_seasons) {
    var best = par(ring) + 1
    for riddance in Riddance.all { improve(edit best, ring, riddance, none, []) }
    expect best == par(ring)
  }
}

// So a win below par would have to come in the autumn of year 1, which the next test rules out.
test "the eternity ring can only be lost for habits worth less than par in autumn, and for 11" {
  set_time_limit(120s)
  expect par(:eternity) == 12
  for season in Season.all {
    var best = 12
    for riddance in Riddance.all.filter(way => not is_away(way.holder, season)) {
      improve(edit best, :eternity, riddance, season, [])
    }

    expect best == (if season == :autumn { 11 } else { 12 })
  }
}

// All that a tale's future depends on: its time, and which habits are ended and can be.
type Position = (Int, List<(Bool, Bool)>)

// Tries every run of moves up to the first autumn, and returns whether one of them wins.
fn can_win_by_autumn(tale: Tale, edit tried: Set<Position>) -> Bool {
  if tale.victory is not none { return true }
  habits = Habit.all.map(habit => (tale.ended.has(habit), tale.can_give_up(habit)))
  if tale.season() == :winter or tried.has((tale.returns.size, habits)) { return false }

  tried.add((tale.returns.size, habits))
  for habit in Habit.all.filter(habit => tale.can_give_up(habit)) {
    var next = copy tale
    next.give_up(habit)
    if can_win_by_autumn(next, edit tried) { return true }
  }

  for riddance in Riddance.all.filter(way => tale.can_attempt(way)) {
    var next = copy tale
    next.attempt(riddance)
    if can_win_by_autumn(next, edit tried) { return true }
  }

  false
}

test "the eternity ring can't be lost by the autumn of year 1" {
  set_time_limit(120s)
  var tried = Set<Position>()
  expect not can_win_by_autumn(Tale(:eternity), edit tried) and tried.size > 100
}

// Keeps trying one riddance, and ends the planned habits as the returns reveal them.
fn hearts_lost_by(ring: Ring, riddance: Riddance, plan: [Habit]) -> Int {
  var tale = Tale(ring)
  tale.attempt(riddance)
  while tale.victory is none {
    tale.give_up(plan.first_where(habit => tale.can_give_up(habit)) else panic("the plan is stuck"))
    tale.attempt(riddance)
  }

  total_hearts(tale.ended)
}

test "each par can be reached in play" {
  expect hearts_lost_by(:engagement, :off_pier, [:fish, :swim, :walks]) == par(:engagement)
  expect hearts_lost_by(:heirloom, :to_sailor, [:letters, :lunch, :quiz]) == par(:heirloom)
  plan: List<Habit> = [:buns, :choir, :fire, :garden, :letters, :quiz, :tea]
  expect hearts_lost_by(:drowned, :in_plots, plan) == par(:drowned)
}
