test "the seasons go round from the spring of year 1" {
  expect [0, 1, 2, 3, 4, 7, 8, 4001].map(seasons => date_after(seasons).title()) == [
    "Spring, year 1",
    "Summer, year 1",
    "Autumn, year 1",
    "Winter, year 1",
    "Spring, year 2",
    "Winter, year 2",
    "Spring, year 3",
    "Summer, year 1001",
  ]
}

fn away_in(season: Season?) -> List<Holder> { Holder.all.filter(holder => is_away(holder, season)) }

test away_in {
  :spring => [:sailor, :magpie, :crab]
  :summer => [:mother, :vicar, :chimney]
  :autumn => [:child, :hen, :dog]
  :winter => [:mackerel, :beach, :plots]
  none    => []
}

test "a handover sleeps while its giver or its taker is away" {
  expect Season.all.filter(season => is_asleep(:crab_to_child, season)) == [:spring, :autumn]
  expect not Handover.all.any(step => is_asleep(step, none))
}

test "in every season, the handovers that sleep are just those of the holders who are away" {
  for season in Season.all {
    away = away_in(season)
    expect Handover.all.filter(step => is_asleep(step, season))
      == Handover.all.filter(step => away.has(step.from) or away.has(step.to))
  }
}
