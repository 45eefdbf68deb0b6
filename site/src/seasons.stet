// The town's calendar, and who's away in each season. A tale with no seasons passes none for one.
import ./handovers { Handover }
import ./town { Holder }

pub table Season | title: Str {
  spring         | "Spring"
  summer         | "Summer"
  autumn         | "Autumn"
  winter         | "Winter"
}

pub data Date { season: Season, year: Int }

pub fn Date.title(self) -> Text { "{@season.title}, year {@year}" }

// The date once this many seasons have gone by.
pub fn date_after(seasons: Size) -> Date {
  claim if seasons == 0 { result == Date { season: :spring, year: 1 } }

  Date { season: Season.all[seasons % 4], year: seasons / 4 + 1 }
}

pub spec fn is_next_season(earlier: Date, later: Date) -> Bool {
  match earlier.season {
    :spring => later.season == :summer and later.year == earlier.year
    :summer => later.season == :autumn and later.year == earlier.year
    :autumn => later.season == :winter and later.year == earlier.year
    :winter => later.season == :spring and later.year == earlier.year + 1
  }
}

pub table Absence | season: Season | holder: Holder | reason: Str {
  molt            | :spring        | :crab          | "molting"
  nest            | :spring        | :magpie        | "on her eggs"
  voyage          | :spring        | :sailor        | "at sea"
  cruise          | :summer        | :mother        | "on a cruise"
  retreat         | :summer        | :vicar         | "on retreat"
  repairs         | :summer        | :chimney       | "capped for repairs"
  school          | :autumn        | :child         | "at school"
  classes         | :autumn        | :dog           | "at obedience classes"
  show            | :autumn        | :hen           | "at the county show"
  migration       | :winter        | :mackerel      | "gone south"
  storms          | :winter        | :beach         | "under the storm tides"
  frost           | :winter        | :plots         | "frozen"
}

pub fn absence_of(holder: Holder, season: Season?) -> Absence? {
  now = try season
  Absence.all.first_where(absence => absence.season == now and absence.holder == holder)
}

pub fn is_away(holder: Holder, season: Season?) -> Bool {
  claim result == (any absence: Absence { season == absence.season and holder == absence.holder })
  claim if season is none or holder == :you { not result }

  absence_of(holder, season) is not none
}

// A handover sleeps just when the almanac has its giver or its taker away.
pub fn is_asleep(step: Handover, season: Season?) -> Bool {
  claim result == (any absence: Absence {
    season == absence.season and (absence.holder == step.from or absence.holder == step.to)
  })

  is_away(step.from, season) or is_away(step.to, season)
}
