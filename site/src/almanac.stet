// All four seasons, with who's away in each and why. The present one is marked with its year.
import icons { Icon }
import ./seasons { Absence, Date, Season }

pub view Almanac(today: Date) {
  <section class="almanac" aria-labelledby="almanac-title">
    <header>
      <h2 id="almanac-title">"Almanac"</h2>
      <p>"Who's away. Each return takes a season, and each new spring a heart."</p>
    </header>
    <ol>
      for season in Season.all {
        <Quarter season={season} today={today}/>
      }
    </ol>
  </section>
}

view Quarter(season: Season, today: Date) {
  is_now = season == today.season

  <li class="quarter {season.name}" aria-current={if is_now { "date" } else { none }}>
    <h3>
      match season {
        :spring => <Icon name={icons.flower}/>
        :summer => <Icon name={icons.sun}/>
        :autumn => <Icon name={icons.leaf}/>
        :winter => <Icon name={icons.snowflake}/>
      }
      if is_now { {today.title()} } else { {season.title} }
    </h3>
    <ul>
      for absence in Absence.all if absence.season == season {
        <li><b>{absence.holder.title}</b> " ({absence.reason})"</li>
      }
    </ul>
  </li>
}
