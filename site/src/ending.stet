// The end of a tale: everything that was sacrificed, and how close fate came.
import ./art/figures { Fate }
import ./art/keepsakes { Hourglass, Keepsake }
import ./fate { cheapest_chain, cost_of }
import ./game
import ./habits { Habit }
import ./panels { Panels }
import ./par { par }
import ./script
import ./tale { Ring, open_handovers }
import ./tokens { Hearts }
import ./town { Riddance }

pub view Ending() {
  live lost = game.tale.hearts_lost()
  live years = game.tale.years_lost()
  live least = par(game.tale.ring)

  <li class="ending">
    <header>
      <svg class="ink" viewBox="-66 -44 132 108" aria-hidden="true"><Fate is_beaten={true}/></svg>
      <div>
        <h3>"The ring does not come back."</h3>
        <p>
          if not game.tale.ring.has_seasons { "You wait a year, to be sure. " }
          "You're free. This is all that it took:"
        </p>
      </div>
    </header>
    <ul class="sacrifices">
      for habit in game.tale.ended {
        <Sacrifice habit={habit}/>
      }
      if @years > 0 {
        <LostYears count={@years}/>
      }
    </ul>
    <footer>
      <p class="verdict">
        "You gave up {@lost} hearts. "
        if @lost > @least { "It can be done for {@least}." } else { "It can't be done for less." }
      </p>
      <button on.click={game.ask_to_start_over()}>"Tell it again"</button>
      if Ring.all.get(Int(game.tale.ring) + 1) is some(next) {
        <button class="primary" on.click={game.open_tale(next)}>"Next: {next.title}"</button>
      }
    </footer>
  </li>
}

view Sacrifice(habit: Habit) {
  <li class="sacrifice">
    <div class="portrait"><Keepsake habit={habit}/></div>
    <div>
      <h4>"{habit.title} " <Hearts count={habit.hearts}/></h4>
      <p>{script.farewell(habit)}</p>
    </div>
  </li>
}

view LostYears(count: Int) {
  <li class="sacrifice years">
    <div class="portrait"><Hourglass/></div>
    <div>
      <h4>"{count.with_noun("year", "years")} of your life " <Hearts count={count}/></h4>
      <p>"The blossom came and went. You were watching the ring."</p>
    </div>
  </li>
}

pub view NearMiss(riddance: Riddance) {
  live plan = cheapest_chain(riddance.holder, open_handovers(game.tale.ended, game.tale.season()))

  if @plan is some(chain) {
    <details class="near-miss">
      <summary>"Read the plan that fate couldn't afford: {cost_of(chain)} coins"</summary>
      <Panels riddance={riddance} chain={chain} season={game.tale.season()}></Panels>
    </details>
  }
}
