// The twelve ways to get rid of the ring.
import ./art/figures { Figure }
import ./game
import ./seasons { absence_of }
import ./town { Riddance, Verb }

pub view Choices() {
  <section class="choices" id="choices" aria-labelledby="choices-title">
    <h2 id="choices-title" tabindex="-1">"How will you get rid of it?"</h2>
    for verb in Verb.all {
      <div class="verb">
        <h3>"{verb.title} it"</h3>
        for riddance in Riddance.all if riddance.verb == verb {
          <Choice riddance={riddance}/>
        }
      </div>
    }
    <p class="legend">
      if game.tale.victory is not none {
        "You have no ring to get rid of."
      } else if game.tale.returns.is_empty() {
        "Most people start with the pier."
      } else {
        "A coin is the cost of the cheapest way back that you know of."
      }
    </p>
  </section>
}

// A repeat leaves the choices open, so the second half of a double click is ignored.
view Choice(riddance: Riddance) {
  live known_cost = game.tale.known_cost(riddance)
  live absence = absence_of(riddance.holder, game.tale.season())
  live description = if @absence is some(away) {
    "Away this {away.season.name}: {away.holder.title} ({away.reason})."
  } else {
    @known_cost.map(cost => "You know of a way back for {cost} coins.")
  }

  <button
    class="plain choice"
    class.away={@absence is not none}
    aria-label={riddance.command()}
    aria-description={@description}
    disabled={game.is_telling or not game.tale.can_attempt(riddance)}
    on.click={if event.click_count <= 1 { game.attempt(riddance) }}
  >
    <svg class="ink" viewBox="-55 -108 110 112" aria-hidden="true">
      <Figure holder={riddance.holder}/>
    </svg>
    <span>{riddance.title}</span>
    if @absence is some(away) {
      <span class="reason">{away.reason}</span>
    }
    if @known_cost is some(cost) {
      <span class="known" class.too-dear={cost > game.tale.ring.allowance}>"{cost}"</span>
    }
  </button>
}
