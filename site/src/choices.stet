// The twelve ways to get rid of the ring.
import ./art/figures { Figure }
import ./game
import ./town { Riddance, Verb }

pub view Choices() {
  <section class="choices" aria-labelledby="choices-title">
    <h2 id="choices-title" tabindex="-1">"How will you get rid of it?"</h2>
    for verb in Verb.all {
      <div class="verb">
        <h3>"{verb.title} it"</h3>
        for riddance in Riddance.all if riddance.verb == verb {
          <Choice riddance={riddance}/>
        }
      </div>
    }
  </section>
}

view Choice(riddance: Riddance) {
  live known_cost = game.tale.known_cost(riddance)
  live warning =
    @known_cost.map(cost => "The handovers that you've seen bring it back for {cost} coins.")

  <button
    class="plain choice"
    aria-label={riddance.command()}
    data-tip={@warning}
    disabled={game.is_telling or game.tale.victory is not none}
    on.click={game.attempt(riddance)}
  >
    <svg class="ink" viewBox="-55 -108 110 112" aria-hidden="true">
      <Figure holder={riddance.holder}/>
    </svg>
    <span>{riddance.title}</span>
    if @known_cost is some(cost) {
      <span class="known" class.too-dear={cost > game.tale.ring.allowance}>"{cost}"</span>
    }
  </button>
}
