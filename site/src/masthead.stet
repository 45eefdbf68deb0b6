// The title, and a tab for each ring's tale.
import widgets/tabs
import ./art/figures { Jewel }
import ./game
import ./script
import ./tale { Ring }

pub view Masthead() {
  <header class="masthead" id="masthead">
    <div class="titles">
      <h1>"The Ring Comes Back"</h1>
      <p>{script.premise(game.tale.ring)}</p>
    </div>
    <tabs.Tabs
      id="rings"
      aria-label="Rings"
      items={Ring.all}
      selected={game.tale.ring}
      on.select={game.open_tale(value)}
    >
      view label(ring) { <RingLabel ring={ring}/> }
    </tabs.Tabs>
  </header>
}

view RingLabel(ring: Ring) {
  <span class="ring-label ring-{ring.name}">
    <svg class="ink" viewBox="-16 -16 32 32" aria-hidden="true"><Jewel/></svg>
    <b>{ring.title}</b>
    <small>
      "Fate has {ring.allowance}"
      if game.best(ring) is some(best) { " · best {best} ♥" } else { " coins" }
    </small>
  </span>
}
