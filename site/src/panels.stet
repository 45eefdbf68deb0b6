// The panels of a comic strip.
import ./art/backdrops { Backdrop, Setting }
import ./art/figures { Figure, Jewel }
import ./art/keepsakes { Keepsake }
import ./handovers { Handover }
import ./script
import ./seasons { Season }
import ./staging { grip, haunt, setting_of }
import ./tokens { Coins }
import ./town { Holder, Riddance }

const giver_x = 50
const taker_x = 190
const ground_y = 178

// The riddance, and then a panel for each handover. The children are any panels that follow those.
pub view Panels(riddance: Riddance, chain: [Handover], season: Season?, children: view(), ...ol) {
  <ol class="panels" ...>
    <Panel caption={riddance.caption()}>
      // You stay dry, even when the ring doesn't.
      setting = if riddance == :off_pier { Setting.pier } else { haunt(riddance.holder) }
      <Scene from={:you} to={riddance.holder} setting={setting} season={season}>
        <p class="bubble left">{riddance.remark}</p>
      </Scene>
      <footer>"Your own free will"</footer>
    </Panel>
    for step in chain {
      <HandoverPanel step={step} season={season}/>
    }
    children()
  </ol>
}

view HandoverPanel(step: Handover, season: Season?) {
  <Panel caption={script.caption(step)}>
    <Scene from={step.from} to={step.to} setting={setting_of(step)} season={season}>
      // The cat needs no emblem, since he appears in person.
      if step.habit is some(habit) and habit != :cat {
        <div class="inset"><Keepsake habit={habit}/></div>
      }
      <p class={if step.to.is_place() { "sound" } else { "bubble" }}>
        {script.remark(step)}
      </p>
    </Scene>
    <footer class.yours={step.habit is not none}>
      <span class="cause">{step.habit?.title else "Sheer chance"}</span>
      <Coins count={step.cost}/>
    </footer>
  </Panel>
}

view Panel(caption: Str, children: view()) {
  <li class="panel">
    <p class="caption">{caption}</p>
    children()
  </li>
}

// The giver stands on the left and the taker on the right, and the one ring is with the taker.
view Scene(from: Holder, to: Holder, setting: Setting, season: Season?, children: view()) {
  giver_y = if setting == :pier { backdrops.deck_y } else { ground_y }
  (from_x, from_y) = (giver_x + grip(from).0, giver_y + grip(from).1)
  (to_x, to_y) = (taker_x - grip(to).0, ground_y + grip(to).1)

  <div class="scene">
    <svg
      class="ink"
      viewBox="0 0 {backdrops.width} {backdrops.height}"
      role="img"
      aria-label="From {from.title} to {to.title}"
    >
      <Backdrop setting={setting} season={season}/>
      <g class="giver" transform="translate({giver_x} {giver_y})"><Figure holder={from}/></g>
      <g class="taker" transform="translate({taker_x} {ground_y}) scale(-1 1)">
        <Figure holder={to} is_glum={true}/>
      </g>
      <path class="arc" d="M{from_x} {from_y}Q{(from_x + to_x) / 2} 60 {to_x} {to_y}"/>
      <g transform="translate({to_x} {to_y})"><Jewel/></g>
    </svg>
    children()
  </div>
}
