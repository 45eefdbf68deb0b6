// The map of the town, with the ring on it and every handover that the returns have shown.
// map_layout.stet says where each thing goes.
import extra/zoomable { Zoomable }
import ./art/figures { Fate, Figure, Jewel }
import ./art/paint
import ./art/scenery { Scenery }
import ./game
import ./handovers { Handover }
import ./map_layout { Point, has_name, ring_spot, spot, thread_of }
import ./seasons { is_asleep, is_away }
import ./tale { Tale, is_open }
import ./town { Holder }

pub view TownMap() {
  <Zoomable label="Map of Little Ebbing" class="map">
    <svg
      class="ink"
      viewBox="0 0 {scenery.width} {scenery.height}"
      role="img"
      aria-label="The town. Who has the ring: {game.holder.title}."
    >
      <Scenery season={game.tale.season()}/>
      <g transform="translate(830 52)"><Fate is_beaten={game.tale.victory is not none}/></g>
      for step in game.seen {
        <Thread step={step}/>
      }
      for holder in Holder.all if holder != :cat or not game.tale.ended.has(:cat) {
        <Inhabitant holder={holder}/>
      }
      for step in game.seen {
        <Marker step={step}/>
      }
      <Traveler holder={game.holder}/>
    </svg>
  </Zoomable>
}

type Status = open | asleep | broken

// A handover whose habit has ended is shown as broken, whoever is away.
fn status_of(step: Handover, tale: Tale) -> Status {
  claim (result == :broken) == not is_open(step, tale.ended)
  claim (result == :asleep)
    == (is_open(step, tale.ended)
      and (is_away(step.from, tale.season()) or is_away(step.to, tale.season())))

  if not is_open(step, tale.ended) { return :broken }
  if is_asleep(step, tale.season()) { :asleep } else { :open }
}

view Thread(step: Handover) {
  live status = status_of(step, game.tale)

  thread = thread_of(step)
  bend = thread.bend()

  <path
    class="thread"
    class.taken={game.story is some(story) and story.chain.has(step)}
    class.broken={@status == :broken}
    class.asleep={@status == :asleep}
    d="M{thread.from.x} {thread.from.y}Q{bend.x} {bend.y} {thread.to.x} {thread.to.y}"
  />
}

// A thread's marker has its cost, and points the way that it runs.
view Marker(step: Handover) {
  live status = status_of(step, game.tale)

  thread = thread_of(step)
  Point { x, y } = thread.marker
  heading = thread.heading()

  <g class="marker {step.name}" class.asleep={@status == :asleep} transform="translate({x} {y})">
    match @status {
      :open => {
        <path d="M18 0 6 9A11 11 0 1 1 6-9Z" fill={paint.gold} style.rotate="{heading}rad"/>
        <text y="5">"{step.cost}"</text>
      }
      :asleep => {
        <path d="M18 0 9 5V-5Z" fill={paint.navy} style.rotate="{heading}rad"/>
        <rect x="-11.5" y="-10" width="23" height="20" rx="2" fill={paint.navy}/>
        <path d="M9-7A5 5 0 1 0 9 2 5.5 5.5 0 0 1 9-7Z" fill={paint.gold} stroke="none"/>
        <text x="-4" y="5">"{step.cost}"</text>
      }
      :broken => {
        <circle r="9" fill={paint.pink}/>
        <text y="5">"×"</text>
      }
    }
  </g>
}

// There's one ring on the map, which glides when its holder changes.
view Traveler(holder: Holder) {
  Point { x, y } = ring_spot(holder)

  <g class="traveler" style.translate="{x}px {y}px"><Jewel/></g>
}

view Inhabitant(holder: Holder) {
  live is_absent = is_away(holder, game.tale.season())

  Point { x, y } = spot(holder)

  <g class="inhabitant {holder.name}" transform="translate({x} {y})" style.--beat={Int(holder)}>
    <g class.alive={not holder.is_place() and not @is_absent} class.faded={@is_absent}>
      <g transform="scale(0.55)" stroke-width="2.6"><Figure holder={holder}/></g>
    </g>
    if @is_absent {
      <AwaySign holder={holder}/>
    } else if game.is_searching and holder != :you {
      <text class="query" y="-58">"?"</text>
    }
    if has_name(holder) {
      <text class="name" y="15">{holder.title}</text>
    }
  </g>
}

// This stays within the room that's kept for the figure, so that no marker covers it.
view AwaySign(holder: Holder) {
  <g class="away">
    <rect x="-17" y="-21" width="38" height="16" rx="2" fill={paint.red} stroke-width="1.5"/>
    <text x="2" y="-9.5" textLength="32" lengthAdjust="spacingAndGlyphs">"away"</text>
  </g>
  if not has_name(holder) {
    <text class="name" y="-28" textLength="50" lengthAdjust="spacingAndGlyphs">{holder.name}</text>
  }
}
