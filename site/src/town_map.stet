// The map of the town, with the ring on it and every handover that the returns have shown.
import extra/zoomable { Zoomable }
import ./art/figures { Fate, Figure, Jewel }
import ./art/paint
import ./art/scenery { Scenery }
import ./game
import ./handovers { Handover }
import ./tale { is_open }
import ./town { Holder }

// Threads are tied on this far above a holder's feet.
const waist = 20

// Where each holder stands.
table spot(holder: Holder) -> (Int, Int) {
  :you        => (490, 330)
  :mother     => (800, 172)
  :neighbor   => (728, 286)
  :child      => (695, 388)
  :skipper    => (392, 487)
  :fishmonger => (340, 398)
  :cook       => (174, 396)
  :baker      => (372, 292)
  :postie     => (822, 272)
  :vicar      => (226, 172)
  :pawnbroker => (126, 290)
  :sailor     => (146, 507)
  :gull       => (575, 398)
  :magpie     => (298, 101)
  :hen        => (590, 168)
  :cat        => (572, 300)
  :dog        => (912, 322)
  :mackerel   => (748, 524)
  :crab       => (912, 432)
  :seabed     => (622, 544)
  :beach      => (800, 400)
  :well       => (378, 164)
  :churchyard => (60, 174)
  :plots      => (478, 146)
  :stall      => (214, 268)
  :chimney    => (510, 216)
}

pub view TownMap() {
  <Zoomable label="Map of Little Ebbing" class="map">
    <svg
      class="ink"
      viewBox="0 0 {scenery.width} {scenery.height}"
      role="img"
      aria-label="The town. Who has the ring: {game.holder.title}."
    >
      <Scenery/>
      <g transform="translate(830 52)"><Fate is_beaten={game.tale.victory is not none}/></g>
      for step in game.seen {
        <Thread step={step}/>
      }
      for holder in Holder.all if holder != :cat or not game.tale.ended.has(:cat) {
        <Inhabitant holder={holder}/>
      }
      for step in game.seen {
        <Toll step={step}/>
      }
      <Traveler holder={game.holder}/>
    </svg>
  </Zoomable>
}

// The control point of a handover's curve. Two handovers join the magpie to you, so the side that
// a curve bows to goes by its cost, which keeps those apart.
fn bend(step: Handover) -> (Int, Int) {
  ((from_x, from_y), (to_x, to_y)) = (spot(step.from), spot(step.to))
  side = if step.cost % 2 == 0 { 1 } else { -1 }
  (
    (from_x + to_x) / 2 + side * (from_y - to_y) / 4,
    (from_y + to_y) / 2 + side * (to_x - from_x) / 4,
  )
}

fn halfway(step: Handover) -> (Int, Int) {
  ((from_x, from_y), (to_x, to_y), (x, y)) = (spot(step.from), spot(step.to), bend(step))
  ((from_x + 2 * x + to_x) / 4, (from_y + 2 * y + to_y) / 4 - waist)
}

fn ring_spot(holder: Holder) -> (Int, Int) { (spot(holder).0 + 28, spot(holder).1 - 36) }

view Thread(step: Handover) {
  ((from_x, from_y), (to_x, to_y), (x, y)) = (spot(step.from), spot(step.to), bend(step))

  <path
    class="thread"
    class.taken={game.story is some(story) and story.chain.has(step)}
    class.broken={not is_open(step, game.tale.ended)}
    d="M{from_x} {from_y - waist}Q{x} {y - waist} {to_x} {to_y - waist}"
  />
}

// The marker halfway along a thread, which has its cost and points the way that it runs.
view Toll(step: Handover) {
  ((from_x, from_y), (to_x, to_y), (x, y)) = (spot(step.from), spot(step.to), halfway(step))
  heading = F64(to_y - from_y).atan2(F64(to_x - from_x))

  <g class="toll {step.name}" transform="translate({x} {y})">
    if is_open(step, game.tale.ended) {
      <path d="M18 0 6 9A11 11 0 1 1 6-9Z" fill={paint.gold} style.rotate="{heading}rad"/>
      <text y="5">"{step.cost}"</text>
    } else {
      <circle r="9" fill={paint.pink}/>
      <text y="5">"×"</text>
    }
  </g>
}

// There's one ring on the map, which glides when its holder changes.
view Traveler(holder: Holder) {
  (x, y) = ring_spot(holder)

  <g class="traveler" style.translate="{x}px {y}px"><Jewel/></g>
}

view Inhabitant(holder: Holder) {
  (x, y) = spot(holder)

  <g class="inhabitant {holder.name}" transform="translate({x} {y})" style.--beat={Int(holder)}>
    <g class.alive={not holder.is_place()}>
      <g transform="scale(0.55)" stroke-width="2.6"><Figure holder={holder}/></g>
    </g>
    if game.is_searching and holder != :you {
      <text class="query" y="-58">"?"</text>
    }
    if holder != :chimney {
      <text class="name" y="15">{holder.title}</text>
    }
  </g>
}
