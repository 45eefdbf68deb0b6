// The map of the town, with the ring on it and every handover that the returns have shown.
import extra/zoomable { Zoomable }
import ./art/figures { Fate, Figure, Jewel }
import ./art/paint
import ./art/scenery { Scenery }
import ./game
import ./handovers { Handover }
import ./tale { is_open }
import ./town { Holder, Riddance }

// Threads are tied on this far above a holder's feet.
const waist = 20

// Where each holder stands.
table spot(holder: Holder) -> (Int, Int) {
  :you        => (490, 330)
  :mother     => (800, 172)
  :neighbor   => (728, 286)
  :child      => (695, 388)
  :skipper    => (392, 487)
  :fishmonger => (340, 398)
  :cook       => (174, 396)
  :baker      => (372, 292)
  :postie     => (822, 272)
  :vicar      => (226, 172)
  :pawnbroker => (126, 290)
  :sailor     => (146, 507)
  :gull       => (575, 398)
  :magpie     => (298, 101)
  :hen        => (590, 168)
  :cat        => (572, 300)
  :dog        => (912, 322)
  :mackerel   => (748, 524)
  :crab       => (912, 432)
  :seabed     => (622, 544)
  :beach      => (800, 400)
  :well       => (378, 164)
  :churchyard => (60, 174)
  :plots      => (478, 146)
  :stall      => (214, 268)
  :chimney    => (510, 216)
}

pub view TownMap() {
  <Zoomable label="Map of Little Ebbing" class="map">
    <svg
      class="ink"
      viewBox="0 0 {scenery.width} {scenery.height}"
      role="img"
      aria-label="The town. Who has the ring: {game.holder.title}."
    >
      <Scenery/>
      <g transform="translate(830 52)"><Fate is_beaten={game.tale.victory is not none}/></g>
      for step in game.seen {
        <Thread step={step}/>
      }
      for holder in Holder.all if holder != :cat or not game.tale.ended.has(:cat) {
        <Inhabitant holder={holder}/>
      }
      for step in game.seen {
        <Toll step={step}/>
      }
      <Traveler holder={game.holder}/>
    </svg>
  </Zoomable>
}

fn ring_spot(holder: Holder) -> (Int, Int) { (spot(holder).0 + 28, spot(holder).1 - 36) }

// How far a thread may bow to either side, in 32nds of its length. The best come first.
const bows = [4, -4, 3, -3, 5, -5, 2, -2, 6, -6, 7, -7, 8, -8]

// A marker's cost can be read if no other marker, nor the ring, is nearer than this.
const elbow_room = 24

const markers = place_markers()

// Bows each thread until its marker has room. The shortest have the least leeway, so they go first.
fn place_markers() -> Map<Handover, (Int, Int)> {
  var taken = [ring_spot(:you)] + Riddance.all.map(riddance => ring_spot(riddance.holder))
  var placed = Map<Handover, (Int, Int)>()
  for step in Handover.all.sorted_by(step => squared_distance(spot(step.from), spot(step.to))) {
    bow = bows.first_where(bow => has_room(bowed(step, bow), taken))
    marker = bowed(step, bow else panic("the map has room for every marker"))
    placed[step] = marker
    taken.push(marker)
  }

  placed
}

fn bowed(step: Handover, bow: Int) -> (Int, Int) {
  ((from_x, from_y), (to_x, to_y)) = (spot(step.from), spot(step.to))
  (
    (from_x + to_x) / 2 + bow * (from_y - to_y) / 32,
    (from_y + to_y) / 2 + bow * (to_x - from_x) / 32 - waist,
  )
}

fn has_room(point: (Int, Int), taken: [(Int, Int)]) -> Bool {
  taken.all(other => squared_distance(point, other) >= elbow_room.pow(2))
}

fn squared_distance(a: (Int, Int), b: (Int, Int)) -> Int { (a.0 - b.0).pow(2) + (a.1 - b.1).pow(2) }

fn halfway(step: Handover) -> (Int, Int) { markers.get(step) else panic("every marker is placed") }

// The control point that takes a handover's curve through its marker.
fn bend(step: Handover) -> (Int, Int) {
  ((from_x, from_y), (to_x, to_y), (x, y)) = (spot(step.from), spot(step.to), halfway(step))
  (2 * x - (from_x + to_x) / 2, 2 * (y + waist) - (from_y + to_y) / 2)
}

view Thread(step: Handover) {
  ((from_x, from_y), (to_x, to_y), (x, y)) = (spot(step.from), spot(step.to), bend(step))

  <path
    class="thread"
    class.taken={game.story is some(story) and story.chain.has(step)}
    class.broken={not is_open(step, game.tale.ended)}
    d="M{from_x} {from_y - waist}Q{x} {y - waist} {to_x} {to_y - waist}"
  />
}

// The marker halfway along a thread, which has its cost and points the way that it runs.
view Toll(step: Handover) {
  ((from_x, from_y), (to_x, to_y), (x, y)) = (spot(step.from), spot(step.to), halfway(step))
  heading = F64(to_y - from_y).atan2(F64(to_x - from_x))

  <g class="toll {step.name}" transform="translate({x} {y})">
    if is_open(step, game.tale.ended) {
      <path d="M18 0 6 9A11 11 0 1 1 6-9Z" fill={paint.gold} style.rotate="{heading}rad"/>
      <text y="5">"{step.cost}"</text>
    } else {
      <circle r="9" fill={paint.pink}/>
      <text y="5">"×"</text>
    }
  </g>
}

// There's one ring on the map, which glides when its holder changes.
view Traveler(holder: Holder) {
  (x, y) = ring_spot(holder)

  <g class="traveler" style.translate="{x}px {y}px"><Jewel/></g>
}

view Inhabitant(holder: Holder) {
  (x, y) = spot(holder)

  <g class="inhabitant {holder.name}" transform="translate({x} {y})" style.--beat={Int(holder)}>
    <g class.alive={not holder.is_place()}>
      <g transform="scale(0.55)" stroke-width="2.6"><Figure holder={holder}/></g>
    </g>
    if game.is_searching and holder != :you {
      <text class="query" y="-58">"?"</text>
    }
    if holder != :chimney {
      <text class="name" y="15">{holder.title}</text>
    }
  </g>
}
