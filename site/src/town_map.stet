// The map of the town, with the ring on it and every handover that the returns have shown.
import extra/zoomable { Zoomable }
import ./art/figures { Fate, Figure, Jewel }
import ./art/paint
import ./art/scenery { Scenery }
import ./game
import ./handovers { Handover }
import ./seasons { is_asleep, is_away }
import ./tale { Tale, is_open }
import ./town { Holder, Riddance }

// Threads are tied on this far above a holder's feet.
const waist = 20

// Where each holder stands.
table spot(holder: Holder) -> (Int, Int) {
  :you        => (490, 330)
  :mother     => (800, 172)
  :neighbor   => (728, 286)
  :child      => (695, 388)
  :skipper    => (392, 487)
  :fishmonger => (340, 398)
  :cook       => (174, 396)
  :baker      => (372, 292)
  :postie     => (822, 272)
  :vicar      => (226, 172)
  :pawnbroker => (126, 290)
  :sailor     => (146, 507)
  :gull       => (575, 398)
  :magpie     => (298, 101)
  :hen        => (590, 168)
  :cat        => (572, 300)
  :dog        => (912, 322)
  :mackerel   => (748, 524)
  :crab       => (912, 432)
  :seabed     => (622, 544)
  :beach      => (800, 400)
  :well       => (378, 164)
  :churchyard => (60, 174)
  :plots      => (478, 146)
  :stall      => (214, 268)
  :chimney    => (510, 216)
}

pub view TownMap() {
  <Zoomable label="Map of Little Ebbing" class="map">
    <svg
      class="ink"
      viewBox="0 0 {scenery.width} {scenery.height}"
      role="img"
      aria-label="The town. Who has the ring: {game.holder.title}."
    >
      <Scenery season={game.tale.season()}/>
      <g transform="translate(830 52)"><Fate is_beaten={game.tale.victory is not none}/></g>
      for step in game.seen {
        <Thread step={step}/>
      }
      for holder in Holder.all if holder != :cat or not game.tale.ended.has(:cat) {
        <Inhabitant holder={holder}/>
      }
      for step in game.seen {
        <Toll step={step}/>
      }
      <Traveler holder={game.holder}/>
    </svg>
  </Zoomable>
}

fn has_name(holder: Holder) -> Bool { holder != :chimney }

fn ring_spot(holder: Holder) -> (Int, Int) { (spot(holder).0 + 28, spot(holder).1 - 36) }

data Area { left: Int, top: Int, right: Int, bottom: Int }

fn Area.overlaps(self, other: Area) -> Bool {
  @left < other.right and other.left < @right and @top < other.bottom and other.top < @bottom
}

// How far each of these can reach from its middle. A marker may be turned any way.
const marker_reach = 21
const cost_reach = 9
const ring_reach = 17

fn square(middle: (Int, Int), reach: Int) -> Area {
  (x, y) = middle
  Area { left: x - reach, top: y - reach, right: x + reach, bottom: y + reach }
}

// People are tall and narrow, and the animals and places are squat.
fn figure_area(holder: Holder) -> Area {
  (x, y) = spot(holder)
  is_squat = holder.is_place() or holder is :gull | :magpie | :hen | :cat | :dog | :mackerel | :crab
  if is_squat {
    return Area { left: x - 29, top: y - 49, right: x + 27, bottom: y + 1 }
  }

  Area { left: x - 18, top: y - 64, right: x + 22, bottom: y + 1 }
}

// The font depends on the device, so this allows for a wide one.
fn name_area(holder: Holder) -> Area {
  (x, y) = spot(holder)
  reach = 4 * holder.title.size + 5
  Area { left: x - reach, top: y, right: x + reach, bottom: y + 20 }
}

// A marker's offset from the middle of a straight thread, in 32nds of the thread's length.
data Shift { along: Int, bow: Int }

// A gentle bow comes first. Any farther along, and a thread would overshoot its end.
fn shifts_by_preference() -> List<Shift> {
  var shifts = List<Shift>()
  for along in -8..=8 {
    for bow in reverse -24..=24 { shifts.push(Shift { along, bow }) }
  }

  shifts.sorted_by(shift => shift.along.pow(2) + (shift.bow.abs() - 3).pow(2))
}

// Every marker has a place of its own, whichever are shown, so none moves in the course of a tale.
const markers = place_markers()

// Bends each thread until its marker has room. The shortest have the least leeway, and go first.
fn place_markers() -> Map<Handover, (Int, Int)> {
  rests = [Holder.you] + Riddance.all.map(riddance => riddance.holder)
  var taken = Holder.all.map(figure_area)
    + Holder.all.filter(has_name).map(name_area)
    + rests.map(holder => square(ring_spot(holder), ring_reach))
  var placed = Map<Handover, (Int, Int)>()
  shifts = shifts_by_preference()
  for step in Handover.all.sorted_by(step => squared_distance(spot(step.from), spot(step.to))) {
    shift = shifts.first_where(shift => has_room(shifted(step, shift), taken))
    marker = shifted(step, shift else panic("the map has room for every marker"))
    placed[step] = marker
    taken.push(square(marker, cost_reach))
  }

  placed
}

fn shifted(step: Handover, shift: Shift) -> (Int, Int) {
  ((from_x, from_y), (to_x, to_y)) = (spot(step.from), spot(step.to))
  (across, down) = (to_x - from_x, to_y - from_y)
  (
    (from_x + to_x) / 2 + (shift.along * across - shift.bow * down) / 32,
    (from_y + to_y) / 2 + (shift.along * down + shift.bow * across) / 32 - waist,
  )
}

fn has_room(point: (Int, Int), taken: [Area]) -> Bool {
  area = square(point, marker_reach)
  is_on_map = area.left >= 0
    and area.top >= 0
    and area.right <= scenery.width
    and area.bottom <= scenery.height
  is_on_map and not taken.any(other => area.overlaps(other))
}

fn squared_distance(a: (Int, Int), b: (Int, Int)) -> Int { (a.0 - b.0).pow(2) + (a.1 - b.1).pow(2) }

fn halfway(step: Handover) -> (Int, Int) { markers.get(step) else panic("every marker is placed") }

// The control point that takes a handover's curve through its marker.
fn bend(step: Handover) -> (Int, Int) {
  ((from_x, from_y), (to_x, to_y), (x, y)) = (spot(step.from), spot(step.to), halfway(step))
  (2 * x - (from_x + to_x) / 2, 2 * (y + waist) - (from_y + to_y) / 2)
}

// A handover whose habit has ended is shown as broken, whoever is away.
fn is_shown_asleep(step: Handover, tale: Tale) -> Bool {
  claim result
    == (is_open(step, tale.ended)
      and (is_away(step.from, tale.season()) or is_away(step.to, tale.season())))

  is_open(step, tale.ended) and is_asleep(step, tale.season())
}

view Thread(step: Handover) {
  ((from_x, from_y), (to_x, to_y), (x, y)) = (spot(step.from), spot(step.to), bend(step))

  <path
    class="thread"
    class.taken={game.story is some(story) and story.chain.has(step)}
    class.broken={not is_open(step, game.tale.ended)}
    class.asleep={is_shown_asleep(step, game.tale)}
    d="M{from_x} {from_y - waist}Q{x} {y - waist} {to_x} {to_y - waist}"
  />
}

// The marker halfway along a thread, which has its cost and points the way that it runs.
view Toll(step: Handover) {
  live is_sleeping = is_shown_asleep(step, game.tale)

  ((from_x, from_y), (to_x, to_y), (x, y)) = (spot(step.from), spot(step.to), halfway(step))
  heading = F64(to_y - from_y).atan2(F64(to_x - from_x))

  <g class="toll {step.name}" class.asleep={@is_sleeping} transform="translate({x} {y})">
    if @is_sleeping {
      <path d="M18 0 9 5V-5Z" fill={paint.navy} style.rotate="{heading}rad"/>
      <rect x="-11.5" y="-10" width="23" height="20" rx="2" fill={paint.navy}/>
      <path d="M9-7A5 5 0 1 0 9 2 5.5 5.5 0 0 1 9-7Z" fill={paint.gold} stroke="none"/>
      <text x="-4" y="5">"{step.cost}"</text>
    } else if is_open(step, game.tale.ended) {
      <path d="M18 0 6 9A11 11 0 1 1 6-9Z" fill={paint.gold} style.rotate="{heading}rad"/>
      <text y="5">"{step.cost}"</text>
    } else {
      <circle r="9" fill={paint.pink}/>
      <text y="5">"×"</text>
    }
  </g>
}

// There's one ring on the map, which glides when its holder changes.
view Traveler(holder: Holder) {
  (x, y) = ring_spot(holder)

  <g class="traveler" style.translate="{x}px {y}px"><Jewel/></g>
}

view Inhabitant(holder: Holder) {
  live is_absent = is_away(holder, game.tale.season())

  (x, y) = spot(holder)

  <g class="inhabitant {holder.name}" transform="translate({x} {y})" style.--beat={Int(holder)}>
    <g class.alive={not holder.is_place() and not @is_absent} class.faded={@is_absent}>
      <g transform="scale(0.55)" stroke-width="2.6"><Figure holder={holder}/></g>
    </g>
    if @is_absent {
      <AwaySign holder={holder}/>
    } else if game.is_searching and holder != :you {
      <text class="query" y="-58">"?"</text>
    }
    if has_name(holder) {
      <text class="name" y="15">{holder.title}</text>
    }
  </g>
}

// This stays within the room that's kept for the figure, so that no marker covers it.
view AwaySign(holder: Holder) {
  <g class="away">
    <rect x="-17" y="-21" width="38" height="16" rx="2" fill={paint.red} stroke-width="1.5"/>
    <text x="2" y="-9.5" textLength="32" lengthAdjust="spacingAndGlyphs">"away"</text>
  </g>
  if not has_name(holder) {
    <text class="name" y="-28" textLength="50" lengthAdjust="spacingAndGlyphs">{holder.name}</text>
  }
}
