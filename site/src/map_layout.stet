// Where everything goes on the map, in its own units. town_map.stet does the drawing.
import ./art/scenery
import ./handovers { Handover }
import ./town { Holder, Riddance }

pub data Point { x: Int, y: Int }

// Where each holder stands.
table coordinates(holder: Holder) -> (Int, Int) {
  :you        => (490, 330)
  :mother     => (800, 172)
  :neighbor   => (728, 286)
  :child      => (695, 388)
  :skipper    => (392, 487)
  :fishmonger => (340, 398)
  :cook       => (174, 396)
  :baker      => (372, 292)
  :postie     => (822, 272)
  :vicar      => (226, 172)
  :pawnbroker => (126, 290)
  :sailor     => (146, 507)
  :gull       => (575, 398)
  :magpie     => (298, 101)
  :hen        => (590, 168)
  :cat        => (572, 300)
  :dog        => (912, 322)
  :mackerel   => (748, 524)
  :crab       => (912, 432)
  :seabed     => (622, 544)
  :beach      => (800, 400)
  :well       => (378, 164)
  :churchyard => (60, 174)
  :plots      => (478, 146)
  :stall      => (214, 268)
  :chimney    => (510, 216)
}

pub fn spot(holder: Holder) -> Point {
  (x, y) = coordinates(holder)
  Point { x, y }
}

pub fn ring_spot(holder: Holder) -> Point {
  Point { x: spot(holder).x + 28, y: spot(holder).y - 36 }
}

// Threads are tied on above a holder's feet.
fn waist(holder: Holder) -> Point { Point { ..spot(holder), y: spot(holder).y - 20 } }

// Markers have the room below your chimney, where its name would go.
pub fn has_name(holder: Holder) -> Bool { holder != :chimney }

// A handover's curve, from its giver to its taker, which runs through the marker that has its cost.
pub data Thread { from: Point, to: Point, marker: Point }

// Every marker has a place of its own, whichever are shown, so none moves in the course of a tale.
const threads = place_markers()

pub fn thread_of(step: Handover) -> Thread {
  threads.get(step) else panic("every marker is placed")
}

fn straight_thread(step: Handover) -> Thread {
  (from, to) = (waist(step.from), waist(step.to))
  Thread { from, to, marker: middle(from, to) }
}

fn middle(a: Point, b: Point) -> Point { Point { x: (a.x + b.x) / 2, y: (a.y + b.y) / 2 } }

// How far the taker is to the right of the giver, and how far below.
fn Thread.span(self) -> (Int, Int) { (@to.x - @from.x, @to.y - @from.y) }

// The angle from the giver to the taker, in radians.
pub fn Thread.heading(self) -> F64 {
  (across, down) = @span()
  F64(down).atan2(F64(across))
}

// The control point that takes the curve through its marker.
pub fn Thread.bend(self) -> Point {
  straight = middle(@from, @to)
  Point { x: 2 * @marker.x - straight.x, y: 2 * @marker.y - straight.y }
}

// Bends each thread until its marker has room. The shortest have the least leeway, and go first.
fn place_markers() -> Map<Handover, Thread> {
  rests = [Holder.you] + Riddance.all.map(riddance => riddance.holder)
  var taken = Holder.all.map(figure_area)
    + Holder.all.filter(has_name).map(name_area)
    + rests.map(holder => square(ring_spot(holder), ring_reach))
  var placed = Map<Handover, Thread>()
  shifts = shifts_by_preference()
  for step in Handover.all.sorted_by(step => straight_thread(step).squared_length()) {
    straight = straight_thread(step)
    shift = shifts.first_where(shift => has_room(straight.shifted_marker(shift), taken))
    marker = straight.shifted_marker(shift else panic("the map has room for every marker"))
    placed[step] = Thread { ..straight, marker }
    taken.push(square(marker, cost_reach))
  }

  placed
}

fn Thread.squared_length(self) -> Int {
  (across, down) = @span()
  across.pow(2) + down.pow(2)
}

// A marker's offset from the middle of a straight thread, in 32nds of the thread's length.
data Shift { along: Int, bow: Int }

// A gentle bow comes first. Any farther along, and a thread would overshoot its end.
fn shifts_by_preference() -> List<Shift> {
  var shifts = List<Shift>()
  for along in -8..=8 {
    for bow in reverse -24..=24 { shifts.push(Shift { along, bow }) }
  }

  shifts.sorted_by(shift => shift.along.pow(2) + (shift.bow.abs() - 3).pow(2))
}

fn Thread.shifted_marker(self, shift: Shift) -> Point {
  (across, down) = @span()
  Point {
    x: @marker.x + (shift.along * across - shift.bow * down) / 32,
    y: @marker.y + (shift.along * down + shift.bow * across) / 32,
  }
}

data Area { left: Int, top: Int, right: Int, bottom: Int }

fn Area.overlaps(self, other: Area) -> Bool {
  @left < other.right and other.left < @right and @top < other.bottom and other.top < @bottom
}

// How far each of these can reach from its middle. A marker may be turned any way.
const marker_reach = 21
const cost_reach = 9
const ring_reach = 17

fn square(center: Point, reach: Int) -> Area {
  Point { x, y } = center
  Area { left: x - reach, top: y - reach, right: x + reach, bottom: y + reach }
}

// People are tall and narrow, and the animals and places are squat.
fn figure_area(holder: Holder) -> Area {
  Point { x, y } = spot(holder)
  is_squat = holder.is_place() or holder is :gull | :magpie | :hen | :cat | :dog | :mackerel | :crab
  if is_squat {
    return Area { left: x - 29, top: y - 49, right: x + 27, bottom: y + 1 }
  }

  Area { left: x - 18, top: y - 64, right: x + 22, bottom: y + 1 }
}

// The font depends on the device, so this allows for a wide one.
fn name_area(holder: Holder) -> Area {
  Point { x, y } = spot(holder)
  reach = 4 * holder.title.size + 5
  Area { left: x - reach, top: y, right: x + reach, bottom: y + 20 }
}

fn has_room(marker: Point, taken: [Area]) -> Bool {
  area = square(marker, marker_reach)
  is_on_map = area.left >= 0
    and area.top >= 0
    and area.right <= scenery.width
    and area.bottom <= scenery.height
  is_on_map and not taken.any(other => area.overlaps(other))
}
