import test_tabs { BoundingBox, BrowserTab, css, open_tab, wait }
import ./helpers/map { distance_to, measure, open_still, zoom_buttons }
import ./helpers/moves { long_tale, tries }
import ./helpers/playing { attempt, give_up, open_saved }
import ./helpers/saves { stored_book }
import ./helpers/watching { watch_panel, watch_the_end }
import ./tale { Ring }
import ./town { Riddance }

with test_tabs

test "the map shows the whole town" {
  tab = open_tab("/")
  expect tab.count(css(".map .figure")) == 26
}

test "one ring travels the map in step with the strip, and no thread runs ahead of it" {
  tab = open_tab("/")
  tab.click("Throw it off the pier")
  for steps, name in ["the seabed", "the mackerel", "Skipper Nan", "Mr. Pike", "you"] {
    watch_panel(tab, steps + 1)
    expect tab.attribute(css(".map .ink"), "aria-label") == "The town. Who has the ring: {name}."
    expect tab.count(css(".map .jewel")) == 1 and tab.count(css(".thread")) == steps
    expect tab.count(css(".known")) == 0
  }

  watch_the_end(tab)
  expect tab.texts(css(".known")) == ["7", "3"] and tab.count(css(".too-dear")) == 0
}

test "the ring and the threads are drawn where their holders stand" {
  tab = open_tab("/")
  tab.click("Give it to Skipper Nan")
  wait(2s)
  expect (tab.attribute(css(".traveler"), "style") else "").contains("368px 362px")
  line = tab.attribute(css(".thread"), "d") else ""
  expect line.starts_with("M392 467Q") and line.ends_with(" 340 378")
}

test "the map keeps the handovers of earlier returns, with their costs" {
  tab = open_tab("/")
  attempt(tab, "Throw it off the pier")
  attempt(tab, "Bury it on the beach")
  expect tab.count(css(".thread")) == 6 and tab.count(css(".thread.taken")) == 2
  expect tab.texts(css(".marker.skipper_to_fishmonger")) == ["1"]
  expect tab.texts(css(".marker.home_by_swim")) == ["3"]
}

// How far each side of a marker's box is from the place that the layout gives it.
fn reaches(box: BoundingBox, step: Handover) -> List<F64> {
  marker = thread_of(step).marker
  (x, y) = (F64(marker.x), F64(marker.y))
  [x - box.x, y - box.y, box.x + box.width - x, box.y + box.height - y]
}

// The tests in map_layout.tests take this for granted. A turned marker's box has corners, which are
// up to 21.1 from its middle.
test "a marker is drawn at its own place and size, with a cost or a cross" {
  tab = open_still(:drowned, long_tale)
  tale = stored_book(tab).tale()
  seen = Handover.all.filter(step => tale.has_seen(step))
  boxes = measure(tab, ".marker")
  expect boxes.size == seen.size and tab.count(css(".thread")) == seen.size
  for at, box in boxes {
    least = if is_open(seen[at], tale.ended) { 10.5 } else { 8.5 }
    for reach in reaches(box, seen[at]) { expect least <= reach <= 21.5 }
  }
}

// A marker's box reaches farthest on the side of its point.
test "an open marker points the way that its handover runs" {
  tab = open_still(:engagement, [:attempt(:off_pier)])
  chain: List<Handover> = [
    :seabed_to_mackerel, :mackerel_to_skipper, :skipper_to_fishmonger, :home_by_fish,
  ]
  for step in chain {
    box = measure(tab, ".marker.{step.name}")[0]
    (from, to, marker) = (spot(step.from), spot(step.to), thread_of(step).marker)
    lean = (box.y + box.height / 2.0 - F64(marker.y)).atan2(box.x + box.width / 2.0 - F64(marker.x))
    expect (lean - F64(to.y - from.y).atan2(F64(to.x - from.x))).cos() > 0.99
  }
}

test "a sleeping marker keeps its place, cost and thread, and has a shape of its own" {
  tab = open_saved(:eternity, [:attempt(:off_pier), :attempt(:to_skipper)])
  mackerel = [".marker.seabed_to_mackerel", ".marker.mackerel_to_skipper"]
  places = mackerel.map(marker => tab.attribute(css(marker), "transform"))
  tab.click("Throw it off the pier")
  expect tab.count(css(".asleep, .marker rect")) == 0
  tab.click("Skip ahead")
  expect mackerel.map(marker => tab.texts(css("{marker}.asleep")).join("")) == ["2", "2"]
  expect mackerel.map(marker => tab.attribute(css(marker), "transform")) == places
  expect tab.count(css(".marker.asleep")) == 2 and tab.count(css(".marker rect")) == 2
  expect tab.count(css(".thread")) == 4 and tab.count(css(".thread.asleep")) == 2

  attempt(tab, "Throw it off the pier")
  expect tab.texts(css(".marker.asleep")) == ["4", "3"]
  expect tab.count(css(".asleep.seabed_to_crab, .asleep.home_by_swim")) == 2

  // An ended habit is a cross both while the crab is away, and once he's back.
  give_up(tab, "Give up swimming")
  expect tab.texts(css(".marker.asleep")) == ["4"]
    and tab.texts(css(".marker.home_by_swim")) == ["×"]
  attempt(tab, "Give it to Skipper Nan")
  expect tab.count(css(".asleep")) == 0 and tab.texts(css(".marker.home_by_swim")) == ["×"]
}

// These are open all year, and taking them in turn makes no repeat, so every attempt is told.
const ways_in_turn: List<Text> = ["Give it to Skipper Nan", "Throw it at a gull"]

test "the map has the weather of its season, and keeps it while an attempt is told" {
  tab = open_saved(:eternity, [])
  for at, season in ["spring", "summer", "autumn", "winter", "spring"] {
    expect tab.attribute(css(".weather"), "data-season") == season
    tab.click(ways_in_turn[at % 2])
    expect tab.attribute(css(".weather"), "data-season") == season
    tab.click("Skip ahead")
  }

  tab.click(css(".ring-label.ring-drowned"))
  expect tab.count(css(".weather")) == 0
}

test "those who are away have a sign and a name, and fate doesn't ask them" {
  tab = open_saved(:eternity, [])
  absent: List<List<Text>> = [
    ["Sailor Ivo", "the magpie", "the crab"],
    ["Mother", "the vicar", "chimney"],
    ["little Tam", "the hen", "Biscuit"],
    ["the mackerel", "the beach", "the vegetable plots"],
  ]
  for at, names in absent {
    tab.click(ways_in_turn[at % 2])
    expect tab.texts(css(".map .away ~ .name")) == names and tab.count(css(".map .faded")) == 3
    expect tab.count(css(".query")) == 22 and tab.count(css(".map .away ~ .query")) == 0
    tab.click("Skip ahead")
  }
}

test "a sleeping marker takes no more room than an open one" {
  tab = open_still(:eternity, tries(:off_pier, 3))
  for step in [Handover.seabed_to_mackerel, Handover.mackerel_to_skipper] {
    box = measure(tab, ".marker.asleep.{step.name}")[0]
    for reach in reaches(box, step) { expect 9.5 <= reach <= 19.0 }
  }
}

test "on a phone, the zoom buttons are clear of the ring's first stop, and still zoom" {
  set_time_limit(120s)
  tab = open_still(:engagement, [])
  (width, height) = each((390, 800), (320, 640))
  tab.resize(width, height)
  attempt(tab, "Throw it off the pier")
  expect tab.texts(css(".marker.seabed_to_mackerel")) == ["2"]
  buttons = tab.bounding_boxes(css(zoom_buttons))
  for part in [".inhabitant.mackerel", ".inhabitant.seabed", ".marker.seabed_to_mackerel"] {
    box = tab.bounding_box(css(part))
    expect not buttons.any(button => button.overlaps(box))
  }

  whole = tab.bounding_box(css(".map .ink")).width
  for (label, scale) in [("Zoom in", 2.0), ("Zoom in", 4.0), ("Zoom out", 2.0), ("Show all", 1.0)] {
    tab.click(label)
    expect (tab.bounding_box(css(".map .ink")).width - scale * whole).abs() < 1.0
  }
}

// The map is narrowest at 320, and again at 960, where the choices move beside it. The buttons move
// into its corner at 738 and 1184. The ring's glint reaches 27.
test "at any width, the zoom buttons are full size, and cover nothing that a tale could show" {
  set_time_limit(120s)
  tab = open_still(:engagement, [])
  var crowded = List<Int>()
  for width in [
    320, 360, 390, 480, 600, 737, 738, 768, 959, 960, 1024, 1100, 1183, 1184, 1280, 2560,
  ] {
    tab.resize(width, 800)
    sizes = tab.bounding_boxes(css(zoom_buttons))
    expect sizes.size == 3 and sizes.all(box => box.width >= 32.0 and box.height >= 32.0)

    parts = measure(tab, ".map .figure, .map .name")
    is_crowded = measure(tab, zoom_buttons).any(button => {
      parts.any(part => part.overlaps(button))
        or Handover.all.any(step => distance_to(button, thread_of(step).marker) < 19.0)
        or Holder.all.any(holder => distance_to(button, ring_spot(holder)) < 27.0)
    })

    if is_crowded { crowded.push(width) }
  }

  expect crowded == []
}
