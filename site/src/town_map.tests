import test_tabs { BoundingBox, BrowserTab, css, open_tab, wait }
import ./book { Book, Move }
import ./helpers/moves { long_tale, tries }
import ./helpers/playing { attempt, give_up, open_saved }
import ./helpers/saves { stored_book }
import ./helpers/watching { watch_panel, watch_the_end }
import ./tale { Ring }
import ./town { Riddance }

with test_tabs

test "the map shows the whole town" {
  tab = open_tab("/")
  expect tab.count(css(".map .figure")) == 26
}

test "one ring travels the map in step with the strip, and no thread runs ahead of it" {
  tab = open_tab("/")
  tab.click("Throw it off the pier")
  for steps, name in ["the seabed", "the mackerel", "Skipper Nan", "Mr. Pike", "you"] {
    watch_panel(tab, steps + 1)
    expect tab.attribute(css(".map .ink"), "aria-label") == "The town. Who has the ring: {name}."
    expect tab.count(css(".map .jewel")) == 1 and tab.count(css(".thread")) == steps
    expect tab.count(css(".known")) == 0
  }

  watch_the_end(tab)
  expect tab.texts(css(".known")) == ["7", "3"] and tab.count(css(".too-dear")) == 0
}

test "the ring and the threads are drawn where their holders stand" {
  tab = open_tab("/")
  tab.click("Give it to Skipper Nan")
  wait(2s)
  expect (tab.attribute(css(".traveler"), "style") else "").contains("368px 362px")
  line = tab.attribute(css(".thread"), "d") else ""
  expect line.starts_with("M392 467Q") and line.ends_with(" 340 378")
}

test "the map keeps the handovers of earlier returns, with their costs" {
  tab = open_tab("/")
  attempt(tab, "Throw it off the pier")
  attempt(tab, "Bury it on the beach")
  expect tab.count(css(".thread")) == 6 and tab.count(css(".thread.taken")) == 2
  expect tab.texts(css(".toll.skipper_to_fishmonger")) == ["1"]
  expect tab.texts(css(".toll.home_by_swim")) == ["3"]
}

test "the ways to and from the chimney both show their costs" {
  tab = open_saved(:drowned, [
    :attempt(:in_churchyard), :give_up(:cat), :attempt(:at_gull), :give_up(:buns),
    :attempt(:at_gull), :give_up(:birds), :attempt(:to_sailor), :give_up(:quiz),
    :attempt(:in_churchyard),
  ])
  there = tab.bounding_box(css(".toll.magpie_to_chimney text"))
  expect not there.overlaps(tab.bounding_box(css(".toll.chimney_to_magpie text")))
}

fn distance(a: (Int, Int), b: (Int, Int)) -> F64 { F64(a.0 - b.0).hypot(F64(a.1 - b.1)) }

// With its outline, a marker's point reaches 19 from its middle. The ring's halo reaches 17, and a
// digit 7, or 11 on a sleeping marker.
test "every marker's cost can be read, whichever others show and wherever the ring rests" {
  rests = [Holder.you] + Riddance.all.map(riddance => riddance.holder)
  hidden = Handover.all.filter(step => {
    (x, y) = halfway(step)
    not (19 <= x <= scenery.width - 19 and 19 <= y <= scenery.height - 19)
      or Handover.all.any(other => other != step and distance((x, y), halfway(other)) < 30.0)
      or rests.any(holder => distance((x, y), ring_spot(holder)) < 36.0)
  })

  expect hidden == []
}

test "every marker is on its own thread" {
  for step in Handover.all {
    ((from_x, from_y), (to_x, to_y), (x, y)) = (spot(step.from), spot(step.to), bend(step))
    middle = ((from_x + 2 * x + to_x) / 4, (from_y + 2 * y + to_y) / 4 - waist)
    expect middle == halfway(step)
  }
}

test "no thread is bent off the map" {
  for step in Handover.all {
    ((from_x, from_y), (to_x, to_y), (x, y)) = (spot(step.from), spot(step.to), bend(step))
    for done in 0..=20 {
      (first, second, third) = ((20 - done).pow(2), 2 * done * (20 - done), done.pow(2))
      expect 0 < (first * from_x + second * x + third * to_x) / 400 < scenery.width
      expect 0 < (first * from_y + second * y + third * to_y) / 400 - waist < scenery.height
    }
  }
}

// Opens a tale with motion reduced, so that each figure stands still to be measured.
fn open_still(ring: Ring, moves: [Move]) -> BrowserTab {
  tab = open_saved(ring, moves)
  tab.resize(1280, 800)
  tab.set_reduced_motion(true)
  tab
}

// The boxes of the figures and names that are under a marker.
fn covered(tab: BrowserTab) -> List<BoundingBox> {
  tolls = tab.bounding_boxes(css(".toll"))
  parts = tab.bounding_boxes(css(".map .figure, .map .name"))
  parts.filter(part => tolls.any(toll => toll.overlaps(part)))
}

test "the crab's marker is clear of Tam, and becomes a cross in the same place" {
  tab = open_still(:engagement, [:attempt(:off_pier), :give_up(:fish), :attempt(:off_pier)])
  expect tab.texts(css(".route"))[0] == "Back for 7 coins: the seabed → the beach → the crab → me."
  expect tab.count(css(".toll")) == 7 and tab.count(css(".toll", text: "×")) == 1
  crab = css(".toll.home_by_swim")
  expect tab.texts(crab) == ["3"] and covered(tab) == []

  place = tab.attribute(crab, "transform") else panic("a marker has a place")
  give_up(tab, "Give up swimming")
  expect tab.texts(crab) == ["×"] and tab.attribute(crab, "transform") == place
  expect covered(tab) == []
}

test "the markers from the gull are clear of you and your cat" {
  tab = open_still(:engagement, [:attempt(:at_gull)])
  expect tab.texts(css(".route"))
    == ["Back for 4 coins: the gull → Bram the baker → Mrs. Pruitt → me."]
  expect tab.texts(css(".toll")) == ["1", "1", "2"] and covered(tab) == []
}

test "the markers from the sailor are clear of Mr. Pike, who stands in their way" {
  tab = open_still(:engagement, [:attempt(:to_sailor)])
  expect tab.texts(css(".route")) == ["Back for 4 coins: Sailor Ivo → Chef Odile → me."]
  expect tab.texts(css(".toll")) == ["2", "2"] and covered(tab) == []
}

test "every name can be read after trying all twelve ways" {
  tab = open_still(:engagement, Riddance.all.map(riddance => Move.attempt(riddance)))
  expect tab.count(css(".toll")) == 22 and tab.count(css(".map .name")) == 25
  expect covered(tab) == []
}

test "every name can be read after fourteen returns" {
  tab = open_still(:drowned, long_tale)
  expect tab.count(css(".resolution")) == 14
  expect tab.texts(css(".route"))[0].starts_with("Back for 12 coins")
  expect covered(tab) == []
}

// Measures what the browser has drawn, in the map's own units.
fn measure(tab: BrowserTab, selector: Str) -> List<BoundingBox> {
  map = tab.bounding_box(css(".map .ink"))
  scale = F64(scenery.width) / map.width
  tab.bounding_boxes(css(selector)).map(box => BoundingBox {
    x: (box.x - map.x) * scale,
    y: (box.y - map.y) * scale,
    width: box.width * scale,
    height: box.height * scale,
  })
}

fn distance_to(box: BoundingBox, point: (Int, Int)) -> F64 {
  (x, y) = (F64(point.0), F64(point.1))
  (x - x.clamp(box.x, box.x + box.width)).hypot(y - y.clamp(box.y, box.y + box.height))
}

// A browser's boxes leave out the outlines, which add 1 to a marker's 18, and up to 2 to the rest.
test "no marker that any tale could show reaches a name or a figure" {
  tab = open_still(:engagement, [])
  tab.resize(each(320, 1280), 800)
  parts = measure(tab, ".map .figure, .map .name")
  expect parts.size == 26 + 25
  covering = Handover.all.filter(step => parts.any(part => distance_to(part, halfway(step)) < 21.0))
  expect covering == []
}

// The tests of all 77 markers take this for granted. A turned marker's box has corners, which are
// up to 21.1 from its middle.
test "a marker is drawn at its own place and size, with a cost or a cross" {
  tab = open_still(:drowned, long_tale)
  tale = stored_book(tab).tale()
  seen = Handover.all.filter(step => tale.has_seen(step))
  boxes = measure(tab, ".toll")
  expect boxes.size == seen.size and tab.count(css(".thread")) == seen.size
  for at, box in boxes {
    (x, y) = (F64(halfway(seen[at]).0), F64(halfway(seen[at]).1))
    least = if is_open(seen[at], tale.ended) { 10.5 } else { 8.5 }
    for reach in [x - box.x, y - box.y, box.x + box.width - x, box.y + box.height - y] {
      expect least <= reach <= 21.5
    }
  }
}

// A marker's box reaches farthest on the side of its point.
test "an open marker points the way that its handover runs" {
  tab = open_still(:engagement, [:attempt(:off_pier)])
  chain: List<Handover> = [
    :seabed_to_mackerel, :mackerel_to_skipper, :skipper_to_fishmonger, :home_by_fish,
  ]
  for step in chain {
    box = measure(tab, ".toll.{step.name}")[0]
    ((from_x, from_y), (to_x, to_y), (x, y)) = (spot(step.from), spot(step.to), halfway(step))
    lean = (box.y + box.height / 2.0 - F64(y)).atan2(box.x + box.width / 2.0 - F64(x))
    expect (lean - F64(to_y - from_y).atan2(F64(to_x - from_x))).cos() > 0.99
  }
}

test "a sleeping marker keeps its place, cost and thread, and has a shape of its own" {
  tab = open_saved(:eternity, [:attempt(:off_pier), :attempt(:to_skipper)])
  mackerel = [".toll.seabed_to_mackerel", ".toll.mackerel_to_skipper"]
  places = mackerel.map(toll => tab.attribute(css(toll), "transform"))
  tab.click("Throw it off the pier")
  expect tab.count(css(".asleep, .toll rect")) == 0
  tab.click("Skip ahead")
  expect mackerel.map(toll => tab.texts(css("{toll}.asleep")).join("")) == ["2", "2"]
  expect mackerel.map(toll => tab.attribute(css(toll), "transform")) == places
  expect tab.count(css(".toll.asleep")) == 2 and tab.count(css(".toll rect")) == 2
  expect tab.count(css(".thread")) == 4 and tab.count(css(".thread.asleep")) == 2

  attempt(tab, "Throw it off the pier")
  expect tab.texts(css(".toll.asleep")) == ["4", "3"]
  expect tab.count(css(".asleep.seabed_to_crab, .asleep.home_by_swim")) == 2

  // An ended habit is a cross both while the crab is away, and once he's back.
  give_up(tab, "Give up swimming")
  expect tab.texts(css(".toll.asleep")) == ["4"] and tab.texts(css(".toll.home_by_swim")) == ["×"]
  attempt(tab, "Give it to Skipper Nan")
  expect tab.count(css(".asleep")) == 0 and tab.texts(css(".toll.home_by_swim")) == ["×"]
}

// These are open all year, and taking them in turn makes no repeat, so every attempt is told.
const ways_in_turn: List<Text> = ["Give it to Skipper Nan", "Throw it at a gull"]

test "the map has the weather of its season, and keeps it while an attempt is told" {
  tab = open_saved(:eternity, [])
  for at, season in ["spring", "summer", "autumn", "winter", "spring"] {
    expect tab.attribute(css(".weather"), "data-season") == season
    tab.click(ways_in_turn[at % 2])
    expect tab.attribute(css(".weather"), "data-season") == season
    tab.click("Skip ahead")
  }

  tab.click(css(".ring-label.ring-drowned"))
  expect tab.count(css(".weather")) == 0
}

test "those who are away have a sign and a name, and fate doesn't ask them" {
  tab = open_saved(:eternity, [])
  absent: List<List<Text>> = [
    ["Sailor Ivo", "the magpie", "the crab"],
    ["Mother", "the vicar", "chimney"],
    ["little Tam", "the hen", "Biscuit"],
    ["the mackerel", "the beach", "the vegetable plots"],
  ]
  for at, names in absent {
    tab.click(ways_in_turn[at % 2])
    expect tab.texts(css(".map .away ~ .name")) == names and tab.count(css(".map .faded")) == 3
    expect tab.count(css(".query")) == 22 and tab.count(css(".map .away ~ .query")) == 0
    tab.click("Skip ahead")
  }
}

test "in no season could a marker reach a name, a figure or the sign of someone who's away" {
  set_time_limit(120s)
  tab = open_still(:eternity, tries(:off_pier, each(0..4)))
  for width in [320, 1280] {
    tab.resize(width, 800)
    expect tab.count(css(".map .away")) == 3
    parts = measure(tab, ".map .figure, .map .name, .map .away")
    covering =
      Handover.all.filter(step => parts.any(part => distance_to(part, halfway(step)) < 21.0))
    expect covering == []
    expect not measure(tab, zoom_buttons).any(button => parts.any(part => part.overlaps(button)))
  }
}

test "a sleeping marker takes no more room than an open one" {
  tab = open_still(:eternity, tries(:off_pier, 3))
  for step in [Handover.seabed_to_mackerel, Handover.mackerel_to_skipper] {
    (x, y) = (F64(halfway(step).0), F64(halfway(step).1))
    box = measure(tab, ".toll.asleep.{step.name}")[0]
    for reach in [x - box.x, y - box.y, box.x + box.width - x, box.y + box.height - y] {
      expect 9.5 <= reach <= 19.0
    }
  }
}

const zoom_buttons = ".map button"

test "on a phone, the zoom buttons are clear of the ring's first stop, and still zoom" {
  set_time_limit(120s)
  tab = open_still(:engagement, [])
  (width, height) = each((390, 800), (320, 640))
  tab.resize(width, height)
  attempt(tab, "Throw it off the pier")
  expect tab.texts(css(".toll.seabed_to_mackerel")) == ["2"]
  buttons = tab.bounding_boxes(css(zoom_buttons))
  for part in [".inhabitant.mackerel", ".inhabitant.seabed", ".toll.seabed_to_mackerel"] {
    box = tab.bounding_box(css(part))
    expect not buttons.any(button => button.overlaps(box))
  }

  whole = tab.bounding_box(css(".map .ink")).width
  for (label, scale) in [("Zoom in", 2.0), ("Zoom in", 4.0), ("Zoom out", 2.0), ("Show all", 1.0)] {
    tab.click(label)
    expect (tab.bounding_box(css(".map .ink")).width - scale * whole).abs() < 1.0
  }
}

// The map is narrowest at 320, and again at 960, where the choices move beside it. The buttons move
// into its corner at 738 and 1184. The ring's glint reaches 27.
test "at any width, the zoom buttons are full size, and cover nothing that a tale could show" {
  set_time_limit(120s)
  tab = open_still(:engagement, [])
  var crowded = List<Int>()
  for width in [
    320, 360, 390, 480, 600, 737, 738, 768, 959, 960, 1024, 1100, 1183, 1184, 1280, 2560,
  ] {
    tab.resize(width, 800)
    sizes = tab.bounding_boxes(css(zoom_buttons))
    expect sizes.size == 3 and sizes.all(box => box.width >= 32.0 and box.height >= 32.0)

    parts = measure(tab, ".map .figure, .map .name")
    is_crowded = measure(tab, zoom_buttons).any(button => {
      parts.any(part => part.overlaps(button))
        or Handover.all.any(step => distance_to(button, halfway(step)) < 19.0)
        or Holder.all.any(holder => distance_to(button, ring_spot(holder)) < 27.0)
    })

    if is_crowded { crowded.push(width) }
  }

  expect crowded == []
}
