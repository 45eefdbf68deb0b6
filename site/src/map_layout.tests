// Whether the markers have room. The later tests hold them against what Chromium draws.
import test_tabs { BoundingBox, BrowserTab, css }
import ./book { Move }
import ./helpers/map { distance_to, measure, open_still, zoom_buttons }
import ./helpers/moves { long_tale, tries }
import ./helpers/playing { give_up, open_saved }

fn distance(a: Point, b: Point) -> F64 { F64(a.x - b.x).hypot(F64(a.y - b.y)) }

// With its outline, a marker's point reaches 19 from its middle. The ring's halo reaches 17, and a
// digit 7, or 11 on a sleeping marker.
test "every marker's cost can be read, whichever others show and wherever the ring rests" {
  rests = [Holder.you] + Riddance.all.map(riddance => riddance.holder)
  hidden = Handover.all.filter(step => {
    marker = thread_of(step).marker
    not (19 <= marker.x <= scenery.width - 19 and 19 <= marker.y <= scenery.height - 19)
      or Handover.all.any(it => it != step and distance(marker, thread_of(it).marker) < 30.0)
      or rests.any(holder => distance(marker, ring_spot(holder)) < 36.0)
  })

  expect hidden == []
}

// Where the curve has got to after so many twentieths of its way.
fn point_along(thread: Thread, done: Int) -> Point {
  (first, second, third) = ((20 - done).pow(2), 2 * done * (20 - done), done.pow(2))
  Point {
    x: (first * thread.from.x + second * thread.bend().x + third * thread.to.x) / 400,
    y: (first * thread.from.y + second * thread.bend().y + third * thread.to.y) / 400,
  }
}

test "every marker is on its own thread" {
  for step in Handover.all {
    thread = thread_of(step)
    expect thread.from == waist(step.from) and thread.to == waist(step.to)
    expect point_along(thread, 10) == thread.marker
  }
}

test "no thread is bent off the map" {
  for step in Handover.all {
    for done in 0..=20 {
      Point { x, y } = point_along(thread_of(step), done)
      expect 0 < x < scenery.width and 0 < y < scenery.height
    }
  }
}

test "the ways to and from the chimney both show their costs" with test_tabs {
  tab = open_saved(:drowned, [
    :attempt(:in_churchyard), :give_up(:cat), :attempt(:at_gull), :give_up(:buns),
    :attempt(:at_gull), :give_up(:birds), :attempt(:to_sailor), :give_up(:quiz),
    :attempt(:in_churchyard),
  ])
  there = tab.bounding_box(css(".marker.magpie_to_chimney text"))
  expect not there.overlaps(tab.bounding_box(css(".marker.chimney_to_magpie text")))
}

// The boxes of the figures and names that are under a marker.
fn covered(tab: BrowserTab) -> List<BoundingBox> {
  markers = tab.bounding_boxes(css(".marker"))
  parts = tab.bounding_boxes(css(".map .figure, .map .name"))
  parts.filter(part => markers.any(marker => marker.overlaps(part)))
}

test "the crab's marker is clear of Tam, and becomes a cross in the same place" with test_tabs {
  tab = open_still(:engagement, [:attempt(:off_pier), :give_up(:fish), :attempt(:off_pier)])
  expect tab.texts(css(".route"))[0] == "Back for 7 coins: the seabed → the beach → the crab → me."
  expect tab.count(css(".marker")) == 7 and tab.count(css(".marker", text: "×")) == 1
  crab = css(".marker.home_by_swim")
  expect tab.texts(crab) == ["3"] and covered(tab) == []

  place = tab.attribute(crab, "transform") else panic("a marker has a place")
  give_up(tab, "Give up swimming")
  expect tab.texts(crab) == ["×"] and tab.attribute(crab, "transform") == place
  expect covered(tab) == []
}

test "the markers from the gull are clear of you and your cat" with test_tabs {
  tab = open_still(:engagement, [:attempt(:at_gull)])
  expect tab.texts(css(".route"))
    == ["Back for 4 coins: the gull → Bram the baker → Mrs. Pruitt → me."]
  expect tab.texts(css(".marker")) == ["1", "1", "2"] and covered(tab) == []
}

test "the markers from the sailor are clear of Mr. Pike, who stands in their way" with test_tabs {
  tab = open_still(:engagement, [:attempt(:to_sailor)])
  expect tab.texts(css(".route")) == ["Back for 4 coins: Sailor Ivo → Chef Odile → me."]
  expect tab.texts(css(".marker")) == ["2", "2"] and covered(tab) == []
}

test "every name can be read after trying all twelve ways" with test_tabs {
  tab = open_still(:engagement, Riddance.all.map(riddance => Move.attempt(riddance)))
  expect tab.count(css(".marker")) == 22 and tab.count(css(".map .name")) == 25
  expect covered(tab) == []
}

test "every name can be read after fourteen returns" with test_tabs {
  tab = open_still(:drowned, long_tale)
  expect tab.count(css(".resolution")) == 14
  expect tab.texts(css(".route"))[0].starts_with("Back for 12 coins")
  expect covered(tab) == []
}

// The handovers whose markers would reach one of these boxes. A browser's boxes leave out the
// outlines, which add 1 to a marker's 18, and up to 2 to the rest.
fn markers_reaching(parts: [BoundingBox]) -> List<Handover> {
  Handover.all.filter(step => parts.any(part => distance_to(part, thread_of(step).marker) < 21.0))
}

test "no marker that any tale could show reaches a name or a figure" with test_tabs {
  tab = open_still(:engagement, [])
  tab.resize(each(320, 1280), 800)
  parts = measure(tab, ".map .figure, .map .name")
  expect parts.size == 26 + 25
  expect markers_reaching(parts) == []
}

test "in no season could a marker reach a name, a figure or the sign of someone who's away"
    with test_tabs {
  set_time_limit(120s)
  tab = open_still(:eternity, tries(:off_pier, each(0..4)))
  for width in [320, 1280] {
    tab.resize(width, 800)
    expect tab.count(css(".map .away")) == 3
    parts = measure(tab, ".map .figure, .map .name, .map .away")
    expect markers_reaching(parts) == []
    expect not measure(tab, zoom_buttons).any(button => parts.any(part => part.overlaps(button)))
  }
}
