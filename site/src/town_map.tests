import test_tabs { css, open_tab, wait }
import ./playing { attempt, open_saved }
import ./town { Riddance }

with test_tabs

test "the map shows the whole town" {
  tab = open_tab("/")
  expect tab.count(css(".map .figure")) == 26
}

test "one ring travels the map in step with the strip, and no thread runs ahead of it" {
  tab = open_tab("/")
  tab.click("Throw it off the pier")
  wait(1s)
  for steps, name in ["the seabed", "the mackerel", "Skipper Nan", "Mr. Pike", "you"] {
    expect tab.attribute(css(".map .ink"), "aria-label") == "The town. Who has the ring: {name}."
    expect tab.count(css(".map .jewel")) == 1 and tab.count(css(".thread")) == steps
    expect tab.count(css(".known")) == 0
    wait(1500ms)
  }

  expect tab.texts(css(".known")) == ["7", "3"] and tab.count(css(".too-dear")) == 0
}

test "the ring and the threads are drawn where their holders stand" {
  tab = open_tab("/")
  tab.click("Give it to Skipper Nan")
  wait(2s)
  expect (tab.attribute(css(".traveler"), "style") else "").contains("368px 362px")
  line = tab.attribute(css(".thread"), "d") else ""
  expect line.starts_with("M392 467Q") and line.ends_with(" 340 378")
}

test "the map keeps the handovers of earlier returns, with their costs" {
  tab = open_tab("/")
  attempt(tab, "Throw it off the pier")
  attempt(tab, "Bury it on the beach")
  expect tab.count(css(".thread")) == 6 and tab.count(css(".thread.taken")) == 2
  expect tab.texts(css(".toll.skipper_to_fishmonger")) == ["1"]
  expect tab.texts(css(".toll.home_by_swim")) == ["3"]
}

test "the ways to and from the chimney both show their costs" {
  tab = open_saved(:drowned, [
    :attempt(:in_churchyard), :give_up(:cat), :attempt(:at_gull), :give_up(:buns),
    :attempt(:at_gull), :give_up(:birds), :attempt(:to_sailor), :give_up(:quiz),
    :attempt(:in_churchyard),
  ])
  there = tab.bounding_box(css(".toll.magpie_to_chimney text"))
  expect not there.overlaps(tab.bounding_box(css(".toll.chimney_to_magpie text")))
}

fn distance(a: (Int, Int), b: (Int, Int)) -> F64 { F64(a.0 - b.0).hypot(F64(a.1 - b.1)) }

// A marker's point reaches 18 from its middle, the ring's halo 17, and a digit 6.
test "every marker's cost can be read, whichever others show and wherever the ring rests" {
  rests = [Holder.you] + Riddance.all.map(riddance => riddance.holder)
  hidden = Handover.all.filter(step => {
    (x, y) = halfway(step)
    not (6 <= x <= scenery.width - 6 and 6 <= y <= scenery.height - 6)
      or Handover.all.any(other => other != step and distance((x, y), halfway(other)) < 24.0)
      or rests.any(holder => distance((x, y), ring_spot(holder)) < 23.0)
  })

  expect hidden == []
}

test "every marker is on its own thread" {
  for step in Handover.all {
    ((from_x, from_y), (to_x, to_y), (x, y)) = (spot(step.from), spot(step.to), bend(step))
    middle = ((from_x + 2 * x + to_x) / 4, (from_y + 2 * y + to_y) / 4 - waist)
    expect middle == halfway(step)
  }
}
