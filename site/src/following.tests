import test_tabs { BoundingBox, BrowserTab, css, wait }
import ./book { Move }
import ./helpers/playing { attempt, give_up, open_saved }
import ./helpers/screen { is_on_screen }
import ./helpers/watching { watch_panel, watch_the_end }

with test_tabs

const pier = "Throw it off the pier"
const vicar = "Give it to the vicar"

// After these moves, the eternity ring takes eight panels to come back from the vicar.
const before_long_return: List<Move> = [
  :attempt(:off_pier), :attempt(:at_gull), :give_up(:buns), :attempt(:at_gull), :give_up(:letters),
  :attempt(:down_well), :give_up(:tea), :attempt(:to_pawnbroker), :give_up(:choir),
  :attempt(:at_stall), :give_up(:bargains), :attempt(:at_stall), :give_up(:lunch),
]

fn scrolled(tab: BrowserTab) -> F64 { -tab.bounding_box(css("html")).y }

fn last_panel(tab: BrowserTab) -> BoundingBox { tab.bounding_box(css(".panel:last-child")) }

fn expect_each_in_view(tab: BrowserTab, panels: Int, width: Int, height: Int) {
  for number in 1..=panels {
    watch_panel(tab, number)
    panel = last_panel(tab)
    skip = tab.bounding_box("Skip ahead")
    expect is_on_screen(panel, width, height) and is_on_screen(skip, width, height)
    expect not skip.overlaps(panel)
  }

  watch_the_end(tab)
}

test "a phone shows each of five panels as it's told, and Skip ahead" {
  set_time_limit(120s)
  (width, height) = each((390, 664), (320, 568), (664, 390))
  tab = open_saved(:engagement, [])
  tab.resize(width, height)
  tab.click(pier)
  expect_each_in_view(tab, 5, width, height)
}

test "a phone shows each of eight panels as it's told" {
  set_time_limit(120s)
  tab = open_saved(:eternity, before_long_return)
  tab.resize(390, 664)
  tab.click(vicar)
  expect_each_in_view(tab, 8, 390, 664)
  expect tab.texts(css("#story h2")) == ["Attempt 8: {vicar} Winter, year 2"]
  route = tab.texts(css(".route"))[0]
  expect route.starts_with("Back for 12 coins:") and route.ends_with("your cat → me.")
}

test "a laptop's page doesn't move between the first panel and the fifth" {
  set_time_limit(120s)
  tab = open_saved(:engagement, [])
  tab.resize(1280, 800)
  tab.click(pier)
  start = scrolled(tab)
  for number in 1..=5 {
    watch_panel(tab, number)
    expect is_on_screen(last_panel(tab), 1280, 800) and scrolled(tab) == start
  }
}

test "if you scroll up to the map, the page stays there until the telling ends" {
  set_time_limit(120s)
  tab = open_saved(:engagement, [])
  tab.resize(390, 664)
  tab.click(pier)
  for number in 1..=2 { watch_panel(tab, number) }

  tab.scroll_by(css(".panel:first-child"), 0.0, tab.bounding_box(css(".map")).y - 50.0)
  place = scrolled(tab)
  expect is_on_screen(tab.bounding_box(css(".map")), 390, 664)
  for number in 3..=5 {
    watch_panel(tab, number)
    expect scrolled(tab) == place and is_on_screen(tab.bounding_box("Skip ahead"), 390, 664)
  }

  watch_the_end(tab)
  expect is_on_screen(tab.bounding_box(css(".lesson")), 390, 664)
}

// Narrow screens stand in for large type, and short ones have no room for a panel and the button.
const screens = [
  (213, 378), (320, 260), (360, 640), (443, 260), (568, 320), (600, 360), (664, 300), (768, 1024),
  (844, 390), (820, 500), (1024, 600), (1366, 400),
]

test "on any screen, a panel shows all that it can, and the page only moves if it has to" {
  set_time_limit(120s)
  (width, height) = screens[each(0..screens.size)]
  tab = open_saved(:eternity, before_long_return)
  tab.resize(width, height)
  tab.click(vicar)
  for number in 1..=8 {
    before = scrolled(tab)
    watch_panel(tab, number)
    panel = last_panel(tab)
    expect is_on_screen(panel, width, height)
      or (panel.height > F64(height) and 0.0 <= panel.y < 2.0)
    moved = scrolled(tab) - before
    if is_on_screen(BoundingBox { ..panel, y: panel.y + moved }, width, height) {
      expect moved == 0.0
    }

    skip = tab.bounding_box("Skip ahead")
    expect is_on_screen(skip, width, height) and not skip.overlaps(panel)
  }

  // It comes to rest where it would have with no panel to follow.
  watch_the_end(tab)
  rest = scrolled(tab)
  unfollowed = open_saved(:eternity, before_long_return)
  unfollowed.resize(width, height)
  attempt(unfollowed, vicar)
  expect scrolled(unfollowed) == rest
}

test "on a large screen too, Skip ahead stays in view wherever you scroll" {
  tab = open_saved(:engagement, [])
  tab.resize(820, 500)
  tab.click(pier)
  tab.scroll_by(css(".panel"), 0.0, each(-5000.0, 5000.0))
  expect not is_on_screen(tab.bounding_box(css("#story h2")), 820, 500)
  expect is_on_screen(tab.bounding_box("Skip ahead"), 820, 500)
}

test "a swipe stops the following for that telling alone" {
  set_time_limit(120s)
  tab = open_saved(:engagement, [])
  tab.resize(320, 568)
  tab.click(pier)
  tab.finger_down(css(".panel"), 50.0, 50.0)
  tab.finger_move(css(".panel"), 50.0, 150.0)
  tab.finger_up()
  place = scrolled(tab)
  wait(7s)
  expect tab.count(css(".panel")) == 5 and scrolled(tab) == place
  wait(1s)
  give_up(tab, "Give up fish")
  tab.click("Throw it again")
  expect_each_in_view(tab, 4, 320, 568)
}

test "turning the phone doesn't stop the following" {
  set_time_limit(120s)
  tab = open_saved(:engagement, [])
  tab.resize(390, 664)
  tab.click(pier)
  watch_panel(tab, 1)
  tab.resize(664, 390)
  for number in 2..=5 {
    watch_panel(tab, number)
    expect is_on_screen(last_panel(tab), 664, 390)
  }
}

test "skipping halfway, or hiding the tab, ends in the same place at the same pace" {
  set_time_limit(120s)
  var rests = List<F64>()
  for (is_hidden, time) in [(false, 0s), (false, 7s), (true, 7900ms)] {
    tab = open_saved(:engagement, [])
    tab.resize(320, 568)
    tab.click(pier)
    if is_hidden { tab.hide() }
    wait(time)
    if not is_hidden { tab.click("Skip ahead") }
    expect tab.count(css(".lesson")) == 1
    tab.show()
    rests.push(scrolled(tab))
    tab.close()
  }

  expect rests == List.filled(3, rests[0])
}
