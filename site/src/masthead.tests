import test_tabs { css, open_tab, wait }
import ./helpers/moves { shutting_out_the_sea, waiting_for_a_ship }
import ./helpers/playing { attempt, make_moves }
import ./helpers/screen { is_on_screen }

with test_tabs

test "what beats the first ring isn't enough for the second, and the best win is remembered" {
  tab = open_tab("/")
  make_moves(tab, shutting_out_the_sea)
  tab.click("Throw it again")
  expect tab.texts(css(".ring-label small"))[0] == "Fate has 7 coins"
  wait(2s)
  tab.click("Next: Aunt Maud's ring")
  expect tab.has_text(css(".prologue"), "fate has 9 coins")
  expect tab.has_text(css(".prologue"), "for 10 hearts?")
  expect not tab.has_text(css(".prologue"), "season")
  make_moves(tab, shutting_out_the_sea)
  attempt(tab, "Throw it again")
  tab.reload()
  expect tab.texts(css(".account")) == ["Fate spent 8 of 9: a chance of 1 in 256."]
  expect tab.texts(css(".ring-label small"))
    == ["Fate has 7 · best 5 ♥", "Fate has 9 coins", "Fate has 12 coins", "Fate has 13 coins"]
}

test "turning to another ring in the middle of a story leaves both tales whole" {
  tab = open_tab("/")
  tab.click("Throw it off the pier")
  wait(2s)
  tab.click(css(".ring-label.ring-drowned"))
  expect not tab.is_disabled("Throw it at a gull")
  wait(10s)
  expect tab.count(css(".panel, .thread")) == 0
  tab.click(css(".ring-label.ring-engagement"))
  expect tab.count(css(".panel")) == 5 and tab.is_visible("Break a link?")
}

test "an impossible best isn't shown, spoils nothing else in the save, and gives way to a win" {
  tab = open_tab("/")
  moves = `"moves":[["engagement",[{"attempt":"at_gull"}]]]`
  bests = `"bests":[["engagement",-3],["heirloom",12],["drowned",999]]`
  tab.store(:local, "book", `{` + moves + "," + bests + `}`)
  tab.reload()
  before: List<Text> = [
    "Fate has 7 coins",
    "Fate has 9 · best 12 ♥",
    "Fate has 12 coins",
    "Fate has 13 coins",
  ]
  expect tab.texts(css(".ring-label small")) == before and tab.is_visible("1. Throw it at a gull")
  make_moves(tab, shutting_out_the_sea)
  tab.click("Throw it again")
  expect tab.texts(css(".ring-label small")) == before
  tab.reload()
  expect tab.texts(css(".ring-label small"))[0] == "Fate has 7 · best 5 ♥"
}

test "going on to the third ring keeps the first two wins, and their bests" {
  set_time_limit(120s)
  tab = open_tab("/")
  make_moves(tab, shutting_out_the_sea)
  attempt(tab, "Throw it off the pier")
  tab.click("Next: Aunt Maud's ring")
  make_moves(tab, waiting_for_a_ship)
  attempt(tab, "Sell it to a sailor")
  tab.click("Next: The drowned king's ring")
  tab.reload()
  expect tab.count(css("main.ring-drowned")) == 1
  expect tab.texts(css(".ring-label small"))
    == ["Fate has 7 · best 5 ♥", "Fate has 9 · best 10 ♥", "Fate has 12 coins", "Fate has 13 coins"]
  for (ring, hearts) in [("engagement", 5), ("heirloom", 10)] {
    tab.click(css(".ring-label.ring-{ring}"))
    expect tab.texts(css(".verdict")) == ["You gave up {hearts} hearts. It can't be done for less."]
    expect tab.count(css(".sacrifice")) == 3 and tab.count(css(".entry")) == 3
  }
}

test "from 320 wide up, all four tabs can be read without scrolling sideways" {
  set_time_limit(120s)
  tab = open_tab("/")
  bests = `[["engagement",35],["heirloom",35],["drowned",35],["eternity",9223372036854775807]]`
  tab.store(:local, "book", `{"ring":"eternity","bests":` + bests + "}")
  for width in [320, 390, 639, 640, 768, 960, 1280] {
    tab.resize(width, 640)
    expect not tab.overflows_horizontally(css("html"))
    expect not tab.overflows_horizontally(css("[role=tablist]"))
    labels = tab.bounding_boxes(css(".ring-label"))
    expect labels.size == 4 and labels.all(box => is_on_screen(box, width, 640))
  }
}

// A tale as the page with three rings saved it: one way, tried again after each vow.
fn saved_tale(ring: Str, way: Str, vows: Str) -> Text {
  try_it = `{"attempt":"` + way + `"}`
  var text = `["` + ring + `",[`
  for vow in vows.words() { text += try_it + `,{"give_up":"` + vow + `"},` }

  text + try_it + "]]"
}

test "a save with three rings opens as it was, with no seasons, and leads on to the fourth" {
  tales = [
    saved_tale("engagement", "off_pier", "fish swim walks"),
    saved_tale("heirloom", "to_sailor", "quiz letters lunch"),
    saved_tale("drowned", "in_plots", "quiz garden tea buns fire letters choir"),
  ]
  bests = `[["engagement",5],["heirloom",10],["drowned",17]]`
  tab = open_tab("/")
  tab.store(
    :local,
    "book",
    `{"ring":"drowned","moves":[` + tales.join(",") + `],"bests":` + bests + "}",
  )
  tab.reload()
  expect tab.count(css("main.ring-drowned")) == 1
  for (ring, hearts, vows) in [("engagement", 5, 3), ("heirloom", 10, 3), ("drowned", 17, 7)] {
    tab.click(css(".ring-label.ring-{ring}"))
    expect tab.texts(css(".verdict")) == ["You gave up {hearts} hearts. It can't be done for less."]
    expect tab.count(css(".sacrifice")) == vows and tab.count(css(".entry")) == vows
    expect tab.count(css(".almanac, .date, .away, .asleep")) == 0
  }

  tab.click("Next: The eternity ring")
  expect tab.texts(css(".almanac [aria-current] h3")) == ["Spring, year 1"]
  expect tab.texts(css(".ring-label small")) == [
    "Fate has 7 · best 5 ♥",
    "Fate has 9 · best 10 ♥",
    "Fate has 12 · best 17 ♥",
    "Fate has 13 coins",
  ]
}
