// Playing the same way twice running.
import test_tabs { BrowserTab, css, open_tab, wait }
import ./book { Move }
import ./helpers/moves { biding_time, tries }
import ./helpers/playing { attempt, give_up, open_saved, repeat, routes }
import ./helpers/screen { is_on_screen }
import ./helpers/watching { sit_through }

with test_tabs

const pier = "Throw it off the pier"
const well = "Throw it down the well"
const by_mackerel = "Back for 7 coins: the seabed → the mackerel → Skipper Nan → Mr. Pike → me."

fn heading(tab: BrowserTab) -> Text { tab.texts(css("#story h2")).join("") }

test "a repeat is there at once, and a double click makes only one" {
  set_time_limit(120s)
  tab = open_tab("/")
  sit_through(tab, pier, 5)
  repeat(tab, pier)
  expect tab.count(css(".panel")) == 5 and tab.is_focused(css("#story h2"))
  expect heading(tab) == "Attempt 2: {pier} Same as attempt 1"
  expect tab.texts(css(".account")) == ["Fate spent 7 of 7: a chance of 1 in 128."]
  tab.double_click(pier)
  expect heading(tab) == "Attempt 3: {pier} Same as attempt 1"
  again = "Back the same way as attempt 1, for 7 coins."
  expect routes(tab) == [by_mackerel, again, again]
  expect tab.texts(css(".room.fish small")) == ["Used in 3 returns"]
}

test "after a vow the same way is a new story, which the next repeat names" {
  tab = open_saved(:engagement, tries(:off_pier, 3))
  give_up(tab, "Give up fish")
  expect tab.texts(css(".entry:first-child p"))
    == ["Back the same way as attempt 1, for 7 coins.", "Resolved: Give up fish."]
  sit_through(tab, pier, 4)
  expect heading(tab) == "Attempt 4: {pier}"
  repeat(tab, pier)
  expect heading(tab) == "Attempt 5: {pier} Same as attempt 4"
  expect routes(tab)[3..] == [
    "Back for 7 coins: the seabed → the beach → the crab → me.",
    "Back the same way as attempt 4, for 7 coins.",
  ]
  tab.click("3. {pier}")
  expect tab.texts(css("dialog h2")) == ["Attempt 3: {pier} Same as attempt 1"]
  expect tab.count(css("dialog .panel")) == 5
  expect tab.count(css("dialog .taker [data-holder=mackerel]")) == 1
}

test "the same chain is no repeat after another way, or after a vow that it doesn't need" {
  tab = open_tab("/")
  sit_through(tab, pier, 5)
  sit_through(tab, "Give it to the vicar", 3)
  sit_through(tab, pier, 5)
  tab.click(css(".room.tea .vow"))
  sit_through(tab, pier, 5)
  expect routes(tab)
    == [by_mackerel, "Back for 3 coins: the vicar → Mrs. Pruitt → me.", by_mackerel, by_mackerel]
}

test "a reload or another ring makes no difference to a repeat, but starting over does" {
  tab = open_saved(:heirloom, [])
  attempt(tab, well)
  expect routes(tab) == ["Back for 5 coins: the well → the vegetable plots → Chef Odile → me."]
  tab.reload()
  tab.click(css(".ring-label.ring-engagement"))
  sit_through(tab, well, 4)
  tab.click(css(".ring-label.ring-heirloom"))
  repeat(tab, well)
  expect heading(tab) == "Attempt 2: {well} Same as attempt 1"
  tab.click("Start over")
  tab.click("Yes, start over")
  sit_through(tab, well, 4)
  expect heading(tab) == "Attempt 1: {well}"
}

test "each repeat takes a season, and a year of them takes a heart" {
  command = "Give it to Skipper Nan"
  tab = open_saved(:eternity, [])
  sit_through(tab, command, 3)
  for at, date in ["Summer, year 1", "Autumn, year 1", "Winter, year 1", "Spring, year 2"] {
    repeat(tab, command)
    expect heading(tab) == "Attempt {at + 2}: {command} {date} Same as attempt 1"
    expect tab.texts(css(".entry:first-child p"))
      == [date, "Back the same way as attempt 1, for 3 coins."]
  }

  expect routes(tab)[0] == "Back for 3 coins: Skipper Nan → Mr. Pike → me."
  expect tab.texts(css(".almanac [aria-current=date] h3")) == ["Summer, year 2"]
  expect tab.texts(css(".roof p")) == ["1 heart given up"]
}

test "the same way is told a panel at a time once the season has changed its chain" {
  tab = open_saved(:eternity, tries(:off_pier, 3))
  sit_through(tab, pier, 3)
  sit_through(tab, pier, 5)
  repeat(tab, pier)
  expect routes(tab)[3..] == [
    "Back for 7 coins: the seabed → the crab → me.",
    by_mackerel,
    "Back the same way as attempt 5, for 7 coins.",
  ]
}

test "the same way twice running can still win, once the season has shut its chain" {
  sale = "Sell it at the rummage stall"
  tab = open_saved(:eternity, biding_time[..9] + tries(:at_stall, 1))
  sit_through(tab, sale, 1)
  expect heading(tab) == "Attempt 7: {sale} Autumn, year 2"
  expect tab.texts(css(".verdict")) == ["You gave up 12 hearts. It can't be done for less."]
}

test "an attempt can repeat one that another tab made" {
  (first, second) = (open_tab("/"), open_tab("/"))
  first.click(pier)
  repeat(second, pier)
  expect heading(first) == "Attempt 2: {pier} Same as attempt 1"
  repeat(first, pier)
  expect heading(second) == "Attempt 3: {pier} Same as attempt 1"
}

// The page scrolls at the first click, so the second lands on whatever has come under the pointer.
test "at any size, a double click on a repeat makes one attempt and shows its last panel" {
  set_time_limit(120s)
  (width, height) = each((320, 640), (820, 700), (1280, 720), (1280, 1600))
  tab = open_saved(:eternity, [:attempt(:to_skipper)])
  tab.resize(width, height)
  tab.double_click("Give it to Skipper Nan")
  expect tab.count(css(".entry")) == 2 and tab.count(css(".resolution, dialog[open]")) == 0
  expect not tab.overflows_horizontally(css("html"))
  expect is_on_screen(tab.bounding_box(css(".lesson")), width, height)
}

// Stet drops a second click that lands on another control, so the choices only guard their own.
test "the second click doesn't press a button that the page has scrolled under it" {
  set_time_limit(120s)
  choice = "Give it to Skipper Nan"
  tab = open_saved(:eternity, [:attempt(:to_skipper)])
  tab.resize(320, 640)
  tab.click(choice)

  // Scrolls back until the choice is just where the button has come to.
  under = tab.bounding_box(css(each(".lesson .link", ".lesson .vow")))
  (x, y) = (under.x + under.width - 8.0, under.y + under.height / 2.0)
  tab.scroll_by(css(".lesson"), 0.0, tab.bounding_box(choice).y + 10.0 - y)
  box = tab.bounding_box(choice)
  tab.point_at(choice, x - box.x, y - box.y)
  tab.double_click(choice)
  expect tab.count(css(".entry")) == 3 and tab.count(css(".resolution")) == 0
  expect is_on_screen(tab.bounding_box(css(".lesson")), 320, 640)
}

test "through a year of sales to the pawnbroker, the coin and the markers follow the magpie" {
  set_time_limit(120s)
  sale = "Sell it to the pawnbroker"
  tab = open_tab("/")
  tab.click(css(".ring-label.ring-eternity"))
  for at, coin in ["6", "5", "5", "6", "5"] {
    number = at + 1
    if number is 3 | 4 { repeat(tab, sale) } else { sit_through(tab, sale, 4) }
    expect heading(tab).ends_with("Same as attempt 2") == (number is 3 | 4)
    expect tab.texts(css(".choice[aria-label='{sale}'] .known")) == [coin]
    expect tab.count(css(".marker.asleep")) == (if number == 4 { 2 } else { 0 })
    if number == 4 {
      expect tab.texts(css(".asleep.pawnbroker_to_magpie, .asleep.magpie_to_cat")) == ["2", "2"]
    }
  }

  by_baker = "Back for 6 coins: Mr. Grice → Bram the baker → Mrs. Pruitt → me."
  by_magpie = "Back for 5 coins: Mr. Grice → the magpie → your cat → me."
  again = "Back the same way as attempt 2, for 5 coins."
  expect routes(tab) == [by_baker, by_magpie, again, again, by_baker]
}
