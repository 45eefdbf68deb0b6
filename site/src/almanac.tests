import test_tabs { BrowserTab, css, open_tab, wait }
import ./helpers/moves { biding_time }
import ./helpers/playing { attempt, give_up, open_saved }
import ./helpers/screen { is_on_screen }

with test_tabs

fn today(tab: BrowserTab) -> List<Text> { tab.texts(css(".almanac [aria-current=date] h3")) }

test "the almanac gives all four seasons from the start, with who's away and why" {
  tab = open_saved(:eternity, [])
  expect tab.texts(css(".almanac h3")) == ["Spring, year 1", "Summer", "Autumn", "Winter"]
  expect Season.all.map(season => tab.texts(css(".quarter.{season.name} li")).join(", ")) == [
    "the crab (molting), the magpie (on her eggs), Sailor Ivo (at sea)",
    "Mother (on a cruise), the vicar (on retreat), your chimney (capped for repairs)",
    "little Tam (at school), Biscuit (at obedience classes), the hen (at the county show)",
    "the mackerel (gone south), the beach (under the storm tides), the vegetable plots (frozen)",
  ]
  expect tab.has_text(css(".prologue"), "fate has 13 coins")
  expect tab.has_text(css(".prologue"), "for 12 hearts?")
  expect tab.has_text(css(".prologue"), "Each time winter turns to spring, you lose a heart.")
}

test "the season moves on when a telling ends or is skipped, and not for a vow" {
  tab = open_saved(:eternity, [])
  tab.click("Give it to the vicar")
  for _ in 0..4 {
    wait(1s)
    expect today(tab) == ["Spring, year 1"] and tab.texts(css(".reason")) == ["at sea"]
    expect tab.texts(css("#story .date")) == ["Spring, year 1"]
  }

  wait(1s)
  expect today(tab) == ["Summer, year 1"]
    and tab.texts(css(".date")) == List.filled(2, "Spring, year 1")
  give_up(tab, "Stop going to tea")
  tab.click("Sell it to a sailor")
  expect today(tab) == ["Summer, year 1"]
  tab.click("Skip ahead")
  expect today(tab) == ["Autumn, year 1"]
}

test "a win stops the calendar, and starting over turns it back" {
  tab = open_saved(:eternity, biding_time)
  attempt(tab, "Sell it at the rummage stall")
  tab.reload()
  expect today(tab) == ["Autumn, year 2"]
  expect tab.texts(css(".ring-label small"))[3] == "Fate has 13 · best 12 ♥"
  tab.click("Start over")
  tab.click("Yes, start over")
  expect today(tab) == ["Spring, year 1"] and tab.is_visible("All the lights are on")
  expect tab.texts(css(".ring-label small"))[3] == "Fate has 13 · best 12 ♥"
}

test "two tabs keep one calendar" {
  first = open_saved(:eternity, [])
  second = open_tab("/")
  first.click("Throw it off the pier")
  expect today(first) == ["Spring, year 1"] and today(second) == ["Summer, year 1"]
  attempt(second, "Sell it to a sailor")
  expect today(first) == ["Autumn, year 1"] and today(second) == ["Autumn, year 1"]
}

test "from 320 wide up, the whole almanac can be read without scrolling sideways" {
  set_time_limit(120s)
  tab = open_saved(:eternity, biding_time)
  for width in [320, 390, 660, 680, 768, 959, 960, 1280] {
    tab.resize(width, 640)
    expect not tab.overflows_horizontally(css("html"))
    for season in Season.all {
      expect not tab.overflows_horizontally(css(".quarter.{season.name}"))
    }

    tab.scroll_by(css(".almanac"), 0.0, tab.bounding_box(css(".almanac")).y)
    lines = tab.bounding_boxes(css(".quarter li"))
    expect lines.size == 12 and lines.all(box => is_on_screen(box, width, 640))
  }
}
