import test_tabs { css, open_tab, wait }
import ./playing { attempt, give_up, shut_out_the_sea }

with test_tabs

test "winning lists every sacrifice, and leaves the ring where it fell" {
  tab = open_tab("/")
  shut_out_the_sea(tab)
  tab.click("Throw it again")
  expect not tab.is_visible("The ring does not come back.")
  wait(2s)
  expect tab.is_visible("The ring does not come back.")
  expect tab.texts(css(".sacrifice h4"))
    == ["Fish on Fridays ♥♥", "The morning swim ♥♥", "Cliff walks ♥"]
  expect tab.texts(css(".verdict")) == ["You gave up 5 hearts. It can't be done for less."]
  expect tab.texts(css(".account")) == ["Fate found no way back for 7 coins."]
  expect tab.attribute(css(".map .ink"), "aria-label") == "The town. Who has the ring: the seabed."
  expect tab.is_disabled("Give it to the vicar") and tab.count(css(".vow")) == 0

  // The mackerel costs 2, the gull 2, Bram 1, Mrs. Pruitt 1 and her tea 2. The way by Biscuit costs
  // 8 too, but is a shorter story.
  tab.click("Read the plan that fate couldn't afford: 8 coins")
  expect tab.count(css(".near-miss .coin")) == 8
  expect tab.texts(css(".near-miss .scene p")) == [
    "And stay there!",
    "Gulp.",
    "Mine!",
    "Shoo! Oh, hello.",
    "Nice and heavy.",
    "You shouldn't have.",
  ]
}

test "the ending fits a phone and a laptop" {
  tab = open_tab("/")
  shut_out_the_sea(tab)
  attempt(tab, "Throw it again")
  for width in [340, 820, 1280] {
    tab.resize(width, 800)
    expect not tab.overflows_horizontally(css("html"))
  }
}

test "a needless sacrifice counts too, and telling it again gives everything back" {
  tab = open_tab("/")
  attempt(tab, "Give it to the vicar")
  give_up(tab, "Stop going to tea")
  shut_out_the_sea(tab)
  attempt(tab, "Throw it again")
  expect tab.count(css(".sacrifice")) == 4
  expect tab.texts(css(".verdict")) == ["You gave up 8 hearts. It can be done for 5."]
  tab.click("Tell it again")
  expect tab.is_visible("All the lights are on") and tab.count(css(".panel, .thread")) == 0
}
