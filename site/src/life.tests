import test_tabs { css, open_tab, wait }
import ./helpers/moves { biding_time, tries }
import ./helpers/playing { attempt, give_up, open_saved, repeat }

with test_tabs

test "only the habits that fate has used can be given up, once the story has been told" {
  tab = open_tab("/")
  expect tab.count(css(".room")) == 12 and tab.is_visible("All the lights are on")
  hearts = tab.texts(css(".room .hearts")).map(row => row.char_count())
  expect hearts == [1, 2, 2, 4, 2, 2, 3, 5, 2, 3, 1, 3]
  tab.click("Throw it down the well")
  expect tab.count(css(".vow")) == 0
  wait(10s)
  expect tab.texts(css(".lesson .vow")) == ["Abandon the carrots", "Quit the quiz team"]
  attempt(tab, "Sell it to a sailor")
  expect tab.texts(css(".lesson .vow")) == ["Quit the quiz team"]
  expect tab.texts(css(".room small")) == ["Used in 2 returns", "Used in 1 return"]
  tab.click(css(".room.garden .vow"))
  expect tab.texts(css(".unlit h3")) == ["Growing carrots"] and tab.is_visible("3 hearts given up")
}

test "giving up fish breaks the link, starts you on eggs, and makes fate find another way" {
  tab = open_tab("/")
  attempt(tab, "Throw it off the pier")
  expect tab.texts(css(".lesson .hearts")) == ["♥♥"]
  give_up(tab, "Give up fish")
  expect tab.is_visible("That way is shut.") and tab.is_visible("Instead: Eggs on Fridays")
  expect tab.texts(css(".makeshift h3")) == ["Eggs on Fridays"]
  expect tab.texts(css(".marker.home_by_fish")) == ["×"] and tab.count(css(".known")) == 0
  expect (tab.attribute(css(".thread.broken"), "d") else "").starts_with("M340 378Q")
  expect tab.count(css(".thread.broken")) == 1
  attempt(tab, "Throw it again")
  expect tab.texts(css(".cause")) == ["Sheer chance", "Sheer chance", "The morning swim"]
}

test "the cat leaves the town for good" {
  tab = open_tab("/")
  attempt(tab, "Bury it in the churchyard")
  expect tab.count(css("[data-holder=cat]")) == 3
  give_up(tab, "Send the cat away")
  tab.reload()
  attempt(tab, "Bury it again")
  expect tab.count(css("[data-holder=cat]")) == 0
  expect tab.texts(css(".cause")) == ["Sheer chance", "Feeding the birds"]
}

test "a habit can't be ended while fate is at work, unless another tab does it" {
  (first, second) = (open_tab("/"), open_tab("/"))
  attempt(first, "Throw it off the pier")
  first.click("Give it to Skipper Nan")
  expect first.is_disabled(css(".room .vow"))
  give_up(second, "Give up fish")
  expect first.is_visible("That way is shut.") and first.count(css(".panel")) == 3
}

test "a heart goes when winter turns to spring, once that return has been told" {
  tab = open_saved(:eternity, tries(:off_pier, 3))
  tab.click("Throw it off the pier")
  expect tab.texts(css(".roof p, .roof small")) == ["All the lights are on"]
  tab.click("Skip ahead")
  expect tab.texts(css(".roof p, .roof small"))
    == ["1 heart given up", "1 year gone by, at a heart a year"]
}

test "a sale that's a season too late comes back by Tam, and costs another year" {
  tab = open_saved(:eternity, biding_time)
  repeat(tab, "Give it to Skipper Nan")
  attempt(tab, "Sell it at the rummage stall")
  expect tab.texts(css(".route"))[0]
    == "Back for 5 coins: the rummage stall → little Tam → Postie Winnie → me."
  expect tab.texts(css(".roof p, .roof small"))
    == ["13 hearts given up", "2 years gone by, at a heart a year"]
}

test "no heart goes with time in a tale that has no seasons" {
  tab = open_saved(:drowned, tries(:off_pier, 5))
  expect tab.texts(css(".roof p, .roof small")) == ["All the lights are on"]
}
