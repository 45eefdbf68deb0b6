import test_tabs { css, open_tab, wait }
import ./book { Move }
import ./helpers/moves { biding_time, tries }
import ./helpers/playing { attempt, give_up, open_saved, routes }

with test_tabs

test "the diary has each return and the vows that followed it, and can show a strip again" {
  tab = open_tab("/")
  attempt(tab, "Throw it down the well")
  give_up(tab, "Quit the quiz team")
  give_up(tab, "Abandon the carrots")
  attempt(tab, "Give it to Skipper Nan")
  give_up(tab, "Give up fish")
  expect tab.texts(css(".entry p")) == [
    "Back for 3 coins: Skipper Nan → Mr. Pike → me.",
    "Resolved: Give up fish.",
    "Back for 5 coins: the well → the vegetable plots → Chef Odile → me.",
    "Resolved: Quit the quiz team.",
    "Resolved: Abandon the carrots.",
  ]
  tab.click("1. Throw it down the well")
  expect tab.texts(css("dialog .cause")) == ["Growing carrots", "Sheer chance", "Quiz night"]
  tab.click("Close")
  expect tab.count(css("dialog .cause")) == 0
}

test "starting over asks first, and stops a story that's being told" {
  tab = open_tab("/")
  tab.click("Throw it off the pier")
  tab.click("Start over")
  tab.click("Cancel")
  expect tab.count(css(".panel")) == 1
  tab.click("Start over")
  tab.click("Yes, start over")
  wait(3s)
  expect tab.count(css(".panel, .entry")) == 0 and not tab.is_disabled("Throw it off the pier")
}

test "the strip, each entry and a strip that's read again have their own attempt's date" {
  tab = open_saved(:eternity, biding_time)
  expect tab.texts(css("#story h2")) == ["Attempt 6: Give it to Skipper Nan Summer, year 2"]
  attempt(tab, "Sell it at the rummage stall")
  expect tab.texts(css("#story h2")) == ["Attempt 7: Sell it at the rummage stall Autumn, year 2"]
  expect tab.texts(css(".entry .date, .route")).reversed() == [
    "Back for 4 coins: the rummage stall → Mother → me.",
    "Spring, year 1",
    "Back for 3 coins: Skipper Nan → Mr. Pike → me.",
    "Summer, year 1",
    "Back for 5 coins: the rummage stall → me.",
    "Autumn, year 1",
    "Back for 3 coins: the vicar → Mrs. Pruitt → me.",
    "Winter, year 1",
    "Back for 4 coins: the vicar → me.",
    "Spring, year 2",
    "Back for 3 coins: Skipper Nan → Mr. Pike → me.",
    "Summer, year 2",
  ]
  tab.click("4. Give it to the vicar")
  expect tab.texts(css("dialog h2")) == ["Attempt 4: Give it to the vicar Winter, year 1"]
}

test "saved moves that a season forbids are left out of the diary, and play goes on after them" {
  tab = open_tab("/")
  ways = ["to_sailor", "off_pier", "to_vicar", "to_child"].map(way => `{"attempt":"` + way + `"}`)
  tab.store(:local, "book", `{"ring":"eternity","moves":[["eternity",[` + ways.join(",") + "]]]}")
  tab.reload()
  expect tab.texts(css(".entry button")) == ["2. Give it to little Tam", "1. Throw it off the pier"]
  expect tab.texts(css(".entry .date")) == ["Summer, year 1", "Spring, year 1"]
  expect tab.texts(css(".route")).map(route => copy route.cut(':').0)
    == ["Back for 4 coins", "Back for 7 coins"]
  attempt(tab, "Give it to the vicar")
  expect tab.texts(css("#story h2")) == ["Attempt 3: Give it to the vicar Autumn, year 1"]
}

test "a repeat in an old save is shown as one, though a skipped move comes between" {
  tab = open_tab("/")
  moves = `[{"attempt":"at_gull"},{"give_up":"fish"},{"attempt":"at_gull"}]`
  tab.store(:local, "book", `{"ring":"drowned","moves":[["drowned",` + moves + "]]}")
  tab.reload()
  expect tab.texts(css(".entry button, .entry p")) == [
    "2. Throw it at a gull",
    "Back the same way as attempt 1, for 4 coins.",
    "1. Throw it at a gull",
    "Back for 4 coins: the gull → Bram the baker → Mrs. Pruitt → me.",
  ]
  expect tab.texts(css("#story h2")) == ["Attempt 2: Throw it at a gull Same as attempt 1"]
}

test "a repeat keeps its date and resolutions, and a new season's route is given in full" {
  tab = open_saved(:eternity, tries(:in_churchyard, 3) + [Move.give_up(:cat)])
  expect tab.texts(css(".entry button, .entry p")) == [
    "3. Bury it in the churchyard",
    "Autumn, year 1",
    "Back the same way as attempt 2, for 5 coins.",
    "Resolved: Send the cat away.",
    "2. Bury it in the churchyard",
    "Summer, year 1",
    "Back for 5 coins: the churchyard → the magpie → your cat → me.",
    "1. Bury it in the churchyard",
    "Spring, year 1",
    "Back for 6 coins: the churchyard → Biscuit → Mrs. Pruitt → me.",
  ]
  tab.click("3. Bury it in the churchyard")
  expect tab.texts(css("dialog h2"))
    == ["Attempt 3: Bury it in the churchyard Autumn, year 1 Same as attempt 2"]
  tab.click("Close")
  tab.click("2. Bury it in the churchyard")
  expect tab.texts(css("dialog h2")) == ["Attempt 2: Bury it in the churchyard Summer, year 1"]
}

test "in winter, the cheapest way back from a sailor is still by the post" {
  moves: List<Move> = [
    :attempt(:off_pier), :attempt(:to_sailor), :give_up(:quiz), :attempt(:off_pier),
  ]
  tab = open_saved(:eternity, moves)
  attempt(tab, "Sell it to a sailor")
  expect tab.texts(css("#story h2")) == ["Attempt 4: Sell it to a sailor Winter, year 1"]
  expect tab.texts(css(".route"))[0] == "Back for 5 coins: Sailor Ivo → Postie Winnie → me."
}

test "selling it again after each vow gives the diary a new route each time" {
  tab = open_tab("/")
  attempt(tab, "Sell it to the pawnbroker")
  for vow in ["Send the cat away", "Fell the bird table"] {
    give_up(tab, vow)
    attempt(tab, "Sell it again")
  }

  expect routes(tab) == [
    "Back for 5 coins: Mr. Grice → the magpie → your cat → me.",
    "Back for 3 coins: Mr. Grice → the magpie → me.",
    "Back for 6 coins: Mr. Grice → the magpie → the vicar → Mrs. Pruitt → me.",
  ]
  expect tab.texts(css(".roof p")) == ["5 hearts given up"]
}

test "an earlier strip stays open and whole while a telling goes on behind it" {
  tab = open_tab("/")
  attempt(tab, "Throw it off the pier")
  tab.click("Throw it at a gull")
  tab.click("1. Throw it off the pier")
  expect tab.count(css("dialog[open] .panel")) == 5 and tab.count(css("#story .panel")) == 1
  wait(10s)
  expect tab.count(css("dialog[open] .panel")) == 5 and tab.count(css(".lesson")) == 1
  tab.click("Close")
  expect tab.texts(css("#story h2")) == ["Attempt 2: Throw it at a gull"]
  expect tab.count(css(".panel")) == 4
  expect tab.texts(css(".lesson .vow")) == ["Give up buns", "Stop going to tea"]
}
