import test_tabs { css, open_tab, wait }
import ./helpers/playing { attempt }

with test_tabs

test "a return is told a panel at a time, and fate's coins run down" {
  tab = open_tab("/")
  tab.click("Throw it off the pier")
  expect tab.texts(css(".caption")) == ["You throw the ring off the pier."]
  expect tab.texts(css(".account")) == ["Fate is searching the town…"]
  wait(2s)
  expect tab.count(css(".panel")) == 2 and tab.count(css(".account .spent")) == 2
  expect tab.is_disabled("Give it to the vicar")
  wait(6s)
  expect tab.texts(css(".caption")) == [
    "You throw the ring off the pier.",
    "A mackerel mistakes it for a very small, very round sprat.",
    "Of all the fish in the sea, Skipper Nan nets that one.",
    "It goes to Mr. Pike with the morning's catch, under the ice.",
    "Friday comes. You lift the backbone from your supper.",
  ]
  expect tab.texts(css(".account")) == ["Fate spent 7 of 7: a chance of 1 in 128."]
  expect not tab.is_disabled("Give it to the vicar")
}

test "each panel has one ring, its two holders and its cost" {
  tab = open_tab("/")
  attempt(tab, "Throw it down the well")
  cast = ["you", "well", "plots", "cook", "you"]
  for at, cost in [0, 1, 2, 2] {
    panel = ".panel:nth-child({at + 1})"
    expect tab.count(css("{panel} .jewel")) == 1 and tab.count(css("{panel} .coin")) == cost
    expect tab.attribute(css("{panel} .giver .figure"), "data-holder") == cast[at]
    expect tab.attribute(css("{panel} .taker .figure"), "data-holder") == cast[at + 1]
  }

  expect tab.texts(css(".cause")) == ["Growing carrots", "Sheer chance", "Quiz night"]
  expect tab.texts(css(".account")) == ["Fate spent 5 of 7: a chance of 1 in 32."]
}

test "a double click is one attempt, and reloading in the middle doesn't undo it" {
  tab = open_tab("/")
  tab.double_click("Throw it off the pier")
  tab.reload()
  expect tab.texts(css("#story h2")) == ["Attempt 1: Throw it off the pier"]
  expect tab.count(css(".panel")) == 5
}
