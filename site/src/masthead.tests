import test_tabs { css, open_tab, wait }
import ./playing { attempt, shut_out_the_sea }

with test_tabs

test "what beats the first ring isn't enough for the second, and the best win is remembered" {
  tab = open_tab("/")
  shut_out_the_sea(tab)
  tab.click("Throw it again")
  expect tab.texts(css(".ring-label small"))[0] == "Fate has 7 coins"
  wait(2s)
  tab.click("Next: Aunt Maud's ring")
  expect tab.has_text(css(".prologue"), "fate has 9 coins")
  expect tab.has_text(css(".prologue"), "for 10 hearts?")
  shut_out_the_sea(tab)
  attempt(tab, "Throw it again")
  tab.reload()
  expect tab.texts(css(".account")) == ["Fate spent 8 of 9: a chance of 1 in 256."]
  expect tab.texts(css(".ring-label small"))
    == ["Fate has 7 · best 5 ♥", "Fate has 9 coins", "Fate has 12 coins"]
}

test "turning to another ring in the middle of a story leaves both tales whole" {
  tab = open_tab("/")
  tab.click("Throw it off the pier")
  wait(2s)
  tab.click(css(".ring-label.ring-drowned"))
  expect not tab.is_disabled("Throw it at a gull")
  wait(10s)
  expect tab.count(css(".panel, .thread")) == 0
  tab.click(css(".ring-label.ring-engagement"))
  expect tab.count(css(".panel")) == 5 and tab.is_visible("Break a link?")
}
