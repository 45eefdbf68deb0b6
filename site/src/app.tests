import test_tabs { css, open_tab }
import ./playing { attempt, shut_out_the_sea }

with test_tabs

test "the game can be won in a browser that won't save it" {
  tab = open_tab("/")
  tab.set_storage_full(true)
  shut_out_the_sea(tab)
  attempt(tab, "Throw it again")
  expect tab.is_visible("The ring does not come back.")
}

test "a damaged save gives a fresh tale" {
  tab = open_tab("/")
  attempt(tab, "Throw it at a gull")
  tab.store(:local, "book", `{"ring": "onion"`)
  tab.reload()
  attempt(tab, "Throw it off the pier")
  expect tab.texts(css("#story h2")) == ["Attempt 1: Throw it off the pier"]
}

test "a phone shows each return's lesson without scrolling by hand" {
  tab = open_tab("/")
  tab.resize(360, 700)
  attempt(tab, "Throw it off the pier")
  expect not tab.overflows_horizontally(css("html"))
  box = tab.bounding_box(css(".lesson"))
  expect 0.0 <= box.y and box.y + box.height <= 700.0
}

test "a double click on one vow doesn't make another" {
  tab = open_tab("/")
  attempt(tab, "Throw it down the well")
  tab.double_click(css(".lesson button", text: "Abandon the carrots"))
  expect tab.is_visible("3 hearts given up")
}

test "random play never breaks the page" {
  set_time_limit(120s)
  open_tab("/").run_random_steps(120)
}
