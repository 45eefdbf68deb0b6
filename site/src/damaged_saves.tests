// Saves that can't be read.
import json
import test_tabs { css, open_tab }
import ./book { Book }
import ./helpers/playing { attempt, choice_of, diary, open_saved }
import ./helpers/saves { dropped, open_with_unsaved_vow, says, stored_book }

with test_tabs

const pier = "Throw it off the pier"
const gull = "Throw it at a gull"

test "a damaged save gives a fresh tale" {
  tab = open_tab("/")
  attempt(tab, gull)
  tab.store(:local, "book", `{"ring": "onion"`)
  tab.reload()
  attempt(tab, pier)
  expect tab.texts(css("#story h2")) == ["Attempt 1: Throw it off the pier"]
}

test "the page says so if it can't read your save" {
  tab = open_tab("/")
  moves = `[["engagement",[{"attempt":"at_gull"}]],["drowned",[{"attempt":"at_moon"}]]]`
  tab.store(:local, "book", `{"moves":` + moves + "}")
  tab.reload()
  expect tab.has_text(css("main"), "Your saved tales couldn't be read")
}

test "a save is either shown, or reported and kept aside" {
  tab = open_saved(:engagement, [:attempt(:off_pier), :give_up(:fish)])
  whole = json.encode(stored_book(tab))
  var saves: List<Text> = [whole, "", "null", "[]"]
  for at in 1..whole.size by 9 {
    saves.extend([whole[..at], "{whole[..at]}x{whole[at + 1..]}"])
  }

  for save in saves {
    is_readable = json.try_decode<Book>(save) is not none
    tab.store(:local, "book.unread", none)
    tab.store(:local, "book", save)
    expect tab.count(css(".unreadable")) == (if is_readable { 0 } else { 1 })
    tab.click(choice_of(:at_gull))
    expect tab.count(css(".unreadable")) == 0 and tab.count(css("#story")) == 1
    expect is_readable or tab.stored(:local, "book.unread") == save
  }
}

test "a damaged save that meets unsaved moves is reported, and is still kept aside" {
  tab = open_with_unsaved_vow()
  tab.set_storage_full(false)
  tab.store(:local, "book", "onion", is_heard: each(true, false))
  tab.click(css("h1"))
  expect says(tab, dropped) and tab.count(css(".unreadable")) == 1
  expect tab.stored(:local, "book") == "onion"
  attempt(tab, gull)
  expect tab.stored(:local, "book.unread") == "onion"

  // An open tab goes on from the last save that it could read.
  expect diary(tab) == ["2. {gull}", "1. {pier}"]
}

test "a damaged save that the tab hasn't heard of is kept aside too" {
  tab = open_saved(:engagement, [:attempt(:off_pier)])
  tab.store(:local, "book", "onion", is_heard: false)
  attempt(tab, gull)
  expect tab.stored(:local, "book.unread") == "onion"
}
