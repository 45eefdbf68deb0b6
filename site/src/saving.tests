// Saves that fail, in one tab. See also other_tabs.tests and damaged_saves.tests.
import test_tabs { css, open_tab, wait }
import ./helpers/moves { shutting_out_the_sea }
import ./helpers/playing { attempt, diary, give_up, make_moves, open_saved }
import ./helpers/saves {
  dismiss_warning, dropped, open_with_unsaved_vow, says, stored_book, warning,
}
import ./helpers/screen { is_on_screen }

with test_tabs

const pier = "Throw it off the pier"

test "the game can be won in a browser that won't save it" {
  tab = open_tab("/")
  tab.set_storage_full(true)
  make_moves(tab, shutting_out_the_sea)
  attempt(tab, "Throw it again")
  expect tab.is_visible("The ring does not come back.")
}

test "if no other tab has saved, the next save that works keeps the unsaved moves too" {
  tab = open_with_unsaved_vow()
  expect says(tab, warning)
  tab.set_storage_full(false)
  attempt(tab, pier)
  expect not says(tab, warning) and not says(tab, dropped)
  tab.reload()
  expect diary(tab) == ["2. {pier}", "1. {pier}", "Resolved: Give up fish."]
  expect tab.texts(css(".route"))[0] == "Back for 7 coins: the seabed → the beach → the crab → me."
}

test "every save that fails warns again, wherever the page is scrolled, up to a win" {
  set_time_limit(120s)
  (width, height) = each((1280, 800), (390, 664))
  tab = open_with_unsaved_vow()
  tab.resize(width, height)
  dismiss_warning(tab)
  for vow in ["", "Give up swimming", "", "Give up walking", ""] {
    if vow == "" { attempt(tab, pier) } else { give_up(tab, vow) }
    expect says(tab, warning)
    expect is_on_screen(tab.bounding_box(css(".toast", showing: warning)), width, height)
    dismiss_warning(tab)
  }

  expect tab.texts(css("#story h2")) == ["Attempt 4: {pier}"]
  expect tab.texts(css(".verdict")) == ["You gave up 5 hearts. It can't be done for less."]
}

test "farewells don't push the warning off a small screen" {
  tab = open_saved(:drowned, [:attempt(:off_pier), :attempt(:at_gull)])
  tab.set_storage_full(true)
  for habit in ["fish", "buns", "tea"] { tab.click(css(".room.{habit} .vow")) }

  tab.resize(320, 240)
  box = tab.bounding_box(css(".toast", showing: warning))
  expect tab.count(css(".toast")) == 4 and is_on_screen(box, 320, 240)
}

test "the warning's button saves a win that no later move would" {
  tab = open_tab("/")
  make_moves(tab, shutting_out_the_sea)
  tab.set_storage_full(true)
  attempt(tab, pier)
  tab.click("Retry")
  wait(10m)
  expect tab.count(css(".toast"), showing: warning) == 1
  tab.set_storage_full(false)
  tab.click("Retry")
  expect not says(tab, warning) and stored_book(tab).best(:engagement) == 5
}

test "clearing the storage to make room doesn't drop the unsaved moves" {
  tab = open_with_unsaved_vow()
  tab.set_storage_full(false)
  tab.store(:local, "book", none, is_heard: each(true, false))
  attempt(tab, pier)
  expect not says(tab, dropped)
  tab.reload()
  expect diary(tab) == ["2. {pier}", "1. {pier}", "Resolved: Give up fish."]
}
