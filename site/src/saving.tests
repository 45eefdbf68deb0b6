import test_tabs { BrowserTab, css, open_tab }
import ./playing { attempt, give_up, save_unheard, stored_book }

with test_tabs

const pier = "Throw it off the pier"
const gull = "Throw it at a gull"
const warning = "Your changes couldn't be saved on this device."
const dropped = "unsaved moves were dropped"
const refused = "The story has moved on in another tab, so that wasn't done."

fn says(tab: BrowserTab, words: Str) -> Bool {
  tab.texts(css(".toast, #notices")).any(text => text.contains(words))
}

fn dismiss_warning(tab: BrowserTab) {
  expect says(tab, warning)
  tab.click(css("#notices button"))
  expect not says(tab, warning)
}

fn diary(tab: BrowserTab) -> List<Text> { tab.texts(css(".entry button, .resolution")) }

// The throw off the pier is saved, and giving up fish isn't.
fn open_with_unsaved_vow() -> BrowserTab {
  tab = open_tab("/")
  attempt(tab, pier)
  tab.set_storage_full(true)
  give_up(tab, "Give up fish")
  tab
}

test "a tab with unsaved moves gives way to another's save, says so, and then saves as usual" {
  set_time_limit(120s)
  first = open_with_unsaved_vow()
  dismiss_warning(first)
  first.set_storage_full(false)
  second = open_tab("/")
  if each(true, false) {
    attempt(second, gull)
  } else {
    var book = stored_book(first)
    book.play(:attempt(:at_gull))
    save_unheard(first, book)
    first.click(pier)
    expect says(first, refused)
  }

  expect says(first, dropped) and diary(first) == ["2. {gull}", "1. {pier}"]
  attempt(first, pier)
  expect first.texts(css(".route"))[0]
    == "Back for 7 coins: the seabed → the mackerel → Skipper Nan → Mr. Pike → me."
  for vow in ["Give up fish", "Give up swimming", "Give up walking"] {
    give_up(first, vow)
    attempt(first, pier)
  }

  for tab in [first, second] {
    tab.reload()
    expect tab.texts(css("#story h2")) == ["Attempt 6: {pier}"] and tab.count(css(".ending")) == 1
    expect tab.texts(css(".ring-label small"))[0] == "Fate has 7 · best 5 ♥"
    expect tab.is_visible("2. {gull}")
  }
}

test "a tab with unsaved moves follows another that has turned to a different ring" {
  first = open_with_unsaved_vow()
  dismiss_warning(first)
  first.set_storage_full(false)
  if each(true, false) {
    second = open_tab("/")
    second.click(css(".ring-label.ring-heirloom"))
    attempt(second, gull)
  } else {
    var book = stored_book(first)
    book.ring = :heirloom
    book.play(:attempt(:at_gull))
    save_unheard(first, book)
    first.click(pier)
    expect says(first, refused)
  }

  expect first.count(css("main.ring-heirloom")) == 1 and diary(first) == ["1. {gull}"]
  expect says(first, dropped)
  attempt(first, pier)
  first.reload()
  expect diary(first) == ["2. {pier}", "1. {gull}"]
  first.click(css(".ring-label.ring-engagement"))
  expect diary(first) == ["1. {pier}"]
}

test "if no other tab has saved, the next save that works keeps the unsaved moves too" {
  tab = open_with_unsaved_vow()
  expect says(tab, warning)
  tab.set_storage_full(false)
  attempt(tab, pier)
  expect not says(tab, warning) and not says(tab, dropped)
  tab.reload()
  expect diary(tab) == ["2. {pier}", "1. {pier}", "Resolved: Give up fish."]
  expect tab.texts(css(".route"))[0] == "Back for 7 coins: the seabed → the beach → the crab → me."
}
