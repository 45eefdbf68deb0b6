import random
import test_tabs { BrowserTab, css, open_tab, wait }
import ./book { Book, Move }
import ./habits { Habit }
import ./helpers/moves { shutting_out_the_sea }
import ./helpers/playing { attempt, give_up, make_moves, open_saved, save_unheard, stored_book }
import ./helpers/screen { is_on_screen }
import ./tale { Ring }

with test_tabs

const pier = "Throw it off the pier"
const gull = "Throw it at a gull"
const warning = "Your changes couldn't be saved on this device."
const dropped = "unsaved moves were dropped"
const refused = "The story has moved on in another tab, so that wasn't done."

fn says(tab: BrowserTab, words: Str) -> Bool {
  tab.texts(css(".toast")).any(text => text.contains(words))
}

fn dismiss_warning(tab: BrowserTab) {
  expect says(tab, warning)
  tab.click(css(".toast:has(button + button) [aria-label=Dismiss]"))
  expect not says(tab, warning)
}

fn diary(tab: BrowserTab) -> List<Text> { tab.texts(css(".entry button, .resolution")) }

// The throw off the pier is saved, and giving up fish isn't.
fn open_with_unsaved_vow() -> BrowserTab {
  tab = open_tab("/")
  attempt(tab, pier)
  tab.set_storage_full(true)
  give_up(tab, "Give up fish")
  tab
}

test "a tab with unsaved moves gives way to another's save, says so, and then saves as usual" {
  set_time_limit(120s)
  first = open_with_unsaved_vow()
  dismiss_warning(first)
  first.set_storage_full(false)
  second = open_tab("/")
  if each(true, false) {
    attempt(second, gull)
  } else {
    var book = stored_book(first)
    book.play(:attempt(:at_gull))
    save_unheard(first, book)
    first.click(pier)
    expect says(first, refused)
  }

  expect says(first, dropped) and diary(first) == ["2. {gull}", "1. {pier}"]
  attempt(first, pier)
  expect first.texts(css(".route"))[0]
    == "Back for 7 coins: the seabed → the mackerel → Skipper Nan → Mr. Pike → me."
  for vow in ["Give up fish", "Give up swimming", "Give up walking"] {
    give_up(first, vow)
    attempt(first, pier)
  }

  for tab in [first, second] {
    tab.reload()
    expect tab.texts(css("#story h2")) == ["Attempt 6: {pier}"] and tab.count(css(".ending")) == 1
    expect tab.texts(css(".ring-label small"))[0] == "Fate has 7 · best 5 ♥"
    expect tab.is_visible("2. {gull}")
  }
}

test "a tab with unsaved moves follows another that has turned to a different ring" {
  first = open_with_unsaved_vow()
  dismiss_warning(first)
  first.set_storage_full(false)
  if each(true, false) {
    second = open_tab("/")
    second.click(css(".ring-label.ring-heirloom"))
    attempt(second, gull)
  } else {
    var book = stored_book(first)
    book.ring = :heirloom
    book.play(:attempt(:at_gull))
    save_unheard(first, book)
    first.click(pier)
    expect says(first, refused)
  }

  expect first.count(css("main.ring-heirloom")) == 1 and diary(first) == ["1. {gull}"]
  expect says(first, dropped)
  attempt(first, pier)
  first.reload()
  expect diary(first) == ["2. {pier}", "1. {gull}"]
  first.click(css(".ring-label.ring-engagement"))
  expect diary(first) == ["1. {pier}"]
}

test "if no other tab has saved, the next save that works keeps the unsaved moves too" {
  tab = open_with_unsaved_vow()
  expect says(tab, warning)
  tab.set_storage_full(false)
  attempt(tab, pier)
  expect not says(tab, warning) and not says(tab, dropped)
  tab.reload()
  expect diary(tab) == ["2. {pier}", "1. {pier}", "Resolved: Give up fish."]
  expect tab.texts(css(".route"))[0] == "Back for 7 coins: the seabed → the beach → the crab → me."
}

test "every save that fails warns again, wherever the page is scrolled, up to a win" {
  set_time_limit(120s)
  (width, height) = each((1280, 800), (390, 664))
  tab = open_with_unsaved_vow()
  tab.resize(width, height)
  dismiss_warning(tab)
  for vow in ["", "Give up swimming", "", "Give up walking", ""] {
    if vow == "" { attempt(tab, pier) } else { give_up(tab, vow) }
    expect says(tab, warning)
    expect is_on_screen(tab.bounding_box(css(".toast", showing: warning)), width, height)
    dismiss_warning(tab)
  }

  expect tab.texts(css("#story h2")) == ["Attempt 4: {pier}"]
  expect tab.texts(css(".verdict")) == ["You gave up 5 hearts. It can't be done for less."]
}

test "farewells don't push the warning off a small screen" {
  tab = open_saved(:drowned, [:attempt(:off_pier), :attempt(:at_gull)])
  tab.set_storage_full(true)
  for habit in ["fish", "buns", "tea"] { tab.click(css(".room.{habit} .vow")) }

  tab.resize(320, 240)
  box = tab.bounding_box(css(".toast", showing: warning))
  expect tab.count(css(".toast")) == 4 and is_on_screen(box, 320, 240)
}

test "the warning's button saves a win that no later move would" {
  tab = open_tab("/")
  make_moves(tab, shutting_out_the_sea)
  tab.set_storage_full(true)
  attempt(tab, pier)
  tab.click("Retry")
  wait(10m)
  expect tab.count(css(".toast"), showing: warning) == 1
  tab.set_storage_full(false)
  tab.click("Retry")
  expect not says(tab, warning) and stored_book(tab).best(:engagement) == 5
}

type Press = throw_it | vow(Habit) | begin_again | turn_to(Ring) | look

// What the rules say of one tab. It's behind if there's been a save that it hasn't heard of.
data TabModel {
  book: Book,
  has_unsaved_moves: Bool = false,
  is_behind: Bool = false,
  is_warning: Bool = false,
  has_dropped: Bool = false,
  was_refused: Bool = false,
}

data BrowserModel { saved: Book, tabs: List<TabModel>, is_full: Bool = false }

fn TabModel.catch_up(edit self, saved: Book) {
  self = TabModel { book: saved, has_dropped: @has_dropped or @has_unsaved_moves }
}

fn BrowserModel.press(edit self, at: Size, press: Press) {
  var tab = @tabs[at]
  shown = tab.book.tale()
  if tab.is_behind { tab.catch_up(@saved) }
  is_move = press is :throw_it | :vow(_) | :begin_again
  tab.was_refused = is_move and tab.book.tale() != shown
  if not tab.was_refused and press != :look {
    match press {
      :throw_it => tab.book.play(:attempt(:off_pier))
      :vow(habit) => tab.book.play(:give_up(habit))
      :begin_again => tab.book.start_over()
      :turn_to(ring) => tab.book.ring = ring
      :look => {}
    }

    tab.is_warning = @is_full and tab.book != @saved
    if tab.is_warning {
      tab.has_unsaved_moves = tab.has_unsaved_moves or is_move
    } else {
      tab.has_unsaved_moves = false
      if tab.book != @saved { @tabs[1 - at].catch_up(tab.book) }
      @saved = tab.book
    }
  }

  @tabs[at] = tab
}

// A throw is listed twice, to make it likelier.
fn presses_in(book: Book) -> List<Press> {
  tale = book.tale()
  other = if book.ring == :engagement { Ring.drowned } else { Ring.engagement }
  var presses: List<Press> = [:look, :turn_to(other)]
  if tale.victory is none { presses.extend([Press.throw_it, Press.throw_it]) }
  if not tale.returns.is_empty() { presses.push(:begin_again) }
  if Habit.all.first_where(it => tale.can_give_up(it)) is some(habit) { presses.push(:vow(habit)) }
  presses
}

fn press_in_page(tab: BrowserTab, press: Press) {
  match press {
    :throw_it => {
      tab.click(css(".choice[aria-label='{pier}']"))
      if tab.count(css(".telling")) > 0 { tab.click(css(".telling header button")) }
    }
    :vow(habit) => tab.click(css(".room.{habit.name} .vow"))
    :begin_again => {
      tab.click(css(".diary header button"))
      tab.click(css("dialog button", text: "Yes, start over"))
    }
    :turn_to(ring) => tab.click(css(".ring-label.ring-{ring.name}"))
    :look => tab.click(css("h1"))
  }
}

fn expect_shown(tab: BrowserTab, model: TabModel) {
  tale = model.book.tale()
  expect tab.count(css("main.ring-{tale.ring.name}")) == 1
  expect tab.count(css(".entry")) == tale.returns.size
  expect tab.texts(css(".resolution")).sorted()
    == tale.ended.map(it => "Resolved: {it.vow}.").sorted()
  expect tab.texts(css(".ring-label small")).map(text => text.contains("best"))
    == Ring.all.map(ring => model.book.best(ring) is not none)
  expect says(tab, warning) == model.is_warning
  expect says(tab, dropped) == model.has_dropped and says(tab, refused) == model.was_refused
}

// Gerald's tale begins one throw from a win, so that a best is among what can be lost.
test "however two tabs and full storage meet, the save and each tab are as the rules say" {
  set_time_limit(120s)
  var rng = random.new(each(0..6))
  throw = Move.attempt(:off_pier)
  tabs = [open_saved(:engagement, shutting_out_the_sea), open_tab("/")]
  start = stored_book(tabs[0])
  var model = BrowserModel { saved: start, tabs: List.filled(2, TabModel { book: start }) }
  for step in 0..36 {
    if step % 3 == 0 {
      model.is_full = not model.is_full
      for tab in tabs { tab.set_storage_full(model.is_full) }
    }

    // A third tab plays on in a tale of its own, and perhaps the open one. Only one tab hears it.
    if not model.is_full and rng.below(3) == 0 {
      ring = model.saved.ring
      model.saved.ring = :heirloom
      model.saved.play(throw)
      model.saved.ring = ring
      if rng.below(2) == 0 { model.saved.play(throw) }
      frozen = rng.below(2)
      save_unheard(tabs[frozen], model.saved)
      model.tabs[frozen].is_behind = true
      model.tabs[1 - frozen].catch_up(model.saved)
    }

    at = rng.below(2)
    press = rng.choice(presses_in(model.tabs[at].book)) else panic("you can always look")
    model.press(at, press)
    press_in_page(tabs[at], press)
    expect stored_book(tabs[0]) == model.saved
    for number, tab in tabs {
      edit expected = model.tabs[number]
      if expected.is_behind { continue }
      expect_shown(tab, expected)

      // A warning is sometimes left up, to see that it goes by itself.
      if expected.has_dropped or expected.was_refused or rng.below(2) == 0 {
        if expected.is_warning { dismiss_warning(tab) }
        for _ in 0..tab.count(css(".toast")) { tab.click(css(".toast:last-child button")) }
        expected = TabModel { book: expected.book, has_unsaved_moves: expected.has_unsaved_moves }
      }
    }
  }
}

test "clearing the storage to make room doesn't drop the unsaved moves" {
  tab = open_with_unsaved_vow()
  tab.set_storage_full(false)
  tab.store(:local, "book", none, is_heard: each(true, false))
  attempt(tab, pier)
  expect not says(tab, dropped)
  tab.reload()
  expect diary(tab) == ["2. {pier}", "1. {pier}", "Resolved: Give up fish."]
}

test "a dropped best isn't shown again while the next attempt is told" {
  tab = open_tab("/")
  make_moves(tab, shutting_out_the_sea)
  var book = stored_book(tab)
  tab.set_storage_full(true)
  attempt(tab, pier)
  tab.click("Next: Aunt Maud's ring")
  expect tab.texts(css(".ring-label small"))[0] == "Fate has 7 · best 5 ♥"
  book.ring = :heirloom
  save_unheard(tab, book)
  tab.click(gull)
  expect says(tab, dropped) and tab.is_visible("Skip ahead")
  expect tab.texts(css(".ring-label small"))[0] == "Fate has 7 coins"
}

test "a damaged save that meets unsaved moves is reported, and is still kept aside" {
  tab = open_with_unsaved_vow()
  tab.set_storage_full(false)
  tab.store(:local, "book", "onion", is_heard: each(true, false))
  tab.click(css("h1"))
  expect says(tab, dropped) and tab.count(css(".unreadable")) == 1
  expect tab.stored(:local, "book") == "onion"
  attempt(tab, gull)
  expect tab.stored(:local, "book.unread") == "onion"

  // An open tab goes on from the last save that it could read.
  expect diary(tab) == ["2. {gull}", "1. {pier}"]
}

test "a damaged save that the tab hasn't heard of is kept aside too" {
  tab = open_saved(:engagement, [:attempt(:off_pier)])
  tab.store(:local, "book", "onion", is_heard: false)
  attempt(tab, gull)
  expect tab.stored(:local, "book.unread") == "onion"
}
