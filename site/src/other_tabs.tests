// Saves that another tab has made, whether or not this one has heard of them.
import json
import random
import test_tabs { BrowserTab, css, open_tab, wait }
import ./book { Book, Move }
import ./habits { Habit }
import ./helpers/moves { play_in, shutting_out_the_sea, tries, tries_with_vows, waiting_for_a_ship }
import ./helpers/playing { attempt, choice_of, diary, give_up, make_moves, open_book, open_saved }
import ./helpers/saves {
  dismiss_warning, dropped, open_with_unsaved_vow, refused, save_unheard, says, stored_book,
  warning,
}
import ./script
import ./tale { Ring }
import ./town { Riddance }

with test_tabs

const pier = "Throw it off the pier"
const gull = "Throw it at a gull"

test "starting over in a tab that has missed a save doesn't erase another ring's tale" {
  tab = open_saved(:engagement, [:attempt(:off_pier)])
  var book = stored_book(tab)
  play_in(edit book, :drowned, tries(:at_gull, 1))
  save_unheard(tab, book)
  tab.click("Start over")
  tab.click("Yes, start over")
  expect stored_book(tab) == book
}

test "a yes meant for one tale doesn't erase another" {
  (first, second) = (open_tab("/"), open_tab("/"))
  attempt(first, "Throw it off the pier")
  first.click(css(".ring-label.ring-drowned"))
  attempt(first, "Throw it at a gull")
  first.click("Start over")
  second.click(css(".ring-label.ring-engagement"))
  first.click("Yes, start over")
  expect first.is_visible("1. Throw it off the pier")
}

test "a yes doesn't erase moves that were made after the question was asked" {
  (first, second) = (open_tab("/"), open_tab("/"))
  attempt(first, "Throw it off the pier")
  first.click("Start over")
  give_up(second, "Give up fish")
  first.click("Yes, start over")
  expect second.texts(css(".resolution")) == ["Resolved: Give up fish."]
}

test "an attempt in a tab that has missed a save is told to its end" {
  tab = open_saved(:engagement, [])
  var book = stored_book(tab)
  play_in(edit book, :drowned, tries(:at_gull, 1))
  book.ring = :engagement
  save_unheard(tab, book)
  tab.click("Throw it off the pier")
  wait(20s)
  expect tab.texts(css(".account")) == ["Fate spent 7 of 7: a chance of 1 in 128."]
}

// Every ring has moves and a best. The first two are won, and the others are being told again.
fn full_book() -> Book {
  var book = json.decode<Book>(`{"bests":[["drowned",20],["eternity",14]]}`)
  play_in(edit book, :engagement, shutting_out_the_sea + tries(:off_pier, 1))
  play_in(edit book, :heirloom, waiting_for_a_ship + tries(:to_sailor, 1))
  play_in(edit book, :drowned, tries_with_vows(:at_gull, [:buns]) + tries(:at_gull, 1))
  play_in(edit book, :eternity, tries_with_vows(:off_pier, [:fish]) + tries(:off_pier, 1))
  book
}

test "turning from any ring to any other changes nothing else in the save" {
  set_time_limit(120s)
  var book = full_book()
  expect Ring.all.map(ring => book.best(ring)) == [5, 10, 20, 14]
  book.ring = Ring.all[each(0..4)]
  tab = open_book(book)

  // A move that another tab has made, unheard, has to be kept too.
  if each(false, true) {
    shown = book.ring
    book.ring = :drowned
    book.play(:attempt(:off_pier))
    book.ring = shown
    save_unheard(tab, book)
  }

  book.ring = Ring.all.filter(ring => ring != book.ring)[each(0..3)]
  tab.click(css(".ring-label.ring-{book.ring.name}"))
  expect stored_book(tab) == book
  expect tab.count(css("main.ring-{book.ring.name}")) == 1
  expect tab.count(css(".entry")) == book.tale().returns.size
}

test "a tab with unsaved moves gives way to another's save, says so, and then saves as usual" {
  set_time_limit(120s)
  first = open_with_unsaved_vow()
  dismiss_warning(first)
  first.set_storage_full(false)
  second = open_tab("/")
  if each(true, false) {
    attempt(second, gull)
  } else {
    var book = stored_book(first)
    book.play(:attempt(:at_gull))
    save_unheard(first, book)
    first.click(pier)
    expect says(first, refused)
  }

  expect says(first, dropped) and diary(first) == ["2. {gull}", "1. {pier}"]
  attempt(first, pier)
  expect first.texts(css(".route"))[0]
    == "Back for 7 coins: the seabed → the mackerel → Skipper Nan → Mr. Pike → me."
  for vow in ["Give up fish", "Give up swimming", "Give up walking"] {
    give_up(first, vow)
    attempt(first, pier)
  }

  for tab in [first, second] {
    tab.reload()
    expect tab.texts(css("#story h2")) == ["Attempt 6: {pier}"] and tab.count(css(".ending")) == 1
    expect tab.texts(css(".ring-label small"))[0] == "Fate has 7 · best 5 ♥"
    expect tab.is_visible("2. {gull}")
  }
}

test "a tab with unsaved moves follows another that has turned to a different ring" {
  first = open_with_unsaved_vow()
  dismiss_warning(first)
  first.set_storage_full(false)
  if each(true, false) {
    second = open_tab("/")
    second.click(css(".ring-label.ring-heirloom"))
    attempt(second, gull)
  } else {
    var book = stored_book(first)
    book.ring = :heirloom
    book.play(:attempt(:at_gull))
    save_unheard(first, book)
    first.click(pier)
    expect says(first, refused)
  }

  expect first.count(css("main.ring-heirloom")) == 1 and diary(first) == ["1. {gull}"]
  expect says(first, dropped)
  attempt(first, pier)
  first.reload()
  expect diary(first) == ["2. {pier}", "1. {gull}"]
  first.click(css(".ring-label.ring-engagement"))
  expect diary(first) == ["1. {pier}"]
}

test "an unsaved turn to another ring gives way too, but isn't reported as dropped moves" {
  first = open_tab("/")
  first.click(css(".ring-label.ring-heirloom"))
  attempt(first, pier)
  first.set_storage_full(true)
  first.click(css(".ring-label.ring-engagement"))
  expect says(first, warning) and first.count(css("main.ring-engagement")) == 1
  first.set_storage_full(false)
  second = open_tab("/")
  expect second.count(css("main.ring-heirloom")) == 1
  attempt(second, gull)
  expect first.count(css("main.ring-heirloom")) == 1 and diary(first) == ["2. {gull}", "1. {pier}"]
  expect not says(first, warning) and not says(first, dropped)
}

test "a dropped best isn't shown again while the next attempt is told" {
  tab = open_tab("/")
  make_moves(tab, shutting_out_the_sea)
  var book = stored_book(tab)
  tab.set_storage_full(true)
  attempt(tab, pier)
  tab.click("Next: Aunt Maud's ring")
  expect tab.texts(css(".ring-label small"))[0] == "Fate has 7 · best 5 ♥"
  book.ring = :heirloom
  save_unheard(tab, book)
  tab.click(gull)
  expect says(tab, dropped) and tab.is_visible("Skip ahead")
  expect tab.texts(css(".ring-label small"))[0] == "Fate has 7 coins"
}

type Press =
  | choose(Riddance)
  | vow_in_lesson(Habit)
  | vow_in_room(Habit)
  | begin_again
  | turn_to(Ring)
  | look

fn press_in_page(tab: BrowserTab, press: Press) {
  match press {
    :choose(way) => tab.click(choice_of(way))
    :vow_in_lesson(habit) => give_up(tab, habit.vow)
    :vow_in_room(habit) => tab.click(css(".room.{habit.name} .vow"))
    :begin_again => {
      tab.click(css(".diary header button"))
      tab.click(css("dialog button", text: "Yes, start over"))
    }
    :turn_to(ring) => tab.click(css(".ring-label.ring-{ring.name}"))
    :look => tab.click(css("h1"))
  }
}

fn press_in_book(edit book: Book, press: Press) {
  match press {
    :choose(way) => book.play(:attempt(way))
    :vow_in_lesson(habit) | :vow_in_room(habit) => book.play(:give_up(habit))
    :begin_again => book.start_over()
    :turn_to(ring) => book.ring = ring
    :look => {}
  }
}

test "whatever save was missed, a press changes the tale that was shown, or else nothing" {
  set_time_limit(120s)
  tab = open_saved(:engagement, [:attempt(:off_pier)])
  var book = stored_book(tab)
  shown = book.tale()

  // The other tab plays either tale, and leaves either open. Both allow every press.
  presses: List<Press> = [:choose(:at_gull), :vow_in_lesson(:fish), :begin_again]
  book.ring = :drowned
  book.play(:attempt(:off_pier))
  book.ring = each(Ring.engagement, Ring.drowned)
  press_in_book(edit book, presses[each(0..3)])
  book.ring = each(Ring.engagement, Ring.drowned)
  save_unheard(tab, book)

  press = presses[each(0..3)]
  is_made = book.tale() == shown
  if is_made { press_in_book(edit book, press) }
  press_in_page(tab, press)
  expect stored_book(tab) == book
  expect says(tab, script.farewell(:fish)) == (is_made and press == :vow_in_lesson(:fish))
  expect says(tab, refused) != is_made

  // Either way, the page catches up and comes to rest.
  wait(20s)
  expect tab.count(css("main.ring-{book.ring.name}")) == 1
  expect tab.count(css(".entry")) == book.tale().returns.size
  expect not tab.is_disabled(choice_of(:at_gull))
}

// What the rules say of one tab. It's behind if there's been a save that it hasn't heard of.
data TabModel {
  book: Book,
  has_unsaved_moves: Bool = false,
  is_behind: Bool = false,
  is_warning: Bool = false,
  has_dropped: Bool = false,
  was_refused: Bool = false,
}

data BrowserModel { saved: Book, tabs: List<TabModel>, is_full: Bool = false }

fn TabModel.catch_up(edit self, saved: Book) {
  self = TabModel { book: saved, has_dropped: @has_dropped or @has_unsaved_moves }
}

fn BrowserModel.press(edit self, at: Size, press: Press) {
  var tab = @tabs[at]
  shown = tab.book.tale()
  if tab.is_behind { tab.catch_up(@saved) }
  is_move = press is not :turn_to(_) | :look
  tab.was_refused = is_move and tab.book.tale() != shown
  if not tab.was_refused and press != :look {
    press_in_book(edit tab.book, press)
    tab.is_warning = @is_full and tab.book != @saved
    if tab.is_warning {
      tab.has_unsaved_moves = tab.has_unsaved_moves or is_move
    } else {
      tab.has_unsaved_moves = false
      if tab.book != @saved { @tabs[1 - at].catch_up(tab.book) }
      @saved = tab.book
    }
  }

  @tabs[at] = tab
}

// A throw is listed twice, to make it likelier.
fn presses_in(book: Book) -> List<Press> {
  tale = book.tale()
  other = if book.ring == :engagement { Ring.drowned } else { Ring.engagement }
  var presses: List<Press> = [:look, :turn_to(other)]
  if tale.victory is none { presses.extend(List.filled(2, Press.choose(:off_pier))) }
  if not tale.returns.is_empty() { presses.push(:begin_again) }
  if Habit.all.first_where(it => tale.can_give_up(it)) is some(habit) {
    presses.push(:vow_in_room(habit))
  }

  presses
}

fn expect_shown(tab: BrowserTab, model: TabModel) {
  tale = model.book.tale()
  expect tab.count(css("main.ring-{tale.ring.name}")) == 1
  expect tab.count(css(".entry")) == tale.returns.size
  expect tab.texts(css(".resolution")).sorted()
    == tale.ended.map(it => "Resolved: {it.vow}.").sorted()
  expect tab.texts(css(".ring-label small")).map(text => text.contains("best"))
    == Ring.all.map(ring => model.book.best(ring) is not none)
  expect says(tab, warning) == model.is_warning
  expect says(tab, dropped) == model.has_dropped and says(tab, refused) == model.was_refused
}

// Gerald's tale begins one throw from a win, so that a best is among what can be lost.
test "however two tabs and full storage meet, the save and each tab are as the rules say" {
  set_time_limit(120s)
  var rng = random.new(each(0..6))
  throw = Move.attempt(:off_pier)
  tabs = [open_saved(:engagement, shutting_out_the_sea), open_tab("/")]
  start = stored_book(tabs[0])
  var model = BrowserModel { saved: start, tabs: List.filled(2, TabModel { book: start }) }
  for step in 0..36 {
    if step % 3 == 0 {
      model.is_full = not model.is_full
      for tab in tabs { tab.set_storage_full(model.is_full) }
    }

    // A third tab plays on in a tale of its own, and perhaps the open one. Only one tab hears it.
    if not model.is_full and rng.below(3) == 0 {
      ring = model.saved.ring
      model.saved.ring = :heirloom
      model.saved.play(throw)
      model.saved.ring = ring
      if rng.below(2) == 0 { model.saved.play(throw) }
      frozen = rng.below(2)
      save_unheard(tabs[frozen], model.saved)
      model.tabs[frozen].is_behind = true
      model.tabs[1 - frozen].catch_up(model.saved)
    }

    at = rng.below(2)
    press = rng.choice(presses_in(model.tabs[at].book)) else panic("you can always look")
    model.press(at, press)
    press_in_page(tabs[at], press)
    if tabs[at].count(css("#skip")) > 0 { tabs[at].click(css("#skip")) }
    expect stored_book(tabs[0]) == model.saved
    for number, tab in tabs {
      edit expected = model.tabs[number]
      if expected.is_behind { continue }
      expect_shown(tab, expected)

      // A warning is sometimes left up, to see that it goes by itself.
      if expected.has_dropped or expected.was_refused or rng.below(2) == 0 {
        if expected.is_warning { dismiss_warning(tab) }
        for _ in 0..tab.count(css(".toast")) { tab.click(css(".toast:last-child button")) }
        expected = TabModel { book: expected.book, has_unsaved_moves: expected.has_unsaved_moves }
      }
    }
  }
}
