import json
import test_tabs { BrowserTab, css, open_blank_tab, wait }
import ./helpers/moves { play_in, shutting_out_the_sea, tries, tries_with_vows, waiting_for_a_ship }
import ./helpers/playing { open_book, open_saved, save_unheard, stored_book }

with test_tabs

test "starting over in a tab that has missed a save doesn't erase another ring's tale" {
  tab = open_saved(:engagement, [:attempt(:off_pier)])
  var book = stored_book(tab)
  book.ring = :drowned
  book.play(:attempt(:at_gull))
  save_unheard(tab, book)
  tab.click("Start over")
  tab.click("Yes, start over")
  expect stored_book(tab) == book
}

test "an attempt in a tab that has missed a save is told to its end" {
  tab = open_saved(:engagement, [])
  var book = stored_book(tab)
  book.ring = :drowned
  book.play(:attempt(:at_gull))
  book.ring = :engagement
  save_unheard(tab, book)
  tab.click("Throw it off the pier")
  wait(20s)
  expect tab.texts(css(".account")) == ["Fate spent 7 of 7: a chance of 1 in 128."]
}

// Finding a button by its label is much slower, which adds up over all of the cases below.
const gull_button = ".choice[aria-label='Throw it at a gull']"

type Press = throw_it | give_up_fish | begin_again

fn press_in_page(tab: BrowserTab, press: Press) {
  match press {
    :throw_it => tab.click(css(gull_button))
    :give_up_fish => tab.click(css(".lesson .vow"))
    :begin_again => {
      tab.click(css(".diary header button"))
      tab.click(css("dialog button", text: "Yes, start over"))
    }
  }
}

fn press_in_book(edit book: Book, press: Press) {
  match press {
    :throw_it => book.play(:attempt(:at_gull))
    :give_up_fish => book.play(:give_up(:fish))
    :begin_again => book.start_over()
  }
}

test "whatever save was missed, a press changes the tale that was shown, or else nothing" {
  set_time_limit(120s)
  tab = open_saved(:engagement, [:attempt(:off_pier)])
  var book = stored_book(tab)
  shown = book.tale()

  // The other tab plays either tale, and leaves either open. Both allow every press.
  book.ring = :drowned
  book.play(:attempt(:off_pier))
  book.ring = each(Ring.engagement, Ring.drowned)
  press_in_book(edit book, Press.all[each(0..3)])
  book.ring = each(Ring.engagement, Ring.drowned)
  save_unheard(tab, book)

  press = Press.all[each(0..3)]
  is_made = book.tale() == shown
  if is_made { press_in_book(edit book, press) }
  press_in_page(tab, press)
  expect stored_book(tab) == book
  notices = tab.texts(css(".toast")).join(" ")
  expect notices.contains(script.farewell(:fish)) == (is_made and press == :give_up_fish)
  expect notices.contains("The story has moved on in another tab, so that wasn't done.") != is_made

  // Either way, the page catches up and comes to rest.
  wait(20s)
  expect tab.count(css("main.ring-{book.ring.name}")) == 1
  expect tab.count(css(".entry")) == book.tale().returns.size
  expect not tab.is_disabled(css(gull_button))
}

test "a save is either shown, or reported and kept aside" {
  tab = open_saved(:engagement, [:attempt(:off_pier), :give_up(:fish)])
  whole = json.encode(stored_book(tab))
  var saves: List<Text> = [whole, "", "null", "[]"]
  for at in 1..whole.size by 9 {
    saves.extend([whole[..at], "{whole[..at]}x{whole[at + 1..]}"])
  }

  for save in saves {
    is_readable = json.try_decode<Book>(save) is not none
    tab.store(:local, "book.unread", none)
    tab.store(:local, "book", save)
    expect tab.count(css(".unreadable")) == (if is_readable { 0 } else { 1 })
    tab.click(css(gull_button))
    expect tab.count(css(".unreadable")) == 0 and tab.count(css("#story")) == 1
    expect is_readable or tab.stored(:local, "book.unread") == save
  }
}

// Every ring has moves and a best. The first two are won, and the others are being told again.
fn full_book() -> Book {
  var book = json.decode<Book>(`{"bests":[["drowned",20],["eternity",14]]}`)
  play_in(edit book, :engagement, shutting_out_the_sea + tries(:off_pier, 1))
  play_in(edit book, :heirloom, waiting_for_a_ship + tries(:to_sailor, 1))
  play_in(edit book, :drowned, tries_with_vows(:at_gull, [:buns]) + tries(:at_gull, 1))
  play_in(edit book, :eternity, tries_with_vows(:off_pier, [:fish]) + tries(:off_pier, 1))
  book
}

test "turning from any ring to any other changes nothing else in the save" {
  set_time_limit(120s)
  var book = full_book()
  expect Ring.all.map(ring => book.best(ring)) == [5, 10, 20, 14]
  book.ring = Ring.all[each(0..4)]
  tab = open_book(book)

  // A move that another tab has made, unheard, has to be kept too.
  if each(false, true) {
    shown = book.ring
    book.ring = :drowned
    book.play(:attempt(:off_pier))
    book.ring = shown
    save_unheard(tab, book)
  }

  book.ring = Ring.all.filter(ring => ring != book.ring)[each(0..3)]
  tab.click(css(".ring-label.ring-{book.ring.name}"))
  expect stored_book(tab) == book
  expect tab.count(css("main.ring-{book.ring.name}")) == 1
  expect tab.count(css(".entry")) == book.tale().returns.size
}
