// Steps that the page tests share.
import json
import test_tabs { BrowserTab, css, open_blank_tab }
import ../book { Book, Move }
import ../tale { Ring }
import ./moves { play_in }

pub fn open_book(book: Book) -> BrowserTab {
  tab = open_blank_tab()
  tab.store(:local, "book", json.encode(book))
  tab.visit("/")
  tab
}

// Opens the page on a tale in which these moves have been made.
pub fn open_saved(ring: Ring, moves: [Move]) -> BrowserTab {
  var book = Book()
  play_in(edit book, ring, moves)
  open_book(book)
}

pub fn stored_book(tab: BrowserTab) -> Book {
  json.decode<Book>(tab.stored(:local, "book") else panic("a book has been saved"))
}

// A tab that's frozen, or in the back/forward cache, doesn't hear what another saves.
pub fn save_unheard(tab: BrowserTab, book: Book) {
  tab.store(:local, "book", json.encode(book), is_heard: false)
}

pub fn attempt(tab: BrowserTab, command: Str) {
  tab.click(command)
  tab.click("Skip ahead")
}

// A repeat has no telling to skip.
pub fn repeat(tab: BrowserTab, command: Str) {
  tab.click(command)
  expect not tab.is_visible("Skip ahead") and tab.is_visible("Break a link?")
}

pub fn give_up(tab: BrowserTab, vow: Str) { tab.click(css(".lesson button", text: vow)) }

// Makes the moves by pressing the page's buttons. None of them may be a repeat.
pub fn make_moves(tab: BrowserTab, moves: [Move]) {
  for move in moves {
    match move {
      :attempt(way) => attempt(tab, way.command())
      :give_up(habit) => give_up(tab, habit.vow)
    }
  }
}
