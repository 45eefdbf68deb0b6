// Steps that the page tests share.
import json
import test_tabs { BrowserTab, css, open_blank_tab }
import ../book { Book, Move }
import ../tale { Ring }
import ../town { Riddance }
import ./moves { play_in }

pub fn open_book(book: Book) -> BrowserTab {
  tab = open_blank_tab()
  tab.store(:local, "book", json.encode(book))
  tab.visit("/")
  tab
}

// Opens the page on a tale in which these moves have been made.
pub fn open_saved(ring: Ring, moves: [Move]) -> BrowserTab {
  var book = Book()
  play_in(edit book, ring, moves)
  open_book(book)
}

// Finding a choice by its label is much slower, which adds up in a test with many cases.
pub fn choice_of(way: Riddance) -> Text { css(".choice[aria-label='{way.command()}']") }

pub fn attempt(tab: BrowserTab, command: Str) {
  tab.click(command)
  tab.click("Skip ahead")
}

// A repeat has no telling to skip.
pub fn repeat(tab: BrowserTab, command: Str) {
  tab.click(command)
  expect not tab.is_visible("Skip ahead") and tab.is_visible("Break a link?")
}

pub fn give_up(tab: BrowserTab, vow: Str) { tab.click(css(".lesson button", text: vow)) }

// Makes the moves by pressing the page's buttons. None of them may be a repeat.
pub fn make_moves(tab: BrowserTab, moves: [Move]) {
  for move in moves {
    match move {
      :attempt(way) => attempt(tab, way.command())
      :give_up(habit) => give_up(tab, habit.vow)
    }
  }
}

// The attempts, from the latest, each with the vows that followed it.
pub fn diary(tab: BrowserTab) -> List<Text> { tab.texts(css(".entry button, .resolution")) }

// The diary's routes, from the first.
pub fn routes(tab: BrowserTab) -> List<Text> { tab.texts(css(".route")).reversed() }
