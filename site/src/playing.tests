// Steps that the page tests share.
import json
import test_tabs { BrowserTab, css, open_blank_tab }
import ./book { Book, Move }
import ./habits { Habit }
import ./tale { Ring }

// Opens the page on a tale in which these moves have been made.
pub fn open_saved(ring: Ring, moves: [Move]) -> BrowserTab {
  var saved = Book()
  saved.ring = ring
  for move in moves { saved.play(move) }

  tab = open_blank_tab()
  tab.store(:local, "book", json.encode(saved))
  tab.visit("/")
  tab
}

pub fn stored_book(tab: BrowserTab) -> Book {
  json.decode<Book>(tab.stored(:local, "book") else panic("a book has been saved"))
}

// A tab that's frozen, or in the back/forward cache, doesn't hear what another saves.
pub fn save_unheard(tab: BrowserTab, book: Book) {
  tab.store(:local, "book", json.encode(book), is_heard: false)
}

pub fn attempt(tab: BrowserTab, command: Str) {
  tab.click(command)
  tab.click("Skip ahead")
}

// A repeat has no telling to skip.
pub fn repeat(tab: BrowserTab, command: Str) {
  tab.click(command)
  expect not tab.is_visible("Skip ahead") and tab.is_visible("Break a link?")
}

pub fn give_up(tab: BrowserTab, vow: Str) { tab.click(css(".lesson button", text: vow)) }

// Every move of the cheapest win over the eternity ring, except for the last sale at the stall.
pub const biding_time: List<Move> = [
  :attempt(:at_stall), :give_up(:lunch), :attempt(:to_skipper), :attempt(:at_stall),
  :give_up(:bargains), :attempt(:to_vicar), :give_up(:tea), :attempt(:to_vicar), :give_up(:choir),
  :attempt(:to_skipper),
]

// Makes every move of the cheapest win over the first ring, except for the last throw.
pub fn shut_out_the_sea(tab: BrowserTab) {
  for vow in ["Give up fish", "Give up swimming", "Give up walking"] {
    attempt(tab, "Throw it off the pier")
    give_up(tab, vow)
  }
}

// Fourteen throws down the well, each followed by a sacrifice.
pub fn long_tale() -> List<Move> {
  vows: List<Habit> = [
    :garden, :tea, :choir, :lunch, :letters, :bargains, :fish, :buns, :swim, :walks, :cat, :quiz,
    :fire, :eggs,
  ]
  var moves = List<Move>()
  for habit in vows { moves.extend([:attempt(:down_well), :give_up(habit)]) }

  moves
}
