import json
import test_tabs { BrowserTab, css, wait }
import ./playing { open_saved }

with test_tabs

fn stored_book(tab: BrowserTab) -> Book {
  json.decode<Book>(tab.stored(:local, "book") else panic("a book has been saved"))
}

// A tab that's frozen, or in the back/forward cache, doesn't hear what another saves.
fn save_unheard(tab: BrowserTab, book: Book) {
  tab.store(:local, "book", json.encode(book), is_heard: false)
}

test "starting over in a tab that has missed a save doesn't erase another ring's tale" {
  tab = open_saved(:engagement, [:attempt(:off_pier)])
  var book = stored_book(tab)
  book.ring = :drowned
  book.play(:attempt(:at_gull))
  save_unheard(tab, book)
  tab.click("Start over")
  tab.click("Yes, start over")
  expect stored_book(tab) == book
}

test "an attempt in a tab that has missed a save is told to its end" {
  tab = open_saved(:engagement, [])
  var book = stored_book(tab)
  book.ring = :drowned
  book.play(:attempt(:at_gull))
  book.ring = :engagement
  save_unheard(tab, book)
  tab.click("Throw it off the pier")
  wait(20s)
  expect tab.texts(css(".account")) == ["Fate spent 7 of 7: a chance of 1 in 128."]
}
