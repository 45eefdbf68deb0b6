// Reading the save, changing it behind a tab's back, and what the page says about that.
import json
import test_tabs { BrowserTab, css, open_tab }
import ../book { Book }
import ./playing { attempt, give_up }

pub const warning = "Your changes couldn't be saved on this device."
pub const dropped = "unsaved moves were dropped"
pub const refused = "The story has moved on in another tab, so that wasn't done."

pub fn stored_book(tab: BrowserTab) -> Book {
  json.decode<Book>(tab.stored(:local, "book") else panic("a book has been saved"))
}

// A tab that's frozen, or in the back/forward cache, doesn't hear what another saves.
pub fn save_unheard(tab: BrowserTab, book: Book) {
  tab.store(:local, "book", json.encode(book), is_heard: false)
}

// The throw off the pier is saved, and giving up fish isn't.
pub fn open_with_unsaved_vow() -> BrowserTab {
  tab = open_tab("/")
  attempt(tab, "Throw it off the pier")
  tab.set_storage_full(true)
  give_up(tab, "Give up fish")
  tab
}

pub fn says(tab: BrowserTab, words: Str) -> Bool {
  tab.texts(css(".toast")).any(text => text.contains(words))
}

pub fn dismiss_warning(tab: BrowserTab) {
  expect says(tab, warning)
  tab.click(css(".toast:has(button + button) [aria-label=Dismiss]"))
  expect not says(tab, warning)
}
