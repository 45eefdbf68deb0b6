// Keeps the book in the browser. Changes that can't be saved stay in this tab until a save works,
// or until another tab saves, and then what's saved wins.
import browser
import storage
import widgets/toasts
import ./book { Book }
import ./tale { Tale }

const book_key = "book"

// Turning to another ring changes the book, but isn't a move.
data Unsaved { book: Book, has_moves: Bool }

// `on.outside_change` runs when `book` has become one that was saved elsewhere.
pub helper saved_book(on.outside_change) {
  // A slot whose save has failed stops following the storage, so the one that's read never saves.
  live reader = storage.slot(book_key, Book())
  live writer = storage.slot(book_key, Book(), shows_notice: false)
  live other_tabs = storage.watch(book_key, on.outside_change: catch_up())

  // The save that `book` goes on from.
  var known_text = Storage.get(:local, book_key)
  var unsaved: Unsaved? = none

  pub live book = @unsaved?.book else @reader.value
  pub live is_unreadable = @reader.is_unreadable

  // A frozen tab misses saves, so it looks at every press. The window hears one after its control
  // has, so a move is still judged by the tale that was shown.
  task look_at_each_press { window.on_click(_ => catch_up()) }

  fn catch_up() {
    text = Storage.get(:local, book_key)
    if text == @known_text { return }

    @known_text = text
    @reader.read_again()

    // Clearing the storage is a way to make room, and leaves no save to give way to.
    if text is none and @unsaved is not none { return }

    if @unsaved?.has_moves else false {
      notice = "Another tab has saved, so this tab's unsaved moves were dropped."
      toasts.show(notice, kind: :warning, duration: 0s)
    }

    @unsaved = none
    warn.stop()
    on.outside_change()
  }

  // Changes the newest book, and saves it.
  pub fn change(make_change: pure fn(edit Book)) {
    catch_up()
    var changed = @book
    make_change(edit changed)
    save(changed)
  }

  // The same, for a change that was chosen for the tale that was shown. Another tab may have saved
  // since, even without this one hearing, and what was meant for one tale mustn't be done to
  // another. Returns the book as it was just before the change, or none if that's refused.
  pub fn change_tale(shown: Tale, make_change: pure fn(edit Book)) -> Book? {
    catch_up()
    earlier = @book
    if earlier.tale() != shown {
      toasts.show("The story has moved on in another tab, so that wasn't done.")
      return none
    }

    var changed = earlier
    make_change(edit changed)
    save(changed)
    earlier
  }

  fn save_again() {
    catch_up()
    save(@book)
  }

  // Catch up first, or this could overwrite another tab's moves.
  fn save(take changed: Book) {
    has_moves = (@unsaved?.has_moves else false) or not changed.has_same_tales(@book)
    @writer.set(changed)
    @unsaved = if @writer.has_failed { Unsaved { book: changed, has_moves } } else { none }
    @known_text = Storage.get(:local, book_key)
    @reader.read_again()
    if @unsaved is none { warn.stop() } else { warn() }
  }

  // The toast goes when this is stopped. After a win, there's no next move to save it with.
  action warn() {
    restart if running

    warning = "Your changes couldn't be saved on this device."
    if await toasts.show_with_button(warning, "Retry", kind: :warning, duration: 0s) {
      save_again()
    }
  }
}
