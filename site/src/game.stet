// The page's state: the saved book, and how much of the latest attempt has been told. What the
// player can do comes first, and then how a telling starts, goes on and ends.
import widgets/dialog
import widgets/toasts
import ./book { Book, Move, keeps_every_tale }
import ./following
import ./habits { Habit }
import ./handovers { Handover }
import ./saving { saved_book }
import ./script
import ./tale as rules { Ring }
import ./telling { holder_in, story_so_far }
import ./town { Riddance }

const searching_time = 1800ms
const panel_time = 1500ms

live saved = saved_book(on.outside_change: abandon_telling())
live whole_tale = @saved.book.tale()
pub live is_save_unreadable = @saved.is_unreadable

// How many of the latest attempt's handovers have been told, or none if they all have.
var steps_told: Size? = none

// The book before the attempt that's being told. A new best would give away a win, so this one's
// bests are shown until the telling ends.
var book_before = Book()

pub live is_telling = @steps_told is not none
pub live is_searching = @steps_told == 0

// The tale leaves out an attempt that's still being told, so that nothing gives away its ending.
pub live tale = if @is_telling { @saved.book.tale_before_last_move() } else { @whole_tale }

pub live story = story_so_far(@whole_tale, @steps_told)
pub live holder = holder_in(@story)

// Every handover that the player has been shown.
pub live seen = Handover.all.filter(
  step => @tale.has_seen(step) or (@story is some(story) and story.chain.has(step))
)

pub fn best(ring: Ring) -> Int? {
  if @is_telling { @book_before.best(ring) } else { @saved.book.best(ring) }
}

// Returns the book as it was before the move, or none if the move was refused.
fn play(move: Move) -> Book? {
  @saved.change_tale(@whole_tale, (edit book) => book.play(move))
}

// The move is saved before it's told, so leaving the page is no way to cheat fate.
pub fn attempt(riddance: Riddance) {
  if @is_telling { return }

  earlier = play(:attempt(riddance)) else return
  if @story?.same_as is none { tell(earlier) } else { show_repeat() }
}

pub fn give_up(habit: Habit) {
  if play(:give_up(habit)) is not none { toasts.show(script.farewell(habit)) }
}

// A handler's closure can't have a claim, so the whole of its change is made here.
fn turn_to(edit book: Book, ring: Ring) {
  claim book.ring == ring and keeps_every_tale(old book, book)

  book.ring = ring
}

pub fn open_tale(ring: Ring) {
  abandon_telling()
  @saved.change((edit book) => turn_to(edit book, ring))
  Window.scroll_into_view("masthead")
}

pub action ask_to_start_over() {
  skip if running

  shown = @whole_tale
  detail = "You'll get your habits back, and the ring. This diary and the map's threads will go."
  is_sure = await dialog.confirm("Start this tale over?", detail: detail, accept: "Yes, start over")
  if not is_sure { return }

  abandon_telling()
  is_erased = @saved.change_tale(shown, (edit book) => book.start_over()) is not none
  if is_erased { Window.scroll_into_view("masthead") }
}

// Tells the latest attempt a panel at a time. `earlier` is the book as it was before that attempt.
// Every telling ends by `finish_telling` or by `abandon_telling`.
//
// This mustn't save. A save that comes upon another tab's abandons the telling, which stops this.
action tell(earlier: Book) {
  restart if running

  @book_before = earlier
  @steps_told = 0
  await next_draw()
  Window.focus("story-title")
  await following.start()
  await sleep(searching_time)
  steps = story_so_far(@whole_tale, none)?.chain.size else 0
  for step in 1..=steps {
    following.stop_if_scrolled()
    @steps_told = step
    await next_draw()
    following.show_panel_clear_of_skip()
    await sleep(panel_time)
  }

  finish_telling()
}

// The button goes with the telling, so the story's title takes the focus from it.
pub fn skip_ahead() {
  tell.stop()
  Window.focus("story-title")
  finish_telling()
}

// The player has got to the end of the story, by waiting or by skipping, and is shown its outcome.
fn finish_telling() {
  following.stop_and_scroll_back()
  @steps_told = none
  scroll_to_outcome()
}

// The page is turning to another tale, or to another tab's save. So the outcome of any story that's
// being told no longer matters, and the page is left where it is.
fn abandon_telling() {
  tell.stop()
  following.stop()
  @steps_told = none
}

// A repeat has no telling. Its whole strip is there at once.
fn show_repeat() {
  Window.focus("story-title")
  scroll_to_outcome()
}

fn scroll_to_outcome() {
  Window.scroll_into_view(if @tale.victory is none { "lesson" } else { "story" })
}
