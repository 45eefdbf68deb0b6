// The page's state: the saved book, and how much of the latest attempt has been told.
import widgets/dialog
import widgets/toasts
import ./book { Book, Move, keeps_every_tale }
import ./following
import ./habits { Habit }
import ./handovers { Handover }
import ./saving { saved_book }
import ./script
import ./tale as rules { Ring }
import ./telling { holder_in, story_so_far }
import ./town { Riddance }

const searching_time = 1800ms
const panel_time = 1500ms

live saved = saved_book(on.outside_change: finish_telling())
live whole_tale = @saved.book.tale()
pub live is_save_unreadable = @saved.is_unreadable

// How many of the latest attempt's handovers have been told, or none if they all have.
var steps_told: Size? = none

// A new best would give away a win, so the earlier ones are shown until it has been told.
var book_before = Book()

pub live is_telling = @steps_told is not none
pub live is_searching = @steps_told == 0

// The tale leaves out an attempt that's still being told, so that nothing gives away its ending.
pub live tale = if @is_telling { @saved.book.tale_before_last_move() } else { @whole_tale }

pub live story = story_so_far(@whole_tale, @steps_told)
pub live holder = holder_in(@story)

// Every handover that the player has been shown.
pub live seen = Handover.all.filter(
  step => @tale.has_seen(step) or (@story is some(story) and story.chain.has(step))
)

pub fn best(ring: Ring) -> Int? {
  if @is_telling { @book_before.best(ring) } else { @saved.book.best(ring) }
}

// Returns the book as it was before the move, or none if the move was refused.
fn play(move: Move) -> Book? {
  @saved.change_tale(@whole_tale, (edit book) => book.play(move))
}

// The move is saved before it's told, so leaving the page is no way to cheat fate.
pub fn attempt(riddance: Riddance) {
  if @is_telling { return }

  earlier = play(:attempt(riddance)) else return
  if @story?.same_as is none { tell(earlier) } else { skip_ahead() }
}

// This mustn't save. A save that comes upon another tab's calls `finish_telling`, which stops this.
action tell(earlier: Book) {
  restart if running

  @book_before = earlier
  @steps_told = 0
  await next_draw()
  Window.focus("story-title")
  Window.scroll_into_view("story")
  await following.begin()
  await sleep(searching_time)
  steps = story_so_far(@whole_tale, none)?.chain.size else 0
  for step in 1..=steps {
    following.stop_if_scrolled()
    @steps_told = step
    await next_draw()
    following.show_latest_panel()
    await sleep(panel_time)
  }

  following.go_back()
  show_outcome()
}

fn show_outcome() {
  @steps_told = none
  Window.scroll_into_view(if @tale.victory is none { "lesson" } else { "story" })
}

pub fn skip_ahead() {
  following.go_back()
  finish_telling()
  Window.focus("story-title")
  show_outcome()
}

pub fn give_up(habit: Habit) {
  if play(:give_up(habit)) is not none { toasts.show(script.farewell(habit)) }
}

// A handler's closure can't have a claim, so the whole of its change is made here.
fn turn_to(edit book: Book, ring: Ring) {
  claim book.ring == ring and keeps_every_tale(old book, book)

  book.ring = ring
}

pub fn open_tale(ring: Ring) {
  finish_telling()
  @saved.change((edit book) => turn_to(edit book, ring))
  Window.scroll_into_view("masthead")
}

pub action ask_to_start_over() {
  skip if running

  shown = @whole_tale
  detail = "You'll get your habits back, and the ring. This diary and the map's threads will go."
  is_sure = await dialog.confirm("Start this tale over?", detail: detail, accept: "Yes, start over")
  if not is_sure { return }

  finish_telling()
  is_erased = @saved.change_tale(shown, (edit book) => book.start_over()) is not none
  if is_erased { Window.scroll_into_view("masthead") }
}

fn finish_telling() {
  tell.stop()
  following.stop()
  @steps_told = none
}
