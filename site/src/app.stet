import widgets/dialog
import widgets/tabs
import widgets/toasts
import ./almanac { Almanac }
import ./book { Book }
import ./choices { Choices }
import ./diary { Diary }
import ./game
import ./life { Life }
import ./masthead { Masthead }
import ./prologue { Prologue }
import ./strip { Strip }
import ./town_map { TownMap }

// Whichever control leads there, a tale is only erased once the player has said yes.
claim before Book.start_over(_) { dialog.confirm returned true }

view Page() {
  <main class="light ring-{game.tale.ring.name}">
    <Masthead/>
    if game.is_save_unreadable {
      <p class="alert warning unreadable" role="alert">
        "Your saved tales couldn't be read. If you play on, a new book will take their place."
      </p>
    }
    <tabs.Panel id="rings" class="tale">
      <div class="spread">
        <TownMap/>
        if game.tale.date() is some(today) {
          <Almanac today={today}/>
        }
        <Choices/>
      </div>
      if game.story is some(story) {
        <Strip story={story}/>
      } else {
        <Prologue ring={game.tale.ring}/>
      }
      <div class="spread">
        <Life/>
        <Diary/>
      </div>
    </tabs.Panel>
    <dialog.ConfirmDialog/>
    <toasts.ToastList/>
  </main>
}
