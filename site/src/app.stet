import widgets/dialog
import widgets/tabs
import widgets/toasts
import ./choices { Choices }
import ./diary { Diary }
import ./game
import ./life { Life }
import ./masthead { Masthead }
import ./prologue { Prologue }
import ./strip { Strip }
import ./town_map { TownMap }

view Page() {
  <main class="light ring-{game.tale.ring.name}">
    <Masthead/>
    <tabs.Panel id="rings" class="tale">
      <div class="spread">
        <TownMap/>
        <Choices/>
      </div>
      if game.story is some(story) {
        <Strip story={story}/>
      } else {
        <Prologue ring={game.tale.ring}/>
      }
      <div class="spread">
        <Life/>
        <Diary/>
      </div>
    </tabs.Panel>
    <dialog.ConfirmDialog/>
    <toasts.ToastList/>
  </main>
}
