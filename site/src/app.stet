import widgets/toasts
import ./choices { Choices }
import ./game
import ./life { Life }
import ./strip { Strip }
import ./town_map { TownMap }

view Page() {
  <main class="light">
    <header class="masthead"><h1>"The Ring Comes Back"</h1></header>
    <div class="spread">
      <TownMap/>
      <Choices/>
    </div>
    if game.story is some(story) {
      <Strip story={story}/>
    }
    <div class="spread"><Life/></div>
    <toasts.ToastList/>
  </main>
}
