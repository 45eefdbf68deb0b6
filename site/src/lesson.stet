// The last panel of a return, which offers to break the links that fate has just used.
import ./game
import ./habits { Habit, is_kept, successor }
import ./life { VowButton }
import ./tale { is_open }
import ./telling { Story }
import ./tokens { Hearts }

pub view Lesson(story: Story) {
  live used = Set.of(story.chain.filter_map(step => step.habit))
  live is_broken = story.chain.any(step => not is_open(step, game.tale.ended))

  <li class="lesson" id="lesson" tabindex="-1">
    <h3>
      if @is_broken { "That way is shut." } else { "Break a link?" }
    </h3>
    for habit in @used {
      <Link habit={habit}/>
    }
    <div class="onward">
      if @is_broken and game.tale.can_attempt(story.riddance) {
        <button class="small" on.click={game.attempt(story.riddance)}>
          "{story.riddance.verb.title} it again"
        </button>
      }
      <button
        class="small link"
        on.click={
          Window.focus("choices-title")
          Window.scroll_into_view("choices")
        }
      >
        "Try another way"
      </button>
    </div>
  </li>
}

view Link(habit: Habit) {
  <div class="weak-link">
    if game.tale.can_give_up(habit) {
      <p>"{habit.title} " <Hearts count={habit.hearts}/></p>
      <VowButton habit={habit}/>
    } else {
      <p><del>{habit.title}</del></p>
      if successor(habit) is some(next) and is_kept(next, game.tale.ended) {
        <small>"Instead: {next.title}"</small>
      }
    }
  </div>
}
