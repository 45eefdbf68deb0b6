// The tale so far, with the latest return first. Any of its strips can be read again.
import widgets/dialog
import ./fate { cost_of }
import ./game
import ./panels { Panels }
import ./strip { Heading }
import ./telling { Story, story_of }

pub view Diary() {
  var rereading: Story? = none

  <section class="diary" aria-labelledby="diary-title">
    <header>
      <h2 id="diary-title">"Your diary"</h2>
      <button class="small" disabled={game.story is none} on.click={game.ask_to_start_over()}>
        "Start over"
      </button>
    </header>
    if game.tale.returns.is_empty() {
      <p class="blank">"Must get rid of that ring today. Shouldn't take five minutes."</p>
    }
    <ol>
      for at, past in reverse game.tale.returns key at {
        story = story_of(past, number: at + 1)
        <Entry story={story} on.open={@rereading = story}/>
      }
    </ol>
    if @rereading is some(story) {
      <Rereading story={story} on.close={@rereading = none}/>
    }
  </section>
}

view Entry(story: Story, on.open) {
  <li class="entry">
    <button class="link" on.click={on.open()}>"{story.number}. {story.riddance.command()}"</button>
    if story.date is some(date) {
      <p class="date">{date.title()}</p>
    }
    <p class="route">
      if story.same_as is some(number) {
        "Back the same way as attempt {number}, for {cost_of(story.chain)} coins."
      } else {
        "Back for {cost_of(story.chain)} coins: {story.chain.map(step => step.from.title).join(" → ")} → me."
      }
    </p>
    for habit in game.tale.ended_after(story.number - 1) {
      <p class="resolution">"Resolved: {habit.vow}."</p>
    }
  </li>
}

view Rereading(story: Story, on.close) {
  <dialog.Dialog class="rereading" aria-label="An earlier return" on.close={on.close()}>
    <header>
      <h2><Heading story={story}/></h2>
      <button class="small" on.click={on.close()}>"Close"</button>
    </header>
    <Panels riddance={story.riddance} chain={story.chain} season={story.date?.season}></Panels>
  </dialog.Dialog>
}
