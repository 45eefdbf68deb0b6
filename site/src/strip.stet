// The comic strip that tells an attempt, with the account of what fate spent on it.
import ./ending { Ending, NearMiss }
import ./fate { cost_of }
import ./following
import ./game
import ./lesson { Lesson }
import ./panels { Panels }
import ./telling { Story }
import ./tokens { Coins }

pub view Strip(story: Story) {
  <section id="story" class.telling={game.is_telling} aria-labelledby="story-title">
    <header>
      <h2 id="story-title" tabindex="-1"><Heading story={story}/></h2>
      <Account spent={cost_of(story.chain)}/>
      if game.is_telling {
        <div class="skip">
          <button
            id="skip"
            class="small"
            class.aside={following.is_skip_aside}
            on.click={game.skip_ahead()}
          >
            "Skip ahead"
          </button>
        </div>
      }
    </header>
    <Panels
      id="panels"
      key={story.number}
      riddance={story.riddance}
      chain={story.chain}
      season={story.date?.season}
    >
      if game.tale.victory is not none {
        <Ending/>
      } else if not game.is_telling {
        <Lesson story={story}/>
      }
    </Panels>
    if game.tale.victory is some(riddance) {
      <NearMiss riddance={riddance}/>
    }
  </section>
}

pub view Heading(story: Story) {
  "Attempt {story.number}: {story.riddance.command()}"
  if story.date is some(date) {
    " "
    <small class="date">{date.title()}</small>
  }
  if story.same_as is some(number) {
    " "
    <small class="same">"Same as attempt {number}"</small>
  }
}

view Account(spent: Int) {
  live allowance = game.tale.ring.allowance

  <p class="account">
    <Coins count={@allowance} spent={spent}/>
    <span role="status">
      if spent > 0 {
        "Fate spent {spent} of {@allowance}: a chance of 1 in {(1 << spent).with_commas()}."
      } else if game.is_telling {
        "Fate is searching the town…"
      } else {
        "Fate found no way back for {@allowance} coins."
      }
    </span>
  </p>
}
