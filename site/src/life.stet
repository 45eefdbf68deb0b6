// The player's life, drawn as a house with a lit room for each habit.
import ./art/keepsakes { Keepsake }
import ./game
import ./habits { Habit, is_kept, predecessor, successor }
import ./tokens { Hearts }

pub view Life() {
  live lost = game.tale.hearts_lost()
  live years = game.tale.years_lost()

  <section class="life" aria-labelledby="life-title">
    <header class="roof">
      <h2 id="life-title">"Your life"</h2>
      <p>
        if @lost == 0 {
          "All the lights are on"
        } else {
          "{@lost.with_noun("heart", "hearts")} given up"
        }
      </p>
      if @years > 0 {
        <small>"{@years.with_noun("year", "years")} gone by, at a heart a year"</small>
      }
    </header>
    <ul class="rooms" tabindex="-1">
      for habit in Habit.all if is_kept(habit, []) {
        <Room habit={if game.tale.ended.has(habit) { successor(habit) else habit } else { habit }}/>
      }
    </ul>
  </section>
}

view Room(habit: Habit) {
  live is_ended = game.tale.ended.has(habit)
  live times_used = game.tale.times_used(habit)

  <li
    class="room {habit.name}"
    class.unlit={@is_ended}
    class.makeshift={predecessor(habit) is not none}
  >
    <Keepsake habit={habit}/>
    <h3>{habit.title}</h3>
    <Hearts count={habit.hearts}/>
    if predecessor(habit) is some(earlier) {
      <small><del>{earlier.title}</del></small>
    }
    if @is_ended {
      <small>"Given up"</small>
    } else if game.tale.can_give_up(habit) {
      <small>"Used in {@times_used.with_noun("return", "returns")}"</small>
      <VowButton habit={habit}/>
    }
  </li>
}

// A vow is for good, and making one can move another under the pointer. So the second half of a
// double click is ignored.
pub view VowButton(habit: Habit) {
  <button
    class="small primary vow"
    disabled={game.is_telling}
    on.click={if event.click_count <= 1 { game.give_up(habit) }}
  >
    {habit.vow}
  </button>
}
