import test_tabs { css, open_tab }
import ./habits { Habit }
import ./helpers/moves { tries }
import ./helpers/playing { attempt, give_up, open_saved, routes }
import ./helpers/screen { is_on_screen }

with test_tabs

test "in a game of 29 moves, no strip shows an ended habit, and the ending shows them all" {
  set_time_limit(120s)
  vows: List<Habit> = [
    :quiz, :tea, :garden, :choir, :lunch, :letters, :bargains, :fish, :fire, :buns, :swim, :walks,
    :cat, :eggs,
  ]
  costs = [5, 6, 6, 7, 8, 9, 9, 10, 10, 10, 10, 9, 11, 12]
  tab = open_tab("/")
  tab.click(css(".ring-label.ring-drowned"))
  for at, habit in vows {
    attempt(tab, "Throw it down the well")
    causes = tab.texts(css(".cause"))
    expect causes.has(habit.title) and not vows[..at].any(ended => causes.has(ended.title))

    // The cat appears in person, and every other cause by its emblem.
    drawn = Habit.all.filter(it => tab.count(css(".panel [data-habit={it.name}]")) > 0)
    expect drawn == Habit.all.filter(it => it != :cat and causes.has(it.title))
    expect tab.count(css(".panel .coin")) == costs[at]
    expect tab.count(css(".account .spent")) == costs[at] and tab.count(css(".account .coin")) == 12
    give_up(tab, habit.vow)
  }

  attempt(tab, "Throw it again")
  tab.reload()
  expect tab.texts(css(".sacrifice h4")) == vows.map(it => "{it.title} {"♥".repeat(it.hearts)}")
  expect tab.texts(css(".resolution")).reversed() == vows.map(it => "Resolved: {it.vow}.")
  expect tab.texts(css(".account")) == ["Fate found no way back for 12 coins."]
  expect tab.texts(css(".ring-label small"))[2] == "Fate has 12 · best 33 ♥"
}

test "a phone shows each return's lesson without scrolling by hand" {
  tab = open_tab("/")
  tab.resize(360, 700)
  attempt(tab, "Throw it off the pier")
  expect not tab.overflows_horizontally(css("html"))
  expect is_on_screen(tab.bounding_box(css(".lesson")), 360, 700)
}

test "a double click on one vow doesn't make another" {
  tab = open_tab("/")
  attempt(tab, "Throw it down the well")
  tab.double_click(css(".lesson button", text: "Abandon the carrots"))
  expect tab.is_visible("3 hearts given up")
}

test "random play never breaks the page" {
  set_time_limit(120s)
  open_tab("/").run_random_steps(120)
}

test "random play through the seasons never breaks the page" {
  set_time_limit(120s)
  open_saved(:eternity, tries(:off_pier, 3)).run_random_steps(120)
}

test "the game in README.md plays to a win just as it's shown" {
  tab = open_tab("/")
  attempt(tab, "Throw it off the pier")
  for vow in ["Give up fish", "Give up swimming", "Give up walking"] {
    give_up(tab, vow)
    attempt(tab, "Throw it again")
  }

  expect routes(tab) == [
    "Back for 7 coins: the seabed → the mackerel → Skipper Nan → Mr. Pike → me.",
    "Back for 7 coins: the seabed → the beach → the crab → me.",
    "Back for 6 coins: the seabed → the beach → Biscuit → me.",
  ]
  expect tab.is_visible("The ring does not come back.")
  expect tab.is_visible("Read the plan that fate couldn't afford: 8 coins")
  expect tab.texts(css(".verdict")) == ["You gave up 5 hearts. It can't be done for less."]
}
