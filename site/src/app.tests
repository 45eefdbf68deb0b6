import test_tabs { css, open_tab }
import ./habits { Habit }
import ./helpers/moves { shutting_out_the_sea, tries }
import ./helpers/playing { attempt, give_up, make_moves, open_saved }
import ./helpers/screen { is_on_screen }

with test_tabs

test "in a game of 29 moves, no strip shows an ended habit, and the ending shows them all" {
  set_time_limit(120s)
  vows: List<Habit> = [
    :quiz, :tea, :garden, :choir, :lunch, :letters, :bargains, :fish, :fire, :buns, :swim, :walks,
    :cat, :eggs,
  ]
  costs = [5, 6, 6, 7, 8, 9, 9, 10, 10, 10, 10, 9, 11, 12]
  tab = open_tab("/")
  tab.click(css(".ring-label.ring-drowned"))
  for at, habit in vows {
    attempt(tab, "Throw it down the well")
    causes = tab.texts(css(".cause"))
    expect causes.has(habit.title) and not vows[..at].any(ended => causes.has(ended.title))

    // The cat appears in person, and every other cause by its emblem.
    drawn = Habit.all.filter(it => tab.count(css(".panel [data-habit={it.name}]")) > 0)
    expect drawn == Habit.all.filter(it => it != :cat and causes.has(it.title))
    expect tab.count(css(".panel .coin")) == costs[at]
    expect tab.count(css(".account .spent")) == costs[at] and tab.count(css(".account .coin")) == 12
    give_up(tab, habit.vow)
  }

  attempt(tab, "Throw it again")
  tab.reload()
  expect tab.texts(css(".sacrifice h4")) == vows.map(it => "{it.title} {"♥".repeat(it.joy)}")
  expect tab.texts(css(".resolution")).reversed() == vows.map(it => "Resolved: {it.vow}.")
  expect tab.texts(css(".account")) == ["Fate found no way back for 12 coins."]
  expect tab.texts(css(".ring-label small"))[2] == "Fate has 12 · best 33 ♥"
}

test "the game can be won in a browser that won't save it" {
  tab = open_tab("/")
  tab.set_storage_full(true)
  make_moves(tab, shutting_out_the_sea)
  attempt(tab, "Throw it again")
  expect tab.is_visible("The ring does not come back.")
}

test "a damaged save gives a fresh tale" {
  tab = open_tab("/")
  attempt(tab, "Throw it at a gull")
  tab.store(:local, "book", `{"ring": "onion"`)
  tab.reload()
  attempt(tab, "Throw it off the pier")
  expect tab.texts(css("#story h2")) == ["Attempt 1: Throw it off the pier"]
}

test "the page says so if it can't read your save" {
  tab = open_tab("/")
  moves = `[["engagement",[{"attempt":"at_gull"}]],["drowned",[{"attempt":"at_moon"}]]]`
  tab.store(:local, "book", `{"moves":` + moves + "}")
  tab.reload()
  expect tab.has_text(css("main"), "Your saved tales couldn't be read")
}

test "a phone shows each return's lesson without scrolling by hand" {
  tab = open_tab("/")
  tab.resize(360, 700)
  attempt(tab, "Throw it off the pier")
  expect not tab.overflows_horizontally(css("html"))
  expect is_on_screen(tab.bounding_box(css(".lesson")), 360, 700)
}

test "a double click on one vow doesn't make another" {
  tab = open_tab("/")
  attempt(tab, "Throw it down the well")
  tab.double_click(css(".lesson button", text: "Abandon the carrots"))
  expect tab.is_visible("3 hearts given up")
}

test "random play never breaks the page" {
  set_time_limit(120s)
  open_tab("/").run_random_steps(120)
}

test "random play through the seasons never breaks the page" {
  set_time_limit(120s)
  open_saved(:eternity, tries(:off_pier, 3)).run_random_steps(120)
}
