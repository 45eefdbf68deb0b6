import test_tabs { BrowserTab, css, open_tab, role }
import ./book { Book }
import ./helpers/moves { tries }
import ./helpers/playing { attempt, give_up, open_saved, repeat }
import ./helpers/saves { stored_book }
import ./helpers/screen { is_on_screen }

with test_tabs

// Each choice that has a coin, with its cost and any mark.
fn coins(tab: BrowserTab) -> List<Text> {
  Riddance.all.filter_map(riddance => {
    coin = ".choice[aria-label='{riddance.command()}'] .known"
    cost = try tab.texts(css(coin)).first()
    mark = if tab.count(css("{coin}.too-dear")) > 0 { " too dear" } else { "" }
    "{riddance.title} {cost}{mark}"
  })
}

test "against the first ring, a way for 7 fits and one for 8 is too dear" {
  tab = open_saved(:engagement, [
    :attempt(:at_gull), :give_up(:tea), :give_up(:buns), :attempt(:at_gull), :give_up(:letters),
    :attempt(:at_gull), :give_up(:quiz), :attempt(:to_sailor),
  ])
  expect coins(tab) == ["at a gull 8 too dear", "to a sailor 7"]
  expect tab.attribute("Throw it at a gull", "aria-description")
    == "You know of a way back for 8 coins."
}

test "against the second ring, a way for 9 fits and one for 10 is too dear" {
  tab = open_saved(:heirloom, [
    :attempt(:at_gull), :give_up(:tea), :give_up(:buns), :attempt(:at_gull), :give_up(:letters),
    :attempt(:in_churchyard), :give_up(:cat), :attempt(:to_sailor), :give_up(:quiz),
    :attempt(:to_sailor), :give_up(:lunch), :attempt(:to_vicar), :give_up(:choir),
    :attempt(:to_child),
  ])
  expect coins(tab) == [
    "at a gull 10 too dear",
    "to the pawnbroker 3",
    "to a sailor 9",
    "in the churchyard 3",
    "to little Tam 8",
  ]
}

test "against the third ring, a way for 12 fits and one for 13 is too dear" {
  tab = open_saved(:drowned, [
    :attempt(:at_gull), :give_up(:tea), :give_up(:buns), :attempt(:down_well), :give_up(:garden),
    :give_up(:quiz), :attempt(:to_child), :give_up(:letters), :attempt(:to_sailor),
    :give_up(:lunch), :attempt(:at_stall), :give_up(:bargains), :attempt(:at_stall),
  ])
  expect coins(tab)
    == ["to a sailor 13 too dear", "at the rummage stall 10", "to little Tam 12", "to the vicar 4"]
}

// Each choice that can't be made, with the reason that it gives.
fn shut_ways(tab: BrowserTab) -> List<Text> {
  Riddance.all.filter_map(riddance => {
    choice = ".choice[aria-label='{riddance.command()}']"
    if not tab.is_disabled(css(choice)) { return none }
    "{riddance.title}: {tab.texts(css("{choice} .reason")).join("")}"
  })
}

test "each season shuts the ways to those who are away, and says why" {
  ways: List<List<Text>> = [
    ["to a sailor: at sea"],
    ["to the vicar: on retreat"],
    ["to little Tam: at school"],
    ["on the beach: under the storm tides", "in the vegetable plots: frozen"],
  ]
  tab = open_saved(:eternity, [])
  expect tab.attribute("Sell it to a sailor", "aria-description")
    == "Away this spring: Sailor Ivo (at sea)."
  for at, shut in ways + [ways[0]] {
    expect shut_ways(tab) == shut and tab.count(css(".reason")) == shut.size
    command = "Give it to Skipper Nan"
    if at == 0 { attempt(tab, command) } else { repeat(tab, command) }
  }
}

test "a way that's shut for the season has no coin, and isn't offered again" {
  tab = open_saved(:eternity, [])
  attempt(tab, "Give it to the vicar")
  expect tab.texts(css(".account")) == ["Fate spent 3 of 13: a chance of 1 in 8."]
  expect coins(tab) == []
  give_up(tab, "Stop going to tea")
  expect shut_ways(tab) == ["to the vicar: on retreat"]
  expect tab.is_visible("That way is shut.") and not tab.is_visible("Give it again")

  attempt(tab, "Give it to Skipper Nan")
  give_up(tab, "Give up fish")
  expect tab.is_visible("Give it again")
}

test "a coin leaves out the handovers that are asleep" {
  tab = open_saved(:eternity, tries(:off_pier, 3))
  expect coins(tab) == ["to Skipper Nan 3"]
  attempt(tab, "Throw it off the pier")
  expect tab.texts(css(".route"))[0] == "Back for 7 coins: the seabed → the crab → me."
  expect coins(tab) == ["off the pier 7", "to Skipper Nan 3"]
}

fn legend(tab: BrowserTab) -> List<Text> { tab.texts(css(".legend")) }

test "the first return explains the coins, and Try another way leads back to the choices" {
  tab = open_tab("/")
  expect legend(tab) == ["Most people start with the pier."]
  expect tab.texts(css(".diary p"))
    == ["Must get rid of that ring today. Shouldn't take five minutes."]
  expect tab.is_disabled("Start over")
  tab.resize(390, 664)
  attempt(tab, "Sell it to the pawnbroker")
  expect legend(tab) == ["A coin is the cost of the cheapest way back that you know of."]
  tab.click("Try another way")
  heading = role(:heading, "How will you get rid of it?")
  expect tab.is_focused(heading) and is_on_screen(tab.bounding_box(heading), 390, 664)
  var book = Book()
  book.play(:attempt(:to_pawnbroker))
  expect stored_book(tab) == book
}
