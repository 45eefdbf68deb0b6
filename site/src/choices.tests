import test_tabs { BrowserTab, css }
import ./playing { open_saved }

with test_tabs

// Each choice that has a coin, with its cost and any mark.
fn coins(tab: BrowserTab) -> List<Text> {
  Riddance.all.filter_map(riddance => {
    coin = ".choice[aria-label='{riddance.command()}'] .known"
    cost = try tab.texts(css(coin)).first()
    mark = if tab.count(css("{coin}.too-dear")) > 0 { " too dear" } else { "" }
    "{riddance.title} {cost}{mark}"
  })
}

test "against the first ring, a way for 7 fits and one for 8 is too dear" {
  tab = open_saved(:engagement, [
    :attempt(:at_gull), :give_up(:tea), :give_up(:buns), :attempt(:at_gull), :give_up(:letters),
    :attempt(:at_gull), :give_up(:quiz), :attempt(:to_sailor),
  ])
  expect coins(tab) == ["at a gull 8 too dear", "to a sailor 7"]
  expect tab.attribute("Throw it at a gull", "aria-description")
    == "You know of a way back for 8 coins."
}

test "against the second ring, a way for 9 fits and one for 10 is too dear" {
  tab = open_saved(:heirloom, [
    :attempt(:at_gull), :give_up(:tea), :give_up(:buns), :attempt(:at_gull), :give_up(:letters),
    :attempt(:in_churchyard), :give_up(:cat), :attempt(:to_sailor), :give_up(:quiz),
    :attempt(:to_sailor), :give_up(:lunch), :attempt(:to_vicar), :give_up(:choir),
    :attempt(:to_child),
  ])
  expect coins(tab) == [
    "at a gull 10 too dear",
    "to the pawnbroker 3",
    "to a sailor 9",
    "in the churchyard 3",
    "to little Tam 8",
  ]
}

test "against the third ring, a way for 12 fits and one for 13 is too dear" {
  tab = open_saved(:drowned, [
    :attempt(:at_gull), :give_up(:tea), :give_up(:buns), :attempt(:down_well), :give_up(:garden),
    :give_up(:quiz), :attempt(:to_child), :give_up(:letters), :attempt(:to_sailor),
    :give_up(:lunch), :attempt(:at_stall), :give_up(:bargains), :attempt(:at_stall),
  ])
  expect coins(tab)
    == ["to a sailor 13 too dear", "at the rummage stall 10", "to little Tam 12", "to the vicar 4"]
}
