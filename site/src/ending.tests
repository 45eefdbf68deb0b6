import test_tabs { BrowserTab, css, open_tab, wait }
import ./helpers/moves {
  biding_time, fifteen_throws, shutting_out_the_sea, tries, tries_with_vows, waiting_for_a_ship,
}
import ./helpers/playing { attempt, give_up, make_moves, open_saved }

with test_tabs

// Who has the ring in each panel of the plan that fate couldn't afford.
fn planned_holders(tab: BrowserTab) -> List<Text> {
  List.filled_by(tab.count(css(".near-miss .panel")), at => {
    taker = css(".near-miss .panel:nth-child({at + 1}) .taker .figure")
    tab.attribute(taker, "data-holder") else panic("a figure names its holder")
  })
}

test "winning lists every sacrifice, and leaves the ring where it fell" {
  tab = open_tab("/")
  make_moves(tab, shutting_out_the_sea)
  tab.click("Throw it again")
  expect not tab.is_visible("The ring does not come back.")
  wait(2s)
  expect tab.is_visible("The ring does not come back.")
  expect tab.texts(css(".ending header p"))
    == ["You wait a year, to be sure. You're free. This is all that it took:"]
  expect tab.texts(css(".sacrifice h4"))
    == ["Fish on Fridays ♥♥", "The morning swim ♥♥", "Cliff walks ♥"]
  expect tab.texts(css(".verdict")) == ["You gave up 5 hearts. It can't be done for less."]
  expect tab.texts(css(".account")) == ["Fate found no way back for 7 coins."]
  expect tab.attribute(css(".map .ink"), "aria-label") == "The town. Who has the ring: the seabed."
  expect tab.is_disabled("Give it to the vicar") and tab.count(css(".vow")) == 0

  // The mackerel costs 2, the gull 2, Bram 1, Mrs. Pruitt 1 and her tea 2. The way by Biscuit costs
  // 8 too, but is a shorter story.
  tab.click("Read the plan that fate couldn't afford: 8 coins")
  expect tab.count(css(".near-miss .coin")) == 8
  expect tab.texts(css(".near-miss .scene p")) == [
    "And stay there!",
    "Gulp.",
    "Mine!",
    "Shoo! Oh, hello.",
    "Nice and heavy.",
    "You shouldn't have.",
  ]
}

test "the ending fits a phone and a laptop" {
  tab = open_tab("/")
  make_moves(tab, shutting_out_the_sea)
  attempt(tab, "Throw it again")
  for width in [340, 820, 1280] {
    tab.resize(width, 800)
    expect not tab.overflows_horizontally(css("html"))
  }
}

test "a needless sacrifice counts too, and telling it again gives everything back" {
  tab = open_tab("/")
  attempt(tab, "Give it to the vicar")
  give_up(tab, "Stop going to tea")
  make_moves(tab, shutting_out_the_sea)
  attempt(tab, "Throw it again")
  expect tab.count(css(".sacrifice")) == 4
  expect tab.texts(css(".verdict")) == ["You gave up 8 hearts. It can be done for 5."]
  tab.click("Tell it again")
  tab.click("Yes, start over")
  expect tab.is_visible("All the lights are on") and tab.count(css(".panel, .thread")) == 0
}

test "telling it again doesn't erase a win unless you say yes" {
  tab = open_tab("/")
  make_moves(tab, shutting_out_the_sea)
  attempt(tab, "Throw it again")
  won = tab.stored(:local, "book")
  tab.click("Tell it again")
  expect tab.stored(:local, "book") == won
  tab.click("Cancel")
  tab.reload()
  expect tab.count(css(".sacrifice")) == 3 and tab.count(css(".entry")) == 3
}

test "a win that ends all sixteen habits shows each, in order, with its own hearts and farewell" {
  vows: List<Habit> = [
    :swim, :walks, :tea, :letters, :fish, :cat, :quiz, :lunch, :eggs, :buns, :garden, :birds,
    :bargains, :fire, :window,
  ]
  tab = open_saved(:drowned, tries_with_vows(:on_beach, vows))
  attempt(tab, "Give it to the vicar")
  give_up(tab, "Leave the choir")
  attempt(tab, "Bury it on the beach")
  expected: List<(Text, Text)> = [
    ("The morning swim ♥♥", "Your towel is dry for the first time in eleven years."),
    ("Cliff walks ♥", "The view goes on without you."),
    ("Tea next door ♥♥♥", "Mrs. Pruitt wonders what it was that she said."),
    ("Letters from Lima ♥♥", "Inés writes twice more, and then supposes that you've died."),
    ("Fish on Fridays ♥♥", "Mr. Pike puts your haddock aside for a month, just in case."),
    ("Admiral, your cat ♥♥♥♥", "Admiral lives inland now. You still step over the third stair."),
    ("Quiz night ♥♥♥", "Nobody else on the team knows any rivers."),
    (
      "Sundays with Mother ♥♥♥♥♥",
      "Mother says that it's quite all right. She still lays two places.",
    ),
    ("Eggs on Fridays ♥", "Friday is toast."),
    ("Saffron buns ♥♥", "You go the long way round, so as not to smell them."),
    ("Growing carrots ♥♥♥", "The carrots go to seed. They'd have won, this year."),
    ("Feeding the birds ♥", "The robin keeps coming to where it was."),
    ("Bargain hunting ♥", "Somebody else gets the teapot."),
    ("Nights by the fire ♥♥", "You go to bed at seven, in your coat."),
    ("An open window ♥", "You can't hear the sea at night any more."),
    ("Singing in the choir ♥♥", "The altos close up the gap. You can hear them from the lane."),
  ]
  expect tab.texts(css(".sacrifice h4")) == expected.map(row => row.0)
  expect tab.texts(css(".sacrifice p")) == expected.map(row => row.1)
  for at, habit in vows + [Habit.choir] {
    expect tab.attribute(css(".sacrifice:nth-child({at + 1}) .keepsake"), "data-habit")
      == habit.name
  }

  expect tab.texts(css(".verdict")) == ["You gave up 35 hearts. It can be done for 17."]
  expect tab.texts(css(".ending button")) == ["Tell it again", "Next: The eternity ring"]
  expect tab.count(css(".room.unlit")) == 12 and tab.is_visible("35 hearts given up")

  // Even the plan that fate couldn't afford does without them.
  tab.click("Read the plan that fate couldn't afford: 28 coins")
  expect tab.texts(css(".near-miss .cause")) == List.filled(5, "Sheer chance")
}

test "a year is among the sacrifices of the best win over the eternity ring" {
  tab = open_saved(:eternity, biding_time)
  attempt(tab, "Sell it at the rummage stall")
  expect tab.texts(css(".ending header p")) == ["You're free. This is all that it took:"]
  expect tab.texts(css(".sacrifice h4")) == [
    "Sundays with Mother ♥♥♥♥♥",
    "Bargain hunting ♥",
    "Tea next door ♥♥♥",
    "Singing in the choir ♥♥",
    "1 year of your life ♥",
  ]
  expect tab.texts(css(".verdict")) == ["You gave up 12 hearts. It can't be done for less."]
  expect tab.texts(css(".ending button")) == ["Tell it again"]

  // With Tam at school, fate has no chain at any price.
  expect tab.count(css(".near-miss")) == 0
}

test "sixteen throws off the pier cost more than all the habits there are" {
  tab = open_saved(:eternity, fifteen_throws)
  attempt(tab, "Throw it off the pier")
  expect tab.count(css(".sacrifice")) == 16
  expect tab.texts(css(".sacrifice.years h4")) == ["3 years of your life ♥♥♥"]
  expect tab.texts(css(".verdict")) == ["You gave up 36 hearts. It can be done for 12."]
  tab.click("Read the plan that fate couldn't afford: 16 coins")
  expect planned_holders(tab)
    == ["seabed", "crab", "skipper", "pawnbroker", "magpie", "vicar", "you"]

  tab.reload()
  expect tab.texts(css(".ring-label small"))[3] == "Fate has 13 · best 36 ♥"
}

test "the hearts of forty lost years fit a phone" {
  set_time_limit(120s)
  idling = tries(:to_skipper, 39 * 4)
  tab = open_saved(:eternity, idling + biding_time + tries(:at_stall, 1))
  tab.resize(320, 640)
  expect tab.texts(css(".sacrifice.years h4")) == ["40 years of your life {"♥".repeat(40)}"]
  expect not tab.overflows_horizontally(css("html"))
  expect not tab.overflows_horizontally(css(".ending"))
}

test "nothing gives a win away while fate searches, and skipping ahead shows all of it" {
  tab = open_tab("/")
  tab.click(css(".ring-label.ring-heirloom"))
  make_moves(tab, waiting_for_a_ship)
  tab.click("Sell it to a sailor")
  label = css(".ring-label.ring-heirloom small")
  expect tab.texts(label) == ["Fate has 9 coins"] and tab.count(css(".ending")) == 0
  tab.click("Skip ahead")
  expect tab.texts(label) == ["Fate has 9 · best 10 ♥"] and tab.count(css(".ending")) == 1
  expect tab.texts(css(".legend")) == ["You have no ring to get rid of."]
  tab.click("Read the plan that fate couldn't afford: 10 coins")
  expect planned_holders(tab) == ["sailor", "seabed", "mackerel", "skipper", "fishmonger", "you"]
}
