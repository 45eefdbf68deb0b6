import test_tabs { css, open_tab, wait }
import ./playing { attempt, give_up }

with test_tabs

test "the diary has each return and the vows that followed it, and can show a strip again" {
  tab = open_tab("/")
  attempt(tab, "Throw it down the well")
  give_up(tab, "Quit the quiz team")
  give_up(tab, "Abandon the carrots")
  attempt(tab, "Give it to Skipper Nan")
  give_up(tab, "Give up fish")
  expect tab.texts(css(".entry p")) == [
    "Back for 3 coins: Skipper Nan → Mr. Pike → me.",
    "Resolved: Give up fish.",
    "Back for 5 coins: the well → the vegetable plots → Chef Odile → me.",
    "Resolved: Quit the quiz team.",
    "Resolved: Abandon the carrots.",
  ]
  tab.click("1. Throw it down the well")
  expect tab.texts(css("dialog .cause")) == ["Growing carrots", "Sheer chance", "Quiz night"]
  tab.click("Close")
  expect tab.count(css("dialog .cause")) == 0
}

test "starting over asks first, and stops a story that's being told" {
  tab = open_tab("/")
  tab.click("Throw it off the pier")
  tab.click("Start over")
  tab.click("Cancel")
  expect tab.count(css(".panel")) == 1
  tab.click("Start over")
  tab.click("Yes, start over")
  wait(3s)
  expect tab.count(css(".panel, .entry")) == 0 and not tab.is_disabled("Throw it off the pier")
}

test "a yes meant for one tale doesn't erase another" {
  (first, second) = (open_tab("/"), open_tab("/"))
  attempt(first, "Throw it off the pier")
  first.click(css(".ring-label.ring-drowned"))
  attempt(first, "Throw it at a gull")
  first.click("Start over")
  second.click(css(".ring-label.ring-engagement"))
  first.click("Yes, start over")
  expect first.is_visible("1. Throw it off the pier")
}

test "a yes doesn't erase moves that were made after the question was asked" {
  (first, second) = (open_tab("/"), open_tab("/"))
  attempt(first, "Throw it off the pier")
  first.click("Start over")
  give_up(second, "Give up fish")
  first.click("Yes, start over")
  expect second.texts(css(".resolution")) == ["Resolved: Give up fish."]
}
