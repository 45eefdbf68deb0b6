import test_tabs { BrowserTab, css, open_tab }
import ./helpers/moves { fifteen_throws, tries }
import ./helpers/playing { attempt, open_saved }

with test_tabs

// The map's colors, written out so that a slip in its palettes can't hide one in the panels.
data Colors { sky: Str, hills: Str, grass: Str, sand: Str, sea: Str }

const timeless = Colors {
  sky: "#cfe9ee",
  hills: "#9fc48d",
  grass: "#b9d494",
  sand: "#f1d9a0",
  sea: "#6dbbc0",
}

const spring = Colors {
  sky: "#e3f1f8",
  hills: "#a9d898",
  grass: "#cdeaa8",
  sand: "#f1d9a0",
  sea: "#6dbbc0",
}

const summer = Colors {
  sky: "#8fd3f4",
  hills: "#b4c463",
  grass: "#e2df7c",
  sand: "#fbdc8a",
  sea: "#43bcd0",
}

const autumn = Colors {
  sky: "#f6dcc0",
  hills: "#c98f52",
  grass: "#e0b972",
  sand: "#ecd3a4",
  sea: "#6aa5a8",
}

const winter = Colors {
  sky: "#b7c4d8",
  hills: "#dbe4ef",
  grass: "#f4f8fc",
  sand: "#dfe0dc",
  sea: "#7396b2",
}

// The colors that fill a panel's backdrop, from back to front, leaving out its white trimmings.
fn backdrop(tab: BrowserTab, strip: Str, number: Int) -> Text {
  shapes = "{strip} .panel:nth-child({number}) .scene > svg > g:first-child > *"
  var fills = List<Text>()
  for at in 1..=tab.count(css(shapes)) {
    fill = tab.attribute(css("{shapes}:nth-child({at})"), "fill") else continue
    if fill != "#fffdf6" { fills.push(fill) }
  }

  fills.join(" ")
}

fn fields(colors: Colors) -> Text { "{colors.sky} {colors.hills} {colors.grass}" }

fn shore(colors: Colors) -> Text { "{colors.sky} {colors.sea} {colors.sand}" }

fn quay(colors: Colors) -> Text { "{colors.sky} {colors.sea} #bfc3c4" }

fn pier(colors: Colors) -> Text { "{colors.sky} {colors.sea} #b9865a" }

fn rooftops(colors: Colors) -> Text { "{colors.sky} #a9c6d6 #b5695a" }

const underwater = "#6dbbc0 #f1d9a0"
const parlor = "#f5d9cf #b9865a #d6553f #cfe9ee #f6bd2f"

test "a winter strip keeps its snow in spring, and one that's read again has its own season" {
  tab = open_saved(:eternity, tries(:to_skipper, 3))
  tab.click("Give it to little Tam")
  expect backdrop(tab, "#story", 1) == shore(winter)
  tab.click("Skip ahead")
  expect tab.texts(css(".route"))[0] == "Back for 4 coins: little Tam → Postie Winnie → me."
  expect tab.attribute(css(".weather"), "data-season") == "spring"
  expect backdrop(tab, "#story", 2) == fields(winter)
  tab.click("3. Give it to Skipper Nan")
  expect [1, 2, 3].map(at => backdrop(tab, "dialog", at)) == [quay(autumn), quay(autumn), parlor]
}

test "the other rings' panels are as green as ever, even just after a winter's strip" {
  tab = open_saved(:eternity, tries(:to_skipper, 3) + tries(:to_child, 1))

  // Both strips are of attempt 4, so turning from one to the other reuses their panels.
  tab.click(css(".ring-label.ring-engagement"))
  for way in ["Throw it at a gull", "Throw it off the pier", "Give it to the vicar"] {
    attempt(tab, way)
  }

  attempt(tab, "Give it to little Tam")
  for (ring, colors) in [("eternity", winter), ("engagement", timeless)] {
    tab.click(css(".ring-label.ring-{ring}"))
    expect [1, 2].map(at => backdrop(tab, "#story", at)) == [shore(colors), fields(colors)]
  }
}

test "in every season, the outdoor panels have the map's colors, and the others have their own" {
  set_time_limit(120s)
  seasons = each(0..4)
  colors = [spring, summer, autumn, winter][seasons]
  tab = open_saved(:eternity, tries(:to_skipper, seasons))
  for fill in [colors.sky, colors.hills, colors.grass, colors.sand, colors.sea] {
    expect tab.count(css(".map svg > [fill='{fill}']")) > 0
  }

  attempt(tab, "Throw it off the pier")
  panels = List.filled_by(tab.count(css(".panel")), at => backdrop(tab, "#story", at + 1))
  if seasons == 3 {
    expect panels == [pier(colors), underwater, shore(colors)]
  } else {
    expect panels == [pier(colors), underwater, quay(colors), quay(colors), parlor]
  }
}

test "the rooftops have their season's sky" {
  tab = open_saved(:eternity, [:attempt(:down_well), :give_up(:quiz), :attempt(:to_skipper)])
  attempt(tab, "Bury it in the churchyard")
  expect [1, 2, 3].map(at => backdrop(tab, "#story", at))
    == [fields(autumn), fields(autumn), rooftops(autumn)]
}

test "a win, and the plan that fate couldn't afford, are in the winning attempt's season" {
  tab = open_saved(:eternity, fifteen_throws + tries(:off_pier, 1))
  tab.click("Read the plan that fate couldn't afford: 16 coins")
  expect backdrop(tab, "#story > ol", 1) == pier(winter)
  expect [1, 2, 3, 5].map(at => backdrop(tab, ".near-miss", at))
    == [pier(winter), underwater, quay(winter), fields(winter)]
}
