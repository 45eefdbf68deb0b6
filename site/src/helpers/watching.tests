// Watching a telling at its own pace: 1.8 s for fate's search, and then 1.5 s for each handover.
import test_tabs { BrowserTab, css, wait }

// Watches a panel from just after it's due until just before the next one is. Call this straight
// after the choice for panel 1, and then for each of the others in turn.
pub fn watch_panel(tab: BrowserTab, number: Int) {
  if number > 1 { wait(200ms) }
  expect tab.count(css(".panel")) == number and tab.count(css(".lesson, .same")) == 0
  expect tab.is_visible(css("#skip"))
  wait(if number == 1 { 1700ms } else { 1300ms })
  expect tab.count(css(".panel")) == number
}

// Follows `watch_panel` for the last panel.
pub fn watch_the_end(tab: BrowserTab) {
  wait(200ms)
  expect not tab.is_visible("Skip ahead")
}

// Makes an attempt, and watches its panels come one by one.
pub fn sit_through(tab: BrowserTab, command: Str, panels: Int) {
  tab.click(command)
  for number in 1..=panels { watch_panel(tab, number) }

  watch_the_end(tab)
  expect tab.count(css(".panel")) == panels
}
