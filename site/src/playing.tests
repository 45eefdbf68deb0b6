// Steps that the page tests share.
import test_tabs { BrowserTab, css }

pub fn attempt(tab: BrowserTab, command: Str) {
  tab.click(command)
  tab.click("Skip ahead")
}

pub fn give_up(tab: BrowserTab, vow: Str) { tab.click(css(".lesson button", text: vow)) }

// Makes every move of the cheapest win over the first ring, except for the last throw.
pub fn shut_out_the_sea(tab: BrowserTab) {
  for vow in ["Give up fish", "Give up swimming", "Give up walking"] {
    attempt(tab, "Throw it off the pier")
    give_up(tab, vow)
  }
}
