// Steps that the page tests share.
import test_tabs { BrowserTab, css }

pub fn attempt(tab: BrowserTab, command: Str) {
  tab.click(command)
  tab.click("Skip ahead")
}

pub fn give_up(tab: BrowserTab, vow: Str) { tab.click(css(".lesson button", text: vow)) }
