// Steps that the page tests share.
import test_tabs { BrowserTab }

pub fn attempt(tab: BrowserTab, command: Str) {
  tab.click(command)
  tab.click("Skip ahead")
}
