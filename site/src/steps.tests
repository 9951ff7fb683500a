// Steps that the page tests share.
import json
import test_tabs { BrowserTab, css, open_blank_tab }
import ./rules/progress { Progress }
import ./rules/shortcut { Shortcut }

pub fn press_times(tab: BrowserTab, key: Str, times: Int) {
  for _ in 0..times { tab.press(key) }
}

pub fn open_with(saved: Progress) -> BrowserTab {
  tab = open_blank_tab()
  tab.store(:local, "progress", json.encode(saved))
  tab.visit("/")
  tab
}

// She stays on the table.
pub fn put_aside_in(tab: BrowserTab, shortcuts: [Shortcut]) {
  tab.click("Your shortcuts")
  for shortcut in shortcuts { tab.click("Set aside: {shortcut.title}") }
}

pub fn back_to_job(tab: BrowserTab) { tab.click(css("[role=tab]", text: "Practice")) }
