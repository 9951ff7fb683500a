// Steps that the page tests share.
import json
import test_tabs { BrowserTab, open_blank_tab }
import ./rules/progress { Progress }

pub fn press_times(tab: BrowserTab, key: Str, times: Int) {
  for _ in 0..times { tab.press(key) }
}

pub fn open_with(saved: Progress) -> BrowserTab {
  tab = open_blank_tab()
  tab.store(:local, "progress", json.encode(saved))
  tab.visit("/")
  tab
}
