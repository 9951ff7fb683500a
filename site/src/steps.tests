// Steps that the page tests share.
import test_tabs { BrowserTab }

pub fn press_times(tab: BrowserTab, key: Str, times: Int) {
  for _ in 0..times { tab.press(key) }
}
