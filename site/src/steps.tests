// Steps that the page tests share.
import json
import test_tabs { BrowserTab, css, open_blank_tab }
import ./rules/progress { Progress }
import ./rules/shortcut { Shortcut }

pub fn press_times(tab: BrowserTab, key: Str, times: Int) {
  for _ in 0..times { tab.press(key) }
}

pub fn open_with(saved: Progress) -> BrowserTab {
  tab = open_blank_tab()
  tab.store(:local, "progress", json.encode(saved))
  tab.visit("/")
  tab
}

// She stays on the table.
pub fn put_aside_in(tab: BrowserTab, shortcuts: [Shortcut]) {
  tab.click("Your shortcuts")
  for shortcut in shortcuts { tab.click("Set aside: {shortcut.title}") }
}

pub fn back_to_job(tab: BrowserTab) { tab.click(css("[role=tab]", text: "Practice")) }

pub fn bring_back_in(tab: BrowserTab, shortcut: Shortcut) {
  tab.click("Your shortcuts")
  tab.click("Bring back: {shortcut.title}")
}

pub fn ask_to_practice(tab: BrowserTab, shortcut: Shortcut) {
  tab.click("Your shortcuts")
  tab.click("Practice: {shortcut.title}")
}

pub fn ask_for_proofread(tab: BrowserTab) {
  tab.click("Your shortcuts")
  tab.click("Proofread a memo")
}

pub fn erase_progress_in(tab: BrowserTab) {
  tab.click("Your shortcuts")
  tab.click("Erase my progress")
  tab.click("Erase")
}

// Such as "Job 2", or "Job 2 done".
pub fn job_label(tab: BrowserTab) -> Text { tab.texts(css("hgroup p"))[0] }

// The label, and then the instruction or the verdict.
pub fn job_heading(tab: BrowserTab) -> Text { tab.texts(css("hgroup"))[0] }
