// What the page tests share: ways to open the page, steps to take, and things to read back.
import json
import test_tabs { BrowserTab, css, open_blank_tab }
import ./display/chords { chord_for }
import ./rules/helpers { plain_route }
import ./rules/job { Job }
import ./rules/progress { Progress, Tally }
import ./rules/shortcut { Shortcut }

pub fn open_with(saved: Progress) -> BrowserTab {
  tab = open_blank_tab()
  tab.store(:local, "progress", json.encode(saved))
  tab.visit("/")
  tab
}

// She uses this many shortcuts, and Shift+Home alone keeps slipping. Job 4 is for Shift+Home.
pub fn before_job_five(in_use: Size) -> Progress {
  var earlier = Progress { job_number: 3, focus: :select_line_start }
  earlier.tallies[:select_line_start] = Tally { overlooked: 2, misses: 2 }
  for shortcut in Shortcut.all[..in_use] { earlier.tallies[shortcut] = Tally { used: 1 } }
  earlier
}

// Job 6 is for Shift+Home, and its hint says that she'll also need Ctrl+←.
pub fn at_job_six() -> Progress {
  var earlier = Progress { job_number: 5, focus: :select_line_start }
  earlier.tallies[:select_line_start] = Tally { overlooked: 1, misses: 1 }
  for shortcut in [Shortcut.top, :bottom, :select_up, :select_down] {
    earlier.tallies[shortcut] = Tally { used: 1 }
  }

  earlier
}

pub fn press_times(tab: BrowserTab, key: Str, times: Int) {
  for _ in 0..times { tab.press(key) }
}

pub fn finish_plainly(job: Job, tab: BrowserTab) {
  for key in plain_route(job) { tab.press(chord_for(key, job.start.keyboard).key) }
}

pub fn back_to_job(tab: BrowserTab) { tab.click(css("[role=tab]", text: "Practice")) }

// She stays on the table.
pub fn set_aside_in(tab: BrowserTab, shortcuts: [Shortcut]) {
  tab.click("Your shortcuts")
  for shortcut in shortcuts { tab.click("Set aside: {shortcut.title}") }
}

pub fn bring_back_in(tab: BrowserTab, shortcut: Shortcut) {
  tab.click("Your shortcuts")
  tab.click("Bring back: {shortcut.title}")
}

pub fn ask_to_practice(tab: BrowserTab, shortcut: Shortcut) {
  tab.click("Your shortcuts")
  tab.click("Practice: {shortcut.title}")
}

pub fn ask_for_proofread(tab: BrowserTab) {
  tab.click("Your shortcuts")
  tab.click("Proofread a memo")
}

pub fn erase_progress_in(tab: BrowserTab) {
  tab.click("Your shortcuts")
  tab.click("Erase my progress")
  tab.click("Erase")
}

pub fn saved_in(tab: BrowserTab) -> Progress {
  json.decode<Progress>(tab.stored(:local, "progress") else panic("nothing is saved"))
}

// Such as "Job 2", or "Job 2 done".
pub fn job_label(tab: BrowserTab) -> Text { tab.texts(css("hgroup p"))[0] }

// The label, and then the instruction or the verdict.
pub fn job_heading(tab: BrowserTab) -> Text { tab.texts(css("hgroup"))[0] }

pub fn is_proofreading(tab: BrowserTab) -> Bool { tab.texts(css("h1")) == ["Proofread this memo."] }
