// When the page sets a proofread, and what it shows while she does one.
import test_tabs { css, open_tab }
import ../rules/progress { Progress }
import ../steps {
  ask_for_proofread, before_job_five, is_proofreading, job_label, open_with, press_times, saved_in,
}

with test_tabs

test "job 5 is a proofread with no hint, whatever the keyboard, and then the turns go on" {
  tab = open_with(before_job_five(4))
  tab.click("Skip")
  expect job_label(tab) == "Job 5" and is_proofreading(tab)
  expect tab.count(css(".hint, .hinted")) == 0 and tab.is_visible("0 of 3 corrected")
  memo = tab.texts(css(".subject, #editor, .target"))
  tab.reload()
  expect tab.texts(css(".subject, #editor, .target")) == memo
  tab.click("Mac")
  expect job_label(tab) == "Job 5" and tab.texts(css(".subject, #editor, .target")) == memo
  tab.click("Skip")
  expect job_label(tab) == "Job 6" and tab.has_text(css(".hint"), "Select to the start of the line")
}

test "job 5 is a single change with only three shortcuts in use, or if she asks to practice" {
  is_asking = each(false, true)
  tab = open_with(before_job_five(if is_asking { 4 } else { 3 }))
  if is_asking {
    tab.click("Your shortcuts")
    tab.click("Practice: Select a word back")
  } else {
    tab.click("Skip")
  }

  tab.reload()
  expect job_label(tab) == "Job 5" and not is_proofreading(tab)
  expect tab.count(css(".corrected")) == 0 and saved_in(tab).proofreads == 0
}

test "she can ask for a proofread at any time, and gets a new memo each time" {
  tab = open_tab("/")
  ask_for_proofread(tab)
  expect job_label(tab) == "Job 2" and is_proofreading(tab) and tab.is_focused("Practice editor")
  expect tab.has_text(css(".subject"), "The printer") and tab.count(css(".hint, .hinted")) == 0
  ask_for_proofread(tab)
  tab.reload()
  expect job_label(tab) == "Job 3" and tab.has_text(css(".subject"), "Friday's fridge clean")
}

test "the count of corrections goes up and down, and a spoiled line keeps the job going" {
  tab = open_with(Progress { is_proofread: true })
  expect tab.texts(css("#editor .wrong")) == ["upstairs", "(Or so I am told.)", "As I said, twice:"]
  for key in ["ctrl+right", "ctrl+delete"] { tab.press(key) }
  expect tab.texts(css(".corrected")) == ["1 of 3 corrected"]
  tab.press("ctrl+z")
  expect tab.texts(css(".corrected")) == ["0 of 3 corrected"]
  for key in ["ctrl+delete", "ctrl+end", "x", "up", "home"] { tab.press(key) }
  press_times(tab, "delete", 18)
  tab.press("left")
  press_times(tab, "backspace", 19)
  expect tab.texts(css(".corrected")) == ["3 of 3 corrected, but something else is wrong."]
  for key in ["ctrl+end", "backspace"] { tab.press(key) }
  expect job_label(tab) == "Job 1 done" and saved_in(tab).jobs_done == 1
}
