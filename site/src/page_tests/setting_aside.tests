// Setting shortcuts aside and bringing them back, in one tab.
import test_tabs { css, open_tab }
import ../steps { ask_to_practice, back_to_job, bring_back_in, job_heading, put_aside_in }

with test_tabs

test "a job that's handed on stays so when its shortcut is brought straight back" {
  tab = open_tab("/")
  put_aside_in(tab, [:erase_word_left])
  bring_back_in(tab, :erase_word_left)
  back_to_job(tab)
  expect job_heading(tab) == "Job 1 Fix the typo in “feedingg”."
  tab.click("Skip")
  expect job_heading(tab) == "Job 2 Take out “literally”." and tab.count(css(".hint")) == 0
}

test "an interruption takes a mumble's place only while she keeps the shortcut that goes with it" {
  tab = open_tab("/")
  put_aside_in(tab, [:select_line_start, :select_line_end])
  ask_to_practice(tab, :select_word_left)
  expect job_heading(tab) == "Job 2 Cut the interruption."
  expect tab.has_text(css(".subject"), "Friday's fridge clean")
  expect tab.texts(css(".hint p"))[1..] == [
    "Select a word back. It saves 7 keystrokes in this job.",
    "You’ll also need Shift ↓ to select a line down.",
  ]

  put_aside_in(tab, [:select_down])
  back_to_job(tab)
  expect job_heading(tab) == "Job 2 Cut the mumbling."
  expect tab.has_text(css(".subject"), "Friday's fridge clean")
  expect tab.texts(css(".hint p"))[1..] == [
    "Select a word back. It saves 3 keystrokes in this job.",
    "You’ll also need Ctrl Shift End to select to the very end.",
  ]
}
