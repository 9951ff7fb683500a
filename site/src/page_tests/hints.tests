// When a job has a hint, and what that says.
import test_tabs { css, open_tab }
import ../steps { ask_to_practice, job_heading }

with test_tabs

test "a hint that she asked for outlasts a change of keyboards, but not a reload" {
  tab = open_tab("/")
  ask_to_practice(tab, :word_left)
  expect job_heading(tab) == "Job 2 Fix the typo in “unlabeledd”."
  expect tab.has_text(css(".hint"), "It saves 12 keystrokes in this job.")
  tab.click("Mac")
  expect job_heading(tab) == "Job 2 Give “collect” its first letter back."
  expect tab.texts(css(".hint p"))
    == ["Option ←", "Jump a word back. It saves 14 keystrokes in this job."]

  job = tab.texts(css("hgroup, .subject, #editor"))
  tab.reload()
  expect tab.texts(css("hgroup, .subject, #editor")) == job
  expect tab.count(css(".hint, .hinted")) == 0
}
