// Finishing a job, having a second go at it, and going on to the next.
import test_tabs { css, open_tab, wait }
import ../rules/progress { Progress, Tally }
import ../steps { job_label, open_with, press_times, saved_in }

with test_tabs

test "keys that run on past the end of a job change nothing" {
  tab = open_tab("/")
  press_times(tab, "backspace", 13)
  tab.press("space")
  expect tab.texts(css("h1")) == ["10 keystrokes. It can be done in 1."]
}

test "a shortcut that she undid and gave up on keeps its misses, and gets no tick" {
  var earlier = Progress {}
  earlier.tallies[:erase_word_left] = Tally { overlooked: 2, misses: 2, keystrokes_lost: 18 }
  tab = open_with(earlier)
  for key in ["left", "ctrl+backspace", "ctrl+z", "right"] { tab.press(key) }
  press_times(tab, "backspace", 10)
  expect tab.texts(css("h1")) == ["14 keystrokes. It can be done in 1."]
  expect saved_in(tab).tally(:erase_word_left)
    == Tally { overlooked: 2, misses: 2, keystrokes_lost: 18, last_job: 0, last_variant: 0 }
  expect tab.count(css(".lessons li, .used li")) == 0
  expect tab.texts(css(".notes h2, .wasted li"))
    == ["What made no difference", "Ctrl Backspace Delete the word behind"]
}

test "a second go at a job isn't counted, and doesn't skip the next" {
  tab = open_tab("/")
  press_times(tab, "backspace", 10)
  after_first = saved_in(tab)
  tab.press("escape")
  press_times(tab, "backspace", 10)
  expect job_label(tab) == "Job 1 done again, just for practice"
  tab.press("escape")
  tab.click("Skip")
  expect job_label(tab) == "Job 2" and saved_in(tab) == after_first
}

test "the next job is the same whether she goes on at once, waits or reloads" {
  tab = open_tab("/")
  tab.press("ctrl+backspace")
  wait(each(0s, 5s))
  if each(false, true) { tab.reload() } else { tab.press("enter") }
  expect job_label(tab) == "Job 2"
  expect tab.texts(css("h1")) == ["Give “collect” its first letter back."]
}

test "a held Enter opens the next job, and types nothing in it" {
  tab = open_tab("/")
  tab.press("ctrl+backspace")
  tab.key_down("enter")
  for _ in 0..3 { tab.key_repeat("enter") }
  expect job_label(tab) == "Job 2" and tab.texts(css(".count")) == ["0 keystrokes"]
}

test "changing keyboards keeps the memo of a job that has come back" {
  var earlier = Progress { job_number: 2 }
  earlier.tallies[:erase_word_left] = Tally { last_job: 0, last_variant: 0 }
  tab = open_with(earlier)
  expect tab.has_text(css(".subject"), "Software update")
  tab.click("Mac")
  expect tab.has_text(css(".subject"), "Software update")
}

test "changing keyboards after a finish goes on to the next job, which counts" {
  tab = open_tab("/")
  press_times(tab, "backspace", 10)
  if each(false, true) { tab.press("escape") }
  tab.click("Mac")
  expect job_label(tab) == "Job 2" and tab.attribute("Mac", "aria-pressed") == "true"
  expect tab.texts(css("h1")) == ["Fix the typo in “unlabeledd”."]
  press_times(tab, "right", 18)
  tab.press("delete")
  expect job_label(tab) == "Job 2 done" and saved_in(tab).jobs_done == 2
  expect tab.has_text(css(".shortest .tape"), "Option")
}
