// When a job has a hint, and what that says.
import test_tabs { css, open_tab }
import ../rules/progress { Progress, Tally }
import ../rules/shortcut { Shortcut }
import ../steps { ask_to_practice, job_heading, job_label, open_with, press_times }

with test_tabs

test "an overlooked shortcut comes back in a new job, with a hint, until she uses it" {
  tab = open_tab("/")
  expect tab.count(css(".hint")) == 0
  press_times(tab, "backspace", 10)
  expect tab.texts(css(".lessons .badge")) == ["It’ll be back"]
  tab.click("Next job")
  expect tab.count(css(".hint")) == 0
  tab.click("Skip")

  expect tab.texts(css("h1")) == ["One “appreciate” is plenty."]
  expect tab.texts(css(".hint p"))
    == ["Ctrl Backspace", "Delete the word behind. It saves 10 keystrokes in this job."]
  press_times(tab, "backspace", 11)
  expect tab.texts(css(".lessons .badge")) == ["Missed 2 times running"]
  tab.click("Next job")
  tab.click("Skip")

  expect tab.texts(css("h1")) == ["Take out “definitely”."]
  tab.press("ctrl+backspace")
  tab.click("Next job")
  for _ in 0..3 {
    expect tab.count(css(".hint")) == 0
    tab.click("Skip")
  }
}

test "a shortcut that keeps slipping gets a new job when it comes back, and not the same one" {
  // With ten that keep slipping, each comes back at every 15th job.
  var earlier = Progress { focus: :select_all, job_number: 1 }
  for shortcut in Shortcut.all[..10] {
    earlier.tallies[shortcut] = Tally { overlooked: 2, misses: 2, last_job: 0 }
  }

  tab = open_with(earlier)
  first = tab.texts(css("#editor"))
  for _ in 0..15 { tab.click("Skip") }
  expect tab.texts(css(".hint .chord")) == ["Ctrl A"]
  expect tab.texts(css("#editor")) != first
}

test "a hint lights its caps, and its saving allows for the shortcuts that she uses" {
  var earlier = Progress { focus: :select_line_end }
  earlier.tallies[:select_line_end] = Tally { overlooked: 1, misses: 1 }
  earlier.tallies[:erase_word_right] = Tally { used: 1 }
  tab = open_with(earlier)
  expect tab.has_text(css(".hint"), "It saves 6 keystrokes in this job.")
  expect tab.texts(css(".hinted")) == ["Shift", "Shift", "End"]
}

test "a hint names the other shortcut that its saving depends on, unless she uses it already" {
  // The caret is before the mumble, so selecting a word back only helps after Shift+End.
  var earlier = Progress { focus: :select_word_left, job_number: 36 }
  earlier.tallies[:select_word_left] = Tally { overlooked: 1, misses: 1 }
  tab = open_with(earlier)
  expect tab.has_text(css(".hint"), "It saves 8 keystrokes in this job.")
  expect tab.texts(css(".hint .caps")) == ["Ctrl Shift ←", "Shift End"]

  earlier.tallies[:select_line_end] = Tally { used: 1 }
  expect open_with(earlier).texts(css(".hint .caps")) == ["Ctrl Shift ←"]
}

test "a hint and its lesson give the saving that she'd really see, whatever tricks there are" {
  // Enter, Shift+↑ and Backspace would do this job too.
  var earlier = Progress { focus: :select_line_start, job_number: 56 }
  earlier.tallies[:select_line_start] = Tally { overlooked: 2, misses: 2 }
  earlier.tallies[:select_up] = Tally { used: 1 }
  tab = open_with(earlier)
  expect job_label(tab) == "Job 57" and tab.has_text(css(".subject"), "The thermostat")
  expect tab.has_text(css("#editor"), "Not to nag, but: The thermostat is staying")
  expect tab.texts(css(".hint p"))
    == ["Shift Home", "Select to the start of the line. It saves 15 keystrokes in this job."]
  press_times(tab, "backspace", 17)
  expect tab.texts(css(".lessons p")) == ["Doing without it costs 15 keystrokes."]
}

test "a job of over six keystrokes is set, hinted at and reviewed like any other" {
  var earlier = Progress { focus: :select_line_start, job_number: 3 }
  earlier.tallies[:select_line_start] = Tally { overlooked: 1, misses: 1 }
  for shortcut in Shortcut.all[..4] { earlier.tallies[shortcut] = Tally { used: 1 } }
  tab = open_with(earlier)
  expect job_label(tab) == "Job 4" and tab.has_text(css(".subject"), "Fire drill")
  expect tab.has_text(css(".hint"), "It saves 6 keystrokes in this job.")
  press_times(tab, "right", 2)
  press_times(tab, "delete", 18)
  expect tab.texts(css("h1")) == ["20 keystrokes. It can be done in 7."]
  expect tab.texts(css(".lessons strong")).has("Select to the start of the line")
}

test "a hint that she asked for outlasts a change of keyboards, but not a reload" {
  tab = open_tab("/")
  ask_to_practice(tab, :word_left)
  expect job_heading(tab) == "Job 2 Fix the typo in “unlabeledd”."
  expect tab.has_text(css(".hint"), "It saves 12 keystrokes in this job.")
  tab.click("Mac")
  expect job_heading(tab) == "Job 2 Give “collect” its first letter back."
  expect tab.texts(css(".hint p"))
    == ["Option ←", "Jump a word back. It saves 14 keystrokes in this job."]

  job = tab.texts(css("hgroup, .subject, #editor"))
  tab.reload()
  expect tab.texts(css("hgroup, .subject, #editor")) == job
  expect tab.count(css(".hint, .hinted")) == 0
}
