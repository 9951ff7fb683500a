// What's kept in the browser, and what happens when that's old, damaged or erased.
import test_tabs { css, open_blank_tab, open_tab }
import ../rules/progress { Tally }
import ../rules/shortcut { Shortcut }
import ../steps { erase_progress_in, job_heading, job_label, press_times, saved_in, set_aside_in }

with test_tabs

test "progress that was saved with no variants keeps its job and its counts" {
  tab = open_blank_tab()
  tally = `{"used":0,"overlooked":1,"misses":1,"keystrokes_lost":9,"last_job":0}`
  tab.store(:local, "progress", `{"job_number":2,"tallies":[["erase_word_left",` + tally + `]]}`)
  tab.visit("/")
  expect tab.texts(css("h1")) == ["Take out “absolutely”."]
  press_times(tab, "backspace", 11)
  expect saved_in(tab).tally(:erase_word_left)
    == Tally { overlooked: 2, misses: 2, keystrokes_lost: 19, last_job: 2, last_variant: 2 }
}

test "a job 5 that was saved before there were proofreads stays as it was" {
  tab = open_blank_tab()
  tallies = Shortcut.all[..4].map(shortcut => `["` + shortcut.name + `",{"used":1}]`).join(",")
  tab.store(:local, "progress", `{"job_number":4,"focus":"top","tallies":[` + tallies + `]}`)
  tab.visit("/")
  expect job_label(tab) == "Job 5"
    and tab.texts(css("h1")) == ["Start the sentence with a capital."]
  tab.click("Your shortcuts")
  expect tab.texts(css("h1")) == ["You’re using 4 of 17 shortcuts."]
}

test "the page works when its saved progress is damaged, or nothing can be saved" {
  tab = open_blank_tab()
  tab.store(:local, "progress", `{"job_number":-4}`)
  tab.set_storage_full(each(false, true))
  tab.visit("/")
  tab.press("ctrl+backspace")
  tab.click("Next job")
  expect job_label(tab) == "Job 2"
}

test "erasing her progress keeps her keyboard, and job 1 counts again" {
  tab = open_tab("/")
  tab.click("Mac")
  press_times(tab, "backspace", 10)
  set_aside_in(tab, [:top])
  erase_progress_in(tab)
  expect tab.texts(css("h1")) == ["You’re using 0 of 17 shortcuts."]
  tab.reload()
  expect tab.attribute("Mac", "aria-pressed") == "true"
  expect job_heading(tab) == "Job 1 Take out “basically”." and tab.is_visible("How it works")
  tab.press("alt+backspace")
  expect tab.texts(css("hgroup p, h1")) == ["Job 1 done", "1 keystroke. We can’t beat that."]
}
