// What's kept in the browser, and what happens when that's old, damaged or erased.
import test_tabs { css, open_tab }
import ../steps { erase_progress_in, job_heading, press_times, put_aside_in }

with test_tabs

test "erasing her progress keeps her keyboard, and job 1 counts again" {
  tab = open_tab("/")
  tab.click("Mac")
  press_times(tab, "backspace", 10)
  put_aside_in(tab, [:top])
  erase_progress_in(tab)
  expect tab.texts(css("h1")) == ["You’re using 0 of 17 shortcuts."]
  tab.reload()
  expect tab.attribute("Mac", "aria-pressed") == "true"
  expect job_heading(tab) == "Job 1 Take out “basically”." and tab.is_visible("How it works")
  tab.press("alt+backspace")
  expect tab.texts(css("hgroup p, h1")) == ["Job 1 done", "1 keystroke. We can’t beat that."]
}
