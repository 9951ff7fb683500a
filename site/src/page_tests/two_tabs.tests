// Two tabs that share her progress.
import test_tabs { css, open_tab, wait }
import ../steps { bring_back_in, job_label, press_times, put_aside_in }

with test_tabs

test "the short way goes while another tab has its shortcut set aside, and then comes back" {
  first = open_tab("/")
  press_times(first, "backspace", 10)
  first.press("escape")
  expect first.texts(css(".hint")) == ["The short way Ctrl Backspace"]
  second = open_tab("/")
  put_aside_in(second, [:erase_word_left])
  wait(1s)
  expect first.count(css(".hint")) == 0
  bring_back_in(second, :erase_word_left)
  wait(1s)
  expect first.texts(css(".hint")) == ["The short way Ctrl Backspace"]
  expect job_label(first) == "Job 1"
}
