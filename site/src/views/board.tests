import test_tabs { BrowserTab, css, open_tab }
import ../rules/progress { Progress }
import ../steps { open_with, press_times }

with test_tabs

// There are two of each modifier, and these are the ones on the left.
const left_ctrl = ".block button[aria-pressed]:has(+ span)"

const left_shift =
  ".block button:not([aria-pressed]) + button[aria-pressed]:has(+ button:not([aria-pressed]))"

fn tap(tab: BrowserTab, cap: Str) { tab.click(css(".board button", text: cap)) }

test "a whole job can be tapped out, with each modifier held for one keystroke" {
  tab = open_with(Progress { focus: :select_all, job_number: 1 })
  tab.click(css(left_ctrl))
  tap(tab, "a")
  tab.click(css(left_shift))
  tap(tab, "O")
  expect tab.texts(css(".tape li")) == ["Ctrl A", "O"] and tab.is_focused("Practice editor")
  tab.click(css(left_shift))
  tap(tab, "K")
  expect tab.texts(css("h1")) == ["3 keystrokes. We can’t beat that."]
  expect tab.texts(css(".used li")) == ["Ctrl A Select everything"]
}

test "a modifier is let go by a second tap, or by a new job" {
  tab = open_tab("/")
  tab.click(css(left_ctrl))
  tab.click(each(css(left_ctrl), "Skip"))
  tap(tab, "←")
  expect tab.texts(css(".tape li")) == ["←"]
}

test "the caps of her last keystroke are lit" {
  tab = open_tab("/")
  tab.press("shift+end")
  expect tab.texts(css(".pressed")) == ["Shift", "Shift", "End"]
  expect tab.count(css(".hinted")) == 0
  tab.press("Q")
  expect tab.texts(css(".pressed")) == ["q", "Shift", "Shift"]
}

test "on a second go, the next key of the short way is lit until she strays from it" {
  tab = open_with(Progress { focus: :select_line_end })
  press_times(tab, "delete", 19)
  tab.click("Try it again")
  expect tab.texts(css(".hinted")) == ["Shift", "Shift", "End"]
  tab.press("shift+end")
  expect tab.texts(css(".hinted")) == ["Backspace"]
  tab.press("left")
  expect tab.count(css(".hinted")) == 0
}
