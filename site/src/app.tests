import random
import test_tabs { BrowserTab, css, open_tab, wait }
import ./rules/progress { Progress }
import ./steps { back_to_job, open_with, press_times }

with test_tabs

test "the first job is ready to type in, with its change marked" {
  tab = open_tab("/")
  expect tab.texts(css("h1")) == ["Take out “basically”."]
  expect tab.is_focused("Practice editor") and tab.is_visible("How it works")
  expect tab.texts(css("#editor .wrong")) == ["basically"]
  expect tab.has_text(css(".target"), "The upstairs printer is working again.")
}

test "each repeat of a held key is recorded, but a modifier or a click isn't" {
  tab = open_tab("/")
  tab.key_down("left")
  for _ in 0..2 { tab.key_repeat("left") }
  tab.key_up("left")
  tab.press("shift")
  tab.click("Practice editor")
  tab.press("ctrl+shift+left")
  expect tab.texts(css(".count")) == ["4 keystrokes"]
  expect tab.texts(css(".tape li")) == ["← ×3", "Ctrl Shift ←"]
  expect tab.texts(css("#editor .selected")) == ["basical"]
}

test "an editing key with no effect is counted, but a key that the editor lacks isn't" {
  tab = open_tab("/")
  for key in ["up", "pagedown", "ctrl+down", "insert"] { tab.press(key) }
  expect tab.texts(css(".count, .tape li")) == ["1 keystroke", "↑"]
  tab.press("ctrl+backspace")
  expect tab.texts(css("h1")) == ["2 keystrokes. It can be done in 1."]
  expect tab.count(css(".lessons")) == 0 and tab.texts(css(".used .caps")) == ["Ctrl Backspace"]
}

test "a mistake is marked, and Start over clears it and the count" {
  tab = open_tab("/")
  tab.press("end")
  press_times(tab, "backspace", 2)
  expect tab.attribute(css("#editor ins"), "data-missing") == "n."
  tab.click("Start over")
  expect tab.count(css("#editor ins")) == 0 and tab.texts(css(".count")) == ["0 keystrokes"]
  expect tab.is_focused("Practice editor")
}

test "choosing Mac starts the job again with a Mac's keys, and the choice is remembered" {
  tab = open_tab("/")
  tab.press("left")
  tab.click("Windows")
  expect tab.texts(css(".count")) == ["1 keystroke"]
  tab.click("Mac")
  expect tab.texts(css(".count")) == ["0 keystrokes"] and tab.is_focused("Practice editor")
  tab.reload()
  tab.press("alt+backspace")
  expect tab.texts(css(".tape")) == ["Option ⌫"]
  wait(1s)
  tab.click("Next job")
  expect tab.attribute("Mac", "aria-pressed") == "true"
}

test "a keyboard that's chosen during a replay holds for the next job" {
  tab = open_tab("/")
  tab.press("ctrl+backspace")
  wait(1s)
  tab.click("Mac")
  tab.click("Skip")
  expect tab.attribute("Mac", "aria-pressed") == "true"
}

test "every screen fits a phone, even with a long line and a long tape" {
  set_time_limit(120s)
  tab = open_with(Progress { focus: :select_line_end, job_number: 5 })
  tab.resize(390, 800)
  keys_at_first = tab.bounding_box(css(".board"))
  for _ in 0..6 {
    for key in ["left", "right"] { tab.press(key) }
  }

  expect tab.bounding_box(css(".board")) == keys_at_first
  expect not tab.overflows_horizontally(css("html, .sheet"))
  press_times(tab, "delete", 19)
  expect tab.count(css(".lane")) == 2 and not tab.overflows_horizontally(css("html, .sheet"))
  tab.click("Your shortcuts")
  expect not tab.overflows_horizontally(css("html"))
}

// She clicks on the page's name, which leaves nothing focused, and goes on from there with Tab.
fn wander(tab: BrowserTab, tabs: Int) {
  tab.click(css(".name"))
  press_times(tab, "tab", tabs)
}

test "Esc starts a job over wherever the focus is, whether or not it's finished" {
  set_time_limit(120s)
  tab = open_tab("/")
  press_times(tab, "backspace", each(3, 10))
  wander(tab, each(0..=8))
  tab.press("escape")
  expect tab.texts(css("hgroup p, .count")) == ["Job 1", "0 keystrokes"]
  expect tab.is_focused("Practice editor")
}

test "Enter gives the next job wherever the focus is, unless that's on a button" {
  set_time_limit(120s)
  tab = open_tab("/")
  press_times(tab, "backspace", 10)
  wander(tab, each(0..=8))
  button = tab.texts(css("button:focus")).first()
  tab.press("enter")
  is_leaving = button is none or button == "Next job Enter" or button == "Mac"
  expect (tab.texts(css("hgroup p, .count")) == ["Job 2", "0 keystrokes"]) == is_leaving
  expect (tab.attribute("Mac", "aria-pressed") == "true") == (button == "Mac")
}

test "an Enter that finishes a job doesn't leave its replay too" {
  tab = open_with(Progress { focus: :select_line_end })
  for key in ["shift+end", "shift+right", "enter"] { tab.press(key) }
  expect tab.texts(css("h1")) == ["3 keystrokes. It can be done in 2."]
}

test "Enter and Esc leave a job alone while she looks at the table" {
  tab = open_tab("/")
  press_times(tab, "backspace", each(3, 10))
  before = tab.texts(css("hgroup, .count"))
  tab.click("Your shortcuts")
  wander(tab, 0)
  tab.press(each("enter", "escape"))
  back_to_job(tab)
  expect tab.texts(css("hgroup, .count")) == before
}

test "no screen keeps anything in a tooltip, which only a mouse can bring up" {
  tab = open_tab("/")
  always(
    () => tab.count(css("body [title], svg title")) == 0,
    () => {
      press_times(tab, "backspace", 10)
      tab.click("Try it again")
      tab.click("Your shortcuts")
      tab.click("Practice: Select a word back")
    },
  )
}

test "the page survives someone who clicks and types at random" {
  set_time_limit(120s)
  tab = open_tab("/")
  tab.run_random_steps(60)
  expect tab.count(css("h1")) == 1
}

test "two lines that are joined by mistake still fit, so the caret stays in sight" {
  tab = open_tab("/")
  for key in ["end", "delete", "end"] { tab.press(key) }
  expect tab.attribute(css("#editor ins"), "data-missing") == "↵"
  expect not tab.overflows_horizontally(css(".sheet"))
}

fn shows_caret(tab: BrowserTab, holder: Str) -> Bool {
  sheet = tab.bounding_box(css("{holder} .sheet"))
  sheet.x <= tab.bounding_box(css("{holder} .caret")).x < sheet.x + sheet.width
}

test "the caret stays in sight on a line that's too long to fit" {
  set_time_limit(120s)
  tab = open_tab("/")
  tab.resize(390, 800)
  for key in ["end", "delete", "end"] { tab.press(key) }
  expect shows_caret(tab, "#editor")
}

test "wherever drawn keys take the caret, it's in sight in the editor and in the replay" {
  set_time_limit(120s)
  width = each(320, 700, 1280)
  var rng = random.new(width)
  tab = open_tab("/")
  tab.resize(width, 800)
  lengthening: List<Text> = ["shift+home", "ctrl+c"] + List.filled(7, "ctrl+v")
  choices = ["home", "end", "up", "down", "ctrl+left", "shift+end", "ctrl+v", "backspace"]
  route = lengthening + List.filled_by(12, _ => "{choices[rng.below(choices.size)]}")
  for key in route {
    tab.press(key)
    expect shows_caret(tab, "#editor")
  }

  press_times(tab, "ctrl+z", route.size)
  tab.press("ctrl+backspace")
  for step in 1..=route.size {
    tab.type("Keystrokes replayed", "{step}")
    expect shows_caret(tab, ".lane:not(.shortest)")
  }
}
