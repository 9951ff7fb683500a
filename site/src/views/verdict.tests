import test_tabs { BrowserTab, css, open_tab, wait }
import ../jobs/drills { drill_for }
import ../jobs/goal { Goal }
import ../rules/progress { Progress }
import ../rules/shortcut { Shortcut }
import ../steps { finish_plainly, open_with, press_times }

with test_tabs

// This takes "basically " out of the first job, a letter at a time.
fn finished_the_long_way() -> BrowserTab {
  tab = open_tab("/")
  press_times(tab, "backspace", 10)
  tab
}

test "the verdict gives both routes, and what the shortcut would have saved" {
  tab = finished_the_long_way()
  expect tab.texts(css("h1")) == ["10 keystrokes. It can be done in 1."]
  expect tab.texts(css(".lane .tape")) == ["Backspace ×10", "Ctrl Backspace"]
  expect tab.texts(css(".lessons li"))
    == ["Ctrl Backspace Delete the word behind It’ll be back Doing without it costs 9 keystrokes."]
}

test "both routes replay side by side, and end in the target text" {
  tab = finished_the_long_way()
  expect tab.texts(css(".score")) == ["0 of 10", "0 of 1"]
  wait(1s)
  expect tab.texts(css(".score")) == ["2 of 10", "Done in 1"]
  expect tab.texts(css(".lane .wrong")) == ["basicall"]
  expect tab.attribute(css(".lane:not(.shortest) .trail path"), "d")
    == "M340 8Q335 -4 330 8M330 8Q325 -4 320 8"
  expect tab.attribute(css(".shortest .trail path"), "d") == "M340 8Q290 -22 240 8"
  wait(2s)
  expect tab.texts(css(".score")) == ["Done in 10", "Done in 1"]
  expect tab.count(css(".lines"), showing: "printer is working again.") == 2
}

test "the replay can be paused, scrubbed and played again" {
  tab = finished_the_long_way()
  tab.click("Pause")
  wait(5s)
  expect tab.texts(css(".score")) == ["0 of 10", "0 of 1"]
  tab.click("Play")
  tab.type("Keystrokes replayed", "7")
  wait(5s)
  expect tab.texts(css(".lane .wrong")) == ["bas"]
  tab.type("Keystrokes replayed", "10")
  tab.click("Play")
  expect tab.texts(css(".score")) == ["0 of 10", "0 of 1"]
}

test "Enter still gives the next job after she has scrubbed the replay" {
  tab = finished_the_long_way()
  tab.type("Keystrokes replayed", "7")
  tab.press("enter")
  expect tab.texts(css("hgroup p")) == ["Job 2"]
}

test "the shortest route is replayed alone" {
  tab = finished_the_long_way()
  tab.click("Try it again")
  tab.press("ctrl+backspace")
  expect tab.texts(css("h1")) == ["1 keystroke. We can’t beat that."]
  expect tab.texts(css(".lane h2")) == ["Your way"] and tab.count(css(".lessons")) == 0
  wait(2s)
  expect tab.texts(css(".score")) == ["Done in 1"]
}

test "a detour with the right shortcut gets a shorter route, and no lesson" {
  tab = open_tab("/")
  for key in ["left", "right", "ctrl+backspace"] { tab.press(key) }
  expect tab.texts(css("h1")) == ["3 keystrokes. It can be done in 1."]
  expect tab.is_visible(css(".no-lesson")) and tab.count(css(".lessons")) == 0
}

test "a shortcut that made no difference stays unmet, and another still gets its lesson" {
  tab = open_tab("/")
  for key in ["backspace", "ctrl+delete", "ctrl+z"] { tab.press(key) }
  press_times(tab, "backspace", 9)
  expect tab.texts(css("h1")) == ["12 keystrokes. It can be done in 1."]
  expect tab.texts(css(".lessons li"))
    == ["Ctrl Backspace Delete the word behind It’ll be back Doing without it costs 9 keystrokes."]
  expect tab.texts(css(".wasted .caps")) == ["Ctrl Delete"] and tab.count(css(".used")) == 0
  tab.click("Your shortcuts")
  expect tab.texts(css("tbody tr"))
    .has("Delete the word ahead Ctrl Delete Not met yet 0 0 0 Practice Set aside")
}

test "a jump that she went back on made no difference, and is listed apart from the one back" {
  tab = open_tab("/")
  tab.click("Skip")
  for key in ["ctrl+right", "home"] { tab.press(key) }
  press_times(tab, "right", 17)
  tab.press("c")
  expect tab.texts(css("h1")) == ["20 keystrokes. It can be done in 4."]
  expect tab.texts(css(".notes h2, .notes .caps"))
    == ["What you used", "Home", "What made no difference", "Ctrl →"]
}

test "a jump that got her part of the way is used" {
  tab = open_tab("/")
  tab.click("Skip")
  tab.press("ctrl+right")
  press_times(tab, "right", 13)
  tab.press("c")
  expect tab.texts(css(".notes h2, .notes .caps")) == ["What you used", "Ctrl →"]
}

test "a detour with a Mac's ⌘+⌫ gets her own key back, and no lesson" {
  tab = open_with(Progress { focus: :select_line_start })
  tab.click("Mac")
  for key in ["left", "right", "left", "right", "meta+backspace"] { tab.press(key) }
  expect tab.texts(css("h1")) == ["5 keystrokes. It can be done in 1."]
  expect tab.texts(css(".shortest .tape")) == ["⌘ ⌫"] and tab.count(css(".lessons")) == 0
}

test "a saving allows for the selection that she pressed" {
  tab = open_with(Progress { focus: :word_left, job_number: 13 })
  tab.click("Mac")
  tab.press("alt+shift+left")
  press_times(tab, "left", 11)
  tab.press("a")
  expect tab.texts(css("h1")) == ["13 keystrokes. It can be done in 3."]
  expect tab.texts(css(".lessons p")) == ["Doing without it costs 1 keystroke."]
}

test "the tape lights up as it plays, and the keyboard shows the most valuable lesson" {
  tab = open_with(Progress { focus: :select_word_left, job_number: 1 })
  press_times(tab, "delete", 17)
  expect tab.texts(css(".lessons strong"))
    == ["Select to the end of the line", "Select a word back"]
  expect tab.texts(css(".hinted")) == ["Shift", "Shift", "End"]
  tab.type("Keystrokes replayed", "2")
  expect tab.texts(css(".waiting")) == ["Ctrl Shift ←", "Backspace"]
}

// Presses the keys that a tape shows, as someone reading it would.
fn follow(tab: BrowserTab, tape: [Text]) {
  for shown in tape {
    (caps, times) = shown.cut_text(" ×")
    names = caps.split(' ').map(key_name)
    if names[0] is none {
      for letter in caps.chars {
        tab.press(if letter == '␣' { "space" } else { "{letter}" })
      }
    } else {
      chord = caps.split(' ').map(cap => key_name(cap) else cap.lower_ascii()).join("+")
      press_times(tab, chord, times?.to_int() else 1)
    }
  }
}

table key_name(cap: Str) -> Text? {
  "←"  => "left"
  "→"  => "right"
  "↑"  => "up"
  "↓"  => "down"
  "Ctrl" or "Shift" or "Home" or "End" or "Backspace" or "Delete" or "Enter" => cap.lower_ascii()
  else => none
}

test "for every shortcut, the short way as it's printed does the job in as few keys as it says" {
  focus = each(Shortcut.all)
  tab = open_with(Progress { focus, job_number: Int(focus) })
  finish_plainly(drill_for(Goal(focus, [], []), :windows, Int(focus)).job, tab)
  promised =
    tab.texts(css("h1 .short"))[0].strip_prefix("It can be done in ") else panic("no route")
  tab.click("Try it again")
  follow(tab, tab.texts(css(".hint li")))
  expect tab.texts(css("h1 .short")) == ["We can’t beat that."]
  expect tab.texts(css("h1"))[0].starts_with(promised.replace(".", " keystroke"))
}

// The first proofread has "upstairs" twice, an aside on its second line and an opener on its third.
// This mends them upward, a letter at a time.
fn proofread_the_long_way() -> BrowserTab {
  tab = open_with(Progress { is_proofread: true })
  for (key, times) in [("down", 2), ("delete", 18), ("left", 1), ("backspace", 19)] {
    press_times(tab, key, times)
  }

  for (key, times) in [("up", 1), ("home", 1), ("right", 4), ("delete", 9)] {
    press_times(tab, key, times)
  }

  tab
}

test "a proofread's verdict lists the corrections in her order, with what each took" {
  tab = proofread_the_long_way()
  expect tab.texts(css("h1")) == ["55 keystrokes. It can be done in 17."]
  expect tab.texts(css(".corrections li")) == [
    "Line 3: Cut the weary opening. You spent 20 keystrokes. The short way spends 8.",
    "Line 2: Cut the muttered aside. You spent 20 keystrokes. The short way spends 6.",
    "Line 1: One “upstairs” is plenty. You spent 15 keystrokes. The short way spends 3.",
  ]
  wait(20s)
  expect tab.texts(css(".score")) == ["Done in 55", "Done in 17"]
  tab.click("Your shortcuts")
  expect tab.texts(css(".bars li")) == ["55 17"] and tab.has_text(css("footer"), "1 job done.")
}

test "a second go that follows the short way can't be beaten, and lists her keystrokes alone" {
  tab = proofread_the_long_way()
  tab.click("Try it again")
  follow(tab, tab.texts(css(".hint li")))
  expect tab.texts(css("hgroup"))
    == ["Job 1 done again, just for practice 17 keystrokes. We can’t beat that."]
  expect tab.texts(css(".corrections p"))
    == ["You spent 8 keystrokes.", "You spent 6 keystrokes.", "You spent 3 keystrokes."]
}

test "a single change's verdict lists no corrections" {
  expect finished_the_long_way().count(css(".corrections")) == 0
}

test "a proofread's verdict fits a phone, with each correction below the last" {
  set_time_limit(120s)
  tab = proofread_the_long_way()
  tab.resize(320, 700)
  expect not tab.overflows_horizontally(css("html, .corrections li"))
  boxes = tab.bounding_boxes(css(".corrections li"))
  expect boxes.size == 3 and [1, 2].all(at => boxes[at].y >= boxes[at - 1].y + boxes[at - 1].height)
}
