import test_tabs { BoundingBox, BrowserTab, css, open_tab }
import ../rules/progress { Tally }
import ../steps { back_to_job, open_with, press_times, set_aside_in }

with test_tabs

// She overlooks Ctrl+Backspace twice, in 10 and 11 keystrokes, and uses Ctrl+→ in between.
fn after_three_jobs() -> BrowserTab {
  tab = open_tab("/")
  press_times(tab, "backspace", 10)
  tab.click("Next job")
  press_times(tab, "ctrl+right", 3)
  tab.press("c")
  tab.click("Next job")
  press_times(tab, "backspace", 11)
  tab.click("Your shortcuts")
  tab
}

test "before any job, every shortcut is listed and the chart says what it's for" {
  tab = open_tab("/")
  tab.click("Your shortcuts")
  expect tab.texts(css("h1")) == ["You’re using 0 of 17 shortcuts."]
  expect tab.count(css("tbody tr"), showing: "Not met yet") == 17
  expect tab.has_text(css("figure"), "Finish a job")
}

test "the table and the chart add up what she did" {
  tab = after_three_jobs()
  expect tab.texts(css("h1")) == ["You’re using 1 of 17 shortcuts."]
  expect tab.texts(css("tbody tr"))[..3] == [
    "Delete the word behind Ctrl Backspace Keeps slipping 0 2 19 Practice Set aside",
    "Jump a word forward Ctrl → In use 1 0 0 Practice Set aside",
    "Jump to the end of the line End Not met yet 0 0 0 Practice Set aside",
  ]
  expect tab.texts(css("figcaption p")) == ["6 keystrokes needed", "19 more that you spent"]
  expect tab.texts(css(".bars li")) == ["10 1", "4 4", "11 1"]
  expect tab.has_text(css("footer"), "3 jobs done.")

  // The tallest bar is 96 pixels, for 11 keystrokes.
  heights = tab.bounding_boxes(css(".bars .needed, .bars li:nth-child(odd) .extra"))
    .map(box => (box.height * 11.0 / 96.0).round())
  expect heights == [9.0, 1.0, 4.0, 10.0, 1.0]
}

test "one job can put a shortcut in use and have another overlooked" {
  tab = open_tab("/")
  for key in ["ctrl+shift+left", "ctrl+x"] { tab.press(key) }
  expect tab.texts(css("h1")) == ["2 keystrokes. It can be done in 1."]
  expect tab.texts(css(".lessons .caps, .lessons p"))
    == ["Ctrl Backspace", "Doing without it costs 1 keystroke."]
  tab.click("Your shortcuts")
  expect tab.texts(css("tbody tr"))[..2] == [
    "Delete the word behind Ctrl Backspace Overlooked 0 1 1 Practice Set aside",
    "Select a word back Ctrl Shift ← In use 1 0 0 Practice Set aside",
  ]
  expect tab.texts(css(".bars li")) == ["2 1"]
}

test "a shortcut that she has learned keeps its history" {
  var earlier = Progress {}
  earlier.tallies[:erase_word_left] = Tally { overlooked: 3, misses: 2, keystrokes_lost: 25 }
  tab = open_with(earlier)
  tab.press("ctrl+backspace")
  tab.click("Your shortcuts")
  expect tab.texts(css("tbody tr"))[0]
    == "Delete the word behind Ctrl Backspace In use 1 3 25 Practice Set aside"
  expect tab.texts(css("p.needed")) == ["1 keystroke needed"]
}

test "she can ask for a job on any shortcut, and it's counted" {
  tab = if each(false, true) { after_three_jobs() } else { open_tab("/") }
  tab.click("Your shortcuts")
  tab.click("Practice: Select to the very end")
  expect tab.texts(css("h1")) == ["Lose the sign-off."] and tab.is_focused("Practice editor")
  expect tab.texts(css(".hint .chord")) == ["Ctrl Shift End"]
  tab.press("ctrl+shift+end")
  tab.press("delete")
  tab.click("Your shortcuts")
  expect tab.texts(css("tbody tr"))
    .has("Select to the very end Ctrl Shift End In use 1 0 0 Practice Set aside")
}

test "a look at the table doesn't disturb a job that's half done" {
  tab = open_tab("/")
  press_times(tab, "backspace", 4)
  tab.click("Your shortcuts")
  tab.press("backspace")
  back_to_job(tab)
  expect tab.texts(css(".count")) == ["4 keystrokes"] and tab.is_focused("Practice editor")
}

test "progress is erased only when she confirms it" {
  tab = after_three_jobs()
  tab.click("Erase my progress")
  tab.click("Cancel")
  expect tab.count(css(".bars li")) == 3
  tab.click("Erase my progress")
  tab.click("Erase")
  expect tab.count(css("tbody tr"), showing: "Not met yet") == 17
  back_to_job(tab)
  expect tab.texts(css("hgroup")) == ["Job 1 Take out “basically”."]
}

test "a row that's set aside keeps its counts, and has its standing again when it's brought back" {
  var earlier = Progress {}
  earlier.tallies[:select_line_start] = Tally { overlooked: 2, misses: 2, keystrokes_lost: 30 }
  tab = open_with(earlier)
  set_aside_in(tab, [:select_line_start])
  expect tab.texts(css("tbody tr"))[16]
    == "Select to the start of the line Shift Home Set aside 0 2 30 Bring back"
  expect tab.is_focused("Bring back: Select to the start of the line")
  tab.click("Bring back: Select to the start of the line")
  expect tab.texts(css("tbody tr"))[0]
    == "Select to the start of the line Shift Home Keeps slipping 0 2 30 Practice Set aside"
  expect tab.texts(css("h1")) == ["You’re using 0 of 17 shortcuts."]
}

test "the last two can't be set aside, they take turns, and erasing brings the rest back" {
  set_time_limit(120s)
  tab = open_tab("/")
  set_aside_in(tab, Shortcut.all.filter(it => it is not :line_start | :line_end))
  expect tab.texts(css("h1")) == ["You’re using 0 of 2 shortcuts."]
  expect tab.is_disabled("Set aside: Jump to the start of the line")
  expect tab.is_disabled("Set aside: Jump to the end of the line")
  back_to_job(tab)
  for _ in 0..3 {
    expect tab.texts(css("h1")) == ["Add the missing period."]
    tab.click("Skip")
    expect tab.texts(css("h1")) == ["Start the sentence with a capital."]
    tab.click("Skip")
  }

  tab.click("Your shortcuts")
  tab.click("Erase my progress")
  tab.click("Erase")
  expect tab.texts(css("h1")) == ["You’re using 0 of 17 shortcuts."]
}

fn is_inside(inner: BoundingBox, outer: BoundingBox) -> Bool {
  outer.x <= inner.x and inner.x + inner.width <= outer.x + outer.width + 0.01
}

test "at any width, a row's buttons fit their cell and the paper, and leave room for its name" {
  set_time_limit(120s)
  tab = open_tab("/")
  tab.resize(each(320, 390, 800, 844, 900, 1199, 1200, 1280, 1920), 800)
  set_aside_in(tab, [:select_line_start])
  (buttons, cells) =
    (tab.bounding_boxes(css("tbody button")), tab.bounding_boxes(css("tbody td:has(button)")))
  paper = tab.bounding_box(css(".shortcut-table"))
  expect buttons.size == 33 and not tab.overflows_horizontally(css("html"))
  for button in buttons {
    expect cells.any(cell => cell.overlaps(button) and is_inside(button, cell))
    expect paper.x <= button.x and button.x + button.width <= paper.x + paper.width
  }

  expect tab.bounding_boxes(css("tbody td:first-child")).all(box => box.width >= 90.0)
}

test "on a laptop, the middle of a Practice button takes a click" {
  tab = open_tab("/")
  tab.click("Your shortcuts")
  button = tab.bounding_box("Practice: Jump a word back")
  page = tab.bounding_box(css(".page"))
  tab.point_at(
    css(".page"),
    button.x + button.width / 2.0 - page.x,
    button.y + button.height / 2.0 - page.y,
  )
  tab.pointer_down()
  tab.pointer_up()
  expect tab.texts(css("hgroup")) == ["Job 2 Fix the typo in “unlabeledd”."]
}

test "at any width, the chart's numbers all show and keep apart, with no scrolling sideways" {
  set_time_limit(120s)
  few = [(10, 1), (4, 4), (11, 1)].list()
  many = List.filled_by(30, at => if at % 5 == 4 { (140, 12) } else { (24, 2) })
  recent_scores = each(few, many).map(((used, needed)) => Score { used, needed })
  tab = open_with(Progress { recent_scores })
  tab.resize(each(320, 390, 700, 1280), 800)
  tab.click("Your shortcuts")
  numbers = css(".bars small")
  expect tab.texts(numbers) == recent_scores.flat_map(it => ["{it.used}", "{it.needed}"].list())
  expect not tab.overflows_horizontally(numbers) and not tab.overflows_horizontally(css("html"))
  boxes = tab.bounding_boxes(numbers)
  for box in boxes {
    with_margins = BoundingBox { ..box, x: box.x - 4.0, width: box.width + 8.0 }
    expect boxes.count(other => other.overlaps(with_margins)) == 1
  }
}
