// Setting shortcuts aside and bringing them back, in one tab.
import test_tabs { css, open_tab }
import ../display/chords { chord_for }
import ../jobs/memos { memos }
import ../jobs/round { round_due }
import ../rules/helpers { home_and_end }
import ../rules/keys { Keyboard }
import ../rules/progress { Progress, Tally }
import ../rules/shortcut { Shortcut }
import ../steps {
  ask_to_practice, at_job_six, back_to_job, before_job_five, bring_back_in, finish_plainly,
  is_proofreading, job_heading, job_label, open_with, press_times, saved_in, set_aside_in,
}

with test_tabs

test "job 1 goes to the next shortcut, and the one that's set aside waits until it's back" {
  set_time_limit(120s)
  tab = open_tab("/")
  set_aside_in(tab, [:erase_word_left])
  expect tab.texts(css("h1")) == ["You’re using 0 of 16 shortcuts."]
  back_to_job(tab)
  handed_on = tab.texts(css("hgroup, #editor"))
  expect handed_on[0] == "Job 1 Fix the typo in “feedingg”."
  tab.reload()
  expect tab.texts(css("hgroup, #editor")) == handed_on and saved_in(tab).focus == :word_right
  for _ in 0..40 {
    tab.click("Skip")
    expect saved_in(tab).focus != :erase_word_left
  }

  tab.click("Your shortcuts")
  tab.click("Bring back: Delete the word behind")
  back_to_job(tab)
  expect job_label(tab) == "Job 41" and saved_in(tab).focus != :erase_word_left
  tab.click("Skip")
  expect saved_in(tab).focus == :erase_word_left
}

test "a job that's handed on stays so when its shortcut is brought straight back" {
  tab = open_tab("/")
  set_aside_in(tab, [:erase_word_left])
  bring_back_in(tab, :erase_word_left)
  back_to_job(tab)
  expect job_heading(tab) == "Job 1 Fix the typo in “feedingg”."
  tab.click("Skip")
  expect job_heading(tab) == "Job 2 Take out “literally”." and tab.count(css(".hint")) == 0
}

test "after a finish it goes on to the next job, and hands that on if it's due to the shortcut" {
  tab = open_tab("/")
  press_times(tab, "backspace", 10)
  if each(false, true) { tab.press("escape") }
  set_aside_in(tab, [:word_right])
  expect tab.texts(css("h1")) == ["You’re using 0 of 16 shortcuts."]
  back_to_job(tab)

  // Ctrl+Backspace is more urgent than End, but has just had a job.
  expect tab.texts(css("hgroup, .count")) == ["Job 2 Add the missing period.", "0 keystrokes"]
  expect saved_in(tab).focus == :line_end and saved_in(tab).jobs_done == 1
}

test "either button starts an unfinished job over, with a hint that goes by what's set aside" {
  tab = open_with(at_job_six())
  expect tab.texts(css(".hint .caps")) == ["Shift Home", "Ctrl ←"]
  press_times(tab, "left", 2)
  set_aside_in(tab, [:word_left])
  back_to_job(tab)
  expect tab.texts(css("hgroup p, .count, .hint .caps")) == ["Job 6", "0 keystrokes", "Shift Home"]

  press_times(tab, "left", 2)
  tab.click("Your shortcuts")
  tab.click("Bring back: Jump a word back")
  back_to_job(tab)
  expect tab.texts(css("hgroup p, .count, .hint .caps"))
    == ["Job 6", "0 keystrokes", "Shift Home", "Ctrl ←"]
}

test "a proofread starts over with the same slips, and the choice holds for both keyboards" {
  tab = open_with(Progress { is_proofread: true })
  memo = tab.texts(css("hgroup, #editor, .count"))
  tab.press("delete")
  set_aside_in(tab, [:erase_word_left])
  tab.click("Mac")
  expect tab.texts(css("h1")) == ["You’re using 0 of 16 shortcuts."]
  back_to_job(tab)
  expect tab.texts(css("hgroup, #editor, .count")) == memo
}

test "with one of four set aside, job 5 is a single change" {
  tab = open_with(before_job_five(4))
  set_aside_in(tab, [:word_right])
  expect tab.texts(css("h1")) == ["You’re using 3 of 16 shortcuts."]
  back_to_job(tab)
  expect job_label(tab) == "Job 4"
  tab.click("Skip")
  expect job_label(tab) == "Job 5" and not is_proofreading(tab)
}

test "a hint promises nothing where its shortcut saves nothing without those that are set aside" {
  var earlier = Progress { focus: :select_word_left, set_aside: home_and_end + [:select_down] }
  earlier.tallies[:select_word_left] = Tally { overlooked: 1, misses: 1 }
  expect open_with(earlier).texts(css(".hint p")) == ["Ctrl Shift ←", "Select a word back."]
}

test "an interruption takes a mumble's place only while she keeps the shortcut that goes with it" {
  tab = open_tab("/")
  set_aside_in(tab, [:select_line_start, :select_line_end])
  ask_to_practice(tab, :select_word_left)
  expect job_heading(tab) == "Job 2 Cut the interruption."
  expect tab.has_text(css(".subject"), "Friday's fridge clean")
  expect tab.texts(css(".hint p"))[1..] == [
    "Select a word back. It saves 7 keystrokes in this job.",
    "You’ll also need Shift ↓ to select a line down.",
  ]

  set_aside_in(tab, [:select_down])
  back_to_job(tab)
  expect job_heading(tab) == "Job 2 Cut the mumbling."
  expect tab.has_text(css(".subject"), "Friday's fridge clean")
  expect tab.texts(css(".hint p"))[1..] == [
    "Select a word back. It saves 3 keystrokes in this job.",
    "You’ll also need Ctrl Shift End to select to the very end.",
  ]
}

test "with no Home or End, selecting a word saves something in every memo, and gets its lesson" {
  set_time_limit(120s)
  (shortcut, layout) = (each(Shortcut.select_word_left, :select_word_right), each(Keyboard.all))
  tab = open_tab("/")
  tab.click(layout.label)
  set_aside_in(tab, home_and_end)
  caps = chord_for(shortcut.keystroke, layout).caps(layout).join(" ")
  var subjects = Set<Text>()
  for _ in memos {
    tab.click("Practice: {shortcut.title}")
    expect tab.has_text(css(".hint"), "{shortcut.title}. It saves")
    subjects.add(tab.texts(css(".subject"))[0])
    finish_plainly(round_due(saved_in(tab), layout).attempt.job, tab)
    expect tab.texts(css(".shortest .caps")).has(caps)
      and tab.texts(css(".lessons .caps")).has(caps)
    tab.click("Your shortcuts")
  }

  expect subjects.size == 16
}

test "with no Home or End, each of the other nine saves something when all of them are in use" {
  set_time_limit(120s)
  kept = Shortcut.all.filter(it => not home_and_end.has(it))
  (shortcut, layout) = (each(kept), each(Keyboard.all))
  tallies = Map.of(kept, it => (it, Tally { used: 1 }))
  tab = open_with(Progress { tallies, set_aside: home_and_end })
  tab.click(layout.label)
  for _ in memos {
    tab.click("Your shortcuts")
    tab.click("Practice: {shortcut.title}")
    expect tab.has_text(css(".hint"), "{shortcut.title}. It saves")
  }
}
