// What "Practice" and "Proofread a memo" do to the job that they replace.
import random
import test_tabs { css, open_tab }
import ../jobs/round { round_due }
import ../rules/keys { Keyboard }
import ../rules/progress { Progress }
import ../rules/shortcut { Shortcut }
import ../steps {
  ask_for_proofread, ask_to_practice, back_to_job, before_job_five, job_heading, job_label,
  open_with, press_times, saved_in, set_aside_in,
}
import ./walk { Step, is_editing, one_of, open_job, open_table, other_than, take_step }

with test_tabs

test "Practice takes the number of a job that she never saw, whose shortcut keeps its turn" {
  tab = open_tab("/")
  press_times(tab, "backspace", 10)
  set_aside_in(tab, [:select_all])
  tab.click("Practice: Jump a word back")
  expect job_heading(tab) == "Job 2 Fix the typo in “unlabeledd”."
  tab.click("Skip")
  expect job_heading(tab) == "Job 3 One “appreciate” is plenty."
  tab.click("Skip")
  expect job_heading(tab) == "Job 4 Give “sandwiches” its first letter back."
  expect saved_in(tab).focus == :word_right
}

test "once she has seen that job, Practice skips it" {
  tab = open_tab("/")
  press_times(tab, "backspace", 10)
  set_aside_in(tab, [:select_all])
  back_to_job(tab)
  expect job_heading(tab) == "Job 2 Give “collect” its first letter back."
  tab.click("Your shortcuts")
  tab.click("Practice: Jump a word back")
  expect job_label(tab) == "Job 3" and saved_in(tab).tally(:word_right).last_job == 1
}

test "a proofread that was due, but that she never saw, keeps its memo" {
  tab = open_tab("/")
  for key in ["ctrl+backspace", "enter"] { tab.press(key) }
  press_times(tab, "ctrl+right", 3)
  for key in ["c", "enter", "end", ".", "enter", "shift+end", "backspace"] { tab.press(key) }
  expect job_label(tab) == "Job 4 done" and saved_in(tab).is_proofread
  tab.click("Your shortcuts")
  tab.click(each("Set aside: Select everything", "Mac"))
  tab.click("Practice: Jump a word back")
  expect job_label(tab) == "Job 5"
  ask_for_proofread(tab)
  expect job_label(tab) == "Job 6" and tab.has_text(css(".subject"), "The printer")
}

test "a proofread that she leaves for Practice has had its memo's turn" {
  tab = open_tab("/")
  ask_for_proofread(tab)
  expect job_label(tab) == "Job 2" and tab.has_text(css(".subject"), "The printer")
  ask_to_practice(tab, :word_left)
  expect job_heading(tab) == "Job 3 Give “discuss” its first letter back."
  ask_for_proofread(tab)
  expect job_label(tab) == "Job 4" and tab.has_text(css(".subject"), "Friday's fridge clean")
}

test "a job that's started over is one that she has seen, but one that's handed on or erased isn't" {
  tab = open_tab("/")
  (labels, expected) = each(
    (["Mac"].list(), "Job 2"),
    (["Set aside: Select everything"].list(), "Job 2"),
    (["Set aside: Delete the word behind"].list(), "Job 1"),
    (["Erase my progress", "Erase"].list(), "Job 1"),
  )
  tab.click("Your shortcuts")
  for label in labels { tab.click(label) }
  tab.click(each("Practice: Jump a word back", "Proofread a memo"))
  expect job_label(tab) == expected
}

fn drawn_step(now: Progress, layout: Keyboard, edit rng: random.Rng) -> Step {
  any_kept = one_of(now.kept(), edit rng)
  steps: List<Step> = [
    :finish,
    :go_on,
    :open_job,
    :practice(any_kept),
    :proofread,
    :set_aside(one_of([now.focus, any_kept], edit rng)),
    if now.set_aside.last() is some(shortcut) { :bring_back(shortcut) } else { :open_table },
    :choose(other_than(layout)),
    :erase,
  ]
  one_of(steps, edit rng)
}

// The model's own name for a job: its number, and whose turn it is, unless it's a proofread.
fn job_due(now: Progress) -> (Size, Shortcut?) {
  (now.job_number, if now.is_proofread { none } else { some(now.focus) })
}

test "whatever she does, only a job that has been on the screen uses up a turn or a memo" {
  set_time_limit(120s)
  var rng = random.new(each(0..10)), layout = Keyboard.windows
  tab = open_with(before_job_five(8))
  var shown = Set.of([job_due(saved_in(tab))])
  for _ in 0..30 {
    before = saved_in(tab)
    step = drawn_step(before, layout, edit rng)
    if step is :finish | :go_on | :open_job { open_job(tab) } else { open_table(tab) }
    if is_editing(tab) { shown.add(job_due(before)) }
    take_step(tab, step, () => round_due(before, layout).attempt.job)
    if step is :choose(chosen) { layout = chosen }
    after = saved_in(tab)
    if step == :erase {
      shown.clear()
      continue
    }

    is_used_up = shown.has(job_due(before)) and step is :finish | :go_on | :practice(_) | :proofread
    expect after.job_number == before.job_number + if is_used_up { 1 } else { 0 }
    expect after.proofreads
      == before.proofreads + if is_used_up and before.is_proofread { 1 } else { 0 }
    for shortcut in Shortcut.all {
      (earlier, now) = (before.tally(shortcut), after.tally(shortcut))
      has_had_turn = (now.last_job, now.last_variant) != (earlier.last_job, earlier.last_variant)
      expect has_had_turn == (is_used_up and job_due(before).1 == shortcut)
    }

    if is_editing(tab) { shown.add(job_due(after)) }
  }
}
