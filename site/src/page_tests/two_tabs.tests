// Two tabs that share her progress.
import random
import test_tabs { BrowserTab, css, open_tab, wait }
import ../display/chords { chord_for }
import ../jobs/drills { drill_for }
import ../jobs/goal { Goal }
import ../jobs/proofreads { proofread_for }
import ../jobs/round { round_due }
import ../rules/job { Job }
import ../rules/keys { Keyboard }
import ../rules/progress { JobId, Progress, Tally }
import ../rules/shortcut { Shortcut }
import ../steps {
  ask_for_proofread, at_job_six, before_job_five, bring_back_in, is_proofreading, job_label,
  open_with, press_times, saved_in, set_aside_in,
}
import ./walk { Step, go_on, one_of, open_job, other_than, take_step }

with test_tabs

test "two tabs that work on the same job at once count it once" {
  (first, second) = (open_tab("/"), open_tab("/"))
  for _ in 0..10 {
    first.press("backspace")
    second.press("backspace")
  }

  expect saved_in(second).jobs_done == 1
    and saved_in(second).tally(:erase_word_left).overlooked == 1
  wait(1s)
  first.click("Next job")
  first.click("Skip")
  second.click("Next job")
  expect job_label(first) == "Job 3" and job_label(second) == "Job 3"
}

test "a job that another tab has skipped is done just for practice, and only later done again" {
  (first, second) = (open_tab("/"), open_tab("/"))
  first.click("Skip")
  after_skip = saved_in(first)
  press_times(second, "backspace", 10)
  expect job_label(second) == "Job 1 done, just for practice"
  second.press("escape")
  press_times(second, "backspace", 10)
  expect job_label(second) == "Job 1 done again, just for practice"
  expect saved_in(second) == after_skip
}

test "a proofread that one tab ends doesn't come back, though the other had asked to practice" {
  first = open_with(before_job_five(4))
  second = open_tab("/")
  second.click("Skip")
  wait(1s)
  first.click("Your shortcuts")
  first.click("Practice: Select a word back")
  wait(1s)
  expect is_proofreading(second) and second.has_text(css(".subject"), "The printer")
  ask_for_proofread(second)
  expect job_label(second) == "Job 6" and second.has_text(css(".subject"), "Friday's fridge clean")
  expect saved_in(second).tally(:select_word_left).last_job is none
}

test "a verdict goes by what's set aside when the job ends, though another tab has just chosen it" {
  (first, second) = (open_tab("/"), open_tab("/"))
  press_times(first, "backspace", 9)
  set_aside_in(second, [:erase_word_left, :erase_word_right])
  if each(false, true) { wait(1s) }
  first.press("backspace")
  expect first.texts(css("h1")) == ["10 keystrokes. It can be done in 2."]
  expect first.texts(css(".lessons .caps, .lessons p"))
    == ["Ctrl Shift ←", "Doing without it costs 8 keystrokes."]
  expect saved_in(first).tally(:erase_word_left) == Tally {} and saved_in(first).jobs_done == 1
}

test "changing keyboards doesn't set a job afresh for a shortcut that another tab has set aside" {
  (first, second) = (open_tab("/"), open_tab("/"))
  set_aside_in(second, [:erase_word_left])
  wait(1s)
  first.click("Mac")
  expect first.texts(css("hgroup")) == ["Job 1 Fix the typo in “feedingg”."]
}

test "a hint goes when another tab sets aside a shortcut that it names, and her keys stay" {
  first = open_with(at_job_six())
  press_times(first, "left", 2)
  (shortcut, is_named) =
    each((Shortcut.select_line_start, true), (Shortcut.word_left, true), (Shortcut.line_end, false))
  set_aside_in(open_tab("/"), [shortcut])
  wait(1s)
  expect (first.count(css(".hint, .hinted")) == 0) == is_named
  expect first.texts(css("hgroup p, .count")) == ["Job 6", "2 keystrokes"]
}

test "a shortcut that another tab sets aside isn't said to be coming back, or shown on a second go" {
  first = open_tab("/")
  press_times(first, "backspace", 10)
  set_aside_in(open_tab("/"), [:erase_word_left])
  wait(1s)
  expect first.count(css(".lessons li")) == 1 and first.count(css(".lessons .badge")) == 0
  first.press("escape")
  expect first.count(css(".hint, .hinted")) == 0
}

test "the short way goes while another tab has its shortcut set aside, and then comes back" {
  first = open_tab("/")
  press_times(first, "backspace", 10)
  first.press("escape")
  expect first.texts(css(".hint")) == ["The short way Ctrl Backspace"]
  second = open_tab("/")
  set_aside_in(second, [:erase_word_left])
  wait(1s)
  expect first.count(css(".hint")) == 0
  bring_back_in(second, :erase_word_left)
  wait(1s)
  expect first.texts(css(".hint")) == ["The short way Ctrl Backspace"]
  expect job_label(first) == "Job 1"
}

test "whatever two tabs set aside and bring back, none of those is hinted at or overlooked" {
  set_time_limit(120s)
  var rng = random.new(each(0..4))
  slipping = Map.of(Shortcut.all, shortcut => (shortcut, Tally { overlooked: 2, misses: 2 }))
  tabs = [open_with(Progress { tallies: slipping }), open_tab("/")]
  var rounds = List.filled(2, round_due(saved_in(tabs[0]), :windows))
  for _ in 0..16 {
    which = rng.below(2)
    (tab, before) = (tabs[which], saved_in(tabs[which]))
    bring_back = before.set_aside.first().map(it => Step.bring_back(it))
    steps: List<Step?> = [:set_aside(before.focus), bring_back, :go_on, :finish]
    step = one_of(steps, edit rng) else continue
    take_step(tab, step, () => rounds[which].attempt.job)
    lessons = tab.texts(css(".lessons strong"))
    expect before.set_aside.all(it => not lessons.has("{it.title}"))
    if step == :finish { go_on(tab) } else { open_job(tab) }

    wait(100ms)
    after = saved_in(tab)
    rounds[which] = if step is :set_aside(_) | :bring_back(_) {
      rounds[which].after_choices(after, :windows)
    } else {
      round_due(after, :windows)
    }

    for shortcut in after.set_aside {
      expect after.tally(shortcut).overlooked == before.tally(shortcut).overlooked
      expect after.tally(shortcut).last_job == before.tally(shortcut).last_job
      caps = chord_for(shortcut.keystroke, :windows).caps(:windows).join(" ")
      for either in tabs { expect not either.texts(css(".hint .caps")).has(caps) }
    }
  }
}

// A model of one tab. `heading` is what follows the job's number, and is empty except in a replay.
data Sitting { id: JobId, variant: Size, job: Job, has_finished: Bool = false, heading: Text = "" }

fn Sitting.new(now: Progress, layout: Keyboard) -> Sitting {
  Sitting { id: now.job_due(), variant: now.variant(), job: round_due(now, layout).attempt.job }
}

fn Sitting.check(edit self, step: Step, tab: BrowserTab) {
  before = saved_in(tab)
  take_step(tab, step, () => @job)
  after = saved_in(tab)

  is_current = before.job_number == @id.number
  is_finishing = step == :finish and @heading.is_empty()
  match step {
    :finish => if is_finishing {
      @heading = match (is_current, @has_finished) {
        (true, _) => " done"
        (false, false) => " done, just for practice"
        (false, true) => " done again, just for practice"
      }

      @has_finished = true
    }
    :start_over => @heading = ""
    :go_on | :proofread => self = Sitting(after, @job.start.keyboard)
    :choose(layout) if @has_finished => self = Sitting(before, layout)
    :choose(layout) => @job = match @id.kind {
      :single_change(shortcut) =>
        drill_for(Goal(shortcut, before.known(), []), layout, @variant).job
      :proofread => proofread_for(layout, @variant)
    }
    else => panic("this walk has no such step")
  }

  if step == :proofread { expect is_proofreading(tab) }
  is_counted = is_current and is_finishing
  is_moving_on = is_counted or (is_current and step is :go_on | :proofread)
  expect job_label(tab) == "Job {@id.number + 1}{@heading}"
  if @heading.is_empty() { expect tab.has_text(css(".subject"), @job.subject) }
  expect after.jobs_done - before.jobs_done == if is_counted { 1 } else { 0 }
  expect after.job_number - before.job_number == if is_moving_on { 1 } else { 0 }
}

test "whatever she does in two tabs, a new job counts, and each finish is headed truly" {
  set_time_limit(120s)
  var rng = random.new(each(0..8))
  tabs = [open_with(Progress {}), open_tab("/")]
  var sittings = List.filled(2, Sitting(Progress {}, :windows))
  for _ in 0..25 {
    which = rng.below(2)
    other = other_than(sittings[which].job.start.keyboard)
    steps: List<Step> = [:finish, :start_over, :go_on, :choose(other), :proofread]
    sittings[which].check(one_of(steps, edit rng), tabs[which])
    wait(100ms)
  }
}
