import json
import random
import test_tabs { BrowserTab, css, open_blank_tab, open_tab, wait }
import ./display/chords { chord_for }
import ./jobs/drills { drill_for }
import ./jobs/memos { memos }
import ./jobs/proofreads { proofread_for }
import ./rules/helpers { home_and_end }
import ./rules/job { Job }
import ./rules/progress { JobId, Tally }
import ./rules/search { shortest_route }
import ./rules/shortcut { plain_keys }
import ./steps {
  ask_for_proofread, back_to_job, job_heading, job_label, open_with, press_times, put_aside_in,
}

with test_tabs

fn saved_in(tab: BrowserTab) -> Progress {
  json.decode<Progress>(tab.stored(:local, "progress") else panic("nothing is saved"))
}

test "an overlooked shortcut comes back in a new job, with a hint, until she uses it" {
  tab = open_tab("/")
  expect tab.count(css(".hint")) == 0
  press_times(tab, "backspace", 10)
  expect tab.texts(css(".lessons .badge")) == ["It’ll be back"]
  tab.click("Next job")
  expect tab.count(css(".hint")) == 0
  tab.click("Skip")

  expect tab.texts(css("h1")) == ["One “appreciate” is plenty."]
  expect tab.texts(css(".hint p"))
    == ["Ctrl Backspace", "Delete the word behind. It saves 10 keystrokes in this job."]
  press_times(tab, "backspace", 11)
  expect tab.texts(css(".lessons .badge")) == ["Missed 2 times running"]
  tab.click("Next job")
  tab.click("Skip")

  expect tab.texts(css("h1")) == ["Take out “definitely”."]
  tab.press("ctrl+backspace")
  tab.click("Next job")
  for _ in 0..3 {
    expect tab.count(css(".hint")) == 0
    tab.click("Skip")
  }
}

test "a shortcut that keeps slipping gets a new job when it comes back, and not the same one" {
  // With ten that keep slipping, each comes back at every 15th job.
  var earlier = Progress { focus: :select_all, job_number: 1 }
  for shortcut in Shortcut.all[..10] {
    earlier.tallies[shortcut] = Tally { overlooked: 2, misses: 2, last_job: 0 }
  }

  tab = open_with(earlier)
  first = tab.texts(css("#editor"))
  for _ in 0..15 { tab.click("Skip") }
  expect tab.texts(css(".hint .chord")) == ["Ctrl A"]
  expect tab.texts(css("#editor")) != first
}

test "changing keyboards keeps the memo of a job that has come back" {
  var earlier = Progress { job_number: 2 }
  earlier.tallies[:erase_word_left] = Tally { last_job: 0, last_variant: 0 }
  tab = open_with(earlier)
  expect tab.has_text(css(".subject"), "Software update")
  tab.click("Mac")
  expect tab.has_text(css(".subject"), "Software update")
}

test "progress that was saved with no variants keeps its job and its counts" {
  tab = open_blank_tab()
  tally = `{"used":0,"overlooked":1,"misses":1,"keystrokes_lost":9,"last_job":0}`
  tab.store(:local, "progress", `{"job_number":2,"tallies":[["erase_word_left",` + tally + `]]}`)
  tab.visit("/")
  expect tab.texts(css("h1")) == ["Take out “absolutely”."]
  press_times(tab, "backspace", 11)
  expect saved_in(tab).tally(:erase_word_left)
    == Tally { overlooked: 2, misses: 2, keystrokes_lost: 19, last_job: 2, last_variant: 2 }
}

test "a hint lights its caps, and its saving allows for the shortcuts that she uses" {
  var earlier = Progress { focus: :select_line_end }
  earlier.tallies[:select_line_end] = Tally { overlooked: 1, misses: 1 }
  earlier.tallies[:erase_word_right] = Tally { used: 1 }
  tab = open_with(earlier)
  expect tab.has_text(css(".hint"), "It saves 6 keystrokes in this job.")
  expect tab.texts(css(".hinted")) == ["Shift", "Shift", "End"]
}

test "a hint names the other shortcut that its saving depends on, unless she uses it already" {
  // The caret is before the mumble, so selecting a word back only helps after Shift+End.
  var earlier = Progress { focus: :select_word_left, job_number: 36 }
  earlier.tallies[:select_word_left] = Tally { overlooked: 1, misses: 1 }
  tab = open_with(earlier)
  expect tab.has_text(css(".hint"), "It saves 8 keystrokes in this job.")
  expect tab.texts(css(".hint .caps")) == ["Ctrl Shift ←", "Shift End"]

  earlier.tallies[:select_line_end] = Tally { used: 1 }
  expect open_with(earlier).texts(css(".hint .caps")) == ["Ctrl Shift ←"]
}

test "a job of over six keystrokes is set, hinted at and reviewed like any other" {
  var earlier = Progress { focus: :select_line_start, job_number: 3 }
  earlier.tallies[:select_line_start] = Tally { overlooked: 1, misses: 1 }
  for shortcut in Shortcut.all[..4] { earlier.tallies[shortcut] = Tally { used: 1 } }
  tab = open_with(earlier)
  expect job_label(tab) == "Job 4" and tab.has_text(css(".subject"), "Fire drill")
  expect tab.has_text(css(".hint"), "It saves 6 keystrokes in this job.")
  press_times(tab, "right", 2)
  press_times(tab, "delete", 18)
  expect tab.texts(css("h1")) == ["20 keystrokes. It can be done in 7."]
  expect tab.texts(css(".lessons strong")).has("Select to the start of the line")
}

test "a second go at a job isn't counted, and doesn't skip the next" {
  tab = open_tab("/")
  press_times(tab, "backspace", 10)
  after_first = saved_in(tab)
  tab.press("escape")
  press_times(tab, "backspace", 10)
  expect job_label(tab) == "Job 1 done again, just for practice"
  tab.press("escape")
  tab.click("Skip")
  expect job_label(tab) == "Job 2" and saved_in(tab) == after_first
}

test "the next job is the same whether she goes on at once, waits or reloads" {
  tab = open_tab("/")
  tab.press("ctrl+backspace")
  wait(each(0s, 5s))
  if each(false, true) { tab.reload() } else { tab.press("enter") }
  expect job_label(tab) == "Job 2"
  expect tab.texts(css("h1")) == ["Give “collect” its first letter back."]
}

test "a held Enter opens the next job, and types nothing in it" {
  tab = open_tab("/")
  tab.press("ctrl+backspace")
  tab.key_down("enter")
  for _ in 0..3 { tab.key_repeat("enter") }
  expect job_label(tab) == "Job 2" and tab.texts(css(".count")) == ["0 keystrokes"]
}

test "keys that run on past the end of a job change nothing" {
  tab = open_tab("/")
  press_times(tab, "backspace", 13)
  tab.press("space")
  expect tab.texts(css("h1")) == ["10 keystrokes. It can be done in 1."]
}

test "two tabs that work on the same job at once count it once" {
  (first, second) = (open_tab("/"), open_tab("/"))
  for _ in 0..10 {
    first.press("backspace")
    second.press("backspace")
  }

  expect saved_in(second).jobs_done == 1
    and saved_in(second).tally(:erase_word_left).overlooked == 1
  wait(1s)
  first.click("Next job")
  first.click("Skip")
  second.click("Next job")
  expect job_label(first) == "Job 3" and job_label(second) == "Job 3"
}

test "the page works when its saved progress is damaged, or nothing can be saved" {
  tab = open_blank_tab()
  tab.store(:local, "progress", `{"job_number":-4}`)
  tab.set_storage_full(each(false, true))
  tab.visit("/")
  tab.press("ctrl+backspace")
  tab.click("Next job")
  expect job_label(tab) == "Job 2"
}

test "a shortcut that she undid and gave up on keeps its misses, and gets no tick" {
  var earlier = Progress {}
  earlier.tallies[:erase_word_left] = Tally { overlooked: 2, misses: 2, keystrokes_lost: 18 }
  tab = open_with(earlier)
  for key in ["left", "ctrl+backspace", "ctrl+z", "right"] { tab.press(key) }
  press_times(tab, "backspace", 10)
  expect tab.texts(css("h1")) == ["14 keystrokes. It can be done in 1."]
  expect saved_in(tab).tally(:erase_word_left)
    == Tally { overlooked: 2, misses: 2, keystrokes_lost: 18, last_job: 0, last_variant: 0 }
  expect tab.count(css(".lessons li, .used li")) == 0
  expect tab.texts(css(".notes h2, .wasted li"))
    == ["What made no difference", "Ctrl Backspace Delete the word behind"]
}

test "a hint and its lesson give the saving that she'd really see, whatever tricks there are" {
  // Enter, Shift+↑ and Backspace would do this job too.
  var earlier = Progress { focus: :select_line_start, job_number: 56 }
  earlier.tallies[:select_line_start] = Tally { overlooked: 2, misses: 2 }
  earlier.tallies[:select_up] = Tally { used: 1 }
  tab = open_with(earlier)
  expect job_label(tab) == "Job 57" and tab.has_text(css(".subject"), "The thermostat")
  expect tab.has_text(css("#editor"), "Not to nag, but: The thermostat is staying")
  expect tab.texts(css(".hint p"))
    == ["Shift Home", "Select to the start of the line. It saves 15 keystrokes in this job."]
  press_times(tab, "backspace", 17)
  expect tab.texts(css(".lessons p")) == ["Doing without it costs 15 keystrokes."]
}

test "changing keyboards after a finish goes on to the next job, which counts" {
  tab = open_tab("/")
  press_times(tab, "backspace", 10)
  if each(false, true) { tab.press("escape") }
  tab.click("Mac")
  expect job_label(tab) == "Job 2" and tab.attribute("Mac", "aria-pressed") == "true"
  expect tab.texts(css("h1")) == ["Fix the typo in “unlabeledd”."]
  press_times(tab, "right", 18)
  tab.press("delete")
  expect job_label(tab) == "Job 2 done" and saved_in(tab).jobs_done == 2
  expect tab.has_text(css(".shortest .tape"), "Option")
}

test "a job that another tab has skipped is done just for practice, and only later done again" {
  (first, second) = (open_tab("/"), open_tab("/"))
  first.click("Skip")
  after_skip = saved_in(first)
  press_times(second, "backspace", 10)
  expect job_label(second) == "Job 1 done, just for practice"
  second.press("escape")
  press_times(second, "backspace", 10)
  expect job_label(second) == "Job 1 done again, just for practice"
  expect saved_in(second) == after_skip
}

// She uses this many shortcuts, and Shift+Home alone keeps slipping. Job 4 is for Shift+Home.
fn before_job_five(in_use: Size) -> Progress {
  var earlier = Progress { job_number: 3, focus: :select_line_start }
  earlier.tallies[:select_line_start] = Tally { overlooked: 2, misses: 2 }
  for shortcut in Shortcut.all[..in_use] { earlier.tallies[shortcut] = Tally { used: 1 } }
  earlier
}

fn is_proofreading(tab: BrowserTab) -> Bool { tab.texts(css("h1")) == ["Proofread this memo."] }

test "job 5 is a proofread with no hint, whatever the keyboard, and then the turns go on" {
  tab = open_with(before_job_five(4))
  tab.click("Skip")
  expect job_label(tab) == "Job 5" and is_proofreading(tab)
  expect tab.count(css(".hint, .hinted")) == 0 and tab.is_visible("0 of 3 corrected")
  memo = tab.texts(css(".subject, #editor, .target"))
  tab.reload()
  expect tab.texts(css(".subject, #editor, .target")) == memo
  tab.click("Mac")
  expect job_label(tab) == "Job 5" and tab.texts(css(".subject, #editor, .target")) == memo
  tab.click("Skip")
  expect job_label(tab) == "Job 6" and tab.has_text(css(".hint"), "Select to the start of the line")
}

test "job 5 is a single change with only three shortcuts in use, or if she asks to practice" {
  is_asking = each(false, true)
  tab = open_with(before_job_five(if is_asking { 4 } else { 3 }))
  if is_asking {
    tab.click("Your shortcuts")
    tab.click("Practice: Select a word back")
  } else {
    tab.click("Skip")
  }

  tab.reload()
  expect job_label(tab) == "Job 5" and not is_proofreading(tab)
  expect tab.count(css(".corrected")) == 0 and saved_in(tab).proofreads == 0
}

test "a job 5 that was saved before there were proofreads stays as it was" {
  tab = open_blank_tab()
  tallies = Shortcut.all[..4].map(shortcut => `["` + shortcut.name + `",{"used":1}]`).join(",")
  tab.store(:local, "progress", `{"job_number":4,"focus":"top","tallies":[` + tallies + `]}`)
  tab.visit("/")
  expect job_label(tab) == "Job 5"
    and tab.texts(css("h1")) == ["Start the sentence with a capital."]
  tab.click("Your shortcuts")
  expect tab.texts(css("h1")) == ["You’re using 4 of 17 shortcuts."]
}

test "she can ask for a proofread at any time, and gets a new memo each time" {
  tab = open_tab("/")
  ask_for_proofread(tab)
  expect job_label(tab) == "Job 2" and is_proofreading(tab) and tab.is_focused("Practice editor")
  expect tab.has_text(css(".subject"), "The printer") and tab.count(css(".hint, .hinted")) == 0
  ask_for_proofread(tab)
  tab.reload()
  expect job_label(tab) == "Job 3" and tab.has_text(css(".subject"), "Friday's fridge clean")
}

test "the count of corrections goes up and down, and a spoiled line keeps the job going" {
  tab = open_with(Progress { is_proofread: true })
  expect tab.texts(css("#editor .wrong")) == ["upstairs", "(Or so I am told.)", "As I said, twice:"]
  for key in ["ctrl+right", "ctrl+delete"] { tab.press(key) }
  expect tab.texts(css(".corrected")) == ["1 of 3 corrected"]
  tab.press("ctrl+z")
  expect tab.texts(css(".corrected")) == ["0 of 3 corrected"]
  for key in ["ctrl+delete", "ctrl+end", "x", "up", "home"] { tab.press(key) }
  press_times(tab, "delete", 18)
  tab.press("left")
  press_times(tab, "backspace", 19)
  expect tab.texts(css(".corrected")) == ["3 of 3 corrected, but something else is wrong."]
  for key in ["ctrl+end", "backspace"] { tab.press(key) }
  expect job_label(tab) == "Job 1 done" and saved_in(tab).jobs_done == 1
}

test "a proofread that one tab ends doesn't come back, though the other had asked to practice" {
  first = open_with(before_job_five(4))
  second = open_tab("/")
  second.click("Skip")
  wait(1s)
  first.click("Your shortcuts")
  first.click("Practice: Select a word back")
  wait(1s)
  expect is_proofreading(second) and second.has_text(css(".subject"), "The printer")
  ask_for_proofread(second)
  expect job_label(second) == "Job 6" and second.has_text(css(".subject"), "Friday's fridge clean")
  expect saved_in(second).tally(:select_word_left).last_job is none
}

test "job 1 goes to the next shortcut, and the one that's set aside waits until it's back" {
  set_time_limit(120s)
  tab = open_tab("/")
  put_aside_in(tab, [:erase_word_left])
  expect tab.texts(css("h1")) == ["You’re using 0 of 16 shortcuts."]
  back_to_job(tab)
  handed_on = tab.texts(css("hgroup, #editor"))
  expect handed_on[0] == "Job 1 Fix the typo in “feedingg”."
  tab.reload()
  expect tab.texts(css("hgroup, #editor")) == handed_on and saved_in(tab).focus == :word_right
  for _ in 0..40 {
    tab.click("Skip")
    expect saved_in(tab).focus != :erase_word_left
  }

  tab.click("Your shortcuts")
  tab.click("Bring back: Delete the word behind")
  back_to_job(tab)
  expect job_label(tab) == "Job 41" and saved_in(tab).focus != :erase_word_left
  tab.click("Skip")
  expect saved_in(tab).focus == :erase_word_left
}

// Job 6 is for Shift+Home, and its hint says that she'll also need Ctrl+←.
fn at_job_six() -> Progress {
  var earlier = Progress { job_number: 5, focus: :select_line_start }
  earlier.tallies[:select_line_start] = Tally { overlooked: 1, misses: 1 }
  for shortcut in [Shortcut.top, :bottom, :select_up, :select_down] {
    earlier.tallies[shortcut] = Tally { used: 1 }
  }

  earlier
}

test "either button starts an unfinished job over, with a hint that goes by what's set aside" {
  tab = open_with(at_job_six())
  expect tab.texts(css(".hint .caps")) == ["Shift Home", "Ctrl ←"]
  press_times(tab, "left", 2)
  put_aside_in(tab, [:word_left])
  back_to_job(tab)
  expect tab.texts(css("hgroup p, .count, .hint .caps")) == ["Job 6", "0 keystrokes", "Shift Home"]

  press_times(tab, "left", 2)
  tab.click("Your shortcuts")
  tab.click("Bring back: Jump a word back")
  back_to_job(tab)
  expect tab.texts(css("hgroup p, .count, .hint .caps"))
    == ["Job 6", "0 keystrokes", "Shift Home", "Ctrl ←"]
}

test "after a finish it goes on to the next job, and hands that on if it's due to the shortcut" {
  tab = open_tab("/")
  press_times(tab, "backspace", 10)
  if each(false, true) { tab.press("escape") }
  put_aside_in(tab, [:word_right])
  expect tab.texts(css("h1")) == ["You’re using 0 of 16 shortcuts."]
  back_to_job(tab)

  // Ctrl+Backspace is more urgent than End, but has just had a job.
  expect tab.texts(css("hgroup, .count")) == ["Job 2 Add the missing period.", "0 keystrokes"]
  expect saved_in(tab).focus == :line_end and saved_in(tab).jobs_done == 1
}

test "with one of four set aside, job 5 is a single change" {
  tab = open_with(before_job_five(4))
  put_aside_in(tab, [:word_right])
  expect tab.texts(css("h1")) == ["You’re using 3 of 16 shortcuts."]
  back_to_job(tab)
  expect job_label(tab) == "Job 4"
  tab.click("Skip")
  expect job_label(tab) == "Job 5" and not is_proofreading(tab)
}

test "a proofread starts over with the same slips, and the choice holds for both keyboards" {
  tab = open_with(Progress { is_proofread: true })
  memo = tab.texts(css("hgroup, #editor, .count"))
  tab.press("delete")
  put_aside_in(tab, [:erase_word_left])
  tab.click("Mac")
  expect tab.texts(css("h1")) == ["You’re using 0 of 16 shortcuts."]
  back_to_job(tab)
  expect tab.texts(css("hgroup, #editor, .count")) == memo
}

test "a verdict goes by what's set aside when the job ends, though another tab has just chosen it" {
  (first, second) = (open_tab("/"), open_tab("/"))
  press_times(first, "backspace", 9)
  put_aside_in(second, [:erase_word_left, :erase_word_right])
  if each(false, true) { wait(1s) }
  first.press("backspace")
  expect first.texts(css("h1")) == ["10 keystrokes. It can be done in 2."]
  expect first.texts(css(".lessons .caps, .lessons p"))
    == ["Ctrl Shift ←", "Doing without it costs 8 keystrokes."]
  expect saved_in(first).tally(:erase_word_left) == Tally {} and saved_in(first).jobs_done == 1
}

test "changing keyboards doesn't set a job afresh for a shortcut that another tab has set aside" {
  (first, second) = (open_tab("/"), open_tab("/"))
  put_aside_in(second, [:erase_word_left])
  wait(1s)
  first.click("Mac")
  expect first.texts(css("hgroup")) == ["Job 1 Fix the typo in “feedingg”."]
}

test "a hint goes when another tab sets aside a shortcut that it names, and her keys stay" {
  first = open_with(at_job_six())
  press_times(first, "left", 2)
  (shortcut, is_named) =
    each((Shortcut.select_line_start, true), (Shortcut.word_left, true), (Shortcut.line_end, false))
  put_aside_in(open_tab("/"), [shortcut])
  wait(1s)
  expect (first.count(css(".hint, .hinted")) == 0) == is_named
  expect first.texts(css("hgroup p, .count")) == ["Job 6", "2 keystrokes"]
}

test "so does the short way beside a second go, and an old lesson isn't said to be coming back" {
  first = open_tab("/")
  press_times(first, "backspace", 10)
  put_aside_in(open_tab("/"), [:erase_word_left])
  wait(1s)
  expect first.count(css(".lessons li")) == 1 and first.count(css(".lessons .badge")) == 0
  first.press("escape")
  expect first.count(css(".hint, .hinted")) == 0
}

test "a hint promises nothing where its shortcut saves nothing without those that are set aside" {
  var earlier = Progress { focus: :select_word_left, set_aside: home_and_end + [:select_down] }
  earlier.tallies[:select_word_left] = Tally { overlooked: 1, misses: 1 }
  expect open_with(earlier).texts(css(".hint p")) == ["Ctrl Shift ←", "Select a word back."]
}

fn finish_plainly(job: Job, tab: BrowserTab) {
  route = shortest_route(job, plain_keys, 200) else panic("plain keys can do it")
  for key in route { tab.press(chord_for(key, job.start.keyboard).key) }
}

test "with no Home or End, selecting a word saves something in every memo, and gets its lesson" {
  set_time_limit(120s)
  (shortcut, layout) = (each(Shortcut.select_word_left, :select_word_right), each(Keyboard.all))
  tab = open_tab("/")
  tab.click(layout.label)
  put_aside_in(tab, home_and_end)
  caps = chord_for(shortcut.keystroke, layout).caps(layout).join(" ")
  var subjects = Set<Text>()
  for _ in memos {
    tab.click("Practice: {shortcut.title}")
    expect tab.has_text(css(".hint"), "{shortcut.title}. It saves")
    subjects.add(tab.texts(css(".subject"))[0])
    finish_plainly(round_due(saved_in(tab), layout).attempt.job, tab)
    expect tab.texts(css(".shortest .caps")).has(caps)
      and tab.texts(css(".lessons .caps")).has(caps)
    tab.click("Your shortcuts")
  }

  expect subjects.size == 16
}

test "so does each of the nine that are left, when all of them are in use" {
  set_time_limit(120s)
  kept = Shortcut.all.filter(it => not home_and_end.has(it))
  (shortcut, layout) = (each(kept), each(Keyboard.all))
  tallies = Map.of(kept, it => (it, Tally { used: 1 }))
  tab = open_with(Progress { tallies, set_aside: home_and_end })
  tab.click(layout.label)
  for _ in memos {
    tab.click("Your shortcuts")
    tab.click("Practice: {shortcut.title}")
    expect tab.has_text(css(".hint"), "{shortcut.title}. It saves")
  }
}

test "whatever two tabs set aside and bring back, none of those is hinted at or overlooked" {
  set_time_limit(120s)
  var rng = random.new(each(0..4))
  slipping = Map.of(Shortcut.all, shortcut => (shortcut, Tally { overlooked: 2, misses: 2 }))
  tabs = [open_with(Progress { tallies: slipping }), open_tab("/")]
  var rounds = List.filled(2, round_due(saved_in(tabs[0]), :windows))
  for _ in 0..16 {
    (which, step) = (rng.below(2), rng.below(4))
    tab = tabs[which]
    before = saved_in(tab)
    match step {
      0 => put_aside_in(tab, [before.focus])
      1 => {
        shortcut = before.set_aside.first() else continue
        tab.click("Your shortcuts")
        tab.click("Bring back: {shortcut.title}")
      }
      2 => tab.click("Skip")
      else => {
        finish_plainly(rounds[which].attempt.job, tab)
        lessons = tab.texts(css(".lessons strong"))
        expect before.set_aside.all(it => not lessons.has("{it.title}"))
        tab.click("Next job")
      }
    }

    if step <= 1 { back_to_job(tab) }
    wait(100ms)
    after = saved_in(tab)
    rounds[which] = if step <= 1 {
      rounds[which].after_choices(after, :windows)
    } else {
      round_due(after, :windows)
    }

    for shortcut in after.set_aside {
      expect after.tally(shortcut).overlooked == before.tally(shortcut).overlooked
      expect after.tally(shortcut).last_job == before.tally(shortcut).last_job
      caps = chord_for(shortcut.keystroke, :windows).caps(:windows).join(" ")
      for either in tabs { expect not either.texts(css(".hint .caps")).has(caps) }
    }
  }
}

type Action = finish | start_over | go_on | change_keyboards | proofread

// A model of one tab. `heading` is what follows the job's number, and is empty except in a replay.
data Sitting { id: JobId, variant: Size, job: Job, has_finished: Bool = false, heading: Text = "" }

fn Sitting.new(now: Progress, layout: Keyboard) -> Sitting {
  Sitting { id: now.job_due(), variant: now.variant(), job: round_due(now, layout).attempt.job }
}

fn Sitting.act(edit self, action: Action, tab: BrowserTab) {
  before = saved_in(tab)
  layout = @job.start.keyboard
  is_current = before.job_number == @id.number
  is_finishing = action == :finish and @heading.is_empty()
  match action {
    :finish => if is_finishing {
      finish_plainly(@job, tab)
      @heading = match (is_current, @has_finished) {
        (true, _) => " done"
        (false, false) => " done, just for practice"
        (false, true) => " done again, just for practice"
      }

      @has_finished = true
    }
    :start_over => {
      tab.press("escape")
      @heading = ""
    }
    :go_on => {
      tab.click(if @heading.is_empty() { "Skip" } else { "Next job" })
      self = Sitting(saved_in(tab), layout)
    }
    :proofread => {
      ask_for_proofread(tab)
      self = Sitting(saved_in(tab), layout)
      expect is_proofreading(tab)
    }
    :change_keyboards => {
      other = if layout == :mac { Keyboard.windows } else { Keyboard.mac }
      tab.click(other.label)
      if @has_finished {
        self = Sitting(before, other)
      } else if @id.kind is :single_change(shortcut) {
        @job = drill_for(shortcut, before.known(), [], other, @variant).job
      } else {
        @job = proofread_for(other, @variant)
      }
    }
  }

  after = saved_in(tab)
  is_counted = is_current and is_finishing
  is_moving_on = is_counted or (is_current and action is :go_on | :proofread)
  expect job_label(tab) == "Job {@id.number + 1}{@heading}"
  if @heading.is_empty() { expect tab.has_text(css(".subject"), @job.subject) }
  expect after.jobs_done - before.jobs_done == if is_counted { 1 } else { 0 }
  expect after.job_number - before.job_number == if is_moving_on { 1 } else { 0 }
}

test "whatever she does in two tabs, a new job counts, and each finish is headed truly" {
  set_time_limit(120s)
  var rng = random.new(each(0..8))
  tabs = [open_with(Progress {}), open_tab("/")]
  var sittings = List.filled(2, Sitting(Progress {}, :windows))
  for _ in 0..25 {
    which = rng.below(2)
    sittings[which].act(Action.all[rng.below(Action.all.size)], tabs[which])
    wait(100ms)
  }
}

test "Practice takes the number of a job that she never saw, whose shortcut keeps its turn" {
  tab = open_tab("/")
  press_times(tab, "backspace", 10)
  put_aside_in(tab, [:select_all])
  tab.click("Practice: Jump a word back")
  expect job_heading(tab) == "Job 2 Fix the typo in “unlabeledd”."
  tab.click("Skip")
  expect job_heading(tab) == "Job 3 One “appreciate” is plenty."
  tab.click("Skip")
  expect job_heading(tab) == "Job 4 Give “sandwiches” its first letter back."
  expect saved_in(tab).focus == :word_right
}

test "once she has seen that job, Practice skips it" {
  tab = open_tab("/")
  press_times(tab, "backspace", 10)
  put_aside_in(tab, [:select_all])
  back_to_job(tab)
  expect job_heading(tab) == "Job 2 Give “collect” its first letter back."
  tab.click("Your shortcuts")
  tab.click("Practice: Jump a word back")
  expect job_label(tab) == "Job 3" and saved_in(tab).tally(:word_right).last_job == 1
}

test "a proofread that was due, but that she never saw, keeps its memo" {
  tab = open_tab("/")
  for key in ["ctrl+backspace", "enter"] { tab.press(key) }
  press_times(tab, "ctrl+right", 3)
  for key in ["c", "enter", "end", ".", "enter", "shift+end", "backspace"] { tab.press(key) }
  expect job_label(tab) == "Job 4 done" and saved_in(tab).is_proofread
  tab.click("Your shortcuts")
  tab.click(each("Set aside: Select everything", "Mac"))
  tab.click("Practice: Jump a word back")
  expect job_label(tab) == "Job 5"
  ask_for_proofread(tab)
  expect job_label(tab) == "Job 6" and tab.has_text(css(".subject"), "The printer")
}

type Errand = finish | skip | look | practice | proofread | put_aside | bring_back | switch | erase

fn is_editing(tab: BrowserTab) -> Bool { tab.count(css("#editor")) == 1 }

fn run_errand(errand: Errand, tab: BrowserTab, edit layout: Keyboard, edit rng: random.Rng) {
  now = saved_in(tab)
  any_kept = now.kept()[rng.below(now.kept().size)]
  match errand {
    :finish => if is_editing(tab) {
      tab.click("Practice editor")
      finish_plainly(round_due(now, layout).attempt.job, tab)
    }
    :skip => tab.click(if is_editing(tab) { "Skip" } else { "Next job" })
    :look => {}
    :practice => tab.click("Practice: {any_kept.title}")
    :proofread => tab.click("Proofread a memo")
    :put_aside => tab.click("Set aside: {[now.focus, any_kept][rng.below(2)].title}")
    :bring_back => if now.set_aside.last() is some(it) { tab.click("Bring back: {it.title}") }
    :switch => {
      layout = if layout == :mac { :windows } else { :mac }
      tab.click(layout.label)
    }
    :erase => {
      tab.click("Erase my progress")
      tab.click("Erase")
    }
  }
}

// A job's number, and the shortcut whose turn it is, unless it's a proofread.
fn job_due(now: Progress) -> (Size, Shortcut?) {
  (now.job_number, if now.is_proofread { none } else { some(now.focus) })
}

test "whatever she does, only a job that has been on the screen uses up a turn or a memo" {
  set_time_limit(120s)
  var rng = random.new(each(0..10)), layout = Keyboard.windows
  tab = open_with(before_job_five(8))
  var shown = Set.of([job_due(saved_in(tab))])
  for _ in 0..30 {
    (errand, before) = (Errand.all[rng.below(Errand.all.size)], saved_in(tab))
    if errand is :finish | :skip | :look { back_to_job(tab) } else { tab.click("Your shortcuts") }
    if is_editing(tab) { shown.add(job_due(before)) }
    run_errand(errand, tab, edit layout, edit rng)
    after = saved_in(tab)
    if errand == :erase {
      shown.clear()
      continue
    }

    is_used_up = shown.has(job_due(before)) and errand is :finish | :skip | :practice | :proofread
    expect after.job_number == before.job_number + if is_used_up { 1 } else { 0 }
    expect after.proofreads
      == before.proofreads + if is_used_up and before.is_proofread { 1 } else { 0 }
    for shortcut in Shortcut.all {
      (earlier, now) = (before.tally(shortcut), after.tally(shortcut))
      has_had_turn = (now.last_job, now.last_variant) != (earlier.last_job, earlier.last_variant)
      expect has_had_turn == (is_used_up and job_due(before).1 == shortcut)
    }

    if is_editing(tab) { shown.add(job_due(after)) }
  }
}

test "a job that's started over is one that she has seen, but one that's handed on or erased isn't" {
  tab = open_tab("/")
  (labels, expected) = each(
    (["Mac"].list(), "Job 2"),
    (["Set aside: Select everything"].list(), "Job 2"),
    (["Set aside: Delete the word behind"].list(), "Job 1"),
    (["Erase my progress", "Erase"].list(), "Job 1"),
  )
  tab.click("Your shortcuts")
  for label in labels { tab.click(label) }
  tab.click(each("Practice: Jump a word back", "Proofread a memo"))
  expect job_label(tab) == expected
}
