import json
import random
import ./editor { frames_of }
import ./helpers { attempted, held, job_of, keys_for, plain_route, printer_proofread, reviewed }
import ./job { Job }
import ./keys { Keyboard, Keystroke, typing }
import ./shortcut { shortcuts_in }

fn finish(edit progress: Progress, travel: [Keystroke]) {
  review = reviewed(job_of("|see you soon", "see you soon."), travel + typing("."))
  expect progress.finish(progress.job_number, review)
}

test "a shortcut's standing follows what she does with it" {
  var progress = Progress {}
  expect progress.standing(:line_end) == :unmet
  finish(edit progress, held(:move(:right), 12))
  expect progress.standing(:line_end) == :overlooked
  finish(edit progress, held(:move(:right), 20))
  expect progress.standing(:line_end) == :keeps_slipping
  finish(edit progress, [:move(:line_end)])
  expect progress.known() == [:line_end]
  expect progress.tally(:line_end)
    == Tally { used: 1, overlooked: 2, keystrokes_lost: 22, last_job: 1, last_variant: 1 }
  expect progress.recent_scores.map(score => (score.used, score.needed))
    == [(13, 2), (21, 2), (2, 2)]
  finish(edit progress, held(:move(:right), 12))
  expect progress.known().is_empty()
}

test "only the latest scores are kept" {
  var progress = Progress {}
  for extra in 0..32 { finish(edit progress, held(:move(:right), 12 + extra)) }
  expect progress.jobs_done == 32 and progress.recent_scores.size == 30
  expect progress.recent_scores[0].used == 15
}

test "a proofread counts as one job, with one miss at most for each shortcut" {
  var progress = Progress { is_proofread: true }
  review = reviewed(printer_proofread(), keys_for(:upward))
  expect progress.finish(0, review)
  expect progress.jobs_done == 1 and progress.recent_scores == [Score { used: 42, needed: 9 }]
  expect progress.tally(:erase_word_left) == Tally { overlooked: 1, misses: 1, keystrokes_lost: 9 }
  expect progress.known() == [:line_end] and progress.focus == :erase_word_left
}

// A model of the rule, which works out what each Undo took back from how the text changed.
fn finishes_without(shortcut: Shortcut, job: Job, keys: [Keystroke]) -> Bool {
  frames = frames_of(job.start, keys)
  var done = List<Keystroke>(), undone = List<Keystroke>(), rest = List<Keystroke>()
  for at, key in keys {
    var culprit = key
    if frames[at].text != frames[at + 1].text {
      match key {
        :undo => {
          culprit = done.pop() else panic("there was nothing to undo")
          undone.push(culprit)
        }
        :redo => done.push(undone.pop() else panic("there was nothing to redo"))
        else => done.push(key)
      }
    }

    if culprit != shortcut.keystroke { rest.push(key) }
  }

  attempted(job, rest).is_done()
}

// She fumbles with three shortcuts and some other keys, and then finishes with plain ones.
fn fumbled(job: Job, edit rng: random.Rng) -> Review {
  shortcuts = List.filled_by(3, _ => Shortcut.all[rng.below(Shortcut.all.size)].keystroke)
  others: List<Keystroke> = [
    :undo, :undo, :undo, :redo, :cut_text, :paste, :move(:left), :erase(:left), :letter('x'),
  ]
  choices = shortcuts + shortcuts + others
  fumbles = List.filled_by(rng.below(12), _ => choices[rng.below(choices.size)])
  left_to_do = Job { ..job, start: attempted(job, fumbles).editor.buffer }
  reviewed(job, fumbles + plain_route(left_to_do))
}

test "whatever she presses, only a shortcut that made a difference changes its counts" (seed: u32) {
  set_time_limit(120s)
  var rng = random.new(seed)
  job = job_of("we so| do\nok", "we do\nok", Keyboard.all[rng.below(2)])
  before = Tally { used: 3, overlooked: 4, misses: 2, keystrokes_lost: 20 }
  for _ in 0..10 {
    review = fumbled(job, edit rng)
    var progress = Progress { tallies: Map.of(Shortcut.all, shortcut => (shortcut, before)) }
    expect progress.finish(0, review)
    for shortcut in shortcuts_in(review.keys) {
      now = Tally { ..progress.tally(shortcut), last_job: none, last_variant: none }
      if finishes_without(shortcut, job, review.keys) {
        expect now == before
      } else {
        expect now == Tally { ..before, used: 4, misses: 0 }
      }
    }
  }
}

test "saved progress has nothing set aside unless it says so, and can't have too much" {
  expect json.decode<Progress>(`{"job_number":2}`) == Progress { job_number: 2 }
  others = json.encode(Shortcut.all[1..].list())
  expect json.try_decode<Progress>(`{"set_aside":` + others + `}`) is none
  expect json.try_decode<Progress>(`{"set_aside":["erase_word_left"]}`) is none
}
