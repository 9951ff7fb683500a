import ./helpers { attempted, held, job_of }
import ./keys { Keystroke, typing }

fn finish(edit progress: Progress, travel: [Keystroke]) {
  attempt = attempted(job_of("|see you soon", "see you soon."), travel + typing("."))
  review = Review.of(attempt) else panic("those keys don't do the job")
  expect progress.finish(progress.job_number, review)
}

fn next_foci(take progress: Progress, count: Size) -> List<Shortcut> {
  var foci = List<Shortcut>()
  for _ in 0..count {
    progress.skip(progress.job_number)
    foci.push(progress.focus)
  }

  foci
}

test "a shortcut's standing follows what she does with it" {
  var progress = Progress {}
  expect progress.tally(:line_end).standing() == :unmet
  finish(edit progress, held(:move(:right), 12))
  expect progress.tally(:line_end).standing() == :overlooked
  finish(edit progress, held(:move(:right), 20))
  expect progress.tally(:line_end).standing() == :keeps_slipping
  finish(edit progress, [:move(:line_end)])
  expect progress.known() == [:line_end]
  expect progress.tally(:line_end)
    == Tally { used: 1, overlooked: 2, keystrokes_lost: 22, last_job: 1, last_variant: 1 }
  expect progress.recent_scores.map(score => (score.used, score.needed))
    == [(13, 2), (21, 2), (2, 2)]
  finish(edit progress, held(:move(:right), 12))
  expect progress.known().is_empty()
}

test "only the latest scores are kept" {
  var progress = Progress {}
  for extra in 0..32 { finish(edit progress, held(:move(:right), 12 + extra)) }
  expect progress.jobs_done == 32 and progress.recent_scores.size == 30
  expect progress.recent_scores[0].used == 15
}

test "someone who overlooks nothing meets every shortcut in turn" {
  expect next_foci(Progress {}, 17) == Shortcut.all[1..] + Shortcut.all[..1]
}

test "what keeps slipping comes back before what slipped once, and the tour goes on" {
  var progress = Progress {}
  progress.tallies[:top] = Tally { misses: 1 }
  progress.tallies[:select_up] = Tally { misses: 5 }
  expect next_foci(progress, 6) == [:select_up, :top, :word_right, :select_up, :top, :line_end]
}

test "shortcuts that keep slipping take turns, however often each has slipped" {
  var progress = Progress {}
  progress.tallies[:top] = Tally { misses: 2 }
  progress.tallies[:select_up] = Tally { misses: 9 }
  progress.tallies[:select_top] = Tally { misses: 9 }
  expect next_foci(progress, 5) == [:top, :select_up, :word_right, :select_top, :top]
}
