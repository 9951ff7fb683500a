import random
import ./memos { memos, rants }

test "however long it waits, a shortcut has every text before it has one again" {
  set_time_limit(120s)
  var rng = random.new(each(0..10))
  var progress = Progress { job_number: rng.below(10_000) }, targets = Set<List<Char>>()

  // One of these draws on the rants, and the other on the memos, as all the rest do.
  (shortcut, texts) = each((Shortcut.select_all, rants.size), (Shortcut.select_top, memos.size))
  for _ in 0..texts {
    for _ in 0..rng.below(50) {
      if progress.focus == shortcut { break }
      progress.skip(progress.job_due())
    }

    progress.focus = shortcut
    targets.add(round_due(progress, :windows).attempt.job.target)
    progress.skip(progress.job_due())
  }

  expect targets.size == texts
}
