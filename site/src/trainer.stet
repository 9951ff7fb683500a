// The page's state, and everything that changes it.
import storage
import worker
import ./jobs/drills { Drill, drill_for }
import ./rules/job { Attempt }
import ./rules/keys { Keystroke }
import ./rules/progress { Progress }
import ./rules/review { Review }
import ./rules/shortcut { Shortcut }

// The job that's on the screen. The saved progress moves on as soon as she finishes it.
pub data Round { number: Size, focus: Shortcut, drill: Drill, has_hint: Bool }

live saved = storage.slot("progress", Progress {})
pub live so_far = @saved.value

pub var round = round_for(@so_far)
pub var attempt = Attempt(@round.drill.job)
pub var review: Review? = none

// The route that she was shown for this job, to follow if she tries it again.
pub var crib: List<Keystroke>? = none

// False for a second go at a job, since she has seen the answer by then.
pub var was_counted = false

// A shortcut that she hasn't overlooked gets no hint, so that the page sees what she'd really do.
fn round_for(now: Progress) -> Round {
  Round {
    number: now.job_number,
    focus: now.focus,
    drill: drill_for(now.focus, now.known(), :windows, now.job_number),
    has_hint: now.tally(now.focus).misses > 0,
  }
}

// Setting a job takes dozens of searches, so a worker sets the next while she watches the replay.
// It's kept with the progress that it was set for, in case that has changed when it's wanted.
var prepared: (Progress, Round)? = none

task prepare_next_job {
  run while @review is not none

  now = @so_far
  next = await worker.run(() => round_for(now)) else return
  @prepared = (now, next)
}

pub fn press(key: Keystroke) {
  if @review is not none { return }
  @attempt.press(key)
  finished = Review.of(@attempt) else return
  number = @round.number
  @was_counted = @saved.change(it => it.finish(number, finished))
  @crib = finished.advice?.route
  @review = finished
}

pub fn start_over() {
  @attempt = Attempt(@round.drill.job)
  @review = none
  Window.focus("editor")
}

// This skips the job if she hasn't finished it.
pub fn next_job() {
  number = @round.number
  @saved.change(it => if it.job_number == number { it.advance() })
  @round = if @prepared is some((basis, next)) and basis == @so_far {
    next
  } else {
    round_for(@so_far)
  }

  @crib = none
  start_over()
}
