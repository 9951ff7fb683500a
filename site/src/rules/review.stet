// The verdict on a finished job. Only this file can make one, and the page shows and counts no
// other.
import ./advice { Advice, Lesson, advise, is_fair }
import ./direct { needs_at_least }
import ./job { Attempt, Job }
import ./keys { Keystroke }
import ./toolkit { full_toolkit }

pub type Review {
  pub readonly job: Job,
  pub readonly keys: List<Keystroke>,
  pub readonly advice: Advice?,
}
  claim @job.is_done_by(@keys)
  // A suggested route always produces that same text, in fewer keystrokes than she used.
  claim if @advice is some(advice) {
    @job.is_done_by(advice.route) and advice.route.size < @keys.size
  }
  // A shortcut is never counted as overlooked where it would have saved nothing.
  claim if @advice is some(advice) {
    every lesson in advice.lessons { is_fair(lesson, @job, @keys, advice.route) }
  }
  // She's never blamed for a shortcut that she pressed, or for more keystrokes than she lost.
  claim if @advice is some(advice) {
    every lesson in advice.lessons {
      not @keys.has(lesson.shortcut.keystroke) and lesson.saving <= @keys.size - advice.route.size
    }
  }
  // No direct route beats the one that's suggested, or her own if there's no suggestion.
  claim needs_at_least(@job, full_toolkit(@keys), @advice?.route.size else @keys.size)

pub fn Review.of(attempt: Attempt) -> Review? {
  // Any keys that produce exactly the target text complete the job, and no others do.
  claim (result is not none) == attempt.job.is_done_by(attempt.keys)
  claim if result is some(review) { review.job == attempt.job and review.keys == attempt.keys }

  if not attempt.is_done() { return none }
  advice = advise(attempt.job, attempt.keys, attempt.keys.size)
  Review { job: attempt.job, keys: attempt.keys, advice }
}

// The shortcuts that she overlooked, with the most valuable first.
pub fn Review.lessons(self) -> List<Lesson> { @advice?.lessons else [] }

pub fn Review.fewest_keystrokes(self) -> Size { @advice?.route.size else @keys.size }
