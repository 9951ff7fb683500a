// The page's state, and everything that changes it.
import ./jobs/drills { drill_for }
import ./rules/job { Attempt }
import ./rules/keys { Keystroke }
import ./rules/review { Review }

pub var attempt = Attempt(drill_for(:erase_word_left, [], :windows, 0).job)

pub var review: Review? = none

pub fn press(key: Keystroke) {
  if @review is not none { return }
  @attempt.press(key)
  @review = Review.of(@attempt)
}

pub fn start_over() {
  @attempt = Attempt(@attempt.job)
  @review = none
  Window.focus("editor")
}
