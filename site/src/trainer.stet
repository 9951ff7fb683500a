// The page's state, and everything that changes it.
import ./jobs/drills { drill_for }
import ./rules/job { Attempt }
import ./rules/keys { Keystroke }

pub var attempt = Attempt(drill_for(:erase_word_left, [], :windows, 0).job)

pub fn press(key: Keystroke) { @attempt.press(key) }

pub fn start_over() {
  @attempt = Attempt(@attempt.job)
  Window.focus("editor")
}
