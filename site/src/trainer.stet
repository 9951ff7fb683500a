// The page's state, and everything that changes it.
import browser
import storage
import ./jobs/round { Round, round_due }
import ./rules/keys { Keyboard, Keystroke }
import ./rules/progress { Kind, Progress }
import ./rules/review { Review }
import ./rules/shortcut { Shortcut }

pub table Screen | label: Str {
  practice       | "Practice"
  report         | "Your shortcuts"
}

pub var screen = Screen.practice

live saved = storage.slot("progress", Progress {})
pub live so_far = @saved.value

live chosen_keyboard = storage.slot<Keyboard?>("keyboard", none)

pub var round = round_due(@so_far, @chosen_keyboard.value else guess_keyboard())
pub live keyboard = @round.attempt.job.start.keyboard
pub live verdict = @round.verdict()
pub live hint = @round.shown_hint(@so_far.set_aside)
pub live crib = @round.crib(@so_far.set_aside)
pub live lit_key = @round.lit_key(@so_far.set_aside)

// The jobs that have been on the screen. One that's set while she's on the table hasn't yet. This
// outlasts a round, since a job that's handed on may be handed back.
var shown_jobs = Set.of([@round.id])

fn guess_keyboard() -> Keyboard {
  if navigator.user_agent.contains("Mac") { :mac } else { :windows }
}

pub fn show(next: Screen) {
  @screen = next
  note_if_shown()
}

pub fn press(key: Keystroke) {
  if @verdict is not none { return }
  @round.press(key)
  if not @round.attempt.is_done() { return }

  // The review is made from the newest progress, since another tab may just have set something
  // aside.
  (number, done) = (@round.id.number, @round.attempt)
  (review, is_counted) = @saved.change(it => {
    review = Review.of(done, it.set_aside) else panic("a finished job has a review")
    (review, it.finish(number, review))
  })

  @round.finish(review, is_counted)
}

pub fn start_over() {
  @round.start_over()
  focus_editor()
}

// This skips the job if she hasn't finished it.
pub fn next_job() {
  save_skip()
  replace_round(round_due(@so_far, @keyboard))
}

// This skips a job that she has seen, and takes the place of one that she hasn't.
pub fn ask_for(kind: Kind) {
  (left, was_shown) = (@round.id, @shown_jobs.has(@round.id))
  @saved.change(it => {
    if was_shown { it.skip(left) }
    it.ask_for(kind)
  })

  @screen = :practice
  replace_round(round_due(@so_far, @keyboard, is_asked_for: true))
}

pub fn erase_progress() {
  @saved.set(Progress {})
  @shown_jobs.clear()
  replace_round(round_due(@so_far, @keyboard))
}

pub fn set_aside(shortcut: Shortcut) {
  @saved.change(it => it.set_shortcut_aside(shortcut))
  if @so_far.set_aside.has(shortcut) { apply_choices(@keyboard) }
}

pub fn bring_back(shortcut: Shortcut) {
  @saved.change(it => it.bring_back(shortcut))
  apply_choices(@keyboard)
}

// A word jump stops in different places on the two keyboards.
pub fn choose_keyboard(layout: Keyboard) {
  @chosen_keyboard.set(layout)
  focus_editor()
  if layout != @keyboard { apply_choices(layout) }
}

// She leaves a job that she has finished, just as she would by "Next job".
fn apply_choices(layout: Keyboard) {
  if @round.last_finish is not none { save_skip() }
  replace_round(@round.after_choices(@so_far, layout))
}

// This changes nothing if the saved progress has already moved past the job.
fn save_skip() {
  left = @round.id
  @saved.change(it => it.skip(left))
}

fn replace_round(take next: Round) {
  @round = next
  note_if_shown()
  focus_editor()
}

fn note_if_shown() {
  if @screen == :practice { @shown_jobs.add(@round.id) }
}

fn focus_editor() {
  if @screen == :practice and @verdict is none { Window.focus("editor") }
}
