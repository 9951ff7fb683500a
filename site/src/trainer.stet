// The page's state, and everything that changes it.
import browser
import storage
import ./jobs/drills { Drill, drill_for }
import ./jobs/proofreads { proofread_for }
import ./rules/job { Attempt, Job }
import ./rules/keys { Keyboard, Keystroke }
import ./rules/progress { JobId, Kind, Progress }
import ./rules/review { Review }
import ./rules/shortcut { Shortcut }

// The job on the practice screen. The saved progress moves on as soon as she finishes it.
pub data Round { number: Size, variant: Size, work: Work }

pub type Work = single_change(Turn) | proofread(Job)
pub data Turn { focus: Shortcut, drill: Drill, has_hint: Bool }

fn Round.job(self) -> Job {
  match @work {
    :single_change(turn) => turn.drill.job
    :proofread(job) => job
  }
}

fn Round.id(self) -> JobId {
  kind: Kind = if @work is :single_change(turn) { :single_change(turn.focus) } else { :proofread }
  JobId { number: @number, kind }
}

// Another tab may have set aside a shortcut that the hint names, and then it isn't shown.
fn Round.hint(self, set_aside: [Shortcut]) -> Turn? {
  claim if result is some(turn) {
    every shortcut in set_aside {
      shortcut != turn.focus and not turn.drill.partners.has(shortcut)
    }
  }

  :single_change(turn) = @work else return none
  is_outdated = set_aside.any(it => it == turn.focus or turn.drill.partners.has(it))
  if turn.has_hint and not is_outdated { turn } else { none }
}

pub table Screen | label: Str {
  practice       | "Practice"
  report         | "Your shortcuts"
}

pub var screen = Screen.practice

live saved = storage.slot("progress", Progress {})
pub live so_far = @saved.value

live chosen_keyboard = storage.slot<Keyboard?>("keyboard", none)

pub var round = round_for(@so_far, @chosen_keyboard.value else guess_keyboard())
pub live keyboard = @round.job().start.keyboard
pub var attempt = Attempt(@round.job())
pub var review: Review? = none

// The jobs that have been on the screen. One that's set while she's on the table hasn't yet.
var shown_jobs = Set.of([@round.id()])

pub live hint = @round.hint(@so_far.set_aside)

// The route that she was shown for this job, to follow if she tries it again. Like the hint, it
// goes if another tab sets one of its shortcuts aside.
var suggested: List<Keystroke>? = none

pub live crib: List<Keystroke>? = match @suggested {
  some(route) if not @so_far.set_aside.any(it => route.has(it.keystroke)) => route
  else => none
}

// The on-screen keyboard lights the crib's next key for as long as she follows it.
pub live hinted_key: Keystroke? = match @crib {
  some(route) if route.starts_with(@attempt.keys) => route.get(@attempt.keys.size)
  none => @hint?.focus.keystroke
  else => none
}

// A finish doesn't count if another tab has moved past its job, or if she has seen the answer.
pub type Finish = counted | moved_past | repeated

// This is none until she has finished the job on the screen, and lasts through a second go.
pub var last_finish: Finish? = none

fn guess_keyboard() -> Keyboard {
  if navigator.user_agent.contains("Mac") { :mac } else { :windows }
}

// A shortcut that she hasn't overlooked or asked for gets no hint, so that the page sees what she'd
// really do.
fn round_for(now: Progress, layout: Keyboard, is_asked_for: Bool = false) -> Round {
  work: Work = if now.is_proofread {
    :proofread(proofread_for(layout, now.variant()))
  } else {
    :single_change(Turn {
      focus: now.focus,
      drill: drill_for(now.focus, now.known(), now.set_aside, layout, now.variant()),
      has_hint: is_asked_for or now.tally(now.focus).misses > 0,
    })
  }

  Round { number: now.job_number, variant: now.variant(), work }
}

// A single change whose shortcut has been set aside gives way to the job that's due.
fn Round.set_for(self, layout: Keyboard, now: Progress) -> Round {
  work: Work = match @work {
    :single_change(turn) if now.set_aside.has(turn.focus) => return round_for(now, layout)
    :single_change(turn) => :single_change(Turn {
      ..turn,
      drill: drill_for(turn.focus, now.known(), now.set_aside, layout, @variant),
    })
    :proofread(_) => :proofread(proofread_for(layout, @variant))
  }

  Round { ..self, work }
}

pub fn show(next: Screen) {
  @screen = next
  note_if_shown()
}

pub fn press(key: Keystroke) {
  if @review is not none { return }
  @attempt.press(key)
  if not @attempt.is_done() { return }

  // The review is made from the newest progress, since another tab may just have set something
  // aside.
  (number, done) = (@round.number, @attempt)
  (finished, is_counted) = @saved.change(it => {
    verdict = Review.of(done, it.set_aside) else panic("a finished job has a review")
    (verdict, it.finish(number, verdict))
  })

  @last_finish = match @last_finish {
    _ if is_counted => :counted
    none => :moved_past
    some(_) => :repeated
  }

  @suggested = finished.advice?.route
  @review = finished
}

pub fn start_over() {
  @attempt = Attempt(@round.job())
  @review = none
  focus_editor()
}

pub fn next_job() { go_on(@keyboard) }

// This skips the job if she hasn't finished it.
fn go_on(layout: Keyboard) {
  left = @round.id()
  @saved.change(it => it.skip(left))
  begin(round_for(@so_far, layout))
}

// This skips a job that she has seen, and takes the place of one that she hasn't.
pub fn ask_for(kind: Kind) {
  left = @round.id()
  was_shown = @shown_jobs.has(left)
  @saved.change(it => {
    if was_shown { it.skip(left) }
    it.ask_for(kind)
  })

  @screen = :practice
  begin(round_for(@so_far, @keyboard, is_asked_for: true))
}

pub fn erase_progress() {
  @saved.set(Progress {})
  @shown_jobs.clear()
  begin(round_for(@so_far, @keyboard))
}

pub fn put_aside(shortcut: Shortcut) {
  @saved.change(it => it.put_aside(shortcut))
  if @so_far.set_aside.has(shortcut) { set_afresh(@keyboard) }
}

pub fn bring_back(shortcut: Shortcut) {
  @saved.change(it => it.bring_back(shortcut))
  set_afresh(@keyboard)
}

// A word jump stops in different places on the two keyboards.
pub fn choose_keyboard(layout: Keyboard) {
  @chosen_keyboard.set(layout)
  focus_editor()
  if layout != @keyboard { set_afresh(layout) }
}

// A finished job couldn't count again, so she goes on to the next.
fn set_afresh(layout: Keyboard) {
  if @last_finish is not none { return go_on(layout) }
  begin(@round.set_for(layout, @so_far))
}

fn begin(take next: Round) {
  @round = next
  @suggested = none
  @last_finish = none
  note_if_shown()
  start_over()
}

fn note_if_shown() {
  if @screen == :practice { @shown_jobs.add(@round.id()) }
}

fn focus_editor() {
  if @screen == :practice and @review is none { Window.focus("editor") }
}
