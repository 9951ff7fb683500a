// The job on the practice screen, and all that she has done with it. The saved progress moves on as
// soon as she finishes, but the round lasts until she leaves the job.
import ../rules/job { Attempt, Job }
import ../rules/keys { Keyboard, Keystroke }
import ../rules/progress { JobId, Progress }
import ../rules/review { Review }
import ../rules/shortcut { Shortcut }
import ./drills { drill_for }
import ./goal { Goal }
import ./proofreads { proofread_for }

pub type Round {
  pub readonly id: JobId,
  variant: Size,
  hint: Hint?,
  pub readonly attempt: Attempt,
  // This is none until she has finished the job, and lasts through a second go.
  pub readonly last_finish: Finish? = none,
}

// `partners` are the other shortcuts that the saving depends on, and that she doesn't use yet.
pub data Hint { shortcut: Shortcut, saving: Size, partners: List<Shortcut> }

pub data Finish { review: Review, outcome: Outcome }

// A finish doesn't count if another tab has moved past its job, or if she has seen the answer.
pub type Outcome = counted | moved_past | repeated

// A shortcut that she hasn't overlooked or asked for gets no hint, so that the page sees what she'd
// really do.
pub fn round_due(now: Progress, keyboard: Keyboard, is_asked_for: Bool = false) -> Round {
  has_hint = is_asked_for or now.tally(now.focus).misses > 0
  Round(now.job_due(), now.variant(), has_hint, now, keyboard)
}

// The round that follows a change of keyboards, or of what's set aside. It's the same job, set
// again to suit her choices, unless that couldn't count again or its shortcut is now set aside.
pub fn Round.after_choices(self, now: Progress, keyboard: Keyboard) -> Round {
  is_handed_on = @id.kind is :single_change(shortcut) and now.set_aside.has(shortcut)
  if is_handed_on or @last_finish is not none { return round_due(now, keyboard) }
  Round(@id, @variant, @hint is not none, now, keyboard)
}

fn Round.new(id: JobId, variant: Size, has_hint: Bool, now: Progress, keyboard: Keyboard) -> Round {
  proved require if id.kind is :single_change(shortcut) { not now.set_aside.has(shortcut) }

  match id.kind {
    :proofread => Round {
      id,
      variant,
      hint: none,
      attempt: Attempt(proofread_for(keyboard, variant)),
    }
    :single_change(shortcut) => {
      drill = drill_for(Goal(shortcut, now.known(), now.set_aside), keyboard, variant)
      hint = Hint { shortcut, saving: drill.saving, partners: drill.partners }
      Round { id, variant, hint: if has_hint { hint } else { none }, attempt: Attempt(drill.job) }
    }
  }
}

pub fn Round.press(edit self, key: Keystroke) { @attempt.press(key) }

pub fn Round.finish(edit self, take review: Review, is_counted: Bool) {
  outcome: Outcome = match @last_finish {
    _ if is_counted => :counted
    none => :moved_past
    some(_) => :repeated
  }

  @last_finish = Finish { review, outcome }
}

pub fn Round.start_over(edit self) { @attempt = Attempt(@attempt.job) }

// A finish's verdict shows until she starts the job over.
pub fn Round.verdict(self) -> Finish? {
  if @attempt.is_done() { @last_finish } else { none }
}

// Another tab may have set aside a shortcut that the hint names, and then it isn't shown.
pub fn Round.shown_hint(self, set_aside: [Shortcut]) -> Hint? {
  claim if result is some(hint) {
    every shortcut in set_aside {
      shortcut != hint.shortcut and not hint.partners.has(shortcut)
    }
  }

  hint = try @hint
  if set_aside.any(it => it == hint.shortcut or hint.partners.has(it)) { none } else { hint }
}

// The route that she was shown for this job, to follow if she tries it again. Like the hint, it
// goes while one of its shortcuts is set aside.
pub fn Round.crib(self, set_aside: [Shortcut]) -> List<Keystroke>? {
  advice = try @last_finish?.review.advice
  if set_aside.any(it => advice.route.has(it.keystroke)) { none } else { advice.route }
}

// The on-screen keyboard lights the crib's next key for as long as she follows it, or else the
// hint's shortcut.
pub fn Round.lit_key(self, set_aside: [Shortcut]) -> Keystroke? {
  route = @crib(set_aside) else return @shown_hint(set_aside)?.shortcut.keystroke
  if route.starts_with(@attempt.keys) { route.get(@attempt.keys.size) } else { none }
}
