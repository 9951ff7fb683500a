// An editing job, and someone's attempt at it.
import ./blanks { is_blank }
import ./buffer { Buffer }
import ./correction { Correction }
import ./editor { Editor, played }
import ./keys { Keystroke }
import ./leg { Leg, are_linked, legs_between }

pub data Job {
  instruction: Text,
  subject: Text,
  start: Buffer,
  target: List<Char>,
  // A single change has none.
  corrections: List<Correction> = [],
}
  where not start.text.any(is_blank)
    and corrections.all(it => it.is_made_in(target))
    and legs_between(start.text, target, corrections).all(leg => leg.is_sound())

pub fn Job.is_proofread(self) -> Bool { not @corrections.is_empty() }

pub fn Job.legs(self) -> List<Leg> {
  claim are_linked(result)

  legs_between(@start.text, @target, @corrections)
}

// Whether these keys produce exactly the target text.
pub spec fn Job.is_done_by(self, route: [Keystroke]) -> Bool {
  played(@start, route).buffer.text == @target
}

pub type Attempt {
  pub readonly job: Job,
  pub readonly keys: List<Keystroke>,
  pub readonly editor: Editor,
}
  // The record is faithful, so replaying it gives just what she has in front of her.
  claim @editor == played(@job.start, @keys)

pub fn Attempt.new(take job: Job) -> Attempt {
  Attempt { editor: Editor(job.start), job, keys: [] }
}

pub fn Attempt.is_done(self) -> Bool {
  // Any keys that produce exactly the target text complete the job, and no others do.
  claim result == @job.is_done_by(@keys)

  @editor.buffer.text == @job.target
}

pub fn Attempt.corrections_made(self) -> Int {
  @job.corrections.count(correction => correction.is_made_in(@editor.buffer.text))
}

// A finished attempt takes no more keys, so one that's still held down can't spoil it.
pub fn Attempt.press(edit self, key: Keystroke) {
  claim @job == old @job
  claim if old @is_done() { @keys == old @keys } else { @keys == old @keys + [key] }

  if @is_done() { return }
  @editor = @editor.after(key)
  @keys.push(key)
}
