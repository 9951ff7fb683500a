// Decides which of the shortcuts that she pressed made a difference, and so count as used.
import ./buffer { Buffer }
import ./editor { Editor, frames_of }
import ./job { Job }
import ./keys { Keystroke }
import ./shortcut { Shortcut }

// Whether she pressed it, and her keys wouldn't have finished the job without it. A job ends as
// soon as the text is right, so they may finish it early.
pub fn made_a_difference(shortcut: Shortcut, job: Job, keys: [Keystroke]) -> Bool {
  spec rest = keys_without(shortcut, job.start, keys)
  claim result
    == (keys.has(shortcut.keystroke)
      and every count in 0..=rest.size { not job.is_done_by(rest[..count]) })

  keys.has(shortcut.keystroke)
    and frames_of(job.start, keys_without(shortcut, job.start, keys))
      .all(frame => frame.text != job.target)
}

// Her keys, less every press of this shortcut and each Undo that took one of those back.
fn keys_without(shortcut: Shortcut, start: Buffer, keys: [Keystroke]) -> List<Keystroke> {
  claim result.filter(key => key != :undo)
    == keys.filter(key => key != :undo and key != shortcut.keystroke)

  var editor = Editor(start), rest = List<Keystroke>()
  for key in keys {
    is_taking_it_back = key == :undo and editor.key_to_undo() == shortcut.keystroke
    if key != shortcut.keystroke and not is_taking_it_back { rest.push(key) }
    editor = editor.after(key)
  }

  rest
}
